// Tests of the whole server: who may use each route, generated requests, and failures.
import json
import server/access_test { Customer }
import server/request_search
import server/scenarios { move_clock, power_loss, start, wait }
import ./burn_case { Proposal }
import ./samples { approach, kestrel, nudge, pass }
import ./scenes {
  hire, notices, sign, signed_in, with_crew, with_server, with_threat_and_usual_passes,
}

with scenarios

// Adds a team with a satellite of its own, and takes cases through each step, so that the tests
// below have a working request for every route.
fn set_up_team(name: Str) -> Customer {
  admin = signed_in("ada")
  (operator, analyst) = (hire(admin, "{name}-op", "operator"), hire(admin, "{name}-ana", "analyst"))
  seats = kestrel().approvers()
  approvers = seats.map(seat => hire(admin, "{name}-{seat}", "approver"))
  var settings = json.encode(kestrel())
  for seat in seats {
    settings = settings.replace("\"{seat}\"", "\"{name}-{seat}\"")
  }

  satellite = "/satellites/{name}"
  expect admin.put(satellite, settings).status() == 201
  for i in 0..3 {
    _ = operator.put("{satellite}/contacts/c{i}", json.encode(pass(i * 4h, 1h)))
  }

  _ = operator.put("{satellite}/warnings/a", json.encode(approach(-200)))
  decision = `{"revision":1,"floor_m":150,"reason":"dust"}`
  expect approvers[4].post("{satellite}/warnings/a/accept", decision).status() == 200
  proposal = json.encode(Proposal { burn: nudge() })
  _ = analyst.post("{satellite}/checks", proposal)
  cases =
    List.filled_by(5, _ => "/cases/{analyst.post("{satellite}/cases", proposal).text_at("id")}")

  expect analyst.post("{cases[0]}/withdraw", "").status() == 200
  expect approvers[0].post("{cases[1]}/reject", `{"reason":"too large"}`).status() == 200
  for seat in [0, 2, 4] { _ = sign(approvers[seat], cases[2]) }
  expect operator.post("{cases[2]}/send", `{"contact":"c0"}`).status() == 200
  expect operator.post("{cases[2]}/outcome", `{"fired":false}`).status() == 200
  for seat in [0, 2, 4] { _ = sign(approvers[seat], cases[3]) }

  change = json.object()
    .put("old_password", "password of {name}-gone")
    .put("new_password", "another password")
  changed = hire(admin, "{name}-gone", "operator").post("/password", change.finish())
  gone = scenarios.as_user("{name}-gone").with_login(changed)
  expect admin.post("/people/{name}-gone/disable", "").status() == 204

  Customer {
    people: [admin, operator, analyst, approvers[0], approvers[2], approvers[4]],
    refused: [
      (
        admin,
        "POST PUT DELETE /* except /people/* /satellites/:name /satellites/:name/checks /login /logout /password",
      ),
      (
        operator,
        "POST PUT DELETE /* except /satellites/:name/warnings/:id /satellites/:name/contacts/* /cases/:id/send /cases/:id/outcome /satellites/:name/checks /login /logout /password",
      ),
      (
        analyst,
        "POST PUT DELETE /* except /satellites/:name/cases /cases/:id/withdraw /satellites/:name/checks /login /logout /password",
      ),
      (
        approvers[0],
        "POST PUT DELETE /* except /cases/:id/approve /cases/:id/reject /satellites/:name/checks /login /logout /password",
      ),
      (gone, "/* except /login /healthz"),
    ],
  }
}

// Everyone works on one fleet, so it's the roles that are tested.
test "each role is kept to its own routes" {
  set_time_limit(5m)
  access_test.run(with_server, set_up_team, [:shared("/*")])
}

test "no sequence of requests breaks a rule" (seed: request_search.Seed) {
  set_time_limit(5m)
  request_search.run(with_server, seed, set_up_team)
}

test "whatever fails, a warning and the undoing of an authorization are saved together" {
  set_time_limit(2m)
  with_threat_and_usual_passes(crew => {
    case = crew.open_case()
    crew.authorize(case)
    reply = simulate(() => crew.warn("b", approach(2300)))

    is_saved = crew.ana.get("/satellites/kestrel/warnings").int_at("items.size") == 2
    if reply.end is :status(201) { expect is_saved }
    expect crew.status(case) == if is_saved { "blocked" } else { "authorized" }
  })
}

test "whatever fails, a threat and its notice are saved together" {
  set_time_limit(2m)
  with_crew(crew => {
    reply = simulate(() => crew.warn("a", approach(-200)))

    saved = crew.ana.get("/satellites/kestrel/warnings").int_at("items.size")
    if reply.end is :status(201) { expect saved == 1 }
    expect notices(crew.ana, "threats").size == saved
  })
}

test "whatever fails, a missed deadline calls in its deputy once" {
  set_time_limit(2m)
  with_threat_and_usual_passes(crew => {
    _ = crew.open_case()
    simulate(() => {
      move_clock(6h + 9m)
      wait(3s)
    })

    wait(2m)
    expect scenes.events_in(crew.ned.get("/inbox")) == "deputy_called escalated"
  })
}

test "whatever fails, a stage that gets worse is announced once" {
  set_time_limit(2m)
  with_threat_and_usual_passes(crew => {
    simulate(() => {
      move_clock(5h + 9m)
      wait(3s)
    })

    wait(2m)
    expect scenes.uncovered(crew.dora) == "a urgent"
  })
}

test "a go-ahead outlasts a power failure, and can be asked for again with the same key" {
  with_threat_and_usual_passes(crew => {
    case = crew.open_case()
    crew.authorize(case)
    move_clock(2h)
    otto = crew.otto.with_header("idempotency-key", "k")
    expect otto.post("{case}/send", `{"contact":"c0"}`).status() == 200
    power_loss()
    start([])
    expect crew.status(case) == "sent"
    expect otto.post("{case}/send", `{"contact":"c0"}`).status() == 200
  })
}
