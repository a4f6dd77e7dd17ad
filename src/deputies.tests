// A deputy is called in when their desk is late, and stays so for the whole round.
import json
import server/scenarios { kill, move_clock, start, wait }
import ./drift { Warning }
import ./samples { approach, kestrel, pass, passing, quick_kestrel }
import ./satellite { Desk }
import ./scenes {
  Crew, events_in, hire, notices, refused, sign, signed_in, with_crew, with_readme_case,
  with_threat_and_usual_passes,
}
import ./situation { Contact }

with scenarios

test "a deputy can sign only once their own desk has missed its deadline" {
  with_threat_and_usual_passes(crew => {
    case = crew.open_case()
    wait(6h + 7m)
    expect refused(sign(crew.ned, case)) == "403 not_called_in"
    wait(2m)
    expect sign(crew.ned, case).text_at("signatures.0.by") == "ned"
    expect refused(sign(crew.nina, case)) == "409 already_signed"
    expect refused(sign(crew.paul, case)) == "403 not_called_in"
    expect refused(crew.paul.post("{case}/reject", `{"reason":"no"}`)) == "403 not_called_in"

    // Payload signs in time, so its deputy is never called. The director is late, but still may.
    expect sign(crew.pia, case).status() == 200
    wait(1h + 45m)
    expect crew.ana.get(case).json_at("deputies_called") == `["navigation","director"]`
    expect sign(crew.dora, case).text_at("status") == "authorized"
  })
}

test "a deputy is called in just if their own desk hasn't signed" {
  with_crew(crew => {
    crew.set_up(quick_kestrel([3, 3, 3]))

    began = Clock.now()
    _ = crew.book("c1", Contact { station: "Troll", starts_at: began, ends_at: began + 13s })
    _ = crew.warn("w1", passing([40, -200, 0]))
    case = crew.open_case()
    expect sign(crew.pia, case).status() == 200

    for (elapsed, called) in [(2.9s, ""), (3.2s, "ned"), (8.9s, "ned"), (9.2s, "dan, ned")] {
      wait(began + elapsed - Clock.now())
      deputies = ["dan", "paul", "ned"].filter(
        name => notices(crew.ana, "deputy_called").any(call => call.contains(name))
      )
      expect deputies.join(", ") == called
    }

    wait(began + 10s - Clock.now())
    expect refused(sign(crew.paul, case)) == "403 not_called_in"
    expect sign(crew.dan, case).text_at("status") == "in_review"
    expect sign(crew.ned, case).text_at("status") == "authorized"
    expect crew.signatures(case) == "pia, dan, ned"
  })
}

test "losing the last contact moves the deadlines up, and calls in whoever is now late" {
  with_threat_and_usual_passes(crew => {
    case = crew.open_case()
    wait(4h + 10m)
    expect crew.otto.delete("/satellites/kestrel/contacts/c2").status() == 204
    expect crew.history(case)
      == "proposed escalated replanned escalated deputy_called deputy_called"

    // A later contact doesn't send them away again, but a new round does.
    _ = crew.book("c2", pass(8h))
    expect sign(crew.ned, case).status() == 200
    _ = crew.warn("a", approach(-100, revision: 2))
    expect refused(sign(crew.ned, case, round: 2)) == "403 not_called_in"
  })
}

test "a deadline that passes while the server is down is acted on when it starts" {
  with_threat_and_usual_passes(crew => {
    case = crew.open_case()
    kill()
    move_clock(7h + 10m)
    start([])
    wait(5s)
    expect crew.history(case) == "proposed escalated deputy_called deputy_called"
  })
}

// README.md's case, with navigation's deadline long past.
fn with_ned_called_in(scene: fn(Crew, Str)) {
  with_crew(crew => {
    crew.set_up(kestrel([100_000, 1, 1]))
    crew.add_readme_threat()
    scene(crew, crew.open_case())
  })
}

// Returns the case's status, round and deputies.
fn summary(crew: Crew, case: Str) -> Text {
  shown = crew.ana.get(case)
  "{shown.text_at("status")} {shown.int_at("round")} {shown.json_at("deputies_called")}"
}

test "a deputy who was called in can reject a case that's blocked or canceled" {
  status = each("blocked", "canceled")
  with_ned_called_in((crew, case) => {
    _ = if status == "blocked" {
      crew.warn("w2", passing([0, 1512, 0]))
    } else {
      crew.warn("w1", passing([40, -5000, 0], revision: 2))
    }

    expect summary(crew, case) == "{status} 1 [\"navigation\"]"
    expect refused(sign(crew.ned, case)) == "409 wrong_status"
    expect refused(crew.paul.post("{case}/reject", `{"reason":"no"}`)) == "403 not_called_in"
    expect crew.ned.post("{case}/reject", `{"reason":"no"}`).text_at("status") == "rejected"
  })
}

test "a deputy hears of a canceled case until a new round, which starts without them" {
  with_ned_called_in((crew, case) => {
    _ = crew.warn("w1", passing([40, -5000, 0], revision: 2))
    expect summary(crew, case) == `canceled 1 ["navigation"]`

    _ = crew.warn("w2", passing([0, 1512, 0]))
    _ = crew.warn("w1", passing([40, -200, 0], revision: 3))
    expect crew.status(case) == "blocked" and notices(crew.ned, "blocked").size == 1

    crew.set_up(kestrel())
    _ = crew.warn("w2", Warning { ..passing([0, 1512, 0], revision: 2), withdrawn: true })
    expect summary(crew, case) == "in_review 2 []"
    expect refused(sign(crew.ned, case, round: 2)) == "403 not_called_in"
  })
}

test "a new round calls a deputy in again if their desk is still late" {
  with_ned_called_in((crew, case) => {
    _ = crew.warn("w2", passing([0, 1512, 0]))
    _ = crew.warn("w2", passing([0, 9000, 0], revision: 2))
    expect summary(crew, case) == `in_review 2 ["navigation"]`
    expect notices(crew.ned, "deputy_called").size == 2
  })
}

test "someone who replaces a deputy who was called in is called in too" {
  with_threat_and_usual_passes(crew => {
    case = crew.open_case()
    (noor, pete) = (hire(crew.ada, "noor", "approver"), hire(crew.ada, "pete", "approver"))
    wait(6h + 9m)

    // Only navigation is late. Saving the same seats again calls nobody.
    settings = json.encode(kestrel()).replace("ned", "noor").replace("paul", "pete")
    for _ in 0..2 {
      expect crew.ada.put("/satellites/kestrel", settings).status() == 200
    }

    called = noor.get("/inbox")
    expect events_in(called) == "deputy_called" and called.text_at("items.0.event.deputy") == "noor"
    expect events_in(pete.get("/inbox")) == ""
    expect refused(sign(crew.ned, case)) == "403 not_at_a_desk"
    expect sign(noor, case).status() == 200

    // The desk has signed now, so there's nothing to call its next deputy in for.
    expect crew.ada.put("/satellites/kestrel", json.encode(kestrel())).status() == 200
    expect crew.history(case).ends_with("deputy_called deputy_called approved")
  })
}

test "a replacement deputy is called in just if their own desk hasn't signed" {
  with_threat_and_usual_passes(crew => {
    case = crew.open_case()
    (noor, dirk) = (hire(crew.ada, "noor", "approver"), hire(crew.ada, "dirk", "approver"))
    wait(7h + 50m)
    expect sign(crew.dan, case).status() == 200

    settings = json.encode(kestrel()).replace("ned", "noor").replace("dan", "dirk")
    expect crew.ada.put("/satellites/kestrel", settings).status() == 200
    expect crew.history(case).ends_with("approved deputy_called")
    expect notices(noor, "deputy_called")
      == [`{"type":"deputy_called","desk":"navigation","deputy":"noor"}`]
    expect refused(sign(dirk, case)) == "409 already_signed"
  })
}

test "someone who replaces a deputy of a blocked case isn't told, but can reject it in their place" {
  with_ned_called_in((crew, case) => {
    _ = crew.warn("w2", passing([0, 1512, 0]))
    expect crew.status(case) == "blocked"
    noor = hire(crew.ada, "noor", "approver")
    var settings = kestrel([100_000, 1, 1])
    settings.navigation.deputy = "noor"
    crew.set_up(settings)

    expect events_in(noor.get("/inbox")) == ""
    expect refused(crew.ned.post("{case}/reject", `{"reason":"no"}`)) == "403 not_at_a_desk"
    rejected = noor.post("{case}/reject", `{"reason":"no"}`)
    expect rejected.status() == 200 and rejected.text_at("status") == "rejected"
  })
}

test "admins hear of a call to a deputy who is disabled, and of nothing else" {
  with_readme_case((crew, case) => {
    expect crew.ada.post("/people/ned/disable", "").status() == 204
    expect crew.otto.delete("/satellites/kestrel/contacts/c2").status() == 204
    expect crew.ana.get(case).int_at("deputies_called.size") == 3

    expect events_in(crew.ada.get("/inbox")) == "deputy_called"
    expect crew.ada.get("/inbox").text_at("items.0.event.deputy") == "ned"
  })
}

type Cause = time | lost_contact | late_proposal

test "every admin hears of each call to a disabled deputy, however it comes about" {
  set_time_limit(5m)
  is_disabled = [each(false, true), each(false, true), each(false, true)]
  cause = each(Cause.all)
  with_readme_case((crew, case) => {
    start(["ADMIN_NAME=bea", "ADMIN_PASSWORD=password of bea"])
    var expected = List<Text>()
    for at, desk in Desk.all {
      if not is_disabled[at] { continue }
      name = kestrel().seat(desk).deputy
      expect crew.ada.post("/people/{name}/disable", "").status() == 204
      expected.insert(0, "\{\"type\":\"deputy_called\",\"desk\":\"{desk}\",\"deputy\":\"{name}\"}")
    }

    match cause {
      :time => wait(8h)
      :lost_contact => expect crew.book("c2", pass(10m)).status() == 200
      :late_proposal => {
        expect crew.ana.post("{case}/withdraw", "").status() == 200
        move_clock(8h)
        _ = crew.open_case()
      }
    }

    expect notices(crew.ana, "deputy_called").size == 3
    for admin in [crew.ada, signed_in("bea")] {
      expect notices(admin, "deputy_called") == expected
      expect admin.get("/inbox").int_at("items.size") == expected.size
    }
  })
}
