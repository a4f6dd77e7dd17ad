// A threat that nobody is dealing with is escalated, whether or not it has a case.
import server/scenarios { kill, move_clock, start, wait }
import ./drift { Warning }
import ./samples { after, kestrel, pass, passing, quick_kestrel }
import ./satellite { Satellite }
import ./scenes {
  Crew, events_in, fields_in, notices, uncovered, with_crew, with_old_release,
  with_readme_threat_and_c3,
}
import ./situation { Contact }
import ./burn_case

with scenarios

test "a stage that gets worse is announced, each time that it does" {
  with_readme_threat_and_c3(crew => {
    _ = crew.book("c4", pass(23h))
    crew.set_up(Satellite { ..kestrel(), lead_s: 0 })
    for person in [crew.otto, crew.ana, crew.dora] { expect uncovered(person) == "" }

    crew.set_up(Satellite { ..kestrel(), lead_s: 43_200 })
    listed = "\{\"warning\":\"w1\",\"closest_at\":\"{after(24h)}\",\"distance_m\":203,\"stage\":\"urgent\"}"
    for person in [crew.otto, crew.ana, crew.dora] {
      expect notices(person, "uncovered") == [
        "\{\"type\":\"uncovered\",\"satellite\":\"kestrel\",\"count\":1,\"closest\":[{listed}]}",
      ]
      expect person.get("/inbox").json_at("items.0.case") == "null"
    }

    for person in [crew.nina, crew.dan, crew.ada] { expect uncovered(person) == "" }

    _ = crew.book("c5", pass(4h))
    expect uncovered(crew.dora) == "w1 urgent"
    expect crew.otto.delete("/satellites/kestrel/contacts/c5").status() == 204
    expect uncovered(crew.dora) == "w1 urgent; w1 urgent"
  })
}

test "a threat is announced whenever it loses its cover, after the case's own notice" {
  with_readme_threat_and_c3(crew => {
    case = crew.open_case()
    expect "/cases/{crew.threats("case cover")}" == "{case} in_review"
    crew.authorize(case)
    expect crew.threats() == "w1 authorized"

    _ = crew.warn("w2", passing([0, 1600, 0]))
    expect crew.threats() == "w1 none" and uncovered(crew.ana) == "w1 routine"
    expect events_in(crew.ana.get("/inbox?limit=2")) == "uncovered blocked"

    _ = crew.warn("w2", Warning { ..passing([0, 1600, 0], 2), withdrawn: true })
    expect crew.threats() == "w1 in_review" and uncovered(crew.ana) == "w1 routine"

    expect crew.pia.post("{case}/reject", `{"reason":"too large"}`).status() == 200
    expect crew.threats() == "w1 none" and uncovered(crew.ana) == "w1 routine; w1 routine"
  })
}

// Three contacts of 2 s end 5, 10 and 20 s from when the scene is given the crew.
fn with_brief_contacts(scene: fn(Crew)) {
  with_crew(crew => {
    crew.set_up(quick_kestrel())

    now = Clock.now()
    for i, end in [5s, 10s, 20s] {
      _ = crew.book("c{i}", Contact {
        station: "Troll",
        starts_at: now + end - 2s,
        ends_at: now + end,
      })
    }

    expect crew.warn("w1", passing([40, -200, 0])).status() == 201
    scene(crew)
  })
}

test "a threat with no case is escalated as its contacts run out" {
  with_brief_contacts(crew => {
    began = Clock.now()
    stages = ["w1 urgent", "w1 last_contact", "w1 late", "w1 no_contact"]
    for i, due in [4s, 9s, 16s, 19s] {
      wait(began + due - 200ms - Clock.now())
      expect uncovered(crew.dora) == stages[..i].join("; ")
      wait(400ms)
      expect uncovered(crew.dora) == stages[..i + 1].join("; ")
    }

    wait(200h)
    expect uncovered(crew.dora) == stages.join("; ")
    expect uncovered(crew.dan) == "w1 late; w1 no_contact"
  })
}

test "what came due while the server was down gives one notice" {
  with_brief_contacts(crew => {
    wait(2s)
    for _ in 0..2 {
      kill()
      wait(23s)
      start([])
      for person in [crew.dora, crew.dan] { expect uncovered(person) == "w1 no_contact" }
    }
  })
}

test "cases that expire and a stage that gets worse at one moment give one notice, which is last" {
  is_down = each(false, true)
  with_readme_threat_and_c3(crew => {
    _ = crew.warn("w2", passing([0, 900, 0]))
    _ = crew.warn("w3", passing([0, 0, 0]))
    for along in [7, 10] {
      proposal = burn_case.Proposal { burn: samples.nudge(along), emergency: "w2 stays inside" }
      expect crew.propose(proposal).status() == 201
    }

    wait(8h + 7m)
    if is_down { kill() }
    wait(2m)
    if is_down { start([]) }
    wait(1s)
    expect events_in(crew.ana.get("/inbox?limit=3")) == "uncovered expired expired"
    expect uncovered(crew.ana) == "w2 urgent; w3 last_contact, w1 last_contact, w2 last_contact"
  })
}

test "a threat that went by while the server was down is announced, unless its burn was sent" {
  (outage, step) = (each(25h, 200h), each("nothing", "proposed", "sent"))
  with_readme_threat_and_c3(crew => {
    if step != "nothing" {
      case = crew.open_case()
      crew.authorize(case)
      if step == "sent" { expect crew.send(case, "c1").status() == 200 }
    }

    kill()
    move_clock(outage)
    start([])
    wait(1s)
    expect uncovered(scenes.signed_in("dan")) == if step == "sent" { "" } else { "w1 no_contact" }
  })
}

test "one notice counts every new threat, and calls the deputy for one that it doesn't list" {
  with_readme_threat_and_c3(crew => {
    for i in 0..20 {
      _ = crew.warn("u{i}", Warning { ..passing([0, 1500, 0]), closest_at: after(11h) })
    }

    _ = crew.warn("far", Warning { ..passing([0, 1501, 0]), closest_at: after(1h) })
    _ = crew.warn("routine", passing([0, 1001, 0]))
    crew.set_up(Satellite { ..kestrel(), limit_m: 2000 })

    notice = crew.dan.get("/inbox")
    expect events_in(notice) == "uncovered" and notice.int_at("items.0.event.count") == 21
    expect fields_in(notice, "stage", list: "items.0.event.closest")
      == List.filled(20, "urgent").join(", ")
  })
}

// Leaves the data as a release that didn't watch threats would have.
fn forget_watches(edit state: State) {
  state.standings.clear()
  state.watches.clear()
}

test "threats that an earlier release stored count as new at the first start, and are watched" {
  with_old_release([forget_watches], crew => {
    crew.book_usual_passes()
    _ = crew.warn("w1", passing([40, -200, 0]))
    _ = crew.warn("w2", Warning { ..passing([0, 0, 0]), closest_at: after(1h) })

    start(["IS_OLD=yes"])
    start(["IS_OLD=no"])
    expect crew.threats("warning stage") == "w2 no_contact, w1 routine"
    expect uncovered(crew.ana) == "w2 no_contact; w2 no_contact"
    expect notices(crew.ana, "threats").size == 2

    wait(6h)
    expect uncovered(crew.ana) == "w2 no_contact; w2 no_contact; w1 urgent"
  })
}

test "a full disk doesn't keep the server from starting, and the notice comes once there's room" {
  with_brief_contacts(crew => {
    kill()
    wait(25s)
    scenarios.set_disk_fault(:full)
    start([])
    expect crew.threats("stage") == "no_contact"
    scenarios.set_disk_fault(:ok)
    wait(2m)
    expect uncovered(crew.dora) == "w1 no_contact"
  })
}
