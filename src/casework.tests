import json
import server/scenarios { wait }
import ./burn_case { Proposal }
import ./drift { Warning }
import ./samples { after, approach, kestrel, nudge, pass, passing }
import ./satellite { Satellite }
import ./scenes { notices, refused, with_readme_case, with_threat_and_usual_passes }

with scenarios

test "a warning reopens a case only if it changes what's at stake" {
  with_threat_and_usual_passes(crew => {
    case = crew.open_case()
    _ = crew.warn("a", approach(-200, revision: 2))
    _ = crew.warn("far", approach(9000))
    _ = crew.warn("far", approach(8000, revision: 2))
    expect crew.history(case) == "proposed"

    _ = crew.warn("a", approach(-150, revision: 3))
    shown = crew.ana.get(case)
    expect shown.int_at("round") == 2 and shown.int_at("concerns.0.after_m") == 1650
    expect crew.history(case) == "proposed reopened"
  })
}

test "a new approach in the burn's path blocks the case until it's withdrawn" {
  with_threat_and_usual_passes(crew => {
    case = crew.open_case()
    _ = crew.warn("b", approach(2300))
    expect crew.status(case) == "blocked"
      and crew.ana.get(case).text_at("verdict") == "creates_risk"

    _ = crew.warn("b", Warning { ..approach(2300, revision: 2), withdrawn: true })
    expect crew.status(case) == "in_review" and crew.history(case) == "proposed blocked reopened"
  })
}

test "news reaches every one of a satellite's open cases" {
  with_threat_and_usual_passes(crew => {
    cases = List.filled_by(4, _ => crew.open_case())
    crew.authorize(cases[1])
    _ = crew.warn("b", approach(2300))
    for case in cases { expect crew.status(case) == "blocked" }
  })
}

test "a case is canceled when its threat goes, and reopened if that returns in time" {
  with_threat_and_usual_passes(crew => {
    case = crew.open_case()
    _ = crew.warn("a", approach(-3000, revision: 2))
    expect crew.status(case) == "canceled"
    _ = crew.warn("a", approach(900, revision: 3))  // The burn would make this one worse.
    expect crew.status(case) == "blocked"
    _ = crew.warn("a", approach(-300, revision: 4))
    expect crew.status(case) == "in_review"

    _ = crew.warn("a", approach(-3000, revision: 5))
    wait(9h)
    _ = crew.warn("a", approach(-300, revision: 6))
    expect crew.history(case) == "proposed canceled blocked reopened canceled"
  })
}

test "a canceled case is blocked if its threat returns and its burn no longer passes" {
  with_readme_case((crew, case) => {
    _ = crew.warn("w1", passing([40, -5000, 0], revision: 2))
    _ = crew.warn("w2", passing([0, 1600, 0]))
    expect crew.status(case) == "canceled"

    _ = crew.warn("w1", passing([40, -200, 0], revision: 3))
    expect crew.status(case) == "blocked"
    expect crew.ana.get(case).text_at("verdict") == "creates_risk"
    for person in [crew.ana, crew.nina] { expect notices(person, "blocked").size == 1 }

    _ = crew.warn("w2", Warning { ..passing([0, 1600, 0], revision: 2), withdrawn: true })
    expect crew.status(case) == "in_review" and crew.ana.get(case).int_at("round") == 2
  })
}

test "a case that's blocked after being canceled escalates and expires like any other" {
  with_threat_and_usual_passes(crew => {
    case = crew.open_case()
    _ = crew.warn("a", approach(-3000, revision: 2))
    wait(3h)
    _ = crew.warn("a", approach(900, revision: 3))
    wait(6h)
    expect crew.history(case) == "proposed canceled blocked escalated escalated expired"
  })
}

test "a canceled case that has lost its contacts stays canceled, and its burn can be proposed again" {
  with_readme_case((crew, case) => {
    _ = crew.warn("w1", passing([40, -5000, 0], revision: 2))
    for id in ["c1", "c2"] { _ = crew.otto.delete("/satellites/kestrel/contacts/{id}") }
    expect crew.book("c2", pass(8h)).status() == 201
    expect crew.warn("w1", passing([40, -200, 0], revision: 3)).status() == 200

    expect crew.status(case) == "canceled" and crew.ana.get(case).json_at("plan") == "null"
    expect crew.history(case) == "proposed escalated canceled"
    expect crew.threats("warning cover stage") == "w1 none last_contact"
    expect refused(crew.ana.post("{case}/withdraw", "")) == "409 wrong_status"
    expect crew.propose(Proposal { burn: nudge() }).status() == 201
  })
}

test "a change to the limit is applied to open cases" {
  with_threat_and_usual_passes(crew => {
    case = crew.open_case()
    _ = crew.ada.put("/satellites/kestrel", json.encode(Satellite { ..kestrel(), limit_m: 2000 }))
    expect crew.status(case) == "blocked"
  })
}

test "a case follows the last contact that can deliver its command" {
  with_threat_and_usual_passes(crew => {
    case = crew.open_case()
    _ = crew.book("late", pass(9h))
    expect crew.ana.get(case).text_at("plan.contact.id") == "late"
    _ = crew.book("late", pass(9h, 1m))
    expect crew.ana.get(case).text_at("plan.contact.id") == "c2"

    for id in ["c0", "c1", "c2"] { _ = crew.otto.delete("/satellites/kestrel/contacts/{id}") }
    expect crew.status(case) == "expired" and crew.ana.get(case).json_at("plan") == "null"
  })
}

test "a case expires by itself once it's too late to send" {
  with_threat_and_usual_passes(crew => {
    case = crew.open_case()
    wait(8h + 7m)
    expect crew.status(case) == "in_review"
    wait(2m)
    expect crew.status(case) == "expired"
  })
}

test "a case that an earlier approach blocks is reopened once that has gone by" {
  with_threat_and_usual_passes(crew => {
    case = crew.open_case()
    _ = crew.warn("soon", Warning { ..approach(500), closest_at: after(1h) })
    expect crew.status(case) == "blocked"
    wait(61m)
    expect crew.status(case) == "in_review"
  })
}

test "a satellite has at most 20 open cases" {
  with_threat_and_usual_passes(crew => {
    cases = List.filled_by(20, _ => crew.open_case())
    expect crew.propose(Proposal { burn: nudge() }).status() == 409
    _ = crew.ana.post("{cases[0]}/withdraw", "")
    expect crew.propose(Proposal { burn: nudge() }).status() == 201
  })
}

test "blocked cases count toward the 20" {
  with_readme_case((crew, first) => {
    for _ in 0..19 { _ = crew.open_case() }
    _ = crew.warn("w1", passing([40, -5000, 0], revision: 2))
    _ = crew.warn("w2", passing([0, 900, 0]))
    expect crew.ana.get("/cases?status=blocked").int_at("items.size") == 20

    extra = crew.propose(Proposal { burn: nudge(20) })
    expect extra.status() == 409
    expect extra.text_at("message") == "This satellite has 20 open cases. Withdraw one first."
    expect crew.ana.post("{first}/withdraw", "").status() == 200
    expect crew.propose(Proposal { burn: nudge(20) }).status() == 201
  })
}
