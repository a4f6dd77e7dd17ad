// The flight director can decide not to burn, for as long as the miss keeps to a floor.
import tasks
import server/scenarios { kill, start }
import ./burn_case { Proposal }
import ./drift { Warning }
import ./samples { after, kestrel, nudge, passing }
import ./satellite { Satellite }
import ./scenes {
  accept, events_in, fields_in, notices, refused, sign, sign_with_risks, uncovered, with_crew,
  with_readme_threat_and_c3,
}

with scenarios

fn moved(along_m: drift.Meters, revision: Size, by: Duration) -> Warning {
  Warning { ..passing([0, along_m, 0], revision), closest_at: after(24h + by) }
}

test "the director accepts a threat, until its miss falls below the floor" {
  with_readme_threat_and_c3(crew => {
    for person in [crew.nina, crew.dan, crew.otto] {
      expect accept(person, "w1", 150).status() == 403
    }

    expect refused(accept(crew.dora, "w1", 150, revision: 2)) == "409 old_revision"
    expect refused(accept(crew.dora, "w1", 204)) == "409 below_floor"

    accepted = accept(crew.dora, "w1", 150)
    expect accepted.status() == 200 and accepted.body == crew.ana.get("/threats").json_at("items.0")
    expect crew.threats("cover case acceptance.by acceptance.floor_m acceptance.reason")
      == "accepted null dora 150 dust"
    expect accepted.text_at("acceptance.at") == crew.ana.get("/inbox").text_at("items.0.at")
    for person in [crew.otto, crew.ana, crew.dora] {
      expect notices(person, "accepted") == [
        `{"type":"accepted","satellite":"kestrel","warning":"w1","floor_m":150,"reason":"dust"}`,
      ]
      expect person.get("/inbox").json_at("items.0.case") == "null"
    }

    for person in [crew.nina, crew.dan] { expect events_in(person.get("/inbox")) == "" }

    _ = crew.warn("w1", moved(150, 2, 60s))
    expect crew.threats() == "w1 accepted" and uncovered(crew.ana) == ""
    for warning in [moved(149, 3, 60s), passing([40, -200, 0], 4)] {
      _ = crew.warn("w1", warning)
      expect crew.threats("cover acceptance") == "none null" and uncovered(crew.ana) == "w1 routine"
    }
  })
}

test "the refusals come in order" {
  with_readme_threat_and_c3(crew => {
    _ = crew.warn("clear", passing([0, 1000, 0]))
    for id in ["unknown", "clear", "w1"] {
      for person in [crew.nina, crew.dan] {
        expect refused(accept(person, id, 5000, revision: 0)) == "403 cannot_accept"
      }
    }

    expect refused(accept(crew.dora, "unknown", 5000, revision: 0)) == "404 not_found"
    expect refused(accept(crew.dora, "clear", 5000, revision: 0)) == "409 not_a_threat"
    expect refused(accept(crew.dora, "w1", 5000, revision: 0)) == "409 old_revision"
    expect refused(accept(crew.dora, "w1", 1_000_000)) == "409 below_floor"
    for floor_m in [-1, 1_000_001] { expect accept(crew.dora, "w1", floor_m).status() == 400 }

    decision = `{"revision":1,"floor_m":0,"reason":"dust"}`
    expect refused(crew.dora.post("/satellites/osprey/warnings/w1/accept", decision))
      == "404 not_found"
    expect notices(crew.ana, "accepted") == []
  })
}

test "an acceptance changes no review, and lapses when a sent burn would break its floor" {
  with_readme_threat_and_c3(crew => {
    _ = crew.warn("w2", passing([0, 900, 0]))
    expect accept(crew.dora, "w2", 800).status() == 200
    expect refused(crew.propose(Proposal { burn: nudge() })) == "409 leaves_risk"

    case = crew.open_emergency_case()
    expect crew.threats() == "w1 in_review, w2 accepted"
    crew.sign_up_to_director(case)
    expect refused(sign(crew.dora, case)) == "409 risk_not_accepted"
    expect sign_with_risks(crew.dora, case, ["w2"]).status() == 200
    expect crew.threats() == "w1 authorized, w2 accepted" and uncovered(crew.ana) == ""

    shown = crew.send(case, "c1").body
    expect crew.threats("warning cover distance_m") == "w1 sent 203, w2 none 900"
    expect uncovered(crew.ana) == "w2 routine"
    expect refused(accept(crew.dora, "w2", 613)) == "409 below_floor"
    expect accept(crew.dora, "w2", 612).text_at("cover") == "accepted"
    expect crew.ana.get(case).body == shown
  })
}

test "the deputy accepts a threat with no contact, until it stops being a threat" {
  with_crew(crew => {
    ids = List.filled_by(25, i => "w{(i + 1).zero_pad(2)}")
    for id in ids.reversed() { _ = crew.warn(id, passing([0, 1500, 0])) }
    expect refused(accept(crew.dora, "w01", 0)) == "409 not_a_threat"

    crew.set_up(Satellite { ..kestrel(), limit_m: 2000 })
    expect events_in(crew.ana.get("/inbox")) == "uncovered threats"
    for person in [crew.dora, crew.dan] {
      expect fields_in(person.get("/inbox"), "event.type event.count") == "uncovered 25"
      expect uncovered(person) == ids[..20].map(id => "{id} no_contact").join(", ")
    }

    var from = ""
    for some_ids in ids.chunks(10) {
      page = crew.ana.get("/threats?satellite=kestrel&limit=10&from={from}")
      expect fields_in(page, "warning plan") == some_ids.map(id => "{id} null").join(", ")
      from = page.json_at("next").replace("\"", "")
    }

    expect from == "null"
    expect accept(crew.dan, "w07", 1500).text_at("acceptance.by") == "dan"
    for person in [crew.dora, crew.dan] { expect notices(person, "accepted").size == 1 }
    expect fields_in(crew.ana.get("/threats?cover=accepted"), "warning") == "w07"
    expect crew.ana.get("/threats?cover=none").int_at("items.size") == 24

    crew.set_up(Satellite { ..kestrel(), limit_m: 1500 })
    expect crew.threats() == ""
    crew.set_up(Satellite { ..kestrel(), limit_m: 2000 })
    expect crew.threats().contains("w07 none")
  })
}

test "an acceptance outlasts its contacts and a restart, but not a move of over a minute" {
  slip = each(61s, -60s - 1ms)
  with_readme_threat_and_c3(crew => {
    expect accept(crew.dora, "w1", 150).status() == 200
    for id in ["c1", "c2", "c3"] { _ = crew.otto.delete("/satellites/kestrel/contacts/{id}") }
    kill()
    start([])
    expect crew.threats("cover stage") == "accepted no_contact" and uncovered(crew.ana) == ""

    _ = crew.warn("w1", Warning { ..passing([40, -200, 0], 2), closest_at: after(24h + slip) })
    for person in [crew.otto, crew.ana, crew.dora, crew.dan] {
      expect uncovered(person) == "w1 no_contact"
    }
  })
}

test "small moves add up, until a new acceptance replaces the old" {
  is_renewed = each(false, true)
  with_readme_threat_and_c3(crew => {
    _ = accept(crew.dora, "w1", 150)
    _ = crew.warn("w1", moved(200, 2, 40s))
    if is_renewed { _ = accept(crew.dora, "w1", 100, revision: 2) }
    _ = crew.warn("w1", moved(150, 3, 80s))
    expect crew.threats() == if is_renewed { "w1 accepted" } else { "w1 none" }
    if is_renewed { expect crew.threats("acceptance.floor_m") == "100" }
  })
}

test "an acceptance that races a closer miss never stands for it" {
  with_readme_threat_and_c3(crew => {
    (accepted, _) = simulate(
      only: [],
      () => tasks.all(() => accept(crew.dora, "w1", 150), () => crew.warn("w1", moved(149, 2, 0s))),
    )

    expect crew.threats("distance_m cover acceptance") == "149 none null"
    if accepted.status() != 200 { expect refused(accepted) == "409 old_revision" }
    expect uncovered(crew.ana) == if accepted.status() == 200 { "w1 routine" } else { "" }
  })
}

test "an acceptance that races a go-ahead never stands for the burn's miss" {
  with_readme_threat_and_c3(crew => {
    _ = crew.warn("w2", passing([0, 900, 0]))
    case = crew.open_emergency_case()
    crew.sign_up_to_director(case)
    expect sign_with_risks(crew.dora, case, ["w2"]).status() == 200
    (accepted, _) = simulate(
      only: [],
      () => tasks.all(() => accept(crew.dora, "w2", 800), () => crew.send(case, "c1")),
    )

    expect crew.threats("cover acceptance") == "sent null, none null"
    if accepted.status() != 200 { expect refused(accepted) == "409 below_floor" }
    expect uncovered(crew.ana) == if accepted.status() == 200 { "w2 routine" } else { "" }
  })
}
