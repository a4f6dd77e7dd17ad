// Operators and analysts hear of each new threat, whether or not a case is watching it.
import json
import server/scenarios { wait }
import ./drift { Burn, Warning }
import ./samples { after, kestrel, nudge, pass, passing }
import ./satellite { Satellite }
import ./scenes { Crew, events_in, notices, with_crew }

with scenarios

// Kestrel's notice of `count` new threats, which lists these ids and distances.
fn notice(count: Int, closest: [(Text, Int)], closest_at: Moment = after(24h)) -> Text {
  listed = closest.map(((id, distance_m)) => {
    "\{\"warning\":\"{id}\",\"closest_at\":{json.encode(closest_at)},\"distance_m\":{distance_m}}"
  })

  "\{\"type\":\"threats\",\"satellite\":\"kestrel\",\"count\":{count},\"closest\":[{listed.join(",")}]}"
}

test "a threat is announced with no case, and again only if it goes and returns" {
  with_crew(crew => {
    first = notice(1, [("w1", 203)])
    expect crew.warn("w1", passing([40, -200, 0])).status() == 201
    for person in [crew.otto, crew.ana] {
      expect notices(person, "threats") == [first]
      expect person.get("/inbox").json_at("items.0.case") == "null"
    }

    for warning in [passing([40, -200, 0]), passing([40, -201, 0], 2), passing([0, 1000, 0], 3)] {
      expect crew.warn("w1", warning).status() == 200
      expect events_in(crew.otto.get("/inbox")) == "threats"
    }

    crew.set_up(Satellite { ..kestrel(), limit_m: 1001 })
    for person in [crew.otto, crew.ana] {
      expect notices(person, "threats") == [notice(1, [("w1", 1000)]), first]
    }

    for person in [crew.nina, crew.ada] { expect events_in(person.get("/inbox")) == "" }
  })
}

test "a raised limit gives one notice, with the 20 closest of its new threats" {
  with_crew(crew => {
    ids = List.filled_by(25, i => "w{(i + 1).zero_pad(2)}")
    for id in ids.reversed() { expect crew.warn(id, passing([0, 1500, 0])).status() == 201 }
    expect events_in(crew.ana.get("/inbox")) == ""

    crew.set_up(Satellite { ..kestrel(), limit_m: 2000 })
    expect notices(crew.ana, "threats") == [notice(25, ids[..20].map(id => (id, 1500)))]
  })
}

test "a threat that our own burn makes is announced when the burn is reported as fired" {
  with_crew(crew => {
    burn = Burn { ..nudge(), at: after(1m) }
    closest_at = burn.at + 86_400s
    crew.set_up(Satellite { ..kestrel(), send_s: 1, arm_s: 0 })
    _ = crew.book("c1", pass(0s))
    _ = crew.warn("w1", Warning { ..passing([40, -200, 0]), closest_at })
    case = crew.open_case(burn)
    crew.authorize(case)
    expect crew.send(case, "c1").status() == 200
    wait(1m)

    first = notice(1, [("w1", 203)], closest_at)
    _ = crew.warn("w2", Warning { ..passing([0, 2600, 0]), closest_at })
    expect notices(crew.otto, "threats") == [first]

    expect crew.report(case, fired: true).status() == 200
    for person in [crew.otto, crew.ana] {
      expect notices(person, "threats") == [notice(1, [("w2", 8)], closest_at), first]
    }

    expect crew.history(case).ends_with("fired")
  })
}
