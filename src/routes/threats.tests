import server/scenarios { move_clock, wait }
import ../drift { Warning }
import ../samples { after, kestrel, nudge, pass, passing }
import ../satellite { Satellite }
import ../scenes { fields_in, with_crew, with_readme_threat_and_c3 }
import ../burn_case

with scenarios

test "a threat is listed with its last chance, which goes by lead_s" {
  with_readme_threat_and_c3(crew => {
    _ = crew.book("c4", pass(23h))
    _ = crew.warn("w2", passing([0, 1000, 0]))
    expect crew.threats("satellite warning revision object closest_at distance_m cover case stage")
      == "kestrel w1 1 debris {after(24h)} 203 none null routine"
    expect crew.threats("plan.contact.id plan.contacts_left plan.send_by plan.deadlines.navigation")
      == "c3 3 {after(12h + 8m)} {after(10h + 8m)}"

    crew.set_up(Satellite { ..kestrel(), lead_s: 0 })
    expect crew.threats("plan.contact.id plan.contacts_left stage") == "c4 4 routine"
    crew.set_up(Satellite { ..kestrel(), lead_s: 43_200 })
    expect crew.threats("plan.contact.id plan.contacts_left stage") == "c2 2 urgent"
    crew.set_up(Satellite { ..kestrel(), lead_s: 604_800 })
    expect crew.threats("plan stage") == "null no_contact"
  })
}

test "the cover is the best status of a case that solves the threat, and the oldest such case" {
  with_readme_threat_and_c3(crew => {
    (first, second) = (crew.open_case(), crew.open_case(nudge(12)))
    expect "/cases/{crew.threats("case cover")}" == "{first} in_review"
    crew.authorize(second)
    expect "/cases/{crew.threats("case cover")}" == "{second} authorized"
    expect crew.send(second, "c1").status() == 200
    expect "/cases/{crew.threats("case cover")}" == "{second} sent"
    expect crew.report(second, fired: false).status() == 200
    expect "/cases/{crew.threats("case cover")}" == "{first} in_review"

    wait(8h + 8m)  // The first case expires.
    expect crew.threats("case cover") == "null none"
  })
}

test "a burn covers a threat that it takes to the limit, and not a meter short of it" {
  with_readme_threat_and_c3(crew => {
    _ = crew.warn("w2", passing([0, 512, 0]))
    _ = crew.warn("w3", passing([0, 513, 0]))
    expect crew.propose(burn_case.Proposal { burn: nudge(), emergency: "w3" }).status() == 201
    expect crew.threats() == "w1 in_review, w2 in_review, w3 none"
  })
}

test "a sent burn is checked against warnings that come after its time" {
  with_readme_threat_and_c3(crew => {
    case = crew.open_case()
    crew.authorize(case)
    expect crew.send(case, "c1").status() == 200
    move_clock(11h)
    _ = crew.warn("w2", passing([0, -300, 0]))
    _ = crew.warn("w1", Warning { ..passing([40, -200, 0], 2), tracked_at: after(11h) })
    expect crew.threats() == "w1 none, w2 sent"

    expect crew.report(case, fired: true).status() == 200
    expect crew.threats() == "w1 none"
  })
}

test "the fleet's threats are paged by time, satellite and warning, until they go by" {
  with_crew(crew => {
    expect crew.ada.put("/satellites/kes", json.encode(kestrel())).status() == 201
    for (name, id, hours) in [
      ("kestrel", "b", 2),
      ("kestrel", "a", 2),
      ("kes", "z", 2),
      ("kestrel", "c", 1),
      ("kes", "a", 3),
    ] {
      warning = json.encode(Warning { ..passing([0, 0, 0]), closest_at: after(hours * 1h) })
      expect crew.otto.put("/satellites/{name}/warnings/{id}", warning).status() == 201
    }

    first = crew.ada.get("/threats?limit=3")
    expect fields_in(first, "satellite warning") == "kestrel c, kes z, kestrel a"
    second = crew.ada.get("/threats?limit=3&from={first.text_at("next")}")
    expect fields_in(second, "satellite warning") == "kestrel b, kes a"
    expect second.json_at("next") == "null"

    for (query, listed) in [
      ("satellite=kes", "z, a"),
      ("satellite=kes&cover=none", "z, a"),
      ("cover=none", "c, z, a, b, a"),
      ("cover=sent", ""),
      ("satellite=osprey", ""),
    ] {
      expect fields_in(crew.ada.get("/threats?{query}"), "warning") == listed
    }

    for cover in ["blocked", "uncovered"] {
      expect crew.ada.get("/threats?cover={cover}").status() == 400
    }

    move_clock(2h)
    expect fields_in(crew.ada.get("/threats"), "satellite warning") == "kes a"
  })
}
