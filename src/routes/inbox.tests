import json
import server/scenarios { wait }
import ../samples { approach, kestrel }
import ../scenes {
  events_in, hire, notices, refused, sign, with_threat_and_usual_passes, with_readme_case,
}

with scenarios

test "the desks hear of a case at once, and a deputy when they're called in" {
  with_threat_and_usual_passes(crew => {
    case = crew.open_case()
    expect events_in(crew.ned.get("/inbox")) == ""
    wait(6h + 9m)
    heard = "deputy_called escalated escalated proposed"
    for person in [crew.nina, crew.pia, crew.dora] {
      expect events_in(person.get("/inbox")) == heard
    }

    expect events_in(crew.ana.get("/inbox")) == "{heard} threats"

    called = crew.ned.get("/inbox")
    expect events_in(called) == "deputy_called"
      and "/cases/{called.text_at("items.0.case")}" == case
    expect called.json_at("items.0.by") == "null"
    expect events_in(crew.paul.get("/inbox")) == ""
      and events_in(crew.otto.get("/inbox")) == "threats"
  })
}

test "a replacement deputy is called in just if their own desk hasn't signed" {
  with_threat_and_usual_passes(crew => {
    case = crew.open_case()
    (noor, dirk) = (hire(crew.ada, "noor", "approver"), hire(crew.ada, "dirk", "approver"))
    wait(7h + 50m)
    expect sign(crew.dan, case).status() == 200

    settings = json.encode(kestrel()).replace("ned", "noor").replace("dan", "dirk")
    expect crew.ada.put("/satellites/kestrel", settings).status() == 200
    expect crew.history(case).ends_with("approved deputy_called")
    expect notices(noor, "deputy_called")
      == [`{"type":"deputy_called","desk":"navigation","deputy":"noor"}`]
    expect refused(sign(dirk, case)) == "409 already_signed"
  })
}

test "someone who replaces a deputy who was called in is called in too" {
  with_threat_and_usual_passes(crew => {
    case = crew.open_case()
    (noor, pete) = (hire(crew.ada, "noor", "approver"), hire(crew.ada, "pete", "approver"))
    wait(6h + 9m)

    // Only navigation is late. Saving the same seats again calls nobody.
    settings = json.encode(kestrel()).replace("ned", "noor").replace("paul", "pete")
    for _ in 0..2 {
      expect crew.ada.put("/satellites/kestrel", settings).status() == 200
    }

    called = noor.get("/inbox")
    expect events_in(called) == "deputy_called" and called.text_at("items.0.event.deputy") == "noor"
    expect events_in(pete.get("/inbox")) == ""
    expect refused(sign(crew.ned, case)) == "403 not_at_a_desk"
    expect sign(noor, case).status() == 200

    // The desk has signed now, so there's nothing to call its next deputy in for.
    expect crew.ada.put("/satellites/kestrel", json.encode(kestrel())).status() == 200
    expect crew.history(case).ends_with("deputy_called deputy_called approved")
  })
}

test "operators hear when a burn is authorized, and when that's undone" {
  with_threat_and_usual_passes(crew => {
    crew.authorize(crew.open_case())
    _ = crew.warn("b", approach(2300))
    expect events_in(crew.otto.get("/inbox")) == "uncovered blocked authorized approved threats"
  })
}

test "a new primary is told of a case that their desk has yet to sign" {
  with_readme_case((crew, case) => {
    (zed, zoe) = (hire(crew.ada, "zed", "approver"), hire(crew.ada, "zoe", "approver"))
    expect sign(crew.nina, case).status() == 200
    signed = crew.ana.get(case)

    var settings = kestrel()
    settings.navigation.primary = "zed"
    crew.set_up(settings)
    expect events_in(zed.get("/inbox")) == ""

    settings.payload.primary = "zoe"
    crew.set_up(settings)
    for person in [zoe, zed, crew.ana] {
      expect notices(person, "seated") == [`{"type":"seated","desk":"payload","primary":"zoe"}`]
    }

    expect crew.ana.get(case).body == signed.body
  })
}

test "admins hear of a call to a deputy who is disabled, and of nothing else" {
  with_readme_case((crew, case) => {
    expect crew.ada.post("/people/ned/disable", "").status() == 204
    expect crew.otto.delete("/satellites/kestrel/contacts/c2").status() == 204
    expect crew.ana.get(case).int_at("deputies_called.size") == 3

    expect events_in(crew.ada.get("/inbox")) == "deputy_called"
    expect crew.ada.get("/inbox").text_at("items.0.event.deputy") == "ned"
  })
}
