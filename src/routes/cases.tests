import json
import server/scenarios
import ../drift { Burn }
import ../samples { after, approach, nudge }
import ../scenes { refused, with_crew, with_threat_and_usual_passes }

with scenarios

test "a proposal gets its figures, its contact and its deadlines" {
  with_threat_and_usual_passes(crew => {
    proposal = Proposal { burn: nudge() }
    expect refused(crew.nina.post("/satellites/kestrel/cases", json.encode(proposal)))
      == "403 wrong_role"

    case = crew.propose(proposal)
    expect case.status() == 201 and case.text_at("status") == "in_review"
    expect case.int_at("concerns.0.before_m") == 200 and case.int_at("concerns.0.after_m") == 1700
    expect case.text_at("plan.contact.id") == "c2"
    expect case.text_at("plan.send_by") == "2027-03-01T17:08:00.000Z"
    expect case.text_at("plan.deadlines.navigation") == "2027-03-01T15:08:00.000Z"
    expect crew.pia.get("/cases/{case.text_at("id")}").body == case.body
  })
}

test "a burn that solves one approach and brings in another needs emergency review" {
  with_threat_and_usual_passes(crew => {
    _ = crew.warn("b", approach(2300))
    expect refused(crew.propose(Proposal { burn: nudge() })) == "409 creates_risk"
    expect crew.propose(Proposal { burn: nudge(), emergency: "b is tiny" }).status() == 201
  })
}

test "no review takes a burn that's no use, or that can't be delivered" {
  with_threat_and_usual_passes(crew => {
    emergency = Proposal { burn: nudge(), emergency: "hurry" }
    expect refused(crew.propose(Proposal { ..emergency, burn: nudge(0) })) == "409 no_help"
    for at in [after(-1h), after(2h + 11m)] {
      expect refused(crew.propose(Proposal { ..emergency, burn: Burn { ..nudge(), at } }))
        == "409 no_contact"
    }

    _ = crew.warn("a", approach(-4000, revision: 2))
    expect refused(crew.propose(emergency)) == "409 no_threat"
  })
}

test "cases are listed newest first, and an analyst can withdraw one" {
  with_threat_and_usual_passes(crew => {
    (first, second) = (crew.open_case(), crew.open_case(nudge(12)))
    expect crew.ana.post("{first}/withdraw", "").text_at("status") == "withdrawn"
    expect refused(crew.ana.post("{first}/withdraw", "")) == "409 wrong_status"
    expect crew.history(first) == "proposed withdrawn"

    expect second == "/cases/{crew.otto.get("/cases?limit=1").text_at("items.0.id")}"
    expect crew.otto.get("/cases?satellite=kestrel").int_at("items.size") == 2
    expect crew.otto.get("/cases?status=withdrawn").int_at("items.size") == 1
    expect crew.otto.get("/cases?satellite=osprey&status=withdrawn").int_at("items.size") == 0
  })
}

test "a proposal that's repeated under its key gets the first reply, and opens one case" {
  with_crew(crew => {
    crew.add_readme_threat()
    ana = crew.ana.with_header("idempotency-key", "k")
    proposal = json.encode(Proposal { burn: nudge() })
    first = ana.post("/satellites/kestrel/cases", proposal)
    repeat = ana.post("/satellites/kestrel/cases", proposal)
    expect first.status() == 201 and repeat.status() == 201 and repeat.body == first.body
    expect crew.ana.get("/cases").int_at("items.size") == 1
  })
}
