import json
import tasks
import server/scenarios { wait }
import ./samples { approach, kestrel, nudge }
import ./scenes { hire, refused, sign, sign_with_risks, with_threat_and_usual_passes }

with scenarios

test "navigation, payload and the director each sign once" {
  with_threat_and_usual_passes(crew => {
    case = crew.open_case()
    expect refused(sign(crew.ana, case)) == "403 wrong_role"
    expect refused(sign(hire(crew.ada, "eve", "approver"), case)) == "403 not_at_a_desk"
    expect sign(crew.nina, case).status() == 200
    expect refused(sign(crew.nina, case)) == "409 already_signed"
    expect sign(crew.pia, case).text_at("status") == "in_review"
    expect sign(crew.dora, case).text_at("status") == "authorized"
    expect crew.history(case) == "proposed approved approved approved authorized"
  })
}

test "someone who is moved to another desk doesn't sign twice" {
  with_threat_and_usual_passes(crew => {
    case = crew.open_case()
    expect sign(crew.nina, case).status() == 200
    var swapped = kestrel()
    swap(edit swapped.navigation, edit swapped.payload)
    expect crew.ada.put("/satellites/kestrel", json.encode(swapped)).status() == 200
    expect refused(sign(crew.nina, case)) == "409 already_signed"
  })
}

test "new figures undo an authorization, and a signature for the old ones is refused" {
  with_threat_and_usual_passes(crew => {
    case = crew.open_case()
    crew.authorize(case)
    _ = crew.warn("far", approach(9000))
    expect crew.status(case) == "authorized"

    _ = crew.warn("a", approach(-100, revision: 2))
    expect crew.status(case) == "in_review" and crew.ana.get(case).int_at("signatures.size") == 0
    expect refused(sign(crew.nina, case, round: 1)) == "409 old_round"
    crew.authorize(case, round: 2)

    _ = crew.warn("b", approach(2300))
    expect crew.status(case) == "blocked"
    expect refused(sign(crew.nina, case, round: 2)) == "409 wrong_status"
  })
}

test "in emergency review, the director names each approach that ends up inside the limit" {
  with_threat_and_usual_passes(crew => {
    _ = crew.warn("b", approach(2300))
    _ = crew.warn("c", approach(600))
    case = crew.open_emergency_case()
    crew.sign_up_to_director(case)
    for risks in ["", "b", "b b", "a b c"] {
      expect refused(sign_with_risks(crew.dora, case, risks.words().list()))
        == "409 risk_not_accepted"
    }

    expect sign_with_risks(crew.dora, case, ["c", "b"]).text_at("status") == "authorized"
    expect crew.ana.get("{case}/history").json_at("items.3.event.accepts") == `["c","b"]`
  })
}

test "a second burn is authorized only once the first is out of the way" {
  with_threat_and_usual_passes(crew => {
    (first, second) = (crew.open_case(), crew.open_case(nudge(12)))
    crew.authorize(first)
    crew.sign_up_to_director(second)
    expect refused(sign(crew.dora, second)) == "409 burn_pending"

    expect crew.pia.post("{first}/reject", `{"reason":"it spoils an image"}`).text_at("status")
      == "rejected"
    expect sign(crew.dora, second).text_at("status") == "authorized"
  })
}

test "an authorization doesn't outlast the last contact" {
  with_threat_and_usual_passes(crew => {
    case = crew.open_case()
    crew.authorize(case)
    _ = crew.otto.delete("/satellites/kestrel/contacts/c2")
    expect crew.status(case) == "authorized"
      and crew.ana.get(case).text_at("plan.contact.id") == "c1"
    wait(5h + 9m)
    expect crew.status(case) == "expired"
  })
}

test "of two burns that are signed at the same time, one is authorized" {
  with_threat_and_usual_passes(crew => {
    cases = [crew.open_case(), crew.open_case(nudge(12))]
    for case in cases { crew.sign_up_to_director(case) }
    statuses = simulate(only: [], () => tasks.map_index(2, i => sign(crew.dora, cases[i]).status()))
    expect statuses.sorted() == [200, 409]
    expect crew.ana.get("/cases?status=authorized").int_at("items.size") == 1
  })
}

test "a warning that races with the last signature always wins" {
  with_threat_and_usual_passes(crew => {
    case = crew.open_case()
    crew.sign_up_to_director(case)
    simulate(only: [], () => {
      _ = tasks.all(() => sign(crew.dora, case), () => crew.warn("b", approach(2300)))
    })

    expect crew.status(case) == "blocked"
  })
}
