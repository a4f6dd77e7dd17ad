// The desks sign in any order, and the third signature of a round authorizes the burn.
import json
import tasks
import server/scenarios { wait }
import ./samples { approach, kestrel, passing }
import ./scenes {
  accept, events_in, fields_in, hire, refused, sign, signing_orders, with_readme_case,
  with_threat_and_usual_passes,
}

with scenarios

test "navigation, payload and the director each sign once" {
  with_threat_and_usual_passes(crew => {
    case = crew.open_case()
    expect refused(sign(crew.ana, case)) == "403 wrong_role"
    expect refused(sign(hire(crew.ada, "eve", "approver"), case)) == "403 not_at_a_desk"
    expect sign(crew.nina, case).status() == 200
    expect refused(sign(crew.nina, case)) == "409 already_signed"
    expect sign(crew.pia, case).text_at("status") == "in_review"
    expect sign(crew.dora, case).text_at("status") == "authorized"
    expect crew.history(case) == "proposed approved approved approved authorized"
  })
}

test "the third signature authorizes the burn, in each of the six orders" {
  order = each(signing_orders)
  with_readme_case((crew, case) => {
    statuses = order.map(desk => sign(crew.primary(desk), case).text_at("status"))
    expect statuses == ["in_review", "in_review", "authorized"]
    expect crew.signatures(case, "desk")
      == order.map(desk => ["navigation", "payload", "director"][desk]).join(", ")

    expect crew.history(case).ends_with("escalated approved approved approved authorized")
    inbox = events_in(crew.otto.get("/inbox"))
    expect inbox.starts_with("authorized approved ") and inbox.count("approved") == 1
    expect crew.threats() == "w1 authorized"
    expect crew.send(case, "c1").text_at("status") == "sent"
  })
}

test "the director's signature doesn't authorize a burn that another desk has yet to sign" {
  with_readme_case((crew, case) => {
    expect sign(crew.dora, case).status() == 200
    expect refused(sign(crew.dora, case)) == "409 already_signed"
    expect refused(sign(crew.dan, case)) == "403 not_called_in"
    expect sign(crew.pia, case).text_at("status") == "in_review"
    expect refused(crew.send(case, "c1")) == "409 wrong_status"
  })
}

test "someone who is moved to another desk doesn't sign twice" {
  with_threat_and_usual_passes(crew => {
    case = crew.open_case()
    expect sign(crew.nina, case).status() == 200
    var swapped = kestrel()
    swap(edit swapped.navigation, edit swapped.payload)
    expect crew.ada.put("/satellites/kestrel", json.encode(swapped)).status() == 200
    expect refused(sign(crew.nina, case)) == "409 already_signed"
  })
}

test "a signature and an acceptance stand once whoever gave them is disabled" {
  with_readme_case((crew, case) => {
    expect sign(crew.nina, case).status() == 200
    expect accept(crew.dora, "w1", 150).status() == 200
    expect sign(crew.dora, case).status() == 200
    for name in ["nina", "dora"] {
      expect crew.ada.post("/people/{name}/disable", "").status() == 204
    }

    expect sign(crew.pia, case).text_at("status") == "authorized"
    expect crew.signatures(case) == "nina, dora, pia"
    expect crew.ana.post("{case}/withdraw", "").status() == 200
    expect fields_in(crew.ana.get("/threats"), "warning cover acceptance.by") == "w1 accepted dora"
  })
}

test "a new round clears every signature, and can be signed in another order" {
  with_readme_case((crew, case) => {
    for person in [crew.dora, crew.pia] { expect sign(person, case).status() == 200 }
    expect crew.warn("w1", passing([40, -201, 0], revision: 2)).status() == 200
    expect crew.ana.get(case).int_at("round") == 2 and crew.signatures(case) == ""

    expect refused(sign(crew.nina, case, round: 1)) == "409 old_round"
    expect sign(crew.nina, case, round: 2).text_at("status") == "in_review"
    expect crew.signatures(case) == "nina"
    expect sign(crew.dora, case, round: 2).text_at("status") == "in_review"
    expect sign(crew.pia, case, round: 2).text_at("status") == "authorized"
  })
}

test "new figures undo an authorization, and a signature for the old ones is refused" {
  with_threat_and_usual_passes(crew => {
    case = crew.open_case()
    crew.authorize(case)
    _ = crew.warn("far", approach(9000))
    expect crew.status(case) == "authorized"

    _ = crew.warn("a", approach(-100, revision: 2))
    expect crew.status(case) == "in_review" and crew.ana.get(case).int_at("signatures.size") == 0
    expect refused(sign(crew.nina, case, round: 1)) == "409 old_round"
    crew.authorize(case, round: 2)

    _ = crew.warn("b", approach(2300))
    expect crew.status(case) == "blocked"
    expect refused(sign(crew.nina, case, round: 2)) == "409 wrong_status"
  })
}

test "an authorization doesn't outlast the last contact" {
  with_threat_and_usual_passes(crew => {
    case = crew.open_case()
    crew.authorize(case)
    _ = crew.otto.delete("/satellites/kestrel/contacts/c2")
    expect crew.status(case) == "authorized"
      and crew.ana.get(case).text_at("plan.contact.id") == "c1"
    wait(5h + 9m)
    expect crew.status(case) == "expired"
  })
}

test "three desks that sign at the same time authorize the burn once" {
  with_readme_case((crew, case) => {
    statuses = simulate(
      only: [],
      () => tasks.map_index(3, desk => sign(crew.primary(desk), case).text_at("status")),
    )
    expect statuses.sorted() == ["authorized", "in_review", "in_review"]
    expect crew.history(case).ends_with("escalated approved approved approved authorized")
  })
}

test "a warning that races with the last signature always wins" {
  with_threat_and_usual_passes(crew => {
    case = crew.open_case()
    crew.sign_up_to_director(case)
    simulate(only: [], () => {
      _ = tasks.all(() => sign(crew.dora, case), () => crew.warn("b", approach(2300)))
    })

    expect crew.status(case) == "blocked"
  })
}
