// The desks sign in any order, and each goes by its own signature.
import tasks
import server/scenarios { wait }
import ./drift { Warning }
import ./samples { after, nudge, passing }
import ./scenes { events_in, refused, sign, sign_with_risks, with_readme_case }

with scenarios

// The desks are 0, 1 and 2.
const orders: List<[Int; 3]> = [[0, 1, 2], [0, 2, 1], [1, 0, 2], [1, 2, 0], [2, 0, 1], [2, 1, 0]]

test "the third signature authorizes the burn, in each of the six orders" {
  order = each(orders)
  with_readme_case((crew, case) => {
    statuses = order.map(desk => sign(crew.primary(desk), case).text_at("status"))
    expect statuses == ["in_review", "in_review", "authorized"]
    expect crew.signatures(case, "desk")
      == order.map(desk => ["navigation", "payload", "director"][desk]).join(", ")

    expect crew.history(case).ends_with("escalated approved approved approved authorized")
    inbox = events_in(crew.otto.get("/inbox"))
    expect inbox.starts_with("authorized approved ") and inbox.count("approved") == 1
    expect crew.threats() == "w1 authorized"
    expect crew.send(case, "c1").text_at("status") == "sent"
  })
}

test "the director's signature doesn't authorize a burn that another desk has yet to sign" {
  with_readme_case((crew, case) => {
    expect sign(crew.dora, case).status() == 200
    expect refused(sign(crew.dora, case)) == "409 already_signed"
    expect refused(sign(crew.dan, case)) == "403 not_called_in"
    expect sign(crew.pia, case).text_at("status") == "in_review"
    expect refused(crew.send(case, "c1")) == "409 wrong_status"
  })
}

test "a new round clears every signature, and can be signed in another order" {
  with_readme_case((crew, case) => {
    for person in [crew.dora, crew.pia] { expect sign(person, case).status() == 200 }
    expect crew.warn("w1", passing([40, -201, 0], revision: 2)).status() == 200
    expect crew.ana.get(case).int_at("round") == 2 and crew.signatures(case) == ""

    expect refused(sign(crew.nina, case, round: 1)) == "409 old_round"
    expect sign(crew.nina, case, round: 2).text_at("status") == "in_review"
    expect crew.signatures(case) == "nina"
    expect sign(crew.dora, case, round: 2).text_at("status") == "in_review"
    expect sign(crew.pia, case, round: 2).text_at("status") == "authorized"
  })
}

test "in emergency review, the director alone lists the risks, even when they sign first" {
  with_readme_case((crew, _) => {
    _ = crew.warn("w2", passing([0, 900, 0]))
    case = crew.open_emergency_case()
    expect crew.ana.get(case).int_at("concerns.1.after_m") == 612

    expect refused(sign(crew.dora, case)) == "409 risk_not_accepted"
    expect sign_with_risks(crew.dora, case, ["w2"]).text_at("status") == "in_review"
    expect refused(sign_with_risks(crew.pia, case, ["w2"])) == "409 risk_not_accepted"
    expect sign(crew.pia, case).text_at("status") == "in_review"
    expect sign(crew.nina, case).text_at("status") == "authorized"
  })
}

test "no desk's signature authorizes a second burn" {
  order = each(orders)
  with_readme_case((crew, first) => {
    second = crew.open_case(nudge(12))
    for desk in order[..2] { expect sign(crew.primary(desk), second).status() == 200 }
    crew.authorize(first)

    last = crew.primary(order[2])
    expect refused(sign(last, second)) == "409 burn_pending"
    expect crew.ana.get(second).int_at("signatures.size") == 2
    expect crew.ana.post("{first}/withdraw", "").status() == 200
    expect sign(last, second).text_at("status") == "authorized"
  })
}

test "while a burn is pending, the other two desks can sign another, and the director can't" {
  with_readme_case((crew, first) => {
    crew.authorize(first)
    second = crew.open_case(nudge(12))
    for person in [crew.pia, crew.nina] {
      expect refused(sign(crew.dora, second)) == "409 burn_pending"
      expect sign(person, second).text_at("status") == "in_review"
    }
  })
}

test "three desks that sign at the same time authorize the burn once" {
  with_readme_case((crew, case) => {
    statuses = simulate(
      only: [],
      () => tasks.map_index(3, desk => sign(crew.primary(desk), case).text_at("status")),
    )
    expect statuses.sorted() == ["authorized", "in_review", "in_review"]
    expect crew.history(case).ends_with("escalated approved approved approved authorized")
  })
}

test "of two desks that finish two cases at the same time, one authorizes its burn" {
  with_readme_case((crew, first) => {
    cases: List<Text> = [first, crew.open_case(nudge(12))]
    for desk, case in cases {
      for other in [2, 1 - desk] { expect sign(crew.primary(other), case).status() == 200 }
    }

    replies =
      simulate(only: [], () => tasks.map_index(2, desk => sign(crew.primary(desk), cases[desk])))
    expect replies.filter(reply => reply.status() != 200).map(reply => refused(reply))
      == ["409 burn_pending"]
    expect crew.ana.get("/cases?status=authorized").int_at("items.size") == 1
  })
}

test "a director who signed first has to name a new risk, but not sign again for one that went by" {
  is_new = each(false, true)
  with_readme_case((crew, _) => {
    _ = crew.warn("soon", Warning { ..passing([0, 900, 0]), closest_at: after(1h) })
    case = crew.open_emergency_case()
    expect sign_with_risks(crew.dora, case, ["soon"]).status() == 200
    wait(61m)

    if is_new { _ = crew.warn("w2", passing([0, 900, 0])) }
    crew.sign_up_to_director(case, round: if is_new { 2 } else { 1 })
    if is_new {
      expect crew.status(case) == "in_review"
      expect refused(sign(crew.dora, case, round: 2)) == "409 risk_not_accepted"
      _ = sign_with_risks(crew.dora, case, ["w2"], round: 2)
    }

    expect crew.status(case) == "authorized"
  })
}
