// A satellite has at most one burn pending.
import tasks
import server/scenarios
import ./samples { nudge }
import ./scenes { refused, sign, signing_orders, with_readme_case, with_threat_and_usual_passes }

with scenarios

test "no desk's signature authorizes a second burn, until the first is withdrawn or rejected" {
  (order, ending) = (each(signing_orders), each("withdrawn", "rejected"))
  with_readme_case((crew, first) => {
    second = crew.open_case(nudge(12))
    for desk in order[..2] { expect sign(crew.primary(desk), second).status() == 200 }
    crew.authorize(first)

    last = crew.primary(order[2])
    expect refused(sign(last, second)) == "409 burn_pending"
    expect crew.ana.get(second).int_at("signatures.size") == 2
    ended = if ending == "withdrawn" {
      crew.ana.post("{first}/withdraw", "")
    } else {
      crew.pia.post("{first}/reject", `{"reason":"it spoils an image"}`)
    }

    expect ended.status() == 200 and ended.text_at("status") == ending
    expect sign(last, second).text_at("status") == "authorized"
  })
}

test "while a burn is pending, the other two desks can sign another, and the director can't" {
  with_readme_case((crew, first) => {
    crew.authorize(first)
    second = crew.open_case(nudge(12))
    for person in [crew.pia, crew.nina] {
      expect refused(sign(crew.dora, second)) == "409 burn_pending"
      expect sign(person, second).text_at("status") == "in_review"
    }

    expect refused(sign(crew.dora, second)) == "409 burn_pending"
    expect crew.pia.post("{first}/reject", `{"reason":"it spoils an image"}`).status() == 200
    expect sign(crew.dora, second).text_at("status") == "authorized"
  })
}

test "of two burns that are signed at the same time, one is authorized" {
  with_threat_and_usual_passes(crew => {
    cases = [crew.open_case(), crew.open_case(nudge(12))]
    for case in cases { crew.sign_up_to_director(case) }
    statuses = simulate(only: [], () => tasks.map_index(2, i => sign(crew.dora, cases[i]).status()))
    expect statuses.sorted() == [200, 409]
    expect crew.ana.get("/cases?status=authorized").int_at("items.size") == 1
  })
}

test "of two desks that finish two cases at the same time, one authorizes its burn" {
  with_readme_case((crew, first) => {
    cases: List<Text> = [first, crew.open_case(nudge(12))]
    for desk, case in cases {
      for other in [2, 1 - desk] { expect sign(crew.primary(other), case).status() == 200 }
    }

    replies =
      simulate(only: [], () => tasks.map_index(2, desk => sign(crew.primary(desk), cases[desk])))
    expect replies.filter(reply => reply.status() != 200).map(reply => refused(reply))
      == ["409 burn_pending"]
    expect crew.ana.get("/cases?status=authorized").int_at("items.size") == 1
  })
}
