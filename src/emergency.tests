// In emergency review, the director names each risk that's left.
import server/scenarios { wait }
import ./drift { Warning }
import ./samples { after, approach, passing }
import ./scenes { refused, sign, sign_with_risks, with_readme_case, with_threat_and_usual_passes }

with scenarios

test "in emergency review, the director names each approach that ends up inside the limit" {
  with_threat_and_usual_passes(crew => {
    _ = crew.warn("b", approach(2300))
    _ = crew.warn("c", approach(600))
    case = crew.open_emergency_case()
    crew.sign_up_to_director(case)
    for risks in ["", "b", "b b", "a b c"] {
      expect refused(sign_with_risks(crew.dora, case, risks.words().list()))
        == "409 risk_not_accepted"
    }

    expect sign_with_risks(crew.dora, case, ["c", "b"]).text_at("status") == "authorized"
    expect crew.ana.get("{case}/history").json_at("items.3.event.accepts") == `["c","b"]`
  })
}

test "in emergency review, the director alone lists the risks, even when they sign first" {
  with_readme_case((crew, _) => {
    _ = crew.warn("w2", passing([0, 900, 0]))
    case = crew.open_emergency_case()
    expect crew.ana.get(case).int_at("concerns.1.after_m") == 612

    expect refused(sign(crew.dora, case)) == "409 risk_not_accepted"
    expect sign_with_risks(crew.dora, case, ["w2"]).text_at("status") == "in_review"
    expect refused(sign_with_risks(crew.pia, case, ["w2"])) == "409 risk_not_accepted"
    expect sign(crew.pia, case).text_at("status") == "in_review"
    expect sign(crew.nina, case).text_at("status") == "authorized"
  })
}

test "a director who signed first has to name a new risk, but not sign again for one that went by" {
  is_new = each(false, true)
  with_readme_case((crew, _) => {
    _ = crew.warn("soon", Warning { ..passing([0, 900, 0]), closest_at: after(1h) })
    case = crew.open_emergency_case()
    expect sign_with_risks(crew.dora, case, ["soon"]).status() == 200
    wait(61m)

    if is_new { _ = crew.warn("w2", passing([0, 900, 0])) }
    crew.sign_up_to_director(case, round: if is_new { 2 } else { 1 })
    if is_new {
      expect crew.status(case) == "in_review"
      expect refused(sign(crew.dora, case, round: 2)) == "409 risk_not_accepted"
      _ = sign_with_risks(crew.dora, case, ["w2"], round: 2)
    }

    expect crew.status(case) == "authorized"
  })
}
