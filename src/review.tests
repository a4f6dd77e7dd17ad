import ./drift { Meters, Warning }
import ./samples { after, approach, facing, nudge }

// Each approach moves by -1,500 m, and the limit is 1,000 m.
fn verdict_on(misses: [Meters]) -> Verdict {
  verdict(concerns(facing(misses.map(miss => approach(miss))), nudge()))
}

expect verdict_on([]) == :no_threat
expect verdict_on([1600]) == :no_threat
expect verdict_on([-200, 5000]) == :clear
expect verdict_on([-200, 1600]) == :creates_risk
expect verdict_on([-200, 900]) == :leaves_risk
expect verdict_on([600]) == :leaves_risk
expect verdict_on([750]) == :no_help
expect verdict_on([900, -5000]) == :no_help

// Exactly at the limit is outside it.
expect verdict_on([-1000]) == :no_threat
expect verdict_on([-999, 2500]) == :clear
expect verdict_on([-999, 2499]) == :creates_risk

test "a threat that's solved stays a concern, however far the burn moves it" {
  found = concerns(facing([approach(-200), approach(9000)]), nudge(100_000))
  expect found is [Prediction { before_m: 200, after_m: 15_000_200, effect: :solved, .. }]
}

test "an approach that's past or withdrawn doesn't count" {
  past = Warning { ..approach(0), closest_at: after(-1ms) }
  withdrawn = Warning { ..approach(1600), withdrawn: true }
  found = predictions(facing([past, withdrawn, approach(-200)]), nudge())
  expect found.map(each => each.warning) == ["w2"]
}

test "a burn can't solve an approach that comes before it" {
  sooner = Warning { ..approach(-200), closest_at: after(9h) }
  expect verdict(concerns(facing([sooner]), nudge())) == :no_help
  expect verdict(concerns(facing([sooner, approach(-200)]), nudge())) == :leaves_risk
}

test "a burn that was already made counts on both sides" {
  found = predictions(Situation { ..facing([approach(3100)]), fired: [nudge()] }, nudge())
  expect found is [Prediction { before_m: 1600, after_m: 100, effect: :brought_inside, .. }]
}
