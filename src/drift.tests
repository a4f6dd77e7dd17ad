import ./samples { after, approach, nudge }

expect miss_distance_m(approach(-200), []) == 200
expect miss_distance_m(approach(-200), [nudge()]) == 1700
expect miss_distance_m(approach(1600), [nudge()]) == 100
expect miss_distance_m(approach(-200), [nudge(), nudge(-10)]) == 200

test "a row of the matrix is an axis of the miss, and a column is an axis of the burn" {
  warning = Warning { ..approach(400), drift: [[0, 0, 0.5], [0, 0, 0], [0, 0, 0]] }
  expect miss_distance_m(warning, [Burn { ..nudge(), delta_v_mm_s: [0, 0, 12] }]) == 500
  expect miss_distance_m(warning, [Burn { ..nudge(), delta_v_mm_s: [12, 0, 0] }]) == 400
}

test "a burn counts only between the orbit data and the approach" {
  warning = approach(-200)
  expect miss_distance_m(warning, [Burn { ..nudge(), at: warning.closest_at + 1h }]) == 200
  expect miss_distance_m(Warning { ..warning, tracked_at: after(10h + 1ms) }, [nudge()]) == 200
  expect miss_distance_m(Warning { ..warning, tracked_at: after(10h) }, [nudge()]) == 1700
}

test "a distance that's a hair under a whole meter isn't rounded up" {
  expect miss_distance_m(approach(500), [nudge()]) == 1000
  expect miss_distance_m(approach(500), [Burn { ..nudge(), at: after(10h + 1us) }]) == 999
}

test "the largest inputs don't overflow" {
  warning = Warning {
    ..approach(0),
    tracked_at: after(0s),
    closest_at: after(8784h),
    miss_m: [10_000_000; 3],
    drift: [[100; 3]; 3],
  }

  burn = Burn { at: after(0s), delta_v_mm_s: [100_000; 3] }
  expect miss_distance_m(warning, [burn]) == 1_643_165_424_226
}
