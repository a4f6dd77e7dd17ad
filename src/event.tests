import ./samples { approach, facing, nudge }

test "history keeps the 20 closest concerns" {
  warnings = List.filled_by(30, i => approach(-(30 - i) * 10))
  figures = Figures.of(review.concerns(facing(warnings), nudge()))
  expect figures.verdict is :clear and figures.concern_count == 30
  expect figures.closest.map(each => each.before_m) == List.filled_by(20, i => (i + 1) * 10)
}
