fn glide_after(steps: [Interval]) -> Glide {
  var glide = Glide { from: Rect(0, 400, 9, 9), to: Rect(800, 0, 9, 9), length: 200ms, left: 200ms }
  for step in steps { glide.advance(step) }
  glide
}

test "a glide slows down as it arrives" {
  expect glide_after([]).view() == Rect(0, 400, 9, 9)
  expect glide_after([100ms]).view() == Rect(600, 100, 9, 9)
  expect glide_after([150ms]).view() == Rect(750, 25, 9, 9)
  expect not glide_after([199ms]).is_over()
}

test "a glide ends exactly where it was going" {
  glide = glide_after([each(200ms, 24h)])
  expect glide.is_over() and glide.view() == Rect(800, 0, 9, 9)
}

test "the frame rate makes no difference" {
  expect glide_after(List.filled(12, Interval(10ms))).view() == glide_after([120ms]).view()
}

test "a glide never turns back" (first: Interval, second: Interval) {
  expect glide_after([first]).view().x <= glide_after([first, second]).view().x
}
