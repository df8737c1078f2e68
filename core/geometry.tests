const screen = Rect(-100, 0, 400, 300)

test "a rectangle is cut to the screen" {
  expect on_screen(Rect(0, 10, 50, 20), screen) == Rect(0, 10, 50, 20)
  expect on_screen(Rect(-150, 290, 100, 20), screen) == Rect(-100, 290, 50, 10)
  expect on_screen(Rect(-999, -999, 9999, 9999), screen) == screen
}

test "a caret with no thickness gets one pixel, even on the screen's edge" {
  expect on_screen(Rect(20, 10, 0, 16), screen) == Rect(20, 10, 1, 16)
  expect on_screen(Rect(300, 10, 0, 16), screen) == Rect(299, 10, 1, 16)
  expect on_screen(Rect(20, 300, 16, 0), screen) == Rect(20, 299, 16, 1)
}

test "a rectangle that's unknown, inside out or off the screen is nowhere" {
  rect = each(Rect(0, 0, 0, 0), Rect(9, 9, -1, -1), Rect(300, 0, 9, 9), Rect(-32000, -32000, 9, 9))
  expect on_screen(rect, screen) is none
}

test "rectangles that only touch don't overlap" {
  expect Rect(0, 0, 10, 10).overlaps(Rect(9, 9, 10, 10))
  expect not Rect(0, 0, 10, 10).overlaps(each(Rect(10, 0, 5, 5), Rect(0, -5, 5, 5)))
}
