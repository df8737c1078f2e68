// Following the keyboard focus, and choosing between that and the caret.

import magnifier { Point, Rect }
import ./desk { caret_at, desk_middle, desk_view, new_lens, settle, type_to, typing_view, typist }

const button = Rect(1200, 600, 80, 30)
const button_view = Rect(940, 460, 400, 200)
const page = Rect(100, 50, 1400, 700)

test "Tab takes the view to the focus" {
  var lens = typist()
  lens.key_pressed(:command)
  lens.focus_moved(button)
  expect settle(edit lens) == button_view and lens.following() == :focus
}

test "a focus that moves while pointing is ignored, even if it's reported again after a key" {
  var lens = new_lens()
  lens.pointer_pressed(Point(800, 400))
  lens.focus_moved(button)
  lens.key_pressed(:command)
  lens.focus_moved(button)
  expect settle(edit lens) == desk_middle
}

test "a large item is shown from where its reading begins" {
  var lens = new_lens()
  lens.key_pressed(:command)
  lens.focus_moved(page)
  expect settle(edit lens) == desk_view(100, 50)

  lens.focus_moved(page, :right_to_left)
  expect settle(edit lens) == desk_view(1100, 50)
}

test "a large item that's partly off the screen is shown from the part that's on it" {
  var lens = new_lens()
  lens.key_pressed(:command)
  lens.focus_moved(Rect(100, -3000, 1400, 9000))
  expect settle(edit lens) == desk_view(100, 0)
}

test "a caret in the focused item wins, whichever is reported first" {
  var lens = new_lens()
  lens.key_pressed(:command)
  if each(true, false) { lens.focus_moved(page) }
  lens.caret_moved(caret_at(900, 650))
  lens.focus_moved(page)
  expect settle(edit lens).contains(caret_at(900, 650)) and lens.following() == :caret
}

test "a list of suggestions doesn't take the view from typing, until an arrow key moves in it" {
  var lens = typist()
  type_to(edit lens, 208, 100)
  lens.focus_moved(Rect(200, 400, 200, 20))
  type_to(edit lens, 216, 100)
  expect settle(edit lens) == typing_view

  lens.key_pressed(:command)
  lens.focus_moved(Rect(200, 420, 200, 20))
  expect settle(edit lens) == desk_view(140, 270)
}

test "a key that moves the focus and hides the caret shows the focus, in either order" {
  var lens = typist()
  lens.key_pressed(each(:typing, :command))
  (focus, view) = each((button, button_view), (page, desk_view(100, 50)))
  if each(true, false) { lens.caret_hidden() }
  lens.focus_moved(focus)
  lens.caret_hidden()
  expect settle(edit lens) == view
}

test "Space on a button doesn't go to a caret that was left behind" {
  var lens = typist()
  lens.key_pressed(:command)
  lens.focus_moved(button)
  lens.key_pressed(:typing)
  expect settle(edit lens) == button_view
}

test "the view stays where it is when the focus is lost" {
  var lens = typist()
  lens.key_pressed(:command)
  lens.focus_moved(button)
  lens.focus_moved(Rect(-32000, -32000, 80, 30))
  expect settle(edit lens) == button_view and lens.following() == :nothing
}

test "a focus that moves on while the person types is no longer followed" {
  var lens = typist()
  lens.key_pressed(:command)
  lens.focus_moved(button)
  lens.key_pressed(:typing)
  lens.focus_moved(Rect(1200, 640, 80, 30))
  expect settle(edit lens) == button_view and lens.following() == :nothing
}
