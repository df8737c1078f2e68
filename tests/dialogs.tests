// Showing a dialog, and returning when it closes. Its wait is in dialog_waits.tests.

import magnifier { Direction, Line, Magnifier, Point, Rect }
import ./desk {
  caret_at, desk_dialog, desk_dialog_view, desk_middle, desk_view, new_lens, settle, type_to,
  typing_view, typist,
}

const ok_button = Rect(1400, 700, 80, 30)
const page = Rect(0, 0, 1600, 800)

test "a small dialog is shown whole, and a large one from where its reading begins" {
  var lens = new_lens()
  lens.dialog_opened(1, Rect(100, 100, 300, 150))
  expect settle(edit lens) == desk_view(50, 75) and lens.following() == :dialog

  lens.dialog_opened(2, desk_dialog, :right_to_left)
  expect settle(edit lens) == desk_view(1100, 450)
}

test "a wide dialog in vertical columns is shown from its first column" {
  var lens = new_lens()
  (direction, x) =
    each((Direction.vertical_right_to_left, 1100), (Direction.vertical_left_to_right, 900))

  lens.dialog_opened(1, desk_dialog, direction)
  expect settle(edit lens) == desk_view(x, 450)
}

test "a dialog's default button doesn't take the view from its message, until a key" {
  var lens = typist()
  lens.key_pressed(each(:typing, :command))
  if each(true, false) { lens.focus_moved(ok_button) }
  lens.dialog_opened(1, desk_dialog)
  lens.focus_moved(ok_button)
  expect settle(edit lens) == desk_dialog_view and lens.previous_spot() == typing_view

  lens.key_pressed(:command)
  lens.focus_moved(Rect(1300, 700, 80, 30))
  expect settle(edit lens) == desk_view(1040, 560)
}

test "a pointer that's still moving from its click doesn't take the view from a dialog" {
  var lens = new_lens()
  lens.pointer_pressed(Point(700, 400))
  lens.dialog_opened(1, desk_dialog)
  lens.pointer_moved(Point(500, 300))
  expect settle(edit lens) == desk_dialog_view
}

test "a dialog is only shown once, however often it's reported" {
  var lens = typist()
  lens.dialog_opened(1, desk_dialog)
  _ = settle(edit lens)
  expect lens.go_back()
  lens.dialog_opened(1, Rect(800, 450, 600, 300))
  expect settle(edit lens) == typing_view
}

test "a dialog that's off the screen is ignored" {
  var lens = typist()
  lens.dialog_opened(1, Rect(2000, 0, 300, 200))
  lens.dialog_closed(1)
  expect settle(edit lens) == typing_view and lens.following() == :caret
}

test "a dialog that moves while it's followed takes the view along" {
  var lens = typist()
  lens.dialog_opened(1, Rect(0, 0, 600, 300))
  lens.dialog_opened(1, desk_dialog)
  expect settle(edit lens) == desk_dialog_view

  lens.dialog_closed(1)
  expect settle(edit lens) == typing_view
}

// Someone who was typing in a page, opened a dialog and tabbed to its button.
fn at_ok_button() -> Magnifier {
  var lens = typist()
  lens.focus_moved(page)
  lens.key_pressed(:command)
  lens.dialog_opened(1, desk_dialog)
  lens.caret_hidden()
  _ = settle(edit lens)
  lens.key_pressed(:command)
  lens.focus_moved(ok_button)
  expect settle(edit lens).contains(ok_button)
  lens
}

test "closing a dialog returns to the spot before it, in any order of reports" {
  var lens = at_ok_button()
  lens.key_pressed(:command)
  closes_at = each(0..3)
  if closes_at == 0 { lens.dialog_closed(1) }
  lens.focus_moved(page)
  if closes_at == 1 { lens.dialog_closed(1) }
  lens.caret_moved(caret_at(200, 100))
  if closes_at == 2 { lens.dialog_closed(1) }
  expect settle(edit lens) == typing_view and lens.previous_spot() == desk_middle
}

test "a focus that comes back from a dialog by way of its window isn't left out of sight" {
  field = Rect(1200, 100, 200, 30)
  has_caret = each(true, false)
  var lens = new_lens()
  lens.key_pressed(:command)
  lens.focus_moved(field)
  if has_caret { lens.caret_moved(caret_at(1210, 105)) }
  spot = settle(edit lens)
  lens.dialog_opened(1, desk_dialog)
  lens.caret_hidden()
  lens.focus_moved(ok_button)
  _ = settle(edit lens)

  lens.key_pressed(:command)
  lens.dialog_closed(1)
  for focus in [page, field] { lens.focus_moved(focus) }
  if has_caret { lens.caret_moved(caret_at(1210, 105)) }
  expect settle(edit lens) == if has_caret { spot } else { desk_view(1060, 0) }
  expect lens.following() == if has_caret { :caret } else { :focus }
}

test "closing a dialog by a click returns, and the resting pointer doesn't undo that" {
  var lens = at_ok_button()
  lens.pointer_pressed(Point(1410, 710))
  lens.dialog_closed(1)
  _ = lens.advance(5s)
  lens.pointer_moved(Point(1412, 711))
  expect settle(edit lens) == typing_view
}

test "a caret that the dialog moved is followed, as after a search" {
  var lens = at_ok_button()
  lens.key_pressed(:typing)
  closes_first = each(true, false)
  if closes_first { lens.dialog_closed(1) }
  lens.focus_moved(page)
  found = each(caret_at(100, 700), caret_at(1000, 500))
  lens.caret_moved(found)
  lens.dialog_closed(1)
  expect settle(edit lens).contains(found)
}

test "someone who has left a dialog isn't moved when it closes" {
  var lens = at_ok_button()
  lens.pointer_pressed(Point(300, 700))
  lens.dialog_closed(1)
  expect settle(edit lens) == desk_view(101, 600)
}

test "a dialog that closes by itself doesn't take the view from someone who's back at their work" {
  field = Rect(190, 95, 300, 30)
  var lens = typist()
  lens.focus_moved(field)
  lens.pointer_pressed(Point(300, 700))
  _ = settle(edit lens)
  lens.dialog_opened(1, desk_dialog)
  _ = settle(edit lens)

  // They send a message, or tab away and back. Either leaves the keyboard just where it was.
  if each(true, false) {
    for x in [208, 216, 200] { type_to(edit lens, x, 100) }
  } else {
    lens.caret_hidden()
    for focus in [Rect { ..field, y: 130 }, field] {
      lens.key_pressed(:command)
      lens.focus_moved(focus)
    }
  }

  view = settle(edit lens)
  lens.dialog_closed(1)
  expect settle(edit lens) == view
}

test "a caret is only in a dialog if all of it is" {
  var lens = at_ok_button()
  (caret, is_inside) = each((caret_at(900, 600), true), (caret_at(899, 600), false))
  lens.caret_moved(caret)
  view = settle(edit lens)
  lens.dialog_closed(1)
  expect settle(edit lens) == if is_inside { typing_view } else { view }
}

test "closing a dialog doesn't disturb someone who's reading text elsewhere" {
  var lens = at_ok_button()

  // The second line runs on behind the dialog.
  expect lens.start_reading([Line { rect: Rect(100, 600, each(600, 1000), 20) }])
  is_paused = each(true, false)
  if is_paused { lens.pause_reading() }
  lens.dialog_closed(1)
  expect settle(edit lens) == desk_view(40, 510) and lens.following() == :text
  expect lens.is_reading() == not is_paused
}

test "closing a dialog that's being read ends the reading, and returns" {
  var lens = at_ok_button()
  expect lens.start_reading([Line { rect: Rect(920, 470, 500, 20) }])
  lens.dialog_closed(1)
  expect settle(edit lens) == typing_view and not lens.is_reading()
}

test "closing a dialog doesn't move someone who has gone back to a spot away from it" {
  var lens = at_ok_button()
  for corner in [Point(0, 799), Point(1599, 0)] {
    lens.key_pressed(:command)
    lens.pointer_pressed(corner)
    _ = settle(edit lens)
  }

  expect lens.go_back()
  lens.dialog_closed(1)
  expect settle(edit lens) == desk_view(0, 600)
}

test "closing a dialog returns someone who has only gone back to its message" {
  var lens = at_ok_button()
  expect lens.go_back() and settle(edit lens) == desk_dialog_view
  lens.dialog_closed(1)
  expect settle(edit lens) == typing_view
}

test "nested dialogs unwind one at a time" {
  var lens = at_ok_button()
  at_button = lens.view()
  lens.dialog_opened(2, Rect(100, 500, 400, 200))
  _ = settle(edit lens)
  lens.dialog_closed(2)
  expect settle(edit lens) == at_button

  lens.dialog_closed(1)
  expect settle(edit lens) == typing_view
}

test "the last step of a wizard returns to the spot before the first" {
  var lens = at_ok_button()
  if each(true, false) { lens.dialog_closed(1) }
  lens.dialog_opened(2, desk_dialog)
  lens.dialog_closed(1)
  expect settle(edit lens) == desk_dialog_view

  lens.dialog_closed(2)
  expect settle(edit lens) == typing_view
}

test "closing an older dialog doesn't take the view from a newer one on top of it" {
  var lens = at_ok_button()
  lens.pointer_pressed(Point(300, 700))
  _ = settle(edit lens)
  lens.dialog_opened(2, each(desk_dialog, Rect(1000, 500, 300, 150)))
  if each(true, false) { lens.pointer_pressed(Point(1100, 550)) }
  view = settle(edit lens)
  lens.dialog_closed(1)
  expect settle(edit lens) == view

  lens.dialog_closed(2)
  expect settle(edit lens) == desk_view(101, 600)
}

test "an older dialog that moves out from under a newer one doesn't take the view along" {
  var lens = typist()
  lens.dialog_opened(1, desk_dialog)
  lens.dialog_opened(2, desk_dialog)
  lens.dialog_opened(1, Rect(800, 450, 600, 300))
  expect settle(edit lens) == desk_dialog_view

  lens.dialog_closed(1)
  lens.dialog_closed(2)
  expect settle(edit lens) == typing_view and lens.following() == :nothing
}

const article = Rect(100, 50, 1400, 700)
const reading_view = Rect(1001, 101, 400, 200)
const next_step = Rect(100, 500, 300, 150)
const finish_button = Rect(300, 600, 80, 30)

// Someone who's pointing in the middle of a long article, which has the focus and no caret.
fn browser() -> Magnifier {
  var lens = new_lens()
  lens.focus_moved(article)
  lens.pointer_pressed(Point(1200, 200))
  expect lens.advance(5s) == reading_view
  lens
}

fn escape_to_article(edit lens: Magnifier, id: Int) -> Rect {
  _ = lens.advance(5s)
  lens.key_pressed(:command)
  lens.dialog_closed(id)
  lens.focus_moved(article)
  settle(edit lens)
}

test "a dialog whose focus was reported first returns to the spot before it" {
  var lens = browser()
  if each(true, false) { lens.key_pressed(:command) }
  lens.focus_moved(ok_button)
  lens.dialog_opened(1, desk_dialog)
  expect escape_to_article(edit lens, 1) == reading_view
}

test "a focus that moves outside a dialog just before it opens is the one that comes back" {
  var lens = typist()
  lens.focus_moved(Rect(190, 95, 300, 30))
  lens.pointer_pressed(Point(1200, 200))
  _ = lens.advance(5s)
  lens.focus_moved(article)
  lens.caret_hidden()
  lens.dialog_opened(1, desk_dialog)
  lens.focus_moved(ok_button)
  expect escape_to_article(edit lens, 1) == reading_view
}

test "a wizard returns to the spot before it, though the focus never went back between steps" {
  var lens = browser()
  lens.dialog_opened(1, desk_dialog)
  lens.focus_moved(ok_button)
  _ = lens.advance(5s)

  lens.key_pressed(:typing)
  if each(true, false) { lens.dialog_closed(1) }
  lens.dialog_opened(2, next_step)
  lens.dialog_closed(1)
  lens.focus_moved(finish_button)
  expect escape_to_article(edit lens, 2) == reading_view
}

test "a wizard returns to the spot before it, when the next step's caret comes before its focus" {
  var lens = browser()
  lens.dialog_opened(1, desk_dialog)
  lens.focus_moved(ok_button)
  _ = lens.advance(5s)

  lens.key_pressed(:typing)
  lens.dialog_opened(2, next_step)
  lens.caret_moved(caret_at(130, 555))
  lens.dialog_closed(1)
  lens.focus_moved(Rect(120, 550, 200, 30))
  expect escape_to_article(edit lens, 2) == reading_view
}

test "a dialog that waits between two steps of a wizard doesn't lose the way back" {
  var lens = browser()
  lens.dialog_opened(1, desk_dialog)
  lens.focus_moved(ok_button)
  _ = lens.advance(5s)

  lens.key_pressed(:typing)
  for id in [2, 3] { lens.dialog_opened(id, next_step) }
  lens.focus_moved(finish_button)
  for id in [1, 2] { lens.dialog_closed(id) }
  expect escape_to_article(edit lens, 3) == reading_view
}

test "a dialog returns when the focus has left it, and its own caret is yet to be hidden" {
  var lens = browser()
  lens.dialog_opened(1, desk_dialog)
  lens.focus_moved(Rect(950, 500, 300, 20))
  type_to(edit lens, 960, 502)
  _ = lens.advance(5s)

  lens.key_pressed(:command)
  lens.focus_moved(article)
  lens.dialog_closed(1)
  lens.caret_hidden()
  expect settle(edit lens) == reading_view
}
