// Closing a dialog, after the person has worked elsewhere while it was open.

import magnifier { Line, Magnifier, Point, Rect }
import ./desk { caret_at }
import ./office {
  click, close_button, document, find_box, find_field, find_view, focus_find, middle, open_find,
  point_at, start, start_view, way_back, work, work_view,
}

fn at_find() -> Magnifier {
  var lens = start()
  open_find(edit lens)
  lens
}

fn click_find_shut(edit lens: Magnifier) {
  click(edit lens, close_button)
  lens.dialog_closed(1)
}

test "clicking a Find box shut returns to the last work, with the way back from there" {
  var lens = at_find()
  work(edit lens)
  click_find_shut(edit lens)
  expect lens.destination() == work_view
  expect way_back(lens) == [find_view, start_view, middle]
}

test "the caret and the focus of the last work aren't followed when they come back" {
  var lens = at_find()
  work(edit lens)
  lens.key_pressed(:command)
  focus_find(edit lens)

  lens.key_pressed(:command)
  lens.dialog_closed(1)
  expect lens.destination() == work_view
  lens.focus_moved(document)
  expect lens.destination() == work_view
  lens.caret_moved(caret_at(908, 792))
  expect lens.destination() == work_view and lens.following() == :nothing
}

test "moving the pointer isn't work" {
  var lens = at_find()
  lens.pointer_moved(Point(300, 200))
  point_at(edit lens, Point(900, 800))
  lens.pointer_moved(close_button)
  click_find_shut(edit lens)
  expect lens.destination() == start_view
}

test "going back isn't work" {
  var lens = at_find()
  work(edit lens)
  for _ in 0..3 { expect lens.go_back() }
  click_find_shut(edit lens)
  expect lens.destination() == work_view and way_back(lens) == [find_view, start_view, middle]
}

// Presses a key that takes the caret somewhere, and returns the view.
fn key_to(edit lens: Magnifier, x: Int, y: Int) -> Rect {
  lens.key_pressed(:command)
  lens.caret_moved(caret_at(x, y))
  lens.advance(3s)
}

test "the keyboard's return isn't work, however slowly the dialog closes" {
  var lens = at_find()
  work(edit lens)
  click(edit lens, Point(200, 900))
  scrolled = lens.view()
  lens.key_pressed(:command)
  focus_find(edit lens)

  lens.key_pressed(:command)
  lens.caret_moved(caret_at(908, 792))
  _ = lens.advance(each(0s, 1s))
  lens.focus_moved(document)
  _ = lens.advance(each(0s, 1s))
  lens.dialog_closed(1)
  expect lens.destination() == scrolled
}

test "a key that leads back to the old caret is work, if the dialog stays open" {
  var lens = start()
  click(edit lens, Point(900, 800))
  open_find(edit lens)
  lens.key_pressed(:command)
  lens.focus_moved(document)
  lens.caret_moved(caret_at(300, 200))
  expect lens.advance(1s) == start_view
  click_find_shut(edit lens)
  expect lens.destination() == start_view
}

test "a match that a search leads to is work, even if its caret is then hidden" {
  var lens = at_find()
  found = key_to(edit lens, 700, 600)
  if each(true, false) { lens.caret_hidden() }
  click_find_shut(edit lens)
  expect lens.destination() == found
}

test "typing in the document behind a dialog is work" {
  var lens = at_find()
  work(edit lens)
  lens.dialog_opened(1, Rect { ..find_box, x: 1100, y: 300 })
  behind = key_to(edit lens, 1200, 400)
  click(edit lens, Point(1400, 310))
  lens.dialog_closed(1)
  expect lens.destination() == behind
}

test "pressing, typing and reading in a dialog aren't work, even if it then moves" {
  var lens = at_find()
  expect lens.start_reading([Line { rect: find_field }])
  _ = key_to(edit lens, 1532, 84)
  if each(true, false) { click(edit lens, Point(1600, 60)) } else { lens.key_pressed(:command) }
  lens.focus_moved(Rect { ..find_field, y: 580 })
  lens.caret_moved(caret_at(1532, 584))
  lens.dialog_opened(1, Rect { ..find_box, y: 550 })
  _ = lens.advance(1s)
  click(edit lens, Point(1800, 560))
  lens.dialog_closed(1)
  expect lens.destination() == start_view
}

test "work while a dialog waits isn't work since it was shown" {
  var lens = start()
  lens.key_pressed(:typing)
  lens.dialog_opened(1, find_box)
  lens.key_pressed(:typing)
  point_at(edit lens, Point(0, 0))
  lens.pointer_moved(Point(900, 800))
  pointed = lens.destination()
  _ = lens.advance(1s)
  click_find_shut(edit lens)
  expect lens.destination() == pointed and pointed != start_view
}

fn open_question(edit lens: Magnifier) {
  lens.dialog_opened(2, Rect(1450, 600, 400, 200))
  _ = lens.advance(1s)
}

fn click_question_shut(edit lens: Magnifier) {
  click(edit lens, Point(1840, 610))
  lens.dialog_closed(2)
  _ = lens.advance(1s)
}

test "work in an older dialog is elsewhere, and work in a newer one isn't" {
  var lens = at_find()
  open_question(edit lens)
  click(edit lens, Point(1810, 220))
  in_find = lens.view()
  click_question_shut(edit lens)
  expect lens.view() == in_find and in_find != find_view

  click_find_shut(edit lens)
  expect lens.destination() == start_view
}

test "two dialogs both return to the last work, whichever is clicked shut first" {
  var lens = at_find()
  open_question(edit lens)

  // The view at the second place overlaps the Find box.
  click(edit lens, each(Point(900, 800), Point(1390, 150)))
  worked = lens.view()
  for is_find in each([true, false], [false, true]) {
    if is_find { click_find_shut(edit lens) } else { click_question_shut(edit lens) }
    expect lens.advance(1s) == worked
  }
}

test "a wizard's last step returns to the work that was done beside its first" {
  var lens = at_find()
  work(edit lens)
  click(edit lens, Point(1600, 200))
  if each(true, false) { lens.dialog_closed(1) }
  open_question(edit lens)
  lens.dialog_closed(1)
  click_question_shut(edit lens)
  expect lens.view() == work_view
}

test "a press that dismisses a newer dialog still brings its caret along" {
  var lens = at_find()
  open_question(edit lens)
  lens.pointer_pressed(Point(900, 800))
  lens.dialog_closed(2)
  lens.focus_moved(document)
  lens.caret_moved(caret_at(900, 792))
  _ = lens.advance(1s)
  lens.key_pressed(:command)
  focus_find(edit lens)

  lens.key_pressed(:command)
  lens.caret_moved(caret_at(900, 792))
  lens.dialog_closed(1)
  expect lens.destination() == work_view and lens.following() == :nothing
}
