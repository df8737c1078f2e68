// Command keys and going back, while a dialog waits.

import magnifier { Line, Magnifier, Point, Rect }
import ./desk { caret_at }
import ./office {
  do_wanted_scroll, find_box, find_field, find_view, page, start, start_view, view_at, wants,
}

const dialog = Rect(1500, 800, 320, 180)
const dialog_view = view_at(1412, 750)

// Someone who pressed Left to fix a letter, while a dialog waited for their typing.
fn correcting() -> Magnifier {
  var lens = start()
  lens.key_pressed(:typing)
  lens.caret_moved(caret_at(308, 200))
  lens.dialog_opened(1, dialog)
  _ = lens.advance(200ms)
  lens.key_pressed(:command)
  lens.caret_moved(caret_at(300, 200))
  lens
}

test "an arrow key starts a waiting dialog's pause again" {
  var lens = correcting()
  _ = lens.advance(1999ms)
  expect lens.is_dialog_waiting() and lens.destination() == start_view

  _ = lens.advance(1ms)
  expect not lens.is_dialog_waiting() and lens.destination() == dialog_view
}

test "so does each further one, even if the dialog is reported again" {
  var lens = correcting()
  for _ in 0..5 {
    expect lens.advance(1999ms) == start_view
    lens.key_pressed(:command)
    lens.dialog_opened(1, dialog)
  }

  expect lens.is_dialog_waiting()
}

test "the dialog is still shown at once if the focus enters it, or the pointer takes the view" {
  var lens = correcting()
  if each(true, false) {
    lens.focus_moved(Rect(1520, 900, 80, 30))
  } else {
    lens.pointer_pressed(Point(400, 300))
    if each(true, false) { lens.key_pressed(:command) }
    _ = lens.advance(0s)
  }

  expect lens.following() == :dialog and lens.destination() == dialog_view
}

test "a dialog that opens after a command key is shown at once, though another is waiting" {
  var lens = correcting()
  lens.dialog_opened(2, find_box)
  expect lens.destination() == find_view
}

test "a command key that stops the reading lets a waiting dialog in" {
  var lens = if each(true, false) { start() } else { correcting() }
  expect lens.start_reading([Line { rect: Rect(100, 200, 1000, 20) }])
  lens.dialog_opened(1, dialog)
  lens.key_pressed(:command)
  _ = lens.advance(0s)
  expect lens.following() == :dialog
}

test "a dialog goes on waiting when a newer one that waited with it closes" {
  var lens = correcting()
  lens.key_pressed(:typing)
  lens.dialog_opened(2, find_box)
  lens.key_pressed(:command)
  lens.dialog_closed(2)
  expect lens.advance(1999ms) == start_view and lens.is_dialog_waiting()
}

test "one that waited for a newer dialog is shown when a command key closes that" {
  var lens = correcting()
  lens.dialog_opened(2, find_box)
  lens.focus_moved(find_field)
  lens.key_pressed(:typing)
  lens.key_pressed(:command)
  lens.dialog_closed(2)
  _ = lens.advance(0s)
  expect lens.following() == :dialog and lens.destination() == dialog_view
}

// Someone who has just gone back from reading further down, while a dialog waited for that.
fn gone_back() -> Magnifier {
  var lens = start()
  expect lens.start_reading([Line { rect: Rect(100, 1100, 1200, 20) }], 0, page)
  expect wants(lens, 0, -1000)
  do_wanted_scroll(edit lens)
  _ = lens.advance(500ms)
  lens.dialog_opened(1, find_box)
  expect lens.is_dialog_waiting() and lens.go_back()
  lens
}

test "going back starts a waiting dialog's pause again, so the wanted scroll can be made" {
  var lens = gone_back()
  _ = lens.advance(16ms)
  expect lens.destination() == start_view and wants(lens, 0, 1000) and lens.is_dialog_waiting()
  do_wanted_scroll(edit lens)
  _ = lens.advance(1983ms)
  expect lens.is_dialog_waiting()
  _ = lens.advance(1ms)
  expect lens.destination() == find_view

  _ = lens.advance(500ms)
  lens.dialog_closed(1)
  expect lens.destination() == start_view and lens.wanted_scroll() is none
}

test "after going back, a key or going back again starts the pause once more" {
  var lens = gone_back()
  _ = lens.advance(1999ms)
  if each(true, false) { lens.key_pressed(each(:typing, :command)) } else { expect lens.go_back() }
  _ = lens.advance(1999ms)
  expect lens.is_dialog_waiting()
  _ = lens.advance(1ms)
  expect lens.following() == :dialog
}

test "going back doesn't prolong the wait if there's nowhere to go" {
  var lens = correcting()
  expect lens.go_back()
  _ = lens.advance(1999ms)
  expect not lens.go_back()
  _ = lens.advance(1ms)
  expect lens.following() == :dialog
}

test "after going back, a press, a move or the focus entering the dialog still lets it in" {
  var lens = gone_back()
  lens.pointer_moved(Point(900, 900))
  _ = lens.advance(500ms)
  match each(0..3) {
    0 => lens.pointer_pressed(Point(400, 300))
    1 => lens.pointer_moved(Point(400, 300))
    else => lens.focus_moved(find_field)
  }

  _ = lens.advance(0s)
  expect lens.following() == :dialog
}

test "a dialog that opens after going back is shown at once, though another is waiting" {
  var lens = gone_back()
  lens.dialog_opened(2, dialog)
  expect lens.destination() == dialog_view
}
