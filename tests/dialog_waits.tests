// When a dialog waits, and what prolongs or ends that: typing, other keys, going back, and reaching
// for the mouse.

import magnifier { Line, Magnifier, Options, Point, Rect }
import ./desk {
  caret_at, desk_dialog, desk_dialog_view, desk_screen, settle, type_to, typing_view, typist,
}
import ./office {
  bringing, do_wanted_scroll, find_box, find_field, find_view, nudged, page, start, start_middle,
  start_view, start_with_mouse, view_at, wants, wants_pointer_at,
}

const dialog = Rect(1500, 800, 320, 180)
const dialog_view = view_at(1412, 750)

test "a dialog waits for a pause in typing" {
  var lens = typist()
  type_to(edit lens, 208, 100)
  lens.dialog_opened(1, desk_dialog)
  for _ in 0..5 {
    expect lens.advance(1999ms) == typing_view and lens.is_dialog_waiting()
    lens.key_pressed(:typing)
  }

  _ = lens.advance(2s)
  expect settle(edit lens) == desk_dialog_view and not lens.is_dialog_waiting()
}

test "a focus that only overlaps a dialog doesn't let it interrupt typing or reading" {
  var lens = typist()
  lens.key_pressed(:typing)
  if each(true, false) {
    expect lens.start_reading([Line { rect: Rect(100, 100, 1000, 20) }])
  }

  followed = lens.following()

  // A large editor behind the dialog, and items that stick out of it by a pixel.
  focus = each(desk_screen, Rect(899, 450, 80, 30), Rect(1400, 721, 80, 30))
  if each(true, false) { lens.focus_moved(focus) }
  lens.dialog_opened(1, desk_dialog)
  lens.focus_moved(focus)
  _ = lens.advance(1s)
  expect lens.is_dialog_waiting() and lens.following() == followed

  lens.focus_moved(desk_dialog)
  expect settle(edit lens) == desk_dialog_view
}

test "a dialog that closes while it waits is never shown" {
  var lens = typist()
  lens.key_pressed(:typing)
  lens.dialog_opened(1, desk_dialog)
  lens.dialog_closed(1)
  _ = lens.advance(5s)
  expect settle(edit lens) == typing_view and lens.following() == :caret
}

test "a dialog that leaves the screen while it waits isn't shown until it's back" {
  var lens = typist()
  lens.key_pressed(:typing)
  lens.dialog_opened(1, desk_dialog)
  lens.dialog_opened(1, Rect { ..desk_dialog, x: 2000 })
  _ = lens.advance(5s)
  expect settle(edit lens) == typing_view and not lens.is_dialog_waiting()

  lens.dialog_opened(1, desk_dialog)
  expect settle(edit lens) == desk_dialog_view
}

// Someone who pressed Left to fix a letter, while a dialog waited for their typing.
fn correcting() -> Magnifier {
  var lens = start()
  lens.key_pressed(:typing)
  lens.caret_moved(caret_at(308, 200))
  lens.dialog_opened(1, dialog)
  _ = lens.advance(200ms)
  lens.key_pressed(:command)
  lens.caret_moved(caret_at(300, 200))
  lens
}

test "an arrow key starts a waiting dialog's pause again" {
  var lens = correcting()
  _ = lens.advance(1999ms)
  expect lens.is_dialog_waiting() and lens.destination() == start_view

  _ = lens.advance(1ms)
  expect not lens.is_dialog_waiting() and lens.destination() == dialog_view
}

test "each further command key starts a dialog's pause again, even if it's reported again" {
  var lens = correcting()
  for _ in 0..5 {
    expect lens.advance(1999ms) == start_view
    lens.key_pressed(:command)
    lens.dialog_opened(1, dialog)
  }

  expect lens.is_dialog_waiting()
}

test "after an arrow key, a waiting dialog is shown at once if the focus enters it or on a press" {
  var lens = correcting()
  if each(true, false) {
    lens.focus_moved(Rect(1520, 900, 80, 30))
  } else {
    lens.pointer_pressed(Point(400, 300))
    if each(true, false) { lens.key_pressed(:command) }
    _ = lens.advance(0s)
  }

  expect lens.following() == :dialog and lens.destination() == dialog_view
}

test "a dialog that opens after a command key is shown at once, though another is waiting" {
  var lens = correcting()
  lens.dialog_opened(2, find_box)
  expect lens.destination() == find_view
}

test "a command key that stops the reading lets a waiting dialog in" {
  var lens = if each(true, false) { start() } else { correcting() }
  expect lens.start_reading([Line { rect: Rect(100, 200, 1000, 20) }])
  lens.dialog_opened(1, dialog)
  lens.key_pressed(:command)
  _ = lens.advance(0s)
  expect lens.following() == :dialog
}

test "a dialog goes on waiting when a newer one that waited with it closes" {
  var lens = correcting()
  lens.key_pressed(:typing)
  lens.dialog_opened(2, find_box)
  lens.key_pressed(:command)
  lens.dialog_closed(2)
  expect lens.advance(1999ms) == start_view and lens.is_dialog_waiting()
}

test "a dialog that waited for a newer one is shown when a command key closes that" {
  var lens = correcting()
  lens.dialog_opened(2, find_box)
  lens.focus_moved(find_field)
  lens.key_pressed(:typing)
  lens.key_pressed(:command)
  lens.dialog_closed(2)
  _ = lens.advance(0s)
  expect lens.following() == :dialog and lens.destination() == dialog_view
}

// Someone who has just gone back from reading further down, while a dialog waited for that.
fn gone_back() -> Magnifier {
  var lens = start()
  expect lens.start_reading([Line { rect: Rect(100, 1100, 1200, 20) }], 0, page)
  expect wants(lens, 0, -1000)
  do_wanted_scroll(edit lens)
  _ = lens.advance(500ms)
  lens.dialog_opened(1, find_box)
  expect lens.is_dialog_waiting() and lens.go_back()
  lens
}

test "going back starts a waiting dialog's pause again, so the wanted scroll can be made" {
  var lens = gone_back()
  _ = lens.advance(16ms)
  expect lens.destination() == start_view and wants(lens, 0, 1000) and lens.is_dialog_waiting()
  do_wanted_scroll(edit lens)
  _ = lens.advance(1983ms)
  expect lens.is_dialog_waiting()
  _ = lens.advance(1ms)
  expect lens.destination() == find_view

  _ = lens.advance(500ms)
  lens.dialog_closed(1)
  expect lens.destination() == start_view and lens.wanted_scroll() is none
}

test "after going back, a key or going back again starts a dialog's pause once more" {
  var lens = gone_back()
  _ = lens.advance(1999ms)
  if each(true, false) { lens.key_pressed(each(:typing, :command)) } else { expect lens.go_back() }
  _ = lens.advance(1999ms)
  expect lens.is_dialog_waiting()
  _ = lens.advance(1ms)
  expect lens.following() == :dialog
}

test "going back doesn't prolong a dialog's wait if there's nowhere to go" {
  var lens = correcting()
  expect lens.go_back()
  _ = lens.advance(1999ms)
  expect not lens.go_back()
  _ = lens.advance(1ms)
  expect lens.following() == :dialog
}

test "after going back, a press, a move or the focus entering the dialog still lets it in" {
  var lens = gone_back()
  lens.pointer_moved(Point(900, 900))
  _ = lens.advance(500ms)
  match each(0..3) {
    0 => lens.pointer_pressed(Point(400, 300))
    1 => lens.pointer_moved(Point(400, 300))
    else => lens.focus_moved(find_field)
  }

  _ = lens.advance(0s)
  expect lens.following() == :dialog
}

test "a dialog that opens after going back is shown at once, though another is waiting" {
  var lens = gone_back()
  lens.dialog_opened(2, dialog)
  expect lens.destination() == dialog_view
}

// A dialog has been waiting for their typing for half a second.
fn with_dialog_waiting(options: Options = bringing) -> Magnifier {
  var lens = start_with_mouse(options)
  lens.key_pressed(:typing)
  lens.caret_moved(caret_at(308, 200))
  lens.dialog_opened(1, Rect(1400, 700, 320, 180))
  _ = lens.advance(500ms)
  lens
}

test "a dialog waits for a pause after the pointer arrives, however that then moves" {
  var lens = with_dialog_waiting()
  lens.pointer_moved(nudged)
  _ = lens.advance(16ms)
  expect wants_pointer_at(lens, start_view, start_middle)
  lens.pointer_moved(start_middle)
  _ = lens.advance(1s)
  lens.pointer_moved(Point(480, 300))
  _ = lens.advance(999ms)
  expect lens.destination() == start_view and lens.is_dialog_waiting()
  _ = lens.advance(1ms)
  expect lens.destination() == view_at(1312, 650)
}

test "each move of a wanted pointer starts a dialog's pause again, also after reading" {
  var lens = with_dialog_waiting()
  if each(true, false) {
    expect lens.start_reading([Line { rect: Rect(100, 500, 1200, 20) }])
  }

  _ = lens.advance(500ms)
  view = lens.destination()
  for x in 1540..1545 {
    lens.pointer_moved(Point(x, 900))
    expect lens.advance(1999ms) == view and lens.is_dialog_waiting()
  }

  _ = lens.advance(1ms)
  expect lens.following() == :dialog and lens.wanted_pointer() is none
}

test "after a reach for the mouse, a press lets a waiting dialog in, and a newer one doesn't wait" {
  var lens = with_dialog_waiting()
  lens.pointer_moved(nudged)
  if each(true, false) {
    lens.pointer_pressed(start_middle)
  } else {
    lens.dialog_opened(2, find_box)
  }

  _ = lens.advance(0s)
  expect lens.following() == :dialog
}

test "with bring_pointer off, a move lets a waiting dialog in" {
  var lens = with_dialog_waiting(Options {})
  lens.pointer_moved(start_middle)
  _ = lens.advance(16ms)
  expect lens.following() == :dialog and not lens.is_dialog_waiting()
}
