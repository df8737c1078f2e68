// Command keys, while a dialog waits.

import magnifier { Magnifier, Rect }
import ./desk { caret_at }
import ./office { start, start_view, view_at }

const dialog = Rect(1500, 800, 320, 180)
const dialog_view = view_at(1412, 750)

// Someone who pressed Left to fix a letter, while a dialog waited for their typing.
fn correcting() -> Magnifier {
  var lens = start()
  lens.key_pressed(:typing)
  lens.caret_moved(caret_at(308, 200))
  lens.dialog_opened(1, dialog)
  _ = lens.advance(200ms)
  lens.key_pressed(:command)
  lens.caret_moved(caret_at(300, 200))
  lens
}

test "an arrow key starts a waiting dialog's pause again" {
  var lens = correcting()
  _ = lens.advance(1999ms)
  expect lens.is_dialog_waiting() and lens.destination() == start_view

  _ = lens.advance(1ms)
  expect not lens.is_dialog_waiting() and lens.destination() == dialog_view
}
