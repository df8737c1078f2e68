// A caret that's hidden after it was preferred to the focus.

import magnifier { Magnifier, Rect }
import ./desk { caret_at }
import ./office { click, close_button, document, open_find, start, view_at }

fn hide_caret(edit lens: Magnifier) {
  if each(true, false) { lens.caret_hidden() } else { lens.caret_moved(caret_at(1200, 2000)) }
}

// Someone who has just switched to a terminal.
fn at_terminal() -> Magnifier {
  var lens = start()
  lens.key_pressed(:command)
  lens.caret_moved(caret_at(1200, 800))
  lens.focus_moved(Rect(600, 300, 1200, 700))
  expect lens.destination() == view_at(866, 586)
  lens
}

test "the view stays if the caret goes 500 ms or more after the focus moved" {
  var lens = at_terminal()
  for frame in each<List<Duration>>([500ms], [499ms, 1ms], [10s]) {
    lens.focus_moved(Rect(600, 300, 1200, 700))
    _ = lens.advance(frame)
  }

  hide_caret(edit lens)
  expect lens.destination() == view_at(866, 586) and lens.following() == :nothing
}

test "the view goes to the focus if the caret goes less than 500 ms after that moved" {
  var lens = at_terminal()
  _ = lens.advance(499ms)
  hide_caret(edit lens)
  expect lens.destination() == view_at(600, 300) and lens.following() == :focus
}

test "a caret that's hidden long after the focus moved isn't work" {
  var lens = start()
  open_find(edit lens)
  lens.key_pressed(:command)
  lens.caret_moved(caret_at(900, 800))
  lens.focus_moved(document)
  expect lens.advance(10s) == view_at(828, 586)
  hide_caret(edit lens)
  click(edit lens, close_button)
  lens.dialog_closed(1)
  expect lens.destination() == view_at(828, 586)
}
