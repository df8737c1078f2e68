// Presses, keys and dialogs, while a page keeps scrolling by itself.

import magnifier { Magnifier, Point, Rect }
import ./desk { caret_at }
import ./office {
  do_wanted_scroll, find_box, middle, scroll, start, start_view, view_at, wants, way_back,
}

// The page moves up by 2 pixels every 100 ms.
fn creep(edit lens: Magnifier, steps: Int) {
  for _ in 0..steps {
    scroll(edit lens, 0, -2)
    _ = lens.advance(100ms)
  }
}

// Goes back, and returns whether that led to this view, with this scroll down wanted.
fn goes_back_to(edit lens: Magnifier, view: Rect, down: Int = 0) -> Bool {
  _ = lens.advance(500ms)
  lens.go_back()
    and lens.destination() == view
    and if down == 0 { lens.wanted_scroll() is none } else { wants(lens, 0, down) }
}

test "each click is kept, and a dialog returns to the last" {
  var lens = start()
  creep(edit lens, 50)
  lens.pointer_pressed(Point(900, 800))
  expect lens.destination() == view_at(661, 666)
  creep(edit lens, 20)
  lens.pointer_pressed(Point(1200, 300))
  expect lens.destination() == view_at(961, 166)
  creep(edit lens, 10)

  lens.dialog_opened(1, find_box)
  _ = lens.advance(500ms)
  lens.dialog_closed(1)
  expect lens.destination() == view_at(961, 166)
  expect goes_back_to(edit lens, view_at(661, 646)) and goes_back_to(edit lens, view_at(228, 100))
  expect goes_back_to(edit lens, start_view, down: 160)
}

fn smoothly_paged() -> Magnifier {
  var lens = start()
  lens.key_pressed(:command)
  for _ in 0..40 {
    scroll(edit lens, 0, -22)
    _ = lens.advance(16ms)
  }

  lens
}

test "a caret that moves with a long scroll is part of its jump" {
  var lens = smoothly_paged()
  lens.caret_moved(caret_at(300, 800))
  expect lens.advance(500ms) == view_at(228, 586)
  expect goes_back_to(edit lens, start_view, down: 880)
  do_wanted_scroll(edit lens)
  expect way_back(lens) == [middle]
}

test "after a new key it isn't, even if the page scrolls on before the caret is reported" {
  var lens = smoothly_paged()
  lens.key_pressed(:command)
  if each(true, false) { scroll(edit lens, 0, -22) }
  lens.caret_moved(caret_at(300, 800))
  expect goes_back_to(edit lens, start_view) and lens.go_back() and lens.wanted_scroll() is not none
}
