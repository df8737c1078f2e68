// Which pane a spot moves with, where going back to it then leads, and which scroll that wants.

import magnifier { Distance, Line, Magnifier, Options, Pane, Point, Rect }
import ./desk { caret_at }
import ./office {
  click, do_wanted_scroll, document, find_view, open_find, page, scroll, start, start_view, view_at,
  wants,
}

const beside_page = Point(1700, 300)

fn away() -> Magnifier {
  var lens = start()
  click(edit lens, beside_page)
  lens
}

// Someone who has just gone back to a spot that's out of reach.
fn seeking() -> Magnifier {
  var lens = away()
  lens.pointer_moved(beside_page)
  scroll(edit lens, 0, -61)
  expect lens.previous_spot() == start_view and lens.wanted_scroll() is none
  expect lens.go_back() and lens.destination() == start_view and wants(lens, 0, 61)
  lens
}

test "going back leads to the moved spot while all that it showed is inside the pane" {
  var lens = away()
  (x, y) = each((0, -60), (0, 570), (-128, 0), (692, 5))
  scroll(edit lens, x, y)
  expect lens.go_back() and lens.destination() == view_at(228 + x, 160 + y)
  expect lens.wanted_scroll() is none
}

test "going back to a spot a pixel out of reach leads to where it stood, and wants a scroll" {
  var lens = away()
  (x, y) = each((0, -61), (0, 571), (-129, 0), (693, 5))
  scroll(edit lens, x, y)
  expect lens.go_back() and lens.destination() == start_view and wants(lens, -x, -y)
  do_wanted_scroll(edit lens)
  expect lens.destination() == start_view and lens.wanted_scroll() is none
}

test "what a spot showed beside its pane doesn't have to be inside it" {
  var lens = away()
  lens.scrolled(Pane { rect: Rect(400, 200, 900, 700) }, Distance(0, 100))
  expect lens.previous_spot() == view_at(228, 260)
}

test "what remains of a wanted scroll is wanted until it's done" {
  var lens = seeking()
  scroll(edit lens, 0, 40)
  expect lens.destination() == start_view and wants(lens, 0, 21)
  scroll(edit lens, 3, 30)
  expect wants(lens, -3, -9)
  do_wanted_scroll(edit lens)
  scroll(edit lens, 0, -5)
  expect lens.wanted_scroll() is none
}

test "doing something else, or being shown a dialog, ends the wanted scroll" {
  var lens = seeking()
  scroll(edit lens, 0, 40)
  _ = lens.advance(1s)
  match each(0..7) {
    0 => lens.key_pressed(:command)
    1 => lens.key_pressed(:typing)
    2 => lens.pointer_pressed(beside_page)
    3 => lens.pointer_moved(Point(1733, 300))
    4 => {
      expect lens.start_reading([Line { rect: Rect(100, 500, 1200, 20) }], pane: page)
    }
    5 => { expect lens.go_back() }
    else => lens.dialog_opened(1, Rect(1500, 50, 320, 180))
  }

  expect lens.wanted_scroll() is none
}

test "jitter, a palm, a zoom, the caret, the focus and other panes don't end a wanted scroll" {
  var lens = seeking()
  lens.pointer_moved(Point(900, 900))
  _ = lens.advance(1h)
  lens.pointer_moved(Point(932, 868))
  lens.caret_moved(caret_at(300, 139))
  lens.focus_moved(Rect(200, 120, 300, 40))
  lens.set_zoom(800)
  lens.set_options(Options { margin: 0 })
  lens.pause_reading()
  lens.scrolled(Pane { rect: Rect(200, 200, 400, 400) }, Distance(0, 61))
  expect wants(lens, 0, 61)
}

test "a spot belongs to the first pane that scrolls under its middle, and to no other" {
  var lens = away()
  scroll(edit lens, 0, 0)
  lens.scrolled(Pane { rect: Rect(1920, 0, 500, 1080) }, Distance(0, 32))
  lens.scrolled(Pane { rect: Rect(0, 0, 468, 1080) }, Distance(0, 1))
  lens.scrolled(Pane { rect: Rect(0, 296, 1400, 700) }, Distance(0, 2))
  lens.scrolled(Pane { ..page, dialog: 1 }, Distance(0, 4))
  lens.scrolled(Pane { rect: Rect(468, 295, 900, 700) }, Distance(0, 8))
  scroll(edit lens, 0, 16)
  expect lens.previous_spot() == view_at(228, 168)
}

test "a spot at a dialog only belongs to that dialog's panes" {
  var lens = start()
  open_find(edit lens)
  match each(0..3) {
    0 => lens.pointer_pressed(Point(900, 800))
    1 => {
      lens.key_pressed(:command)
      lens.focus_moved(document)
    }
    else => {
      expect lens.start_reading([Line { rect: Rect(100, 900, 1200, 20) }])
    }
  }

  list = Rect(1510, 110, 300, 100)
  lens.scrolled(Pane { rect: list, dialog: each<Int?>(none, 2) }, Distance(0, 50))
  expect lens.previous_spot() == find_view

  lens.scrolled(Pane { rect: list, dialog: 1 }, Distance(0, 50))
  expect lens.go_back() and wants(lens, 0, -50, Pane { rect: list, dialog: 1 })
}

test "a moved spot is returned to by its middle at another zoom" {
  var lens = away()
  scroll(edit lens, 0, 100)
  lens.set_zoom(800)
  expect lens.previous_spot() == Rect(348, 327, 240, 135)
}

test "typing returns to the caret's text as it was left, wherever that has moved" {
  var lens = away()
  scroll(edit lens, 0, 300)
  lens.caret_moved(caret_at(300, 500))
  lens.key_pressed(:typing)
  expect lens.destination() == view_at(228, 460)
}

test "a spot doesn't move with its pane once that has changed size" {
  var lens = away()
  scroll(edit lens, 0, -10)
  _ = lens.advance(500ms)
  lens.scrolled(Pane { rect: Rect { ..document, height: 860 } }, Distance(0, -880))
  _ = lens.advance(500ms)
  expect lens.go_back() and lens.destination() == view_at(228, 150) and lens.wanted_scroll() is none
}
