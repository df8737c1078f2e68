// A screen of 1600 by 800, seen through a view of 400 by 200. office.tests has a larger one.

import magnifier { Magnifier, Options, Point, Rect }

pub const desk_screen = Rect(0, 0, 1600, 800)

// Where the view starts.
pub const desk_middle = Rect(600, 300, 400, 200)

pub fn new_lens(options: Options = Options {}) -> Magnifier { Magnifier(desk_screen, 400, options) }

// Waits for just as long as a glide takes, and returns the view.
pub fn settle(edit lens: Magnifier) -> Rect {
  view = lens.advance(200ms)
  expect lens.is_settled()
  view
}

pub fn desk_view(x: Int, y: Int) -> Rect { Rect(x, y, 400, 200) }

// A dialog that's too large for the view, and where the view goes to show it.
pub const desk_dialog = Rect(900, 450, 600, 300)
pub const desk_dialog_view = Rect(900, 450, 400, 200)

pub fn caret_at(x: Int, y: Int) -> Rect { Rect(x, y, 2, 16) }

// Types a letter that leaves the caret at (x, y).
pub fn type_to(edit lens: Magnifier, x: Int, y: Int) {
  lens.key_pressed(:typing)
  lens.caret_moved(caret_at(x, y))
}

// Where the view is for `typist`.
pub const typing_view = Rect(140, 70, 400, 200)

// Someone who typed at (200, 100) a while ago, with the pointer left at (900, 400).
pub fn typist() -> Magnifier {
  var lens = new_lens()
  lens.pointer_moved(Point(900, 400))
  type_to(edit lens, 200, 100)
  expect lens.advance(5s) == typing_view
  lens
}
