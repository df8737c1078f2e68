// What the tests share: a screen of 1600 by 800, seen through a view of 400 by 200.

import magnifier { Magnifier, Options, Rect }

pub const screen = Rect(0, 0, 1600, 800)

// Where the view starts.
pub const middle = Rect(600, 300, 400, 200)

pub fn new_lens(options: Options = Options {}) -> Magnifier { Magnifier(screen, 400, options) }

// Waits for just as long as a glide takes, and returns the view.
pub fn settle(edit lens: Magnifier) -> Rect {
  view = lens.advance(200ms)
  expect lens.is_settled()
  view
}

pub fn view_at(x: Int, y: Int) -> Rect { Rect(x, y, 400, 200) }
