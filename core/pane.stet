// Parts of the screen whose content scrolls, and how far it has gone.

import ./geometry { Pixels, Rect, Screen, on_screen }

// `dialog` is the id of the dialog that it's in.
pub data Pane { rect: Rect, dialog: Int? = none }

// How far content moves to the right, and down.
pub data Distance { x: Pixels, y: Pixels }

pub data Scroll { pane: Pane, distance: Distance }

// A pane as the caller gave it, and its part on the screen, which is all that counts.
pub data Viewport { pane: Pane, area: Screen }

// A sum of scrolls. It takes a billion of the longest, all one way, to reach this.
const farthest = 1 << 61
pub type Total = Int where -farthest <= it <= farthest

// How far something has moved, such as content in several scrolls.
pub data Shift { x: Total = 0, y: Total = 0 }

pub fn Distance.new(x: Pixels, y: Pixels) -> Distance { Distance { x, y } }

internal fn Shift.between(from: Rect, to: Rect) -> Shift {
  Shift { x: to.x - from.x, y: to.y - from.y }
}

pub fn Shift.plus(self, distance: Distance) -> Shift {
  Shift {
    x: (@x + distance.x).clamp(-farthest, farthest),
    y: (@y + distance.y).clamp(-farthest, farthest),
  }
}

// Says whether it's more than a quarter of the view, on either axis.
pub fn Shift.is_far(self, view: Rect) -> Bool {
  @x.abs() > view.width / 4 or @y.abs() > view.height / 4
}

pub fn Viewport.of(pane: Pane, screen: Screen) -> Viewport? {
  Viewport { pane, area: try on_screen(pane.rect, screen) }
}

pub fn Viewport.is_same_as(self, other: Viewport) -> Bool {
  @area == other.area and @pane.dialog == other.pane.dialog
}

// Returns the scroll by this far, or as much of it as one report can give.
pub fn Viewport.scroll_by(self, x: Int, y: Int) -> Scroll? {
  if x == 0 and y == 0 { return none }
  (low, high) = (-(1 << 31), (1 << 31) - 1)
  Scroll { pane: @pane, distance: Distance(x.clamp(low, high), y.clamp(low, high)) }
}
