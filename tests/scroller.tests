// Scrolls the office's page, and keeps track of which of its text is in view.

import magnifier { Magnifier, Point }
import ./office { scroll }

pub data Scroller { lens: Magnifier, across: Int = 0, down: Int = 0 }

// Returns where the view's corner is in the document, as that stood before any scroll.
pub fn Scroller.text_in_view(self) -> Point {
  Point(@lens.destination().x - @across, @lens.destination().y - @down)
}

pub fn Scroller.scroll(edit self, x: Int, y: Int) {
  scroll(edit @lens, x, y)
  @across += x
  @down += y
}

pub fn Scroller.do_any_wanted_scroll(edit self) {
  if @lens.wanted_scroll() is some(wanted) { @scroll(wanted.distance.x, wanted.distance.y) }
}
