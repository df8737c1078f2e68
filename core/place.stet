// A view that the person has left, which moves with the text that it showed.

import ./geometry { Pixels, Rect, Span }
import ./pane { Distance, Scroll, Shift, Total, Viewport }

pub data Place {
  // Where it originally stood, with the size that the view had then.
  view: Rect,
  // The id of the dialog that the person was at.
  dialog: Int?,
  // The pane that it belongs to, and how far that has scrolled since.
  viewport: Viewport? = none,
  moved: Shift = Shift {},
}

pub fn Place.has_moved(self) -> Bool { @moved != Shift {} }

// Says whether they were left at the same spot, and have moved alike.
pub fn Place.is_same_as(self, other: Place) -> Bool {
  @view == other.view
    and @moved == other.moved
    and (not @has_moved() or @viewport == other.viewport)
}

// Says whether it belongs to a pane, or would if that scrolled now.
pub fn Place.moves_with(self, viewport: Viewport) -> Bool {
  if @viewport is some(own) { return own.is_same_as(viewport) }
  (x, y) = (@view.x + @view.width / 2, @view.y + @view.height / 2)
  area = viewport.area
  @dialog == viewport.pane.dialog and area.x <= x < area.right() and area.y <= y < area.bottom()
}

// Returns it as it is after a scroll.
pub fn Place.after(self, viewport: Viewport, distance: Distance) -> Place {
  if not @moves_with(viewport) { return self }
  Place { ..self, viewport: @viewport else viewport, moved: @moved.plus(distance) }
}

// Where its text is now, whether or not that's in sight. It's none if no position is that far.
pub fn Place.moved_view(self) -> Rect? {
  Rect { ..@view, x: try Pixels.of(@view.x + @moved.x), y: try Pixels.of(@view.y + @moved.y) }
}

// Says whether all that it showed of its pane is still inside the pane.
pub fn Place.is_in_reach(self) -> Bool {
  area = @viewport?.area else return true
  stays_inside(@view.across(), @moved.x, area.across())
    and stays_inside(@view.down(), @moved.y, area.down())
}

fn stays_inside(view: Span, moved: Total, pane: Span) -> Bool {
  pane.start <= max(view.start, pane.start) + moved
    and min(view.end(), pane.end()) + moved <= pane.end()
}

// Where going back to it leads.
pub fn Place.spot(self) -> Rect {
  if @is_in_reach() and @moved_view() is some(view) { view } else { @view }
}

// The scroll that undoes its movement.
pub fn Place.scroll_back(self) -> Scroll? { @viewport?.scroll_by(-@moved.x, -@moved.y) }
