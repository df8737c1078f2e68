// Works out where the view has to be to show something, moving it as little as possible.

import ./geometry { Pixels, Rect, Screen, Span }

// How text runs. The vertical scripts run downward, and are named for the order of their columns.
pub table Direction      | is_vertical: Bool | begins_at_right: Bool {
  left_to_right          | false             | false
  right_to_left          | false             | true
  vertical_right_to_left | true              | true
  vertical_left_to_right | true              | false
}

// Something on the screen, and the direction in which it's read.
pub data Item { rect: Rect, direction: Direction = :left_to_right }

// Where a reader's eyes are: `offset` pixels from the beginning of a line.
pub data Gaze { line: Item, offset: Size } where line.rect.is_proper() and offset < line.length()

// Two margins of half the view meet in its middle, and so center what's between them.
const widest_margin = 50

// A share of the view's width or height.
pub type Percent = Int where 0 <= it <= widest_margin

// What to show along an item's line of text: a margin on both sides, or room for what comes next
// first of all, and a margin behind if there's space left.
internal type Room = around | ahead(Percent)

// How far the item runs in the direction of its text.
internal fn Item.length(self) -> Int {
  if @direction.is_vertical { @rect.height } else { @rect.width }
}

// The slice of the line, one pixel long, that's being read.
internal fn Gaze.slice(self) -> Item {
  rect = @line.rect
  slice = match @line.direction {
    :left_to_right => Rect { ..rect, x: rect.x + @offset, width: 1 }
    :right_to_left => Rect { ..rect, x: rect.right() - 1 - @offset, width: 1 }
    :vertical_right_to_left | :vertical_left_to_right => Rect {
      ..rect,
      y: rect.y + @offset,
      height: 1,
    }
  }

  Item { ..@line, rect: slice }
}

// The gaze's slice, and what comes before it in the line for up to a quarter of the view. One step
// of reading covers no more than that.
pub spec fn Gaze.just_read(self, view: Rect) -> Item {
  rect = @line.rect
  width = (view.width / 4).clamp(0, @offset) + 1
  height = (view.height / 4).clamp(0, @offset) + 1
  part = match @line.direction {
    :left_to_right => Rect { ..rect, x: rect.x + @offset + 1 - width, width }
    :right_to_left => Rect { ..rect, x: rect.right() - 1 - @offset, width }
    else => Rect { ..rect, y: rect.y + @offset + 1 - height, height }
  }

  Item { ..@line, rect: part }
}

// The view has the whole item in it. On an axis where that's impossible, it has the edge where
// reading begins on its own edge, so that it shows as much from there on as it can.
pub spec fn shows(view: Rect, item: Item) -> Bool {
  rect = item.rect
  is_right_across = if rect.width <= view.width {
    view.x <= rect.x and rect.x + rect.width <= view.x + view.width
  } else if item.direction is :right_to_left | :vertical_right_to_left {
    view.x + view.width == rect.x + rect.width
  } else {
    view.x == rect.x
  }

  is_right_down = if rect.height <= view.height {
    view.y <= rect.y and rect.y + rect.height <= view.y + view.height
  } else {
    view.y == rect.y
  }

  is_right_across and is_right_down
}

// The view shows `share` percent of its length beyond the item, in the direction of writing. It may
// show less only if the screen ends there, or if more would push the item out.
pub spec fn leaves_room(view: Rect, item: Item, share: Int, screen: Rect) -> Bool {
  rect = item.rect
  across = min(view.width * share / 100, view.width - rect.width)
  down = min(view.height * share / 100, view.height - rect.height)
  match item.direction {
    :left_to_right => view.right() >= min(rect.right() + across, screen.right())
    :right_to_left => view.x <= max(rect.x - across, screen.x)
    else => view.bottom() >= min(rect.bottom() + down, screen.bottom())
  }
}

// Moves the view to show an item. Margins give way to the item itself, and to the screen's edges.
internal fn frame(item: Item, room: Room, margin: Percent, view: Rect, screen: Screen) -> Rect {
  require 0 < view.width <= screen.width, 0 < view.height <= screen.height

  claim screen.contains(result) and result.width == view.width and result.height == view.height
  claim if screen.contains(item.rect) { shows(result, item) }
  claim if screen.contains(item.rect) and room is :ahead(share) {
    leaves_room(result, item, share, screen)
  }

  room_across: Room = if item.direction.is_vertical { :around } else { room }
  room_down: Room = if item.direction.is_vertical { room } else { :around }
  x = place(item.rect.across(), room_across, margin, item.direction.begins_at_right, view.across())
  y = place(item.rect.down(), room_down, margin, false, view.down())
  moved_to(x, y, view, screen)
}

// Returns where the view should start on one axis. If `is_reversed`, reading begins at the item's
// end.
fn place(item: Span, room: Room, margin: Percent, is_reversed: Bool, view: Span) -> Int {
  require view.size > 0

  slack = view.size - item.size
  if slack < 0 {
    return if is_reversed { item.end() - view.size } else { item.start }
  }

  full_margin = view.size * margin / 100
  ahead = match room {
    :around => min(full_margin, slack / 2)
    :ahead(share) => min(view.size * share / 100, slack)
  }

  behind = min(full_margin, slack - ahead)
  (low, high) = if is_reversed { (ahead, behind) } else { (behind, ahead) }
  Int(view.start).clamp(item.end() + high - view.size, item.start - low)
}

// Keeps the gaze in the middle of the view, but goes no more than a margin past either end of the
// line. So the view rests at both ends, for as long as the text there takes to read.
internal fn frame_gaze(gaze: Gaze, margin: Percent, view: Rect, screen: Screen) -> Rect {
  require 0 < view.width <= screen.width, 0 < view.height <= screen.height

  claim screen.contains(result) and result.width == view.width and result.height == view.height
  claim if screen.contains(gaze.line.rect) {
    shows(result, gaze.slice()) and shows(result, gaze.just_read(view))
  }

  Item { rect, direction } = gaze.line
  if direction.is_vertical {
    x = place(rect.across(), :around, widest_margin, direction.begins_at_right, view.across())
    return moved_to(x, rect.y + panned(gaze, margin, view.height), view, screen)
  }

  distance = panned(gaze, margin, view.width)
  x = if direction.begins_at_right {
    rect.right() - distance - view.width
  } else {
    rect.x + distance
  }

  moved_to(x, place(rect.down(), :around, widest_margin, false, view.down()), view, screen)
}

// Returns how much of the line has left the view. It's negative while the margin before it shows.
fn panned(gaze: Gaze, margin: Percent, view_length: Pixels) -> Int {
  require view_length > 0

  full_margin = view_length * margin / 100
  at_end = gaze.line.length() + full_margin - view_length
  max(-full_margin, min(gaze.offset - view_length / 2, at_end))
}

// Moves the view's corner to (x, y), or as near to it as the screen allows.
internal fn moved_to(x: Int, y: Int, view: Rect, screen: Screen) -> Rect {
  require 0 < view.width <= screen.width, 0 < view.height <= screen.height

  Rect {
    ..view,
    x: x.clamp(screen.x, screen.right() - view.width),
    y: y.clamp(screen.y, screen.bottom() - view.height),
  }
}

// Moves the view's middle to that of a rectangle, or as near to it as the screen allows.
internal fn centered(view: Rect, on: Rect, screen: Screen) -> Rect {
  require 0 < view.width <= screen.width, 0 < view.height <= screen.height

  x = on.x + (on.width - view.width) / 2
  y = on.y + (on.height - view.height) / 2
  moved_to(x, y, view, screen)
}
