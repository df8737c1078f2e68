// Moves a gaze along lines of text at a steady speed.

import ./camera { Subject }
import ./framing { Gaze, Item }
import ./geometry { Rect, Screen, Span, anywhere, on_screen }
import ./glide { Interval }
import ./options { Speed }
import ./pane { Distance, Scroll, Shift, Total, Viewport }

const micros_per_second = 1_000_000

// The part of a line that's read, where it was at the start, and its position in the caller's list.
data Line { number: Size, item: Item } where item.rect.is_proper()

pub type Reader {
  lines: List<Line>,
  at: Size,
  offset: Size = 0,
  // Millionths of a pixel. Without them, a slow speed would round to nothing at a high frame rate.
  fraction: Int = 0,
  pub readonly viewport: Viewport?,
  // How far the pane has scrolled since the start. The lines aren't changed, as there may be many.
  pub readonly moved: Shift = Shift {},
} where at < lines.size and offset < lines[at].item.length() and 0 <= fraction < micros_per_second
  claim every later, line in @lines {
    every earlier in 0..later { @lines[earlier].number < line.number }
  }

pub type Step = along | next_line | finished

// Returns the part of a line that can be read. In a pane, scrolls can bring all of it into sight.
pub fn readable(rect: Rect, screen: Screen, viewport: Viewport?) -> Rect? {
  if viewport is none { on_screen(rect, screen) } else { anywhere(rect) }
}

// Starts at the first line from `first` on that can be read, if there is one.
pub fn Reader.start(items: [Item], first: Int, screen: Screen, viewport: Viewport?) -> Reader? {
  claim if result is some(reader) {
    reader.line_number() >= first
      and items.get(reader.line_number()) is some(item)
      and readable(item.rect, screen, viewport) is not none
      and reader.viewport == viewport
      and reader.moved == Shift {}
  }

  claim every number, item in items {
    if number >= first and readable(item.rect, screen, viewport) is some(rect) {
      result is some(reader)
        and reader.has_line(number, Item { ..item, rect })
        and first <= reader.line_number() <= number
        and reader.offset == 0
    }
  }

  var lines = List<Line>()
  for number, item in items {
    invariant every line in lines {
      line.number < number and readable(items[line.number].rect, screen, viewport) is not none
    }

    invariant every later, line in lines {
      every earlier in 0..later { lines[earlier].number < line.number }
    }

    invariant every done in 0..number {
      if readable(items[done].rect, screen, viewport) is some(rect) {
        any line in lines {
          line.number == done and line.item == Item { ..items[done], rect }
        }
      }
    }

    rect = readable(item.rect, screen, viewport) else continue
    lines.push(Line { number, item: Item { ..item, rect } })
  }

  at = try lines.find_where(line => line.number >= first)
  Reader { lines, at, viewport }
}

pub spec fn Reader.has_line(self, number: Int, item: Item) -> Bool {
  any line in @lines { line.number == number and line.item == item }
}

pub spec fn Reader.is_at_same_point_as(self, other: Reader) -> Bool {
  @lines == other.lines
    and @at == other.at
    and @offset == other.offset
    and @viewport == other.viewport
}

pub spec fn Reader.has_same_text_as(self, other: Reader) -> Bool {
  @lines == other.lines and @viewport == other.viewport and @moved == other.moved
}

// It has gone from the end of a line to the next, or along its line by a pixel, or else by up to a
// quarter of the view and not out of the pane.
pub spec fn Reader.is_step_from(self, before: Reader, view: Rect) -> Bool {
  line = before.gaze().line
  if @at != before.at {
    return @at == before.at + 1 and @offset == 0 and before.offset == line.length() - 1
  }

  length = @offset - before.offset
  view_length = if line.direction.is_vertical { view.height } else { view.width }
  length == 1 or (0 < length <= view_length / 4 and @wanted_scroll() is none)
}

pub spec fn Reader.is_at_end(self) -> Bool {
  @at == @lines.size - 1 and @offset == @lines[@at].item.length() - 1
}

// The place in the line, as if nothing had scrolled.
pub fn Reader.gaze(self) -> Gaze { Gaze { line: @lines[@at].item, offset: @offset } }

pub fn Reader.line_number(self) -> Size { @lines[@at].number }

// What the view follows: the gaze where it is now, unless that's outside the pane.
pub fn Reader.subject(self, screen: Screen) -> Subject {
  claim result.kind() == :text
  claim if @viewport is some(viewport) and screen.contains(viewport.area) {
    (result is :awaited_line(_, _)) == (@wanted_scroll() is not none)
  }

  viewport = @viewport else return :text(@gaze(), none)
  if @wanted_scroll() is none and moved_on_screen(@gaze(), @moved, screen) is some(gaze) {
    :text(gaze, viewport.pane)
  } else {
    :awaited_line(@line_number(), viewport.pane)
  }
}

// Returns the same place in the part of the line that's on the screen, once it has moved.
fn moved_on_screen(gaze: Gaze, moved: Shift, screen: Screen) -> Gaze? {
  Item { rect, direction } = gaze.line
  (left, right) = (rect.x + moved.x, rect.right() + moved.x)
  (top, bottom) = (rect.y + moved.y, rect.bottom() + moved.y)
  (x, y) = (max(left, screen.x), max(top, screen.y))
  (width, height) = (min(right, screen.right()) - x, min(bottom, screen.bottom()) - y)
  if width <= 0 or height <= 0 { return none }

  line = Item { rect: Rect(x, y, width, height), direction }
  cut_off = match direction {
    :left_to_right => x - left
    :right_to_left => right - (x + width)
    :vertical_right_to_left | :vertical_left_to_right => y - top
  }

  offset = gaze.offset - cut_off
  if 0 <= offset < line.length() { Gaze { line, offset } } else { none }
}

// The scroll that brings the gaze into the pane, if it's outside.
pub fn Reader.wanted_scroll(self) -> Scroll? {
  viewport = try @viewport
  Item { rect, direction } = @gaze().slice()
  viewport.scroll_by(
    way_in(rect.across(), @moved.x, viewport.area.across(), direction.begins_at_right),
    way_in(rect.down(), @moved.y, viewport.area.down(), false),
  )
}

// Returns 0 for a slice that has moved to inside the pane on one axis, and otherwise how far it is
// to the edge where reading begins. Of a slice that's too thick, only the first pixel counts.
fn way_in(slice: Span, moved: Total, pane: Span, is_reversed: Bool) -> Int {
  size = if slice.size > pane.size { 1 } else { slice.size }
  start = moved + if is_reversed { slice.end() - size } else { slice.start }
  if pane.start <= start and start + size <= pane.end() { return 0 }
  if is_reversed { pane.end() - size - start } else { pane.start - start }
}

// Moves the lines if this is their pane, and returns whether it is.
pub fn Reader.scroll(edit self, viewport: Viewport, distance: Distance) -> Bool {
  is_own = @viewport is some(own) and own.is_same_as(viewport)
  if is_own { @moved = @moved.plus(distance) }
  is_own
}

// How many pixels there are between the gaze and the pane's far edge.
fn Reader.room_in_pane(self) -> Int? {
  area = try @viewport?.area
  Item { rect, direction } = @gaze().slice()
  match direction {
    :left_to_right => area.right() - rect.right() - @moved.x
    :right_to_left => rect.x + @moved.x - area.x
    :vertical_right_to_left | :vertical_left_to_right => area.bottom() - rect.bottom() - @moved.y
  }
}

// Takes one frame's step. However late the frame is, it moves by no more than a quarter of the
// view, since the person read nothing while it was awaited. It only leaves the pane from the last
// point inside, so that everything before the wait has been shown.
pub fn Reader.advance(edit self, elapsed: Interval, speed: Speed, view: Rect) -> Step {
  spec before = (old self).gaze()
  spec is_at_end = before.offset == before.line.length() - 1

  claim @lines == old @lines and @viewport == old @viewport and @moved == old @moved
  claim if result == :along and (old self).wanted_scroll() is none and @offset > before.offset + 1 {
    @wanted_scroll() is none
  }

  claim result
    == if not is_at_end {
      :along
    } else if old @at + 1 < @lines.size {
      :next_line
    } else {
      :finished
    }

  claim if result == :next_line {
    @at == old @at + 1 and @offset == 0
  } else {
    @at == old @at and @offset >= old @offset
  }

  claim @offset - before.offset
    <= max(1, (if before.line.direction.is_vertical { view.height } else { view.width }) / 4)

  line = @lines[@at].item
  pixels_left = line.length() - 1 - @offset
  if pixels_left == 0 {
    if @at + 1 == @lines.size { return :finished }
    @go_to(@at + 1)
    return :next_line
  }

  view_length = if line.direction.is_vertical { view.height } else { view.width }
  room = @room_in_pane() else pixels_left
  longest_step = min(pixels_left, max(min(view_length / 4, room), 1))
  distance = i128(speed) * elapsed.micros() + @fraction
  @offset += Int(min(distance / micros_per_second, longest_step))
  @fraction = Int(distance % micros_per_second)
  :along
}

// Goes to the beginning of a later or earlier line, and no further than the first or the last.
pub fn Reader.skip(edit self, count: Int) { @go_to(@at + count.clamp(-@at, @lines.size - 1 - @at)) }

fn Reader.go_to(edit self, at: Size) {
  require at < @lines.size

  @offset = 0
  @fraction = 0
  @at = at
}

// Returns the position of the line in sight that's nearest to a place, and the first if several are
// as near.
pub fn nearest_line(lines: [Item], place: Rect, screen: Screen, viewport: Viewport?) -> Size? {
  claim if result is some(at) {
    lines.get(at) is some(chosen) and is_in_sight(chosen, screen, viewport)
  }

  claim every line in lines {
    if is_in_sight(line, screen, viewport) {
      result is some(at)
        and lines.get(at) is some(chosen)
        and if line.rect.overlaps(place) { chosen.rect.overlaps(place) }
    }
  }

  at = try lines.find_min_by(
    line => (not is_in_sight(line, screen, viewport), distance(line, place))
  )
  if is_in_sight(lines[at], screen, viewport) { at } else { none }
}

// Says whether the pane shows any of a line, or the screen does if there's no pane.
pub fn is_in_sight(line: Item, screen: Screen, viewport: Viewport?) -> Bool {
  rect = readable(line.rect, screen, viewport) else return false
  rect.overlaps(viewport?.area else screen)
}

// Being level with a line matters most, since a caret may stand a few spaces past the end of its
// own line, and right under a longer one.
fn distance(line: Item, place: Rect) -> Int {
  across = gap(line.rect.across(), place.across())
  down = gap(line.rect.down(), place.down())
  if line.direction.is_vertical { 8 * across + down } else { across + 8 * down }
}

// This is 0 only if they share a pixel.
fn gap(a: Span, b: Span) -> Int { max(0, max(a.start - b.end(), b.start - a.end()) + 1) }

// Vertical text is measured just as level text is, turned on its side.
pub proof fn columns_are_like_rows(row: Item, column: Item, place: Rect) {
  require row.direction is :left_to_right | :right_to_left
  require column.direction is :vertical_right_to_left | :vertical_left_to_right
  require column.rect == turned(row.rect)

  claim distance(column, turned(place)) == distance(row, place)
}

spec fn turned(rect: Rect) -> Rect { Rect(rect.y, rect.x, rect.height, rect.width) }
