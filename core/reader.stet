// Moves a gaze along lines of text at a steady speed.

import ./framing { Gaze, Item }
import ./geometry { Rect, Screen, Span, on_screen }
import ./glide { Interval }
import ./options { Speed }

const micros_per_second = 1_000_000

// The part of a line that's on the screen, and its position in the caller's list.
data Line { number: Size, item: Item } where item.rect.is_proper()

pub type Reader {
  lines: List<Line>,
  at: Size,
  offset: Size = 0,
  // Millionths of a pixel. Without them, a slow speed would round to nothing at a high frame rate.
  fraction: Int = 0,
} where at < lines.size and offset < lines[at].item.length() and 0 <= fraction < micros_per_second
  claim every later, line in @lines {
    every earlier in 0..later { @lines[earlier].number < line.number }
  }

pub type Step = along | next_line | finished

// Starts at the first line from `first` on that's on the screen, if there is one.
pub fn Reader.start(items: [Item], first: Int, screen: Screen) -> Reader? {
  claim if result is some(reader) {
    reader.line_number() >= first
      and items.get(reader.line_number()) is some(item)
      and on_screen(item.rect, screen) is not none
  }

  claim every number, item in items {
    if number >= first and on_screen(item.rect, screen) is some(rect) {
      result is some(reader)
        and reader.has_line(number, Item { ..item, rect })
        and first <= reader.line_number() <= number
        and reader.offset == 0
    }
  }

  var lines = List<Line>()
  for number, item in items {
    invariant every line in lines {
      line.number < number and on_screen(items[line.number].rect, screen) is not none
    }

    invariant every later, line in lines {
      every earlier in 0..later { lines[earlier].number < line.number }
    }

    invariant every done in 0..number {
      if on_screen(items[done].rect, screen) is some(rect) {
        any line in lines {
          line.number == done and line.item == Item { ..items[done], rect }
        }
      }
    }

    rect = on_screen(item.rect, screen) else continue
    lines.push(Line { number, item: Item { ..item, rect } })
  }

  at = try lines.find_where(line => line.number >= first)
  Reader { lines, at }
}

pub spec fn Reader.has_line(self, number: Int, item: Item) -> Bool {
  any line in @lines { line.number == number and line.item == item }
}

pub spec fn Reader.is_at_end(self) -> Bool {
  @at == @lines.size - 1 and @offset == @lines[@at].item.length() - 1
}

pub fn Reader.gaze(self) -> Gaze { Gaze { line: @lines[@at].item, offset: @offset } }

pub fn Reader.line_number(self) -> Size { @lines[@at].number }

// Takes one frame's step. However late the frame is, it moves by no more than a quarter of the
// view, since the person read nothing while it was awaited.
pub fn Reader.advance(edit self, elapsed: Interval, speed: Speed, view: Rect) -> Step {
  spec before = (old self).gaze()
  spec is_at_end = before.offset == before.line.length() - 1

  claim @lines == old @lines
  claim result
    == if not is_at_end {
      :along
    } else if old @at + 1 < @lines.size {
      :next_line
    } else {
      :finished
    }

  claim if result == :next_line {
    @at == old @at + 1 and @offset == 0
  } else {
    @at == old @at and @offset >= old @offset
  }

  claim @offset - before.offset
    <= max(1, (if before.line.direction.is_vertical { view.height } else { view.width }) / 4)

  line = @lines[@at].item
  pixels_left = line.length() - 1 - @offset
  if pixels_left == 0 {
    if @at + 1 == @lines.size { return :finished }
    @go_to(@at + 1)
    return :next_line
  }

  view_length = if line.direction.is_vertical { view.height } else { view.width }
  longest_step = min(pixels_left, max(view_length / 4, 1))
  distance = i128(speed) * elapsed.micros() + @fraction
  @offset += Int(min(distance / micros_per_second, longest_step))
  @fraction = Int(distance % micros_per_second)
  :along
}

// Goes to the beginning of a later or earlier line, and no further than the first or the last.
pub fn Reader.skip(edit self, count: Int) { @go_to(@at + count.clamp(-@at, @lines.size - 1 - @at)) }

fn Reader.go_to(edit self, at: Size) {
  require at < @lines.size

  @offset = 0
  @fraction = 0
  @at = at
}

// Returns the position of the line on the screen that's nearest to a place, and the first if
// several are as near.
pub fn nearest_line(lines: [Item], place: Rect, screen: Screen) -> Size? {
  claim every line in lines {
    if on_screen(line.rect, screen) is not none {
      result is some(at)
        and lines.get(at) is some(chosen)
        and on_screen(chosen.rect, screen) is not none
        and if line.rect.overlaps(place) { chosen.rect.overlaps(place) }
    }
  }

  lines.find_min_by(line => (on_screen(line.rect, screen) is none, distance(line, place)))
}

// Being level with a line matters most, since a caret may stand a few spaces past the end of its
// own line, and right under a longer one.
fn distance(line: Item, place: Rect) -> Int {
  across = gap(line.rect.across(), place.across())
  down = gap(line.rect.down(), place.down())
  if line.direction.is_vertical { 8 * across + down } else { across + 8 * down }
}

// This is 0 only if they share a pixel.
fn gap(a: Span, b: Span) -> Int { max(0, max(a.start - b.end(), b.start - a.end()) + 1) }

// Vertical text is measured just as level text is, turned on its side.
pub proof fn columns_are_like_rows(row: Item, column: Item, place: Rect) {
  require row.direction is :left_to_right | :right_to_left
  require column.direction is :vertical_right_to_left | :vertical_left_to_right
  require column.rect == turned(row.rect)

  claim distance(column, turned(place)) == distance(row, place)
}

spec fn turned(rect: Rect) -> Rect { Rect(rect.y, rect.x, rect.height, rect.width) }
