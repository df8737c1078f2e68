// Rules about reading.

part of proved

// Reading never gets past a pixel of a line, and never ends by itself, until it has shown that
// pixel. Anything may happen meanwhile, other than skipping lines or starting again.
pub fn reading_skips_nothing(
  edit lens: Magnifier,
  lines: [Line],
  from: Int?,
  target: Target,
  calls: [Call],
) -> ProofOnly<Bool> {
  proved require lines.get(target.number) is some(reported)
    and on_screen(reported.rect, lens.screen()) == target.line.rect
    and reported.direction == target.line.direction

  claim result

  has_started = lens.start_reading(lines, from)
  first = from else lens.reading_line() else return proof_only(false)
  if target.number < first { return proof_only(true) }

  spec var was_shown = target.is_shown_by(lens)
  var has_ended = false
  for call in calls {
    invariant was_shown or (target.is_ahead_of(lens) and not has_ended)

    match call {
      :wait(elapsed) => {
        was_undisturbed = lens.is_reading() and not lens.is_dialog_waiting()
        frame_skips_nothing(target, edit lens, elapsed)
        if was_undisturbed and not lens.is_reading() { has_ended = true }
      }
      :read(_, _, _) | :skip(_) => {}
      else => make(edit lens, call)
    }

    spec was_shown = was_shown or target.is_shown_by(lens)
  }

  proof_only(has_started and (was_shown or (target.is_ahead_of(lens) and not has_ended)))
}

// Any one pixel of the text, and the part of its line that's read, where they were at the start.
pub data Target { number: Size, line: Item, pixel: Point } where line.rect.contains(pixel.pixel())

// The line's whole thickness at the pixel.
spec fn Target.slice(self) -> Rect {
  if @line.direction is :left_to_right | :right_to_left {
    Rect { ..@line.rect, x: @pixel.x, width: 1 }
  } else {
    Rect { ..@line.rect, y: @pixel.y, height: 1 }
  }
}

// The view is still, and shows the slice, as far as that fits.
spec fn Target.is_shown_by(self, lens: Magnifier) -> Bool {
  lens.is_settled()
    and lens.following() == :text
    and shows(lens.view(), Item { ..@line, rect: @slice() })
}

// How far along its line the pixel is.
spec fn Target.offset(self) -> Int {
  match @line.direction {
    :left_to_right => @pixel.x - @line.rect.x
    :right_to_left => @line.rect.right() - 1 - @pixel.x
    :vertical_right_to_left | :vertical_left_to_right => @pixel.y - @line.rect.y
  }
}

// Reading hasn't got past the pixel.
spec fn Target.is_to_come(self, lens: Magnifier) -> Bool {
  lens.reader() is some(reader)
    and reader.has_line(@number, @line)
    and reader.line_number() <= @number
    and (reader.line_number() < @number or reader.gaze().offset <= @offset())
}

// Reading without a pane has yet to show the pixel, and hasn't got past it.
spec fn Target.is_ahead_of(self, lens: Magnifier) -> Bool {
  @is_to_come(lens) and lens.reader()?.viewport is none and not @is_shown_by(lens)
}

// One frame doesn't take reading past the pixel, or end it, without showing that pixel.
fn frame_skips_nothing(target: Target, edit lens: Magnifier, elapsed: Interval) {
  proved require lens.screen().contains(target.line.rect)

  claim lens.screen() == (old lens).screen()
  claim if target.is_ahead_of(old lens) { target.is_ahead_of(lens) or target.is_shown_by(lens) }
  claim if target.is_ahead_of(old lens) and (old lens).is_reading() {
    lens.is_reading() or (old lens).is_dialog_waiting()
  }

  _ = lens.advance(elapsed)
}

// Reading in a pane skips no pixel of a whole line, however the text scrolls. One only counts as
// shown where the reported scrolls have taken it, and while the pane shows it too.
pub fn reading_in_pane_skips_nothing(
  edit lens: Magnifier,
  lines: [Line],
  from: Int?,
  viewport: Viewport,
  target: Target,
  calls: [Call],
) -> ProofOnly<Bool> {
  proved require on_screen(viewport.pane.rect, lens.screen()) == viewport.area
  proved require lines.get(target.number) == target.line, target.line.rect.is_proper()
  proved require calls.size <= most_scrolls

  claim result

  if not lens.start_reading(lines, from, viewport.pane) { return proof_only(true) }
  first = from else lens.reading_line() else return proof_only(false)
  if target.number < first { return proof_only(true) }

  var x = 0, y = 0
  spec var was_shown = target.is_shown_in(viewport.area, x, y, lens)
  var has_ended = false
  for at, call in calls {
    invariant x.abs() <= at * (1 << 31) and y.abs() <= at * (1 << 31)
    invariant has_scrolled(lens, viewport, x, y)
    invariant was_shown or (target.is_ahead_in(viewport.area, x, y, lens) and not has_ended)

    match call {
      :wait(elapsed) => {
        was_undisturbed = lens.is_reading() and not lens.is_dialog_waiting()
        frame_in_pane_skips_nothing(target, viewport, x, y, edit lens, elapsed)
        if was_undisturbed and not lens.is_reading() { has_ended = true }
      }
      :scroll(pane, distance) => {
        lens.scrolled(pane, distance)
        if on_screen(pane.rect, lens.screen()) == viewport.area
            and pane.dialog == viewport.pane.dialog {
          x += distance.x
          y += distance.y
        }
      }
      :read(_, _, _) | :skip(_) => {}
      else => make(edit lens, call)
    }

    spec was_shown = was_shown or target.is_shown_in(viewport.area, x, y, lens)
  }

  proof_only(was_shown or (target.is_to_come(lens) and not has_ended))
}

spec fn has_scrolled(lens: Magnifier, viewport: Viewport, x: Int, y: Int) -> Bool {
  lens.reader() is some(reader)
    and reader.viewport == viewport
    and reader.moved.x == x
    and reader.moved.y == y
}

// The slice has moved by (x, y), and both the pane and the view show it. If it's thicker than
// the pane, that only goes for its first pixel.
spec fn Target.is_in_sight(self, area: Rect, x: Int, y: Int, view: Rect) -> Bool {
  opaque

  slice = @slice()
  width = if slice.width > area.width { 1 } else { slice.width }
  height = if slice.height > area.height { 1 } else { slice.height }
  left = x
    + if @line.direction == :vertical_right_to_left { slice.right() - width } else { slice.x }
  top = y + slice.y
  area.is_proper()
    and width > 0
    and height > 0
    and area.x <= left <= area.right() - width
    and area.y <= top <= area.bottom() - height
    and shows(view, Item { ..@line, rect: Rect(left, top, width, height) })
}

spec fn Target.is_shown_in(self, area: Rect, x: Int, y: Int, lens: Magnifier) -> Bool {
  lens.is_settled() and lens.following() == :text and @is_in_sight(area, x, y, lens.view())
}

// A view on the gaze shows each pixel of a step that began and ended inside the pane.
proof fn step_is_in_sight(target: Target, start: Reader?, area: Rect, lens: Magnifier) {
  spec view = lens.view()
  spec view_length = if target.line.direction.is_vertical { view.height } else { view.width }

  claim if start is some(before)
      and lens.reader() is some(now)
      and lens.is_reading()
      and lens.is_settled()
      and now.viewport?.area == area
      and before.viewport == now.viewport
      and before.moved == now.moved
      and before.gaze().line == target.line
      and now.gaze().line == target.line
      and before.wanted_scroll() is none
      and now.wanted_scroll() is none
      and before.gaze().offset <= target.offset() <= now.gaze().offset
      and now.gaze().offset - target.offset() <= view_length / 4 {
    target.is_in_sight(area, now.moved.x, now.moved.y, view)
  } by {
    cases target.line.direction
  }
}

spec fn Target.is_ahead_in(self, area: Rect, x: Int, y: Int, lens: Magnifier) -> Bool {
  @is_to_come(lens) and not @is_shown_in(area, x, y, lens)
}

// One frame doesn't take reading past the pixel, or end it, without showing that pixel in the pane.
fn frame_in_pane_skips_nothing(
  target: Target,
  viewport: Viewport,
  x: Int,
  y: Int,
  edit lens: Magnifier,
  elapsed: Interval,
) {
  proved require has_scrolled(lens, viewport, x, y)

  spec area = viewport.area
  spec was_ahead = target.is_ahead_in(area, x, y, old lens)

  claim has_scrolled(lens, viewport, x, y)
  claim if was_ahead {
    target.is_to_come(lens) or target.is_shown_in(area, x, y, lens)
  }

  claim if was_ahead and (old lens).is_reading() {
    lens.is_reading() or (old lens).is_dialog_waiting()
  }

  // If the gaze were on the pixel and free to move, the pixel would have been shown.
  spec start = lens.reader()
  proof step_is_in_sight(target, start, area, lens)

  // So any step that passes it began before it, and the new view shows all of that step.
  _ = lens.advance(elapsed)
  proof step_is_in_sight(target, start, area, lens)
}

// Reading never waits for good: the scroll that it wants ends the wait, if one report can give it.
pub fn wanted_scroll_ends_wait(edit lens: Magnifier, wanted: Scroll) {
  proved require lens.is_reading(), lens.wanted_scroll() == wanted
  proved require max(wanted.distance.x.abs(), wanted.distance.y.abs()) < (1 << 31) - 1

  claim lens.is_reading() and lens.wanted_scroll() is none

  lens.scrolled(wanted.pane, wanted.distance)
}

// Reading doesn't stall: a frame that's long enough for one pixel gets further, or ends it.
pub fn reading_never_stalls(edit lens: Magnifier, elapsed: Interval) {
  proved require lens.is_reading(), lens.is_settled(), lens.wanted_scroll() is none
  proved require elapsed.micros() * lens.options().reading_speed >= 1_000_000

  claim if lens.is_reading() {
    (old lens).reader() is some(before)
      and lens.reader() is some(now)
      and (now.line_number() > before.line_number()
        or (now.line_number() == before.line_number() and now.gaze().offset > before.gaze().offset))
  }

  _ = lens.advance(elapsed)
}
