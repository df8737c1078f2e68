// Rules about going back to text that has scrolled.

part of proved

// Scrolls of the pane under the view that follow within one glide, and total more than a quarter of
// the view, are one jump. Going back from it shows exactly the text from before the first.
pub fn going_back_undoes_scrolls(
  edit lens: Magnifier,
  viewport: Viewport,
  first: Distance,
  more: [(Interval, Distance)],
) -> Bool {
  proved require lens.is_undisturbed(), lens.is_at_rest(), not lens.is_scrolling()
  proved require is_under(viewport, lens.destination(), lens.screen()), more.size < most_scrolls
  proved require first != Distance(0, 0)

  claim result

  left = lens.destination()
  glide = max(lens.options().glide_time, 100ms)
  lens.scrolled(viewport.pane, first)
  var x: Int = first.x, y: Int = first.y
  for at, (gap, distance) in more {
    // With no more than `most_scrolls`, this keeps the totals exact.
    invariant x.abs() <= (at + 1) * (1 << 31) and y.abs() <= (at + 1) * (1 << 31)
    invariant lens.is_undisturbed() and lens.destination() == left
    invariant lens.is_scrolling_from(moved_place(left, viewport, x, y), glide)
    invariant if 4 * x.abs() > left.width or 4 * y.abs() > left.height { lens.has_scrolled_far() }

    if gap >= glide or distance == Distance(0, 0) { continue }
    short_wait_keeps_run(edit lens, viewport, Shift { x, y }, glide, gap)
    scroll_extends_run(edit lens, viewport, Shift { x, y }, glide - gap, distance)
    x += distance.x
    y += distance.y
  }

  is_jump = 4 * x.abs() > left.width or 4 * y.abs() > left.height
  not is_jump or goes_back_to_text(edit lens, left, viewport, x, y)
}

// A wait that's shorter than the time that a run of scrolls has left changes nothing else about it.
fn short_wait_keeps_run(
  edit lens: Magnifier,
  viewport: Viewport,
  moved: Shift,
  time: Duration,
  gap: Interval,
) {
  proved require lens.is_undisturbed(), gap < time
  proved require lens.is_scrolling_from(
    moved_place(lens.destination(), viewport, moved.x, moved.y),
    time,
  )

  spec view = (old lens).destination()

  claim lens.is_undisturbed() and lens.destination() == view
  claim lens.screen() == (old lens).screen() and lens.options() == (old lens).options()
  claim lens.is_scrolling_from(moved_place(view, viewport, moved.x, moved.y), time - gap)

  _ = lens.advance(gap)
}

// One more scroll adds to the run that's under way, and makes it a jump if the total is far.
fn scroll_extends_run(
  edit lens: Magnifier,
  viewport: Viewport,
  moved: Shift,
  time: Duration,
  distance: Distance,
) {
  proved require lens.is_undisturbed(), is_under(viewport, lens.destination(), lens.screen())
  proved require lens.is_scrolling_from(
    moved_place(lens.destination(), viewport, moved.x, moved.y),
    time,
  )
  proved require distance != Distance(0, 0)

  spec view = (old lens).destination()
  spec total = moved.plus(distance)

  claim lens.is_undisturbed() and lens.destination() == view
  claim lens.screen() == (old lens).screen() and lens.options() == (old lens).options()
  claim lens.is_scrolling_from(
    moved_place(view, viewport, total.x, total.y),
    max(lens.options().glide_time, 100ms),
  )
  claim if total.is_far(view) { lens.has_scrolled_far() }

  lens.scrolled(viewport.pane, distance)
}

// However a pane scrolls after a press has taken the view off it, going back shows exactly the text
// that was left.
pub fn going_back_finds_scrolled_text(
  edit lens: Magnifier,
  viewport: Viewport,
  point: Point,
  scrolls: [(Interval, Distance)],
) -> Bool {
  proved require lens.is_undisturbed(), lens.is_at_rest()
  proved require is_under(viewport, lens.destination(), lens.screen()), scrolls.size <= most_scrolls
  proved require lens.screen().contains(point.pixel()),
    not lens.destination().contains(point.pixel())

  claim result

  left = lens.destination()
  lens.pointer_pressed(point)
  away = lens.destination()
  if is_under(viewport, away, lens.screen()) { return true }

  var x = 0, y = 0
  for at, (gap, distance) in scrolls {
    invariant x.abs() <= at * (1 << 31) and y.abs() <= at * (1 << 31)
    invariant lens.is_undisturbed() and lens.destination() == away
    invariant lens.screen() == (old lens).screen()
    invariant has_left(lens, left, viewport, x, y)

    _ = lens.advance(gap)
    lens.scrolled(viewport.pane, distance)
    x += distance.x
    y += distance.y
  }

  goes_back_to_text(edit lens, left, viewport, x, y)
}

// The pane is in no dialog, and is under the view's middle.
fn is_under(viewport: Viewport, view: Rect, screen: Screen) -> Bool {
  (x, y) = (view.x + view.width / 2, view.y + view.height / 2)
  area = viewport.area
  on_screen(viewport.pane.rect, screen) == area
    and viewport.pane.dialog is none
    and area.x <= x < area.right()
    and area.y <= y < area.bottom()
}

spec fn moved_place(view: Rect, viewport: Viewport, x: Total, y: Total) -> Place {
  Place { view, dialog: none, viewport, moved: Shift { x, y } }
}

// The newest spot is this view, and has moved by (x, y) with the pane.
spec fn has_left(lens: Magnifier, view: Rect, viewport: Viewport, x: Total, y: Total) -> Bool {
  lens.newest_place() == moved_place(view, viewport, x, y)
    or (x == 0 and y == 0 and lens.newest_place() == Place { view, dialog: none })
}

// Goes back, and does any wanted scroll. Returns whether the view is then on the text that `left`
// showed, which had moved by (x, y), with all that it showed of the pane still inside it.
fn goes_back_to_text(
  edit lens: Magnifier,
  left: Rect,
  viewport: Viewport,
  x: Total,
  y: Total,
) -> Bool {
  proved require has_left(lens, left, viewport, x, y), is_under(viewport, left, lens.screen())
  proved require lens.screen().contains(left),
    left.width == lens.destination().width,
    left.height == lens.destination().height
  proved require (lens.destination() == left and (x != 0 or y != 0))
    or not is_under(viewport, lens.destination(), lens.screen())

  claim result

  // One report can't undo more than this.
  if max(x.abs(), y.abs()) >= 1 << 31 { return true }
  prove lens.previous_place() == lens.newest_place()
  if not lens.go_back() { return false }
  var across: Int = x, down: Int = y
  if lens.wanted_scroll() is some(wanted) {
    if wanted.pane != viewport.pane { return false }
    lens.scrolled(wanted.pane, wanted.distance)
    across += wanted.distance.x
    down += wanted.distance.y
  }

  (view, area) = (lens.destination(), viewport.area)
  lens.wanted_scroll() is none
    and view.x == left.x + across
    and view.y == left.y + down
    and area.x <= max(left.x, area.x) + across
    and area.y <= max(left.y, area.y) + down
    and min(left.right(), area.right()) + across <= area.right()
    and min(left.bottom(), area.bottom()) + down <= area.bottom()
}
