// Generated reading, judged only by what the views show.

import magnifier { Direction, Distance, Key, Line, Magnifier, Options, Pane, Point, Rect }

type Millis = Int where 0 <= it <= 3000
type Position = Int where 0 <= it < 60
type Length = Int where 1 <= it <= 60
type Magnification = Int where 100 <= it <= 1500
data SmallLine { x: Position, y: Position, length: Length, direction: Direction }

fn SmallLine.line(self) -> Line {
  is_level = @direction is :left_to_right | :right_to_left
  rect = if is_level { Rect(@x, @y, @length, 3) } else { Rect(@x, @y, 3, @length) }
  Line { rect, direction: @direction }
}

// The slices of a line, in the order that they're read.
fn SmallLine.slices(self) -> List<Rect> {
  List.filled_by(@length, i => match @direction {
    :left_to_right => Rect(@x + i, @y, 1, 3)
    :right_to_left => Rect(@x + @length - 1 - i, @y, 1, 3)
    else => Rect(@x, @y + i, 3, 1)
  })
}

// What a caller knows of the text: which slices of each line are yet to be shown, in reverse, and
// how far any pane has scrolled.
type Page { lens: Magnifier, unseen: List<List<Rect>>, pane: Pane? = none, x: Int = 0, y: Int = 0 }

// A slice only counts as seen once those before it do, and while any pane shows it too.
fn Page.cross_off(edit self) {
  number = @lens.reading_line() else panic("reading has a line")
  expect @unseen[..number].all(slices => slices.is_empty())
  if not @lens.is_settled() or @lens.following() != :text { return }
  while @unseen[number].last() is some(slice) {
    now = Rect { ..slice, x: slice.x + @x, y: slice.y + @y }
    if not @lens.view().contains(now) or @pane?.rect.contains(now) == false { return }
    _ = @unseen[number].pop()
  }
}

fn Page.is_all_seen(self) -> Bool { @unseen.all(slices => slices.is_empty()) }

test "reading shows every part of every line in order, at any speed and frame rate" (
  lines: List<SmallLine>,
  zoom: Magnification,
  options: Options,
  frames: List<Millis>,
) {
  lens = Magnifier(Rect(0, 0, 120, 120), zoom, options)
  var page = Page { lens, unseen: lines.map(line => line.slices().reversed()) }, frame = 0
  expect page.lens.start_reading(lines.map(line => line.line()), from: 0) == not lines.is_empty()

  // Once the generated frames run out, each is long enough to get somewhere.
  while page.lens.is_reading() {
    page.cross_off()
    time = frames.get(frame).map(millis => millis * 1ms) else max(options.glide_time, 1s)
    _ = page.lens.advance(time)
    frame += 1
  }

  expect page.is_all_seen()
}

// This outlasts any glide, even one that began under other options.
const longest_frame = Duration.from_ms(Int.max_value())

type Interruption =
  | nothing
  | pause
  | key(Key)
  | click(Position, Position)
  | back
  | zoom(Magnification)
  | options(Options)
  | dialog(SmallLine)

data Frame { before: Interruption, millis: Millis, resumes: Bool }

fn interrupt(edit lens: Magnifier, interruption: Interruption) {
  match interruption {
    :nothing => {}
    :pause => lens.pause_reading()
    :key(key) => lens.key_pressed(key)
    :click(x, y) => lens.pointer_pressed(Point(x, y))
    :back => _ = lens.go_back()
    :zoom(zoom) => lens.set_zoom(zoom)
    :options(options) => lens.set_options(options)
    :dialog(place) => {
      lens.dialog_closed(1)
      lens.dialog_opened(1, place.line().rect)
      lens.focus_moved(place.line().rect)
    }
  }
}

test "reading shows every line in order, through pauses and changes of zoom, on any screen" (
  lines: List<SmallLine>,
  zoom: Magnification,
  frames: List<Frame>,
) {
  // The last screen cuts some lines short, and leaves others out.
  screen = each(Rect(0, 0, 120, 120), Rect(-300, -20, 640, 200), Rect(20, 10, 50, 60))
  unseen = lines.map(line => line.slices().reversed().filter_map(slice => cut(slice, screen)))
  var page = Page { lens: Magnifier(screen, zoom), unseen }
  if not page.lens.start_reading(lines.map(line => line.line()), from: 0) {
    expect page.is_all_seen()
    return
  }

  for frame in frames {
    page.cross_off()
    interrupt(edit page.lens, frame.before)
    if frame.resumes { expect page.lens.resume_reading() }
    page.cross_off()
    _ = page.lens.advance(frame.millis * 1ms)
  }

  expect page.lens.resume_reading()
  while page.lens.is_reading() {
    page.cross_off()
    _ = page.lens.advance(longest_frame)
  }

  expect page.is_all_seen()
}

type Move = Int where -70 <= it <= 70
type Scrolling = not_now | as_wanted | by(Move, Move)

fn Page.scroll(edit self, scrolling: Scrolling) {
  distance = match scrolling {
    :not_now => return
    :as_wanted => @lens.wanted_scroll()?.distance else return
    :by(x, y) => Distance(x, y)
  }

  before = @lens.destination()
  @lens.scrolled(@pane else panic("it has a pane"), distance)
  @x += distance.x
  @y += distance.y
  if scrolling == :as_wanted { expect @lens.wanted_scroll() is none }
  if @lens.wanted_scroll() is not none { expect @lens.destination() == before }
  @cross_off()
}

test "reading shows every line in order, however the text scrolls" (
  lines: List<SmallLine>,
  zoom: Magnification,
  frames: List<(Frame, Scrolling)>,
) {
  // The last pane sticks out of the screen.
  pane = Pane { rect: each(Rect(20, 10, 40, 30), Rect(50, 50, 3, 3), Rect(-20, 30, 200, 200)) }
  var lens = Magnifier(Rect(10, 0, 60, 80), zoom)
  expect lens.start_reading(lines.map(line => line.line()), 0, pane) == not lines.is_empty()
  if lines.is_empty() { return }

  var page = Page { lens, pane, unseen: lines.map(line => line.slices().reversed()) }
  for (frame, scrolling) in frames {
    page.cross_off()
    interrupt(edit page.lens, frame.before)
    page.scroll(scrolling)
    if frame.resumes { expect page.lens.resume_reading() }
    page.cross_off()
    _ = page.lens.advance(frame.millis * 1ms)
  }

  expect page.lens.resume_reading()
  while page.lens.is_reading() {
    page.cross_off()
    page.scroll(:as_wanted)
    _ = page.lens.advance(longest_frame)
  }

  expect page.is_all_seen()
}

fn cut(rect: Rect, screen: Rect) -> Rect? {
  if not rect.overlaps(screen) { return none }
  (x, y) = (max(rect.x, screen.x), max(rect.y, screen.y))
  Rect(x, y, min(rect.right(), screen.right()) - x, min(rect.bottom(), screen.bottom()) - y)
}
