// Points and rectangles in the screen's own, unmagnified pixels. y grows downward.

// Window systems report positions and sizes in 32 bits. A position is negative on a monitor that's
// left of or above the main one.
pub type Pixels = Int where -(1 << 31) <= it < 1 << 31

pub data Point { x: Pixels, y: Pixels }

// Covers the pixels from x up to, but not including, x + width, and likewise for y.
pub data Rect { x: Pixels, y: Pixels, width: Pixels, height: Pixels }

// A rectangle's extent along one axis.
internal data Span { start: Pixels, size: Pixels }

pub type Screen = Rect where it.is_proper()

internal fn Span.end(self) -> Int { @start + @size }

internal fn Span.overlaps(self, other: Span) -> Bool {
  @start < other.end() and other.start < @end()
}

pub fn Rect.new(x: Pixels, y: Pixels, width: Pixels, height: Pixels) -> Rect {
  Rect { x, y, width, height }
}

pub fn Point.new(x: Pixels, y: Pixels) -> Point { Point { x, y } }

pub fn Point.pixel(self) -> Rect { Rect(@x, @y, 1, 1) }

pub fn Rect.right(self) -> Int { @x + @width }
pub fn Rect.bottom(self) -> Int { @y + @height }
internal fn Rect.across(self) -> Span { Span { start: @x, size: @width } }
internal fn Rect.down(self) -> Span { Span { start: @y, size: @height } }

// Says whether it has at least one pixel, and its far edges are positions too.
pub fn Rect.is_proper(self) -> Bool {
  @width > 0 and @height > 0 and @right() < 1 << 31 and @bottom() < 1 << 31
}

// A rectangle of one pixel in its middle.
internal fn Rect.middle(self) -> Rect {
  require @is_proper()

  Rect(@x + @width / 2, @y + @height / 2, 1, 1)
}

pub fn Rect.contains(self, other: Rect) -> Bool {
  @x <= other.x and other.right() <= @right() and @y <= other.y and other.bottom() <= @bottom()
}

pub fn Rect.overlaps(self, other: Rect) -> Bool {
  @x < other.right() and other.x < @right() and @y < other.bottom() and other.y < @bottom()
}

// Most claims lean on `contains` and `overlaps`, so this says what they mean, pixel by pixel.
pub proof fn compares_by_pixels(a: Rect, b: Rect, x: Int, y: Int) {
  require a.width > 0, a.height > 0, b.width > 0, b.height > 0

  claim if a.contains(b) and covers(b, x, y) { covers(a, x, y) }
  claim if covers(a, b.x, b.y) and covers(a, b.x + b.width - 1, b.y + b.height - 1) {
    a.contains(b)
  }

  claim if covers(a, x, y) and covers(b, x, y) { a.overlaps(b) }
  claim if a.overlaps(b) {
    covers(a, max(a.x, b.x), max(a.y, b.y)) and covers(b, max(a.x, b.x), max(a.y, b.y))
  }
}

spec fn covers(rect: Rect, x: Int, y: Int) -> Bool {
  rect.x <= x < rect.x + rect.width and rect.y <= y < rect.y + rect.height
}

// Returns the part of a reported rectangle that's on the screen, which has at least one pixel.
pub fn on_screen(rect: Rect, screen: Screen) -> Rect? {
  claim if result is some(part) { screen.contains(part) and part.width > 0 and part.height > 0 }
  claim if rect.width > 0 and rect.height > 0 and rect.overlaps(screen) {
    result is some(part)
      and part.x == max(rect.x, screen.x)
      and part.right() == min(rect.right(), screen.right())
      and part.y == max(rect.y, screen.y)
      and part.bottom() == min(rect.bottom(), screen.bottom())
  }

  claim if rect.width == 0 and rect.height > 0 and screen.contains(rect) {
    result == Rect { ..rect, x: min(rect.x, screen.right() - 1), width: 1 }
  }

  claim if rect.height == 0 and rect.width > 0 and screen.contains(rect) {
    result == Rect { ..rect, y: min(rect.y, screen.bottom() - 1), height: 1 }
  }

  // Accessibility interfaces give a rectangle of zeros for "unknown". Following it would throw the
  // view into a corner.
  if rect.width == 0 and rect.height == 0 { return none }

  across = try clip(rect.across(), screen.across())
  down = try clip(rect.down(), screen.down())
  Rect(across.start, down.start, across.size, down.size)
}

// Returns all of a reported rectangle, on the screen or off it, as far as positions go. Like
// `on_screen`, it gives a pixel to one with no thickness, and leaves out one that's unknown.
pub fn anywhere(rect: Rect) -> Rect? {
  claim if result is some(whole) { whole.is_proper() }
  claim if rect.is_proper() { result == rect }

  if rect.width < 0 or rect.height < 0 or (rect.width == 0 and rect.height == 0) { return none }
  last = (1 << 31) - 1
  width = min(max(rect.width, 1), last - rect.x)
  height = min(max(rect.height, 1), last - rect.y)
  if width > 0 and height > 0 { Rect { ..rect, width, height } } else { none }
}

fn clip(span: Span, screen: Span) -> Span? {
  require screen.size > 0

  // Carets are often reported with no thickness, and one may stand on the screen's far edge.
  if span.size == 0 and screen.start <= span.start <= screen.end() {
    return Span { start: min(span.start, screen.end() - 1), size: 1 }
  }

  start = max(span.start, screen.start)
  end = min(span.end(), screen.end())
  if start < end { Span { start, size: end - start } } else { none }
}
