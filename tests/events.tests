// What generated sessions are made of.

import magnifier {
  Direction, Distance, Key, Line, Magnifier, Options, Pane, Percent, Point, Rect, Zoom,
}

// Places on a coarse grid often coincide, and some are off the screen.
pub type Cell = Int where -1 <= it <= 16
pub type Id = Int where 0 <= it <= 2
pub type Millis = Int where 0 <= it <= 3000

pub data Place {
  x: Cell,
  y: Cell,
  width: Cell,
  height: Cell,
  direction: Direction = :left_to_right,
}

pub fn Place.rect(self) -> Rect { Rect(100 * @x, 50 * @y, 50 * @width, 25 * @height) }

pub fn Place.line(self) -> Line { Line { rect: @rect(), direction: @direction } }

// A few panes, so that scrolls often name the same one. The first two only differ off the screen.
pub table Frame | rect: Rect {
  whole         | Rect(0, 0, 1600, 800)
  wider         | Rect(-100, 0, 1900, 900)
  left          | Rect(100, 50, 750, 450)
  right         | Rect(720, 360, 560, 280)
}

pub data Window { frame: Frame, dialog: Id? = none }

pub fn Window.pane(self) -> Pane { Pane { rect: @frame.rect, dialog: @dialog } }

// The pointer goes anywhere on the grid, or to any pixel on either side of the jitter's limit.
pub type Stray = Int where -40 <= it <= 40
pub type Position = cell(Cell, Cell) | near_middle(Stray, Stray)

pub fn Position.point(self) -> Point {
  match self {
    :cell(x, y) => Point(100 * x, 50 * y)
    :near_middle(across, down) => Point(800 + across, 400 + down)
  }
}

pub type Small = Int where 1 <= it <= 20

pub data Tuning {
  glide_time: Millis,
  margin: Percent,
  room_ahead: Percent,
  jitter: Percent,
  pointer_hold: Millis,
  typing_pause: Millis,
  reading_speed: Small,
  spots_kept: Small,
  bring_pointer: Bool,
}

pub fn Tuning.options(self) -> Options {
  Options {
    glide_time: @glide_time * 1ms,
    margin: @margin,
    room_ahead: @room_ahead,
    jitter: @jitter,
    pointer_hold: @pointer_hold * 1ms,
    typing_pause: @typing_pause * 1ms,
    reading_speed: 25 * @reading_speed,
    spots_kept: @spots_kept,
    bring_pointer: @bring_pointer,
  }
}

pub fn zoom_at(level: Id) -> Zoom { 100 + 333 * level }

pub type Event =
  | wait(Millis)
  | point(Position)
  | click(Position)
  | key(Key)
  | caret(Place)
  | hide_caret
  | focus(Place)
  | lose_focus
  | open(Id, Place)
  | close(Id)
  | read(List<Place>)
  | read_in(Window, List<Place>, Id?)
  | scroll(Window, Stray, Stray)
  | do_wanted_scroll
  | pause
  | resume
  | skip(Cell)
  | back
  | zoom(Id)
  | tune(Tuning)

pub fn play(edit lens: Magnifier, event: Event) {
  match event {
    :wait(millis) => _ = lens.advance(millis * 1ms)
    :point(position) => lens.pointer_moved(position.point())
    :click(position) => lens.pointer_pressed(position.point())
    :key(key) => lens.key_pressed(key)
    :caret(place) => lens.caret_moved(Rect { ..place.rect(), width: 0 }, place.direction)
    :hide_caret => lens.caret_hidden()
    :focus(place) => lens.focus_moved(place.rect(), place.direction)
    :lose_focus => lens.focus_lost()
    :open(id, place) => lens.dialog_opened(id, place.rect(), place.direction)
    :close(id) => lens.dialog_closed(id)
    :read(places) => _ = lens.start_reading(places.map(place => place.line()))
    :read_in(window, places, from) =>
      _ = lens.start_reading(places.map(place => place.line()), from, window.pane())
    :scroll(window, across, down) => lens.scrolled(window.pane(), Distance(10 * across, 10 * down))
    :do_wanted_scroll => if lens.wanted_scroll() is some(wanted) {
      lens.scrolled(wanted.pane, wanted.distance)
    }
    :pause => lens.pause_reading()
    :resume => _ = lens.resume_reading()
    :skip(count) => _ = lens.skip_lines(count)
    :back => _ = lens.go_back()
    :zoom(level) => lens.set_zoom(zoom_at(level))
    :tune(tuning) => lens.set_options(tuning.options())
  }
}
