// Generated sessions, judged only by what a caller can see.

import magnifier { Direction, Key, Line, Magnifier, Options, Point, Rect }
import ./desk { new_lens, screen }

// Places on a coarse grid often coincide, and some are off the screen.
type Cell = Int where -1 <= it <= 16
type Id = Int where 0 <= it <= 2
type Millis = Int where 0 <= it <= 3000
data Place { x: Cell, y: Cell, width: Cell, height: Cell, direction: Direction }

fn Place.rect(self) -> Rect { Rect(100 * @x, 50 * @y, 50 * @width, 25 * @height) }

type Event =
  | wait(Millis)
  | point(Cell, Cell)
  | click(Cell, Cell)
  | key(Key)
  | caret(Place)
  | focus(Place)
  | open(Id, Place)
  | close(Id)
  | read(List<Place>)
  | pause
  | skip(Cell)
  | back
  | zoom(Id)

fn play(edit lens: Magnifier, event: Event) {
  match event {
    :wait(millis) => _ = lens.advance(millis * 1ms)
    :point(x, y) => lens.pointer_moved(Point(100 * x, 50 * y))
    :click(x, y) => lens.pointer_pressed(Point(100 * x, 50 * y))
    :key(key) => lens.key_pressed(key)
    :caret(place) => lens.caret_moved(Rect { ..place.rect(), width: 0 }, place.direction)
    :focus(place) => lens.focus_moved(place.rect(), place.direction)
    :open(id, place) => lens.dialog_opened(id, place.rect(), place.direction)
    :close(id) => lens.dialog_closed(id)
    :read(places) => _ = lens.start_reading(places.map(place => Line {
      rect: place.rect(),
      direction: place.direction,
    }))
    :pause => lens.pause_reading()
    :skip(count) => _ = lens.skip_lines(count)
    :back => _ = lens.go_back()
    :zoom(level) => lens.set_zoom(100 + 333 * level)
  }
}

fn after(events: [Event]) -> Magnifier {
  var lens = new_lens()
  for event in events { play(edit lens, event) }
  lens
}

test "left alone, the view comes to rest, and then stays" (events: List<Event>) {
  var lens = after(events)
  while lens.is_reading() { expect screen.contains(lens.advance(1s)) }
  _ = lens.advance(2s)
  view = lens.advance(200ms)
  expect lens.is_settled() and not lens.is_dialog_waiting() and lens.advance(1h) == view
}

test "only the pointer and the zoom move the view between frames" (events: List<Event>) {
  var lens = new_lens()
  for event in events {
    before = lens.view()
    play(edit lens, event)
    expect event is :wait(_) | :point(_, _) | :click(_, _) | :zoom(_) or lens.view() == before
  }
}

test "reporting the same thing twice is the same as once" (events: List<Event>) {
  var once = new_lens(), twice = new_lens()
  for event in events {
    play(edit once, event)
    play(edit twice, event)
    if event is :point(_, _) | :caret(_) | :focus(_) | :open(_, _) | :close(_) {
      play(edit twice, event)
    }

    expect (twice.view(), twice.destination()) == (once.view(), once.destination())
    expect (twice.following(), twice.previous_spot()) == (once.following(), once.previous_spot())
  }
}

test "going back always moves, and runs out" (events: List<Event>) {
  var lens = after(events)
  for _ in 0..20 {
    before = lens.destination()
    expect lens.go_back() == (lens.destination() != before)
  }

  expect not lens.go_back()
}

test "a closed dialog is never still followed" (events: List<Event>) {
  var lens = after(events)
  for id in 0..=2 { lens.dialog_closed(id) }
  expect lens.following() != :dialog and not lens.is_dialog_waiting()
}

test "the largest screen, the highest zoom and the wildest reports are all handled" {
  (low, high) = (-(1 << 31), (1 << 31) - 1)
  huge = each(Rect(low, low, high, high), Rect(0, 0, high, high))
  var lens = Magnifier(huge, each(100, 400, high), Options { reading_speed: high })
  wild = each(huge, Rect(high, high, high, high), Rect(low, low, low, low))
  lens.pointer_moved(Point(high, low))
  lens.key_pressed(:typing)
  lens.caret_moved(wild, :right_to_left)
  lens.focus_moved(wild)
  lens.dialog_opened(Int.min_value(), wild)
  expect lens.start_reading([Line { rect: wild }]) == (wild == huge)
  for _ in 0..9 { expect huge.contains(lens.advance(1_000_000h)) }
}
