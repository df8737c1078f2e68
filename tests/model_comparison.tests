// Generated sessions, compared with the model after every event.

import magnifier { Options }
import random
import ./desk { new_lens }
import ./events { Event, Id, Place, Position, Tuning, Window, play }
import ./model { Model }

fn compare(events: [Event], options: Options = Options {}) {
  var lens = new_lens(options), model = Model(options)
  for event in events {
    before = copy lens
    play(edit lens, event)
    model.apply(event, before, lens)
    expect (event, lens.following()) == (event, model.following)
    expect lens.destination() == model.view and lens.previous_spot() == model.previous_spot()
    expect lens.is_reading() == model.is_reading()
    expect lens.is_dialog_waiting() == model.is_dialog_waiting()
    expect lens.wanted_pointer() == model.wanted_pointer
    if not lens.is_reading() { expect lens.wanted_scroll() == model.wanted_scroll() }
  }
}

test "any session follows what the model does, and has the same way back" (events: List<Event>) {
  compare(events)
}

test "a session that begins with bring_pointer on agrees with the model" (events: List<Event>) {
  compare(events, Options { bring_pointer: true })
}

// A few places that hold, overlap and miss one another.
const page = Place { x: 0, y: 0, width: 16, height: 16 }
const dialog = Place { x: 7, y: 7, width: 12, height: 12 }
const question = Place { x: 8, y: 8, width: 6, height: 6, direction: :vertical_right_to_left }
const field = Place { x: 8, y: 8, width: 3, height: 1 }
const word = Place { x: 2, y: 2, width: 2, height: 1 }
const next_word = Place { ..word, x: 3 }
const button = Place { x: 12, y: 12, width: 2, height: 1 }
const end_of_button = Place { ..button, x: 13 }
const far_button = Place { x: 14, y: 1, width: 2, height: 1, direction: :right_to_left }

fn one_of<T: Copy>(edit rng: random.Rng, choices: [T]) -> T { choices[rng.below(choices.size)] }

fn draw_position(edit rng: random.Rng) -> Position {
  if rng.chance(0.3) {
    return one_of(edit rng, [Position.cell(2, 2), :cell(12, 12), :cell(0, 15)])
  }

  :near_middle(one_of(edit rng, [-33, 0, 1, 32, 33]), one_of(edit rng, [-33, -32, 0, 1, 33]))
}

fn draw_tuning(edit rng: random.Rng) -> Tuning {
  Tuning {
    glide_time: one_of(edit rng, [0, 200, 400]),
    margin: one_of(edit rng, [0, 15, 50]),
    room_ahead: one_of(edit rng, [0, 30, 50]),
    jitter: one_of(edit rng, [0, 32, 33]),
    pointer_hold: one_of(edit rng, [0, 400]),
    typing_pause: one_of(edit rng, [0, 400, 2000]),
    reading_speed: 20,
    spots_kept: one_of(edit rng, [1, 3, 20]),
    bring_pointer: rng.chance(0.5),
  }
}

fn draw_event(edit rng: random.Rng) -> Event {
  match rng.below(42) {
    0..=9 => :wait(one_of(edit rng, [0, 1, 99, 100, 199, 200, 399, 400, 1999, 2000]))
    10..=13 => :point(draw_position(edit rng))
    14 => :click(draw_position(edit rng))
    15..=20 => :key(if rng.chance(0.5) { :typing } else { :command })
    21..=23 => :caret(one_of(edit rng, [word, next_word, field, end_of_button]))
    24..=27 => :focus(one_of(edit rng, [page, field, button, far_button]))
    28..=30 => :open(rng.below(3), one_of(edit rng, [dialog, question, page]))
    31..=34 => :close(rng.below(3))
    35 => :read([one_of(edit rng, [word, field]), one_of(edit rng, [button, page])])
    36 => one_of(edit rng, [Event.pause, :resume, :skip(1), :skip(-1)])
    37 => one_of(edit rng, [Event.hide_caret, :lose_focus])
    38 => :back
    39 => :tune(draw_tuning(edit rng))
    else => :zoom(rng.below(3))
  }
}

test "a long session among a few places, where reports keep meeting, agrees with the model" (
  seed: Int,
) {
  var rng = random.new(seed)
  compare(List.filled_by(1000, _ => draw_event(edit rng)))
}

fn draw_window(edit rng: random.Rng) -> Window {
  if rng.chance(0.3) { return Window { frame: :right, dialog: rng.below(3) } }
  Window { frame: one_of(edit rng, [:whole, :whole, :wider, :left]) }
}

fn draw_scroll_event(edit rng: random.Rng) -> Event {
  match rng.below(12) {
    0..=6 => {
      across = one_of(edit rng, [0, 0, 0, 0, -10, 11])
      :scroll(draw_window(edit rng), across, one_of(edit rng, [-40, -5, -3, -1, 0, 1, 3, 5, 40]))
    }
    7 | 8 => :do_wanted_scroll
    9 => :read_in(draw_window(edit rng), [field, word, button], one_of<Id?>(edit rng, [none, 0, 1]))
    else => :back
  }
}

test "a long session in which the text keeps scrolling agrees with the model" (seed: Int) {
  var rng = random.new(seed)
  compare(List.filled_by(1000, _ => if rng.chance(0.3) {
    draw_scroll_event(edit rng)
  } else {
    draw_event(edit rng)
  }))
}
