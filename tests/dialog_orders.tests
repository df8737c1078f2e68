// Generated visits to dialogs, whose reports come in any order and a few frames apart. The answer
// is known beforehand: the person ends up where they began, with the same way back.

import magnifier { Key, Magnifier, Point, Rect }
import ./desk { caret_at, new_lens }
import ./reports { Report, deliver }

type Millis = Int where 0 <= it <= 25

// When a report comes, after the key that caused it. The orders of ties vary too.
data Timing { at: Millis, rank: Millis }

fn deliver_as_timed(edit lens: Magnifier, reports: [(Timing, Report)]) {
  var now = 0
  for (timing, report) in reports.sorted_by(((timing, _)) => (timing.at, timing.rank)) {
    deliver(edit lens, report, after: (timing.at - now) * 3ms)
    now = timing.at
  }

  _ = lens.advance(5s)
}

// What the person was doing, in a page that lies under every dialog or in a field beside them.
data Work { is_in_page: Bool, has_caret: Bool, has_looked_away: Bool }

fn Work.focus(self) -> Rect {
  if @is_in_page { Rect(50, 50, 1500, 740) } else { Rect(1190, 95, 200, 30) }
}

fn Work.caret(self) -> Rect? {
  if @has_caret { caret_at(1200, 100) } else { none }
}

fn Work.begin(self) -> Magnifier {
  var lens = new_lens()
  lens.key_pressed(:command)
  lens.focus_moved(@focus())
  if @caret() is some(caret) { lens.caret_moved(caret) }
  _ = lens.advance(5s)
  if @has_looked_away { lens.pointer_pressed(Point(700, 150)) }
  _ = lens.advance(5s)
  lens
}

type Side = left | right

// A dialog, with the key that leaves it and the times of the reports that bring it up.
data Step { side: Side, has_field: Bool, key: Key, open: Timing, focus: Timing, caret: Timing }

fn Step.rect(self) -> Rect {
  Rect(if @side == :left { 100 } else { 900 }, 450, 600, 300)
}

fn Step.reports(self, id: Int) -> List<(Timing, Report)> {
  x = @rect().x + 300
  [
    (@open, :open(id, @rect())),
    (@focus, :focus(Rect(x, 700, 200, 30))),
    (@caret, :caret(if @has_field { caret_at(x + 10, 705) } else { none })),
  ]
}

// A step closes before anything is reported of the next, or once the next has opened.
data Handover { next: Step, close: Timing? }

test "dialogs return to the spot before them, whatever the order of their reports" (
  work: Work,
  opening_key: Key?,
  first: Step,
  handovers: List<Handover>,
  close: Timing,
  focus: Timing,
  caret: Timing,
) {
  var lens = work.begin()
  var before = (lens.view(), lens.previous_spot())
  if opening_key is some(key) { lens.key_pressed(key) }

  // A typing key heads for the caret, which the person only sees if the dialog is slow to come.
  if each(true, false) { before = (lens.advance(1s), lens.previous_spot()) }
  deliver_as_timed(edit lens, first.reports(0))

  var step = first
  for id, Handover { next, close: timing } in handovers {
    lens.key_pressed(step.key)
    var reports = next.reports(id + 1)
    if timing is some(late) and late.at > next.open.at {
      reports.push((late, :close(id)))
    } else {
      lens.dialog_closed(id)
    }

    deliver_as_timed(edit lens, reports)
    step = next
  }

  lens.key_pressed(step.key)
  deliver_as_timed(edit lens, [
    (close, :close(handovers.size)),
    (focus, :focus(work.focus())),
    (caret, :caret(work.caret())),
  ])

  expect (lens.view(), lens.previous_spot()) == before
}
