// Rules about several calls. This module is only here for its proofs, and callers can't import it.
//
// Each part has the rules under one heading of "What's proved" in README.md, where each line names
// its function. This file has what the parts share.

part proved/keyboard
part proved/pointer
part proved/dialogs
part proved/way_back
part proved/scrolls
part proved/reading

import ./core/framing { Item, leaves_room, shows }
import ./core/geometry { Screen, on_screen }
import ./core/pane { Shift, Total, Viewport }
import ./core/place { Place }
import ./core/reader { Reader }
import ./magnifier {
  Distance, Interval, Key, Line, Magnifier, Options, Pane, Point, Rect, Scroll, Zoom,
}

// This many scrolls always add up exactly.
const most_scrolls = 1 << 30

// Every call that changes a Magnifier. A new one belongs here too, so that these rules cover it.
pub type Call =
  | wait(Interval)
  | pointer(Point)
  | click(Point)
  | key(Key)
  | caret(Item)
  | hide_caret
  | focus(Item)
  | lose_focus
  | open(Int, Item)
  | close(Int)
  | scroll(Pane, Distance)
  | read(List<Line>, Int?, Pane?)
  | pause
  | resume
  | skip(Int)
  | back
  | zoom(Zoom)
  | options(Options)

fn make(edit lens: Magnifier, call: Call) {
  match call {
    :wait(elapsed) => _ = lens.advance(elapsed)
    :pointer(point) => lens.pointer_moved(point)
    :click(point) => lens.pointer_pressed(point)
    :key(key) => lens.key_pressed(key)
    :caret(caret) => lens.caret_moved(caret.rect, caret.direction)
    :hide_caret => lens.caret_hidden()
    :focus(focus) => lens.focus_moved(focus.rect, focus.direction)
    :lose_focus => lens.focus_lost()
    :open(id, dialog) => lens.dialog_opened(id, dialog.rect, dialog.direction)
    :close(id) => lens.dialog_closed(id)
    :scroll(pane, distance) => lens.scrolled(pane, distance)
    :read(lines, from, pane) => _ = lens.start_reading(lines, from, pane)
    :pause => lens.pause_reading()
    :resume => _ = lens.resume_reading()
    :skip(count) => _ = lens.skip_lines(count)
    :back => _ = lens.go_back()
    :zoom(zoom) => lens.set_zoom(zoom)
    :options(options) => lens.set_options(options)
  }
}
