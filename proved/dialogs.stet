// Rules about a dialog's wait, and the return from one.

part of proved

// A dialog that opens during typing waits for exactly the pause, unless the focus is inside it.
pub fn dialog_waits_for_typing(
  edit lens: Magnifier,
  id: Int,
  reported: Rect,
  dialog: Item,
  pause: Interval,
) {
  proved require not lens.is_open(id), on_screen(reported, lens.screen()) == dialog.rect

  claim if pause < lens.options().typing_pause and not lens.has_focus_in(dialog.rect) {
    lens.is_dialog_waiting()
  } else {
    not lens.is_dialog_waiting()
      and lens.following() == :dialog
      and shows(lens.destination(), dialog)
  }

  lens.key_pressed(:typing)
  lens.dialog_opened(id, reported, dialog.direction)
  _ = lens.advance(pause)
}

// A dialog that waits for typing goes on waiting through keys of any kind, and the carets that they
// move, until there's a whole pause after one.
pub fn keys_keep_dialog_waiting(
  edit lens: Magnifier,
  id: Int,
  reported: Rect,
  dialog: Item,
  strokes: [(Key, Item, Interval)],
  pause: Interval,
) {
  proved require not lens.is_open(id), on_screen(reported, lens.screen()) == dialog.rect
  proved require not lens.has_focus_in(dialog.rect), lens.options().typing_pause > 0s

  claim lens.is_dialog_waiting() == (pause < lens.options().typing_pause)

  lens.key_pressed(:typing)
  lens.dialog_opened(id, reported, dialog.direction)
  for (key, caret, gap) in strokes {
    invariant lens.is_holding_back(dialog) and not lens.has_focus_in(dialog.rect)

    lens.key_pressed(key)

    // The key doesn't end the wait. Saying so keeps the proof quick.
    prove lens.is_holding_back(dialog)
    lens.caret_moved(caret.rect, caret.direction)
    if gap < lens.options().typing_pause { _ = lens.advance(gap) }
  }

  lens.key_pressed(:command)
  _ = lens.advance(pause)
}

// Going back beside a waiting dialog gives the person a whole pause at that place, with its scroll
// still wanted. The dialog is shown when that's over.
pub fn going_back_keeps_dialog_waiting(
  edit lens: Magnifier,
  dialog: Item,
  pause: Interval,
) -> Bool {
  proved require lens.waiting_dialog() == dialog, not lens.has_focus_in(dialog.rect)

  claim result

  if not lens.go_back() { return true }
  stays_for_pause(edit lens, dialog, pause)
}

// With `bring_pointer` on, reaching for the mouse beside a waiting dialog gives the person a whole
// pause, and so does the pointer's arrival after that.
pub fn reaching_keeps_dialog_waiting(
  edit lens: Magnifier,
  dialog: Item,
  point: Point,
  gap: Interval,
  pause: Interval,
) -> Bool {
  proved require lens.waiting_dialog() == dialog, not lens.has_focus_in(dialog.rect)
  proved require lens.options().bring_pointer, lens.is_past_first_report()
  proved require lens.following() != :pointer, gap < lens.options().typing_pause

  claim result

  lens.pointer_moved(point)
  if lens.wanted_pointer() is some(wanted) {
    if not stays_for_pause(edit lens, dialog, gap) { return false }
    lens.pointer_moved(wanted)
  } else if lens.following() != :pointer {
    // It was only jitter, or a palm.
    return true
  }

  stays_for_pause(edit lens, dialog, pause)
}

// Lets time pass, and returns whether a waiting dialog left all as it was for exactly the pause.
fn stays_for_pause(edit lens: Magnifier, dialog: Item, time: Interval) -> Bool {
  proved require lens.has_whole_pause_for(dialog), not lens.has_focus_in(dialog.rect)

  claim result

  before = (lens.destination(), lens.wanted_scroll(), lens.wanted_pointer())
  _ = lens.advance(time)
  if time >= lens.options().typing_pause { return lens.following() == :dialog }
  lens.is_dialog_waiting()
    and (lens.destination(), lens.wanted_scroll(), lens.wanted_pointer()) == before
}

// Closing a dialog that the view is still on returns exactly to the spot before it.
pub fn closing_returns_to_spot_before(
  edit lens: Magnifier,
  id: Int,
  dialog: Item,
  pause: Interval,
) -> Bool {
  proved require lens.is_at_rest(), not lens.is_open(id)

  claim result

  spot = lens.destination()
  lens.dialog_opened(id, dialog.rect, dialog.direction)
  if lens.is_dialog_waiting() or on_screen(dialog.rect, lens.screen()) is none { return true }
  _ = lens.advance(pause)
  lens.dialog_closed(id)
  lens.destination() == spot and lens.following() == :nothing
}

// Work outside the newest dialog makes this view the one to return to, as the calls that do the
// work claim. Clicking the dialog shut then returns exactly here, wherever the person has pointed
// or gone back to since.
pub fn closing_returns_to_last_work(
  edit lens: Magnifier,
  id: Int,
  area: Rect,
  calls: [Call],
  button: Point,
) {
  proved require lens.returns_to(id, area, lens.work_spot()), not lens.is_reading()
  proved require area.contains(button.pixel())

  claim lens.destination() == (old lens).destination()

  spec spot = lens.work_spot()
  spec view = lens.destination()
  for call in calls {
    invariant lens.returns_to(id, area, spot) and not lens.is_reading()
    invariant lens.view().width == view.width and lens.view().height == view.height

    match call {
      :wait(elapsed) => _ = lens.advance(elapsed)
      :pointer(point) => lens.pointer_moved(point)
      :click(point) if area.contains(point.pixel()) => lens.pointer_pressed(point)
      :back => _ = lens.go_back()
      else => {}
    }
  }

  lens.pointer_pressed(button)
  lens.dialog_closed(id)
}

// A press outside the newest dialog during an overview is work in the view that zooming straight
// back shows. Clicking the dialog shut returns exactly there.
pub fn closing_returns_to_work_in_overview(
  edit lens: Magnifier,
  zoom: Zoom,
  id: Int,
  area: Rect,
  point: Point,
  button: Point,
) -> ProofOnly<Bool> {
  proved require lens.top_dialog() is some(top) and top.id == id and top.area == area
  proved require not area.contains(point.pixel()), area.contains(button.pixel())

  claim result

  lens.set_zoom(zoom)
  spec is_plain_view = not lens.is_zooming() and lens.destination() != lens.screen()
  lens.set_zoom(100)
  prove if is_plain_view { lens.zoom_before_overview() == zoom }
  lens.pointer_pressed(point)
  prove if is_plain_view { lens.zoom_before_overview() == zoom }
  spec spot = lens.work_spot()
  lens.set_zoom(zoom)
  view = lens.destination()
  prove if is_plain_view { view == spot }
  lens.pointer_pressed(button)
  prove lens.returns_to(id, area, spot)
  lens.dialog_closed(id)
  proof_only(not is_plain_view or lens.destination() == view)
}

// Someone whose keys go to an item outside a dialog stays at their caret or focus when it closes.
pub fn closing_leaves_keyboard_alone(
  edit lens: Magnifier,
  id: Int,
  key: Key,
  report: Call,
) -> ProofOnly<Bool> {
  proved require lens.has_focus_outside(id), report is :caret(_) | :focus(_)

  claim result

  lens.key_pressed(key)
  make(edit lens, report)
  spec is_at_work = lens.following() is :caret | :focus and lens.has_focus_outside(id)

  // The focus was outside at the key too, so this can't be the keyboard's return.
  prove if is_at_work { lens.is_away_from_dialog(id) }
  before = (lens.destination(), lens.following(), lens.previous_spot())
  lens.dialog_closed(id)
  proof_only(
    not is_at_work or (lens.destination(), lens.following(), lens.previous_spot()) == before
  )
}
