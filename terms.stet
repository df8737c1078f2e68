// Terms for the claims in magnifier.stet and proved.stet, by topic. None of this is ever built.

part of magnifier

// ---- The view ----

// The view is the smallest that fills the screen when it's enlarged by this much.
internal spec fn Magnifier.has_zoom(self, zoom: Int) -> Bool {
  (view, screen) = (@view(), @screen())
  (view.width - 1) * zoom < screen.width * 100 <= view.width * zoom
    and (view.height - 1) * zoom < screen.height * 100 <= view.height * zoom
}

internal spec fn Magnifier.settles_within(self, time: Duration) -> Bool {
  @camera.settles_within(time)
}

// What a part of a frame leaves alone.
spec fn Magnifier.has_same_surroundings_as(self, before: Magnifier) -> Bool {
  @screen() == before.screen()
    and @options() == before.options()
    and @destination().width == before.destination().width
    and @destination().height == before.destination().height
    and (before.before_overview() is none or @before_overview() == before.before_overview())
    and if before.top_dialog() is some(earlier) {
      @top_dialog() is some(top) and top.id == earlier.id and top.area == earlier.area
    }
}

// ---- The caret and the focus ----

internal spec fn Magnifier.caret(self) -> Item? { @attention.caret }
internal spec fn Magnifier.focus(self) -> Item? { @attention.focus }

spec fn Magnifier.is_away_from_keys(self) -> Bool {
  @following() == :pointer or @is_reading() or not @attention.activity.uses_keyboard
}

internal spec fn Magnifier.owes_focus(self) -> Bool { @attention.owes_focus() }

internal spec fn Magnifier.has_focus_in(self, area: Rect) -> Bool {
  @attention.focus is some(focus) and area.contains(focus.rect)
}

spec fn Magnifier.has_new_keyboard_since(self, before: Magnifier) -> Bool {
  @caret() != before.caret() or @focus() != before.focus()
}

// The view, the way back and the newest dialog's return are as they were.
internal spec fn Magnifier.has_same_places_as(self, before: Magnifier) -> Bool {
  @view() == before.view()
    and @destination() == before.destination()
    and @previous_spot() == before.previous_spot()
    and @top_dialog() == before.top_dialog()
}

// ---- The pointer ----

// The view follows the pointer, and is heading for this point, unless that's off the screen.
internal spec fn Magnifier.is_on_pointer(self, point: Point) -> Bool {
  @following() == :pointer
    and if @screen().contains(point.pixel()) { @destination().contains(point.pixel()) }
}

// The pointer isn't thought to be anywhere outside this area.
internal spec fn Magnifier.has_pointer_in(self, area: Rect) -> Bool {
  if @attention.pointer is some(pointer) { area.contains(pointer.pixel()) }
}

internal spec fn Magnifier.has_pointer_at(self, rest: Point, is_held: Bool) -> Bool {
  @attention.has_pointer_at(rest, is_held) and not @camera.wants_pointer
}

internal spec fn Magnifier.has_left_pointer_in(self, area: Rect) -> Bool {
  @attention.activity != :pointing
    and @wanted_pointer() is none
    and @has_pointer_in(area)
    and if @attention.anchor is some(anchor) { area.contains(anchor.pixel()) }
}

// No further report can take the view just by being the pointer's first.
internal spec fn Magnifier.is_past_first_report(self) -> Bool {
  @attention.pointer is not none
    or @following() == :pointer
    or (@attention.activity != :pointing and @attention.anchor is none)
}

// The view has stayed on its course, follows nothing, and wants the pointer in its middle.
internal spec fn Magnifier.is_awaiting_pointer_since(self, before: Magnifier) -> Bool {
  to = before.destination()
  @destination() == to
    and @view() == before.view()
    and @following() == :nothing
    and not @is_reading()
    and @wanted_scroll() is none
    and @wanted_pointer() is some(wanted)
    and 0 <= to.x + to.right() - 2 * wanted.x <= 1
    and 0 <= to.y + to.bottom() - 2 * wanted.y <= 1
}

// ---- A dialog's wait ----

spec fn Magnifier.is_typing_after(self, time: Duration) -> Bool {
  @attention.activity == :typing and @dialogs.pause_left > time
}

spec fn Magnifier.is_busy(self) -> Bool { @is_reading() or @is_typing_after(0s) }

internal spec fn Magnifier.waiting_dialog(self) -> Item? {
  (_, dialog) = try @dialogs.waiting()
  dialog
}

internal spec fn Magnifier.is_holding_back(self, dialog: Item) -> Bool {
  @dialogs.waiting() is some((_, waiting))
    and waiting == dialog
    and @dialogs.holds_back_newest(@attention)
}

internal spec fn Magnifier.has_whole_pause_for(self, dialog: Item) -> Bool {
  @waiting_dialog() == dialog
    and @dialogs.was_newest_held()
    and @dialogs.pause_left == @options().typing_pause
    and not @is_reading()
}

// Any waiting dialog is held back just as it was.
spec fn Magnifier.has_same_wait_as(self, before: Magnifier) -> Bool {
  @dialogs.waiting() == before.dialogs.waiting()
    and @dialogs.was_newest_held() == before.dialogs.was_newest_held()
    and @dialogs.pause_left == before.dialogs.pause_left
    and @attention.activity == before.attention.activity
}

spec fn Magnifier.has_new_dialog_since(self, before: Magnifier) -> Bool {
  @camera.subject is :dialog(id, _)
    and not (before.camera.subject is :dialog(earlier, _) and earlier == id)
}

spec fn Magnifier.has_focus_in_dialog(self) -> Bool {
  @camera.subject is :dialog(_, dialog) and @has_focus_in(dialog.rect)
}

// ---- A dialog's return ----

internal spec fn Magnifier.is_open(self, id: Int) -> Bool { @dialogs.has(id) }
internal spec fn Magnifier.top_dialog(self) -> Top? { @dialogs.top() }
spec fn Magnifier.is_on_dialog(self, top: Top) -> Bool { is_on(@camera.subject, top) }

// The newest dialog has this id and place, and closing it would return to this spot.
internal spec fn Magnifier.returns_to(self, id: Int, area: Rect, spot: Rect) -> Bool {
  @top_dialog() == Top { id, area, spot }
}

spec fn Magnifier.spot(self) -> Rect { @camera.spot() }
internal spec fn Magnifier.work_spot(self) -> Rect { @camera.work_spot() }

// If what's followed is outside the newest dialog, closing that would return to this view.
spec fn Magnifier.has_kept_work(self) -> Bool {
  top = @top_dialog() else return true
  is_outside = match @camera.subject {
    :pointer(point) => not top.area.contains(point.pixel())
    :caret(caret) => not top.area.contains(caret.rect) and not @has_caret_at_end_in(top.area)
    :focus(focus) => not top.area.contains(focus.rect)
    :text(gaze, none) => not top.area.contains(gaze.line.rect)
    :text(_, some(pane)) => pane.dialog != top.id
    :nothing | :dialog(_, _) | :awaited_line(_, _) => false
  }

  if is_outside { top.spot == @work_spot() }
}

// The caret is at the end of a field in this area, or was at the last key.
spec fn Magnifier.has_caret_at_end_in(self, area: Rect) -> Bool {
  (now, at_key) = (@attention.keyboard_place(), @attention.at_last_key)
  (now.is_in(area) and now.has_caret_at_end())
    or (at_key.is_in(area) and at_key.has_caret_at_end() and at_key.caret == now.caret)
}

internal spec fn Magnifier.has_focus_outside(self, id: Int) -> Bool {
  @attention.focus is not none
    and @dialogs.place_of(id) is some(dialog)
    and not @has_focus_in(dialog.rect)
}

// At the keyboard, this only covers someone whose focus is outside it, and was at the last key.
internal spec fn Magnifier.is_away_from_dialog(self, id: Int) -> Bool {
  dialog = @dialogs.place_of(id) else return true
  match @camera.subject {
    :nothing => not dialog.rect.overlaps(@destination())
    :pointer(point) => not dialog.rect.contains(point.pixel())
    :text(gaze, none) => not dialog.rect.contains(gaze.line.rect)
    :text(_, some(pane)) | :awaited_line(_, pane) => pane.dialog != id
    :dialog(other, _) => other != id
    :caret(_) | :focus(_) =>
      @has_focus_outside(id) and not @attention.at_last_key.is_in(dialog.rect)
  }
}

// ---- The way back ----

internal spec fn Magnifier.is_at_rest(self) -> Bool { not @camera.is_in_jump() }

internal spec fn Magnifier.place(self) -> Place {
  Place { view: @destination(), dialog: @at_dialog() }
}

internal spec fn Magnifier.newest_place(self) -> Place? { @camera.newest_place() }
internal spec fn Magnifier.previous_place(self) -> Place? { @camera.previous_place() }

// The view is heading for a place's text, or for where that stood, with the scroll back wanted.
internal spec fn Magnifier.has_gone_back_to(self, place: Place) -> Bool {
  @destination() == place.spot()
    and @wanted_scroll() == if place.is_in_reach() { none } else { place.scroll_back() }
}

// If the view had come to rest at a spot and has left it, that's where `go_back` would go.
spec fn Magnifier.has_way_back_to(self, before: Magnifier) -> Bool {
  spot = before.destination()
  if before.is_at_rest() and @destination() != spot { @previous_spot() == spot }
}

spec fn is_within_quarter(view: Rect, of: Rect) -> Bool {
  (view.x - of.x).abs() <= of.width / 4 and (view.y - of.y).abs() <= of.height / 4
}

// The view has only been pushed by the pointer, or moved a little with the caret.
spec fn Magnifier.has_kept_up_since(self, before: Magnifier) -> Bool {
  is_small = is_within_quarter(@destination(), before.destination())
  @following() == before.following()
    and (@following() == :pointer or (@following() == :caret and is_small))
}

internal spec fn Magnifier.is_drifting(self) -> Bool { @camera.is_drifting() }

// The caret or the focus has changed during a scroll that's a jump, with no new key.
spec fn Magnifier.has_drifted_since(self, before: Magnifier) -> Bool {
  before.is_drifting() and @has_new_keyboard_since(before)
}

// Text is scrolling, a spot has been left since it began, and the focus is followed with no new
// key.
spec fn Magnifier.may_follow_focus_along(self) -> Bool {
  @camera.ignores_slight_moves() and @following() == :focus
}

// That focus has moved the view by no more than a quarter. If it has also let a waiting dialog in,
// that's where going back leads.
internal spec fn Magnifier.has_followed_focus_along_since(self, before: Magnifier) -> Bool {
  from = before.destination()
  before.may_follow_focus_along()
    and @has_new_keyboard_since(before)
    and ((@following() is :focus | :dialog and is_within_quarter(@destination(), from))
      or (@following() == :dialog
        and @previous_spot() is some(spot)
        and is_within_quarter(spot, from)))
}

// ---- Overviews ----

internal spec fn Magnifier.is_zooming(self) -> Bool { @camera.is_zooming() }
internal spec fn Magnifier.zoom_before_overview(self) -> Zoom? { @camera.zoom_before_overview() }
internal spec fn Magnifier.before_overview(self) -> Place? { @camera.before_overview() }

// ---- Scrolls and reading ----

// No dialog is open, nothing is being read or zoomed through, and no scroll is wanted.
internal spec fn Magnifier.is_undisturbed(self) -> Bool {
  @dialogs.is_empty()
    and not @is_zooming()
    and not @is_reading()
    and @attention.sought is none
    and @at_dialog() is none
    and @destination() != @screen()
}

internal spec fn Magnifier.is_scrolling(self) -> Bool { @camera.is_scrolling() }

internal spec fn Magnifier.is_scrolling_from(self, place: Place, time: Duration) -> Bool {
  @camera.is_scrolling_from(place, time)
}

internal spec fn Magnifier.has_scrolled_far(self) -> Bool { @camera.has_scrolled_far() }

internal spec fn Magnifier.after_scroll(
  self,
  place: Place,
  pane: Pane,
  distance: Distance,
) -> Place {
  viewport = Viewport.of(pane, @screen()) else return place
  if distance == Distance(0, 0) { place } else { place.after(viewport, distance) }
}

spec fn Magnifier.is_same_pane(self, pane: Pane, other: Viewport) -> Bool {
  geometry.on_screen(pane.rect, @screen()) == other.area and pane.dialog == other.pane.dialog
}

internal spec fn Magnifier.reader(self) -> Reader? { @reader }
