// The dialogs that are open, oldest first: when each may be shown, and where the person belongs
// when it closes.

import ./attention { Attention, KeyboardPlace }
import ./camera { Camera, Subject }
import ./framing { Item }
import ./geometry { Rect }
import ./glide { Interval, count_down }
import ./options { Options }
import ./pane { Distance, Viewport }
import ./trail { Bookmark }

// A press, reading, or a key after which the view follows a caret or a focus.
data Work {
  subject: Subject,
  place: Bookmark,
  // The id of the dialog that it was done in.
  in_dialog: Int?,
  keyboard: KeyboardPlace = KeyboardPlace {},
}

pub data WayBack { place: Bookmark, keyboard: KeyboardPlace }

data Dialog {
  id: Int,
  item: Item,
  keyboard_before: KeyboardPlace,
  // The spot that the view left for it, or none if it's yet to be shown.
  came_from: Bookmark? = none,
  // It was being kept waiting when the pause last began, at a key, a reach or going back.
  was_held: Bool = false,
  // The last work outside it and every newer dialog, since it was shown.
  work: Work? = none,
  // The keyboard's return looks like work until the dialog closes, and is then undone with this.
  work_at_last_key: Work? = none,
}

fn Dialog.is_shown(self) -> Bool { @came_from is not none }

// During a pause, typing holds back any dialog. Otherwise it's only one that was already waiting.
fn Dialog.is_held_back(self, pause_left: Interval, attention: Attention) -> Bool {
  pause_left > 0s and (attention.activity == :typing or @was_held)
}

// Where the keyboard is expected once it closes.
fn Dialog.old_keyboard(self) -> KeyboardPlace { @work?.keyboard else @keyboard_before }

// Says whether the person is still at a dialog, so that its closing leaves them looking at nothing.
fn Dialog.is_attended(
  self,
  subject: Subject,
  view: Rect,
  attention: Attention,
  waiting: Rect?,
) -> Bool {
  if subject == :nothing { return @item.rect.overlaps(view) }
  @holds(subject, attention) or @has_sent_keyboard_to(subject, attention, waiting)
}

// A caret within its bounds is its own if it has the focus, or had it at the last key. Any other
// belongs to the window behind.
fn Dialog.holds(self, subject: Subject, attention: Attention) -> Bool {
  match subject {
    :nothing => false
    :pointer(point) => @item.rect.contains(point.pixel())
    :caret(caret) => attention.keyboard_place().has_caret_in(@item.rect)
      or (attention.at_last_key.has_caret_in(@item.rect) and attention.at_last_key.caret == caret)
    :focus(focus) => @item.rect.contains(focus.rect)
    :dialog(id, _) => @id == id
    :text(gaze, none) => @item.rect.contains(gaze.line.rect)
    :text(_, some(pane)) | :awaited_line(_, pane) => pane.dialog == @id
  }
}

// The key that closes it may already have sent the caret or the focus back to its old place, or the
// caret on to a dialog that's waiting.
fn Dialog.has_sent_keyboard_to(
  self,
  subject: Subject,
  attention: Attention,
  waiting: Rect?,
) -> Bool {
  if not attention.at_last_key.is_in(@item.rect) { return false }
  home = @work_at_last_key?.keyboard else @keyboard_before
  match subject {
    :caret(caret) => home.caret == caret or (waiting is some(next) and next.contains(caret.rect))
    :focus(focus) => home.focus == focus
    else => false
  }
}

pub type Dialogs {
  open: List<Dialog> = [],
  // The latest work, for as long as the reports that it causes may still be coming.
  ongoing: Work? = none,
  // How much is left of the *pause*, for which a dialog that's yet to be shown may be held back.
  pub readonly pause_left: Interval = 0s,
}
  claim every later, dialog in @open {
    every earlier in 0..later { @open[earlier].id != dialog.id }
  }

pub fn Dialogs.new() -> Dialogs { Dialogs {} }

// Adds a dialog, or updates the place of one that's already open.
pub fn Dialogs.add(edit self, id: Int, item: Item, keyboard_before: KeyboardPlace) {
  known = @open.find_where(dialog => dialog.id == id)
  if known is some(at) and @open[at].item == item { return }

  // Its own caret or focus may have been reported first, and isn't work elsewhere.
  if @ongoing?.subject is some(:caret(own) | :focus(own)) and item.rect.contains(own.rect) {
    @ongoing = none
  }

  if known is some(at) {
    @open[at].item = item
  } else {
    @end_work(keyboard_before)
    @open.push(Dialog { id, item, keyboard_before })
  }
}

pub spec fn Dialogs.is_empty(self) -> Bool { @open.is_empty() }

pub spec fn Dialogs.has(self, id: Int) -> Bool {
  any dialog in @open { dialog.id == id }
}

pub spec fn Dialogs.place_of(self, id: Int) -> Item? {
  @open.first_where(dialog => dialog.id == id)?.item
}

pub spec fn Dialogs.waits_only_at(self, id: Int, place: Item?) -> Bool {
  every dialog in @open {
    if dialog.id == id and not dialog.is_shown() { place == dialog.item }
  }
}

pub spec fn Dialogs.is_newest_shown(self, id: Int, item: Item) -> Bool {
  any at, dialog in @open {
    dialog.id == id
      and dialog.item == item
      and dialog.is_shown()
      and every later in at + 1..@open.size { not @open[later].is_shown() }
  }
}

// The newest dialog, if it has been shown, and the spot that closing it would return to.
pub spec data Top { id: Int, area: Rect, spot: Rect }

pub spec fn is_on(subject: Subject, top: Top) -> Bool {
  match subject {
    :dialog(id, _) => id == top.id
    :pointer(point) => top.area.contains(point.pixel())
    else => false
  }
}

pub spec fn Dialogs.top(self) -> Top? {
  newest = try @open.last()
  came_from = try newest.came_from
  work = if @ongoing is some(latest) and latest.in_dialog != newest.id {
    @ongoing
  } else {
    newest.work
  }

  Top { id: newest.id, area: newest.item.rect, spot: (work?.place.spot else came_from.spot).spot() }
}

// They have the same ids and places, and the same ones have been shown.
spec fn are_same_dialogs(these: [Dialog], those: [Dialog]) -> Bool {
  these.size == those.size and every at, dialog in these {
    dialog.id == those[at].id
      and dialog.item == those[at].item
      and dialog.is_shown() == those[at].is_shown()
  }
}

// Returns the id of the dialog that the person is at, if any. A keyboard that has been sent back to
// its old place doesn't count here, since the view is then on the text behind.
pub fn Dialogs.at(self, camera: Camera, attention: Attention) -> Int? {
  match camera.subject {
    :text(_, some(pane)) | :awaited_line(_, pane) => pane.dialog
    // Reaching for the mouse lets go of what was followed, but takes them nowhere.
    :nothing if attention.activity == :pointing =>
      @open.last_where(dialog => dialog.id == attention.reached_from)?.id
    :nothing => @open.last_where(
      dialog => dialog.is_shown()
        and dialog.item.rect.overlaps(camera.destination())
        and not attention.has_keys_outside(dialog.item.rect)
    )?.id
    else =>
      @open.last_where(dialog => dialog.is_shown() and dialog.holds(camera.subject, attention))?.id
  }
}

// Returns the newest dialog, if it's yet to be shown. Any under it wait until it has closed.
pub fn Dialogs.waiting(self) -> (Int, Item)? {
  newest = try @open.last()
  if newest.is_shown() { none } else { (newest.id, newest.item) }
}

pub spec fn Dialogs.was_newest_held(self) -> Bool {
  @open.last() is some(newest) and newest.was_held
}

// Says whether the waiting dialog may take the view now. It doesn't interrupt reading or a pause,
// unless the keys are going to it.
pub fn Dialogs.may_show(self, waiting: Item, attention: Attention) -> Bool {
  is_busy = attention.activity == :reading or @holds_back_newest(attention)
  not is_busy or (attention.focus is some(focus) and waiting.rect.contains(focus.rect))
}

pub fn Dialogs.holds_back_newest(self, attention: Attention) -> Bool {
  @open.last() is some(newest) and newest.is_held_back(@pause_left, attention)
}

// What starts the pause again.
pub type Delay =
  // This only keeps waiting those dialogs that the last pause was still holding back.
  | key
  // Going back, or reaching for the mouse. This keeps any that are waiting, whatever for.
  | turning_away

// Starts a whole pause. For a key, call this before the attention has taken it.
pub fn Dialogs.start_pause(edit self, cause: Delay, attention: Attention, options: Options) {
  claim are_same_dialogs(@open, old @open) and @waiting() == (old self).waiting()
  claim @top() == (old self).top() and @pause_left == options.typing_pause
  claim @was_newest_held()
    == (@waiting() is not none
      and (cause == :turning_away or (old self).holds_back_newest(attention)))

  (newest_shown, pause_left) = (@newest_shown(), @pause_left)
  for at, edit dialog in @open {
    dialog.was_held =
      at > newest_shown and (cause == :turning_away or dialog.is_held_back(pause_left, attention))
  }

  @pause_left = options.typing_pause
}

// A press, a move with `bring_pointer` off, reading and being shown a dialog all end it.
pub fn Dialogs.end_pause(edit self) { @pause_left = 0s }

pub fn Dialogs.advance(edit self, elapsed: Interval) {
  @pause_left = count_down(@pause_left, elapsed)
}

// Returns its position, or -1. Any dialog under it is waiting for that to close, and not for a
// pause.
fn Dialogs.newest_shown(self) -> Int { @open.find_last_where(dialog => dialog.is_shown()) else -1 }

pub fn Dialogs.stop_waiting_for(edit self, id: Int) {
  at = @open.find_where(dialog => dialog.id == id) else return
  if not @open[at].is_shown() { _ = @remove(at) }
}

pub fn Dialogs.mark_shown(edit self, take came_from: Bookmark, keyboard: KeyboardPlace) {
  claim if (old self).waiting() is some((id, item)) {
    @top() == Top { id, area: item.rect, spot: came_from.spot.spot() }
  }

  @end_work(keyboard)
  @end_pause()
  edit newest = @open.last() else return
  newest.came_from = came_from
  newest.work = none
  newest.work_at_last_key = none
}

// Notes that the person is working at what's followed. A caret or a focus that comes in a burst of
// reports may only be on its way to a dialog, so it doesn't count until `keep_work`.
internal fn Dialogs.note_work(edit self, camera: Camera, attention: Attention) {
  claim are_same_dialogs(@open, old @open) and @waiting() == (old self).waiting()
  claim @was_newest_held() == (old self).was_newest_held()
  claim if (old self).top() is some(top) {
    is_inside = (old @open)[@open.size - 1].holds(camera.subject, attention)
    if camera.subject is :awaited_line(_, _) {
      @top() == top
    } else if not is_inside {
      @top() == Top { ..top, spot: camera.work_spot() }
    } else if camera.subject is :pointer(_) {
      @top() == top
    }
  } else {
    @top() is none
  }

  // While reading waits, the view may still be wherever it was before.
  if @open.is_empty() or camera.subject is :awaited_line(_, _) { return }
  subject = camera.subject
  is_passing = attention.is_in_burst() and subject is :caret(_) | :focus(_)
  if not is_passing { @end_work(attention.keyboard_place()) }
  in_dialog = @open.last_where(dialog => dialog.holds(subject, attention))?.id
  @ongoing = Work { subject, place: camera.bookmark_work(@at(camera, attention)), in_dialog }
  if not is_passing { @keep_work(attention.keyboard_place()) }
}

// Makes the ongoing work the way back from each dialog that it's outside. A caret or a focus that
// has stayed in such a dialog isn't the one that will come back from it.
pub fn Dialogs.keep_work(edit self, keyboard: KeyboardPlace) {
  claim are_same_dialogs(@open, old @open) and @waiting() == (old self).waiting()
  claim @was_newest_held() == (old self).was_newest_held()
  claim @top() == (old self).top() and @ongoing == old @ongoing
  claim if @ongoing is some(latest)
      and @open.last() is some(newest)
      and latest.in_dialog != newest.id {
    newest.work?.place == latest.place
  }

  work = @ongoing else return
  var outside = keyboard
  for edit dialog in reverse @open {
    if dialog.id == work.in_dialog { break }
    outside = outside.outside(dialog.item.rect)
    dialog.work = Work { ..work, keyboard: outside.or_else(dialog.old_keyboard()) }
  }
}

fn Dialogs.end_work(edit self, keyboard: KeyboardPlace) {
  claim are_same_dialogs(@open, old @open) and @top() == (old self).top() and @ongoing is none
  claim @was_newest_held() == (old self).was_newest_held()

  @keep_work(keyboard)
  @ongoing = none
}

// Moves the places that the dialogs return to, and the ways back from there.
pub fn Dialogs.scroll(edit self, viewport: Viewport, distance: Distance) {
  claim are_same_dialogs(@open, old @open) and @waiting() == (old self).waiting()
  claim @was_newest_held() == (old self).was_newest_held()

  if edit @ongoing is some(work) { work.place.scroll(viewport, distance) }
  for edit dialog in @open {
    if edit dialog.came_from is some(bookmark) { bookmark.scroll(viewport, distance) }
    if edit dialog.work is some(work) { work.place.scroll(viewport, distance) }
    if edit dialog.work_at_last_key is some(work) { work.place.scroll(viewport, distance) }
  }
}

pub fn Dialogs.key_pressed(edit self, keyboard: KeyboardPlace) {
  claim are_same_dialogs(@open, old @open) and @waiting() == (old self).waiting()
  claim @was_newest_held() == (old self).was_newest_held()
  claim @top() == (old self).top()

  @end_work(keyboard)
  for edit dialog in @open { dialog.work_at_last_key = dialog.work }
}

// Removes a dialog, and returns the way back from it if the person is to be taken there. Where
// several overlap, they're at the newest, which is on top.
pub fn Dialogs.close(
  edit self,
  id: Int,
  subject: Subject,
  view: Rect,
  attention: Attention,
) -> WayBack? {
  claim if (old self).top() is some(top) and top.id == id and is_on(subject, top) {
    result is some(way_back) and way_back.place.spot.spot() == top.spot
  }

  claim if subject is :dialog(followed, item) and (old self).is_newest_shown(followed, item) {
    if followed == id { result is not none } else { @is_newest_shown(followed, item) }
  }

  at = try @open.find_where(dialog => dialog.id == id)
  waiting = @waiting().map(((_, item)) => item.rect)
  attended = @open.find_last_where(
    each => each.is_shown() and each.is_attended(subject, view, attention, waiting)
  )

  if attended != at {
    @keep_work(attention.keyboard_place())
    _ = @remove(at)
    return none
  }

  @end_work(attention.keyboard_place())
  if @open[at].has_sent_keyboard_to(subject, attention, waiting) {
    for edit dialog in @open { dialog.work = dialog.work_at_last_key }
  }

  @remove(at)
}

// Removes a dialog, and returns the way back from it, unless that has passed to another and the
// person hasn't worked elsewhere. Work that was done in it is no longer a place to return to.
fn Dialogs.remove(edit self, at: Size) -> WayBack? {
  require at < @open.size

  claim are_same_dialogs(@open, (old @open)[..at] + (old @open)[at + 1..])
  claim if at == (old @open).size - 1 and (old @open)[at].came_from is some(came_from) {
    result is some(way_back)
      and way_back.place.spot == ((old @open)[at].work?.place.spot else came_from.spot)
  }

  closed = @open.remove(at)
  if @ongoing?.in_dialog == closed.id { @ongoing = none }
  for edit later in @open[at..] {
    if later.work?.in_dialog == closed.id { later.work = closed.work }
    if later.work_at_last_key?.in_dialog == closed.id {
      later.work_at_last_key = closed.work_at_last_key
    }
  }

  came_from = try closed.came_from
  has_heir = pass_on(closed, edit @open[at..])
  if has_heir and closed.work is none { return none }
  WayBack { place: closed.work?.place else came_from, keyboard: closed.old_keyboard() }
}

// If a closed dialog led to another that's still open, as a step of a wizard does, that one
// inherits its way back, and this returns true. One that's yet to be shown only inherits the
// keyboard's place, since it will be shown from wherever the view returns to. So does one that was
// shown in an overview, since it returns to the place before that.
fn pass_on(closed: Dialog, edit newer: [Dialog]) -> Bool {
  require closed.is_shown()

  claim are_same_dialogs(newer, old newer) and if newer.is_empty() { not result }

  for edit later in newer {
    if later.came_from is some(bookmark) and bookmark.spot.view.overlaps(closed.item.rect) {
      later.came_from = closed.came_from
      later.keyboard_before = closed.keyboard_before
      later.work = later.work else closed.work
      later.work_at_last_key = later.work_at_last_key else closed.work_at_last_key
      return true
    }

    if later.came_from is some(bookmark) and not bookmark.seen.overlaps(closed.item.rect) { break }
    if later.keyboard_before.is_in(closed.item.rect) {
      later.keyboard_before = closed.old_keyboard()
    }
  }

  false
}
