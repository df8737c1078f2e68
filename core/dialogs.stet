// The dialogs that are open, oldest first, and where the person was before each.

import ./attention { Attention, KeyboardPlace }
import ./camera { Subject }
import ./framing { Item }
import ./geometry { Rect }
import ./trail { Bookmark }

pub data Dialog {
  id: Int,
  item: Item,
  keyboard_before: KeyboardPlace,
  // The spot that the view left for it, or none if it's yet to be shown.
  came_from: Bookmark? = none,
}

fn Dialog.is_shown(self) -> Bool { @came_from is not none }

// Says whether the person is still at a dialog, so that its closing leaves them looking at nothing.
fn Dialog.is_attended(
  self,
  subject: Subject,
  view: Rect,
  attention: Attention,
  waiting: Rect?,
) -> Bool {
  // The key that closes it may already have sent the caret or the focus back to its old place, or
  // the caret on to a dialog that's waiting.
  had_last_key = attention.at_last_key.is_in(@item.rect)

  // A caret within its bounds is its own if it has the focus, or had it at that key. Any other
  // belongs to the window behind.
  owns_caret = attention.keyboard_place().is_in(@item.rect)
    or (had_last_key and attention.caret == attention.at_last_key.caret)

  match subject {
    :nothing => @item.rect.overlaps(view)
    :pointer(point) => @item.rect.contains(point.pixel())
    :caret(caret) => (owns_caret and @item.rect.contains(caret.rect))
      or (had_last_key and @keyboard_before.caret == caret)
      or (had_last_key and waiting is some(next) and next.contains(caret.rect))
    :focus(focus) =>
      @item.rect.contains(focus.rect) or (had_last_key and @keyboard_before.focus == focus)
    :dialog(id, _) => @id == id
    :text(gaze) => @item.rect.contains(gaze.line.rect)
  }
}

pub type Dialogs { open: List<Dialog> = [] }
  claim every later, dialog in @open {
    every earlier in 0..later { @open[earlier].id != dialog.id }
  }

pub fn Dialogs.new() -> Dialogs { Dialogs {} }

// Adds a dialog, or updates the place of one that's already open.
pub fn Dialogs.add(edit self, id: Int, item: Item, keyboard_before: KeyboardPlace) {
  if edit @open.first_where(dialog => dialog.id == id) is some(known) {
    known.item = item
  } else {
    @open.push(Dialog { id, item, keyboard_before })
  }
}

pub spec fn Dialogs.has(self, id: Int) -> Bool {
  any dialog in @open { dialog.id == id }
}

pub spec fn Dialogs.place_of(self, id: Int) -> Item? {
  @open.first_where(dialog => dialog.id == id)?.item
}

pub spec fn Dialogs.waits_only_at(self, id: Int, place: Item?) -> Bool {
  every dialog in @open {
    if dialog.id == id and not dialog.is_shown() { place == dialog.item }
  }
}

pub spec fn Dialogs.is_newest_shown(self, id: Int, item: Item) -> Bool {
  any at, dialog in @open {
    dialog.id == id
      and dialog.item == item
      and dialog.is_shown()
      and every later in at + 1..@open.size { not @open[later].is_shown() }
  }
}

// Returns the id of the dialog that the person is at. Where several overlap, the newest is on top.
pub fn Dialogs.attended(self, subject: Subject, view: Rect, attention: Attention) -> Int? {
  waiting = @waiting().map(((_, item)) => item.rect)
  @open.last_where(
    each => each.is_shown() and each.is_attended(subject, view, attention, waiting)
  )?.id
}

// Returns the newest dialog, if it's yet to be shown. Any under it wait until it has closed.
pub fn Dialogs.waiting(self) -> (Int, Item)? {
  newest = try @open.last()
  if newest.is_shown() { none } else { (newest.id, newest.item) }
}

pub fn Dialogs.stop_waiting_for(edit self, id: Int) {
  at = @open.find_where(dialog => dialog.id == id) else return
  if not @open[at].is_shown() { @open.remove(at) }
}

pub fn Dialogs.mark_shown(edit self, take came_from: Bookmark) {
  if edit @open.last() is some(newest) { newest.came_from = came_from }
}

// Removes a dialog, and returns it if it may be time to go back from it. If it led to another
// that's still open, as a step of a wizard does, that one inherits its way back. One that's yet to
// be shown only inherits the keyboard's place, since it will be shown from wherever the view
// returns to.
pub fn Dialogs.remove(edit self, id: Int) -> Dialog? {
  at = try @open.find_where(dialog => dialog.id == id)
  closed = @open.remove(at)
  came_from = try closed.came_from
  for edit later in @open[at..] {
    if later.came_from is some(bookmark) {
      if not bookmark.spot.overlaps(closed.item.rect) { break }
      later.came_from = came_from
      later.keyboard_before = closed.keyboard_before
      return none
    }

    if later.keyboard_before.is_in(closed.item.rect) {
      later.keyboard_before = closed.keyboard_before
    }
  }

  closed
}
