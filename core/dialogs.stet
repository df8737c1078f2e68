// The dialogs that are open, oldest first.

import ./framing { Item }

pub data Dialog { id: Int, item: Item, has_been_shown: Bool = false }

pub type Dialogs { open: List<Dialog> = [] }

pub fn Dialogs.new() -> Dialogs { Dialogs {} }

// Adds a dialog, or updates the place of one that's already open.
pub fn Dialogs.add(edit self, id: Int, item: Item) {
  if edit @open.first_where(dialog => dialog.id == id) is some(known) {
    known.item = item
  } else {
    @open.push(Dialog { id, item })
  }
}

// Returns the newest dialog, if it's yet to be shown. Any under it wait until it has closed.
pub fn Dialogs.waiting(self) -> Item? {
  newest = try @open.last()
  if newest.has_been_shown { none } else { newest.item }
}

pub fn Dialogs.mark_shown(edit self) {
  if edit @open.last() is some(newest) { newest.has_been_shown = true }
}

pub fn Dialogs.remove(edit self, id: Int) { @open.retain(dialog => dialog.id != id) }
