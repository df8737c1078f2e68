# Notes

## Open questions about the spec
- **Should a long stay at a zoom end the zooming out?** Here only a move does, since the spec gives no
  time. Someone who goes from 800 to 400, only looks, and later takes an overview, began at 800. If the
  view had shifted at 400 to fit a large item, going back there leads to the middle of the view at 800,
  and not to the shifted one.
- **Is a dialog's own pop-up list outside it?** Here it is, if it sticks out, since the caller reports
  only the dialog's bounds. So after a click in such a list, closing the dialog returns to the list's
  place, and the spot before the dialog has to be reached by going back.

## Rules that must always hold
1. The view never leaves the screen, even in the middle of a glide.
2. When the view is following my caret and has stopped moving, I can see the caret, with room ahead.
3. A trembling pointer never pulls the view away from my typing.
4. A focused item that's too large to fit is shown from the edge where I start reading it.
5. A caret or a focus that moves by itself never takes the view while I'm pointing or reading.
6. After a jump, I can get back to exactly where I was.
7. Reading shows me all of each line, in order, and skips nothing. A line that's thicker than the view
   is read once, along its first edge: its top, or the side where its columns begin.
8. Closing a dialog never loses the place where I last worked.
9. After an overview, I can get back to exactly where I was.

## Other rules
- A rectangle that's partly off the screen stands for the part that's on it. One with a negative size,
  or with neither width nor height, counts as off the screen.
- A caret that's off the screen isn't followed. Of one that's larger than the view, the beginning is
  shown.
- Several spots are kept, so that two unwanted jumps in a row don't lose the person's place.
- A jump is a change in what's followed, a move to another focus, dialog or text, a press out of
  sight, a caret's move of more than a quarter of the view, or zooming in from an overview to another
  place. Pushing with the pointer and going on to the next line aren't.
- Jumps that follow within one glide (at least 100 ms) count as one, since the places between were
  never seen. A change of subject prolongs a jump, even if it moves nothing.
- A followed pointer's far move with no press is a push, so the view cuts there and leaves no spot.
- A pointer that takes the view from out of sight is put in the middle. After that, it pushes the
  view at the margins with no glide.
- When the view returns to the caret, it prefers a remembered spot that shows it.
- A typing key doesn't go to a caret that's outside the focused item, unless the caret moves. One
  that starts exactly on the item's right edge, or its bottom edge if the caret's text is vertical, is
  inside for a typing key, and belongs to any dialog that the item is in. A focus that moves still wins
  over it.
- If what's followed is hidden or lost, the view stays where it is.
- After going back, starting or stopping reading, or a dialog, the pointer is held as after a key.
- If a held pointer goes past the jitter, as under a palm, jitter is then measured from where it is
  when the hold ends.
- After a tap away from the pointer, jitter is measured from the pointer's next report.
- A dialog waits for a pause in typing or reading, unless it has the focus, since keys would then go
  somewhere that the person can't see.
- A command key only prolongs the wait of a dialog that's already waiting for typing. One that opens
  after the key, or was waiting for reading or for a newer dialog to close, is shown at once.
- Only the newest dialog is shown. If one leads to another and closes first, closing the second
  returns to the spot before both, or to the last work beside either.
- A waiting dialog that leaves the screen is forgotten, and is new if it comes back. One that was
  shown keeps its last place on the screen, so closing it from there still returns.
- Where dialogs overlap, the person is at the newest, so closing one under it doesn't move the view.
- A caret or a focus that's back in its old place only counts as still at a dialog if the last key
  went to that dialog.
- The return from a dialog counts as going back, and isn't a jump. It leaves the way back as it was
  at the place that it returns to.
- Working elsewhere is a press, reading, or a key after which the view follows a caret or a focus,
  outside the dialog and every newer one. Moving the pointer and going back aren't work.
- A caret behind a dialog is outside it, if the focus is. Work in an older dialog no longer counts
  once that one has closed.
- If a key in a dialog sends the caret or the focus back to its old place, that's work, unless the
  dialog closes before the person does anything else.
- After work elsewhere, the old places of the caret and the focus are where they were for that work.
  One that had stayed in the dialog keeps the old place that it had before.
- When a dialog closes, a caret or a focus that comes straight back to its old place isn't followed.
  If either goes somewhere else first, both are followed as usual.
- A caret or a focus that moves inside a dialog's bounds less than 100 ms before it opens is taken to
  be the dialog's own, so its old place is where it was before that burst of reports.
- Reading starts at the line nearest to what's followed, keeps each line in the middle of the view,
  and takes time in proportion to a line's length, even if all of it is in view.
- A late frame slows reading down, and doesn't skip text.
- Zooming out begins anew once the view moves at a zoom on the way, or something is followed there to
  a view that isn't centered on the first.
- Zooming in from an overview goes on, through any pushes of the pointer or reading, until the zoom is
  back to what it was. Only its last step decides whether it landed somewhere else. The same place is
  the one before the overview, by its middle, or the last view on the way out.
- A change of subject during an overview is a jump from the place before it, wherever zooming in lands.
- A dialog that closes during an overview returns as usual, so zooming in lands where it returned to.
- A magnifier that begins with an overview has no place before it. Zooming in leaves no spot, and a
  dialog that opened in it leaves the view where it is when it closes.
- A spot that was remembered at another zoom is returned to by its middle.
- A glide that's under way keeps its length when `glide_time` changes.
