# Notes

## Rules that must always hold
The only exceptions are the known limits in README.md, which also explains the words that are used here.

1. The view never leaves the screen, even in the middle of a glide.
2. When the view is following my caret and has stopped moving, I can see the caret, with room ahead.
3. A trembling pointer never pulls the view away from my typing.
4. A focused item that's too large to fit is shown from the edge where I start reading it.
5. A caret or a focus that moves by itself never takes the view while I'm pointing or reading.
6. After a jump or an overview, I can get back to exactly where I was, even while text is scrolling.
   Once any wanted scroll is done, I see exactly the text that I left.
7. Reading shows me all of each line, in order, and skips nothing, however the text scrolls. A line
   that's thicker than the view or its pane is read once, along its first edge: its top, or the side
   where its columns begin.
8. Closing a dialog never loses the place where I last worked.
9. With `bring_pointer` on, reaching for the mouse never takes me away from what I'm looking at.
10. The pointer is only ever wanted inside the view's destination, and never with `bring_pointer` off.

## Other rules

### Reports
- A rectangle that's partly off the screen stands for the part that's on it. One with a negative size,
  or with neither width nor height, counts as off the screen, and is left out even as a line in a pane.
- A glide that's under way keeps its length when `glide_time` changes.

### The caret and the focus
- A caret that's off the screen isn't followed.
- If what's followed is hidden or lost, the view stays where it is, and that isn't work. But if a caret was
  preferred to a focus that moved less than 500 ms ago, with no key since, hiding it shows that focus.
- A typing key doesn't go to a caret that's outside the focused item, unless the caret moves. One on the
  item's far edge counts as inside for a typing key, but not for a focus that moves, and belongs to any
  dialog that the item is in.
- When the view returns to the caret, it prefers a remembered spot that shows it, wherever scrolls have
  moved that spot.
- A change of what's followed prolongs a jump, even if it moves nothing.

### The pointer
- A pointer that takes the view from out of sight is put in the middle. Once it's followed, it pushes
  the view at the margins with no glide.
- After going back, starting or stopping reading, or a dialog, the pointer is held as after a key.
- If a held pointer goes past the jitter, as under a palm, jitter is then measured from where it is
  when the hold ends. After a tap away from the pointer, it's measured from the pointer's next report.
- Jitter and a palm don't make the pointer wanted. But while it's wanted, every report is a move, however
  small, and so is its next one outside the destination if a zoom leaves it wanted nowhere.
- A pointer on another monitor is outside the destination, even in an overview.
- With `bring_pointer` on, a move inside the destination only pushes that at its margins, even while a
  jump is under way. With the option off, the view starts again from where the jump began.
- A dialog that's shown or closed without changing the destination leaves the pointer wanted. So does a
  call to go back or to read that returns false.

### A dialog's wait
- Only the newest dialog is shown. One that leaves the screen while it waits is forgotten, and is new if
  it comes back.
- A command key only prolongs the wait of a dialog that's already waiting for a pause. One that opens
  after the key, or was waiting for reading or for a newer dialog to close, is shown at once.
- Going back and reaching for the mouse start the pause even for a dialog that the next frame would have
  shown. Starting to read, or being shown a newer dialog, ends that pause. The return from an older dialog
  neither ends it nor starts it again.

### A dialog's return
- The return counts as going back, and leaves the way back as it was at the place that it returns to.
- If one dialog leads to another and closes first, closing the second returns to the spot before both, or
  to the last work beside either.
- Where dialogs overlap, the person is at the newest, so closing one under it doesn't move the view.
- Work is elsewhere if it's outside the dialog and every newer one. A caret behind a dialog is outside it,
  if the focus is. Work in an older dialog no longer counts once that one has closed.
- When a dialog closes, a caret or a focus that comes straight back to its *old place* isn't followed.
  If either goes somewhere else first, both are followed. Old places don't move with a scroll.
- The old places are where the two were before the dialog, or for the last work elsewhere. One that had
  stayed in the dialog during that work keeps the old place that it had before.
- A caret or a focus that moves inside a dialog's bounds less than 100 ms before it opens is taken to
  be the dialog's own, so its old place is where it was before that burst of reports.
- One that's back in its old place only counts as still at a dialog if the last key went to that dialog.
  That key is then work, unless the dialog closes before the person does anything else.

### Reading
- Reading starts at the line nearest to what's followed, keeps each line in the middle of the view,
  and takes time in proportion to a line's length, even if all of it is in view.
- While reading waits for a scroll, it's still the text that's followed, but waiting isn't work.
- Starting, skipping or resuming into a wait is a jump, unless reading was already waiting on that line.
- Paused reading doesn't keep up with a scroll, so a zoom or a new start goes by what's in view.

### Zooming
- Zooming out begins anew once the view moves at a zoom on the way, or something is followed there to
  a view that isn't centered on the first, or its text has scrolled by more than a quarter of the view.
  A long stay at a zoom doesn't end it.
- Zooming in from an overview goes on through any pushes of the pointer or reading, until the zoom is back
  to what it was. Only its last step in decides whether it landed somewhere else. The same place is the
  one before the overview, by its middle, or the last view on the way out.
- Going all the way out again after the view has moved is a second overview, and a jump by scrolls ends
  the zooming in. Either way the place before the overview stays on the way back, behind the newer one.
- A change of what's followed during an overview is a jump from the place before it, wherever zooming in
  lands, and so are scrolls. Going back only works there if the newest spot is out of reach.
- If a dialog closes during an overview, zooming in lands where it returned to.
- Work during an overview counts as done at the zoom from which zooming out began, with the way back
  from there.
- A magnifier that begins with an overview has no place before it. Zooming in leaves no spot, and a
  dialog that opened in it leaves the view where it is when it closes.

### Which dialog a place belongs to
- With nothing followed, the person is at the newest dialog that's partly in view. If they last pressed
  a key, that leaves out any dialog that the focus isn't wholly inside, unless there's no focus. A
  closing goes by the view alone.
- Until a wanted pointer arrives, they're still at the dialog that they were at, or at none.
- Someone who reads in a pane is at that pane's dialog, or at none, wherever the line is.
- If the view leaves the same spot twice in a row, the later visit says which dialog it was at.

### Scrolls
- Two panes in the same dialog, or in none, are the same if their parts on the screen are. A wanted
  scroll names its pane as the caller first gave it.
- A scroll of no distance, or of a pane that's off the screen, is ignored. Reading doesn't start in such
  a pane.
- Each pane's scrolls add up separately, and those in opposite directions cancel. They add up exactly as
  far as 2^61 pixels, and a line ends at the last position that 32 bits can give.
- A wanted scroll that's too long for 32 bits is wanted a part at a time. A scroll that goes too far, or
  the wrong way, changes what remains of it.
- The scroll that going back wants is ended by a key, a click, a real move of the pointer, reading, going
  back or the return from a dialog, and not by a change of zoom or options.
- A long scroll's one spot is the text from before it, and goes behind any spots that the person has left
  since then, even before it had gone far.
- A key or a press doesn't divide a long scroll. But if one report then scrolls by more than a quarter of
  the view, and none has for one glide, that begins a new scroll, as Page Down does in a creeping page.
- If a caret or a focus moves as part of a scroll's jump, and a press, a key or a dialog takes the view on
  within one glide, that's a jump from the view before the move.
- While text scrolls, a followed focus that moves the view by up to a quarter, with no new key, leaves at
  most one spot and prolongs no jump.
