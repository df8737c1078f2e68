# Notes

## Rules that must always hold
The only exceptions are the known limits in README.md, which the owner has accepted.

1. The view never leaves the screen, even in the middle of a glide.
2. When the view is following my caret and has stopped moving, I can see the caret, with room ahead.
3. A trembling pointer never pulls the view away from my typing.
4. A focused item that's too large to fit is shown from the edge where I start reading it.
5. A caret or a focus that moves by itself never takes the view while I'm pointing or reading.
6. After a jump, I can get back to exactly where I was, even while text is scrolling.
7. Reading shows me all of each line, in order, and skips nothing, however the text scrolls. A line
   that's thicker than the view or its pane is read once, along its first edge: its top, or the side
   where its columns begin.
8. Closing a dialog never loses the place where I last worked.
9. After an overview, I can get back to exactly where I was, even while text is scrolling.
10. Once any wanted scroll is done, going back shows me exactly the text that I left.
11. With `bring_pointer` on, reaching for the mouse never takes me away from what I'm looking at.
12. The pointer is only ever wanted inside the view's destination, and never with `bring_pointer` off.

## Other rules
- A rectangle that's partly off the screen stands for the part that's on it. One with a negative size,
  or with neither width nor height, counts as off the screen.
- A caret that's off the screen isn't followed. Of one that's larger than the view, the beginning is
  shown.
- Several spots are kept, so that two unwanted jumps in a row don't lose the person's place.
- A jump is a change in what's followed, a move to another focus, dialog or text, a press out of
  sight, a caret's move or a run of scrolls of more than a quarter of the view, zooming in from an
  overview to another place, or a dialog's return to a place out of reach. Pushing with the pointer and
  going on to the next line aren't.
- Jumps that follow within one glide (at least 100 ms) count as one, since the places between were
  never seen. A change of subject prolongs a jump, even if it moves nothing. A scroll doesn't.
- A followed pointer's far move with no press is a push, so the view cuts there and leaves no spot.
- A pointer that takes the view from out of sight is put in the middle. Once it's followed, it pushes
  the view at the margins with no glide.
- When the view returns to the caret, it prefers a remembered spot that shows it, wherever scrolls have
  moved that spot.
- A typing key doesn't go to a caret that's outside the focused item, unless the caret moves. One
  that starts exactly on the item's right edge, or its bottom edge if the caret's text is vertical, is
  inside for a typing key, and belongs to any dialog that the item is in. A focus that moves still wins
  over it.
- If what's followed is hidden or lost, the view stays where it is, and that isn't work. But if a caret was
  preferred to a focus that moved less than 500 ms ago, with no key since, hiding it shows that focus.
- After going back, starting or stopping reading, or a dialog, the pointer is held as after a key.
- If a held pointer goes past the jitter, as under a palm, jitter is then measured from where it is
  when the hold ends.
- After a tap away from the pointer, jitter is measured from the pointer's next report.
- A dialog waits for a pause in typing or reading, unless it has the focus, since keys would then go
  somewhere that the person can't see.
- A command key only prolongs the wait of a dialog that's already waiting for a pause. One that opens
  after the key, or was waiting for reading or for a newer dialog to close, is shown at once.
- Going back and reaching for the mouse start the pause for any dialog that's waiting then, even one that
  the next frame would have shown. Starting to read, or being shown a newer dialog, ends that pause. The
  return from an older dialog neither ends it nor starts it again.
- Only the newest dialog is shown. If one leads to another and closes first, closing the second
  returns to the spot before both, or to the last work beside either.
- A waiting dialog that leaves the screen is forgotten, and is new if it comes back. One that was
  shown keeps its last place on the screen, so closing it from there still returns.
- Where dialogs overlap, the person is at the newest, so closing one under it doesn't move the view.
- A caret or a focus that's back in its old place only counts as still at a dialog if the last key
  went to that dialog.
- The return from a dialog counts as going back, and isn't a jump unless its place is out of reach. It
  leaves the way back as it was at the place that it returns to.
- A pop-up list that sticks out of its dialog is outside it, so a click there is work elsewhere, unless
  the list is reported as a dialog of its own.
- Working elsewhere is a press, reading, or a key after which the view follows a caret or a focus,
  outside the dialog and every newer one. Moving the pointer and going back aren't work.
- A caret behind a dialog is outside it, if the focus is. Work in an older dialog no longer counts
  once that one has closed.
- If a key in a dialog sends the caret or the focus back to its old place, that's work, unless the
  dialog closes before the person does anything else.
- After work elsewhere, the old places of the caret and the focus are where they were for that work.
  One that had stayed in the dialog keeps the old place that it had before.
- When a dialog closes, a caret or a focus that comes straight back to its old place isn't followed.
  If either goes somewhere else first, both are followed as usual.
- A caret or a focus that moves inside a dialog's bounds less than 100 ms before it opens is taken to
  be the dialog's own, so its old place is where it was before that burst of reports.
- Reading starts at the line nearest to what's followed, keeps each line in the middle of the view,
  and takes time in proportion to a line's length, even if all of it is in view.
- A late frame slows reading down, and doesn't skip text.
- Zooming out begins anew once the view moves at a zoom on the way, or something is followed there to
  a view that isn't centered on the first, or its text has scrolled by more than a quarter of the view.
  A long stay at a zoom doesn't end it.
- Zooming in from an overview goes on, through any pushes of the pointer, reading or steps back out,
  until the zoom is back to what it was. Only its last step in decides whether it landed somewhere else.
  The same place is the one before the overview, by its middle, or the last view on the way out.
- Going all the way out again after the view has moved is a second overview. The place before the first
  stays on the way back, behind the second's.
- A change of subject during an overview is a jump from the place before it, wherever zooming in lands.
- A dialog that closes during an overview returns as usual, so zooming in lands where it returned to.
- Work elsewhere during an overview counts as done in the view that zooming straight back would have
  shown at that moment, with the way back from there. That's to the zoom from which zooming out began.
- A magnifier that begins with an overview has no place before it. Zooming in leaves no spot, and a
  dialog that opened in it leaves the view where it is when it closes.
- A spot that was remembered at another zoom is returned to by its middle.
- A glide that's under way keeps its length when `glide_time` changes.

### Bringing the pointer
- Jitter and a palm aren't moves, so they don't make the pointer wanted. While it's wanted, every report
  is a move.
- A pointer on another monitor is outside the destination, even in an overview.
- A move inside the destination only pushes that at its margins, even while a jump is under way. With
  the option off, the view would start again from where the jump began.
- A dialog that's shown or closed without changing the destination leaves the pointer wanted. So does a
  call to go back or to read that returns false.
- If a zoom leaves the pointer wanted nowhere, its next report outside the destination is a move, however
  small.
- Until the pointer arrives, the person is still at the dialog that they were at, or at none, for which
  pane a place belongs to.

### Scrolls
- With nothing followed, the person is at the newest dialog that's partly in view. If they last pressed
  a key, that leaves out any dialog that the focus isn't wholly inside, unless there's no focus. A
  closing goes by the view alone.
- Two panes in the same dialog, or in none, are the same if their parts on the screen are. A wanted
  scroll names its pane as the caller first gave it.
- A scroll of no distance, or of a pane that's off the screen, is ignored. Reading doesn't start in such
  a pane.
- A wanted scroll that's too long for 32 bits is wanted a part at a time. Scrolls add up exactly as far
  as 2^61 pixels, and a line ends at the last position that 32 bits can give.
- In a pane, a line with a negative size, or with neither width nor height, is still left out.
- Someone who reads in a pane is at that pane's dialog, or at none, wherever the line is.
- While reading waits, it's still the text that's followed, but waiting isn't work.
- Starting, skipping or resuming into a wait is a jump, unless reading was already waiting on that line.
- Paused reading doesn't keep up with a scroll, so a zoom or a new start goes by what's in view.
- A scroll that goes too far, or the wrong way, changes what remains of a wanted one.
- The person does something else with a key, a click, a real move of the pointer, reading, going back or
  the return from a dialog. A change of zoom or options doesn't end a wanted scroll.
- Each pane's scrolls add up separately, and those in opposite directions cancel.
- A long scroll's text has been seen one glide after it begins. Its one spot is the text from before it,
  and goes behind any spots that the person has left since then, even before it had gone far.
- A key or a press doesn't divide a long scroll. But if one report then scrolls by more than a quarter of
  the view, and none has for one glide, that begins a new scroll, as Page Down does in a creeping page.
- During a scroll that's a jump, any move of the caret or the focus is part of it, unless a key or a press
  has come since the last jump. If a press, a key or a dialog takes the view on within one glide of such
  a move, that's a jump from the view before the move.
- While text scrolls, a followed focus that moves the view by up to a quarter, with no new key, leaves at
  most one spot and prolongs no jump.
- During an overview, scrolls are a jump from the place that stands in for it, and going back only works
  if the newest spot is out of reach. A jump by scrolls ends any zooming in from it, and the place
  before it stays on the way back.
- If the view leaves the same spot twice in a row, the later visit says which dialog it was at.
- The old places of the caret and the focus don't move with a scroll. One that comes back from a dialog
  to text that has moved is followed as usual.
