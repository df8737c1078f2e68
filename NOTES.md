# Notes

## Open questions about the spec
- **Should a dialog interrupt typing or reading?** The spec doesn't say. Here it waits for a pause,
  unless it takes the keyboard focus, since keys would then go somewhere that the person can't see.
- **What if the caret can't be visible?** If it's larger than the view, its beginning is shown. If
  it's off the screen, it isn't followed.
- **How far back does "the previous spot" go?** Several spots are kept, so that two unwanted jumps in
  a row don't lose the person's place.

## Rules that must always hold
1. The view never leaves the screen, even in the middle of a glide.
2. When the view is following my caret and has stopped moving, I can see the caret, with room ahead.
3. A trembling pointer never pulls the view away from my typing.
4. A focused item that's too large to fit is shown from the edge where I start reading it.
5. A caret or a focus that moves by itself never takes the view while I'm pointing or reading.
6. After a jump, I can get back to exactly where I was.
7. Reading shows me all of each line, in order, and skips nothing.
