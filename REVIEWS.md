# Reviews

## 2027-01-09, at 2d78bc3

I read the code and its claims, and played sessions through a caller of my own. They covered reaching
for the mouse, every order of a dialog's reports, going back beside a dialog or with one waiting, text
that keeps scrolling, work during an overview, and gaps that README.md and NOTES.md name. There are four
bugs, and each loses the person's place. None needs `bring_pointer`, and I found none in that option.

`stet add` passes, and README.md's three programs print what they say. Reading 100,000 lines in a pane
(3.4 million frames) takes 0.2 s. With 1,000 dialogs open and `spots_kept` at 1,000, a session of 1,000
keys and scrolls took two minutes, but no real desktop has that many dialogs.

Each case has a new magnifier on a screen of 1920 by 1080, with zoom 400 and the default options. A view
is given by its destination's top left corner.
- **P** is the pane (100, 100, 1300, 900), in no dialog. All scrolls are of P.
- **Start:** a typing key, focus (100, 100, 1300, 900), caret (300, 200, 2, 16), 3 s. The view is at
  (228, 160).
- **Beside:** a command key, dialog 1 opens at (600, 110, 320, 100), focus (620, 130, 200, 24), caret
  (624, 134, 2, 16), 500 ms. A press at (560, 250), focus (100, 100, 1300, 900), caret (560, 242, 2, 16),
  500 ms. The view is at (488, 70).

### Bugs, worst first

**1. Going back while a dialog waits loses the place that it was going back to.**
- Input: Start. Read the line (100, 1100, 1200, 20) in P, from line 0. The wanted scroll of (0, -1000),
  500 ms. Dialog 1 opens at (1500, 50, 320, 180), and waits. Go back, a frame of 16 ms, 500 ms, dialog 1
  closes, 500 ms.
- Right: the person can still get to the text that they left, which is (228, 160) with the scroll
  (0, 1000), at once or by going back after the dialog. That's rules 6 and 10 of NOTES.md, and it's what
  happens with no dialog. A dialog may end a wanted scroll, but here the person never had a chance of it.
- Seen: `go_back` returns true, and the first frame shows the dialog. No scroll is wanted after any
  frame, which is when README.md says to ask. The closing leads to (228, 160), on text 1,000 pixels
  further on. The only spot left is (720, 405).

**2. After going back to text beside a dialog, a turn of the wheel loses that text.**
- Input: Start, Beside. A command key, a scroll of (0, -880), 500 ms. Go back, the wanted scroll of
  (0, 880), 500 ms. Then the wheel: a press at (560, 250), and a scroll of (0, -880). After 500 ms, go back.
- Right: the view stays at (488, 70), and (0, 880) is wanted. The pointer is followed and outside the
  dialog, so the scroll is a jump (README.md, "When the text scrolls", and rule 10). That's what happens
  with 200 ms between the press and the scroll.
- Seen: the view goes to (512, 70), no scroll is wanted, and no spot has the text. It's the loss that
  case 8 of the ticket describes.
- A typing key does the same: Start, Beside, a press at (1200, 800), 500 ms, go back, 500 ms, a typing
  key, a scroll of (0, -880), 500 ms. Going back leads to (512, 70).

**3. While text keeps scrolling, no place in it is kept, and a dialog returns to the wrong one.**
- Input: Start. Then 80 times, a scroll of (0, -2) and 100 ms, as when a page scrolls slowly by itself.
  After the 50th, a press at (900, 800) takes the view to (661, 666). After the 70th, a press at
  (1200, 300) takes it to (961, 166). After the 80th, dialog 1 opens at (1500, 50, 320, 180), 500 ms, and
  it closes.
- Right: the view returns to (961, 166), where the person last clicked, and going back leads to the text
  of the first press (rules 6 and 8). Jumps only count as one "since the places between were never seen",
  and these were in view for one and two seconds. With 200 ms between the scrolls, both come out right.
- Seen: the view returns to (228, 160), which the person left 3 s before the dialog. Going back reaches
  neither press, before the dialog or after it.

**4. A dialog near the text returns to the wrong view if its caret is reported first.**
- Input: Start. A command key, caret (664, 284, 2, 16), dialog 1 opens at (640, 250, 320, 100), focus
  (660, 280, 200, 24), 500 ms. A command key, dialog 1 closes, focus (100, 100, 1300, 900), caret
  (300, 200, 2, 16), 500 ms.
- Right: (228, 160), where they were before it. NOTES.md says that such a caret is the dialog's own, and
  the four orders of those three reports that don't begin with the caret all return there.
- Seen: (330, 160). The person's caret is out of view, and going back leads to (720, 405). If a typing
  key opened the dialog, four of the six orders go wrong.

### For the owner to decide
These follow the rules as they're written, but could hurt.

1. **Should a waiting dialog take the view as the person reaches for the mouse?** It does, in the next
   frame, even with the pointer already brought. That's the open question in NOTES.md, and the only way
   that I found for a reach to take the view away, apart from a caller passing on an old report.
2. **Should work during an overview be lost when a dialog closes?** Start, and open a Find box at
   (1500, 50, 320, 180). Zoom to 100, click and type at (900, 800), and zoom to 400, which lands on the
   caret at (836, 578). Clicking the box shut leads to (1412, 10), where the box was, and going back can't
   reach the work. The place before the overview stands in, as was asked, but that's at odds with rule 8.
3. **Should text that was gone back to beside a dialog belong to that dialog?** Start, Beside, a press at
   (1200, 800), go back, a press at (1700, 800), and a scroll of (0, -880), with 500 ms after each. Going
   back leads to (488, 70) and wants no scroll, so it shows other text with no sign of that.
4. **Should a place be forgotten if its wanted scroll is cut short?** Start, a command key, a scroll of
   (0, -880), 500 ms, go back. If a key comes after 400 of the 880 pixels, no spot has that text any more.
5. **Should slow scrolling leave a way back?** Start, and 15 arrow keys 250 ms apart, each with a scroll
   of (0, -60). The text has moved by more than three views, and no spot has it.
6. **Should a dialog that has left the screen still cover its old place?** Start, show one at
   (800, 600, 400, 300), and move it off the screen. A click in the document at (1150, 850) then counts as
   in the dialog. The wheel there leaves no way back, and the dialog's closing takes the view to
   (228, 160), from where going back can't reach the click.
7. **Should a return at another zoom show the caret?** Type at (110, 120) at zoom 200, open a dialog, zoom
   to 800, and close it. The view goes to the old view's middle, at (360, 227), and the caret isn't in it.
8. **Should a place follow a pane that changes size?** Start, a press at (1700, 300), 500 ms, a scroll of
   (0, -10). The pane gets 40 pixels shorter, as when a bar opens, and scrolls by (0, -880). Going back
   leads to (228, 150) and wants no scroll, so it shows other text.
