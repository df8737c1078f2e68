# Reviews

Since these were written, the first review's bugs 1 and 3 and questions 1 and 2 have been mended, and so
have the second's bugs 1 and 2. The owner has decided that the rest stay as built.

## 2027-01-09, at 2d78bc3

I read the code and its claims, and played sessions through a caller of my own. They covered reaching
for the mouse, every order of a dialog's reports, going back beside a dialog or with one waiting, text
that keeps scrolling, work during an overview, and gaps that README.md and NOTES.md name. There are four
bugs, and each loses the person's place. None needs `bring_pointer`, and I found none in that option.

`stet add` passes, and README.md's three programs print what they say. Reading 100,000 lines in a pane
(3.4 million frames) takes 0.2 s. With 1,000 dialogs open and `spots_kept` at 1,000, a session of 1,000
keys and scrolls took two minutes, but no real desktop has that many dialogs.

Each case has a new magnifier on a screen of 1920 by 1080, with zoom 400 and the default options. A view
is given by its destination's top left corner.
- **P** is the pane (100, 100, 1300, 900), in no dialog. All scrolls are of P.
- **Start:** a typing key, focus (100, 100, 1300, 900), caret (300, 200, 2, 16), 3 s. The view is at
  (228, 160).
- **Beside:** a command key, dialog 1 opens at (600, 110, 320, 100), focus (620, 130, 200, 24), caret
  (624, 134, 2, 16), 500 ms. A press at (560, 250), focus (100, 100, 1300, 900), caret (560, 242, 2, 16),
  500 ms. The view is at (488, 70).

### Bugs, worst first

**1. Going back while a dialog waits loses the place that it was going back to.**
- Input: Start. Read the line (100, 1100, 1200, 20) in P, from line 0. The wanted scroll of (0, -1000),
  500 ms. Dialog 1 opens at (1500, 50, 320, 180), and waits. Go back, a frame of 16 ms, 500 ms, dialog 1
  closes, 500 ms.
- Right: the person can still get to the text that they left, which is (228, 160) with the scroll
  (0, 1000), at once or by going back after the dialog. That's rules 6 and 10 of NOTES.md, and it's what
  happens with no dialog. A dialog may end a wanted scroll, but here the person never had a chance of it.
- Seen: `go_back` returns true, and the first frame shows the dialog. No scroll is wanted after any
  frame, which is when README.md says to ask. The closing leads to (228, 160), on text 1,000 pixels
  further on. The only spot left is (720, 405).

**2. After going back to text beside a dialog, a turn of the wheel loses that text.**
- Input: Start, Beside. A command key, a scroll of (0, -880), 500 ms. Go back, the wanted scroll of
  (0, 880), 500 ms. Then the wheel: a press at (560, 250), and a scroll of (0, -880). After 500 ms, go back.
- Right: the view stays at (488, 70), and (0, 880) is wanted. The pointer is followed and outside the
  dialog, so the scroll is a jump (README.md, "When the text scrolls", and rule 10). That's what happens
  with 200 ms between the press and the scroll.
- Seen: the view goes to (512, 70), no scroll is wanted, and no spot has the text. It's the loss that
  case 8 of the ticket describes.
- A typing key does the same: Start, Beside, a press at (1200, 800), 500 ms, go back, 500 ms, a typing
  key, a scroll of (0, -880), 500 ms. Going back leads to (512, 70).

**3. While text keeps scrolling, no place in it is kept, and a dialog returns to the wrong one.**
- Input: Start. Then 80 times, a scroll of (0, -2) and 100 ms, as when a page scrolls slowly by itself.
  After the 50th, a press at (900, 800) takes the view to (661, 666). After the 70th, a press at
  (1200, 300) takes it to (961, 166). After the 80th, dialog 1 opens at (1500, 50, 320, 180), 500 ms, and
  it closes.
- Right: the view returns to (961, 166), where the person last clicked, and going back leads to the text
  of the first press (rules 6 and 8). Jumps only count as one "since the places between were never seen",
  and these were in view for one and two seconds. With 200 ms between the scrolls, both come out right.
- Seen: the view returns to (228, 160), which the person left 3 s before the dialog. Going back reaches
  neither press, before the dialog or after it.

**4. A dialog near the text returns to the wrong view if its caret is reported first.**
- Input: Start. A command key, caret (664, 284, 2, 16), dialog 1 opens at (640, 250, 320, 100), focus
  (660, 280, 200, 24), 500 ms. A command key, dialog 1 closes, focus (100, 100, 1300, 900), caret
  (300, 200, 2, 16), 500 ms.
- Right: (228, 160), where they were before it. NOTES.md says that such a caret is the dialog's own, and
  the four orders of those three reports that don't begin with the caret all return there.
- Seen: (330, 160). The person's caret is out of view, and going back leads to (720, 405). If a typing
  key opened the dialog, four of the six orders go wrong.

### For the owner to decide
These follow the rules as they're written, but could hurt.

1. **Should a waiting dialog take the view as the person reaches for the mouse?** It does, in the next
   frame, even with the pointer already brought. That's the open question in NOTES.md, and the only way
   that I found for a reach to take the view away, apart from a caller passing on an old report.
2. **Should work during an overview be lost when a dialog closes?** Start, and open a Find box at
   (1500, 50, 320, 180). Zoom to 100, click and type at (900, 800), and zoom to 400, which lands on the
   caret at (836, 578). Clicking the box shut leads to (1412, 10), where the box was, and going back can't
   reach the work. The place before the overview stands in, as was asked, but that's at odds with rule 8.
3. **Should text that was gone back to beside a dialog belong to that dialog?** Start, Beside, a press at
   (1200, 800), go back, a press at (1700, 800), and a scroll of (0, -880), with 500 ms after each. Going
   back leads to (488, 70) and wants no scroll, so it shows other text with no sign of that.
4. **Should a place be forgotten if its wanted scroll is cut short?** Start, a command key, a scroll of
   (0, -880), 500 ms, go back. If a key comes after 400 of the 880 pixels, no spot has that text any more.
5. **Should slow scrolling leave a way back?** Start, and 15 arrow keys 250 ms apart, each with a scroll
   of (0, -60). The text has moved by more than three views, and no spot has it.
6. **Should a dialog that has left the screen still cover its old place?** Start, show one at
   (800, 600, 400, 300), and move it off the screen. A click in the document at (1150, 850) then counts as
   in the dialog. The wheel there leaves no way back, and the dialog's closing takes the view to
   (228, 160), from where going back can't reach the click.
7. **Should a return at another zoom show the caret?** Type at (110, 120) at zoom 200, open a dialog, zoom
   to 800, and close it. The view goes to the old view's middle, at (360, 227), and the caret isn't in it.
8. **Should a place follow a pane that changes size?** Start, a press at (1700, 300), 500 ms, a scroll of
   (0, -10). The pane gets 40 pixels shorter, as when a bar opens, and scrolls by (0, -880). Going back
   leads to (228, 150) and wants no scroll, so it shows other text.

## 2027-01-09, a second review, at 1f65111

The code is the same as above, so I looked elsewhere: a caret that's hidden, changes of zoom back and
forth, dialogs that close together or were never shown, taps, nested panes, slow glides, and reading in
a pane in all four directions. There are four more bugs, each seen through a caller of my own.

I also played 90,000 random sessions in four ways: plainly, on a screen at a negative position, with the
caret, focus and dialogs reported in every frame, and with the caret and the focus in the other order.
The screen's position never mattered. The other two did, and I read the shortest session for each kind
of difference. Those that could hurt were the first review's bug 4 and question 7, and question 9 below.
Reading a million lines starts in 0.1 s, and a click and a scroll take under 1 ms with `spots_kept` at
10,000.

The screen, **P** and **Start** are as above. A move is a report of the pointer.

### Bugs, worst first

**1. Zooming back out a step, on the way in from an overview, loses the place before it for good.**
- Input: a move to (300, 200), which takes the view to (61, 66). Zoom 100, zoom 150, a move to
  (1500, 800), zoom 125, zoom 400, with 500 ms after each. The view is at (1093, 571). Go back.
- Right: (61, 66), by rule 9. NOTES.md says that zooming in goes on through any pushes of the pointer until
  the zoom is back to what it was, and that only its last step decides. It's right without the zoom to 125,
  or with a move to (1000, 600), which doesn't push the view.
- Seen: (720, 405), where the magnifier began, and no spot has (61, 66). With 100 in place of 125, going
  back leads to (813, 414), which the person never saw at this zoom, and then to (720, 405).

**2. A caret that's hidden long after the last key throws the view to the window's corner.**
- Input: Start. A command key, as for another window, caret (1200, 800, 2, 16), focus
  (600, 300, 1200, 700), 10 s. The view follows the caret, at (866, 586). Then the caret is hidden, or
  leaves the screen, as when a program in a terminal hides it.
- Right: the view stays. NOTES.md says "If what's followed is hidden or lost, the view stays where it is",
  and neither the person nor the focus has moved for 10 s. It does stay if that focus is reported first.
- Seen: it jumps to (600, 300). Going back undoes that.
- It happens with the focus first too, if the new window covers the old caret, as (200, 150, 1600, 850)
  does. After a typing key that puts the focus on a list of suggestions, the view jumps to the list.
- It also counts as work. Start, and open a Find box at (1500, 50, 320, 180), with the focus and the caret
  in it. A command key, caret (900, 800, 2, 16), focus (100, 100, 1300, 900), 10 s, and the caret is hidden.
  Clicking the box shut leads to (100, 100), and not to the last work at (828, 586), against rule 8.

**3. Clicking a dialog shut doesn't return, if it closes just before its own pop-up.**
- Input: Start. A command key, dialog 1 opens at (800, 600, 400, 250), a press at (900, 700), its list opens
  as dialog 2 at (850, 710, 150, 100), and a press on Cancel at (1150, 820), with 500 ms after each but the
  key. Dialog 1 closes, dialog 2 closes, focus (100, 100, 1300, 900), caret (300, 200, 2, 16), 500 ms.
- Right: (228, 160). They were at dialog 1 when it closed (README.md), and NOTES.md says that closing the
  second returns to the spot before both. That's what happens if dialog 2 closes first.
- Seen: neither closing moves the view, which stays at (760, 591), where the dialogs were. It takes going
  back twice to reach the text.

**4. Someone who gets to a dialog while it's waiting isn't returned from it.**
- Input: Start. A typing key, caret (308, 200, 2, 16), and dialog 1 opens at (1400, 700, 400, 250), and
  waits. After 500 ms, read its line (1420, 740, 300, 20), with the dialog as the pane. After 5 s, it closes.
- Right: (228, 160), where they were before it (README.md).
- Seen: the view "returns" to (1348, 615), the closed dialog's own line. Going back then finds the text.
- If it closes while it's still being read, reading carries on. With a second line at (1420, 1040, 300, 20),
  it still wants a scroll of the closed dialog a minute later. Closing a dialog that was shown ends reading.
- The pointer does the same. Dialog 2 opens at (1400, 100, 400, 250) right after dialog 1, and is shown after
  the pause. Clicking dialog 1 shut at (1600, 800) leaves the view at (1361, 666). If they click in dialog 1,
  and then click 2 and 1 shut, the view returns to (1361, 666), where dialog 1 was.

### For the owner to decide
These follow the rules as they're written, or the rules don't say, but they could hurt.

1. **Should reaching for the mouse after a tap take the view away?** With `bring_pointer` on: a move to
   (1500, 900), a tap at (300, 200), and a move to (1540, 900), 500 ms apart. The view cuts from (61, 66) to
   (1133, 671), and no spot has the tap. The pointer counts as followed, but that's at odds with rule 11.
   A tremble of one pixel does it too.
2. **Should going back at a low zoom forget the spots that it passes over?** Press at (1700, 900), (300, 200)
   and (600, 340), 500 ms apart. Zoom to 150, go back, and zoom to 400. The view is at (1440, 766), and the
   spot at (61, 66) is gone, since at 150 it gave the same view. At 100 it would have been kept.
3. **Should reading go on wanting a scroll when its pane has changed size?** Start, and read the line
   (100, 1100, 1200, 20) in P. If a scroll bar appears, and scrolls are reported with a width of 1285, reading
   never sees them. A caller that does as README.md shows scrolls 60,000 pixels in a second, without end.
4. **Should a place move with the page around its pane?** Start, a press at (1700, 300), a scroll of the box
   (200, 150, 600, 300) by (0, -10), and one of P by (0, -880), 500 ms apart. Going back leads to (228, 150)
   and wants no scroll, so it shows other text.
5. **Should text at a pane's edge belong to it?** A press at (300, 20), 500 ms, a command key, caret
   (300, 204, 2, 16), focus (100, 200, 1300, 800), 500 ms. The view follows the caret at (61, 0), but its middle
   is above that pane. So a scroll of the pane by (0, -780) leaves no spot for the line.
6. **Should an older waiting dialog be shown when it has the focus?** In bug 4's two dialogs, give the focus
   to (1500, 900, 80, 24), in dialog 1, before the pause. The view stays on the text while keys go to that
   button, and then shows dialog 2. NOTES.md's two rules on waiting disagree here.
7. **Should a slow glide make places count as unseen?** With `glide_time` at 1 s, Start, and Tab to four
   buttons 900 ms apart, by when the view has all but arrived. A dialog that the last one opens returns to
   (228, 160), with the focus out of sight, and no spot has any of the buttons.
8. **Should resuming into the same wait leave a spot?** Start, read the line (100, 5000, 1200, 20) in P, and
   don't scroll. A command key, a scroll of (0, -880), 500 ms, resume, and the wanted scroll. No spot has the
   page that the person had turned to.
9. **Should reporting an unmoved caret change where zooming leads?** Start, zoom 800, 500 ms, zoom 400. The
   view is back at (228, 160), but at (144, 113) if the caller reports the caret in every frame.
10. **Should a caret on a field's left edge be inside it, for right-to-left text?** With the focus at
    (300, 200, 200, 24) and the caret still at (298, 204, 2, 16), typing after a click elsewhere isn't followed.
    It's the mirror of the right-aligned field, which is.
