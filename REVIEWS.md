# Reviews

## 2027-01-09, of 1e1fd94

**Tried** on the built page in Chromium, by mouse, finger and shortcuts: runs to 8 m, every tool,
Undo and Redo, winding and carrying on, both kinds of saved file, leaving with and without work, two
fingers, dense scribbles, and 24 window sizes with and without touch. In tests that aren't
committed: all 26 letters, 24 awkward initials and pieces of writing, and 24 random sessions of 120
steps. I saw no panic, and no work was lost except as README.md allows. Two saved 8 m lines, one of
them dragged far by a pin, were measured apart from the program, and are unbroken and uncrossed.

### Bugs

1. **Save drawing runs off the edge of an upright tablet.** This one is small.
   - Input: open the page with a touch screen, in a window of 768 by 1024. It also happens at 780,
     800, 810 and 820 px wide, but not at 767 or 834, and not with a mouse alone.
   - Right answer: the whole button is in view, as it is on a phone. These are common tablets, and
     saving is the only way to keep a doodle.
   - What it did: the button runs from 673 to 823 px, so at 768 it reads "Save dra". A tap on the
     part that shows still saves.

### For the owner to decide

README.md allows each of these.

1. **Should a name that's written through the curls stay in pieces?** Flick the opening R, calm it
   at 3.7 m, and write "Hi" 7 cm high among the curls with Pen. The four strokes became 29 pieces,
   most of them 2 to 4 mm long, with the curls running between them. The advice says "The curls will
   go around it", but the gaps are there for good.
2. **Should you be able to sign the sheet from Before the burst?** Press it after a burst, choose
   Pen, and tap at the sheet's edge. The margin tears at once. It also tears from one moment
   earlier, and with Pin, but it held from two moments earlier. You accepted that a line calmed just
   before a tear may still burst, but this button always lands there.
3. **Should a click that touches nothing throw away Redo?** Flick the R, Undo at 1.5 m, and click
   the bare desk with Stroke chosen. Nothing changes on the sheet, but Redo is disabled and the
   1.5 m doodle is gone. A pin that misses, or Pen on the desk, isn't a step.

I also tried these limits, which you've already accepted. A fourth pass over one place is called
shut in. A reload after Write your own doesn't ask, though Undo still holds the unsaved doodle. Two
reruns from Home thinned an 8 m run's 149 moments to 58. Hard squashes around pins left no blot.

## 2027-01-09, a second look, of 5ce64fa

The code is the same as above, so that review's bug is still open.

**Tried** on the built page in Chromium: writing outside the margin, a Pen frame around the sheet,
squashes at six lengths, 22 more window and font sizes, light and high-contrast themes, shortcuts
from the slider and disabled buttons, lifting off the sheet, turning a phone in mid-stroke, saving
twice, and leaving and coming back. About 900 random steps by mouse and finger, at 144 and 30 frames
a second, gave no panic, and a moment looked the same each time it was wound to. In tests that
aren't committed: 120 random hand-written initials, 416 combs and squashes of the borrowed letters,
which all sprang back, and runs to 8 m through 20 pins and through Pen's dots and hatching. I saw no
lost work.

### Bugs

1. **A stroke that's gone over twice at the sheet's edge bursts an empty sheet.**
   - Input: press Write your own. In the border below the bottom margin, write a dash 5 cm long from
     left to right. Write another there from right to left, and Flick. The hand needn't be exact,
     since all that's written in that border lands on one line.
   - Right answer: it fills the sheet first. SPEC.md has it burst "when the margins can hold no
     more", and README.md puts a second pass "on the more open side, so that it can grow". The same
     dashes, laid over each other in mid-sheet, burst at 4.6 m after 42 seconds.
   - What it did: the margin tore after 1.5 seconds, at 0.06 m. Fifteen seconds later the curls were
     all outside the margin, and the sheet was still bare. The left edge does it too. Some other
     pairs of strokes at an edge grew as they should. Of the 120 random initials, three ran over the
     margin and burst like this, within four seconds.
2. **"flick me" runs off the left of a phone.** This one is small.
   - Input: in a touch window of 390 by 844, before any flick, press Write your own, and write a J
     whose hook ends 15 mm from the left margin.
   - Right answer: the label can be read and tapped, since it's a newcomer's prompt.
   - What it did: it runs from -43 to 24 px, and reads "me". With the tail 5 mm from the margin,
     only its string shows. It's also cut at 412 by 780 and 360 by 700. The ring is still in view.
3. **The chosen tool can hardly be read in a light high-contrast theme.** This one is small too.
   - Input: turn on forced colors with a light scheme, as Windows offers, and press 2.
   - Right answer: Comb is as easy to read as the other tools, which are black on white.
   - What it did: its name and icon are pale gold on cream, at a contrast of about 1.5 to 1. It's
     fainter than the disabled buttons.

### For the owner to decide

1. **Should Squash tear a sheet that's half bare?** README.md warns only of "a nearly full sheet".
   Flick the opening R, calm it at 2.2 m, and drag Squash 5 cm sideways. The margin tore, though
   left to run it held until 3.85 m. The same drag didn't tear it at 1.8 m, and a tap didn't at 3 m.
2. **Should signing a moment that was being stroked make it grow?** Stroke the opening R's curls for
   a few seconds, wind back into the middle of that, and make a dot with Pen in a far corner. The
   line went from 0.92 to 1.01 m. README.md says that a line carried on with a tool is calm, but also
   that the stroke counts as cut off. Nothing on the wound-back sheet shows that it has growth left.
3. **Should the click that closes Borrow a letter also work the tool?** With Pen chosen, opening it
   and clicking the sheet to close it leaves a dot. Undo takes that away.

After a quick swipe on the sheet, a tap on a button within about half a second was ignored. A bare
test page did the same, so that's Chromium's doing. Touch was emulated, with no real phone.
