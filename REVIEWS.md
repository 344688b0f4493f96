# Reviews

## 2027-01-09, of 1e1fd94

**Tried** on the built page in Chromium, by mouse, finger and shortcuts: runs to 8 m, every tool,
Undo and Redo, winding and carrying on, both kinds of saved file, leaving with and without work, two
fingers, dense scribbles, and 24 window sizes with and without touch. In tests that aren't
committed: all 26 letters, 24 awkward initials and pieces of writing, and 24 random sessions of 120
steps. I saw no panic, and no work was lost except as README.md allows. Two saved 8 m lines, one of
them dragged far by a pin, were measured apart from the program, and are unbroken and uncrossed.

### Bugs

1. **Save drawing runs off the edge of an upright tablet.** This one is small.
   - Input: open the page with a touch screen, in a window of 768 by 1024. It also happens at 780,
     800, 810 and 820 px wide, but not at 767 or 834, and not with a mouse alone.
   - Right answer: the whole button is in view, as it is on a phone. These are common tablets, and
     saving is the only way to keep a doodle.
   - What it did: the button runs from 673 to 823 px, so at 768 it reads "Save dra". A tap on the
     part that shows still saves.

### For the owner to decide

README.md allows each of these.

1. **Should a name that's written through the curls stay in pieces?** Flick the opening R, calm it
   at 3.7 m, and write "Hi" 7 cm high among the curls with Pen. The four strokes became 29 pieces,
   most of them 2 to 4 mm long, with the curls running between them. The advice says "The curls will
   go around it", but the gaps are there for good.
2. **Should you be able to sign the sheet from Before the burst?** Press it after a burst, choose
   Pen, and tap at the sheet's edge. The margin tears at once. It also tears from one moment
   earlier, and with Pin, but it held from two moments earlier. You accepted that a line calmed just
   before a tear may still burst, but this button always lands there.
3. **Should a click that touches nothing throw away Redo?** Flick the R, Undo at 1.5 m, and click
   the bare desk with Stroke chosen. Nothing changes on the sheet, but Redo is disabled and the
   1.5 m doodle is gone. A pin that misses, or Pen on the desk, isn't a step.

I also tried these limits, which you've already accepted. A fourth pass over one place is called
shut in. A reload after Write your own doesn't ask, though Undo still holds the unsaved doodle. Two
reruns from Home thinned an 8 m run's 149 moments to 58. Hard squashes around pins left no blot.
