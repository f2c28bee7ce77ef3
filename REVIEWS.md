# Reviews

## 2027-01-08, at 37fb63a
Two bugs, both in drags that have gone beyond an end. Neither loses data or panics.

### What I tried
- 100,000 random sessions of 60 calls, with extreme lengths, spans, bounds, options, priorities, pointers and times. After each call I compared the clusters, their rectangles, hits on them and the markers that edits hand back with a model written from README.md. Nothing differed or panicked.
- Drags beyond each end, with changes of speed and with inserted history, and a trembling hand in content that grows or flickers.
- A million long markers that are tied, rising, random or all on one position. A hit took 1 to 9 ms on a bar of about 2,000 pixels.
- README.md's three examples from another project, the demo and test/large.stet. They gave the answers that they should.

### Bugs
The bar is vertical, at (0, 0), 16 by 600, with default options and 50 positions visible. The pointer's x is 5 unless it's given.

**1. After history loads during a drag, the pointer passes over the thumb and leaves it behind.** This is a short chat that loads older lines when it's dragged to the top.
- Input: length 100, `scroll_to(50)`. Press at y 590 and move to y 280, so the offset is 0. Apply `Edit { start: 0, inserted: 1000 }`. Move up to y 180, where the offset is 817 and the thumb covers y 445 to 472. Then move down to y 599.
- Right answer: the thumb goes down with the pointer, at the latest once the pointer has passed y 472, so the offset is well above 817. NOTES.md says that such a drag "keeps its spot on the thumb, so on the way back, the thumb waits for the pointer", and README.md that dragging moves the thumb with the pointer.
- What it did: the offset is still 817 at y 599, the bar's last pixel, with the pointer 127 pixels past the thumb. Nothing scrolls until y 736, which may be off the screen. The user has to let go and grab again.

**2. A precision drag stops waiting for a pointer that's beyond an end, if the hand drifts a pixel toward the bar.**
- Input: length 1,000,000,000, offset 0. Press at y 10. Move with `is_precise` to (47, -200), and then to (46, -100).
- Right answer: offset 0, since the pointer is still 100 pixels above the bar. NOTES.md says "A precision drag waits for a pointer that's beyond an end, as an ordinary one does." It's 0 if x stays at 47, and for an ordinary drag.
- What it did: offset 17,361,110.
- One wobble is enough, even on the way out. Precise moves to (47, -199), (46, -200), (47, -201) and (47, -100) give 1,753,472. Letting go of Shift does it too: an ordinary move to y -100 in place of the second move above gives 173,611,102. I saw the wobble do the same beyond the far end.

### For the owner to decide
These follow README.md or NOTES.md, but could hurt a user.
- **A long marker can leave nothing at its own place** (the open question in NOTES.md). At `marker_length` 20, in a billion lines, put priority 9 at 750,000,000 and priority 8 at 720,000,000. One rectangle is drawn, from y 441 to 460. The second marker's pixel is 432, which is blank, and a press there finds nothing.
- **A marker beyond the content can hide a real one.** With priority 9 at 900,000,000 and priority 1 at 999, `set_content(1000, 50)` leaves one cluster, which shows the marker whose line is gone. A caller whose file is cut short has to use `apply_edits` or `retain_markers`.
- **Adding markers singly and out of order takes quadratic time,** as with hits from a parallel search. In random order, 25,000 took 0.7 s, 50,000 took 3.3 s and 100,000 took 17 s.
- **A trembling hand scrolls a growing log.** At length 1,000 and offset 850, press at y 515. Then 400 times, add a line and move to y 516 or back to 515. The pointer ends where it began, but the offset is 921. NOTES.md allows rounding at each change, and here it adds up in one direction.
