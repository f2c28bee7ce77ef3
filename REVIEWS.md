# Reviews
The four bugs in the first two reviews have since been fixed, as have the wobble and the bar that moves. README.md and NOTES.md say what holds today.

## 2027-01-08, at 37fb63a
Two bugs, both in drags that have gone beyond an end. Neither loses data or panics.

### What I tried
- 100,000 random sessions of 60 calls, with extreme lengths, spans, bounds, options, priorities, pointers and times. After each call I compared the clusters, their rectangles, hits on them and the markers that edits hand back with a model written from README.md. Nothing differed or panicked.
- Drags beyond each end, with changes of speed and with inserted history, and a trembling hand in content that grows or flickers.
- A million long markers that are tied, rising, random or all on one position. A hit took 1 to 9 ms on a bar of about 2,000 pixels.
- README.md's three examples from another project, the demo and test/large.stet. They gave the answers that they should.

### Bugs
The bar is vertical, at (0, 0), 16 by 600, with default options and 50 positions visible. The pointer's x is 5 unless it's given.

**1. After history loads during a drag, the pointer passes over the thumb and leaves it behind.** This is a short chat that loads older lines when it's dragged to the top.
- Input: length 100, `scroll_to(50)`. Press at y 590 and move to y 280, so the offset is 0. Apply `Edit { start: 0, inserted: 1000 }`. Move up to y 180, where the offset is 817 and the thumb covers y 445 to 472. Then move down to y 599.
- Right answer: the thumb goes down with the pointer, at the latest once the pointer has passed y 472, so the offset is well above 817. NOTES.md says that such a drag "keeps its spot on the thumb, so on the way back, the thumb waits for the pointer", and README.md that dragging moves the thumb with the pointer.
- What it did: the offset is still 817 at y 599, the bar's last pixel, with the pointer 127 pixels past the thumb. Nothing scrolls until y 736, which may be off the screen. The user has to let go and grab again.

**2. A precision drag stops waiting for a pointer that's beyond an end, if the hand drifts a pixel toward the bar.**
- Input: length 1,000,000,000, offset 0. Press at y 10. Move with `is_precise` to (47, -200), and then to (46, -100).
- Right answer: offset 0, since the pointer is still 100 pixels above the bar. NOTES.md says "A precision drag waits for a pointer that's beyond an end, as an ordinary one does." It's 0 if x stays at 47, and for an ordinary drag.
- What it did: offset 17,361,110.
- One wobble is enough, even on the way out. Precise moves to (47, -199), (46, -200), (47, -201) and (47, -100) give 1,753,472. Letting go of Shift does it too: an ordinary move to y -100 in place of the second move above gives 173,611,102. I saw the wobble do the same beyond the far end.

### For the owner to decide
These follow README.md or NOTES.md, but could hurt a user.
- **A long marker can leave nothing at its own place** (the open question in NOTES.md). At `marker_length` 20, in a billion lines, put priority 9 at 750,000,000 and priority 8 at 720,000,000. One rectangle is drawn, from y 441 to 460. The second marker's pixel is 432, which is blank, and a press there finds nothing.
- **A marker beyond the content can hide a real one.** With priority 9 at 900,000,000 and priority 1 at 999, `set_content(1000, 50)` leaves one cluster, which shows the marker whose line is gone. A caller whose file is cut short has to use `apply_edits` or `retain_markers`.
- **Adding markers singly and out of order takes quadratic time,** as with hits from a parallel search. In random order, 25,000 took 0.7 s, 50,000 took 3.3 s and 100,000 took 17 s.
- **A trembling hand scrolls a growing log.** At length 1,000 and offset 850, press at y 515. Then 400 times, add a line and move to y 516 or back to 515. The pointer ends where it began, but the offset is 921. NOTES.md allows rounding at each change, and here it adds up in one direction.

## 2027-01-08, a second review, at a352007
Two more bugs, both in an ordinary drag that meets several changes after it has gone beyond an end. Neither loses data or panics. The code hasn't changed since the review above.

### What I tried
- Drags that meet several changes in a row, the same growth in one step and in many, a bar that moves, content that vanishes, and README.md's way to follow a log.
- 160,000 strokes of 40 pixels, after random changes of speed, length, bounds and offset away from the ends. All were within rounding of their speed but two, on documents that began with 2 positions to scroll, which fell 3 and 6 positions short. 20,000 wandering drags at one speed all restored the exact offset on coming back.
- 20,000 random sessions of 60 calls against the package from before `marker_length` (89830c6). At the default length, every answer was the same. With a million markers, hits and `clusters()` took about as long.
- Paging with delays and intervals of 1 µs up to `forever`, on a clock that counts from 1970.
- The package imported by a web page, in the simulated browser, since there's no Chromium here. A drag, an edit and a press on a marker were right at a billion positions and at 2^63 − 1.

### Bugs
The bar and the pointer's x are as above.

**1. If the view changes again while the pointer is on its way back from beyond an end, it passes over the thumb and nothing scrolls.** This looks like bug 1 above, but needs no short document or long thumb, so check both after a fix.
- Input: length 1,000, `scroll_to(100)`. Press at y 70 and move to y -20. Apply `Edit { start: 0, inserted: 5000 }` and move to y 20. Call `set_content(30_000, 50)`, so the offset is 5,000 and the thumb covers y 96 to 119. Move down to y 400, a pixel at a time.
- Right answer: the thumb goes down with the pointer, at the latest once that has passed y 119. By NOTES.md, a drag either "carries on from where the thumb is" or "keeps its spot on the thumb". If the `set_content` comes just before the move to y 20, it scrolls from y 107 and gets to offset 20,279.
- What it did: the offset is still 5,000. Nothing scrolls until y 495, which is 376 pixels past the thumb.
- The wheel alone does it too. At length 1,000, press at y 10, move to y 9, `scroll_by(500)`, move to y 11 and `scroll_by(-500)`. The thumb is back under the pointer, at y 0 to 29, but dragging down scrolls nothing until y 311.

**2. A drag that's held beyond the end loses its spot on the thumb if a short log grows line by line, but keeps it if the same lines come at once.**
- Input: length 100, offset 0. Press at y 10 and move to y 400, so the offset is 50, at the end. Call `set_content(n, 50)` for each n from 101 to 1,000. The thumb now covers y 30 to 59. Move up to y 180, a pixel at a time.
- Right answer: offset 50, since NOTES.md says that "on the way back, the thumb waits for the pointer". That's the answer after a single `set_content(1000, 50)`, where it waits until y 39.
- What it did: offset 0. It waited for 182 pixels, and then began to scroll at y 217, with the pointer still 158 pixels short of the thumb. So it didn't carry on from the thumb either.

### For the owner to decide
README.md or NOTES.md allows these, or doesn't say, but they could hurt a user.
- **Dragging to the bar's last pixel can miss the end if a size flickers,** as the visible span does with wrapped lines. At length 1,000, press at y 10, and for each y from 11 to 599, call `set_content(1000, 50 + y % 2)` and move there. The offset is 914 of 949. If the length is `1000 + y % 2` instead, it's 859 of 951, and with `800 + y % 2` the thumb runs up to 120 pixels ahead of the pointer. NOTES.md allows rounding at each change, and here it adds up.
- **A wobble of one pixel loses the reader's place if a line arrives during it.** In a billion lines, at offset 500,800,000, press at y 300, move to y 301, add one line and move back. The offset is 499,999,976, which is 800,024 lines before the grab. Without that line, it's restored exactly.
- **The thumb waits for a pointer that was only at an end, and not beyond it.** In a billion lines, press at y 10, move to y 586, and double the content. Dragging back up, even precisely, scrolls nothing for about 288 pixels.
- **A trembling hand beyond an end scrolls ever further after one growth.** Do the same, but move to y 590. Then 100 wobbles to y 591 and back scroll 347 million lines.
- **A bar that moves during a drag leaves the pointer off the thumb.** In a billion lines, with bounds (0, 100, 16, 500), press at y 110 and move to y -50. Set the bounds to (0, 0, 16, 600). On the way back the pointer passes the thumb, at y 0 to 23, and nothing scrolls until y 111.
- **A million markers take a whole frame on a very long bar.** On 7,680 pixels, `clusters()` took 16 to 21 ms, and a hit at `marker_length` 2 or 20 about the same. On 2,160 pixels they took 3 to 4 ms.
