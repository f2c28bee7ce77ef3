# Notes

## Rules that must always hold
1. The thumb touches an end of the track when the content is at that end, and only then.
2. The thumb is on the track and big enough to grab, and the view is never scrolled beyond the content.
3. Grabbing the thumb without moving changes nothing.
4. A drag never scrolls against my hand, and a precision drag is the slower one.
5. Held paging stops at the pointer.
6. Every marker belongs to exactly one drawn cluster, which shows its most urgent member.
7. I don't lose my place when the content grows. Nor does growth that's too small to move the thumb cost me my place when I drag back to where I grabbed it.
8. After an edit, I'm looking at the same first line, unless it was removed or is now too near the end to be first.
9. Every marker is either still on its own line or was handed back because that line was removed, and never both.
10. A batch that's refused changes nothing.
11. A marker is never drawn outside its lane.
12. The thumb waits for a pointer that's beyond an end, whatever I do to the speed. But in an ordinary drag, it never goes on waiting for a pointer that has passed over it, but for rounding to a whole position.

## Other rules
- If all of the content is in view, the thumb fills the track. Otherwise it's at least 2 pixels shorter.
- A visible span of 0 counts as 1.
- Edits with the same start put their new positions in the batch's order. So a replacement starts after what earlier edits inserted there.
- Dragging back to the grab's pixel restores the exact offset, if the speed, the sizes, the bounds and the offset were left alone in between. An ordinary drag also restores it after growth at the end, if no growth moved or resized the thumb, and that offset still puts the thumb where it was grabbed. After other changes, it needn't.
- Changing a drag's speed never makes the content jump, so the pointer may end up away from the thumb. The change is put off until a later move if the slower speed would otherwise outrun the faster.
- A change during a drag, such as growth, an edit or a turn of the wheel, may take the thumb away from the pointer. The drag carries on from where the thumb is, and a precision drag keeps going even if there's a change at every event. Pixels that had scrolled nothing, such as those beyond an end, may now have room to scroll, but no drag jumps to make them up, so a new end may take a second grab. The next move that way scrolls at least one position, as does each ordinary move while the thumb still lags.
- A thumb that has got to an end waits for the pointer to come back to the pixel where that happened, or to the thumb's far edge if that comes first. Only the part of a move that's past that pixel scrolls, at the speed that the move asks for, and the pixels that scrolled nothing are then forgotten. What a change does to the wait depends on the drag's speed since it got to the end:
  - If it has been ordinary at any time, the pointer has to come back to its spot on the thumb instead, or to the thumb's nearest pixel if the thumb has shrunk away from that spot. This lasts through any number of changes, a bar that moves included, until the pointer and its spot have met. If a change takes the spot past the pointer, the drag carries on from where the thumb is.
  - If it has always been precise, the wait ends when it scrolls on into new content, short of the new end, while the pointer is between the bar's ends. A pointer that's off the end of the bar is still beyond that end, however far it has scrolled on.
- Paging ignores how far aside the pointer is. Once it has stopped, it starts again if the pointer moves on, or growth or an edit takes the thumb back.
- A late tick, move or release turns even the pages that were due before an edit. A time that goes backward turns none.
- Of equally urgent markers, the earliest in the content comes first, and then the first that was added. That decides which one a cluster shows, and which of two equally urgent rectangles takes in a marker that would overlap both, even if the other is nearer.
