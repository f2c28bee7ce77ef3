# Notes

## Open questions
- Should held paging speed up? It doesn't: each repeat is one page, so that nothing is skipped. In a billion lines, the thumb then takes many minutes to move a pixel.
- Should a view at the end follow content that grows? It doesn't, since the text would slide away from its reader. The caller can scroll to the new end.
- Should a precision drag scroll back at once when the pointer is beyond an end? It waits for the pointer, as an ordinary drag does, since it would otherwise be the faster one there.
- Should a drag that's held beyond the end go to the new end when the content grows? It carries on from the thumb, pixel for pixel, so that the reader's place isn't lost. With the pointer at the screen's edge, the new end may take a second grab.
- Should a drag keep its exact speed while the length changes at every event? Each change rounds it to a whole pixel and position. In up to about 12,000 lines, pixel-by-pixel moves then go as little as half as fast with precision, and from about 0.7 to 1.5 times as fast without. The alternative is to carry a fraction from one size to the next.

## Rules that must always hold
1. The thumb touches an end of the track when the content is at that end, and only then.
2. The thumb is on the track and big enough to grab, and the view is never scrolled beyond the content.
3. Grabbing the thumb without moving changes nothing.
4. A drag never scrolls against my hand, and a precision drag is the slower one.
5. Held paging stops at the pointer.
6. Every marker belongs to exactly one drawn cluster, which shows its most urgent member.
7. I don't lose my place when the content grows.

## Other rules
- If all of the content is in view, the thumb fills the track. Otherwise it's at least 2 pixels shorter.
- A visible span of 0 counts as 1.
- Dragging back to the grab's pixel restores the exact offset, unless the speed, a size or the offset was changed in between.
- Changing a drag's speed never makes the content jump, so the pointer may end up away from the thumb. The change waits for a later move if the slower speed would otherwise outrun the faster. So a pointer that's beyond an end has to come back before a slower drag scrolls, unless that drag has since scrolled on into new content.
- Growth during a drag moves the thumb away from the pointer, and the drag carries on from where the thumb is. But an ordinary drag that's beyond an end keeps its spot on the thumb, so on the way back, the thumb waits for the pointer.
- Pixels that scrolled nothing, such as those beyond an end, may have room to scroll after growth or a turn of the wheel. No drag jumps to make them up. The next move that way scrolls at least one position, as does each ordinary move while the thumb still lags.
- Paging turns whole pages, and never reverses during a press. It ignores how far aside the pointer is, and starts again if the pointer moves on or the content grows.
- A late tick, move or release turns all the pages that were due. A time that goes backward turns none.
- Of equally urgent markers, a cluster shows the earliest in the content, and then the first that was added.
- A press that's equally near two clusters picks the more urgent, and then the earlier.
- A marker beyond the content is kept, and drawn on the last pixel until the content reaches it.
