# Notes

## Open questions
- Is the pointer still "beyond an end" once a precision drag has scrolled on into new content? The ticket doesn't say. I took it that it is while it's off the end of the bar, so the thumb waits for it. The price is that a reader who turns back out there has to bring the pointer back before anything scrolls.
- Is rule 12 only about what `marker_length` may change? I took it so. Read to the letter, it would forbid any fix to a drag.

## Rules that must always hold
1. The thumb touches an end of the track when the content is at that end, and only then.
2. The thumb is on the track and big enough to grab, and the view is never scrolled beyond the content.
3. Grabbing the thumb without moving changes nothing.
4. A drag never scrolls against my hand, and a precision drag is the slower one.
5. Held paging stops at the pointer.
6. Every marker belongs to exactly one drawn cluster, which shows its most urgent member.
7. I don't lose my place when the content grows.
8. After an edit, I'm looking at the same first line, unless it was removed or is now too near the end to be first.
9. Every marker is either still on its own line or was handed back because that line was removed, and never both.
10. A batch that's refused changes nothing.
11. A marker is never drawn outside its lane.
12. If I leave `marker_length` alone, every answer is as it was before there was such an option.
13. Growth too small to move the thumb doesn't cost me my place when I drag back to where I grabbed it.
14. In an ordinary drag, the thumb never goes on waiting for a pointer that has passed over it, but for rounding to a whole position.
15. The thumb waits for a pointer that's beyond an end, whatever I do to the speed.

## Other rules
- If all of the content is in view, the thumb fills the track. Otherwise it's at least 2 pixels shorter.
- A visible span of 0 counts as 1.
- A view at the end doesn't follow growth.
- Edits with the same start put their new positions in the batch's order. So a replacement starts after what earlier edits inserted there.
- Dragging back to the grab's pixel restores the exact offset, if the speed, the sizes, the bounds and the offset were left alone in between. An ordinary drag also restores it after growth at the end, if no growth moved or resized the thumb, and that offset still puts the thumb where it was grabbed. After other changes, it needn't.
- Changing a drag's speed never makes the content jump, so the pointer may end up away from the thumb. The change waits for a later move if the slower speed would otherwise outrun the faster.
- A precision drag waits for a pointer that's beyond an end, as an ordinary one does. It waits for the pixel where it got to the end, or for the thumb's far edge if that comes first. Only the part of a move that's past that pixel scrolls, at the speed that the move asks for.
- A drag that has been precise ever since it got to an end stops waiting if it scrolls on into new content, short of the new end, while the pointer is between the bar's ends.
- A drag that's held beyond an end doesn't leap to a new end. It carries on pixel for pixel, so the new end may take a second grab.
- A drag's speed needn't be exact while the content changes at every event, since each change rounds it to a whole pixel and position. But a precision drag keeps going.
- Growth or an edit during a drag moves the thumb away from the pointer, and the drag carries on from where the thumb is.
- But a drag that's beyond an end, and has been an ordinary one at any time since it got there, keeps its spot on the thumb, so on the way back, the thumb waits for the pointer. If that spot isn't on the thumb after the change, as when the thumb has shrunk, the thumb's nearest pixel takes its place. This lasts through any number of changes, a bar that moves included, until the pointer and its spot have met. If a change takes the spot past the pointer, the drag carries on from where the thumb is.
- Pixels that scrolled nothing, such as those beyond an end, may have room to scroll after growth, an edit or a turn of the wheel. No drag jumps to make them up. The next move that way scrolls at least one position, as does each ordinary move while the thumb still lags. They're forgotten once a wait is over.
- Paging keeps an even pace of one page for each repeat, however long it's held.
- Paging turns whole pages, and never reverses during a press. It ignores how far aside the pointer is. It turns nothing while the thumb is at or past the pointer, and starts again if the pointer moves on, or growth or an edit takes the thumb back.
- A late tick, move or release turns all the pages that were due, even those from before an edit. A time that goes backward turns none.
- Of equally urgent markers, a cluster shows the earliest in the content, and then the first that was added.
- Long markers that would overlap are combined.
- A marker that would overlap two drawn rectangles joins the more urgent, and then the earlier, even if the other is nearer.
- A press that's equally near two clusters picks the more urgent, and then the earlier.
- A marker beyond the content is kept, and drawn on the last pixel until the content reaches it.
