# Notes

## Open questions
- Should held paging speed up? It doesn't: each repeat is one page, so that nothing is skipped. In a billion lines, the thumb then takes many minutes to move a pixel.
- Should a view at the end follow content that grows? It doesn't, since the text would slide away from its reader. The caller can scroll to the new end.

## Rules that must always hold
1. The thumb touches an end of the track when the content is at that end, and only then.
2. The thumb is on the track and big enough to grab, and the view is never scrolled beyond the content.
3. Grabbing the thumb without moving changes nothing.
4. A drag never scrolls against my hand, and a precision drag is the slower one.
5. Held paging stops at the pointer.
6. Every marker belongs to exactly one drawn cluster, which shows its most urgent member.
7. I don't lose my place when the content grows.
