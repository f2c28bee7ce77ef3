# scrollbar
This Stet package works out a scrollbar for a very long document, such as a log of a billion lines, where one pixel of the bar stands for millions of them. It keeps the thumb big enough to grab, offers a slower drag that can reach any line, and combines markers, such as errors and search hits, into clusters that can be clicked.

You give it the content's length, how much of that is visible, any markers, and the pointer's events with their times. It gives you the rectangles to draw and the *offset*, which is the first position in view. A *position* is whatever you scroll by, such as a line or a byte, and it's exact for up to 2^63 − 1 of them. The package does no drawing and reads no clock.

## Getting started
In your own Stet project, add the package with `stet add PATH/TO/THIS/FOLDER ui/scrollbar`. Then save this as src/main.stet, and run it with `stet run src/main.stet`. The comments show what it prints.

```stet
import ui/scrollbar { Marker, Pointer, Rect, Scrollbar }

fn main() {
  bounds = Rect { x: 784, y: 0, width: 16, height: 600 }
  var bar = Scrollbar(bounds, length: 1_000_000_000, visible: 50)
  bar.add_markers([
    Marker { position: 750_000_000, priority: 1, id: 1 },  // A search hit.
    Marker { position: 750_000_900, priority: 9, id: 2 },  // An error, on the same pixel.
  ])

  // Drag the thumb halfway, and then three lines more, with Shift held and the pointer aside.
  bar.press(Pointer { x: 788, y: 10, time: 0s })
  bar.move(Pointer { x: 788, y: 298, time: 1s })
  bar.release(Pointer { x: 500, y: 301, time: 2s, is_precise: true })
  Console.print("line {bar.offset}")  // line 499999978

  // The content doubles. The reader stays on that line, and the thumb and the markers move up.
  bar.set_content(length: 2_000_000_000, visible: 50)
  Console.print("thumb at {bar.thumb().y}")  // thumb at 144
  for cluster in bar.clusters() {
    Console.print("marker {cluster.shown.id} at {cluster.rect.y}")  // marker 2 at 225
  }
}
```

The program in demo/main.stet plays a longer session and draws each step. To make its picture, run `stet build demo/main.stet -o tmp/demo && tmp/demo > tmp/demo.svg` in this folder.

## How it behaves
The bar's rectangle, which is called its *bounds*, is split lengthwise into a *track* for the thumb and a *lane* for markers, so the thumb never hides one.

- **An ordinary drag** moves the thumb with the pointer.
- **A precision drag** (`is_precise`) is ten times slower, and ten times slower again for each 32 pixels that the pointer is to the side of the bar. Those further steps stop at one position a pixel, so every line can be reached.
- **A drag beyond an end** leaves the thumb waiting for the pointer to come back, whatever happens to the speed.
- **A press on the track** turns a page. After 400 ms it repeats every 50 ms, until the thumb is under the pointer.
- **A press on a cluster,** or within 3 pixels of its rectangle in the lane, centers the marker that it shows.

`Options`, the last argument of `Scrollbar(…)`, sets those distances and times, the axis, the lane's thickness (6), the thumb's least length (24) and [a marker's length](#longer-markers) (1).

| Call | What it does |
|-|-|
| `offset`, `max_offset()` | The first position in view, and the largest that it can be. |
| `track()`, `thumb()`, `clusters()` | What to draw. A cluster has a `rect`, the marker that's `shown`, and all its `members`. |
| `press(pointer)`, `move(pointer)`, `release(pointer)`, `cancel()` | Pointer events. While `is_held()`, send them even from outside the bounds. |
| `tick(now)`, `next_tick()` | Keeps paging going. Tick at each frame, or set a timer for `next_tick()`. |
| `hit(x, y)` | Says what's at a point, for a cursor, a tooltip or a menu of a cluster's members. |
| `scroll_to(offset)`, `scroll_by(distance)`, `center_on(position)` | For wheels and keys. They stop at the ends. |
| `set_content(length, visible)`, `set_bounds(rect)` | Change sizes at any time, even during a drag. |
| `apply_edits(changes)` | Insert and remove positions anywhere. See [Edits](#edits). |
| `add_markers(batch)`, `retain_markers(keep)` | Add and remove markers. A higher priority is more urgent. |

A view at the end doesn't follow growth. To follow a growing log, see whether `offset == max_offset()` before `set_content`, and if it was, `scroll_to(max_offset())` after.

`Scrollbar(…)` and `set_bounds` fail with `BadBounds` if the bounds are under 4 pixels long, no thicker than the lane, or have a size or a pixel beyond 32 bits. Hide the bar then. Other ranges are checked at run time, so a negative length, span, marker position or number in an `Edit` panics, as does a pointer beyond 32 bits.

With a million markers, test/large.stet measured about 0.1 s to add them, 3 ms for `clusters()`, 15 ms to add a batch at the very start, and microseconds for a hit or a move. A hit reads its whole cluster, which takes over 1 ms if they all share a pixel. Each `add_markers` sorts the markers after its earliest one again, so add those that are out of order in batches: 40,000 added singly, from last to first, took 3 s.

## Longer markers
A marker is one pixel long, which is a hairline on a fine screen. `marker_length` sets its length along the bar, on either axis:

```stet
import ui/scrollbar { Marker, Options, Rect, Scrollbar }

fn main() {
  bounds = Rect { x: 0, y: 0, width: 16, height: 600 }
  var bar = Scrollbar(bounds, 1_000_000_000, 50, Options { marker_length: 5 })
  bar.add_markers([
    Marker { position: 745_000_000, priority: 1, id: 1 },  // A search hit, on pixel 447.
    Marker { position: 750_000_000, priority: 9, id: 2 },  // An error, on pixel 450.
  ])

  for cluster in bar.clusters() {
    Console.print("{cluster.rect.height} pixels from {cluster.rect.y}")  // 5 pixels from 448
    Console.print("marker {cluster.shown.id} of {cluster.members.size}")  // marker 2 of 2
  }
}
```

- **The rectangle** grows evenly to both sides of the shown marker's pixel, with any spare pixel toward the end of the bar. At an end it slides back into the lane, and if it's longer than the lane, it fills it.
- **Rectangles never overlap,** so none hides another, and you can draw them in any order. The most urgent marker is drawn, and its cluster takes in every marker whose rectangle would overlap its own. Then the same is done with those that are left. So a member's pixel may be outside its cluster's rectangle, by less than that rectangle's length.
- **Its range** is 1 to 2^31 − 1, as for `min_thumb`, and a value outside that panics.

Above a length of 1, a hit or a press in the lane lists all the clusters. With a million markers on a bar of 2,000 pixels, test/large.stet measured about 6 ms for a hit or for `clusters()`. So with that many, call `hit` once a frame, and not at every pointer event.

## Edits
When the content changes anywhere but at its end, say what changed, and the view and the markers stay on their lines. Here's a log that keeps its last 1,000:

```stet
import ui/scrollbar { Edit, Marker, Rect, Scrollbar }

fn main() {
  var bar = Scrollbar(Rect { x: 0, y: 0, width: 16, height: 600 }, length: 1000, visible: 50)
  bar.add_markers([Marker { position: 40, id: 1 }, Marker { position: 980, id: 2 }])
  bar.scroll_to(400)

  // The oldest 100 lines go, and 100 arrive.
  dropped = bar.apply_edits([Edit { start: 0, removed: 100 }, Edit { start: 1000, inserted: 100 }])
  Console.print("line {bar.offset}")  // line 300
  Console.print("a marker on line {bar.clusters()[0].shown.position}")  // a marker on line 880
  for marker in dropped {
    Console.print("marker {marker.id} was on line {marker.position}")  // marker 1 was on line 40
  }
}
```

An `Edit` removes `removed` positions from `start` on, and puts `inserted` new ones in their place. Either count may be 0. Every `start` in a batch refers to the content before the batch.

- **Positions** after those that an edit removes move by `inserted - removed`. But an edit that starts at the old length is plain growth, and moves nothing.
- **The view** follows its first position, even from offset 0. If that's removed, the view goes to where its replacement starts. The offset is brought back within the content after the whole batch.
- **Markers** follow their positions, even beyond the content. Those on removed positions are returned as they were, in order of position and then of being added.
- **A held press** goes on, as it does after growth.

A batch that's refused changes nothing. It fails with the first of these `BadEdits` that applies:

| Case | Why |
|-|-|
| `beyond_content` | An edit reaches beyond the old length. |
| `out_of_order` | An edit starts before the previous one's `start + removed`. |
| `too_large` | The final length, or a kept marker's final position, would exceed 2^63 − 1. |

Each batch visits every marker. With a million, test/large.stet measured about 5 ms for one edit, which is less than adding a marker at the start, and 0.1 s for 100,000 edits. For plain growth, `set_content` visits none.

## Limits
- **Rounding can add up if a size changes at every event.** Each change rounds a drag to a whole pixel and position, so in short content the thumb can drift from the pointer, and a trembling hand can scroll. In 1,000 lines, with a visible span that flickers between 50 and 51, a drag to the last of 600 pixels stops at offset 914 of 949.
- **After growth, a trembling hand beyond an end creeps toward the new end.** Each move outward scrolls, and the thumb waits during each move back. After a billion lines have doubled, 100 wobbles of a pixel on a bar of 600 scroll 347 million.
- **A marker beyond the content can be shown in place of a real one.** It's kept, and drawn on the last pixel until the content reaches it, and there it may be the most urgent in its cluster. So if you cut the content short with `set_content`, remove those markers with `retain_markers(marker => marker.position < length)`.

## What's proved
`stet prove --thorough` proves these for every input, on either axis, wherever the bar is, and for any options. The lists on drags, here and in the next section, use these words:

- A *move* is one pointer event, and a *stroke* is a run of moves in one direction.
- The pointer's *spot* is the place on the thumb that it holds, counted in pixels from the thumb's start.
- The thumb's *far edge* is the one that a pointer crosses last as it passes over the thumb. On the way down a vertical bar, that's the bottom.

**The thumb and the bounds**
- The thumb touches an end of the track exactly when the content is at that end.
- The offset is never beyond the content. The thumb is always on the track, and is at least `min_thumb` long, or the track less 2 pixels if that's shorter. It's hit just where it's drawn.
- Between `min_thumb` and the track less 2 pixels, the thumb's length is the view's share of the track, rounded up. It's always within a pixel of its exact place.
- Bounds are refused in just the cases above, and a refusal changes nothing. The track fills the bounds, apart from the lane.
- A change of size by `set_content` or `set_bounds` keeps the offset, unless it would be beyond the new end, and doesn't end a press.

**Dragging**
- Grabbing the thumb and letting go without moving changes neither the offset nor the thumb. One move straight along the bar and one back restore the exact offset, if both are precise or both are ordinary.
- A drag never scrolls against the pointer, even if the content has changed since its last move.
- No move takes the thumb further than the pointer went, whatever came before it. Where a position is longer than a pixel, that's rounded up to a whole position.
- A single precision move goes no further than an ordinary one would in its place, whatever came before it. Nor does it go further than its speed allows, rounded up to a whole position.
- The first ordinary move after a grab keeps the pointer on its spot, or else stops at an end. That leaves out content so short that one position moves the thumb more than a pixel. For later moves, it's only tested.
- An ordinary move takes the thumb at least as far as the pointer went past the thumb's far edge, or else to an end, whatever came before it. Where a position is longer than a pixel, each move may fall short by less than a position.

**Paging**
- A press on the track turns one page, and a tick, move or release turns those that are due by `repeat_delay` and `repeat_interval`.
- They're whole pages, in the direction that the press chose. None is turned while the thumb is at or past the pointer.
- Otherwise they stop early only at an end of the content, or at the first page that brings the thumb under the pointer. Paging never takes the thumb past it.
- If the pointer and the sizes stay as they are, ticking at each `next_tick()` always gets the thumb to the pointer.

**Markers**
- Every marker that's been added and not removed is in exactly one cluster, which shows one of its most urgent members.
- At the default length, a cluster is drawn on its members' own pixel. A longer one overlaps the rectangle that each member would have by itself, but may not cover that member's pixel.
- A cluster is never drawn outside the lane, and shares no pixel with another.
- A cluster's rectangle is `marker_length` long, or fills a shorter lane, whatever has changed since the bar was made. It's centered on the shown marker's pixel, with any spare pixel toward the end, or is as near to that as the lane allows.
- A press anywhere on a drawn cluster finds it. Elsewhere in the lane, it finds the nearest rectangle within `marker_reach`. Of two as near, it finds the more urgent, and then the earlier. It never finds one that isn't drawn.
- That press brings the shown marker to the middle of the view, or as near as the ends allow.

**Edits**
- A batch is refused in just the cases above, with the first reason that applies, and a refusal changes nothing.
- The length changes by all that's inserted, less all that's removed. The visible span stays.
- The view starts at the same line, or at the start of its replacement if it was removed, or as near to that as the new end allows.
- The markers that are handed back are exactly those on removed lines. Each of the others is still on its own line, with its priority and id. Both keep their order.
- An edit doesn't end a press, or change paging's direction or timing. If the thumb is then let go without moving, nothing scrolls. The rules above for any one move or tick hold after an edit too.

## What's only tested
`stet test --thorough --scripts` checks these on examples and on generated inputs, but they aren't proved.

- A precision drag is as fast as its speed, and its small moves add up. If the length changes or a log is edited at every event, it keeps at least half of that speed.
- The thumb waits for a pointer that's beyond an end, at any speeds, and then goes at the speed that's asked for.
- While the thumb waits in an ordinary drag, the pointer keeps its spot through any number of changes to the content, the offset or the bounds. If the thumb has shrunk, it gets the nearest spot.
- Dragging back to where the thumb was grabbed restores the exact offset after several moves, or with the pointer off to the side, or in an ordinary drag after growth that's too small to move the thumb.
- An ordinary drag scrolls far enough while the pointer hasn't passed the thumb, after its first move, a change of speed, growth or an edit. In short content, its small moves add up, so that they too end a wait.
- A stroke scrolls no further with precision than without. It may lead by one position, if earlier precise moves had begun that one.
- Of several equally urgent markers, a cluster shows the earliest. Markers at one position stay in the order that they were added.
- A long marker that would overlap two clusters joins the more urgent, and then the earlier.
- Bounds that are refused get the right reason.
