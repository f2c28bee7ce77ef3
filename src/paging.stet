// A press that's held on the track, which turns whole pages until the thumb is under the pointer.

import ./layout { Coordinate }
import ./scale { Position, Scale, page_leaves_no_gap }

pub type Direction = backward | forward
pub type Interval = Duration where it > 0s

pub data Paging {
  // This is fixed by the press, so that the thumb never swings to and fro around the pointer.
  direction: Direction,
  // Where the pointer was last seen.
  pointer: Coordinate,
  next_repeat: Duration,
}

// Returns how many repeats have come due. They're used up even if the thumb has stopped, so a
// pointer that moves on doesn't set off a burst of them.
pub fn Paging.take_repeats(edit self, now: Duration, interval: Interval) -> Int {
  claim result >= 0

  if now < @next_repeat { return 0 }
  repeats = (now - @next_repeat) / interval + 1
  @next_repeat += interval * repeats
  repeats
}

// Turns up to `most` pages, and stops at the first that brings the thumb to `pixel` of the track.
pub fn page_toward(
  scale: Scale,
  offset: Position,
  direction: Direction,
  pixel: Int,
  most: Int,
) -> Position {
  require offset <= scale.max_offset() and most >= 0

  claim result <= scale.max_offset()
  claim if direction is :forward { result >= offset } else { result <= offset }
  claim if has_reached(scale, offset, direction, pixel) { result == offset }
  claim result == offset or not has_passed(scale, result, direction, pixel)
  claim (result - offset).abs() <= most * scale.page
  claim (result - offset).abs() % scale.page == 0
    or result == if direction is :forward { scale.max_offset() } else { 0 }

  // The last page was needed.
  spec pages_before = ((result - offset).abs() - 1) / scale.page
  claim result == offset
    or not has_reached(scale, after_pages(scale, offset, direction, pages_before), direction, pixel)

  // Nothing else stops it early.
  claim has_reached(scale, result, direction, pixel)
    or result == after_pages(scale, offset, direction, most)

  if most == 0 or has_reached(scale, offset, direction, pixel) { return offset }

  // A late tick may owe any number of pages, so they're searched and not turned one by one.
  var too_few = 0, enough = most
  while enough - too_few > 1 {
    invariant 0 <= too_few < enough <= most
    invariant not has_reached(
      scale,
      after_pages(scale, offset, direction, too_few),
      direction,
      pixel,
    )
    invariant enough == most
      or has_reached(scale, after_pages(scale, offset, direction, enough), direction, pixel)
    decreases enough - too_few

    pages = too_few + (enough - too_few) / 2
    tried = after_pages(scale, offset, direction, pages)
    if has_reached(scale, tried, direction, pixel) { enough = pages } else { too_few = pages }
  }

  stop = after_pages(scale, offset, direction, enough)
  spec previous = after_pages(scale, offset, direction, too_few)
  proof page_leaves_no_gap(scale, min(previous, stop), max(previous, stop))
  stop
}

fn after_pages(scale: Scale, offset: Position, direction: Direction, pages: Int) -> Position {
  distance = i128(pages) * scale.page
  scale.nearest_offset(if direction is :forward { offset + distance } else { offset - distance })
}

// Whether the thumb's leading edge has got to a pixel.
fn has_reached(scale: Scale, offset: Position, direction: Direction, pixel: Int) -> Bool {
  require offset <= scale.max_offset()

  match direction {
    :backward => scale.thumb_start(offset) <= pixel
    :forward => scale.thumb_start(offset) + scale.thumb_length() > pixel
  }
}

// Whether the whole thumb has gone by a pixel.
spec fn has_passed(scale: Scale, offset: Position, direction: Direction, pixel: Int) -> Bool {
  require offset <= scale.max_offset()

  match direction {
    :backward => scale.thumb_start(offset) + scale.thumb_length() <= pixel
    :forward => scale.thumb_start(offset) > pixel
  }
}
