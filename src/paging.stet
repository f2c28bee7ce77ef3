// A press that's held on the track, which turns whole pages until the thumb is under the pointer.

import ./layout { Coordinate }
import ./scale { Position, page_leaves_no_gap }
import ./thumb { Thumb }

pub type Direction = backward | forward
pub type Interval = Duration where it > 0s

pub data Paging {
  // This is fixed by the press, so that the thumb never swings to and fro around the pointer.
  direction: Direction,
  // Where the pointer was last seen.
  pointer: Coordinate,
  next_repeat: Duration,
}

// Returns how many repeats have come due. They're used up even if the thumb has stopped, so a
// pointer that moves on doesn't set off a burst of them.
pub fn Paging.take_repeats(edit self, now: Duration, interval: Interval) -> Int {
  claim result >= 0

  if now < @next_repeat { return 0 }
  repeats = (now - @next_repeat) / interval + 1
  @next_repeat += interval * repeats
  repeats
}

// Turns up to `most` pages, and stops at the first that brings the thumb to `pixel`.
pub fn page_toward(thumb: Thumb, direction: Direction, pixel: Coordinate, most: Int) -> Position {
  spec scale = thumb.scale
  spec offset = thumb.offset

  require most >= 0

  claim result <= scale.max_offset()
  claim if direction is :forward { result >= offset } else { result <= offset }
  claim if has_reached(thumb, direction, pixel) { result == offset }
  claim result == offset or not has_passed(thumb.scrolled_to(result), direction, pixel)
  claim (result - offset).abs() <= most * scale.page
  claim (result - offset).abs() % scale.page == 0
    or result == if direction is :forward { scale.max_offset() } else { 0 }

  // The last page was needed.
  spec pages_before = ((result - offset).abs() - 1) / scale.page
  claim result == offset
    or not has_reached(after_pages(thumb, direction, pages_before), direction, pixel)

  // Nothing else stops it early.
  claim has_reached(thumb.scrolled_to(result), direction, pixel)
    or result == after_pages(thumb, direction, most).offset

  if most == 0 or has_reached(thumb, direction, pixel) { return thumb.offset }

  // A late tick may owe any number of pages, so they're searched and not turned one by one.
  var too_few = 0, enough = most
  while enough - too_few > 1 {
    invariant 0 <= too_few < enough <= most
    invariant not has_reached(after_pages(thumb, direction, too_few), direction, pixel)

    // The upper bound is all the pages that are due, or a number that gets there.
    invariant enough == most or has_reached(after_pages(thumb, direction, enough), direction, pixel)
    decreases enough - too_few

    pages = too_few + (enough - too_few) / 2
    tried = after_pages(thumb, direction, pages)
    if has_reached(tried, direction, pixel) { enough = pages } else { too_few = pages }
  }

  stop = after_pages(thumb, direction, enough).offset
  spec previous = after_pages(thumb, direction, too_few).offset
  proof page_leaves_no_gap(scale, min(previous, stop), max(previous, stop))
  stop
}

fn after_pages(thumb: Thumb, direction: Direction, pages: Int) -> Thumb {
  distance = i128(pages) * thumb.scale.page
  wanted = if direction is :forward { thumb.offset + distance } else { thumb.offset - distance }
  thumb.scrolled_to(thumb.scale.nearest_offset(wanted))
}

// Whether the thumb's leading edge has got to a pixel.
fn has_reached(thumb: Thumb, direction: Direction, pixel: Coordinate) -> Bool {
  match direction {
    :backward => thumb.first_pixel() <= pixel
    :forward => thumb.last_pixel() >= pixel
  }
}

// Whether the whole thumb has gone by a pixel. This checks the code, so it finds the edges itself.
spec fn has_passed(thumb: Thumb, direction: Direction, pixel: Coordinate) -> Bool {
  start = thumb.track_start + thumb.scale.thumb_start(thumb.offset)
  match direction {
    :backward => start + thumb.scale.thumb_length() <= pixel
    :forward => start > pixel
  }
}
