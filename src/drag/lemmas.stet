// Facts that the proofs of a drag rely on. None of this runs.

import ../layout { Coordinate }
import ../scale { Position, Scale, thumb_keeps_gap }
import ../thumb { Thumb }
import ./grip { Grip }
import ./rules { is_no_jump, is_slow_enough, keeps_up, pixels_to_cross, precise_scroll }
import ./speed { Distance, Precision, dragged }

// Between two distances from the anchor, a precision drag scrolls no faster than its speed.
pub proof fn keeps_pace(scale: Scale, precision: Precision, from: Int, to: Int, positions: Int) {
  spec gap = precise_scroll(scale, precision, to) - precise_scroll(scale, precision, from)

  claim if 0 < positions <= gap or gap <= positions < 0 {
    is_slow_enough(scale, precision, to - from, positions)
  }
}

// A precision drag that goes further than some positions need scrolls at least that many.
pub proof fn gets_as_far(
  scale: Scale,
  precision: Precision,
  distance: Int,
  needed: Int,
  positions: Int,
) {
  spec last = scale.max_offset()
  spec pixels = pixels_to_cross(scale, precision)

  claim if last > 0
      and distance.abs() >= needed.abs()
      and needed.abs() * last >= positions.abs() * pixels {
    precise_scroll(scale, precision, distance) * distance.sign() >= positions.abs()
  }
}

// An ordinary drag doesn't jump from any offset that's between two distances from its anchor.
pub proof fn ordinary_is_no_jump(
  scale: Scale,
  anchor: Position,
  from: Distance,
  to: Distance,
  offset: Position,
) {
  require max(anchor, offset) <= scale.max_offset()

  spec start = if from == 0 { anchor } else { dragged(scale, anchor, from) }
  spec end = if to == 0 { anchor } else { dragged(scale, anchor, to) }

  claim if min(start, end) <= offset <= max(start, end) {
    is_no_jump(scale, to - from, offset, end)
  }

  (travel, last) = (scale.travel(), scale.max_offset())
  if last > 0 {
    first = (scale.thumb_start(anchor) + from).clamp(0, travel)
    second = (scale.thumb_start(anchor) + to).clamp(0, travel)
    if last < travel {
      // Both are within half a position of their pixels.
      prove scale.offset_at(scale.thumb_start(anchor)) == anchor
      prove -travel < 2 * (start * travel - last * first) <= travel
      prove -travel < 2 * (end * travel - last * second) <= travel
      prove (second - first).abs() * last <= (to - from).abs() * last
      prove ((end - start).abs() - 1) * travel < (to - from).abs() * last
      less_is_slow_enough(scale, 0, to - from, end - start, end - offset)
    } else {
      // Both are drawn on their pixels, and the offset is drawn between them.
      prove scale.thumb_start(start) == first and scale.thumb_start(end) == second
      if start != offset {
        thumb_keeps_gap(scale, min(start, offset), max(start, offset), travel)
      }

      if end != offset {
        thumb_keeps_gap(scale, min(end, offset), max(end, offset), travel)
      }
    }
  }
}

// Between two distances from its anchor, an ordinary drag keeps up from the pixel that stands for
// an offset, and from the first distance if the pointer had got as far as that offset there.
pub proof fn ordinary_keeps_up(
  scale: Scale,
  anchor: Position,
  from: Distance,
  to: Distance,
  offset: Position,
) {
  require max(anchor, offset) <= scale.max_offset()

  spec start = if from == 0 { anchor } else { dragged(scale, anchor, from) }
  spec end = if to == 0 { anchor } else { dragged(scale, anchor, to) }
  spec moved = if to > from { max(end, offset) } else { min(end, offset) }
  spec to_thumb = scale.thumb_start(offset) - (scale.thumb_start(anchor) + from)
  spec waited = max(if to > from { to_thumb } else { -to_thumb }, 0)

  claim if to > from { start <= end } else { start >= end }
  claim keeps_up(scale, to - from, waited, offset, moved)
  claim if start == offset and 0 <= scale.thumb_start(anchor) + from <= scale.travel() {
    keeps_up(scale, to - from, 0, offset, moved)
  }

  (travel, last) = (scale.travel(), scale.max_offset())
  if last > 0 {
    first = (scale.thumb_start(anchor) + from).clamp(0, travel)
    second = (scale.thumb_start(anchor) + to).clamp(0, travel)
    if last < travel {
      // Each offset is within half a position of its pixel.
      prove scale.offset_at(scale.thumb_start(anchor)) == anchor
      rounding_keeps_up(scale, to - from, waited, offset, scale.thumb_start(offset), end, second)
      rounding_keeps_up(scale, to - from, 0, start, first, end, second)
    } else {
      // Both are drawn on their pixels, and offsets are drawn in order.
      prove scale.thumb_start(start) == first and scale.thumb_start(end) == second
      if start != end {
        thumb_keeps_gap(scale, min(start, end), max(start, end), travel)
      }

      if end != offset {
        thumb_keeps_gap(scale, min(end, offset), max(end, offset), travel)
      }
    }
  }
}

// Two offsets that are each within half a position of a pixel keep up with the gap between those.
proof fn rounding_keeps_up(
  scale: Scale,
  distance: Int,
  waited: Int,
  from: Position,
  first: Int,
  to: Position,
  second: Int,
) {
  spec travel = scale.travel()
  spec last = scale.max_offset()
  spec pixels = distance.abs() - waited
  spec gap = if distance > 0 { second - first } else { first - second }

  require max(from, to) <= last < travel
  require -travel < 2 * (from * travel - last * first) <= travel
  require -travel < 2 * (to * travel - last * second) <= travel

  claim if pixels <= gap { keeps_up(scale, distance, waited, from, to) }
}

// If what's left of a move after a wait keeps to its limits, so does the whole distance.
pub proof fn covers_whole_move(
  thumb: Thumb,
  to: Position,
  precision: Precision,
  left: Int,
  slack: Int,
  distance: Int,
  waited: Int,
) {
  spec scale = thumb.scale
  spec from = thumb.offset

  claim if left.abs() <= distance.abs() and is_slow_enough(scale, 0, left, to - from) {
    is_slow_enough(scale, 0, distance, to - from)
  }

  claim if left.abs() <= distance.abs() and is_slow_enough(scale, precision, left, to - from) {
    is_slow_enough(scale, precision, distance, to - from)
  }

  claim if (left > 0) == (distance > 0) and distance.abs() - waited <= left.abs() - slack {
    if keeps_up(scale, left, slack, from, to) { keeps_up(scale, distance, waited, from, to) }
  }
}

// A precision drag is too slow to get ahead of the pointer.
pub proof fn precision_is_no_jump(
  scale: Scale,
  precision: Precision,
  pixels: Distance,
  from: Position,
  to: Position,
) {
  require max(from, to) <= scale.max_offset()

  claim if precision > 0 and is_slow_enough(scale, precision, pixels, to - from) {
    is_no_jump(scale, pixels, from, to)
  }

  slower_is_slow_enough(scale, 0, precision, pixels, to - from)
  slower_is_slow_enough(scale, 1, precision, pixels, to - from)
  (travel, last) = (scale.travel(), scale.max_offset())
  if from != to and last >= travel and is_slow_enough(scale, 1, pixels, to - from) {
    thumb_keeps_gap(scale, min(from, to), max(from, to), pixels.abs())
  }
}

// A move that keeps to a slower speed keeps to a faster one.
pub proof fn slower_is_slow_enough(
  scale: Scale,
  fast: Precision,
  slow: Precision,
  pixels: Int,
  positions: Int,
) {
  claim if fast <= slow and is_slow_enough(scale, slow, pixels, positions) {
    is_slow_enough(scale, fast, pixels, positions)
  }
}

pub proof fn further_keeps_up(
  scale: Scale,
  distance: Int,
  from: Position,
  near: Position,
  far: Position,
) {
  require max(near, far) <= scale.max_offset()

  claim if (if distance > 0 { near <= far } else { near >= far })
      and keeps_up(scale, distance, 0, from, near) {
    keeps_up(scale, distance, 0, from, far)
  }

  if near != far {
    thumb_keeps_gap(scale, min(near, far), max(near, far), scale.travel())
  }
}

pub proof fn less_is_slow_enough(
  scale: Scale,
  precision: Precision,
  pixels: Int,
  more: Int,
  less: Int,
) {
  claim if less.abs() <= more.abs() and is_slow_enough(scale, precision, pixels, more) {
    is_slow_enough(scale, precision, pixels, less)
  }
}

// The thumb is drawn up to half a pixel from its exact place, so an ordinary drag covers at least
// half of what its distance stands for, unless it gets to an end.
pub proof fn drag_covers(scale: Scale, offset: Position, distance: Distance, positions: Int) {
  require offset <= scale.max_offset() and scale.max_offset() > 0
  require 0 <= positions and 2 * positions * scale.travel() <= distance.abs() * scale.max_offset()

  claim if distance > 0 {
    dragged(scale, offset, distance) >= min(offset + positions, scale.max_offset())
  }

  claim if distance < 0 {
    dragged(scale, offset, distance) <= max(offset - positions, 0)
  }

  last = scale.max_offset()
  travel = scale.travel()
  start = scale.thumb_start(offset)
  end = dragged(scale, offset, distance)

  // Going back, the new offset is at most half a position after its exact place.
  if distance < 0 and start + distance > 0 {
    prove 2 * end * travel <= 2 * last * (start + distance) + travel
  }

  // Going forward, it's less than half a position before it.
  if distance > 0 and start + distance < travel {
    prove 2 * end * travel > 2 * last * (start + distance) - travel
  }
}

// A pointer that's only been dragged beyond an end gets back to that end before it gets to its grab
// or passes the thumb.
pub proof fn end_is_on_way_back(grip: Grip, grab: Coordinate, thumb: Thumb) {
  require grip.anchor.offset <= thumb.scale.max_offset()

  spec end = grip.pixel_for(thumb)

  claim if grip.has_only_left(grab, thumb) and grip.has_reached_an_end(thumb) {
    grip.moved_to(end, grip.precision).has_only_left(grab, thumb)
      and if grip.pixel > grab {
        max(grab, thumb.first_pixel()) <= end <= grip.pixel
      } else {
        grip.pixel <= end <= min(grab, thumb.last_pixel())
      }
  }

  if grip.has_only_left(grab, thumb) and grip.has_reached_an_end(thumb) {
    // The end's own pixel still stands for that end.
    back = grip.moved_to(end, grip.precision)
    prove end == grab or back.has_reached_an_end(thumb)
  }
}
