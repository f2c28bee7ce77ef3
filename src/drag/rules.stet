// What the claims say about how far a drag scrolls. The speeds are spelled out again here, and not
// taken from speed.stet, so that one slip can't change both the code and its check.

import ../scale { Position, Scale }

// Between two offsets, the thumb went with the pointer for all of a distance but the pixels that it
// waited, or else got to an end. Where a position is longer than a pixel, it may fall short by less
// than a position.
pub spec fn keeps_up(
  scale: Scale,
  distance: Int,
  waited: Int,
  from: Position,
  to: Position,
) -> Bool {
  if max(from, to) > scale.max_offset() { return false }
  pixels = distance.abs() - waited
  if pixels <= 0 or to == if distance > 0 { scale.max_offset() } else { 0 } { return true }
  (low, high) = if distance > 0 { (from, to) } else { (to, from) }
  if scale.max_offset() < scale.travel() {
    return (high - low + 1) * scale.travel() > pixels * scale.max_offset()
  }

  scale.thumb_start(high) - scale.thumb_start(low) >= pixels
}

// Between two offsets, the thumb went no further than this many pixels. Where a position is longer
// than a pixel, that's rounded up to a whole position.
pub spec fn is_no_jump(scale: Scale, pixels: Int, from: Position, to: Position) -> Bool {
  if max(from, to) > scale.max_offset() { return false }
  if scale.max_offset() < scale.travel() { return is_slow_enough(scale, 0, pixels, to - from) }
  (scale.thumb_start(to) - scale.thumb_start(from)).abs() <= pixels.abs()
}

// A drag that went this many pixels scrolled no faster than its speed. The last position may be one
// that earlier moves had begun.
pub spec fn is_slow_enough(scale: Scale, precision: Int, pixels: Int, positions: Int) -> Bool {
  positions == 0
    or (positions.abs() - 1) * pixels_to_cross(scale, precision) < pixels.abs() * scale.max_offset()
}

// Each step of precision is ten times slower, but those after the first stop at a position a pixel.
pub spec fn pixels_to_cross(scale: Scale, precision: Int) -> Int {
  min(scale.travel() * Int(10).power(precision), max(10 * scale.travel(), scale.max_offset()))
}

// How far a precision drag scrolls from its anchor, if no end is in the way.
pub spec fn precise_scroll(scale: Scale, precision: Int, distance: Int) -> Int {
  if scale.max_offset() == 0 { return 0 }
  distance * scale.max_offset() / pixels_to_cross(scale, precision)
}
