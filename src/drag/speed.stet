// The arithmetic of a drag's speeds, which turns pixels into positions. Nothing here has any state.

import ../scale { Position, Scale, most_pixels }
import ../thumb { Thumb }
import ./lemmas
import ./rules { is_no_jump, keeps_up, pixels_to_cross, precise_scroll }

// How many times the drag is slowed by `slowdown`. An ordinary drag's is 0.
pub type Precision = Int where it >= 0

const slowdown = 10

// The pixels from one coordinate to another.
pub type Distance = Int where -2 * most_pixels - 1 <= it <= 2 * most_pixels + 1

// Where a drag of this many pixels gets to from an offset.
pub fn dragged_at_speed(
  scale: Scale,
  offset: Position,
  distance: Distance,
  precision: Precision,
) -> Position {
  require offset <= scale.max_offset()

  spec exact = offset + precise_scroll(scale, precision, distance)

  claim result <= scale.max_offset()
  claim precision == 0 or result == exact.clamp(0, scale.max_offset())

  if distance == 0 or scale.max_offset() == 0 { return offset }
  if precision == 0 { return dragged(scale, offset, distance) }
  dragged_precisely(scale, offset, distance, precision)
}

// How far a drag has to go to scroll from one offset to another.
pub fn pixels_between(scale: Scale, from: Position, to: Position, precision: Precision) -> i128 {
  require from <= scale.max_offset() and to <= scale.max_offset()

  // At any speed, the pointer has at least as far to go to an end as the thumb has.
  claim if to == 0 { result <= -scale.thumb_start(from) }
  claim if to == scale.max_offset() { result >= scale.travel() - scale.thumb_start(from) }
  claim precision == 0
    or result.abs() * scale.max_offset() >= (to - from).abs() * pixels_to_cross(scale, precision)

  if to == from { return 0 }
  if precision == 0 { return scale.thumb_start(to) - scale.thumb_start(from) }

  // Positions were rounded toward `from`, so pixels are rounded away from it.
  stretched = i128(to - from) * stretched_travel(scale, precision)
  stretched.div_round(scale.max_offset(), :up) else never
}

// Where an ordinary drag gets to.
pub fn dragged(scale: Scale, offset: Position, distance: Distance) -> Position {
  require offset <= scale.max_offset()

  claim if distance > 0 { result >= offset }
  claim if distance < 0 { result <= offset }

  scale.offset_at(scale.thumb_start(offset) + distance)
}

// Drags by at least one position, or else small moves would get nowhere in short content.
pub fn nudged(thumb: Thumb, distance: Distance) -> Position {
  claim is_no_jump(thumb.scale, distance, thumb.offset, result)
  claim keeps_up(thumb.scale, distance, 0, thumb.offset, result)

  (scale, offset) = (thumb.scale, thumb.offset)
  proof lemmas.ordinary_keeps_up(scale, offset, 0, distance, offset)
  moved = dragged(scale, offset, distance)
  if moved != offset { moved } else { scale.nearest_offset(i128(offset) + distance.sign()) }
}

// Drags as near to `wanted` as it can without a jump. This rounds up, since a thumb that fell any
// further behind might not get back to the grab with the pointer.
pub fn hurried(thumb: Thumb, distance: Distance, wanted: Position) -> Position {
  require wanted <= thumb.scale.max_offset()

  claim is_no_jump(thumb.scale, distance, thumb.offset, result)
  claim if (wanted - thumb.offset) * distance.sign() > 0 {
    (result - thumb.offset) * distance.sign() >= 0
      and (result == wanted or keeps_up(thumb.scale, distance, 0, thumb.offset, result))
  }

  (scale, offset) = (thumb.scale, thumb.offset)
  if scale.max_offset() < scale.travel() {
    most = (i128(distance.abs()) * scale.max_offset()).div_round(scale.travel(), :up) else never
    return Int(i128(wanted).clamp(offset - most, offset + most))
  }

  pixels = scale.thumb_start(wanted) - scale.thumb_start(offset)
  if pixels.abs() <= distance.abs() { wanted } else { dragged(scale, offset, distance) }
}

fn dragged_precisely(
  scale: Scale,
  offset: Position,
  distance: Distance,
  precision: Precision,
) -> Position {
  require offset <= scale.max_offset() and scale.max_offset() > 0

  claim result <= scale.max_offset()
  claim precision == 0
    or result == (offset + precise_scroll(scale, precision, distance)).clamp(0, scale.max_offset())
  claim if distance > 0 { offset <= result <= dragged(scale, offset, distance) }
  claim if distance < 0 { dragged(scale, offset, distance) <= result <= offset }

  pixels = stretched_travel(scale, precision)
  positions = i128(distance.abs()) * scale.max_offset() / pixels
  proof lemmas.drag_covers(scale, offset, distance, positions)
  scale.nearest_offset(if distance > 0 { offset + positions } else { offset - positions })
}

// All the steps from the slowest outward have one speed.
pub fn is_same_speed(scale: Scale, one: Precision, other: Precision) -> Bool {
  if one == 0 or other == 0 or scale.max_offset() == 0 { return one == other }
  stretched_travel(scale, one) == stretched_travel(scale, other)
}

// How many pixels a precision drag takes to cross the content. After the first slowdown, it stops
// slowing at one position a pixel, where every offset can be reached.
fn stretched_travel(scale: Scale, precision: Precision) -> Int {
  require scale.max_offset() > 0

  claim result >= slowdown * scale.travel() > 0
  claim precision == 0 or result == pixels_to_cross(scale, precision)

  var pixels = slowdown * scale.travel()
  longest = max(pixels, scale.max_offset())
  for done in 1..precision {
    // No step so far has got to the slowest speed.
    invariant pixels == scale.travel() * Int(10).power(done) and pixels <= longest

    proof power_grows_with_exponent(10, done + 1, precision)
    if pixels > longest / slowdown { return longest }
    pixels *= slowdown
  }

  pixels
}
