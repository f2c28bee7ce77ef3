// A drag of the thumb.
//
// Each offset is worked out from an anchor, and not from the last move or from where the thumb is
// drawn. So rounding never adds up, and the anchor's pixel stands for exactly the offset that was
// grabbed, out of the millions that may share it.

import ./layout { Coordinate }
import ./scale { Position, Scale }

// How many times the drag is slowed by `slowdown`. An ordinary drag's is 0.
pub type Precision = Int where it >= 0

const slowdown = 10

// Pixels are screen coordinates here, so that moving the scrollbar doesn't count as a drag.
pub type Drag {
  anchor_pixel: Coordinate,
  pub readonly anchor_offset: Position,
  // Where the pointer was last seen.
  pub readonly pixel: Coordinate,
  precision: Precision = 0,
}

pub fn Drag.new(pixel: Coordinate, offset: Position) -> Drag {
  Drag { anchor_pixel: pixel, anchor_offset: offset, pixel }
}

// Moves the pointer while the content is at `offset`, and returns the new offset.
pub fn Drag.move(
  edit self,
  scale: Scale,
  offset: Position,
  pixel: Coordinate,
  precision: Precision,
) -> Position {
  require offset <= scale.max_offset() and @anchor_offset <= scale.max_offset()

  claim result <= scale.max_offset() and @anchor_offset <= scale.max_offset()

  if pixel == @pixel { return offset }

  // The new speed applies to this move alone, or else the content would jump.
  if precision != @precision { self = Drag { ..Drag(@pixel, offset), precision } }
  @pixel = pixel
  @offset_under_pointer(scale)
}

fn Drag.offset_under_pointer(self, scale: Scale) -> Position {
  require @anchor_offset <= scale.max_offset()

  claim result <= scale.max_offset()

  distance = @pixel - @anchor_pixel
  if distance == 0 or scale.max_offset() == 0 { return @anchor_offset }
  if @precision == 0 {
    return scale.offset_at(scale.thumb_start(@anchor_offset) + distance)
  }

  positions = i128(distance) * scale.max_offset() / stretched_travel(scale, @precision)
  scale.nearest_offset(@anchor_offset + positions)
}

// How many pixels a precision drag takes to cross the content. After the first slowdown, it stops
// slowing at one position a pixel, where every offset can be reached.
fn stretched_travel(scale: Scale, precision: Precision) -> Int {
  require scale.max_offset() > 0

  claim result >= slowdown * scale.travel() > 0

  var pixels = slowdown * scale.travel()
  longest = max(pixels, scale.max_offset())
  for _ in 1..precision {
    if pixels > longest / slowdown { return longest }
    pixels *= slowdown
  }

  pixels
}
