// A drag of the thumb.
//
// Each offset is worked out from an anchor, and not from the last move or from where the thumb is
// drawn. So rounding never adds up, and the anchor's pixel stands for exactly the offset that was
// grabbed, out of the millions that may share it.

import ./layout { Coordinate }
import ./scale { Position, Scale }

// Pixels are screen coordinates here, so that moving the scrollbar doesn't count as a drag.
pub type Drag {
  anchor_pixel: Coordinate,
  pub readonly anchor_offset: Position,
  // Where the pointer was last seen.
  pub readonly pixel: Coordinate,
}

pub fn Drag.new(pixel: Coordinate, offset: Position) -> Drag {
  Drag { anchor_pixel: pixel, anchor_offset: offset, pixel }
}

// Moves the pointer while the content is at `offset`, and returns the new offset.
pub fn Drag.move(edit self, scale: Scale, offset: Position, pixel: Coordinate) -> Position {
  require offset <= scale.max_offset() and @anchor_offset <= scale.max_offset()

  claim result <= scale.max_offset() and @anchor_offset <= scale.max_offset()

  if pixel == @pixel { return offset }
  @pixel = pixel
  @offset_under_pointer(scale)
}

fn Drag.offset_under_pointer(self, scale: Scale) -> Position {
  require @anchor_offset <= scale.max_offset()

  claim result <= scale.max_offset()

  distance = @pixel - @anchor_pixel
  if distance == 0 { return @anchor_offset }
  scale.offset_at(scale.thumb_start(@anchor_offset) + distance)
}
