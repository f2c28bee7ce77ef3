// The thumb's wait for a pointer that has gone as far as an end of the content, or beyond it.
//
// A drag has to remember this. Growth can take the end past the pointer, and a change of speed
// moves the anchor, so neither of those shows whether the pointer has come back.

import ../layout { Coordinate }
import ../thumb { Thumb }

pub data Wait {
  // Whether the pointer went to the far end, and not to the start.
  is_forward: Bool,
  // Where the pointer has to come back to. It's none once that's the pointer's spot on the thumb.
  pixel: Coordinate?,
  // How far into the thumb the pointer was when they got to the end.
  spot: Int,
  // Whether the drag has been an ordinary one at any time since.
  was_ordinary: Bool,
}

// The pixel that the pointer has to come back to.
pub fn Wait.until(self, thumb: Thumb) -> Coordinate { @pixel else thumb.pixel_at(@spot) }

// Whether a pointer at `pixel` has yet to come back.
pub fn Wait.is_beyond(self, pixel: Coordinate, thumb: Thumb) -> Bool {
  if @is_forward { pixel > @until(thumb) } else { pixel < @until(thumb) }
}
