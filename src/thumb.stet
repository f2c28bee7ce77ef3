// Where the thumb is on screen. Hits, paging and drags all compare the pointer with its edges, so
// pixels are screen coordinates here, as the pointer's are.

import ./layout { Coordinate }
import ./scale { Position, Scale, most_pixels }

pub data Thumb { scale: Scale, offset: Position, track_start: Coordinate }
  where offset <= scale.max_offset() and track_start + (scale.track - 1) <= most_pixels

// Where a pixel is along the bar, compared with the thumb.
pub type Side = before | on | after

// The same thumb, once the view has scrolled to another offset.
pub fn Thumb.scrolled_to(self, offset: Position) -> Thumb {
  require offset <= @scale.max_offset()

  Thumb { ..self, offset }
}

// The thumb's first pixel and its last.
inline fn Thumb.edges(self) -> (Coordinate, Coordinate) {
  (start, length) = @scale.thumb_span(@offset)
  (@track_start + start, @track_start + start + (length - 1))
}

pub fn Thumb.first_pixel(self) -> Coordinate { @track_start + @scale.thumb_start(@offset) }

pub fn Thumb.last_pixel(self) -> Coordinate { @edges().1 }

pub fn Thumb.side_of(self, pixel: Coordinate) -> Side {
  (first, last) = @edges()
  if pixel < first { :before } else if pixel <= last { :on } else { :after }
}

// The pixel that's `spot` pixels into the thumb, or the nearest one that's on it.
pub fn Thumb.pixel_at(self, spot: Int) -> Coordinate {
  claim @first_pixel() <= result <= @last_pixel()

  (first, last) = @edges()
  first + spot.clamp(0, last - first)
}

// The furthest that a pointer can go from `pixel`, forward or back, while the thumb waits for it.
// That's to the thumb's far edge, or nowhere if it has already passed that.
pub fn Thumb.longest_wait(self, pixel: Coordinate, is_forward: Bool) -> Coordinate {
  if is_forward { max(pixel, @last_pixel()) } else { min(pixel, @first_pixel()) }
}
