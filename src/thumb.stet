// Where the thumb is on screen. Hits, paging and drags all compare the pointer with its edges, so
// pixels are screen coordinates here, as the pointer's are.

import ./layout { Coordinate }
import ./scale { Position, Scale, most_pixels }

pub data Thumb { scale: Scale, offset: Position, track_start: Coordinate }
  where offset <= scale.max_offset() and track_start + (scale.track - 1) <= most_pixels

// Where a pixel is along the bar, compared with the thumb.
pub type Side = before | on | after

// The same thumb, once the view has scrolled to another offset.
pub fn Thumb.scrolled_to(self, offset: Position) -> Thumb {
  require offset <= @scale.max_offset()

  Thumb { ..self, offset }
}

pub fn Thumb.first_pixel(self) -> Coordinate { @track_start + @scale.thumb_start(@offset) }

pub fn Thumb.last_pixel(self) -> Coordinate { @first_pixel() + (@scale.thumb_length() - 1) }

pub fn Thumb.side_of(self, pixel: Coordinate) -> Side {
  first = @first_pixel()
  if pixel < first { :before } else if pixel < first + @scale.thumb_length() { :on } else { :after }
}

// The pixel that's `spot` pixels into the thumb, or the nearest one that's on it.
pub fn Thumb.pixel_at(self, spot: Int) -> Coordinate {
  claim @first_pixel() <= result <= @last_pixel()

  @first_pixel() + spot.clamp(0, @scale.thumb_length() - 1)
}

// The furthest that a pointer can go from `pixel`, forward or back, while the thumb waits for it.
// That's to the thumb's far edge, or nowhere if it has already passed that.
pub fn Thumb.longest_wait(self, pixel: Coordinate, is_forward: Bool) -> Coordinate {
  if is_forward { max(pixel, @last_pixel()) } else { min(pixel, @first_pixel()) }
}
