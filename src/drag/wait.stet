// The thumb's wait for a pointer that has gone as far as an end of the content, or beyond it.
//
// A drag has to remember this. Growth can take the end past the pointer, and a change of speed
// moves the anchor, so neither of those shows whether the pointer has come back.
//
// A wait begins in `Wait.start`. Only the three `after_` methods change it, and each returns none
// if that ends it.

import ../layout { Coordinate }
import ../thumb { Thumb }
import ./grip { Grip }
import ./speed { Precision }

pub type Wait {
  // Whether the pointer went to the far end, and not to the start.
  is_forward: Bool,
  // How far into the thumb the pointer was when they got to the end.
  spot: Int,
  stage: Stage,
}

// A wait only goes down this list. Until the last stage, it's for the pixel where the pointer was
// when the thumb got to the end.
type Stage =
  // The drag has been precise ever since.
  | precise(Coordinate)
  // It has been ordinary at some time since.
  | ordinary(Coordinate)
  // There has been a change after that, so the wait is for the pointer's spot on the thumb.
  | on_spot

// Starts a wait, if the pointer has got to an end.
pub fn Wait.start(grip: Grip, thumb: Thumb) -> Wait? {
  require grip.anchor.offset <= thumb.scale.max_offset()

  if not grip.has_reached_an_end(thumb) { return none }
  pixel = grip.pixel_for(thumb)
  Wait {
    is_forward: grip.pixel > grip.anchor.pixel,
    spot: pixel - thumb.first_pixel(),
    stage: if grip.precision == 0 { :ordinary(pixel) } else { :precise(pixel) },
  }
}

// Takes the pointer through as much of a move to `pixel` as the thumb waits for, which is the same
// at any speed. The wait ends if the pointer gets back.
pub fn Wait.after_approach(self, edit grip: Grip, thumb: Thumb, pixel: Coordinate) -> Wait? {
  require grip.anchor.offset <= thumb.scale.max_offset()

  from = grip.pixel
  if (pixel > from) == @is_forward and @is_beyond(from, thumb) { return self }

  // If a change has taken the pointer's spot past it, the wait ends where the pointer is.
  until = between(@until(thumb), from, thumb.longest_wait(from, not @is_forward))
  grip.hold_thumb(thumb, between(pixel, from, until), until)
  if grip.pixel == until { none } else { self }
}

// Takes note of a move that asked for this precision. The wait ends if the move scrolled on into
// new content, and the thumb has caught up.
pub fn Wait.after_move(
  self,
  grip: Grip,
  before: Thumb,
  after: Thumb,
  precision: Precision,
) -> Wait? {
  require grip.anchor.offset <= after.scale.max_offset()

  var wait = self
  if precision == 0 and @stage is :precise(pixel) { wait.stage = :ordinary(pixel) }
  if after.offset != before.offset and wait.has_caught_up(grip, after) { none } else { wait }
}

// Carries the grip on from a change that the pointer didn't make. The wait ends if that brings the
// pixel that it's for to the pointer.
pub fn Wait.after_change(self, edit grip: Grip, before: Thumb, after: Thumb) -> Wait? {
  require grip.anchor.offset <= before.scale.max_offset()

  var wait = self
  match @stage {
    :precise(_) => grip.carry_over(before, after)
    :ordinary(_) | :on_spot => {
      // Each new line takes the thumb a whole pixel off the end. If the anchor were carried over,
      // those would add up, and the pointer would lose its spot.
      wait.stage = :on_spot
      grip.move_anchor(wait.until(after), before, after)
    }
  }

  if wait.until(after) == grip.pixel { none } else { wait }
}

// The pixel that the pointer has to come back to.
fn Wait.until(self, thumb: Thumb) -> Coordinate {
  match @stage {
    :precise(pixel) | :ordinary(pixel) => pixel
    :on_spot => thumb.pixel_at(@spot)
  }
}

// Whether a pointer at `pixel` has yet to come back.
fn Wait.is_beyond(self, pixel: Coordinate, thumb: Thumb) -> Bool {
  if @is_forward { pixel > @until(thumb) } else { pixel < @until(thumb) }
}

// Whether a drag that has scrolled on into new content has left the thumb nothing to wait for.
fn Wait.has_caught_up(self, grip: Grip, thumb: Thumb) -> Bool {
  require grip.anchor.offset <= thumb.scale.max_offset()

  // A precision drag's thumb doesn't keep up with the pointer, so anywhere along the bar will do.
  if @stage is :precise(_) {
    return 0 < thumb.offset < thumb.scale.max_offset()
      and 0 <= grip.pixel - thumb.track_start < thumb.scale.track
  }

  grip.precision == 0 and grip.is_in_step(thumb) and grip.pixel_for(thumb) == @until(thumb)
}

// The nearest pixel to `pixel` from `one` to `other`, which may be in either order.
fn between(pixel: Coordinate, one: Coordinate, other: Coordinate) -> Coordinate {
  pixel.clamp(min(one, other), max(one, other))
}
