// A drag of the thumb.

import ./drag/grip { Grip, end_is_on_way_back }
import ./drag/lemmas
import ./drag/rules { is_no_jump, is_slow_enough, keeps_up }
import ./drag/speed { Precision }
import ./drag/wait { Wait }
import ./layout { Coordinate }
import ./scale { Position }
import ./thumb { Thumb }

pub type Drag { pub readonly grip: Grip, wait: Wait? = none }

pub fn Drag.new(pixel: Coordinate, offset: Position) -> Drag { Drag { grip: Grip(pixel, offset) } }

// Moves the pointer, and returns the new offset.
pub fn Drag.move(edit self, thumb: Thumb, pixel: Coordinate, precision: Precision) -> Position {
  spec scale = thumb.scale
  spec distance = pixel - old @grip.pixel
  spec most_waited = (thumb.longest_wait(old @grip.pixel, distance > 0) - old @grip.pixel).abs()

  require @grip.anchor.offset <= thumb.scale.max_offset()

  claim result <= scale.max_offset()
    and @grip.anchor.offset <= scale.max_offset()
    and @grip.pixel == pixel
  claim (distance > 0 or result <= thumb.offset) and (distance < 0 or result >= thumb.offset)
  claim is_no_jump(scale, distance, thumb.offset, result)
  claim precision == 0 or is_slow_enough(scale, precision, distance, result - thumb.offset)
  claim precision > 0 or keeps_up(scale, distance, most_waited, thumb.offset, result)

  // The first move keeps the grab as its anchor, and takes on any speed at once.
  claim if old self == Drag(old @grip.pixel, thumb.offset) and distance != 0 {
    @wait is none
      and @grip == (old @grip).moved_to(pixel, precision)
      and result == @grip.offset_under_pointer(thumb)
  }

  // And a move straight back undoes it.
  claim if (old self).has_only_left(pixel, thumb) and precision == old @grip.precision {
    result == old @grip.anchor.offset
  }

  if pixel == @grip.pixel { return thumb.offset }
  @approach_thumb(thumb, pixel)
  if pixel != @grip.pixel { @grip.limit_slack(thumb, is_forward: pixel > @grip.pixel) }

  spec left = pixel - @grip.pixel
  spec slack = @grip.slack(thumb, left > 0)
  offset = @grip.move_at_speed(thumb, pixel, precision)
  proof lemmas.covers_whole_move(thumb, offset, precision, left, slack, distance, most_waited)

  if edit @wait is some(wait) and precision == 0 { wait.was_ordinary = true }
  if offset != thumb.offset and @has_caught_up(thumb.scrolled_to(offset)) { @wait = none }
  offset
}

// Starts a wait, if the pointer has got to an end.
fn Drag.notice_end(edit self, thumb: Thumb) {
  require @grip.anchor.offset <= thumb.scale.max_offset()

  if @wait is not none or not @grip.has_reached_an_end(thumb) { return }
  pixel = @grip.pixel_for(thumb)
  @wait = Wait {
    is_forward: @grip.pixel > @grip.anchor.pixel,
    pixel,
    spot: pixel - thumb.first_pixel(),
    was_ordinary: @grip.precision == 0,
  }
}

// Takes the pointer through as much of a move as the thumb waits for, which is the same at any
// speed.
fn Drag.approach_thumb(edit self, thumb: Thumb, pixel: Coordinate) {
  require @grip.anchor.offset <= thumb.scale.max_offset()

  claim @grip.anchor.offset <= thumb.scale.max_offset()
  claim min(old @grip.pixel, pixel) <= @grip.pixel <= max(old @grip.pixel, pixel)
  claim if old self == Drag(old @grip.pixel, thumb.offset) { self == old self }
  claim if (old self).has_only_left(pixel, thumb) {
    @grip == (old @grip).moved_to(@grip.pixel, old @grip.precision) and @has_only_left(pixel, thumb)
  }

  proof end_is_on_way_back(@grip, pixel, thumb)
  @notice_end(thumb)
  wait = @wait else return
  if (pixel > @grip.pixel) == wait.is_forward and wait.is_beyond(@grip.pixel, thumb) { return }

  // If a change has taken the pointer's spot past it, the wait ends where the pointer is.
  until =
    between(wait.until(thumb), @grip.pixel, thumb.longest_wait(@grip.pixel, not wait.is_forward))
  @grip.hold_thumb(thumb, between(pixel, @grip.pixel, until), until)
  if @grip.pixel == until { @wait = none }
}

// Whether a drag that has scrolled on into new content has left the thumb nothing to wait for.
fn Drag.has_caught_up(self, thumb: Thumb) -> Bool {
  require @grip.anchor.offset <= thumb.scale.max_offset()

  wait = @wait else return false

  // A precision drag's thumb doesn't keep up with the pointer, so anywhere along the bar will do.
  if not wait.was_ordinary {
    return 0 < thumb.offset < thumb.scale.max_offset()
      and 0 <= @grip.pixel - thumb.track_start < thumb.scale.track
  }

  @grip.precision == 0 and @grip.is_in_step(thumb) and @grip.pixel_for(thumb) == wait.until(thumb)
}

// Carries the drag on from a change that the pointer didn't make.
pub fn Drag.carry_over(edit self, before: Thumb, after: Thumb) {
  require @grip.anchor.offset <= before.scale.max_offset()

  claim @grip.anchor.offset <= after.scale.max_offset() and @grip.pixel == old @grip.pixel
  claim if after.scale != before.scale or after.offset != before.offset {
    @grip.anchor.offset == after.offset
  }

  @notice_end(before)
  if edit @wait is some(wait) and wait.was_ordinary {
    // At an end, the pointer keeps its spot on the thumb instead. Each new line takes the thumb a
    // whole pixel off the end, and those would add up.
    wait.pixel = none
    @grip.move_anchor(wait.until(after), before, after)
  } else {
    @grip.carry_over(before, after)
  }

  if @wait is some(wait) and wait.until(after) == @grip.pixel { @wait = none }
}

// The nearest pixel to `pixel` from `one` to `other`, which may be in either order.
fn between(pixel: Coordinate, one: Coordinate, other: Coordinate) -> Coordinate {
  pixel.clamp(min(one, other), max(one, other))
}

// The thumb was grabbed at `grab`, and has only been dragged since, at one speed and with no wait.
pub spec fn Drag.has_only_left(self, grab: Coordinate, thumb: Thumb) -> Bool {
  @wait is none and @grip.has_only_left(grab, thumb)
}
