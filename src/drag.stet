// A drag of the thumb, which is a grip and, once it has got to an end, a wait.
//
// By its grip, the pointer stands for an offset. They're in step if that's the thumb's offset, and
// the pointer is short of the ends. A change or an end can put them out of step, in these ways:
// - Slack is the pixels that an ordinary drag still has to go, the way that it's moving, to get to
//   the pixel that stands for the thumb's offset. They scroll nothing.
// - A move stays behind the thumb if it doesn't get past that pixel, at either speed.
// - The thumb lags if the pointer is already past it, and stands for an offset that's further on.
//   So the same gap is a lag for a move one way, and slack for a move the other way.
// - The thumb waits from when it gets to an end until the pointer comes back. The other three are
//   worked out from the anchor, but a wait is remembered, so it outlasts a change of speed.

import ./drag/grip { Grip }
import ./drag/lemmas
import ./drag/rules { is_no_jump, is_slow_enough, keeps_up }
import ./drag/speed { Precision }
import ./drag/wait { Wait }
import ./layout { Coordinate }
import ./scale { Position }
import ./thumb { Thumb }

pub type Drag { pub readonly grip: Grip, wait: Wait? = none }

pub fn Drag.new(pixel: Coordinate, offset: Position) -> Drag { Drag { grip: Grip(pixel, offset) } }

// Moves the pointer, and returns the new offset. The move first goes through any wait, then has its
// slack limited, and then scrolls by what's left of it.
pub fn Drag.move(edit self, thumb: Thumb, pixel: Coordinate, precision: Precision) -> Position {
  spec scale = thumb.scale
  spec distance = pixel - old @grip.pixel
  spec most_waited = (thumb.longest_wait(old @grip.pixel, distance > 0) - old @grip.pixel).abs()

  require @grip.anchor.offset <= thumb.scale.max_offset()

  claim result <= scale.max_offset()
    and @grip.anchor.offset <= scale.max_offset()
    and @grip.pixel == pixel
  claim (distance > 0 or result <= thumb.offset) and (distance < 0 or result >= thumb.offset)
  claim is_no_jump(scale, distance, thumb.offset, result)
  claim precision == 0 or is_slow_enough(scale, precision, distance, result - thumb.offset)
  claim precision > 0 or keeps_up(scale, distance, most_waited, thumb.offset, result)

  // The first move keeps the grab as its anchor, and takes on any speed at once.
  claim if old self == Drag(old @grip.pixel, thumb.offset) and distance != 0 {
    @wait is none
      and @grip == (old @grip).moved_to(pixel, precision)
      and result == @grip.offset_under_pointer(thumb)
  }

  // And a move straight back undoes it.
  claim if (old self).has_only_left(pixel, thumb) and precision == old @grip.precision {
    result == old @grip.anchor.offset
  }

  if pixel == @grip.pixel { return thumb.offset }
  @approach_thumb(thumb, pixel)
  if pixel != @grip.pixel { @grip.limit_slack(thumb, is_forward: pixel > @grip.pixel) }

  spec left = pixel - @grip.pixel
  spec slack = @grip.slack(thumb, left > 0)
  offset = @grip.move_at_speed(thumb, pixel, precision)
  proof lemmas.covers_whole_move(thumb, offset, precision, left, slack, distance, most_waited)

  if @wait is some(wait) {
    @wait = wait.after_move(@grip, thumb, thumb.scrolled_to(offset), precision)
  }

  offset
}

// Takes the pointer through as much of a move as the thumb waits for.
fn Drag.approach_thumb(edit self, thumb: Thumb, pixel: Coordinate) {
  require @grip.anchor.offset <= thumb.scale.max_offset()

  claim @grip.anchor.offset <= thumb.scale.max_offset()
  claim min(old @grip.pixel, pixel) <= @grip.pixel <= max(old @grip.pixel, pixel)
  claim if old self == Drag(old @grip.pixel, thumb.offset) { self == old self }
  claim if (old self).has_only_left(pixel, thumb) {
    @grip == (old @grip).moved_to(@grip.pixel, old @grip.precision) and @has_only_left(pixel, thumb)
  }

  proof lemmas.end_is_on_way_back(@grip, pixel, thumb)
  if @current_wait(thumb) is some(wait) { @wait = wait.after_approach(edit @grip, thumb, pixel) }
}

// Carries the drag on from a change that the pointer didn't make.
pub fn Drag.carry_over(edit self, before: Thumb, after: Thumb) {
  require @grip.anchor.offset <= before.scale.max_offset()

  claim @grip.anchor.offset <= after.scale.max_offset() and @grip.pixel == old @grip.pixel
  claim if after.scale != before.scale or after.offset != before.offset {
    @grip.anchor.offset == after.offset
  }

  wait = @current_wait(before) else return @grip.carry_over(before, after)
  @wait = wait.after_change(edit @grip, before, after)
}

// A wait isn't started by the move that gets to an end, but by the next move or change.
fn Drag.current_wait(self, thumb: Thumb) -> Wait? {
  require @grip.anchor.offset <= thumb.scale.max_offset()

  @wait else Wait.start(@grip, thumb)
}

// The thumb was grabbed at `grab`, and has only been dragged since, at one speed and with no wait.
pub spec fn Drag.has_only_left(self, grab: Coordinate, thumb: Thumb) -> Bool {
  @wait is none and @grip.has_only_left(grab, thumb)
}
