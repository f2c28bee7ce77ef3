// The pointer's hold on the thumb, which says what offset each pixel stands for.
//
// Each offset is worked out from an anchor, and not from the last move or from where the thumb is
// drawn. So rounding only adds up when the anchor has to move, and its pixel stands for exactly the
// offset that was grabbed, out of the millions that may share it.

import ../layout { Coordinate }
import ../scale { Position, most_pixels }
import ../thumb { Thumb }
import ./lemmas
import ./rules { is_no_jump, is_slow_enough, keeps_up }
import ./speed {
  Precision, dragged, dragged_at_speed, hurried, is_same_speed, nudged, pixels_between,
}

// A pixel, and the offset that a pointer on that pixel stands for.
pub data Anchor { pixel: Coordinate, offset: Position }

// Pixels are screen coordinates here, so that moving the scrollbar doesn't count as a drag.
pub type Grip {
  pub readonly anchor: Anchor,
  // The anchor as it was before any changes of size, for a pointer that comes back to it.
  grab: Anchor,
  // Where the pointer was last seen.
  pub readonly pixel: Coordinate,
  pub readonly precision: Precision = 0,
}

pub fn Grip.new(pixel: Coordinate, offset: Position) -> Grip {
  grab = Anchor { pixel, offset }
  Grip { anchor: grab, grab, pixel }
}

// Pixels that scrolled nothing have to be taken back before an ordinary drag scrolls the other way.
// This forgets those that would take the pointer past the thumb, unless they're only rounding.
pub fn Grip.limit_slack(edit self, thumb: Thumb, is_forward: Bool) {
  require @anchor.offset <= thumb.scale.max_offset()

  claim @anchor.offset <= thumb.scale.max_offset() and @pixel == old @pixel
  claim @slack(thumb, is_forward) <= (thumb.longest_wait(@pixel, is_forward) - @pixel).abs()
  claim if old self == Grip(old @pixel, thumb.offset)
      or (old self).has_only_left(old @anchor.pixel, thumb) {
    self == old self
  }

  if @precision > 0 or @is_in_step(thumb) { return }
  limit = thumb.longest_wait(@pixel, is_forward)
  until = @anchor.pixel + @distance_to(thumb)
  is_too_long = if is_forward { until > limit } else { until < limit }
  if is_too_long { @regrab(limit, thumb.offset) }
}

// Moves the pointer at a speed that may be new, and returns the new offset.
pub fn Grip.move_at_speed(
  edit self,
  thumb: Thumb,
  pixel: Coordinate,
  precision: Precision,
) -> Position {
  spec scale = thumb.scale
  spec offset = thumb.offset
  spec distance = pixel - old @pixel

  require @anchor.offset <= thumb.scale.max_offset()

  claim result <= scale.max_offset() and @anchor.offset <= scale.max_offset() and @pixel == pixel
  claim (distance > 0 or result <= offset) and (distance < 0 or result >= offset)
  claim is_no_jump(scale, distance, offset, result)
  claim precision == 0 or is_slow_enough(scale, precision, distance, result - offset)
  claim precision > 0 or (old self).kept_up(thumb, pixel, result)

  // The first move keeps the grab as its anchor, and takes on any speed at once.
  claim if old self == Grip(old @pixel, offset) and distance != 0 {
    self == Grip { ..old self, pixel, precision }
      and (precision > 0 or result == dragged(scale, offset, distance))
      and (precision == 0 or result == @offset_under_pointer(thumb))
  }

  // And a move straight back undoes it.
  claim if old self == Grip { ..Grip(pixel, old @anchor.offset), pixel: old @pixel, precision }
      and offset == (old self).offset_under_pointer(thumb) {
    result == old @anchor.offset
  }

  if pixel == @pixel { return thumb.offset }
  if is_same_speed(thumb.scale, precision, @precision) { return @move_at_own_speed(thumb, pixel) }

  // The new speed applies to this move alone, or else the content would jump.
  var changed = Grip { ..Grip(@pixel, thumb.offset), precision }
  is_behind = @stays_behind_thumb(thumb, pixel)
  was_at_end = @has_reached_an_end(thumb)
  at_new_speed = changed.move_at_own_speed(thumb, pixel)
  at_old_speed = @move_at_own_speed(thumb, pixel)

  // The new anchor forgets the pixels that haven't scrolled anything. If that would let the slower
  // speed outrun the faster, the change is put off until a later move.
  gain = (at_new_speed - thumb.offset).abs() - (at_old_speed - thumb.offset).abs()
  has_gap = is_behind or (was_at_end and @has_reached_an_end(thumb))
  is_put_off = if precision < @precision { gain < 0 } else { gain > 0 or (gain == 0 and has_gap) }

  spec old_scroll = at_old_speed - offset
  proof lemmas.slower_is_slow_enough(scale, precision, @precision, distance, old_scroll)
  proof lemmas.further_keeps_up(scale, distance, offset, at_new_speed, at_old_speed)
  if is_put_off { return at_old_speed }
  self = changed
  at_new_speed
}

// Moves the pointer without changing speed, and returns the new offset.
fn Grip.move_at_own_speed(edit self, thumb: Thumb, pixel: Coordinate) -> Position {
  spec scale = thumb.scale
  spec distance = pixel - old @pixel

  require @anchor.offset <= thumb.scale.max_offset()
  require pixel != @pixel

  claim result <= scale.max_offset() and @anchor.offset <= scale.max_offset() and @pixel == pixel
  claim if distance > 0 { result >= thumb.offset } else { result <= thumb.offset }
  claim is_no_jump(scale, distance, thumb.offset, result)
  claim @precision == 0 or is_slow_enough(scale, @precision, distance, result - thumb.offset)
  claim @precision > 0 or (old self).kept_up(thumb, pixel, result)

  if @is_returning_to_grab(thumb, pixel) { return @return_to_grab(thumb, pixel) }
  if not @is_thumb_lagging(thumb, pixel) { return @follow_anchor(thumb, pixel) }

  // After growth, a lag may stand for millions of positions. To make them up would lose the
  // reader's place.
  if @precision == 0 { @keep_lag(thumb, pixel) } else { @forget_lag(thumb, pixel) }
}

// The plain drag, which goes to the offset that the pointer stands for. If that's still behind the
// thumb, nothing scrolls, so that the thumb doesn't run against the pointer.
fn Grip.follow_anchor(edit self, thumb: Thumb, pixel: Coordinate) -> Position {
  require @anchor.offset <= thumb.scale.max_offset()

  claim @precision > 0 or (old self).kept_up(thumb, pixel, result)

  spec scale = thumb.scale
  spec from = @pixel - @anchor.pixel
  spec to = pixel - @anchor.pixel
  is_forward = pixel > @pixel
  @pixel = pixel
  wanted = @offset_under_pointer(thumb)
  proof lemmas.ordinary_keeps_up(scale, @anchor.offset, from, to, thumb.offset)
  proof lemmas.ordinary_is_no_jump(scale, @anchor.offset, from, to, thumb.offset)
  proof lemmas.keeps_pace(scale, @precision, from, to, wanted - thumb.offset)
  proof lemmas.precision_is_no_jump(scale, @precision, to - from, thumb.offset, wanted)
  if is_forward { max(wanted, thumb.offset) } else { min(wanted, thumb.offset) }
}

// Heads for the grab, and takes it as the anchor again on getting there. A thumb that lags hurries,
// so that it gets there with the pointer.
fn Grip.return_to_grab(edit self, thumb: Thumb, pixel: Coordinate) -> Position {
  require max(@anchor.offset, @grab.offset) <= thumb.scale.max_offset()
  proved require pixel != @pixel and @is_returning_to_grab(thumb, pixel)

  claim (old self).kept_up(thumb, pixel, result)

  if pixel == @grab.pixel { @anchor = @grab }

  // Both anchors put the thumb on the same pixels, so that adds no slack.
  prove @slack(thumb, pixel > @pixel) <= (old self).slack(thumb, pixel > @pixel)

  if not @is_thumb_lagging(thumb, pixel) { return @follow_anchor(thumb, pixel) }
  spec from = @pixel - @anchor.pixel
  distance = pixel - @pixel
  proof lemmas.ordinary_keeps_up(thumb.scale, @anchor.offset, from, from + distance, thumb.offset)
  @pixel = pixel
  hurried(thumb, distance, @offset_under_pointer(thumb))
}

// An ordinary drag takes a lagging thumb as far as the pointer goes. The anchor stays, so the lag
// is slack for a pointer that turns back.
fn Grip.keep_lag(edit self, thumb: Thumb, pixel: Coordinate) -> Position {
  distance = pixel - @pixel
  @pixel = pixel
  nudged(thumb, distance)
}

// A precision drag starts afresh from a lagging thumb.
fn Grip.forget_lag(edit self, thumb: Thumb, pixel: Coordinate) -> Position {
  spec scale = thumb.scale
  spec distance = pixel - old @pixel

  require @anchor.offset <= thumb.scale.max_offset()
  proved require @precision > 0 and pixel != @pixel and @is_thumb_lagging(thumb, pixel)

  claim result <= scale.max_offset() and @anchor.offset <= scale.max_offset()
  claim @pixel == pixel and @precision == old @precision
  claim (result - thumb.offset) * distance.sign() > 0
  claim is_slow_enough(scale, @precision, distance, result - thumb.offset)
  claim is_no_jump(scale, distance, thumb.offset, result)

  way = (pixel - @pixel).sign()
  @regrab(@pixel, thumb.offset)
  offset = @follow_anchor(thumb, pixel)
  if offset != thumb.offset { return offset }

  // One position of the lag is kept, or else a slow drag would stall whenever growth finished one.
  @regrab(pixel, thumb.offset + way)
  proof lemmas.precision_is_no_jump(scale, @precision, distance, thumb.offset, @anchor.offset)
  @anchor.offset
}

// Moves the pointer without scrolling, and makes `until` the pixel that stands for the thumb's
// offset.
pub fn Grip.hold_thumb(edit self, thumb: Thumb, pixel: Coordinate, until: Coordinate) {
  require @anchor.offset <= thumb.scale.max_offset()

  if @pixel_for(thumb) != until { @regrab(until, thumb.offset) }
  @pixel = pixel
}

// Moves the anchor to the new offset, after a change that the pointer didn't make. A bar that has
// only moved leaves it alone.
//
// The new anchor is the pixel that stood for the old offset, and not the pointer's. That keeps any
// movement that hasn't scrolled yet, so a slow drag doesn't stall in content that grows every
// frame.
pub fn Grip.carry_over(edit self, before: Thumb, after: Thumb) {
  require @anchor.offset <= before.scale.max_offset()

  if after.scale != before.scale or after.offset != before.offset {
    @move_anchor(@pixel_for(before), before, after)
  }
}

// Moves the anchor to a pixel after a change. If the view hasn't scrolled, that spares the grab, so
// that growth doesn't cost the reader their place. Otherwise the grab's offset may be another line.
pub fn Grip.move_anchor(edit self, pixel: Coordinate, before: Thumb, after: Thumb) {
  @anchor = Anchor { pixel, offset: after.offset }
  if after.offset != before.offset { @grab = @anchor }
}

// Carries on as if the thumb had been grabbed at this pixel and offset.
fn Grip.regrab(edit self, pixel: Coordinate, offset: Position) {
  @anchor = Anchor { pixel, offset }
  @grab = @anchor
}

// Whether the pointer stands for the thumb's offset, and is short of the ends.
pub fn Grip.is_in_step(self, thumb: Thumb) -> Bool {
  require @anchor.offset <= thumb.scale.max_offset()

  @offset_under_pointer(thumb) == thumb.offset and not @has_reached_an_end(thumb)
}

// Whether the pointer has left the anchor, and gone as far as an end of the content or beyond it.
pub fn Grip.has_reached_an_end(self, thumb: Thumb) -> Bool {
  require @anchor.offset <= thumb.scale.max_offset()

  claim if result {
    @offset_under_pointer(thumb)
      == if @pixel > @anchor.pixel { thumb.scale.max_offset() } else { 0 }
  }

  distance = @pixel - @anchor.pixel
  if distance == 0 { return false }
  end = if distance > 0 { thumb.scale.max_offset() } else { 0 }
  to_end = pixels_between(thumb.scale, @anchor.offset, end, @precision)
  proof lemmas.gets_as_far(thumb.scale, @precision, distance, to_end, end - @anchor.offset)
  if distance > 0 { distance >= to_end } else { distance <= to_end }
}

// Whether an ordinary drag is heading for its grab, whose offset would still put the thumb there.
fn Grip.is_returning_to_grab(self, thumb: Thumb, pixel: Coordinate) -> Bool {
  require @anchor.offset <= thumb.scale.max_offset()

  @precision == 0
    and (@grab.pixel - @pixel).sign() == (pixel - @pixel).sign()
    and @grab.offset <= thumb.scale.max_offset()
    and pixels_between(thumb.scale, @anchor.offset, @grab.offset, @precision)
      == @grab.pixel - @anchor.pixel
}

// Whether the pointer already stands for an offset past the thumb's, on the way to `pixel`.
fn Grip.is_thumb_lagging(self, thumb: Thumb, pixel: Coordinate) -> Bool {
  require @anchor.offset <= thumb.scale.max_offset()

  owed = @offset_under_pointer(thumb) - thumb.offset
  if pixel > @pixel { owed > 0 } else { owed < 0 }
}

// Whether a move to `pixel` wouldn't yet get past the pixel that stands for the thumb's offset.
fn Grip.stays_behind_thumb(self, thumb: Thumb, pixel: Coordinate) -> Bool {
  require @anchor.offset <= thumb.scale.max_offset()

  (to_pointer, to_thumb) = (pixel - @anchor.pixel, @distance_to(thumb))
  if pixel > @pixel { to_pointer <= to_thumb } else { to_pointer >= to_thumb }
}

// The offset that the pointer stands for, which needn't be the thumb's.
pub fn Grip.offset_under_pointer(self, thumb: Thumb) -> Position {
  require @anchor.offset <= thumb.scale.max_offset()

  dragged_at_speed(thumb.scale, @anchor.offset, @pixel - @anchor.pixel, @precision)
}

// The pixel that stands for the thumb's offset.
pub fn Grip.pixel_for(self, thumb: Thumb) -> Coordinate {
  require @anchor.offset <= thumb.scale.max_offset()

  pixel = @anchor.pixel + @distance_to(thumb)
  Int(pixel.clamp(-most_pixels - 1, most_pixels))  // No pointer can go further.
}

// How far from the anchor the pointer has to be to stand for the thumb's offset.
fn Grip.distance_to(self, thumb: Thumb) -> i128 {
  require @anchor.offset <= thumb.scale.max_offset()

  pixels_between(thumb.scale, @anchor.offset, thumb.offset, @precision)
}

// The thumb was grabbed at `grab`, and has only been dragged since, at one speed.
pub spec fn Grip.has_only_left(self, grab: Coordinate, thumb: Thumb) -> Bool {
  if @anchor.offset > thumb.scale.max_offset() { return false }
  grabbed = thumb.scrolled_to(@anchor.offset)
  self == Grip { ..Grip(grab, @anchor.offset), pixel: @pixel, precision: @precision }
    and grabbed.first_pixel() <= grab <= grabbed.last_pixel()
    and thumb.offset == @offset_under_pointer(thumb)
}

// The same grip, with nothing changed but the pointer and its speed.
pub spec fn Grip.moved_to(self, pixel: Coordinate, precision: Precision) -> Grip {
  Grip { ..self, pixel, precision }
}

// How many pixels an ordinary drag has to go, forward or back, before it starts to scroll.
pub spec fn Grip.slack(self, thumb: Thumb, is_forward: Bool) -> Int {
  if @anchor.offset > thumb.scale.max_offset() { return 0 }
  if @precision > 0 or @is_in_step(thumb) { return 0 }
  to_thumb = @anchor.pixel + @distance_to(thumb) - @pixel
  max(if is_forward { to_thumb } else { -to_thumb }, 0)
}

// A move to `pixel` kept up from the thumb to an offset, once its slack was taken in.
spec fn Grip.kept_up(self, thumb: Thumb, pixel: Coordinate, to: Position) -> Bool {
  keeps_up(thumb.scale, pixel - @pixel, @slack(thumb, pixel > @pixel), thumb.offset, to)
}
