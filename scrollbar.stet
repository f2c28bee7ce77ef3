// A scrollbar for documents with billions of positions. It does no drawing and reads no clock: the
// caller passes in events, and gets back rectangles and an offset.
//
// A position is whatever the caller scrolls by, such as a line, a row or a byte.

pub module

must only panic explicitly

import ./src/drag { Drag }
import ./src/drag/rules { is_no_jump, is_slow_enough, keeps_up }
import ./src/drag/speed { Precision }
import ./src/edits { Batch, are_in_order, are_within, growth, is_removed, moved }
import ./src/layout { Layout }
import ./src/markers { Markers, all_fit, have_moved, on_kept, on_removed }
import ./src/markers/clusters { drawn_clusters }
import ./src/markers/hits { cluster_near }
import ./src/markers/pixels
import ./src/markers/cluster_rules { are_apart, distance_from, is_preferred, stands_for_members }
import ./src/paging { Direction, Paging, page_toward }
import ./src/scale { Scale }
import ./src/thumb { Thumb }

pub type Axis = layout.Axis
pub type BadBounds = layout.BadBounds
pub type BadEdits = edits.BadEdits
pub type Cluster = pixels.Cluster
pub type Coordinate = layout.Coordinate
pub type Edit = edits.Edit
pub type Extent = scale.Extent
pub type Interval = paging.Interval
pub type Marker = markers.Marker
pub type Position = scale.Position
pub type Rect = layout.Rect

// Sizes are in pixels.
pub data Options {
  axis: Axis = :vertical,
  // The thumb is only shorter than this if it would otherwise have no room to move.
  min_thumb: Extent = 24,
  // How much of the bounds' right side, or bottom if the bar is horizontal, is kept for markers.
  marker_lane: Extent = 6,
  // The length of a marker's rectangle along the bar, unless the lane is shorter.
  marker_length: Extent = 1,
  // How far along the lane a press can miss a cluster's rectangle by, and still hit it.
  marker_reach: Size = 3,
  // A precision drag gets ten times slower for each such distance to the side of the bounds.
  precision_step: Extent = 32,
  // How long a press on the track is held before it starts to repeat.
  repeat_delay: Interval = 400ms,
  repeat_interval: Interval = 50ms,
}

// Where the pointer was at an event, in the same coordinates as the bounds.
pub data Pointer {
  x: Coordinate,
  y: Coordinate,
  // The time since any fixed moment, such as the start of the program.
  time: Duration,
  // Whether the user is asking for a precision drag, for example by holding Shift.
  is_precise: Bool = false,
}

// What's at a point.
pub type Hit = nothing | thumb | before_thumb | after_thumb | cluster(Cluster)

type Gesture = idle | dragging(Drag) | paging(Paging)

pub type Scrollbar {
  options: Options,
  layout: Layout,
  scale: Scale,
  markers: Markers = Markers(),
  gesture: Gesture = :idle,
  // The first position that's in view.
  pub readonly offset: Position = 0,
}
  claim @offset <= @scale.max_offset()
  claim if @gesture is :dragging(held) { held.grip.anchor.offset <= @scale.max_offset() }
  claim @scale.track == @layout.length and @scale.min_thumb == @options.min_thumb
  claim @scale.wanted_marker_length == @options.marker_length
  claim @layout.axis == @options.axis and @layout.marker_thickness == @options.marker_lane
  claim every pub method { @options == old @options }
  claim every pub method except [set_bounds] { identical(@layout, old @layout) }
  claim every pub method except [set_content, apply_edits] {
    @scale.length == old @scale.length and @scale.page == old @scale.page
  }
  claim every pub method except [press, move, release, cancel, tick] {
    is_same_press(old @gesture, @gesture)
  }
  claim every pub method except [add_markers, retain_markers, apply_edits] {
    identical(@markers, old @markers)
  }

// Makes a scrollbar at the start of content that has `length` positions, of which `visible` fit in
// the view. A view that's too small for a whole position counts as showing one.
pub fn Scrollbar.new(
  bounds: Rect,
  length: Position,
  visible: Position,
  options: Options = Options {},
) -> Scrollbar fails BadBounds {
  claim succeeds == can_hold(bounds, options)
  claim if succeeds {
    result.offset == 0 and result.max_offset() == max(length - max(visible, 1), 0)
  }

  claim if succeeds {
    result.scale.length == length and result.scale.page == max(visible, 1)
  }

  claim if succeeds {
    result.options == options and result.layout.bounds() == bounds
  }

  claim if succeeds { result.markers.in_order.is_empty() and not result.is_held() }

  placed = Layout(bounds, options.axis, options.marker_lane)
  Scrollbar {
    options,
    layout: placed,
    scale: Scale {
      length,
      page: max(visible, 1),
      track: placed.length,
      min_thumb: options.min_thumb,
      wanted_marker_length: options.marker_length,
    },
  }
}

// The offset at which the end of the content is in view. It's 0 if there's nothing to scroll.
pub fn Scrollbar.max_offset(self) -> Position {
  claim if @scale.length <= @scale.page {
    result == 0
  } else {
    result + @scale.page == @scale.length
  }

  @scale.max_offset()
}

// The rectangle that the thumb slides in.
pub fn Scrollbar.track(self) -> Rect {
  claim @layout.along(result) == @layout.along(@layout.bounds())
  claim @layout.across(result) == (0, @layout.across(@layout.bounds()).1 - @options.marker_lane)

  @layout.track_rect(0, @layout.length)
}

// The thumb's rectangle. It fills the track if there's nothing to scroll.
pub fn Scrollbar.thumb(self) -> Rect {
  spec start = @layout.along(result).0
  spec length = @layout.along(result).1

  claim 0 <= start and start + length <= @layout.length
  claim @layout.across(result) == @layout.across(@track())
  claim length >= min(@options.min_thumb, @layout.length - 2)
  claim (start == 0) == (@offset == 0)
  claim (start + length == @layout.length) == (@offset == @max_offset())

  // Between its limits, its length is the view's share of the track, rounded up.
  spec share = @layout.length * @scale.page
  claim length <= @options.min_thumb or (length - 1) * @scale.length < share
  claim length >= @layout.length - 2 or length * @scale.length >= share

  // It's within a pixel of the offset's share of its travel.
  claim (start * @max_offset() - (@layout.length - length) * @offset).abs() <= @max_offset()

  @layout.track_rect(@scale.thumb_start(@offset), @scale.thumb_length())
}

// Scrolls to an offset, or to the nearer end if it's beyond the content.
pub fn Scrollbar.scroll_to(edit self, offset: Int) {
  claim @offset == offset.clamp(0, @max_offset())

  @update(@layout, @scale, offset.clamp(0, @max_offset()))
}

// Scrolls by a number of positions, as for a wheel or an arrow key, and stops at the ends.
pub fn Scrollbar.scroll_by(edit self, distance: Int) {
  claim @offset == max(0, min(old @offset + distance, @max_offset()))

  @scroll_to(@scale.nearest_offset(i128(@offset) + distance))
}

// Scrolls a position to the middle of the view, or as near to it as the ends allow.
pub fn Scrollbar.center_on(edit self, position: Position) {
  claim @is_centered_on(position)

  @scroll_to(position - @scale.page / 2)
}

// Tells the scrollbar that the content or the view has changed size. The offset stays as it is,
// unless that would be beyond the new end.
pub fn Scrollbar.set_content(edit self, length: Position, visible: Position) {
  claim @max_offset() == max(length - max(visible, 1), 0)
  claim @scale.length == length and @scale.page == max(visible, 1)
  claim @offset == min(old @offset, @max_offset())

  resized = Scale { ..@scale, length, page: max(visible, 1) }
  @update(@layout, resized, min(@offset, resized.max_offset()))
}

// Tells the scrollbar that positions were inserted or removed. The edits have to be in order, and
// each start refers to the content before them all. The view follows its first position, and the
// markers follow theirs. Returns the markers whose positions were removed, as they were.
pub fn Scrollbar.apply_edits(edit self, changes: [Edit]) -> ignorable List<Marker> fails BadEdits {
  spec length = old @scale.length
  spec marked = old @markers.in_order

  claim if not are_within(changes, length) {
    fails :beyond_content
  } else if not are_in_order(changes) {
    fails :out_of_order
  } else if length + growth(changes) >= 1 << 63 or not all_fit(marked, changes, length) {
    fails :too_large
  } else {
    succeeds
  }

  claim if fails { identical(self, old self) }
  claim @scale.page == old @scale.page
  claim if succeeds { @scale.length == length + growth(changes) }
  claim if succeeds { view_followed(changes, old self, self) }

  // Each marker is either handed back or still on its own line.
  claim if succeeds { result == on_removed(marked, changes) }
  claim if succeeds {
    have_moved(on_kept(marked, changes), @markers.in_order, changes, length)
  }

  claim if succeeds { result.size + @markers.in_order.size == marked.size }

  batch = Batch(changes, @scale.length)
  removed = @markers.follow(batch)  // This can still refuse the batch, so it comes first.
  resized = Scale { ..@scale, length: batch.new_length }
  @update(@layout, resized, resized.nearest_offset(batch.follow(@offset).position))
  removed
}

// Moves or resizes the scrollbar.
pub fn Scrollbar.set_bounds(edit self, bounds: Rect) fails BadBounds {
  claim @offset == old @offset
  claim succeeds == can_hold(bounds, @options)
  claim if succeeds { @layout.bounds() == bounds } else { identical(self, old self) }

  placed = Layout(bounds, @options.axis, @options.marker_lane)
  @update(placed, Scale { ..@scale, track: placed.length }, @offset)
}

// Every change that the pointer didn't make goes through here, so that a drag carries on from it.
fn Scrollbar.update(edit self, new_layout: Layout, new_scale: Scale, offset: Position) {
  require new_scale.track == new_layout.length and new_scale.min_thumb == @options.min_thumb
  require offset <= new_scale.max_offset()
  proved require new_scale.wanted_marker_length == @options.marker_length
  proved require new_layout.axis == @options.axis
    and new_layout.marker_thickness == @options.marker_lane

  before = @placed_thumb()
  after = Thumb { scale: new_scale, offset, track_start: new_layout.track_start() }
  if edit @gesture is :dragging(held) and after != before { held.carry_over(before, after) }

  @layout = new_layout
  @scale = new_scale
  @offset = offset
}

fn Scrollbar.placed_thumb(self) -> Thumb {
  Thumb { scale: @scale, offset: @offset, track_start: @layout.track_start() }
}

// Adds markers, in any order. One large batch is quicker than many small ones that are out of
// order.
pub fn Scrollbar.add_markers(edit self, batch: [Marker]) {
  claim is_permutation(@markers.in_order, old @markers.in_order + batch)

  @markers.add(batch)
}

// Removes the markers for which `keep` returns false.
pub fn Scrollbar.retain_markers(edit self, keep: pure fn(Marker) -> Bool) {
  claim @markers.in_order == (old @markers.in_order).filter(keep)

  @markers.retain(keep)
}

// The clusters to draw, from the start of the track to its end. They never overlap.
pub fn Scrollbar.clusters(self) -> List<Cluster> {
  claim result.flat_map(cluster => cluster.members) == @markers.in_order
  claim every cluster in result { stands_for_members(cluster, @scale, @layout) }
  claim are_apart(result, @layout)

  // Each is as long as was asked, if the lane allows, and is never drawn outside the lane.
  claim every cluster in result {
    (start, length) = @layout.along(cluster.rect)
    length == min(@options.marker_length, @layout.length)
      and 0 <= start
      and start + length <= @layout.length
      and @layout.spans_lane(cluster.rect)
  }

  // By default, every marker is drawn on just its own pixel.
  claim if @options.marker_length == 1 {
    every cluster in result {
      every member in cluster.members {
        @layout.along(cluster.rect) == (@scale.marker_pixel(member.position), 1)
      }
    }
  }

  drawn_clusters(@markers, @scale, @layout)
}

// What a press at this point would land on. Use it for cursors and tooltips.
pub fn Scrollbar.hit(self, x: Coordinate, y: Coordinate) -> Hit {
  spec along = @layout.along(Rect { x, y, width: 1, height: 1 }).0
  spec is_on_track = @track().contains(x, y)
  spec is_in_lane = @layout.bounds().contains(x, y) and not is_on_track

  claim (result is :thumb) == @thumb().contains(x, y)
  claim (result is :before_thumb) == (is_on_track and along < @layout.along(@thumb()).0)
  claim (result is :before_thumb | :thumb | :after_thumb) == is_on_track

  // A cluster is hit wherever it's drawn.
  claim every cluster in @clusters() {
    if cluster.rect.contains(x, y) { result is :cluster(found) and found == cluster }
  }

  // A cluster that's hit is one that's drawn, and it's within reach.
  claim if result is :cluster(found) {
    @clusters().has(found) and distance_from(found, along, @layout) <= @options.marker_reach
  }

  // A near miss in the lane finds the best of those within reach.
  claim if result is :cluster(_) { is_in_lane }
  claim every other in @clusters() {
    if is_in_lane and distance_from(other, along, @layout) <= @options.marker_reach {
      result is :cluster(found) and (found == other or is_preferred(found, other, along, @layout))
    }
  }

  lane = @layout.lane_at(x, y) else return :nothing
  coordinate = @layout.coordinate(x, y)
  match lane {
    :track => match @placed_thumb().side_of(coordinate) {
      :before => :before_thumb
      :on => :thumb
      :after => :after_thumb
    }
    :markers => {
      pixel = @layout.track_pixel(coordinate)
      near = cluster_near(@markers, pixel, @options.marker_reach, @scale, @layout)
      :cluster(near else return :nothing)
    }
  }
}

// Whether a press is being held. While it is, send every move and the release, even from outside
// the bounds.
pub fn Scrollbar.is_held(self) -> Bool { @gesture is not :idle }

// The button went down. This replaces any earlier press whose release was lost.
pub fn Scrollbar.press(edit self, pointer: Pointer) {
  spec at = (old @layout).coordinate(pointer.x, pointer.y)
  spec target = (old self).hit(pointer.x, pointer.y)

  claim @is_held() == (target is :before_thumb | :thumb | :after_thumb)
  claim if target is :nothing | :thumb { @offset == old @offset }
  claim if target is :thumb { @gesture is :dragging(held) and held.grip.pixel == at }
  claim if target is :cluster(cluster) { @is_centered_on(cluster.shown.position) }
  claim if target is :before_thumb | :after_thumb {
    @gesture is :paging(held)
      and held.pointer == at
      and (held.direction is :forward) == (target is :after_thumb)
      and held.next_repeat == pointer.time + @options.repeat_delay
      and turned_pages(held, 1, old self, self)
  }

  coordinate = @layout.coordinate(pointer.x, pointer.y)
  @gesture = :idle
  match @hit(pointer.x, pointer.y) {
    :thumb => @gesture = :dragging(Drag(coordinate, @offset))
    :before_thumb => @start_paging(:backward, coordinate, pointer.time)
    :after_thumb => @start_paging(:forward, coordinate, pointer.time)
    :cluster(cluster) => @center_on(cluster.shown.position)
    :nothing => {}
  }
}

fn Scrollbar.start_paging(edit self, direction: Direction, pointer: Coordinate, now: Duration) {
  @offset = page_toward(@placed_thumb(), direction, pointer, most: 1)
  @gesture = :paging(Paging { direction, pointer, next_repeat: now + @options.repeat_delay })
}

// When `tick` should next be called, or none if no timer is needed.
pub fn Scrollbar.next_tick(self) -> Duration? {
  claim (result is not none) == (@gesture is :paging(_))
  claim if @gesture is :paging(held) { result == held.next_repeat }

  if @gesture is :paging(held) { held.next_repeat } else { none }
}

// Time has passed. This turns all the pages that are due, so it may be called at any rate.
pub fn Scrollbar.tick(edit self, now: Duration) {
  claim if old @gesture is :paging(held) {
    turned_pages(held, @pages_due(held, now), old self, self)
      and @is_still_paging(held, held.pointer, now)
  } else {
    identical(self, old self)
  }

  if edit @gesture is :paging(held) {
    repeats = held.take_repeats(now, @options.repeat_interval)
    (direction, pointer) = (held.direction, held.pointer)
    @offset = page_toward(@placed_thumb(), direction, pointer, repeats)
  }
}

// The pointer moved.
pub fn Scrollbar.move(edit self, pointer: Pointer) {
  spec to = (old @layout).coordinate(pointer.x, pointer.y)

  claim obeyed(pointer, old self, self)
  claim match old @gesture {
    :idle => not @is_held()
    :dragging(_) => @gesture is :dragging(held) and held.grip.pixel == to
    :paging(held) => @is_still_paging(held, to, pointer.time)
  }

  @tick(pointer.time)  // Pages that were due before the move stop where the pointer was then.

  coordinate = @layout.coordinate(pointer.x, pointer.y)
  precision = @precision_at(pointer)
  placed = @placed_thumb()
  match edit @gesture {
    :idle => {}
    :paging(held) => held.pointer = coordinate
    :dragging(held) => @offset = held.move(placed, coordinate, precision)
  }
}

// No single speed would do: in a billion lines, a tenth of the usual one still skips over 100,000
// lines a pixel, and one line a pixel gets nowhere. So the user chooses by moving aside.
fn Scrollbar.precision_at(self, pointer: Pointer) -> Precision {
  if not pointer.is_precise { return 0 }
  1 + @layout.distance_aside(pointer.x, pointer.y) / @options.precision_step
}

// The button came up.
pub fn Scrollbar.release(edit self, pointer: Pointer) {
  claim obeyed(pointer, old self, self) and not @is_held()

  @move(pointer)
  @cancel()
}

// Ends a press that won't be released, as when the window loses focus. The offset stays as it is.
pub fn Scrollbar.cancel(edit self) {
  claim not @is_held() and @offset == old @offset

  @gesture = :idle
}

// The bounds have room for a track beside the lane, and their sizes and pixels all fit in 32 bits.
spec fn can_hold(bounds: Rect, options: Options) -> Bool {
  has_room = match options.axis {
    :vertical => bounds.height >= 4 and bounds.width > options.marker_lane
    :horizontal => bounds.width >= 4 and bounds.height > options.marker_lane
  }

  (right, bottom) = (bounds.x + bounds.width - 1, bounds.y + bounds.height - 1)
  has_room and every n in [bounds.x, bounds.y, bounds.width, bounds.height, right, bottom] {
    -(1 << 31) <= n < (1 << 31)
  }
}

// A position is in view if the content has it, and in the middle unless an end is in the way.
spec fn Scrollbar.is_centered_on(self, position: Position) -> Bool {
  middle = @offset + @scale.page / 2
  (position >= @scale.length or @offset <= position < @offset + @scale.page)
    and (position >= middle or @offset == 0)
    and (position <= middle or @offset == @max_offset())
}

// The view starts at the same line, or at what replaced it, or as near as the new end allows.
spec fn view_followed(changes: [Edit], before: Scrollbar, after: Scrollbar) -> Bool {
  if not is_removed(before.offset, changes) {
    return after.offset
      == min(moved(before.offset, changes, before.scale.length), after.max_offset())
  }

  every i in 0..changes.size {
    if changes[i].removes(before.offset) {
      after.offset == min(changes[i].start + growth(changes[..i]), after.max_offset())
    }
  }
}

// A drag only scrolled the way that the pointer went, no further than it, and slowly if it was
// asked to. If it wasn't, it didn't leave the thumb behind. Paging went toward where the pointer
// had been.
spec fn obeyed(pointer: Pointer, before: Scrollbar, after: Scrollbar) -> Bool {
  to = before.layout.coordinate(pointer.x, pointer.y)
  match before.gesture {
    :idle => after.offset == before.offset
    :dragging(held) => (to > held.grip.pixel or after.offset <= before.offset)
      and (to < held.grip.pixel or after.offset >= before.offset)
      and is_no_jump(before.scale, to - held.grip.pixel, before.offset, after.offset)
      and (pointer.is_precise or went_with(held.grip.pixel, to, before, after))
      and (not pointer.is_precise
        or is_slow_enough(
          before.scale,
          1 + before.steps_aside(pointer),
          to - held.grip.pixel,
          after.offset - before.offset,
        ))
    :paging(held) => turned_pages(held, before.pages_due(held, pointer.time), before, after)
  }
}

// Once the pointer had passed over the thumb, the thumb went with it.
spec fn went_with(from: Coordinate, to: Coordinate, before: Scrollbar, after: Scrollbar) -> Bool {
  (start, length) = before.layout.along(before.thumb())
  pixel = before.layout.track_pixel(from)
  to_far_edge = if to > from { start + length - 1 - pixel } else { pixel - start }
  keeps_up(before.scale, to - from, max(to_far_edge, 0), before.offset, after.offset)
}

// How many whole `precision_step`s the pointer is from the nearest pixel across the bounds.
spec fn Scrollbar.steps_aside(self, pointer: Pointer) -> Int {
  bounds = @layout.bounds()
  nearest_x = pointer.x.clamp(bounds.x, bounds.x + bounds.width - 1)
  nearest_y = pointer.y.clamp(bounds.y, bounds.y + bounds.height - 1)
  aside = if @options.axis is :vertical { pointer.x - nearest_x } else { pointer.y - nearest_y }
  aside.abs() / @options.precision_step
}

// The button is still held, or still not, and the pointer is where it was last seen.
spec fn is_same_press(before: Gesture, after: Gesture) -> Bool {
  match before {
    :idle => after is :idle
    :dragging(was) => after is :dragging(held) and held.grip.pixel == was.grip.pixel
    :paging(was) => after is :paging(held) and held == was
  }
}

// How many times paging should have repeated by now, since it last did.
spec fn Scrollbar.pages_due(self, held: Paging, now: Duration) -> Int {
  if now < held.next_repeat { 0 } else { 1 + (now - held.next_repeat) / @options.repeat_interval }
}

// Paging goes on in the same direction and at the same pace, toward a pointer that may have moved.
spec fn Scrollbar.is_still_paging(self, was: Paging, pointer: Coordinate, now: Duration) -> Bool {
  @gesture is :paging(held)
    and held.direction == was.direction
    and held.pointer == pointer
    and held.next_repeat == was.next_repeat + @options.repeat_interval * @pages_due(was, now)
}

// The pages that were due were turned toward the pointer, until the thumb was under it or the
// content ran out. Nothing scrolled unless the pointer was ahead of the thumb.
spec fn turned_pages(held: Paging, due: Int, before: Scrollbar, after: Scrollbar) -> Bool {
  (ahead, end) = if held.direction is :forward { (1, before.max_offset()) } else { (-1, 0) }
  if before.side_of_thumb(held.pointer) != ahead { return after.offset == before.offset }

  page = before.scale.page
  distance = (after.offset - before.offset) * ahead
  side = after.side_of_thumb(held.pointer)
  0 <= distance <= due * page
    and side != -ahead
    and (distance == due * page or side == 0 or after.offset == end)
    and (distance % page == 0 or after.offset == end)
    and (distance == 0 or was_still_ahead(held.pointer, ahead, before, (distance - 1) / page))
}

// The pointer would still be ahead of the thumb after this many pages, so another was needed.
spec fn was_still_ahead(pointer: Coordinate, ahead: Int, bar: Scrollbar, pages: Int) -> Bool {
  offset = bar.offset + ahead * pages * bar.scale.page
  0 <= offset <= bar.max_offset() and Scrollbar { ..bar, offset }.side_of_thumb(pointer) == ahead
}

// Whether a held press is paging toward a point, and hasn't gone by it.
internal spec fn Scrollbar.is_paging_toward(
  self,
  x: Coordinate,
  y: Coordinate,
  is_forward: Bool,
) -> Bool {
  @gesture is :paging(held)
    and held.pointer == @layout.coordinate(x, y)
    and (held.direction is :forward) == is_forward
    and @side_of_thumb(held.pointer) != if is_forward { -1 } else { 1 }
}

// Whether a drag has only gone from a grab of this offset, at the speed that `to` asks for.
internal spec fn Scrollbar.has_only_left(
  self,
  grab: Pointer,
  offset: Position,
  to: Pointer,
) -> Bool {
  pixel = @layout.coordinate(grab.x, grab.y)
  @gesture is :dragging(held)
    and held.grip.anchor.offset == offset
    and held.has_only_left(pixel, @placed_thumb())
    and (held.grip.pixel == pixel or held.grip.precision == @precision_at(to))
}

// How far along the bar the pointer is from the thumb's first pixel.
internal spec fn Scrollbar.pixels_into_thumb(self, pointer: Pointer) -> Int {
  point = Rect { x: pointer.x, y: pointer.y, width: 1, height: 1 }
  @layout.along(point).0 - @layout.along(@thumb()).0
}

// This is -1 if the pointer is before the thumb's rectangle, 0 if it's on it, and 1 if it's after.
spec fn Scrollbar.side_of_thumb(self, pointer: Coordinate) -> Int {
  (start, length) = @layout.along(@thumb())
  pixel = @layout.track_pixel(pointer)
  if pixel < start { -1 } else if pixel < start + length { 0 } else { 1 }
}
