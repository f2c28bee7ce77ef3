// A scrollbar for documents with billions of positions. It does no drawing and reads no clock: the
// caller passes in events, and gets back rectangles and an offset.
//
// A position is whatever the caller scrolls by, such as a line, a row or a byte.

pub module

must only panic explicitly

import ./src/layout { Layout }
import ./src/scale { Scale }

pub type Axis = layout.Axis
pub type BadBounds = layout.BadBounds
pub type Extent = scale.Extent
pub type Position = scale.Position
pub type Rect = layout.Rect

// Sizes are in pixels.
pub data Options {
  axis: Axis = :vertical,
  // The thumb is only shorter than this if it would otherwise have no room to move.
  min_thumb: Extent = 24,
  // How much of the bounds' right side, or bottom if the bar is horizontal, is kept for markers.
  marker_lane: Extent = 6,
}

pub type Scrollbar {
  options: Options,
  layout: Layout,
  scale: Scale,
  // The first position that's in view.
  pub readonly offset: Position = 0,
}
  claim @offset <= @scale.max_offset()
  claim @scale.track == @layout.length and @scale.min_thumb == @options.min_thumb

// Makes a scrollbar at the start of content that has `length` positions, of which `visible` fit in
// the view. A view that's too small for a whole position counts as showing one.
pub fn Scrollbar.new(
  bounds: Rect,
  length: Position,
  visible: Position,
  options: Options = Options {},
) -> Scrollbar fails BadBounds {
  placed = Layout(bounds, options.axis, options.marker_lane)
  Scrollbar {
    options,
    layout: placed,
    scale: Scale {
      length,
      page: max(visible, 1),
      track: placed.length,
      min_thumb: options.min_thumb,
    },
  }
}

// The offset at which the end of the content is in view. It's 0 if there's nothing to scroll.
pub fn Scrollbar.max_offset(self) -> Position {
  claim if @scale.length <= @scale.page {
    result == 0
  } else {
    result + @scale.page == @scale.length
  }

  @scale.max_offset()
}

// The rectangle that the thumb slides in.
pub fn Scrollbar.track(self) -> Rect {
  claim @layout.along(result) == (0, @layout.length)

  @layout.track_rect(0, @layout.length)
}

// The thumb's rectangle. It fills the track if there's nothing to scroll.
pub fn Scrollbar.thumb(self) -> Rect {
  spec start = @layout.along(result).0
  spec length = @layout.along(result).1

  claim 0 <= start and start + length <= @layout.length
  claim length >= min(@options.min_thumb, @layout.length - 2)
  claim (start == 0) == (@offset == 0)
  claim (start + length == @layout.length) == (@offset == @max_offset())

  @layout.track_rect(@scale.thumb_start(@offset), @scale.thumb_length())
}

// Scrolls to an offset, or to the nearer end if it's beyond the content.
pub fn Scrollbar.scroll_to(edit self, offset: Int) {
  claim @offset == offset.clamp(0, @max_offset())

  @offset = offset.clamp(0, @max_offset())
}

// Scrolls by a number of positions, as for a wheel or an arrow key, and stops at the ends.
pub fn Scrollbar.scroll_by(edit self, distance: Int) {
  @scroll_to(@scale.nearest_offset(i128(@offset) + distance))
}

// Tells the scrollbar that the content or the view has changed size. The offset stays as it is,
// unless that would be beyond the new end.
pub fn Scrollbar.set_content(edit self, length: Position, visible: Position) {
  claim @max_offset() == max(length - max(visible, 1), 0)
  claim @offset == min(old @offset, @max_offset())

  @rescale(@layout, Scale { ..@scale, length, page: max(visible, 1) })
}

// Moves or resizes the scrollbar.
pub fn Scrollbar.set_bounds(edit self, bounds: Rect) fails BadBounds {
  claim @offset == old @offset
  claim if fails { identical(self, old self) }

  placed = Layout(bounds, @options.axis, @options.marker_lane)
  @rescale(placed, Scale { ..@scale, track: placed.length })
}

fn Scrollbar.rescale(edit self, new_layout: Layout, new_scale: Scale) {
  require new_scale.track == new_layout.length and new_scale.min_thumb == @options.min_thumb

  @offset = min(@offset, new_scale.max_offset())
  @layout = new_layout
  @scale = new_scale
}
