// Places the scrollbar on the screen. This is the only module that knows which way it runs.
//
// The bounds are split lengthwise into the track and a lane for markers. They don't overlap, so
// the thumb never hides a marker, and a crowd of markers never gets in the way of paging.

import ./scale { Extent, TrackLength, most_pixels, shortest_track }

pub type Axis = vertical | horizontal
pub type Lane = track | markers
pub type Coordinate = Int where -most_pixels - 1 <= it <= most_pixels
pub data Rect { x: Int, y: Int, width: Int, height: Int }

pub spec fn Rect.contains(self, x: Int, y: Int) -> Bool {
  @x <= x < @x + @width and @y <= y < @y + @height
}

pub type BadBounds = too_short | too_thin | out_of_range

pub BadBounds is Shown {
  fn text(self) -> Text {
    match self {
      :too_short => "a scrollbar has to be at least {shortest_track} pixels long"
      :too_thin => "a scrollbar has to be thicker than its marker_lane"
      :out_of_range => "a scrollbar's bounds have to fit in 32 bits"
    }
  }
}

pub type Layout {
  pub readonly axis: Axis,
  x: Coordinate,
  y: Coordinate,
  pub readonly length: TrackLength,
  track_thickness: Extent,
  pub readonly marker_thickness: Extent,
}
  claim (if @axis is :vertical { @y } else { @x }) + @length - 1 <= most_pixels

pub fn Layout.new(bounds: Rect, axis: Axis, marker_thickness: Extent) -> Layout fails BadBounds {
  (length, thickness) = along_and_across(axis, bounds.width, bounds.height)
  if length < shortest_track { fail :too_short }
  if thickness <= marker_thickness { fail :too_thin }
  if not (is_in_range(bounds.x, bounds.width) and is_in_range(bounds.y, bounds.height)) {
    fail :out_of_range
  }

  Layout {
    axis,
    x: bounds.x,
    y: bounds.y,
    length,
    track_thickness: thickness - marker_thickness,
    marker_thickness,
  }
}

// The last pixel has to be a coordinate too, or else no pointer could get to it.
inline fn is_in_range(start: Int, size: Int) -> Bool {
  1 <= size <= most_pixels and -most_pixels - 1 <= start <= most_pixels - (size - 1)
}

// The rectangle of a stretch of the track.
pub fn Layout.track_rect(self, start: Coordinate, length: Extent) -> Rect {
  claim @along(result) == (start, length)

  match @axis {
    :vertical => Rect { x: @x, y: @y + start, width: @track_thickness, height: length }
    :horizontal => Rect { x: @x + start, y: @y, width: length, height: @track_thickness }
  }
}

// The rectangle of a stretch of the marker lane.
pub fn Layout.marker_rect(self, start: Coordinate, length: Extent) -> Rect {
  claim @along(result) == (start, length)

  match @axis {
    :vertical => Rect {
      x: @x + @track_thickness,
      y: @y + start,
      width: @marker_thickness,
      height: length,
    }
    :horizontal => Rect {
      x: @x + start,
      y: @y + @track_thickness,
      width: length,
      height: @marker_thickness,
    }
  }
}

// Whichever of a point's coordinates runs along the track.
pub fn Layout.coordinate(self, x: Coordinate, y: Coordinate) -> Coordinate {
  if @axis is :vertical { y } else { x }
}

// The coordinate of the track's first pixel.
pub fn Layout.track_start(self) -> Coordinate { @coordinate(@x, @y) }

// How many pixels from the start of the track such a coordinate is.
pub fn Layout.track_pixel(self, coordinate: Coordinate) -> Int { coordinate - @track_start() }

// The lane that a point is in, or none if it's outside the bounds.
pub fn Layout.lane_at(self, x: Coordinate, y: Coordinate) -> Lane? {
  (along, across) = along_and_across(@axis, x - @x, y - @y)
  if not (0 <= along < @length and 0 <= across < @thickness()) { return none }
  if across < @track_thickness { :track } else { :markers }
}

// How many pixels to either side of the bounds a point is, or 0 if it's in line with them.
pub fn Layout.distance_aside(self, x: Coordinate, y: Coordinate) -> Int {
  claim result >= 0

  (_, across) = along_and_across(@axis, x - @x, y - @y)
  if across < 0 { -across } else { max(across - @thickness() + 1, 0) }
}

fn Layout.thickness(self) -> Int { @track_thickness + @marker_thickness }

fn along_and_across(axis: Axis, x: Int, y: Int) -> (Int, Int) {
  match axis {
    :vertical => (y, x)
    :horizontal => (x, y)
  }
}

// How far along the track a rectangle starts, and how long it is.
pub spec fn Layout.along(self, rect: Rect) -> (Int, Int) {
  match @axis {
    :vertical => (rect.y - @y, rect.height)
    :horizontal => (rect.x - @x, rect.width)
  }
}

// How far across the bounds a rectangle starts, and how thick it is.
pub spec fn Layout.across(self, rect: Rect) -> (Int, Int) {
  match @axis {
    :vertical => (rect.x - @x, rect.width)
    :horizontal => (rect.y - @y, rect.height)
  }
}

// The track and the marker lane together.
pub spec fn Layout.bounds(self) -> Rect {
  match @axis {
    :vertical => Rect { x: @x, y: @y, width: @thickness(), height: @length }
    :horizontal => Rect { x: @x, y: @y, width: @length, height: @thickness() }
  }
}

// Whether a rectangle lies right across the marker lane, which is on the far side of the bounds.
pub spec fn Layout.spans_lane(self, rect: Rect) -> Bool {
  @across(rect) == (@across(@bounds()).1 - @marker_thickness, @marker_thickness)
}
