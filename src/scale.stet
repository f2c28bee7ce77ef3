// Maps the content's positions onto the track's pixels. Pixels count from the start of the track.

// A position in the content, or a number of positions.
pub type Position = Int where it >= 0

// The thumb needs a place at each end and one between them. On a track of three pixels it would
// then be a single pixel long, and one page could carry it past the pointer.
pub const shortest_track = 4

// Window systems measure in 32 bits.
pub const most_pixels = 0x7fff_ffff

pub type Extent = Int where 1 <= it <= most_pixels
pub type TrackLength = Int where shortest_track <= it <= most_pixels
pub type Page = Int where it >= 1

pub data Scale {
  length: Position,
  page: Page,
  track: TrackLength,
  min_thumb: Extent,
  wanted_marker_length: Extent = 1,
}

// The offset at which the end of the content is in view.
pub fn Scale.max_offset(self) -> Position { max(@length - @page, 0) }

// Stops an offset at the ends of the content.
pub fn Scale.nearest_offset(self, wanted: i128) -> Position {
  claim result <= @max_offset()

  Int(wanted.clamp(0, @max_offset()))
}

// The thumb's share of the track is the share of the content that's in view.
pub fn Scale.thumb_length(self) -> Extent {
  claim min(@min_thumb, @track - 2) <= result
  claim if @length <= @page { result == @track } else { result <= @track - 2 }

  if @length <= @page { return @track }

  // This rounds up so that a page never moves the thumb by more than its own length.
  share = @track.mul_div(@page, @length, :ceiling) else never
  min(max(share, @min_thumb), @track - 2)
}

// How many pixels the thumb moves from one end of the content to the other.
pub fn Scale.travel(self) -> Int { @track - @thumb_length() }

// The thumb's first pixel.
pub fn Scale.thumb_start(self, offset: Position) -> Int {
  require offset <= @max_offset()

  claim 0 <= result <= @travel()
  claim (result == 0) == (offset == 0)
  claim (result == @travel()) == (offset == @max_offset())

  if offset == 0 { 0 } else { @thumb_span(offset).0 }
}

// The thumb's first pixel and its length, which are quicker to work out together.
pub inline fn Scale.thumb_span(self, offset: Position) -> (Int, Extent) {
  require offset <= @max_offset()

  length = @thumb_length()
  travel = @track - length
  if offset == 0 { return (0, length) }
  if offset == @max_offset() { return (travel, length) }

  // Millions of offsets may round to an end, which is kept for the one that's really there.
  (share_of(travel, offset, @max_offset()).clamp(1, travel - 1), length)
}

// The offset that puts the thumb's first pixel as near to `pixel` as it can go.
pub fn Scale.offset_at(self, pixel: Int) -> Position {
  spec on_track = pixel.clamp(0, @travel())

  claim result <= @max_offset()
  claim if @max_offset() >= @travel() { @thumb_start(result) == on_track }
  claim if @max_offset() > 0 {
    -@travel() < 2 * (result * @travel() - @max_offset() * on_track) <= @travel()
  }

  if pixel <= 0 { return 0 }
  travel = @travel()
  if pixel >= travel { return @max_offset() }
  share_of(@max_offset(), pixel, travel)
}

// The pixel that a marker is drawn around. One that's beyond the content waits on the last pixel,
// since it may have arrived ahead of its text.
pub fn Scale.marker_pixel(self, position: Position) -> Int {
  claim 0 <= result < @track
  claim if position < @length {
    result * @length <= position * @track < (result + 1) * @length
  } else {
    result == @track - 1
  }

  if position >= @length { return @track - 1 }
  @track.mul_div(position, @length, :floor) else never
}

// The length of a marker's rectangle. Its lane is as long as the track.
pub fn Scale.marker_length(self) -> Extent { min(@wanted_marker_length, @track) }

// The first pixel of the rectangle around a marker's pixel. An even length's spare pixel goes
// toward the end, and a rectangle that would stick out of the lane slides back in.
pub fn Scale.marker_start(self, pixel: Size) -> Int {
  spec last = result + @marker_length() - 1

  claim 0 <= result and last < @track
  claim last - pixel >= pixel - result or last == @track - 1
  claim last - pixel <= pixel - result + 1 or result == 0

  (pixel - (@marker_length() - 1) / 2).clamp(0, @track - @marker_length())
}

// The nearest whole number to `amount * part / whole`, however large the product is.
fn share_of(amount: Position, part: Position, whole: Page) -> Position {
  require part <= whole

  claim result <= amount
  claim -whole < 2 * (result * whole - amount * part) <= whole

  amount.mul_div(part, whole, :half_up) else never
}

// A page moves the thumb by no more than its own length, so it can't jump over the pointer.
pub proof fn page_leaves_no_gap(scale: Scale, near: Position, far: Position) {
  require near <= far <= scale.max_offset() and far - near <= scale.page

  claim scale.thumb_start(far) <= scale.thumb_start(near) + scale.thumb_length()

  thumb = scale.thumb_length()
  travel = scale.travel()
  if travel > 2 {
    // The thumb is at least the page's share of the track, and so of the travel too.
    prove travel * scale.page <= thumb * scale.max_offset()
    rounding_keeps_gap(travel, near, far, scale.max_offset(), thumb)
  }
}

// Offsets that are at most `gap` pixels apart are drawn in order, and no further apart than that.
pub proof fn thumb_keeps_gap(scale: Scale, near: Position, far: Position, gap: Position) {
  require near < far <= scale.max_offset()
  require scale.travel() * (far - near) <= gap * scale.max_offset()

  claim 0 <= scale.thumb_start(far) - scale.thumb_start(near) <= gap

  (travel, last) = (scale.travel(), scale.max_offset())
  prove share_of(travel, near, last) <= share_of(travel, far, last)
  rounding_keeps_gap(travel, near, far, last, gap)
}

// Two shares that are at most a whole number apart are no further apart once they're rounded.
proof fn rounding_keeps_gap(
  amount: Position,
  low: Position,
  high: Position,
  whole: Page,
  gap: Position,
) {
  require low <= high <= whole and amount * (high - low) <= gap * whole

  claim share_of(amount, high, whole) <= share_of(amount, low, whole) + gap
}
