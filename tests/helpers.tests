import scrollbar { Coordinate, Edit, Marker, Options, Pointer, Position, Rect, Scrollbar }

pub const billion = 1_000_000_000

// In the view of `bar_of`, this has 576 million offsets, and the thumb travels 576 pixels. So a
// pixel is just a million positions in an ordinary drag, and 100,000 in a precise one.
pub const round_length = 576_000_050

// Small numbers make ties and shared pixels common.
pub type Small = Int where 0 <= it <= 40

// The track is from x = 0 to 9, and the marker lane from 10 to 15.
pub const bounds = Rect { x: 0, y: 0, width: 16, height: 600 }

// A scrollbar whose view shows 50 positions.
pub fn bar_of(length: Position, offset: Position = 0) -> Scrollbar {
  var bar = Scrollbar(bounds, length, visible: 50)
  bar.scroll_to(offset)
  bar
}

pub fn on_track(y: Coordinate, time: Duration = 0s) -> Pointer { Pointer { x: 5, y, time } }

pub fn precisely(y: Coordinate, x: Coordinate = 5) -> Pointer {
  Pointer { x, y, time: 0s, is_precise: true }
}

pub fn change(start: Position, removed: Position, inserted: Position) -> Edit {
  Edit { start, removed, inserted }
}

pub fn markers_of(bar: Scrollbar) -> List<Marker> {
  bar.clusters().flat_map(cluster => cluster.members)
}

// Lengths at which a position is many pixels, a few, a fraction of one, and next to nothing.
pub table Content | length: Int {
  tiny            | 53
  short           | 200
  long            | 2000
  enormous        | billion
}

pub fn short_bar(track: Int, length: Position, visible: Position, min_thumb: Int = 1) -> Scrollbar {
  Scrollbar(Rect { ..bounds, height: track }, length, visible, Options { min_thumb })
}
