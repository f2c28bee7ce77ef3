import scrollbar { Coordinate, Edit, Marker, Pointer, Position, Rect, Scrollbar }

pub const billion = 1_000_000_000

// The track is from x = 0 to 9, and the marker lane from 10 to 15.
pub const bounds = Rect { x: 0, y: 0, width: 16, height: 600 }

// A scrollbar whose view shows 50 positions.
pub fn bar_of(length: Position, offset: Position = 0) -> Scrollbar {
  var bar = Scrollbar(bounds, length, visible: 50)
  bar.scroll_to(offset)
  bar
}

pub fn on_track(y: Coordinate, time: Duration = 0s) -> Pointer { Pointer { x: 5, y, time } }

pub fn precisely(y: Coordinate, x: Coordinate = 5) -> Pointer {
  Pointer { x, y, time: 0s, is_precise: true }
}

pub fn change(start: Position, removed: Position, inserted: Position) -> Edit {
  Edit { start, removed, inserted }
}

pub fn markers_of(bar: Scrollbar) -> List<Marker> {
  bar.clusters().flat_map(cluster => cluster.members)
}
