// Most tests use a vertical bar at 0, 0, where a screen coordinate is also a pixel of the track.
// These show that any other bar behaves as that one does.

import scrollbar { Axis, Marker, Options, Pointer, Rect, Scrollbar }
import ./helpers { Small, billion, round_length }

test "a cluster can be clicked on a bar that doesn't start at 0" {
  (axis, bounds) = each(
    (Axis.vertical, Rect { x: 784, y: 70, width: 16, height: 600 }),
    (Axis.horizontal, Rect { x: -250, y: 400, width: 600, height: 16 }),
  )

  var bar = Scrollbar(bounds, billion, 50, Options { axis })
  bar.add_markers([0, billion / 2, billion - 1].map(position => Marker { position }))
  (cluster, offset) = each((0, 0), (1, billion / 2 - 25), (2, billion - 50))
  rect = bar.clusters()[cluster].rect
  bar.scroll_to(1000)
  bar.press(Pointer { x: rect.x, y: rect.y, time: 0s })
  expect bar.offset == offset
}

test "a horizontal precision drag slows as the pointer moves above or below the bar" {
  (y, speed) = each((269, 100_000), (268, 10_000), (346, 100_000), (347, 10_000), (900, 1))
  wide = Rect { x: 100, y: 300, width: 600, height: 16 }
  var bar = Scrollbar(wide, round_length, 50, Options { axis: :horizontal })
  bar.press(Pointer { x: 105, y: 305, time: 0s })
  bar.move(Pointer { x: 108, y, time: 1s, is_precise: true })
  expect bar.offset == 3 * speed
}

// Takes what's on the vertical bar at 0, 0 to another bar.
data Placement { axis: Axis, x: i16, y: i16 }

fn Placement.rect(self, rect: Rect) -> Rect {
  match @axis {
    :vertical => Rect { ..rect, x: @x + rect.x, y: @y + rect.y }
    :horizontal => Rect { x: @x + rect.y, y: @y + rect.x, width: rect.height, height: rect.width }
  }
}

fn Placement.pointer(self, pointer: Pointer) -> Pointer {
  placed = @rect(Rect { x: pointer.x, y: pointer.y, width: 1, height: 1 })
  Pointer { ..pointer, x: placed.x, y: placed.y }
}

data Move { x: i8, y: i8, is_precise: Bool, after_ms: u8 }

test "a bar that's moved or turned does just the same, wherever it's pressed" (
  placement: Placement,
  marks: List<Small>,
  moves: List<Move>,
) {
  for (length, marker_length) in [(60, 1), (billion, 1), (billion, 4)] {
    bounds = Rect { x: 0, y: 0, width: 4, height: 30 }
    options = Options { marker_lane: 2, marker_length, min_thumb: 6, repeat_delay: 90ms }
    var plain = Scrollbar(bounds, length, 5, options)
    var placed =
      Scrollbar(placement.rect(bounds), length, 5, Options { ..options, axis: placement.axis })
    markers = marks.map(mark => Marker { position: mark * length / 40, priority: mark % 3 })
    plain.add_markers(markers)
    placed.add_markers(markers)
    expect placed.track() == placement.rect(plain.track())
    expect placed.clusters().map(cluster => cluster.rect)
      == plain.clusters().map(cluster => placement.rect(cluster.rect))

    for x in -1..=4 {
      for y in -1..=30 {
        plain.scroll_to(length / 2)
        placed.scroll_to(length / 2)
        var pointer = Pointer { x, y, time: 0s }
        plain.press(pointer)
        placed.press(placement.pointer(pointer))
        expect placed.offset == plain.offset and placed.is_held() == plain.is_held()

        for move in moves.first_items(6) {
          time = pointer.time + Duration.from_ms(move.after_ms)
          pointer = Pointer { x: move.x, y: move.y, time, is_precise: move.is_precise }
          plain.move(pointer)
          placed.move(placement.pointer(pointer))
          expect placed.offset == plain.offset and placed.thumb() == placement.rect(plain.thumb())
        }
      }
    }
  }
}
