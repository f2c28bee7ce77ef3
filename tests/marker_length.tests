// Markers that are drawn more than one pixel long.

import scrollbar { Marker, Options, Pointer, Position, Rect, Scrollbar }
import sim
import tasks
import ./helpers { billion, bounds, change }

fn bar_with_marker(options: Options, position: Position = 750_000_000) -> Scrollbar {
  var bar = Scrollbar(bounds, billion, 50, options)
  bar.add_markers([Marker { position, priority: 1 }])
  bar
}

fn rects(bar: Scrollbar) -> List<Rect> { bar.clusters().map(cluster => cluster.rect) }

fn in_lane(y: Int, height: Int) -> Rect { Rect { x: 10, y, width: 6, height } }

test "a marker grows evenly, with any spare pixel toward the end" {
  expect rects(bar_with_marker(Options {})) == [in_lane(450, 1)]
  (marker_length, y) = each((2, 450), (4, 449), (5, 448))
  expect rects(bar_with_marker(Options { marker_length })) == [in_lane(y, marker_length)]
}

test "a marker at an end slides back into the lane" {
  (position, y) = each((0, 0), (2_000_000, 0), (billion - 1, 595), (2 * billion, 595))
  expect rects(bar_with_marker(Options { marker_length: 5 }, position)) == [in_lane(y, 5)]
}

test "a press on a long marker, or within reach of its nearest pixel, centers it" {
  (marker_reach, first, last) = each((3, 445, 455), (0, 448, 452))
  var bar = bar_with_marker(Options { marker_length: 5, marker_reach })
  y = each(444..=456)
  bar.press(Pointer { x: 12, y, time: 0s })
  if first <= y <= last {
    expect bar.hit(12, y) == :cluster(bar.clusters()[0]) and bar.offset == 749_999_975
  } else {
    expect bar.hit(12, y) is :nothing and bar.offset == 0
  }
}

test "a long cluster shows its most urgent member" {
  var bar = bar_with_marker(Options { marker_length: 5 })
  bar.add_markers([
    Marker { position: 250_000_000, priority: 1 },
    Marker { position: 750_000_900, priority: 9 },
  ])

  expect rects(bar) == [in_lane(148, 5), in_lane(448, 5)]
  expect bar.clusters()[1].members.size == 2
  bar.press(Pointer { x: 12, y: 448, time: 0s })
  expect bar.offset == 750_000_875
}

test "on a horizontal bar, a marker's length is its width" {
  wide = Rect { x: 100, y: 20, width: 600, height: 16 }
  var bar = Scrollbar(wide, billion, 50, Options { axis: :horizontal, marker_length: 4 })
  bar.add_markers([Marker { position: 750_000_000 }])
  expect rects(bar) == [Rect { x: 549, y: 30, width: 4, height: 6 }]
  for x in 100..700 { expect (bar.hit(x, 32) is :cluster(_)) == (546 <= x <= 555) }
}

test "a marker keeps its length through growth, edits and new bounds" {
  var bar = bar_with_marker(Options { marker_length: 5 })
  bar.set_content(2 * billion, 50)
  expect rects(bar) == [in_lane(223, 5)]
  bar.apply_edits([change(0, 0, billion)])
  expect rects(bar) == [in_lane(348, 5)]
  bar.set_bounds(Rect { ..bounds, height: 4 })
  expect rects(bar) == [in_lane(0, 4)]
  bar.set_bounds(bounds)
  expect rects(bar) == [in_lane(348, 5)]
}

test "a marker that's longer than the lane fills it, and leaves the track alone" {
  var bar = bar_with_marker(Options { marker_length: each(600, 5000, 0x7fff_ffff) })
  expect rects(bar) == [in_lane(0, 600)]
  expect bar.thumb() == Rect { x: 0, y: 0, width: 10, height: 24 }
  bar.press(Pointer { x: 4, y: 300, time: 0s })
  expect bar.offset == 50
}

fn panics_with(min_thumb: Int = 1, marker_length: Int = 1) -> Bool {
  _ = tasks.isolated(() => Options { min_thumb, marker_length }) catch _ { return true }
  false
}

test "a marker_length that's out of range panics, as min_thumb does" {
  sim.allow_panics(2)
  (size, is_bad) = each((-1, true), (0, true), (1, false), (0x7fff_ffff, false), (1 << 31, true))
  expect panics_with(min_thumb: size) == is_bad and panics_with(marker_length: size) == is_bad
}
