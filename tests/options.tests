// Each option, with a value on either side of its default.

import scrollbar { Marker, Options, Rect, Scrollbar }
import ./helpers { billion, bounds, on_track, precisely, round_length }

test "min_thumb is the thumb's least length" {
  min_thumb = each(5, 70)
  var bar = Scrollbar(bounds, billion, 50, Options { min_thumb })
  expect bar.thumb().height == min_thumb
  bar.set_bounds(Rect { ..bounds, height: 300 })
  bar.set_content(2 * billion, 50)
  expect bar.thumb().height == min_thumb
}

test "marker_lane is taken from the side of the track" {
  marker_lane = each(1, 15)
  var bar = Scrollbar(bounds, 600, 50, Options { marker_lane })
  bar.add_markers([Marker { position: 300 }])
  edge = 16 - marker_lane
  expect bar.track().width == edge
  expect bar.clusters()[0].rect == Rect { x: edge, y: 300, width: marker_lane, height: 1 }
  expect bar.hit(edge - 1, 300) is :after_thumb and bar.hit(edge, 300) is :cluster(_)
}

test "marker_reach is how far a press can miss a cluster by" {
  marker_reach = each(0, 1, 20)
  var bar = Scrollbar(bounds, 600, 50, Options { marker_reach })
  bar.add_markers([Marker { position: 300 }])
  for y in 0..600 {
    expect (bar.hit(12, y) is :cluster(_)) == ((y - 300).abs() <= marker_reach)
  }
}

test "precision_step is how far aside each slower speed starts" {
  precision_step = each(5, 100)
  (aside, speed) = each(
    (precision_step - 1, 100_000),
    (precision_step, 10_000),
    (3 * precision_step - 1, 1000),
    (3 * precision_step, 100),
  )

  var bar = Scrollbar(bounds, round_length, 50, Options { precision_step })
  bar.press(on_track(5))
  bar.move(precisely(6, x: each(-aside, 15 + aside)))
  expect bar.offset == speed
}

test "repeat_delay and repeat_interval say when pages repeat" {
  (repeat_delay, repeat_interval) = each((30ms, 200ms), (2s, 7ms))
  var bar = Scrollbar(bounds, billion, 50, Options { repeat_delay, repeat_interval })
  bar.press(on_track(500, 1s))
  for repeats in 0..3 {
    due = 1s + repeat_delay + repeat_interval * repeats
    bar.tick(due - 1us)
    expect bar.offset == 50 + 50 * repeats and bar.next_tick() == due
    bar.tick(due)
    expect bar.offset == 100 + 50 * repeats
  }
}
