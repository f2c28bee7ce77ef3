// Long markers whose rectangles would overlap. Here a marker's position is also its pixel.

import scrollbar { Marker, Options, Pointer, Scrollbar }
import ./helpers { bounds }

// Each mark is a position and a priority.
fn bar_with_marks(marks: [(Int, Int)], marker_length: Int = 5) -> Scrollbar {
  var bar = Scrollbar(bounds, 600, 50, Options { marker_length })
  bar.add_markers(marks.map(((position, priority)) => Marker { position, priority }))
  bar
}

// Each cluster's first pixel, the position that it shows, and its members' positions.
fn drawn_positions(bar: Scrollbar) -> List<Text> {
  bar.clusters().map(cluster => {
    "{cluster.rect.y}: {cluster.shown.position} of {cluster.members.map(one => one.position)}"
  })
}

test "an error isn't hidden by its neighbors, and all of it can be pressed" {
  (low, high) = each((1, 9), (Int.min_value(), Int.max_value()))
  var bar = bar_with_marks([(299, low), (300, high), (301, low)])
  expect drawn_positions(bar) == ["298: 300 of [299, 300, 301]"]
  bar.press(Pointer { x: 12, y: each(298..=302), time: 0s })
  expect bar.offset == 275
}

test "rectangles that share a pixel are combined, and those that only touch aren't" {
  expect drawn_positions(bar_with_marks([(100, 0), (104, 0)])) == ["98: 100 of [100, 104]"]
  bar = bar_with_marks([(100, 0), (105, 9)])
  expect drawn_positions(bar) == ["98: 100 of [100]", "103: 105 of [105]"]
  expect bar.hit(12, 102) == :cluster(bar.clusters()[0])
  expect bar.hit(12, 103) == :cluster(bar.clusters()[1])
}

test "a rectangle that slides in from an end is combined with one that it meets" {
  expect drawn_positions(bar_with_marks([(0, 0), (6, 1), (593, 0), (599, 1)]))
    == ["4: 6 of [0, 6]", "595: 599 of [593, 599]"]
}

test "a marker between two rectangles joins the more urgent, and then the earlier" {
  expect drawn_positions(bar_with_marks([(100, 1), (101, 0), (105, 2)]))
    == ["98: 100 of [100]", "103: 105 of [101, 105]"]
  expect drawn_positions(bar_with_marks([(100, 1), (104, 0), (105, 1)]))
    == ["98: 100 of [100, 104]", "103: 105 of [105]"]
}

test "a marker that isn't drawn takes in no others" {
  expect drawn_positions(bar_with_marks([(100, 1), (104, 2), (108, 3)]))
    == ["98: 100 of [100]", "106: 108 of [104, 108]"]
}

test "a crowded lane is marked from end to end" {
  slope = each(-1, 0, 1)
  bar = bar_with_marks(List.filled_by(600, position => (position, slope * position)))
  expect bar.clusters().map(cluster => cluster.rect.y) == List.filled_by(120, i => 5 * i)
}

test "a rectangle that fills the lane stands for every marker" {
  expect drawn_positions(bar_with_marks([(0, 0), (300, 1), (900, 1)], 5000))
    == ["0: 300 of [0, 300, 900]"]
}
