import scrollbar { Marker, Options, Pointer, Position, Rect, Scrollbar }
import ./helpers { bar_of, billion, short_bar }

fn marker(id: Int, position: Position, priority: Int = 0) -> Marker {
  Marker { position, priority, id }
}

// Each cluster's pixel, the id that it shows, and its members' ids.
fn drawn_ids(bar: Scrollbar) -> List<Text> {
  bar.clusters().map(cluster => {
    "{cluster.rect.y}: {cluster.shown.id} of {cluster.members.map(member => member.id)}"
  })
}

test "markers that share a pixel are combined, and the most urgent is shown" {
  var bar = bar_of(600_000_000)
  expect bar.clusters().is_empty()
  bar.add_markers([marker(1, 599_999_999), marker(2, 999_999, priority: 5), marker(3, 1_000_000)])
  bar.add_markers([marker(4, 0, priority: -1)])
  expect drawn_ids(bar) == ["0: 2 of [4, 2]", "1: 3 of [3]", "599: 1 of [1]"]
}

test "of equally urgent markers, a cluster shows the earliest, and then the first that was added" {
  var bar = bar_of(billion)
  bar.add_markers([marker(1, 9), marker(2, 5), marker(3, 5)])
  bar.add_markers([marker(4, 5)])
  expect drawn_ids(bar) == ["0: 2 of [2, 3, 4, 1]"]
}

test "clusters merge as the content grows" {
  var bar = bar_of(600)
  bar.add_markers([marker(1, 100), marker(2, 101, priority: 1)])
  expect drawn_ids(bar) == ["100: 1 of [1]", "101: 2 of [2]"]
  bar.set_content(1200, 50)
  expect drawn_ids(bar) == ["50: 2 of [1, 2]"]
}

test "a marker beyond the content waits on the last pixel" {
  var bar = bar_of(each(0, 600))
  bar.add_markers([marker(1, 600), marker(2, Int.max_value())])
  expect drawn_ids(bar) == ["599: 1 of [1, 2]"]
  bar.set_content(1200, 50)
  expect drawn_ids(bar) == ["300: 1 of [1]", "599: 2 of [2]"]
}

test "a marker beyond the content is shown in place of a real one, until it's removed" {
  var bar = bar_of(billion)
  bar.add_markers([marker(1, 900_000_000, priority: 9), marker(2, 999, priority: 1)])
  bar.set_content(1000, 50)
  expect drawn_ids(bar) == ["599: 1 of [2, 1]"]
  bar.press(Pointer { x: 12, y: 599, time: 0s })
  expect bar.offset == 950
  bar.retain_markers(kept => kept.position < 1000)
  expect drawn_ids(bar) == ["599: 2 of [2]"]
}

test "removing the shown marker reveals the next most urgent" {
  var bar = bar_of(billion)
  bar.add_markers([marker(1, 1, priority: 1), marker(2, 2, priority: 3), marker(3, 3, priority: 2)])
  bar.retain_markers(kept => kept.id != 2)
  expect drawn_ids(bar) == ["0: 3 of [1, 3]"]
}

test "clusters are drawn beside the track" {
  (axis, bounds, rect) = each(
    (
      scrollbar.Axis.vertical,
      Rect { x: 30, y: 70, width: 16, height: 600 },
      Rect { x: 40, y: 370, width: 6, height: 1 },
    ),
    (
      scrollbar.Axis.horizontal,
      Rect { x: 30, y: 70, width: 600, height: 16 },
      Rect { x: 330, y: 80, width: 1, height: 6 },
    ),
  )

  var bar = Scrollbar(bounds, billion, 50, Options { axis })
  bar.add_markers([marker(1, billion / 2)])
  expect bar.clusters()[0].rect == rect
}

fn id_hit(bar: Scrollbar, y: Int) -> Int? {
  if bar.hit(12, y) is :cluster(cluster) { cluster.shown.id } else { none }
}

test "a press on a cluster centers the marker that it shows, even beside the thumb" {
  var bar = bar_of(600_000_000, offset: each(0, 300_000_000))
  bar.add_markers([marker(1, 300_000_100), marker(2, 300_765_432, priority: 1)])
  expect bar.hit(12, 300) == :cluster(bar.clusters()[0])
  bar.press(Pointer { x: 12, y: 300, time: 0s })
  bar.release(Pointer { x: 12, y: 310, time: 1s })
  expect bar.offset == 300_765_432 - 25
}

test "a near miss hits the nearest cluster, or the more urgent of two" {
  var bar = bar_of(600)
  bar.add_markers([marker(1, 100), marker(2, 104, priority: 1), marker(3, 108), marker(4, 112)])
  expect id_hit(bar, each(96, 116)) is none
  expect [97, 101, 102, 106, 107, 110, 111, 115].filter_map(y => id_hit(bar, y))
    == [1, 1, 2, 2, 3, 3, 4, 4]
}

test "a marker that's in view is drawn beside the thumb" {
  length = each(1..40)
  visible = each(1, 6)
  var bar = short_bar(each(4, 9, 50), length, visible, each(1, 5))
  bar.add_markers(List.filled_by(length, position => Marker { position }))
  for offset in 0..=bar.max_offset() {
    bar.scroll_to(offset)
    thumb = bar.thumb()

    // With nearly everything in view, the thumb gives up two pixels so that it can leave the ends.
    slack = if thumb.height == bar.track().height - 2 { 2 } else { 1 }
    for cluster in bar.clusters() {
      if cluster.members.any(member => offset <= member.position < offset + visible) {
        expect thumb.y - slack <= cluster.rect.y < thumb.y + thumb.height + slack
      }
    }
  }
}
