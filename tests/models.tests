// Compares the scrollbar with slow, plain readings of its rules.

import scrollbar { Coordinate, Edit, Marker, Options, Pointer, Position, Rect, Scrollbar }
import ./helpers { Small, bounds, change, markers_of, on_track }

fn short_bar(track: Int, length: Position, visible: Position, min_thumb: Int = 1) -> Scrollbar {
  Scrollbar(Rect { ..bounds, height: track }, length, visible, Options { min_thumb })
}

test "on every small bar, a held press stops where turning pages by hand would" {
  page = each(1, 2, 7)
  var bar = short_bar(each(4, 5, 9, 16), each(0..30), page, each(1, 3))
  for start in 0..=bar.max_offset() {
    for y in 0..bar.track().height {
      bar.scroll_to(start)
      var by_hand = copy bar
      step = if y < bar.thumb().y { -page } else { page }
      for _ in 0..30 {
        if by_hand.hit(5, y) is not :thumb { by_hand.scroll_by(step) }
      }

      bar.press(on_track(y))
      bar.release(on_track(y, 1h))
      expect bar.offset == by_hand.offset and bar.hit(5, y) is :thumb
    }
  }
}

test "how often the caller ticks makes no difference to paging" (length: u16, gaps: List<u8>) {
  var often = short_bar(600, length, 7), now = 0s
  often.press(on_track(400))
  var once = copy often
  for gap in gaps {
    now += Duration.from_ms(gap)
    often.tick(now)
  }

  once.tick(now)
  expect often.offset == once.offset and often.next_tick() == once.next_tick()
}

test "a marker that's in view is drawn beside the thumb" {
  length = each(1..40)
  visible = each(1, 6)
  var bar = short_bar(each(4, 9, 50), length, visible, each(1, 5))
  bar.add_markers(List.filled_by(length, position => Marker { position }))
  for offset in 0..=bar.max_offset() {
    bar.scroll_to(offset)
    thumb = bar.thumb()

    // With nearly everything in view, the thumb gives up two pixels so that it can leave the ends.
    slack = if thumb.height == bar.track().height - 2 { 2 } else { 1 }
    for cluster in bar.clusters() {
      if cluster.members.any(member => offset <= member.position < offset + visible) {
        expect thumb.y - slack <= cluster.rect.y < thumb.y + thumb.height + slack
      }
    }
  }
}

type MarkerStep = add(List<(Small, Small)>) | remove(Small) | set_length(Small) | set_track(Small)

test "clusters and hits agree with a plain list of markers" (steps: List<MarkerStep>) {
  expect_like_plain_markers(steps, Options {})
}

test "long markers' clusters and hits agree with a plain list of markers" (
  steps: List<MarkerStep>,
  reach: Small,
) {
  for marker_length in [2, 3, 4, 9] {
    expect_like_plain_markers(steps, Options { marker_length, marker_reach: reach % 5 })
  }
}

test "every way to put long markers on a short lane agrees with a plain list of markers" {
  options = Options { marker_length: each(2..=4), marker_reach: 1 }
  marks = [each(0..4), each(0..4), each(0..4), each(0..4), each(0..4), each(0..4)]
  var pairs = List<(Small, Small)>()
  for pixel, priority in marks {
    if priority < 3 { pairs.push((pixel, priority)) }
  }

  expect_like_plain_markers([:set_length(8), :set_track(4), :add(pairs)], options)
}

fn expect_like_plain_markers(steps: [MarkerStep], options: Options) {
  var length = 40, track = 12, next_id = 0
  var bar = Scrollbar(Rect { ..bounds, height: track }, length, 3, options), model = List<Marker>()
  for step in steps {
    match step {
      :add(pairs) => {
        batch = List.filled_by(pairs.size, i => Marker {
          position: pairs[i].0,
          priority: pairs[i].1 % 3,
          id: next_id + i,
        })

        next_id += batch.size
        bar.add_markers(batch)
        model.extend(batch)
      }
      :remove(id) => {
        bar.retain_markers(marker => marker.id != id)
        model.retain(marker => marker.id != id)
      }
      :set_length(new_length) => length = new_length
      :set_track(extra) => track = 4 + extra
    }

    bar.set_content(length, 3)
    bar.set_bounds(Rect { ..bounds, height: track })
    height = min(options.marker_length, track)
    expected = if height == 1 {
      plain_clusters(model, length, track)
    } else {
      plain_long_clusters(model, length, track, height)
    }

    expect bar.clusters().all(cluster => cluster.rect.height == height)
    expect bar.clusters().map(cluster => PlainCluster {
      y: cluster.rect.y,
      shown: cluster.shown,
      members: cluster.members,
    }) == expected

    for y in 0..track {
      in_reach = expected.filter(cluster => cluster.distance(y, height) <= options.marker_reach)
      nearest = in_reach.min_by(cluster => (cluster.distance(y, height), -cluster.shown.priority))
      match bar.hit(12, y) {
        :cluster(found) => expect nearest is some(wanted) and found.members == wanted.members
        else => expect nearest is none
      }
    }
  }
}

data PlainCluster { y: Int, shown: Marker, members: List<Marker> }

fn PlainCluster.distance(self, y: Int, height: Int) -> Int {
  if y < @y { @y - y } else { max(y - (@y + height - 1), 0) }
}

fn plain_clusters(markers: [Marker], length: Int, track: Int) -> List<PlainCluster> {
  var rows = List.filled(track, List<Marker>())
  for marker in markers.sorted_by(marker => (marker.position, marker.id)) {
    y = if marker.position < length { marker.position * track / length } else { track - 1 }
    rows[y].push(marker)
  }

  var clusters = List<PlainCluster>()
  for y, members in rows {
    shown =
      members.first_where(one => members.all(other => other.priority <= one.priority)) else continue
    clusters.push(PlainCluster { y, shown, members })
  }

  clusters
}

// Draws the most urgent marker that's left, and gives it all that it would overlap.
fn plain_long_clusters(
  markers: [Marker],
  length: Int,
  track: Int,
  height: Int,
) -> List<PlainCluster> {
  var left = List<(Int, Marker)>()
  for row in plain_clusters(markers, length, track) {
    for marker in row.members { left.push((grown_top(row.y, track, height), marker)) }
  }

  var clusters = List<PlainCluster>()
  while left.find_max_by(((_, marker)) => marker.priority) is some(best) {
    (y, shown) = left[best]
    members = left.filter(((top, _)) => (top - y).abs() < height).map(((_, marker)) => marker)
    left.retain(((top, _)) => (top - y).abs() >= height)
    clusters.push(PlainCluster { y, shown, members })
  }

  clusters.sorted_by(cluster => cluster.y)
}

// Grows a pixel downward and upward in turn, and then slides it back into the lane.
fn grown_top(y: Int, track: Int, height: Int) -> Int {
  var top = y, bottom = y
  for step in 1..height {
    if step % 2 == 1 { bottom += 1 } else { top -= 1 }
  }

  if top < 0 { 0 } else if bottom >= track { track - height } else { top }
}

test "every small batch agrees with editing a list of lines" {
  length = each(0..=4)
  var choices = List<Edit>()
  for start in 0..=length {
    for removed in 0..=length - start {
      for inserted in 0..=2 { choices.push(change(start, removed, inserted)) }
    }
  }

  expect_like_lines(length, [])
  for first in choices {
    for second in choices.filter(next => next.start >= first.start + first.removed) {
      for third in choices.filter(next => next.start >= second.start + second.removed) {
        expect_like_lines(length, [first, second, third])
      }
    }
  }
}

test "a long batch agrees with editing a list of lines" (
  sizes: List<(Small, Small, Small)>,
  rest: Small,
) {
  var changes = List<Edit>(), end = 0
  for (gap, removed, inserted) in sizes {
    changes.push(change(end + gap % 4, removed % 4, inserted % 4))
    end += gap % 4 + removed % 4
  }

  expect_like_lines(end + rest, changes)
}

// A line that's removed stays in the list, before its replacement, and takes up no room.
data Line { old_position: Int?, is_removed: Bool = false }

// Two more lines follow the content. They've yet to arrive, and plain growth is their arrival.
fn edited_lines(length: Int, changes: [Edit]) -> List<Line> {
  var lines = List.filled_by(length + 2, old_position => Line { old_position })
  for one in changes.filter(one => one.start < length).reversed() {
    end = one.start + one.removed
    for i in one.start..end { lines[i].is_removed = true }
    for _ in 0..one.inserted { lines.insert(end, Line { old_position: none }) }
  }

  lines
}

// Tries a batch from every offset, with two markers on every line.
fn expect_like_lines(length: Int, changes: [Edit]) {
  var bar = short_bar(12, length, 2), kept = List<Marker>(), removed = List<Marker>()
  last_offset = max(length + changes.sum(one => one.inserted - one.removed) - 2, 0)
  var position = 0
  for line in edited_lines(length, changes) {
    if line.old_position is some(was) {
      for id in [was + 7, was] {
        marker = Marker { position: was, priority: id % 3, id }
        bar.add_markers([marker])
        if line.is_removed {
          removed.push(marker)
        } else {
          kept.push(Marker { ..marker, position })
        }
      }

      if was <= bar.max_offset() {
        var view = short_bar(12, length, 2)
        view.scroll_to(was)
        view.apply_edits(changes)
        expect view.offset == min(position, last_offset) and view.max_offset() == last_offset
      }
    }

    if not line.is_removed { position += 1 }
  }

  expect bar.apply_edits(changes) == removed
  expect markers_of(bar) == kept
}

type Step =
  | press(Small)
  | move(Small, Bool)
  | fling(Pointer)
  | release
  | tick(Duration)
  | scroll(Int)
  | set_content(Position, Position)
  | apply_edits(List<Edit>)
  | set_bounds(Coordinate, Small)

test "the thumb tells the truth after any events, at any size" (
  length: Position,
  steps: List<Step>,
) {
  var bar = short_bar(40, length, 3, min_thumb: 12)
  for step in steps {
    match step {
      :press(y) => bar.press(on_track(y))
      :move(y, is_precise) => bar.move(Pointer { ..on_track(y), is_precise })
      :fling(pointer) => bar.move(pointer)
      :release => bar.release(on_track(20))
      :tick(now) => bar.tick(now)
      :scroll(distance) => bar.scroll_by(distance)
      :set_content(new_length, visible) => bar.set_content(new_length, visible)
      :apply_edits(changes) => {
        before = (bar.offset, bar.max_offset())
        _ = bar.apply_edits(changes) catch _ { expect (bar.offset, bar.max_offset()) == before }
      }
      :set_bounds(y, extra) => {
        moved = Rect { ..bounds, y, height: 4 + extra }
        if moved.y + moved.height <= 1 << 31 {
          bar.set_bounds(moved)
        } else {
          expect bar.set_bounds(moved) fails :out_of_range
        }
      }
    }

    (thumb, track) = (bar.thumb(), bar.track())
    expect bar.offset <= bar.max_offset()
    expect (thumb.y == track.y) == (bar.offset == 0)
    expect (thumb.y + thumb.height == track.y + track.height) == (bar.offset == bar.max_offset())
  }
}
