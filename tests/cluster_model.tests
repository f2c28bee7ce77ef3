// Compares clusters and hits with a slow, plain list of markers.

import scrollbar { Marker, Options, Rect, Scrollbar }
import ./helpers { Small, bounds }

type MarkerStep = add(List<(Small, Small)>) | remove(Small) | set_length(Small) | set_track(Small)

test "clusters and hits agree with a plain list of markers" (steps: List<MarkerStep>) {
  expect_like_plain_markers(steps, Options {})
}

test "long markers' clusters and hits agree with a plain list of markers" (
  steps: List<MarkerStep>,
  reach: Small,
) {
  for marker_length in [2, 3, 4, 9] {
    expect_like_plain_markers(steps, Options { marker_length, marker_reach: reach % 5 })
  }
}

test "every way to put long markers on a short lane agrees with a plain list of markers" {
  options = Options { marker_length: each(2..=4), marker_reach: 1 }
  marks = [each(0..4), each(0..4), each(0..4), each(0..4), each(0..4), each(0..4)]
  var pairs = List<(Small, Small)>()
  for pixel, priority in marks {
    if priority < 3 { pairs.push((pixel, priority)) }
  }

  expect_like_plain_markers([:set_length(8), :set_track(4), :add(pairs)], options)
}

fn expect_like_plain_markers(steps: [MarkerStep], options: Options) {
  var length = 40, track = 12, next_id = 0
  var bar = Scrollbar(Rect { ..bounds, height: track }, length, 3, options), model = List<Marker>()
  for step in steps {
    match step {
      :add(pairs) => {
        batch = List.filled_by(pairs.size, i => Marker {
          position: pairs[i].0,
          priority: pairs[i].1 % 3,
          id: next_id + i,
        })

        next_id += batch.size
        bar.add_markers(batch)
        model.extend(batch)
      }
      :remove(id) => {
        bar.retain_markers(marker => marker.id != id)
        model.retain(marker => marker.id != id)
      }
      :set_length(new_length) => length = new_length
      :set_track(extra) => track = 4 + extra
    }

    bar.set_content(length, 3)
    bar.set_bounds(Rect { ..bounds, height: track })
    height = min(options.marker_length, track)
    expected = if height == 1 {
      plain_clusters(model, length, track)
    } else {
      plain_long_clusters(model, length, track, height)
    }

    expect bar.clusters().all(cluster => cluster.rect.height == height)
    expect bar.clusters().map(cluster => PlainCluster {
      y: cluster.rect.y,
      shown: cluster.shown,
      members: cluster.members,
    }) == expected

    for y in 0..track {
      in_reach = expected.filter(cluster => cluster.distance(y, height) <= options.marker_reach)
      nearest = in_reach.min_by(cluster => (cluster.distance(y, height), -cluster.shown.priority))
      match bar.hit(12, y) {
        :cluster(found) => expect nearest is some(wanted) and found.members == wanted.members
        else => expect nearest is none
      }
    }
  }
}

data PlainCluster { y: Int, shown: Marker, members: List<Marker> }

fn PlainCluster.distance(self, y: Int, height: Int) -> Int {
  if y < @y { @y - y } else { max(y - (@y + height - 1), 0) }
}

fn plain_clusters(markers: [Marker], length: Int, track: Int) -> List<PlainCluster> {
  var rows = List.filled(track, List<Marker>())
  for marker in markers.sorted_by(marker => (marker.position, marker.id)) {
    y = if marker.position < length { marker.position * track / length } else { track - 1 }
    rows[y].push(marker)
  }

  var clusters = List<PlainCluster>()
  for y, members in rows {
    shown =
      members.first_where(one => members.all(other => other.priority <= one.priority)) else continue
    clusters.push(PlainCluster { y, shown, members })
  }

  clusters
}

// Draws the most urgent marker that's left, and gives it all that it would overlap.
fn plain_long_clusters(
  markers: [Marker],
  length: Int,
  track: Int,
  height: Int,
) -> List<PlainCluster> {
  var left = List<(Int, Marker)>()
  for row in plain_clusters(markers, length, track) {
    for marker in row.members { left.push((grown_top(row.y, track, height), marker)) }
  }

  var clusters = List<PlainCluster>()
  while left.find_max_by(((_, marker)) => marker.priority) is some(best) {
    (y, shown) = left[best]
    members = left.filter(((top, _)) => (top - y).abs() < height).map(((_, marker)) => marker)
    left.retain(((top, _)) => (top - y).abs() >= height)
    clusters.push(PlainCluster { y, shown, members })
  }

  clusters.sorted_by(cluster => cluster.y)
}

// Grows a pixel downward and upward in turn, and then slides it back into the lane.
fn grown_top(y: Int, track: Int, height: Int) -> Int {
  var top = y, bottom = y
  for step in 1..height {
    if step % 2 == 1 { bottom += 1 } else { top -= 1 }
  }

  if top < 0 { 0 } else if bottom >= track { track - height } else { top }
}
