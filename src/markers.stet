// Keeps the markers, and combines those that share a pixel.
//
// They're kept in order of position, so a cluster is a slice at any scale, and nothing has to be
// rebuilt when the content grows.

import ./layout { Coordinate, Layout, Rect }
import ./scale { Position, Scale }

pub data Marker {
  position: Position,
  // A higher number is more urgent.
  priority: Int = 0,
  // This is for the caller to recognize the marker by. It needn't be unique.
  id: Int = 0,
}

// The markers that share a pixel. It borrows them, so it can't be kept after they change.
pub data Cluster {
  rect: Rect,
  // The most urgent member, or the first of those that tie.
  shown: Marker,
  // These are in order of position, and then in the order that they were added.
  members: [Marker],
}

pub type Markers { pub readonly in_order: List<Marker> = [] }
  claim is_in_order(@in_order)

pub fn Markers.new() -> Markers { Markers {} }

pub fn Markers.add(edit self, batch: [Marker]) {
  claim is_permutation(@in_order, old @in_order + batch)

  earliest = batch.min_by(marker => marker.position) else return

  // New markers are usually at the end of growing content, and then no old one has to be sorted.
  settled = @in_order.partition_point(marker => marker.position <= earliest.position)
  var unsettled = @in_order.split_off(settled)
  unsettled.extend(batch)
  unsettled.sort_by_int(marker => marker.position)
  @in_order.append(unsettled)
}

pub fn Markers.retain(edit self, keep: pure fn(Marker) -> Bool) { @in_order.retain(keep) }

pub fn Markers.clusters(self, scale: Scale, layout: Layout) -> List<Cluster> {
  claim result.flat_map(cluster => cluster.members) == @in_order
  claim every cluster in result { stands_for_members(cluster, scale, layout) }
  claim are_apart(result, layout)

  var clusters = List<Cluster>(), done = 0
  while done < @in_order.size {
    // The clusters so far hold just the markers that are done.
    invariant clusters.flat_map(cluster => cluster.members) == @in_order[..done]
    invariant if @in_order.get(done) is some(next) {
      every cluster in clusters {
        layout.along(cluster.rect).0 < scale.marker_pixel(next.position)
      }
    }

    decreases @in_order.size - done

    cluster = first_cluster(@in_order[done..], scale, layout)
    done += cluster.members.size
    clusters.push(cluster)
  }

  clusters
}

// The cluster nearest to a pixel, if it's within reach. Of two as near, it's the more urgent.
pub fn Markers.cluster_near(
  self,
  pixel: Coordinate,
  reach: Size,
  scale: Scale,
  layout: Layout,
) -> Cluster? {
  next = @count_before(pixel, scale)
  var nearest: Cluster? = none, least_distance = reach
  for neighbor in @in_order[max(next - 1, 0)..min(next + 1, @in_order.size)] {
    its_pixel = scale.marker_pixel(neighbor.position)
    distance = (its_pixel - pixel).abs()
    if distance > least_distance { continue }

    cluster = first_cluster(@in_order[@count_before(its_pixel, scale)..], scale, layout)
    if distance == least_distance
        and nearest is some(other)
        and other.shown.priority >= cluster.shown.priority {
      continue
    }

    nearest = cluster
    least_distance = distance
  }

  nearest
}

// How many markers are drawn before a pixel.
fn Markers.count_before(self, pixel: Int, scale: Scale) -> Size {
  claim result <= @in_order.size
  claim every marker in @in_order[..result] { scale.marker_pixel(marker.position) < pixel }

  @in_order.partition_point(marker => scale.marker_pixel(marker.position) < pixel)
}

// Combines the first of these markers with the others on its pixel.
fn first_cluster(markers: [Marker], scale: Scale, layout: Layout) -> Cluster {
  require not markers.is_empty()
  proved require is_in_order(markers)

  claim 1 <= result.members.size <= markers.size
    and result.members == markers[..result.members.size]
  claim stands_for_members(result, scale, layout)
  claim if markers.get(result.members.size) is some(next) {
    layout.along(result.rect).0 < scale.marker_pixel(next.position)
  }

  pixel = scale.marker_pixel(markers[0].position)
  members =
    markers[..markers.partition_point(marker => scale.marker_pixel(marker.position) <= pixel)]
  shown = members.max_by(marker => marker.priority) else never
  Cluster { rect: layout.marker_rect(pixel), shown, members }
}

// The cluster is drawn on its members' pixel of the lane, and shows one that no other is more
// urgent than.
pub spec fn stands_for_members(cluster: Cluster, scale: Scale, layout: Layout) -> Bool {
  layout.spans_lane(cluster.rect)
    and cluster.members.has(cluster.shown)
    and every member in cluster.members {
      member.priority <= cluster.shown.priority
        and layout.along(cluster.rect) == (scale.marker_pixel(member.position), 1)
    }
}

// No two clusters are on the same pixel.
pub spec fn are_apart(clusters: [Cluster], layout: Layout) -> Bool {
  every j in 0..clusters.size {
    every i in 0..j {
      layout.along(clusters[i].rect).0 < layout.along(clusters[j].rect).0
    }
  }
}

spec fn is_in_order(markers: [Marker]) -> Bool {
  every j in 0..markers.size {
    every i in 0..j { markers[i].position <= markers[j].position }
  }
}
