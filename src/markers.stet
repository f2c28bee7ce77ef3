// Keeps the markers, and combines those whose rectangles would share a pixel.
//
// They're kept in order of position, so a cluster is a slice at any scale, and nothing has to be
// rebuilt when the content grows.

part markers/follow

import ./edits { BadEdits, Batch, Edit, is_removed, moved, order_is_kept, stays_in_content }
import ./layout { Coordinate, Layout, Rect }
import ./overlap { Candidate, choose_leaders, rank }
import ./scale { Position, Scale }

pub data Marker {
  position: Position,
  // A higher number is more urgent.
  priority: Int = 0,
  // This is for the caller to recognize the marker by. It needn't be unique.
  id: Int = 0,
}

// The markers that share a rectangle. It borrows them, so it can't be kept after they change.
pub data Cluster {
  rect: Rect,
  // The most urgent member, or the first of those that tie.
  shown: Marker,
  // These are in order of position, and then in the order that they were added.
  members: [Marker],
}

pub type Markers { pub readonly in_order: List<Marker> = [] }
  claim is_in_order(@in_order)

pub fn Markers.new() -> Markers { Markers {} }

pub fn Markers.add(edit self, batch: [Marker]) {
  claim is_permutation(@in_order, old @in_order + batch)

  earliest = batch.min_by(marker => marker.position) else return

  // New markers are usually at the end of growing content, and then no old one has to be sorted.
  settled = @in_order.partition_point(marker => marker.position <= earliest.position)
  var unsettled = @in_order.split_off(settled)
  unsettled.extend(batch)
  unsettled.sort_by_int(marker => marker.position)
  @in_order.append(unsettled)
}

pub fn Markers.retain(edit self, keep: pure fn(Marker) -> Bool) { @in_order.retain(keep) }

pub fn Markers.clusters(self, scale: Scale, layout: Layout) -> List<Cluster> {
  claim result.flat_map(cluster => cluster.members) == @in_order
  claim every cluster in result { stands_for_members(cluster, scale, layout) }
  claim are_apart(result, layout)

  by_pixel = @clusters_by_pixel(scale, layout)
  if scale.marker_length() == 1 { return by_pixel }
  @combine_overlaps(by_pixel, scale, layout)
}

// Keeps the clusters that have room to be drawn, and gives them the members of the others.
fn Markers.combine_overlaps(
  self,
  by_pixel: [Cluster],
  scale: Scale,
  layout: Layout,
) -> List<Cluster> {
  from self

  proved require by_pixel.flat_map(cluster => cluster.members) == @in_order
  proved require every cluster in by_pixel { stands_for_members(cluster, scale, layout) }
  proved require are_by_pixel(by_pixel, scale)

  claim result.flat_map(cluster => cluster.members) == @in_order
  claim every cluster in result { stands_for_members(cluster, scale, layout) }
  claim are_apart(result, layout)

  candidates = by_pixel.map(cluster => Candidate {
    start: start_of(cluster.shown, scale),
    priority: cluster.shown.priority,
  })

  leaders = choose_leaders(candidates, scale.marker_length())
  var clusters = List<Cluster>(), first = 0, end = 0
  for i, leader in leaders {
    // The pixels so far hold the markers up to `end`, and the finished clusters those to `first`.
    invariant 0 <= first <= end <= @in_order.size
    invariant by_pixel[..i].flat_map(cluster => cluster.members) == @in_order[..end]
    invariant clusters.flat_map(cluster => cluster.members) == @in_order[..first]
    invariant every cluster in clusters { stands_for_members(cluster, scale, layout) }
    invariant are_apart(clusters, layout)

    // The markers from `first` to `end` are those so far of the cluster that's drawn next.
    invariant if i < leaders.size {
      next = by_pixel[leaders[i]]
      (leaders[i] >= i or @in_order[first..end].has(next.shown))
        and (every marker in @in_order[first..end] { can_stand_for(next.shown, marker, scale) })
        and every cluster in clusters { ends_before(cluster, next, layout) }
    } else {
      first == end
    }

    end += by_pixel[i].members.size
    if leaders.get(i + 1) == leader { continue }

    // That was the last pixel with this leader, so its cluster is complete.
    drawn = by_pixel[leader]
    prove @in_order[first..end].has(drawn.shown)
    prove every marker in @in_order[first..end] { can_stand_for(drawn.shown, marker, scale) }
    clusters.push(Cluster { rect: drawn.rect, shown: drawn.shown, members: @in_order[first..end] })
    first = end
  }

  clusters
}

// A cluster for each pixel that has markers. Their rectangles may overlap.
fn Markers.clusters_by_pixel(self, scale: Scale, layout: Layout) -> List<Cluster> {
  claim result.flat_map(cluster => cluster.members) == @in_order
  claim every cluster in result { stands_for_members(cluster, scale, layout) }
  claim are_by_pixel(result, scale)

  // These are just the clusters that `cluster_of` gives.
  claim every marker in @in_order { result.has(@cluster_of(marker, scale, layout)) }
  claim every cluster in result {
    @in_order.has(cluster.shown) and cluster == @cluster_of(cluster.shown, scale, layout)
  }

  var clusters = List<Cluster>(), done = 0
  while done < @in_order.size {
    // The clusters so far hold just the markers that are done.
    invariant clusters.flat_map(cluster => cluster.members) == @in_order[..done]
    invariant if @in_order.get(done) is some(next) {
      every cluster in clusters { pixel_of(cluster, scale) < scale.marker_pixel(next.position) }
    }

    invariant if @in_order.get(done) is some(next) {
      every i in 0..done {
        scale.marker_pixel(@in_order[i].position) < scale.marker_pixel(next.position)
      }
    }

    // They're what `cluster_of` gives for those markers.
    invariant every i in 0..done { clusters.has(@cluster_of(@in_order[i], scale, layout)) }
    decreases @in_order.size - done

    cluster = first_cluster(@in_order[done..], scale, layout)

    // No earlier marker is on this pixel.
    prove @count_before(scale.marker_pixel(@in_order[done].position), scale) == done

    // So a search from any member finds this cluster.
    prove every i in done..done + cluster.members.size {
      @cluster_of(@in_order[i], scale, layout) == cluster
    }

    done += cluster.members.size
    clusters.push(cluster)
  }

  clusters
}

// The cluster nearest to a pixel, if it's within reach. Of two as near, it's the more urgent.
pub fn Markers.cluster_near(
  self,
  pixel: Coordinate,
  reach: Size,
  scale: Scale,
  layout: Layout,
) -> Cluster? {
  claim if result is some(found) {
    @clusters(scale, layout).has(found) and distance_from(found, pixel, layout) <= reach
  }

  claim every other in @clusters(scale, layout) {
    if distance_from(other, pixel, layout) <= reach {
      result is some(found) and (found == other or is_preferred(found, other, pixel, layout))
    }
  }

  // Whether a long marker is drawn can depend on a chain of overlaps across the whole lane.
  if scale.marker_length() > 1 {
    drawn = @clusters(scale, layout)
    return drawn[try find_nearest(drawn, pixel, reach, scale)]
  }

  // Only the markers on either side of the pixel can be in the nearest cluster.
  next = @count_before(pixel, scale)
  before = @cluster_in_reach(next - 1, pixel, reach, scale, layout)
  after = @cluster_in_reach(next, pixel, reach, scale, layout)

  // Every rectangle is one pixel, those two are drawn, and no other lies between them.
  prove every other in @clusters(scale, layout) {
    layout.along(other.rect) == (pixel_of(other, scale), 1)
  }

  prove if before is some((distance, cluster)) {
    @clusters(scale, layout).has(cluster) and layout.along(cluster.rect) == (pixel - distance, 1)
  }

  prove if after is some((distance, cluster)) {
    @clusters(scale, layout).has(cluster) and layout.along(cluster.rect) == (pixel + distance, 1)
  }

  prove every other in @clusters(scale, layout) {
    if layout.along(other.rect).0 < pixel {
      next > 0 and layout.along(other.rect).0 <= scale.marker_pixel(@in_order[next - 1].position)
    } else {
      next < @in_order.size
        and layout.along(other.rect).0 >= scale.marker_pixel(@in_order[next].position)
    }
  }

  (early_distance, early) = before else return after?.1
  (late_distance, late) = after else return early
  if early_distance != late_distance {
    return if early_distance < late_distance { early } else { late }
  }

  if late.shown.priority > early.shown.priority { late } else { early }
}

// The cluster of the marker at an index, and its distance from a pixel, if that's within reach.
fn Markers.cluster_in_reach(
  self,
  index: Int,
  pixel: Coordinate,
  reach: Size,
  scale: Scale,
  layout: Layout,
) -> (Int, Cluster)? {
  marker = try @in_order.get(index)
  distance = (scale.marker_pixel(marker.position) - pixel).abs()
  if distance > reach { return none }
  (distance, @cluster_of(marker, scale, layout))
}

// The cluster of those on the same pixel as one of the markers.
fn Markers.cluster_of(self, marker: Marker, scale: Scale, layout: Layout) -> Cluster {
  proved require @in_order.has(marker)

  claim pixel_of(result, scale) == scale.marker_pixel(marker.position)

  first = @count_before(scale.marker_pixel(marker.position), scale)
  first_cluster(@in_order[first..], scale, layout)
}

// How many markers are on earlier pixels than this one.
fn Markers.count_before(self, pixel: Int, scale: Scale) -> Size {
  claim result <= @in_order.size
  claim every marker in @in_order[..result] { scale.marker_pixel(marker.position) < pixel }
  claim every marker in @in_order[result..] { scale.marker_pixel(marker.position) >= pixel }

  @in_order.partition_point(marker => scale.marker_pixel(marker.position) < pixel)
}

// Combines the first of these markers with the others on its pixel.
fn first_cluster(markers: [Marker], scale: Scale, layout: Layout) -> Cluster {
  require not markers.is_empty()
  proved require is_in_order(markers)

  claim 1 <= result.members.size <= markers.size
    and result.members == markers[..result.members.size]
  claim stands_for_members(result, scale, layout)
  claim is_on_one_pixel(result, scale)
  claim if markers.get(result.members.size) is some(next) {
    pixel_of(result, scale) < scale.marker_pixel(next.position)
  }

  pixel = scale.marker_pixel(markers[0].position)
  members =
    markers[..markers.partition_point(marker => scale.marker_pixel(marker.position) <= pixel)]
  shown = members.max_by(marker => marker.priority) else never
  rect = layout.marker_rect(scale.marker_start(pixel), scale.marker_length())
  Cluster { rect, shown, members }
}

// The first pixel of the rectangle that would show a marker.
fn start_of(marker: Marker, scale: Scale) -> Coordinate {
  scale.marker_start(scale.marker_pixel(marker.position))
}

// Which of these clusters is the nearest within reach, then the more urgent, and then the earlier.
fn find_nearest(clusters: [Cluster], pixel: Coordinate, reach: Size, scale: Scale) -> Int? {
  best =
    try clusters.find_min_by(cluster => (miss(cluster, pixel, scale), rank(cluster.shown.priority)))
  if miss(clusters[best], pixel, scale) <= reach { best } else { none }
}

// How far a pixel is from the nearest one of a cluster's rectangle.
fn miss(cluster: Cluster, pixel: Coordinate, scale: Scale) -> Int {
  start = start_of(cluster.shown, scale)
  (pixel - pixel.clamp(start, start + scale.marker_length() - 1)).abs()
}

// The cluster is drawn around the pixel of one of its members, which can stand for them all.
pub spec fn stands_for_members(cluster: Cluster, scale: Scale, layout: Layout) -> Bool {
  layout.spans_lane(cluster.rect)
    and cluster.members.has(cluster.shown)
    and layout.along(cluster.rect) == (start_of(cluster.shown, scale), scale.marker_length())
    and every member in cluster.members { can_stand_for(cluster.shown, member, scale) }
}

// The member is no more urgent than the one that's shown, and their rectangles would share a pixel.
spec fn can_stand_for(shown: Marker, member: Marker, scale: Scale) -> Bool {
  member.priority <= shown.priority
    and (start_of(member, scale) - start_of(shown, scale)).abs() < scale.marker_length()
}

spec fn pixel_of(cluster: Cluster, scale: Scale) -> Int {
  scale.marker_pixel(cluster.shown.position)
}

spec fn is_on_one_pixel(cluster: Cluster, scale: Scale) -> Bool {
  every member in cluster.members {
    scale.marker_pixel(member.position) == pixel_of(cluster, scale)
  }
}

// Each cluster's members are on one pixel, and those pixels are in order.
spec fn are_by_pixel(clusters: [Cluster], scale: Scale) -> Bool {
  every j in 0..clusters.size {
    is_on_one_pixel(clusters[j], scale)
      and every i in 0..j { pixel_of(clusters[i], scale) < pixel_of(clusters[j], scale) }
  }
}

// The clusters are in order, and no two are drawn on the same pixel.
pub spec fn are_apart(clusters: [Cluster], layout: Layout) -> Bool {
  every j in 0..clusters.size {
    every i in 0..j { ends_before(clusters[i], clusters[j], layout) }
  }
}

spec fn ends_before(early: Cluster, late: Cluster, layout: Layout) -> Bool {
  (start, length) = layout.along(early.rect)
  start + length <= layout.along(late.rect).0
}

// How many pixels along the lane a pixel is from the nearest one of a cluster's rectangle.
pub spec fn distance_from(cluster: Cluster, pixel: Int, layout: Layout) -> Int {
  (start, length) = layout.along(cluster.rect)
  if pixel < start { start - pixel } else { max(pixel - (start + length - 1), 0) }
}

// A press at `pixel` picks the nearer of two clusters, then the more urgent, and then the earlier.
pub spec fn is_preferred(one: Cluster, other: Cluster, pixel: Int, layout: Layout) -> Bool {
  (near, far) = (distance_from(one, pixel, layout), distance_from(other, pixel, layout))
  if near != far { return near < far }
  if one.shown.priority != other.shown.priority { return one.shown.priority > other.shown.priority }
  layout.along(one.rect).0 < layout.along(other.rect).0
}

spec fn is_in_order(markers: [Marker]) -> Bool {
  every j in 0..markers.size {
    every i in 0..j { markers[i].position <= markers[j].position }
  }
}
