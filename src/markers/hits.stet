// Finds the cluster that a press in the lane lands on.

import ../layout { Coordinate, Layout }
import ../markers { Markers }
import ../scale { Scale }
import ./clusters { drawn_clusters }
import ./overlap { rank }
import ./pixels { Cluster, cluster_of, count_before, start_of }
import ./cluster_rules { distance_from, is_preferred, pixel_of }

// The cluster nearest to a pixel, if it's within reach. Of two as near, it's the more urgent.
pub fn cluster_near(
  markers: Markers,
  pixel: Coordinate,
  reach: Size,
  scale: Scale,
  layout: Layout,
) -> Cluster? {
  claim if result is some(found) {
    drawn_clusters(markers, scale, layout).has(found)
      and distance_from(found, pixel, layout) <= reach
  }

  claim every other in drawn_clusters(markers, scale, layout) {
    if distance_from(other, pixel, layout) <= reach {
      result is some(found) and (found == other or is_preferred(found, other, pixel, layout))
    }
  }

  // Whether a long marker is drawn can depend on a chain of overlaps across the whole lane.
  if scale.marker_length() > 1 {
    drawn = drawn_clusters(markers, scale, layout)
    return drawn[try find_nearest(drawn, pixel, reach, scale)]
  }

  // Only the markers on either side of the pixel can be in the nearest cluster.
  next = count_before(markers, pixel, scale)
  before = cluster_in_reach(markers, next - 1, pixel, reach, scale, layout)
  after = cluster_in_reach(markers, next, pixel, reach, scale, layout)

  // Every rectangle is one pixel, those two are drawn, and no other lies between them.
  prove every other in drawn_clusters(markers, scale, layout) {
    layout.along(other.rect) == (pixel_of(other, scale), 1)
  }

  prove if before is some((distance, cluster)) {
    drawn_clusters(markers, scale, layout).has(cluster)
      and layout.along(cluster.rect) == (pixel - distance, 1)
  }

  prove if after is some((distance, cluster)) {
    drawn_clusters(markers, scale, layout).has(cluster)
      and layout.along(cluster.rect) == (pixel + distance, 1)
  }

  prove every other in drawn_clusters(markers, scale, layout) {
    if layout.along(other.rect).0 < pixel {
      next > 0
        and layout.along(other.rect).0 <= scale.marker_pixel(markers.in_order[next - 1].position)
    } else {
      next < markers.in_order.size
        and layout.along(other.rect).0 >= scale.marker_pixel(markers.in_order[next].position)
    }
  }

  (early_distance, early) = before else return after?.1
  (late_distance, late) = after else return early
  if early_distance != late_distance {
    return if early_distance < late_distance { early } else { late }
  }

  if late.shown.priority > early.shown.priority { late } else { early }
}

// The cluster of the marker at an index, and its distance from a pixel, if that's within reach.
fn cluster_in_reach(
  markers: Markers,
  index: Int,
  pixel: Coordinate,
  reach: Size,
  scale: Scale,
  layout: Layout,
) -> (Int, Cluster)? {
  marker = try markers.in_order.get(index)
  distance = (scale.marker_pixel(marker.position) - pixel).abs()
  if distance > reach { return none }
  (distance, cluster_of(markers, marker, scale, layout))
}

// Which of these clusters is the nearest within reach, then the more urgent, and then the earlier.
fn find_nearest(clusters: [Cluster], pixel: Coordinate, reach: Size, scale: Scale) -> Int? {
  best =
    try clusters.find_min_by(cluster => (miss(cluster, pixel, scale), rank(cluster.shown.priority)))
  if miss(clusters[best], pixel, scale) <= reach { best } else { none }
}

// How far a pixel is from the nearest one of a cluster's rectangle.
fn miss(cluster: Cluster, pixel: Coordinate, scale: Scale) -> Int {
  start = start_of(cluster.shown, scale)
  (pixel - pixel.clamp(start, start + scale.marker_length() - 1)).abs()
}
