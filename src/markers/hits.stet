// Finds the cluster that a press in the lane lands on.
//
// There are two searches, and both are needed. Whether a long marker is drawn can depend on a chain
// of overlaps across the whole lane, so that search has to list every cluster. It would be right
// for short markers too, but with a million of them it takes milliseconds, where looking at the
// pixel's two neighbors takes microseconds.

import ../layout { Coordinate, Layout }
import ../markers { Markers }
import ../scale { Scale }
import ./clusters { drawn_clusters }
import ./overlap { rank }
import ./pixels { Cluster, pixel_group, count_before, start_of }
import ./cluster_rules { distance_from, is_preferred, pixel_of }

// The cluster nearest to a pixel, if it's within reach. Of two as near, it's the more urgent.
pub fn cluster_near(
  markers: Markers,
  pixel: Coordinate,
  reach: Size,
  scale: Scale,
  layout: Layout,
) -> Cluster? {
  claim if result is some(found) {
    drawn_clusters(markers, scale, layout).has(found)
      and distance_from(found, pixel, layout) <= reach
  }

  claim every other in drawn_clusters(markers, scale, layout) {
    if distance_from(other, pixel, layout) <= reach {
      result is some(found) and (found == other or is_preferred(found, other, pixel, layout))
    }
  }

  if scale.marker_length() == 1 {
    search_neighbors(markers, pixel, reach, scale, layout)
  } else {
    search_whole_lane(markers, pixel, reach, scale, layout)
  }
}

// The search for long markers, which lists every cluster.
fn search_whole_lane(
  markers: Markers,
  pixel: Coordinate,
  reach: Size,
  scale: Scale,
  layout: Layout,
) -> Cluster? {
  drawn = drawn_clusters(markers, scale, layout)
  drawn[try find_nearest(drawn, pixel, reach, scale)]
}

// Which of these clusters is the nearest within reach, then the more urgent, and then the earlier.
fn find_nearest(clusters: [Cluster], pixel: Coordinate, reach: Size, scale: Scale) -> Int? {
  best =
    try clusters.find_min_by(cluster => (miss(cluster, pixel, scale), rank(cluster.shown.priority)))
  if miss(clusters[best], pixel, scale) <= reach { best } else { none }
}

// How far a pixel is from the nearest one of a cluster's rectangle.
fn miss(cluster: Cluster, pixel: Coordinate, scale: Scale) -> Int {
  start = start_of(cluster.shown, scale)
  (pixel - pixel.clamp(start, start + scale.marker_length() - 1)).abs()
}

// The search for markers of one pixel, which reads at most two clusters.
fn search_neighbors(
  markers: Markers,
  pixel: Coordinate,
  reach: Size,
  scale: Scale,
  layout: Layout,
) -> Cluster? {
  proved require scale.marker_length() == 1

  claim if result is some(found) {
    drawn_clusters(markers, scale, layout).has(found)
      and distance_from(found, pixel, layout) <= reach
  }

  claim every other in drawn_clusters(markers, scale, layout) {
    if distance_from(other, pixel, layout) <= reach {
      result is some(found) and (found == other or is_preferred(found, other, pixel, layout))
    }
  }

  // Only the markers on either side of the pixel can be in the nearest cluster.
  next = count_before(markers, pixel, scale)
  before = group_in_reach(markers, next - 1, pixel, reach, scale, layout)
  after = group_in_reach(markers, next, pixel, reach, scale, layout)

  // Every rectangle is one pixel, those two are drawn, and no other lies between them.
  prove every other in drawn_clusters(markers, scale, layout) {
    layout.along(other.rect) == (pixel_of(other, scale), 1)
  }

  prove if before is some((distance, cluster)) {
    drawn_clusters(markers, scale, layout).has(cluster)
      and layout.along(cluster.rect) == (pixel - distance, 1)
  }

  prove if after is some((distance, cluster)) {
    drawn_clusters(markers, scale, layout).has(cluster)
      and layout.along(cluster.rect) == (pixel + distance, 1)
  }

  prove every other in drawn_clusters(markers, scale, layout) {
    if layout.along(other.rect).0 < pixel {
      next > 0
        and layout.along(other.rect).0 <= scale.marker_pixel(markers.in_order[next - 1].position)
    } else {
      next < markers.in_order.size
        and layout.along(other.rect).0 >= scale.marker_pixel(markers.in_order[next].position)
    }
  }

  (early_distance, early) = before else return after?.1
  (late_distance, late) = after else return early
  if early_distance != late_distance {
    return if early_distance < late_distance { early } else { late }
  }

  if late.shown.priority > early.shown.priority { late } else { early }
}

// The group of the marker at an index, and its distance from a pixel, if that's within reach.
fn group_in_reach(
  markers: Markers,
  index: Int,
  pixel: Coordinate,
  reach: Size,
  scale: Scale,
  layout: Layout,
) -> (Int, Cluster)? {
  marker = try markers.in_order.get(index)
  distance = (scale.marker_pixel(marker.position) - pixel).abs()
  if distance > reach { return none }
  (distance, pixel_group(markers, marker, scale, layout))
}
