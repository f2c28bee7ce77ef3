// What the claims say about clusters, and about which one a press finds.

import ../layout { Layout }
import ../markers { Marker }
import ../scale { Scale }
import ./pixels { Cluster, start_of }

// The cluster is drawn around the pixel of one of its members, which can stand for them all.
pub spec fn stands_for_members(cluster: Cluster, scale: Scale, layout: Layout) -> Bool {
  layout.spans_lane(cluster.rect)
    and cluster.members.has(cluster.shown)
    and layout.along(cluster.rect) == (start_of(cluster.shown, scale), scale.marker_length())
    and every member in cluster.members { can_stand_for(cluster.shown, member, scale) }
}

// The member is no more urgent than the one that's shown, and their rectangles would share a pixel.
pub spec fn can_stand_for(shown: Marker, member: Marker, scale: Scale) -> Bool {
  member.priority <= shown.priority
    and (start_of(member, scale) - start_of(shown, scale)).abs() < scale.marker_length()
}

pub spec fn pixel_of(cluster: Cluster, scale: Scale) -> Int {
  scale.marker_pixel(cluster.shown.position)
}

pub spec fn is_on_one_pixel(cluster: Cluster, scale: Scale) -> Bool {
  every member in cluster.members {
    scale.marker_pixel(member.position) == pixel_of(cluster, scale)
  }
}

// Each cluster's members are on one pixel, and those pixels are in order.
pub spec fn are_by_pixel(clusters: [Cluster], scale: Scale) -> Bool {
  every j in 0..clusters.size {
    is_on_one_pixel(clusters[j], scale)
      and every i in 0..j { pixel_of(clusters[i], scale) < pixel_of(clusters[j], scale) }
  }
}

// The clusters are in order, and no two are drawn on the same pixel.
pub spec fn are_apart(clusters: [Cluster], layout: Layout) -> Bool {
  every j in 0..clusters.size {
    every i in 0..j { ends_before(clusters[i], clusters[j], layout) }
  }
}

pub spec fn ends_before(early: Cluster, late: Cluster, layout: Layout) -> Bool {
  (start, length) = layout.along(early.rect)
  start + length <= layout.along(late.rect).0
}

// How many pixels along the lane a pixel is from the nearest one of a cluster's rectangle.
pub spec fn distance_from(cluster: Cluster, pixel: Int, layout: Layout) -> Int {
  (start, length) = layout.along(cluster.rect)
  if pixel < start { start - pixel } else { max(pixel - (start + length - 1), 0) }
}

// A press at `pixel` picks the nearer of two clusters, then the more urgent, and then the earlier.
pub spec fn is_preferred(one: Cluster, other: Cluster, pixel: Int, layout: Layout) -> Bool {
  (near, far) = (distance_from(one, pixel, layout), distance_from(other, pixel, layout))
  if near != far { return near < far }
  if one.shown.priority != other.shown.priority { return one.shown.priority > other.shown.priority }
  layout.along(one.rect).0 < layout.along(other.rect).0
}
