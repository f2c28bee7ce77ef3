// Groups the markers by their pixel.
//
// A group has the shape of a cluster, and at the default length it's drawn as one. But long
// markers' groups may overlap, and then only `drawn_clusters` says which of them are drawn.

import ../layout { Coordinate, Layout, Rect }
import ../markers { Marker, Markers, is_in_order }
import ../scale { Scale }
import ./cluster_rules { are_by_pixel, is_on_one_pixel, pixel_of, stands_for_members }

// The markers that share a rectangle. It borrows them, so it can't be kept after they change.
pub data Cluster {
  rect: Rect,
  // The most urgent member, or the first of those that tie.
  shown: Marker,
  // These are in order of position, and then in the order that they were added.
  members: [Marker],
}

// A group for each pixel that has markers.
pub fn pixel_groups(markers: Markers, scale: Scale, layout: Layout) -> List<Cluster> {
  claim result.flat_map(group => group.members) == markers.in_order
  claim every group in result { stands_for_members(group, scale, layout) }
  claim are_by_pixel(result, scale)

  // These are just the groups that `pixel_group` gives.
  claim every marker in markers.in_order { result.has(pixel_group(markers, marker, scale, layout)) }
  claim every group in result {
    markers.in_order.has(group.shown) and group == pixel_group(markers, group.shown, scale, layout)
  }

  var groups = List<Cluster>(), done = 0
  while done < markers.in_order.size {
    // The groups so far hold just the markers that are done.
    invariant groups.flat_map(group => group.members) == markers.in_order[..done]
    invariant if markers.in_order.get(done) is some(next) {
      every group in groups { pixel_of(group, scale) < scale.marker_pixel(next.position) }
    }

    invariant if markers.in_order.get(done) is some(next) {
      every i in 0..done {
        scale.marker_pixel(markers.in_order[i].position) < scale.marker_pixel(next.position)
      }
    }

    // They're what `pixel_group` gives for those markers.
    invariant every i in 0..done {
      groups.has(pixel_group(markers, markers.in_order[i], scale, layout))
    }

    decreases markers.in_order.size - done

    group = first_group(markers.in_order[done..], scale, layout)

    // No earlier marker is on this pixel.
    prove count_before(markers, scale.marker_pixel(markers.in_order[done].position), scale) == done

    // So a search from any member finds this group.
    prove every i in done..done + group.members.size {
      pixel_group(markers, markers.in_order[i], scale, layout) == group
    }

    done += group.members.size
    groups.push(group)
  }

  groups
}

// The markers on the same pixel as this one. If they're long, that needn't be a drawn cluster.
pub fn pixel_group(markers: Markers, marker: Marker, scale: Scale, layout: Layout) -> Cluster {
  proved require markers.in_order.has(marker)

  claim pixel_of(result, scale) == scale.marker_pixel(marker.position)

  first = count_before(markers, scale.marker_pixel(marker.position), scale)
  first_group(markers.in_order[first..], scale, layout)
}

// How many markers are on earlier pixels than this one.
pub fn count_before(markers: Markers, pixel: Int, scale: Scale) -> Size {
  claim result <= markers.in_order.size
  claim every marker in markers.in_order[..result] { scale.marker_pixel(marker.position) < pixel }
  claim every marker in markers.in_order[result..] { scale.marker_pixel(marker.position) >= pixel }

  markers.in_order.partition_point(marker => scale.marker_pixel(marker.position) < pixel)
}

// Groups the first of these markers with the others on its pixel.
fn first_group(markers: [Marker], scale: Scale, layout: Layout) -> Cluster {
  require not markers.is_empty()
  proved require is_in_order(markers)

  claim 1 <= result.members.size <= markers.size
    and result.members == markers[..result.members.size]
  claim stands_for_members(result, scale, layout)
  claim is_on_one_pixel(result, scale)
  claim if markers.get(result.members.size) is some(next) {
    pixel_of(result, scale) < scale.marker_pixel(next.position)
  }

  pixel = scale.marker_pixel(markers[0].position)
  members =
    markers[..markers.partition_point(marker => scale.marker_pixel(marker.position) <= pixel)]
  shown = members.max_by(marker => marker.priority) else never
  rect = layout.marker_rect(scale.marker_start(pixel), scale.marker_length())
  Cluster { rect, shown, members }
}

// The first pixel of the rectangle that would show a marker.
pub fn start_of(marker: Marker, scale: Scale) -> Coordinate {
  scale.marker_start(scale.marker_pixel(marker.position))
}
