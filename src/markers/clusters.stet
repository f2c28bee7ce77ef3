// Works out the clusters to draw, by combining the markers whose rectangles would share a pixel.

import ../layout { Layout }
import ../markers { Markers }
import ../scale { Scale }
import ./overlap { Candidate, choose_leaders }
import ./pixels { Cluster, pixel_groups, start_of }
import ./cluster_rules { are_apart, are_by_pixel, can_stand_for, ends_before, stands_for_members }

pub fn drawn_clusters(markers: Markers, scale: Scale, layout: Layout) -> List<Cluster> {
  claim result.flat_map(cluster => cluster.members) == markers.in_order
  claim every cluster in result { stands_for_members(cluster, scale, layout) }
  claim are_apart(result, layout)

  by_pixel = pixel_groups(markers, scale, layout)
  if scale.marker_length() == 1 { return by_pixel }
  combine_overlaps(markers, by_pixel, scale, layout)
}

// Keeps the clusters that have room to be drawn, and gives them the members of the others.
fn combine_overlaps(
  markers: Markers,
  by_pixel: [Cluster],
  scale: Scale,
  layout: Layout,
) -> List<Cluster> {
  from markers

  proved require by_pixel.flat_map(cluster => cluster.members) == markers.in_order
  proved require every cluster in by_pixel { stands_for_members(cluster, scale, layout) }
  proved require are_by_pixel(by_pixel, scale)

  claim result.flat_map(cluster => cluster.members) == markers.in_order
  claim every cluster in result { stands_for_members(cluster, scale, layout) }
  claim are_apart(result, layout)

  candidates = by_pixel.map(cluster => Candidate {
    start: start_of(cluster.shown, scale),
    priority: cluster.shown.priority,
  })

  leaders = choose_leaders(candidates, scale.marker_length())
  var clusters = List<Cluster>(), first = 0, end = 0
  for i, leader in leaders {
    // The pixels so far hold the markers up to `end`, and the finished clusters those to `first`.
    invariant 0 <= first <= end <= markers.in_order.size
    invariant by_pixel[..i].flat_map(cluster => cluster.members) == markers.in_order[..end]
    invariant clusters.flat_map(cluster => cluster.members) == markers.in_order[..first]
    invariant every cluster in clusters { stands_for_members(cluster, scale, layout) }
    invariant are_apart(clusters, layout)

    // The markers from `first` to `end` are those so far of the cluster that's drawn next.
    invariant if i < leaders.size {
      next = by_pixel[leaders[i]]
      (leaders[i] >= i or markers.in_order[first..end].has(next.shown))
        and (every marker in markers.in_order[first..end] {
          can_stand_for(next.shown, marker, scale)
        })
        and every cluster in clusters { ends_before(cluster, next, layout) }
    } else {
      first == end
    }

    end += by_pixel[i].members.size
    if leaders.get(i + 1) == leader { continue }

    // That was the last pixel with this leader, so its cluster is complete.
    drawn = by_pixel[leader]
    prove markers.in_order[first..end].has(drawn.shown)
    prove every marker in markers.in_order[first..end] { can_stand_for(drawn.shown, marker, scale) }
    clusters.push(Cluster {
      rect: drawn.rect,
      shown: drawn.shown,
      members: markers.in_order[first..end],
    })

    first = end
  }

  clusters
}
