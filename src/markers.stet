// Keeps the markers. They're combined in markers/clusters.stet, and found in markers/hits.stet.
//
// They're kept in order of position, so a cluster is a slice at any scale, and nothing has to be
// rebuilt when the content grows.

part markers/follow

import ./edits { BadEdits, Batch, Edit, is_removed, moved, order_is_kept, stays_in_content }
import ./scale { Position }

pub data Marker {
  position: Position,
  // A higher number is more urgent.
  priority: Int = 0,
  // This is for the caller to recognize the marker by. It needn't be unique.
  id: Int = 0,
}

pub type Markers { pub readonly in_order: List<Marker> = [] }
  claim is_in_order(@in_order)

pub fn Markers.new() -> Markers { Markers {} }

pub fn Markers.add(edit self, batch: [Marker]) {
  claim is_permutation(@in_order, old @in_order + batch)

  earliest = batch.min_by(marker => marker.position) else return

  // New markers are usually at the end of growing content, and then no old one has to be sorted.
  settled = @in_order.partition_point(marker => marker.position <= earliest.position)
  var unsettled = @in_order.split_off(settled)
  unsettled.extend(batch)
  unsettled.sort_by_int(marker => marker.position)
  @in_order.append(unsettled)
}

pub fn Markers.retain(edit self, keep: pure fn(Marker) -> Bool) { @in_order.retain(keep) }

pub spec fn is_in_order(markers: [Marker]) -> Bool {
  every j in 0..markers.size {
    every i in 0..j { markers[i].position <= markers[j].position }
  }
}
