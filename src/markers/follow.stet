// Takes the markers through a batch of edits.

part of markers

// Moves the markers with their positions, and returns those whose positions were removed.
pub fn Markers.follow(edit self, batch: Batch) -> List<Marker> fails BadEdits {
  spec before = old @in_order

  claim if all_fit(before, batch.edits, batch.old_length) { succeeds } else { fails :too_large }
  claim if fails { identical(self, old self) }
  claim if succeeds { result == on_removed(before, batch.edits) }
  claim if succeeds {
    have_moved(on_kept(before, batch.edits), @in_order, batch.edits, batch.old_length)
  }

  prove every j in 0..before.size {
    every i in 0..=j {
      batch.follow(before[i].position).position <= batch.follow(before[j].position).position
    }
  } by {
    order_is_kept(batch, before[i].position, before[j].position)
  }

  prove every marker in before {
    if batch.follow(marker.position).is_removed { batch.follow(marker.position).position < 1 << 63 }
  } by {
    stays_in_content(batch, marker.position)
  }

  // Positions keep their order, so if the last marker fits, they all do, and none has to be sorted.
  if @in_order.last() is some(last) and batch.follow(last.position).position > Int.max_value() {
    fail :too_large
  }

  var removed = List<Marker>(), kept = 0
  for i in 0..@in_order.size {
    // The markers from i on are untouched.
    invariant every k in i..before.size { @in_order[k] == before[k] }

    // Each earlier one has been handed back or moved.
    invariant removed == on_removed(before[..i], batch.edits)
    invariant have_moved(
      on_kept(before[..i], batch.edits),
      @in_order[..kept],
      batch.edits,
      batch.old_length,
    )

    // The next marker won't land before any that has been moved.
    invariant if before.get(i) is some(next) {
      every k in 0..kept {
        @in_order[k].position <= batch.follow(next.position).position
      }
    }

    marker = @in_order[i]
    destination = batch.follow(marker.position)
    if destination.is_removed {
      removed.push(marker)
    } else {
      @in_order[kept] = Marker { ..marker, position: Int(destination.position) }
      kept += 1
    }
  }

  @in_order.truncate(kept)
  removed
}

pub spec fn on_removed(markers: [Marker], edits: [Edit]) -> [Marker] {
  markers.filter(marker => is_removed(marker.position, edits))
}

pub spec fn on_kept(markers: [Marker], edits: [Edit]) -> [Marker] {
  markers.filter(marker => not is_removed(marker.position, edits))
}

// The same markers are in the same order, and each is where the edits took its position.
pub spec fn have_moved(before: [Marker], after: [Marker], edits: [Edit], length: Int) -> Bool {
  after.size == before.size and every i in 0..before.size {
    after[i].position == moved(before[i].position, edits, length)
      and after[i].priority == before[i].priority
      and after[i].id == before[i].id
  }
}

// The edits take no marker that's kept beyond the largest position.
pub spec fn all_fit(markers: [Marker], edits: [Edit], length: Int) -> Bool {
  every marker in markers {
    is_removed(marker.position, edits) or moved(marker.position, edits, length) < 1 << 63
  }
}
