// Compares edits with a slow, plain list of lines.

import scrollbar { Edit, Marker }
import ./helpers { Small, change, markers_of, short_bar }

test "every small batch agrees with editing a list of lines" {
  length = each(0..=4)
  var choices = List<Edit>()
  for start in 0..=length {
    for removed in 0..=length - start {
      for inserted in 0..=2 { choices.push(change(start, removed, inserted)) }
    }
  }

  expect_like_lines(length, [])
  for first in choices {
    for second in choices.filter(next => next.start >= first.start + first.removed) {
      for third in choices.filter(next => next.start >= second.start + second.removed) {
        expect_like_lines(length, [first, second, third])
      }
    }
  }
}

test "a long batch agrees with editing a list of lines" (
  sizes: List<(Small, Small, Small)>,
  rest: Small,
) {
  var changes = List<Edit>(), end = 0
  for (gap, removed, inserted) in sizes {
    changes.push(change(end + gap % 4, removed % 4, inserted % 4))
    end += gap % 4 + removed % 4
  }

  expect_like_lines(end + rest, changes)
}

// A line that's removed stays in the list, before its replacement, and takes up no room.
data Line { old_position: Int?, is_removed: Bool = false }

// Two more lines follow the content. They've yet to arrive, and plain growth is their arrival.
fn edited_lines(length: Int, changes: [Edit]) -> List<Line> {
  var lines = List.filled_by(length + 2, old_position => Line { old_position })
  for one in changes.filter(one => one.start < length).reversed() {
    end = one.start + one.removed
    for i in one.start..end { lines[i].is_removed = true }
    for _ in 0..one.inserted { lines.insert(end, Line { old_position: none }) }
  }

  lines
}

// Tries a batch from every offset, with two markers on every line.
fn expect_like_lines(length: Int, changes: [Edit]) {
  var bar = short_bar(12, length, 2), kept = List<Marker>(), removed = List<Marker>()
  last_offset = max(length + changes.sum(one => one.inserted - one.removed) - 2, 0)
  var position = 0
  for line in edited_lines(length, changes) {
    if line.old_position is some(was) {
      for id in [was + 7, was] {
        marker = Marker { position: was, priority: id % 3, id }
        bar.add_markers([marker])
        if line.is_removed {
          removed.push(marker)
        } else {
          kept.push(Marker { ..marker, position })
        }
      }

      if was <= bar.max_offset() {
        var view = short_bar(12, length, 2)
        view.scroll_to(was)
        view.apply_edits(changes)
        expect view.offset == min(position, last_offset) and view.max_offset() == last_offset
      }
    }

    if not line.is_removed { position += 1 }
  }

  expect bar.apply_edits(changes) == removed
  expect markers_of(bar) == kept
}
