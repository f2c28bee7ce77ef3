// Checks a batch of edits to the content, and works out where it takes each position.

import ./scale { Position }

// Replaces `removed` positions, from `start` on, with `inserted` new ones.
pub data Edit {
  // This refers to the content as it was before the whole batch.
  start: Position,
  removed: Position = 0,
  inserted: Position = 0,
}

// If several of these apply to a batch, it's refused with the first.
pub type BadEdits = beyond_content | out_of_order | too_large

pub BadEdits is Shown {
  fn text(self) -> Text {
    match self {
      :beyond_content => "an edit reaches beyond the content"
      :out_of_order => "an edit starts before the end of the one before it"
      :too_large => "the edits would take the length or a marker beyond 2^63 - 1"
    }
  }
}

// Where a position ends up. One that's removed goes to the start of its replacement.
pub data Destination { position: i128, is_removed: Bool }

// Edits that are in order and within the content.
pub type Batch {
  edits: [Edit],
  old_length: Position,
  pub readonly new_length: Position,
  // Item i is what the first i edits add to the length. Only the last has to fit in 64 bits.
  shifts: List<i128>,
}

pub fn Batch.new(edits: [Edit], length: Position) -> Batch fails BadEdits {
  if edits.any(change => change.removed > length - change.start) { fail :beyond_content }

  var shifts: List<i128> = [0]
  for i, change in edits {
    if i > 0 and change.start < edits[i - 1].end() { fail :out_of_order }
    shifts.push(shifts[i] + change.inserted - change.removed)
  }

  new_length = length + shifts[edits.size]
  if new_length > Int.max_value() { fail :too_large }
  Batch { edits, old_length: length, new_length: Int(new_length), shifts }
}

pub fn Batch.follow(self, position: Position) -> Destination {
  // An edit at the old length is plain growth, which doesn't even move what's beyond the content.
  passed = @edits.partition_point(change => change.end() <= position and change.start < @old_length)
  if @edits.get(passed) is some(next) and next.start <= position < next.end() {
    return Destination { position: next.start + @shifts[passed], is_removed: true }
  }

  Destination { position: position + @shifts[passed], is_removed: false }
}

// The first position after those that are removed.
fn Edit.end(self) -> i128 { i128(@start) + @removed }
