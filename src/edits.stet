// Checks a batch of edits to the content, and works out where it takes each position.

import ./scale { Position }

// Replaces `removed` positions, from `start` on, with `inserted` new ones.
pub data Edit {
  // This refers to the content as it was before the whole batch.
  start: Position,
  removed: Position = 0,
  inserted: Position = 0,
}

// If several of these apply to a batch, it's refused with the first.
pub type BadEdits = beyond_content | out_of_order | too_large

pub BadEdits is Shown {
  fn text(self) -> Text {
    match self {
      :beyond_content => "an edit reaches beyond the content"
      :out_of_order => "an edit starts before the end of the one before it"
      :too_large => "the edits would take the length or a marker beyond 2^63 - 1"
    }
  }
}

// Where a position ends up. One that's removed goes to the start of its replacement.
pub data Destination { position: i128, is_removed: Bool }

// Edits that are in order and within the content.
pub type Batch {
  pub readonly edits: [Edit],
  pub readonly old_length: Position,
  pub readonly new_length: Position,
  // Item i is what the first i edits add to the length. Only the last has to fit in 64 bits.
  shifts: List<i128>,
}
  claim are_within(@edits, @old_length) and are_in_order(@edits)
  claim @new_length == @old_length + growth(@edits)
  claim @shifts.size == @edits.size + 1
  claim every i in 0..=@edits.size { @shifts[i] == growth(@edits[..i]) }
  claim every i in 0..=@edits.size { -i * (1 << 63) <= @shifts[i] <= i * (1 << 63) }

pub fn Batch.new(edits: [Edit], length: Position) -> Batch fails BadEdits {
  claim (fails :beyond_content) == not are_within(edits, length)
  claim (fails :out_of_order) == (are_within(edits, length) and not are_in_order(edits))
  claim succeeds
    == (are_within(edits, length) and are_in_order(edits) and length + growth(edits) < 1 << 63)
  claim if succeeds { result.edits == edits and result.old_length == length }

  if edits.any(change => change.removed > length - change.start) { fail :beyond_content }

  var shifts: List<i128> = [0]
  for i, change in edits {
    invariant are_in_order(edits[..i])
    invariant shifts.size == i + 1
    invariant every k in 0..=i { shifts[k] == growth(edits[..k]) }
    invariant every k in 0..=i { -k * (1 << 63) <= shifts[k] <= k * (1 << 63) }

    if i > 0 and change.start < edits[i - 1].end() { fail :out_of_order }
    shifts.push(shifts[i] + change.inserted - change.removed)
  }

  proof removal_is_bounded(edits, 0, edits.size, 0, length)
  new_length = length + shifts[edits.size]
  if new_length > Int.max_value() { fail :too_large }
  Batch { edits, old_length: length, new_length: Int(new_length), shifts }
}

pub fn Batch.follow(self, position: Position) -> Destination {
  claim never panics
  claim result.position >= 0
  claim result.is_removed == is_removed(position, @edits)
  claim result.is_removed or result.position == moved(position, @edits, @old_length)
  claim every i in 0..@edits.size {
    if @edits[i].removes(position) { result.position == @edits[i].start + growth(@edits[..i]) }
  }

  passed = @count_passed(position)
  proof moved_by_first(@edits, @old_length, position, passed)
  if @edits.get(passed) is some(next) and next.start <= position < next.end() {
    proof removal_is_bounded(@edits, 0, passed, 0, next.start)
    return Destination { position: next.start + @shifts[passed], is_removed: true }
  }

  proof removal_is_bounded(@edits, 0, passed, 0, position)
  Destination { position: position + @shifts[passed], is_removed: false }
}

// How many of the edits move a position. One at the old length is plain growth, which doesn't even
// move what's beyond the content.
fn Batch.count_passed(self, position: Position) -> Size {
  claim result <= @edits.size
  claim every i in 0..@edits.size { @edits[i].moves(position, @old_length) == (i < result) }

  @edits.partition_point(change => change.end() <= position and change.start < @old_length)
}

// The first position after those that are removed.
fn Edit.end(self) -> i128 { i128(@start) + @removed }

pub spec fn are_within(edits: [Edit], length: Int) -> Bool {
  every change in edits { change.start + change.removed <= length }
}

pub spec fn are_in_order(edits: [Edit]) -> Bool {
  every i in 1..edits.size { edits[i - 1].start + edits[i - 1].removed <= edits[i].start }
}

// All that's inserted, less all that's removed.
pub spec fn growth(edits: [Edit]) -> Int { edits.sum(change => change.inserted - change.removed) }

pub spec fn Edit.removes(self, position: Int) -> Bool { @start <= position < @start + @removed }

spec fn Edit.moves(self, position: Int, length: Int) -> Bool {
  position >= @start + @removed and @start != length
}

pub spec fn is_removed(position: Int, edits: [Edit]) -> Bool {
  any change in edits { change.removes(position) }
}

// Where a position that's kept ends up, in content that had this length.
pub spec fn moved(position: Int, edits: [Edit], length: Int) -> Int {
  position + growth(edits.filter(change => change.moves(position, length)))
}

// No position overtakes another, and no two that are kept become one.
pub proof fn order_is_kept(batch: Batch, early: Position, late: Position) {
  claim if early <= late { batch.follow(early).position <= batch.follow(late).position }
  claim if early < late and not batch.follow(early).is_removed {
    batch.follow(early).position < batch.follow(late).position
  }

  (from, to) = (batch.count_passed(early), batch.count_passed(late))
  if early < late {
    low = if batch.follow(early).is_removed { batch.edits[from].start } else { early + 1 }
    high = if batch.follow(late).is_removed { batch.edits[to].start } else { late }
    removal_is_bounded(batch.edits, from, to, low, high)
  }
}

// A position that's kept is still in the content, and a replacement starts no later than its end.
pub proof fn stays_in_content(batch: Batch, position: Position) {
  spec destination = batch.follow(position)

  claim if destination.is_removed {
    destination.position <= batch.new_length
  } else if position < batch.old_length {
    destination.position < batch.new_length
  }

  from = batch.count_passed(position)
  if position < batch.old_length {
    low = if destination.is_removed { batch.edits[from].start } else { position + 1 }
    removal_is_bounded(batch.edits, from, batch.edits.size, low, batch.old_length)
  }
}

// The edits between two indexes remove no more than the stretch of content that they lie in.
proof fn removal_is_bounded(edits: [Edit], from: Int, to: Int, low: Int, high: Int) {
  require are_in_order(edits) and 0 <= from <= to <= edits.size and low <= high
  require from == to
    or (low <= edits[from].start and edits[to - 1].start + edits[to - 1].removed <= high)
  decreases to

  claim growth(edits[..from]) - growth(edits[..to]) <= high - low

  if from < to {
    removal_is_bounded(edits, from, to - 1, low, edits[to - 1].start)
  }
}

// If just the first few edits move a position, it moves by their growth.
proof fn moved_by_first(edits: [Edit], length: Int, position: Int, count: Int) {
  require 0 <= count <= edits.size
  require every i in 0..edits.size { edits[i].moves(position, length) == (i < count) }

  claim moved(position, edits, length) == position + growth(edits[..count])
}
