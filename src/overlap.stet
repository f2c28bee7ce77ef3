// Chooses which rectangles to draw where they'd overlap, so that none hides another.
//
// The most urgent goes first, and takes in just those that overlap it. Combining every chain of
// overlaps instead would turn a crowded lane into a single rectangle.

import ./layout { Coordinate }
import ./scale { Extent }

// A rectangle that could be drawn. They all have the same length.
pub data Candidate { start: Coordinate, priority: Int }

// For each candidate, the index of the one that's drawn for it, which may be itself.
pub fn choose_leaders(candidates: [Candidate], length: Extent) -> List<Int> {
  var turns = List.filled_by(candidates.size, i => i)
  turns.sort_by_int(i => rank(candidates[i].priority))

  var leaders = List.filled(candidates.size, undecided)
  for leader in turns {
    if leaders[leader] != undecided { continue }
    start = candidates[leader].start
    first = candidates.partition_point(other => other.start + length <= start)
    end = candidates.partition_point(other => other.start < start + length)
    for i in first..end {
      if leaders[i] == undecided { leaders[i] = leader }
    }
  }

  leaders
}

const undecided = -1

// A key that puts the most urgent first. Negating the least priority would overflow.
pub fn rank(priority: Int) -> Int { -1 - priority }
