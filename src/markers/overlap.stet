// Chooses which rectangles to draw where they'd overlap, so that none hides another.
//
// The most urgent goes first, and takes in just those that overlap it. Combining every chain of
// overlaps instead would turn a crowded lane into a single rectangle.

import ../layout { Coordinate }
import ../scale { Extent }

// A rectangle that could be drawn. They all have the same length.
pub data Candidate { start: Coordinate, priority: Int }

// For each candidate, the index of the one that's drawn for it, which may be itself. Of two that
// are equally urgent, the earlier goes first.
pub fn choose_leaders(candidates: [Candidate], length: Extent) -> List<Int> {
  proved require every j in 0..candidates.size {
    every i in 0..j { candidates[i].start <= candidates[j].start }
  }

  claim result.size == candidates.size
  claim every i in 0..candidates.size { is_led(i, result, candidates, length) }
  claim are_clear(result, candidates, length)

  var turns = List.filled_by(candidates.size, i => i)
  turns.sort_by_int(i => rank(candidates[i].priority))

  var leaders = List.filled(candidates.size, undecided)
  for turn, leader in turns {
    // Each candidate that has had its turn has a leader.
    invariant every t in 0..turn { leaders[turns[t]] != undecided }
    invariant every i in 0..candidates.size {
      leaders[i] == undecided or is_led(i, leaders, candidates, length)
    }

    // A candidate that's undecided still has room to be drawn.
    invariant every i in 0..candidates.size {
      every j in 0..candidates.size {
        if leaders[i] == undecided and leaders[j] == j {
          (candidates[i].start - candidates[j].start).abs() >= length
        }
      }
    }

    if leaders[leader] != undecided { continue }
    start = candidates[leader].start
    first = candidates.partition_point(other => other.start + length <= start)
    end = candidates.partition_point(other => other.start < start + length)
    for i in first..end {
      if leaders[i] == undecided { leaders[i] = leader }
    }
  }

  leaders
}

const undecided = -1

// A key that puts the most urgent first. Negating the least priority would overflow.
pub fn rank(priority: Int) -> Int { -1 - priority }

// A candidate's leader is drawn, overlaps it, and is at least as urgent.
spec fn is_led(i: Int, leaders: [Int], candidates: [Candidate], length: Int) -> Bool {
  require 0 <= i < candidates.size and leaders.size == candidates.size

  leader = leaders[i]
  0 <= leader < candidates.size
    and leaders[leader] == leader
    and (candidates[i].start - candidates[leader].start).abs() < length
    and candidates[i].priority <= candidates[leader].priority
}

// A later candidate has the same leader, or one that starts after that one's end.
spec fn are_clear(leaders: [Int], candidates: [Candidate], length: Int) -> Bool {
  every j in 0..leaders.size {
    every i in 0..j {
      if candidates.get(leaders[i]) is some(early) and candidates.get(leaders[j]) is some(late) {
        leaders[i] == leaders[j] or early.start + length <= late.start
      }
    }
  }
}
