// Precision drags, and changes of speed.

import ./helpers { Content, bar_of, billion, on_track, precisely, round_length }
import ./steps { DragStep, play }

test "each step to the side is ten times slower, down to a position a pixel" {
  (x, speed) = each(
    (5, 100_000),
    (-31, 100_000),
    (-32, 10_000),
    (46, 100_000),
    (47, 10_000),
    (-128, 10),
    (-160, 1),
    (-2_000_000_000, 1),
  )

  var bar = bar_of(round_length)
  bar.press(on_track(5))
  bar.move(precisely(8, x))
  expect bar.offset == 3 * speed
}

test "changing speed doesn't make the content jump" {
  var bar = bar_of(round_length)
  bar.press(on_track(5))
  bar.move(on_track(105))
  bar.move(precisely(105))
  expect bar.offset == 100_000_000
  bar.move(precisely(125))
  bar.move(on_track(125))
  expect bar.offset == 102_000_000
  bar.move(on_track(126))
  expect bar.offset == 103_000_000
}

test "moves of less than a position add up" {
  var bar = bar_of(200)  // A position is 3 pixels, or 30 with precision.
  bar.press(on_track(0))
  for y in 1..=90 {
    bar.move(precisely(y))
    expect bar.offset == y / 30
  }
}

test "any of a billion lines can be reached with at most ten pixels at each precision" {
  goal = each(1, 123_456_789, 777_777_777, billion - 51)
  var bar = bar_of(billion), y = goal * 576 / billion
  bar.press(on_track(0))
  bar.move(on_track(y))
  for step in 0..7 {
    for _ in 0..10 {
      var further = copy bar
      further.move(precisely(y + 1, -32 * step))
      if further.offset > goal { break }
      bar = further
      y += 1
    }
  }

  expect bar.offset == goal
}

test "an ordinary move gets the position that a precise one would have finished" {
  var bar = bar_of(200)  // A position is 3 pixels, or 30 with precision.
  bar.press(on_track(0))
  bar.move(precisely(29))
  bar.move(on_track(30))
  expect bar.offset == 1
  bar.move(on_track(60))
  expect bar.offset == 11
}

test "a position that was nearly finished is forgotten once an ordinary drag takes over" {
  var slow = bar_of(53, offset: 3)  // A position is 11 pixels, or 110 with precision.
  slow.press(on_track(200))
  slow.move(precisely(95))
  var fast = copy slow
  for pixels in 1..=6 {
    slow.move(precisely(95 - pixels))
    fast.move(on_track(95 - pixels))
    expect (slow.offset == 2) == (pixels >= 5) and (fast.offset == 2) == (pixels >= 6)
  }
}

test "after any drag, a stroke of many moves is no longer with precision than without" (
  steps: List<DragStep>,
  aside: u8,
) {
  var bar = bar_of(each(Content.all).length, offset: 100), y = bar.thumb().y
  bar.press(on_track(y))

  // A precise stroke may finish a position that earlier precise moves began.
  var head_start = 0
  for step in steps.first_items(20) {
    play(edit bar, edit y, step)
    if step is :move_precisely(_, _) { head_start = 1 }
    for stride in [-7, -1, 1, 7] {
      var fast = copy bar, slow = copy bar
      for moves in 1..=100 {
        fast.move(on_track(y + stride * moves))
        slow.move(precisely(y + stride * moves, aside))
        expect (slow.offset - bar.offset).abs() <= (fast.offset - bar.offset).abs() + head_start
      }
    }
  }
}

test "small moves add up for a hand that drifts to the side" {
  var bar = bar_of(100)  // With precision, a position is 60 pixels, however far aside.
  bar.press(on_track(0))
  for y in 1..=300 { bar.move(precisely(y, x: -y)) }
  expect bar.offset == 5
}

test "while its speed stays the same, a precision drag's path makes no difference" (
  moves: List<(i8, u8)>,
) {
  // From `aside` outward, each of these has one speed, and takes `pixels` to cross.
  (content, aside, pixels) = each(
    (53, 0, 330),
    (200, 0, 4500),
    (2000, 0, 5760),
    (20_000, 32, 19_950),
    (round_length, 160, 576_000_000),
  )

  var bar = bar_of(content, offset: 2), distance = 0
  (grab, last) = (bar.thumb().y, content - 50)
  bar.press(on_track(grab))
  for (along, further_aside) in moves {
    distance += along
    bar.move(precisely(grab + distance, x: -aside - further_aside))
    expect bar.offset == (2 + distance * last / pixels).clamp(0, last)
  }
}
