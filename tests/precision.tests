import ./helpers { bar_of, billion, on_track, precisely }

// The thumb travels 576 pixels, so an ordinary drag covers a million positions with each.
const length = 576_000_050

test "each step to the side is ten times slower, down to a position a pixel" {
  (x, speed) = each(
    (5, 100_000),
    (-31, 100_000),
    (-32, 10_000),
    (46, 100_000),
    (47, 10_000),
    (-128, 10),
    (-160, 1),
    (-2_000_000_000, 1),
  )

  var bar = bar_of(length)
  bar.press(on_track(5))
  bar.move(precisely(8, x))
  expect bar.offset == 3 * speed
}

test "changing speed doesn't make the content jump" {
  var bar = bar_of(length)
  bar.press(on_track(5))
  bar.move(on_track(105))
  bar.move(precisely(105))
  expect bar.offset == 100_000_000
  bar.move(precisely(125))
  bar.move(on_track(125))
  expect bar.offset == 102_000_000
  bar.move(on_track(126))
  expect bar.offset == 103_000_000
}

test "moves of less than a position add up" {
  var bar = bar_of(200)  // A position is 3 pixels, or 30 with precision.
  bar.press(on_track(0))
  for y in 1..=90 {
    bar.move(precisely(y))
    expect bar.offset == y / 30
  }
}

test "any of a billion lines can be reached with at most ten pixels at each precision" {
  goal = each(1, 123_456_789, 777_777_777, billion - 51)
  var bar = bar_of(billion), y = goal * 576 / billion
  bar.press(on_track(0))
  bar.move(on_track(y))
  for step in 0..7 {
    for _ in 0..10 {
      var further = copy bar
      further.move(precisely(y + 1, -32 * step))
      if further.offset > goal { break }
      bar = further
      y += 1
    }
  }

  expect bar.offset == goal
}
