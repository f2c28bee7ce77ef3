import scrollbar { Rect }
import ./helpers { bar_of, billion, bounds, on_track, precisely, round_length }

test "a thumb that's held still keeps its offset as the content grows and the bar moves" {
  var bar = bar_of(billion, offset: 500_000_123)
  bar.press(on_track(300))
  bar.set_content(2 * billion, 50)
  bar.set_bounds(Rect { ..bounds, y: 40, height: 900 })
  bar.release(on_track(300))
  expect bar.offset == 500_000_123
}

test "after growth, a drag carries on from the thumb, and can reach the new end" {
  var bar = bar_of(billion)
  bar.press(on_track(0))
  bar.move(on_track(288))
  bar.set_content(2 * billion, 50)
  expect bar.thumb().y == 144
  bar.move(on_track(289))
  expect bar.thumb().y == 145
  bar.move(on_track(720))
  expect bar.offset == 2 * billion - 50
}

test "a slow drag keeps its speed in content that grows at every event" {
  var bar = bar_of(2000)  // With precision, a position is about 3 pixels.
  bar.press(on_track(0))
  for y in 1..=60 {
    bar.set_content(2000 + y, 50)
    bar.move(precisely(y))
  }

  expect bar.offset == 20
}

test "a pointer beyond the end doesn't chase new content while it's on its way back" {
  var bar = bar_of(billion)
  bar.press(on_track(0))
  bar.move(on_track(700))
  bar.set_content(billion + 1000, 50)
  bar.move(on_track(699))
  expect bar.offset == billion - 50
  bar.move(on_track(700))
  expect bar.offset == billion + 950
}

test "repeating the same sizes and offset every frame doesn't disturb a drag" {
  var bar = bar_of(billion, offset: 500_000_123)
  bar.press(on_track(300))
  for y in [310, 350, 300] {
    bar.set_content(billion, 50)
    bar.set_bounds(bounds)
    bar.scroll_to(bar.offset)
    bar.move(on_track(y))
  }

  expect bar.offset == 500_000_123
}

test "the content can vanish in the middle of a drag" {
  var bar = bar_of(billion, offset: 500_000_123)
  bar.press(on_track(300))
  bar.move(precisely(310))
  bar.set_content(0, 50)
  bar.move(each(on_track(320), precisely(320)))
  expect bar.offset == 0
}

test "growth doesn't make a precision drag jump by the pixels that had scrolled nothing" {
  // The pointer is just short of the first position, or well beyond the last.
  (y, offset) = each((29, 0), (5000, 150))
  var bar = bar_of(200)
  bar.press(on_track(0))
  bar.move(precisely(y))
  bar.set_content(round_length, 50)
  bar.move(precisely(y + 1))
  expect bar.offset == offset + 100_000
}

test "a turn of the wheel doesn't make a precision drag that's beyond the start jump" {
  var bar = bar_of(round_length)
  bar.press(on_track(0))
  bar.move(precisely(-300))
  bar.scroll_to(90_000_000)
  bar.move(precisely(-301))
  expect bar.offset == 90_000_000 - 100_000
}

test "a precision drag that's beyond the end still has to come back after growth" {
  var bar = bar_of(200)  // A position is 30 pixels, so the end is at 4500.
  bar.press(on_track(0))
  bar.move(precisely(5000))
  bar.set_content(201, 50)
  bar.move(precisely(4500))
  expect bar.offset == 150
  bar.move(precisely(4440))
  expect bar.offset == 148
}

test "a drag carries on from the thumb when the track or the view changes size" {
  var bar = bar_of(1000)
  bar.press(on_track(0))
  bar.move(on_track(200))
  match each(0..2) {
    0 => bar.set_bounds(Rect { ..bounds, height: 900 })
    else => bar.set_content(1000, 400)
  }

  y = bar.thumb().y
  bar.move(on_track(210))
  expect bar.thumb().y == y + 10
}

test "growth doesn't make an ordinary drag jump by the pixels that had scrolled nothing" {
  // The pointer is beyond the end, or there was nothing to scroll yet.
  (length, y, thumb) = each((billion, 700, 288), (10, 300, 0))
  var bar = bar_of(length)
  bar.press(on_track(0))
  bar.move(on_track(y))
  bar.set_content(2 * billion, 50)
  expect bar.thumb().y == thumb
  for pixels in 1..=3 {
    bar.move(on_track(y + pixels))
    expect bar.thumb().y == thumb + pixels
  }
}

test "in short content, the smallest move still brings a thumb that lags a position nearer" {
  var bar = bar_of(60)
  bar.press(on_track(0))
  bar.move(on_track(700))
  bar.set_content(70, 50)  // A position is over 8 pixels.
  for pixels in 1..=12 {
    bar.move(on_track(700 + pixels))
    expect bar.offset == min(10 + pixels, 20)
  }
}

test "a log that grows by a line at each event doesn't slide the thumb from under the pointer" {
  var bar = bar_of(billion)
  bar.press(on_track(0))
  for y in 1..=700 {
    bar.set_content(billion + y, 50)
    bar.move(on_track(y))
  }

  bar.move(on_track(650))
  expect bar.offset == bar.max_offset()
  bar.move(on_track(300))
  expect bar.thumb().y == 300
}

type StepBeyond = move(u8) | inch_on | add_a_line | grow(u32) | scroll(i32)

test "whatever happens while the pointer is beyond an end, it comes back to the spot it grabbed" (
  steps: List<StepBeyond>,
) {
  // The thumb is held by its eighth pixel, so it's at an end when the pointer is at `end`.
  (end, outward) = each((7, -1), (583, 1))
  var bar = bar_of(billion, offset: billion / 2), length = billion, y = end + outward * each(1, 90)
  bar.press(on_track(bar.thumb().y + 7))
  bar.move(on_track(y))
  for step in steps {
    match step {
      :move(pixels) => y = end + outward * (1 + Int(pixels))
      :inch_on => y += outward
      :add_a_line => length += 1
      :grow(lines) => length += lines
      :scroll(distance) => bar.scroll_by(distance)
    }

    bar.set_content(length, 50)
    before = bar.offset
    bar.move(on_track(y))
    expect (bar.offset - before) * outward >= 0
  }

  // The thumb waits for the pointer, and then goes with it.
  waiting = bar.thumb().y
  for pixels in 0..=576 {
    y = end - outward * pixels
    bar.move(on_track(y))
    expect bar.thumb().y == if outward > 0 { min(waiting, y - 7) } else { max(waiting, y - 7) }
  }
}

test "a pointer that's just at the start carries on from the wheel, as a new grab there does" {
  var bar = bar_of(billion, offset: billion / 2)
  bar.press(on_track(bar.thumb().y + 7))
  bar.move(on_track(7))
  bar.set_content(billion + 1, 50)
  bar.scroll_by(1)
  bar.move(on_track(8))
  expect bar.thumb().y == 2
}

test "a slow drag doesn't stall when it's growth that finishes a position" {
  var bar = bar_of(100)  // With precision, a position is 60 pixels at first, and 30 at the last.
  bar.press(on_track(0))
  for y in 1..=100 {
    bar.set_content(100 + y, 50)
    bar.move(precisely(y))
  }

  expect bar.offset == 2
}

test "in content that grows or flickers, a precision drag keeps at least half of its speed" {
  // Lines are added at each event, and taken away again after `period` events.
  (lines, period, way) = (each(1, 15, 100), each(2, 3, 1000), each(-1, 1))
  for length in 100..=12_000 by 20 {
    var bar = bar_of(length, offset: (length - 50) / 2)
    (start, grab) = (bar.offset, bar.thumb().y)
    bar.press(on_track(grab))
    var steady = copy bar
    for pixels in 1..=100 {
      bar.set_content(length + lines * (pixels % period), 50)
      bar.move(precisely(grab + way * pixels))
      steady.move(precisely(grab + way * pixels))
      expect (bar.offset - start) * way >= (steady.offset - start) * way / 2
    }
  }
}
