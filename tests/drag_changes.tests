// Growth, edits and other changes that come during a drag, while it's short of the ends.

import scrollbar { Rect }
import ./helpers { bar_of, billion, bounds, change, on_track, precisely }

test "a thumb that's held still keeps its offset as the content grows and the bar moves" {
  var bar = bar_of(billion, offset: 500_000_123)
  bar.press(on_track(300))
  bar.set_content(2 * billion, 50)
  bar.set_bounds(Rect { ..bounds, y: 40, height: 900 })
  bar.release(on_track(300))
  expect bar.offset == 500_000_123
}

test "after growth, a drag carries on from the thumb, and can reach the new end" {
  var bar = bar_of(billion)
  bar.press(on_track(0))
  bar.move(on_track(288))
  bar.set_content(2 * billion, 50)
  expect bar.thumb().y == 144
  bar.move(on_track(289))
  expect bar.thumb().y == 145
  bar.move(on_track(720))
  expect bar.offset == 2 * billion - 50
}

test "a slow drag keeps its speed in content that grows at every event" {
  var bar = bar_of(2000)  // With precision, a position is about 3 pixels.
  bar.press(on_track(0))
  for y in 1..=60 {
    bar.set_content(2000 + y, 50)
    bar.move(precisely(y))
  }

  expect bar.offset == 20
}

test "the content can vanish in the middle of a drag" {
  var bar = bar_of(billion, offset: 500_000_123)
  bar.press(on_track(300))
  bar.move(precisely(310))
  bar.set_content(0, 50)
  bar.move(each(on_track(320), precisely(320)))
  expect bar.offset == 0
}

test "a drag carries on from the thumb when the track or the view changes size" {
  var bar = bar_of(1000)
  bar.press(on_track(0))
  bar.move(on_track(200))
  match each(0..2) {
    0 => bar.set_bounds(Rect { ..bounds, height: 900 })
    else => bar.set_content(1000, 400)
  }

  y = bar.thumb().y
  bar.move(on_track(210))
  expect bar.thumb().y == y + 10
}

test "a slow drag doesn't stall when it's growth that finishes a position" {
  var bar = bar_of(100)  // With precision, a position is 60 pixels at first, and 30 at the last.
  bar.press(on_track(0))
  for y in 1..=100 {
    bar.set_content(100 + y, 50)
    bar.move(precisely(y))
  }

  expect bar.offset == 2
}

test "in content that grows or flickers, a precision drag keeps at least half of its speed" {
  // Lines are added at each event, and taken away again after `period` events.
  (lines, period, way) = (each(1, 15, 100), each(2, 3, 1000), each(-1, 1))
  for length in 100..=12_000 by 20 {
    var bar = bar_of(length, offset: (length - 50) / 2)
    (start, grab) = (bar.offset, bar.thumb().y)
    bar.press(on_track(grab))
    var steady = copy bar
    for pixels in 1..=100 {
      bar.set_content(length + lines * (pixels % period), 50)
      bar.move(precisely(grab + way * pixels))
      steady.move(precisely(grab + way * pixels))
      expect (bar.offset - start) * way >= (steady.offset - start) * way / 2
    }
  }
}

test "a drag carries on from a turn of the wheel" {
  var bar = bar_of(200)  // A position is 3 pixels.
  bar.press(on_track(5))
  bar.scroll_by(40)
  bar.move(on_track(35))
  expect bar.offset == 50
}

test "a pointer that hasn't moved scrolls nothing after an edit" {
  var bar = bar_of(billion, offset: 500_000_000)
  bar.press(on_track(300))
  bar.apply_edits([change(0, 1000, 0)])
  bar.release(each(on_track(300), precisely(300)))
  expect bar.offset == 499_999_000
}

test "after an edit, a drag carries on from the view's new place" {
  var bar = bar_of(billion)
  bar.press(on_track(0))
  bar.move(on_track(288))
  (edited, thumb) = each((change(0, 0, billion), 432), (change(billion / 4, billion / 2, 0), 288))
  bar.apply_edits([edited])
  way = each(-1, 1)
  bar.move(on_track(288 + way))
  expect bar.thumb().y == thumb + way
}

test "a precision drag keeps going in a log that's edited at every event" {
  var bar = bar_of(billion, offset: 500_000_000)
  bar.press(on_track(300))
  for pixels in 1..=100 {
    bar.apply_edits([change(0, 5, 0), change(billion, 0, 5)])
    bar.move(precisely(300 + pixels, x: 400))
  }

  expect bar.offset == 499_999_600
}

test "in a short log that's edited at every event, a precision drag keeps half of its speed" {
  (dropped, loaded, added) = each((1, 0, 1), (1, 0, 3), (0, 1, 0), (0, 15, 0))
  (way, is_one_batch) = (each(-1, 1), each(true, false))
  for first_length in 300..=12_000 by 100 {
    var length = first_length, bar = bar_of(length, offset: (length - 50) / 2)
    (start, grab) = (bar.offset, bar.thumb().y)
    bar.press(on_track(grab))
    var steady = copy bar
    for pixels in 1..=100 {
      if is_one_batch {
        bar.apply_edits([change(0, dropped, loaded), change(length, 0, added)])
      } else {
        bar.apply_edits([change(length, 0, added)])
        bar.apply_edits([change(0, dropped, loaded)])
      }

      length += loaded + added - dropped
      bar.move(precisely(grab + way * pixels))
      steady.move(precisely(grab + way * pixels))
      grabbed_line = start + pixels * (loaded - dropped)
      expect (bar.offset - grabbed_line) * way >= (steady.offset - start) * way / 2
    }
  }
}
