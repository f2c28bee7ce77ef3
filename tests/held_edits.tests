// Edits that come while a press is held.

import ./helpers { bar_of, billion, change, on_track, precisely }

test "a pointer that hasn't moved scrolls nothing after an edit" {
  var bar = bar_of(billion, offset: 500_000_000)
  bar.press(on_track(300))
  bar.apply_edits([change(0, 1000, 0)])
  bar.release(each(on_track(300), precisely(300)))
  expect bar.offset == 499_999_000
}

test "after an edit, a drag carries on from the view's new place" {
  var bar = bar_of(billion)
  bar.press(on_track(0))
  bar.move(on_track(288))
  (edited, thumb) = each((change(0, 0, billion), 432), (change(billion / 4, billion / 2, 0), 288))
  bar.apply_edits([edited])
  way = each(-1, 1)
  bar.move(on_track(288 + way))
  expect bar.thumb().y == thumb + way
}

test "a drag that's held beyond the start doesn't leap into earlier history" {
  var bar = bar_of(1000, offset: 100)
  bar.press(on_track(bar.thumb().y))
  bar.move(on_track(-100))
  bar.apply_edits([change(0, 0, 500)])
  bar.move(on_track(-101))
  expect bar.thumb().y == 198

  // On the way back, the thumb waits for the pointer.
  for y in [0, 198, 250] {
    bar.move(on_track(y))
    expect bar.thumb().y == max(y, 198)
  }
}

test "a precision drag keeps going in a log that's edited at every event" {
  var bar = bar_of(billion, offset: 500_000_000)
  bar.press(on_track(300))
  for pixels in 1..=100 {
    bar.apply_edits([change(0, 5, 0), change(billion, 0, 5)])
    bar.move(precisely(300 + pixels, x: 400))
  }

  expect bar.offset == 499_999_600
}

test "in a short log that's edited at every event, a precision drag keeps half of its speed" {
  (dropped, loaded, added) = each((1, 0, 1), (1, 0, 3), (0, 1, 0), (0, 15, 0))
  (way, is_one_batch) = (each(-1, 1), each(true, false))
  for first_length in 300..=12_000 by 100 {
    var length = first_length, bar = bar_of(length, offset: (length - 50) / 2)
    (start, grab) = (bar.offset, bar.thumb().y)
    bar.press(on_track(grab))
    var steady = copy bar
    for pixels in 1..=100 {
      if is_one_batch {
        bar.apply_edits([change(0, dropped, loaded), change(length, 0, added)])
      } else {
        bar.apply_edits([change(length, 0, added)])
        bar.apply_edits([change(0, dropped, loaded)])
      }

      length += loaded + added - dropped
      bar.move(precisely(grab + way * pixels))
      steady.move(precisely(grab + way * pixels))
      grabbed_line = start + pixels * (loaded - dropped)
      expect (bar.offset - grabbed_line) * way >= (steady.offset - start) * way / 2
    }
  }
}

test "a batch that's refused or moves nothing doesn't disturb a drag" {
  var bar = bar_of(billion, offset: 500_000_123)
  bar.press(on_track(300))
  for y in [310, 350, 300] {
    bar.apply_edits([])
    bar.apply_edits([change(0, 0, 0), change(10, 3, 3)])
    expect bar.apply_edits([change(0, 9, 0), change(5, 0, 0)]) fails :out_of_order
    bar.move(on_track(y))
  }

  expect bar.offset == 500_000_123
}

test "paging rests while an edit has the thumb past the pointer, and resumes at its pace" {
  var bar = bar_of(1000)
  bar.press(on_track(300))
  expect bar.offset == 50
  bar.apply_edits([change(0, 0, 9000)])
  bar.tick(1000ms)
  expect bar.offset == 9050
  bar.apply_edits([change(0, 9000, 0)])
  expect bar.offset == 50 and bar.next_tick() == 1050ms
  bar.tick(1050ms)
  expect bar.offset == 100
}
