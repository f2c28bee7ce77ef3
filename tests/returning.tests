// Drags that come back to the grab, with or without changes on the way.

import scrollbar { Options, Rect, Scrollbar }
import ./helpers { bar_of, billion, bounds, change, on_track }

test "a wobble keeps my place if a line arrives during it" {
  var bar = bar_of(billion, offset: 500_800_000)
  bar.press(on_track(300))
  bar.move(on_track(301))
  if each(true, false) {
    bar.set_content(billion + 1, 50)
  } else {
    bar.apply_edits([change(billion, 0, 1)])
  }

  bar.move(on_track(300))
  expect bar.offset == 500_800_000
}

test "a wobble keeps my place if a line arrives before each move" {
  var bar = bar_of(billion, offset: 500_800_000)
  bar.press(on_track(300))
  for moves in 1..=20 {
    bar.set_content(billion + moves, 50)
    bar.move(on_track(300 + min(moves, 20 - moves)))
  }

  expect bar.offset == 500_800_000
}

test "a later wobble keeps the place where I was when the lines arrived" {
  var bar = bar_of(billion, offset: 500_800_000)
  bar.press(on_track(300))
  bar.move(on_track(350))
  reading = bar.offset
  bar.set_content(billion + 1000, 50)
  bar.move(on_track(each(349, 351)))
  bar.move(on_track(350))
  expect bar.offset == reading
}

test "coming back doesn't restore an offset that an edit has given to another line" {
  var bar = bar_of(billion, offset: 500_800_000)
  bar.press(on_track(300))
  bar.apply_edits([change(0, 0, 1000)])
  bar.move(on_track(301))
  bar.move(on_track(300))
  expect bar.offset == 500_801_000
}

test "after any drag, growth that didn't show hasn't cost me my place at the grab" (
  place: u32,
  steps: List<(i8, u8)>,
) {
  for length in [300, 590, 600, 2000, billion, Int.max_value() / 2] {
    for (stride, most_lines) in [(1, 2), (1, 255), (5, 255)] {
      bar = bar_of(length, offset: Int(place) * 7919 % (length - 49))
      expect_place_kept(
        bar,
        length,
        steps.map(((pixels, lines)) => (stride * pixels, Int(lines) % (most_lines + 1))),
      )
    }
  }
}

test "on a small bar, growth that changes a pixel's position doesn't cost me my place at the grab" {
  (track, length) = (each(20, 40), each(6..45))
  var bar = Scrollbar(Rect { ..bounds, height: track }, length, 1, Options { min_thumb: 6 })
  for offset in 0..length {
    bar.scroll_to(offset)
    for stride in [-4, -3, -2, -1, 1, 2, 3, 4] {
      for moves in 1..=6 {
        // The pointer goes out in one move, a line arrives, and it comes back in even strides.
        path =
          List.filled_by(moves, done => (stride * (moves - done), if done == 0 { 1 } else { 0 }))
        expect_place_kept(bar, length, path)
      }
    }
  }
}

// Each step moves to some pixels from the grab, and then adds some lines, unless that would show.
fn expect_place_kept(start: Scrollbar, first_length: Int, steps: [(Int, Int)]) {
  var bar = copy start, length = first_length
  (grab, visible) = (start.thumb().y + 3, first_length - start.max_offset())
  bar.press(on_track(grab))
  for (pixels, lines) in steps {
    bar.move(on_track(grab + pixels))
    var grown = copy bar, unmoved = copy start
    grown.set_content(length + lines, visible)
    unmoved.set_content(length + lines, visible)
    if grown.thumb() == bar.thumb() and unmoved.thumb() == start.thumb() {
      bar = grown
      length += lines
    }

    var back = copy bar
    back.move(on_track(grab))
    expect back.offset == start.offset
  }
}

test "a wobble keeps my place if bounds are refused during it" {
  var bar = bar_of(billion, offset: 500_800_000)
  bar.press(on_track(300))
  bar.move(on_track(301))
  expect bar.set_bounds(Rect { ..bounds, height: 3 }) fails :too_short
  bar.move(on_track(300))
  expect bar.offset == 500_800_000
}

test "coming back to the grab restores the exact offset, even from beyond the ends" {
  var bar = bar_of(billion, offset: 123_456_789)
  grab = bar.thumb().y + 3
  bar.press(on_track(grab))
  bar.move(on_track(5000))
  expect bar.offset == billion - 50
  bar.move(on_track(-5000))
  expect bar.offset == 0
  bar.release(on_track(grab))
  expect bar.offset == 123_456_789
}

test "repeating the same sizes and offset every frame doesn't disturb a drag" {
  var bar = bar_of(billion, offset: 500_000_123)
  bar.press(on_track(300))
  for y in [310, 350, 300] {
    bar.set_content(billion, 50)
    bar.set_bounds(bounds)
    bar.scroll_to(bar.offset)
    bar.move(on_track(y))
  }

  expect bar.offset == 500_000_123
}

test "a batch that's refused or moves nothing doesn't disturb a drag" {
  var bar = bar_of(billion, offset: 500_000_123)
  bar.press(on_track(300))
  for y in [310, 350, 300] {
    bar.apply_edits([])
    bar.apply_edits([change(0, 0, 0), change(10, 3, 3)])
    expect bar.apply_edits([change(0, 9, 0), change(5, 0, 0)]) fails :out_of_order
    bar.move(on_track(y))
  }

  expect bar.offset == 500_000_123
}
