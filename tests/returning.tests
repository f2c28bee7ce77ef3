// Drags that come back to the grab after the content has grown.

import ./helpers { bar_of, billion, change, on_track }

test "a wobble keeps my place if a line arrives during it" {
  var bar = bar_of(billion, offset: 500_800_000)
  bar.press(on_track(300))
  bar.move(on_track(301))
  if each(true, false) {
    bar.set_content(billion + 1, 50)
  } else {
    bar.apply_edits([change(billion, 0, 1)])
  }

  bar.move(on_track(300))
  expect bar.offset == 500_800_000
}

test "and if a line arrives before each move" {
  var bar = bar_of(billion, offset: 500_800_000)
  bar.press(on_track(300))
  for moves in 1..=20 {
    bar.set_content(billion + moves, 50)
    bar.move(on_track(300 + min(moves, 20 - moves)))
  }

  expect bar.offset == 500_800_000
}

test "a later wobble keeps the place where I was when the lines arrived" {
  var bar = bar_of(billion, offset: 500_800_000)
  bar.press(on_track(300))
  bar.move(on_track(350))
  reading = bar.offset
  bar.set_content(billion + 1000, 50)
  bar.move(on_track(each(349, 351)))
  bar.move(on_track(350))
  expect bar.offset == reading
}

test "coming back doesn't restore an offset that an edit has given to another line" {
  var bar = bar_of(billion, offset: 500_800_000)
  bar.press(on_track(300))
  bar.apply_edits([change(0, 0, 1000)])
  bar.move(on_track(301))
  bar.move(on_track(300))
  expect bar.offset == 500_801_000
}
