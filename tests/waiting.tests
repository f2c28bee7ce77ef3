// The thumb's wait for a pointer that has gone beyond an end.

import ./helpers { bar_of, change, on_track }

test "after history loads in a short chat, the thumb goes with the pointer to the end" {
  var bar = bar_of(100, offset: 50)
  bar.press(on_track(590))
  bar.move(on_track(280))
  bar.apply_edits([change(0, 0, 1000)])
  bar.move(on_track(180))
  expect bar.offset == 817 and bar.thumb().y == 445 and bar.thumb().height == 28
  for y in each(181, 599)..=599 { bar.move(on_track(y)) }
  expect bar.offset == 1050
}
