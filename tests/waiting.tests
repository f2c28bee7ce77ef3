// The thumb's wait for a pointer that has gone beyond an end.

import scrollbar { Scrollbar }
import ./helpers { bar_of, change, on_track }

test "after history loads in a short chat, the thumb goes with the pointer to the end" {
  var bar = bar_of(100, offset: 50)
  bar.press(on_track(590))
  bar.move(on_track(280))
  bar.apply_edits([change(0, 0, 1000)])
  bar.move(on_track(180))
  expect bar.offset == 817 and bar.thumb().y == 445 and bar.thumb().height == 28
  for y in each(181, 599)..=599 { bar.move(on_track(y)) }
  expect bar.offset == 1050
}

test "however far a waiting thumb shrinks, it goes with the pointer from a spot that's on it" (
  grabbed: u16,
  arrivals: List<(u8, u8)>,
) {
  (y, outward) = each((-50, -1), (650, 1))
  var length = each(50, 60, 100, 1000), bar = bar_of(length, offset: 5)
  spot = Int(grabbed) % bar.thumb().height
  bar.press(on_track(bar.thumb().y + spot))
  bar.move(on_track(y))
  for (older, newer) in arrivals {
    bar.apply_edits([change(0, 0, older), change(length, 0, newer)])
    length += Int(older) + newer
    expect_wait_until(bar, spot_on_thumb(bar, spot), outward)
  }
}

fn spot_on_thumb(bar: Scrollbar, spot: Int) -> Int {
  bar.thumb().y + min(spot, bar.thumb().height - 1)
}

// Nothing scrolls on the way back to `y`, and from there the drag is like a new one.
fn expect_wait_until(waiting: Scrollbar, y: Int, outward: Int) {
  var bar = copy waiting, regrabbed = copy waiting
  regrabbed.press(on_track(y))
  for pixels in [0, 1, 2, 30, 200] {
    bar.move(on_track(y - outward * pixels))
    regrabbed.move(on_track(y - outward * pixels))
    expect bar.offset == regrabbed.offset
  }
}
