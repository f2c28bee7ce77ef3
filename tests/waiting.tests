// The thumb's wait for a pointer that has gone beyond an end.

import scrollbar { Options, Pointer, Rect, Scrollbar }
import ./helpers { bar_of, billion, bounds, change, on_track, precisely, round_length }

test "after history loads in a short chat, the thumb goes with the pointer to the end" {
  var bar = bar_of(100, offset: 50)
  bar.press(on_track(590))
  bar.move(on_track(280))
  bar.apply_edits([change(0, 0, 1000)])
  bar.move(on_track(180))
  expect bar.offset == 817 and bar.thumb().y == 445 and bar.thumb().height == 28
  for y in each(181, 599)..=599 { bar.move(on_track(y)) }
  expect bar.offset == 1050
}

test "however far a waiting thumb shrinks, it goes with the pointer from a spot that's on it" (
  grabbed: u16,
  arrivals: List<(u8, u8)>,
) {
  (y, outward) = each((-50, -1), (650, 1))
  var length = each(50, 60, 100, 1000), bar = bar_of(length, offset: 5)
  spot = Int(grabbed) % bar.thumb().height
  bar.press(on_track(bar.thumb().y + spot))
  bar.move(on_track(y))
  for (older, newer) in arrivals {
    bar.apply_edits([change(0, 0, older), change(length, 0, newer)])
    length += Int(older) + newer
    expect_wait_until(bar, spot_on_thumb(bar, spot), outward)
  }
}

fn spot_on_thumb(bar: Scrollbar, spot: Int) -> Int {
  bar.thumb().y + min(spot, bar.thumb().height - 1)
}

// Nothing scrolls on the way back to `y`, and from there the drag is like a new one.
fn expect_wait_until(waiting: Scrollbar, y: Int, outward: Int) {
  var bar = copy waiting, regrabbed = copy waiting
  regrabbed.press(on_track(y))
  for pixels in [0, 1, 2, 30, 200] {
    bar.move(on_track(y - outward * pixels))
    regrabbed.move(on_track(y - outward * pixels))
    expect bar.offset == regrabbed.offset
  }
}

test "the thumb goes with the pointer if the content changes again on the way back" {
  var bar = bar_of(1000, offset: 100)
  bar.press(on_track(70))
  bar.move(on_track(-20))
  bar.apply_edits([change(0, 0, 5000)])
  bar.move(on_track(20))
  bar.set_content(30_000, 50)
  expect bar.offset == 5000 and bar.thumb().y == 96 and bar.thumb().height == 24
  for y in 21..=400 { bar.move(on_track(y)) }
  expect bar.thumb().y >= 377
}

test "the thumb goes with the pointer if the wheel turns again on the way back" {
  var bar = bar_of(1000)
  bar.press(on_track(10))
  bar.move(on_track(9))
  bar.scroll_by(500)
  bar.move(on_track(11))
  bar.scroll_by(-500)
  for y in 12..=300 { bar.move(on_track(y)) }
  expect bar.thumb().y >= 271
}

test "the thumb goes with the pointer if the bar moves toward it during a wait" {
  var bar = Scrollbar(Rect { ..bounds, y: 100, height: each(500, 600) }, billion, 50)
  bar.press(on_track(110))
  bar.move(on_track(-50))
  bar.set_bounds(bounds)
  for y in -49..=100 { bar.move(on_track(y)) }
  expect bar.thumb().y >= 77
}

test "the thumb goes with the pointer if growth parted them before they got to the start" {
  var bar = bar_of(billion, offset: billion / 2)
  bar.press(on_track(300))
  bar.set_content(2 * billion, 50)
  for y in -50..=100 { bar.move(on_track(y)) }
  expect bar.thumb().y >= 77
}

// Something that happens to the view, and not by the pointer.
type Upset = grow(u16) | load_history(u16) | scroll(i16) | set_length(u16) | set_bounds(i8, u8)

fn upset(edit bar: Scrollbar, how: Upset) {
  match how {
    :grow(lines) => bar.set_content(bar.max_offset() + 50 + lines, 50)
    :load_history(lines) => { bar.apply_edits([change(0, 0, lines)]) }
    :scroll(distance) => bar.scroll_by(distance)
    :set_length(length) => bar.set_content(length, 50)
    :set_bounds(y, less) => bar.set_bounds(Rect { ..bounds, y, height: 600 - Int(less) })
  }
}

type Event = upset(Upset) | move(i8, Bool) | fling(i8)

test "whatever came before, the thumb goes once an ordinary drag has passed over it" (
  grabbed: u16,
  events: List<Event>,
) {
  var bar = bar_of(each(53, 100, 1000, billion), offset: 20)
  var y = bar.thumb().y + Int(grabbed) % bar.thumb().height
  bar.press(on_track(y))
  for event in events.first_items(20) {
    match event {
      :upset(how) => upset(edit bar, how)
      :move(pixels, is_precise) => {
        y += pixels
        bar.move(if is_precise { precisely(y) } else { on_track(y) })
      }
      :fling(pixels) => {
        y += 6 * Int(pixels)
        bar.move(on_track(y))
      }
    }

    if bar.offset > 0 { expect_to_go_when_passed(bar, y, way: -1) }
    if bar.offset < bar.max_offset() { expect_to_go_when_passed(bar, y, way: 1) }
  }
}

// Moves from `y` a pixel at a time, over the thumb if that's ahead, and on by one position's
// length.
fn expect_to_go_when_passed(start: Scrollbar, y: Int, way: Int) {
  var bar = copy start
  thumb = bar.thumb()
  to_far_edge = if way > 0 { thumb.y + thumb.height - 1 - y } else { y - thumb.y }
  position = (bar.track().height - thumb.height).ceil_div(bar.max_offset())
  for pixels in 1..=max(to_far_edge, 0) + position { bar.move(on_track(y + way * pixels)) }
  expect bar.offset != start.offset
}

test "the thumb waits for the pointer whether a short log grows at once or line by line" {
  var bar = bar_of(100)
  bar.press(on_track(10))
  bar.move(on_track(400))
  for length in each(101, 1000)..=1000 { bar.set_content(length, 50) }
  expect bar.thumb().y == 30 and bar.thumb().height == 30
  for y in reverse 40..400 {
    bar.move(on_track(y))
    expect bar.offset == 50
  }

  bar.move(on_track(39))
  expect bar.offset == 48
  for y in reverse 10..39 { bar.move(on_track(y)) }
  expect bar.offset == 0
}

test "once the thumb has the pointer again, growth takes it away as in any drag" {
  var bar = bar_of(100)
  bar.press(on_track(10))
  bar.move(on_track(320))
  bar.set_content(200, 50)  // A position is 3 pixels, and a thumb that lags takes one at each move.

  // Either the pointer comes back to the thumb, or the thumb catches up with it.
  way = each(-1, 1)
  end = if way > 0 { 421 } else { 100 }
  for pixels in 1..=(end - 320).abs() { bar.move(on_track(320 + way * pixels)) }
  bar.set_content(2000, 50)
  y = bar.thumb().y
  bar.move(on_track(end - 5))
  expect bar.thumb().y == y - 5
}

test "however many changes come while the thumb waits, the pointer keeps its spot on it" (
  grabbed: u16,
  beyond: u8,
  upsets: List<Upset>,
) {
  outward = each(-1, 1)
  var bar = bar_of(each(53, 100, 1000, billion), offset: if outward > 0 { billion } else { 0 })
  spot = Int(grabbed) % bar.thumb().height
  var y = bar.thumb().y + spot
  bar.press(on_track(y))
  y += outward * (1 + Int(beyond))
  bar.move(on_track(y))
  for how in upsets {
    upset(edit bar, how)
    gap = (y - spot_on_thumb(bar, spot)) * outward
    if gap == 0 { break }  // The thumb has come to the pointer, so the wait is over.
    if gap > 0 {
      expect_wait_until(bar, spot_on_thumb(bar, spot), outward)
      y -= outward * (gap / 4)
      bar.move(on_track(y))
    }
  }
}

test "a drift to the side scrolls nothing while the pointer is beyond the start" {
  var bar = bar_of(billion)
  bar.press(on_track(10))
  path: List<(Int, Int)> =
    each([(47, -200), (46, -100)], [(47, -199), (46, -200), (47, -201), (47, -100)])
  for (x, y) in path {
    bar.move(precisely(y, x))
    expect bar.offset == 0
  }
}

test "letting go of Shift beyond the start scrolls nothing until the pointer is back" {
  var bar = bar_of(billion)
  bar.press(on_track(10))
  bar.move(precisely(-200, x: 47))
  for (y, offset) in [(-100, 0), (10, 0), (110, 173_611_102)] {
    bar.move(on_track(y))
    expect bar.offset == offset
  }
}

test "beyond the far end, neither a drift to the side nor letting go of Shift scrolls" {
  var bar = bar_of(billion, offset: 999_999_950)
  bar.press(on_track(590))
  bar.move(precisely(800, x: 47))
  bar.move(each(precisely(700, x: 46), on_track(700)))
  expect bar.offset == 999_999_950
}

test "a precision drag that has gone on into new content along the bar can turn back at once" {
  var bar = bar_of(100, offset: 50)
  bar.press(on_track(310))
  bar.move(precisely(320))
  bar.set_content(round_length, 50)
  bar.move(precisely(500))
  bar.move(precisely(499))
  expect bar.offset == 50 + 179 * 100_000
}

type Speed = ordinary | precise | finer | finest

fn at_speed(speed: Speed, y: Int) -> Pointer {
  match speed {
    :ordinary => on_track(y)
    :precise => precisely(y)
    :finer => precisely(y, x: 47)
    :finest => precisely(y, x: 500)
  }
}

test "at any speeds, the thumb waits until the pointer is back, and then goes at the last one" (
  first: Speed,
  moves: List<(u8, Speed)>,
  last: Speed,
) {
  outward = each(-1, 1)
  var bar = bar_of(each(53, 200, 2000, billion), offset: if outward > 0 { billion } else { 0 })
  grab = bar.thumb().y + 10
  bar.press(on_track(grab))
  var unmoved = copy bar
  bar.move(at_speed(first, grab + outward * 200))
  for (pixels, speed) in moves {
    bar.move(at_speed(speed, grab + outward * pixels))
    expect bar.offset == unmoved.offset
  }

  // Only the part of this move that's past the grab scrolls.
  bar.move(at_speed(last, grab - outward * 120))
  unmoved.move(at_speed(last, grab - outward * 120))
  expect bar.offset == unmoved.offset
}

test "through any changes and speeds, nothing scrolls back while the pointer is beyond the bar" (
  first: Speed,
  steps: List<(Upset?, u8, Speed)>,
) {
  (edge, outward) = each((-130, -1), (730, 1))  // No upset takes the bar this far.
  var bar = bar_of(each(53, 200, 2000, billion), offset: if outward > 0 { billion } else { 0 })
  bar.press(on_track(bar.thumb().y + 10))
  bar.move(at_speed(first, edge))
  for (maybe_upset, pixels, speed) in steps {
    if maybe_upset is some(how) { upset(edit bar, how) }
    before = bar.offset
    bar.move(at_speed(speed, edge + outward * pixels))
    expect (bar.offset - before) * outward >= 0
  }
}

test "a drag that's been ordinary beyond an end keeps its spot after growth, at any speed" {
  var bar = bar_of(billion, offset: billion)
  bar.press(on_track(590))
  (out, further) = each((precisely(700), on_track(701)), (on_track(700), precisely(701)))
  bar.move(out)
  bar.move(further)
  bar.set_content(2 * billion, 50)
  bar.move(precisely(750))
  expect_wait_until(bar, spot_on_thumb(bar, 14), outward: 1)
}

test "with no change during it, a wait ends where the drag got to the end, even off the thumb" {
  var bar = bar_of(billion, offset: billion / 2)
  bar.press(on_track(288))
  bar.set_content(2 * billion, 50)
  for (y, thumb) in [(800, 576), (720, 576), (719, 575)] {
    bar.move(on_track(y))
    expect bar.thumb().y == thumb
  }
}

test "a precision drag doesn't wait for a spot that the thumb has shrunk away from" {
  var bar = bar_of(100)
  bar.press(on_track(290))
  bar.move(precisely(-50))
  bar.set_content(round_length, 50)
  bar.move(precisely(24))
  expect bar.offset == 100_000
}

test "a pointer that's off the bar is still beyond the end once it has scrolled on precisely" {
  var bar = bar_of(round_length, offset: 576_000_000)
  bar.press(on_track(590))
  bar.move(precisely(700))
  bar.set_content(1_152_000_050, 50)
  for y in [710, 709, 590] {
    bar.move(precisely(y))
    expect bar.offset == 578_000_000
  }

  bar.move(precisely(589))
  expect bar.offset == 577_800_000
}

test "after growth, a trembling hand beyond an end creeps toward the new end" {
  var bar = bar_of(billion)
  bar.press(on_track(10))
  bar.move(on_track(590))
  bar.set_content(2 * billion, 50)
  for _ in 0..100 {
    bar.move(on_track(591))
    bar.move(on_track(590))
  }

  expect bar.offset == 1_347_222_189 and bar.thumb().y == 388
}

test "on a horizontal bar that doesn't start at 0, the thumb waits for the pointer's spot" {
  wide = Rect { x: 100, y: 20, width: 600, height: 16 }
  var bar = Scrollbar(wide, 100, 50, Options { axis: :horizontal })
  bar.press(Pointer { x: 110, y: 25, time: 0s })
  bar.move(Pointer { x: 500, y: 25, time: 0s })
  bar.set_content(1000, 50)
  expect bar.thumb().x == 130 and bar.thumb().width == 30
  for (x, offset) in [(280, 50), (140, 50), (139, 48), (110, 0)] {
    bar.move(Pointer { x, y: 25, time: 0s })
    expect bar.offset == offset
  }
}
