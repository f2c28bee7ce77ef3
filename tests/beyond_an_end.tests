// Drags that go beyond an end, where the thumb waits for the pointer to come back.

import scrollbar { Options, Pointer, Rect, Scrollbar }
import ./helpers { Content, bar_of, billion, bounds, change, on_track, precisely, round_length }
import ./steps { Change, DragStep, Stride, make_change, play }

type Speed = ordinary | precise | finer | finest

fn at_speed(speed: Speed, y: Int) -> Pointer {
  match speed {
    :ordinary => on_track(y)
    :precise => precisely(y)
    :finer => precisely(y, x: 47)
    :finest => precisely(y, x: 500)
  }
}

fn spot_on_thumb(bar: Scrollbar, spot: Int) -> Int {
  bar.thumb().y + min(spot, bar.thumb().height - 1)
}

// Nothing scrolls on the way back to `y`, and from there the drag is like a new one.
fn expect_wait_until(waiting: Scrollbar, y: Int, outward: Int) {
  var bar = copy waiting, regrabbed = copy waiting
  regrabbed.press(on_track(y))
  for pixels in [0, 1, 2, 30, 200] {
    bar.move(on_track(y - outward * pixels))
    regrabbed.move(on_track(y - outward * pixels))
    expect bar.offset == regrabbed.offset
  }
}

// Moves from `y` a pixel at a time, over the thumb if that's ahead, and on by one position's
// length.
fn expect_to_go_when_passed(start: Scrollbar, y: Int, way: Int) {
  var bar = copy start
  thumb = bar.thumb()
  to_far_edge = if way > 0 { thumb.y + thumb.height - 1 - y } else { y - thumb.y }
  position = (bar.track().height - thumb.height).ceil_div(bar.max_offset())
  for pixels in 1..=max(to_far_edge, 0) + position { bar.move(on_track(y + way * pixels)) }
  expect bar.offset != start.offset
}

// The thumb waits at any speed.

test "a precision drag waits for a pointer that's beyond the end, as an ordinary one does" {
  // The thumb is at the end when the pointer is at `end`, and the next 30 pixels scroll `scrolled`.
  (content, end, scrolled) = each((round_length, 576, 3_000_000), (200, 450, 1))
  var bar = bar_of(content)
  bar.press(on_track(0))
  bar.move(on_track(700))
  for y in reverse end..700 {
    bar.move(precisely(y))
    expect bar.offset == bar.max_offset()
  }

  for y in reverse end - 30..end { bar.move(precisely(y)) }
  expect bar.offset == bar.max_offset() - scrolled
}

test "a precision drag still waits if the pointer first goes further beyond the end" {
  var bar = bar_of(round_length)
  bar.press(on_track(0))
  bar.move(on_track(700))
  bar.move(precisely(701))
  bar.move(precisely(650))
  expect bar.offset == bar.max_offset()
}

test "once a drag is beyond an end, no moves out there scroll, at any speeds" (
  moves: List<(u8, u8, Bool)>,
) {
  (edge, outward) = each((0, -1), (600, 1))
  var bar = bar_of(each(Content.all).length, offset: 2)
  bar.press(on_track(bar.thumb().y))
  bar.move(on_track(edge + outward * 100))
  for (pixels, x, is_precise) in moves {
    y = edge + outward * pixels
    bar.move(if is_precise { precisely(y, x) } else { on_track(y) })
    expect bar.offset == if outward > 0 { bar.max_offset() } else { 0 }
  }
}

test "a drift to the side scrolls nothing while the pointer is beyond the start" {
  var bar = bar_of(billion)
  bar.press(on_track(10))
  path: List<(Int, Int)> =
    each([(47, -200), (46, -100)], [(47, -199), (46, -200), (47, -201), (47, -100)])
  for (x, y) in path {
    bar.move(precisely(y, x))
    expect bar.offset == 0
  }
}

test "letting go of Shift beyond the start scrolls nothing until the pointer is back" {
  var bar = bar_of(billion)
  bar.press(on_track(10))
  bar.move(precisely(-200, x: 47))
  for (y, offset) in [(-100, 0), (10, 0), (110, 173_611_102)] {
    bar.move(on_track(y))
    expect bar.offset == offset
  }
}

test "beyond the far end, neither a drift to the side nor letting go of Shift scrolls" {
  var bar = bar_of(billion, offset: 999_999_950)
  bar.press(on_track(590))
  bar.move(precisely(800, x: 47))
  bar.move(each(precisely(700, x: 46), on_track(700)))
  expect bar.offset == 999_999_950
}

test "at any speeds, the thumb waits until the pointer is back, and then goes at the last one" (
  first: Speed,
  moves: List<(u8, Speed)>,
  last: Speed,
) {
  outward = each(-1, 1)
  var bar = bar_of(each(53, 200, 2000, billion), offset: if outward > 0 { billion } else { 0 })
  grab = bar.thumb().y + 10
  bar.press(on_track(grab))
  var unmoved = copy bar
  bar.move(at_speed(first, grab + outward * 200))
  for (pixels, speed) in moves {
    bar.move(at_speed(speed, grab + outward * pixels))
    expect bar.offset == unmoved.offset
  }

  // Only the part of this move that's past the grab scrolls.
  bar.move(at_speed(last, grab - outward * 120))
  unmoved.move(at_speed(last, grab - outward * 120))
  expect bar.offset == unmoved.offset
}

// A change that makes room to scroll doesn't make the drag jump.

test "a pointer beyond the end doesn't chase new content while it's on its way back" {
  var bar = bar_of(billion)
  bar.press(on_track(0))
  bar.move(on_track(700))
  bar.set_content(billion + 1000, 50)
  bar.move(on_track(699))
  expect bar.offset == billion - 50
  bar.move(on_track(700))
  expect bar.offset == billion + 950
}

test "growth doesn't make an ordinary drag jump by the pixels that had scrolled nothing" {
  // The pointer is beyond the end, or there was nothing to scroll yet.
  (length, y, thumb) = each((billion, 700, 288), (10, 300, 0))
  var bar = bar_of(length)
  bar.press(on_track(0))
  bar.move(on_track(y))
  bar.set_content(2 * billion, 50)
  expect bar.thumb().y == thumb
  for pixels in 1..=3 {
    bar.move(on_track(y + pixels))
    expect bar.thumb().y == thumb + pixels
  }
}

test "growth doesn't make a precision drag jump by the pixels that had scrolled nothing" {
  // The pointer is just short of the first position, or well beyond the last.
  (y, offset) = each((29, 0), (5000, 150))
  var bar = bar_of(200)
  bar.press(on_track(0))
  bar.move(precisely(y))
  bar.set_content(round_length, 50)
  bar.move(precisely(y + 1))
  expect bar.offset == offset + 100_000
}

test "a turn of the wheel doesn't make a precision drag that's beyond the start jump" {
  var bar = bar_of(round_length)
  bar.press(on_track(0))
  bar.move(precisely(-300))
  bar.scroll_to(90_000_000)
  bar.move(precisely(-301))
  expect bar.offset == 90_000_000 - 100_000
}

test "a drag that's held beyond the start doesn't leap into earlier history" {
  var bar = bar_of(1000, offset: 100)
  bar.press(on_track(bar.thumb().y))
  bar.move(on_track(-100))
  bar.apply_edits([change(0, 0, 500)])
  bar.move(on_track(-101))
  expect bar.thumb().y == 198

  // On the way back, the thumb waits for the pointer.
  for y in [0, 198, 250] {
    bar.move(on_track(y))
    expect bar.thumb().y == max(y, 198)
  }
}

test "in short content, the smallest move still brings a thumb that lags a position nearer" {
  var bar = bar_of(60)
  bar.press(on_track(0))
  bar.move(on_track(700))
  bar.set_content(70, 50)  // A position is over 8 pixels.
  for pixels in 1..=12 {
    bar.move(on_track(700 + pixels))
    expect bar.offset == min(10 + pixels, 20)
  }
}

test "after growth, a trembling hand beyond an end creeps toward the new end" {
  var bar = bar_of(billion)
  bar.press(on_track(10))
  bar.move(on_track(590))
  bar.set_content(2 * billion, 50)
  for _ in 0..100 {
    bar.move(on_track(591))
    bar.move(on_track(590))
  }

  expect bar.offset == 1_347_222_189 and bar.thumb().y == 388
}

// A drag that has been ordinary keeps its spot on the thumb through changes.

test "a log that grows by a line at each event doesn't slide the thumb from under the pointer" {
  var bar = bar_of(billion)
  bar.press(on_track(0))
  for y in 1..=700 {
    bar.set_content(billion + y, 50)
    bar.move(on_track(y))
  }

  bar.move(on_track(650))
  expect bar.offset == bar.max_offset()
  bar.move(on_track(300))
  expect bar.thumb().y == 300
}

// These leave a billion lines' thumb at its least length, and the bar where it is.
type GrowthOrScroll = Change where it is :grow(_) | :scroll(_, _)

test "whatever happens while the pointer is beyond an end, it comes back to the spot it grabbed" (
  steps: List<(GrowthOrScroll?, Stride)>,
) {
  // The thumb is held by its eighth pixel, so it's at an end when the pointer is at `end`.
  (end, outward) = each((7, -1), (583, 1))
  var bar = bar_of(billion, offset: billion / 2), y = end + outward * each(1, 90)
  bar.press(on_track(bar.thumb().y + 7))
  bar.move(on_track(y))
  for (maybe_change, stride) in steps {
    if maybe_change is some(how) { make_change(edit bar, how) }
    y = end + outward * max((y - end) * outward + stride.pixels(), 1)
    before = bar.offset
    bar.move(on_track(y))
    expect (bar.offset - before) * outward >= 0
  }

  // The thumb waits for the pointer, and then goes with it.
  waiting = bar.thumb().y
  for pixels in 0..=576 {
    y = end - outward * pixels
    bar.move(on_track(y))
    expect bar.thumb().y == if outward > 0 { min(waiting, y - 7) } else { max(waiting, y - 7) }
  }
}

test "the thumb waits for the pointer whether a short log grows at once or line by line" {
  var bar = bar_of(100)
  bar.press(on_track(10))
  bar.move(on_track(400))
  for length in each(101, 1000)..=1000 { bar.set_content(length, 50) }
  expect bar.thumb().y == 30 and bar.thumb().height == 30
  for y in reverse 40..400 {
    bar.move(on_track(y))
    expect bar.offset == 50
  }

  bar.move(on_track(39))
  expect bar.offset == 48
  for y in reverse 10..39 { bar.move(on_track(y)) }
  expect bar.offset == 0
}

test "on a horizontal bar that doesn't start at 0, the thumb waits for the pointer's spot" {
  wide = Rect { x: 100, y: 20, width: 600, height: 16 }
  var bar = Scrollbar(wide, 100, 50, Options { axis: :horizontal })
  bar.press(Pointer { x: 110, y: 25, time: 0s })
  bar.move(Pointer { x: 500, y: 25, time: 0s })
  bar.set_content(1000, 50)
  expect bar.thumb().x == 130 and bar.thumb().width == 30
  for (x, offset) in [(280, 50), (140, 50), (139, 48), (110, 0)] {
    bar.move(Pointer { x, y: 25, time: 0s })
    expect bar.offset == offset
  }
}

test "however far a waiting thumb shrinks, it goes with the pointer from a spot that's on it" (
  grabbed: u16,
  arrivals: List<(u8, u8)>,
) {
  (y, outward) = each((-50, -1), (650, 1))
  var length = each(50, 60, 100, 1000), bar = bar_of(length, offset: 5)
  spot = Int(grabbed) % bar.thumb().height
  bar.press(on_track(bar.thumb().y + spot))
  bar.move(on_track(y))
  for (older, newer) in arrivals {
    bar.apply_edits([change(0, 0, older), change(length, 0, newer)])
    length += Int(older) + newer
    expect_wait_until(bar, spot_on_thumb(bar, spot), outward)
  }
}

test "however many changes come while the thumb waits, the pointer keeps its spot on it" (
  grabbed: u16,
  beyond: u8,
  changes: List<Change>,
) {
  outward = each(-1, 1)
  var bar = bar_of(each(53, 100, 1000, billion), offset: if outward > 0 { billion } else { 0 })
  spot = Int(grabbed) % bar.thumb().height
  var y = bar.thumb().y + spot
  bar.press(on_track(y))
  y += outward * (1 + Int(beyond))
  bar.move(on_track(y))
  for how in changes {
    make_change(edit bar, how)
    gap = (y - spot_on_thumb(bar, spot)) * outward
    if gap == 0 { break }  // The thumb has come to the pointer, so the wait is over.
    if gap > 0 {
      expect_wait_until(bar, spot_on_thumb(bar, spot), outward)
      y -= outward * (gap / 4)
      bar.move(on_track(y))
    }
  }
}

test "a drag that's been ordinary beyond an end keeps its spot after growth, at any speed" {
  var bar = bar_of(billion, offset: billion)
  bar.press(on_track(590))
  (out, further) = each((precisely(700), on_track(701)), (on_track(700), precisely(701)))
  bar.move(out)
  bar.move(further)
  bar.set_content(2 * billion, 50)
  bar.move(precisely(750))
  expect_wait_until(bar, spot_on_thumb(bar, 14), outward: 1)
}

// A precision drag goes on waiting through changes too.

test "a precision drag that's beyond the end still has to come back after growth" {
  var bar = bar_of(200)  // A position is 30 pixels, so the end is at 4500.
  bar.press(on_track(0))
  bar.move(precisely(5000))
  bar.set_content(201, 50)
  bar.move(precisely(4500))
  expect bar.offset == 150
  bar.move(precisely(4440))
  expect bar.offset == 148
}

test "a precision drag doesn't wait for a spot that the thumb has shrunk away from" {
  var bar = bar_of(100)
  bar.press(on_track(290))
  bar.move(precisely(-50))
  bar.set_content(round_length, 50)
  bar.move(precisely(24))
  expect bar.offset == 100_000
}

test "a precision drag that has gone on into new content along the bar can turn back at once" {
  var bar = bar_of(100, offset: 50)
  bar.press(on_track(310))
  bar.move(precisely(320))
  bar.set_content(round_length, 50)
  bar.move(precisely(500))
  bar.move(precisely(499))
  expect bar.offset == 50 + 179 * 100_000
}

test "a pointer that's off the bar is still beyond the end once it has scrolled on precisely" {
  var bar = bar_of(round_length, offset: 576_000_000)
  bar.press(on_track(590))
  bar.move(precisely(700))
  bar.set_content(1_152_000_050, 50)
  for y in [710, 709, 590] {
    bar.move(precisely(y))
    expect bar.offset == 578_000_000
  }

  bar.move(precisely(589))
  expect bar.offset == 577_800_000
}

test "through any changes and speeds, nothing scrolls back while the pointer is beyond the bar" (
  first: Speed,
  steps: List<(Change?, u8, Speed)>,
) {
  (edge, outward) = each((-130, -1), (730, 1))  // No change takes the bar this far.
  var bar = bar_of(each(53, 200, 2000, billion), offset: if outward > 0 { billion } else { 0 })
  bar.press(on_track(bar.thumb().y + 10))
  bar.move(at_speed(first, edge))
  for (maybe_change, pixels, speed) in steps {
    if maybe_change is some(how) { make_change(edit bar, how) }
    before = bar.offset
    bar.move(at_speed(speed, edge + outward * pixels))
    expect (bar.offset - before) * outward >= 0
  }
}

// A wait ends, at the latest once the pointer has passed over the thumb.

test "with no change during it, a wait ends where the drag got to the end, even off the thumb" {
  var bar = bar_of(billion, offset: billion / 2)
  bar.press(on_track(288))
  bar.set_content(2 * billion, 50)
  for (y, thumb) in [(800, 576), (720, 576), (719, 575)] {
    bar.move(on_track(y))
    expect bar.thumb().y == thumb
  }
}

test "once the thumb has the pointer again, growth takes it away as in any drag" {
  var bar = bar_of(100)
  bar.press(on_track(10))
  bar.move(on_track(320))
  bar.set_content(200, 50)  // A position is 3 pixels, and a thumb that lags takes one at each move.

  // Either the pointer comes back to the thumb, or the thumb catches up with it.
  way = each(-1, 1)
  end = if way > 0 { 421 } else { 100 }
  for pixels in 1..=(end - 320).abs() { bar.move(on_track(320 + way * pixels)) }
  bar.set_content(2000, 50)
  y = bar.thumb().y
  bar.move(on_track(end - 5))
  expect bar.thumb().y == y - 5
}

test "a pointer that's just at the start carries on from the wheel, as a new grab there does" {
  var bar = bar_of(billion, offset: billion / 2)
  bar.press(on_track(bar.thumb().y + 7))
  bar.move(on_track(7))
  bar.set_content(billion + 1, 50)
  bar.scroll_by(1)
  bar.move(on_track(8))
  expect bar.thumb().y == 2
}

test "after history loads in a short chat, the thumb goes with the pointer to the end" {
  var bar = bar_of(100, offset: 50)
  bar.press(on_track(590))
  bar.move(on_track(280))
  bar.apply_edits([change(0, 0, 1000)])
  bar.move(on_track(180))
  expect bar.offset == 817 and bar.thumb().y == 445 and bar.thumb().height == 28
  for y in each(181, 599)..=599 { bar.move(on_track(y)) }
  expect bar.offset == 1050
}

test "the thumb goes with the pointer if the content changes again on the way back" {
  var bar = bar_of(1000, offset: 100)
  bar.press(on_track(70))
  bar.move(on_track(-20))
  bar.apply_edits([change(0, 0, 5000)])
  bar.move(on_track(20))
  bar.set_content(30_000, 50)
  expect bar.offset == 5000 and bar.thumb().y == 96 and bar.thumb().height == 24
  for y in 21..=400 { bar.move(on_track(y)) }
  expect bar.thumb().y >= 377
}

test "the thumb goes with the pointer if the wheel turns again on the way back" {
  var bar = bar_of(1000)
  bar.press(on_track(10))
  bar.move(on_track(9))
  bar.scroll_by(500)
  bar.move(on_track(11))
  bar.scroll_by(-500)
  for y in 12..=300 { bar.move(on_track(y)) }
  expect bar.thumb().y >= 271
}

test "the thumb goes with the pointer if the bar moves toward it during a wait" {
  var bar = Scrollbar(Rect { ..bounds, y: 100, height: each(500, 600) }, billion, 50)
  bar.press(on_track(110))
  bar.move(on_track(-50))
  bar.set_bounds(bounds)
  for y in -49..=100 { bar.move(on_track(y)) }
  expect bar.thumb().y >= 77
}

test "the thumb goes with the pointer if growth parted them before they got to the start" {
  var bar = bar_of(billion, offset: billion / 2)
  bar.press(on_track(300))
  bar.set_content(2 * billion, 50)
  for y in -50..=100 { bar.move(on_track(y)) }
  expect bar.thumb().y >= 77
}

test "whatever came before, the thumb goes once an ordinary drag has passed over it" (
  grabbed: u16,
  steps: List<DragStep>,
) {
  var bar = bar_of(each(53, 100, 1000, billion), offset: 20)
  var y = bar.thumb().y + Int(grabbed) % bar.thumb().height
  bar.press(on_track(y))
  for step in steps.first_items(20) {
    play(edit bar, edit y, step)
    if bar.offset > 0 { expect_to_go_when_passed(bar, y, way: -1) }
    if bar.offset < bar.max_offset() { expect_to_go_when_passed(bar, y, way: 1) }
  }
}

test "after a small move and any new length, the thumb goes once a drag has passed over it" {
  (pixels, speed) = (each(-8..=8), each(Speed.ordinary, :precise))
  var start = bar_of(100, offset: 20)
  y = start.thumb().y + pixels
  start.press(on_track(y - pixels))
  start.move(at_speed(speed, y))
  for length in 80..=700 {
    var bar = copy start
    bar.set_content(length, 50)
    expect_to_go_when_passed(bar, y, way: -1)
    expect_to_go_when_passed(bar, y, way: 1)
  }
}
