// Ordinary drags, in content that stays as it is.

import scrollbar { Options, Pointer, Rect, Scrollbar }
import ./helpers { bar_of, billion, on_track }

test "the thumb is hit just where it's drawn" {
  bar = bar_of(200, offset: 75)
  expect bar.hit(0, 224) is :before_thumb and bar.hit(0, 225) is :thumb
  expect bar.hit(9, 374) is :thumb and bar.hit(9, 375) is :after_thumb
  expect bar.hit(each(-1, 10, 16), 300) is :nothing
  expect bar.hit(5, each(-1, 600)) is :nothing
}

test "the thumb follows the pointer pixel for pixel" {
  var bar = bar_of(each(1000, billion, Int.max_value()))
  bar.press(on_track(7))
  for y in 0..=600 - bar.thumb().height {
    bar.move(on_track(7 + y))
    expect bar.thumb().y == y
  }

  expect bar.offset == bar.max_offset()
}

test "short content snaps to the nearest whole position" {
  var bar = bar_of(60)  // A position is 10 pixels.
  bar.press(on_track(0))
  bar.move(on_track(14))
  expect bar.offset == 1
  bar.move(on_track(16))
  expect bar.offset == 2
}

test "a horizontal drag ignores y" {
  wide = Rect { x: 100, y: 300, width: 600, height: 16 }
  var bar = Scrollbar(wide, 200, 50, Options { axis: :horizontal })
  bar.press(Pointer { x: 110, y: 305, time: 0s })
  bar.move(Pointer { x: 335, y: 0, time: 1s })
  expect bar.offset == 75
}

test "a release, a cancel or a press elsewhere ends the drag" {
  var bar = bar_of(billion)
  bar.press(on_track(5))
  expect bar.is_held()
  match each(0..3) {
    0 => bar.release(on_track(5))
    1 => bar.cancel()
    else => bar.press(Pointer { x: 99, y: 5, time: 0s })
  }

  bar.move(on_track(300))
  expect bar.offset == 0 and not bar.is_held()
}
