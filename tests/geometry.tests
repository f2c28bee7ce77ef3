import scrollbar { BadBounds, Options, Position, Rect, Scrollbar }
import ./helpers { bar_of, billion, bounds, short_bar }
import ./steps { Step, play }

test "rectangles are in the caller's coordinates" {
  var bar = Scrollbar(Rect { x: 784, y: 20, width: 16, height: 600 }, length: 200, visible: 50)
  bar.scroll_to(75)
  expect bar.track() == Rect { x: 784, y: 20, width: 10, height: 600 }
  expect bar.thumb() == Rect { x: 784, y: 245, width: 10, height: 150 }
}

test "a horizontal bar runs from left to right" {
  wide = Rect { x: -20, y: 300, width: 600, height: 16 }
  var bar = Scrollbar(wide, 200, 50, Options { axis: :horizontal })
  bar.scroll_to(75)
  expect bar.thumb() == Rect { x: 205, y: 300, width: 150, height: 10 }
}

test "scrolling stops at the ends" {
  var bar = bar_of(each(billion, Int.max_value()), offset: 7)
  bar.scroll_by(3)
  expect bar.offset == 10
  bar.scroll_by(Int.max_value())
  expect bar.offset == bar.max_offset()
  bar.scroll_by(Int.min_value())
  expect bar.offset == 0
}

test "one more line keeps the offset, and takes the thumb off the end" {
  var bar = bar_of(billion, offset: billion)
  expect bar.thumb().y == 576
  bar.set_content(billion + 1, 50)
  expect bar.offset == billion - 50 and bar.thumb().y == 575
}

test "content that shrinks pulls the view back to its end" {
  var bar = bar_of(billion, offset: 5000)
  bar.set_content(1000, 50)
  expect bar.offset == 950
  bar.set_content(0, 50)
  expect bar.offset == 0 and bar.thumb() == bar.track()
}

test "a view with no room counts as showing one position" {
  expect Scrollbar(bounds, length: 10, visible: 0).max_offset() == 9
}

test "resizing keeps the offset" {
  var bar = bar_of(200, offset: 75)
  bar.set_bounds(Rect { ..bounds, height: 200 })
  expect bar.offset == 75 and bar.thumb() == Rect { x: 0, y: 75, width: 10, height: 50 }
}

test "bounds that can't hold a scrollbar are refused" {
  var bar = bar_of(billion)
  expect bar.set_bounds(Rect { ..bounds, height: each(3, 0, -1) }) fails :too_short
  expect bar.set_bounds(Rect { ..bounds, width: 6 }) fails :too_thin
  expect bar.set_bounds(Rect { ..bounds, y: 1 << 31 }) fails :out_of_range
  expect bar.track() == Rect { ..bounds, width: 10 }
}

test "every size and every pixel of the bounds has to fit in 32 bits" {
  options = Options { axis: each(:vertical, :horizontal) }
  (first, last) = (-(1 << 31), (1 << 31) - 1)
  too_large = each(
    Rect { ..bounds, width: 2_147_483_650 },
    Rect { ..bounds, x: first, width: last + 1 },
    Rect { ..bounds, y: first, height: last + 1 },
    Rect { ..bounds, x: first - 1 },
    Rect { ..bounds, y: first - 1 },
    Rect { ..bounds, x: last - 14 },
    Rect { ..bounds, y: last - 598 },
    Rect { ..bounds, x: Int.max_value(), width: Int.max_value() },
  )

  expect Scrollbar(too_large, billion, 50, options) fails :out_of_range
  expect Scrollbar(Rect { x: first, y: 1, width: last, height: last }, 9, 1, options) succeeds
  expect Scrollbar(Rect { ..bounds, x: last - 15, y: last - 599 }, 9, 1, options) succeeds
}

test "a refusal says what's wrong with the bounds" {
  expect "{BadBounds.too_short}" == "a scrollbar has to be at least 4 pixels long"
  expect "{BadBounds.too_thin}" == "a scrollbar has to be thicker than its marker_lane"
  expect "{BadBounds.out_of_range}" == "a scrollbar's bounds have to fit in 32 bits"
}

test "the thumb tells the truth after any events, at any size" (
  length: Position,
  steps: List<Step>,
) {
  var bar = short_bar(40, length, 3, min_thumb: 12), y = 0
  for step in steps {
    play(edit bar, edit y, step)
    (thumb, track) = (bar.thumb(), bar.track())
    expect bar.offset <= bar.max_offset()
    expect (thumb.y == track.y) == (bar.offset == 0)
    expect (thumb.y + thumb.height == track.y + track.height) == (bar.offset == bar.max_offset())
  }
}
