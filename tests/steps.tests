// The steps that generated tests are made of, and the code that plays them. A test that only holds
// for some kinds of step picks those with a `where`.

import scrollbar { Coordinate, Edit, Pointer, Position, Rect, Scrollbar }
import ./helpers { Content, Small, bounds, change, on_track, precisely }

pub type Step =
  | change(Change)
  | move(Stride)
  // The number is the pointer's x.
  | move_precisely(Stride, u8)
  // The rest may end a drag, or take the bar or the pointer anywhere.
  | press(Small)
  | move_to(Small, Bool)
  | fling(Pointer)
  | release
  | tick(Duration)
  | scroll_by(Int)
  | set_content(Position, Position)
  | apply_edits(List<Edit>)
  | set_bounds(Coordinate, Small)

pub type DragStep = Step where it is :change(_) | :move(_) | :move_precisely(_, _)

// Something that happens to the view, and not by the pointer. It suits a bar from `bar_of`.
pub type Change =
  | grow(Lines)
  | load_history(u16)
  // The Bool is whether it goes forward.
  | scroll(Bool, Lines)
  | set_length(u16)
  | resize(Content)
  // The bar's y, and how much shorter than `bounds` it is.
  | move_bar(i8, u8)

// Each size has a case, so that large numbers don't crowd out those that matter in short content.
pub type Lines = one | few(u8) | many(u16) | vast(u32)

// An overshoot is longer than the bar. A Bool is whether it goes forward.
pub type Stride = inch(Bool) | short(i8) | long(LongStride) | overshoot(Bool)
pub type LongStride = Int where -768 <= it <= 768

fn Lines.count(self) -> Int {
  match self {
    :one => 1
    :few(count) => count
    :many(count) => count
    :vast(count) => count
  }
}

pub fn Stride.pixels(self) -> Int {
  match self {
    :inch(is_forward) => way(is_forward)
    :short(pixels) => pixels
    :long(pixels) => pixels
    :overshoot(is_forward) => 650 * way(is_forward)
  }
}

fn way(is_forward: Bool) -> Int {
  if is_forward { 1 } else { -1 }
}

// Plays a step. `y` is where the pointer was last seen.
pub fn play(edit bar: Scrollbar, edit y: Int, step: Step) {
  match step {
    :change(how) => make_change(edit bar, how)
    :move(stride) => bar.move(seen(edit y, on_track(after_stride(y, stride))))
    :move_precisely(stride, x) => bar.move(seen(edit y, precisely(after_stride(y, stride), x)))
    :press(to) => bar.press(seen(edit y, on_track(to)))
    :move_to(to, is_precise) => bar.move(seen(edit y, Pointer { ..on_track(to), is_precise }))
    :fling(pointer) => bar.move(seen(edit y, pointer))
    :release => bar.release(seen(edit y, on_track(20)))
    :tick(now) => bar.tick(now)
    :scroll_by(distance) => bar.scroll_by(distance)
    :set_content(length, visible) => bar.set_content(length, visible)
    :apply_edits(changes) => try_edits(edit bar, changes)
    :set_bounds(top, extra) => try_bounds(edit bar, Rect { ..bounds, y: top, height: 4 + extra })
  }
}

pub fn make_change(edit bar: Scrollbar, how: Change) {
  match how {
    :grow(lines) => bar.set_content(bar.max_offset().saturating_add(50 + lines.count()), 50)
    :load_history(lines) => try_edits(edit bar, [change(0, 0, lines)])
    :scroll(is_forward, lines) => bar.scroll_by(way(is_forward) * lines.count())
    :set_length(length) => bar.set_content(length, 50)
    :resize(content) => bar.set_content(content.length, 50)
    :move_bar(y, less) => bar.set_bounds(Rect { ..bounds, y, height: 600 - Int(less) })
  }
}

// A fling may have left the pointer at the edge of the coordinates.
fn after_stride(y: Int, stride: Stride) -> Coordinate {
  (y + stride.pixels()).clamp(-(1 << 31), (1 << 31) - 1)
}

fn seen(edit y: Int, pointer: Pointer) -> Pointer {
  y = pointer.y
  pointer
}

fn try_edits(edit bar: Scrollbar, changes: [Edit]) {
  before = (bar.offset, bar.max_offset())
  _ = bar.apply_edits(changes) catch _ { expect (bar.offset, bar.max_offset()) == before }
}

fn try_bounds(edit bar: Scrollbar, moved: Rect) {
  if moved.y + moved.height <= 1 << 31 {
    bar.set_bounds(moved)
  } else {
    expect bar.set_bounds(moved) fails :out_of_range
  }
}
