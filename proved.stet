// Rules that take more than one call to state. This file is only here for its proofs.

import ./scrollbar { Pointer, Scrollbar }

// Grabbing the thumb without moving changes nothing, however long it's held.
pub fn grab_and_let_go(edit bar: Scrollbar, pointer: Pointer, later: Duration) -> Bool {
  claim result

  if bar.hit(pointer.x, pointer.y) is not :thumb { return true }
  before = (bar.offset, bar.thumb())
  bar.press(pointer)
  bar.move(Pointer { ..pointer, time: later })
  bar.release(Pointer { ..pointer, time: later })
  (bar.offset, bar.thumb()) == before
}

// Whatever came before it, a precision move ends between the start and where an ordinary one would.
pub fn drag_at_both_speeds(bar: Scrollbar, to: Pointer) -> Bool {
  claim result

  var fast = copy bar, slow = copy bar
  fast.move(Pointer { ..to, is_precise: false })
  slow.move(Pointer { ..to, is_precise: true })
  min(bar.offset, fast.offset) <= slow.offset <= max(bar.offset, fast.offset)
}

// A press that's held on the track always brings the thumb to the pointer.
pub fn hold_on_track(edit bar: Scrollbar, pointer: Pointer) -> Bool {
  claim terminates
  claim result

  (x, y) = (pointer.x, pointer.y)
  if bar.hit(x, y) is not :before_thumb | :after_thumb { return true }
  spec is_forward = bar.hit(x, y) is :after_thumb
  bar.press(pointer)
  while bar.hit(x, y) is not :thumb {
    invariant bar.track().contains(x, y) and bar.is_paging_toward(x, y, is_forward)
    decreases if is_forward { bar.max_offset() - bar.offset } else { bar.offset }

    bar.tick(bar.next_tick() else return false)
  }

  true
}
