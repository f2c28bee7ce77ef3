// Rules that take more than one call to state. This file is only here for its proofs.

import ./scrollbar { Pointer, Scrollbar }

// Grabbing the thumb without moving changes nothing, however long it's held.
pub fn grab_and_let_go(edit bar: Scrollbar, pointer: Pointer, later: Duration) -> Bool {
  claim result

  if bar.hit(pointer.x, pointer.y) is not :thumb { return true }
  before = (bar.offset, bar.thumb())
  bar.press(pointer)
  bar.move(Pointer { ..pointer, time: later })
  bar.release(Pointer { ..pointer, time: later })
  (bar.offset, bar.thumb()) == before
}
