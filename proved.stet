// Rules that take more than one call to state. This file is only here for its proofs.

import ./scrollbar { Edit, Pointer, Scrollbar }

// Grabbing the thumb without moving changes nothing, however long it's held.
pub fn grab_and_let_go(edit bar: Scrollbar, pointer: Pointer, later: Duration) -> Bool {
  claim result

  if bar.hit(pointer.x, pointer.y) is not :thumb { return true }
  before = (bar.offset, bar.thumb())
  bar.press(pointer)
  bar.move(Pointer { ..pointer, time: later })
  bar.release(Pointer { ..pointer, time: later })
  (bar.offset, bar.thumb()) == before
}

// Whatever a drag has done so far, letting go where it is leaves the view where an edit put it.
pub fn edit_under_still_pointer(edit bar: Scrollbar, pointer: Pointer, changes: [Edit]) -> Bool {
  claim result

  if bar.next_tick() is not none { return true }  // It's paging.
  bar.move(pointer)
  _ = bar.apply_edits(changes) catch _ {}
  edited = bar.offset
  bar.release(pointer)
  bar.offset == edited
}

// An ordinary drag keeps the same spot of the thumb under the pointer, until it gets to an end.
// Content with fewer offsets than the thumb has pixels to travel snaps to those offsets instead.
pub fn drag_from_grab(edit bar: Scrollbar, grab: Pointer, to: Pointer) -> ProofOnly<Bool> {
  claim result

  if bar.hit(grab.x, grab.y) is not :thumb { return proof_only(true) }
  (track, thumb) = (bar.track(), bar.thumb())
  travel = (track.width - thumb.width) + (track.height - thumb.height)
  if bar.max_offset() < travel { return proof_only(true) }

  spec grabbed = bar.pixels_into_thumb(grab)
  bar.press(grab)
  bar.move(Pointer { ..to, is_precise: false })
  spec slip = bar.pixels_into_thumb(to) - grabbed
  proof_only((slip >= 0 or bar.offset == 0) and (slip <= 0 or bar.offset == bar.max_offset()))
}

// Dragging straight out and back, at either speed, restores the exact offset.
pub fn drag_and_return(edit bar: Scrollbar, grab: Pointer, to: Pointer) -> Bool {
  claim result

  if bar.hit(grab.x, grab.y) is not :thumb or (to.x != grab.x and to.y != grab.y) { return true }
  before = bar.offset
  bar.press(grab)
  bar.move(to)
  prove bar.has_only_left(grab, before, to)
  bar.release(Pointer { ..to, x: grab.x, y: grab.y })
  bar.offset == before
}

// Whatever came before it, a precision move ends between the start and where an ordinary one would.
pub fn drag_at_both_speeds(bar: Scrollbar, to: Pointer) -> Bool {
  claim result

  var fast = copy bar, slow = copy bar
  fast.move(Pointer { ..to, is_precise: false })
  slow.move(Pointer { ..to, is_precise: true })
  min(bar.offset, fast.offset) <= slow.offset <= max(bar.offset, fast.offset)
}

// A press that's held on the track always brings the thumb to the pointer.
pub fn hold_on_track(edit bar: Scrollbar, pointer: Pointer) -> Bool {
  claim terminates
  claim result

  (x, y) = (pointer.x, pointer.y)
  if bar.hit(x, y) is not :before_thumb | :after_thumb { return true }
  spec is_forward = bar.hit(x, y) is :after_thumb
  bar.press(pointer)
  while bar.hit(x, y) is not :thumb {
    invariant bar.track().contains(x, y) and bar.is_paging_toward(x, y, is_forward)
    decreases if is_forward { bar.max_offset() - bar.offset } else { bar.offset }

    bar.tick(bar.next_tick() else return false)
  }

  true
}
