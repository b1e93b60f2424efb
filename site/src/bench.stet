// The state of the design: what's built, what was built before, and what has just been refused.
import ./design { Design }
import ./edits { Edit }
import ./pose { Refusal }
import ./snap
import ./species { Species }
import ./workshop { Workshop }

pub const goblin_shark = Species.goblin.jaws()

pub var shop = Workshop(goblin_shark)
pub var refusal: Refusal? = none

pub live jaws = @shop.shown
pub live full_snap = snap.release(@jaws, @jaws.back)

pub fn attempt(change: Edit) {
  @refusal = none
  @shop.attempt(change) catch problem { @refusal = problem }
}

pub fn start_from(plan: Design) {
  attempt(:load(plan))
  @shop = Workshop(@shop.shown)
}

pub fn keep() { @shop.keep() }

pub fn forget_refusal() { @refusal = none }

pub fn abandon() {
  @refusal = none
  @shop.abandon()
}

pub fn undo() {
  @refusal = none
  @shop.undo()
}

pub fn redo() {
  @refusal = none
  @shop.redo()
}
