// The state of the design: what's built, what was built before, and what has just been refused or
// cured.
import ./edits { Edit }
import ./linkage { Linkage }
import ./refusals { Refusal }
import ./rescue { Cure }
import ./snap
import ./species { Species }
import ./workshop { Workshop }

pub const goblin_shark = Species.goblin.jaws()

pub var shop = Workshop(goblin_shark)
pub var refusal: Refusal? = none

// What came of Make it shut. actions.stet says which actions clear this, and which a refusal too.
pub type Rescue = untried | cured(Cure) | incurable
pub var last_rescue = Rescue.untried

// The jaws that edits, bites, figures and links go by, and what a full pull does with them. To draw
// them, use `exhibit.pictured_jaws`, which take half a second to follow a chosen species.
pub live built_jaws = @shop.shown
pub live full_snap = snap.release(@built_jaws, @built_jaws.back)

pub fn attempt(change: Edit) {
  @refusal = none
  @shop.attempt(change) catch problem { @refusal = problem }
}

pub fn start_from(first: Linkage) { @shop = Workshop(first) }

pub fn keep() { @shop.keep() }

pub fn make_it_shut() {
  cure = rescue.find_cure(@shop.shown.design) else {
    @last_rescue = :incurable
    return
  }

  @shop.attempt(:load(cure.design)) catch _ { panic("a cure doesn't fit") }
  keep()
  @last_rescue = :cured(cure)
}

pub fn forget_rescue() { @last_rescue = :untried }

pub fn forget_notices() {
  @refusal = none
  forget_rescue()
}

pub fn abandon() {
  @refusal = none
  @shop.abandon()
}

pub fn undo() { @shop.undo() }

pub fn redo() { @shop.redo() }
