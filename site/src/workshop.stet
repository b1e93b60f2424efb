// The linkage on the bench, and its history. A drag tries many edits, and is one step to undo.
import extra/undo
import ./edits { Edit }
import ./linkage { Linkage }
import ./pose { Refusal }

const steps_remembered = 1000

// `kept` is the linkage as it was when the last gesture ended. During one, `shown` runs ahead.
pub type Workshop {
  pub readonly shown: Linkage,
  pub readonly kept: Linkage,
  history: undo.History<Linkage>,
}
  claim @history.max_steps == steps_remembered

pub fn Workshop.new(first: Linkage) -> Workshop {
  Workshop { shown: first, kept: first, history: undo.History.new(max_steps: steps_remembered) }
}

pub fn Workshop.is_trying(self) -> Bool { @shown != @kept }
pub fn Workshop.can_undo(self) -> Bool { @is_trying() or @history.can_undo() }
pub fn Workshop.can_redo(self) -> Bool { not @is_trying() and @history.can_redo() }

// Each attempt starts again from the kept linkage, so rounding can't build up along a drag.
pub fn Workshop.attempt(edit self, change: Edit) fails Refusal {
  claim if fails { identical(self, old self) }
  claim identical(@kept, old @kept) and identical(@history, old @history)

  @shown = edits.apply(@kept, change)
}

// Ends a gesture. One that changed nothing leaves no step, and doesn't lose what can be redone.
pub fn Workshop.keep(edit self) {
  claim identical(@shown, old @shown) and not @is_trying()
  claim if not old @is_trying() { identical(self, old self) }

  if not @is_trying() { return }
  @history.record(@kept)
  @kept = @shown
}

pub fn Workshop.abandon(edit self) {
  claim identical(@shown, old @kept) and identical(@history, old @history)

  @shown = @kept
}

pub fn Workshop.undo(edit self) {
  @keep()
  @history.undo(edit @kept)
  @shown = @kept
}

pub fn Workshop.redo(edit self) {
  @keep()
  @history.redo(edit @kept)
  @shown = @kept
}

// Whatever went before, Undo brings back exactly the bars and pivots from before the last gesture,
// and Redo those from after it.
pub proof fn undo_is_exact(before: Workshop) {
  spec restored = undone(finished(before))

  require before.shown != before.kept

  claim identical(restored.shown.design, before.kept.design)
  claim identical(redone(restored).shown.design, before.shown.design)
}

spec fn finished(before: Workshop) -> Workshop {
  var after = before
  after.keep()
  after
}

spec fn undone(before: Workshop) -> Workshop {
  var after = before
  after.undo()
  after
}

spec fn redone(before: Workshop) -> Workshop {
  var after = before
  after.redo()
  after
}
