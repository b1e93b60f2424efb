// The linkage on the bench, and its history. A drag tries many edits, and is one step to undo.
import extra/undo
import ./edits { Edit }
import ./linkage { Linkage }
import ./refusals { Refusal }

const steps_remembered = 1000

// `kept` is the linkage as it was when the last gesture ended. During one, `shown` runs ahead.
pub type Workshop {
  pub readonly shown: Linkage,
  pub readonly kept: Linkage,
  history: undo.History<Linkage>,
}
  claim @history.max_steps == steps_remembered

pub fn Workshop.new(first: Linkage) -> Workshop {
  claim identical(result.shown, first) and not result.can_undo() and not result.can_redo()

  Workshop { shown: first, kept: first, history: undo.History.new(max_steps: steps_remembered) }
}

pub fn Workshop.is_trying(self) -> Bool { @shown != @kept }
pub fn Workshop.can_undo(self) -> Bool { @is_trying() or @history.can_undo() }
pub fn Workshop.can_redo(self) -> Bool { not @is_trying() and @history.can_redo() }

// Each attempt starts again from the kept linkage, so rounding can't build up along a drag.
pub fn Workshop.attempt(edit self, change: Edit) fails Refusal {
  claim if edits.apply(old @kept, change) returns edited { succeeds and identical(@shown, edited) }
  claim if edits.apply(old @kept, change) fails reason { fails refusal and refusal == reason }
  claim if fails { identical(self, old self) }
  claim identical(@kept, old @kept) and identical(@history, old @history)

  @shown = edits.apply(@kept, change)
}

// Ends a gesture. One that changed nothing leaves no step, and doesn't lose what can be redone.
pub fn Workshop.keep(edit self) {
  claim identical(@shown, old @shown) and not @is_trying()
  claim if not old @is_trying() { identical(self, old self) }

  if not @is_trying() { return }
  @history.record(@kept)
  @kept = @shown
}

pub fn Workshop.abandon(edit self) {
  claim identical(@shown, old @kept) and identical(@history, old @history)
  claim not @is_trying()

  @shown = @kept
}

pub fn Workshop.undo(edit self) {
  claim if old @can_undo() { @can_redo() } else { identical(self, old self) }

  @keep()
  @history.undo(edit @kept)
  @shown = @kept
}

pub fn Workshop.redo(edit self) {
  claim if old @can_redo() { @can_undo() } else { identical(@shown, old @shown) }
  claim not @is_trying()

  @keep()
  @history.redo(edit @kept)
  @shown = @kept
}

// Whatever went before, Undo brings back exactly the bars, pivots and bands from before the last
// gesture, and Redo those from after it.
pub proof fn undo_is_exact(before: Workshop) {
  spec restored = undone(finished(before))

  require before.shown != before.kept

  claim identical(restored.shown.design, before.kept.design)
  claim identical(redone(restored).shown.design, before.shown.design)
}

// Whatever is on the bench, loading jaws that fit, as a species' do, is never refused and gives
// exactly those. It's one step to undo, or none if they were there already.
pub proof fn loading_is_one_step(before: Workshop, chosen: Linkage) {
  require not before.is_trying()

  claim loaded(before, chosen) never fails
  claim if loaded(before, chosen) returns after {
    identical(after.shown, chosen)
      and if chosen == before.shown {
        identical(after, before)
      } else {
        identical(undone(after).shown, before.shown)
          and identical(undone(undone(after)).shown, undone(before).shown)
      }
  }
}

// A second Undo shows what the first would have, if the last gesture had never been made.
pub proof fn gestures_stack_up(before: Workshop) {
  require before.shown != before.kept

  claim identical(undone(undone(finished(before))).shown, undone(abandoned(before)).shown)
}

// After a run of Undos of any length, as many Redos bring back the design and all of its history.
pub proof fn redo_retraces_undo(before: Workshop, steps: Size) {
  require not before.is_trying(), can_undo_times(before, steps)

  claim identical(redone_times(undone_times(before, steps), steps), before)

  if steps > 0 { redo_retraces_undo(undone(before), steps - 1) }
}

pub proof fn undo_takes_back_redo(before: Workshop) {
  require before.can_redo()

  claim identical(undone(redone(before)), before)
}

spec fn can_undo_times(before: Workshop, steps: Size) -> Bool {
  steps == 0 or (before.can_undo() and can_undo_times(undone(before), steps - 1))
}

spec fn undone_times(before: Workshop, steps: Size) -> Workshop {
  if steps == 0 { before } else { undone_times(undone(before), steps - 1) }
}

spec fn redone_times(before: Workshop, steps: Size) -> Workshop {
  if steps == 0 { before } else { redone(redone_times(before, steps - 1)) }
}

spec fn loaded(before: Workshop, chosen: Linkage) -> Workshop fails Refusal {
  var after = before
  after.attempt(:load(chosen.design))
  after.keep()
  after
}

spec fn abandoned(before: Workshop) -> Workshop {
  var after = before
  after.abandon()
  after
}

spec fn finished(before: Workshop) -> Workshop {
  var after = before
  after.keep()
  after
}

spec fn undone(before: Workshop) -> Workshop {
  var after = before
  after.undo()
  after
}

spec fn redone(before: Workshop) -> Workshop {
  var after = before
  after.redo()
  after
}
