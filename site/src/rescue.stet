// Why a bite won't shut.
import ./linkage { Linkage }
import ./pose
import ./snap { Snap }

pub table Reason | words: Str {
  teeth_apart | "The teeth can't meet"
  no_pull | "The sling doesn't pull"
  runs_out | "The sling runs out"
}

// Why the snap from a full pull doesn't shut these jaws. It's none if it does.
pub fn diagnose(jaws: Linkage, full_snap: Snap) -> Reason? {
  spec is_at_stop = jaws.front == pose.last_notch
  spec has_moved = full_snap.end().notch != full_snap.start().notch

  claim (result is none) == full_snap.shuts
  claim if result is some(reason) {
    (reason == :teeth_apart) == is_at_stop and (reason == :no_pull) == (not is_at_stop and not has_moved)
  }

  if full_snap.shuts { return none }
  if not jaws.shuts() { return :teeth_apart }
  if full_snap.end().notch == full_snap.start().notch { :no_pull } else { :runs_out }
}
