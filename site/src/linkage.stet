// A design that has been swung through its whole stroke, and found to fit.
import ./design { Design }
import ./pose { Notch, Pose, Refusal, last_notch, solve }

// The mouth has to be open here, and the stroke runs both ways from it.
pub const middle_notch = 240

// The stroke runs from `back` to `front`. Each end is a stop, or else where the teeth meet.
pub type Linkage {
  pub readonly design: Design,
  pub readonly back: Notch,
  pub readonly front: Notch,
}
  claim @back <= middle_notch <= @front
  claim every notch in @back..=@front { opens(@design, notch) }

spec fn opens(plan: Design, notch: Notch) -> Bool {
  opaque
  solve(plan, notch) is :fits(found) and found.gape() >= 0.0
}

pub fn assemble(plan: Design) -> Linkage fails Refusal {
  claim if succeeds { identical(result.design, plan) }

  if not is_open(plan, middle_notch) {
    fail Refusal { bar: :lower_jaw, fault: :crosses_jaws, notch: middle_notch }
  }

  var back: Notch = middle_notch, front: Notch = middle_notch
  while back > 0 and is_open(plan, back - 1) { back -= 1 }
  while front < last_notch and is_open(plan, front + 1) { front += 1 }

  Linkage { design: plan, back, front }
}

fn is_open(plan: Design, notch: Notch) -> Bool fails Refusal {
  claim if succeeds { result == opens(plan, notch) }

  gape = match solve(plan, notch) {
    :fits(found) => found.gape()
    :jams(refusal) => fail refusal
  }

  // A gape that grows past 180° comes round to -180°.
  if gape < -90.0 { fail Refusal { bar: :lower_jaw, fault: :folds_back, notch } }
  gape >= 0.0
}

// Everything that the page draws comes from here. A notch beyond the stroke counts as its end.
pub fn Linkage.pose(self, notch: Int) -> Pose {
  claim pose.is_true_to(result, @design)
  claim pose.is_unmirrored(result)
  claim result.gape() >= 0.0

  within = notch.clamp(@back, @front)
  prove opens(@design, within)
  :fits(found) = solve(@design, within) else panic("an assembled linkage jammed")
  found
}

// Whether the teeth meet before the swing arm reaches its front stop.
pub fn Linkage.shuts(self) -> Bool { @front < last_notch }
