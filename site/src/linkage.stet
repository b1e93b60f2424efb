// A design that has been swung through its whole stroke, and found to fit.
import ./design { Design }
import ./pose { Misfit, Notch, Pose, front_stop, solve }

// The mouth has to be open here, and the stroke runs both ways from it.
pub const middle_notch = 240

// The stroke runs from `back` to `front`.
pub type Linkage {
  pub readonly design: Design,
  pub readonly back: Notch,
  pub readonly front: Notch,
}
  claim @back <= middle_notch <= @front
  claim every notch in @back..=@front { opens(@design, notch) }
  // It's never cut short: each end is a stop, or else where the teeth meet.
  claim @back == 0 or teeth_cross(@design, @back - 1)
  claim @front == front_stop or teeth_cross(@design, @front + 1)

spec fn opens(plan: Design, notch: Notch) -> Bool {
  opaque
  solve(plan, notch) is :fits(found) and found.gape() >= 0.0
}

// The bars would fit, but the teeth would have passed each other.
pub spec fn teeth_cross(plan: Design, notch: Notch) -> Bool {
  opaque

  claim if result { not opens(plan, notch) }

  solve(plan, notch) is :fits(found) and -90.0 <= found.gape() < 0.0
}

// The swing arm can get here from mid-stroke, without a jam or the teeth meeting on the way.
spec fn is_reached(plan: Design, notch: Notch) -> Bool {
  (every earlier in notch + 1..=middle_notch { opens(plan, earlier) })
    and (every earlier in middle_notch..notch { opens(plan, earlier) })
}

// What a misfit says is what happens at its notch.
spec fn is_deserved(plan: Design, misfit: Misfit) -> Bool {
  opaque

  claim if result {
    not opens(plan, misfit.notch)
      and (misfit.notch == middle_notch or not teeth_cross(plan, misfit.notch))
  }

  match solve(plan, misfit.notch) {
    :jams(jam) => misfit == jam
    :fits(found) => misfit.bar == :lower_jaw and match misfit.fault {
      :crosses_jaws => misfit.notch == middle_notch and found.gape() < 0.0
      :folds_back => not (found.gape() >= -90.0)
      else => false
    }
  }
}

pub fn assemble(plan: Design) -> Linkage fails Misfit {
  claim if succeeds { identical(result.design, plan) }
  claim if fails misfit { is_reached(plan, misfit.notch) and is_deserved(plan, misfit) }

  if not is_open(plan, middle_notch) {
    fail Misfit { bar: :lower_jaw, fault: :crosses_jaws, notch: middle_notch }
  }

  var back: Notch = middle_notch, front: Notch = middle_notch
  while back > 0 and is_open(plan, back - 1) { back -= 1 }
  while front < front_stop and is_open(plan, front + 1) { front += 1 }

  Linkage { design: plan, back, front }
}

// No design that has a stroke is refused. `fitting` is any design and stroke that meet the claims
// on Linkage, whether or not `assemble` made it.
pub proof fn whatever_fits_is_accepted(fitting: Linkage) {
  claim assemble(fitting.design) never fails
  claim if assemble(fitting.design) returns found { identical(found, fitting) }
}

// However its bands are tuned, a linkage fits, and has the same stroke.
pub proof fn bands_leave_the_stroke(jaws: Linkage, tuned: Design) {
  require identical(tuned, Design { ..jaws.design, bands: tuned.bands })

  claim assemble(tuned) never fails
  claim if assemble(tuned) returns found { found.back == jaws.back and found.front == jaws.front }

  whatever_fits_is_accepted(Linkage { design: tuned, back: jaws.back, front: jaws.front })
}

fn is_open(plan: Design, notch: Notch) -> Bool fails Misfit {
  claim if succeeds {
    result == opens(plan, notch) and result != teeth_cross(plan, notch)
  }

  claim if fails misfit { misfit.notch == notch and is_deserved(plan, misfit) }

  gape = match solve(plan, notch) {
    :fits(found) => found.gape()
    :jams(misfit) => fail misfit
  }

  // A gape that grows past 180° comes round to -180°.
  if not (gape >= -90.0) { fail Misfit { bar: :lower_jaw, fault: :folds_back, notch } }
  gape >= 0.0
}

// Everything that the page draws comes from here. A notch beyond the stroke counts as its end.
pub fn Linkage.pose(self, notch: Int) -> Pose {
  claim solve(@design, notch.clamp(@back, @front)) is :fits(solved) and identical(result, solved)
  claim pose.is_true_to(result, @design)
  claim pose.keeps_bends(result, @design)
  claim pose.is_unmirrored(result)
  claim pose.stays_in_tank(result)
  claim result.gape() >= 0.0

  within = notch.clamp(@back, @front)
  prove opens(@design, within)
  :fits(found) = solve(@design, within) else panic("an assembled linkage jammed")
  found
}

// Whether the teeth meet before the swing arm reaches its front stop.
pub fn Linkage.shuts(self) -> Bool {
  claim result == any notch in middle_notch..=front_stop {
    is_reached(@design, notch) and teeth_cross(@design, notch)
  }

  @front < front_stop
}
