// Where every pin is, for one angle of the swing arm.
import ./design { Bar, Design, Pin }
import ./geometry {
  Point, are_apart_by, bars_meet_at_an_angle, distance, extend, fuse, is_bent_by, meet, sidedness,
}

pub const tank_width = 1200.0
pub const tank_height = 720.0
const glass = 15.0

// The swing arm turns in quarter degrees, from its back stop at notch 0 to its front stop.
pub const front_stop = 440
pub type Notch = Int where 0 <= it <= front_stop
const back_stop_heading = 142.0

// `stretched` and `cramped` are about two bars that share a joint, whose other ends are too far
// apart or too close together.
pub type Fault = stretched | cramped | hits_glass | crosses_jaws | folds_back

// Why a design can't be assembled, and at which notch it first goes wrong.
pub data Misfit { bar: Bar, fault: Fault, notch: Notch }

// Only `solve` can make one of these. The pins are in the order of their tables.
pub type Pose { pivots: [Point; 5], joints: [Point; 5] }

pub type Fit = fits(Pose) | jams(Misfit)

pub fn Pose.at(self, pin: Pin) -> Point {
  match pin {
    :pivot(pivot) => @pivots[Int(pivot)]
    :joint(joint) => @joints[Int(joint)]
  }
}

pub fn Pose.pivot(self, pivot: design.Pivot) -> Point { @at(:pivot(pivot)) }
pub fn Pose.joint(self, joint: design.Joint) -> Point { @at(:joint(joint)) }

// The angle between the jaws in degrees, which is negative if they have crossed.
pub fn Pose.gape(self) -> F64 {
  upper = (@joint(:upper_tip) - @joint(:hinge)).heading()
  lower = (@joint(:lower_tip) - @joint(:hinge)).heading()
  geometry.turn(upper, lower)
}

// Every pivot is where the design puts it, and every bar is as long as the design says.
pub spec fn is_true_to(pose: Pose, plan: Design) -> Bool {
  (every pivot: design.Pivot { identical(pose.pivot(pivot), plan.place(pivot)) })
    and (every bar: Bar {
      are_apart_by(pose.at(bar.from), pose.at(bar.to), plan.length(bar))
    })
}

// The upper jaw is at the design's bend to the cheek bar, and the lower jaw to the lever.
pub spec fn keeps_bends(pose: Pose, plan: Design) -> Bool {
  (hinge, knuckle, heel) = (pose.joint(:hinge), pose.joint(:knuckle), pose.joint(:heel))
  (upper_tip, lower_tip) = (pose.joint(:upper_tip), pose.joint(:lower_tip))
  is_bent_by(hinge, knuckle, upper_tip, F64(plan.upper_bend), plan.length(:upper_jaw))
    and is_bent_by(heel, hinge, lower_tip, F64(plan.lower_bend), plan.length(:lower_jaw))
}

// The knuckle and the heel are the two joints that have a mirror position. Each is on its own side
// of the line from the hinge to its pivot.
pub spec fn is_unmirrored(pose: Pose) -> Bool {
  sidedness(pose.joint(:hinge), pose.pivot(:snout), pose.joint(:knuckle)) > 0.0
    and sidedness(pose.joint(:hinge), pose.pivot(:throat), pose.joint(:heel)) > 0.0
}

// Both ends of every bar, and so all of it, are at least 15 mm from the glass. So are the pegs.
pub spec fn stays_in_tank(pose: Pose) -> Bool {
  every pin: Pin { is_clear(pose.at(pin)) }
}

spec fn is_clear(point: Point) -> Bool { 15.0 <= point.x <= 1185.0 and 15.0 <= point.y <= 705.0 }

// The bar that's named really can't meet its partner, or really has its end against the glass.
spec fn is_at_fault(plan: Design, misfit: Misfit) -> Bool {
  hinge = hinge_at(plan, misfit.notch)
  if not is_clear(hinge) {
    return misfit.bar == :swing_arm and misfit.fault == :hits_glass
  }

  (cheek, snout, hanger) = (plan.length(:cheek), plan.place(:snout), plan.length(:hanger))
  (lever, throat, strut) = (plan.length(:lever), plan.place(:throat), plan.length(:strut))
  (knuckle, heel) = (meet(hinge, cheek, snout, hanger), meet(hinge, lever, throat, strut))
  match (misfit.bar, misfit.fault) {
    (:hanger, :stretched | :cramped) => not geometry.meet_easily(hinge, cheek, snout, hanger)
    (:strut, :stretched | :cramped) => not geometry.meet_easily(hinge, lever, throat, strut)
    (:cheek, :hits_glass) => knuckle is some(joint) and not is_clear(joint)
    (:lever, :hits_glass) => heel is some(joint) and not is_clear(joint)
    (:upper_jaw, :hits_glass) => knuckle is some(joint)
      and not is_clear(fuse(hinge, joint, F64(plan.upper_bend), plan.length(:upper_jaw)))
    (:lower_jaw, :hits_glass) => heel is some(joint)
      and not is_clear(fuse(joint, hinge, F64(plan.lower_bend), plan.length(:lower_jaw)))
    else => false
  }
}

// A pose is worked out afresh from the design, and never from the last pose, so nothing can drift.
pub fn solve(plan: Design, notch: Notch) -> Fit {
  claim if result is :fits(pose) { is_true_to(pose, plan) and is_unmirrored(pose) }
  claim if result is :fits(pose) { keeps_bends(pose, plan) }
  claim if result is :fits(pose) { stays_in_tank(pose) }
  claim if result is :jams(misfit) { misfit.notch == notch and is_at_fault(plan, misfit) }

  hinge = hinge_at(plan, notch)
  if not is_in_tank(hinge) { return hits_glass(:swing_arm, notch) }

  proof bars_meet_at_an_angle(hinge, plan.length(:cheek), plan.place(:snout), plan.length(:hanger))
  knuckle = meet(hinge, plan.length(:cheek), plan.place(:snout), plan.length(:hanger))
    else return cannot_meet(plan, :hanger, :cheek, distance(hinge, plan.place(:snout)), notch)
  if not is_in_tank(knuckle) { return hits_glass(:cheek, notch) }

  proof bars_meet_at_an_angle(hinge, plan.length(:lever), plan.place(:throat), plan.length(:strut))
  heel = meet(hinge, plan.length(:lever), plan.place(:throat), plan.length(:strut))
    else return cannot_meet(plan, :strut, :lever, distance(hinge, plan.place(:throat)), notch)
  if not is_in_tank(heel) { return hits_glass(:lever, notch) }

  upper_tip = fuse(hinge, knuckle, F64(plan.upper_bend), plan.length(:upper_jaw))
  if not is_in_tank(upper_tip) { return hits_glass(:upper_jaw, notch) }

  lower_tip = fuse(heel, hinge, F64(plan.lower_bend), plan.length(:lower_jaw))
  if not is_in_tank(lower_tip) { return hits_glass(:lower_jaw, notch) }

  :fits(Pose { pivots: places(plan), joints: [hinge, knuckle, upper_tip, heel, lower_tip] })
}

// The bands decide only when the jaws get to a notch, and not where any pin is then.
pub proof fn bands_leave_the_pose(plan: Design, bands: design.Tuning, notch: Notch) {
  claim identical(solve(Design { ..plan, bands }, notch), solve(plan, notch))
}

fn hinge_at(plan: Design, notch: Notch) -> Point {
  extend(plan.place(:ear), back_stop_heading - F64(notch) / 4.0, plan.length(:swing_arm))
}

fn places(plan: Design) -> [Point; 5] {
  [
    plan.place(:ear), plan.place(:snout), plan.place(:throat), plan.place(:sling_peg),
    plan.place(:return_peg),
  ]
}

fn is_in_tank(point: Point) -> Bool {
  glass <= point.x <= tank_width - glass and glass <= point.y <= tank_height - glass
}

fn hits_glass(bar: Bar, notch: Notch) -> Fit { :jams(Misfit { bar, fault: :hits_glass, notch }) }

fn cannot_meet(plan: Design, bar: Bar, partner: Bar, gap: F64, notch: Notch) -> Fit {
  is_stretched = gap > max(plan.length(bar), plan.length(partner))
  :jams(Misfit { bar, fault: if is_stretched { :stretched } else { :cramped }, notch })
}
