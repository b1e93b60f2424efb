// How a dragged joint follows the pointer, which is by recutting the bars that hold it.
import ./design { Bar, Bend, Design, Elbow, Joint, Length }
import ./geometry { Point, distance, sidedness }
import ./linkage { Linkage }
import ./pose { Notch, Pose }
import ./refusals { Refusal }

// An elbow that's this many millimeters from the pointer still counts as under it.
const leeway = 2.0

pub fn move(edit plan: Design, held: Pose, joint: Joint, to: Point) fails Refusal {
  hinge = held.joint(:hinge)
  match joint {
    :hinge => recut_along(edit plan, held, :swing_arm, (hinge - held.pivot(:ear)).heading(), to)
    :knuckle => move_elbow(edit plan, held, Elbow.knuckle, to)
    :heel => move_elbow(edit plan, held, Elbow.heel, to)
    :upper_tip => {
      ahead = (held.joint(:knuckle) - hinge).heading()
      plan.upper_bend = nearest_bend(ahead, to - held.joint(:knuckle))
      recut_along(edit plan, held, :upper_jaw, ahead + F64(plan.upper_bend), to)
    }
    :lower_tip => {
      ahead = (hinge - held.joint(:heel)).heading()
      plan.lower_bend = nearest_bend(ahead, to - hinge)
      recut_along(edit plan, held, :lower_jaw, ahead + F64(plan.lower_bend), to)
    }
  }
}

// Past the line between their ends, the same two lengths would put the joint at the mirror image of
// where it was dragged.
fn move_elbow(edit plan: Design, held: Pose, elbow: Elbow, to: Point) fails Refusal {
  (link, arm) = (elbow.link, elbow.arm)
  (hinge, pivot) = (held.at(arm.from), held.at(link.from))
  if sidedness(hinge, pivot, to) <= 0.0 { fail Refusal.snag(link, :mirrored) }
  (plan.bars[Int(arm)], plan.bars[Int(link)]) = lengths_to(to, hinge, pivot)
}

// Between bars that are nearly in line, half a millimeter moves their joint a long way. So the
// lengths are rounded up or down, if that gets it to the pointer and the nearest ones don't.
fn lengths_to(to: Point, hinge: Point, pivot: Point) -> (Length, Length) {
  (arm, link) = (distance(hinge, to), distance(pivot, to))
  for (more_arm, more_link) in [(0.0, 0.0), (0.5, -0.5), (-0.5, 0.5), (0.5, 0.5), (-0.5, -0.5)] {
    lengths = (nearest_length(arm + more_arm), nearest_length(link + more_link))
    joint = geometry.meet(hinge, F64(lengths.0), pivot, F64(lengths.1)) else continue
    if distance(joint, to) <= leeway { return lengths }
  }

  (nearest_length(arm), nearest_length(link))
}

// A bar that can't turn toward a point gets as close to it as its own heading allows.
fn recut_along(edit plan: Design, held: Pose, bar: Bar, heading: F64, to: Point) {
  (way, offset) = (geometry.polar(heading, 1.0), to - held.at(bar.from))
  plan.bars[Int(bar)] = nearest_length(way.x * offset.x + way.y * offset.y)
}

fn nearest_length(millimeters: F64) -> Length {
  millimeters.round().to_int_clamped(design.shortest, design.longest)
}

// It's measured from halfway between the limits, so that a way outside them gets the nearer one.
fn nearest_bend(ahead: F64, way: Point) -> Bend {
  halfway = F64(design.sharpest_bend) / 2.0
  degrees = halfway + geometry.turn(ahead + halfway, way.heading())
  degrees.round().to_int_clamped(0, design.sharpest_bend)
}

// Jaws that were recut by `move`, and then assembled, may still have left the joint behind.
pub fn check_arrival(after: Linkage, joint: Joint, to: Point, notch: Notch) fails Refusal {
  // If the teeth now meet sooner, the jaws would be drawn there, and take the joint with them.
  if not (after.back <= notch <= after.front) { fail Refusal.snag(:lower_jaw, :shuts_sooner) }

  elbow = joint.elbow() else return
  held = after.pose(notch)
  if distance(held.joint(joint), to) <= leeway { return }
  for bar in [elbow.link, elbow.arm] {
    wanted = distance(held.at(bar.from), to)
    if wanted < F64(design.shortest) { fail Refusal.snag(bar, :too_short) }
    if wanted > F64(design.longest) { fail Refusal.snag(bar, :too_long) }
  }

  fail Refusal.snag(elbow.link, :in_line)
}
