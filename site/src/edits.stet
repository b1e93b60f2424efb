// The changes that a visitor can ask for, and which bar is blamed when one can't be made.
import ./design { Bar, Bend, Design, Joint, Length, Pin, Pivot, Spot }
import ./geometry { Point, distance, sidedness }
import ./linkage { Linkage, assemble }
import ./pose { Notch, Pose, Refusal }

// A pin is moved while the jaws are held at some notch.
pub type Edit = move(Pin, to: Point, notch: Notch) | resize(Bar, Length) | load(Design)

pub fn apply(before: Linkage, change: Edit) -> Linkage fails Refusal {
  claim if succeeds and change is :load(plan) { identical(result.design, plan) }
  claim if succeeds and change is :resize(resized, length) {
    every bar: Bar {
      result.design.bars[Int(bar)]
        == if bar == resized { length } else { before.design.bars[Int(bar)] }
    }
  }

  claim if succeeds and change is (:resize(_, _) | :move(:joint(_), _, _)) {
    result.design.pivots == before.design.pivots
  }

  claim if succeeds and change is :move(:pivot(_), _, _) {
    result.design.bars == before.design.bars
  }

  plan = redraw(before, change)
  assemble(plan) catch refusal { fail blame(refusal, before.design, plan) }
}

fn redraw(before: Linkage, change: Edit) -> Design fails Refusal {
  var plan = before.design
  match change {
    :move(:pivot(pivot), to, _) => plan.pivots[Int(pivot)] = nearest_spot(to)
    :move(:joint(joint), to, notch) => move_joint(edit plan, before.pose(notch), joint, to, notch)
    :resize(bar, length) => plan.bars[Int(bar)] = length
    :load(other) => plan = other
  }

  plan
}

// A joint is moved by recutting the bars that hold it.
fn move_joint(edit plan: Design, held: Pose, joint: Joint, to: Point, notch: Notch) fails Refusal {
  hinge = held.joint(:hinge)
  match joint {
    :hinge => recut(edit plan, held, :swing_arm, to)
    :knuckle => move_elbow(edit plan, held, :hanger, :cheek, to, notch)
    :heel => move_elbow(edit plan, held, :strut, :lever, to, notch)
    :upper_tip => {
      recut(edit plan, held, :upper_jaw, to)
      plan.upper_bend = bend(hinge, held.joint(:knuckle), to)
    }
    :lower_tip => {
      recut(edit plan, held, :lower_jaw, to)
      plan.lower_bend = bend(held.joint(:heel), hinge, to)
    }
  }
}

// Past the line between their ends, the same two lengths would put the joint at the mirror image of
// where it was dragged.
fn move_elbow(edit plan: Design, held: Pose, link: Bar, arm: Bar, to: Point, notch: Notch)
    fails Refusal {
  if sidedness(held.at(arm.from), held.at(link.from), to) <= 0.0 {
    fail Refusal { bar: link, fault: :mirrored, notch }
  }

  recut(edit plan, held, link, to)
  recut(edit plan, held, arm, to)
}

fn recut(edit plan: Design, held: Pose, bar: Bar, to: Point) {
  length = distance(held.at(bar.from), to).round()
  plan.bars[Int(bar)] = length.to_int_clamped(design.shortest, design.longest)
}

fn bend(from: Point, corner: Point, to: Point) -> Bend {
  degrees = geometry.turn((corner - from).heading(), (to - corner).heading())
  degrees.round().to_int_clamped(0, design.sharpest_bend)
}

fn nearest_spot(point: Point) -> Spot {
  Spot {
    x: point.x.round().to_int_clamped(design.left_edge, design.right_edge),
    y: point.y.round().to_int_clamped(design.top_edge, design.bottom_edge),
  }
}

// The bar that has to meet this one, for those that come in pairs.
pub table partner(bar: Bar) -> Bar? {
  :hanger => :cheek
  :cheek  => :hanger
  :strut  => :lever
  :lever  => :strut
  else    => none
}

// When two bars can't meet, either could be called wrong. If only one was changed, it's that one.
fn blame(refusal: Refusal, before: Design, after: Design) -> Refusal {
  if refusal.fault is not (:stretched | :cramped) { return refusal }
  other = partner(refusal.bar) else return refusal
  is_untouched = before.length(refusal.bar) == after.length(refusal.bar)
  if is_untouched and before.length(other) != after.length(other) {
    return Refusal { ..refusal, bar: other }
  }

  refusal
}

pub fn explain(refusal: Refusal) -> Text {
  other = (partner(refusal.bar)?.label else "").lower_ascii()
  trouble = match refusal.fault {
    :stretched => "couldn’t reach the {other} {moment(refusal.notch)}"
    :cramped => "would jam against the {other} {moment(refusal.notch)}"
    :mirrored => "would have to flip to its mirror position"
    :hits_glass => "would hit the glass {moment(refusal.notch)}"
    :crosses_jaws => "would pass through the upper jaw"
    :folds_back => "would fold back into the throat"
  }

  "The {refusal.bar.label.lower_ascii()} {trouble}."
}

fn moment(notch: Notch) -> Text {
  if notch < linkage.middle_notch { return "as the jaws draw back" }
  if notch > linkage.middle_notch { "as the jaws shoot out" } else { "in mid-stroke" }
}
