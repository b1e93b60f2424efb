// The changes that a visitor can ask for, and which bar is blamed when one can't be made.
import ./design { Bar, Bend, Design, Joint, Length, Pin, Pivot, Slider, Spot, Tuning }
import ./geometry { Point, distance, sidedness }
import ./linkage { Linkage, assemble }
import ./pose { Notch, Pose, Refusal }

// A knuckle or a heel that's this many millimeters from the pointer still counts as under it.
const leeway = 2.0

// A pin is moved while the jaws are held at some notch.
pub type Edit =
  | move(Pin, to: Point, notch: Notch)
  | resize(Bar, Length)
  | tune(Tuning)
  | load(Design)

// The edit that puts a slider at a value. It's none for a value that the slider can't give.
pub fn for_slider(plan: Design, slider: Slider, value: Int) -> Edit? {
  match slider {
    :bar(bar) => :resize(bar, try Length.of(value))
    :knob(knob) => :tune(try plan.bands.turned(knob, value))
  }
}

pub fn apply(before: Linkage, change: Edit) -> Linkage fails Refusal {
  claim if succeeds { is_carried_out(change, result.design) }
  claim if succeeds { leaves_the_rest(change, before.design, result.design) }
  claim if succeeds { keeps_up(change, result) }

  // Tuning is never refused, and leaves the stroke as it was.
  claim if change is :tune(_) {
    succeeds and result.back == before.back and result.front == before.front
  }

  // An edit is refused only for a drag to a mirror position, a design that can't be assembled, or a
  // joint that wouldn't keep up with the pointer.
  claim if is_mirroring(before, change) { fails Refusal { fault: :mirrored, .. } }
  claim if redraw(before, change) returns wanted {
    succeeds == (assemble(wanted) returns fitted and keeps_up(change, fitted))
      and (if assemble(wanted) fails jam {
        fails refusal and refusal == blame(jam, before.design, wanted)
      })
  }

  plan = redraw(before, change)
  if change is :tune(_) {
    proof linkage.bands_leave_the_stroke(before, plan)
  }

  after = assemble(plan) catch refusal { fail blame(refusal, before.design, plan) }
  if change is :move(:joint(joint), to, notch) { check_arrival(after, joint, to, notch) }
  after
}

fn check_arrival(after: Linkage, joint: Joint, to: Point, notch: Notch) fails Refusal {
  // If the teeth now meet sooner, the jaws would be drawn there, and take the joint with them.
  if not (after.back <= notch <= after.front) {
    fail Refusal { bar: :lower_jaw, fault: :crosses_jaws, notch }
  }

  (link, arm) = elbow_bars(joint) else return
  held = after.pose(notch)
  if distance(held.joint(joint), to) <= leeway { return }
  for bar in [link, arm] {
    wanted = distance(held.at(bar.from), to)
    if wanted < F64(design.shortest) { fail Refusal { bar, fault: :too_short, notch } }
    if wanted > F64(design.longest) { fail Refusal { bar, fault: :too_long, notch } }
  }

  fail Refusal { bar: link, fault: :in_line, notch }
}

// The bar from a pivot and the bar from the hinge, for the two joints where those meet.
table elbow_bars(joint: Joint) -> (Bar, Bar)? {
  :knuckle => (:hanger, :cheek)
  :heel    => (:strut, :lever)
  else     => none
}

spec fn is_carried_out(change: Edit, after: Design) -> Bool {
  match change {
    :move(:pivot(pivot), to, _) => after.pivots[Int(pivot)] == nearest_spot(to)
    :move(:joint(_), _, _) => true  // That's up to `keeps_up`.
    :resize(bar, length) => after.bars[Int(bar)] == length
    :tune(bands) => after.bands == bands
    :load(plan) => identical(after, plan)
  }
}

// The jaws can still be drawn where they were held, and a knuckle or a heel is then at the pointer.
spec fn keeps_up(change: Edit, after: Linkage) -> Bool {
  :move(:joint(joint), to, notch) = change else return true
  after.back <= notch <= after.front
    and (joint is not (:knuckle | :heel) or distance(after.pose(notch).joint(joint), to) <= 2.0)
}

spec fn leaves_the_rest(change: Edit, before: Design, after: Design) -> Bool {
  if change is :load(_) { return true }
  (every pivot: Pivot {
    moves(change, :pivot(pivot)) or after.pivots[Int(pivot)] == before.pivots[Int(pivot)]
  })
    and (every bar: Bar {
      recuts(change, bar) or after.bars[Int(bar)] == before.bars[Int(bar)]
    })
    and (moves(change, :joint(:upper_tip)) or after.upper_bend == before.upper_bend)
    and (moves(change, :joint(:lower_tip)) or after.lower_bend == before.lower_bend)
    and (change is :tune(_) or after.bands == before.bands)
}

spec fn moves(change: Edit, pin: Pin) -> Bool { change is :move(dragged, _, _) and dragged == pin }

// A bar's length is changed by its slider, or by a drag of the joint that it carries.
spec fn recuts(change: Edit, bar: Bar) -> Bool {
  (change is :resize(resized, _) and resized == bar) or moves(change, bar.to)
}

// The knuckle or the heel is dragged onto the line from the hinge to its pivot, or across it.
spec fn is_mirroring(before: Linkage, change: Edit) -> Bool {
  match change {
    :move(:joint(:knuckle), to, notch) => is_across(before.pose(notch), :snout, to)
    :move(:joint(:heel), to, notch) => is_across(before.pose(notch), :throat, to)
    else => false
  }
}

spec fn is_across(held: Pose, pivot: Pivot, to: Point) -> Bool {
  sidedness(held.joint(:hinge), held.pivot(pivot), to) <= 0.0
}

fn redraw(before: Linkage, change: Edit) -> Design fails Refusal {
  claim if succeeds { is_carried_out(change, result) }
  claim if succeeds { leaves_the_rest(change, before.design, result) }
  claim fails == is_mirroring(before, change)

  var plan = before.design
  match change {
    :move(:pivot(pivot), to, _) => plan.pivots[Int(pivot)] = nearest_spot(to)
    :move(:joint(joint), to, notch) => move_joint(edit plan, before.pose(notch), joint, to, notch)
    :resize(bar, length) => plan.bars[Int(bar)] = length
    :tune(bands) => plan.bands = bands
    :load(other) => plan = other
  }

  plan
}

// A joint is moved by recutting the bars that hold it.
fn move_joint(edit plan: Design, held: Pose, joint: Joint, to: Point, notch: Notch) fails Refusal {
  hinge = held.joint(:hinge)
  match joint {
    :hinge => recut_along(edit plan, held, :swing_arm, (hinge - held.pivot(:ear)).heading(), to)
    :knuckle => move_elbow(edit plan, held, :hanger, :cheek, to, notch)
    :heel => move_elbow(edit plan, held, :strut, :lever, to, notch)
    :upper_tip => {
      ahead = (held.joint(:knuckle) - hinge).heading()
      plan.upper_bend = nearest_bend(ahead, to - held.joint(:knuckle))
      recut_along(edit plan, held, :upper_jaw, ahead + F64(plan.upper_bend), to)
    }
    :lower_tip => {
      ahead = (hinge - held.joint(:heel)).heading()
      plan.lower_bend = nearest_bend(ahead, to - hinge)
      recut_along(edit plan, held, :lower_jaw, ahead + F64(plan.lower_bend), to)
    }
  }
}

// Past the line between their ends, the same two lengths would put the joint at the mirror image of
// where it was dragged.
fn move_elbow(edit plan: Design, held: Pose, link: Bar, arm: Bar, to: Point, notch: Notch)
    fails Refusal {
  (hinge, pivot) = (held.at(arm.from), held.at(link.from))
  if sidedness(hinge, pivot, to) <= 0.0 { fail Refusal { bar: link, fault: :mirrored, notch } }
  (plan.bars[Int(arm)], plan.bars[Int(link)]) = lengths_to(to, hinge, pivot)
}

// Between bars that are nearly in line, half a millimeter moves their joint a long way. So the
// lengths are rounded up or down, if that gets it to the pointer and the nearest ones don't.
fn lengths_to(to: Point, hinge: Point, pivot: Point) -> (Length, Length) {
  (arm, link) = (distance(hinge, to), distance(pivot, to))
  for (more_arm, more_link) in [(0.0, 0.0), (0.5, -0.5), (-0.5, 0.5), (0.5, 0.5), (-0.5, -0.5)] {
    lengths = (nearest_length(arm + more_arm), nearest_length(link + more_link))
    joint = geometry.meet(hinge, F64(lengths.0), pivot, F64(lengths.1)) else continue
    if distance(joint, to) <= leeway { return lengths }
  }

  (nearest_length(arm), nearest_length(link))
}

// A bar that can't turn toward a point gets as close to it as its own heading allows.
fn recut_along(edit plan: Design, held: Pose, bar: Bar, heading: F64, to: Point) {
  (way, offset) = (geometry.polar(heading, 1.0), to - held.at(bar.from))
  plan.bars[Int(bar)] = nearest_length(way.x * offset.x + way.y * offset.y)
}

fn nearest_length(millimeters: F64) -> Length {
  millimeters.round().to_int_clamped(design.shortest, design.longest)
}

// It's measured from halfway between the limits, so that a way outside them gets the nearer one.
fn nearest_bend(ahead: F64, way: Point) -> Bend {
  halfway = F64(design.sharpest_bend) / 2.0
  degrees = halfway + geometry.turn(ahead + halfway, way.heading())
  degrees.round().to_int_clamped(0, design.sharpest_bend)
}

fn nearest_spot(point: Point) -> Spot {
  Spot {
    x: point.x.round().to_int_clamped(design.left_edge, design.right_edge),
    y: point.y.round().to_int_clamped(design.top_edge, design.bottom_edge),
  }
}

// The bar that has to meet this one, for those that come in pairs.
pub table partner(bar: Bar) -> Bar? {
  :hanger => :cheek
  :cheek  => :hanger
  :strut  => :lever
  :lever  => :strut
  else    => none
}

// When two bars can't meet, either could be called wrong. If only one was changed, it's that one.
fn blame(refusal: Refusal, before: Design, after: Design) -> Refusal {
  claim result.fault == refusal.fault and result.notch == refusal.notch
  claim if refusal.fault is not (:stretched | :cramped) { result.bar == refusal.bar }
  claim if refusal.fault is (:stretched | :cramped) {
    every (link, arm) in [(Bar.hanger, Bar.cheek), (Bar.strut, Bar.lever)] {
      if refusal.bar == link {
        result.bar
          == if is_recut(arm, before, after) and not is_recut(link, before, after) {
            arm
          } else {
            link
          }
      }
    }
  }

  if refusal.fault is not (:stretched | :cramped) { return refusal }
  other = partner(refusal.bar) else return refusal
  is_untouched = before.length(refusal.bar) == after.length(refusal.bar)
  if is_untouched and before.length(other) != after.length(other) {
    return Refusal { ..refusal, bar: other }
  }

  refusal
}

spec fn is_recut(bar: Bar, before: Design, after: Design) -> Bool {
  before.length(bar) != after.length(bar)
}

pub fn explain(refusal: Refusal) -> Text {
  other = (partner(refusal.bar)?.label else "").lower_ascii()
  trouble = match refusal.fault {
    :stretched => "couldn’t reach the {other} {moment(refusal.notch)}"
    :cramped => "would jam against the {other} {moment(refusal.notch)}"
    :mirrored => "would have to flip to its mirror position"
    :hits_glass => "would hit the glass {moment(refusal.notch)}"
    :crosses_jaws => "would pass through the upper jaw"
    :folds_back => "would fold back into the throat"
    :too_short => "would have to be shorter than {design.shortest} mm"
    :too_long => "would have to be longer than {design.longest} mm"
    :in_line => "would be too nearly in line with the {other}"
  }

  "The {refusal.bar.label.lower_ascii()} {trouble}."
}

fn moment(notch: Notch) -> Text {
  if notch < linkage.middle_notch { return "as the jaws draw back" }
  if notch > linkage.middle_notch { "as the jaws shoot out" } else { "in mid-stroke" }
}
