// The changes that a visitor can ask for, each of which is made in full or else refused.
import ./design { Bar, Design, Length, Pin, Pivot, Setting, Spot, Tuning }
import ./geometry { Point, distance, sidedness }
import ./joints
import ./linkage { Linkage, assemble }
import ./pose { Notch, Pose }
import ./refusals { Refusal, blame }

// A pin is moved while the jaws are held at some notch.
pub type Edit =
  | move(Pin, to: Point, notch: Notch)
  | resize(Bar, Length)
  | tune(Tuning)
  | load(Design)

// The edit that gives a setting a value. It's none for a value that its slider can't give.
pub fn for_setting(plan: Design, setting: Setting, value: Int) -> Edit? {
  match setting {
    :bar(bar) => :resize(bar, try Length.of(value))
    :band(band_setting) => :tune(try plan.bands.with_value(band_setting, value))
  }
}

pub fn apply(before: Linkage, change: Edit) -> Linkage fails Refusal {
  claim if succeeds { is_carried_out(change, result.design) }
  claim if succeeds { leaves_the_rest(change, before.design, result.design) }
  claim if succeeds { keeps_up(change, result) }

  // Tuning is never refused, and leaves the stroke as it was.
  claim if change is :tune(_) {
    succeeds and result.back == before.back and result.front == before.front
  }

  // An edit is refused only for a drag to a mirror position, a design that can't be assembled, or a
  // joint that wouldn't keep up with the pointer.
  claim if is_mirroring(before, change) { fails :snag(_, :mirrored) }
  claim if redraw(before, change) returns wanted {
    succeeds == (assemble(wanted) returns fitted and keeps_up(change, fitted))
      and (if assemble(wanted) fails jam {
        fails refusal and refusal == :misfit(blame(jam, before.design, wanted))
      })
  }

  plan = redraw(before, change)
  if change is :tune(_) {
    proof linkage.bands_leave_the_stroke(before, plan)
  }

  after = assemble(plan) catch jam { fail Refusal.misfit(blame(jam, before.design, plan)) }
  if change is :move(:joint(joint), to, notch) { joints.check_arrival(after, joint, to, notch) }
  after
}

spec fn is_carried_out(change: Edit, after: Design) -> Bool {
  match change {
    :move(:pivot(pivot), to, _) => after.pivots[Int(pivot)] == nearest_spot(to)
    :move(:joint(_), _, _) => true  // That's up to `keeps_up`.
    :resize(bar, length) => after.bars[Int(bar)] == length
    :tune(bands) => after.bands == bands
    :load(plan) => identical(after, plan)
  }
}

// The jaws can still be drawn where they were held, and a knuckle or a heel is then at the pointer.
spec fn keeps_up(change: Edit, after: Linkage) -> Bool {
  :move(:joint(joint), to, notch) = change else return true
  after.back <= notch <= after.front
    and (joint is not (:knuckle | :heel) or distance(after.pose(notch).joint(joint), to) <= 2.0)
}

spec fn leaves_the_rest(change: Edit, before: Design, after: Design) -> Bool {
  if change is :load(_) { return true }
  (every pivot: Pivot {
    moves(change, :pivot(pivot)) or after.pivots[Int(pivot)] == before.pivots[Int(pivot)]
  })
    and (every bar: Bar {
      recuts(change, bar) or after.bars[Int(bar)] == before.bars[Int(bar)]
    })
    and (moves(change, :joint(:upper_tip)) or after.upper_bend == before.upper_bend)
    and (moves(change, :joint(:lower_tip)) or after.lower_bend == before.lower_bend)
    and (change is :tune(_) or after.bands == before.bands)
}

spec fn moves(change: Edit, pin: Pin) -> Bool { change is :move(dragged, _, _) and dragged == pin }

// A bar's length is changed by its slider, or by a drag of the joint that it carries.
spec fn recuts(change: Edit, bar: Bar) -> Bool {
  (change is :resize(resized, _) and resized == bar) or moves(change, bar.to)
}

// The knuckle or the heel is dragged onto the line from the hinge to its pivot, or across it.
spec fn is_mirroring(before: Linkage, change: Edit) -> Bool {
  match change {
    :move(:joint(:knuckle), to, notch) => is_across(before.pose(notch), :snout, to)
    :move(:joint(:heel), to, notch) => is_across(before.pose(notch), :throat, to)
    else => false
  }
}

spec fn is_across(held: Pose, pivot: Pivot, to: Point) -> Bool {
  sidedness(held.joint(:hinge), held.pivot(pivot), to) <= 0.0
}

fn redraw(before: Linkage, change: Edit) -> Design fails Refusal {
  claim if succeeds { is_carried_out(change, result) }
  claim if succeeds { leaves_the_rest(change, before.design, result) }
  claim fails == is_mirroring(before, change)

  var plan = before.design
  match change {
    :move(:pivot(pivot), to, _) => plan.pivots[Int(pivot)] = nearest_spot(to)
    :move(:joint(joint), to, notch) => joints.move(edit plan, before.pose(notch), joint, to)
    :resize(bar, length) => plan.bars[Int(bar)] = length
    :tune(bands) => plan.bands = bands
    :load(other) => plan = other
  }

  plan
}

fn nearest_spot(point: Point) -> Spot {
  Spot {
    x: point.x.round().to_int_clamped(design.left_edge, design.right_edge),
    y: point.y.round().to_int_clamped(design.top_edge, design.bottom_edge),
  }
}
