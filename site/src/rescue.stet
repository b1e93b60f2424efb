// Why a bite won't shut, and the smallest change of one length that makes it.
import ./design { Bar, Design, Knob, Length, Slider }
import ./linkage { Linkage, assemble }
import ./pose
import ./snap { Snap }

pub table Reason | words: Str {
  teeth_apart    | "The teeth can't meet"
  no_pull        | "The sling doesn't pull"
  runs_out       | "The sling runs out"
}

// Why the snap from a full pull doesn't shut these jaws. It's none if it does.
pub fn diagnose(jaws: Linkage, full_snap: Snap) -> Reason? {
  spec is_at_stop = jaws.front == pose.front_stop
  spec has_moved = full_snap.end().notch != full_snap.start().notch

  claim (result is none) == full_snap.shuts
  claim if result is some(reason) {
    (reason == :teeth_apart) == is_at_stop
      and (reason == :no_pull) == (not is_at_stop and not has_moved)
  }

  if full_snap.shuts { return none }
  if not jaws.shuts() { return :teeth_apart }
  if full_snap.end().notch == full_snap.start().notch { :no_pull } else { :runs_out }
}

// The nine lengths, in the order of their sliders.
const lengths: List<Slider> =
  Bar.all.map(bar => Slider.bar(bar)) + [Slider.knob(:sling_length), Slider.knob(:return_length)]

// No two places on a length's slider are farther apart than this.
const farthest_mm = 400

pub data Cure { slider: Slider, from: Int, to: Int, design: Design }

// Lengths that don't fit may lie between those that do, so each is tried, from the nearest outward.
export fn find_cure(plan: Design) -> Cure? {
  claim if result is some(cure) {
    is_a_cure(plan, cure.slider, cure.design) and is_told(plan, cure)
  }

  claim every slider: Slider {
    every other: Design {
      if is_a_cure(plan, slider, other) {
        result is some(cure)
          and is_no_worse(cure, slider, plan.setting(slider), other.setting(slider))
      }
    }
  }

  for millimeters in 1..=farthest_mm {
    invariant every slider in lengths { needs_at_least(plan, slider, millimeters) }

    for tried, slider in lengths {
      invariant every earlier in lengths[..tried] { needs_at_least(plan, earlier, millimeters + 1) }

      from = plan.setting(slider)
      if try_length(plan, slider, from - millimeters) is some(shorter) { return shorter }
      if try_length(plan, slider, from + millimeters) is some(longer) { return longer }
    }
  }

  none
}

fn try_length(plan: Design, slider: Slider, to: Int) -> Cure? {
  proved require is_a_length(slider) and to != plan.setting(slider)
  claim if result is some(cure) {
    is_a_cure(plan, slider, cure.design)
      and is_told(plan, cure)
      and cure.slider == slider
      and cure.to == to
  }

  claim every other: Design {
    if is_a_cure(plan, slider, other) and other.setting(slider) == to { result is not none }
  }

  var changed = plan
  match slider {
    :bar(bar) => changed.bars[Int(bar)] = try Length.of(to)
    :knob(knob) => changed.bands = try plan.bands.turned(knob, to)
  }

  prove every other: Design {
    if is_a_cure(plan, slider, other) and other.setting(slider) == to { identical(other, changed) }
  }

  jaws = assemble(changed) catch _ { return none }
  if not (jaws.shuts() and snap.release(jaws, jaws.back).shuts) { return none }
  Cure { slider, from: plan.setting(slider), to, design: changed }
}

// Just this one length differs, the new design is accepted, and a full pull shuts it.
spec fn is_a_cure(before: Design, slider: Slider, after: Design) -> Bool {
  is_a_length(slider)
    and (every bar: Bar {
      (after.bars[Int(bar)] != before.bars[Int(bar)]) == (slider == :bar(bar))
    })
    and (every knob: Knob {
      (after.bands.get(knob) != before.bands.get(knob)) == (slider == :knob(knob))
    })
    and identical(after.pivots, before.pivots)
    and after.upper_bend == before.upper_bend
    and after.lower_bend == before.lower_bend
    and shuts(after)
}

spec fn is_a_length(slider: Slider) -> Bool {
  slider is not :knob(:sling_strength | :return_strength)
}

spec fn shuts(plan: Design) -> Bool {
  opaque
  assemble(plan) returns jaws and jaws.shuts() and snap.release(jaws, jaws.back).shuts
}

// The numbers for the caption are the length before and after.
spec fn is_told(plan: Design, cure: Cure) -> Bool {
  cure.from == plan.setting(cure.slider) and cure.to == cure.design.setting(cure.slider)
}

// Fewer millimeters come first, then the earlier slider, and then the shorter length.
spec fn is_no_worse(cure: Cure, slider: Slider, from: Int, to: Int) -> Bool {
  (mine, theirs) = ((cure.to - cure.from).abs(), (to - from).abs())
  mine < theirs
    or (mine == theirs and position(cure.slider) < position(slider))
    or (mine == theirs and cure.slider == slider and cure.to <= to)
}

spec fn position(slider: Slider) -> Int {
  match slider {
    :bar(bar) => Int(bar)
    :knob(knob) => Bar.all.size + Int(knob)
  }
}

spec fn needs_at_least(plan: Design, slider: Slider, millimeters: Int) -> Bool {
  every other: Design {
    if is_a_cure(plan, slider, other) {
      (other.setting(slider) - plan.setting(slider)).abs() >= millimeters
    }
  }
}
