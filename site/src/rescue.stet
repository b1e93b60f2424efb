// Why a bite won't shut, and the smallest change of one length that makes it.
import ./design { BandSetting, Bar, Design, Length, Setting }
import ./linkage { Linkage, assemble }
import ./pose
import ./snap { Snap }

pub table Reason | words: Str {
  teeth_apart    | "The teeth can't meet"
  no_pull        | "The sling doesn't pull"
  runs_out       | "The sling runs out"
}

// Why the snap from a full pull doesn't shut these jaws. It's none if it does.
pub fn diagnose(jaws: Linkage, full_snap: Snap) -> Reason? {
  spec is_at_stop = jaws.front == pose.front_stop
  spec has_moved = full_snap.end().notch != full_snap.start().notch

  claim (result is none) == full_snap.shuts
  claim if result is some(reason) {
    (reason == :teeth_apart) == is_at_stop
      and (reason == :no_pull) == (not is_at_stop and not has_moved)
  }

  if full_snap.shuts { return none }
  if not jaws.shuts() { return :teeth_apart }
  if full_snap.end().notch == full_snap.start().notch { :no_pull } else { :runs_out }
}

// The nine lengths, in the order of their sliders.
const lengths: List<Setting> =
  Bar.all.map(bar => Setting.bar(bar)) + [Setting.band(:sling_length), Setting.band(:return_length)]

// No two places on a length's slider are farther apart than this.
const farthest_mm = 400

pub data Cure { setting: Setting, from: Int, to: Int, design: Design }

// Lengths that don't fit may lie between those that do, so each is tried, from the nearest outward.
export fn find_cure(plan: Design) -> Cure? {
  claim if result is some(cure) {
    is_a_cure(plan, cure.setting, cure.design) and is_told(plan, cure)
  }

  claim every setting: Setting {
    every other: Design {
      if is_a_cure(plan, setting, other) {
        result is some(cure)
          and is_no_worse(cure, setting, plan.value_of(setting), other.value_of(setting))
      }
    }
  }

  for millimeters in 1..=farthest_mm {
    invariant every setting in lengths { needs_at_least(plan, setting, millimeters) }

    for tried, setting in lengths {
      invariant every earlier in lengths[..tried] { needs_at_least(plan, earlier, millimeters + 1) }

      from = plan.value_of(setting)
      if try_length(plan, setting, from - millimeters) is some(shorter) { return shorter }
      if try_length(plan, setting, from + millimeters) is some(longer) { return longer }
    }
  }

  none
}

fn try_length(plan: Design, setting: Setting, to: Int) -> Cure? {
  proved require is_a_length(setting) and to != plan.value_of(setting)
  claim if result is some(cure) {
    is_a_cure(plan, setting, cure.design)
      and is_told(plan, cure)
      and cure.setting == setting
      and cure.to == to
  }

  claim every other: Design {
    if is_a_cure(plan, setting, other) and other.value_of(setting) == to { result is not none }
  }

  var changed = plan
  match setting {
    :bar(bar) => changed.bars[Int(bar)] = try Length.of(to)
    :band(band_setting) => changed.bands = try plan.bands.with_value(band_setting, to)
  }

  prove every other: Design {
    if is_a_cure(plan, setting, other) and other.value_of(setting) == to {
      identical(other, changed)
    }
  }

  jaws = assemble(changed) catch _ { return none }
  if not (jaws.shuts() and snap.release(jaws, jaws.back).shuts) { return none }
  Cure { setting, from: plan.value_of(setting), to, design: changed }
}

// Just this one length differs, the new design is accepted, and a full pull shuts it.
spec fn is_a_cure(before: Design, setting: Setting, after: Design) -> Bool {
  is_a_length(setting)
    and (every bar: Bar {
      (after.bars[Int(bar)] != before.bars[Int(bar)]) == (setting == :bar(bar))
    })
    and (every band_setting: BandSetting {
      (after.bands.get(band_setting) != before.bands.get(band_setting))
        == (setting == :band(band_setting))
    })
    and identical(after.pivots, before.pivots)
    and after.upper_bend == before.upper_bend
    and after.lower_bend == before.lower_bend
    and shuts(after)
}

spec fn is_a_length(setting: Setting) -> Bool {
  setting is not :band(:sling_strength | :return_strength)
}

spec fn shuts(plan: Design) -> Bool {
  opaque
  assemble(plan) returns jaws and jaws.shuts() and snap.release(jaws, jaws.back).shuts
}

// The numbers for the caption are the length before and after.
spec fn is_told(plan: Design, cure: Cure) -> Bool {
  cure.from == plan.value_of(cure.setting) and cure.to == cure.design.value_of(cure.setting)
}

// Fewer millimeters come first, then the earlier slider, and then the shorter length.
spec fn is_no_worse(cure: Cure, setting: Setting, from: Int, to: Int) -> Bool {
  (mine, theirs) = ((cure.to - cure.from).abs(), (to - from).abs())
  mine < theirs
    or (mine == theirs and position(cure.setting) < position(setting))
    or (mine == theirs and cure.setting == setting and cure.to <= to)
}

spec fn position(setting: Setting) -> Int {
  match setting {
    :bar(bar) => Int(bar)
    :band(band_setting) => Bar.all.size + Int(band_setting)
  }
}

spec fn needs_at_least(plan: Design, setting: Setting, millimeters: Int) -> Bool {
  every other: Design {
    if is_a_cure(plan, setting, other) {
      (other.value_of(setting) - plan.value_of(setting)).abs() >= millimeters
    }
  }
}
