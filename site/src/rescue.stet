// Why a bite won't shut, and the smallest change of one length that makes it.
import ./design { Bar, Design, Length, Slider }
import ./linkage { Linkage, assemble }
import ./pose
import ./snap { Snap }

pub table Reason | words: Str {
  teeth_apart    | "The teeth can't meet"
  no_pull        | "The sling doesn't pull"
  runs_out       | "The sling runs out"
}

// Why the snap from a full pull doesn't shut these jaws. It's none if it does.
pub fn diagnose(jaws: Linkage, full_snap: Snap) -> Reason? {
  spec is_at_stop = jaws.front == pose.last_notch
  spec has_moved = full_snap.end().notch != full_snap.start().notch

  claim (result is none) == full_snap.shuts
  claim if result is some(reason) {
    (reason == :teeth_apart) == is_at_stop
      and (reason == :no_pull) == (not is_at_stop and not has_moved)
  }

  if full_snap.shuts { return none }
  if not jaws.shuts() { return :teeth_apart }
  if full_snap.end().notch == full_snap.start().notch { :no_pull } else { :runs_out }
}

// The nine lengths, in the order of their sliders.
const lengths: List<Slider> =
  Bar.all.map(bar => Slider.bar(bar)) + [Slider.knob(:sling_length), Slider.knob(:return_length)]

// No two places on a length's slider are farther apart than this.
const farthest_mm = 400

pub data Cure { slider: Slider, from: Int, to: Int, design: Design }

// Lengths that don't fit may lie between those that do, so each is tried, from the nearest outward.
export fn find_cure(plan: Design) -> Cure? {
  for millimeters in 1..=farthest_mm {
    for slider in lengths {
      from = plan.setting(slider)
      if try_length(plan, slider, from - millimeters) is some(shorter) { return shorter }
      if try_length(plan, slider, from + millimeters) is some(longer) { return longer }
    }
  }

  none
}

fn try_length(plan: Design, slider: Slider, to: Int) -> Cure? {
  var changed = plan
  match slider {
    :bar(bar) => changed.bars[Int(bar)] = try Length.of(to)
    :knob(knob) => changed.bands = try plan.bands.turned(knob, to)
  }

  jaws = assemble(changed) catch _ { return none }
  if not (jaws.shuts() and snap.release(jaws, jaws.back).shuts) { return none }
  Cure { slider, from: plan.setting(slider), to, design: changed }
}
