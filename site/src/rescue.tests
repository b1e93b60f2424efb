import ./design { Tuning }
import ./samples { Tweak, tweaked, with_bands, with_bar, with_pivot }

fn fits(plan: Design) -> Bool {
  _ = assemble(plan) catch _ { return false }
  true
}

fn bites(plan: Design) -> Bool {
  jaws = assemble(plan) catch _ { return false }
  snap.release(jaws, jaws.back).shuts
}

// Every design that has one length changed, by slider and then from short to long, with how far.
fn neighbors(plan: Design) -> List<(Int, Design)> {
  var found = List<(Int, Design)>()
  for bar in Bar.all {
    for length in 40..=420 {
      found.push(((length - plan.bars[Int(bar)]).abs(), with_bar(bar, length, of: plan)))
    }
  }

  for length in 100..=500 {
    bands = Tuning { ..plan.bands, sling_length: length }
    found.push(((length - plan.bands.sling_length).abs(), Design { ..plan, bands }))
  }

  for length in 100..=500 {
    bands = Tuning { ..plan.bands, return_length: length }
    found.push(((length - plan.bands.return_length).abs(), Design { ..plan, bands }))
  }

  found
}

// The sort is stable, so ties stay in that order.
fn plain_cure(plan: Design) -> Design? {
  neighbors(plan).sorted_by(pair => pair.0).first_where(pair => bites(pair.1))?.1
}

test "a sling that's too long is shortened just enough" {
  (plan, from, to) = each(
    (with_bands(380, 2300, 200, 80), 380, 353),
    (with_bands(450, 2300, 200, 80), 450, 353),
    (with_bands(410, 500, 200, 0), 410, 400),
  )

  cured = Design { ..plan, bands: Tuning { ..plan.bands, sling_length: to } }
  expect find_cure(plan) == Cure { setting: :band(:sling_length), from, to, design: cured }
}

test "in a tie, the slider that comes first is taken" {
  plan = with_bar(:cheek, 220)
  expect bites(with_bar(:lever, 118, of: plan))
  expect find_cure(plan)?.design == with_bar(:strut, 208, of: plan)
}

test "there's no cure when both the teeth and the sling are at fault" {
  expect find_cure(with_bands(450, 2300, 200, 80, of: with_bar(:cheek, 210))) is none
}

test "the cure is the one that a plain list of every length gives" (
  tweaks: [Tweak; 5],
  bands: Tuning,
) {
  set_time_limit(240s)
  plan = Design { ..tweaked(tweaks), bands }
  if fits(plan) and not bites(plan) { expect find_cure(plan)?.design == plain_cure(plan) }
}

test "the lengths on the way to a cure needn't fit" {
  plan = with_bar(:cheek, 233, of: with_bar(:upper_jaw, 87, of: with_bands(241, 2300, 200, 80)))
  expect find_cure(plan)?.design == with_bar(:strut, 203, of: plan)
  expect not fits(with_bar(:strut, 204, of: plan))
}

test "a return band that holds the jaws back is let out" {
  plan = with_bands(313, 500, 300, 1000)
  expect find_cure(plan)?.design == with_bands(313, 500, 425, 1000)
  expect plain_cure(plan) == with_bands(313, 500, 425, 1000)
}
