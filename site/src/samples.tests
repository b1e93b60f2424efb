// Designs for the other tests to use.
import ./design { Bar, Design, Length, Pivot, Spot, goblin }

pub type Nudge = Int where -60 <= it <= 60

// Most designs that are wholly random can't be assembled, so the tests stray from the goblin shark.
pub type Tweak = resize(Bar, Nudge) | shift(Pivot, Nudge, Nudge)

pub fn tweaked(tweaks: [Tweak]) -> Design {
  var plan = goblin
  for tweak in tweaks {
    match tweak {
      :resize(bar, more) => plan.bars[Int(bar)] = (plan.bars[Int(bar)] + more).clamp(40, 420)
      :shift(pivot, dx, dy) => {
        edit spot = plan.pivots[Int(pivot)]
        spot = Spot { x: (spot.x + dx).clamp(160, 1060), y: (spot.y + dy).clamp(120, 560) }
      }
    }
  }

  plan
}

pub fn with_bar(bar: Bar, length: Length, of: Design = goblin) -> Design {
  var plan = of
  plan.bars[Int(bar)] = length
  plan
}

pub fn with_pivot(pivot: Pivot, x: design.Across, y: design.Down, of: Design = goblin) -> Design {
  var plan = of
  plan.pivots[Int(pivot)] = Spot { x, y }
  plan
}

pub fn with_bands(
  sling_length: design.Slack,
  sling_strength: design.SlingStrength,
  return_length: design.Slack,
  return_strength: design.ReturnStrength,
  of: Design = goblin,
) -> Design {
  Design {
    ..of,
    bands: design.Tuning { sling_length, sling_strength, return_length, return_strength },
  }
}

// The goblin shark with its ear pivot raised and drawn back. Of the designs that lie straight
// between it and the Harpoon or the Dredger, over a third can't be assembled.
pub const high_ear = with_pivot(:ear, 487, 120)
