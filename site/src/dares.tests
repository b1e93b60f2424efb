import ./design { Bar }
import ./edits
import ./linkage { Linkage }
import ./samples
import ./snap
import ./species { Species }

fn wins(dare: Dare, jaws: Linkage, from: Int = 0) -> Bool {
  flight = snap.release(jaws, from)
  dare.is_won_by(flight, bite.judge(flight, dare.sponge()), dare.sponge())
}

// This moves one slider at a time, as a visitor would have to.
fn with_longer_jaws(kind: Species, upper: Int, lower: Int) -> Linkage {
  var jaws = kind.jaws()
  for (bar, more) in [(Bar.upper_jaw, upper), (Bar.lower_jaw, lower)] {
    jaws = edits.apply(jaws, :resize(bar, jaws.design.bars[Int(bar)] + more))
  }

  jaws
}

test "every dare can be won in the way that its hint says" {
  expect wins(:first_bite, Species.goblin.jaws())
  expect wins(:long_shot, with_longer_jaws(:goblin, 70, 70))
  expect wins(:lightning, linkage.assemble(samples.with_pivot(:sling_peg, 880, 200)))
  expect wins(:seabed, with_longer_jaws(:dredger, 50, 50))
  expect wins(:yawn, linkage.assemble(samples.with_pivot(:throat, 410, 420)))
  expect wins(:far_side, with_longer_jaws(:harpoon, 60, 60))
}

test "after the first, no dare is won by just picking a species, from any pull" {
  (dare, jaws) = (each(Dare.all[1..]), each(Species.all).jaws())
  for from in jaws.back..=jaws.front { expect not wins(dare, jaws, from: from) }
}
