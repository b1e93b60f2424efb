import ./recipe
import ./samples { Tweak, high_ear, tweaked, with_bands }
import ./species { Species }

fn numbers(plan: Design) -> List<Int> {
  recipe.write(plan).split('-').list().filter_map(word => word.to_int())
}

// The numbers that are shown at the start, and then in each frame.
fn frames(from: Linkage, to: Linkage, ms_per_frame: Int) -> List<List<Int>> {
  var glide = Glide(from, 0, to)
  var shown: List<List<Int>> = [numbers(glide.jaws.design)]
  while glide.ms < 500 {
    glide.advance_to(min(glide.ms + ms_per_frame, 500))
    shown.push(numbers(glide.jaws.design))
  }

  shown
}

fn only_approaches(shown: [List<Int>], goal: [Int]) -> Bool {
  for frame in 1..shown.size {
    for i, wanted in goal {
      (before, after) = (shown[frame - 1][i], shown[frame][i])
      if not (min(before, wanted) <= after <= max(before, wanted)) { return false }
    }
  }

  true
}

test "halfway to the Harpoon, every number has come half of the way" {
  var glide = Glide(assemble(with_bands(381, 4700, 100, 1000)), 100, Species.harpoon.jaws())
  expect glide.notch() == 100
  glide.advance_to(250)
  expect recipe.write(glide.jaws.design)
    == "606-161-760-157-418-452-848-185-231-379-222-228-146-130-251-180-260-16-5-347-3500-150-540"
  expect glide.notch() == 149
  glide.advance_to(500)
  expect glide.jaws == Species.harpoon.jaws() and glide.notch() == 198
}

test "between two species nothing has to wait, at any millisecond" {
  set_time_limit(120s)
  (from, to) = (each(Species.all).jaws(), each(Species.all).jaws())
  var glide = Glide(from, 0, to)
  for ms in 0..=500 {
    glide.advance_to(ms)
    expect glide.jaws.design == blend(from.design, to.design, ms)
  }
}

test "where the straight way doesn't fit, the jaws keep moving, and so do the bands" {
  (from, to) =
    (with_bands(500, 6000, 100, 1000, of: high_ear), each(Species.harpoon, :dredger).jaws())
  var glide = Glide(assemble(from), 0, to), misfits = 0
  for ms in 20..=500 by 20 {
    before = copy glide.jaws.design
    glide.advance_to(ms)
    due = blend(from, to.design, ms)
    if glide.jaws.design != due { misfits += 1 }
    expect glide.jaws.design.bars != before.bars and glide.jaws.design.pivots != before.pivots
    expect glide.jaws.design.bands == due.bands
  }

  expect misfits >= 9 and glide.jaws == to
}

test "from jaws that have to wait, no number goes back, at any frame rate" {
  to = each(Species.all).jaws()
  shown = frames(assemble(high_ear), to, each(7, 16, 100, 499, 500))
  expect shown.first() == numbers(high_ear) and shown.last() == numbers(to.design)
  expect only_approaches(shown, numbers(to.design))
}

test "from any invention, each number only approaches the species, and gets there" (
  tweaks: [Tweak; 8],
  bands: Tuning,
  kind: Species,
) {
  from = assemble(Design { ..tweaked(tweaks), bands }) catch _ { return }
  (shown, goal) = (frames(from, kind.jaws(), 60), numbers(species.design_of(kind)))
  expect shown.first() == numbers(from.design) and shown.last() == goal
  expect only_approaches(shown, goal)
}
