// The way from one linkage to another, for the eye to follow. Every design on the way fits.
import ./bands
import ./design { Bar, Design, Pivot, Spot, Tuning }
import ./linkage { Linkage, assemble }
import ./pose { Notch }

pub const length_ms = 500
pub type Elapsed = Int where 0 <= it <= length_ms

// `jaws` is what's on show after `ms`. Meanwhile the swing arm turns to where the new jaws rest.
pub type Glide {
  from: Design,
  to: Linkage,
  starting_notch: Notch,
  resting_notch: Notch,
  pub readonly jaws: Linkage,
  pub readonly ms: Elapsed,
}
  // A number may be behind its time, but it's never ahead.
  claim is_on_the_way(@from, @jaws.design, blend(@from, @to.design, @ms))

// Each number is somewhere from its value in `from` to its value in `to`.
spec fn is_on_the_way(from: Design, plan: Design, to: Design) -> Bool {
  every i in 0..23 { is_between(number(from, i), number(plan, i), number(to, i)) }
}

// A design's 23 numbers, with each strength counted in its slider's steps.
spec fn number(plan: Design, i: Int) -> Int {
  require 0 <= i < 23

  match i {
    0..=4 => plan.pivots[i].x
    5..=9 => plan.pivots[i - 5].y
    10..=16 => plan.bars[i - 10]
    17 => plan.upper_bend
    18 => plan.lower_bend
    19 => plan.bands.sling_length
    20 => plan.bands.sling_strength / 100
    21 => plan.bands.return_length
    else => plan.bands.return_strength / 20
  }
}

spec fn is_between(from: Int, value: Int, to: Int) -> Bool {
  from <= value <= to or to <= value <= from
}

pub fn Glide.new(from: Linkage, notch: Notch, to: Linkage) -> Glide {
  claim identical(result.jaws, from) and identical(result.to, to)

  resting_notch = bands.resting_notch(to)
  Glide { from: from.design, to, starting_notch: notch, resting_notch, jaws: from, ms: 0 }
}

pub fn Glide.notch(self) -> Int { partway(@starting_notch, @resting_notch, @ms) }

// A design that's between two that fit may not fit itself. Then each part moves on if it can, and
// the others wait.
pub fn Glide.advance_to(edit self, ms: Elapsed) {
  require ms >= @ms

  claim is_on_the_way(old @jaws.design, @jaws.design, @to.design) and identical(@to, old @to)
  claim if ms == 500 { identical(@jaws, @to) }

  // Nothing waits unless it has to.
  claim if assemble(blend(@from, @to.design, ms)) returns on_time { identical(@jaws, on_time) }

  proof blends_come_in_order(@from, @to.design, @ms, ms)
  proof linkage.whatever_fits_is_accepted(@to)
  @ms = ms
  due = blend(@from, @to.design, ms)
  @jaws = assemble(due) catch _ { move_what_fits(@jaws, due) }
}

type Part = pivot(Pivot) | bar(Bar) | upper_bend | lower_bend | bands

const parts: List<Part> = Pivot.all.map(pivot => Part.pivot(pivot))
  + Bar.all.map(bar => Part.bar(bar))
  + [Part.upper_bend, Part.lower_bend, Part.bands]

fn move_what_fits(start: Linkage, due: Design) -> Linkage {
  claim is_on_the_way(start.design, result.design, due)

  var jaws = start
  for part in parts {
    jaws = assemble(with_part(jaws.design, part, due)) catch _ { continue }
  }

  jaws
}

fn with_part(plan: Design, part: Part, donor: Design) -> Design {
  var mixed = plan
  match part {
    :pivot(pivot) => mixed.pivots[Int(pivot)] = donor.pivots[Int(pivot)]
    :bar(bar) => mixed.bars[Int(bar)] = donor.bars[Int(bar)]
    :upper_bend => mixed.upper_bend = donor.upper_bend
    :lower_bend => mixed.lower_bend = donor.lower_bend
    :bands => mixed.bands = donor.bands
  }

  mixed
}

// The design whose numbers have all come the same share of the way.
fn blend(from: Design, to: Design, ms: Elapsed) -> Design {
  claim every i in 0..23 {
    number(result, i) == partway(number(from, i), number(to, i), ms)
  }

  claim if ms == 500 { identical(result, to) }

  var plan = from
  for i in 0..5 {
    (start, end) = (from.pivots[i], to.pivots[i])
    plan.pivots[i] = Spot { x: partway(start.x, end.x, ms), y: partway(start.y, end.y, ms) }
  }

  for i in 0..7 { plan.bars[i] = partway(from.bars[i], to.bars[i], ms) }
  plan.upper_bend = partway(from.upper_bend, to.upper_bend, ms)
  plan.lower_bend = partway(from.lower_bend, to.lower_bend, ms)
  plan.bands = blend_bands(from.bands, to.bands, ms)
  plan
}

// Blends lie in order along the way, and none is past its end.
proof fn blends_come_in_order(from: Design, to: Design, earlier: Elapsed, later: Elapsed) {
  require earlier <= later

  claim is_on_the_way(from, blend(from, to, earlier), blend(from, to, later))
  claim is_on_the_way(from, blend(from, to, later), to)
}

// A strength moves by its slider's steps.
fn blend_bands(from: Tuning, to: Tuning, ms: Elapsed) -> Tuning {
  Tuning {
    sling_length: partway(from.sling_length, to.sling_length, ms),
    sling_strength: 100 * partway(from.sling_strength / 100, to.sling_strength / 100, ms),
    return_length: partway(from.return_length, to.return_length, ms),
    return_strength: 20 * partway(from.return_strength / 20, to.return_strength / 20, ms),
  }
}

fn partway(from: Int, to: Int, ms: Elapsed) -> Int { from + (to - from) * ms / length_ms }
