// Which of the things under a pointer a press takes.
import ./design { Bar, Pin }

// Everything in the tank that a press can take. The ring and the bars both pull the jaws back.
pub type Target = pin(Pin) | sponge | ring | bar(Bar)

// The pins and the sponge are small and can crowd together, so they compete for a press. A direct
// hit is on one as it's drawn, and any other is in the unseen margin round it. `gap` is the
// distance to its middle.
pub data Hit { target: Target, is_direct: Bool, gap: F64 }
  where gap >= 0.0 and target is (:pin(_) | :sponge)

fn Hit.is_on_pin(self) -> Bool { @is_direct and @target is :pin(_) }

// Of hits that tie, this gives the first. It's none if the press is left to whatever else is there.
pub fn choose(hits: [Hit], is_on_bar: Bool) -> Hit? {
  claim (result is none)
    == (hits.is_empty()
      or (is_on_bar and every hit in hits { hit.target == :sponge and not hit.is_direct }))
  claim if result is some(taken) {
    hits.has(taken) and every other in hits { not is_better(other, taken) }
  }

  // The sponge's margin gives way to a bar, but a pin's doesn't, since every joint is on a bar.
  if is_on_bar and hits.all(hit => hit.target == :sponge and not hit.is_direct) { return none }
  hits.min_by(hit => (not hit.is_on_pin(), not hit.is_direct, hit.gap))
}

// A drawn pin comes before the drawn sponge, and that before any margin. Otherwise the nearer wins.
spec fn is_better(one: Hit, other: Hit) -> Bool {
  if one.is_direct != other.is_direct { return one.is_direct }
  if one.is_direct and (one.target == :sponge) != (other.target == :sponge) {
    return other.target == :sponge
  }

  one.gap < other.gap
}
