// Sponges to catch. All but the first need jaws that the visitor has changed.
import ./bite { Outcome }
import ./geometry { Point }
import ./snap { Snap }

// What else the snap has to do, in meters per second or in degrees.
type Feat = nothing | speed(F64) | gape(F64)

pub table Dare | title: Str                 | hint: Str {
  first_bite   | "First bite"               | "Pull the ring back, and let go."
  long_shot    | "Just out of reach"        | "It takes two longer jaws."
  lightning    | "Catch it at 4 m/s"        | "Move a peg to tighten the sling."
  yawn         | "Catch it with a 90° gape" | "Try raising the throat pivot."
  seabed       | "On the seabed"            | "The Dredger nearly gets there."
  far_side     | "The far side"             | "Even the Harpoon falls short."
}

pub fn Dare.sponge(self) -> Point {
  match self {
    :first_bite | :lightning | :yawn => Point { x: 905.0, y: 430.0 }
    :long_shot => Point { x: 960.0, y: 455.0 }
    :seabed => Point { x: 710.0, y: 655.0 }
    :far_side => Point { x: 1095.0, y: 485.0 }
  }
}

table feat(dare: Dare) -> Feat {
  :lightning => :speed(4.0)
  :yawn      => :gape(90.0)
  else       => :nothing
}

// A feat is judged by the figure that the page shows, which is rounded.
pub fn Dare.is_won_by(self, flight: Snap, outcome: Outcome, sponge: Point) -> Bool {
  if outcome is not :caught(_, _) or sponge != @sponge() { return false }
  match feat(self) {
    :nothing => true
    :speed(least) => flight.top_speed().round_to(1) >= least
    :gape(least) => flight.widest_gape().round() >= least
  }
}
