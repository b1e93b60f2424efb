// What the jaws are doing from moment to moment.
import ./snap { Snap }

// How long the jaws stay clenched after a bite, in milliseconds.
pub const clench_ms = 650.0

// While they relax, the jaws cover about two thirds of the way to rest in this many milliseconds.
const relax_ms = 170.0

// A snap is over in a fifth of a second, so it's usually shown slowed down.
pub table Pace | label: Str  | slowdown: F64 {
  real         | "Real time" | 1.0
  slow         | "Slow"      | 4.0
  crawl        | "Very slow" | 16.0
}

pub type Motion =
  | resting
  | held(notch: Int)
  | flying(Frozen<Snap>, ms: F64)
  | clenched(Frozen<Snap>, ms: F64)
  | relaxing(position: F64)

pub fn Motion.notch(self, rest: Int) -> Int {
  match self {
    :resting => rest
    :held(notch) => notch
    :flying(flight, ms) => flight.at(ms).notch
    :clenched(flight, _) => flight.end().notch
    :relaxing(position) => position.round().to_int_clamped()
  }
}

pub fn Motion.is_animated(self) -> Bool { self is not (:resting | :held(_)) }

// The motion after `elapsed` milliseconds by the visitor's clock.
pub fn Motion.after(self, elapsed: F64, pace: Pace, rest: Int) -> Motion {
  match self {
    :resting | :held(_) => self
    :flying(flight, ms) => {
      if ms < flight.end().ms { return :flying(flight, ms + elapsed / pace.slowdown) }
      if flight.shuts { :clenched(flight, 0.0) } else { :relaxing(F64(flight.end().notch)) }
    }
    :clenched(flight, ms) if ms < clench_ms => :clenched(flight, ms + elapsed)
    :clenched(flight, _) => :relaxing(F64(flight.end().notch))
    :relaxing(position) => {
      gap = (position - F64(rest)) * (-elapsed / relax_ms).exp()
      if gap.abs() < 1.0 { :resting } else { :relaxing(F64(rest) + gap) }
    }
  }
}
