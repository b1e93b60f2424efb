// The state of the sponge.
import ./bite { Outcome }
import ./geometry { Point }
import ./pose { tank_height, tank_width }
import ./snap { Snap }

const margin = 40.0

// The sponge drifts back here after every snap.
pub var home = Point { x: 905.0, y: 430.0 }

// What the latest snap does to the sponge. It's known as soon as the jaws are let go.
pub var outcome: Outcome? = none

pub fn snap_at(flight: Snap) { @outcome = bite.judge(flight, @home) }

pub fn forget_outcome() { @outcome = none }

pub fn move_to(wanted: Point) {
  @outcome = none
  @home = Point {
    x: wanted.x.clamp(margin, tank_width - margin),
    y: wanted.y.clamp(margin, tank_height - margin),
  }
}
