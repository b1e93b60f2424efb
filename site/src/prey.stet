// The state of the sponge, and of the dares to catch it.
import ./bite { Outcome }
import ./dares { Dare }
import ./geometry { Point }
import ./pose { tank_height, tank_width }
import ./snap { Snap }

const margin = 40.0

// The sponge drifts back here after every snap.
pub var home = Dare.first_bite.sponge()

// What the latest snap does to the sponge. It's known as soon as the jaws are let go.
pub var outcome: Outcome? = none

pub var won = Set<Dare>()
var last_chosen = Dare.first_bite

// A dare is on only while the sponge is where the dare put it.
pub live dare: Dare? = if @home == @last_chosen.sponge() { @last_chosen } else { none }

pub fn snap_at(flight: Snap) { @outcome = bite.judge(flight, @home) }

// A catch counts only once its snap has played out.
pub fn score(flight: Snap) {
  verdict = @outcome else return
  for candidate in Dare.all {
    if candidate.is_won_by(flight, verdict, @home) { @won.add(candidate) }
  }
}

pub fn take_on(chosen: Dare) {
  move_to(chosen.sponge())
  @last_chosen = chosen
}

pub fn forget_outcome() { @outcome = none }

// A bite may have left the sponge within the margin, and a drag `from` there can stay that near.
pub fn move_to(wanted: Point, from: Point = Point { x: margin, y: margin }) {
  @outcome = none
  @home = Point {
    x: wanted.x.clamp(min(margin, from.x), max(tank_width - margin, from.x)),
    y: wanted.y.clamp(min(margin, from.y), max(tank_height - margin, from.y)),
  }
}

pub fn put_down() { move_to(@home) }
