// The state of the sponge, and of the dares to catch it.
import ./bite { Outcome }
import ./dares { Dare }
import ./geometry { Point }
import ./pose { tank_height, tank_width }
import ./snap { Snap }

// The sponge's home is at least this far from the glass.
const margin = 40.0

// The sponge drifts back here after every snap.
pub var home = Dare.first_bite.sponge()

// `from` is where the sponge was drawn when it was picked up, which a bite may have made far from
// its home.
data Drag { from: Point, old_home: Point }
var drag: Drag? = none

// What the latest snap does to the sponge. It's known as soon as the jaws are let go.
pub var outcome: Outcome? = none

pub var won = Set<Dare>()
var last_chosen = Dare.first_bite

// A dare is on only while the sponge is where the dare put it.
pub live dare: Dare? = if @home == @last_chosen.sponge() { @last_chosen } else { none }

pub fn snap_at(flight: Snap) { @outcome = bite.judge(flight, @home) }

// A catch counts only once its snap has played out.
pub fn score(flight: Snap) {
  verdict = @outcome else return
  for candidate in Dare.all {
    if candidate.is_won_by(flight, verdict, @home) { @won.add(candidate) }
  }
}

pub fn take_on(chosen: Dare) {
  move_to(chosen.sponge())
  @last_chosen = chosen
}

pub fn forget_outcome() { @outcome = none }

pub fn nudge(shift: Point) { move_to(clear_of_glass(@home + shift)) }

pub fn pick_up(place: Point) {
  @drag = Drag { from: place, old_home: @home }
  move_to(place)
}

pub fn drag_by(shift: Point) {
  from = @drag?.from else panic("the sponge hasn't been picked up")
  wanted = from + shift

  // A bite may have left the sponge inside the margin, and it can then stay that near the glass.
  move_to(Point {
    x: wanted.x.clamp(min(margin, from.x), max(tank_width - margin, from.x)),
    y: wanted.y.clamp(min(margin, from.y), max(tank_height - margin, from.y)),
  })
}

// These two end a drag, if there is one.
pub fn put_down() {
  if @drag.take() is not none { move_to(clear_of_glass(@home)) }
}

pub fn put_back() {
  if @drag.take() is some(ended) { move_to(ended.old_home) }
}

fn move_to(place: Point) { (@home, @outcome) = (place, none) }

fn clear_of_glass(place: Point) -> Point {
  Point {
    x: place.x.clamp(margin, tank_width - margin),
    y: place.y.clamp(margin, tank_height - margin),
  }
}
