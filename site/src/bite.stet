// What a snap does to the sponge.
import ./design { Bar }
import ./geometry { Point, distance, distance_to_segment, polar, turn }
import ./pose { Pose }
import ./snap { Frame, Snap }

pub const sponge_radius = 26.0
const knocked_mm = 110.0

const biting_bars: List<Bar> = [:cheek, :upper_jaw, :lower_jaw]

// A place in the mouth, which moves with the jaws. It's `depth` from the hinge, and `share` of the
// way round from the upper teeth to the lower.
pub data Seat { depth: F64, share: F64 }

// `ms` is when the jaws first touch the sponge.
pub type Outcome =
  | missed(by_mm: F64)
  | knocked(ms: F64, to: Point)
  | slipped(ms: F64, seat: Seat)
  | caught(ms: F64, seat: Seat)

pub fn judge(flight: Snap, sponge: Point) -> Outcome {
  var nearest = F64.infinity()
  for frame in flight.frames {
    gap = clearance(frame.pose, sponge)
    if gap <= 0.0 { return after_touching(frame, flight.end().pose, sponge) }
    nearest = min(nearest, gap)
  }

  :missed(nearest)
}

fn clearance(now: Pose, sponge: Point) -> F64 {
  var nearest = F64.infinity()
  for bar in biting_bars {
    nearest = min(nearest, distance_to_segment(sponge, now.at(bar.from), now.at(bar.to)))
  }

  nearest - sponge_radius
}

// A sponge that's between both jaws when they touch it is carried along, and is caught if they then
// close far enough to squeeze it.
fn after_touching(touch: Frame, last: Pose, sponge: Point) -> Outcome {
  (now, hinge) = (touch.pose, touch.pose.joint(:hinge))
  bearing = (sponge - hinge).heading()
  angle = turn(upper_heading(now), bearing)
  depth = distance(hinge, sponge)
  reach = min(distance(hinge, now.joint(:upper_tip)), distance(hinge, now.joint(:lower_tip)))
  if not (0.0 < angle < now.gape()) or depth > reach + sponge_radius / 2.0 {
    return :knocked(touch.ms, sponge + polar(bearing, knocked_mm))
  }

  seat = Seat { depth, share: angle / now.gape() }
  if seat.room(last) < 2.0 * sponge_radius { return :caught(touch.ms, seat) }
  :slipped(touch.ms, seat)
}

pub fn Seat.heading(self, now: Pose) -> F64 { upper_heading(now) + @share * now.gape() }

pub fn Seat.place(self, now: Pose) -> Point { now.joint(:hinge) + polar(@heading(now), @depth) }

// How wide the mouth is there, in millimeters.
pub fn Seat.room(self, now: Pose) -> F64 { @depth * now.gape().to_radians() }

fn upper_heading(now: Pose) -> F64 { (now.joint(:upper_tip) - now.joint(:hinge)).heading() }
