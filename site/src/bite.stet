// What a snap does to the sponge.
import ./design { Bar }
import ./geometry { Point, distance, distance_to_segment, polar, sidedness, turn }
import ./pose { Pose }
import ./snap { Snap }

pub const sponge_radius = 26.0

// The sponge is soft, so the jaws can press this far into it and still slide past.
const give_mm = 18.0
const knocked_mm = 110.0

const biting_bars: List<Bar> = [:cheek, :upper_jaw, :lower_jaw]

// A place in the mouth, which moves with the jaws. It's `depth` from the hinge, and `share` of the
// way round from the upper teeth to the lower. Under the arch of the upper jaw, it's `lift` degrees
// above the upper teeth.
pub data Seat { depth: F64, share: F64 = 0.0, lift: F64 = 0.0 }

// `ms` is when the sponge starts to move.
pub type Outcome =
  | missed(by_mm: F64)
  | knocked(ms: F64, to: Point)
  | slipped(ms: F64, seat: Seat)
  | caught(ms: F64, seat: Seat)

// A sponge that's touched while it's between both jaws is carried along, and is caught if they then
// close far enough to squeeze it. Any other touch knocks it away.
pub fn judge(flight: Snap, sponge: Point) -> Outcome {
  var nearest = F64.infinity(), knock: Outcome? = none
  for frame in flight.frames {
    gap = clearance(frame.pose, sponge)
    nearest = min(nearest, gap)
    if gap > 0.0 { continue }

    if seat_in(frame.pose, sponge) is some(seat) {
      is_squeezed = seat.room(flight.end().pose) < 2.0 * sponge_radius
      return if is_squeezed { :caught(frame.ms, seat) } else { :slipped(frame.ms, seat) }
    }

    if knock is none {
      away = (sponge - frame.pose.joint(:hinge)).heading()
      knock = :knocked(frame.ms, sponge + polar(away, knocked_mm))
    }

    if gap < -give_mm { break }
  }

  if knock is some(knocked) { return knocked }

  // Jaws with a high arch can shut round a sponge without touching it.
  last = flight.end()
  if flight.shuts and seat_in(last.pose, sponge) is some(seat) { return :caught(last.ms, seat) }
  :missed(nearest)
}

fn clearance(now: Pose, sponge: Point) -> F64 {
  var nearest = F64.infinity()
  for bar in biting_bars {
    nearest = min(nearest, distance_to_segment(sponge, now.at(bar.from), now.at(bar.to)))
  }

  nearest - sponge_radius
}

// It's none if the sponge isn't between the jaws, or is beyond the end of the shorter one.
fn seat_in(now: Pose, sponge: Point) -> Seat? {
  hinge = now.joint(:hinge)
  angle = turn(upper_heading(now), (sponge - hinge).heading())
  depth = distance(hinge, sponge)
  reach = min(distance(hinge, now.joint(:upper_tip)), distance(hinge, now.joint(:lower_tip)))
  if depth > reach + sponge_radius / 2.0 { return none }
  if 0.0 < angle < now.gape() { return Seat { depth, share: angle / now.gape() } }
  if angle <= 0.0 and is_below_roof(now, sponge) { Seat { depth, lift: -angle } } else { none }
}

// The cheek bar and the upper jaw are the roof of the mouth.
fn is_below_roof(now: Pose, point: Point) -> Bool {
  [Bar.cheek, Bar.upper_jaw].all(bar => sidedness(now.at(bar.from), now.at(bar.to), point) >= 0.0)
}

pub fn Seat.heading(self, now: Pose) -> F64 { upper_heading(now) + @share * now.gape() - @lift }

pub fn Seat.place(self, now: Pose) -> Point { now.joint(:hinge) + polar(@heading(now), @depth) }

// How wide the mouth is there, in millimeters.
pub fn Seat.room(self, now: Pose) -> F64 { @depth * now.gape().to_radians() }

fn upper_heading(now: Pose) -> F64 { (now.joint(:upper_tip) - now.joint(:hinge)).heading() }
