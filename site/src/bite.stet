// What a snap does to the sponge.
//
// The sponge is soft, so there are two measures. Its `dent` is how far the middle of a bar presses
// into it. That decides whether the bars seize it, since the teeth just sink in meanwhile. Its
// `clearance` is from the teeth and the bars as they're drawn. That decides whether it's touched at
// all, so that no touch which can be seen is called a miss.
import ./design { Bar }
import ./flesh
import ./geometry { Point, distance, distance_to_segment, polar, sidedness, turn }
import ./pose { Pose }
import ./snap { Frame, Snap }
import ./teeth

pub const sponge_radius = 26.0

// A bar can dent the sponge by this much and still slide past.
const give_mm = 18.0
const knocked_mm = 110.0

const biting_bars: List<Bar> = [:cheek, :upper_jaw, :lower_jaw]

// A place in the mouth, which moves with the jaws. It's `depth` from the hinge, and `share` of the
// way round from the upper teeth to the lower. Under the arch of the upper jaw, it's `lift` degrees
// above the upper teeth.
pub data Seat { depth: F64, share: F64 = 0.0, lift: F64 = 0.0 }

// `ms` is when the sponge starts to move.
pub type Outcome =
  | missed(by_mm: F64)
  | knocked(ms: F64, to: Point)
  | slipped(ms: F64, seat: Seat)
  | caught(ms: F64, seat: Seat)

// The verdict is the first of these that applies.
pub fn judge(flight: Snap, sponge: Point) -> Outcome {
  // A miss touched nothing in any frame, and no frame came nearer than it says.
  claim if result is :missed(by_mm) {
    every frame in flight.frames { 0.0 < by_mm <= clearance(frame.pose, sponge) }
  }

  // 1. A sponge that the bars get into the mouth is carried along, whatever touched it first.
  contact = contact_with_bars(flight, sponge)
  if contact is :seized(ms, seat) { return carry(flight, ms, seat) }

  // 2. Jaws with a high arch can shut round a sponge that no bar has dented, which catches it.
  last = flight.end()
  if contact is :clear and flight.shuts and seat_in(last.pose, sponge) is some(seat) {
    return :caught(last.ms, seat)
  }

  // 3. Otherwise the first touch carries it along if it's in the mouth, or else knocks it away.
  var least_clearance = F64.infinity()
  for frame in flight.frames {
    millimeters = clearance(frame.pose, sponge)
    if not (millimeters > 0.0) { return after_touch(flight, frame, sponge) }
    least_clearance = min(least_clearance, millimeters)
  }

  // 4. A sponge that nothing touches is missed.
  :missed(least_clearance)
}

// What the bars alone do to the sponge. They seize it if they dent it while it's in the mouth.
// Outside the mouth they may brush it and go on, but a dent that's more than its give shoves it.
type Contact = seized(ms: F64, seat: Seat) | shoved | brushed | clear

fn contact_with_bars(flight: Snap, sponge: Point) -> Contact {
  var so_far = Contact.clear
  for frame in flight.frames {
    millimeters = dent(frame.pose, sponge)
    if millimeters < 0.0 { continue }
    if seat_in(frame.pose, sponge) is some(seat) { return :seized(frame.ms, seat) }
    if millimeters > give_mm { return :shoved }
    so_far = :brushed
  }

  so_far
}

fn after_touch(flight: Snap, frame: Frame, sponge: Point) -> Outcome {
  if seat_in(frame.pose, sponge) is some(seat) { return carry(flight, frame.ms, seat) }
  away = (sponge - frame.pose.joint(:hinge)).heading()
  :knocked(frame.ms, sponge + polar(away, knocked_mm))
}

// A sponge that's carried along is caught if the jaws close far enough to squeeze it.
fn carry(flight: Snap, ms: F64, seat: Seat) -> Outcome {
  is_squeezed = seat.room(flight.end().pose) < 2.0 * sponge_radius
  if is_squeezed { :caught(ms, seat) } else { :slipped(ms, seat) }
}

// How far the middle of the nearest bar is inside the sponge. It's negative if that's outside.
fn dent(now: Pose, sponge: Point) -> F64 { sponge_radius - distance_to_bars(now, sponge) }

// From the edge of the sponge to the nearest tooth or jaw, as they're drawn.
fn clearance(now: Pose, sponge: Point) -> F64 {
  to_teeth =
    min(distance_to_teeth(now, :upper_jaw, sponge), distance_to_teeth(now, :lower_jaw, sponge))
  min(to_teeth, distance_to_bars(now, sponge) - flesh.bar_width / 2.0) - sponge_radius
}

fn distance_to_bars(now: Pose, point: Point) -> F64 {
  var nearest = F64.infinity()
  for bar in biting_bars {
    nearest = min(nearest, distance_to_segment(point, now.at(bar.from), now.at(bar.to)))
  }

  nearest
}

// This is to the outline of the row, which is too narrow for a sponge to fit inside.
fn distance_to_teeth(now: Pose, jaw: Bar, point: Point) -> F64 {
  (root, tip) = (now.at(jaw.from), now.at(jaw.to))

  // A jaw's length is a whole number, which the pose has only to within rounding. The number of
  // teeth goes by the length, so the least excess could add one that isn't drawn.
  length = distance(root, tip).round()
  (way, offset) = (tip - root, point - root)
  inward = sidedness(root, tip, point) * teeth.side(jaw)
  seen = Point { x: (way.x * offset.x + way.y * offset.y) / length, y: inward / length }

  corners = teeth.outline(length)
  var nearest = F64.infinity()
  for i, corner in corners {
    nearest = min(nearest, distance_to_segment(seen, corner, corners[(i + 1) % corners.size]))
  }

  nearest
}

// It's none if the sponge isn't between the jaws, or is beyond the end of the shorter one.
fn seat_in(now: Pose, sponge: Point) -> Seat? {
  hinge = now.joint(:hinge)
  angle = turn(upper_heading(now), (sponge - hinge).heading())
  depth = distance(hinge, sponge)
  reach = min(distance(hinge, now.joint(:upper_tip)), distance(hinge, now.joint(:lower_tip)))
  if depth > reach + sponge_radius / 2.0 { return none }
  if 0.0 < angle < now.gape() { return Seat { depth, share: angle / now.gape() } }
  if angle <= 0.0 and is_below_roof(now, sponge) { Seat { depth, lift: -angle } } else { none }
}

// The cheek bar and the upper jaw are the roof of the mouth.
fn is_below_roof(now: Pose, point: Point) -> Bool {
  [Bar.cheek, Bar.upper_jaw].all(bar => sidedness(now.at(bar.from), now.at(bar.to), point) >= 0.0)
}

pub fn Seat.heading(self, now: Pose) -> F64 { upper_heading(now) + @share * now.gape() - @lift }

pub fn Seat.place(self, now: Pose) -> Point { now.joint(:hinge) + polar(@heading(now), @depth) }

// How wide the mouth is there, in millimeters.
pub fn Seat.room(self, now: Pose) -> F64 { @depth * now.gape().to_radians() }

fn upper_heading(now: Pose) -> F64 { (now.joint(:upper_tip) - now.joint(:hinge)).heading() }
