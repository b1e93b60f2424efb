// Points in the plane, and the two constructions that the whole linkage is built from.

// Two bars that share a joint stay at least 5° away from lying in line. This is the sine of that.
const least_bend = 0.087

// Their other ends stay this far apart, since the joint would whirl round as those passed close by.
const closest_ends = 20.0

// A position or a displacement in millimeters, with x toward the snout and y downward.
pub data Point { x: F64 = 0.0, y: F64 = 0.0 }
pub Point is vector

pub fn Point.length(self) -> F64 { (@x * @x + @y * @y).sqrt() }

// The direction in degrees, clockwise from straight ahead.
pub fn Point.heading(self) -> F64 { @y.atan2(@x).to_degrees() }

// How far to turn clockwise from one heading to another, from -180 to 180 degrees.
pub fn turn(from: F64, to: F64) -> F64 { (to - from + 180.0).floor_mod(360.0) - 180.0 }

// The proofs about rounding need some bound on coordinates. This one is well outside the tank.
pub fn Point.is_nearby(self) -> Bool { @x.abs() <= 2000.0 and @y.abs() <= 2000.0 }

pub fn distance(a: Point, b: Point) -> F64 { (b - a).length() }

// The point that's this share of the way from `a` to `b`.
pub fn between(a: Point, b: Point, share: F64) -> Point { a + (b - a) * share }

pub fn distance_to_segment(point: Point, a: Point, b: Point) -> F64 {
  (way, offset) = (b - a, point - a)
  share = (way.x * offset.x + way.y * offset.y) / distance_squared(a, b)
  distance(point, between(a, b, share.clamp(0.0, 1.0)))
}

pub fn polar(heading: F64, length: F64) -> Point {
  Point { x: heading.to_radians().cos(), y: heading.to_radians().sin() } * length
}

pub fn distance_squared(a: Point, b: Point) -> F64 {
  (b.x - a.x) * (b.x - a.x) + (b.y - a.y) * (b.y - a.y)
}

// Whether the points are this far apart. For a length of 40 mm or more, the slack that's left for
// rounding is about a ten-thousandth of a millimeter.
pub fn are_apart_by(a: Point, b: Point, length: F64) -> Bool {
  (distance_squared(a, b) - length * length).abs() <= 0.01
}

// This is positive if `point` is on the right of someone who walks from `a` to `b`, and negative
// for its mirror image.
pub fn sidedness(a: Point, b: Point, point: Point) -> F64 {
  (b.x - a.x) * (point.y - a.y) - (b.y - a.y) * (point.x - a.x)
}

// The far end of a bar that leaves `start` on a heading in degrees.
pub fn extend(start: Point, heading: F64, length: F64) -> Point {
  require start.is_nearby(), 40.0 <= length <= 500.0
  claim are_apart_by(start, result, length)

  way = direction(heading)
  Point { x: start.x + way.x * length, y: start.y + way.y * length }
}

// The cosine and the sine of an angle in degrees.
fn direction(degrees: F64) -> Point {
  claim is_unit(result)

  unit(degrees.to_radians().cos(), degrees.to_radians().sin())
}

spec fn is_unit(way: Point) -> Bool {
  way.x.abs() <= 1.1 and way.y.abs() <= 1.1 and (way.x * way.x + way.y * way.y - 1.0).abs() <= 1e-12
}

// Even a cosine and a sine are scaled by this, so that no proof rests on how exact they are.
fn unit(x: F64, y: F64) -> Point {
  spec length = (x * x + y * y).sqrt()

  claim is_unit(result)
  claim (result.x * length - x).abs() <= 1e-9 and (result.y * length - y).abs() <= 1e-9

  if not (x.abs() <= 4000.0 and y.abs() <= 4000.0) { panic("a heading isn't a number") }
  size = (x * x + y * y).sqrt()
  if size < 0.5 { panic("a heading has no direction") }
  Point { x: x / size, y: y / size }
}

// Someone who walks from `from` to `corner` finds `tip` at `length` from there, and `degrees` to
// the right of straight on, to a thousandth of a millimeter.
pub spec fn is_bent_by(from: Point, corner: Point, tip: Point, degrees: F64, length: F64) -> Bool {
  is_turned_by(unit(corner.x - from.x, corner.y - from.y), direction(degrees), corner, tip, length)
}

spec fn is_turned_by(ahead: Point, bend: Point, corner: Point, tip: Point, length: F64) -> Bool {
  (dx, dy) = (tip.x - corner.x, tip.y - corner.y)
  (ahead.x * dx + ahead.y * dy - bend.x * length).abs() <= 0.001
    and (ahead.x * dy - ahead.y * dx - bend.y * length).abs() <= 0.001
}

// The far end of a bar that's fused at `corner` to the one from `from`, with a bend in degrees.
pub fn fuse(from: Point, corner: Point, degrees: F64, length: F64) -> Point {
  require corner.is_nearby(), 40.0 <= length <= 500.0
  claim are_apart_by(corner, result, length)
  claim is_bent_by(from, corner, result, degrees, length)

  veer(unit(corner.x - from.x, corner.y - from.y), direction(degrees), corner, length)
}

fn veer(ahead: Point, bend: Point, corner: Point, length: F64) -> Point {
  require corner.is_nearby(), 40.0 <= length <= 500.0
  proved require is_unit(ahead) and is_unit(bend)
  claim are_apart_by(corner, result, length)
  claim is_turned_by(ahead, bend, corner, result, length)

  way = Point { x: ahead.x * bend.x - ahead.y * bend.y, y: ahead.y * bend.x + ahead.x * bend.y }
  Point { x: corner.x + way.x * length, y: corner.y + way.y * length }
}

// By the law of cosines, the bars reach each other at an angle whose cosine is within this bound.
spec fn make_triangle(a: Point, a_length: F64, b: Point, b_length: F64, cosine: F64) -> Bool {
  span = distance_squared(a, b)
  span >= 400.0
    and (a_length * a_length + b_length * b_length - span).abs()
      <= 2.0 * cosine * a_length * b_length
}

// Their ends are 20 mm apart or more, and the bars would be at least 5.1° from lying in line.
pub spec fn meet_easily(a: Point, a_length: F64, b: Point, b_length: F64) -> Bool {
  make_triangle(a, a_length, b, b_length, 0.99604)
}

// Where a bar from `a` meets a bar from `b`. There are two such places, each the other's mirror
// image, and this is always the one on the right of the line from `a` to `b`. It's none if the bars
// don't reach each other, or lie so nearly in line that a real joint could slip through.
pub fn meet(a: Point, a_length: F64, b: Point, b_length: F64) -> Point? {
  require a.is_nearby(), b.is_nearby(), 40.0 <= a_length <= 500.0, 40.0 <= b_length <= 500.0
  claim if result is some(joint) {
    are_apart_by(a, joint, a_length) and are_apart_by(b, joint, b_length)
  }

  claim if result is some(joint) { sidedness(a, b, joint) > 0.0 }

  (dx, dy) = (b.x - a.x, b.y - a.y)
  span = dx * dx + dy * dy
  if not (closest_ends * closest_ends <= span <= 1e6) { return none }

  // Both `along` and `aside` are fractions of the distance from `a` to `b`.
  along = (a_length * a_length - b_length * b_length + span) / (2.0 * span)
  aside_squared = a_length * a_length / span - along * along
  if aside_squared < 1e-5 { return none }
  aside = aside_squared.sqrt()
  if aside * span < least_bend * a_length * b_length { return none }

  offset = Point { x: along * dx - aside * dy, y: along * dy + aside * dx }
  proof law_of_cosines(a, a_length, b, b_length, offset)
  Point { x: a.x + offset.x, y: a.y + offset.y }
}

// What an offset from `a` has to be like for the joint to land in the right place, after rounding.
proof fn law_of_cosines(a: Point, a_length: F64, b: Point, b_length: F64, offset: Point) {
  spec forward = offset.x * (b.x - a.x) + offset.y * (b.y - a.y)
  spec wanted = a_length * a_length - b_length * b_length + distance_squared(a, b)
  spec joint = Point { x: a.x + offset.x, y: a.y + offset.y }

  require a.is_nearby(), b.is_nearby(), 40.0 <= a_length <= 500.0, 40.0 <= b_length <= 500.0
  require offset.x.abs() <= 1e6, offset.y.abs() <= 1e6
  require (offset.x * offset.x + offset.y * offset.y - a_length * a_length).abs() <= 0.004
  require (2.0 * forward - wanted).abs() <= 0.004
  require (b.x - a.x) * offset.y - (b.y - a.y) * offset.x >= 0.1

  claim are_apart_by(a, joint, a_length) and are_apart_by(b, joint, b_length)
  claim sidedness(a, b, joint) > 0.0
}

// Bars that can meet easily always do, and those within 4.9° of lying in line never do.
pub proof fn bars_meet_at_an_angle(a: Point, a_length: F64, b: Point, b_length: F64) {
  spec have_met = meet(a, a_length, b, b_length) is not none

  require a.is_nearby(), b.is_nearby(), 40.0 <= a_length <= 500.0, 40.0 <= b_length <= 500.0

  claim if meet_easily(a, a_length, b, b_length) { have_met }
  claim if have_met { make_triangle(a, a_length, b, b_length, 0.9963) }

  span = distance_squared(a, b)
  if 400.0 <= span <= 1e6 { sine_and_cosine(a_length, b_length, span) }
}

// `meet` tests the sine of the angle between the bars, and the claims speak of its cosine.
proof fn sine_and_cosine(a_length: F64, b_length: F64, span: F64) {
  spec along = (a_length * a_length - b_length * b_length + span) / (2.0 * span)
  spec aside_squared = a_length * a_length / span - along * along
  spec excess = a_length * a_length + b_length * b_length - span
  spec is_refused =
    aside_squared < 1e-5 or aside_squared.sqrt() * span < least_bend * a_length * b_length

  require 40.0 <= a_length <= 500.0, 40.0 <= b_length <= 500.0, 400.0 <= span <= 1e6

  claim if is_refused { excess.abs() > 2.0 * 0.99604 * a_length * b_length }
  claim if not is_refused { excess.abs() <= 2.0 * 0.9963 * a_length * b_length }

  cosine = excess / (2.0 * a_length * b_length)
  scale = span / (a_length * b_length)
  sine_squared = aside_squared * scale * scale
  prove (sine_squared + cosine * cosine - 1.0).abs() <= 1e-6
  prove if cosine.abs() <= 1.0 { scale <= 27.1 }
  if aside_squared < 1e-5 {
    prove if cosine.abs() <= 1.0 { sine_squared <= 0.0076 }
  } else {
    sine = aside_squared.sqrt() * span / (a_length * b_length)
    prove (sine * sine - sine_squared).abs() <= 1e-6
    if is_refused { prove sine <= 0.08701 } else { prove sine >= 0.08699 }
  }

  if is_refused { prove cosine.abs() >= 0.9961 } else { prove cosine.abs() <= 0.99625 }
}
