// The flight of the jaws, from being let go until they shut, hit their stop, or run out of energy
// or time.
import ./bands
import ./design { Joint }
import ./geometry { distance, distance_squared }
import ./linkage { Linkage }
import ./pose { Pose }

// Each joint carries this many kilograms of jaw and water. The figure is chosen to give the goblin
// shark the top speed that was measured in the real one.
const joint_mass = 0.4

// The water takes this share of the jaws' energy for each meter that they move.
const drag = 1.0

// A feeble snap is cut short after this much of the shark's time.
const longest_ms = 2000.0

// One notch of a flight. `speed` is that of the upper teeth as they arrive, in meters per second.
pub data Frame { notch: Int, pose: Pose, ms: F64, speed: F64 }

pub type Snap { pub readonly frames: List<Frame>, pub readonly shuts: Bool }
  claim @frames.size > 0
  // The jaws pass through every notch on their way, and skip none.
  claim every i in 1..@frames.size { @frames[i].notch == @frames[i - 1].notch + 1 }

// The linkage has only one way to move, so its speed at each notch follows from its energy.
pub fn release(jaws: Linkage, from: Int) -> Snap {
  claim every frame in result.frames { frame.ms <= 2000.0 }
  claim every frame in result.frames { identical(frame.pose, jaws.pose(frame.notch)) }
  claim result.start().notch == from.clamp(jaws.back, jaws.front)
    and result.end().notch <= jaws.front
  claim result.shuts == (jaws.shuts() and result.end().notch == jaws.front)

  tuning = jaws.design.bands
  start = from.clamp(jaws.back, jaws.front)
  var frames: List<Frame> = [Frame { notch: start, pose: jaws.pose(start), ms: 0.0, speed: 0.0 }]
  var joules = 0.0
  for notch in start + 1..=jaws.front {
    last = frames[frames.size - 1]
    next = jaws.pose(notch)
    meters = travel(last.pose, next)
    joules_left =
      joules * (-drag * meters).exp() + bands.energy(tuning, last.pose) - bands.energy(tuning, next)
    if joules_left <= 0.0 { break }

    ms = 1000.0 * meters / ((pace(joules) + pace(joules_left)) / 2.0)
    if not (last.ms + ms <= longest_ms) { break }

    speed = distance(last.pose.joint(:upper_tip), next.joint(:upper_tip)) / ms
    frames.push(Frame { notch, pose: next, ms: last.ms + ms, speed })
    joules = joules_left
  }

  shuts = jaws.shuts() and frames[frames.size - 1].notch == jaws.front
  Snap { frames, shuts }
}

// How far the joints move in meters, taken together as the root of the sum of their squares.
fn travel(from: Pose, to: Pose) -> F64 {
  Joint.all.sum(joint => distance_squared(from.joint(joint), to.joint(joint))).sqrt() / 1000.0
}

fn pace(joules: F64) -> F64 { (2.0 * joules / joint_mass).sqrt() }

pub fn Snap.start(self) -> read Frame { @frames[0] }
pub fn Snap.end(self) -> read Frame { @frames[@frames.size - 1] }

// The last frame that has been reached after this many milliseconds.
pub fn Snap.at(self, ms: F64) -> read Frame {
  @frames[max(@frames.partition_point(frame => frame.ms <= ms), 1) - 1]
}

// The farthest that the upper teeth get from where they started, in millimeters.
pub fn Snap.thrust(self) -> F64 {
  origin = @start().pose.joint(:upper_tip)
  @greatest(frame => distance(origin, frame.pose.joint(:upper_tip)))
}

pub fn Snap.top_speed(self) -> F64 { @greatest(frame => frame.speed) }
pub fn Snap.widest_gape(self) -> F64 { @greatest(frame => frame.pose.gape()) }

fn Snap.greatest(self, measure: fn(Frame) -> F64) -> F64 {
  var most = 0.0
  for frame in @frames { most = max(most, measure(frame)) }
  most
}
