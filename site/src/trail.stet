// The ghost trail, which shows the path of the teeth.
import ./bench
import ./design { Joint }
import ./exhibit
import ./geometry { Point }
import ./linkage { Linkage }
import ./motion
import ./pose { Pose }
import ./snap { Snap }
import ./svg

pub const tips: List<Joint> = [:upper_tip, :lower_tip]
const jawline: List<Joint> = [:upper_tip, :knuckle, :hinge, :lower_tip]

// Dots mark equal steps of time, so they spread out where the teeth are fast.
const ms_between_dots = 10.0
const ms_between_ghosts = 20.0

// The full pull that the dots are for. In a glide, it's that of the jaws which are on their way.
live dotted_snap = if exhibit.is_gliding {
  snap.release(exhibit.pictured_jaws, exhibit.pictured_jaws.back)
} else {
  bench.full_snap
}

// Where a joint goes over the whole stroke.
pub fn path_of(jaws: Linkage, joint: Joint) -> Text {
  var places = List<Point>()
  for notch in jaws.back..jaws.front by 4 { places.push(jaws.pose(notch).joint(joint)) }
  places.push(jaws.pose(jaws.front).joint(joint))
  svg.points(places)
}

// The poses that a strobe light would catch. Each comes once, so a slow snap can't have too many.
fn strobe(flight: Snap, interval_ms: F64, until_ms: F64) -> List<Pose> {
  last_ms = min(until_ms, flight.end().ms)
  flight.frames.filter_map(frame => {
    next_flash = (frame.ms / interval_ms).ceil() * interval_ms
    is_caught = next_flash <= last_ms and flight.at(next_flash).notch == frame.notch
    if is_caught { some(frame.pose) } else { none }
  })
}

pub view Trail() {
  <g class="trail">
    for tip in tips { <Track tip={tip}/> }
    <Afterimages/>
  </g>
}

view Track(tip: Joint) {
  live path = path_of(exhibit.pictured_jaws, tip)

  if exhibit.pictured_jaws != bench.goblin_shark {
    <polyline class="natural {tip.name}" points={path_of(bench.goblin_shark, tip)}/>
  }
  <polyline class="glow" points={@path}/>
  <polyline class="path {tip.name}" points={@path}/>
  for i, flash in strobe(@dotted_snap, ms_between_dots, F64.infinity()) key i {
    <circle class="flash {tip.name}" r="3.5" transform={svg.moved_to(flash.joint(tip))}/>
  }
}

view Afterimages() {
  live flashes: List<Pose> = match exhibit.doing {
    :flying(flight, ms) => strobe(flight, ms_between_ghosts, ms)
    :clenched(flight, _) => strobe(flight, ms_between_ghosts, F64.infinity())
    else => []
  }

  live fade = if exhibit.doing is :clenched(_, ms) { 1.0 - ms / motion.clench_ms } else { 1.0 }

  for i, flash in @flashes key i {
    <polyline
      class="afterimage"
      opacity={max(@fade, 0.0) * 0.45 * F64(i + 1) / F64(@flashes.size)}
      points={svg.points(jawline.map(joint => flash.joint(joint)))}
    />
  }
}
