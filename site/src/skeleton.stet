// The bars, bands and teeth.
import ./bands
import ./design { Band, Bar, Tuning }
import ./flesh
import ./geometry { Point, distance }
import ./pose { Pose }
import ./svg
import ./teeth

pub view Cartilage(bar: Bar, now: Pose, is_lit: Bool, is_refused: Bool) {
  ends = svg.points([now.at(bar.from), now.at(bar.to)])

  // A bar takes no focus, so without a handler the tank would take over its pointer at once.
  <g
    class="bar"
    class.lit={is_lit}
    class.refused={is_refused}
    data-bar={bar.name}
    on.pointerdown={}
  >
    <title>{bar.label}</title>
    <polyline class="halo" points={ends}/>
    <polyline class="edge" points={ends} stroke-width={flesh.bar_width}/>
    <polyline class="core" points={ends}/>
    if is_refused { <polyline class="stripes" points={ends}/> }
  </g>
}

// A band gets thinner as it's stretched, and goes wavy when it's slack.
pub view Ligament(band: Band, tuning: Tuning, now: Pose, is_lit: Bool) {
  (peg, joint) = (now.pivot(band.peg), now.joint(band.joint))
  stretch = bands.stretch(tuning, band, now)

  if is_lit {
    <polyline class="halo lit" points={svg.points([peg, joint])}/>
  }
  <path
    class="band"
    class.lit={is_lit}
    class.slack={stretch < 0.0}
    data-band={band.name}
    transform={svg.along(peg, joint)}
    d={wave(distance(peg, joint), flesh.sway(tuning, band, stretch))}
    stroke-width={flesh.girth(tuning, band, stretch)}
  />
}

fn wave(length: F64, sway: F64) -> Text {
  // A curve gets only halfway to its control point.
  height = 2.0 * sway
  var path = "M0,0 Q{svg.xy(Point { x: length / 10.0, y: height })} {(length / 5.0).to_fixed(2)},0"
  for crest in 2..=5 { path.add(" T{(length * F64(crest) / 5.0).to_fixed(2)},0") }
  path
}

pub view Teeth(plan: design.Design, now: Pose) {
  for bar in [Bar.upper_jaw, Bar.lower_jaw] {
    <path
      class="teeth"
      transform={svg.along(now.at(bar.from), now.at(bar.to))}
      d={fangs(plan.length(bar), teeth.side(bar))}
    />
  }
}

fn fangs(jaw_length: F64, side: F64) -> Text {
  var path = ""
  for tooth in teeth.row(jaw_length) {
    out = sided([tooth.front_bend - tooth.root, tooth.point - tooth.root], side)
    home = sided([tooth.back_bend - tooth.point, tooth.heel - tooth.point], side)
    path.add("M{sided([tooth.root], side)} q{out} q{home} Z ")
  }

  path
}

fn sided(points: [Point], side: F64) -> Text {
  svg.points(points.map(point => Point { x: point.x, y: side * point.y }))
}
