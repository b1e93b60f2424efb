// The ring that draws the jaws back. It slides along a rail, and has a cord to the hinge.
import ./bench
import ./exhibit
import ./geometry { Point }
import ./hand
import ./pins
import ./svg

fn on_rail(notch: Int) -> Point { Point { x: 240.0 + F64(notch), y: 622.0 } }

// Up is forward, as on any slider. A press is worth ten notches.
fn press_key(event: KeyEvent) {
  shift = pins.arrow(event) else return
  hand.tug(if shift.x > 0.0 or shift.y < 0.0 { 10 } else { -10 })
}

pub view Ring() {
  (place, stop, home) =
    (on_rail(exhibit.notch), on_rail(bench.built_jaws.back), on_rail(exhibit.rest))

  <g class="pull" class.away={exhibit.doing is (:flying(_, _) | :clenched(_, _))}>
    <polyline class="rail" points={svg.points([stop, home])}/>
    if place.x < home.x {
      <polyline class="drawn" points={svg.points([place, home])}/>
    }
    <polyline class="cord" points={svg.points([place, exhibit.now.joint(:hinge)])}/>
    if stop.x < home.x {
      <path class="arrow" d="M12,-8 l-9,8 l9,8 m14,-16 l-9,8 l9,8" transform={svg.moved_to(stop)}/>
      <text x={(stop.x + home.x) / 2.0} y="680">"Pull back, and let go"</text>
    }
    <g
      class="ring"
      transform={svg.moved_to(place)}
      tabindex="0"
      role="application"
      aria-label="Ring"
      aria-description="Pull it with the arrow keys, and press Enter to let go."
      on.keydown={press_key(event)}
      on.keydown.enter={hand.let_ring_go()}
      on.keydown.space.prevent={hand.let_ring_go()}
      on.blur={hand.leave_ring()}
    >
      <circle r="60" fill="transparent"/>
      <circle class="glow" r="33"/>
      <circle class="hoop" r="22"/>
    </g>
  </g>
}
