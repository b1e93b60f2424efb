// The pivots and joints, which can be dragged or moved with the arrow keys.
import ./actions
import ./bench
import ./design { Pin }
import ./exhibit
import ./geometry { Point }
import ./hand
import ./svg

const nudge_mm = 5.0

pub view Pins() {
  for pin in design.pins key pin.label() { <Handle pin={pin}/> }
  if bench.refusal is not none and hand.reaching is some((pin, wanted)) {
    <g class="unreachable">
      <polyline points={svg.points([exhibit.now.at(pin), wanted])} stroke-dasharray="3 9"/>
      <path d="M-9,-9 L9,9 M-9,9 L9,-9" transform={svg.moved_to(wanted)}/>
    </g>
  }
}

view Handle(pin: Pin) {
  <g
    class="pin"
    class.peg={pin is :pivot(:sling_peg | :return_peg)}
    class.hovered={hand.hovered == some(:pin(pin))}
    class.held={hand.holding == some(:pin(pin))}
    transform={svg.moved_to(exhibit.now.at(pin))}
    tabindex="0"
    role="application"
    aria-label={pin.label()}
    aria-description="Move it with the arrow keys."
    on.keydown={if arrow(event) is some(shift) { actions.perform(:nudge_pin(pin, shift)) }}
  >
    <circle class="target" r="26"/>
    if pin is :pivot(_) {
      <circle class="mount" r="17"/>
      <path class="slot" d="M-7,0 h14 M0,-7 v14"/>
    } else {
      <circle class="rivet" r="9"/>
    }
    <text y="-34">{pin.label()}</text>
  </g>
}

// How far this key moves something, if it's an arrow key.
pub fn arrow(event: KeyEvent) -> Point? {
  if event.alt or event.ctrl or event.meta { return none }
  way = match event.key {
    "ArrowLeft" => Point { x: -1.0 }
    "ArrowRight" => Point { x: 1.0 }
    "ArrowUp" => Point { y: -1.0 }
    "ArrowDown" => Point { y: 1.0 }
    else => return none
  }

  event.prevent_default()
  way * nudge_mm
}
