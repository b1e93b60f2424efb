// A slider that a finger can scroll from. The browser moves a slider as soon as a finger lands on
// it, so this holds the value back until the finger goes sideways or lifts.
import browser
import ./geometry { Point }

type Finger = off | undecided(landed: Point, wanted: Int?) | sliding | scrolling

fn place_of(handle: EventHandle) -> Point {
  finger = browser.event_of(handle)?.as<TouchEvent>()?.target_touches.first()
    else panic("a touch has no finger")
  Point { x: finger.client_x, y: finger.client_y }
}

// `on.cancel` is given the value from before a touch that the browser has taken over.
pub view Slider(current: Int, on.slide: Int, on.leave, on.cancel: Int, ...input) {
  var finger = Finger.off
  var before = current
  live shown: Int = if @finger is :undecided(_, some(wanted)) { wanted } else { current }

  fn land(place: Point) { (@finger, @before) = (:undecided(place, none), current) }

  fn hear(value: Int) {
    match @finger {
      :undecided(landed, _) => @finger = :undecided(landed, value)
      :off | :sliding => on.slide(value)
      :scrolling => {}  // The browser may go on moving the slider under a slanting swipe.
    }
  }

  fn start_sliding() {
    if @finger is :undecided(_, some(wanted)) { on.slide(wanted) }
    @finger = :sliding
  }

  fn move(place: Point) {
    :undecided(landed, _) = @finger else return
    if (place.x - landed.x).abs() > (place.y - landed.y).abs() { start_sliding() }
  }

  fn lift() {
    start_sliding()
    @finger = :off
    on.leave()
  }

  fn lose() {
    if @finger == :off { return on.leave() }
    @finger = :scrolling
    on.cancel(@before)
  }

  // A browser may send no change event once a refused length has been set back.
  <input
    type="range"
    value={@shown}
    on.input={hear(value)}
    on.change={on.leave()}
    on.pointerup={on.leave()}
    on.pointercancel={lose()}
    on.touchstart={land(place_of(event.handle))}
    on.touchmove={move(place_of(event.handle))}
    on.touchend={lift()}
    on.touchcancel={@finger = :off}
    ...
  />
}
