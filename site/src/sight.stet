// What's under a pointer in the tank. This asks the browser, so it goes by just what's drawn.
import browser
import page
import ./aim { Hit, Target }
import ./design { Bar }
import ./exhibit
import ./geometry { Point, distance }
import ./pose { tank_width }
import ./prey

pub fn locate(event: PointerEvent) -> Point {
  Point { x: event.x, y: event.y } * (tank_width / event.width)
}

// What a press takes. If no pin or sponge has a right to it, that's whatever the browser sent it
// to, which is the topmost shape under a mouse, but may be one that's only near a finger.
pub fn target_of(event: PointerEvent) -> Target? {
  best_hit(event)?.target else target_drawn_as(receiver_of(event))
}

// The pin or sponge with the best right to a press at this place.
pub fn best_hit(event: PointerEvent) -> Hit? {
  // The topmost comes first, and so wins a tie.
  shapes = document.elements_from_point(event.client_x, event.client_y)
  hits = shapes.filter_map(shape => hit_on(shape, locate(event)))
  aim.choose(hits, shapes.any(shape => shape.matches(".bar *")))
}

fn hit_on(shape: Element, pointer: Point) -> Hit? {
  target = try target_drawn_as(shape)
  middle = match target {
    :pin(pin) => exhibit.now.at(pin)
    :sponge => sponge_place()
    :ring | :bar(_) => return none
  }

  Hit { target, is_direct: not shape.matches(".target"), gap: distance(middle, pointer) }
}

fn target_drawn_as(shape: Element) -> Target? {
  group = try group_of(shape)
  if group.matches(".sponge") { return :sponge }
  if group.matches(".ring") { return :ring }
  if group.get_attribute("data-bar") is some(name) { return :bar(try Bar.from_name(name)) }
  label = try group.get_attribute("aria-label")
  :pin(try design.pins.first_where(pin => pin.label() == label))
}

// Each target is drawn as one group of shapes.
fn group_of(shape: Element) -> Element? { shape.closest(".pin, .sponge, .ring, .bar") }

fn receiver_of(event: PointerEvent) -> Element {
  browser.event_of(event.handle)?.target?.as<Element>() else panic("a press is on no element")
}

// The style sheet moves the sponge as it drifts, so only the browser knows where it has got to.
pub fn sponge_place() -> Point {
  tank = page.rect("#tank") else panic("there's no tank")
  box = page.rect(".sponge .target") else panic("there's no sponge")
  middle = Point { x: box.x + box.width / 2.0 - tank.x, y: box.y + box.height / 2.0 - tank.y }
  place = middle * (tank_width / tank.width)

  // The measurement isn't exact, and the least move of the sponge would call a dare off.
  if distance(place, prey.home) < 0.5 { prey.home } else { place }
}

// What's pressed keeps the pointer until a drag gets under way and the tank takes it over.
// Otherwise the cursor would change as soon as the jaws moved from under a press.
pub fn capture(event: PointerEvent) {
  group = group_of(receiver_of(event)) else return

  // The browser refuses a pointer that has already gone, and then there's nothing to keep.
  group.set_pointer_capture(event.id) catch _ {}
}

// The browser would give the focus, and so the arrow keys, to whatever it sent the press to.
pub fn steer_focus(event: PointerEvent, target: Target) {
  if target_drawn_as(receiver_of(event)) == target { return }
  event.prevent_default()
  label = if target is :pin(pin) { pin.label() } else { "Sponge" }
  handle = document.query_selector("#tank [aria-label='{label}']") else panic("that isn't drawn")
  handle.focus(focus_visible: false, prevent_scroll: true)
}
