// What's under a pointer in the tank. This asks the browser, so it goes by just what's drawn.
import browser
import page
import ./aim { Hit, Target }
import ./design
import ./exhibit
import ./geometry { Point, distance }
import ./pose { tank_width }
import ./prey

pub fn locate(event: PointerEvent) -> Point {
  Point { x: event.x, y: event.y } * (tank_width / event.width)
}

pub fn target_of(event: PointerEvent) -> Target? {
  // The topmost comes first, and so wins a tie.
  shapes = document.elements_from_point(event.client_x, event.client_y)
  hits = shapes.filter_map(shape => hit_on(shape, locate(event)))
  aim.choose(hits, shapes.any(shape => shape.matches(".bar *")))?.target
}

fn hit_on(shape: Element, pointer: Point) -> Hit? {
  is_direct = not shape.matches(".target")
  if shape.matches(".sponge *") {
    return Hit { target: :sponge, is_direct, gap: distance(sponge_place(), pointer) }
  }

  label = try shape.closest(".pin")?.get_attribute("aria-label")
  pin = try design.pins.first_where(pin => pin.label() == label)
  Hit { target: :pin(pin), is_direct, gap: distance(exhibit.now.at(pin), pointer) }
}

// The style sheet moves the sponge as it drifts, so only the browser knows where it has got to.
pub fn sponge_place() -> Point {
  tank = page.rect("#tank") else panic("there's no tank")
  box = page.rect(".sponge .target") else panic("there's no sponge")
  middle = Point { x: box.x + box.width / 2.0 - tank.x, y: box.y + box.height / 2.0 - tank.y }
  place = middle * (tank_width / tank.width)

  // The measurement isn't exact, and the least move of the sponge would call a dare off.
  if distance(place, prey.home) < 0.5 { prey.home } else { place }
}

pub fn focus(target: Target) {
  label = if target is :pin(pin) { pin.label() } else { "Sponge" }
  handle = document.query_selector("#tank [aria-label='{label}']") else panic("that isn't drawn")
  handle.focus(focus_visible: false, prevent_scroll: true)
}
