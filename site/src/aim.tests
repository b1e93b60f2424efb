// What a press in the tank takes.
import random
import test_tabs { BrowserTab, css, open_tab }
import ./acting {
  carry, drag_sponge, grab, move_to, open_design, open_phone, set_up, swipe, visit_design,
}
import ./design { Bar }
import ./geometry { Point, distance, polar }
import ./reading { drawn_design, place_of, sponge_of, sponge_start }
import ./samples { with_bands, with_pivot }
import ./species { design_of }

test "a finger or a mouse on the sponge takes it, and not the Harpoon's teeth beside it"
    with test_tabs {
  is_phone = each(true, false)
  tab = if is_phone { open_phone() } else { open_tab("/") }
  set_up(tab, "Harpoon")
  if is_phone {
    swipe(tab, sponge_start, Point { x: 951.0, y: 430.0 })
  } else {
    drag_sponge(tab, 951.0, 430.0)
  }

  expect distance(sponge_of(tab), Point { x: 951.0, y: 430.0 }) < 0.1
  expect drawn_design(tab) == design_of(:harpoon)
}

test "a finger on a peg takes it, and not the knuckle beside it" with test_tabs {
  tab = open_phone()
  set_up(tab, "Uppercut", sling_length: 200)
  swipe(tab, Point { x: 843.0, y: 175.0 }, Point { x: 843.0, y: 221.0 })
  tuned = with_bands(200, 2300, 200, 80, of: design_of(:uppercut))
  expect drawn_design(tab) == with_pivot(:sling_peg, 843, 221, of: tuned)
}

test "a press on a pivot takes it, and not the peg that overlaps it" with test_tabs {
  tab = open_tab("/")
  carry(tab, "Sling peg", -85.0, -40.0)
  tab.pointer_up()
  carry(tab, "Snout pivot", 0.0, 10.0)
  tab.pointer_up()
  expect place_of(tab, "Snout pivot") == Point { x: 725.0, y: 170.0 }
  expect place_of(tab, "Sling peg") == Point { x: 745.0, y: 160.0 }
}

data Scene { pins: List<(Text, Point)>, bars: List<List<Point>>, sponge: Point, pin_reach: F64 }

// How far outside the drawn sponge a point is. That's 65 by 57 mm with round corners, and tilted.
fn Scene.gap_to_sponge(self, point: Point) -> F64 {
  seen = polar((point - @sponge).heading() + 12.0, distance(@sponge, point))
  Point { x: max(seen.x.abs() - 16.0, 0.0), y: max(seen.y.abs() - 12.0, 0.0) }.length() - 16.5
}

// The name of the pin or sponge that a press should take, by the README's words, or else "".
fn Scene.rightful(self, press: Point) -> Text {
  by_distance = @pins.sorted_by(((_, middle)) => distance(middle, press))
  for (label, middle) in by_distance {
    radius = if label.ends_with("pivot") or label.ends_with("peg") { 19.0 } else { 11.5 }
    if distance(middle, press) <= radius { return label }
  }

  if @gap_to_sponge(press) <= 0.0 { return "Sponge" }
  (to_pin, to_sponge) = (distance(by_distance[0].1, press), distance(@sponge, press))
  if to_pin <= @pin_reach {
    return if to_sponge < min(to_pin, 44.0) { "Sponge" } else { by_distance[0].0 }
  }

  is_on_bar = @bars.any(ends => geometry.distance_to_segment(press, ends[0], ends[1]) <= 19.0)
  if to_sponge <= 44.0 and not is_on_bar { "Sponge" } else { "" }
}

fn held(tab: BrowserTab) -> Text {
  if tab.count(css(".pin.held")) == 1 { return reading.attribute_of(tab, ".held", "aria-label") }
  if tab.count(css(".sponge.afloat")) == 0 { "Sponge" } else { "" }
}

// Puts both pegs and the sponge close to a pin, and says where that is.
fn crowd_round(tab: BrowserTab, label: Str, edit dice: random.Rng) -> Point {
  // These bands are always slack, so the pegs don't change where the jaws rest.
  var plan = with_bands(500, 500, 500, 0)
  visit_design(tab, plan)
  middle = place_of(tab, label)
  for peg in [design.Pivot.sling_peg, :return_peg] {
    place = middle + polar(360.0 * dice.float(), 5.0 + 35.0 * dice.float())
    plan = with_pivot(peg, place.x.to_int_clamped(), place.y.to_int_clamped(), of: plan)
  }

  visit_design(tab, plan)
  tab.set_frame_rate(4)
  place = middle + polar(360.0 * dice.float(), 20.0 + 30.0 * dice.float())
  swipe(tab, sponge_start, place)
  middle
}

test "in any crowd, a press takes what it's on, or else the nearest pin or sponge in reach"
    with test_tabs {
  set_time_limit(240s)
  is_phone = each(true, false)
  (label, seed) = each(("Snout pivot", 1), ("Throat pivot", 2), ("Knuckle", 3), ("Jaw hinge", 4))
  tab = if is_phone { open_phone() } else { open_tab("/") }
  tab.set_reduced_motion(true)  // This stops the sponge from bobbing.
  var dice = random.new(u64(seed))
  middle = crowd_round(tab, label, edit dice)
  scene = Scene {
    pins: design.pins.map(pin => (pin.label(), place_of(tab, pin.label()))),
    bars: Bar.all.map(bar => reading.ends_of(tab, bar)),
    sponge: sponge_of(tab),
    pin_reach: if is_phone { 50.0 } else { 26.0 },
  }

  var taken = Set<Text>()
  for _ in 0..30 {
    press = middle + polar(360.0 * dice.float(), 80.0 * dice.float())
    wanted = scene.rightful(press)

    // A press on a border may go either way, and the browser draws a stray finger to what's near.
    is_on_border =
      [0, 1, 2, 3, 4, 5].any(i => scene.rightful(press + polar(60.0 * F64(i), 1.0)) != wanted)
    if is_on_border or (is_phone and wanted == "") { continue }

    if is_phone {
      tab.finger_down(css("#tank"), press.x, press.y)
    } else {
      grab(tab, press.x, press.y)
    }

    expect held(tab) == wanted
    tab.press("escape")
    if is_phone { tab.cancel_touch() } else { tab.pointer_up() }
    taken.add(wanted)
  }

  expect taken.size >= 3 and taken.has("Sponge")
}

test "the name that shows, and the arrow keys afterward, go with what a press takes"
    with test_tabs {
  tab = open_design(with_pivot(:return_peg, 745, 160))
  move_to(tab, 725.0, 160.0)
  expect reading.attribute_of(tab, ".hovered", "aria-label") == "Snout pivot"
  if each(true, false) {
    tab.pointer_down()
    tab.pointer_up()
  } else {
    tab.finger_down(css("#tank"), 725.0, 160.0)
    tab.finger_up()
  }

  tab.press("down")
  expect place_of(tab, "Snout pivot") == Point { x: 725.0, y: 165.0 }
  tab.hover("Snap")
  expect tab.count(css(".hovered")) == 0
}

test "of two pins in the same place, a press takes the one on top" with test_tabs {
  tab = open_design(with_pivot(:return_peg, 725, 160))
  grab(tab, 730.0, 155.0)
  expect held(tab) == "Return peg"
}
