import random
import test_tabs { BrowserTab, open_tab }
import ./acting { open_design }
import ./design { Design }
import ./linkage { assemble }
import ./reading { attribute_of, read_point }
import ./samples { with_bar }
import ./species

fn try_for(x: F64, y: F64, from: Int = 0) -> Outcome {
  judge(snap.release(assemble(design.goblin), from), Point { x, y })
}

test "a sponge in the path of the mouth is carried up between the teeth" {
  :caught(_, seat) = try_for(905.0, 430.0) else panic("it should be caught")
  shut = assemble(design.goblin).pose(pose.front_stop)
  expect distance_to_segment(seat.place(shut), shut.joint(:hinge), shut.joint(:lower_tip)) < 2.0
}

test "a miss is measured from the edge of the jaw to the edge of the sponge" {
  // The upper jaw, which is 19 mm wide, stops at (966.24, 365.83).
  :missed(by_mm) = try_for(1066.24, 365.83) else panic("it should be missed")
  expect by_mm.is_near(100.0 - 9.5 - 26.0, 0.01)
}

test "a sponge that meets the top of the upper jaw, or only the chin, is knocked away" {
  expect try_for(930.0, 340.0) is :knocked(_, _)
  expect try_for(772.0, 592.0) is :knocked(_, _)
}

test "a sponge slips out of jaws that run out of energy while they're still wide open" {
  expect try_for(690.0, 500.0, from: 170) is :slipped(_, _)
  expect try_for(690.0, 500.0) is :caught(_, _)
}

test "a sponge that the upper teeth only brush on their way past is still caught" {
  // The upper teeth pass through (880, 394).
  expect try_for(880.0, 410.0) is :caught(_, _)
  expect try_for(880.0, 394.0) is :knocked(_, _)
}

test "a sponge under the arch of the upper jaw is in the mouth, and is caught" {
  flight = snap.release(species.Species.uppercut.jaws(), 0)
  expect judge(flight, Point { x: 580.0, y: 340.0 }) is :caught(_, _)
}

// This counts how often a line from the point crosses the outline of the mouth.
fn is_in_mouth(now: Pose, point: Point) -> Bool {
  outline = [design.Joint.hinge, :knuckle, :upper_tip, :lower_tip].map(joint => now.joint(joint))
  crossings = [0, 1, 2, 3].count(i => {
    (a, b) = (outline[i], outline[(i + 1) % 4])
    (a.y > point.y) != (b.y > point.y)
      and point.x < a.x + (point.y - a.y) / (b.y - a.y) * (b.x - a.x)
  })

  reach = min(distance(outline[0], outline[2]), distance(outline[0], outline[3]))
  crossings % 2 == 1 and distance(outline[0], point) < reach
}

fn sponges_in_mouth_that_get_away(flight: Snap) -> List<Point> {
  var lost = List<Point>()
  for x in 400..1160 by 20 {
    for y in 200..680 by 20 {
      sponge = Point { x: F64(x), y: F64(y) }
      is_lost = match judge(flight, sponge) {
        :knocked(ms, _) => is_in_mouth(flight.at(ms).pose, sponge)
        :missed(_) => flight.shuts and is_in_mouth(flight.end().pose, sponge)
        :slipped(_, _) => flight.shuts
        :caught(_, _) => false
      }

      if is_lost { lost.push(sponge) }
    }
  }

  lost
}

test "no sponge in the mouth is knocked away, or escapes jaws that shut round it" {
  plan = Design { ..species.design_of(each(species.Species.all)), upper_bend: each(0, 35, 70) }
  for (upper, lower) in [(0, 0), (100, 0), (100, 80)] {
    var longer = copy plan
    longer.bars[Int(Bar.upper_jaw)] += upper
    longer.bars[Int(Bar.lower_jaw)] += lower
    jaws = assemble(longer) catch _ { continue }
    expect sponges_in_mouth_that_get_away(snap.release(jaws, each(0, 120))) == []
  }
}

test "a sponge stays where it is at the moment that it's picked up, even under the arch" {
  flight = snap.release(species.Species.uppercut.jaws(), 0)
  sponge = each(Point { x: 580.0, y: 340.0 }, Point { x: 800.0, y: 480.0 })
  :caught(ms, seat) = judge(flight, sponge) else panic("it should be caught")
  expect distance(seat.place(flight.at(ms).pose), sponge) < 0.01
}

// Points all round each tooth in a drawn row, where x runs along the jaw from its root. A tooth is
// written as "M" and its start, two curves that are each "q" and two offsets, and "Z".
fn drawn_teeth(tab: BrowserTab, row: Str) -> List<Point> {
  var dots = List<Point>()
  for tooth in attribute_of(tab, row, "d").replace("M", "").replace("q", "").split('Z') {
    if tooth.is_blank() { continue }
    [root, out_bend, out, home_bend, home] =
      tooth.words().list().map(read_point) else panic("that isn't a tooth")
    for (start, bend, end) in [(root, out_bend, out), (root + out, home_bend, home)] {
      for share in [0.0, 0.2, 0.4, 0.6, 0.8, 1.0] {
        dots.push(start + bend * (2.0 * share * (1.0 - share)) + end * (share * share))
      }
    }
  }

  dots
}

data Drawing { half_width: F64, upper_teeth: List<Point>, lower_teeth: List<Point> }

fn read_drawing(tab: BrowserTab) -> Drawing {
  width = attribute_of(tab, "[data-bar=upper_jaw] .edge", "stroke-width").to_float()
  Drawing {
    half_width: (width else panic("that isn't a number")) / 2.0,
    upper_teeth: drawn_teeth(tab, ".teeth:has(+ .teeth)"),
    lower_teeth: drawn_teeth(tab, ".teeth + .teeth"),
  }
}

// From the edge of the sponge to the nearest tooth or jaw, in any frame.
fn Drawing.least_gap(self, flight: Snap, sponge: Point) -> F64 {
  var least = F64.infinity()
  for frame in flight.frames {
    for bar in [Bar.cheek, :upper_jaw, :lower_jaw] {
      (from, to) = (frame.pose.at(bar.from), frame.pose.at(bar.to))
      least = min(least, distance_to_segment(sponge, from, to) - @half_width)
      if bar == :cheek { continue }

      seen = polar((sponge - from).heading() - (to - from).heading(), distance(from, sponge))
      for dot in if bar == :upper_jaw { @upper_teeth } else { @lower_teeth } {
        least = min(least, distance(dot, seen))
      }
    }
  }

  least - 26.0
}

// The species, and the shortest teeth and some of the longest.
const biters: List<Design> = species.Species.all.map(species.design_of) + [
  with_bar(:upper_jaw, 40, of: with_bar(:lower_jaw, 40)),
  with_bar(:upper_jaw, 280, of: with_bar(:lower_jaw, 330)),
]

test "only a sponge that no drawn tooth or jaw touches is missed, and by the gap that's drawn"
    with test_tabs {
  set_time_limit(240s)
  jaws = assemble(each(biters))
  tab = open_design(jaws.design)
  drawing = read_drawing(tab)
  var dice = random.new(1)
  for _ in 0..500 {
    // Each sponge is near some place that a jaw goes through.
    flight = snap.release(jaws, dice.below(200))
    passing = flight.frames[dice.below(flight.frames.size)].pose
    bar = [Bar.upper_jaw, :lower_jaw][dice.below(2)]
    on_jaw = geometry.between(passing.at(bar.from), passing.at(bar.to), dice.float().sqrt())
    sponge = on_jaw + polar(360.0 * dice.float(), 20.0 + 120.0 * dice.float())

    gap = drawing.least_gap(flight, sponge)
    match judge(flight, sponge) {
      :missed(by_mm) => expect gap > 0.0 and by_mm.ceil().is_near(gap, 3.0)
      :knocked(_, _) | :slipped(_, _) => expect gap < 3.0
      :caught(_, _) => expect gap < 3.0 or flight.shuts
    }
  }
}

// The rule from before the teeth counted, when only the middles of the bars could touch a sponge.
fn is_caught_by_bars_alone(flight: Snap, sponge: Point) -> Bool {
  var is_touched = false
  for frame in flight.frames {
    gaps = [Bar.cheek, :upper_jaw, :lower_jaw].map(bar => {
      distance_to_segment(sponge, frame.pose.at(bar.from), frame.pose.at(bar.to)) - 26.0
    })

    if gaps.all(gap => gap > 0.0) { continue }
    if seat_in(frame.pose, sponge) is some(seat) { return seat.room(flight.end().pose) < 52.0 }
    if gaps.any(gap => gap < -18.0) { return false }
    is_touched = true
  }

  not is_touched and flight.shuts and seat_in(flight.end().pose, sponge) is not none
}

test "the teeth never cost a catch that the bars alone would make" {
  set_time_limit(120s)
  flight = snap.release(assemble(each(biters)), each(0, 60, 120, 150))
  for x in 400..1160 by 13 {
    for y in 200..680 by 13 {
      sponge = Point { x: F64(x), y: F64(y) }
      if is_caught_by_bars_alone(flight, sponge) { expect judge(flight, sponge) is :caught(_, _) }
    }
  }
}
