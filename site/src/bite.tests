import ./design { Design }
import ./linkage { assemble }
import ./species

fn try_for(x: F64, y: F64, from: Int = 0) -> Outcome {
  judge(snap.release(assemble(design.goblin), from), Point { x, y })
}

test "a sponge in the path of the mouth is carried up between the teeth" {
  :caught(_, seat) = try_for(905.0, 430.0) else panic("it should be caught")
  shut = assemble(design.goblin).pose(pose.last_notch)
  expect distance_to_segment(seat.place(shut), shut.joint(:hinge), shut.joint(:lower_tip)) < 2.0
}

test "a miss is measured from the teeth to the edge of the sponge" {
  // The upper teeth stop at (966.24, 365.83).
  :missed(by_mm) = try_for(1066.24, 365.83) else panic("it should be missed")
  expect by_mm.is_near(100.0 - 26.0, 0.01)
}

test "a sponge that meets the top of the upper jaw, or only the chin, is knocked away" {
  expect try_for(930.0, 340.0) is :knocked(_, _)
  expect try_for(772.0, 592.0) is :knocked(_, _)
}

test "a sponge slips out of jaws that run out of energy while they're still wide open" {
  expect try_for(690.0, 500.0, from: 170) is :slipped(_, _)
  expect try_for(690.0, 500.0) is :caught(_, _)
}

test "a sponge that the upper teeth only brush on their way past is still caught" {
  // The upper teeth pass through (880, 394).
  expect try_for(880.0, 410.0) is :caught(_, _)
  expect try_for(880.0, 394.0) is :knocked(_, _)
}

test "a sponge under the arch of the upper jaw is in the mouth, and is caught" {
  flight = snap.release(species.Species.uppercut.jaws(), 0)
  expect judge(flight, Point { x: 580.0, y: 340.0 }) is :caught(_, _)
}

// This counts how often a line from the point crosses the outline of the mouth.
fn is_in_mouth(now: Pose, point: Point) -> Bool {
  outline = [design.Joint.hinge, :knuckle, :upper_tip, :lower_tip].map(joint => now.joint(joint))
  crossings = [0, 1, 2, 3].count(i => {
    (a, b) = (outline[i], outline[(i + 1) % 4])
    (a.y > point.y) != (b.y > point.y)
      and point.x < a.x + (point.y - a.y) / (b.y - a.y) * (b.x - a.x)
  })

  reach = min(distance(outline[0], outline[2]), distance(outline[0], outline[3]))
  crossings % 2 == 1 and distance(outline[0], point) < reach
}

fn sponges_in_mouth_that_get_away(flight: Snap) -> List<Point> {
  var lost = List<Point>()
  for x in 400..1160 by 20 {
    for y in 200..680 by 20 {
      sponge = Point { x: F64(x), y: F64(y) }
      is_lost = match judge(flight, sponge) {
        :knocked(ms, _) => is_in_mouth(flight.at(ms).pose, sponge)
        :missed(_) => flight.shuts and is_in_mouth(flight.end().pose, sponge)
        :slipped(_, _) => flight.shuts
        :caught(_, _) => false
      }

      if is_lost { lost.push(sponge) }
    }
  }

  lost
}

test "no sponge in the mouth is knocked away, or escapes jaws that shut round it" {
  plan = Design { ..species.design_of(each(species.Species.all)), upper_bend: each(0, 35, 70) }
  for (upper, lower) in [(0, 0), (100, 0), (100, 80)] {
    var longer = copy plan
    longer.bars[Int(Bar.upper_jaw)] += upper
    longer.bars[Int(Bar.lower_jaw)] += lower
    jaws = assemble(longer) catch _ { continue }
    expect sponges_in_mouth_that_get_away(snap.release(jaws, each(0, 120))) == []
  }
}

test "a sponge stays where it is at the moment that it's picked up, even under the arch" {
  flight = snap.release(species.Species.uppercut.jaws(), 0)
  sponge = each(Point { x: 580.0, y: 340.0 }, Point { x: 800.0, y: 480.0 })
  :caught(ms, seat) = judge(flight, sponge) else panic("it should be caught")
  expect distance(seat.place(flight.at(ms).pose), sponge) < 0.01
}
