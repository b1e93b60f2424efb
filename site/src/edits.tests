import random
import ./design { Joint }
import ./samples { Nudge, with_bar, with_pivot }
import ./species

const shark = assemble(design.goblin) catch _ { panic("the goblin shark should fit") }
const harpoon = species.Species.harpoon.jaws()

// At this notch the hinge is straight below the ear pivot, at (560, 365).
const upright = 208

fn moved(pin: Pin, x: F64, y: F64) -> Linkage { apply(shark, :move(pin, Point { x, y }, upright)) }

fn complaint(change: Edit, of: Linkage = shark) -> Text {
  _ = apply(of, change) catch refusal { return refusals.explain(refusal) }
  "It was accepted."
}

test "a pivot moves to the nearest millimeter, and stays well inside the tank" {
  expect moved(:pivot(:snout), 700.4, 170.6).design == with_pivot(:snout, 700, 171)
  expect moved(:pivot(:sling_peg), 5000.0, -9.0).design == with_pivot(:sling_peg, 1060, 120)
}

test "dragging the hinge down lengthens only the swing arm" {
  expect moved(:joint(:hinge), 560.0, 375.0).design == with_bar(:swing_arm, 185)
}

test "a joint that's put back where it is changes nothing" {
  joint = each(Joint.all)
  expect apply(shark, :move(:joint(joint), shark.pose(upright).joint(joint), upright)) == shark
}

test "the knuckle and the heel end up where they're dragged" (dx: Nudge, dy: Nudge) {
  joint = each(Joint.knuckle, Joint.heel)
  to = shark.pose(upright).joint(joint) + Point { x: F64(dx), y: F64(dy) }
  after = apply(shark, :move(:joint(joint), to, upright)) catch _ { return }
  expect distance(after.pose(upright).joint(joint), to) < 2.0
}

test "dragging the teeth sets both the length and the bend of their jaw" {
  joint = each(Joint.upper_tip, Joint.lower_tip)
  to = shark.pose(upright).joint(joint) + Point { x: -20.0, y: 40.0 }
  expect distance(moved(:joint(joint), to.x, to.y).pose(upright).joint(joint), to) < 3.0
}

test "a joint can't be dragged through to its mirror position" {
  expect moved(:joint(:knuckle), 540.0, 210.0) fails :snag(:hanger, :mirrored)
  expect moved(:joint(:heel), 640.0, 460.0) fails :snag(:strut, :mirrored)
}

test "of two bars that can't meet, the one that was changed is blamed" {
  expect complaint(:resize(:hanger, 140))
    == "The hanger couldn’t reach the cheek bar as the jaws draw back."
  expect complaint(:resize(:cheek, 100))
    == "The cheek bar couldn’t reach the hanger as the jaws draw back."
  expect complaint(:resize(:strut, 400))
    == "The throat strut would jam against the jaw lever in mid-stroke."
}

test "a pivot that's moved too far is blamed on its own bar" {
  // Drawn back, the hinge would be 384 mm from this pivot, and the two bars add up to 350 mm.
  expect complaint(:move(:pivot(:snout), Point { x: 780.0, y: 160.0 }, upright))
    == "The hanger couldn’t reach the cheek bar as the jaws draw back."
}

test "bars needn't reach past the point where the teeth meet" {
  after = moved(:pivot(:throat), 360.0, 460.0)
  expect after.shuts() and pose.solve(after.design, pose.front_stop) is :jams(_)
}

test "a fold, a crossing, a knock on the glass and a jam are each put into words" {
  expect complaint(:move(:pivot(:throat), Point { x: 428.0, y: 230.0 }, upright))
    == "The lower jaw would fold back into the throat."
  expect complaint(:resize(:swing_arm, 70)) == "The lower jaw would pass through the upper jaw."
  expect complaint(:resize(:upper_jaw, 410))
    == "The upper jaw would hit the glass as the jaws shoot out."
  expect complaint(:resize(:lever, 410))
    == "The jaw lever would jam against the throat strut in mid-stroke."
}

test "any pin can be moved a little in any direction, and follows the pointer" {
  (pin, heading) = (each(design.pins), F64(each(0..8)) * 45.0)
  to = shark.pose(upright).at(pin) + geometry.polar(heading, 10.0)

  // The hinge can only slide along the swing arm.
  wanted = if pin == :joint(:hinge) { Point { x: 560.0, y: to.y } } else { to }
  expect distance(moved(pin, to.x, to.y).pose(upright).at(pin), wanted) < 3.0
}

test "the hinge doesn't sink when it's dragged sideways, or up past its pivot" {
  expect moved(:joint(:hinge), 640.0, 365.0) == shark
  expect moved(:joint(:hinge), 560.0, 5.0) fails Refusal(_)
}

type Column = Int where 0 <= it <= 1200
type Row = Int where 0 <= it <= 720

// These joints can't go everywhere, so they may fall short of the pointer.
test "the hinge and the teeth never move away from the pointer" (places: [(Column, Row); 20]) {
  jaws = each(species.Species.all).jaws()
  joint = each(Joint.hinge, Joint.upper_tip, Joint.lower_tip)
  notch = linkage.middle_notch
  for (x, y) in places {
    to = Point { x: F64(x), y: F64(y) }
    after = apply(jaws, :move(:joint(joint), to, notch)) catch _ { continue }
    expect distance(after.pose(notch).joint(joint), to)
      <= distance(jaws.pose(notch).joint(joint), to) + 0.01
  }
}

test "wherever any jaws are held, an accepted move never takes a joint from the pointer" {
  set_time_limit(120s)
  (kind, joint) = (each(species.Species.all), each(Joint.all))
  var dice = random.new(1), jaws = kind.jaws(), accepted = 0
  for _ in 0..600 {
    // Each move starts from the last, and most are at an end of the stroke.
    notch =
      [jaws.back, jaws.front, jaws.back + dice.below(jaws.front - jaws.back + 1)][dice.below(3)]
    from = jaws.pose(notch).joint(joint)
    to = from + geometry.polar(360.0 * dice.float(), 5.0 + 150.0 * dice.float() * dice.float())
    jaws = apply(jaws, :move(:joint(joint), to, notch)) catch _ { continue }

    gap = distance(jaws.pose(notch).joint(joint), to)
    expect gap <= if joint is (:knuckle | :heel) { 2.0 } else { distance(from, to) + 0.01 }
    accepted += 1
  }

  expect accepted > 100
}

test "a joint that can't get to the pointer is refused, and the bar that's in its way is named" {
  expect complaint(:move(:joint(:heel), Point { x: 530.0, y: 345.0 }, upright))
    == "The jaw lever would have to be shorter than 40 mm."
  expect complaint(:move(:joint(:heel), Point { x: 200.0, y: 20.0 }, shark.front))
    == "The throat strut would have to be longer than 420 mm."
  expect complaint(:move(:joint(:heel), Point { x: 200.0, y: 385.0 }, upright))
    == "The lower jaw would pass through the upper jaw."
  expect complaint(:move(:joint(:knuckle), Point { x: 515.0, y: 270.0 }, 0), of: harpoon)
    == "The hanger would be too nearly in line with the cheek bar."
}

test "bars are too nearly in line only where no whole lengths would put their joint at the pointer" {
  (hinge, snout) = (harpoon.pose(0).joint(:hinge), harpoon.design.place(:snout))
  var in_line = 0
  for x in 510..600 by 3 {
    for y in 240..290 by 3 {
      to = Point { x: F64(x), y: F64(y) }
      _ = apply(harpoon, :move(:joint(:knuckle), to, 0)) catch refusal {
        if refusal is not :snag(_, :in_line) { continue }
        in_line += 1
        for cheek in [-2.0, -1.0, 0.0, 1.0, 2.0].map(more => distance(hinge, to).round() + more) {
          for hanger in [-2.0, -1.0, 0.0, 1.0, 2.0].map(
            more => distance(snout, to).round() + more
          ) {
            knuckle = geometry.meet(hinge, cheek, snout, hanger) else continue
            expect distance(knuckle, to) > 2.0
          }
        }

        continue
      }
    }
  }

  expect in_line > 10
}
