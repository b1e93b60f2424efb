import ./design { Bar }
import ./geometry { Point, distance }
import ./samples { Tweak, tweaked, with_bar, with_pivot }

test "the goblin shark starts nearly shut, gapes on the way, and bites" {
  shark = assemble(design.goblin)
  expect shark.back == 0 and shark.shuts()
  expect shark.pose(shark.back).gape() < 15.0
  expect shark.pose(middle_notch).gape() > 45.0
  expect shark.pose(shark.front).gape() < 1.0
}

test "the swing arm hangs straight down 52° from its back stop" {
  hinge = assemble(design.goblin).pose(208).joint(:hinge)
  expect distance(hinge, Point { x: 560.0, y: 190.0 + 175.0 }) < 1e-9
}

test "a design that fits in the middle is still refused if it jams further back" {
  plan = with_bar(:hanger, 140)
  expect solve(plan, middle_notch) is :fits(_)

  // With a bend of 5°, the hanger and the cheek bar span 294.7 mm. That runs out at notch 134.
  expect assemble(plan) fails Misfit { bar: :hanger, fault: :stretched, notch: 134 }
}

expect assemble(with_bar(:strut, 320)) fails Misfit { bar: :strut, fault: :cramped, .. }
expect assemble(with_bar(:strut, 50)) fails Misfit { bar: :strut, .. }
expect assemble(with_bar(:lower_jaw, 420)) fails Misfit { bar: :lower_jaw, fault: :hits_glass, .. }
expect assemble(with_pivot(:snout, 1000, 165)) fails Misfit { bar: :hanger, fault: :stretched, .. }

test "jaws that would be crossed in mid-stroke are refused" {
  plan = Design { ..with_bar(:hanger, 300), upper_bend: 70, lower_bend: 0 }
  expect assemble(plan) fails Misfit { bar: :lower_jaw, fault: :crosses_jaws, .. }
}

test "the knuckle and the heel move on smoothly, and never toward a mirror position" (
  tweaks: [Tweak; 4],
) {
  shark = assemble(tweaked(tweaks)) catch _ { return }
  var earlier = shark.pose(shark.back)
  for notch in shark.back + 1..=shark.front {
    later = shark.pose(notch)
    for (joint, pivot) in [(design.Joint.knuckle, design.Pivot.snout), (:heel, :throat)] {
      (hinge, fixed, moved) = (later.joint(:hinge), later.pivot(pivot), later.joint(joint))
      to_line = geometry.sidedness(hinge, fixed, moved) / distance(hinge, fixed)
      expect distance(earlier.joint(joint), moved) < 2.0 * to_line
    }

    earlier = later
  }
}

test "the stroke ends at a stop or where the teeth meet, at either end" {
  // These notches were worked out apart from this code, from the angles of the two triangles.
  (plan, back, front) = each(
    (Design { ..design.goblin, lower_bend: 30 }, 0, 440),
    (Design { ..design.goblin, upper_bend: 10 }, 0, 418),
    (with_bar(:cheek, 270), 10, 440),
    (Design { ..design.goblin, upper_bend: 60 }, 20, 369),
  )

  shark = assemble(plan)
  expect shark.back == back and shark.front == front and shark.shuts() == (front != 440)
}

test "a lower jaw that would open past 180° is refused, and not taken to have shut" {
  expect assemble(with_pivot(:throat, 428, 230)) fails Misfit {
    bar: :lower_jaw,
    fault: :folds_back,
    notch: 110,
  }

  expect assemble(with_pivot(:throat, 910, 460)) fails Misfit {
    bar: :lower_jaw,
    fault: :folds_back,
    notch: 240,
  }
}

test "whichever joint would hit whichever pane, the bar that carries it is marked" {
  // These hit the bottom twice, and then the top, the right and the left.
  (plan, bar, notch) = each(
    (with_pivot(:ear, 560, 550), Bar.swing_arm, 240),
    (with_bar(:lower_jaw, 420), Bar.lower_jaw, 240),
    (Design { ..with_bar(:cheek, 350), upper_bend: 60 }, Bar.cheek, 381),
    (with_bar(:upper_jaw, 410), Bar.upper_jaw, 328),
    (
      with_pivot(:throat, 170, 460, of: with_bar(:lever, 420, of: with_bar(:lower_jaw, 170))),
      Bar.lever,
      25,
    ),
  )

  expect assemble(plan) fails misfit and misfit == Misfit { bar, fault: :hits_glass, notch }
}
