import ./design { Design, Tuning, goblin }
import ./linkage { assemble }
import ./samples { Tweak, tweaked, with_bands, with_bar, with_pivot }

test "fully drawn, the bands hold the energy that Hooke's law gives" {
  // The hinge is at (422.1, 297.7), so the sling is 419.4 mm long and the return band 214.6 mm.
  // That's 2300 × 0.1064² / 2 + 80 × 0.0146² / 2 joules.
  expect bands.energy(goblin.bands, assemble(goblin).pose(0)).is_near(13.03, 0.02)
}

test "each band's own length and strength go into that energy" {
  // That's 4600 × 0.1694² / 2 + 1000 × 0.0646² / 2 joules.
  plan = with_bands(250, 4600, 150, 1000)
  expect bands.energy(plan.bands, assemble(plan).pose(0)).is_near(68.12, 0.05)
}

test "the goblin shark shuts its jaws, at the speed of the real one" {
  bite = release(assemble(goblin), 0)
  expect bite.shuts
  expect bite.top_speed().is_near(3.1, 0.05)
}

test "a short pull doesn't shut the jaws, and no pull doesn't move them" {
  shark = assemble(goblin)
  rest = bands.resting_notch(shark)
  twitch = release(shark, rest - 30)
  expect rest < twitch.end().notch < shark.front and not twitch.shuts
  expect release(shark, rest).frames.size == 1
}

test "a tighter sling is faster, and a longer swing arm thrusts farther" {
  usual = release(assemble(goblin), 0)
  expect release(assemble(with_pivot(:sling_peg, 860, 200)), 0).top_speed() > usual.top_speed()
  expect release(assemble(with_bar(:swing_arm, 185)), 0).thrust() > usual.thrust()
}

test "a slack sling leaves the jaws at their back stop" {
  shark = assemble(with_pivot(:sling_peg, 650, 200))
  expect bands.resting_notch(shark) == 0 and release(shark, 0).thrust() == 0.0
}

test "time runs forward, and the teeth never have more energy than the bands gave up" (
  tweaks: [Tweak; 4],
  tuning: Tuning,
  from: pose.Notch,
) {
  bite = release(assemble(Design { ..tweaked(tweaks), bands: tuning }) catch _ { return }, from)
  for i in 1..bite.frames.size {
    frame = bite.frames[i]
    expect frame.ms.is_finite() and frame.ms > bite.frames[i - 1].ms
    expect joint_mass * frame.speed * frame.speed / 2.0 <= bands.energy(tuning, bite.start().pose)
    expect bite.at(frame.ms).notch == frame.notch
  }
}

// The time of arrival at each notch from a full pull, with no limit on how long that takes.
fn uncut_times(jaws: Linkage) -> List<F64> {
  tuning = jaws.design.bands
  var times: List<F64> = [0.0], joules = 0.0
  for notch in jaws.back..jaws.front {
    (here, next) = (jaws.pose(notch), jaws.pose(notch + 1))
    meters = travel(here, next)
    left = joules * (-meters).exp() + bands.energy(tuning, here) - bands.energy(tuning, next)
    if left <= 0.0 { break }
    times.push(times[times.size - 1] + 2000.0 * meters / (pace(joules) + pace(left)))
    joules = left
  }

  times
}

test "a snap ends at the last notch that it reaches within 2,000 ms, and shuts only at the front" {
  var cut_short = 0
  for sling_x in [600, 730, 735, 740, 745, 750, 830] {
    for return_x in [220, 450, 620, 630, 640, 650, 660, 700] {
      shark =
        assemble(with_pivot(:sling_peg, sling_x, 200, of: with_pivot(:return_peg, return_x, 400)))
      (bite, times) = (release(shark, shark.back), uncut_times(shark))
      expect bite.frames.size == times.count(ms => ms <= 2000.0)
      expect bite.shuts == (bite.end().notch == shark.front)
      if bite.frames.size < times.size { cut_short += 1 }
    }
  }

  expect cut_short >= 3
}

test "a snap that would shut in 3,907 ms ends at notch 229" {
  shark = assemble(with_bands(410, 500, 200, 0))
  (bite, times) = (release(shark, 0), uncut_times(shark))
  expect times.size == shark.front + 1 and times[shark.front].round() == 3907.0
  expect bite.end().notch == 229 and not bite.shuts
}
