import test_tabs { css, open_tab, wait }
import ./acting { open_design, set_slider }
import ./reading { ends_of, points_of }
import ./design
import ./linkage
import ./snap
import ./samples { with_pivot }

with test_tabs

test "the trail runs from where the teeth start to where they bite" {
  tab = open_tab("/")
  set_slider(tab, "Swing arm", 185)
  (upper, lower) = (points_of(tab, ".path.upper_tip"), points_of(tab, ".path.lower_tip"))
  expect upper.last() == Point { x: 982.45, y: 345.66 }
  expect lower.has(Point { x: 614.14, y: 632.87 })

  tab.click("Snap")
  wait(550ms)
  expect ends_of(tab, :upper_jaw)[1] == upper[0] and ends_of(tab, :lower_jaw)[1] == lower[0]
  wait(1200ms)
  expect upper.last() == ends_of(tab, :upper_jaw)[1] and lower.last() == ends_of(tab, :lower_jaw)[1]
}

test "the goblin shark's trail stays for comparison once the design has changed" {
  tab = open_tab("/")
  original = points_of(tab, ".path.upper_tip")
  expect tab.count(css(".natural")) == 0
  tab.press_in("Snout pivot", "down")
  expect points_of(tab, ".natural.upper_tip") == original
  expect points_of(tab, ".path.upper_tip") != original
}

test "a snap of 216 ms has a dot for each 10 ms, and leaves an afterimage for each 20 ms" {
  tab = open_tab("/")
  expect tab.count(css(".flash.upper_tip")) == 22
  expect tab.count(css(".flash.upper_tip[transform='translate(700.42,326.54)']")) == 1
  tab.click("Snap")
  wait(1700ms)
  expect tab.count(css(".afterimage")) == 11
  wait(1s)
  expect tab.count(css(".afterimage")) == 0
}

// The sling is slack, and the return band creeps the jaws forward. From 680 it shuts them in 1.3 s,
// and from 620 it would take about four seconds.
fn creeper(return_x: design.Across) -> design.Design {
  with_pivot(:sling_peg, 700, 200, of: with_pivot(:return_peg, return_x, 400))
}

test "the dots of a slow snap go all the way to where the teeth bite, or it's cut short" {
  (return_x, last_place) = each((680, "translate(96"), (620, "translate(84"))
  tab = open_design(creeper(return_x))
  last_dot = reading.attribute_of(tab, ".flash.upper_tip:has(+ polyline)", "transform")
  expect last_dot.starts_with(last_place)
}

test "however slow a snap is, a strobe catches the pose at each flash, and no other" {
  (sling_x, return_x) = (each(600, 730, 740, 830), each(220, 450, 620, 700))
  plan = with_pivot(:sling_peg, sling_x, 200, of: with_pivot(:return_peg, return_x, 400))
  flight = snap.release(linkage.assemble(plan), 0)
  (interval, until) = each((10.0, F64.infinity()), (20.0, 2000.0), (20.0, 130.0))

  var wanted = List<Pose>(), ms = 0.0
  while ms <= min(until, flight.end().ms) {
    wanted.push(flight.at(ms).pose)
    ms += interval
  }

  caught = strobe(flight, interval, until)
  missing = wanted.count(flash => not caught.has(flash))
  extra = caught.count(flash => not wanted.has(flash))
  expect missing == 0 and extra == 0
}

test "the dots follow the tuned bands, so a snap of 149 ms has 15" {
  tab = open_tab("/")
  set_slider(tab, "Sling strength", 4600)
  expect tab.count(css(".flash.upper_tip")) == 15
}
