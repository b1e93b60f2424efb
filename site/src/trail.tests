import test_tabs { css, open_tab, role, wait }
import ./reading { ends_of, points_of }
import ./recipe
import ./samples { with_pivot }

with test_tabs

test "the trail runs from where the teeth start to where they bite" {
  tab = open_tab("/")
  tab.type(role(:field, "Swing arm"), "185")
  (upper, lower) = (points_of(tab, ".path.upper_tip"), points_of(tab, ".path.lower_tip"))
  expect upper.last() == Point { x: 982.45, y: 345.66 }
  expect lower.has(Point { x: 614.14, y: 632.87 })

  tab.click("Snap")
  wait(550ms)
  expect ends_of(tab, :upper_jaw)[1] == upper[0] and ends_of(tab, :lower_jaw)[1] == lower[0]
  wait(1200ms)
  expect upper.last() == ends_of(tab, :upper_jaw)[1] and lower.last() == ends_of(tab, :lower_jaw)[1]
}

test "the goblin shark's trail stays for comparison once the design has changed" {
  tab = open_tab("/")
  original = points_of(tab, ".path.upper_tip")
  expect tab.count(css(".natural")) == 0
  tab.press_in("Snout pivot", "down")
  expect points_of(tab, ".natural.upper_tip") == original
  expect points_of(tab, ".path.upper_tip") != original
}

test "a snap of 216 ms has a dot for each 10 ms, and leaves an afterimage for each 20 ms" {
  tab = open_tab("/")
  expect tab.count(css(".flash.upper_tip")) == 22
  expect tab.count(css(".flash.upper_tip[transform='translate(700.42,326.54)']")) == 1
  tab.click("Snap")
  wait(1700ms)
  expect tab.count(css(".afterimage")) == 11
  wait(1s)
  expect tab.count(css(".afterimage")) == 0
}

// The sling is slack, and the return band creeps the jaws shut in about four seconds.
const creeper = with_pivot(:sling_peg, 700, 200, of: with_pivot(:return_peg, 620, 400))

test "the dots of a slow snap go all the way to where the teeth bite" {
  tab = open_tab("/?jaws={recipe.write(creeper)}")
  last_dot = reading.attribute_of(tab, ".flash.upper_tip:has(+ polyline)", "transform")
  expect last_dot.starts_with("translate(96")
}
