// The expected figures come from a separate calculation, which stepped the equation of motion
// through time instead of balancing energy. Its times, 216.6 and 230.6 ms, are 0.15 ms longer than
// those taken a notch at a time, which is just enough to round the other way.
import test_tabs { css, open_tab, role }
import ./reading { figures, points_of }
import ./recipe
import ./samples { with_bands, with_bar }

with test_tabs

test "the figures follow the design, and say how it differs from the goblin shark" {
  tab = open_tab("/")
  expect tab.texts(css(".amount")) == ["269 mm", "3.1 m/s", "68°", "216 ms"]
  expect tab.count(css(".gain")) == 0

  tab.type(role(:field, "Swing arm"), "185")
  expect tab.texts(css(".amount")) == ["293 mm", "3.3 m/s", "80°", "230 ms"]
  expect tab.texts(css(".gain"))
    == ["+24 vs. goblin", "+0.2 vs. goblin", "+12 vs. goblin", "+14 vs. goblin"]
}

test "the chart draws both snaps to one scale" {
  tab = open_tab("/")
  tab.type(role(:field, "Swing arm"), "185")
  (mine, usual) = (points_of(tab, ".speed"), points_of(tab, ".usual"))
  expect mine.last()?.x == 240.0 and mine.min_by(point => point.y)?.y == 0.0
  expect (usual.last()?.x else 0.0).is_near(240.0 * 216.6 / 230.6, 0.2)
  expect (usual.min_by(point => point.y)?.y else 0.0).is_near(52.0 * (1.0 - 3.107 / 3.312), 0.1)
}

test "jaws with a slack sling go nowhere, and never shut" {
  tab = open_tab("/")
  for _ in 0..24 { tab.press_in("Sling peg", "left") }
  expect tab.texts(css(".amount")) == ["0 mm", "0.0 m/s", "7°", "never"]
  expect tab.texts(css(".gain")) == ["−269 vs. goblin", "−3.1 vs. goblin", "−61 vs. goblin"]
}

test "jaws that never shut are given the first reason that applies" {
  (plan, amounts, reason) = each(
    (with_bands(380, 2300, 200, 80), "189 mm, 1.1 m/s, 68°, never", "The sling runs out"),
    (with_bands(450, 2300, 200, 80), "0 mm, 0.0 m/s, 7°, never", "The sling doesn't pull"),
    (with_bar(:cheek, 220), "349 mm, 3.2 m/s, 68°, never", "The teeth can't meet"),
    (with_bands(410, 500, 200, 0), "169 mm, 0.1 m/s, 68°, never", "The sling runs out"),
    (with_bands(313, 2300, 200, 1000), "163 mm, 2.4 m/s, 68°, never", "The sling runs out"),
  )

  tab = open_tab("/?jaws={recipe.write(plan)}")
  expect figures(tab).join(", ") == amounts and tab.texts(css(".reason")) == [reason]
}

test "teeth that can't meet come before a sling that doesn't pull" {
  tab = open_tab("/")
  expect tab.count(css(".reason")) == 0
  tab.type(role(:field, "Cheek bar"), "210")
  tab.type(role(:field, "Sling length"), "450")
  expect figures(tab)[0] == "0 mm" and tab.texts(css(".reason")) == ["The teeth can't meet"]
}
