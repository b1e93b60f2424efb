// The expected figures come from a separate calculation, which stepped the equation of motion
// through time instead of balancing energy. Its times, 216.6 and 230.6 ms, are 0.15 ms longer than
// those taken a notch at a time, which is just enough to round the other way.
import test_tabs { BrowserTab, css, open_tab, wait }
import ./acting { carry, move_to, open_design, set_slider }
import ./design
import ./reading { caption, drawn_design, figures, lit, marked_bars, points_of, slider }
import ./recipe
import ./samples { with_bands, with_bar }

with test_tabs

test "the figures follow the design, and say how it differs from the goblin shark" {
  tab = open_tab("/")
  expect tab.texts(css(".amount")) == ["269 mm", "3.1 m/s", "68°", "216 ms"]
  expect tab.count(css(".gain")) == 0

  set_slider(tab, "Swing arm", 185)
  expect tab.texts(css(".amount")) == ["293 mm", "3.3 m/s", "80°", "230 ms"]
  expect tab.texts(css(".gain"))
    == ["+24 vs. goblin", "+0.2 vs. goblin", "+12 vs. goblin", "+14 vs. goblin"]
}

test "the chart draws both snaps to one scale" {
  tab = open_tab("/")
  set_slider(tab, "Swing arm", 185)
  (mine, usual) = (points_of(tab, ".speed"), points_of(tab, ".usual"))
  expect mine.last()?.x == 240.0 and mine.min_by(point => point.y)?.y == 0.0
  expect (usual.last()?.x else 0.0).is_near(240.0 * 216.6 / 230.6, 0.2)
  expect (usual.min_by(point => point.y)?.y else 0.0).is_near(52.0 * (1.0 - 3.107 / 3.312), 0.1)
}

test "jaws with a slack sling go nowhere, and never shut" {
  tab = open_tab("/")
  for _ in 0..24 { tab.press_in("Sling peg", "left") }
  expect tab.texts(css(".amount")) == ["0 mm", "0.0 m/s", "7°", "never"]
  expect tab.texts(css(".gain")) == ["−269 vs. goblin", "−3.1 vs. goblin", "−61 vs. goblin"]
}

test "jaws that never shut are given the first reason that applies" {
  (plan, amounts, reason) = each(
    (with_bands(380, 2300, 200, 80), "189 mm, 1.1 m/s, 68°, never", "The sling runs out"),
    (with_bands(450, 2300, 200, 80), "0 mm, 0.0 m/s, 7°, never", "The sling doesn't pull"),
    (with_bar(:cheek, 220), "349 mm, 3.2 m/s, 68°, never", "The teeth can't meet"),
    (with_bands(410, 500, 200, 0), "169 mm, 0.1 m/s, 68°, never", "The sling runs out"),
    (with_bands(313, 2300, 200, 1000), "163 mm, 2.4 m/s, 68°, never", "The sling runs out"),
  )

  tab = open_design(plan)
  expect figures(tab).join(", ") == amounts and tab.texts(css(".reason")) == [reason]
}

test "teeth that can't meet come before a sling that doesn't pull" {
  tab = open_tab("/")
  expect tab.count(css(".reason")) == 0
  set_slider(tab, "Cheek bar", 210)
  set_slider(tab, "Sling length", 450)
  expect figures(tab)[0] == "0 mm" and tab.texts(css(".reason")) == ["The teeth can't meet"]
}

test "Make it shut is there only while the jaws never shut, and is one step to undo" {
  from = each(380, 450)
  tab = open_tab("/")
  set_slider(tab, "Sling strength", 4600)
  expect not tab.is_visible("Make it shut")
  tab.click("Undo")
  set_slider(tab, "Sling length", from)
  expect tab.is_visible("Make it shut")

  tab.click("Make it shut")
  expect drawn_design(tab) == with_bands(353, 2300, 200, 80)
  expect figures(tab) == ["269 mm", "2.0 m/s", "68°", "440 ms"]
    and not tab.is_visible("Make it shut")
  expect caption(tab) == "Sling length: {from} → 353 mm. Now it shuts."
  expect lit(tab) == ["Sling length", "sling"]
  expect tab.address().ends_with("-353-2300-200-80")

  tab.click("Undo")
  expect drawn_design(tab) == with_bands(from, 2300, 200, 80) and lit(tab) == []
  tab.click("Redo")
  expect drawn_design(tab) == with_bands(353, 2300, 200, 80) and lit(tab) == []
}

test "a bar that's cured lights up, even under solid skin" {
  tab = open_tab("/")
  set_slider(tab, "Skin", 100)
  set_slider(tab, "Cheek bar", 220)
  tab.click("Make it shut")
  expect drawn_design(tab) == with_bar(:strut, 208, of: with_bar(:cheek, 220))
  expect figures(tab) == ["343 mm", "3.1 m/s", "62°", "251 ms"]
  expect caption(tab) == "Throat strut: 217 → 208 mm. Now it shuts."
  expect lit(tab) == ["Throat strut", "strut"] and tab.attribute(css(".works"), "opacity") == "1"
}

test "a snap that was cut short is cured just in time, and then catches the sponge" {
  tab = open_tab("/")
  set_slider(tab, "Sling strength", 500)
  set_slider(tab, "Return strength", 0)
  set_slider(tab, "Sling length", 410)
  tab.click("Real time")
  tab.click("Make it shut")
  expect drawn_design(tab) == with_bands(400, 500, 200, 0) and figures(tab)[3] == "1950 ms"
  tab.set_frame_rate(10)
  tab.click("Snap")
  wait(3200ms)
  expect caption(tab).starts_with("Caught it!")
}

test "with no cure, nothing changes, no bar is marked, and Redo is kept" {
  stuck = with_bands(450, 2300, 200, 80, of: with_bar(:cheek, 210))
  tab = open_tab("/")
  set_slider(tab, "Cheek bar", 210)
  set_slider(tab, "Sling length", 450)
  set_slider(tab, "Return length", 210)
  tab.click("Undo")
  set_slider(tab, "Hanger", 40)
  expect marked_bars(tab) == [:hanger]

  tab.click("Make it shut")
  expect caption(tab) == "No one length makes these jaws shut. Try Undo."
  expect drawn_design(tab) == stuck and marked_bars(tab) == [] and lit(tab) == []
  expect tab.is_enabled("Redo") and tab.is_focused("Make it shut")
  tab.click("Undo")
  expect drawn_design(tab) == with_bar(:cheek, 210) and caption(tab).starts_with("Pull the green")
}

test "when the button goes, the focus stays on its figure, and Tab goes on from there" {
  tab = open_tab("/")
  set_slider(tab, "Sling length", 380)
  tab.focus("Undo")
  tab.press("tab")
  expect tab.is_focused("Make it shut")
  tab.press(each("enter", "space", "ctrl+z"))
  expect not tab.is_visible("Make it shut") and tab.is_focused(css(".shutting"))
  tab.press("tab")
  expect tab.is_focused(slider("Swing arm"))
}

test "Make it shut ends a drag where it is, and cures that design in a step of its own" {
  tab = open_tab("/")
  carry(tab, "Sling peg", -80.0, 0.0)
  dragged = drawn_design(tab)
  tab.tap("Make it shut")
  move_to(tab, 700.0, 200.0)
  tab.pointer_up()
  expect drawn_design(tab).pivots == dragged.pivots and figures(tab)[3] != "never"
  tab.click("Undo")
  expect drawn_design(tab) == dragged
  tab.click("Undo")
  expect drawn_design(tab) == design.goblin
}

test "the reason and its button fit the page, and their coming moves no slider" {
  tab = open_tab("/")
  tab.resize(each(320, 441, 700, 1100, 1440), 900)
  before = tab.bounding_box(css(".figures")).height
  set_slider(tab, "Sling length", 450)
  expect tab.bounding_box(css(".figures")).height == before
  expect not tab.overflows_horizontally(css("html"))
    and not tab.overflows_horizontally(css(".shutting"))
}

// These came from a hunt for the designs that keep the search busy for longest.
test "the longest searches give their answers" {
  (link, words) = each(
    (
      "532-120-831-125-325-258-595-560-364-560-93-249-184-51-240-160-288-5-28-404-5400-268-320",
      "Hanger: 249 → 394 mm. Now it shuts.",
    ),
    (
      "643-120-908-173-358-477-890-323-399-316-190-291-252-40-330-313-120-25-70-371-4400-227-380",
      "No one length makes these jaws shut. Try Undo.",
    ),
  )

  tab = open_design(recipe.parse(link) else panic("that link is damaged"))
  tab.click("Make it shut")
  expect caption(tab) == words
}
