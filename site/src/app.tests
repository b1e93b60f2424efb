import test_tabs { becomes_true, css, open_tab, wait }
import ./acting { grab, open_design, set_slider }
import ./design
import ./geometry { Point }
import ./reading {
  caption, drawn_design, drawn_lengths, ends_of, figures, flaws, goblin_lengths, slider,
}
import ./samples { with_bands, with_pivot }

with test_tabs

test "the page opens on the goblin shark's bars, bands and skin" {
  tab = open_tab("/")
  expect drawn_lengths(tab) == goblin_lengths
  expect ends_of(tab, :swing_arm)[0] == Point { x: 560.0, y: 190.0 }
  expect tab.count(css(".band")) == 2 and tab.count(css(".skin")) == 1
}

test "the example in README.md runs as it's shown" {
  invitation = "Pull the green ring to bite. Drag any pivot or joint to rebuild the jaws."
  tab = open_tab("/")
  expect caption(tab) == invitation and figures(tab)[0] == "269 mm"

  tab.click("Snap")
  wait(1s)
  expect caption(tab) == "Snap!"
  wait(3s)
  expect caption(tab) == "Caught it! That’s 1 of the 6 dares. Pick another."

  grab(tab, 560.0, 190.0)
  tab.pointer_up()
  expect tab.texts(css(".hovered text")) == ["Ear pivot"]
  tab.press("down")
  expect caption(tab) == invitation and figures(tab)[0] == "273 mm"
  expect tab.texts(css(".amount + dd"))[0] == "+4 vs. goblin"

  tab.click("Undo")
  expect drawn_design(tab) == design.goblin and figures(tab)[0] == "269 mm"
  expect tab.texts(css(".amount + dd"))[0] == "on a full pull"
}

test "each band runs from its peg to the hinge, and the sling goes slack in a bite" {
  // At rest the hinge is at (557.71, 364.99).
  tab = open_tab("/")
  expect tab.attribute(css("[data-band=sling]"), "transform")
    == "translate(830.00,200.00) rotate(148.79)"
  expect tab.attribute(css("[data-band=return_band]"), "transform")
    == "translate(220.00,370.00) rotate(-0.85)"
  expect tab.count(css(".slack")) == 0
  tab.click("Snap")
  wait(1700ms)
  expect tab.attribute(css(".slack"), "data-band") == "sling"
}

test "solid skin hides the works" {
  tab = open_tab("/")
  expect tab.attribute(css(".works"), "opacity") == "1"
  set_slider(tab, "Skin", 100)
  expect tab.attribute(css(".skin"), "opacity") == "1"
  expect (tab.attribute(css(".works"), "opacity")?.to_float() else 1.0) < 0.1
}

test "on a phone the page fits, and the tank stays in sight while a slider is used" {
  tab = open_tab("/")
  tab.resize(360, 640)
  expect not tab.overflows_horizontally(css("html"))
  tab.click(slider("Lower jaw"))
  expect tab.bounding_box(css("#tank")).y == 0.0
}

test "after any fiddling, the drawing has no flaw, and Redo takes back an Undo" {
  set_time_limit(240s)
  tab = open_tab("/")
  tab.set_frame_rate(4)
  for round in 0..12 {
    // The random steps seldom edit the design, so each round begins with a move and a refusal.
    tab.press_in(design.pins[round % 10].label(), "left")
    set_slider(tab, "Lower jaw", 420)
    expect reading.marked_bars(tab) == [:lower_jaw]

    tab.run_random_steps(8)
    expect tab.texts(css(".length")) == drawn_lengths(tab).map(length => "{length} mm")
    expect flaws(tab) == []
    if tab.is_disabled("Undo") { continue }

    // The steps may have ended by choosing a species, which isn't drawn until its glide is over.
    wait(1s)
    latest = drawn_design(tab)
    tab.click("Undo")
    expect drawn_design(tab) != latest
    tab.click("Redo")
    expect drawn_design(tab) == latest
  }
}

test "after a snap that's cut short, the jaws ease to rest, whether that's back or forward" {
  creeper = with_bands(500, 500, 100, 20, of: with_pivot(:return_peg, 580, 190))
  (plan, rests_forward) = each((with_bands(410, 500, 200, 0), false), (creeper, true))
  tab = open_design(plan)
  tab.set_frame_rate(10)
  at_rest = reading.hinge_of(tab)
  tab.click("Real time")
  tab.click("Snap")
  expect becomes_true(5s, () => caption(tab).starts_with("Missed"))
  expect reading.hinge_of(tab) != at_rest
  expect (reading.hinge_of(tab).x < at_rest.x) == rests_forward
  wait(2s)
  expect reading.hinge_of(tab) == at_rest
}
