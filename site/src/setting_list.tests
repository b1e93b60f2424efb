import test_tabs { BrowserTab, css, open_tab, wait }
import ./acting { set_slider }
import ./geometry
import ./reading { drawn_design, drawn_lengths, figures, goblin_lengths, lit, marked_bars, slider }
import ./samples { with_bands }

with test_tabs

test "a slider changes its own bar and no other, and Undo changes it back" {
  bar = each(Bar.all)
  var wanted = copy goblin_lengths
  wanted[Int(bar)] += 6.0

  tab = open_tab("/")
  set_slider(tab, bar.label, wanted[Int(bar)].to_int_clamped())
  expect drawn_lengths(tab) == wanted
  expect tab.texts(css(".length")) == wanted.map(length => "{length} mm")
  expect tab.attribute(css(".bar.lit"), "data-bar") == bar.name
  tab.click("Undo")
  expect drawn_lengths(tab) == goblin_lengths
}

test "a length that can't be assembled is refused, and its slider springs back" {
  tab = open_tab("/")
  for _ in 0..2 {
    set_slider(tab, "Cheek bar", 60)
    expect tab.value(slider("Cheek bar")) == "155" and drawn_lengths(tab) == goblin_lengths
    expect marked_bars(tab) == [:cheek] and tab.has_text(css("label.refused"), "Cheek bar")
    expect tab.is_disabled("Undo")
  }

  set_slider(tab, "Cheek bar", 165)
  expect marked_bars(tab) == []
}

test "a drag along a slider is one step, even if it ends on a length that's refused" {
  tab = open_tab("/")
  tab.point_at(slider("Lower jaw"), 80.0, 8.0)
  tab.pointer_down()
  for x in [60.0, 70.0, 100.0, 180.0] { tab.point_at(slider("Lower jaw"), x, 8.0) }
  tab.pointer_up()
  after_drag = drawn_lengths(tab)
  expect marked_bars(tab) == [:lower_jaw] and after_drag[6] > 280.0
  expect tab.value(slider("Lower jaw")) == "{after_drag[6]}"

  set_slider(tab, "Cheek bar", 160)
  tab.click("Undo")
  expect drawn_lengths(tab) == after_drag
  tab.click("Undo")
  expect drawn_lengths(tab) == goblin_lengths and tab.is_disabled("Undo")
}

test "two fingers on two sliders each change their own bar, and neither change is lost" {
  tab = open_tab("/")
  tab.finger_down(slider("Lower jaw"), 80.0, 8.0)
  tab.finger_move(slider("Lower jaw"), 60.0, 8.0)
  after_one = drawn_lengths(tab)
  tab.finger_down(slider("Upper jaw"), 60.0, 8.0, finger: 2)
  tab.finger_move(slider("Upper jaw"), 30.0, 8.0, finger: 2)
  tab.finger_up(finger: 2)
  tab.finger_up()
  after_both = drawn_lengths(tab)
  expect after_one[6] < 265.0 and after_both[6] == after_one[6] and after_both[3] < 130.0

  tab.click("Undo")
  expect drawn_lengths(tab) == after_one
  tab.click("Undo")
  expect drawn_lengths(tab) == goblin_lengths and tab.is_disabled("Undo")
}

test "the bands' sliders follow the bars', with their ranges, steps and usual values" {
  tab = open_tab("/")
  expect tab.texts(css("h2"))
    == ["Lengthen a bar Bars are cartilage", "Tune a band Bands are ligaments"]
  expect tab.texts(css("aside label > span:first-child"))[6..]
    == ["Lower jaw", "Sling length", "Sling strength", "Return length", "Return strength"]
  expect tab.texts(css(".tuning")) == ["313 mm", "2300 N/m", "200 mm", "80 N/m"]
  scales = BandSetting.all.map(setting => {
    ["min", "max", "step"].map(name => tab.attribute(slider(setting.label), name) else "").join(" ")
  })

  expect scales == ["100 500 1", "500 6000 100", "100 500 1", "0 1000 20"]
}

test "a band's slider goes to either end, lights up its band, and changes nothing else" {
  (label, band, value, wanted) = each(
    ("Sling length", "sling", 100, with_bands(100, 2300, 200, 80)),
    ("Sling length", "sling", 500, with_bands(500, 2300, 200, 80)),
    ("Sling strength", "sling", 500, with_bands(313, 500, 200, 80)),
    ("Sling strength", "sling", 6000, with_bands(313, 6000, 200, 80)),
    ("Return length", "return_band", 100, with_bands(313, 2300, 100, 80)),
    ("Return length", "return_band", 500, with_bands(313, 2300, 500, 80)),
    ("Return strength", "return_band", 0, with_bands(313, 2300, 200, 0)),
    ("Return strength", "return_band", 1000, with_bands(313, 2300, 200, 1000)),
  )

  tab = open_tab("/")
  set_slider(tab, label, value)
  expect drawn_design(tab) == wanted and marked_bars(tab) == [] and lit(tab) == [label, band]
  tab.click("Undo")
  expect drawn_design(tab) == design.goblin and tab.is_disabled("Undo")
  tab.click("Redo")
  expect drawn_design(tab) == wanted
}

test "a drag to a sling of 4600 N/m is one step, and goes into the link" {
  tab = open_tab("/")
  strength = slider("Sling strength")
  tab.point_at(strength, 50.0, 8.0)
  tab.pointer_down()
  for x in [70.0, 130.0, 102.0] { tab.point_at(strength, x, 8.0) }
  tab.pointer_up()
  expect tab.value(strength) == "4600"
  expect figures(tab) == ["269 mm", "4.4 m/s", "68°", "149 ms"]
  expect tab.texts(css(".gain")) == ["+1.3 vs. goblin", "−67 vs. goblin"]
  tab.click("Copy link")
  expect (tab.copied() else "").ends_with("-22-9-313-4600-200-80")

  if each(true, false) {
    tab.reload()
    expect figures(tab) == ["269 mm", "4.4 m/s", "68°", "149 ms"]
  } else {
    tab.click("Undo")
    expect figures(tab) == ["269 mm", "3.1 m/s", "68°", "216 ms"] and tab.is_disabled("Undo")
  }
}

test "two fingers on one band's two sliders lose neither change" {
  tab = open_tab("/")
  (length, strength) = (slider("Sling length"), slider("Sling strength"))
  tab.finger_down(length, 75.0, 8.0)
  tab.finger_move(length, 50.0, 8.0)
  after_one = drawn_design(tab)
  tab.finger_down(strength, 50.0, 8.0, finger: 2)
  tab.finger_move(strength, 102.0, 8.0, finger: 2)
  tab.finger_up(finger: 2)
  tab.finger_up()
  expect after_one.bands.sling_length < 313
  expect drawn_design(tab) == with_bands(after_one.bands.sling_length, 4600, 200, 80)
  tab.click("Undo")
  expect drawn_design(tab) == after_one
}

test "the jaws rest where the tuned sling goes slack" {
  tab = open_tab("/")
  set_slider(tab, "Return strength", 0)
  set_slider(tab, "Sling length", 250)
  wait(2s)

  // A notch moves the hinge by 0.76 mm.
  expect geometry.distance(reading.hinge_of(tab), reading.place_of(tab, "Sling peg"))
    .is_near(250.0, 0.8)
}

test "at 1440×900 all eleven sliders show without scrolling" {
  tab = open_tab("/")
  tab.resize(1440, 900)
  expect tab.bounding_boxes(css("aside input")).count(box => box.y + box.height <= 900.0) == 11
  expect tab.bounding_box(css("html")).height <= 900.0
}

test "the caption about a sling that isn't pulling gives both ways to mend it" {
  tab = open_tab("/")
  set_slider(tab, "Sling length", 450)
  expect reading.caption(tab)
    == "The sling isn’t pulling the jaws forward. Shorten it, or drag its green peg toward the snout."
}
