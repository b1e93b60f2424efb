// What a finger does on a slider.
import test_tabs { BrowserTab, css, role, wait }
import ./design { goblin }
import ./geometry { Point }
import ./reading { drawn_design, marked_bars, open_phone }
import ./samples { with_bar }

with test_tabs

fn scrolled(tab: BrowserTab) -> F64 { -tab.bounding_box(css("html")).y }

test "a swipe that scrolls from Lower jaw's track changes nothing, though a tap there does" {
  tab = open_phone()
  lower_jaw = role(:field, "Lower jaw")
  tab.type(role(:field, "Upper jaw"), "140")
  tab.click("Undo")
  tab.finger_down(lower_jaw, 50.0, 12.0)
  before = scrolled(tab)
  tab.finger_move(lower_jaw, 50.0, -138.0)
  tab.finger_up()
  expect scrolled(tab) > before + 100.0
  expect tab.value(lower_jaw) == "265" and drawn_design(tab) == goblin and marked_bars(tab) == []
  expect tab.is_disabled("Undo")
  tab.click("Redo")
  expect drawn_design(tab) == with_bar(:upper_jaw, 140)

  tab.finger_down(lower_jaw, 50.0, 12.0)
  tab.finger_up()
  expect drawn_design(tab) == with_bar(:lower_jaw, 144, of: with_bar(:upper_jaw, 140))
  tab.click("Undo")
  expect drawn_design(tab) == with_bar(:upper_jaw, 140)
}

test "no swipe that scrolls from any slider changes anything on the page, even for a moment" {
  set_time_limit(240s)

  // The page offers Redo, marks a bar, or shows a cure. A slanting swipe both scrolls and slides.
  (last_step, way) = each(
    ("Undo", Point { y: -60.0 }),
    ("Refusal", Point { x: 15.0, y: 60.0 }),
    ("Make it shut", Point { x: -40.0, y: -40.0 }),
  )

  tab = open_phone()
  tab.set_frame_rate(4)
  tab.type(role(:field, "Sling length"), "380")
  if last_step == "Refusal" {
    tab.type(role(:field, "Cheek bar"), "40")
  } else {
    tab.click(last_step)
  }

  wait(2s)
  before = tab.screen()

  labels = design.Bar.all.map(bar => bar.label) + design.Knob.all.map(knob => knob.label)
  for label in labels + ["Skin"] {
    slider = role(:field, label)
    tab.hover(slider)
    x = tab.bounding_box(slider).width * 0.7
    tab.finger_down(slider, x, 12.0)
    expect tab.texts(css(".caption, .length, .tuning")).all(text => before.contains(text))
    top = scrolled(tab)
    tab.finger_move(slider, x + way.x, 12.0 + way.y)
    tab.finger_up()
    expect scrolled(tab) != top
    expect tab.screen() == before
  }
}
