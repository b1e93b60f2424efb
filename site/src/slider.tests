// What a finger does on a slider.
import test_tabs { BrowserTab, css, wait }
import ./acting { open_phone, set_slider }
import ./design { goblin }
import ./geometry { Point }
import ./reading { drawn_design, marked_bars, slider }
import ./samples { with_bar }

with test_tabs

fn scrolled(tab: BrowserTab) -> F64 { -tab.bounding_box(css("html")).y }

test "a swipe that scrolls from Lower jaw's track changes nothing, though a tap there does" {
  tab = open_phone()
  lower_jaw = slider("Lower jaw")
  set_slider(tab, "Upper jaw", 140)
  tab.click("Undo")
  tab.finger_down(lower_jaw, 50.0, 12.0)
  before = scrolled(tab)
  tab.finger_move(lower_jaw, 50.0, -138.0)
  tab.finger_up()
  expect scrolled(tab) > before + 100.0
  expect tab.value(lower_jaw) == "265" and drawn_design(tab) == goblin and marked_bars(tab) == []
  expect tab.is_disabled("Undo") and reading.lit(tab) == []
  tab.click("Redo")
  expect drawn_design(tab) == with_bar(:upper_jaw, 140)

  tab.finger_down(lower_jaw, 50.0, 12.0)
  tab.finger_up()
  expect drawn_design(tab) == with_bar(:lower_jaw, 144, of: with_bar(:upper_jaw, 140))
  tab.click("Undo")
  expect drawn_design(tab) == with_bar(:upper_jaw, 140)
}

test "no swipe that scrolls from any slider changes anything on the page, even for a moment" {
  set_time_limit(240s)

  // The page offers Redo, marks a bar, or shows a cure. The last swipe is only just steep
  // enough to scroll.
  (last_step, way) = each(
    ("Undo", Point { y: -60.0 }),
    ("Refusal", Point { x: 15.0, y: 60.0 }),
    ("Make it shut", Point { x: -38.0, y: -40.0 }),
  )

  tab = open_phone()
  tab.set_frame_rate(4)
  set_slider(tab, "Sling length", 380)
  if last_step == "Refusal" { set_slider(tab, "Cheek bar", 40) } else { tab.click(last_step) }

  wait(2s)
  before = tab.screen()

  labels =
    design.Bar.all.map(bar => bar.label) + design.BandSetting.all.map(setting => setting.label)
  for label in labels + ["Skin"] {
    track = slider(label)
    tab.scroll_by(css("#tank"), 0.0, tab.bounding_box(track).y - 380.0)
    x = tab.bounding_box(track).width * 0.7
    tab.finger_down(track, x, 12.0)
    expect tab.texts(css(".caption, .length, .tuning")).all(text => before.contains(text))
    top = scrolled(tab)
    tab.finger_move(track, x + way.x, 12.0 + way.y)
    tab.finger_up()
    expect scrolled(tab) != top
    expect tab.screen() == before
  }
}

test "a sideways drag shows as it goes and is one step, unless the browser takes the touch over" {
  tab = open_phone()
  (lower_jaw, skin) = (slider("Lower jaw"), slider("Skin"))
  is_lifted = each(true, false)
  for (track, usual) in [(lower_jaw, "265"), (skin, "45")] {
    tab.finger_down(track, 30.0, 12.0)
    tab.finger_move(track, 60.0, 16.0)
    dragged = tab.value(track)
    expect dragged != usual
    if track == lower_jaw { expect "{drawn_design(tab).bars[6]}" == dragged }
    if is_lifted { tab.finger_up() } else { tab.cancel_touch() }
    expect tab.value(track) == if is_lifted { dragged } else { usual }
  }

  expect tab.is_enabled("Undo") == is_lifted
  tab.press("ctrl+z")
  expect drawn_design(tab) == goblin and tab.is_disabled("Undo")
}

test "the keys move a slider again after a finger has scrolled from it" {
  tab = open_phone()
  lower_jaw = slider("Lower jaw")
  tab.finger_down(lower_jaw, 50.0, 12.0)
  tab.finger_move(lower_jaw, 50.0, -50.0)
  tab.finger_up()
  tab.press_in(lower_jaw, "right")
  expect drawn_design(tab) == with_bar(:lower_jaw, 266)
}
