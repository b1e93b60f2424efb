// What a finger does on a slider.
import test_tabs { BrowserTab, css, role }
import ./design { goblin }
import ./reading { drawn_design, marked_bars, open_phone }
import ./samples { with_bar }

with test_tabs

fn scrolled(tab: BrowserTab) -> F64 { -tab.bounding_box(css("html")).y }

test "a swipe that scrolls from Lower jaw's track changes nothing, though a tap there does" {
  tab = open_phone()
  lower_jaw = role(:field, "Lower jaw")
  tab.type(role(:field, "Upper jaw"), "140")
  tab.click("Undo")
  tab.finger_down(lower_jaw, 50.0, 12.0)
  before = scrolled(tab)
  tab.finger_move(lower_jaw, 50.0, -138.0)
  tab.finger_up()
  expect scrolled(tab) > before + 100.0
  expect tab.value(lower_jaw) == "265" and drawn_design(tab) == goblin and marked_bars(tab) == []
  expect tab.is_disabled("Undo")
  tab.click("Redo")
  expect drawn_design(tab) == with_bar(:upper_jaw, 140)

  tab.finger_down(lower_jaw, 50.0, 12.0)
  tab.finger_up()
  expect drawn_design(tab) == with_bar(:lower_jaw, 144, of: with_bar(:upper_jaw, 140))
  tab.click("Undo")
  expect drawn_design(tab) == with_bar(:upper_jaw, 140)
}
