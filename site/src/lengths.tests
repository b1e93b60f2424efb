import test_tabs { BrowserTab, css, open_tab, role }
import ./reading { drawn_lengths, goblin_lengths, marked_bars }

with test_tabs

fn slider(bar: Bar) -> Text { role(:field, bar.label) }

test "a slider changes its own bar and no other, and Undo changes it back" {
  bar = each(Bar.all)
  var wanted = copy goblin_lengths
  wanted[Int(bar)] += 6.0

  tab = open_tab("/")
  tab.type(slider(bar), wanted[Int(bar)].to_fixed(0))
  expect drawn_lengths(tab) == wanted
  expect tab.texts(css(".length")) == wanted.map(length => "{length} mm")
  expect tab.attribute(css(".bar.lit"), "data-bar") == bar.name
  tab.click("Undo")
  expect drawn_lengths(tab) == goblin_lengths
}

test "a length that can't be assembled is refused, and its slider springs back" {
  tab = open_tab("/")
  for _ in 0..2 {
    tab.type(slider(:cheek), "60")
    expect tab.value(slider(:cheek)) == "155" and drawn_lengths(tab) == goblin_lengths
    expect marked_bars(tab) == [:cheek] and tab.has_text(css("label.refused"), "Cheek bar")
    expect tab.is_disabled("Undo")
  }

  tab.type(slider(:cheek), "165")
  expect marked_bars(tab) == []
}

test "a drag along a slider is one step, even if it ends on a length that's refused" {
  tab = open_tab("/")
  tab.point_at(slider(:lower_jaw), 80.0, 8.0)
  tab.pointer_down()
  for x in [60.0, 70.0, 100.0, 180.0] { tab.point_at(slider(:lower_jaw), x, 8.0) }
  tab.pointer_up()
  after_drag = drawn_lengths(tab)
  expect marked_bars(tab) == [:lower_jaw] and after_drag[6] > 280.0
  expect tab.value(slider(:lower_jaw)) == "{after_drag[6]}"

  tab.type(slider(:cheek), "160")
  tab.click("Undo")
  expect drawn_lengths(tab) == after_drag
  tab.click("Undo")
  expect drawn_lengths(tab) == goblin_lengths and tab.is_disabled("Undo")
}

test "two fingers on two sliders each change their own bar, and neither change is lost" {
  tab = open_tab("/")
  tab.finger_down(slider(:lower_jaw), 80.0, 8.0)
  tab.finger_move(slider(:lower_jaw), 60.0, 8.0)
  after_one = drawn_lengths(tab)
  tab.finger_down(slider(:upper_jaw), 60.0, 8.0, finger: 2)
  tab.finger_move(slider(:upper_jaw), 30.0, 8.0, finger: 2)
  tab.finger_up(finger: 2)
  tab.finger_up()
  after_both = drawn_lengths(tab)
  expect after_one[6] < 265.0 and after_both[6] == after_one[6] and after_both[3] < 130.0

  tab.click("Undo")
  expect drawn_lengths(tab) == after_one
  tab.click("Undo")
  expect drawn_lengths(tab) == goblin_lengths and tab.is_disabled("Undo")
}
