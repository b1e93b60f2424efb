import test_tabs { css, open_tab, wait }
import ./acting { grab, grab_ring, move_to }
import ./geometry { Point }
import ./reading { drawn_lengths, goblin_lengths, hinge_of, opening }

with test_tabs

// This is 175 mm from the ear pivot, on a heading of 142°.
const drawn_back = Point { x: 422.1, y: 297.74 }

test "the jaws follow the ring back, bite when it's let go, and return to rest" {
  tab = open_tab("/")
  at_rest = hinge_of(tab)
  grab_ring(tab)
  move_to(tab, 100.0, 622.0)
  wait(1s)
  expect hinge_of(tab) == drawn_back

  tab.pointer_up()
  wait(1200ms)
  expect hinge_of(tab).x > 690.0 and opening(tab) < 20.0
  wait(2s)
  expect hinge_of(tab) == at_rest
}

test "the bars are drawn at their lengths in every frame of a snap" {
  tab = open_tab("/")
  tab.set_frame_rate(15)
  tab.click("Snap")
  always(() => drawn_lengths(tab) == goblin_lengths, () => wait(3s))
}

test "jaws that are pushed forward only ease back" {
  tab = open_tab("/")
  grab_ring(tab)
  move_to(tab, 545.0, 622.0)
  pushed = hinge_of(tab)
  expect pushed.x > 620.0
  tab.pointer_up()
  always(() => hinge_of(tab).x <= pushed.x, () => wait(500ms))
}

test "a snap takes a fifth of a second in real time, and 16 times that when it's very slow" {
  (pace, too_soon, enough) = each(("Real time", 100ms, 200ms), ("Very slow", 2800ms, 800ms))
  tab = open_tab("/")
  tab.click(pace)
  tab.click("Snap")
  wait(600ms)
  expect hinge_of(tab) == drawn_back
  wait(too_soon)
  expect opening(tab) > 20.0
  wait(enough)
  expect opening(tab) < 20.0
}

test "a second finger can't move or release jaws that the first is holding" {
  tab = open_tab("/")
  tab.finger_down(css("#tank"), 445.0, 622.0)
  tab.finger_move(css("#tank"), 200.0, 622.0)
  tab.finger_down(css("#tank"), 250.0, 622.0, finger: 2)
  tab.finger_move(css("#tank"), 500.0, 622.0, finger: 2)
  tab.finger_up(finger: 2)
  wait(500ms)
  expect hinge_of(tab) == drawn_back
}

test "the jaws can also be drawn back by one of their bars" {
  tab = open_tab("/")
  grab(tab, 559.0, 270.0)
  move_to(tab, 300.0, 270.0)
  expect hinge_of(tab) == drawn_back and tab.is_disabled("Undo")
  tab.pointer_up()
  wait(1200ms)
  expect opening(tab) < 20.0
}

test "the arrow keys draw the jaws partway back or ease them forward, and they stay there" {
  tab = open_tab("/")
  at_rest = hinge_of(tab)
  (arrow, way) = each(("left", -1.0), ("right", 1.0))
  for _ in 0..4 { tab.press_in("Ring", arrow) }
  wait(1s)

  // Each press turns the swing arm by 2.5°.
  expect (hinge_of(tab).x - at_rest.x).is_near(way * 30.4, 0.1) and tab.is_disabled("Undo")
}

test "Enter or Space lets go of a ring that the keys have pulled" {
  (presses, verdict) = each((2, "Missed by"), (25, "Caught it!"))
  tab = open_tab("/")
  for _ in 0..presses { tab.press_in("Ring", "left") }
  tab.press(each("enter", "space"))
  wait(3s)
  expect reading.caption(tab).starts_with(verdict)
}

test "Escape or Tab eases a ring that the keys have pulled back to rest, with no snap" {
  tab = open_tab("/")
  at_rest = hinge_of(tab)
  for _ in 0..25 { tab.press_in("Ring", "left") }
  expect hinge_of(tab) == drawn_back
  tab.press(each("escape", "tab"))
  always(() => hinge_of(tab).x <= at_rest.x, () => wait(2s))
  expect hinge_of(tab) == at_rest
}

test "moving the focus off the ring doesn't stop a snap" {
  tab = open_tab("/")
  tab.press_in("Ring", "left")
  tab.press("s")
  wait(each(100ms, 800ms))
  tab.press("tab")
  wait(2s)
  expect reading.caption(tab).starts_with("Caught it!")
}
