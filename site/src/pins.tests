import test_tabs { css, open_tab, wait }
import ./acting { carry, grab, move_to, set_slider, set_up }
import ./geometry { distance }
import ./reading {
  attribute_of, caption, drawn_lengths, ends_of, goblin_lengths, marked_bars, place_of, points_of,
  slider,
}

with test_tabs

const snout = Point { x: 725.0, y: 160.0 }

test "a dragged pivot takes its bar along, and the whole drag is one step to undo and redo" {
  tab = open_tab("/")
  carry(tab, "Snout pivot", -10.0, 5.0)
  move_to(tab, 695.0, 180.0)
  tab.pointer_up()
  expect ends_of(tab, :hanger)[0] == Point { x: 695.0, y: 180.0 }
  expect drawn_lengths(tab) == goblin_lengths

  tab.click("Undo")
  expect place_of(tab, "Snout pivot") == snout and tab.is_disabled("Undo")
  tab.click("Redo")
  expect place_of(tab, "Snout pivot") == Point { x: 695.0, y: 180.0 } and tab.is_disabled("Redo")
}

test "a pivot that's dragged too far stays where it last fitted, with its bar marked" {
  tab = open_tab("/")
  carry(tab, "Snout pivot", 10.0, 0.0)
  expect marked_bars(tab) == []
  move_to(tab, 790.0, 160.0)
  tab.pointer_up()
  expect place_of(tab, "Snout pivot") == Point { x: 735.0, y: 160.0 }
  expect marked_bars(tab) == [:hanger]
  expect caption(tab)
    == "That won’t fit. The hanger couldn’t reach the cheek bar as the jaws draw back."

  tab.click("Undo")
  expect marked_bars(tab) == [] and place_of(tab, "Snout pivot") == snout
}

test "the knuckle won't follow the pointer to its mirror position" {
  tab = open_tab("/")
  before = place_of(tab, "Knuckle")
  carry(tab, "Knuckle", -175.0, -143.0)
  tab.pointer_up()
  expect caption(tab) == "That won’t fit. The hanger would have to flip to its mirror position."
  expect place_of(tab, "Knuckle") == before and tab.is_disabled("Undo")
}

test "Escape or Undo in the middle of a drag takes back that drag, and no earlier one" {
  tab = open_tab("/")
  tab.press_in("Snout pivot", "left")
  carry(tab, "Snout pivot", -20.0, 20.0)
  tab.press(each("escape", "ctrl+z"))
  move_to(tab, 690.0, 190.0)
  tab.pointer_up()
  expect place_of(tab, "Snout pivot") == Point { x: 720.0, y: 160.0 }
}

test "a pin that's only pressed leaves nothing to undo" {
  tab = open_tab("/")
  carry(tab, "Heel", 0.0, 0.0)
  tab.pointer_up()
  expect tab.is_disabled("Undo")
}

test "an edit in the middle of a snap stops it, and the jaws come to rest" {
  tab = open_tab("/")
  tab.press("s")
  wait(each(200ms, 900ms))
  tab.press_in("Ear pivot", "down")
  always(() => reading.hinge_of(tab).x < 640.0, () => wait(2s))
  expect place_of(tab, "Ear pivot") == Point { x: 560.0, y: 195.0 }
  expect drawn_lengths(tab) == goblin_lengths
}

test "leaving the page in the middle of a drag takes it back" {
  tab = open_tab("/")
  carry(tab, "Snout pivot", -20.0, 20.0)
  tab.hide()
  tab.show()
  expect place_of(tab, "Snout pivot") == snout and tab.is_disabled("Undo")
}

test "a dragged joint recuts just the bars that hold it" {
  tab = open_tab("/")
  carry(tab, "Jaw hinge", 0.0, 10.0)
  tab.pointer_up()
  expect drawn_lengths(tab) == [185.0] + goblin_lengths[1..]
}

test "a pivot stays where it was dragged when a second finger moves a slider" {
  tab = open_tab("/")
  tab.finger_down(css("#tank"), 830.0, 200.0)
  tab.finger_move(css("#tank"), 900.0, 200.0)
  tab.finger_down(slider("Lower jaw"), 80.0, 8.0, finger: 2)
  tab.finger_move(slider("Lower jaw"), 60.0, 8.0, finger: 2)
  tab.finger_up(finger: 2)
  tab.finger_up()
  expect place_of(tab, "Sling peg").x == 900.0 and drawn_lengths(tab)[6] < 265.0

  tab.click("Undo")
  expect place_of(tab, "Sling peg").x == 900.0 and drawn_lengths(tab) == goblin_lengths
}

test "a dragged pivot stays under its finger when another finger leaves a slider" {
  tab = open_tab("/")
  tab.finger_down(slider("Lower jaw"), 80.0, 8.0, finger: 2)
  tab.finger_move(slider("Lower jaw"), 60.0, 8.0, finger: 2)
  tab.finger_down(css("#tank"), 830.0, 200.0)
  tab.finger_move(css("#tank"), 900.0, 200.0)
  tab.finger_up(finger: 2)
  tab.finger_move(css("#tank"), 910.0, 200.0)
  tab.finger_up()
  expect place_of(tab, "Sling peg").x == 910.0

  tab.click("Undo")
  expect place_of(tab, "Sling peg").x == 830.0 and drawn_lengths(tab)[6] < 265.0
}

test "the hinge of jaws that rest shut doesn't run from the pointer" {
  tab = open_tab("/")
  set_up(tab, "Harpoon", sling_length: 150)
  grab(tab, 834.0, 329.0)
  move_to(tab, 834.0, 249.0)
  expect distance(place_of(tab, "Jaw hinge"), Point { x: 834.0, y: 249.0 }) <= 81.0
}

test "a heel or a knuckle that rests at the end of the stroke keeps to the pointer's path" {
  (species, sling_length, label, from, to) = each(
    ("Uppercut", 200, "Heel", Point { x: 564.0, y: 279.0 }, Point { x: 524.0, y: 349.0 }),
    ("Goblin shark", 450, "Knuckle", Point { x: 577.0, y: 287.0 }, Point { x: 512.0, y: 367.0 }),
  )

  tab = open_tab("/")
  set_up(tab, species, sling_length: sling_length)
  grab(tab, from.x, from.y)
  for step in 1..=10 {
    pointer = geometry.between(from, to, F64(step) / 10.0)
    move_to(tab, pointer.x, pointer.y)
    joint = place_of(tab, label)
    expect geometry.distance_to_segment(joint, from, pointer) <= 2.0
    expect distance(joint, pointer) <= 2.0 or caption(tab).starts_with("That won’t fit.")
  }
}

test "an arrow key that would cross shut jaws leaves the heel where it is, and says why" {
  tab = open_tab("/")
  set_up(tab, "Uppercut", sling_length: 200)
  before = place_of(tab, "Heel")
  tab.press_in("Heel", "down")
  expect place_of(tab, "Heel") == before
  expect caption(tab) == "That won’t fit. The lower jaw would pass through the upper jaw."
  tab.press_in("Heel", "up")
  expect distance(place_of(tab, "Heel"), before + Point { y: -5.0 }) <= 2.0
  expect marked_bars(tab) == []
}

test "a line runs to a cross where a refused pivot is wanted, until it fits or is let go" {
  tab = open_tab("/")
  (stuck, wanted) = (Point { x: 735.0, y: 160.0 }, Point { x: 790.0, y: 160.0 })
  carry(tab, "Snout pivot", 10.0, 0.0)
  move_to(tab, 790.0, 160.0)
  expect points_of(tab, ".unreachable [stroke-dasharray]") == [stuck, wanted]
  expect attribute_of(tab, ".unreachable path", "transform") == "translate(790.00,160.00)"
  expect marked_bars(tab) == [:hanger]

  move_to(tab, 730.0, 160.0)
  expect place_of(tab, "Snout pivot") == Point { x: 730.0, y: 160.0 }
  expect tab.count(css(".unreachable")) == 0 and marked_bars(tab) == []

  move_to(tab, 790.0, 160.0)
  expect tab.count(css(".unreachable")) == 1
  tab.pointer_up()
  expect place_of(tab, "Snout pivot") == Point { x: 730.0, y: 160.0 }
  expect tab.count(css(".unreachable")) == 0 and marked_bars(tab) == [:hanger]
}

// The tests' browser can't hold the right button down. But taking a pin clears a mark, so a mark
// that stays shows that the press took nothing.
test "the right button doesn't take a pin, as the left does" {
  tab = open_tab("/")
  set_slider(tab, "Cheek bar", 60)
  move_to(tab, snout.x, snout.y)
  tab.right_click(css("#tank"))
  move_to(tab, 705.0, 180.0)
  expect marked_bars(tab) == [:cheek]
  expect place_of(tab, "Snout pivot") == snout and tab.is_disabled("Undo")
  grab(tab, snout.x, snout.y)
  expect marked_bars(tab) == []
}

test "an arrow key moves a pin with Shift held, but not with Ctrl" {
  tab = open_tab("/")
  tab.press_in("Snout pivot", "ctrl+down")
  expect place_of(tab, "Snout pivot") == snout and tab.is_disabled("Undo")
  tab.press("shift+down")
  expect place_of(tab, "Snout pivot") == Point { x: 725.0, y: 165.0 }
}

test "teeth that are dragged past straight leave their jaw's bend at 0°, with no bar marked" {
  tab = open_tab("/")
  grab(tab, 649.0, 614.0)
  move_to(tab, 649.0, 514.0)
  tab.pointer_up()
  expect reading.drawn_design(tab).lower_bend == 0 and marked_bars(tab) == []
  expect tab.address().ends_with("-175-195-155-130-217-127-174-22-0-313-2300-200-80")
}
