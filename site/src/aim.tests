// What a press in the tank takes.
import test_tabs { BrowserTab, css, open_tab }
import ./geometry { Point, distance }
import ./reading { carry, drawn_design, open_phone, place_of, set_up, sponge_of }
import ./samples { with_bands, with_pivot }
import ./species { design_of }

fn swipe(tab: BrowserTab, from: Point, to: Point) {
  tab.finger_down(css("#tank"), from.x, from.y)
  tab.finger_move(css("#tank"), to.x, to.y)
  tab.finger_up()
}

test "a finger or a mouse on the sponge takes it, and not the Harpoon's teeth beside it"
    with test_tabs {
  is_phone = each(true, false)
  tab = if is_phone { open_phone() } else { open_tab("/") }
  set_up(tab, "Harpoon")
  if is_phone {
    swipe(tab, Point { x: 905.0, y: 430.0 }, Point { x: 951.0, y: 430.0 })
  } else {
    reading.grab(tab, 905.0, 430.0)
    reading.move_to(tab, 951.0, 430.0)
    tab.pointer_up()
  }

  expect distance(sponge_of(tab), Point { x: 951.0, y: 430.0 }) < 0.1
  expect drawn_design(tab) == design_of(:harpoon)
}

test "a finger on a peg takes it, and not the knuckle beside it" with test_tabs {
  tab = open_phone()
  set_up(tab, "Uppercut", sling_length: 200)
  swipe(tab, Point { x: 843.0, y: 175.0 }, Point { x: 843.0, y: 221.0 })
  tuned = with_bands(200, 2300, 200, 80, of: design_of(:uppercut))
  expect drawn_design(tab) == with_pivot(:sling_peg, 843, 221, of: tuned)
}

test "a press on a pivot takes it, and not the peg that overlaps it" with test_tabs {
  tab = open_tab("/")
  carry(tab, "Sling peg", -85.0, -40.0)
  tab.pointer_up()
  carry(tab, "Snout pivot", 0.0, 10.0)
  tab.pointer_up()
  expect place_of(tab, "Snout pivot") == Point { x: 725.0, y: 170.0 }
  expect place_of(tab, "Sling peg") == Point { x: 745.0, y: 160.0 }
}
