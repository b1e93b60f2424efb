// Helps the page tests to open the page and act on it. Places are in the tank's millimeters.
import test_tabs { BrowserTab, css, open_blank_tab, wait }
import ./design { Design }
import ./geometry { Point }
import ./reading { drawn_design, place_of, slider, sponge_of }
import ./recipe
import ./samples

pub fn link_to(plan: Design) -> Text { "/?jaws={recipe.write(plan)}" }

pub data WrongDesign { wanted: Design, drawn: Design }

// The page answers a bad link with the goblin shark, which a test would then try without knowing.
// So this fails unless the design that's drawn is the one that was asked for.
pub fn visit_design(tab: BrowserTab, wanted: Design) {
  tab.visit(link_to(wanted))
  drawn = drawn_design(tab)
  if drawn != wanted { fail WrongDesign { wanted, drawn } }
}

pub fn open_design(plan: Design) -> BrowserTab {
  tab = open_blank_tab()
  visit_design(tab, plan)
  tab
}

test "a test that opens a design which won't fit is stopped" with test_tabs {
  expect open_design(samples.with_bar(:swing_arm, 400)) fails WrongDesign { .. }
}

pub fn open_phone() -> BrowserTab {
  tab = open_blank_tab()
  tab.add_touch_screen()
  tab.resize(390, 800)
  tab.visit("/")
  tab
}

// Chooses a species, gives it a sling of this length, and lets its jaws settle.
pub fn set_up(tab: BrowserTab, species: Str, sling_length: Int = 313) {
  tab.set_frame_rate(10)
  tab.click("Strange jaws")
  tab.click(species)
  set_slider(tab, "Sling length", sling_length)
  wait(2s)
}

pub fn set_slider(tab: BrowserTab, label: Str, value: Int) { tab.type(slider(label), "{value}") }

pub fn move_to(tab: BrowserTab, x: F64, y: F64) { tab.point_at(css("#tank"), x, y) }

pub fn grab(tab: BrowserTab, x: F64, y: F64) {
  move_to(tab, x, y)
  tab.pointer_down()
}

pub fn grab_ring(tab: BrowserTab) { grab(tab, 445.0, 622.0) }

// Picks up a pin and moves it, without letting go.
pub fn carry(tab: BrowserTab, label: Str, dx: F64, dy: F64) {
  from = place_of(tab, label)
  grab(tab, from.x, from.y)
  move_to(tab, from.x + dx, from.y + dy)
}

// Picks up the sponge by its middle and moves it to this place, without letting go.
pub fn carry_sponge(tab: BrowserTab, x: F64, y: F64) {
  from = sponge_of(tab)
  grab(tab, from.x, from.y)
  move_to(tab, x, y)
}

pub fn drag_sponge(tab: BrowserTab, x: F64, y: F64) {
  carry_sponge(tab, x, y)
  tab.pointer_up()
}

pub fn swipe(tab: BrowserTab, from: Point, to: Point) {
  tab.finger_down(css("#tank"), from.x, from.y)
  tab.finger_move(css("#tank"), to.x, to.y)
  tab.finger_up()
}
