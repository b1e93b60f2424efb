import test_tabs { BrowserTab, becomes_true, css, open_tab, wait }
import ./acting { carry_sponge, drag_sponge, grab, grab_ring, move_to, open_design, set_slider }
import ./geometry { distance }
import ./reading { caption, sponge_of, sponge_start }
import ./samples
import ./species

with test_tabs

test "a full snap catches the sponge, says so only afterward, and lets it drift home" {
  tab = open_tab("/")
  tab.click("Snap")
  wait(800ms)
  expect caption(tab) == "Snap!" and sponge_of(tab) == sponge_start
  wait(1s)
  expect caption(tab).starts_with("Caught it!") and sponge_of(tab) != sponge_start
  wait(1s)
  expect sponge_of(tab) == sponge_start
}

test "a timid pull misses" {
  tab = open_tab("/")
  grab_ring(tab)
  move_to(tab, 425.0, 622.0)
  tab.pointer_up()
  wait(2s)
  expect caption(tab).starts_with("Missed by")
}

test "a miss says how far short the teeth fell" {
  // The tip of the upper jaw stops 99.8 mm from the middle of this sponge. The jaw is 19 mm wide,
  // and the sponge's radius is 26 mm.
  tab = open_tab("/")
  drag_sponge(tab, 1066.0, 366.0)
  tab.click("Snap")
  wait(2s)
  expect caption(tab) == "Missed by 65 mm."
}

test "the sponge can be dragged out of reach, but not out of the tank" {
  tab = open_tab("/")
  drag_sponge(tab, 1250.0, 740.0)
  expect sponge_of(tab) == Point { x: 1160.0, y: 680.0 }
}

test "Escape puts a dragged sponge back" {
  tab = open_tab("/")
  carry_sponge(tab, 1000.0, 500.0)
  expect sponge_of(tab) != sponge_start
  tab.press("escape")
  expect sponge_of(tab) == sponge_start
}

test "a snap that's interrupted catches nothing" {
  tab = open_tab("/")
  tab.click("Snap")
  wait(800ms)
  tab.press_in(each("Ear pivot", "Sponge"), "down")
  wait(2s)
  expect caption(tab).starts_with("Pull the green ring")
}

test "a snap that's cut short misses the sponge by as much at any playback speed" {
  set_time_limit(120s)
  (pace, seconds) = each(("Real time", 2), ("Slow", 8), ("Very slow", 32))
  tab = open_design(samples.with_bands(410, 500, 200, 0))
  tab.set_frame_rate(10)
  tab.click(pace)
  tab.click("Snap")
  wait(1s * seconds)
  expect caption(tab) == "Snap!"
  wait(1200ms)

  // At notch 229 the tip of the upper jaw is 61.2 mm from the middle of the sponge.
  expect caption(tab) == "Missed by 26 mm."
}

test "a sponge that the teeth rake through after a short pull is no miss" {
  tab = open_tab("/")
  grab_ring(tab)
  move_to(tab, 380.0, 622.0)
  tab.pointer_up()
  expect becomes_true(2s, () => sponge_of(tab) != sponge_start)
  wait(2s)
  expect caption(tab).starts_with("It slipped out.") or caption(tab).starts_with("Knocked away!")
}

test "the upper teeth knock away a sponge that a short lower jaw doesn't reach" {
  tab = open_tab("/")
  for (length, verdict) in [(200, "Knocked away!"), (265, "Caught it!")] {
    set_slider(tab, "Lower jaw", length)
    tab.click("Snap")
    wait(3s)
    expect caption(tab).starts_with(verdict)
  }
}

test "a miss is measured from the point of a tooth, if that comes nearer than the jaw" {
  tab = open_tab("/")
  drag_sponge(tab, 1000.0, 470.0)
  tab.click("Snap")
  wait(2s)
  expect [50, 51, 52, 53, 54, 55, 56].any(gap => caption(tab) == "Missed by {gap} mm.")
}

test "a sponge that's been knocked away is picked up where it lies" {
  tab = open_tab("/")
  drag_sponge(tab, 930.0, 340.0)
  tab.click("Snap")
  wait(1600ms)
  lying = sponge_of(tab)
  expect distance(lying, Point { x: 1019.0, y: 346.0 }) < 25.0

  drag_sponge(tab, lying.x, lying.y + 100.0)
  wait(2s)
  expect distance(sponge_of(tab), lying + Point { y: 100.0 }) < 0.1
}

// Where the browser has put it, whatever the page has asked for.
fn seen_at(tab: BrowserTab) -> Point {
  (tank, box) = (tab.bounding_box(css("#tank")), tab.bounding_box(css(".sponge .target")))
  Point { x: box.x + box.width / 2.0 - tank.x, y: box.y + box.height / 2.0 - tank.y }
    * (1200.0 / tank.width)
}

test "wherever a bite has put the sponge, it keeps to a pointer that grabs it, until Escape" {
  set_time_limit(120s)

  // The first two are carried, and the last is knocked nearer the glass than a drag could take it.
  (kind, home) = each<(species.Species, Point)>(
    (:goblin, Point { x: 905.0, y: 430.0 }),
    (:goblin, Point { x: 690.0, y: 500.0 }),
    (:goblin, Point { x: 930.0, y: 340.0 }),
    (:harpoon, Point { x: 1075.0, y: 370.0 }),
  )

  tab = open_design(species.design_of(kind))
  tab.set_frame_rate(10)
  drag_sponge(tab, home.x, home.y)
  left_at = sponge_of(tab)
  tab.click("Snap")
  wait(each(1700ms, 2s))
  lying = seen_at(tab)
  expect distance(lying, home) > 40.0 and (lying.x > 1170.0) == (kind == :harpoon)

  // The press is off its middle, and clear of the teeth's pins.
  press = lying + Point { x: -5.0, y: 20.0 }
  grab(tab, press.x, press.y)
  expect distance(seen_at(tab), lying) < 0.5
  move_to(tab, press.x - 3.0, press.y + 60.0)
  expect distance(seen_at(tab), lying + Point { x: -3.0, y: 60.0 }) < 0.5
  tab.press("escape")
  expect sponge_of(tab) == left_at
}

test "a sponge that's only pressed is still where its dare put it" {
  tab = open_tab("/")
  grab(tab, 910.0, 425.0)
  tab.pointer_up()
  expect tab.count(css("li [aria-pressed=true]")) == 1
}

test "a sponge that's picked up by the glass drifts clear of it when it's let go" {
  tab = open_design(species.design_of(:harpoon))
  drag_sponge(tab, 1075.0, 370.0)
  tab.click("Snap")
  wait(2s)
  grab(tab, 1185.0, 380.0)
  expect sponge_of(tab).x > 1180.0
  tab.pointer_up()
  expect sponge_of(tab).x == 1160.0
}

test "the arrow keys move the sponge with nothing to undo, but not up to the glass" {
  tab = open_tab("/")
  for key in ["left", "left", "down"] { tab.press_in("Sponge", key) }
  expect sponge_of(tab) == Point { x: 895.0, y: 435.0 } and tab.is_disabled("Undo")
  tab.click("Snap")
  wait(4s)
  expect caption(tab) == "Caught it! Now try a dare, or invent a stranger bite."

  drag_sponge(tab, 1160.0, 400.0)
  tab.press("right")
  expect tab.is_focused("Sponge") and distance(sponge_of(tab), Point { x: 1160.0, y: 400.0 }) < 0.01
}

test "a sponge that slips out is put down to the pull, unless the jaws never shut" {
  tab = open_tab("/")
  tab.set_frame_rate(10)
  drag_sponge(tab, 690.0, 500.0)
  grab_ring(tab)
  move_to(tab, 410.0, 622.0)
  tab.pointer_up()
  wait(4s)
  expect caption(tab) == "It slipped out. Pull farther back."

  set_slider(tab, "Sling length", 380)
  wait(2s)
  tab.click("Snap")
  wait(5s)
  expect caption(tab) == "It slipped out. These jaws never shut."
}
