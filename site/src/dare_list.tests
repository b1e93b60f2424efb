import test_tabs { BrowserTab, css, open_tab, wait }
import ./acting { grab, move_to, set_slider }
import ./reading { caption }

with test_tabs

fn snap_and_wait(tab: BrowserTab) {
  tab.click("Snap")
  wait(2s)
}

fn done(tab: BrowserTab) -> List<Text> { tab.texts(css(".won strong")) }

test "a dare moves the sponge, and is ticked once changed jaws catch it" {
  tab = open_tab("/")
  tab.click(css("strong", text: "Just out of reach"))
  snap_and_wait(tab)
  expect caption(tab).starts_with("Missed by") and done(tab) == []

  set_slider(tab, "Upper jaw", 200)
  set_slider(tab, "Lower jaw", 335)
  snap_and_wait(tab)
  expect caption(tab) == "Caught it! That’s 1 of the 6 dares. Pick another."
  expect done(tab) == ["Just out of reach"]
}

test "a catch that's too slow doesn't win the dare for speed" {
  tab = open_tab("/")
  tab.click(css("strong", text: "Catch it at 4 m/s"))
  snap_and_wait(tab)
  expect caption(tab) == "Caught it! But the dare asks for more. Move a peg to tighten the sling."
  expect done(tab) == ["First bite"]
}

test "moving the sponge calls the dare off, even while the jaws are in flight" {
  tab = open_tab("/")
  expect tab.count(css("li [aria-pressed=true]")) == 1
  tab.click("Snap")
  wait(each(100ms, 800ms))
  tab.press_in("Sponge", "left")
  wait(2s)
  expect done(tab) == [] and tab.count(css("li [aria-pressed=true]")) == 0
}

test "a stronger sling wins the dare for speed" {
  tab = open_tab("/")
  tab.click(css("strong", text: "Catch it at 4 m/s"))
  set_slider(tab, "Sling strength", 4600)
  snap_and_wait(tab)
  expect done(tab) == ["First bite", "Catch it at 4 m/s"]
}

fn take_on(tab: BrowserTab, species: Str, dare: Str) {
  tab.click("Strange jaws")
  tab.click(species)
  wait(2s)
  tab.click("Dares")
  tab.click(css("strong", text: dare))
}

fn set_jaws(tab: BrowserTab, upper: Int, lower: Int) {
  set_slider(tab, "Upper jaw", upper)
  set_slider(tab, "Lower jaw", lower)
}

fn verdict_at_rest(tab: BrowserTab) -> Text {
  wait(2s)
  tab.click("Snap")
  wait(4s)
  caption(tab)
}

test "one visit can win every dare, and the caption counts them" {
  set_time_limit(120s)
  tab = open_tab("/")
  tab.set_frame_rate(10)
  expect verdict_at_rest(tab) == "Caught it! That’s 1 of the 6 dares. Pick another."

  take_on(tab, "Goblin shark", "Just out of reach")
  set_jaws(tab, 200, 335)
  expect verdict_at_rest(tab) == "Caught it! That’s 2 of the 6 dares. Pick another."

  take_on(tab, "Goblin shark", "Catch it at 4 m/s")
  set_slider(tab, "Sling strength", 4600)
  expect verdict_at_rest(tab) == "Caught it! That’s 3 of the 6 dares. Pick another."

  take_on(tab, "Goblin shark", "Catch it with a 90° gape")
  grab(tab, 428.0, 460.0)
  move_to(tab, 410.0, 420.0)
  tab.pointer_up()
  expect verdict_at_rest(tab) == "Caught it! That’s 4 of the 6 dares. Pick another."

  take_on(tab, "Dredger", "On the seabed")
  set_jaws(tab, 233, 368)
  expect verdict_at_rest(tab) == "Caught it! That’s 5 of the 6 dares. Pick another."

  take_on(tab, "Harpoon", "The far side")
  set_jaws(tab, 189, 315)
  expect verdict_at_rest(tab) == "Caught it! You’ve done every dare."
}
