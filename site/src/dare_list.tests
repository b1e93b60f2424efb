import test_tabs { BrowserTab, css, open_tab, wait }
import ./acting { set_slider }
import ./reading { caption }

with test_tabs

fn snap_and_wait(tab: BrowserTab) {
  tab.click("Snap")
  wait(2s)
}

fn done(tab: BrowserTab) -> List<Text> { tab.texts(css(".won strong")) }

test "a dare moves the sponge, and is ticked once changed jaws catch it" {
  tab = open_tab("/")
  tab.click(css("strong", text: "Just out of reach"))
  snap_and_wait(tab)
  expect caption(tab).starts_with("Missed by") and done(tab) == []

  set_slider(tab, "Upper jaw", 200)
  set_slider(tab, "Lower jaw", 335)
  snap_and_wait(tab)
  expect caption(tab) == "Caught it! That’s 1 of the 6 dares. Pick another."
  expect done(tab) == ["Just out of reach"]
}

test "a catch that's too slow doesn't win the dare for speed" {
  tab = open_tab("/")
  tab.click(css("strong", text: "Catch it at 4 m/s"))
  snap_and_wait(tab)
  expect caption(tab) == "Caught it! But the dare asks for more. Move a peg to tighten the sling."
  expect done(tab) == ["First bite"]
}

test "moving the sponge calls the dare off, even while the jaws are in flight" {
  tab = open_tab("/")
  expect tab.count(css("li [aria-pressed=true]")) == 1
  tab.click("Snap")
  wait(each(100ms, 800ms))
  tab.press_in("Sponge", "left")
  wait(2s)
  expect done(tab) == [] and tab.count(css("li [aria-pressed=true]")) == 0
}

test "a stronger sling wins the dare for speed" {
  tab = open_tab("/")
  tab.click(css("strong", text: "Catch it at 4 m/s"))
  set_slider(tab, "Sling strength", 4600)
  snap_and_wait(tab)
  expect done(tab) == ["First bite", "Catch it at 4 m/s"]
}
