// What each action brings to an end.
import test_tabs { BrowserTab, css, open_tab, wait }
import ./acting { open_design, set_slider }
import ./reading
import ./samples

with test_tabs

fn rescue_a_long_sling() -> BrowserTab {
  tab = open_design(samples.with_bands(380, 2300, 200, 80))
  tab.set_frame_rate(4)
  tab.press_in("Make it shut", "enter")
  tab
}

fn shows_cure(tab: BrowserTab) -> Bool {
  reading.lit(tab).has("sling") and reading.caption(tab).ends_with("Now it shuts.")
}

test "a cure stays lit through waiting, pointing, the Tab key and Escape" {
  tab = rescue_a_long_sling()
  wait(10s)
  tab.hover("Snap")
  for _ in 0..12 { tab.press("tab") }
  tab.press("escape")
  expect shows_cure(tab)
}

test "every kind of action puts a cure's light out" {
  (target, key) = each(
    ("Snap", "enter"),
    ("Real time", "enter"),
    ("Skin", "right"),
    ("Undo", "enter"),
    ("Copy link", "enter"),
    ("Dares", "right"),
    ("Sponge", "left"),
    ("Ring", "left"),
    ("Ear pivot", "down"),
    ("Return length", "right"),
    (css("li:last-child button"), "enter"),
  )

  tab = rescue_a_long_sling()
  expect shows_cure(tab)
  tab.press_in(target, key)
  expect not reading.lit(tab).has("sling") and not reading.caption(tab).ends_with("Now it shuts.")
}

test "only an action that takes over the jaws clears a refusal" {
  (target, key, is_cleared) = each(
    ("Snap", "enter", true),
    ("Snap", "ctrl+z", true),
    ("Snap", "ctrl+shift+z", true),
    ("Ring", "left", true),
    ("Ear pivot", "down", true),
    ("Return length", "right", true),
    (css("li:last-child button"), "enter", true),
    ("Real time", "enter", false),
    ("Skin", "right", false),
    ("Copy link", "enter", false),
    ("Dares", "right", false),
    ("Sponge", "left", false),
    ("Snap", "escape", false),
  )

  tab = open_tab("/")
  set_slider(tab, "Cheek bar", 60)
  expect reading.marked_bars(tab) == [:cheek]
  tab.press_in(target, key)
  expect reading.marked_bars(tab).is_empty() == is_cleared
}

test "a second Snap while the jaws are being drawn back doesn't start them over" {
  tab = open_tab("/")
  tab.click("Snap")
  wait(400ms)
  tab.click("Snap")
  wait(400ms)
  expect reading.caption(tab) == "Snap!"
}
