import test_tabs { css, open_tab, wait }
import ./acting { set_slider }
import ./reading { drawn_lengths, figures, goblin_lengths, place_of, slider }
import ./snap

test "every ready-made design shuts on a full pull" {
  jaws = each(Species.all).jaws()
  expect snap.release(jaws, jaws.back).shuts
}

test "choosing a species, even twice, is one step, and Undo brings back one's own jaws"
    with test_tabs {
  tab = open_tab("/")
  tab.click("Strange jaws")
  tab.press_in("Ear pivot", "down")
  expect tab.count(css(".gallery [aria-pressed=true]")) == 0
  tab.click("Harpoon")
  tab.click("Harpoon")
  wait(600ms)
  expect drawn_lengths(tab) == [269.0, 261.0, 137.0, 129.0, 286.0, 233.0, 255.0]
  expect tab.texts(css(".gallery [aria-pressed=true] strong")) == ["Harpoon"]

  tab.click("Undo")
  expect drawn_lengths(tab) == goblin_lengths and place_of(tab, "Ear pivot").y == 195.0
}

test "a tuned shark is no species, and choosing one sets the usual bands" with test_tabs {
  kind = each(Species.all)
  tab = open_tab("/")
  tab.click("Strange jaws")
  expect tab.texts(css(".gallery [aria-pressed=true] strong")) == ["Goblin shark"]
  set_slider(tab, "Return strength", 1000)
  expect figures(tab) == ["163 mm", "2.4 m/s", "68°", "never"]
  expect tab.count(css(".gallery [aria-pressed=true]")) == 0

  tab.click(kind.label)
  wait(600ms)
  expect tab.texts(css(".tuning")) == ["313 mm", "2300 N/m", "200 mm", "80 N/m"]
  tab.click("Undo")
  expect tab.value(slider("Return strength")) == "1000"
}
