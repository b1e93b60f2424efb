import test_tabs { css, open_tab }
import ./reading { drawn_lengths, goblin_lengths, place_of }
import ./snap

test "every ready-made design shuts on a full pull" {
  jaws = each(Species.all).jaws()
  expect snap.release(jaws, jaws.back).shuts
}

test "choosing a species, even twice, is one step, and Undo brings back one's own jaws"
    with test_tabs {
  tab = open_tab("/")
  tab.click("Strange jaws")
  tab.press_in("Ear pivot", "down")
  expect tab.count(css(".gallery [aria-pressed=true]")) == 0
  tab.click("Harpoon")
  tab.click("Harpoon")
  expect drawn_lengths(tab) == [269.0, 261.0, 137.0, 129.0, 286.0, 233.0, 255.0]
  expect tab.texts(css(".gallery [aria-pressed=true] strong")) == ["Harpoon"]

  tab.click("Undo")
  expect drawn_lengths(tab) == goblin_lengths and place_of(tab, "Ear pivot").y == 195.0
}
