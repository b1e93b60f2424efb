import test_tabs { css, open_tab }
import ./geometry { Point }
import ./reading { drawn_lengths, ends_of, goblin_lengths }

with test_tabs

test "the page opens on the goblin shark's bars, bands and skin" {
  tab = open_tab("/")
  expect drawn_lengths(tab) == goblin_lengths
  expect ends_of(tab, :swing_arm)[0] == Point { x: 560.0, y: 190.0 }
  expect tab.count(css(".band")) == 2 and tab.count(css(".skin")) == 1
}
