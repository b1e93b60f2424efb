// Helps the page tests to read the drawing back, and to take hold of things in it.
import test_tabs { BrowserTab, css }
import ./design { Bar }
import ./geometry { Point, distance }

pub fn read_point(text: Str) -> Point {
  (x, y) = text.cut(',')
  Point { x: x.to_float() else panic("no x"), y: y?.to_float() else panic("no y") }
}

pub fn attribute_of(tab: BrowserTab, selector: Str, name: Str) -> Text {
  tab.attribute(css(selector), name) else panic("that has no such attribute")
}

pub fn points_of(tab: BrowserTab, selector: Str) -> List<Point> {
  attribute_of(tab, selector, "points").split(' ').list().map(read_point)
}

pub fn ends_of(tab: BrowserTab, bar: Bar) -> List<Point> {
  points_of(tab, "[data-bar={bar.name}] .core")
}

// The length of each bar as it's drawn, to a tenth of a millimeter.
pub fn drawn_lengths(tab: BrowserTab) -> List<F64> {
  Bar.all.map(bar => {
    ends = ends_of(tab, bar)
    distance(ends[0], ends[1]).round_to(1)
  })
}

pub const goblin_lengths: List<F64> = [175.0, 195.0, 155.0, 130.0, 217.0, 127.0, 265.0]

pub fn hinge_of(tab: BrowserTab) -> Point { ends_of(tab, :swing_arm)[1] }

// The distance between the tips of the two jaws.
pub fn opening(tab: BrowserTab) -> F64 {
  distance(ends_of(tab, :upper_jaw)[1], ends_of(tab, :lower_jaw)[1])
}

pub fn move_to(tab: BrowserTab, x: F64, y: F64) { tab.point_at(css("#tank"), x, y) }

pub fn grab(tab: BrowserTab, x: F64, y: F64) {
  move_to(tab, x, y)
  tab.pointer_down()
}

pub fn grab_ring(tab: BrowserTab) { grab(tab, 445.0, 622.0) }

pub fn place_of(tab: BrowserTab, label: Str) -> Point {
  transform = attribute_of(tab, "[aria-label='{label}']", "transform")
  read_point(transform.replace("translate(", "").replace(")", ""))
}

// Picks up a pin and moves it, without letting go.
pub fn carry(tab: BrowserTab, label: Str, dx: F64, dy: F64) {
  from = place_of(tab, label)
  grab(tab, from.x, from.y)
  move_to(tab, from.x + dx, from.y + dy)
}

pub fn caption(tab: BrowserTab) -> Text { tab.texts(css(".caption")).join("") }

pub fn marked_bars(tab: BrowserTab) -> List<Bar> {
  Bar.all.filter(bar => tab.count(css(".refused[data-bar={bar.name}]")) == 1)
}
