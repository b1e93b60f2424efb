// Reads the drawing back out of the page.
import test_tabs { BrowserTab, css }
import ./design { Bar }
import ./geometry { Point, distance }

pub fn read_point(text: Str) -> Point {
  (x, y) = text.cut(',')
  Point { x: x.to_float() else panic("no x"), y: y?.to_float() else panic("no y") }
}

pub fn points_of(tab: BrowserTab, selector: Str) -> List<Point> {
  points = tab.attribute(css(selector), "points") else panic("that has no points")
  points.split(' ').list().map(read_point)
}

pub fn ends_of(tab: BrowserTab, bar: Bar) -> List<Point> {
  points_of(tab, "[data-bar={bar.name}] .core")
}

// The length of each bar as it's drawn, to a tenth of a millimeter.
pub fn drawn_lengths(tab: BrowserTab) -> List<F64> {
  Bar.all.map(bar => {
    ends = ends_of(tab, bar)
    distance(ends[0], ends[1]).round_to(1)
  })
}

pub const goblin_lengths: List<F64> = [175.0, 195.0, 155.0, 130.0, 217.0, 127.0, 265.0]
