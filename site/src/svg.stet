// Points, written the way that SVG's attributes want them.
import ./geometry { Point }

pub fn xy(point: Point) -> Text { "{point.x.to_fixed(2)},{point.y.to_fixed(2)}" }

pub fn points(corners: [Point]) -> Text { corners.map(xy).join(" ") }

pub fn moved_to(point: Point) -> Text { "translate({xy(point)})" }

// A transform that puts the origin at `from`, with the x axis pointing at `to`.
pub fn along(from: Point, to: Point) -> Text {
  "{moved_to(from)} rotate({(to - from).heading().to_fixed(2)})"
}
