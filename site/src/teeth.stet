// The shape of the teeth, for both the picture and the bite. In here x runs along a jaw from its
// root, and y from the middle of its bar into the mouth.
import ./design { Bar }
import ./geometry { Point, between }

const spacing = 17.0

// A needle that curves toward the throat. Its front edge runs from `root` to `point`, and its back
// edge from there to `heel`. Each edge is a quadratic curve, whose control point is its bend.
pub data Tooth { root: Point, front_bend: Point, point: Point, back_bend: Point, heel: Point }

// It's 1 for teeth that hang down, on the right of their bar, and -1 for teeth that stand up.
pub fn side(jaw: Bar) -> F64 {
  if jaw == :upper_jaw { 1.0 } else { -1.0 }
}

// The longest is first, at the tip of the jaw.
pub fn row(jaw_length: F64) -> List<Tooth> {
  List.filled_by(count(jaw_length), number => tooth(jaw_length, number))
}

// The corners of the row, taken as solid. They're within a millimeter of the first tooth's curve.
pub fn outline(jaw_length: F64) -> [Point; 6] {
  (first, last) = (tooth(jaw_length, 0), tooth(jaw_length, count(jaw_length) - 1))
  [
    first.root,
    between(first.root, first.front_bend, 0.5),
    between(first.front_bend, first.point, 0.5),
    first.point,
    last.point,
    last.heel,
  ]
}

// They fill the front three quarters of the jaw.
fn count(jaw_length: F64) -> Int {
  ((0.75 * jaw_length + 6.0) / spacing).ceil().to_int_clamped()
}

fn tooth(jaw_length: F64, number: Int) -> Tooth {
  root = Point { x: jaw_length + 6.0 - spacing * F64(number), y: 12.0 }
  height = 40.0 * root.x / jaw_length - 2.0
  Tooth {
    root,
    front_bend: root + Point { x: 5.0, y: height * 0.6 },
    point: root + Point { x: -6.0, y: height },
    back_bend: root + Point { x: -4.0, y: height * 0.6 },
    heel: root + Point { x: -8.0 },
  }
}
