const origin = Point {}

test "bars of 300 and 400 across a gap of 500 meet at a right angle, on the right" {
  far = Point { x: 500.0 }
  below = meet(origin, 300.0, far, 400.0) else panic("they should meet")
  expect distance(below, Point { x: 180.0, y: 240.0 }) < 1e-9

  above = meet(far, 400.0, origin, 300.0) else panic("they should meet")
  expect distance(above, Point { x: 180.0, y: -240.0 }) < 1e-9
}

test "bars don't meet if their ends are too far apart, too close, or in the same place" {
  expect meet(origin, 100.0, Point { x: 201.0 }, 100.0) is none
  expect meet(origin, 300.0, Point { x: 199.0 }, 100.0) is none
  expect meet(origin, 100.0, origin, 100.0) is none
}

test "bars that are within 5° of a straight line don't meet" {
  // Two bars of 100 span 199.88 with a bend of 4°, and 199.73 with a bend of 6°.
  expect meet(origin, 100.0, Point { x: 199.88 }, 100.0) is none
  expect meet(origin, 100.0, Point { x: 199.73 }, 100.0) is not none
}

test "a bar extends along its heading" {
  heading = F64(each(-17..=17)) * 10.0
  end = extend(origin, heading, 50.0)
  expect end.heading().is_near(heading, 1e-9) and end.length().is_near(50.0, 1e-9)
}

expect distance(extend(origin, 90.0, 50.0), Point { y: 50.0 }) < 1e-9

test "a fused bar turns right by its bend, whichever way the first bar points" {
  (heading, bend) = (F64(each(-4..=4)) * 45.0, each(0.0, 22.0, 70.0))
  corner = polar(heading, 100.0)
  expect distance(fuse(origin, corner, bend, 50.0), corner + polar(heading + bend, 50.0)) < 1e-9
}
