fn square(x: F32, y: F32, side: F32) -> Outline { Outline(Point(x, y), Point(x + side, y + side)) }

fn Nearby.found(self, point: Point, reach: F32) -> Groups {
  groups = @groups_near(point, reach)
  if @placement(groups, point, reach).is_clear { 0 } else { groups }
}

test "a point is near only the outlines around it" {
  nearby = Nearby.of([square(0.0, 0.0, 100.0), none, square(900.0, 0.0, 100.0)])
  expect [F32(-1e9), -3.0, -2.0, 102.0, 103.0, 500.0, 950.0, 1e9].map(
    x => nearby.found(Point(x, 50.0), 2.0)
  ) == [0, 0, 1, 1, 0, 0, 4, 0]
  expect nearby.found(Point(500.0, 50.0), 400.0) == 5
}

type Squares = List<(i16, i16, u8)> where it.size <= most_groups

test "no outline within reach is missed" (squares: Squares, x: i16, y: i16, reach: u16) {
  outlines = squares.map(((left, top, side)) => square(F32(left), F32(top), F32(side)))
  found = Nearby.of(outlines.map(it => some(it))).found(Point(F32(x), F32(y)), F32(reach))
  for group, it in outlines {
    gap = [it.left - F32(x), F32(x) - it.right, it.top - F32(y), F32(y) - it.bottom].max() else 0.0
    expect gap > F32(reach) or (found >> group) & 1 == 1
  }
}

test "a point is over an outline if it's above it, and out of reach of its sides" {
  nearby = Nearby.of([square(0.0, 0.0, 100.0), square(900.0, 0.0, 100.0)])
  points = [Point(50.0, 0.0), Point(50.0, 0.1), Point(2.0, 0.0), Point(97.0, -1.0)]
  expect points.map(point => nearby.placement(1, point, 2.0).is_over) == [true, false, false, true]
  expect not nearby.placement(3, Point(950.0, 0.0), 2.0).is_over
}
