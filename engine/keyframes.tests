const keys: List<Keyframe<F32>> = [
  Keyframe(10, 2.0),
  Keyframe(20, 4.0, :smooth),
  Keyframe(24, 36.0, :hold),
  Keyframe(30, 0.0),
]

expect number_at([], 5.0) is none
expect number_at(keys, 0.0) == 2.0
expect number_at(keys, 12.5) == 2.5
expect number_at(keys, 20.0) == 4.0
expect number_at(keys, 21.0) == 9.0
expect number_at(keys, 22.0) == 20.0
expect number_at(keys, 29.5) == 36.0
expect number_at(keys, 30.0) == 0.0
expect number_at(keys, 1e9) == 0.0

expect point_at([Keyframe(0, Point {}), Keyframe(4, Point(8.0, -4.0))], 1.0) == Point(2.0, -1.0)

test "a stretch gives the values that wind would have" {
  step = each(0..140)
  delay = each(0.0, 0.5)
  stretch = stretch_at(keys, step, 4) else panic("there are keys")
  value = stretch.from + (stretch.to - stretch.from) * F32(stretch.share(delay))
  expect number_at(keys, (F64(step) + delay) / 4.0) is some(expected)
    and value.is_near(expected, 0.000_01)
}

expect stretch_at(keys[..0], 5, 4) is none
