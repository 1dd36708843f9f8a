// How a particle bounces off each kind of obstacle, slides along it or misses it.
import particles { Effect, Obstacle, Point, Shape }
import random
import ./helpers { box_between, compass, is_near, obstacles_of, one_throw, track }
import ./scenes { after_a_second }

test "each shape reflects a particle like a mirror" {
  (direction, shape, expected) = each<(F32, Shape, Point)>(
    (180.0, :floor(31.0), Point(0.0, -38.0)),
    (180.0, :wall(Point(0.0, 31.0), 45.0), Point(69.0, 31.0)),
    (180.0, :box(Point(-5.0, 31.0), Point(5.0, 40.0)), Point(0.0, -38.0)),
    (0.0, :box(Point(-5.0, -40.0), Point(5.0, -31.0)), Point(0.0, 38.0)),
    (90.0, :box(Point(31.0, -5.0), Point(40.0, 5.0)), Point(-38.0, 0.0)),
    (270.0, :box(Point(-40.0, -5.0), Point(-31.0, 5.0)), Point(38.0, 0.0)),
    (90.0, :circle(Point(41.0, 0.0), 10.0), Point(-38.0, 0.0)),
    (90.0, :circle(Point(41.0, 10.0), 14.142136), Point(31.0, -69.0)),
  )

  expect is_near(after_a_second(direction, 100.0, shape), expected, 0.01)
}

expect is_near(after_a_second(180.0, 100.0, :floor(31.0), bounce: 0.5), Point(0.0, -3.5), 0.01)

test "a particle isn't stopped by what it misses, or starts inside and flies out of" {
  shape = each(
    Shape.box(Point(30.0, 0.1), Point(40.0, 5.0)),
    :box(Point(30.0, -5.0), Point(40.0, -0.1)),
    :circle(Point(40.0, 10.1), 10.0),
    :box(Point(-9.0, -9.0), Point(9.0, 9.0)),
    :circle(Point(5.0, 0.0), 10.0),
    :wall(Point(20.0, 0.0), 90.0),
  )

  expect is_near(after_a_second(90.0, 100.0, shape), Point(100.0, 0.0), 0.01)
}

test "a particle that starts under the floor and heads down is put on it" {
  expect after_a_second(180.0, 100.0, :floor(-20.0), bounce: 0.0) == Point(0.0, -20.0)
}

test "a birth behind a floor is put on its surface, even inside a box" {
  var effect = one_throw(Point(0.0, 800.0), 0.0, 0.0)
  effect.obstacles = obstacles_of([:floor(700.0), :box(Point(-50.0, 600.0), Point(50.0, 750.0))])
  ball = track(effect)
  expect ball[0].position == Point(0.0, 800.0)
  expect [1, 30].all(number => is_near(ball[number].position, Point(0.0, 700.0), 0.01))
}

test "a bounce of 1 dies out" {
  var effect = Effect { ..one_throw(Point {}, 0.0, 0.0), frame_count: 901 }
  effect.obstacles = [Obstacle { shape: :floor(100.0), bounce: 1.0, friction: 0.0 }]
  ball = track(effect)
  expect ball[30..=44].any(it => it.position.y < 10.0)
  expect ball[750..=900].all(it => is_near(it.position, Point(0.0, 100.0), 0.01))
}

test "a particle slides down a slope unless friction holds it" {
  var effect = one_throw(Point(300.0, 200.0), 0.0, 0.0)
  effect.steps_per_frame = 20

  // At 30 degrees, it accelerates by 600 * (0.5 - friction * 0.866).
  (friction, distance) = each((F32(0.0), F32(150.0)), (0.2, 98.04), (0.6, 0.0))
  effect.obstacles = [Obstacle { shape: :wall(Point(300.0, 200.0), 30.0), friction }]
  expect is_near(
    track(effect)[30].position,
    Point(300.0, 200.0) + Point(0.866, 0.5) * distance,
    0.4,
  )
}

test "a particle misses the edge of a huge box, beside it or above it" {
  cliff = Shape.box(Point(-1e6, 50.0), Point(-8.0, 1e6))
  expect is_near(after_a_second(180.0, 100.0, cliff), Point(0.0, 100.0), 0.01)

  plateau = Shape.box(Point(50.0, 8.0), Point(1e6, 1e6))
  expect is_near(after_a_second(90.0, 100.0, plateau), Point(100.0, 0.0), 0.01)
}

test "a shape of any size changes nothing for a particle that clears it by 0.1" (seed: u32) {
  var rng = random.new(seed)
  sizes = List.filled_by(2, _ => F32(900_000.0.pow(rng.float())))
  quarter_turns = rng.below(4)
  ahead = compass[quarter_turns]
  aside = ahead.quarter_turn() * F32(2 * rng.below(2) - 1)
  corner = ahead * 50.0 + aside * 0.1
  far = corner + ahead * sizes[0] + aside * sizes[1]
  shape = each(box_between(corner, far), :circle(corner + aside * sizes[1], sizes[1]))
  expect is_near(after_a_second(90.0 * F32(quarter_turns), 100.0, shape), ahead * 100.0, 0.01)
}
