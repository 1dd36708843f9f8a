import particles { Between, Effect, Emitter, Motion, Obstacle, Point, Shape }
import random
import ./helpers {
  box_between, compass, frame_at, is_near, obstacles_of, one_throw, places, played, track,
}
import ./scenes { crowd, lasting }

// Where a weightless particle is, a second after it leaves the origin.
fn after_a_second(direction: F32, speed: F32, shape: Shape, bounce: F32 = 1.0) -> Point {
  var effect = one_throw(Point {}, direction, speed)
  effect.gravity = Point {}
  effect.obstacles = [Obstacle { shape, bounce, friction: 0.0 }]
  track(effect)[30].position
}

test "each shape reflects a particle like a mirror" {
  (direction, shape, expected) = each<(F32, Shape, Point)>(
    (180.0, :floor(31.0), Point(0.0, -38.0)),
    (180.0, :wall(Point(0.0, 31.0), 45.0), Point(69.0, 31.0)),
    (180.0, :box(Point(-5.0, 31.0), Point(5.0, 40.0)), Point(0.0, -38.0)),
    (0.0, :box(Point(-5.0, -40.0), Point(5.0, -31.0)), Point(0.0, 38.0)),
    (90.0, :box(Point(31.0, -5.0), Point(40.0, 5.0)), Point(-38.0, 0.0)),
    (270.0, :box(Point(-40.0, -5.0), Point(-31.0, 5.0)), Point(38.0, 0.0)),
    (90.0, :circle(Point(41.0, 0.0), 10.0), Point(-38.0, 0.0)),
    (90.0, :circle(Point(41.0, 10.0), 14.142136), Point(31.0, -69.0)),
  )

  expect is_near(after_a_second(direction, 100.0, shape), expected, 0.01)
}

expect is_near(after_a_second(180.0, 100.0, :floor(31.0), bounce: 0.5), Point(0.0, -3.5), 0.01)

test "a particle isn't stopped by what it misses, or starts inside and flies out of" {
  shape = each(
    Shape.box(Point(30.0, 0.1), Point(40.0, 5.0)),
    :box(Point(30.0, -5.0), Point(40.0, -0.1)),
    :circle(Point(40.0, 10.1), 10.0),
    :box(Point(-9.0, -9.0), Point(9.0, 9.0)),
    :circle(Point(5.0, 0.0), 10.0),
    :wall(Point(20.0, 0.0), 90.0),
  )

  expect is_near(after_a_second(90.0, 100.0, shape), Point(100.0, 0.0), 0.01)
}

test "a particle that starts under the floor and heads down is put on it" {
  expect after_a_second(180.0, 100.0, :floor(-20.0), bounce: 0.0) == Point(0.0, -20.0)
}

test "a birth behind a floor is put on its surface, even inside a box" {
  var effect = one_throw(Point(0.0, 800.0), 0.0, 0.0)
  effect.obstacles = obstacles_of([:floor(700.0), :box(Point(-50.0, 600.0), Point(50.0, 750.0))])
  ball = track(effect)
  expect ball[0].position == Point(0.0, 800.0)
  expect [1, 30].all(number => is_near(ball[number].position, Point(0.0, 700.0), 0.01))
}

test "the fastest particle doesn't skip a thin obstacle" {
  shape = each(Shape.box(Point(500.0, -5.0), Point(500.001, 5.0)), :circle(Point(500.0, 0.0), 0.1))
  expect after_a_second(90.0, 1_000_000.0, shape).x < -900_000.0
}

test "a bouncing particle comes to a dead stop" {
  var effect = one_throw(Point(0.0, 90.0), 90.0, 30.0)
  effect.steps_per_frame = each(1, 2, 8)
  effect.obstacles = [Obstacle { shape: :floor(100.0), bounce: each(0.0, 0.3, 0.6, 0.9) }]
  ball = track(effect)
  expect ball[110].position.y == 100.0
  expect ball[110..].all(later => later.position == ball[110].position)
}

test "a bounce of 1 dies out" {
  var effect = Effect { ..one_throw(Point {}, 0.0, 0.0), frame_count: 901 }
  effect.obstacles = [Obstacle { shape: :floor(100.0), bounce: 1.0, friction: 0.0 }]
  ball = track(effect)
  expect ball[30..=44].any(it => it.position.y < 10.0)
  expect ball[750..=900].all(it => is_near(it.position, Point(0.0, 100.0), 0.01))
}

// Where a thousand particles are, ten seconds after they're dropped between two icy circles whose
// centers are 100 apart.
fn between_circles(radius: F32) -> List<Point> {
  motion = Motion {
    ..lasting,
    spread: 0.0,
    speed: Between.exactly(0.0),
    drag: Between.exactly(0.0),
  }

  var effect = crowd(301, Point(0.0, -60.0), motion)
  effect.emitters[0].width = 40.0
  effect.obstacles =
    [F32(-50.0), 50.0].map(x => Obstacle { shape: :circle(Point(x, 0.0), radius), friction: 0.0 })
  places(frame_at(effect, 300))
}

test "circles that only touch don't seal their gap, and a slight overlap does" {
  expect between_circles(50.0).count(place => place.y > 50.0) == 1000
  expect between_circles(50.5).count(place => place.y.is_near(-7.09, 0.01)) == 1000
}

test "a particle slides down a slope unless friction holds it" {
  var effect = one_throw(Point(300.0, 200.0), 0.0, 0.0)
  effect.steps_per_frame = 20

  // At 30 degrees, it accelerates by 600 * (0.5 - friction * 0.866).
  (friction, distance) = each((F32(0.0), F32(150.0)), (0.2, 98.04), (0.6, 0.0))
  effect.obstacles = [Obstacle { shape: :wall(Point(300.0, 200.0), 30.0), friction }]
  expect is_near(
    track(effect)[30].position,
    Point(300.0, 200.0) + Point(0.866, 0.5) * distance,
    0.4,
  )
}

test "nothing leaks out of a funnel, or into the ball and box that are wedged in it" (
  seed: u64,
  bounce: u8,
  speed: u16,
) {
  motion = Motion { speed: Between(0.0, F32(speed)), life: Between.exactly(9.0), flutter: 900.0 }
  shapes: List<Shape> = [
    :wall(Point(500.0, 500.0), 60.0),
    :wall(Point(500.0, 500.0), -60.0),
    :circle(Point(470.0, 450.0), 20.0),
    :box(Point(515.0, 440.0), Point(560.0, 450.0)),
  ]

  effect = Effect {
    frame_count: 60,
    emitters: [
      Emitter { name: "hail", seed, count: 48, position: Point(500.0, 400.0), width: 90.0, motion },
    ],
    obstacles: shapes.map(shape => Obstacle { shape, bounce: F32(bounce) / 255.0, friction: 0.1 }),
  }

  for frame in played(effect) {
    for particle in frame.layers[0].particles {
      Point { x, y } = particle.position
      expect (500.0 - y) * 0.5 - (x - 500.0).abs() * 0.8660254 > -0.01
      expect not is_near(particle.position, Point(470.0, 450.0), 19.99)
      expect not (515.01 < x < 559.99 and 440.01 < y < 449.99)
    }
  }
}

test "a particle misses the edge of a huge box, beside it or above it" {
  cliff = Shape.box(Point(-1e6, 50.0), Point(-8.0, 1e6))
  expect is_near(after_a_second(180.0, 100.0, cliff), Point(0.0, 100.0), 0.01)

  plateau = Shape.box(Point(50.0, 8.0), Point(1e6, 1e6))
  expect is_near(after_a_second(90.0, 100.0, plateau), Point(100.0, 0.0), 0.01)
}

test "a shape of any size changes nothing for a particle that clears it by 0.1" (seed: u32) {
  var rng = random.new(seed)
  sizes = List.filled_by(2, _ => F32(900_000.0.pow(rng.float())))
  quarter_turns = rng.below(4)
  ahead = compass[quarter_turns]
  aside = ahead.quarter_turn() * F32(2 * rng.below(2) - 1)
  corner = ahead * 50.0 + aside * 0.1
  far = corner + ahead * sizes[0] + aside * sizes[1]
  shape = each(box_between(corner, far), :circle(corner + aside * sizes[1], sizes[1]))
  expect is_near(after_a_second(90.0 * F32(quarter_turns), 100.0, shape), ahead * 100.0, 0.01)
}

// Where a particle is, a second after it starts to slide over some ice.
fn after_a_slide(from: Point, direction: F32, speed: F32, gravity: Point, ice: [Shape]) -> Point {
  obstacles = ice.map(shape => Obstacle { shape, friction: 0.0 })
  track(Effect {
    ..one_throw(from, direction, speed),
    frame_count: 31,
    gravity,
    obstacles,
  })[30].position
}

test "a particle slides over the seam where a box is flush with its neighbor" {
  first = each(Shape.box(Point(0.0, 700.0), Point(400.0, 720.0)), :floor(700.0))
  second = Shape.box(Point(400.0, 700.0), Point(900.0, 720.0))
  end = after_a_slide(Point(252.0, 700.0), 90.0, 300.0, Point(0.0, 600.0), [first, second])
  expect is_near(end, Point(552.0, 700.0), 0.01)
}

test "a box that's flush with any shape is slid onto as an endless wall would be" (seed: u32) {
  var rng = random.new(seed)
  quarter_turns = rng.below(4)
  facing = 90.0 * F32(quarter_turns)
  above = compass[quarter_turns]
  way = F32(2 * rng.below(2) - 1)
  ahead = above.quarter_turn() * way
  seam = Point(F32(rng.below(2000) - 1000), F32(rng.below(2000) - 1000))
  thicknesses = List.filled_by(2, _ => [F32(0.001), 1.0, 300.0][rng.below(3)])
  slope = F32(rng.below(60))
  uphill = above * F32(F64(slope).to_radians().tan()) - ahead
  (first, from) = each(
    (box_between(seam, seam - ahead * 99.0 - above * thicknesses[0]), seam - ahead * 20.0),
    (Shape.wall(seam, facing + slope * way), seam + uphill * 20.0),
    (Shape.circle(seam - above * 5000.0, 5000.0), seam - ahead),
  )

  second = box_between(seam, seam + ahead * 2000.0 - above * thicknesses[1])
  shapes = if rng.below(2) == 0 { [first, second] } else { [second, first] }
  (direction, speed) = (facing + 90.0 * way, F32(40 + rng.below(200)))
  seen = after_a_slide(from, direction, speed, above * -600.0, shapes)
  expected = after_a_slide(from, direction, speed, above * -600.0, [first, :wall(seam, facing)])
  expect is_near(seen, expected, 0.5)
}
