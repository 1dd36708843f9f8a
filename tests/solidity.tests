// No particle that's born in the open passes through an obstacle, however fast it goes.
// leaks.tests has the other half of that rule.
import particles { Between, Effect, Emitter, Keyframe, Motion, Obstacle, Point, Shape }
import random
import ./dice { Dice }
import ./helpers { box_between, played }
import ./scenes { after_a_second, depth, hail, tracks }

test "a particle that's born in the open never gets inside an obstacle" (seed: u32, speed: u16) {
  var dice = Dice.both_ways(seed, is_wild: false)
  obstacles = dice.clutter()
  effect = Effect {
    ..dice.effect(),
    emitters: [dice.animated(hail(seed, F32(speed), 300.0))],
    obstacles,
  }

  // With the shutter wide open, a particle's first streak starts where it was born.
  var is_in_the_open = Map<u64, Bool>()
  for frame in played(Effect { ..effect, shutter: 1.0 }) {
    for particle in frame.layers[0].particles {
      is_free = is_in_the_open.get_or_insert_by(particle.id, () => {
        obstacles.all(obstacle => depth(obstacle.shape, particle.streak_from) < -0.01)
          or obstacles.all(obstacle => depth(obstacle.shape, particle.position) <= 0.0)
      })

      if not is_free { continue }

      // Rounding grows with the distance from the origin.
      tolerance = 0.01 + 0.000_01 * F64(particle.position.length())
      expect obstacles.all(obstacle => depth(obstacle.shape, particle.position) < tolerance)
    }
  }
}

test "no particle gets out of a cage of thin boxes, however fast it goes" (
  seed: u32,
  bounce: u8,
  steps_per_frame: u8,
) {
  thickness = [F32(0.000_01), 0.000_1, 0.000_5, 0.001, 0.002, 0.5, 20.0][seed % 7]
  expect_caged(seed, thickness, bounce, 1 + steps_per_frame % 4)
}

test "a particle isn't pulled through the corner where two hairlines meet" {
  expect_caged(0, thickness: 0.000_1, bounce: 0, steps_per_frame: 1)
}

test "no particle is flung out of a cage by the fastest path" (seed: u32, along: i16, bounce: u8) {
  far = Point(F32(along) * 30.0, [F32(-1e6), 1e6][seed % 2])
  path = [Keyframe(0, Point {}), Keyframe(1, far)]
  expect_caged_wand(Emitter { ..hail(seed, 100.0, 90.0), path, inherit: 1.0 }, bounce)
}

test "no particle is flung out of a cage by the fastest curve" (seed: u32, along: i16, bounce: u8) {
  far = Point(F32(along) * 30.0, [F32(-1e6), 1e6][seed % 2])

  // It comes to the middle of the cage on frame 2, where they're all born, at two million a frame.
  path = [Keyframe(0, far), Keyframe(1, -far), Keyframe(2, Point {}), Keyframe(3, -far)]
  wand = Emitter { ..hail(seed, 100.0, 90.0), start_frame: 2, path, curved: true, inherit: 1.0 }
  expect_caged_wand(wand, bounce)
}

fn expect_caged_wand(wand: Emitter, bounce: u8) {
  effect = Effect {
    frame_count: 9,
    frames_per_second: each(1.0, 1e6),
    steps_per_frame: 1,
    emitters: [wand],
    obstacles: cage(50.5).map(shape => Obstacle { shape, bounce: F32(bounce) / 255.0 }),
  }

  for track in tracks(effect) {
    expect track.all(point => point.x.abs() <= 50.5 and point.y.abs() <= 50.5)
  }
}

fn cage(outer: F32) -> List<Shape> {
  inner = F32(50.0)
  [
    :box(Point(-outer, -outer), Point(outer, -inner)),
    :box(Point(-outer, inner), Point(outer, outer)),
    :box(Point(-outer, -outer), Point(-inner, outer)),
    :box(Point(inner, -outer), Point(outer, outer)),
  ]
}

fn expect_caged(seed: u32, thickness: F32, bounce: u8, steps_per_frame: u8) {
  var dice = Dice(seed, is_wild: false)
  outer = 50.0 + thickness
  sides = cage(outer)
  effect = Effect {
    ..dice.effect(),
    steps_per_frame,
    emitters: [hail(seed, [F32(100.0), 1e4, 1e6][seed % 3], 90.0)],
    obstacles: sides.map(shape => Obstacle { shape, bounce: F32(bounce) / 255.0, friction: 0.1 }),
  }

  for track in tracks(effect) {
    expect track.all(point => max(point.x.abs(), point.y.abs()) <= outer)
  }
}

test "the fastest particle doesn't skip a thin obstacle" {
  shape = each(Shape.box(Point(500.0, -5.0), Point(500.001, 5.0)), :circle(Point(500.0, 0.0), 0.1))
  expect after_a_second(90.0, 1_000_000.0, shape).x < -900_000.0
}

// Fires weightless particles from near a point, and returns where they are two frames later. A step
// takes them `stride` units, give or take a few roundings.
fn volley(shape: Shape, from: Point, direction: F32, stride: F32, scatter: Point) -> List<Point> {
  motion = Motion {
    direction,
    spread: 0.0,
    speed: Between(stride * 29.999_97, stride * 30.000_03),
    drag: Between.exactly(0.0),
  }

  emitter = Emitter {
    name: "a",
    count: 512,
    position: from,
    width: scatter.x,
    height: scatter.y,
    motion,
  }

  effect = Effect {
    frame_count: 3,
    steps_per_frame: 1,
    gravity: Point {},
    emitters: [emitter],
    obstacles: [Obstacle { shape }],
  }

  played(effect)[2].layers[0].particles.map(particle => particle.position)
}

test "a long step that ends just at a surface doesn't get through it" {
  shape = each(Shape.box(Point(-1.0, 0.3), Point(1.0, 1.0)), :circle(Point(0.0, 1.3), 1.0))
  ends = volley(shape, Point(0.0, 0.3 - 1666.0), 180.0, 1666.0, Point(0.0, 0.001))
  expect ends.all(end => end.y < 0.31)
}

test "a long step doesn't slip in between the two faces at a corner" {
  box = Shape.box(Point {}, Point(1.0, 1.0))
  stride = 100.0 * F32(each(30..50))
  ends = volley(box, Point(-2000.0, -2000.0), 135.0, stride, Point(0.002, 0.002))
  expect ends.all(end => min(end.x, end.y) < 0.01)
}

test "a long step doesn't skip a tiny circle" {
  ends = volley(:circle(Point {}, 0.000_1), Point(-9000.0, 0.0), 90.0, 30_000.0, Point(99.0, 0.0))
  expect ends.all(end => end.x < 0.0)
}

test "a step of any length is stopped by a shape of any size that it's aimed at" (seed: u32) {
  var rng = random.new(seed)
  (size, distance) = (F32(1e-6 * 1e8.pow(rng.float())), F32(200.0 * 100.0.pow(rng.float())))
  top = size * F32(rng.float())
  stride = if rng.below(2) == 0 { distance } else { distance * F32(1.0 + 0.6 * rng.float()) }
  shape = each(
    Shape.circle(Point(0.0, top + size), size),
    :box(Point(-size, top), Point(size, top + size)),
    :box(Point(-1e5, top), Point(1e5, top + max(size, 0.001))),
  )

  ends = volley(shape, Point(0.0, top - distance), 180.0, stride, Point(0.0, distance * 1e-6))
  expect ends.all(end => end.y < top + 0.1 * size)
}

test "a step of any length is stopped by a corner that it's aimed at from any side" (seed: u32) {
  var rng = random.new(seed)
  distance = 200.0 * 100.0.pow(rng.float())
  size = F32(distance * 1e-4 * 100.0.pow(rng.float()))
  quarter_turns = rng.below(4)
  direction = F32(90 * quarter_turns + 20 + rng.below(50))
  angle = F64(direction).to_radians()
  ahead = Point(F32(angle.sin()), -F32(angle.cos()))

  // The corner is at the origin, and the box lies ahead of it.
  far = Point(size.copysign(ahead.x), size.copysign(ahead.y))
  box = box_between(Point {}, far)
  (stride, scatter) = (F32(distance * (1.0 + 0.6 * rng.float())), F32(distance * 1e-6))
  ends = volley(box, -ahead * F32(distance), direction, stride, Point(scatter, scatter))
  expect ends.all(end => min(end.x / far.x, end.y / far.y) < 0.1)
}
