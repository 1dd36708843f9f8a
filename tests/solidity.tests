// Looks for particles that get into obstacles or through them. It works out where those are in 64
// bits, from the effect's own settings, and so shares no geometry with the engine.
import particles { Between, Effect, Emitter, Motion, Obstacle, Point, Shape }
import ./dice { Dice }
import ./helpers { played }

// How far inside a shape a point is. It's negative outside.
fn depth(shape: Shape, point: Point) -> F64 {
  (x, y) = (F64(point.x), F64(point.y))
  match shape {
    :floor(level) => y - level
    :wall(through, facing) => {
      angle = F64(facing).to_radians()
      (y - through.y) * angle.cos() - (x - through.x) * angle.sin()
    }
    :box(low, high) => min(min(x - low.x, high.x - x), min(y - low.y, high.y - y))
    :circle(center, radius) => radius - (x - center.x).hypot(y - center.y)
  }
}

// Each particle's position in each frame of its life.
fn tracks(effect: Effect) -> List<List<Point>> {
  var by_id = Map<u64, List<Point>>()
  for frame in played(effect) {
    for particle in frame.layers.flat_map(layer => layer.particles) {
      by_id.get_or_insert(particle.id, []).push(particle.position)
    }
  }

  by_id.values()
}

fn hail(seed: u32, top_speed: F32, width: F32) -> Emitter {
  motion = Motion { speed: Between(0.0, top_speed), life: Between.exactly(9.0), flutter: 300.0 }
  Emitter { name: "hail", seed, count: 64, width, height: width, motion }
}

test "a particle that's born in the open never gets inside an obstacle" (seed: u32, speed: u16) {
  var dice = Dice(seed, is_wild: false)
  obstacles = dice.clutter()
  for track in tracks(Effect {
    ..dice.effect(),
    emitters: [hail(seed, F32(speed), 300.0)],
    obstacles,
  }) {
    if obstacles.any(obstacle => depth(obstacle.shape, track[0]) > 0.0) { continue }
    for point in track {
      // Rounding grows with the distance from the origin.
      tolerance = 0.01 + 0.000_01 * F64(point.length())
      expect obstacles.all(obstacle => depth(obstacle.shape, point) < tolerance)
    }
  }
}

test "no particle gets out of a cage of thin boxes, however fast it goes" (
  seed: u32,
  bounce: u8,
  steps_per_frame: u8,
) {
  thickness = [F32(0.000_01), 0.000_1, 0.000_5, 0.001, 0.002, 0.5, 20.0][seed % 7]
  expect_caged(seed, thickness, bounce, 1 + steps_per_frame % 4)
}

test "a particle isn't pulled through the corner where two hairlines meet" {
  expect_caged(0, thickness: 0.000_1, bounce: 0, steps_per_frame: 1)
}

fn expect_caged(seed: u32, thickness: F32, bounce: u8, steps_per_frame: u8) {
  var dice = Dice(seed, is_wild: false)
  (inner, outer) = (F32(50.0), 50.0 + thickness)
  sides: List<Shape> = [
    :box(Point(-outer, -outer), Point(outer, -inner)),
    :box(Point(-outer, inner), Point(outer, outer)),
    :box(Point(-outer, -outer), Point(-inner, outer)),
    :box(Point(inner, -outer), Point(outer, outer)),
  ]

  effect = Effect {
    ..dice.effect(),
    steps_per_frame,
    emitters: [hail(seed, [F32(100.0), 1e4, 1e6][seed % 3], 90.0)],
    obstacles: sides.map(shape => Obstacle { shape, bounce: F32(bounce) / 255.0, friction: 0.1 }),
  }

  for track in tracks(effect) {
    expect track.all(point => max(point.x.abs(), point.y.abs()) <= outer)
  }
}

test "particles that slide down a wide hill are stopped by a post" {
  hill = Shape.circle(Point(-6000.0, 8000.0), 10_000.0)
  post = Shape.box(Point(0.0, -100.0), Point(20.0, 30.0))
  motion = Motion { speed: Between(0.0, 50.0), life: Between.exactly(9.0), flutter: 300.0 }
  effect = Effect {
    frame_count: 120,
    emitters: [Emitter { name: "a", count: 64, position: Point(-9.0, -20.0), motion }],
    obstacles: [hill, post].map(shape => Obstacle { shape, friction: 0.1 }),
  }

  for track in tracks(effect) { expect track.all(point => point.x < 0.01) }
}
