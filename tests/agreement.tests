// Compares whole frames with the plain version of the engine.
import particles { Between, Burst, Effect, Emitter, Motion, Obstacle, Point, Shape, Timeline }
import random
import ../demo/celebration { celebration }
import ../engine/plain { plain_frames }
import ./dice { Dice, FrameNumber }
import ./helpers { box_between, obstacles_of }

// Unlike ==, a fingerprint tells -0.0 from 0.0.
fn expect_agreement(effect: Effect, budget: Size, numbers: [Int]) {
  frames = plain_frames(effect)
  var timeline = Timeline(effect, budget)
  for number in List.filled_by(frames.size, it => it) + numbers {
    frame = timeline.frame(number)
    expect frame == frames[number]
    expect frame.fingerprint() == frames[number].fingerprint()
  }
}

test "the demo agrees with the plain version" {
  expect_agreement(Effect { ..celebration(), frame_count: 100 }, 1 << 20, [70, 69, 68, 3, 99])
}

test "a generated effect agrees with the plain version" (
  seed: u32,
  is_wild: Bool,
  limit: u8?,
  budget: u16,
  numbers: List<FrameNumber>,
) {
  var dice = Dice.both_ways(seed, is_wild)
  effect = Effect { ..dice.effect(), particle_limit: u32(limit else 255) * 2 }
  expect_agreement(effect, budget, numbers)
}

test "an effect among many obstacles agrees with the plain version" (seed: u32, is_wild: Bool) {
  expect_agreement_in_clutter(seed, is_wild)
}

test "a particle that bursts at -0.0 agrees with the plain version" {
  expect_agreement_in_clutter(1_218_527_613, is_wild: true)
}

fn expect_agreement_in_clutter(seed: u32, is_wild: Bool) {
  var dice = Dice(seed, is_wild)
  var effect = Effect { ..dice.effect(), frame_count: 16 }
  effect.obstacles = dice.clutter()
  expect_agreement(effect, 0, [])
}

const cramped: List<Obstacle> = [
  Obstacle { shape: :floor(45.0) },
  Obstacle { shape: :wall(Point(-50.0, 0.0), 70.0), bounce: 1.0, friction: 0.0 },
  Obstacle { shape: :wall(Point(50.0, 0.0), 230.0), bounce: 0.9 },
  Obstacle { shape: :box(Point(-30.0, -10.0), Point(0.0, 10.0)), bounce: 0.0 },
  Obstacle { shape: :circle(Point(20.0, 35.0), 18.0), bounce: 0.7, friction: 0.1 },
]

test "fast particles in a cramped space agree with the plain version" (seed: u32) {
  var dice = Dice(seed, is_wild: false)
  emitter = Emitter {
    name: "a",
    seed,
    count: 40,
    duration: 3,
    width: 100.0,
    height: 100.0,
    motion: Motion {
      speed: Between(0.0, 2000.0),
      life: Between(0.0, 2.0),
      drag: Between(0.0, 8.0),
      flutter: F32(seed % 3 * 300),
    },
    bursts: [Burst { count: 1, chance: 0.25 }],
  }

  effect = Effect { ..dice.effect(), frame_count: 50, emitters: [emitter], obstacles: cramped }
  expect_agreement(effect, 0, [])
}

test "particles that settle on ledges, and slide off them, agree with the plain version" (
  seed: u32,
) {
  var dice = Dice(seed, is_wild: false)
  thickness = [F32(1e-30), 0.001, 20.0][seed % 3]
  motion = Motion { life: Between(1.0, 3.0), flutter: 300.0 }
  effect = Effect {
    ..dice.effect(),
    frame_count: 60,
    gravity: Point(0.0, 600.0),
    emitters: [
      Emitter { name: "a", seed, count: 40, position: Point(0.0, -10.0), width: 150.0, motion },
    ],
    obstacles: [
      Obstacle { shape: :box(Point(-60.0, -thickness), Point(0.0, 0.0)), friction: 0.1 },
      Obstacle { shape: :box(Point(10.0, 15.0), Point(50.0, 40.0)), bounce: 0.8 },
      Obstacle { shape: :floor(40.0), bounce: 0.0, friction: 2.0 },
      Obstacle { shape: :wall(Point(90.0, 0.0), -80.0) },
    ],
  }

  expect_agreement(effect, 0, [])
}

test "slow particles in the skin at a far box's corner agree with the plain version" {
  corner = Point(500_000.0, 0.0)
  motion = Motion { speed: Between(0.0, 10.0), weight: 0.1 }
  emitter = Emitter { name: "a", count: 64, position: corner, width: 20.0, height: 20.0, motion }
  box = Obstacle { shape: :box(corner, corner + Point(100.0, 100.0)) }
  expect_agreement(Effect { frame_count: 30, emitters: [emitter], obstacles: [box] }, 0, [])
}

test "particles in and around boxes that line up agree with the plain version" (seed: u32) {
  var rng = random.new(seed), dice = Dice(seed, is_wild: false)
  boxes = List.filled_by([3, 12, 40][rng.below(3)], _ => {
    corner = Point(F32(rng.below(6) - 3), F32(rng.below(6) - 3)) * 20.0
    Shape.box(corner, corner + Point(F32(1 + rng.below(2)), F32(1 + rng.below(2))) * 20.0)
  })

  walls: List<Shape> = [:floor(60.0), :wall(Point(-60.0, 0.0), 90.0)]
  expect_agreement(Effect { ..dice.effect(), obstacles: obstacles_of(boxes + walls) }, 9000, [
    20, 5,
  ])
}

test "particles around the point where two boxes meet agree with the plain version" (seed: u32) {
  var rng = random.new(seed), dice = Dice(seed, is_wild: false)
  point = Point(0.8, 0.6) * [F32(0.0), 1000.0, 900_000.0][rng.below(3)]
  boxes = [F32(1.0), -1.0].map(way => {
    size = [F32(0.25), 20.0, 9000.0][rng.below(3)]
    tip = point + Point(F32(rng.below(5) - 2), F32(rng.below(5) - 2)) * min(size * 0.000_01, 0.06)
    box_between(tip, tip + Point(size, -size) * way)
  })

  width = [F32(0.0), 0.02, 0.5][rng.below(3)]
  motion = Motion { speed: Between(0.0, F32(3 * rng.below(100))), flutter: 300.0 }
  emitter = Emitter { name: "a", seed, count: 40, position: point, width, height: width, motion }
  effect = Effect { ..dice.effect(), emitters: [emitter], obstacles: obstacles_of(boxes) }
  expect_agreement(effect, 0, [])
}

test "light particles that settle on wide hills agree with the plain version" (seed: u32) {
  var rng = random.new(seed)
  radius = F32(1000.0 * 500.0.pow(rng.float()))
  shapes: List<Shape> = [
    :circle(Point(900.0, 900.0) + Point(-0.6, 0.8) * radius, radius),
    :wall(Point(900.0, 900.0), [F32(-90.0), -40.0, 0.0][rng.below(3)]),
  ]

  motion = Motion { speed: Between(0.0, 1.0), flutter: F32(rng.below(2) * 20) }
  emitter = Emitter {
    name: "a",
    seed,
    count: 40,
    position: Point(900.0, 899.0),
    width: 1.0,
    motion,
  }

  effect = Effect {
    frame_count: 40,
    steps_per_frame: u8(1 + rng.below(30)),
    gravity: Point(0.0, 60.0),
    emitters: [Emitter { ..emitter, bursts: [Burst { count: 1, chance: 0.2, motion }] }],
    obstacles: shapes.map(shape => Obstacle { shape, friction: F32(rng.float()) * 2.0 }),
  }

  expect_agreement(effect, 0, [])
}
