// Particles that are held against an obstacle come to rest, and stop spinning.
import particles {
  Between, Effect, Emitter, Keyframe, Motion, Obstacle, Point, Shape, Swirl, Timeline,
}
import random { Rng }
import ./helpers { box_between, compass, one_throw, track }
import ./scenes { crowd, lasting }

// Between these frames, no particle turns, and none moves by more than 0.05. On a circle with a
// radius of over 100,000, a few roundings are more than that.
fn expect_rest(effect: Effect, first: Int, last: Int) {
  var give: F32 = 0.05
  for obstacle in effect.obstacles {
    if obstacle.shape is :circle(_, radius) { give = max(give, 0.000_000_5 * radius) }
  }

  var timeline = Timeline(effect, memory_budget: 0)
  before = timeline.frame(first).layers[0].particles
  expect before.size == effect.emitters[0].count
  for number in [first + 1, (first + last) / 2, last] {
    for nth, now in timeline.frame(number).layers[0].particles {
      expect (now.position - before[nth].position).length() <= give
      expect now.angle == before[nth].angle
    }
  }
}

test "a bouncing particle comes to a dead stop" {
  var effect = one_throw(Point(0.0, 90.0), 90.0, 30.0)
  effect.steps_per_frame = each(1, 2, 8)
  effect.obstacles = [Obstacle { shape: :floor(100.0), bounce: each(0.0, 0.3, 0.6, 0.9) }]
  ball = track(effect)
  expect ball[110].position.y == 100.0
  expect ball[110..].all(later => later.position == ball[110].position)
}

test "confetti that the wind presses against a rough wall comes to rest" {
  wall = Obstacle {
    shape: :wall(Point(800.0, 0.0), 270.0),
    bounce: each(0.3, 0.6, 0.9),
    friction: 1000.0,
  }

  effect = crowd(1800, Point(640.0, 300.0), lasting, wind: [Keyframe(0, Point(600.0, 0.0))])
  expect_rest(Effect { ..effect, obstacles: [wall] }, 1200, 1500)
}

test "confetti that the wind presses against a floor stops spinning" {
  floor = Obstacle { shape: :floor(700.0), bounce: 0.6 }
  motion = Motion { ..lasting, weight: 0.1 }
  effect = crowd(1800, Point(640.0, 600.0), motion, wind: [Keyframe(0, Point(0.0, 200.0))])
  expect_rest(Effect { ..effect, obstacles: [floor] }, 1200, 1500)
}

test "any steady mix of gravity, wind and swirl that presses on a rough surface settles confetti" (
  seed: u32,
) {
  var rng = random.new(seed)
  quarter_turns = rng.below(4)
  (above, middle) = (compass[quarter_turns], Point(640.0, 360.0))
  along = above.quarter_turn()
  shape: Shape = match rng.below(4) {
    0 => :wall(middle, 90.0 * F32(quarter_turns))
    1 => :wall(middle, 90.0 * F32(quarter_turns) + F32(rng.float()) * 20.0 - 10.0)
    2 => :circle(middle - above * 900.0, 900.0)
    else => box_between(middle - along * 900.0, middle + along * 900.0 - above * 50.0)
  }

  // Gravity may help the air, or pull the other way with less force.
  gravity = above * [F32(0.0), -60.0, -600.0, 100.0][rng.below(4)] + along * F32(rng.below(60))
  motion = Motion {
    ..lasting,
    speed: Between(0.0, 50.0),
    drag: Between(1.0, F32(1 + rng.below(9))),
  }

  var effect = Effect {
    frame_count: 421,
    steps_per_frame: u8(1 + rng.below(4)),
    gravity,
    emitters: [Emitter { name: "a", seed, count: 32, position: middle + above * 20.0, motion }],
    obstacles: [Obstacle { shape, bounce: F32(rng.below(10)) / 10.0, friction: 1000.0 }],
  }

  speed = F32(300 + rng.below(900))
  if rng.below(3) == 0 {
    center = [Keyframe(0, middle - along * 2000.0)]
    effect.swirls = [Swirl { center, radius: 2000.0, speed: [Keyframe(0, speed)] }]
  } else {
    effect.wind = [Keyframe(0, above * -speed)]
  }

  expect_rest(effect, 360, 420)
}

const strewn = Motion { speed: Between.exactly(0.0), life: Between.exactly(40.0) }

fn on_a_hill(radius: F32, weight: F32) -> Effect {
  hill = Shape.circle(Point(960.0, 900.0 + radius), radius)
  var effect = crowd(1800, Point(960.0, 890.0), Motion { ..strewn, weight }, [hill])
  effect.emitters[0].width = 1000.0
  effect
}

test "confetti that lies on a hill doesn't spin" {
  effect = Effect { ..on_a_hill(5000.0, weight: 0.1), frames_per_second: 60.0, steps_per_frame: 8 }
  expect_rest(effect, 1440, 1740)
}

test "very light confetti that lies on a very wide hill doesn't spin" {
  expect_rest(on_a_hill(20_000.0, weight: 0.02), 720, 870)
}

// A circle or a wall whose surface goes through a point, and faces so many degrees from up there.
fn ground_through(edit rng: Rng, point: Point, facing: F32) -> Shape {
  if rng.below(3) == 0 { return :wall(point, facing) }
  (angle, radius) = (F64(facing).to_radians(), F32(1000.0 * 300.0.pow(rng.float())))
  :circle(point - Point(F32(angle.sin()), -F32(angle.cos())) * radius, radius)
}

test "confetti of any weight comes to rest on any ground, at any number of steps" (seed: u32) {
  set_time_limit(120s)
  var rng = random.new(seed)
  spot = Point(F32(rng.float()), F32(rng.float())) * [F32(20.0), 2000.0][rng.below(2)]
  tilt = F32(rng.below(2) * (rng.below(41) - 20))

  // In a valley, or against a post, it's held even where friction isn't enough.
  (shapes, friction): (List<Shape>, F32) = match rng.below(4) {
    0 => ([ground_through(edit rng, spot, 40.0), ground_through(edit rng, spot, -50.0)], 0.1)
    1 => ([ground_through(edit rng, spot, 40.0), :wall(spot + Point(1.0, 0.0), 270.0)], 0.1)
    else => ([ground_through(edit rng, spot, tilt)], 0.6)
  }

  (pull, bounce) = (F32(30.0 * 20.0.pow(rng.float())), F32(3 * rng.below(4)) / 10.0)
  is_blown = rng.below(3) == 0
  emitter = Emitter {
    name: "a",
    seed,
    count: 32,
    position: spot + up_by(1.0),
    width: 1.0,
    motion: strewn,
  }

  effect = Effect {
    frame_count: 721,
    frames_per_second: 60.0,
    steps_per_frame: [u8(1), 2, 8, 16][rng.below(4)],
    gravity: up_by(if is_blown { 0.0 } else { -pull }),
    wind: [Keyframe(0, up_by(if is_blown { -pull } else { 0.0 }))],
    emitters: [emitter],
    obstacles: shapes.map(shape => Obstacle { shape, bounce, friction }),
  }

  expect_rest(effect, 480, 720)
}

fn up_by(amount: F32) -> Point { Point(0.0, -amount) }
