// Particles that are held against an obstacle come to rest, and stop spinning.
import particles { Between, Effect, Emitter, Keyframe, Motion, Obstacle, Point, Timeline }

const lasting = Motion { life: Between.exactly(60.0) }

// Between these frames, no particle moves by more than 0.05, and none turns.
fn expect_rest(effect: Effect, first: Int, last: Int) {
  var timeline = Timeline(effect, memory_budget: 0)
  before = timeline.frame(first).layers[0].particles
  expect before.size == effect.emitters[0].count
  for number in [first + 1, (first + last) / 2, last] {
    for nth, now in timeline.frame(number).layers[0].particles {
      expect (now.position - before[nth].position).length() <= 0.05
      expect now.angle == before[nth].angle
    }
  }
}

// A minute of a thousand particles.
fn long_shot(position: Point, motion: Motion, obstacle: Obstacle) -> Effect {
  emitter = Emitter { name: "a", count: 1000, position, motion }
  Effect { frame_count: 1800, emitters: [emitter], obstacles: [obstacle] }
}

test "confetti that the wind presses against a rough wall comes to rest" {
  wall = Obstacle {
    shape: :wall(Point(800.0, 0.0), 270.0),
    bounce: each(0.3, 0.6, 0.9),
    friction: 1000.0,
  }

  effect = long_shot(Point(640.0, 300.0), lasting, wall)
  expect_rest(Effect { ..effect, wind: [Keyframe(0, Point(600.0, 0.0))] }, 1200, 1500)
}

test "confetti that the wind presses against a floor stops spinning" {
  floor = Obstacle { shape: :floor(700.0), bounce: 0.6 }
  effect = long_shot(Point(640.0, 600.0), Motion { ..lasting, weight: 0.1 }, floor)
  expect_rest(Effect { ..effect, wind: [Keyframe(0, Point(0.0, 200.0))] }, 1200, 1500)
}
