import particles { Between, Burst, Effect, Emitter, Keyframe, Motion, Obstacle, Point, Timeline }
import ./helpers { dots, expect_places, frame_at, line, played, weightless }

const trail = Emitter { ..dots, count: 300, duration: 30, path: line() }

// Expects a frame to have its particles at these places on the x axis.
fn expect_xs(emitter: Emitter, number: Int, xs: [F32]) {
  expect_places(frame_at(weightless(emitter), number), xs.map(x => Point(x, 0.0)))
}

test "a path takes the place of the position, and its trail has no clumps" {
  position = each(Point {}, Point(70.0, 80.0))
  expect_xs(Emitter { ..trail, position }, 30, List.filled_by(300, nth => F32(nth)))
}

test "no particle is shown ahead of the wand, though it counts as born" {
  expect_xs(trail, 10, List.filled_by(101, nth => F32(nth)))
  frame = frame_at(weightless(trail), 10)
  expect frame.bounds?.bottom_right.x == 102.0 and frame.layers[0].born == 105

  var timeline = Timeline(Effect { ..weightless(trail), frame_count: 11 })
  expect timeline.bounds() == frame.bounds
}

test "a hidden particle takes its room, and is in no bounds or fingerprint" {
  // The second is due a quarter of a frame after frame 1, when the first has expired.
  brief = Motion { ..dots.motion, life: Between.exactly(0.0) }
  var effect = weightless(Emitter { ..trail, count: 4, duration: 5, motion: brief })
  effect.emitters.push(Emitter { ..dots, name: "late", count: 1, start_frame: 1, priority: -1 })
  frame = frame_at(Effect { ..effect, particle_limit: 1 }, 1)
  expect frame.layers.map(layer => (layer.born, layer.skipped)) == [(2, 0), (0, 1)]
  expect frame.particle_count() == 0 and frame.bounds is none and frame.fingerprint() == 0
}

test "a particle is hidden even if it's due a billionth of a frame later" {
  flood = Emitter { ..trail, count: 4_000_000_000, duration: 1 }
  frame = frame_at(Effect { ..weightless(flood), particle_limit: 99 }, 0)
  expect frame.layers[0].born == 99 and frame.particle_count() == 1
}

test "on a path, a life of one step may never be seen" {
  across = [Keyframe(0, Point {}), Keyframe(60, Point(600.0, 0.0))]
  (path, expected) = each<(List<Keyframe<Point>>, Int)>(([], 600), (across, 60))
  motion = Motion { ..dots.motion, spread: 0.0, life: Between.exactly(0.0) }
  emitter = Emitter { name: "a", count: 600, duration: 60, path, motion }
  frames = played(Effect { ..weightless(emitter), frame_count: 70, steps_per_frame: 1 })
  shown = frames.flat_map(frame => frame.layers[0].particles.map(particle => particle.id))
  expect Set.of(shown).size == expected
  expect frames[69].layers[0].born == 600 and frames[69].skipped() == 0
}

test "with only an aim, a particle shows from the start of its step as usual" {
  aimed = Emitter { ..trail, path: [], aim: [Keyframe(0, 9.0)] }
  expect frame_at(weightless(aimed), 10).particle_count() == 105
}

test "a particle inherits a share of the path's velocity" {
  expect_xs(Emitter { ..trail, inherit: 1.0 }, 30, List.filled(300, 300.0))
  expect_xs(Emitter { ..trail, inherit: 0.5 }, 30, List.filled_by(300, n => 150.0 + F32(n) / 2.0))
}

test "a hold's jump flings nothing and leaves no trail" {
  jump = Emitter { ..dots, count: 600, duration: 60, path: line(:hold), inherit: 1.0 }
  expect_xs(jump, 60, List.filled_by(600, nth => F32(nth / 300 * 300)))
}

test "a smooth path eases both its place and its velocity" {
  eased = Emitter { ..trail, count: 4, path: line(:smooth) }
  expect_xs(eased, 30, [0.0, 46.875, 150.0, 253.125])
  expect_xs(Emitter { ..eased, inherit: 1.0 }, 30, [0.0, 300.0, 375.0, 337.5])
}

test "on a key, the velocity is that of the stretch which starts there" {
  // They're due on frames 0, 10, 20 and 30.
  path = [Keyframe(10, Point(5.0, 0.0)), Keyframe(20, Point(15.0, 0.0)), Keyframe(30, Point {})]
  wand = Emitter { ..dots, count: 4, duration: 40, path, inherit: 1.0 }
  expect_xs(wand, 60, [5.0, 55.0, -45.0, 0.0])
}

test "keys are in the effect's frames, whenever the emitter starts" {
  expect_xs(Emitter { ..trail, count: 2, start_frame: 12, duration: 6 }, 30, [120.0, 150.0])
}

test "with no path, an inherit does nothing" {
  still = Emitter { name: "a", count: 50, duration: 9 }
  expect played(weightless(Emitter { ..still, inherit: 1.0 })) == played(weightless(still))
}

test "a path goes through obstacles, and pieces start from where their parents landed" {
  var effect = weightless(Emitter {
    ..trail,
    count: 2,
    inherit: 0.1,
    motion: Motion { ..dots.motion, direction: 180.0, spread: 0.0, speed: Between.exactly(30.0) },
    bursts: [Burst { count: 1, motion: dots.motion }],
  })

  effect.obstacles = [
    Obstacle { shape: :box(Point(60.0, -9.0), Point(90.0, 9.0)) },
    Obstacle { shape: :floor(20.0) },
  ]

  expect_places(frame_at(effect, 60), [Point(20.0, 20.0), Point(170.0, 20.0)])
}
