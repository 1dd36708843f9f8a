import particles { Between, Burst, Emitter, Keyframe, Motion, Obstacle, Point }
import ./helpers { dots, expect_places, frame_at, played, weightless }

const cannon = Emitter {
  ..dots,
  count: 4,
  motion: Motion { ..dots.motion, direction: 90.0, spread: 0.0, speed: Between.exactly(30.0) },
}

test "an aim is added to the direction" {
  sweep = Emitter { ..cannon, duration: 40, aim: [Keyframe(0, 0.0), Keyframe(40, 360.0)] }
  expect_places(frame_at(weightless(sweep), 40), [
    Point(40.0, 0.0),
    Point(0.0, 30.0),
    Point(-20.0, 0.0),
    Point(0.0, -10.0),
  ])
}

test "each particle is aimed at its own moment in a step, through two whole turns" {
  keys: List<Keyframe<F32>> = [Keyframe(10, 0.0), Keyframe(11, 720.0)]
  spinner = Emitter { ..cannon, count: 8, start_frame: 10, duration: 1, aim: keys }
  ways = [Point(1.0, 0.0), Point(0.0, 1.0), Point(-1.0, 0.0), Point(0.0, -1.0)]
  expect_places(
    frame_at(weightless(spinner), 40),
    List.filled_by(8, nth => ways[nth % 4] * (30.0 - F32(nth) / 8.0)),
  )
}

test "an aim is as fine after thousands of turns as in the first" {
  sweep = Emitter { ..cannon, count: 99, duration: 40, aim: [Keyframe(0, 0.0), Keyframe(40, 1.0)] }
  wound = Emitter { ..sweep, aim: [Keyframe(0, 720_000.0), Keyframe(40, 720_001.0)] }
  expected = frame_at(weightless(sweep), 60).layers[0].particles.map(it => it.position)
  expect_places(frame_at(weightless(wound), 60), expected)
}

test "an aim turns neither the rectangle nor the pieces of a burst" {
  motion = Motion { ..cannon.motion, direction: 180.0 }
  var straight = weightless(Emitter { ..cannon, width: 90.0, motion, bursts: [Burst { count: 3 }] })
  straight.obstacles = [Obstacle { shape: :floor(10.0) }]
  var aimed = copy straight
  aimed.emitters[0].motion.direction = 90.0
  aimed.emitters[0].aim = [Keyframe(0, 90.0)]
  expect played(aimed) == played(straight)
  expect played(aimed)[20].particle_count() == 12
}
