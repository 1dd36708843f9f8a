import random

// What's said about a valid effect after one change to it.
fn verdict(change: fn(edit Effect)) -> Text {
  var effect = Effect { frame_count: 10, emitters: [Emitter { name: "sparks", count: 5 }] }
  change(edit effect)
  check_effect(effect) catch problem { return "{problem}" }
  "valid"
}

test "an effect needs frames and steps, but no emitters" {
  expect verdict((edit it) => it.emitters.clear()) == "valid"
  expect verdict((edit it) => { it.frame_count = 0 }) == "frame_count must be at least 1"
  expect verdict((edit it) => { it.steps_per_frame = 0 }) == "steps_per_frame must be at least 1"
  expect verdict((edit it) => { it.frames_per_second = 0.0 })
    == "frames_per_second is 0, and must be from 1 to 1000000"
}

test "emitters can't share a name" {
  expect verdict((edit it) => it.emitters.push(Emitter { name: "sparks", count: 1 }))
    == "emitters[1].name is already used by another emitter"
}

test "a range can't run backward" {
  expect verdict((edit it) => { it.emitters[0].motion.speed = Between(5.0, 4.0) })
    == "emitters[0].motion.speed.high is 4, and must be from 5 to 1000000"
}

test "a life has to fit in a lane's count of steps" {
  expect verdict((edit it) => {
    it.frames_per_second = 100_000.0
    it.emitters[0].motion.life.high = 10_001.0
  }) == "emitters[0].motion.life.high is 10001, and must be from 1 to 10000"
}

// Expects a setting to refuse each number that isn't finite or is too large.
fn expect_checked(setting: Str, set: fn(edit Effect, F32)) {
  for bad in [F32.nan(), F32.infinity(), -F32.infinity(), F32(2e6)] {
    expect verdict((edit it) => set(edit it, bad)).starts_with("{setting} is {bad}")
  }
}

test "an emitter's numbers are checked" {
  expect_checked("emitters[0].position.x", (edit it, bad) => { it.emitters[0].position.x = bad })
  expect_checked("emitters[0].width", (edit it, bad) => { it.emitters[0].width = bad })
  expect_checked("emitters[0].height", (edit it, bad) => { it.emitters[0].height = bad })
}

test "a path's keys are checked" {
  expect_checked("emitters[0].path[0].value.y", (edit it, bad) => {
    it.emitters[0].path = [Keyframe(0, Point(0.0, bad))]
  })

  expect verdict((edit it) => {
    it.emitters[0].path = [Keyframe(5, Point {}), Keyframe(5, Point {})]
  }) == "emitters[0].path[1].frame must be later than the key before it"
}

test "an inherit is from 0 to 1" {
  expect_checked("emitters[0].inherit", (edit it, bad) => { it.emitters[0].inherit = bad })
  inherit = each(F32(-0.1), 1.5)
  expect verdict((edit it) => { it.emitters[0].inherit = inherit })
    == "emitters[0].inherit is {inherit}, and must be from 0 to 1"
}

test "a rate's keys are checked, and it can't have a duration too" {
  expect_checked("emitters[0].rate[0].value", (edit it, bad) => {
    it.emitters[0].rate = [Keyframe(0, bad)]
  })

  expect verdict((edit it) => { it.emitters[0].rate = [Keyframe(0, -1.0)] })
    == "emitters[0].rate[0].value is -1, and must be from 0 to 1000000"
  expect verdict((edit it) => { it.emitters[0].rate = [Keyframe(5, 1.0), Keyframe(5, 2.0)] })
    == "emitters[0].rate[1].frame must be later than the key before it"
  expect verdict((edit it) => {
    it.emitters[0].rate = [Keyframe(0, 1.0)]
    it.emitters[0].duration = 30
  }) == "emitters[0].rate needs a duration of 0, and not 30"
}

test "an aim's keys are checked" {
  expect_checked("emitters[0].aim[0].value", (edit it, bad) => {
    it.emitters[0].aim = [Keyframe(0, bad)]
  })

  expect verdict((edit it) => { it.emitters[0].aim = [Keyframe(5, 1.0), Keyframe(4, 2.0)] })
    == "emitters[0].aim[1].frame must be later than the key before it"
}

test "a motion's numbers are checked" {
  bad = F32.nan()
  (setting, motion) = each(
    ("direction", Motion { direction: bad }),
    ("spread", Motion { spread: 361.0 }),
    ("speed.low", Motion { speed: Between(-1.0, 1.0) }),
    ("life.high", Motion { life: Between(1.0, bad) }),
    ("weight", Motion { weight: bad }),
    ("drag.low", Motion { drag: Between(-1.0, 1.0) }),
    ("flutter", Motion { flutter: bad }),
  )

  expect verdict((edit it) => { it.emitters[0].motion = motion })
    .starts_with("emitters[0].motion.{setting} is")
}

test "the forces' numbers are checked" {
  expect_checked("gravity.y", (edit it, bad) => { it.gravity.y = bad })
  expect_checked("wind[0].value.x", (edit it, bad) => it.wind.push(Keyframe(0, Point(bad, 0.0))))
  expect_checked("drag[0].value", (edit it, bad) => it.drag.push(Keyframe(0, bad)))
}

test "keys must be in order" {
  frame = each(u32(4), 5)
  expect verdict((edit it) => { it.drag = [Keyframe(5, 1.0), Keyframe(frame, 2.0)] })
    == "drag[1].frame must be later than the key before it"
}

test "a swirl needs a center, a radius and a speed" {
  good = Swirl { center: [Keyframe(0, Point {})], radius: 1.0, speed: [Keyframe(0, 1.0)] }
  (expected, swirl) = each(
    ("valid", good),
    ("swirls[0].center.size", Swirl { ..good, center: [] }),
    ("swirls[0].radius", Swirl { ..good, radius: 0.0 }),
    ("swirls[0].speed.size", Swirl { ..good, speed: [] }),
    ("swirls[0].speed[0].value", Swirl { ..good, speed: [Keyframe(0, F32.nan())] }),
  )

  expect verdict((edit it) => it.swirls.push(swirl)).starts_with(expected)
}

test "an obstacle needs some area, and can't add energy" {
  (expected, obstacle) = each(
    ("bounce", Obstacle { shape: :floor(0.0), bounce: 1.1 }),
    ("friction", Obstacle { shape: :floor(0.0), friction: -1.0 }),
    ("shape.y", Obstacle { shape: :floor(F32.nan()) }),
    ("shape.direction", Obstacle { shape: :wall(Point {}, F32.infinity()) }),
    ("shape.bottom_right", Obstacle { shape: :box(Point {}, Point(1.0, 0.0)) }),
    ("shape.radius", Obstacle { shape: :circle(Point {}, 0.0) }),
  )

  expect verdict((edit it) => it.obstacles.push(obstacle)).starts_with("obstacles[0].{expected} ")
}

test "a burst's numbers are checked" {
  expect_checked("emitters[0].bursts[0].chance", (edit it, bad) => {
    it.emitters[0].bursts.push(effect.Burst { count: 1, chance: bad })
  })

  expect_checked("emitters[0].bursts[0].motion.weight", (edit it, bad) => {
    it.emitters[0].bursts.push(effect.Burst { count: 1, motion: Motion { weight: bad } })
  })
}

test "looks and the shutter are checked" {
  (setting, look) = each(
    ("colors.size", Look { colors: [] }),
    ("size.low", Look { size: Between(-1.0, 1.0) }),
    ("end_scale", Look { end_scale: -1.0 }),
    ("spin.high", Look { spin: Between(0.0, F32.nan()) }),
  )

  expect verdict((edit it) => { it.emitters[0].look = look })
    .starts_with("emitters[0].look.{setting} ")
  expect verdict((edit it) => it.emitters[0].bursts.push(effect.Burst { count: 1, look }))
    .starts_with("emitters[0].bursts[0].look.{setting} ")
  expect_checked("shutter", (edit it, bad) => { it.shutter = bad })
}

test "an effect is refused if it could skip more births than can be counted" {
  expect verdict((edit it) => {
    (it.frame_count, it.steps_per_frame) = (25_000, 1)
    it.obstacles = [Obstacle { shape: :floor(0.0) }]
    it.emitters[0].count = 2_500_000_000
    it.emitters[0].duration = 25_000
    it.emitters[0].motion = Motion { direction: 180.0, spread: 0.0 }
    it.emitters[0].bursts = [effect.Burst { count: u32.max_value(), priority: -1 }]
  }) == "emitters[0].bursts[0].count could make more births than can be counted"
}

// All the births, born or skipped, if every particle lands a step after its birth. There's an
// emitter for each list of counts, and its own count comes first.
fn births_in(steps: Int, limit: Int, families: [List<u32>]) -> i128 {
  var total: i128 = 0, landing = families.map(_ => 1)
  for generation in 0..steps {
    var room = limit
    for at, counts in families {
      due = i128(landing[at]) * (counts.get(generation) else 0)
      total += due
      landing[at] = Int(min(due, room))
      room -= landing[at]
    }
  }

  total
}

test "an effect is accepted only if its counts fit, and always if they'd fit with no limit" (
  seed: u32,
) {
  var rng = random.new(seed)
  families = List.filled_by(1 + rng.below(3), _ => {
    List.filled_by(1 + rng.below(4), _ => u32.max_value() >> [0, 0, 1, 2, 17, 31][rng.below(6)])
  })

  limit = u32.max_value() >> rng.below(4)
  emitters = List.filled_by(families.size, at => Emitter {
    name: "{at}",
    count: families[at][0],
    bursts: families[at][1..].map(count => effect.Burst { count }),
  })

  is_accepted =
    verdict((edit it) => { (it.particle_limit, it.emitters) = (limit, emitters) }) == "valid"
  expect not is_accepted or births_in(4, limit, families) <= Int.max_value()
  expect is_accepted or births_in(4, Int.max_value(), families) > Int.max_value()
}
