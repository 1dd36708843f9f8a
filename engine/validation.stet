// Checks an effect once, so that the engine needn't check a number again.
import ./chance { Between }
import ./effect { Effect, Emitter, Look, Motion, Obstacle, Swirl }
import ./geometry { Point }
import ./keyframes { Keyframe }

// An F32 this large can only move by sixteenths of a unit. Products of settings up to this size
// also stay finite, so no particle ends up at infinity or NaN.
const largest: F32 = 1_000_000.0

// The engine divides by the square of a radius.
const smallest_radius: F32 = 0.000_001

// A lane counts its steps in an i32.
const most_steps_of_life: F32 = 2_000_000_000.0

// Names the first setting that's wrong, by a path such as "emitters[0].motion.speed.low".
pub data InvalidEffect { setting: Text, problem: Text }

InvalidEffect is Shown {
  fn text(self) -> Text { "{@setting} {@problem}" }
}

pub fn check_effect(effect: Effect) {
  claim if succeeds { effect.frame_count > 0 and effect.steps_per_frame > 0 }

  check_count("frame_count", effect.frame_count)
  check_count("steps_per_frame", effect.steps_per_frame)
  check_number("frames_per_second", effect.frames_per_second, low: 1.0)
  check_number("shutter", effect.shutter, low: 0.0, high: 1.0)
  check_point("gravity", effect.gravity)
  check_keys("wind", effect.wind, check_point)
  check_keys("drag", effect.drag, (setting, drag) => check_number(setting, drag, low: 0.0))
  for index, swirl in effect.swirls { check_swirl("swirls[{index}]", swirl) }
  for index, obstacle in effect.obstacles { check_obstacle("obstacles[{index}]", obstacle) }

  var names = Set<Text>()
  for index, emitter in effect.emitters {
    setting = "emitters[{index}]"

    // Two emitters with one name would share their random numbers.
    if names.has(emitter.name) {
      refuse("{setting}.name", "is already used by another emitter")
    }

    names.add(emitter.name)
    check_emitter(setting, emitter, effect.steps_per_second())
  }

  check_births_can_be_counted(effect)
}

// A frame's counts are Ints. Skipped births take no time, so billions of landings with billions of
// pieces each would overflow them.
fn check_births_can_be_counted(effect: Effect) {
  most_born = i128(effect.particle_limit) * effect.frame_count * effect.steps_per_frame
  var total = i128(effect.emitters.sum(emitter => Int(emitter.count)))
  for index, emitter in effect.emitters {
    var due = i128(emitter.count)
    for nth, burst in emitter.bursts {
      due = min(due, most_born) * burst.count
      total += due
      if total > Int.max_value() {
        refuse(
          "emitters[{index}].bursts[{nth}].count",
          "could make more births than can be counted",
        )
      }
    }
  }
}

fn check_emitter(setting: Str, emitter: Emitter, steps_per_second: F32) {
  check_keys("{setting}.rate", emitter.rate, (key, rate) => check_number(key, rate, low: 0.0))
  if not emitter.rate.is_empty() and emitter.duration != 0 {
    refuse("{setting}.rate", "needs a duration of 0, and not {emitter.duration}")
  }

  check_point("{setting}.position", emitter.position)
  check_number("{setting}.width", emitter.width, low: 0.0)
  check_number("{setting}.height", emitter.height, low: 0.0)
  check_keys("{setting}.path", emitter.path, check_point)
  check_number("{setting}.inherit", emitter.inherit, low: 0.0, high: 1.0)
  check_keys("{setting}.aim", emitter.aim, (key, degrees) => check_number(key, degrees))
  check_motion("{setting}.motion", emitter.motion, steps_per_second)
  check_look("{setting}.look", emitter.look)
  for index, burst in emitter.bursts {
    check_number("{setting}.bursts[{index}].chance", burst.chance, low: 0.0, high: 1.0)
    check_motion("{setting}.bursts[{index}].motion", burst.motion, steps_per_second)
    check_look("{setting}.bursts[{index}].look", burst.look)
  }
}

fn check_motion(setting: Str, motion: Motion, steps_per_second: F32) {
  longest_life = min(largest, most_steps_of_life / steps_per_second)
  check_number("{setting}.direction", motion.direction)
  check_number("{setting}.spread", motion.spread, low: 0.0, high: 360.0)
  check_between("{setting}.speed", motion.speed, low: 0.0)
  check_between("{setting}.life", motion.life, low: 0.0, high: longest_life)
  check_number("{setting}.weight", motion.weight)
  check_between("{setting}.drag", motion.drag, low: 0.0)
  check_number("{setting}.flutter", motion.flutter, low: 0.0)
}

fn check_look(setting: Str, look: Look) {
  check_count("{setting}.colors.size", look.colors.size)
  check_between("{setting}.size", look.size, low: 0.0)
  check_number("{setting}.end_scale", look.end_scale, low: 0.0)
  check_between("{setting}.spin", look.spin)
}

fn check_swirl(setting: Str, swirl: Swirl) {
  check_count("{setting}.center.size", swirl.center.size)
  check_keys("{setting}.center", swirl.center, check_point)
  check_number("{setting}.radius", swirl.radius, low: smallest_radius)
  check_count("{setting}.speed.size", swirl.speed.size)
  check_keys("{setting}.speed", swirl.speed, (key, speed) => check_number(key, speed))
}

fn check_obstacle(setting: Str, obstacle: Obstacle) {
  check_number("{setting}.bounce", obstacle.bounce, low: 0.0, high: 1.0)
  check_number("{setting}.friction", obstacle.friction, low: 0.0)
  match obstacle.shape {
    :floor(y) => check_number("{setting}.shape.y", y)
    :wall(through, facing) => {
      check_point("{setting}.shape.point", through)
      check_number("{setting}.shape.direction", facing)
    }
    :box(top_left, bottom_right) => {
      check_point("{setting}.shape.top_left", top_left)
      check_point("{setting}.shape.bottom_right", bottom_right)
      if bottom_right.x <= top_left.x or bottom_right.y <= top_left.y {
        refuse("{setting}.shape.bottom_right", "must be below and to the right of the top left")
      }
    }
    :circle(center, radius) => {
      check_point("{setting}.shape.center", center)
      check_number("{setting}.shape.radius", radius, low: smallest_radius)
    }
  }
}

fn check_keys<T: Plain>(
  setting: Str,
  keys: [Keyframe<T>],
  check_value: fn(Str, T) fails InvalidEffect,
) {
  for index, key in keys {
    if index > 0 and key.frame <= keys[index - 1].frame {
      refuse("{setting}[{index}].frame", "must be later than the key before it")
    }

    check_value("{setting}[{index}].value", key.value)
  }
}

fn check_point(setting: Str, point: Point) {
  check_number("{setting}.x", point.x)
  check_number("{setting}.y", point.y)
}

fn check_between(setting: Str, range: Between, low: F32 = -largest, high: F32 = largest) {
  check_number("{setting}.low", range.low, low, high)
  check_number("{setting}.high", range.high, range.low, high)
}

fn check_number(setting: Str, number: F32, low: F32 = -largest, high: F32 = largest) {
  // Written with `not`, this refuses a NaN too.
  if not (low <= number <= high) {
    refuse(setting, "is {number}, and must be from {low} to {high}")
  }
}

fn check_count(setting: Str, count: Int) {
  if count == 0 { refuse(setting, "must be at least 1") }
}

fn refuse(setting: Str, problem: Str) { fail InvalidEffect { setting, problem } }
