// Tries generated paths, aims and rates against a model in 64 bits, which shares no code with the
// package, and against edits of their later keys.
import particles { Between, Ease, Effect, Emitter, Keyframe, Motion, Point }
import ./dice { Dice, FrameNumber }
import ./helpers { dots, played, weightless }

// The value at a moment, and how much it grows in a frame.
fn value_and_slope(keys: [Keyframe<F32>], moment: F64) -> (F64, F64) {
  at = keys.find_last_where(key => F64(key.frame) <= moment)
    else return (F64(keys.first()?.value else 0.0), 0.0)
  from = keys[at]
  to = keys.get(at + 1) else return (F64(from.value), 0.0)
  (frames, rise) = (F64(to.frame - from.frame), F64(to.value) - from.value)
  t = (moment - F64(from.frame)) / frames
  (share, slope) = match from.ease {
    :linear => (t, 1.0)
    :smooth => (3.0 * t * t - 2.0 * t * t * t, 6.0 * t - 6.0 * t * t)
    :hold => (0.0, 0.0)
  }

  (from.value + rise * share, rise * slope / frames)
}

data Pair { x: F64 = 0.0, y: F64 = 0.0 }

Pair is vector

fn Pair.length(self) -> F64 { @x.hypot(@y) }

// The velocity and the frames of a straight stretch, if a linear one starts at that key.
fn straight(path: [Keyframe<Point>], at: Int) -> (Pair, F64)? {
  if not (0 <= at < path.size - 1) or path[at].ease != :linear { return none }
  (from, to, frames) =
    (path[at].value, path[at + 1].value, F64(path[at + 1].frame - path[at].frame))
  (Pair { x: F64(to.x) - from.x, y: F64(to.y) - from.y } / frames, frames)
}

// The velocity at the end of a linear stretch, on a curved path.
fn final_velocity(path: [Keyframe<Point>], at: Int) -> Pair? {
  (mean, frames) = try straight(path, at)
  (earlier, earlier_frames) = straight(path, at - 1) else return mean

  // On a parabola, a stretch has its mean velocity halfway through.
  acceleration = (mean - earlier) / (earlier_frames / 2.0 + frames / 2.0)
  gain = acceleration * (frames / 2.0)
  if gain.length() <= mean.length() {
    mean + gain
  } else {
    mean + gain / gain.length() * mean.length()
  }
}

// What curving adds to a path's place and velocity at a moment, by Hermite's cubics.
fn swerve(path: [Keyframe<Point>], moment: F64) -> (Pair, Pair)? {
  at = try path.find_last_where(key => F64(key.frame) <= moment)
  ((mean, frames), (earlier, earlier_frames)) = (try straight(path, at), try straight(path, at - 1))
  (first, last) = ((try final_velocity(path, at - 1)) - mean, (try final_velocity(path, at)) - mean)
  longest = max(mean.length() * frames, earlier.length() * earlier_frames)
  turn = if longest > 0.0 { min(frames, 2.0 * longest / first.length()) } else { frames }
  elapsed = moment - F64(path[at].frame)
  (s, t) = (min(elapsed / turn, 1.0), elapsed / frames)
  (
    first * turn * (s * s * s - 2.0 * s * s + s) + last * frames * (t * t * t - t * t),
    first * (3.0 * s * s - 4.0 * s + 1.0) + last * (3.0 * t * t - 2.0 * t),
  )
}

// The particles that a rate releases in some of one frame, by Gauss's rule for a cubic.
fn released(rate: [Keyframe<F32>], frame: Int, length: F64) -> F64 {
  [-1.0, 1.0]
      .map(side => {
        value_and_slope(rate, F64(frame) + length * (0.5 + side / 12.0.sqrt())).0
      })
      .sum()
    * length / 60.0
}

// When each particle is due, in frames.
fn moments(emitter: Emitter) -> List<F64> {
  start = Int(emitter.start_frame)
  if emitter.rate.is_empty() {
    return List.filled_by(emitter.count, nth => {
      F64(start) + F64(nth * emitter.duration) / F64(emitter.count)
    })
  }

  var due = List<F64>(), total = 0.0
  for frame in start..70 {
    whole = released(emitter.rate, frame, 1.0)
    while total + whole > F64(due.size) and due.size < emitter.count {
      billionths = (1 << 30).partition_point(it => {
        total + released(emitter.rate, frame, F64(it + 1) / F64(1 << 30)) <= F64(due.size)
      })

      due.push(F64(frame) + F64(billionths) / F64(1 << 30))
    }

    total += whole
  }

  due
}

// Where a particle that's due at a moment is on a frame.
fn place(emitter: Emitter, moment: F64, frame: Int) -> Point {
  path = if emitter.path.is_empty() { [Keyframe(0, emitter.position)] } else { copy emitter.path }
  (x, across) = value_and_slope(path.map(key => Keyframe(key.frame, key.value.x, key.ease)), moment)
  (y, down) = value_and_slope(path.map(key => Keyframe(key.frame, key.value.y, key.ease)), moment)
  (aside, extra) =
    (if emitter.curved { swerve(path, moment) } else { none }) else (Pair {}, Pair {})
  angle = (emitter.motion.direction + value_and_slope(emitter.aim, moment).0).to_radians()
  flown = max(F64(frame) - moment, 0.0)
  Point(
    F32(x + aside.x + (angle.sin() + (across + extra.x) * emitter.inherit) * flown),
    F32(y + aside.y + ((down + extra.y) * emitter.inherit - angle.cos()) * flown),
  )
}

test "every frame agrees with the model" (seed: u32, count: u8, start: u8, duration: u8) {
  // They fly at one unit a frame.
  motion = Motion { ..dots.motion, direction: 25.0, spread: 0.0, speed: Between.exactly(30.0) }
  var dice = Dice(seed, is_wild: false, is_animated: true)
  emitter = dice.animated(Emitter {
    ..dots,
    count,
    start_frame: start % 12,
    duration: duration % 40,
    position: Point(3.0, 4.0),
    motion,
  })

  steps_per_frame = u8(1 + seed % 3)
  due = moments(emitter)
  for frame in played(Effect { ..weightless(emitter), frame_count: 40, steps_per_frame }) {
    born = due.filter(moment => (moment - F64(frame.number)) * F64(steps_per_frame) < 1.0 - 1e-12)
    shown = born.filter(moment => emitter.path.is_empty() or moment <= F64(frame.number))
    expect (frame.layers[0].born, frame.particle_count()) == (born.size, shown.size)
    for nth, particle in frame.layers[0].particles {
      // Each step of flight rounds to 32 bits, which adds up for one that's flung thousands away.
      expected = place(emitter, shown[nth], frame.number)
      rounding = F32(frame.number * steps_per_frame) * expected.length() * F32.epsilon() / 2.0
      expect (particle.position - expected).length() <= 0.01 + rounding
    }
  }
}

// Keeps the keys up to one on `frame`, changes that one's ease, and has others follow it.
fn reworked<T: Plain>(keys: [Keyframe<T>], frame: u32, others: [Keyframe<T>]) -> List<Keyframe<T>> {
  var kept = keys.filter(key => key.frame <= frame)
  kept[kept.size - 1].ease = Ease.all[others.size % 3]
  kept + others.map(key => Keyframe { ..key, frame: frame + 1 + key.frame })
}

fn key_frame<T: Plain>(keys: [Keyframe<T>], choice: u8) -> u32? {
  if keys.is_empty() { none } else { keys[choice % keys.size].frame }
}

test "an edit after a key never changes a frame before it" (
  seed: u32,
  is_wild: Bool,
  limit: u8?,
  choice: u8,
) {
  var dice = Dice(seed, is_wild, is_animated: true)
  effect = Effect { ..dice.effect(), particle_limit: u32(limit else 255) * 2 }
  (first, other) = (effect.emitters[0], dice.emitter("other"))
  setting = each(0..3)
  frame = [
    key_frame(first.path, choice),
    key_frame(first.aim, choice),
    key_frame(first.rate, choice),
  ][setting] else return

  var edited = Effect { ..effect, frame_count: frame + 1 }
  match setting {
    0 => edited.emitters[0].path = reworked(first.path, frame, other.path)
    1 => edited.emitters[0].aim = reworked(first.aim, frame, other.aim)
    else => edited.emitters[0].rate = reworked(first.rate, frame, other.rate)
  }

  (before, after) = (played(Effect { ..effect, frame_count: frame + 1 }), played(edited))
  for number in 0..Int(frame) {
    expect after[number] == before[number]
    expect after[number].fingerprint() == before[number].fingerprint()
  }
}

// Few of those effects show a particle from the curve just before the key.
test "an edit after a key never changes a curve before it" (seed: u32, choice: u8) {
  var dice = Dice(seed, is_wild: false)
  wand = Emitter {
    ..dots,
    count: 300,
    duration: 99,
    path: dice.handwriting(),
    curved: true,
    inherit: 0.4,
  }

  frame = key_frame(wand.path, choice) else return
  edited = Emitter { ..wand, path: reworked(wand.path, frame, dice.handwriting()) }
  (before, after) = (played(weightless(wand)), played(weightless(edited)))
  expect after.first_items(frame) == before.first_items(frame)
}
