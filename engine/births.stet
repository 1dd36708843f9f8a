// When an emitter's particles are due, and how each one starts.
import ./chance { Stream, child_id }
import ./effect { Effect, Emitter, Motion }
import ./geometry { Point, heading }
import ./pool { Newborn }

// Counts an emitter's particles that are due before a step. It's worked out afresh from integers,
// so no rounding builds up over a long shot.
pub fn due_before(effect: Effect, emitter: Emitter, step: Int) -> Size {
  elapsed = step - Int(emitter.start_frame) * effect.steps_per_frame
  duration = steps_of_release(effect, emitter)
  if elapsed <= 0 { return 0 }
  if elapsed >= duration { return emitter.count }
  Int(emitter.count).mul_div(elapsed, duration, :ceiling) else never
}

pub fn due_at(effect: Effect, emitter: Emitter, step: Int) -> Size {
  due_before(effect, emitter, step + 1) - due_before(effect, emitter, step)
}

fn steps_of_release(effect: Effect, emitter: Emitter) -> Size {
  Int(emitter.duration) * effect.steps_per_frame
}

// An emitter's nth particle, counting the ones that were skipped.
pub fn emitted(effect: Effect, emitter: Emitter, emitter_id: u64, nth: Size) -> Newborn {
  require nth < emitter.count

  // It's due nth * duration / count steps after the start, and `lateness` is that number's
  // fraction.
  count = u64(emitter.count)
  remainder = u64(nth) * (u64(steps_of_release(effect, emitter)) % count) % count
  lateness = F32(remainder) / F32(count)

  id = child_id(emitter_id, nth)
  var stream = Stream(id)
  offset = Point(stream.scatter(emitter.width), stream.scatter(emitter.height))
  newborn = launched(effect, emitter.motion, id, emitter.position + offset, edit stream)
  Newborn { ..newborn, first_move: 1.0 - lateness }
}

fn launched(
  effect: Effect,
  motion: Motion,
  id: u64,
  position: Point,
  edit stream: Stream,
) -> Newborn {
  direction = heading(motion.direction + stream.scatter(motion.spread))
  speed = stream.pick(motion.speed)
  life = (stream.pick(motion.life) * effect.steps_per_second()).round_half_even()
  Newborn {
    id,
    position,
    velocity: direction * speed,
    drag: stream.pick(motion.drag),
    stream: stream.bits(),
    life: max(i32(life), 1),
    first_move: 1.0,
  }
}
