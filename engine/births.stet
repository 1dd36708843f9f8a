// Which particles are due at a step, and how each one starts.
import ./chance { Stream, child_id }
import ./effect { Effect, Emitter }
import ./geometry { Point, heading, up }
import ./limit { BirthCount }
import ./plan { Kind }
import ./page { Landing, Newborn }

// The births of one kind that are due at one step, whether or not there's room for them.
pub type Births { pub readonly count: BirthCount, source: Source }

// An emitter's births are numbered on from those before them. A burst has so many at each landing.
type Source = emitter(Size) | burst(u32, List<Landing>)

pub fn Births.from_emitter(effect: Effect, kind: Kind, step: Int) -> Births {
  emitter = effect.emitters[kind.emitter]
  earlier = due_before(effect, emitter, step)
  Births { count: due_before(effect, emitter, step + 1) - earlier, source: :emitter(earlier) }
}

pub fn Births.from_landings(effect: Effect, kind: Kind, take landings: List<Landing>) -> Births {
  pieces = effect.emitters[kind.emitter].bursts[kind.generation - 1].count
  Births { count: landings.size * pieces, source: :burst(pieces, landings) }
}

pub fn Births.newborn(self, effect: Effect, kind: Kind, nth: Size) -> Newborn {
  require nth < @count

  match @source {
    :emitter(earlier) => emitted(effect, kind, earlier + nth)
    :burst(pieces, landings) => {
      landing = landings[nth / pieces]
      id = child_id(landing.id, nth % pieces)
      launched(effect, kind, id, Stream(id), landing.position, landing.normal)
    }
  }
}

// Counts an emitter's particles that are due before a step. It's worked out afresh from integers,
// so no rounding builds up over a long shot.
fn due_before(effect: Effect, emitter: Emitter, step: Int) -> Size {
  elapsed = step - Int(emitter.start_frame) * effect.steps_per_frame
  duration = steps_of_release(effect, emitter)
  if elapsed <= 0 { return 0 }
  if elapsed >= duration { return emitter.count }
  Int(emitter.count).mul_div(elapsed, duration, :ceiling) else never
}

fn steps_of_release(effect: Effect, emitter: Emitter) -> Size {
  Int(emitter.duration) * effect.steps_per_frame
}

// An emitter's nth particle, counting the ones that were skipped.
fn emitted(effect: Effect, kind: Kind, nth: Size) -> Newborn {
  emitter = effect.emitters[kind.emitter]

  // It's due nth * duration / count steps after the start, and `lateness` is the fraction in that.
  count = u64(emitter.count)
  remainder = u64(nth) * (u64(steps_of_release(effect, emitter)) % count) % count
  lateness = F32(remainder) / F32(count)

  id = child_id(kind.emitter_id, nth)
  var stream = Stream(id)
  offset = Point(stream.scatter(emitter.width), stream.scatter(emitter.height))
  newborn = launched(effect, kind, id, stream, emitter.position + offset, up)
  Newborn { ..newborn, first_move: 1.0 - lateness }
}

// `outward` is the unit vector that a direction of 0 stands for.
fn launched(
  effect: Effect,
  kind: Kind,
  id: u64,
  take stream: Stream,
  position: Point,
  outward: Point,
) -> Newborn {
  motion = kind.motion
  aim = heading(motion.direction + stream.scatter(motion.spread))
  speed = stream.pick(motion.speed)
  life = (stream.pick(motion.life) * effect.steps_per_second()).round_half_even()
  Newborn {
    id,
    position,
    velocity: (outward.quarter_turn() * aim.x - outward * aim.y) * speed,
    drag: stream.pick(motion.drag),
    stream: stream.bits(),
    life: max(i32(life), 1),
    first_move: 1.0,
    is_fragile: stream.fraction() < kind.burst_chance,
  }
}
