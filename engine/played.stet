// Defines what a Timeline claims, in terms of playing straight from the start.
part of world

// Whether playing straight from the start gives exactly this world, bit for bit.
pub spec fn World.is_as_played(self, plan: Plan) -> Bool {
  @is_sound(plan) and identical(played_to(plan, @frame), some(self))
}

pub spec fn Snapshot.is_as_played(self, plan: Plan) -> Bool {
  played_to(plan, @frame) is some(played) and played.is_sound(plan) and @holds(played, plan)
}

// Whether the next frame will be as played, as it is after a restore.
pub spec fn World.plays_on_as_played(self, plan: Plan) -> Bool {
  @is_sound(plan) and identical(played_to(plan, @frame + 1), advanced(self, plan))
}

pub proof fn streaks_make_no_difference(world: World, plan: Plan) {
  require world.is_as_played(plan)
  claim world.without_streaks().plays_on_as_played(plan)

  bare = world.without_streaks()
  prove every at, slot in world.slots {
    identical(bare.slots[at].without_streaks(), slot.without_streaks())
  }

  prove identical(bare.without_streaks(), bare)
  prove bare.is_sound(plan)
}

// Plays one frame after another, with no checkpoints. To a proof, this is none if playing panics or
// runs out of memory.
pub spec fn played_to(plan: Plan, frame: Int) -> World? {
  if frame <= 0 { started(plan) } else { advanced(try played_to(plan, frame - 1), plan) }
}

// Whether none of an emitter's births has been skipped.
pub spec fn has_had_room(tallies: [Tally], plan: Plan, emitter: Int) -> Bool {
  every at, kind in plan.kinds { kind.emitter != emitter or tallies.get(at)?.skipped == 0 }
}

// Whether each emitter that has had room has, bit for bit, the pages that it would have alone.
pub spec fn are_alone(slots: [Slot], tallies: [Tally], plan: Plan, step: Int) -> Bool {
  opaque

  every at, kind in plan.kinds {
    if has_had_room(tallies, plan, kind.emitter) {
      identical(
        pages_of(slots, at),
        alone(plan.effect.emitters[kind.emitter], kind.breed.generation, step, plan.stage),
      )
    }
  }
}

pub proof fn plays_as_if_alone(plan: Plan, frame: Int) {
  require frame >= 0
  claim if played_to(plan, frame) is some(played) {
    played.frame == frame
      and are_alone(played.slots, played.tallies, plan, frame * plan.effect.steps_per_frame)
  }

  if frame == 0 { return }
  plays_as_if_alone(plan, frame - 1)
  step = (frame - 1) * plan.effect.steps_per_frame
  if played_to(plan, frame - 1) is some(earlier) and air_of(plan.stage, step) is some(air) {
    flies_from_frame(earlier.slots, earlier.tallies, plan, air, step)
  }
}

// The bounds of the frames up to this one, taken in order.
pub spec fn bounds_through(plan: Plan, frame: Int) -> Bounds? {
  if frame < 0 { return none }
  played = try played_to(plan, frame)
  union(bounds_through(plan, frame - 1), played.bounds(plan))
}

// Whether the frames up to this one can be played, and all fit in some bounds.
pub spec fn frames_fit_in(bounds: Bounds?, plan: Plan, last: Int) -> Bool {
  every frame in 0..=last {
    played_to(plan, frame) is some(played) and pages_fit_in(bounds, played.slots, plan)
  }
}

fn started(plan: Plan) -> World? { World.at_start(plan) }

pub spec fn advanced(world: World, plan: Plan) -> World? {
  step = try Int.of(world.frame * plan.effect.steps_per_frame)
  air = try air_of(plan.stage, step)
  slots = world.slots.map(slot => flown_slot(slot.without_streaks(), plan, air))
  if not (are_sound(slots, plan, step + 1) and add_up(world.tallies, plan, step + 1)) {
    return none
  }

  finished(World { ..world, slots }, plan, step)
}

spec fn flown_slot(slot: Slot, plan: Plan, air: Air) -> Slot {
  kind = plan.kinds.get(slot.kind) else return slot
  Slot { ..slot, page: flown(slot.page, kind.breed, air, plan.stage) }
}

fn finished(world: World, plan: Plan, step: Int) -> World? {
  proved require are_sound(world.slots, plan, step + 1) and add_up(world.tallies, plan, step + 1)
  claim if result is some(next)
      and step >= 0
      and is_at_frame(step, plan.stage)
      and await_births(world.slots, world.tallies, plan, step + 1) {
    are_alone(next.slots, next.tallies, plan, step + plan.effect.steps_per_frame)
  }

  var next = copy world
  finish_frame(edit next.slots, edit next.tallies, plan, step)
  next.frame += 1
  next
}
