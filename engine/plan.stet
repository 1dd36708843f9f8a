// An effect that has been checked, and laid out for the engine. It never changes.
import ./chance
import ./color { Color, Gradient, gradient, shades_of }
import ./effect { Effect, Look, Motion }
import ./release { Release }
import ./scenery { Scenery }
import ./validation { check_effect }

// Particles that share their settings, and so can share blocks of lanes.
pub data Kind {
  emitter: Size,
  emitter_id: u64,
  release: Release,

  // This is 0 for the emitter's own particles, 1 for their pieces, and so on.
  generation: Size,

  // The place in the plan of the kind that bursts into this one.
  parents: Size? = none,
  priority: Int,
  motion: Motion,
  burst_chance: F32,
  look: Look,
  tints: Gradient,
  shades: List<Color>? = none,
}

// Whether it has the schedule and the priority that the effect gives it.
pub spec fn Kind.is_of(self, effect: Effect) -> Bool {
  effect.emitters.get(@emitter) is some(emitter)
    and @generation <= emitter.bursts.size
    and @release.is_of(emitter, effect.steps_per_frame)
    and @priority == (emitter.bursts.get(@generation - 1)?.priority else emitter.priority)
}

// Whether its parents, if it has any, are the generation before it from the same emitter.
pub spec fn Kind.is_linked(self, kinds: [Kind]) -> Bool {
  at = @parents else return true
  kinds.get(at) is some(parent)
    and parent.emitter == @emitter
    and parent.generation == @generation - 1
}

// How many of the kinds are an emitter's own particles, and not their pieces.
pub spec fn own_kinds(kinds: [Kind], emitter: Int) -> Int {
  kinds.count(kind => kind.emitter == emitter and kind.generation == 0)
}

pub inline fn Kind.flutters(self) -> Bool { @motion.flutter > 0.0 }

pub type Plan {
  pub readonly effect: Effect,

  // These are in the order that they're drawn in: by emitter, and then highest priority first.
  pub readonly kinds: List<Kind>,

  // The kinds' places, in the order that they get room in.
  pub readonly by_priority: List<Size>,
  pub readonly scenery: Scenery,

  // It changes how the work is shared out, and never what a frame shows.
  pub readonly runs_per_page: Size where it > 0,
}
  claim is_permutation(@by_priority, range_list(0, @kinds.size))
  claim @effect.frame_count > 0 and @effect.steps_per_frame > 0
  claim every kind in @kinds { kind.is_of(@effect) and kind.is_linked(@kinds) }
  claim every emitter in 0..@effect.emitters.size { own_kinds(@kinds, emitter) == 1 }

pub fn Plan.new(take effect: Effect, runs_per_page: Size = 256) -> Plan {
  claim if succeeds { identical(result.effect, effect) }

  check_effect(effect)

  kinds = all_kinds(effect)
  by_priority = in_turn(kinds, effect)
  Plan { scenery: Scenery.of(effect.obstacles), effect, kinds, by_priority, runs_per_page }
}

fn all_kinds(effect: Effect) -> List<Kind> {
  claim every kind in result { kind.is_of(effect) and kind.is_linked(result) }
  claim every emitter in 0..effect.emitters.size { own_kinds(result, emitter) == 1 }

  var kinds = List<Kind>()
  for index in 0..effect.emitters.size {
    invariant every kind in kinds { kind.is_of(effect) }
    invariant every at in 0..effect.emitters.size { own_kinds(kinds, at) == Int(at < index) }

    kinds.append(kinds_of(effect, index))
  }

  // ~ reverses the order of Ints, as - would, but can't overflow.
  kinds.sort_by(kind => (kind.emitter, ~kind.priority))
  link_parents(edit kinds)
  kinds
}

fn in_turn(kinds: [Kind], effect: Effect) -> List<Size> {
  claim is_permutation(result, range_list(0, kinds.size))

  var places = List<Size>.filled_by(kinds.size, at => at)
  places.sort_by(at => (~kinds[at].priority, effect.emitters[kinds[at].emitter].name[..]))
  places
}

fn kinds_of(effect: Effect, index: Size) -> List<Kind> {
  claim every kind in result { kind.is_of(effect) }
  claim every at in 0..effect.emitters.size { own_kinds(result, at) == Int(at == index) }

  emitter = effect.emitters[index]
  own = Kind {
    emitter: index,
    emitter_id: chance.emitter_id(emitter.name, emitter.seed),
    release: Release.of(emitter, effect.steps_per_frame),
    generation: 0,
    priority: emitter.priority,
    motion: emitter.motion,
    burst_chance: 0.0,
    look: emitter.look,
    tints: gradient(emitter.look.tints),
  }

  var kinds: List<Kind> = [own]
  for parents, burst in emitter.bursts {
    invariant kinds.size == parents + 1
    invariant every at, kind in kinds {
      kind.is_of(effect) and kind.emitter == index and kind.generation == at
    }

    kinds[parents].burst_chance = burst.chance
    kinds.push(Kind {
      ..own,
      generation: parents + 1,
      priority: burst.priority else emitter.priority,
      motion: burst.motion,
      look: burst.look,
      tints: gradient(burst.look.tints),
    })
  }

  for edit kind in kinds { kind.shades = shades_of(kind.look.colors, kind.tints) }
  kinds
}

fn link_parents(edit kinds: [Kind]) {
  claim every at, kind in kinds {
    identical(kind, Kind { ..(old kinds)[at], parents: kind.parents })
  }

  claim every emitter: Size { own_kinds(kinds, emitter) == own_kinds(old kinds, emitter) }
  claim every kind in kinds { kind.is_linked(kinds) }

  var places = Map<(Int, Int), Size>()
  for at, kind in kinds {
    invariant every key, place in places {
      kinds.get(place) is some(it) and key == (it.emitter, it.generation)
    }

    places[(kind.emitter, kind.generation)] = at
  }

  for at, edit kind in kinds {
    invariant every i, it in kinds {
      identical(it, Kind { ..(old kinds)[i], parents: it.parents })
    }

    invariant every done in 0..at { kinds[done].is_linked(old kinds) }

    kind.parents = places.get((kind.emitter, kind.generation - 1))
  }
}
