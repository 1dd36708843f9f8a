// An effect that has been checked, and laid out for the engine. It never changes.
import ./breed { Breed, known_breed }
import ./effect { Effect }
import ./stage { Stage, known_stage, without_emitters }
import ./validation { check_effect }

// One generation of one emitter's particles. They share their settings, and so can share blocks of
// lanes.
pub data Kind {
  emitter: Size,

  // The place in the plan of the kind that bursts into this one.
  parents: Size? = none,
  priority: Int,
  breed: Breed,
}

// Whether it has the settings that the effect gives it.
pub spec fn Kind.is_of(self, effect: Effect, stage: Stage) -> Bool {
  generation = @breed.generation
  effect.emitters.get(@emitter) is some(emitter)
    and generation <= emitter.bursts.size
    and identical(some(@breed), known_breed(emitter, generation, stage))
    and @breed.release.is_of(emitter, stage.steps_per_frame, stage.frames_per_second)
    and @priority == (emitter.bursts.get(generation - 1)?.priority else emitter.priority)
}

// Whether its parents, if it has any, are the generation before it from the same emitter.
pub spec fn Kind.is_linked(self, kinds: [Kind]) -> Bool {
  at = @parents else return true
  kinds.get(at) is some(parent)
    and parent.emitter == @emitter
    and parent.breed.generation == @breed.generation - 1
}

// How many of the kinds are one generation of one emitter.
pub spec fn kinds_for(kinds: [Kind], emitter: Int, generation: Int) -> Int {
  kinds.count(kind => kind.emitter == emitter and kind.breed.generation == generation)
}

// Whether each emitter has one kind for its own particles, and one for each of its bursts.
pub spec fn are_complete(kinds: [Kind], effect: Effect) -> Bool {
  every at, emitter in effect.emitters {
    every generation in 0..=emitter.bursts.size { kinds_for(kinds, at, generation) == 1 }
  }
}

pub type Plan {
  pub readonly effect: Effect,
  pub readonly stage: Stage,

  // These are in the order that they're drawn in: by emitter, and then highest priority first.
  pub readonly kinds: List<Kind>,

  // The kinds' places, in the order that they get room in.
  pub readonly by_priority: List<Size>,
}
  claim is_permutation(@by_priority, range_list(0, @kinds.size))
  claim @effect.frame_count > 0 and @effect.steps_per_frame > 0
  claim @stage.steps_per_frame == @effect.steps_per_frame
  claim identical(@stage.frames_per_second, @effect.frames_per_second)
  claim identical(some(@stage), known_stage(without_emitters(@effect), @stage.runs_per_page))
  claim every kind in @kinds { kind.is_of(@effect, @stage) and kind.is_linked(@kinds) }
  claim are_complete(@kinds, @effect)

pub const usual_runs_per_page = 256

pub fn Plan.new(take effect: Effect, runs_per_page: Size = usual_runs_per_page) -> Plan {
  claim if succeeds {
    identical(result.effect, effect) and result.stage.runs_per_page == runs_per_page
  }

  check_effect(effect)

  stage = Stage.of(effect, runs_per_page)
  kinds = all_kinds(effect, stage)
  by_priority = in_turn(kinds, effect)
  Plan { effect, stage, kinds, by_priority }
}

fn all_kinds(effect: Effect, stage: Stage) -> List<Kind> {
  claim every kind in result { kind.is_of(effect, stage) and kind.is_linked(result) }
  claim are_complete(result, effect)

  var kinds = List<Kind>()
  for index in 0..effect.emitters.size {
    invariant every kind in kinds { kind.is_of(effect, stage) }
    invariant every at, emitter in effect.emitters {
      every generation in 0..=emitter.bursts.size {
        kinds_for(kinds, at, generation) == Int(at < index)
      }
    }

    kinds.append(kinds_of(effect, stage, index))
  }

  // ~ reverses the order of Ints, as - would, but can't overflow.
  kinds.sort_by(kind => (kind.emitter, ~kind.priority))
  link_parents(edit kinds)
  kinds
}

fn in_turn(kinds: [Kind], effect: Effect) -> List<Size> {
  claim is_permutation(result, range_list(0, kinds.size))

  var places = List<Size>.filled_by(kinds.size, at => at)
  places.sort_by(at => (~kinds[at].priority, effect.emitters[kinds[at].emitter].name[..]))
  places
}

fn kinds_of(effect: Effect, stage: Stage, index: Size) -> List<Kind> {
  claim every kind in result { kind.is_of(effect, stage) }
  claim every at, emitter in effect.emitters {
    every generation in 0..=emitter.bursts.size {
      kinds_for(result, at, generation) == Int(at == index)
    }
  }

  emitter = effect.emitters[index]
  var kinds = List<Kind>()
  for generation in 0..emitter.bursts.size + 1 {
    invariant every at in 0..effect.emitters.size {
      every other: Size {
        kinds_for(kinds, at, other) == Int(at == index and other < generation)
      }
    }

    priority = emitter.bursts.get(generation - 1)?.priority else emitter.priority
    kinds.push(Kind { emitter: index, priority, breed: Breed.of(emitter, generation, stage) })
  }

  kinds
}

fn link_parents(edit kinds: [Kind]) {
  claim every at, kind in kinds {
    identical(kind, Kind { ..(old kinds)[at], parents: kind.parents })
  }

  claim every emitter: Size {
    every generation: Size {
      kinds_for(kinds, emitter, generation) == kinds_for(old kinds, emitter, generation)
    }
  }

  claim every kind in kinds { kind.is_linked(kinds) }

  var places = Map<(Int, Int), Size>()
  for at, kind in kinds {
    invariant every key, place in places {
      kinds.get(place) is some(it) and key == (it.emitter, it.breed.generation)
    }

    places[(kind.emitter, kind.breed.generation)] = at
  }

  for edit kind in kinds {
    invariant every i, it in kinds {
      identical(it, Kind { ..(old kinds)[i], parents: it.parents })
    }

    kind.parents = places.get((kind.emitter, kind.breed.generation - 1))
  }
}
