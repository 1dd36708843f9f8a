// An effect that has been checked, and laid out for the engine. It never changes.
import ./chance
import ./color { Color, Gradient, gradient, shades_of }
import ./effect { Effect, Emitter, Look, Motion }
import ./release { Release }
import ./scenery { Scenery }
import ./validation { check_effect }

// Particles that share their settings, and so can share blocks of lanes.
pub data Kind {
  emitter: Size,
  emitter_id: u64,
  release: Release,

  // This is 0 for the emitter's own particles, 1 for their pieces, and so on.
  generation: Size,

  // The place in the plan of the kind that bursts into this one.
  parents: Size? = none,
  priority: Int,
  motion: Motion,
  burst_chance: F32,
  look: Look,
  tints: Gradient,
  shades: List<Color>? = none,
}

pub inline fn Kind.flutters(self) -> Bool { @motion.flutter > 0.0 }

pub type Plan {
  pub readonly effect: Effect,

  // These are in the order that they're drawn in: by emitter, and then highest priority first.
  pub readonly kinds: List<Kind>,

  // The kinds' places, in the order that they get room in.
  pub readonly by_priority: List<Size>,
  pub readonly scenery: Scenery,

  // It changes how the work is shared out, and never what a frame shows.
  pub readonly runs_per_page: Size where it > 0,
}
  claim is_permutation(@by_priority, range_list(0, @kinds.size))
  claim @effect.frame_count > 0 and @effect.steps_per_frame > 0

pub fn Plan.new(take effect: Effect, runs_per_page: Size = 256) -> Plan {
  check_effect(effect)

  var kinds = List<Kind>()
  for index, emitter in effect.emitters {
    kinds.append(kinds_of(emitter, index, effect.steps_per_frame))
  }

  // ~ reverses the order of Ints, as - would, but can't overflow.
  kinds.sort_by(kind => (kind.emitter, ~kind.priority))
  link_parents(edit kinds)
  var by_priority = List<Size>.filled_by(kinds.size, at => at)
  by_priority.sort_by(at => (~kinds[at].priority, effect.emitters[kinds[at].emitter].name[..]))
  Plan { scenery: Scenery.of(effect.obstacles), effect, kinds, by_priority, runs_per_page }
}

fn kinds_of(emitter: Emitter, index: Size, steps_per_frame: u8) -> List<Kind> {
  own = Kind {
    emitter: index,
    emitter_id: chance.emitter_id(emitter.name, emitter.seed),
    release: Release.of(emitter, steps_per_frame),
    generation: 0,
    priority: emitter.priority,
    motion: emitter.motion,
    burst_chance: 0.0,
    look: emitter.look,
    tints: gradient(emitter.look.tints),
  }

  var kinds: List<Kind> = [own]
  for parents, burst in emitter.bursts {
    kinds[parents].burst_chance = burst.chance
    kinds.push(Kind {
      ..own,
      generation: parents + 1,
      priority: burst.priority else emitter.priority,
      motion: burst.motion,
      look: burst.look,
      tints: gradient(burst.look.tints),
    })
  }

  for edit kind in kinds { kind.shades = shades_of(kind.look.colors, kind.tints) }
  kinds
}

fn link_parents(edit kinds: [Kind]) {
  var places = Map<(Int, Int), Size>()
  for at, kind in kinds { places[(kind.emitter, kind.generation)] = at }
  for edit kind in kinds {
    kind.parents = places.get((kind.emitter, kind.generation - 1))
  }
}
