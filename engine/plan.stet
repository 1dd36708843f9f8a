// An effect that has been checked, and laid out for the engine. It never changes.
import ./chance
import ./effect { Effect, Motion }
import ./scenery { Scenery }
import ./validation { check_effect }

// Particles that share their settings, and so can share blocks of lanes.
pub data Kind { emitter: Size, emitter_id: u64, priority: Int, motion: Motion }

// The kinds are in the order that they get room in, which is highest priority first.
pub type Plan {
  pub readonly effect: Effect,
  pub readonly kinds: List<Kind>,
  pub readonly scenery: Scenery,
}

pub fn Plan.new(take effect: Effect) -> Plan {
  check_effect(effect)

  var kinds = List<Kind>()
  for index, emitter in effect.emitters {
    emitter_id = chance.emitter_id(emitter.name, emitter.seed)
    kinds.push(Kind {
      emitter: index,
      emitter_id,
      priority: emitter.priority,
      motion: emitter.motion,
    })
  }

  // ~ reverses the order of Ints, as - would, but can't overflow.
  kinds.sort_by(kind => (~kind.priority, effect.emitters[kind.emitter].name[..]))
  Plan { scenery: Scenery.of(effect.obstacles), effect, kinds }
}
