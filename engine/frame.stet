// What the caller gets to draw.
import ./geometry { Point }
import ./plan { Kind, Plan }
import ./pool { Block, each_lane }
import ./world { World }

// There's a layer for each of the effect's emitters, in their order.
pub data Frame { number: Size, layers: List<Layer> }

pub data Layer {
  name: Text,

  // Any two particles stay in the same order for as long as both are alive.
  particles: List<Particle> = [],

  // The births from frame 0 to this one, and those that were skipped at the particle limit.
  born: Int = 0,
  skipped: Int = 0,
}

pub data Particle {
  // It's the same in every frame, and whatever else is in the effect.
  id: u64,

  // This is 0 for an emitter's own particles, 1 for their pieces, and so on.
  generation: u32,
  position: Point,

  // How much of its life is over, from 0 to 1.
  age: F32,
}

pub fn Frame.particle_count(self) -> Size { @layers.sum(layer => layer.particles.size) }

// Counts the births that were skipped at the particle limit, from frame 0 to this one.
pub fn Frame.skipped(self) -> Int { @layers.sum(layer => layer.skipped) }

pub fn frame_of(world: World, plan: Plan) -> Frame {
  var layers = plan.effect.emitters.map(emitter => Layer { name: emitter.name })
  for index, kind in plan.kinds {
    edit layer = layers[kind.emitter]
    layer.born += world.pools[index].born
    layer.skipped += world.pools[index].skipped
    layer.particles.reserve(world.pools[index].live_count())
    add_particles(edit layer.particles, world.pools[index].blocks, kind)
  }

  Frame { number: world.frame, layers }
}

fn add_particles(edit particles: List<Particle>, blocks: [Block], kind: Kind) {
  for block in blocks {
    each_lane(block.live, lane => {
      age = 1.0 - F32(block.steps_left[lane]) / F32(block.life[lane])
      particles.push(Particle {
        id: block.id[lane],
        generation: u32(kind.generation),
        position: block.position.at(lane),
        age,
      })
    })
  }
}
