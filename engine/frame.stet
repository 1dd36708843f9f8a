// What the caller gets to draw.
import ./geometry { Point }
import ./plan { Plan }
import ./pool { Block, each_lane }
import ./world { World }

// There's a layer for each of the effect's emitters, in their order.
pub data Frame { number: Size, layers: List<Layer> }

// Any two particles stay in the same order for as long as both are alive.
pub data Layer { name: Text, particles: List<Particle> = [] }

pub data Particle {
  // It's the same in every frame, and whatever else is in the effect.
  id: u64,
  position: Point,

  // How much of its life is over, from 0 to 1.
  age: F32,
}

pub fn Frame.particle_count(self) -> Size { @layers.sum(layer => layer.particles.size) }

pub fn frame_of(world: World, plan: Plan) -> Frame {
  var layers = plan.effect.emitters.map(emitter => Layer { name: emitter.name })
  for index, kind in plan.kinds {
    edit layer = layers[kind.emitter]
    layer.particles.reserve(world.pools[index].live_count())
    add_particles(edit layer.particles, world.pools[index].blocks)
  }

  Frame { number: world.frame, layers }
}

fn add_particles(edit particles: List<Particle>, blocks: [Block]) {
  for block in blocks {
    each_lane(block.live, lane => {
      age = 1.0 - F32(block.steps_left[lane]) / F32(block.life[lane])
      particles.push(Particle { id: block.id[lane], position: block.position.at(lane), age })
    })
  }
}
