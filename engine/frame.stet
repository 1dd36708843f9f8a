// What the caller gets to draw.
import splitmix
import ./appearance
import ./bounds { Bounds, bounds_of }
import ./color { Color }
import ./geometry { Point }
import ./lanes { Points, each_lane }
import ./plan { Kind, Plan }
import ./page { Page, lane_count }
import ./world { World }

// There's a layer for each of the effect's emitters, in their order. With no particles, there are
// no bounds.
pub data Frame { number: Size, layers: List<Layer>, bounds: Bounds? }

pub data Layer {
  name: Text,

  // Any two particles stay in the same order for as long as both are alive.
  particles: List<Particle> = [],

  // The births from frame 0 to this one, and those that were skipped at the particle limit.
  born: Int = 0,
  skipped: Int = 0,
}

pub data Particle {
  // It's the same in every frame, and whatever else is in the effect.
  id: u64,

  // This is 0 for an emitter's own particles, 1 for their pieces, and so on.
  generation: u32,
  position: Point,

  // Its motion streak is the straight line from here to `position`.
  streak_from: Point,
  color: Color,

  // The diameter of a circle that holds whatever is drawn for it.
  size: F32,

  // In degrees. It keeps counting past a full turn.
  angle: F32,

  // How much of its life is over, from 0 to 1.
  age: F32,
}

pub fn Frame.particle_count(self) -> Size { @layers.sum(layer => layer.particles.size) }

// Counts the births that were skipped at the particle limit, from frame 0 to this one.
pub fn Frame.skipped(self) -> Int { @layers.sum(layer => layer.skipped) }

// A hash of all the particles, bit for bit and in order. Note it when a shot is approved, and you
// can tell later whether the frame is still the same. It's no defense against forgery.
pub fn Frame.fingerprint(self) -> u64 {
  var hash: u64 = 0
  for layer in @layers {
    for particle in layer.particles {
      for word in particle.words() { hash = splitmix.mix(hash ^ word) }
    }
  }

  hash
}

fn Particle.words(self) -> [u64; 6] {
  rgba = u64(@color.red) << 24 | u64(@color.green) << 16 | u64(@color.blue) << 8 | @color.alpha
  [
    @id,
    u64(@generation) << 32 | rgba,
    bits_of_pair(@position.x, @position.y),
    bits_of_pair(@streak_from.x, @streak_from.y),
    bits_of_pair(@size, @angle),
    u64(@age.bits()),
  ]
}

fn bits_of_pair(a: F32, b: F32) -> u64 { u64(a.bits()) << 32 | b.bits() }

pub fn frame_of(world: World, plan: Plan) -> Frame {
  var layers = plan.effect.emitters.map(emitter => Layer { name: emitter.name })
  for index, kind in plan.kinds {
    edit layer = layers[kind.emitter]
    layer.born += world.tallies[index].born
    layer.skipped += world.tallies[index].skipped
  }

  for pages in world.pages.chunks_by(page => plan.kinds[page.kind].emitter) {
    edit particles = layers[plan.kinds[pages[0].kind].emitter].particles
    particles.reserve(pages.sum(page => page.live_count))
    for page in pages {
      add_particles(edit particles, page, plan.kinds[page.kind], plan.effect.shutter)
    }
  }

  Frame { number: world.frame, layers, bounds: bounds_of(world, plan) }
}

simd fn add_particles(edit particles: List<Particle>, page: Page, kind: Kind, shutter: F32) {
  generation = u32(kind.generation)
  color_count = u32(kind.look.colors.size)
  var ages = [F32(0.0); lane_count], sizes = copy ages, angles = copy ages
  var streaks = Points<lane_count> {}, colors = [u32(0); lane_count]
  for at, block in page.blocks {
    for lane in 0..lane_count {
      ages[lane] = appearance.age(block, lane)
      sizes[lane] = appearance.size(block, lane, kind.look)
      angles[lane] = appearance.angle(block, lane, kind.look)
      streaks.set(lane, appearance.streak_from(block, lane, shutter))
      colors[lane] = appearance.color_index(block, lane, color_count)
    }

    each_lane(page.marks[at].live, lane => particles.push(Particle {
      id: block.id[lane],
      generation,
      position: block.position.at(lane),
      streak_from: streaks.at(lane),
      color: kind.look.colors[colors[lane]].tinted(kind.tints[Int(ages[lane] * 255.0 + 0.5)]),
      size: sizes[lane],
      angle: angles[lane],
      age: ages[lane],
    }))
  }
}
