// What the caller gets to draw.
import parallel
import splitmix
import ./appearance
import ./bounds { Bounds, Extents, union }
import ./color { Color }
import ./geometry { Point }
import ./lanes { Points, each_lane, has_lane }
import ./plan { Kind, Plan }
import ./page { Block, Page, lane_count, population }
import ./world { World, least_crowd }

// There's a layer for each of the effect's emitters, in their order. With no particles, there are
// no bounds.
pub data Frame { number: Size, layers: List<Layer>, bounds: Bounds? }

pub data Layer {
  name: Text,

  // Any two particles stay in the same order for as long as both are alive.
  particles: List<Particle> = [],

  // The births from frame 0 to this one, and those that were skipped at the particle limit.
  born: Int = 0,
  skipped: Int = 0,
}

pub data Particle {
  // It's the same in every frame, and whatever else is in the effect.
  id: u64,

  // This is 0 for an emitter's own particles, 1 for their pieces, and so on.
  generation: u32,
  position: Point,

  // Its motion streak is the straight line from here to `position`.
  streak_from: Point,
  color: Color,

  // The diameter of a circle that holds whatever is drawn for it.
  size: F32,

  // In degrees. It keeps counting past a full turn.
  angle: F32,

  // How much of its life is over, from 0 to 1.
  age: F32,
}

pub fn Frame.particle_count(self) -> Size { @layers.sum(layer => layer.particles.size) }

// Counts the births that were skipped at the particle limit, from frame 0 to this one.
pub fn Frame.skipped(self) -> Int { @layers.sum(layer => layer.skipped) }

// A hash of all the particles, bit for bit and in order. Note it when a shot is approved, and you
// can tell later whether the frame is still the same. It's no defense against forgery.
pub fn Frame.fingerprint(self) -> u64 {
  var hash: u64 = 0
  for layer in @layers {
    for particle in layer.particles {
      for word in particle.words() { hash = splitmix.mix(hash ^ word) }
    }
  }

  hash
}

fn Particle.words(self) -> [u64; 6] {
  rgba = u64(@color.red) << 24 | u64(@color.green) << 16 | u64(@color.blue) << 8 | @color.alpha
  [
    @id,
    u64(@generation) << 32 | rgba,
    bits_of_pair(@position.x, @position.y),
    bits_of_pair(@streak_from.x, @streak_from.y),
    bits_of_pair(@size, @angle),
    u64(@age.bits()),
  ]
}

fn bits_of_pair(a: F32, b: F32) -> u64 { u64(a.bits()) << 32 | b.bits() }

pub fn frame_of(world: World, plan: Plan) -> Frame {
  var layers = plan.effect.emitters.map(emitter => Layer { name: emitter.name })
  for index, kind in plan.kinds {
    edit layer = layers[kind.emitter]
    layer.born += world.tallies[index].born
    layer.skipped += world.tallies[index].skipped
  }

  // A list is quickest to fill on one core, so each layer is one job. Giving it the place of its
  // middle page sends it to the core that has most of its pages in its cache.
  var jobs = List<[Page]>.filled(world.pages.size, []), start = 0
  for pages in world.pages.chunks_by(page => plan.kinds[page.kind].emitter) {
    jobs[start + pages.size / 2] = pages
    start += pages.size
  }

  drawings = if population(world.pages) >= least_crowd {
    parallel.map(jobs, pages => draw(pages, plan))
  } else {
    jobs.map(pages => draw(pages, plan))
  }

  var bounds: Bounds? = none
  for at, drawing in take drawings {
    if jobs[at].is_empty() { continue }
    bounds = union(bounds, drawing.bounds)
    layers[plan.kinds[world.pages[at].kind].emitter].particles = take drawing.particles
  }

  Frame { number: world.frame, layers, bounds }
}

data Drawing { particles: List<Particle> = [], bounds: Bounds? = none }

fn draw(pages: [Page], plan: Plan) -> Drawing {
  var drawing = Drawing {}
  drawing.particles.reserve_exact(population(pages))
  for page in pages {
    bounds = add_particles(edit drawing.particles, page, plan.kinds[page.kind], plan.effect.shutter)
    drawing.bounds = union(drawing.bounds, bounds)
  }

  drawing
}

// Returns their bounds.
simd fn add_particles(
  edit particles: List<Particle>,
  page: Page,
  kind: Kind,
  shutter: F32,
) -> Bounds? {
  generation = u32(kind.generation)
  color_count = u32(kind.look.colors.size)
  var extents = Extents(), rows = Rows {}
  for at, block in page.blocks {
    (live, seeds) = (page.marks[at].live, appearance.seeds_of(block))
    for lane in 0..lane_count {
      age = appearance.age_of(block, lane)
      size = appearance.size(seeds[lane], age, kind.look)
      tail = appearance.streak_from(block, lane, shutter)
      extents.widen(lane, has_lane(live, lane), block.position.at(lane), tail, size)
      (rows.ages[lane], rows.sizes[lane]) = (age, size)
      rows.tails.set(lane, tail)
      rows.angles[lane] = appearance.angle(seeds[lane], block.airtime[lane], kind.look)

      // A vacant lane's age could be anything.
      rows.tints[lane] = u32((age * 255.0 + 0.5).to_int_clamped(0, 255))
    }

    for lane in 0..lane_count {
      rows.colors[lane] = appearance.color_index(seeds[lane], color_count)
    }

    if kind.shades is some(shades) {
      rows.push_to(
        edit particles,
        block,
        live,
        generation,
        (color, tint) => shades[color * 256 + tint],
      )
    } else {
      rows.push_to(
        edit particles,
        block,
        live,
        generation,
        (color, tint) => kind.look.colors[color].tinted(kind.tints[tint]),
      )
    }
  }

  extents.bounds()
}

// What a block's particles look like. Colors and tints are given by their places.
data Rows {
  tails: Points<lane_count> = Points {},
  ages: [F32; lane_count] = [0.0; lane_count],
  sizes: [F32; lane_count] = [0.0; lane_count],
  angles: [F32; lane_count] = [0.0; lane_count],
  colors: [u32; lane_count] = [0; lane_count],
  tints: [u32; lane_count] = [0; lane_count],
}

inline fn Rows.push_to(
  self,
  edit particles: List<Particle>,
  block: Block,
  live: u64,
  generation: u32,
  shade_of: fn(Int, Int) -> Color,
) {
  each_lane(live, lane => particles.push(Particle {
    id: block.id[lane],
    generation,
    position: block.position.at(lane),
    streak_from: @tails.at(lane),
    color: shade_of(@colors[lane], @tints[lane]),
    size: @sizes[lane],
    angle: @angles[lane],
    age: @ages[lane],
  }))
}
