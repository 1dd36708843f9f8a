// What the caller gets to draw.
import parallel
import splitmix
import ./appearance { shown_lanes }
import ./bounds { Bounds, Extents, Sprite, has_no_nan, page_fits_in, sprite_of, union }
import ./breed { Breed }
import ./color { Color }
import ./effect { Effect, Emitter }
import ./geometry { Point }
import ./lanes { Points, each_lane, has_lane }
import ./plan { Plan, kinds_for }
import ./release { due_by }
import ./page { Block, Lane, Page, lane_count, live_lanes }
import ./slot { Slot, live_in, population }
import ./world { World, has_had_room, least_crowd, pages_fit_in }

// There's a layer for each of the effect's emitters, in their order. With no particles, there are
// no bounds.
pub data Frame { number: Size, layers: List<Layer>, bounds: Bounds? }

pub data Layer {
  name: Text,

  // Any two particles stay in the same order for as long as both are alive.
  particles: List<Particle> = [],

  // The births from frame 0 to this one, and those that were skipped at the particle limit. With a
  // path, the last few that count as born may not be shown until the next frame.
  born: Int = 0,
  skipped: Int = 0,
}

pub data Particle {
  // It's the same in every frame, and whatever else is in the effect.
  id: u64,

  // This is 0 for an emitter's own particles, 1 for their pieces, and so on.
  generation: u32,
  position: Point,

  // Its motion streak is the straight line from here to `position`.
  streak_from: Point,
  color: Color,

  // The diameter of a circle that holds whatever is drawn for it.
  size: F32,

  // In degrees. It keeps counting past a full turn.
  angle: F32,

  // How much of its life is over, from 0 to 1.
  age: F32,
}

spec fn Particle.sprite(self) -> Sprite {
  Sprite { head: @position, tail: @streak_from, size: @size }
}

spec fn all_fit_in(bounds: Bounds?, particles: [Particle]) -> Bool {
  every particle in particles { particle.sprite().fits_in(bounds) }
}

// Whether nothing in it is drawn outside some bounds.
pub spec fn Frame.fits_in(self, bounds: Bounds?) -> Bool {
  every layer in @layers { all_fit_in(bounds, layer.particles) }
}

pub fn Frame.particle_count(self) -> Size { @layers.sum(layer => layer.particles.size) }

// Counts the births that were skipped at the particle limit, from frame 0 to this one.
pub fn Frame.skipped(self) -> Int { @layers.sum(layer => layer.skipped) }

// A hash of all the particles, bit for bit and in order. Note it when a shot is approved, and you
// can tell later whether the frame is still the same. It's no defense against forgery.
pub fn Frame.fingerprint(self) -> u64 {
  var hash: u64 = 0
  for layer in @layers {
    for particle in layer.particles {
      for word in particle.words() { hash = splitmix.mix(hash ^ word) }
    }
  }

  hash
}

fn Particle.words(self) -> [u64; 6] {
  rgba = u64(@color.red) << 24 | u64(@color.green) << 16 | u64(@color.blue) << 8 | @color.alpha
  [
    @id,
    u64(@generation) << 32 | rgba,
    bits_of_pair(@position.x, @position.y),
    bits_of_pair(@streak_from.x, @streak_from.y),
    bits_of_pair(@size, @angle),
    u64(@age.bits()),
  ]
}

fn bits_of_pair(a: F32, b: F32) -> u64 { u64(a.bits()) << 32 | b.bits() }

pub spec fn particles_in(layers: [Layer]) -> Int { layers.sum(layer => layer.particles.size) }

// Whether each particle that was due by its frame is counted, as born or as skipped. If an emitter
// has bursts, its layer counts their pieces too.
pub spec fn Frame.counts_births(self, effect: Effect) -> Bool {
  @layers.size == effect.emitters.size and every at, emitter in effect.emitters {
    @layers[at].counts(due_by(@number, emitter, effect), emitter)
  }
}

spec fn Layer.counts(self, due: Int, emitter: Emitter) -> Bool {
  @born >= 0
    and @skipped >= 0
    and if emitter.bursts.is_empty() { @born + @skipped == due } else { @born + @skipped >= due }
}

pub fn frame_of(world: World, plan: Plan) -> Frame {
  claim if world.is_sound(plan) {
    particles_in(result.layers) <= plan.effect.particle_limit and result.counts_births(plan.effect)
  }

  claim every at, layer in result.layers {
    if world.is_sound(plan) and layer.skipped == 0 { has_had_room(world.tallies, plan, at) }
  }

  claim result.number == world.frame and result.fits_in(result.bounds)
  claim every bounds: Bounds? {
    if pages_fit_in(bounds, world.slots, plan) { result.fits_in(bounds) }
  }

  var layers = empty_layers(world, plan)
  spec empty = layers
  jobs = jobs_of(world.slots, plan)
  drawings = if population(world.slots) >= least_crowd {
    parallel.map(jobs, slots => draw(slots, plan))
  } else {
    jobs.map(slots => draw(slots, plan))
  }

  var bounds: Bounds? = none
  for at, drawing in take drawings {
    invariant has_no_nan(bounds)
    invariant layers.size == empty.size
    invariant every i, layer in layers {
      layer.born == empty[i].born and layer.skipped == empty[i].skipped
    }

    invariant particles_in(layers) <= jobs[..at].sum(job => lanes_in(job))
    invariant every layer in layers { all_fit_in(bounds, layer.particles) }
    invariant every outer: Bounds? {
      if pages_fit_in(outer, world.slots, plan) {
        every layer in layers { all_fit_in(outer, layer.particles) }
      }
    }

    if jobs[at].is_empty() { continue }
    bounds = union(bounds, drawing.bounds)
    layers[plan.kinds[world.slots[at].kind].emitter].particles = take drawing.particles
  }

  prove if world.is_sound(plan) { lanes_in(world.slots) == live_in(world.slots) }
  Frame { number: world.frame, layers, bounds }
}

fn empty_layers(world: World, plan: Plan) -> List<Layer> {
  claim every layer in result { layer.particles.is_empty() }
  claim if world.is_sound(plan) {
    Frame { number: world.frame, layers: result, bounds: none }.counts_births(plan.effect)
  }

  claim every at, layer in result {
    if world.is_sound(plan) and layer.skipped == 0 { has_had_room(world.tallies, plan, at) }
  }

  var layers = plan.effect.emitters.map(emitter => Layer { name: emitter.name })
  for index, kind in plan.kinds {
    invariant if world.is_sound(plan) {
      every at, emitter in plan.effect.emitters {
        is_counted = kinds_for(plan.kinds[..index], at, 0) > 0
        layers[at].counts(
          if is_counted { due_by(world.frame, emitter, plan.effect) } else { 0 },
          emitter,
        )
      }
    }

    prove kinds_for(plan.kinds, kind.emitter, 0) == 1
    proof release.counts_by_frame(
      kind.breed.release,
      plan.effect.emitters[kind.emitter],
      plan.effect,
      world.frame,
    )
    edit layer = layers[kind.emitter]
    layer.born += world.tallies[index].born
    layer.skipped += world.tallies[index].skipped
  }

  layers
}

// A list is quickest to fill on one core, so each layer is one job. Giving it the place of its
// middle page sends it to the core that has most of its pages in its cache.
fn jobs_of(slots: [Slot], plan: Plan) -> List<[Slot]> {
  claim result.size == slots.size and result.sum(job => lanes_in(job)) <= lanes_in(slots)
  claim every job in result {
    every slot in job {
      any source in slots { identical(slot, source) }
    }
  }

  var jobs = List<[Slot]>.filled(slots.size, []), start: Size = 0
  for end in 1..=slots.size {
    invariant start < end and jobs.sum(job => lanes_in(job)) <= lanes_in(slots[..start])

    emitter = plan.kinds[slots[start].kind].emitter
    if slots.get(end) is some(next) and plan.kinds[next.kind].emitter == emitter { continue }
    jobs[(start + end) / 2] = slots[start..end]
    start = end
  }

  jobs
}

spec fn lanes_in(slots: [Slot]) -> Int { slots.sum(slot => live_lanes(slot.page.marks)) }

data Drawing { particles: List<Particle> = [], bounds: Bounds? = none }

fn draw(slots: [Slot], plan: Plan) -> Drawing {
  claim result.particles.size <= lanes_in(slots)
  claim has_no_nan(result.bounds) and all_fit_in(result.bounds, result.particles)
  claim every bounds: Bounds? {
    if pages_fit_in(bounds, slots, plan) { all_fit_in(bounds, result.particles) }
  }

  var drawing = Drawing {}
  drawing.particles.reserve_exact(population(slots))
  for at, slot in slots {
    invariant drawing.particles.size <= lanes_in(slots[..at])
    invariant has_no_nan(drawing.bounds) and all_fit_in(drawing.bounds, drawing.particles)

    bounds = add_particles(
      edit drawing.particles,
      slot.page,
      plan.kinds[slot.kind].breed,
      plan.effect.shutter,
    )
    drawing.bounds = union(drawing.bounds, bounds)
    prove page_fits_in(drawing.bounds, slot.page, plan.kinds[slot.kind].breed, plan.effect.shutter)
  }

  drawing
}

// Returns their bounds.
simd fn add_particles(
  edit particles: List<Particle>,
  page: Page,
  breed: Breed,
  shutter: F32,
) -> Bounds? {
  claim particles.size <= old particles.size + live_lanes(page.marks)
  claim has_no_nan(result) and page_fits_in(result, page, breed, shutter)
  claim every bounds: Bounds? {
    if all_fit_in(bounds, old particles) and page_fits_in(bounds, page, breed, shutter) {
      all_fit_in(bounds, particles)
    }
  }

  generation = u32(breed.generation)
  color_count = u32(breed.look.colors.size)
  var extents = Extents(), looks = Appearances {}
  for at, block in page.blocks {
    invariant at <= page.marks.size
      and particles.size <= old particles.size + live_lanes(page.marks[..at])
    invariant extents.holds_blocks(page, at, breed, shutter)

    (shown, seeds) = (shown_lanes(block, page.marks[at].live, breed), appearance.seeds_of(block))
    for lane in 0..lane_count {
      invariant extents.holds_blocks(page, at, breed, shutter)
      invariant extents.holds_lanes(block, shown, lane, breed.look, shutter)
      invariant every done in 0..lane {
        identical(looks.sprite(block, done), sprite_of(block, done, breed.look, shutter))
      }

      age = appearance.age_of(block, lane)
      size = appearance.size(seeds[lane], age, breed.look)
      tail = appearance.streak_from(block, lane, shutter)
      extents.widen(lane, has_lane(shown, lane), block.position.at(lane), tail, size)
      (looks.ages[lane], looks.sizes[lane]) = (age, size)
      looks.tails.set(lane, tail)
      looks.angles[lane] = appearance.angle(seeds[lane], block.airtime[lane], breed.look)

      // A vacant lane's age could be anything.
      looks.tints[lane] = u32((age * 255.0 + 0.5).to_int_clamped(0, 255))
    }

    for lane in 0..lane_count {
      looks.colors[lane] = appearance.color_index(seeds[lane], color_count)
    }

    if breed.shades is some(shades) {
      looks.push_to(
        edit particles,
        block,
        shown,
        generation,
        (color, tint) => shades[color * 256 + tint],
      )
    } else {
      looks.push_to(
        edit particles,
        block,
        shown,
        generation,
        (color, tint) => breed.look.colors[color].tinted(breed.tints[tint]),
      )
    }
  }

  extents.bounds()
}

// What a block's particles look like. Colors and tints are given by their places.
data Appearances {
  tails: Points<lane_count> = Points {},
  ages: [F32; lane_count] = [0.0; lane_count],
  sizes: [F32; lane_count] = [0.0; lane_count],
  angles: [F32; lane_count] = [0.0; lane_count],
  colors: [u32; lane_count] = [0; lane_count],
  tints: [u32; lane_count] = [0; lane_count],
}

spec fn Appearances.sprite(self, block: Block, lane: Lane) -> Sprite {
  Sprite { head: block.position.at(lane), tail: @tails.at(lane), size: @sizes[lane] }
}

inline fn Appearances.push_to(
  self,
  edit particles: List<Particle>,
  block: Block,
  shown: u64,
  generation: u32,
  shade_of: fn(Int, Int) -> Color,
) {
  claim particles.size == old particles.size + shown.count_ones()
  claim every bounds: Bounds? {
    if all_fit_in(bounds, old particles) and every lane in 0..lane_count {
      not has_bit(shown, lane) or @sprite(block, lane).fits_in(bounds)
    } {
      all_fit_in(bounds, particles)
    }
  }

  each_lane(shown, lane => particles.push(Particle {
    id: block.id[lane],
    generation,
    position: block.position.at(lane),
    streak_from: @tails.at(lane),
    color: shade_of(@colors[lane], @tints[lane]),
    size: @sizes[lane],
    angle: @angles[lane],
    age: @ages[lane],
  }))
}
