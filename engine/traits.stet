// Defines, for proofs, what a checkpoint leaves out and how that follows from what it keeps. Births
// establish this for each lane, flight keeps it, and unpacking relies on it.
import ./births { Choice }
import ./breed { Breed }
import ./chance { child_id, draw, fraction_of, lane_stream_step }
import ./geometry { Point }
import ./page { Block, Particles, lane_count }
import ./plan { Plan }
import ./slot { Slot }

// All of one lane, apart from its motion.
pub spec data Traits {
  id: u64,
  serial: u32,
  life: i32,
  steps_left: i32,
  drag: F32,
  next_move: F32,
  stream: u32,
  gust: Point,
}

pub spec fn traits_of<n>(particles: Particles<n>, lane: Int) -> Traits {
  require 0 <= lane < n

  Traits {
    id: particles.id[lane],
    serial: particles.serial[lane],
    life: particles.life[lane],
    steps_left: particles.steps_left[lane],
    drag: particles.drag[lane],
    next_move: particles.next_move[lane],
    stream: particles.stream[lane],
    gust: particles.gust.at(lane),
  }
}

// One kind of particle, at one step.
pub spec data Cohort { breed: Breed, step: Int }

pub spec fn Cohort.next(self) -> Cohort { Cohort { ..self, step: @step + 1 } }

pub spec fn bits_for(id: u64, breed: Breed, choice: Choice) -> u32 {
  skipped = if breed.generation > 0 { Int(Choice.aim) } else { 0 }
  draw(id, max(Int(choice) - skipped, 0))
}

pub spec fn life_for(id: u64, breed: Breed) -> Int {
  seconds = breed.motion.life.at(fraction_of(bits_for(id, breed, :life)))
  max((seconds * breed.steps_per_second).round_half_even().to_int() else 0, 1)
}

pub spec fn drag_for(id: u64, breed: Breed) -> F32 {
  breed.motion.drag.at(fraction_of(bits_for(id, breed, :drag)))
}

// Whether a lane's traits are what `recall` would work out.
pub spec fn Cohort.explains(self, lane: Traits) -> Bool {
  opaque

  release = @breed.release
  draws = if @breed.flutters() { u32.wrap(lane.life -% lane.steps_left) } else { 0 }
  next_move = if lane.serial < release.count_before(@step) {
    1.0
  } else {
    release.first_move(lane.serial)
  }

  lane.life == life_for(lane.id, @breed)
    and identical(lane.drag, drag_for(lane.id, @breed))
    and lane.stream == bits_for(lane.id, @breed, :stream) +% draws *% lane_stream_step
    and @could_hold(lane)
    and if @breed.generation == 0 {
      lane.id == child_id(@breed.emitter_id, lane.serial)
        and if release.is_even() {
          lane.steps_left == i32.wrap(lane.life - (@step - release.step_of(lane.serial)))
            and identical(lane.next_move, next_move)
        }
    } else {
      lane.serial == 0 and identical(lane.next_move, 1.0)
    }
}

// Whether what a checkpoint keeps of a lane makes sense.
pub spec fn Cohort.could_hold(self, lane: Traits) -> Bool {
  (@breed.flutters() or identical(lane.gust, Point {}))
    and (not @breed.is_timed_by_serial() or lane.serial < @breed.release.count_before(@step + 1))
}

pub spec fn Cohort.explains_first<n>(self, particles: Particles<n>, count: Int) -> Bool {
  every lane in 0..min(count, n) { @explains(traits_of(particles, lane)) }
}

pub spec fn Cohort.explains_all(self, blocks: [Block]) -> Bool {
  every block in blocks { @explains_first(block, lane_count) }
}

// Whether a page's lanes can all be recalled at a step.
pub spec fn is_explained(slot: Slot, plan: Plan, step: Int) -> Bool {
  plan.kinds.get(slot.kind) is some(kind)
    and Cohort { breed: kind.breed, step }.explains_all(slot.page.blocks)
}

pub spec fn are_explained(slots: [Slot], plan: Plan, step: Int) -> Bool {
  every slot in slots { is_explained(slot, plan, step) }
}

// Whether a block's traits are what one step makes of some earlier ones.
pub spec fn is_a_step_after(block: Block, earlier: Block, flutters: Bool) -> Bool {
  block.id == earlier.id
    and block.serial == earlier.serial
    and block.life == earlier.life
    and identical(block.drag, earlier.drag)
    and (flutters or identical(block.gust, earlier.gust))
    and every lane in 0..lane_count {
      block.steps_left[lane] == earlier.steps_left[lane] -% 1
        and identical(block.next_move[lane], 1.0)
        and block.stream[lane]
          == earlier.stream[lane] +% (if flutters { lane_stream_step } else { 0 })
    }
}

// Whether two blocks differ only in their particles' motion.
pub spec fn has_only_moved(block: Block, earlier: Block) -> Bool {
  identical(block, Block {
    ..earlier,
    position: block.position,
    velocity: block.velocity,
    airtime: block.airtime,
  })
}

pub proof fn a_step_keeps_traits(cohort: Cohort, block: Block, earlier: Block) {
  require cohort.explains_first(earlier, lane_count)
  require is_a_step_after(block, earlier, cohort.breed.flutters())
  claim cohort.next().explains_first(block, lane_count)

  prove every lane in 0..lane_count { cohort.next().explains(traits_of(block, lane)) }
}
