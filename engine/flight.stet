// Advances blocks of particles by one step. No lane's result depends on another lane.
import masks
import ./air { Air }
import ./chance { fraction_of, lane_stream_step, scrambled }
import ./effect { Effect, Motion }
import ./geometry { Point }
import ./pool { Block, Points, lane_count }

// A smaller job than this isn't worth handing to another core.
const blocks_per_job = 512

// About how long a gust of flutter lasts.
const gust_seconds: F32 = 0.25

// The numbers that a step of one kind of particle needs, and that are the same at every step.
pub data Dynamics { seconds: F32, gravity: Point, gust_kept: F32, gust_added: F32 }

pub fn Dynamics.of(effect: Effect, motion: Motion) -> Dynamics {
  seconds = 1.0 / effect.steps_per_second()
  gust_kept = gust_seconds / (gust_seconds + seconds)

  // A draw has a variance of 1/12, so this gives gusts a standard deviation of `flutter`.
  gust_added = motion.flutter * (12.0 * (1.0 - gust_kept * gust_kept)).sqrt()
  Dynamics { seconds, gravity: effect.gravity * motion.weight, gust_kept, gust_added }
}

pub fn fly(edit blocks: [Block], dynamics: Dynamics, air: Air) {
  blocks.parallel_chunks(blocks_per_job, (_, edit job) => fly_job(edit job, dynamics, air))
}

simd fn fly_job(edit blocks: [Block], dynamics: Dynamics, air: Air) {
  for edit block in blocks {
    if dynamics.gust_added > 0.0 { flutter(edit block, dynamics) }
    accelerate(edit block, dynamics, air)
    travel(edit block, dynamics)
    grow_older(edit block)
  }
}

inline fn flutter(edit block: Block, dynamics: Dynamics) {
  for lane in 0..lane_count {
    block.stream[lane] = block.stream[lane] +% lane_stream_step
    bits = scrambled(block.stream[lane])
    draw = Point(fraction_of(bits), fraction_of(bits <<% 16)) - 0.5
    block.gust.set(lane, block.gust.at(lane) * dynamics.gust_kept + draw * dynamics.gust_added)
  }
}

inline fn accelerate(edit block: Block, dynamics: Dynamics, air: Air) {
  var wind = Points {}
  for lane in 0..lane_count { wind.set(lane, air.wind) }
  for vortex in air.vortices {
    for lane in 0..lane_count {
      wind.set(lane, wind.at(lane) + vortex.wind_at(block.position.at(lane)))
    }
  }

  // Drag is solved for the velocity at the end of the step, so no amount of it can overshoot.
  for lane in 0..lane_count {
    pull = block.drag[lane] * (air.drag * dynamics.seconds)
    push = (dynamics.gravity + block.gust.at(lane)) * dynamics.seconds
    velocity = block.velocity.at(lane) + push + wind.at(lane) * pull
    block.velocity.set(lane, velocity * (1.0 / (1.0 + pull)))
  }
}

inline fn travel(edit block: Block, dynamics: Dynamics) {
  for lane in 0..lane_count {
    path = block.velocity.at(lane) * (block.next_move[lane] * dynamics.seconds)
    block.position.set(lane, block.position.at(lane) + path)
  }
}

inline fn grow_older(edit block: Block) {
  for lane in 0..lane_count {
    block.next_move[lane] = 1.0
    block.steps_left[lane] = max(block.steps_left[lane], 1) - 1
  }

  block.live = masks.bitmask_x16(lane => block.steps_left[lane] > 0)
}
