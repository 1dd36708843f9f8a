// Advances blocks of particles by one step. No lane's result depends on another lane.
import masks
import ./air { Air }
import ./chance { fraction_of, lane_stream_step, scrambled }
import ./effect { Effect, Motion }
import ./geometry { Point, larger }
import ./pool { Block, Lane, Points, has_lane, lane_count }
import ./scenery { Hits, Scenery }

// A smaller job than this isn't worth handing to another core.
const blocks_per_job = 512

// About how long a gust of flutter lasts.
const gust_seconds: F32 = 0.25

// A particle that's wedged in a corner could bounce forever. After this many bounces in one step,
// it waits where it is for the next.
const most_bounces = 3

// A sliding particle leaves its surface at this slope at least. If it went exactly along it,
// rounding could make it hit again at once, and stick. Much more would show as extra friction.
const least_lift: F32 = 0.000_002

// The numbers that a step of one kind of particle needs, and that are the same at every step.
pub data Dynamics { seconds: F32, gravity: Point, gust_kept: F32, gust_added: F32 }

pub fn Dynamics.of(effect: Effect, motion: Motion) -> Dynamics {
  seconds = 1.0 / effect.steps_per_second()
  gust_kept = gust_seconds / (gust_seconds + seconds)

  // A draw has a variance of 1/12, so this gives gusts a standard deviation of `flutter`.
  gust_added = motion.flutter * (12.0 * (1.0 - gust_kept * gust_kept)).sqrt()
  Dynamics { seconds, gravity: effect.gravity * motion.weight, gust_kept, gust_added }
}

pub fn fly(
  edit blocks: [Block],
  dynamics: Dynamics,
  air: Air,
  scenery: Scenery,
  is_new_frame: Bool,
) {
  blocks.parallel_chunks(blocks_per_job, (_, edit job) => {
    fly_job(edit job, dynamics, air, scenery, is_new_frame)
  })
}

simd fn fly_job(
  edit blocks: [Block],
  dynamics: Dynamics,
  air: Air,
  scenery: Scenery,
  is_new_frame: Bool,
) {
  for edit block in blocks {
    if is_new_frame { block.previous = block.position }
    if dynamics.gust_added > 0.0 { flutter(edit block, dynamics) }
    accelerate(edit block, dynamics, air)
    touched = travel(edit block, dynamics, scenery)
    grow_older(edit block, dynamics.seconds, touched)
  }
}

inline fn flutter(edit block: Block, dynamics: Dynamics) {
  for lane in 0..lane_count {
    block.stream[lane] = block.stream[lane] +% lane_stream_step
    bits = scrambled(block.stream[lane])
    draw = Point(fraction_of(bits), fraction_of(bits <<% 16)) - 0.5
    block.gust.set(lane, block.gust.at(lane) * dynamics.gust_kept + draw * dynamics.gust_added)
  }
}

inline fn accelerate(edit block: Block, dynamics: Dynamics, air: Air) {
  var wind = Points {}
  for lane in 0..lane_count { wind.set(lane, air.wind) }
  for vortex in air.vortices {
    for lane in 0..lane_count {
      wind.set(lane, wind.at(lane) + vortex.wind_at(block.position.at(lane)))
    }
  }

  // Drag is solved for the velocity at the end of the step, so no amount of it can overshoot.
  for lane in 0..lane_count {
    seconds = block.next_move[lane] * dynamics.seconds
    pull = block.drag[lane] * air.drag * seconds
    push = (dynamics.gravity + block.gust.at(lane)) * seconds
    velocity = block.velocity.at(lane) + push + wind.at(lane) * pull
    block.velocity.set(lane, velocity * (1.0 / (1.0 + pull)))
  }
}

// Returns a mask of the lanes that touched an obstacle.
inline fn travel(edit block: Block, dynamics: Dynamics, scenery: Scenery) -> u16 {
  // A vacant lane gets no time, so that it can't slow its block down by hitting something.
  var seconds_left = [F32(0.0); lane_count]
  for lane in 0..lane_count {
    seconds = block.next_move[lane] * dynamics.seconds
    seconds_left[lane] = if block.steps_left[lane] > 0 { seconds } else { 0.0 }
  }

  var touched: u16 = 0
  for _ in 0..most_bounces {
    var path = Points {}
    for lane in 0..lane_count { path.set(lane, block.velocity.at(lane) * seconds_left[lane]) }
    hits = scenery.first_hits(block.position, path)
    for lane in 0..lane_count {
      block.position.set(lane, block.position.at(lane) + path.at(lane) * hits.share[lane])
      seconds_left[lane] *= 1.0 - hits.share[lane]
    }

    touching = masks.bitmask_x16(lane => hits.share[lane] < 1.0)
    if touching == 0 { break }
    touched |= touching
    for lane in 0..lane_count { bounce(edit block, lane, hits, dynamics) }

    bursting = touching & block.fragile
    if bursting == 0 { continue }
    for lane in 0..lane_count {
      is_bursting = has_lane(bursting, lane)
      block.velocity.set_if(is_bursting, lane, hits.normal.at(lane))
      block.steps_left[lane] = if is_bursting { 0 } else { block.steps_left[lane] }
      seconds_left[lane] = if is_bursting { 0.0 } else { seconds_left[lane] }
    }
  }

  block.burst = touched & block.fragile
  touched
}

inline fn bounce(edit block: Block, lane: Lane, hits: Hits, dynamics: Dynamics) {
  is_hit = hits.share[lane] < 1.0
  normal = hits.normal.at(lane)
  along = normal.quarter_turn()

  // Going back onto the surface at each contact keeps rounding from sinking a particle into it.
  position = block.position.at(lane)
  block.position.set_if(is_hit, lane, position - normal * (normal.dot(position) - hits.level[lane]))

  velocity = block.velocity.at(lane)
  impact = -normal.dot(velocity)

  // The velocity has the whole step's gravity in it, however early the hit came. Unless that's
  // taken off, it feeds a small hop that never dies down.
  from_gravity = normal.dot(dynamics.gravity).abs() * dynamics.seconds
  rebound = larger(impact * hits.bounce[lane] - from_gravity, 0.0)
  slide = larger(along.dot(velocity).abs() - (impact + rebound) * hits.friction[lane], 0.0)
  away = normal * larger(rebound, slide * least_lift) + along * slide.copysign(along.dot(velocity))
  block.velocity.set_if(is_hit, lane, away)
}

inline fn grow_older(edit block: Block, seconds: F32, touched: u16) {
  for lane in 0..lane_count {
    block.airtime[lane] += if has_lane(touched, lane) { 0.0 } else { seconds }
    block.next_move[lane] = 1.0
    block.steps_left[lane] = max(block.steps_left[lane], 1) - 1
  }

  block.live = masks.bitmask_x16(lane => block.steps_left[lane] > 0)
}
