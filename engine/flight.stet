// Advances blocks of particles by one step. No lane's result depends on another lane.
import masks
import parallel
import ./air { Air }
import ./chance { fraction_of, lane_stream_step, scrambled }
import ./collisions { Batch, reach_share }
import ./dynamics { Dynamics }
import ./geometry { Point }
import ./lanes { Points, each_lane }
import ./nearby { Groups, place_of }
import ./pool { Block, Marks, Pool, lane_count }
import ./scenery { Scenery, batch_size }

// A smaller job than this isn't worth handing to another core.
const blocks_per_job = 64

pub fn fly(edit pool: Pool, dynamics: Dynamics, air: Air, scenery: Scenery, is_new_frame: Bool) {
  edit blocks = pool.blocks[..]
  edit marks = pool.marks[..]
  parallel.each_index(blocks.size.ceil_div(blocks_per_job), job => {
    fly_job(
      edit blocks.chunk_up_to(job, blocks_per_job),
      edit marks.chunk_up_to(job, blocks_per_job),
      dynamics,
      air,
      scenery,
      is_new_frame,
    )
  })
}

simd fn fly_job(
  edit blocks: [Block],
  edit marks: [Marks],
  dynamics: Dynamics,
  air: Air,
  scenery: Scenery,
  is_new_frame: Bool,
) {
  // There's a batch for each group of obstacles, so that most batches need to test only one.
  var batches = List.filled(scenery.groups.size, Batch())
  var near = [Groups(0); lane_count], seconds = [F32(0.0); lane_count]
  for at in 0..blocks.size {
    edit block = blocks[at]
    if is_new_frame { block.previous = block.position }
    if dynamics.gust_added > 0.0 { flutter(edit block, dynamics) }
    for lane in 0..lane_count { seconds[lane] = block.next_move[lane] * dynamics.seconds }
    accelerate(edit block, seconds, dynamics, air)
    waiting = move_if_clear(edit block, edit near, seconds, dynamics, scenery) & marks[at].live
    marks[at].live &= grow_older(edit block)
    marks[at].burst = 0
    each_lane(waiting, lane => {
      edit batch = batches[near[lane].trailing_zeros()]
      batch.add(blocks, marks, at, lane, seconds[lane], near[lane])
      if batch.count == batch_size { batch.move(edit blocks, edit marks, dynamics, scenery) }
    })
  }

  for edit batch in batches {
    if batch.count > 0 { batch.move(edit blocks, edit marks, dynamics, scenery) }
  }
}

inline fn flutter(edit block: Block, dynamics: Dynamics) {
  for lane in 0..lane_count {
    block.stream[lane] = block.stream[lane] +% lane_stream_step
    bits = scrambled(block.stream[lane])
    draw = Point(fraction_of(bits), fraction_of(bits <<% 16)) - 0.5
    block.gust.set(lane, block.gust.at(lane) * dynamics.gust_kept + draw * dynamics.gust_added)
  }
}

inline fn accelerate(edit block: Block, seconds: [F32; lane_count], dynamics: Dynamics, air: Air) {
  var wind = Points<lane_count> {}
  for lane in 0..lane_count { wind.set(lane, air.wind) }
  for vortex in air.vortices {
    for lane in 0..lane_count {
      wind.set(lane, wind.at(lane) + vortex.wind_at(block.position.at(lane)))
    }
  }

  // Drag is solved for the velocity at the end of the step, so no amount of it can overshoot.
  for lane in 0..lane_count {
    pull = block.drag[lane] * air.drag * seconds[lane]
    push = (dynamics.gravity + block.gust.at(lane)) * seconds[lane]
    velocity = block.velocity.at(lane) + push + wind.at(lane) * pull
    block.velocity.set(lane, velocity * (1.0 / (1.0 + pull)))
  }
}

// Moves the particles that are near no obstacle. Returns a mask of the others, and sets `near` to
// the groups that they're near.
inline fn move_if_clear(
  edit block: Block,
  edit near: [Groups; lane_count],
  seconds: [F32; lane_count],
  dynamics: Dynamics,
  scenery: Scenery,
) -> u64 {
  var path = Points<lane_count> {}, reach = [F32(0.0); lane_count], groups = [Groups(0); lane_count]
  for lane in 0..lane_count {
    path.set(lane, block.velocity.at(lane) * seconds[lane])
    reach[lane] = path.at(lane).taxicab_length() * reach_share + scenery.margin
    found = scenery.nearby.groups_near(block.position.at(lane), reach[lane])
    is_clear = scenery.nearby.is_clear_of(found, block.position.at(lane), reach[lane])
    groups[lane] = if is_clear { 0 } else { found }
  }

  for (wall, group) in scenery.walls {
    for lane in 0..lane_count {
      groups[lane] |= if wall.is_near(block.position.at(lane), reach[lane]) { group } else { 0 }
    }
  }

  for lane in 0..lane_count {
    block.position.set_if(groups[lane] == 0, lane, block.position.at(lane) + path.at(lane))
    block.airtime[lane] += if groups[lane] == 0 { dynamics.seconds } else { 0.0 }
  }

  near = groups
  masks.bitmask_x64(lane => groups[lane] != 0)
}

// Returns a mask of the lanes that have steps left.
inline fn grow_older(edit block: Block) -> u64 {
  for lane in 0..lane_count {
    block.next_move[lane] = 1.0
    block.steps_left[lane] = max(block.steps_left[lane], 1) - 1
  }

  masks.bitmask_x64(lane => block.steps_left[lane] > 0)
}
