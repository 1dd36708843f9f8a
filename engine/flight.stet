// Advances blocks of particles by one step. No lane's result depends on another lane.
import masks
import ./geometry { Point }
import ./pool { Block, lane_count }

// A smaller job than this isn't worth handing to another core.
const blocks_per_job = 512

// What acts on one kind of particle during one step.
pub data Conditions { seconds: F32, gravity: Point }

pub fn fly(edit blocks: [Block], conditions: Conditions) {
  blocks.parallel_chunks(blocks_per_job, (_, edit job) => fly_job(edit job, conditions))
}

simd fn fly_job(edit blocks: [Block], conditions: Conditions) {
  for edit block in blocks {
    accelerate(edit block, conditions)
    travel(edit block, conditions)
    grow_older(edit block)
  }
}

inline fn accelerate(edit block: Block, conditions: Conditions) {
  for lane in 0..lane_count {
    block.velocity.set(lane, block.velocity.at(lane) + conditions.gravity * conditions.seconds)
  }
}

inline fn travel(edit block: Block, conditions: Conditions) {
  for lane in 0..lane_count {
    path = block.velocity.at(lane) * (block.next_move[lane] * conditions.seconds)
    block.position.set(lane, block.position.at(lane) + path)
  }
}

inline fn grow_older(edit block: Block) {
  for lane in 0..lane_count {
    block.next_move[lane] = 1.0
    block.steps_left[lane] = max(block.steps_left[lane], 1) - 1
  }

  block.live = masks.bitmask_x16(lane => block.steps_left[lane] > 0)
}
