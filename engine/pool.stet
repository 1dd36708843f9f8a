// Stores particles of one kind, each in a SIMD lane of its own.
//
// A particle keeps its lane for life, and a lane that falls vacant is refilled by a later birth.
// Moving a survivor into the gap would change the order of drawing, and overlaps would flicker.
import masks
import ./geometry { Point }
import ./lanes { Points, each_lane }

pub const lane_count = 16

pub type Lane = masks.Lane16

// The particles that are advanced together. Vacant lanes are computed too, and then ignored.
pub data Block {
  position: Points<lane_count> = Points {},
  velocity: Points<lane_count> = Points {},
  drag: [F32; lane_count] = [0.0; lane_count],

  // The acceleration from flutter, and the state of the random stream that drives it.
  gust: Points<lane_count> = Points {},
  stream: [u32; lane_count] = [0; lane_count],

  // How much of the next step the particle moves for. It's only less than 1 after a birth that was
  // due between two steps, which keeps a steady stream from clumping into bands.
  next_move: [F32; lane_count] = [0.0; lane_count],

  // Where it was in the last frame, or where it was born if that was later.
  previous: Points<lane_count> = Points {},

  // The seconds that it has spent touching nothing.
  airtime: [F32; lane_count] = [0.0; lane_count],

  // This is 0 in a vacant lane.
  steps_left: [i32; lane_count] = [0; lane_count],

  // Has a bit for each lane that holds a particle.
  live: u16 = 0,

  // The lanes that burst when they land, and those that did in the last step. Until a lane that has
  // burst is refilled, its velocity holds the normal of the surface that it hit.
  fragile: u16 = 0,
  burst: u16 = 0,
  life: [i32; lane_count] = [1; lane_count],
  id: [u64; lane_count] = [0; lane_count],
}

// What a Block takes in memory, rounded up. The language can't say, so this has to grow by hand
// whenever Block does.
const block_bytes = 64 * lane_count + 32

// An allowance for a Pool's own fields.
const pool_bytes = 64

pub data Newborn {
  id: u64,
  position: Point,
  velocity: Point,
  drag: F32,
  stream: u32,
  life: i32,
  first_move: F32,
  is_fragile: Bool,
}

// Where a particle burst.
pub data Landing { id: u64, position: Point, normal: Point }

fn Block.put(edit self, lane: Lane, newborn: Newborn) {
  @position.set(lane, newborn.position)
  @velocity.set(lane, newborn.velocity)
  @drag[lane] = newborn.drag
  @gust.set(lane, Point {})
  @stream[lane] = newborn.stream
  @next_move[lane] = newborn.first_move
  @previous.set(lane, newborn.position)
  @airtime[lane] = 0.0
  @steps_left[lane] = newborn.life
  @live |= u16(1) << lane
  @fragile = (@fragile & ~(u16(1) << lane)) | (u16(newborn.is_fragile) << lane)
  @life[lane] = newborn.life
  @id[lane] = newborn.id
}

pub inline fn Block.burst_lane(edit self, lane: Lane) {
  @steps_left[lane] = 0
  @live &= ~(u16(1) << lane)
  @burst |= u16(1) << lane
}

// The counts are of every birth since the effect began.
pub data Pool { blocks: List<Block> = [], born: Int = 0, skipped: Int = 0 }

pub fn Pool.live_count(self) -> Size { @blocks.sum(block => Int(block.live.count_ones())) }

// Where particles burst in the last step. A refill overwrites these.
pub fn Pool.landings(self) -> List<Landing> {
  var landings = List<Landing>()
  for block in @blocks {
    each_lane(block.burst, lane => landings.push(Landing {
      id: block.id[lane],
      position: block.position.at(lane),
      normal: block.velocity.at(lane),
    }))
  }

  landings
}

// The memory that a copy of the pool takes. The allocator rounds a small list up by as much as a
// quarter, and a large one to whole pages.
pub fn Pool.bytes(self) -> Size {
  exact = @blocks.size * block_bytes
  pool_bytes + exact + min(exact / 4, 64 << 10)
}

// Puts `count` particles in the first vacant lanes, and then frees the blocks that are still empty.
pub fn Pool.refill(edit self, count: Size, nth_newborn: fn(Size) -> Newborn) {
  var at: Size = 0
  for nth in 0..count {
    while at < @blocks.size and @blocks[at].live == u16.max_value() { at += 1 }
    if at == @blocks.size { @blocks.push(Block {}) }
    edit block = @blocks[at]
    block.put(masks.first_set_bit(u64(~block.live)), nth_newborn(nth))
  }

  @born += count
  @blocks.retain(block => block.live != 0)
}
