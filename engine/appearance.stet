// What a lane's particle looks like. Its color, size and spin are drawn from its id for each frame
// that's shown, so they take no room in checkpoints and no time in a jump.
import ./breed { Breed }
import ./chance { fraction_of, lane_stream_step, scrambled }
import ./effect { Look }
import ./geometry { Point }
import ./lanes { mask_where }
import ./page { Block, Lane, lane_count }

type Draw = color | size | angle | spin

// Which of a block's live lanes are in its frame. A particle that's due later in the step would be
// ahead of its emitter's path, so it waits for the next frame.
pub inline fn shown_lanes(block: Block, live: u64, breed: Breed) -> u64 {
  claim result.count_ones() <= live.count_ones()

  if breed.has_path { live & mask_where(lane => block.next_move[lane] == 1.0) } else { live }
}

// The bits of each id that are used. They're narrowed in a loop of their own, so that the loops
// that use them get vectors of the full width.
pub inline fn seeds_of(block: Block) -> [u32; lane_count] {
  claim every lane, id in block.id { result[lane] == u32.wrap(id) }

  var seeds = [u32(0); lane_count]
  for lane in 0..lane_count { seeds[lane] = u32.wrap(block.id[lane]) }
  seeds
}

inline fn draw(seed: u32, which: Draw) -> u32 {
  scrambled(seed +% u32(Int(which)) *% lane_stream_step)
}

pub inline fn age_of(block: Block, lane: Lane) -> F32 {
  1.0 - F32(block.steps_left[lane]) / F32(block.life[lane])
}

// The place of the particle's color in its look's list.
pub inline fn color_index(seed: u32, color_count: u32) -> u32 {
  u32((u64(draw(seed, :color)) * color_count) >> 32)
}

pub inline fn size(seed: u32, age: F32, look: Look) -> F32 {
  scale = 1.0 + (look.end_scale - 1.0) * age
  look.size.at(fraction_of(draw(seed, :size))) * scale
}

pub inline fn angle(seed: u32, airtime: F32, look: Look) -> F32 {
  spin = look.spin.at(fraction_of(draw(seed, :spin)))
  360.0 * fraction_of(draw(seed, :angle)) + spin * airtime
}

pub inline fn streak_from(block: Block, lane: Lane, shutter: F32) -> Point {
  position = block.position.at(lane)
  position + (block.previous.at(lane) - position) * shutter
}
