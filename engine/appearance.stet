// What a lane's particle looks like. Its color, size and spin are drawn from its id for each frame
// that's shown, so they take no room in checkpoints and no time in a jump.
import ./chance { fraction_of, lane_stream_step, scrambled }
import ./effect { Look }
import ./geometry { Point }
import ./page { Block, Lane }

type Draw = color | size | angle | spin

inline fn draw(block: Block, lane: Lane, which: Draw) -> u32 {
  scrambled(u32.wrap(block.id[lane]) +% u32(Int(which)) *% lane_stream_step)
}

pub inline fn age(block: Block, lane: Lane) -> F32 {
  1.0 - F32(block.steps_left[lane]) / F32(block.life[lane])
}

// The place of the particle's color in its look's list.
pub inline fn color_index(block: Block, lane: Lane, color_count: u32) -> u32 {
  u32((u64(draw(block, lane, :color)) * color_count) >> 32)
}

pub inline fn size(block: Block, lane: Lane, look: Look) -> F32 {
  scale = 1.0 + (look.end_scale - 1.0) * age(block, lane)
  look.size.at(fraction_of(draw(block, lane, :size))) * scale
}

pub inline fn angle(block: Block, lane: Lane, look: Look) -> F32 {
  spin = look.spin.at(fraction_of(draw(block, lane, :spin)))
  360.0 * fraction_of(draw(block, lane, :angle)) + spin * block.airtime[lane]
}

pub inline fn streak_from(block: Block, lane: Lane, shutter: F32) -> Point {
  position = block.position.at(lane)
  position + (block.previous.at(lane) - position) * shutter
}
