// When each of an emitter's particles is due. Its nth is due nth * steps / count steps after the
// start. That's worked out afresh from integers, so no rounding builds up over a long shot.
import ./effect { Emitter }

pub type Release {
  start: Size,
  steps: Size,
  count: u32,

  // The low bits of steps / count.
  whole_steps: u32 = 0,

  // This is steps % count, and then the first 64 bits of that divided by count, rounded up. Vectors
  // can't divide integers, and multiplying by those bits is exact for any u32.
  spare_steps: u32 = 0,
  high_bits: u32 = 0,
  low_bits: u32 = 0,
}

pub fn Release.of(emitter: Emitter, steps_per_frame: u8) -> Release {
  count = emitter.count
  start = Int(emitter.start_frame) * steps_per_frame
  steps = Int(emitter.duration) * steps_per_frame
  if count == 0 { return Release { start, steps, count } }

  spare_steps = u32(steps % count)
  shifted = u64(spare_steps) << 32
  low_bits = u32(((shifted % count) << 32).ceil_div(count))
  Release {
    start,
    steps,
    count,
    whole_steps: u32.wrap(steps / count),
    spare_steps,
    high_bits: u32(shifted / count),
    low_bits,
  }
}

// Counts the particles that are due before a step.
pub fn Release.due_before(self, step: Int) -> Size {
  elapsed = step - @start
  if elapsed <= 0 { return 0 }
  if elapsed >= @steps { return @count }
  Int(@count).mul_div(elapsed, @steps, :ceiling) else never
}

// The steps from the nth particle's birth to a step in its life. The terms may wrap, but a life
// fits.
pub inline fn Release.age_at(self, step: Int, nth: u32) -> i32 {
  i32.wrap(u32.wrap(step - @start) -% nth *% @whole_steps -% @carried(nth))
}

// How much of its first step the nth particle is there for.
pub inline fn Release.first_move(self, nth: u32) -> F32 {
  // The products may wrap, but their difference is less than the count.
  remainder = nth *% @spare_steps -% @carried(nth) *% @count
  1.0 - F32(remainder) / F32(@count)
}

// This is nth * spare_steps / count.
inline fn Release.carried(self, nth: u32) -> u32 {
  u32((u64(nth) * @high_bits + ((u64(nth) * @low_bits) >> 32)) >> 32)
}
