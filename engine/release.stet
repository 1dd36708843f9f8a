// When each of an emitter's particles is due. Unless it has a rate, its nth is due
// nth * steps / count steps after the start. That's worked out afresh from integers, so no rounding
// builds up over a long shot.
import ./effect { Effect, Emitter }
import ./geometry { smaller }
import ./rate { Rate, due_at_rate, never_falls }
import ./rounding { almost_one }

pub type Release {
  pub readonly start: Size,
  pub readonly steps: Size,
  pub readonly count: u32,
  pub readonly rate: Rate?,

  // The low bits of steps / count.
  whole_steps: u32 = 0,

  // This is steps % count, and then the first 64 bits of that divided by count, rounded up. Vectors
  // can't divide integers, and multiplying by those bits is exact for any u32.
  spare_steps: u32 = 0,
  high_bits: u32 = 0,
  low_bits: u32 = 0,

  // The longest first move of a particle that's due after the start of its step. With a path it
  // mustn't round up to 1, which would show the particle too soon.
  longest_late_move: F32 = 1.0,
}
  claim if @count > 0 {
    @whole_steps == @steps / @count % (1 << 32)
      and @spare_steps == @steps % @count
      and 0 <= ((Int(@high_bits) << 32) + @low_bits) * @count - (Int(@spare_steps) << 64) < @count
  }

pub spec fn Release.is_of(
  self,
  emitter: Emitter,
  steps_per_frame: u8,
  frames_per_second: F32,
) -> Bool {
  @count == emitter.count
    and @start == emitter.start_frame * steps_per_frame
    and @steps == emitter.duration * steps_per_frame
    and if @rate is some(rate) {
      not emitter.rate.is_empty()
        and rate.is_of(emitter.rate, @start, steps_per_frame, frames_per_second)
    } else {
      emitter.rate.is_empty()
    }
}

pub fn Release.of(emitter: Emitter, steps_per_frame: u8, frames_per_second: F32) -> Release {
  claim result.is_of(emitter, steps_per_frame, frames_per_second)

  count = emitter.count
  start = Int(emitter.start_frame) * steps_per_frame
  steps = Int(emitter.duration) * steps_per_frame
  rate = Rate.of(emitter.rate, start, steps_per_frame, frames_per_second)
  if count == 0 { return Release { start, steps, count, rate } }

  spare_steps = u32(steps % count)
  shifted = u64(spare_steps) << 32
  low_bits = u32(((shifted % count) << 32).ceil_div(count))
  Release {
    start,
    steps,
    count,
    rate,
    whole_steps: u32.wrap(steps / count),
    spare_steps,
    high_bits: u32(shifted / count),
    low_bits,
    longest_late_move: if emitter.path.is_empty() { 1.0 } else { almost_one },
  }
}

pub inline fn Release.is_even(self) -> Bool { @rate is none }

// The step at which the nth particle of an even release is due.
pub spec fn Release.step_of(self, nth: Int) -> Int {
  if @count == 0 { @start } else { @start + nth * @steps / @count }
}

// How many particles are due before a step.
pub spec fn Release.count_before(self, step: Int) -> Int {
  opaque

  claim 0 <= result <= @count
  claim if @is_even() {
    every nth in 0..@count { (nth < result) == (@step_of(nth) < step) }
  }

  if step <= @start { return 0 }
  if @rate is some(rate) { return min(rate.count_before(step), @count) }
  if step >= @start + @steps { return @count }
  (@count * (step - @start)).ceil_div(@steps)
}

pub inline fn Release.due_before(self, step: Int) -> Size {
  claim result == @count_before(step)

  elapsed = step - @start
  if elapsed <= 0 { return 0 }
  if @rate is some(rate) { return min(rate.due_before(step), @count) }
  if elapsed >= @steps { return @count }
  Int(@count).mul_div(elapsed, @steps, :ceiling) else never
}

// The steps from the nth particle's birth to a step in its life, if the release is even. The terms
// may wrap, but a life fits.
pub inline fn Release.age_at(self, step: Int, nth: u32) -> i32 {
  claim if nth < @count { result == i32.wrap(step - @step_of(nth)) }

  proof if nth < @count { quotient_splits(nth, @steps, @count) }
  prove if nth < @count { nth *% @whole_steps == nth * (@steps / @count) % (1 << 32) }

  i32.wrap(u32.wrap(step - @start) -% nth *% @whole_steps -% @carried(nth))
}

// How much of its first step the nth particle is there for, if the release is even.
pub inline fn Release.first_move(self, nth: u32) -> F32 {
  // The products may wrap, but their difference is less than the count.
  remainder = nth *% @spare_steps -% @carried(nth) *% @count
  move = smaller(1.0 - F32(remainder) / F32(@count), @longest_late_move)
  if remainder == 0 { 1.0 } else { move }
}

inline fn Release.carried(self, nth: u32) -> u32 {
  claim if @count > 0 { result == nth * @spare_steps / @count }

  spec fraction = (Int(@high_bits) << 32) + @low_bits
  proof if @count > 0 { fraction_is_exact(nth, @spare_steps, @count, fraction) }

  u32((u64(nth) * @high_bits + ((u64(nth) * @low_bits) >> 32)) >> 32)
}

// How many of an emitter's particles are due by a frame, in terms of its settings alone.
pub spec fn due_by(frame: Int, emitter: Emitter, effect: Effect) -> Int {
  opaque

  Effect { steps_per_frame, frames_per_second, .. } = effect
  if not emitter.rate.is_empty() {
    (start, end) = (emitter.start_frame * steps_per_frame, frame * steps_per_frame + 1)
    return min(
      due_at_rate(emitter.rate, start, end, steps_per_frame, frames_per_second),
      emitter.count,
    )
  }

  range_list(0, emitter.count).count(nth => {
    nth * (emitter.duration * steps_per_frame) / emitter.count
      <= (frame - emitter.start_frame) * steps_per_frame
  })
}

pub proof fn counts_by_frame(release: Release, emitter: Emitter, effect: Effect, frame: Int) {
  require release.is_of(emitter, effect.steps_per_frame, effect.frames_per_second)
  claim release.count_before(frame * effect.steps_per_frame + 1) == due_by(frame, emitter, effect)

  Effect { steps_per_frame, frames_per_second, .. } = effect
  (start, end) = (release.start, frame * steps_per_frame + 1)
  if not release.is_even() {
    if end <= start {
      never_falls(emitter.rate, start, end, start, steps_per_frame, frames_per_second)
    }

    return
  }

  due = release.count_before(frame * steps_per_frame + 1)
  prove range_list(due, emitter.count).count(nth => nth < due) == 0
  prove range_list(0, emitter.count).count(nth => nth < due) == due
  prove every nth in 0..emitter.count {
    (nth < due)
      == (nth * (emitter.duration * steps_per_frame) / emitter.count
        <= (frame - emitter.start_frame) * steps_per_frame)
  }
}

proof fn fraction_is_exact(nth: Int, spare: Int, count: Int, fraction: Int) {
  require 0 <= nth < 1 << 32, 0 <= spare < count < 1 << 32
  require 0 <= fraction * count - (spare << 64) < count
  claim (nth * fraction) >> 64 == nth * spare / count

  excess = fraction * count - (spare << 64)
  (quotient, remainder) = (nth * spare / count, nth * spare % count)
  prove 0 <= nth * excess < 1 << 64
  prove (nth * fraction - (quotient << 64)) * count == (remainder << 64) + nth * excess
}

proof fn quotient_splits(nth: Int, steps: Int, count: Int) {
  require nth >= 0, steps >= 0, count > 0
  claim nth * steps / count == nth * (steps / count) + nth * (steps % count) / count
}
