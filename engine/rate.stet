// Adds up a keyframed rate. The total is worked out afresh for each step, and in integers. Floats
// could make it fall from one step to the next, or release a particle just as the rate came to 0.
part proofs/rate

import ./geometry { larger }
import ./keyframes { Ease, Keyframe, Stretch, stretch_at }
import ./page { litter_size }

// A rate is counted in 2^-64ths of a particle a second, which is exact for any above 2^-41. A total
// is those times half steps, so that a whole stretch's is exact too. That takes up to 125 bits.
const half_of_the_bits = 4_294_967_296.0

// A due moment is found to so many bits of a step, which are all that a first move can hold.
const moment_bits = 24
const shortest_delay = 1.0 / F64(1 << moment_bits)

pub type Rate {
  keys: List<Keyframe<F32>>,
  steps_per_frame: u8,

  // The totals at frame 0 and at each key. None depends on a later key.
  totals: List<i128>,
  at_start: i128,
  per_particle: i128 where it > 0,
}
  claim not @keys.is_empty() and are_in_order(@keys) and @steps_per_frame > 0
  claim are_totals_of(@totals, @keys, @steps_per_frame)

pub spec fn Rate.count_before(self, step: Int) -> Int {
  opaque

  claim result >= 0

  particles_in(poured(@keys, @steps_per_frame, step) - @at_start, @per_particle)
}

pub spec fn Rate.is_of(
  self,
  keys: [Keyframe<F32>],
  start: Int,
  steps_per_frame: u8,
  frames_per_second: F32,
) -> Bool {
  identical(@keys, keys)
    and @steps_per_frame == steps_per_frame
    and @at_start == poured(keys, steps_per_frame, start)
    and @per_particle == 2 * units(frames_per_second) * steps_per_frame
}

// `start` is the step that it's added up from. With no keys, there's none.
pub fn Rate.of(
  keys: [Keyframe<F32>],
  start: Size,
  steps_per_frame: u8,
  frames_per_second: F32,
) -> Rate? {
  require keys.is_empty() or steps_per_frame > 0
  require every at in 1..keys.size { keys[at - 1].frame < keys[at].frame }
  claim (result is none) == keys.is_empty()
  claim if result is some(rate) { rate.is_of(keys, start, steps_per_frame, frames_per_second) }

  if keys.is_empty() { return none }
  totals = totals_of(keys, steps_per_frame)
  Rate {
    keys,
    steps_per_frame,
    at_start: total_at(keys, totals, steps_per_frame, start),
    totals,
    per_particle: 2 * units_of(frames_per_second) * steps_per_frame,
  }
}

// How many particles are due before a step, if the count doesn't run out.
pub fn Rate.due_before(self, step: Int) -> Int {
  claim result == @count_before(step)

  total = max(@total_before(step), 0)
  Int(total.div_round(@per_particle, :ceiling) else never)
}

fn Rate.total_before(self, step: Int) -> i128 {
  total_at(@keys, @totals, @steps_per_frame, step) - @at_start
}

// How much of a step each of the particles from `first` on is there for, if it's due in that step.
pub simd fn Rate.first_moves(self, step: Int, first: u32) -> [F32; litter_size] {
  // How many particles' worth the step has to release before each one is due. The whole ones are
  // added up first, so that the rounding is the same whichever lane a particle gets.
  lead = @per_particle * first - @total_before(step)
  (whole, part) = (F64(lead / @per_particle), F64(lead % @per_particle) / F64(@per_particle))
  var waits = [0.0; litter_size], delays = [0.0; litter_size]
  for lane in 0..litter_size { waits[lane] = (whole + F64(i32(lane))) + part }

  (a, b, c, d) = @release_during(step)
  var stride = 0.5
  for _ in 0..moment_bits {
    for lane in 0..litter_size {
      delay = delays[lane] + stride
      released = delay * (a + delay * (b + delay * (c + delay * d)))
      delays[lane] = if released <= waits[lane] { delay } else { delays[lane] }
    }

    stride *= 0.5
  }

  // Just those that are due at the very start have a whole move, which is how a path tells them.
  var moves = [F32(0.0); litter_size]
  for lane in 0..litter_size {
    delay = larger(F32(delays[lane]), F32(shortest_delay))
    moves[lane] = if waits[lane] > 0.0 { 1.0 - delay } else { 1.0 }
  }

  moves
}

// What's been released by a share t of a step is at + bt^2 + ct^3 + dt^4 particles. Every ease is a
// cubic, so those four follow from the rate and its slope at both ends of the step.
fn Rate.release_during(self, step: Int) -> (F64, F64, F64, F64) {
  stretch = stretch_at(@keys, step, @steps_per_frame) else panic("a rate has a key")
  (from, to) = (@per_step(stretch.from), @per_step(stretch.to))
  (before, after) = ((to - from) * stretch.share(0.0), (to - from) * stretch.share(1.0))
  (slope_before, slope_after) = ((to - from) * stretch.pace(0.0), (to - from) * stretch.pace(1.0))
  (
    from + before,
    slope_before / 2.0,
    (after - before) - (2.0 * slope_before + slope_after) / 3.0,
    (slope_before + slope_after) / 4.0 - (after - before) / 2.0,
  )
}

fn Rate.per_step(self, per_second: F32) -> F64 {
  F64(2 * units_of(per_second)) / F64(@per_particle)
}

fn totals_of(keys: [Keyframe<F32>], steps_per_frame: u8) -> List<i128> {
  proved require are_in_order(keys) and steps_per_frame > 0
  claim are_totals_of(result, keys, steps_per_frame)

  var totals: List<i128> = [0]
  for at, to in keys {
    invariant totals.size == at + 1
    invariant every passed, total in totals {
      total == range_list(0, passed).sum(done => whole_stretch(keys, done, steps_per_frame))
    }

    from = keys.get(at - 1) else Keyframe(0, to.value)
    steps = (Int(to.frame) - from.frame) * steps_per_frame
    end = if from.ease is :hold { from.value } else { to.value }
    proof if at > 0 {
      area_at_ends(units(from.value), units(to.value), from.ease, steps)
    }

    totals.push(totals[at] + (units_of(from.value) + units_of(end)) * steps)
  }

  totals
}

// The total from frame 0 to the start of a step.
fn total_at(keys: [Keyframe<F32>], totals: [i128], steps_per_frame: u8, step: Int) -> i128 {
  proved require are_in_order(keys) and steps_per_frame > 0
  proved require are_totals_of(totals, keys, steps_per_frame)
  claim result == poured(keys, steps_per_frame, step)

  stretch = stretch_at(keys, step, steps_per_frame) else panic("a rate has a key")
  proof poured_splits(keys, stretch.keys_passed, steps_per_frame, step)
  totals[stretch.keys_passed] + total_along(stretch)
}

// It's rounded up, so that the slightest rate is enough to release a particle that's waiting.
fn total_along(stretch: Stretch<F32>) -> i128 {
  claim if stretch.steps >= 1 {
    result
      == area(units(stretch.from), units(stretch.to), stretch.ease, stretch.elapsed, stretch.steps)
  }

  (from, to) = (units_of(stretch.from), units_of(stretch.to))
  (done, whole) = (i128(stretch.elapsed), i128(stretch.steps))
  gain = match stretch.ease {
    :linear => share_of((to - from) * done, done, whole)
    :smooth => share_of((to - from) * (2 * whole - done), done * done * done, whole * whole * whole)
    :hold => 0
  }

  2 * from * done + gain
}

// The product may take more than 128 bits.
fn share_of(amount: i128, part: i128, whole: i128) -> i128 {
  claim if whole >= 1 { result == rounded_up(amount * part, whole) }

  amount.mul_div(part, whole, :ceiling) else panic("a stretch has a step, and a checked rate fits")
}

// This rounds up too, so that only a rate of 0 releases nothing.
fn units_of(per_second: F32) -> i128 {
  claim result == units(per_second)

  scaled = F64(per_second) * half_of_the_bits
  high = scaled.to_int(low: 0) else panic("a checked rate isn't negative or huge")
  low = ((scaled - F64(high)) * half_of_the_bits).ceil().to_int(low: 0)
    else panic("it's a fraction")
  (i128(high) << 32) + low
}
