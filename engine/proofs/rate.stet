// Defines, for proofs, what a rate's keys add up to, and shows that the total never falls.
part of rate

pub spec fn are_in_order(keys: [Keyframe<F32>]) -> Bool {
  every at, key in keys {
    every earlier in 0..at { keys[earlier].frame < key.frame }
  }
}

// How many particles are due before a step, if the count doesn't run out.
pub spec fn due_at_rate(
  keys: [Keyframe<F32>],
  start: Int,
  step: Int,
  steps_per_frame: u8,
  frames_per_second: F32,
) -> Int {
  claim result >= 0

  total = poured(keys, steps_per_frame, step) - poured(keys, steps_per_frame, start)
  particles_in(total, 2 * units(frames_per_second) * steps_per_frame)
}

// How many particles' numbers a total has gone above.
spec fn particles_in(total: Int, per_particle: Int) -> Int {
  rounded_up(max(total, 0), per_particle)
}

// The total from frame 0 to the start of a step.
spec fn poured(keys: [Keyframe<F32>], steps_per_frame: u8, step: Int) -> Int {
  range_list(0, keys.size + 1).sum(at => poured_before_key(keys, at, steps_per_frame, step))
}

// The part of that from the stretch which ends at a key, or from the one after the last.
spec fn poured_before_key(keys: [Keyframe<F32>], at: Int, steps_per_frame: u8, step: Int) -> Int {
  from = keys.get(at - 1) else {
    first = keys.get(at) else return 0
    return 2 * units(first.value) * min(step, first.frame * steps_per_frame)
  }

  done = max(step - from.frame * steps_per_frame, 0)
  to = keys.get(at) else return 2 * units(from.value) * done
  whole = max((to.frame - from.frame) * steps_per_frame, 1)
  area(units(from.value), units(to.value), from.ease, min(done, whole), whole)
}

// Twice the integral of an eased rate over `done` of its steps, rounded up.
spec fn area(from: Int, to: Int, ease: Ease, done: Int, whole: Int) -> Int {
  opaque

  2 * from * done + match ease {
    :linear => rounded_up((to - from) * done * done, whole)
    :smooth =>
      rounded_up((to - from) * (2 * whole - done) * (done * done * done), whole * whole * whole)
    :hold => 0
  }
}

spec fn rounded_up(top: Int, bottom: Int) -> Int {
  opaque

  if bottom > 0 { top.ceil_div(bottom) } else { 0 }
}

spec fn units(per_second: F32) -> Int {
  opaque

  claim result >= 0

  scaled = F64(per_second) * half_of_the_bits
  high = scaled.to_int(low: 0) else return 0
  (high << 32) + (((scaled - F64(high)) * half_of_the_bits).ceil().to_int(low: 0) else 0)
}

// Whether the totals are of the stretches before each key.
spec fn are_totals_of(totals: [i128], keys: [Keyframe<F32>], steps_per_frame: u8) -> Bool {
  totals.size == keys.size + 1 and every at, total in totals {
    total == range_list(0, at).sum(done => whole_stretch(keys, done, steps_per_frame))
  }
}

spec fn whole_stretch(keys: [Keyframe<F32>], at: Int, steps_per_frame: u8) -> Int {
  to = keys.get(at) else return 0
  poured_before_key(keys, at, steps_per_frame, to.frame * steps_per_frame)
}

proof fn area_at_ends(from: Int, to: Int, ease: Ease, whole: Int) {
  require whole >= 1
  claim area(from, to, ease, 0, whole) == 0
  claim area(from, to, ease, whole, whole) == (from + if ease is :hold { from } else { to }) * whole
}

proof fn poured_splits(keys: [Keyframe<F32>], passed: Int, steps_per_frame: u8, step: Int) {
  require are_in_order(keys), steps_per_frame > 0, 0 <= passed <= keys.size
  require passed == 0 or keys[passed - 1].frame * steps_per_frame <= step
  require passed == keys.size or step < keys[passed].frame * steps_per_frame
  claim poured(keys, steps_per_frame, step)
    == range_list(0, passed).sum(at => whole_stretch(keys, at, steps_per_frame))
      + poured_before_key(keys, passed, steps_per_frame, step)

  prove every at in 0..passed {
    poured_before_key(keys, at, steps_per_frame, step) == whole_stretch(keys, at, steps_per_frame)
  }

  prove every at in passed + 1..keys.size + 1 {
    poured_before_key(keys, at, steps_per_frame, step) == 0
  }

  prove range_list(passed + 1, keys.size + 1)
      .sum(at => poured_before_key(keys, at, steps_per_frame, step))
    == 0
}

// No particle that was due is ever taken back, so a step's count of births is never negative.
pub proof fn never_falls(
  keys: [Keyframe<F32>],
  start: Int,
  step: Int,
  later: Int,
  steps_per_frame: u8,
  frames_per_second: F32,
) {
  require step <= later
  claim due_at_rate(keys, start, step, steps_per_frame, frames_per_second)
    <= due_at_rate(keys, start, later, steps_per_frame, frames_per_second)

  prove every at in 0..keys.size + 1 {
    poured_before_key(keys, at, steps_per_frame, step)
      <= poured_before_key(keys, at, steps_per_frame, later)
  } by {
    stretch_never_falls(keys, at, steps_per_frame, step, later)
  }

  prove poured(keys, steps_per_frame, step) <= poured(keys, steps_per_frame, later)
}

// Nothing comes due while a rate stays at 0 from one of its keys to the next, or from its last on.
pub proof fn zero_releases_nothing(
  keys: [Keyframe<F32>],
  at: Size,
  start: Int,
  step: Int,
  later: Int,
  steps_per_frame: u8,
  frames_per_second: F32,
) {
  require are_in_order(keys), steps_per_frame > 0, at < keys.size, keys[at].value == 0.0
  require keys[at].frame * steps_per_frame <= step <= later
  require if keys.get(at + 1) is some(next) {
    later <= next.frame * steps_per_frame and (keys[at].ease is :hold or next.value == 0.0)
  }

  claim due_at_rate(keys, start, step, steps_per_frame, frames_per_second)
    == due_at_rate(keys, start, later, steps_per_frame, frames_per_second)

  prove units(keys[at].value) == 0
  prove if keys.get(at + 1) is some(next) and next.value == 0.0 { units(next.value) == 0 }
  prove every other in 0..keys.size + 1 {
    poured_before_key(keys, other, steps_per_frame, step)
      == poured_before_key(keys, other, steps_per_frame, later)
  }
}

// What's due before a key doesn't depend on that key's ease, or on any later key.
pub proof fn later_keys_make_no_difference(
  a: [Keyframe<F32>],
  b: [Keyframe<F32>],
  at: Size,
  start: Int,
  step: Int,
  steps_per_frame: u8,
  frames_per_second: F32,
) {
  require are_in_order(a), are_in_order(b), steps_per_frame > 0, at < a.size, at < b.size
  require identical(a[..at], b[..at]), identical(Keyframe { ..a[at], ease: b[at].ease }, b[at])
  require step <= a[at].frame * steps_per_frame
  claim due_at_rate(a, start, step, steps_per_frame, frames_per_second)
    == due_at_rate(b, start, step, steps_per_frame, frames_per_second)

  if step <= start {
    never_falls(a, start, step, start, steps_per_frame, frames_per_second)
    never_falls(b, start, step, start, steps_per_frame, frames_per_second)
    return
  }

  prove every early in [start, step] {
    poured(a, steps_per_frame, early) == poured(b, steps_per_frame, early)
  } by {
    poured_up_to_key(a, at, steps_per_frame, early)
    poured_up_to_key(b, at, steps_per_frame, early)
    prove every other in 0..at + 1 {
      poured_before_key(a, other, steps_per_frame, early)
        == poured_before_key(b, other, steps_per_frame, early)
    }
  }
}

proof fn poured_up_to_key(keys: [Keyframe<F32>], last: Size, steps_per_frame: u8, step: Int) {
  require are_in_order(keys), last < keys.size, step <= keys[last].frame * steps_per_frame
  claim poured(keys, steps_per_frame, step)
    == range_list(0, last + 1).sum(at => poured_before_key(keys, at, steps_per_frame, step))

  prove every at in last + 1..keys.size + 1 {
    poured_before_key(keys, at, steps_per_frame, step) == 0
  }

  prove range_list(last + 1, keys.size + 1)
      .sum(at => poured_before_key(keys, at, steps_per_frame, step))
    == 0
}

proof fn stretch_never_falls(
  keys: [Keyframe<F32>],
  at: Int,
  steps_per_frame: u8,
  step: Int,
  later: Int,
) {
  require step <= later
  claim poured_before_key(keys, at, steps_per_frame, step)
    <= poured_before_key(keys, at, steps_per_frame, later)

  if keys.get(at - 1) is some(from) and keys.get(at) is some(to) {
    (first, whole) =
      (from.frame * steps_per_frame, max((to.frame - from.frame) * steps_per_frame, 1))
    (x, y) = (min(max(step - first, 0), whole), min(max(later - first, 0), whole))
    area_never_falls(units(from.value), units(to.value), from.ease, x, y, whole)
  }
}

proof fn area_never_falls(from: Int, to: Int, ease: Ease, x: Int, y: Int, whole: Int) {
  require from >= 0, to >= 0, 0 <= x <= y <= whole, whole >= 1
  claim area(from, to, ease, x, whole) <= area(from, to, ease, y, whole)

  match ease {
    :linear => blend_never_falls(from, to, x, y, x * x, y * y, whole)
    :smooth => {
      smooth_gain_is_bounded(x, y, whole)
      blend_never_falls(
        from,
        to,
        x,
        y,
        (2 * whole - x) * (x * x * x),
        (2 * whole - y) * (y * y * y),
        whole * whole * whole,
      )
    }
    :hold => {}
  }
}

// If the share that goes to `to` grows, and by no more than the time does, then so does the area.
proof fn blend_never_falls(from: Int, to: Int, x: Int, y: Int, at_x: Int, at_y: Int, scale: Int) {
  require from >= 0, to >= 0, scale >= 1, 0 <= at_y - at_x <= 2 * (y - x) * scale
  claim 2 * from * x + rounded_up((to - from) * at_x, scale)
    <= 2 * from * y + rounded_up((to - from) * at_y, scale)

  prove (to - from) * at_x <= (to - from) * at_y + 2 * from * (y - x) * scale
}

proof fn smooth_gain_is_bounded(x: Int, y: Int, whole: Int) {
  require 0 <= x <= y <= whole
  claim 0
    <= (2 * whole - y) * (y * y * y) - (2 * whole - x) * (x * x * x)
    <= 2 * (y - x) * (whole * whole * whole)

  // The curve is the same when it's turned upside down and run backward.
  smooth_gain_rises(x, y, whole)
  smooth_gain_rises(whole - y, whole - x, whole)
}

proof fn smooth_gain_rises(x: Int, y: Int, whole: Int) {
  require 0 <= x <= y <= whole
  claim (2 * whole - x) * (x * x * x) <= (2 * whole - y) * (y * y * y)

  // The difference is a product of two terms that can't be negative.
  slope = (2 * whole - x - y) * (x * x + y * y) + 2 * whole * (x * y)
  prove (2 * whole - y) * (y * y * y) - (2 * whole - x) * (x * x * x) == (y - x) * slope
}
