// Values that change over time. Before the first key and after the last, the value holds still.
//
// Keys are eased in two ways, which agree apart from rounding. Wind, swirls and drag use `eased`,
// in 32 bits, and an emitter's keys use a `Stretch`, in 64. Approved shots need both: putting
// either in place of the other changes 150 or more of those in approved/.
import ./geometry { Point }

// The ease says how the value gets from this key to the next.
pub data Keyframe<T: Plain> { frame: u32, value: T, ease: Ease = :linear }

pub type Ease = linear | smooth | hold

pub fn Keyframe.new(frame: u32, value: T, ease: Ease = :linear) -> Keyframe<T> {
  Keyframe { frame, value, ease }
}

pub fn number_at(keys: [Keyframe<F32>], frame: F64) -> F32? {
  value_at(keys, frame, (from, to, share) => from + (to - from) * share)
}

pub fn point_at(keys: [Keyframe<Point>], frame: F64) -> Point? {
  value_at(keys, frame, (from, to, share) => from + (to - from) * share)
}

// Returns the value at a frame, which may have a fraction, or none if there are no keys. The keys
// must be in order. `blend` returns the value that's a share of the way from one value to another.
fn value_at<T: Plain>(keys: [Keyframe<T>], frame: F64, blend: fn(T, T, F32) -> T) -> T? {
  passed = keys.partition_point(key => F64(key.frame) <= frame)
  from = keys.get(passed - 1) else return keys.first()?.value
  to = keys.get(passed) else return from.value
  progress = F32((frame - F64(from.frame)) / (F64(to.frame) - F64(from.frame)))
  blend(from.value, to.value, eased(from.ease, progress))
}

// `Stretch.share` is its twin in 64 bits.
fn eased(ease: Ease, progress: F32) -> F32 {
  match ease {
    :linear => progress
    :smooth => progress * progress * (3.0 - 2.0 * progress)
    :hold => 0.0
  }
}

// The way from one key to the next, as it stands at the start of a step. Before the first key and
// from the last on, it's a hold. It works in 64 bits, since a long one has very many births on it.
pub data Stretch<T: Plain> {
  keys_passed: Size,
  from: T,
  to: T,
  ease: Ease = :hold,

  // The steps since its key, or since frame 0 if it's before the first, and all that it takes.
  elapsed: Int,
  steps: Int = 1,
}

// Keys are on frames, so one stretch covers a whole step. Finding it by integers means that no
// rounding can take a birth across a key. With no keys, there's none.
pub fn stretch_at<T: Plain>(keys: [Keyframe<T>], step: Int, steps_per_frame: u8) -> Stretch<T>? {
  keys_passed = keys.partition_point(key => Int(key.frame) * steps_per_frame <= step)
  from = keys.get(keys_passed - 1) else {
    first = try keys.first()
    return Stretch { keys_passed, from: first.value, to: first.value, elapsed: step }
  }

  elapsed = step - Int(from.frame) * steps_per_frame
  to = keys.get(keys_passed)
    else return Stretch { keys_passed, from: from.value, to: from.value, elapsed }
  steps = (Int(to.frame) - from.frame) * steps_per_frame
  Stretch { keys_passed, from: from.value, to: to.value, ease: from.ease, elapsed, steps }
}

// How much of the stretch's time is over, when `delay` of the step is.
pub inline fn Stretch.progress(self, delay: F64) -> F64 { (F64(@elapsed) + delay) / F64(@steps) }

// How much of the way the value has gone by then. `eased` is its twin in 32 bits.
pub inline fn Stretch.share(self, delay: F64) -> F64 {
  progress = @progress(delay)
  match @ease {
    :linear => progress
    :smooth => progress * progress * (3.0 - 2.0 * progress)
    :hold => 0.0
  }
}

// How fast that share is growing, per step.
pub inline fn Stretch.pace(self, delay: F64) -> F64 {
  progress = @progress(delay)
  match @ease {
    :linear => 1.0 / F64(@steps)
    :smooth => 6.0 * progress * (1.0 - progress) / F64(@steps)
    :hold => 0.0
  }
}
