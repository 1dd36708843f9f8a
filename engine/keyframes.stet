// Values that change over time. Before the first key and after the last, the value holds still.
import ./geometry { Point }

// The ease says how the value gets from this key to the next.
pub data Keyframe<T: Plain> { frame: u32, value: T, ease: Ease = :linear }

pub type Ease = linear | smooth | hold

pub fn Keyframe.new(frame: u32, value: T, ease: Ease = :linear) -> Keyframe<T> {
  Keyframe { frame, value, ease }
}

pub fn number_at(keys: [Keyframe<F32>], frame: F64) -> F32? {
  value_at(keys, frame, (from, to, share) => from + (to - from) * share)
}

pub fn point_at(keys: [Keyframe<Point>], frame: F64) -> Point? {
  value_at(keys, frame, (from, to, share) => from + (to - from) * share)
}

// Returns the value at a frame, which may have a fraction, or none if there are no keys. The keys
// must be in order. `blend` returns the value that's a share of the way from one value to another.
fn value_at<T: Plain>(keys: [Keyframe<T>], frame: F64, blend: fn(T, T, F32) -> T) -> T? {
  passed = keys.partition_point(key => F64(key.frame) <= frame)
  from = keys.get(passed - 1) else return keys.first()?.value
  to = keys.get(passed) else return from.value
  progress = F32((frame - F64(from.frame)) / (F64(to.frame) - F64(from.frame)))
  blend(from.value, to.value, eased(from.ease, progress))
}

fn eased(ease: Ease, progress: F32) -> F32 {
  match ease {
    :linear => progress
    :smooth => progress * progress * (3.0 - 2.0 * progress)
    :hold => 0.0
  }
}
