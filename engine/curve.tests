import random

// Seven linear keys, whose timing and spacing are as uneven as an effect allows. Some are equal.
fn uneven_keys(seed: u32) -> List<Keyframe<Point>> {
  var rng = random.new(seed), frame = 0, place = Point {}
  List.filled_by(7, _ => {
    frame += 1 + rng.below([1, 9, 500, 600_000_000][rng.below(4)])
    size = [0.0, 1e-30, 1.0, 300.0, 2e6][rng.below(5)]
    if size > 0.0 {
      place = Point(F32((rng.float() - 0.5) * size), F32((rng.float() - 0.5) * size))
    }

    Keyframe(u32(frame), place)
  })
}

fn curve_at(keys: [Keyframe<Point>], at: Int) -> Curve {
  Curve.of(keys, at) else panic("it follows a linear stretch")
}

fn distance(a: Point, b: Point) -> F64 { (F64(a.x) - b.x).hypot(F64(a.y) - b.y) }

// The longer of a stretch and the one before.
fn longest(keys: [Keyframe<Point>], at: Int) -> F64 {
  max(distance(keys[at - 1].value, keys[at].value), distance(keys[at].value, keys[at + 1].value))
}

// Moments all along a stretch, and ever closer to its start, where a swerve can be very brief.
fn progresses() -> List<F64> {
  List.filled_by(41, nth => F64(nth) / 40.0) + List.filled_by(70, nth => 0.7.powi(nth))
}

test "only a linear stretch that follows another is bent" {
  var keys = List.filled_by(9, nth => Keyframe(u32(nth), Point(F32(nth * nth), 0.0)))
  (keys[2].ease, keys[4].ease) = (:smooth, :hold)
  expect List.filled_by(9, at => at).filter(at => Curve.of(keys, at) is not none) == [1, 6, 7]
}

test "keys on a parabola give that parabola, once two stretches have shown it" {
  keys = [0, 4, 7, 12, 14].map(frame => Keyframe(u32(frame), Point(F32(frame * frame), 0.0)))
  expect curve_at(keys, 2).point(0.4) == Point(81.0, 0.0)
  expect curve_at(keys, 3).point(0.5) == Point(169.0, 0.0)
}

test "a curve goes from its key to the next" (seed: u32) {
  (keys, at) = (uneven_keys(seed), each(1..6))
  curve = curve_at(keys, at)
  expect curve.point(0.0) == keys[at].value
  expect distance(curve.point(1.0), keys[at + 1].value) <= 1e-15 * longest(keys, at)
}

test "a curve leaves a key at the velocity that the path arrived with" (seed: u32) {
  expect_no_corner(uneven_keys(seed), each(1..6))
}

test "so does one whose velocity is too small for an F32" {
  expect_no_corner(uneven_keys(2_373_906_642), each(1..6))
}

fn expect_no_corner(keys: [Keyframe<Point>], at: Int) {
  // Both are in lengths per this stretch, and are scaled up so that the slowest doesn't underflow.
  scale = F64(1 << 40)
  ratio = F64(keys[at + 1].frame - keys[at].frame) / F64(keys[at].frame - keys[at - 1].frame)
  arriving = Curve.of(keys, at - 1).map(curve => curve.velocity(1.0, ratio * scale))
    else (keys[at].value - keys[at - 1].value) * F32(ratio * scale)
  expect distance(curve_at(keys, at).velocity(0.0, scale), arriving)
    <= 1e-6 * distance(arriving, Point {}) + 1e-15 * longest(keys, at) * scale
}

test "a curve's velocity is the rate at which its place changes, and has no jump" (seed: u32) {
  (keys, at) = (uneven_keys(seed), each(1..6))
  curve = Curve { ..curve_at(keys, at), from: Vector {} }
  for progress in progresses() + [1.0 / curve.haste] {
    // A hundredth of the first swerve's time, or of the time so far if that's longer.
    span = max(1.0 / curve.haste, progress) / 100.0
    (before, after) = (progress - span / 2.0, progress + span / 2.0)
    moved = curve.point(after) - curve.point(before)
    expect distance(moved, curve.velocity(progress, span)) <= 1e-4 * longest(keys, at)
    expect distance(curve.velocity(before, span), curve.velocity(after, span))
      <= 0.002 * longest(keys, at)
  }
}

test "a curve doesn't swing wide, however uneven the timing" (seed: u32) {
  (keys, at) = (uneven_keys(seed), each(1..6))
  (from, to) = (Vector.of(keys[at].value), Vector.of(keys[at + 1].value))

  // Starting from the origin keeps the rounding small beside the stretch's length.
  curve = Curve { ..curve_at(keys, at), from: Vector {} }
  for progress in progresses() {
    straight = ((to - from) * progress).rounded()
    expect distance(curve.point(progress), straight) <= 0.445 * longest(keys, at)
  }
}
