// Rounds off a path's corners. Editing after a key must never change a frame before it, so unlike
// the usual splines, this one never looks past the key that it's heading for.
part proofs/curve

import ./geometry { Point }
import ./keyframes { Keyframe }

// A Point in 64 bits, since a long stretch has very many births on it.
data Vector { x: F64 = 0.0, y: F64 = 0.0 }

Vector is vector

inline fn Vector.of(point: Point) -> Vector { Vector { x: point.x, y: point.y } }

inline fn Vector.rounded(self) -> Point { Point(F32(@x), F32(@y)) }

fn Vector.length(self) -> F64 { (@x * @x + @y * @y).sqrt() }

// The straight way along a linear stretch.
data Chord { from: Vector, way: Vector, frames: F64 }

// This is none unless a linear stretch starts at that key.
fn chord_at(keys: [Keyframe<Point>], at: Int) -> Chord? {
  (from, to) = (try keys.get(at), try keys.get(at + 1))
  if from.ease is not :linear { return none }
  Chord {
    from: Vector.of(from.value),
    way: Vector.of(to.value) - Vector.of(from.value),
    frames: F64(to.frame) - F64(from.frame),
  }
}

// What a curve has added to its chord's velocity when it arrives, in lengths per stretch. That
// gives it the velocity of a parabola through the last three keys. It's never longer than the
// chord, so a curve doesn't arrive backward, and one between two equal keys comes to rest.
fn Chord.arrival(self, before: Chord) -> Vector {
  change = @way - before.way * (@frames / before.frames)
  extra = change * (@frames / (@frames + before.frames))
  if extra.length() > @way.length() { extra * (@way.length() / extra.length()) } else { extra }
}

// A chord with a swerve at each end. Neither swerve moves a key, or changes the velocity at the
// other end. They stray by at most 4/27 of departure / haste, and 4/27 of arrival, which together
// is 4/9 of the longer of this chord and the one before.
pub type Curve {
  from: Vector,
  way: Vector,

  // What's added to the chord's velocity at each end, in lengths per stretch.
  departure: Vector,
  arrival: Vector,

  // The first swerve is over after 1 / haste of the stretch. If that's 1, the curve is a cubic.
  haste: F64,
}

// The curve from a key to the next, or none if that stretch stays as it is. The first of a run
// does, since it would if the run ended there. The keys must be in order.
pub fn Curve.of(keys: [Keyframe<Point>], at: Int) -> Curve? {
  (before, chord) = (try chord_at(keys, at - 1), try chord_at(keys, at))
  incoming =
    before.way + (chord_at(keys, at - 2).map(earlier => before.arrival(earlier)) else Vector {})
  departure = incoming * (chord.frames / before.frames) - chord.way

  // After a much quicker stretch, a cubic would swing wide, so the swerve is over sooner.
  most = 2.0 * max(before.way.length(), chord.way.length())
  haste = if departure.length() > most { departure.length() / most } else { 1.0 }
  Curve { from: chord.from, way: chord.way, departure, arrival: chord.arrival(before), haste }
}

// `progress` is how much of the stretch's time is over, from 0 to 1.
pub inline fn Curve.point(self, progress: F64) -> Point {
  left = @swerve_left(progress)
  swerves = @departure * (left * left) - @arrival * (progress * (1.0 - progress))
  (@from + (@way + swerves) * progress).rounded()
}

// In lengths per stretch, times a scale.
pub inline fn Curve.velocity(self, progress: F64, scale: F64) -> Point {
  left = @swerve_left(progress)
  swerves =
    @departure * (left * (3.0 * left - 2.0)) + @arrival * (progress * (3.0 * progress - 2.0))
  ((@way + swerves) * scale).rounded()
}

// How much of the first swerve's time is still to come.
inline fn Curve.swerve_left(self, progress: F64) -> F64 {
  left = 1.0 - progress * @haste
  if left > 0.0 { left } else { 0.0 }
}
