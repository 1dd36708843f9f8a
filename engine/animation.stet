// What an emitter's keys give each of its particles, at the moment when that one is due.
import ./curve { Curve }
import ./effect { Emitter }
import ./geometry { Point }
import ./keyframes { Keyframe, stretch_at }
import ./lanes { Points }
import ./page { Particles, litter_size }
import ./stage { Stage }

pub type Animation {
  path: List<Keyframe<Point>>,

  // The curve that starts at each of the path's keys. This is empty unless the path is curved.
  curves: List<Curve?>,
  inherit: F32,
  aim: List<Keyframe<F32>>,
  steps_per_frame: u8,
  steps_per_second: F32,
}

// This is none if the emitter has nothing to animate.
pub fn Animation.of(emitter: Emitter, stage: Stage) -> Animation? {
  Emitter { path, inherit, aim, .. } = emitter
  Stage { steps_per_frame, steps_per_second, .. } = stage
  if path.is_empty() and aim.is_empty() { return none }
  curves = List.filled_by(if emitter.curved { path.size } else { 0 }, at => Curve.of(path, at))
  Animation { path, curves, inherit, aim, steps_per_frame, steps_per_second }
}

// Puts the rectangles of some particles that are due at a step on the path.
pub inline fn Animation.place(
  self,
  edit middles: Points<litter_size>,
  born: Particles<litter_size>,
  step: Int,
) {
  path = stretch_at(@path, step, @steps_per_frame) else return
  if @curves.get(path.keys_passed - 1) is some(some(curve)) {
    for lane in 0..litter_size {
      middles.set(lane, curve.point(path.progress(delay_of(born, lane))))
    }

    return
  }

  // As one loop, these two wouldn't use vectors.
  var shares = [0.0; litter_size]
  for lane in 0..litter_size { shares[lane] = path.share(delay_of(born, lane)) }

  (across, down) = (F64(path.to.x) - path.from.x, F64(path.to.y) - path.from.y)
  for lane, share in shares {
    middles.set(lane, Point(F32(path.from.x + across * share), F32(path.from.y + down * share)))
  }
}

// Adds their share of the path's velocity.
pub inline fn Animation.fling(self, edit born: Particles<litter_size>, step: Int) {
  if @inherit == 0.0 { return }
  path = stretch_at(@path, step, @steps_per_frame) else return
  if @curves.get(path.keys_passed - 1) is some(some(curve)) {
    scale = F64(@inherit) * @steps_per_second / F64(path.steps)
    for lane in 0..litter_size {
      inherited = curve.velocity(path.progress(delay_of(born, lane)), scale)
      born.velocity.set(lane, born.velocity.at(lane) + inherited)
    }

    return
  }

  way = (path.to - path.from) * @inherit
  for lane in 0..litter_size {
    per_second = F32(path.pace(delay_of(born, lane)) * @steps_per_second)
    born.velocity.set(lane, born.velocity.at(lane) + way * per_second)
  }
}

// Adds the aim to the directions of some particles that are due at a step.
pub inline fn Animation.turn(
  self,
  edit directions: [F32; litter_size],
  born: Particles<litter_size>,
  step: Int,
) {
  aim = stretch_at(@aim, step, @steps_per_frame) else return
  for lane in 0..litter_size {
    degrees = aim.from + (F64(aim.to) - aim.from) * aim.share(delay_of(born, lane))

    // Whole turns would use up the precision of an F32.
    directions[lane] += F32(degrees - 360.0 * (degrees / 360.0).round_half_even())
  }
}

// How much of its first step is over when a particle is due.
inline fn delay_of(born: Particles<litter_size>, lane: Int) -> F64 {
  1.0 - F64(born.next_move[lane])
}
