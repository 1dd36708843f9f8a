// What an emitter's keys give each of its particles, at the moment when that one is due.
import ./effect { Emitter }
import ./keyframes { Keyframe, stretch_at }
import ./page { Particles, litter_size }
import ./stage { Stage }

pub type Animation { aim: List<Keyframe<F32>>, steps_per_frame: u8 }

// This is none if the emitter has nothing to animate.
pub fn Animation.of(emitter: Emitter, stage: Stage) -> Animation? {
  if emitter.aim.is_empty() { return none }
  Animation { aim: emitter.aim, steps_per_frame: stage.steps_per_frame }
}

// Adds the aim to the directions of some particles that are due at a step.
pub inline fn Animation.turn(
  self,
  edit directions: [F32; litter_size],
  born: Particles<litter_size>,
  step: Int,
) {
  aim = stretch_at(@aim, step, @steps_per_frame) else return
  for lane in 0..litter_size {
    degrees = aim.from + (F64(aim.to) - aim.from) * aim.share(delay_of(born, lane))

    // Whole turns would use up the precision of an F32.
    directions[lane] += F32(degrees - 360.0 * (degrees / 360.0).round_half_even())
  }
}

// How much of its first step is over when a particle is due.
inline fn delay_of(born: Particles<litter_size>, lane: Int) -> F64 {
  1.0 - F64(born.next_move[lane])
}
