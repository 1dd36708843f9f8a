// All that's needed to launch, fly and draw one generation of an emitter's particles. It says
// nothing of the emitter's place in its effect, so it's the same whatever else is there.
import ./animation { Animation }
import ./chance
import ./color { Color, Gradient, gradient, shades_of }
import ./dynamics { Dynamics }
import ./effect { Emitter, Look, Motion }
import ./geometry { Point }
import ./release { Release }
import ./stage { Stage }

pub data Breed {
  // This is 0 for the emitter's own particles, 1 for their pieces, and so on.
  generation: Size,

  // When and where an emitter's own particles start.
  emitter_id: u64,
  release: Release,
  position: Point,
  width: F32,
  height: F32,

  // Pieces have neither.
  animation: Animation?,
  has_path: Bool,

  // How many there are for each of the generation before that bursts.
  pieces: u32,
  motion: Motion,
  steps_per_second: F32,
  dynamics: Dynamics,
  burst_chance: F32,
  look: Look,
  tints: Gradient,
  shades: List<Color>?,
}

pub fn Breed.of(emitter: Emitter, generation: Size, stage: Stage) -> Breed {
  require generation <= emitter.bursts.size
  claim result.generation == generation
    and result.release.is_of(emitter, stage.steps_per_frame, stage.frames_per_second)
  claim result.pieces == (emitter.bursts.get(generation - 1)?.count else 0)

  burst = emitter.bursts.get(generation - 1)
  (motion, look) = (burst?.motion else emitter.motion, burst?.look else emitter.look)
  tints = gradient(look.tints)
  Breed {
    generation,
    emitter_id: chance.emitter_id(emitter.name, emitter.seed),
    release: Release.of(emitter, stage.steps_per_frame, stage.frames_per_second),
    position: emitter.position,
    width: emitter.width,
    height: emitter.height,
    animation: if generation == 0 { Animation.of(emitter, stage) } else { none },
    has_path: generation == 0 and not emitter.path.is_empty(),
    pieces: burst?.count else 0,
    motion,
    steps_per_second: stage.steps_per_second,
    dynamics: Dynamics.of(stage, motion),
    burst_chance: emitter.bursts.get(generation)?.chance else 0.0,
    shades: shades_of(look.colors, tints),
    look,
    tints,
  }
}

pub inline fn Breed.flutters(self) -> Bool { @dynamics.flutters }

// Whether a particle's serial number is all that it takes to work out when it was due.
pub inline fn Breed.is_timed_by_serial(self) -> Bool { @generation == 0 and @release.is_even() }

// To a proof, this is none if there's no such generation.
pub fn known_breed(emitter: Emitter, generation: Size, stage: Stage) -> Breed? {
  if generation <= emitter.bursts.size { Breed.of(emitter, generation, stage) } else { none }
}
