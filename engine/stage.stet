// What all of an effect's particles share. It holds nothing about any emitter.
import ./effect { Effect, Swirl }
import ./geometry { Point }
import ./keyframes { Keyframe }
import ./scenery { Scenery }

pub data Stage {
  frames_per_second: F32,
  steps_per_frame: u8,
  steps_per_second: F32,
  gravity: Point,
  wind: List<Keyframe<Point>>,
  swirls: List<Swirl>,
  drag: List<Keyframe<F32>>,
  scenery: Scenery,

  // It changes how the work is shared out, and never what a frame shows.
  runs_per_page: Size where it > 0,
}

pub fn Stage.of(effect: Effect, runs_per_page: Size) -> Stage {
  Stage {
    frames_per_second: effect.frames_per_second,
    steps_per_frame: effect.steps_per_frame,
    steps_per_second: effect.steps_per_second(),
    gravity: effect.gravity,
    wind: effect.wind,
    swirls: effect.swirls,
    drag: effect.drag,
    scenery: Scenery.of(effect.obstacles, effect.gravity),
    runs_per_page,
  }
}

// All but the emitters, and how long they play and how much room they have.
pub spec fn without_emitters(effect: Effect) -> Effect {
  Effect { ..effect, emitters: [], frame_count: 0, particle_limit: 0 }
}

// To a proof, this is none if making the stage panics.
pub fn known_stage(effect: Effect, runs_per_page: Size) -> Stage? {
  Stage.of(effect, runs_per_page)
}
