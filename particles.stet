// Sparks and confetti that an animator can scrub. Describe an Effect, make a Timeline of it, and
// ask for its frames in any order.

pub module

import ./engine/bounds
import ./engine/chance
import ./engine/checkpoints { Checkpoints, closest_spacing }
import ./engine/color
import ./engine/effect
import ./engine/frame
import ./engine/geometry
import ./engine/keyframes
import ./engine/plan { Plan, usual_runs_per_page }
import ./engine/validation
import ./engine/world { World }

pub type Effect = effect.Effect
pub type Emitter = effect.Emitter
pub type Burst = effect.Burst
pub type Motion = effect.Motion
pub type Look = effect.Look
pub type Obstacle = effect.Obstacle
pub type Shape = effect.Shape
pub type Swirl = effect.Swirl
pub type Keyframe<T: Plain> = keyframes.Keyframe<T>
pub type Ease = keyframes.Ease
pub type InvalidEffect = validation.InvalidEffect

pub type Frame = frame.Frame
pub type Layer = frame.Layer
pub type Particle = frame.Particle
pub type Bounds = bounds.Bounds

pub type Between = chance.Between
pub type Color = color.Color
pub type Point = geometry.Point

pub data NoSuchFrame { number: Int, frame_count: u32 }

NoSuchFrame is Shown {
  fn text(self) -> Text {
    "there's no frame {@number}, only 0 to {Int(@frame_count) - 1}"
  }
}

// What a Timeline is keeping, and how much work it has done, to help with choosing a budget.
pub data Usage { checkpoint_count: Size, checkpoint_bytes: Size, frames_simulated: Int }

// Plays one effect. To change the effect, make a new Timeline.
pub type Timeline {
  plan: Plan,
  playhead: World,
  checkpoints: Checkpoints,
  frames_simulated: Int = 0,

  // The bounds of the frames up to the furthest that has been reached. Measuring each on the way
  // there takes far less time than playing it again would.
  measured: Bounds?,
  furthest: Size = 0,
}
  claim @playhead.is_as_played(@plan)
  claim every checkpoint in @checkpoints.snapshots {
    checkpoint.is_as_played(@plan) and checkpoint.frame <= @furthest
  }
  claim @playhead.frame <= @furthest < @plan.effect.frame_count
  claim identical(@measured, world.bounds_through(@plan, @furthest))
  claim bounds.has_no_nan(@measured) and world.frames_fit_in(@measured, @plan, @furthest)
  claim every method {
    identical(@plan, old @plan) and @checkpoints.budget == old @checkpoints.budget
  }

// The budget is the most bytes that checkpoints may take. It changes how long a jump takes, and
// never what a frame shows.
pub fn Timeline.new(take effect: Effect, memory_budget: Size = 256 << 20) -> Timeline
    fails InvalidEffect {
  claim if succeeds {
    identical(result.plan.effect, effect) and result.checkpoints.budget == memory_budget
  }

  // Any two timelines cut their pages alike, which `emitters_are_independent` requires.
  claim if succeeds { result.plan.stage.runs_per_page == usual_runs_per_page }

  Timeline.of(Plan(effect), memory_budget)
}

fn Timeline.of(take plan: Plan, memory_budget: Size) -> Timeline {
  claim identical(result.plan, plan) and result.checkpoints.budget == memory_budget

  playhead = World.at_start(plan)
  Timeline {
    plan,
    measured: playhead.bounds(plan),
    playhead,
    checkpoints: Checkpoints(memory_budget),
  }
}

// Returns a frame, which is exactly the same whichever frames were asked for before it.
pub fn Timeline.frame(edit self, number: Int) -> Frame fails NoSuchFrame {
  claim succeeds == (0 <= number < @plan.effect.frame_count)
  claim if succeeds {
    world.played_to(@plan, number) is some(played)
      and identical(result, frame.frame_of(played, @plan))
  }

  claim if succeeds {
    world.played_to(@plan, number) is some(played) and played.is_sound(@plan)
  }

  // There are never more particles than the limit, and each that was due was born or skipped.
  claim if succeeds {
    frame.particles_in(result.layers) <= @plan.effect.particle_limit
  }

  claim if succeeds {
    result.number == number and result.counts_births(@plan.effect)
  }

  // Nothing is drawn outside its bounds.
  claim if succeeds { result.fits_in(result.bounds) }

  frame_count = @plan.effect.frame_count
  if not (0 <= number < frame_count) { fail NoSuchFrame { number, frame_count } }
  @seek(number)
  frame.frame_of(@playhead, @plan)
}

// Returns the bounds of all the frames together, or none if no frame has a particle. The first call
// plays what hasn't been reached yet, which also leaves checkpoints all along it.
pub fn Timeline.bounds(edit self) -> Bounds? {
  spec frame_count = (old @plan).effect.frame_count

  // They depend on nothing but the effect, bit for bit.
  claim identical(result, world.bounds_through(@plan, frame_count - 1))

  // Nothing in any frame is drawn outside them.
  claim every number in 0..frame_count {
    world.played_to(@plan, number) is some(played)
      and if frame.frame_of(played, @plan) returns shown { shown.fits_in(result) }
  }

  last = Int(@plan.effect.frame_count) - 1
  if @furthest < last { @seek(last) }
  @measured
}

pub fn Timeline.usage(self) -> Usage {
  Usage {
    checkpoint_count: @checkpoints.snapshots.size,
    checkpoint_bytes: @checkpoints.bytes,
    frames_simulated: @frames_simulated,
  }
}

// Plays to a frame from the nearest place before it: the playhead, a checkpoint or the start.
fn Timeline.seek(edit self, number: Size) {
  proved require number < @plan.effect.frame_count
  claim @playhead.frame == number

  is_rewind = number < @playhead.frame
  stepping_to = if is_rewind and @playhead.frame - number <= closest_spacing {
    some(number)
  } else {
    none
  }

  if @checkpoints.latest_before(number) is some(checkpoint) {
    if is_rewind or checkpoint.frame > @playhead.frame {
      @playhead.restore(@plan, checkpoint)
      proof if world.played_to(@plan, checkpoint.frame) is some(played) {
        world.streaks_make_no_difference(played, @plan)
      }
    }
  } else if is_rewind {
    @playhead = World.at_start(@plan)
  }

  while @playhead.frame < number {
    invariant @playhead.is_as_played(@plan)
      or (@playhead.frame < number and @playhead.plays_on_as_played(@plan))
    invariant every checkpoint in @checkpoints.snapshots {
      checkpoint.is_as_played(@plan) and checkpoint.frame <= @furthest
    }

    invariant @playhead.frame <= @furthest < @plan.effect.frame_count
    invariant identical(@measured, world.bounds_through(@plan, @furthest))
    invariant bounds.has_no_nan(@measured) and world.frames_fit_in(@measured, @plan, @furthest)

    @playhead.advance(@plan)
    @frames_simulated += 1
    if @playhead.frame > @furthest {
      @measured = bounds.union(@measured, @playhead.bounds(@plan))
      @furthest = @playhead.frame
    }

    @checkpoints.offer(@playhead, @plan, stepping_to)
  }
}
