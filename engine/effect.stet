// What the caller defines. Lengths are in the caller's own units, and the defaults suit pixels.
// Speeds are per second, and angles are in degrees clockwise from up.
import ./chance { Between }
import ./color { Color, white }
import ./geometry { Point }
import ./keyframes { Keyframe }

pub data Effect {
  // Frames are numbered from 0 to frame_count - 1.
  frame_count: u32,
  frames_per_second: F32 = 30.0,

  // More steps follow tight swirls more closely, and take longer.
  steps_per_frame: u8 = 2,

  // How much of the motion since the last frame a streak shows, from 0 to 1.
  shutter: F32 = 0.5,

  // The most particles that may be alive at once. Births beyond it are skipped, and counted.
  particle_limit: u32 = 100_000,
  emitters: List<Emitter> = [],
  obstacles: List<Obstacle> = [],
  gravity: Point = Point(0.0, 600.0),

  // The air's velocity. With no keys, the air is still.
  wind: List<Keyframe<Point>> = [],
  swirls: List<Swirl> = [],

  // Multiplies every particle's drag. With no keys, it's 1.
  drag: List<Keyframe<F32>> = [],
}

// Turns the air clockwise, or the other way if the speed is negative. The air has that speed at
// `radius` from the center, and is slower both inside and outside. Each list needs a key.
pub data Swirl { center: List<Keyframe<Point>>, radius: F32, speed: List<Keyframe<F32>> }

// Particles meet an obstacle with their centers, and don't meet each other.
pub data Obstacle {
  shape: Shape,

  // The share of its speed toward the surface that a particle rebounds with, from 0 to 1.
  bounce: F32 = 0.3,

  // 0 is ice, and 1 holds a particle on a slope of 45 degrees.
  friction: F32 = 0.5,
}

pub type Shape =
  // Everything below this y.
  | floor(F32)

  // Everything behind an endless line, given by a point on it and the direction that it faces.
  | wall(Point, F32)

  // The top left and bottom right corners.
  | box(Point, Point)

  // The center and the radius.
  | circle(Point, F32)

// Releases `count` particles evenly over `duration` frames, or all at once if that's 0, unless it
// has a rate. Its keys are in the effect's frames, whenever it starts.
pub data Emitter {
  // The name and the seed decide the emitter's random numbers. Change either for another take.
  name: Text,
  seed: u64 = 0,
  count: u32,
  start_frame: u32 = 0,
  duration: u32 = 0,

  // Particles a second, which take the place of the even release, so the duration has to be 0. The
  // rate is added up from `start_frame`, and particle n, counting from 0, is due at the moment when
  // that total goes above n. `count` is then the most that are ever due.
  rate: List<Keyframe<F32>> = [],

  // When a step's births don't all fit, higher priorities go first, and then earlier names.
  priority: Int = 0,

  // Particles start anywhere in a rectangle whose middle is `position`.
  position: Point = Point {},
  width: F32 = 0.0,
  height: F32 = 0.0,

  // Points that take the place of `position`. Each particle starts from where the path is at the
  // moment when it's due, and isn't shown before then. A path goes through obstacles freely.
  path: List<Keyframe<Point>> = [],

  // Rounds off the path's corners. Each linear stretch that follows another becomes a curve, which
  // leaves its key at the velocity that the path arrived with. The path is still at every key on
  // its frame.
  curved: Bool = false,

  // The share of the path's velocity that's added to a particle's launch, from 0 to 1. On a key,
  // that's the velocity of the stretch which starts there. A hold has none.
  inherit: F32 = 0.0,

  // Degrees that are added to the motion's direction, as they are at the moment when a particle is
  // due. From 0 to 720 is two turns. The rectangle doesn't turn.
  aim: List<Keyframe<F32>> = [],
  motion: Motion = Motion {},
  look: Look = Look {},

  // The emitter's particles burst into the first of these, those pieces into the second, and so on.
  bursts: List<Burst> = [],
}

// Replaces a particle with `count` pieces when it first touches an obstacle.
pub data Burst {
  count: u32,

  // The share of the particles that burst, from 0 to 1. The others bounce.
  chance: F32 = 1.0,

  // With none, the pieces have their emitter's priority.
  priority: Int? = none,

  // Here a direction of 0 is straight out from the surface.
  motion: Motion = Motion { spread: 140.0 },
  look: Look = Look {},
}

// How one kind of particle is launched, and how it flies.
pub data Motion {
  // The middle and the whole width of the fan that particles are launched in.
  direction: F32 = 0.0,
  spread: F32 = 360.0,
  speed: Between = Between(100.0, 300.0),

  // In seconds. It's rounded to a whole number of steps, and is at least one.
  life: Between = Between(1.0, 2.0),

  // Multiplies gravity. Embers rise if it's negative.
  weight: F32 = 1.0,

  // How quickly it takes on the air's velocity, per second. It falls no faster than gravity divided
  // by this, and at 0 it ignores wind and swirls.
  drag: Between = Between(1.0, 2.0),

  // The typical acceleration from the little gusts that each particle meets on its own.
  flutter: F32 = 0.0,
}

// How one kind of particle is drawn. Changing this never moves a particle.
pub data Look {
  // Each particle picks one of these.
  colors: List<Color> = [white],

  // These multiply its color, blending from the first at its birth to the last as it expires.
  tints: List<Color> = [],

  // The diameter at birth, and what that has been multiplied by when it expires.
  size: Between = Between(4.0, 8.0),
  end_scale: F32 = 1.0,

  // In degrees per second. It stops spinning while it's touching an obstacle.
  spin: Between = Between(-360.0, 360.0),
}

internal fn Effect.steps_per_second(self) -> F32 { @frames_per_second * F32(@steps_per_frame) }
