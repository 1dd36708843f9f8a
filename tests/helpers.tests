import particles {
  Between, Bounds, Ease, Effect, Emitter, Frame, Keyframe, Look, Motion, Obstacle, Particle, Point,
  Shape, Timeline,
}
import sim

// Every frame in order, with no help from checkpoints.
pub fn played(effect: Effect) -> List<Frame> {
  var timeline = Timeline(effect, memory_budget: 0)
  List.filled_by(effect.frame_count, number => timeline.frame(number))
}

// An effect of four seconds, with one particle that outlives it and leaves nothing to chance.
pub fn one_throw(position: Point, direction: F32, speed: F32) -> Effect {
  motion = Motion {
    direction,
    spread: 0.0,
    speed: Between.exactly(speed),
    drag: Between.exactly(0.0),
    life: Between.exactly(99.0),
  }

  Effect { frame_count: 121, emitters: [Emitter { name: "ball", count: 1, position, motion }] }
}

// The first particle of each frame.
pub fn track(effect: Effect) -> List<Particle> {
  played(effect).map(frame => frame.layers[0].particles[0])
}

pub fn is_near(a: Point, b: Point, tolerance: F32) -> Bool { (a - b).length() <= tolerance }

// Up, and then each quarter turn clockwise.
pub const compass = [Point(0.0, -1.0), Point(1.0, 0.0), Point(0.0, 1.0), Point(-1.0, 0.0)]

// The box that has these as opposite corners.
pub fn box_between(a: Point, b: Point) -> Shape {
  :box(Point(min(a.x, b.x), min(a.y, b.y)), Point(max(a.x, b.x), max(a.y, b.y)))
}

// How many more items a list has memory for. Finding out gives it room for another.
pub fn spare_room<T>(edit list: List<T>) -> Size {
  var spare: Size = 0
  while sim.bytes_allocated(() => list.reserve_exact(spare + 1)) == 0 { spare += 1 }
  spare
}

// Works out bounds from what a caller would draw.
pub fn plain_bounds(frames: [Frame]) -> Bounds? {
  var xs = List<F32>(), ys = List<F32>()
  for frame in frames {
    for particle in frame.layers.flat_map(layer => layer.particles) {
      for end in [particle.position, particle.streak_from] {
        xs.extend([end.x - particle.size / 2.0, end.x + particle.size / 2.0])
        ys.extend([end.y - particle.size / 2.0, end.y + particle.size / 2.0])
      }
    }
  }

  Bounds {
    top_left: Point(try xs.min(), try ys.min()),
    bottom_right: Point(try xs.max(), try ys.max()),
  }
}

// An emitter whose particles stay where they're born, for ten seconds.
pub const dots = Emitter {
  name: "dots",
  count: 0,
  motion: Motion {
    speed: Between.exactly(0.0),
    drag: Between.exactly(0.0),
    life: Between.exactly(10.0),
  },
  look: Look { size: Between.exactly(4.0) },
}

// From the origin to x = 300, in the first 30 frames.
pub fn line(ease: Ease = :linear) -> List<Keyframe<Point>> {
  [Keyframe(0, Point {}, ease), Keyframe(30, Point(300.0, 0.0))]
}

// Two seconds of one emitter, with no gravity.
pub fn weightless(emitter: Emitter) -> Effect {
  Effect { frame_count: 61, gravity: Point {}, emitters: [emitter] }
}

pub fn frame_at(effect: Effect, number: Int) -> Frame {
  var timeline = Timeline(effect)
  timeline.frame(number)
}

// Expects a frame to show just these places, in this order.
pub fn expect_places(frame: Frame, places: [Point]) {
  expect frame.particle_count() == places.size
  for nth, particle in frame.layers[0].particles {
    expect is_near(particle.position, places[nth], 0.01)
  }
}

// Where a frame's particles are.
pub fn places(frame: Frame) -> List<Point> {
  frame.layers.flat_map(layer => layer.particles.map(particle => particle.position))
}

// Obstacles with the default bounce and friction.
pub fn obstacles_of(shapes: [Shape]) -> List<Obstacle> { shapes.map(shape => Obstacle { shape }) }
