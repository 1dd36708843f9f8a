// What the tests of obstacles share. The fingerprints in unchanged.tests depend on these numbers.
import particles { Between, Effect, Emitter, Keyframe, Motion, Obstacle, Point, Shape }
import ./helpers { obstacles_of, one_throw, played, track }

// Particles that are launched in every direction, and live for 20 s or for a minute.
pub const any_way = Motion { life: Between.exactly(20.0) }
pub const lasting = Motion { life: Between.exactly(60.0) }
pub const rightward = Motion { ..any_way, direction: 90.0, spread: 0.0 }

// A steady wind to the right.
pub const breeze: List<Keyframe<Point>> = [Keyframe(0, Point(400.0, 0.0))]

// Two boxes whose feet are at y = 700.
pub const crate = Shape.box(Point(500.0, 600.0), Point(780.0, 700.0))
pub const tower = Shape.box(Point(800.0, 300.0), Point(1000.0, 700.0))

// A thousand particles that start together, among obstacles with the default bounce and friction.
pub fn crowd(
  frame_count: u32,
  position: Point,
  motion: Motion,
  shapes: [Shape] = [],
  wind: [Keyframe<Point>] = [],
) -> Effect {
  emitter = Emitter { name: "a", count: 1000, position, motion }
  Effect { frame_count, wind, emitters: [emitter], obstacles: obstacles_of(shapes) }
}

pub fn any_ground() -> Shape {
  each(Shape.floor(700.0), :box(Point(-5000.0, 700.0), Point(50_000.0, 800.0)))
}

pub fn hail(seed: u32, top_speed: F32, width: F32) -> Emitter {
  motion = Motion { speed: Between(0.0, top_speed), life: Between.exactly(9.0), flutter: 300.0 }
  Emitter { name: "hail", seed, count: 64, width, height: width, motion }
}

// Where a weightless particle is, a second after it leaves the origin.
pub fn after_a_second(direction: F32, speed: F32, shape: Shape, bounce: F32 = 1.0) -> Point {
  var effect = one_throw(Point {}, direction, speed)
  effect.gravity = Point {}
  effect.obstacles = [Obstacle { shape, bounce, friction: 0.0 }]
  track(effect)[30].position
}

// Each particle's position in each frame of its life.
pub fn tracks(effect: Effect) -> List<List<Point>> {
  var by_id = Map<u64, List<Point>>()
  for frame in played(effect) {
    for particle in frame.layers.flat_map(layer => layer.particles) {
      by_id.get_or_insert(particle.id, []).push(particle.position)
    }
  }

  by_id.values()
}

// How far inside a shape a point is. It's negative outside. This works in 64 bits, from the
// effect's own settings, and so shares no geometry with the engine.
pub fn depth(shape: Shape, point: Point) -> F64 {
  (x, y) = (F64(point.x), F64(point.y))
  match shape {
    :floor(level) => y - level
    :wall(through, facing) => {
      angle = F64(facing).to_radians()
      (y - through.y) * angle.cos() - (x - through.x) * angle.sin()
    }
    :box(low, high) => min(min(x - low.x, high.x - x), min(y - low.y, high.y - y))
    :circle(center, radius) => radius - (x - center.x).hypot(y - center.y)
  }
}
