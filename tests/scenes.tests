// What the tests of obstacles share. The fingerprints in unchanged.tests depend on these numbers.
import particles { Between, Effect, Emitter, Keyframe, Motion, Point, Shape }
import ./helpers { obstacles_of }

// Particles that are launched in every direction, and live for 20 s or for a minute.
pub const any_way = Motion { life: Between.exactly(20.0) }
pub const lasting = Motion { life: Between.exactly(60.0) }
pub const rightward = Motion { ..any_way, direction: 90.0, spread: 0.0 }

// A steady wind to the right.
pub const breeze: List<Keyframe<Point>> = [Keyframe(0, Point(400.0, 0.0))]

// Two boxes whose feet are at y = 700.
pub const crate = Shape.box(Point(500.0, 600.0), Point(780.0, 700.0))
pub const tower = Shape.box(Point(800.0, 300.0), Point(1000.0, 700.0))

// A thousand particles that start together, among obstacles with the default bounce and friction.
pub fn crowd(
  frame_count: u32,
  position: Point,
  motion: Motion,
  shapes: [Shape] = [],
  wind: [Keyframe<Point>] = [],
) -> Effect {
  emitter = Emitter { name: "a", count: 1000, position, motion }
  Effect { frame_count, wind, emitters: [emitter], obstacles: obstacles_of(shapes) }
}
