// Shots that come near a fault where particles meet obstacles, and don't show it. Each fingerprint
// is from before those faults were mended, so if one changes, users' approved shots have too.
import particles { Between, Effect, Emitter, Motion, Point, Shape }
import ../approved/shots { fingerprint }
import ./helpers { obstacles_of }

const any_way = Motion { life: Between.exactly(60.0) }

fn shot(frame_count: u32, position: Point, motion: Motion, shapes: [Shape]) -> Effect {
  emitters: List<Emitter> = [Emitter { name: "a", count: 1000, position, motion }]
  Effect { frame_count, emitters, obstacles: obstacles_of(shapes) }
}

test "a crate that stands on one tile of a floor" {
  shapes: List<Shape> = [
    :box(Point(600.0, 700.0), Point(800.0, 720.0)),
    :box(Point(800.0, 700.0), Point(900.0, 720.0)),
    :box(Point(800.0, 600.0), Point(900.0, 700.0)),
  ]

  expect fingerprint(shot(60, Point(780.0, 690.0), any_way, shapes)) == "16327b12dbc3f45f"
}
