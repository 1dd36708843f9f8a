// What particles do where one obstacle touches another.
import particles { Between, Effect, Emitter, Keyframe, Motion, Point, Shape }
import ./helpers { obstacles_of, places, played }

const any_way = Motion { life: Between.exactly(20.0) }
const rightward = Motion { ..any_way, direction: 90.0, spread: 0.0 }

// A thousand particles, in a wind that blows to the right.
fn windy(frame_count: u32, position: Point, motion: Motion, shapes: [Shape]) -> Effect {
  Effect {
    frame_count,
    wind: [Keyframe(0, Point(400.0, 0.0))],
    emitters: [Emitter { name: "a", count: 1000, position, motion }],
    obstacles: obstacles_of(shapes),
  }
}

test "a ball at the foot of a post lets nothing through the post" {
  post = Shape.box(Point(800.0, 0.0), Point(802.0, 700.0))
  ball = Shape.circle(Point(800.0, 650.0), 50.0)
  motion = Motion { life: Between.exactly(10.0) }
  for frame in played(windy(120, Point(640.0, 600.0), motion, [:floor(700.0), post, ball])) {
    expect places(frame).count(place => place.x > 800.01) == 0
  }
}

test "nothing gets into a log with round ends" {
  shapes: List<Shape> = [
    :floor(700.0),
    :box(Point(800.0, 600.0), Point(1000.0, 700.0)),
    :circle(Point(800.0, 650.0), 50.0),
    :circle(Point(1000.0, 650.0), 50.0),
  ]

  motion = Motion { ..rightward, life: Between.exactly(10.0) }
  for frame in played(windy(120, Point(640.0, 690.0), motion, shapes)) {
    expect places(frame).count(place => 800.01 < place.x < 999.99 and place.y > 600.01) == 0
  }
}

test "a long box doesn't pull a particle out through the corner where a short one touches it" {
  shapes: List<Shape> = [
    :box(Point(-500.0, 0.0), Point(0.0, 20.0)),
    :box(Point(0.0, -2000.0), Point(20.0, 0.015)),
    :wall(Point(-50.0, 0.0), 90.0),
  ]

  motion = Motion { ..any_way, speed: Between(0.0, 10.0), flutter: 600.0 }
  var effect = windy(60, Point(-1.0, -1.0), motion, shapes)
  for edit obstacle in effect.obstacles { obstacle.bounce = 0.9 }
  for frame in played(effect) { expect places(frame).count(place => place.y > 0.1) == 0 }
}

const crate = Shape.box(Point(500.0, 600.0), Point(780.0, 700.0))

fn any_ground() -> Shape {
  each(Shape.floor(700.0), :box(Point(-5000.0, 700.0), Point(50_000.0, 800.0)))
}

test "particles that are born in a box on the ground blow out of it" {
  frames = played(windy(300, Point(640.0, 650.0), any_way, [any_ground(), crate]))
  expect places(frames[150]).count(place => place.x > 781.0 and place.y <= 700.01) == 1000
}

test "a box on the ground keeps out particles that are born outside it" {
  for frame in played(windy(300, Point(300.0, 690.0), rightward, [any_ground(), crate])) {
    expect places(frame).count(place => place.x > 500.01) == 0
  }
}
