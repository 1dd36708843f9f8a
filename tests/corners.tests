// Particles rest in the corner where a box meets another obstacle, and leave it again.
import particles { Between, Ease, Effect, Emitter, Keyframe, Motion, Obstacle, Point, Shape }
import ./helpers { frame_at, is_near, obstacles_of, places, played }

const any_way = Motion { life: Between.exactly(20.0) }
const floor = Shape.floor(700.0)
const crate = Shape.box(Point(800.0, 300.0), Point(1000.0, 700.0))

// The wind changes to each of these in turn, after so many frames.
fn gusts(frames_each: u32, winds: [Point]) -> List<Keyframe<Point>> {
  List.filled_by(winds.size, nth => Keyframe(u32(nth) * frames_each, winds[nth], Ease.hold))
}

// A thousand particles are blown to the right for five seconds, and then back.
fn there_and_back(shapes: [Shape]) -> Effect {
  Effect {
    frame_count: 450,
    wind: gusts(150, [Point(400.0, 0.0), Point(-400.0, 0.0)]),
    emitters: [Emitter { name: "a", count: 1000, position: Point(640.0, 600.0), motion: any_way }],
    obstacles: obstacles_of(shapes),
  }
}

fn expect_blown_back(shapes: [Shape]) {
  frames = played(there_and_back(shapes))
  for frame in frames {
    expect places(frame).count(place => place.x > 800.01 or place.y > 700.01) == 0
  }

  expect places(frames[449]).count(place => place.x < -90.0) == 1000
}

test "confetti blows away from the foot of a box when the wind turns" {
  expect_blown_back(
    each<List<Shape>>(
      [floor, crate],
      [floor, :box(Point(800.0, 300.0), Point(1000.0, 700.005))],
      [:box(Point(-4000.0, 700.0), Point(2000.0, 800.0)), crate],
      [floor, crate, :circle(Point(800.0, 650.0), 50.0)],
    )
  )
}

test "confetti blows away from the foot of a step" {
  expect_blown_back([
    :box(Point(-4000.0, 700.0), Point(800.0, 800.0)),
    :box(Point(800.0, 300.0), Point(1000.0, 800.0)),
  ])
}

test "confetti blows away from a box's other side" {
  var effect = there_and_back([floor, crate])
  effect.wind = gusts(150, [Point(-400.0, 0.0), Point(400.0, 0.0)])
  effect.emitters[0].position = Point(1160.0, 600.0)
  expect places(frame_at(effect, 449)).count(place => place.x > 1890.0) == 1000
}

test "confetti blows away from the foot of a box, in meters" {
  motion = Motion { ..any_way, speed: Between(1.0, 3.0) }
  effect = Effect {
    frame_count: 450,
    gravity: Point(0.0, 9.8),
    wind: gusts(150, [Point(6.0, 0.0), Point(-6.0, 0.0)]),
    emitters: [Emitter { name: "a", count: 1000, position: Point(0.0, -1.0), motion }],
    obstacles: obstacles_of([:floor(0.0), :box(Point(2.0, -4.0), Point(3.0, 0.0))]),
  }

  expect places(frame_at(effect, 449)).count(place => place.x < -7.8) == 1000
}

test "a gale lifts confetti from the foot of a box" {
  var effect = there_and_back([floor, crate])
  effect.wind[1].value = Point(0.0, -2000.0)
  expect places(frame_at(effect, 299)).count(place => place.y < -4800.0) == 1000
}

test "particles that slide into a box on ice bounce back" {
  motion = Motion {
    ..any_way,
    direction: 90.0,
    spread: 0.0,
    speed: Between(160.0, 320.0),
    drag: Between.exactly(0.0),
  }

  ice = Obstacle { shape: floor, friction: 0.0 }
  box = Obstacle { shape: crate, bounce: 0.5, friction: 0.0 }
  effect = Effect {
    frame_count: 91,
    emitters: [Emitter { name: "a", count: 1000, position: Point(640.0, 700.0), motion }],
    obstacles: each<List<Obstacle>>([ice, box], [box, ice]),
  }

  ends = places(frame_at(effect, 90))
  expect ends.count(end => 399.0 < end.x < 641.0 and (end.y - 700.0).abs() <= 0.01) == 1000
}

test "confetti rests at the foot of a box while the wind holds it there" {
  frames = played(Effect { ..there_and_back([floor, crate]), wind: gusts(0, [Point(400.0, 0.0)]) })
  expect places(frames[449]).count(place => is_near(place, Point(800.0, 700.0), 0.1)) == 1000
  before = frames[300].layers[0].particles
  for frame in frames[300..] {
    for nth, now in frame.layers[0].particles {
      expect is_near(now.position, before[nth].position, 0.05) and now.angle == before[nth].angle
    }
  }
}
