// Recorded shots in which particles meet obstacles. Unless its comment says otherwise, each comes
// near a fault without showing it, and keeps its fingerprint from before that fault was mended. If
// a fingerprint changes, users' approved shots have too.
import particles { Between, Burst, Effect, Keyframe, Motion, Obstacle, Point, Shape }
import ../approved/shots { fingerprint }
import ./helpers { frame_at, places }
import ./scenes { any_way, crate, crowd, lasting, rightward, tower }

test "a crate that stands on one tile of a floor" {
  shapes: List<Shape> = [
    :box(Point(600.0, 700.0), Point(800.0, 720.0)),
    :box(Point(800.0, 700.0), Point(900.0, 720.0)),
    :box(Point(800.0, 600.0), Point(900.0, 700.0)),
  ]

  expect fingerprint(crowd(60, Point(780.0, 690.0), lasting, shapes)) == "16327b12dbc3f45f"
}

test "sparks that burst around a crate, and slide up to its foot" {
  var effect = crowd(90, Point(490.0, 680.0), lasting, [:floor(700.0), crate])
  effect.emitters[0].bursts = [Burst { count: 9, chance: 0.5, motion: lasting }]

  // This one is from after the mend of corners, since a few sparks get into one at (500, 700).
  expect fingerprint(effect) == "a3e4968fea265e12"
}

test "a cannon that's hidden in a crate" {
  motion = Motion { ..lasting, spread: 60.0, speed: Between(700.0, 800.0) }
  expect fingerprint(crowd(120, Point(510.0, 690.0), motion, [:floor(700.0), crate]))
    == "db578bb6db01a240"
}

test "births in a crate that's a little above the floor, or sunk in it" {
  (floor, expected) = each((F32(701.0), "cb67ea04c7911fa3"), (699.0, "934b6e28cf99d660"))
  expect fingerprint(crowd(60, Point(770.0, 650.0), lasting, [:floor(floor), crate])) == expected
}

test "a hard bounce off a wall, against the wind" {
  motion = Motion { ..lasting, direction: 90.0, spread: 0.0, speed: Between(900.0, 1200.0) }
  effect = Effect {
    ..crowd(15, Point(640.0, 300.0), motion),
    wind: [Keyframe(0, Point(600.0, 0.0))],
    obstacles: [Obstacle { shape: :wall(Point(800.0, 0.0), 270.0), bounce: 0.6 }],
  }

  expect places(frame_at(effect, 14)).all(place => 645.36 < place.x < 734.52)
  expect fingerprint(effect) == "a2bc98c33d2fd9ec"
}

test "confetti that settles on a floor anyway, in a wind that's along it, lifting or light" {
  (wind, expected) = each(
    (Point(300.0, 0.0), "a5465a40d1bce44c"),
    (Point(0.0, -200.0), "af47f720344610e5"),
    (Point(0.0, 400.0), "57259376faa5cdef"),
  )
  effect = crowd(120, Point(640.0, 600.0), lasting, [:floor(700.0)])
  expect fingerprint(Effect { ..effect, wind: [Keyframe(0, wind)] }) == expected
}

test "particles that fall through a real gap between two boxes" {
  shapes: List<Shape> = [
    :box(Point(-100.0, 0.0), Point(-0.05, 6.4)),
    :box(Point(0.05, 0.0), Point(100.0, 6.4)),
  ]

  effect = crowd(61, Point(0.0, -50.0), Motion { ..any_way, speed: Between.exactly(0.0) }, shapes)
  expect places(frame_at(effect, 60)).all(place => place.y > 6.4)
  expect fingerprint(effect) == "9b5b7c8ad3ad844e"
}

test "confetti that settles anyway, being heavy for its hill or on a floor" {
  hill = Shape.circle(Point(960.0, 5900.0), 5000.0)
  (shape, weight, expected) =
    each((hill, F32(1.0), "79c516c5b9d9bdf3"), (Shape.floor(900.0), F32(0.1), "a3573d22f5e17a12"))
  motion = Motion { ..lasting, speed: Between.exactly(0.0), weight }
  var effect = crowd(180, Point(960.0, 890.0), motion, [shape])
  (effect.frames_per_second, effect.steps_per_frame, effect.emitters[0].width) = (60.0, 8, 1000.0)
  expect fingerprint(effect) == expected
}

test "confetti that's blown to the foot of a box which is sunk in the floor, and away again" {
  shapes: List<Shape> = [:floor(700.0), :box(Point(800.0, 300.0), Point(1000.0, 701.0))]
  var effect = crowd(450, Point(640.0, 600.0), any_way, shapes)
  effect.wind = [Keyframe(0, Point(400.0, 0.0), :hold), Keyframe(150, Point(-400.0, 0.0), :hold)]
  expect fingerprint(effect) == "47a81fff9f065eb3"
}

test "particles that bounce off a box well above its foot" {
  motion = Motion { ..rightward, speed: Between(900.0, 1200.0) }
  expect fingerprint(crowd(150, Point(640.0, 400.0), motion, [:floor(700.0), tower]))
    == "86937e6e3a9b3435"
}

test "particles that rise from behind a floor, under a row of tiles that lies on it" {
  tiles = List.filled_by(100, nth => {
    corner = Point(F32(nth) * 8.0, 692.0)
    Shape.box(corner, corner + 8.0)
  })

  motion = Motion { ..lasting, spread: 60.0, speed: Between(300.0, 400.0) }
  expect fingerprint(crowd(20, Point(400.0, 740.0), motion, tiles + [Shape.floor(700.0)]))
    == "3eed1d793c29c989"
}

// This one is near no fault. Its fingerprint depends on the sign of the zero in a face's level.
test "particles that are born at -0.0, in a crack between a box and two walls" {
  start = Point(-0.0, -5.0)
  shapes: List<Shape> = [
    :wall(start, 0.0),
    :wall(start, 15.0),
    :box(Point(-20.0, -20.0), Point(-0.0, 20.0)),
  ]
  var effect = Effect { ..crowd(2, start, lasting, shapes), steps_per_frame: 1 }
  for edit obstacle in effect.obstacles { obstacle.friction = 0.0 }
  expect fingerprint(effect) == "49ab5338d9fac95e"
}
