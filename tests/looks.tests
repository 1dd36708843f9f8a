import particles { Between, Color, Effect, Emitter, Look, Obstacle, Point }
import ./helpers { is_near, one_throw, played, track }

test "each particle picks a color and a size, and keeps them" {
  look = Look {
    colors: [Color(0xff0000), Color(0x00ff00), Color(0x0000ff)],
    size: Between(2.0, 4.0),
  }

  frames = played(Effect { frame_count: 10, emitters: [Emitter { name: "a", count: 600, look }] })
  first = frames[0].layers[0].particles
  expect look.colors.all(color => 160 < first.count(particle => particle.color == color) < 240)
  expect first.all(particle => 2.0 <= particle.size <= 4.0)
  expect 70 < first.count(particle => particle.size < 3.0 and particle.color.red == 255) < 130
  for at, later in frames[9].layers[0].particles {
    expect later.color == first[at].color and later.size == first[at].size
  }
}

test "a particle is tinted and scaled as it ages" {
  var effect = Effect { ..one_throw(Point {}, 0.0, 0.0), frame_count: 30 }
  effect.emitters[0].motion.life = Between.exactly(1.0)
  effect.emitters[0].look = Look {
    colors: [Color(0xffff00)],
    tints: [Color(0xffffff), Color(0xff00ff, alpha: 0)],
    size: Between.exactly(10.0),
    end_scale: 3.0,
  }

  ball = track(effect)
  expect ball[0].color == Color(0xffff00) and ball[0].size == 10.0
  expect ball[15].color == Color(0xff7f00, alpha: 127) and ball[15].size == 20.0
}

test "a particle spins in the air, and not on the floor" {
  var effect = one_throw(Point {}, 0.0, 0.0)
  effect.emitters[0].look.spin = Between.exactly(90.0)
  effect.obstacles = [Obstacle { shape: :floor(400.0) }]
  ball = track(effect)
  expect (ball[30].angle - ball[0].angle).is_near(90.0, 0.001)
  expect ball[120].angle == ball[100].angle
}

test "a streak covers the time that the shutter was open, and a newborn has none" {
  shutter = each(F32(0.0), 0.5, 1.0)
  ball = track(Effect { ..one_throw(Point(7.0, 1.0), 90.0, 300.0), gravity: Point {}, shutter })
  expect ball[0].streak_from == Point(7.0, 1.0)
  expect is_near(ball[5].streak_from, Point(57.0 - 10.0 * shutter, 1.0), 0.001)
}

test "a streak is straight across a bounce" {
  var effect = Effect { ..one_throw(Point {}, 180.0, 300.0), gravity: Point {}, shutter: 1.0 }
  effect.obstacles = [Obstacle { shape: :floor(24.0), bounce: 1.0, friction: 0.0 }]
  ball = track(effect)[3]
  expect is_near(ball.position, Point(0.0, 18.0), 0.01)
  expect is_near(ball.streak_from, Point(0.0, 20.0), 0.01)
}
