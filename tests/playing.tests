import particles { Between, Effect, Emitter, InvalidEffect, NoSuchFrame, Point, Timeline }
import ./helpers { is_near, one_throw, played, track }

expect Timeline(Effect { frame_count: 0 }) fails InvalidEffect { setting: "frame_count", .. }

test "a frame outside the effect is refused" {
  var timeline = Timeline(Effect { frame_count: 10 })
  expect timeline.frame(9).number == 9
  expect timeline.frame(each(-1, 10, Int.max_value())) fails NoSuchFrame { frame_count: 10, .. }
}

expect "{NoSuchFrame { number: 10, frame_count: 10 }}" == "there's no frame 10, only 0 to 9"

test "a thrown particle follows a parabola" {
  var effect = one_throw(Point(5.0, 0.0), 90.0, 100.0)
  effect.steps_per_frame = 20
  weight = each(F32(1.0), -0.5)
  effect.emitters[0].motion.weight = weight
  ball = track(effect)
  expect ball[0].position == Point(5.0, 0.0)
  expect is_near(ball[30].position, Point(105.0, 300.0 * weight), 0.6)
}

test "a particle ages, and is gone when its life is over" {
  var effect = one_throw(Point {}, 0.0, 0.0)
  effect.emitters[0].start_frame = 10
  effect.emitters[0].motion.life = Between.exactly(1.0)
  frames = played(effect)
  expect frames.all(frame => frame.particle_count() == Int(10 <= frame.number < 40))
  expect frames[25].layers[0].particles[0].age == 0.5
}

test "a steady stream is evenly spaced" {
  var effect = one_throw(Point {}, 90.0, 600.0)
  effect.emitters[0].count = 600
  effect.emitters[0].duration = 30
  for nth, particle in played(effect)[30].layers[0].particles {
    expect particle.position.x.is_near(F32(600 - nth), 0.001)
  }
}

test "rewinding shows what playing did" {
  effect = Effect { frame_count: 90, emitters: [Emitter { name: "a", count: 200, duration: 80 }] }
  frames = played(effect)
  var timeline = Timeline(effect)
  for number in [89, 40, 40, 0, 41] { expect timeline.frame(number) == frames[number] }
}

test "a fingerprint notices the smallest change" {
  frame = played(one_throw(Point {}, 90.0, 100.0))[9]
  var changed = copy frame
  edit ball = changed.layers[0].particles[0]
  match each(0..3) {
    0 => ball.position.y = ball.position.y.nextafter(0.0)
    1 => ball.streak_from.x = ball.streak_from.x.nextafter(0.0)
    else => ball.color.alpha -= 1
  }

  expect changed.fingerprint() != frame.fingerprint()
}
