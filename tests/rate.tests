import particles { Effect, Emitter, Keyframe, Point, Timeline }
import ./helpers { dots, expect_places, frame_at, is_near, line, played, weightless }

const swell = Emitter {
  ..dots,
  count: 10_000,
  rate: [Keyframe(0, 0.0), Keyframe(30, 500.0, :hold), Keyframe(50, 0.0)],
}

fn born_and_skipped(effect: Effect, number: Int) -> (Int, Int) {
  layer = frame_at(effect, number).layers[0]
  (layer.born, layer.skipped)
}

test "a rate takes the place of the even release" {
  frames = played(weightless(swell))
  expect [15, 30, 50, 60].map(number => frames[number].layers[0].born) == [67, 259, 584, 584]
}

test "the count is the most that are ever due" {
  count = each(u32(0), 100)
  expect born_and_skipped(weightless(Emitter { ..swell, count }), 60) == (Int(count), 0)
}

test "no rounding builds up over an hour" {
  drip = Emitter { ..dots, count: 1_000_000, rate: [Keyframe(0, 7.0)] }
  expect born_and_skipped(Effect { ..weightless(drip), frame_count: 108_000 }, 107_999)
    == (25_200, 0)
}

test "a rate is added up from the start frame, with its keys where they are in the effect" {
  frames = played(weightless(Emitter { ..swell, start_frame: 15 }))
  expect [14, 15, 30, 60].map(number => frames[number].layers[0].born) == [0, 5, 196, 521]
}

test "each particle is placed at its own moment, and the limit skips the rest" {
  effect = Effect { ..weightless(Emitter { ..swell, path: line() }), particle_limit: 200 }
  expect born_and_skipped(effect, 60) == (200, 384)
  particles = frame_at(effect, 60).layers[0].particles
  for (nth, x) in [(10, F32(60.0)), (40, 120.0), (90, 180.0)] {
    expect is_near(particles[nth].position, Point(x, 0.0), 0.01)
  }
}

test "on a path, a particle that's due just on a frame is shown in it, and the next isn't" {
  places = List.filled_by(11, nth => Point((360.0 * F32(nth)).sqrt(), 0.0))
  expect_places(frame_at(weightless(Emitter { ..swell, path: line() }), 6), places)
}

test "reworking the end of a shot leaves its start alone, by any way to a frame" {
  approved = weightless(Emitter { ..swell, path: line(), inherit: 1.0 })
  var reworked = copy approved
  reworked.emitters[0].path.push(Keyframe(60, Point(0.0, 500.0)))
  reworked.emitters[0].rate[2] = Keyframe(40, 9000.0)
  (before, after) = (played(approved), played(reworked))
  for number in 0..30 {
    expect after[number] == before[number]
    expect after[number].fingerprint() == before[number].fingerprint()
  }

  expect after[45].fingerprint() != before[45].fingerprint()
  expect after[45].layers[0].born != before[45].layers[0].born

  var timeline = if each(false, true) { Timeline(reworked, 0) } else { Timeline(reworked) }
  for number in [60, 7, 45, 29] { expect timeline.frame(number) == after[number] }
}
