import particles { Between, Bounds, Effect, Emitter, Look, Motion, Point, Timeline }
import ./dice { Dice, FrameNumber }
import ./helpers { is_near, one_throw, plain_bounds, played }

test "bounds include a particle's size and its streak" {
  var effect = Effect { ..one_throw(Point {}, 90.0, 300.0), gravity: Point {} }
  effect.emitters[0].look.size = Between.exactly(4.0)
  frames = played(effect)
  expect frames[0].bounds == Bounds { top_left: Point(-2.0, -2.0), bottom_right: Point(2.0, 2.0) }
  expect frames[3].bounds is some(bounds)
    and is_near(bounds.top_left, Point(23.0, -2.0), 0.001)
    and is_near(Point(bounds.width(), bounds.height()), Point(9.0, 4.0), 0.001)
}

test "with no particles, there are no bounds" {
  var timeline = Timeline(Effect {
    frame_count: 5,
    emitters: [Emitter { name: "late", count: 9, start_frame: 5 }],
  })

  expect timeline.frame(4).bounds is none
  expect timeline.bounds() is none
}

test "an effect's bounds fit all of its frames exactly" (seed: u64, count: u8, extra_frames: u8) {
  effect = Effect {
    frame_count: 1 + extra_frames % 70,
    emitters: [
      Emitter { name: "a", seed, count, duration: 20, position: Point(900.0, 900.0) },
      Emitter { name: "b", count: 3, position: Point(500.0, 2000.0) },
    ],
  }

  frames = played(effect)
  for frame in frames { expect frame.bounds == plain_bounds([frame]) }

  var timeline = Timeline(effect)
  _ = timeline.frame(frames.size - 1)
  expect timeline.bounds() == plain_bounds(frames)
  expect timeline.frame(frames.size / 2) == frames[frames.size / 2]

  // The second time takes no work.
  before = timeline.usage()
  expect timeline.bounds() == plain_bounds(frames)
  expect timeline.usage() == before
}

test "an effect's bounds are the same whatever was asked for first" (
  seed: u32,
  is_wild: Bool,
  budget: u16,
  numbers: List<FrameNumber>,
) {
  var dice = Dice.both_ways(seed, is_wild)
  effect = dice.effect()
  var timeline = Timeline(effect, budget)
  for number in numbers.first_items(4) { _ = timeline.frame(number) }
  expect timeline.bounds() == plain_bounds(played(effect))
}

test "the bounds don't take another play of the frames that were jumped over" {
  var timeline = Timeline(one_throw(Point {}, 90.0, 300.0))
  _ = timeline.frame(100)
  _ = timeline.bounds()
  expect timeline.usage().frames_simulated == 120
}

test "a bound of zero has the same sign by any way to the end" (seed: u64, first: FrameNumber) {
  // Each of these particles shows for one frame, at 0.0 or at -0.0.
  (motion, look) = (Motion { life: Between.exactly(0.0) }, Look { size: Between.exactly(0.0) })
  emitters = [u32(32), 30].map(count => {
    Emitter { name: "{count}", seed, count, duration: count, position: -Point {}, motion, look }
  })

  effect = Effect { frame_count: 32, shutter: -0.0, emitters }
  var playing = Timeline(effect), jumping = Timeline(effect)
  for number in 0..32 { _ = playing.frame(number) }
  _ = jumping.frame(first)
  expect bits_of(jumping.bounds()) == bits_of(playing.bounds())
}

fn bits_of(bounds: Bounds?) -> List<u32> {
  Bounds { top_left, bottom_right } = bounds else return []
  [top_left.x, top_left.y, bottom_right.x, bottom_right.y].map(side => side.bits())
}
