// Compares whole frames with the plain version of the engine.
import particles { Effect, Timeline }
import ../demo/celebration { celebration }
import ../engine/plain { plain_frames }
import ./dice { Dice, FrameNumber }

// Unlike ==, a fingerprint tells -0.0 from 0.0.
fn expect_agreement(effect: Effect, budget: Size, numbers: [Int]) {
  frames = plain_frames(effect)
  var timeline = Timeline(effect, budget)
  for number in List.filled_by(frames.size, it => it) + numbers {
    frame = timeline.frame(number)
    expect frame == frames[number]
    expect frame.fingerprint() == frames[number].fingerprint()
  }
}

test "the demo agrees with the plain version" {
  expect_agreement(Effect { ..celebration(), frame_count: 100 }, 1 << 20, [70, 69, 68, 3, 99])
}

test "a generated effect agrees with the plain version" (
  seed: u32,
  is_wild: Bool,
  limit: u8?,
  budget: u16,
  numbers: List<FrameNumber>,
) {
  var dice = Dice(seed, is_wild)
  effect = Effect { ..dice.effect(), particle_limit: u32(limit else 255) * 2 }
  expect_agreement(effect, budget, numbers)
}

test "an effect among many obstacles agrees with the plain version" (seed: u32, is_wild: Bool) {
  var dice = Dice(seed, is_wild)
  var effect = Effect { ..dice.effect(), frame_count: 16 }
  effect.obstacles = dice.clutter()
  expect_agreement(effect, 0, [])
}
