import ./engine/plain { plain_frames }
import ./tests/dice { Dice, FrameNumber }

type FewRuns = Int where 1 <= it <= 6

test "how particles are cut into pages changes nothing" (
  seed: u32,
  runs_per_page: FewRuns,
  limit: u8,
  numbers: List<FrameNumber>,
) {
  var dice = Dice.both_ways(seed, is_wild: false)
  var effect = Effect { ..dice.effect(), particle_limit: 100 + u32(limit) * 2 }
  for edit emitter in effect.emitters {
    emitter.count *= 6
    for edit key in emitter.rate { key.value *= 6.0 }
  }

  frames = plain_frames(effect)
  var timeline = Timeline.of(Plan(effect, runs_per_page), 1 << 20)
  for number in [31, 17] + numbers { expect timeline.frame(number) == frames[number] }
}
