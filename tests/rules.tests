// Tries the rules on scrubbing, other emitters, the limit, the budget and bounds, on generated
// effects that use every feature at once. It also checks which settings pick an emitter's take.
import particles { Effect, Emitter, Point, Timeline }
import ./dice { Dice, FrameNumber, frame_count }
import ./helpers { plain_bounds, played }

test "scrubbing a crowded effect shows what playing did" (
  seed: u32,
  is_wild: Bool,
  limit: u8,
  budget: u16,
  numbers: List<FrameNumber>,
) {
  var dice = Dice.both_ways(seed, is_wild)
  effect = Effect { ..dice.effect(), particle_limit: limit }
  frames = played(effect)
  var timeline = Timeline(effect, budget)
  for number in numbers {
    expect timeline.frame(number) == frames[number]
    expect timeline.usage().checkpoint_bytes <= budget
    expect frames[number].particle_count() <= limit
  }
}

test "another emitter changes nothing if there's just room for it" (
  seed: u32,
  is_wild: Bool,
  place: u8,
) {
  var dice = Dice.both_ways(seed, is_wild)
  var effect = dice.effect()
  before = played(effect)
  effect.emitters.insert(place % 3, dice.emitter("b"))
  effect.particle_limit = u32(played(effect).map(frame => frame.particle_count()).max() else 0)

  // The most crowded step may come between two frames.
  while played(effect)[frame_count - 1].skipped() > 0 { effect.particle_limit += 1 }
  for frame in played(effect) {
    expect frame.layers.filter(layer => layer.name != "b") == before[frame.number].layers
  }
}

test "every particle is finite, and the bounds fit exactly" (seed: u32, is_wild: Bool) {
  var dice = Dice.both_ways(seed, is_wild)
  for frame in played(dice.effect()) {
    expect frame.bounds == plain_bounds([frame])
    for it in frame.layers.flat_map(layer => layer.particles) {
      numbers = [
        it.position.x,
        it.position.y,
        it.streak_from.x,
        it.streak_from.y,
        it.size,
        it.angle,
      ]
      expect numbers.all(number => number.is_finite()) and it.size >= 0.0
    }
  }
}

test "another seed or name gives another take, and another look moves nothing" {
  first = Emitter { name: "a", count: 9 }
  expect positions(Emitter { ..first, seed: 1 }) != positions(first)
  expect positions(Emitter { ..first, name: "b" }) != positions(first)

  var dice = Dice(1, is_wild: false)
  expect positions(Emitter { ..first, look: dice.look() }) == positions(first)
}

fn positions(emitter: Emitter) -> List<Point> {
  played(Effect { frame_count: 9, emitters: [emitter] })[8].layers[0].particles
    .map(it => it.position)
}
