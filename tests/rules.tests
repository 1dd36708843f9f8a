// Tries the rules in NOTES.md on generated effects that use every feature at once.
import random { Rng }
import particles {
  Between, Burst, Color, Ease, Effect, Emitter, Keyframe, Look, Motion, Obstacle, Point, Shape,
  Swirl, Timeline,
}
import ./helpers { plain_bounds, played }

const frame_count = 32

type FrameNumber = Int where 0 <= it < frame_count

// Makes up settings. A wild one often goes to the ends of what's allowed.
type Dice { rng: Rng, is_wild: Bool }

fn Dice.new(seed: u32, is_wild: Bool) -> Dice { Dice { rng: random.new(seed), is_wild } }

fn Dice.number(edit self, usual_most: F32, allowed_most: F32 = 1e6) -> F32 {
  if @is_wild and @rng.below(2) == 0 { return [F32(0.0), 1e-30, allowed_most][@rng.below(3)] }
  F32(@rng.float()) * usual_most
}

fn Dice.signed(edit self, usual_most: F32) -> F32 {
  @number(usual_most) * F32(@rng.below(2) * 2 - 1)
}

fn Dice.point(edit self, usual_most: F32) -> Point {
  Point(@signed(usual_most), @signed(usual_most))
}

fn Dice.between(edit self, usual_most: F32) -> Between {
  (a, b) = (@number(usual_most), @number(usual_most))
  Between(min(a, b), max(a, b))
}

fn Dice.motion(edit self) -> Motion {
  Motion {
    direction: @signed(180.0),
    spread: @number(360.0, 360.0),
    speed: @between(900.0),
    life: @between(0.9),
    weight: @signed(2.0),
    drag: @between(4.0),
    flutter: @number(500.0),
  }
}

fn Dice.look(edit self) -> Look {
  Look {
    colors: List.filled_by(1 + @rng.below(3), _ => Color(@rng.below(1 << 24))),
    tints: List.filled_by(@rng.below(3), _ => Color(@rng.below(1 << 24))),
    size: @between(10.0),
    end_scale: @number(2.0),
    spin: @between(500.0),
  }
}

fn Dice.emitter(edit self, name: Str) -> Emitter {
  Emitter {
    name,
    count: u32(@rng.below(40)),
    start_frame: u32(@rng.below(9)),
    duration: u32(@rng.below(3) * 11),
    priority: @rng.below(3),
    position: @point(60.0),
    width: @number(40.0),
    height: @number(40.0),
    motion: @motion(),
    look: @look(),
    bursts: List.filled_by(@rng.below(3), _ => {
      Burst {
        count: u32(@rng.below(4)),
        chance: @number(1.0, 1.0),
        motion: @motion(),
        look: @look(),
      }
    }),
  }
}

fn Dice.obstacles(edit self) -> List<Obstacle> {
  shapes: List<Shape> = [
    :floor(@number(150.0)),
    :wall(@point(150.0), @signed(180.0)),
    :circle(@point(80.0), max(@number(40.0), 1e-6)),
    :box(Point(-@number(50.0), -@number(50.0)), Point(1.0, 1e-30)),
  ]

  shapes.map(shape => Obstacle { shape, bounce: @number(1.0, 1.0), friction: @number(1.0) })
}

fn Dice.effect(edit self) -> Effect {
  ease = Ease.all[@rng.below(3)]
  swirl = Swirl {
    center: [Keyframe(0, @point(80.0), ease), Keyframe(25, @point(80.0))],
    radius: max(@number(60.0), 1e-6),
    speed: [Keyframe(9, @signed(400.0))],
  }

  Effect {
    frame_count,
    frames_per_second: if @is_wild { 1.0 } else { 23.976 },
    steps_per_frame: u8(1 + @rng.below(3)),
    shutter: @number(1.0, 1.0),
    emitters: [@emitter("a"), @emitter("c")],
    obstacles: @obstacles(),
    gravity: @point(900.0),
    wind: [Keyframe(3, @point(300.0), ease), Keyframe(20, @point(300.0))],
    swirls: [swirl],
    drag: [Keyframe(5, @number(2.0), ease), Keyframe(15, @number(2.0))],
  }
}

test "scrubbing a crowded effect shows what playing did" (
  seed: u32,
  is_wild: Bool,
  limit: u8,
  budget: u16,
  numbers: List<FrameNumber>,
) {
  var dice = Dice(seed, is_wild)
  effect = Effect { ..dice.effect(), particle_limit: limit }
  frames = played(effect)
  var timeline = Timeline(effect, budget)
  for number in numbers {
    expect timeline.frame(number) == frames[number]
    expect timeline.usage().checkpoint_bytes <= budget
    expect frames[number].particle_count() <= limit
  }
}

test "another emitter changes nothing if there's just room for it" (
  seed: u32,
  is_wild: Bool,
  place: u8,
) {
  var dice = Dice(seed, is_wild)
  var effect = dice.effect()
  before = played(effect)
  effect.emitters.insert(place % 3, dice.emitter("b"))
  effect.particle_limit = u32(played(effect).map(frame => frame.particle_count()).max() else 0)

  // The most crowded step may come between two frames.
  while played(effect)[frame_count - 1].skipped() > 0 { effect.particle_limit += 1 }
  for frame in played(effect) {
    expect frame.layers.filter(layer => layer.name != "b") == before[frame.number].layers
  }
}

test "every particle is finite, and the bounds fit exactly" (seed: u32, is_wild: Bool) {
  var dice = Dice(seed, is_wild)
  for frame in played(dice.effect()) {
    expect frame.bounds == plain_bounds([frame])
    for it in frame.layers.flat_map(layer => layer.particles) {
      numbers = [
        it.position.x,
        it.position.y,
        it.streak_from.x,
        it.streak_from.y,
        it.size,
        it.angle,
      ]
      expect numbers.all(number => number.is_finite()) and it.size >= 0.0
    }
  }
}

test "another seed or name gives another take, and another look moves nothing" {
  first = Emitter { name: "a", count: 9 }
  expect positions(Emitter { ..first, seed: 1 }) != positions(first)
  expect positions(Emitter { ..first, name: "b" }) != positions(first)

  var dice = Dice(1, is_wild: false)
  expect positions(Emitter { ..first, look: dice.look() }) == positions(first)
}

fn positions(emitter: Emitter) -> List<Point> {
  played(Effect { frame_count: 9, emitters: [emitter] })[8].layers[0].particles
    .map(it => it.position)
}
