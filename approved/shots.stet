// Shots that stand for those that users have had approved. Between them they use every setting.
//
// fingerprints.txt has what each one showed. If the engine gives anything else, users' shots have
// changed too. So never edit a shot, and only edit a line for a mend that README.md lists, in a
// commit that says which fault that shot showed. For a new setting, add shots at the end.
import random { Rng }
import splitmix
import particles {
  Between, Bounds, Burst, Color, Ease, Effect, Emitter, Keyframe, Look, Motion, Obstacle, Point,
  Shape, Swirl, Timeline,
}

// The shots from this one on have paths, aims and rates.
pub const first_animated = 300

// From this one on, their paths are curved.
pub const first_curved = 400
pub const shot_count = 500

// A hash of all that a caller can see of a shot.
pub fn fingerprint(effect: Effect) -> Text {
  var timeline = Timeline(effect), hash: u64 = 0
  for number in 0..Int(effect.frame_count) {
    frame = timeline.frame(number)
    hash = with_bounds(splitmix.mix(hash ^ frame.fingerprint()), frame.bounds)
    for layer in frame.layers {
      for count in [layer.born, layer.skipped] { hash = splitmix.mix(hash ^ u64(count)) }
    }
  }

  with_bounds(hash, timeline.bounds()).hex(16)
}

fn with_bounds(hash: u64, bounds: Bounds?) -> u64 {
  Bounds { top_left, bottom_right } = bounds else return hash
  var mixed = hash
  for side in [top_left.x, top_left.y, bottom_right.x, bottom_right.y] {
    mixed = splitmix.mix(mixed ^ side.bits())
  }

  mixed
}

pub fn shot(number: Int) -> Effect {
  var designer = Designer { rng: random.new(number) }
  var effect = designer.effect()
  if number >= first_animated {
    for edit emitter in effect.emitters { designer.animate(edit emitter, effect.frames_per_second) }
  }

  if number >= first_curved {
    for edit emitter in effect.emitters { designer.curve(edit emitter) }
  }

  effect
}

type Designer { rng: Rng }

fn Designer.effect(edit self) -> Effect {
  frames_per_second = @one_of<F32>([1.0, 12.0, 23.976, 24.0, 25.0, 29.97, 30.0, 60.0, 120.0])
  Effect {
    frame_count: 40,
    frames_per_second,
    steps_per_frame: @one_of<u8>([1, 2, 3, 4, 7]),
    shutter: @number(0.0, 1.0),
    particle_limit: @one_of<u32>([30, 100, 100_000, 100_000]),
    emitters: List.filled_by(1 + @rng.below(3), nth => {
      @emitter(["sparks", "Confetti", "dust ✨"][nth], 40.0 / frames_per_second)
    }),
    obstacles: List.filled_by(@one_of([0, 2, 4, 6, 6, 40]), _ => @obstacle()),
    gravity: Point(@number(-100.0, 100.0), @number(-200.0, 1500.0)),
    wind: @key_times(0).map(((frame, ease)) => Keyframe(frame, @point(300.0), ease)),
    swirls: List.filled_by(@rng.below(3), _ => @swirl()),
    drag: @key_times(0).map(((frame, ease)) => Keyframe(frame, @number(0.0, 3.0), ease)),
  }
}

// `seconds` is how long the shot is.
fn Designer.emitter(edit self, name: Str, seconds: F32) -> Emitter {
  Emitter {
    name,
    seed: u64(@rng.below(1 << 62)),
    count: u32(1 + @rng.below(90)),
    start_frame: u32(@rng.below(10)),
    duration: @one_of<u32>([0, 1, 7, 25, 100]),
    priority: @rng.below(3) - 1,
    position: @point(70.0),
    width: @maybe(80.0),
    height: @maybe(80.0),
    motion: @motion(seconds),
    look: @look(),
    bursts: List.filled_by(@rng.below(4), _ => Burst {
      count: u32(1 + @rng.below(3)),
      chance: min(@number(0.0, 1.3), 1.0),
      priority: @one_of<Int?>([none, none, -2, 2]),
      motion: @motion(seconds),
      look: @look(),
    }),
  }
}

fn Designer.animate(edit self, edit emitter: Emitter, frames_per_second: F32) {
  emitter.path = @key_times(0).map(((frame, ease)) => Keyframe(frame, @point(150.0), ease))
  emitter.inherit = @maybe(1.0)
  emitter.aim = @key_times(0).map(((frame, ease)) => Keyframe(frame, @number(-900.0, 900.0), ease))
  if @rng.below(3) == 0 { return }
  emitter.rate =
    @key_times(1).map(((frame, ease)) => Keyframe(frame, @maybe(9.0) * frames_per_second, ease))
  emitter.duration = 0
}

fn Designer.curve(edit self, edit emitter: Emitter) {
  var frame = @rng.below(4)
  emitter.curved = true
  emitter.path = List.filled_by(3 + @rng.below(8), _ => {
    ease = if @rng.below(6) > 0 { :linear } else { @one_of<Ease>([:smooth, :hold]) }
    key = Keyframe(u32(frame), @point(150.0), ease)
    frame += @one_of([1, 2, 3, 5, 15])
    key
  })
}

fn Designer.motion(edit self, seconds: F32) -> Motion {
  Motion {
    direction: @number(-400.0, 400.0),
    spread: @maybe(360.0),
    speed: @between(0.0, 900.0),
    life: @between(0.0, seconds),
    weight: @number(-0.5, 2.0),
    drag: @between(0.0, 4.0),
    flutter: @maybe(600.0),
  }
}

fn Designer.look(edit self) -> Look {
  Look {
    colors: List.filled_by(@one_of([1, 2, 5, 70]), _ => @color()),
    tints: List.filled_by(@rng.below(5), _ => @color()),
    size: @between(0.0, 12.0),
    end_scale: @maybe(3.0),
    spin: @between(-700.0, 700.0),
  }
}

fn Designer.obstacle(edit self) -> Obstacle {
  place = @point(160.0)
  shape: Shape = match @rng.below(8) {
    0 => :floor(@number(40.0, 200.0))
    1 | 2 => :wall(Point(place.x, @number(60.0, 200.0)), @number(-70.0, 70.0))
    3 => :wall(place, @number(-360.0, 360.0))
    4 | 5 => :box(place, place + Point(@number(0.1, 120.0), @number(0.1, 60.0)))
    else => :circle(place, @number(1.0, 60.0))
  }

  Obstacle { shape, bounce: @maybe(1.0), friction: @maybe(1.5) }
}

fn Designer.swirl(edit self) -> Swirl {
  Swirl {
    center: @key_times(1).map(((frame, ease)) => Keyframe(frame, @point(100.0), ease)),
    radius: @number(5.0, 120.0),
    speed: @key_times(1).map(((frame, ease)) => Keyframe(frame, @number(-500.0, 500.0), ease)),
  }
}

fn Designer.key_times(edit self, least_count: Size) -> List<(u32, Ease)> {
  List.filled_by(least_count + @rng.below(4), nth => {
    (u32(nth * 11 + @rng.below(11)), @one_of<Ease>([:linear, :smooth, :hold]))
  })
}

fn Designer.color(edit self) -> Color { Color(@rng.below(1 << 24), u8(@rng.below(256))) }

fn Designer.point(edit self, most: F32) -> Point {
  Point(@number(-most, most), @number(-most, most))
}

fn Designer.between(edit self, low: F32, high: F32) -> Between {
  (a, b) = (@number(low, high), @number(low, high))
  Between(min(a, b), max(a, b))
}

// A setting that's often left at zero.
fn Designer.maybe(edit self, most: F32) -> F32 {
  if @rng.below(4) == 0 { 0.0 } else { @number(0.0, most) }
}

fn Designer.number(edit self, low: F32, high: F32) -> F32 { low + (high - low) * F32(@rng.float()) }

fn Designer.one_of<T: Plain>(edit self, choices: [T]) -> T { choices[@rng.below(choices.size)] }
