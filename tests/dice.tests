// Generates effects that use every feature at once.
import random { Rng }
import particles {
  Between, Burst, Color, Ease, Effect, Emitter, Keyframe, Look, Motion, Obstacle, Point, Shape,
  Swirl,
}

pub const frame_count = 32

pub type FrameNumber = Int where 0 <= it < frame_count

// Makes up settings. A wild one often goes to the ends of what's allowed, and an animated one
// gives most emitters keys.
pub type Dice { rng: Rng, is_wild: Bool, is_animated: Bool }

pub fn Dice.new(seed: u32, is_wild: Bool, is_animated: Bool = false) -> Dice {
  Dice { rng: random.new(seed), is_wild, is_animated }
}

// Runs the rest of a test with emitters that stand still, and then with animated ones.
pub fn Dice.both_ways(seed: u32, is_wild: Bool) -> Dice { Dice(seed, is_wild, each(false, true)) }

fn Dice.number(edit self, usual_most: F32, allowed_most: F32 = 1e6) -> F32 {
  if @is_wild and @rng.below(2) == 0 { return [F32(0.0), 1e-30, allowed_most][@rng.below(3)] }
  F32(@rng.float()) * usual_most
}

fn Dice.signed(edit self, usual_most: F32) -> F32 {
  @number(usual_most) * F32(@rng.below(2) * 2 - 1)
}

fn Dice.point(edit self, usual_most: F32) -> Point {
  Point(@signed(usual_most), @signed(usual_most))
}

fn Dice.between(edit self, usual_most: F32) -> Between {
  (a, b) = (@number(usual_most), @number(usual_most))
  Between(min(a, b), max(a, b))
}

fn Dice.motion(edit self) -> Motion {
  Motion {
    direction: @signed(180.0),
    spread: @number(360.0, 360.0),
    speed: @between(900.0),
    life: @between(0.9),
    weight: @signed(2.0),
    drag: @between(4.0),
    flutter: @number(500.0),
  }
}

pub fn Dice.look(edit self) -> Look {
  Look {
    colors: List.filled_by([1, 2, 3, 3, 65][@rng.below(5)], _ => Color(@rng.below(1 << 24))),
    tints: List.filled_by(@rng.below(3), _ => Color(@rng.below(1 << 24))),
    size: @between(10.0),
    end_scale: @number(2.0),
    spin: @between(500.0),
  }
}

// A third of the time there are none.
fn Dice.key_times(edit self) -> List<(u32, Ease)> {
  spacing = [1, 5, 9][@rng.below(3)]
  List.filled_by(max(@rng.below(6) - 1, 0), nth => {
    (u32(nth * spacing + @rng.below(spacing)), Ease.all[@rng.below(3)])
  })
}

// Most of its stretches are linear, so that it has runs of them, and their timing is uneven.
pub fn Dice.handwriting(edit self) -> List<Keyframe<Point>> {
  var frame = @rng.below(4), place = Point {}
  List.filled_by(@rng.below(9), _ => {
    if @rng.below(6) > 0 { place = @point(100.0) }
    key = Keyframe(
      u32(frame),
      place,
      if @rng.below(4) > 0 { :linear } else { Ease.all[@rng.below(3)] },
    )
    frame += [1, 2, 5, 14][@rng.below(4)]
    key
  })
}

pub fn Dice.animated(edit self, emitter: Emitter) -> Emitter {
  if not @is_animated { return emitter }
  rate =
    @key_times().map(((frame, ease)) => Keyframe(frame, @number(4.0 * F32(emitter.count)), ease))
  keyed = Emitter {
    ..emitter,
    duration: if rate.is_empty() { emitter.duration } else { 0 },
    rate,
    path: @key_times().map(((frame, ease)) => Keyframe(frame, @point(100.0), ease)),
    inherit: @number(1.0, 1.0),
    aim: @key_times().map(((frame, ease)) => Keyframe(frame, @signed(720.0), ease)),
  }

  if @rng.below(2) == 0 { keyed } else { Emitter { ..keyed, path: @handwriting(), curved: true } }
}

pub fn Dice.emitter(edit self, name: Str) -> Emitter {
  still = Emitter {
    name,
    count: u32(@rng.below(40)),
    start_frame: u32(@rng.below(9)),
    duration: u32(@rng.below(3) * 11),
    priority: @rng.below(3),
    position: @point(60.0),
    width: @number(40.0),
    height: @number(40.0),
    motion: @motion(),
    look: @look(),
    bursts: List.filled_by(@rng.below(3), _ => {
      Burst {
        count: u32(@rng.below(4)),
        chance: @number(1.0, 1.0),
        motion: @motion(),
        look: @look(),
      }
    }),
  }

  @animated(still)
}

fn Dice.obstacles(edit self) -> List<Obstacle> {
  shapes: List<Shape> = [
    :floor(@number(150.0)),
    :wall(@point(150.0), @signed(180.0)),
    :circle(@point(80.0), max(@number(40.0), 1e-6)),
    :box(Point(-@number(50.0), -@number(50.0)), Point(1.0, 1e-30)),
  ]

  shapes.map(shape => Obstacle { shape, bounce: @number(1.0, 1.0), friction: @number(1.0) })
}

// Up to 80 obstacles in any order, which may touch or overlap.
pub fn Dice.clutter(edit self) -> List<Obstacle> {
  List.filled_by(@rng.below([4, 16, 80][@rng.below(3)]), _ => {
    corner = @point(120.0)
    shape: Shape = match @rng.below(12) {
      0 => :floor(@signed(200.0))
      1 => :wall(@point(200.0), if @rng.below(2) == 0 { @signed(180.0) } else { 90.0 })
      2..=6 => :circle(corner, max(@number(30.0), 1e-6))
      else => {
        far_corner = Point(min(corner.x + @number(60.0), 1e6), min(corner.y + @number(60.0), 1e6))
        is_empty = far_corner.x == corner.x or far_corner.y == corner.y
        if is_empty { :box(Point {}, Point(1e-30, 9.0)) } else { :box(corner, far_corner) }
      }
    }

    Obstacle { shape, bounce: @number(1.0, 1.0), friction: @number(1.0) }
  })
}

pub fn Dice.effect(edit self) -> Effect {
  ease = Ease.all[@rng.below(3)]
  swirl = Swirl {
    center: [Keyframe(0, @point(80.0), ease), Keyframe(25, @point(80.0))],
    radius: max(@number(60.0), 1e-6),
    speed: [Keyframe(9, @signed(400.0))],
  }

  Effect {
    frame_count,
    frames_per_second: if @is_wild { 1.0 } else { 23.976 },
    steps_per_frame: u8(1 + @rng.below(3)),
    shutter: @number(1.0, 1.0),
    emitters: [@emitter("a"), @emitter("c")],
    obstacles: @obstacles(),
    gravity: @point(900.0),
    wind: [Keyframe(3, @point(300.0), ease), Keyframe(20, @point(300.0))],
    swirls: [swirl],
    drag: [Keyframe(5, @number(2.0), ease), Keyframe(15, @number(2.0))],
  }
}
