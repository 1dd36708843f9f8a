// Twenty seconds on a stage of 1920 by 1080, with twelve emitters that reach the particle limit.
import particles {
  Between, Burst, Color, Effect, Emitter, Keyframe, Look, Motion, Obstacle, Point, Swirl,
}

const frame_count = 600

pub fn heavy_shot() -> Effect {
  Effect {
    frame_count,
    particle_limit: 250_000,
    emitters: List.filled_by(4, cannon) + List.filled_by(4, fall) + List.filled_by(4, fountain),
    obstacles: [Obstacle { shape: :floor(1040.0) }] + List.filled_by(12, prop),
    wind: [
      Keyframe(0, Point {}, :smooth),
      Keyframe(150, Point(90.0, -10.0), :smooth),
      Keyframe(330, Point(-70.0, 0.0), :smooth),
      Keyframe(560, Point(30.0, 10.0)),
    ],
    drag: [Keyframe(0, 1.0), Keyframe(280, 1.3, :smooth), Keyframe(520, 0.8)],
    swirls: [
      swirl(Point(300.0, 300.0), Point(1500.0, 420.0), radius: 160.0, speed: 260.0),
      swirl(Point(1600.0, 250.0), Point(500.0, 600.0), radius: 120.0, speed: -220.0),
      swirl(Point(960.0, 800.0), Point(1000.0, 200.0), radius: 200.0, speed: 180.0),
    ],
  }
}

fn cannon(nth: Int) -> Emitter {
  is_left = nth % 2 == 0
  Emitter {
    name: "cannon {nth}",
    count: 30_000,
    start_frame: u32(30 + nth * 120),
    duration: 4,
    priority: 2,
    position: Point(if is_left { 120.0 } else { 1800.0 }, 1000.0),
    motion: Motion {
      direction: if is_left { 30.0 } else { -30.0 },
      spread: 44.0,
      speed: Between(1800.0, 5000.0),
      life: Between(5.0, 7.0),
      drag: Between(4.0, 6.5),
      flutter: 380.0,
    },
    look: Look {
      colors: [0xff4d6d, 0xffc233, 0x2ee6a8, 0x3fa9ff, 0xb982ff].map(rgb => Color(rgb)),
      tints: List.filled(8, Color(0xffffff)) + [Color(0xffffff, alpha: 0)],
      size: Between(7.0, 12.0),
    },
  }
}

fn fall(nth: Int) -> Emitter {
  Emitter {
    name: "fall {nth}",
    count: 120_000,
    duration: frame_count,
    priority: nth % 2,
    position: Point(240.0 + 480.0 * F32(nth), -20.0),
    width: 480.0,
    motion: Motion {
      direction: 180.0,
      spread: 60.0,
      speed: Between(40.0, 160.0),
      life: Between(5.0, 8.0),
      drag: Between(2.5, 4.5),
      flutter: 200.0,
    },
    look: Look { colors: [Color(0xffd700), Color(0xfff4c2), Color(0xc0c0c0)] },
  }
}

fn fountain(nth: Int) -> Emitter {
  cooling = [Color(0xffffff), Color(0xffd060), Color(0xff7020), Color(0xa01800, alpha: 0)]
  Emitter {
    name: "fountain {nth}",
    count: 120_000,
    duration: frame_count,
    priority: 1,
    position: Point(330.0 + 420.0 * F32(nth), 1030.0),
    motion: Motion {
      spread: 50.0,
      speed: Between(350.0, 750.0),
      life: Between(1.8, 2.2),
      drag: Between(0.2, 0.6),
    },
    look: Look { tints: cooling, size: Between(1.5, 3.0), end_scale: 0.6 },
    bursts: [
      Burst {
        count: 6,
        chance: 0.6,
        priority: -1,
        motion: Motion { spread: 150.0, speed: Between(90.0, 380.0), life: Between(0.3, 0.7) },
        look: Look { tints: cooling, size: Between(1.0, 2.0) },
      },
    ],
  }
}

// Boxes and circles in turn, across the stage at three heights.
fn prop(nth: Int) -> Obstacle {
  center = Point(135.0 + 150.0 * F32(nth), 480.0 + 200.0 * F32(nth % 3))
  if nth % 2 == 0 {
    Obstacle { shape: :box(center - Point(70.0, 25.0), center + Point(70.0, 25.0)) }
  } else {
    Obstacle { shape: :circle(center, 55.0), bounce: 0.5, friction: 0.2 }
  }
}

fn swirl(from: Point, to: Point, radius: F32, speed: F32) -> Swirl {
  Swirl {
    center: [Keyframe(0, from, :smooth), Keyframe(frame_count, to)],
    radius,
    speed: [Keyframe(0, 0.0, :smooth), Keyframe(90, speed), Keyframe(frame_count, speed / 2.0)],
  }
}
