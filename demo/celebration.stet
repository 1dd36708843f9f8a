// Eight seconds on a stage of 1280 by 720: two confetti cannons, and a shower of sparks on a ball.
import particles {
  Between, Burst, Color, Effect, Emitter, Keyframe, Look, Motion, Obstacle, Point, Swirl,
}

pub const floor_y: F32 = 680.0
pub const ball_center = Point(640.0, 500.0)
pub const ball_radius: F32 = 70.0
pub const plinth_top_left = Point(580.0, 570.0)
pub const plinth_size = Point(120.0, 110.0)

pub fn celebration() -> Effect {
  Effect {
    frame_count: 240,
    shutter: 1.0,
    emitters: [
      cannon("left cannon", x: 90.0, direction: 28.0, start_frame: 0),
      cannon("right cannon", x: 1190.0, direction: -28.0, start_frame: 12),
      sparks(),
    ],
    obstacles: [
      Obstacle { shape: :floor(floor_y) },
      Obstacle { shape: :circle(ball_center, ball_radius), bounce: 0.6, friction: 0.1 },
      Obstacle { shape: :box(plinth_top_left, plinth_top_left + plinth_size) },
    ],
    wind: [
      Keyframe(60, Point {}, :smooth),
      Keyframe(100, Point(70.0, 0.0), :smooth),
      Keyframe(160, Point(-30.0, 0.0)),
    ],
    swirls: [
      Swirl {
        center: [Keyframe(40, Point(420.0, 260.0)), Keyframe(160, Point(860.0, 340.0))],
        radius: 110.0,
        speed: [Keyframe(30, 0.0, :smooth), Keyframe(80, 220.0, :smooth), Keyframe(170, 0.0)],
      },
    ],
  }
}

fn cannon(name: Str, x: F32, direction: F32, start_frame: u32) -> Emitter {
  Emitter {
    name,
    count: 700,
    start_frame,
    duration: 5,
    priority: 1,
    position: Point(x, 660.0),
    motion: Motion {
      direction,
      spread: 44.0,
      speed: Between(1300.0, 3400.0),
      life: Between(6.0, 7.4),
      drag: Between(4.0, 6.5),
      flutter: 380.0,
    },
    look: Look {
      colors: [0xff4d6d, 0xffc233, 0x2ee6a8, 0x3fa9ff, 0xb982ff].map(rgb => Color(rgb)),
      tints: List.filled(8, Color(0xffffff)) + [Color(0xffffff, alpha: 0)],
      size: Between(7.0, 12.0),
      spin: Between(-600.0, 600.0),
    },
  }
}

fn sparks() -> Emitter {
  cooling = [Color(0xffffff), Color(0xffd060), Color(0xff7020), Color(0xa01800, alpha: 0)]
  Emitter {
    name: "sparks",
    count: 900,
    start_frame: 20,
    duration: 150,
    position: Point(640.0, 40.0),
    motion: Motion {
      direction: 180.0,
      spread: 130.0,
      speed: Between(60.0, 380.0),
      life: Between(1.6, 2.4),
      drag: Between(0.2, 0.6),
    },
    look: Look { tints: cooling, size: Between(1.5, 3.0), end_scale: 0.6 },
    bursts: [
      Burst {
        count: 7,
        chance: 0.6,
        priority: -1,
        motion: Motion { spread: 150.0, speed: Between(90.0, 380.0), life: Between(0.3, 0.7) },
        look: Look { tints: cooling, size: Between(1.0, 2.0) },
      },
    ],
  }
}
