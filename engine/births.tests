import ./chance { Between }
import ./effect { Motion }
import ./plan { Plan }

fn plan_of(emitter: Emitter, steps_per_frame: u8 = 2) -> Plan {
  Plan(Effect { frame_count: 100, steps_per_frame, emitters: [emitter] })
}

fn Plan.due_by_step(self) -> List<Int> {
  List.filled_by(8, step => Births.from_emitter(@effect, @kinds[0], step).count)
}

fn Plan.nth(self, nth: Size) -> Newborn { emitted(@effect, @kinds[0], nth) }

test "with no duration, every particle is due at the start" {
  puff = plan_of(Emitter { name: "", count: 9, start_frame: 1 })
  expect puff.due_by_step() == [0, 0, 9, 0, 0, 0, 0, 0]
}

test "a duration spreads the births evenly, even between steps" {
  stream = plan_of(Emitter { name: "", count: 8, start_frame: 1, duration: 2 })
  expect stream.due_by_step() == [0, 0, 2, 2, 2, 2, 0, 0]
  expect List.filled_by(4, nth => stream.nth(nth).first_move) == [1.0, 0.5, 1.0, 0.5]

  trickle = plan_of(Emitter { name: "", count: 2, duration: 3 })
  expect trickle.due_by_step() == [1, 0, 0, 1, 0, 0, 0, 0]
}

test "the longest and largest release doesn't overflow" {
  most = u32.max_value()
  emitter = Emitter { name: "", count: most, duration: most - 1 }
  flood = plan_of(emitter, steps_per_frame: 255)
  expect due_before(flood.effect, emitter, Int(most - 1) * 255 - 300) == most - 1
  expect 0.0 <= flood.nth(most - 1).first_move <= 1.0
}

test "a particle starts within its emitter's ranges" (seed: u64, nth: u8) {
  motion = Motion {
    direction: 90.0,
    spread: 90.0,
    speed: Between(10.0, 20.0),
    life: Between(1.0, 2.0),
  }

  emitter = Emitter { name: "", seed, count: 256, position: Point(50.0, 7.0), width: 20.0, motion }
  newborn = plan_of(emitter).nth(nth)
  expect 40.0 <= newborn.position.x <= 60.0 and newborn.position.y == 7.0
  expect 9.999 < newborn.velocity.length() < 20.001
  expect newborn.velocity.y.abs() < newborn.velocity.x + 0.001
  expect 60 <= newborn.life <= 120
}
