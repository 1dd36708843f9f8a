import ./chance { Between }

const shot = Effect { frame_count: 100, frames_per_second: 30.0, steps_per_frame: 2 }

fn due_by_step(emitter: Emitter) -> List<Int> {
  List.filled_by(8, step => due_at(shot, emitter, step))
}

test "with no duration, every particle is due at the start" {
  expect due_by_step(Emitter { name: "", count: 9, start_frame: 1 }) == [0, 0, 9, 0, 0, 0, 0, 0]
}

test "a duration spreads the births evenly, even between steps" {
  emitter = Emitter { name: "", count: 8, start_frame: 1, duration: 2 }
  expect due_by_step(emitter) == [0, 0, 2, 2, 2, 2, 0, 0]
  expect List.filled_by(4, nth => emitted(shot, emitter, 0, nth).first_move) == [1.0, 0.5, 1.0, 0.5]
  expect due_by_step(Emitter { name: "", count: 2, duration: 3 }) == [1, 0, 0, 1, 0, 0, 0, 0]
}

test "the longest and largest release doesn't overflow" {
  most = u32.max_value()
  emitter = Emitter { name: "", count: most, duration: most - 1 }
  fine = Effect { frame_count: most, steps_per_frame: 255 }
  expect due_before(fine, emitter, Int(most - 1) * 255 - 300) == most - 1
  expect 0.0 <= emitted(fine, emitter, 0, most - 1).first_move <= 1.0
}

test "a particle starts within its emitter's ranges" (emitter_id: u64, nth: u8) {
  motion = Motion {
    direction: 90.0,
    spread: 90.0,
    speed: Between(10.0, 20.0),
    life: Between(1.0, 2.0),
  }

  emitter = Emitter { name: "", count: 256, position: Point(50.0, 7.0), width: 20.0, motion }
  newborn = emitted(shot, emitter, emitter_id, nth)
  expect 40.0 <= newborn.position.x <= 60.0 and newborn.position.y == 7.0
  expect 9.999 < newborn.velocity.length() < 20.001
  expect newborn.velocity.y.abs() < newborn.velocity.x + 0.001
  expect 60 <= newborn.life <= 120
}
