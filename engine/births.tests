import ./chance { Between }
import ./effect { Effect, Emitter, Motion }
import ./plan { Plan }

fn plan_of(emitter: Emitter, steps_per_frame: u8 = 2) -> Plan {
  Plan(Effect { frame_count: 100, steps_per_frame, emitters: [emitter] })
}

fn Plan.due_by_step(self) -> List<Int> {
  List.filled_by(8, step => Births.from_emitter(@kinds[0].breed, step).count)
}

// The emitter's particles from the nth on.
fn Plan.litter(self, nth: Size) -> Particles<litter_size> {
  var litter = Litter {}
  Births { count: 1, source: :emitter(nth, 0) }.make(edit litter, @kinds[0].breed, 0)
  litter.particles
}

test "with no duration, every particle is due at the start" {
  puff = plan_of(Emitter { name: "", count: 9, start_frame: 1 })
  expect puff.due_by_step() == [0, 0, 9, 0, 0, 0, 0, 0]
}

test "a duration spreads the births evenly, even between steps" {
  stream = plan_of(Emitter { name: "", count: 8, start_frame: 1, duration: 2 })
  expect stream.due_by_step() == [0, 0, 2, 2, 2, 2, 0, 0]
  expect stream.litter(0).next_move[..4] == [1.0, 0.5, 1.0, 0.5]

  trickle = plan_of(Emitter { name: "", count: 2, duration: 3 })
  expect trickle.due_by_step() == [1, 0, 0, 1, 0, 0, 0, 0]
}

test "the last particle of the largest release can be made" {
  most = u32.max_value()
  flood = plan_of(Emitter { name: "", count: most, duration: most - 1 }, steps_per_frame: 255)
  expect 0.0 <= flood.litter(most - 1).next_move[0] <= 1.0
}

test "a particle starts within its emitter's ranges" (seed: u64, nth: u8) {
  motion = Motion {
    direction: 90.0,
    spread: 90.0,
    speed: Between(10.0, 20.0),
    life: Between(1.0, 2.0),
  }

  emitter = Emitter { name: "", seed, count: 256, position: Point(50.0, 7.0), width: 20.0, motion }
  born = plan_of(emitter).litter(nth)
  (position, velocity) = (born.position.at(0), born.velocity.at(0))
  expect 40.0 <= position.x <= 60.0 and position.y == 7.0
  expect 9.999 < velocity.length() < 20.001
  expect velocity.y.abs() < velocity.x + 0.001
  expect 60 <= born.life[0] <= 120
}
