// Which particles are due at a step, and how each one starts.
import masks
import ./animation { Animation }
import ./breed { Breed }
import ./chance { child_id, draw, fraction_of, lane_stream_step, scatter }
import ./geometry { Point, heading, up }
import ./lanes { Points }
import ./limit { BirthCount }
import ./page { Block, Landing, Litter, Particles, lane_count, litter_size }
import ./traits { Cohort, bits_for, drag_for, life_for, traits_of }

// The births of one kind that are due at one step, whether or not there's room for them.
pub type Births { pub readonly count: BirthCount, source: Source }

// An emitter's births are numbered on from those before them, and are due at a step. A burst has so
// many at each landing.
type Source = emitter(Size, Int) | burst(List<Landing>)

pub spec fn Births.are_of(self, breed: Breed, step: Int) -> Bool {
  match @source {
    :emitter(earlier, due_step) => breed.generation == 0
      and due_step == step
      and earlier == breed.release.count_before(step)
      and earlier + @count == breed.release.count_before(step + 1)
    :burst(_) => breed.generation > 0
  }
}

// The births that are due at a step, given where the generation before has just burst.
pub spec fn births_of(breed: Breed, landings: [Landing], step: Int) -> Births? {
  if breed.generation == 0 {
    earlier = breed.release.count_before(step)
    count = try BirthCount.of(breed.release.count_before(step + 1) - earlier)
    return Births { count, source: :emitter(earlier, try Int.of(step)) }
  }

  if landings.size > 1 << 48 { return none }
  Births { count: try BirthCount.of(landings.size * breed.pieces), source: :burst(landings) }
}

pub fn Births.from_emitter(breed: Breed, step: Int) -> Births {
  claim if breed.generation == 0 { identical(some(result), births_of(breed, [], step)) }
  claim if breed.generation == 0 { result.are_of(breed, step) }
  claim result.count == breed.release.count_before(step + 1) - breed.release.count_before(step)

  earlier = breed.release.due_before(step)
  Births { count: breed.release.due_before(step + 1) - earlier, source: :emitter(earlier, step) }
}

pub fn Births.from_landings(breed: Breed, take landings: List<Landing>) -> Births {
  claim every step: Int { result.are_of(breed, step) == (breed.generation > 0) }
  claim every step: Int {
    if breed.generation > 0 { identical(some(result), births_of(breed, landings, step)) }
  }

  claim result.count == landings.size * breed.pieces

  Births { count: landings.size * breed.pieces, source: :burst(landings) }
}

// Makes the births from `first` on. Lanes beyond the last birth are left with anything in them.
pub simd fn Births.make(self, edit litter: Litter, breed: Breed, first: Size) {
  require first < @count
  claim every step: Int {
    if @are_of(breed, step) {
      Cohort { breed, step }.explains_first(litter.particles, @count - first)
    }
  }

  edit born = litter.particles

  match @source {
    :emitter(earlier, step) => {
      emit(edit born, breed, u32(earlier + first), step)
      if breed.animation is some(animation) {
        launch_animated(edit born, breed, animation, step)
      } else {
        spread_out(edit born, breed, Points.filled(breed.position))
        launch(edit born, breed, Points.filled(up), [breed.motion.direction; litter_size])
      }
    }
    :burst(landings) => {
      pieces = breed.pieces
      var outward = Points<litter_size>.filled(up)
      var parents = [u64(0); litter_size], nths = [u32(0); litter_size]
      var at = first / pieces, nth = u32(first % pieces)
      for lane in 0..min(@count - first, litter_size) {
        (parents[lane], nths[lane]) = (landings[at].id, nth)
        born.position.set(lane, landings[at].position)
        outward.set(lane, landings[at].normal)
        (at, nth) = if nth + 1 == pieces { (at + 1, 0) } else { (at, nth + 1) }
      }

      for lane in 0..litter_size { born.id[lane] = child_id(parents[lane], nths[lane]) }
      (born.next_move, born.serial) = ([1.0; litter_size], [0; litter_size])
      launch(edit born, breed, outward, [breed.motion.direction; litter_size])
    }
  }

  give_traits(edit born, breed)
  (born.previous, born.steps_left, born.gust) = (born.position, born.life, Points {})
  fragility = draws(born.id, breed, :fragility)
  litter.fragile = masks.bitmask_x16(lane => fraction_of(fragility[lane]) < breed.burst_chance)
}

// `first` is the first lane's serial number.
inline fn emit(edit born: Particles<litter_size>, breed: Breed, first: u32, step: Int) {
  claim every lane, serial in born.serial {
    serial == first +% u32(lane)
      and born.id[lane] == child_id(breed.emitter_id, serial)
      and if breed.release.is_even() {
        identical(born.next_move[lane], breed.release.first_move(serial))
      }
  }

  for lane in 0..litter_size { born.serial[lane] = first +% u32(lane) }
  for lane in 0..litter_size {
    born.id[lane] = child_id(breed.emitter_id, born.serial[lane])
  }

  if breed.release.rate is some(rate) {
    born.next_move = rate.first_moves(step, first)
  } else {
    for lane in 0..litter_size {
      born.next_move[lane] = breed.release.first_move(born.serial[lane])
    }
  }
}

inline fn launch_animated(
  edit born: Particles<litter_size>,
  breed: Breed,
  animation: Animation,
  step: Int,
) {
  var middles = Points<litter_size>.filled(breed.position)
  animation.place(edit middles, born, step)
  spread_out(edit born, breed, middles)

  var directions = [breed.motion.direction; litter_size]
  animation.turn(edit directions, born, step)
  launch(edit born, breed, Points.filled(up), directions)
  animation.fling(edit born, step)
}

// Puts each particle somewhere in its emitter's rectangle.
inline fn spread_out(
  edit born: Particles<litter_size>,
  breed: Breed,
  middles: Points<litter_size>,
) {
  (across, down) = (draws(born.id, breed, :across), draws(born.id, breed, :down))
  for lane in 0..litter_size {
    offset = Point(scatter(across[lane], breed.width), scatter(down[lane], breed.height))
    born.position.set(lane, middles.at(lane) + offset)
  }
}

// `outward` is the unit vector that a direction of 0 stands for.
inline fn launch(
  edit born: Particles<litter_size>,
  breed: Breed,
  outward: Points<litter_size>,
  directions: [F32; litter_size],
) {
  motion = breed.motion
  (aims, speeds) = (draws(born.id, breed, :aim), draws(born.id, breed, :speed))
  for lane in 0..litter_size {
    aim = heading(directions[lane] + scatter(aims[lane], motion.spread))
    direction = outward.at(lane).quarter_turn() * aim.x - outward.at(lane) * aim.y
    born.velocity.set(lane, direction * motion.speed.at(fraction_of(speeds[lane])))
  }
}

// Works out the rest of what particles were born with, as it stands at a step. An emitter's own
// only need their serial numbers, and with a rate, their next moves and the steps that they have
// left. Pieces need their ids and those steps.
// `elders` is how many of the emitter's were due before that step.
pub inline fn recall(edit block: Block, breed: Breed, step: Int, elders: u32) {
  spec cohort = Cohort { breed, step }

  proved require elders == breed.release.count_before(step)
  claim every lane in 0..lane_count {
    if cohort.could_hold(traits_of(old block, lane)) { cohort.explains(traits_of(block, lane)) }
  }

  claim if breed.generation == 0 {
    block.serial == old block.serial
      and (breed.release.is_even()
        or (block.steps_left == old block.steps_left
          and identical(block.next_move, old block.next_move)))
  } else {
    block.id == old block.id and block.steps_left == old block.steps_left
  }

  if breed.generation == 0 {
    for lane in 0..lane_count {
      block.id[lane] = child_id(breed.emitter_id, block.serial[lane])
    }
  }

  give_traits(edit block, breed)
  if breed.is_timed_by_serial() {
    for lane in 0..lane_count {
      first_move = breed.release.first_move(block.serial[lane])
      block.steps_left[lane] = block.life[lane] -% breed.release.age_at(step, block.serial[lane])
      block.next_move[lane] = if block.serial[lane] < elders { 1.0 } else { first_move }
    }
  } else if breed.generation > 0 {
    (block.next_move, block.serial) = ([1.0; lane_count], [0; lane_count])
  }

  if not breed.flutters() { return }
  for lane in 0..lane_count {
    age = u32.wrap(block.life[lane] -% block.steps_left[lane])
    block.stream[lane] +%= age *% lane_stream_step
  }
}

// Works out each particle's life, drag and first stream from its id.
inline fn give_traits<n>(edit particles: Particles<n>, breed: Breed) {
  claim every lane, id in particles.id {
    particles.life[lane] == life_for(id, breed)
      and identical(particles.drag[lane], drag_for(id, breed))
      and particles.stream[lane] == bits_for(id, breed, :stream)
  }

  (lives, drags) = (draws(particles.id, breed, :life), draws(particles.id, breed, :drag))
  steps_per_second = breed.steps_per_second
  for lane in 0..n {
    life = (breed.motion.life.at(fraction_of(lives[lane])) * steps_per_second).round_half_even()
    particles.life[lane] = max(i32(life), 1)
    particles.drag[lane] = breed.motion.drag.at(fraction_of(drags[lane]))
  }

  particles.stream = draws(particles.id, breed, :stream)
}

// The choices that are made at a birth, in order. A piece starts from its aim.
pub type Choice = across | down | aim | speed | life | drag | stream | fragility

inline fn draws<n>(ids: [u64; n], breed: Breed, choice: Choice) -> [u32; n] {
  claim every lane in 0..n { result[lane] == bits_for(ids[lane], breed, choice) }

  nth = Int(choice) - if breed.generation > 0 { Int(Choice.aim) } else { 0 }
  var bits = [u32(0); n]
  for lane in 0..n { bits[lane] = draw(ids[lane], nth) }
  bits
}
