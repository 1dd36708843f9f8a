// Compares births, bursts, expiry and the particle limit with a model that shares no code with the
// package. Particles shuttle between a floor and a ceiling, so the model needs no physics: each one
// lands four frames after its birth.
import particles { Between, Burst, Effect, Emitter, Motion, Obstacle, Point }
import ./helpers { played }

const frames_to_land = 4

type Few = Int where 0 <= it <= 3
type Several = Int where 0 <= it <= 12
type Life = Int where 1 <= it <= 9

data Stage { priority: Few, life: Life }

// Each burst has a number of pieces.
data Source {
  count: Several,
  start: Few,
  duration: Several,
  first: Stage,
  bursts: List<(Few, Stage)>,
} where bursts.size <= 3

type Sources = List<Source> where it.size <= 5

data Mote { source: Size, generation: Size, birth: Int }

fn Source.stage(self, generation: Size) -> Stage {
  if generation == 0 { @first } else { @bursts[generation - 1].1 }
}

data Model {
  sources: Sources,
  limit: Int,
  alive: List<Mote> = [],
  born: List<Mote> = [],
  skipped: List<Mote> = [],
}

fn Model.play(edit self, frame: Int) {
  var due = List<Mote>()
  for at, source in @sources {
    for nth in 0..source.count {
      birth = source.start + nth * source.duration / source.count
      if birth == frame { due.push(Mote { source: at, generation: 0, birth }) }
    }
  }

  for mote in @alive.take() {
    source = @sources[mote.source]
    age = frame - mote.birth
    if age == frames_to_land and source.bursts.get(mote.generation) is some((pieces, _)) {
      due.grow_by(pieces, Mote { ..mote, generation: mote.generation + 1, birth: frame })
    } else if age < source.stage(mote.generation).life {
      @alive.push(mote)
    }
  }

  due.sort_by(it => (-@sources[it.source].stage(it.generation).priority, it.source, it.generation))
  for mote in due {
    if @alive.size < @limit {
      @alive.push(mote)
      @born.push(mote)
    } else {
      @skipped.push(mote)
    }
  }
}

// It goes 10 units a frame. The gap is 30.5, so even a birth late in a frame lands in the fourth.
fn motion_of(stage: Stage) -> Motion {
  Motion {
    spread: 0.0,
    speed: Between.exactly(300.0),
    drag: Between.exactly(0.0),
    life: Between.exactly(F32(stage.life) / 30.0),
  }
}

fn emitter_of(name: Str, source: Source) -> Emitter {
  Emitter {
    name,
    count: u32(source.count),
    start_frame: u32(source.start),
    duration: u32(source.duration),
    priority: source.first.priority,
    motion: motion_of(source.first),
    bursts: source.bursts.map(((pieces, stage)) => {
      Burst { count: u32(pieces), priority: stage.priority, motion: motion_of(stage) }
    }),
  }
}

test "who is born and who is skipped agree with the model" (sources: Sources, half_limit: Several) {
  var model = Model { sources, limit: half_limit * 2 }
  effect = Effect {
    frame_count: 36,
    steps_per_frame: 1,
    particle_limit: u32(model.limit),
    gravity: Point {},
    emitters: List.filled_by(sources.size, at => emitter_of("{at}", sources[at])),
    obstacles: [
      Obstacle { shape: :floor(0.0) },
      Obstacle { shape: :wall(Point(0.0, -30.5), 180.0) },
    ],
  }

  for frame in played(effect) {
    model.play(frame.number)
    for at, layer in frame.layers {
      expect layer.born == model.born.count(mote => mote.source == at)
      expect layer.skipped == model.skipped.count(mote => mote.source == at)
      expect layer.particles.map(particle => Int(particle.generation)).sorted()
        == model.alive.filter(mote => mote.source == at).map(mote => Int(mote.generation)).sorted()
    }
  }
}
