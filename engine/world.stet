// The whole state of an effect at one frame. The next frame depends only on this and the plan.
import ./air { Air }
import ./births { Births }
import ./dynamics { Dynamics }
import ./flight { fly }
import ./limit { Request, share_room }
import ./plan { Plan }
import ./pool { Pool, live_count }

// An allowance for a World's own fields, and for its place in a list that has spare capacity.
const world_bytes = 128

pub type World {
  pub readonly frame: Size,

  // There's one for each of the plan's kinds.
  pub readonly pools: List<Pool>,

  // The memory that a copy of this world takes.
  pub readonly bytes: Size,
}

pub fn World.at_start(plan: Plan) -> World {
  claim result.frame == 0

  var pools = List.filled(plan.kinds.size, Pool {})
  give_birth(edit pools, plan, 0)
  World { frame: 0, bytes: bytes_of(pools), pools }
}

pub fn World.advance(edit self, plan: Plan) {
  claim @frame == old @frame + 1

  steps_per_frame = Int(plan.effect.steps_per_frame)
  for step in @frame * steps_per_frame..(@frame + 1) * steps_per_frame {
    move_particles(edit @pools, plan, step)
    give_birth(edit @pools, plan, step + 1)
  }

  @frame += 1
  @bytes = bytes_of(@pools)
}

fn bytes_of(pools: [Pool]) -> Size { world_bytes + pools.sum(pool => pool.bytes()) }

// Moves every particle from one step to the next, through the air as it is halfway between them.
fn move_particles(edit pools: [Pool], plan: Plan, step: Int) {
  air = Air.at(plan.effect, (F64(step) + 0.5) / F64(plan.effect.steps_per_frame))
  is_new_frame = step % plan.effect.steps_per_frame == 0
  for index, kind in plan.kinds {
    dynamics = Dynamics.of(plan.effect, kind)
    fly(edit pools[index], dynamics, air, plan.scenery, is_new_frame)
  }
}

fn give_birth(edit pools: [Pool], plan: Plan, step: Int) {
  // Every landing has to be read before any pool is refilled.
  due = plan.kinds.map(kind => if kind.parents is some(parents) {
    Births.from_landings(plan.effect, kind, pools[parents].landings())
  } else {
    Births.from_emitter(plan.effect, kind, step)
  })

  requests = List.filled_by(due.size, at => Request {
    priority: plan.kinds[at].priority,
    count: due[at].count,
  })

  room = plan.effect.particle_limit - pools.sum(pool => live_count(pool.marks))

  // allow(slow-guard): The order is checked once for each kind, and not for each particle.
  for at, granted in share_room(requests, room) {
    pools[at].refill(granted, nth => due[at].newborn(plan.effect, plan.kinds[at], nth))
    pools[at].skipped += due[at].count - granted
  }
}

// The rest of this file defines what a Timeline claims.

// Whether playing straight from the start gives exactly this world, bit for bit.
pub spec fn World.is_as_played(self, plan: Plan) -> Bool {
  identical(played_to(plan, @frame), some(self))
}

// To a proof, this is none if playing panics or runs out of memory.
pub spec fn played_to(plan: Plan, frame: Int) -> World? {
  if frame <= 0 { started(plan) } else { advanced(try played_to(plan, frame - 1), plan) }
}

fn started(plan: Plan) -> World? { World.at_start(plan) }

fn advanced(world: World, plan: Plan) -> World? {
  var next = copy world
  next.advance(plan)
  next
}
