// The whole state of an effect at one frame. The next frame depends only on this and the plan.
import parallel
import ./air { Air }
import ./arrivals { Arrivals, Tally }
import ./bounds { Bounds, bounds_of_page, union }
import ./dynamics { Dynamics }
import ./flight { fly }
import ./frame { frame_of }
import ./packing { PackedPage, packed_bytes }
import ./page { Page, population }
import ./plan { Plan }

// Allowances for a Snapshot's own fields and its place in a list, and for each Tally. They include
// the allocator's rounding, and world.tests compares them with real memory.
const snapshot_bytes = 160
const tally_bytes = 25

// Fewer particles than this aren't worth handing to other cores.
pub const least_crowd = 8192

pub type World {
  pub readonly frame: Size,

  // These are in the order of their kinds. A loop over one list keeps most pages on the same core
  // from step to step, which matters on a processor whose cores don't all share a cache.
  pub readonly pages: List<Page> = [],

  // There's one for each of the plan's kinds.
  pub readonly tallies: List<Tally>,

  // The bounds of the frames that it last advanced through, if those were measured.
  pub readonly swept: Bounds? = none,

  // The memory that a snapshot of this world takes.
  pub readonly bytes: Size = 0,
}

pub fn World.at_start(plan: Plan) -> World {
  claim result.frame == 0

  var world = World { frame: 0, tallies: List.filled(plan.kinds.size, Tally {}) }
  arrivals = Arrivals.admit(edit world.pages, edit world.tallies, plan, 0)
  world.settle(plan, arrivals, should_measure: true)
  world
}

// Measuring sets `swept`, and takes a little longer.
pub fn World.advance(edit self, plan: Plan, frames: Size, should_measure: Bool = false) {
  claim @frame == old @frame + frames

  // A step's births are put in their pages just before the next step, which saves a parallel loop.
  var arrivals: Arrivals? = none
  steps_per_frame = Int(plan.effect.steps_per_frame)
  end = (@frame + frames) * steps_per_frame
  for step in @frame * steps_per_frame..end {
    // Streaks are only kept for a frame that's measured, or might be shown.
    is_at_frame = step % steps_per_frame == 0
    starts_streak = is_at_frame and (should_measure or step == end - steps_per_frame)

    // Particles move through the air as it is halfway between the steps.
    air = Air.at(plan.effect, (F64(step) + 0.5) / F64(steps_per_frame))
    each_page(edit @pages, population(@pages) + (arrivals?.count else 0), (at, edit page) => {
      if arrivals is some(due) {
        due.refill(edit page, at, plan)
        if is_at_frame and should_measure { measure(edit page, plan) }
      }

      dynamics = Dynamics.of(plan.effect, plan.kinds[page.kind])
      fly(edit page, dynamics, air, plan.scenery, starts_streak)
    })

    arrivals = Arrivals.admit(edit @pages, edit @tallies, plan, step + 1)
  }

  if arrivals is some(due) { @settle(plan, due, should_measure) }
  @frame += frames
}

fn measure(edit page: Page, plan: Plan) {
  page.swept =
    union(page.swept, bounds_of_page(page, plan.kinds[page.kind].look, plan.effect.shutter))
}

// `crowd` is about how many particles there are to visit.
inline fn each_page(edit pages: [Page], crowd: Size, visit: pure fn(Int, edit Page)) {
  if crowd >= least_crowd {
    pages.parallel_each(visit)
  } else {
    for at, edit page in pages { visit(at, edit page) }
  }
}

// Makes the world ready to be shown.
fn World.settle(edit self, plan: Plan, arrivals: Arrivals, should_measure: Bool) {
  claim @frame == old @frame

  each_page(edit @pages, population(@pages) + arrivals.count, (at, edit page) => {
    arrivals.refill(edit page, at, plan)
    if should_measure { measure(edit page, plan) }
  })

  @swept = none
  for edit page in @pages { @swept = union(@swept, page.swept.take()) }

  join_small_pages(edit @pages, plan.runs_per_page)
  @bytes = snapshot_bytes
    + tally_bytes * @tallies.size
    + @pages.sum(page => packed_bytes(page, plan.kinds[page.kind]))
}

// Pages shrink as their runs are freed, and many small ones would be slow.
fn join_small_pages(edit pages: List<Page>, runs_per_page: Size) {
  pages.retain(page => page.run_count > 0)
  for at in reverse 1..pages.size {
    run_count = pages[at - 1].run_count + pages[at].run_count
    if pages[at - 1].kind == pages[at].kind and run_count <= runs_per_page {
      next = pages.remove(at)
      pages[at - 1].append(next)
    }
  }
}

// Enough of a world to work out the frames after its own, though not to show that one.
pub type Snapshot {
  pub readonly frame: Size,
  pub readonly bytes: Size,
  pages: List<PackedPage>,
  tallies: List<Tally>,
}

pub fn World.snapshot(self, plan: Plan) -> Snapshot {
  claim result.frame == @frame and result.bytes == @bytes

  pages = if population(@pages) >= least_crowd {
    parallel.map(@pages, page => PackedPage.of(page, plan.kinds[page.kind]))
  } else {
    @pages.map(page => PackedPage.of(page, plan.kinds[page.kind]))
  }

  Snapshot { frame: @frame, bytes: @bytes, pages, tallies: @tallies }
}

// Goes on from a snapshot. It has to be advanced before it's shown.
pub fn World.restore(edit self, plan: Plan, snapshot: Snapshot) {
  claim @frame == snapshot.frame

  (@frame, @bytes, @tallies) = (snapshot.frame, snapshot.bytes, snapshot.tallies)
  @pages.truncate(snapshot.pages.size)
  @pages.grow_to(snapshot.pages.size, Page { kind: 0 })
  step = @frame * plan.effect.steps_per_frame
  each_page(edit @pages, snapshot.pages.sum(page => page.live_count), (at, edit page) => {
    packed = snapshot.pages[at]
    packed.unpack(edit page, plan.effect, plan.kinds[packed.kind], step)
  })
}

// The rest of this file defines what a Timeline claims.

// Whether this shows exactly what playing straight from the start does. The two worlds may still
// differ in their vacant lanes, and in how they're cut into pages.
pub spec fn World.is_as_played(self, plan: Plan) -> Bool {
  played_to(plan, @frame) is some(played)
    and identical(frame_of(played, plan), frame_of(self, plan))
}

pub spec fn Snapshot.plays_on_as_played(self, plan: Plan) -> Bool {
  resumed(self, plan) is some(world) and world.is_as_played(plan)
}

// To a proof, this is none if playing panics or runs out of memory.
pub spec fn played_to(plan: Plan, frame: Int) -> World? {
  if frame <= 0 { started(plan) } else { advanced(try played_to(plan, frame - 1), plan) }
}

fn started(plan: Plan) -> World? { World.at_start(plan) }

fn resumed(snapshot: Snapshot, plan: Plan) -> World? {
  var world = World { frame: 0, tallies: [] }
  world.restore(plan, snapshot)
  world.advance(plan, 1)
  world
}

fn advanced(world: World, plan: Plan) -> World? {
  var next = copy world
  next.advance(plan, 1)
  next
}
