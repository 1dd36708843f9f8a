// Keeps snapshots of the world, so that a jump needn't start again from frame 0.
//
// A frame's rank is how many times 2 divides its number. When there's no room, a checkpoint may
// only replace ones of lower rank. So every 4th frame thins out to every 8th, and then every 16th,
// and the checkpoints stay spread over the whole shot however the animator moves through it.
//
// While the animator steps back, a few frames outrank all others: the last multiple of 4 before the
// one that's wanted, the last multiple of 8, and so on. Each step then replays only a few frames.
import ./plan { Plan }
import ./world { Snapshot, World }

// Restoring a checkpoint takes about as long as simulating a frame, so closer ones gain little.
pub const closest_spacing = 4

// The list is searched from end to end, so in a long, sparse shot more would only slow it down.
const most_checkpoints = 1024

pub type Checkpoints {
  pub readonly budget: Size,
  pub readonly bytes: Size = 0,
  pub readonly snapshots: List<Snapshot> = [],
}
  claim @bytes == @snapshots.sum(kept => kept.bytes)
  claim @bytes <= @budget

pub fn Checkpoints.new(budget: Size) -> Checkpoints { Checkpoints { budget } }

// Keeps a snapshot of the world, if it's worth its room. `stepping_to` is the frame that's wanted,
// if the animator is stepping back.
pub fn Checkpoints.offer(edit self, world: World, plan: Plan, stepping_to: Size? = none) {
  claim every kept in @snapshots {
    kept.holds(world, plan) or any earlier in old @snapshots { identical(kept, earlier) }
  }

  if world.frame % closest_spacing != 0 { return }
  bytes = world.bytes(plan)
  if not @is_worth_keeping(world.frame, bytes, stepping_to) { return }

  // Others are dropped before it's made, so the budget holds even in between.
  count = @snapshots.size
  while bytes > @budget - @bytes or @snapshots.size >= most_checkpoints {
    decreases @snapshots.size

    least = @snapshots.find_min_by(kept => (rank(kept.frame, stepping_to), -kept.bytes))
      else panic("a world that's worth keeping fits by itself")
    @bytes -= @snapshots.remove(least).bytes
  }

  // A few large checkpoints may have replaced many small ones, whose places nothing pays for now.
  if @snapshots.size + 1 < count { @snapshots.shrink_to_fit() }

  @snapshots.push(world.snapshot(plan))
  @bytes += bytes
}

fn Checkpoints.is_worth_keeping(self, frame: Size, bytes: Size, stepping_to: Size?) -> Bool {
  var room = @budget, places = most_checkpoints
  for kept in @snapshots {
    if kept.frame == frame { return false }
    if rank(kept.frame, stepping_to) >= rank(frame, stepping_to) {
      (room, places) = (room - kept.bytes, places - 1)
    }
  }

  bytes <= room and places > 0
}

fn rank(frame: Size, stepping_to: Size?) -> Int {
  twos = u64(frame).trailing_zeros()
  is_on_the_way =
    stepping_to is some(wanted) and frame < wanted and u64(wanted - frame - 1).bit_width() <= twos
  if is_on_the_way { 64 + twos } else { twos }
}

// The latest checkpoint that's before a frame.
pub fn Checkpoints.latest_before(self, frame: Size) -> read Snapshot? {
  latest = try @snapshots.max_by(kept => if kept.frame < frame { kept.frame } else { -1 })
  if latest.frame < frame { latest } else { none }
}
