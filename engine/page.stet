// Stores some particles of one kind, each in a SIMD lane of its own. A page is one job for a core.
//
// A lane that falls vacant is refilled by a later birth, and particles are drawn in the order of
// their lanes. Moving a survivor into the gap would change that order, and overlaps would flicker.
import masks
import ./geometry { Point }
import ./lanes { Points, each_lane, has_lane }
import ./traits { Cohort, traits_of }

// This is several vectors, so that the processor has other work while it waits for a result.
pub const lane_count = 64

// Lanes are freed in runs of this many. Changing it changes the order of drawing in every effect.
pub const run_size = 16

const runs_per_block = lane_count / run_size

pub type Lane = masks.Lane64

// The particles in n lanes. A vacant lane holds a ghost of some earlier particle, which is computed
// like any other, and then ignored.
pub data Particles<n> {
  position: Points<n> = Points {},
  velocity: Points<n> = Points {},
  drag: [F32; n] = [0.0; n],

  // How much of the next step the particle moves for. It's only less than 1 after a birth that was
  // due between two steps, which keeps a steady stream from clumping into bands.
  next_move: [F32; n] = [0.0; n],

  // The seconds that it has spent touching nothing.
  airtime: [F32; n] = [0.0; n],
  steps_left: [i32; n] = [0; n],

  // The acceleration from flutter, and the state of the random stream that drives it.
  gust: Points<n> = Points {},
  stream: [u32; n] = [0; n],

  // Where it was in the last frame, or where it was born if that was later.
  previous: Points<n> = Points {},
  life: [i32; n] = [1; n],
  id: [u64; n] = [0; n],

  // Which of its emitter's particles it is, counting the ones that were skipped. A piece has none.
  serial: [u32; n] = [0; n],
}

// The particles that are advanced together.
pub type Block = Particles<lane_count>

// Has a bit for each of a block's lanes. These are kept apart, so that they're quick to search.
pub data Marks {
  live: u64 = 0,

  // The lanes that burst when they land, and those that did in the last step. Until a lane that has
  // burst is refilled, its velocity holds the normal of the surface that it hit.
  fragile: u64 = 0,
  burst: u64 = 0,

  // The lanes that haven't yet left a box that they were born in, if it has a joint.
  insiders: u64 = 0,
}

pub inline fn Marks.burst_lane(edit self, lane: Lane) {
  @live &= ~(u64(1) << lane)
  @burst |= u64(1) << lane
}

// How many births are worked out at once.
pub const litter_size = 16

// Some newborns, and a mask of those that burst when they land.
pub data Litter { particles: Particles<litter_size> = Particles {}, fragile: u16 = 0 }

// Where a particle burst.
pub data Landing { id: u64, position: Point, normal: Point }

// Copies `count` lanes, from the one at `start` to the one at `lane`.
inline fn copy_lanes<n, m>(
  edit to: Particles<n>,
  lane: Size,
  from: Particles<m>,
  start: Size,
  count: Size,
) {
  proved require lane + count <= n and start + count <= m
  claim every at in 0..n {
    identical(
      traits_of(to, at),
      if lane <= at < lane + count {
        traits_of(from, start + at - lane)
      } else {
        traits_of(old to, at)
      },
    )
  }

  copy_row(edit to.position.x, lane, from.position.x, start, count)
  copy_row(edit to.position.y, lane, from.position.y, start, count)
  copy_row(edit to.velocity.x, lane, from.velocity.x, start, count)
  copy_row(edit to.velocity.y, lane, from.velocity.y, start, count)
  copy_row(edit to.drag, lane, from.drag, start, count)
  copy_row(edit to.next_move, lane, from.next_move, start, count)
  copy_row(edit to.airtime, lane, from.airtime, start, count)
  copy_row(edit to.steps_left, lane, from.steps_left, start, count)
  copy_row(edit to.gust.x, lane, from.gust.x, start, count)
  copy_row(edit to.gust.y, lane, from.gust.y, start, count)
  copy_row(edit to.stream, lane, from.stream, start, count)
  copy_row(edit to.previous.x, lane, from.previous.x, start, count)
  copy_row(edit to.previous.y, lane, from.previous.y, start, count)
  copy_row(edit to.life, lane, from.life, start, count)
  copy_row(edit to.id, lane, from.id, start, count)
  copy_row(edit to.serial, lane, from.serial, start, count)
}

inline fn copy_row<T: Plain>(edit to: [T], lane: Size, from: [T], start: Size, count: Size) {
  claim every at, item in to {
    if lane <= at < lane + count {
      from.get(start + at - lane) is some(source) and identical(item, source)
    } else {
      identical(item, (old to)[at])
    }
  }

  for nth in 0..count { to[lane + nth] = from[start + nth] }
}

pub data Page {
  blocks: List<Block> = [],
  marks: List<Marks> = [],

  // How many runs it has. The last block may have more, which were freed or never used.
  run_count: Size = 0,
  live_count: Size = 0,

  // Where particles burst in the last step, in the order of their lanes, until it's refilled.
  landings: List<Landing> = [],
}

pub spec fn live_lanes(marks: [Marks]) -> Int { marks.sum(it => it.live.count_ones()) }

// Whether its count is true.
pub spec fn Page.is_counted(self) -> Bool {
  @blocks.size == @marks.size and @live_count == live_lanes(@marks)
}

// The page as it is when its streaks have just started.
pub spec fn Page.without_streaks(self) -> Page {
  Page { ..self, blocks: @blocks.map(block => block.without_streaks()) }
}

pub spec fn Particles.without_streaks(self) -> Particles<n> {
  Particles { ..self, previous: @position }
}

pub simd fn Page.start_streaks(edit self) {
  claim identical(self, (old self).without_streaks())

  for edit block in @blocks { block.previous = block.position }
}

// Brings the count and the landings up to date after a step.
pub inline fn Page.take_stock(edit self) {
  claim @live_count == live_lanes(@marks)

  @live_count = @marks.sum(marks => Int(marks.live.count_ones()))
  @landings.clear()
  for at, block in @blocks {
    each_lane(@marks[at].burst, lane => @landings.push(Landing {
      id: block.id[lane],
      position: block.position.at(lane),
      normal: block.velocity.at(lane),
    }))
  }
}

// Adds the particles of the page that comes next. Both have to be freshly refilled.
pub fn Page.append(edit self, take next: Page) {
  proved require @is_counted() and next.is_counted()
  claim @is_counted() and @live_count == old @live_count + next.live_count
  claim every cohort: Cohort {
    if cohort.explains_all(old @blocks) and cohort.explains_all(next.blocks) {
      cohort.explains_all(@blocks)
    }
  }

  @live_count += next.live_count
  @blocks.append(next.blocks)
  @marks.append(next.marks)
  @free_empty_runs(0)
}

// Puts a litter's first `count` particles in the first vacant lanes. It's given a number of blocks
// that are known to be full, and returns another.
pub inline fn Page.add(edit self, litter: Litter, count: Size, full_blocks: Size) -> Size {
  proved require @is_counted()
  proved require full_blocks <= @marks.size and count <= litter_size
  claim @is_counted() and @live_count == old @live_count + count and result <= @marks.size
  claim every cohort: Cohort {
    if cohort.explains_all(old @blocks) and cohort.explains_first(litter.particles, count) {
      cohort.explains_all(@blocks)
    }
  }

  var at = full_blocks
  for nth in 0..count {
    invariant @blocks.size == @marks.size and live_lanes(@marks) == @live_count + nth
    invariant at <= @marks.size
    invariant every cohort: Cohort {
      if cohort.explains_all(old @blocks) and cohort.explains_first(litter.particles, count) {
        cohort.explains_all(@blocks)
      }
    }

    while at < @marks.size and @marks[at].live == u64.max_value() { at += 1 }
    if at == @marks.size { @add_block(litter, nth) }

    edit marks = @marks[at]
    lane = masks.first_set_bit(~marks.live)
    copy_lanes(edit @blocks[at], lane, litter.particles, nth, 1)
    prove not has_bit(marks.live, lane)
    prove (marks.live | (u64(1) << lane)).count_ones() == marks.live.count_ones() + 1
    marks.live |= u64(1) << lane
    marks.fragile =
      (marks.fragile & ~(u64(1) << lane)) | (u64(has_lane(litter.fragile, nth)) << lane)
  }

  @live_count += count
  at
}

// Its vacant lanes start as copies of a newborn, so that `recall` is right about them too.
simd fn Page.add_block(edit self, litter: Litter, nth: Size) {
  proved require nth < litter_size
  claim @blocks.size == old @blocks.size + 1 and @marks == old @marks + [Marks {}]
  claim every cohort: Cohort {
    if cohort.explains_all(old @blocks) and cohort.explains(traits_of(litter.particles, nth)) {
      cohort.explains_all(@blocks)
    }
  }

  var run = Particles<run_size> {}, block = Block {}
  for lane in 0..run_size {
    invariant every done in 0..lane {
      identical(traits_of(run, done), traits_of(litter.particles, nth))
    }

    copy_lanes(edit run, lane, litter.particles, nth, 1)
  }

  for at in 0..runs_per_block {
    invariant every done in 0..at * run_size {
      identical(traits_of(block, done), traits_of(litter.particles, nth))
    }

    copy_lanes(edit block, at * run_size, run, 0, run_size)
  }

  @blocks.push(block)
  @marks.push(Marks {})
}

// Closes up the gaps, given a block that there are none before.
pub simd fn Page.free_empty_runs(edit self, first_block: Size) {
  proved require @is_counted() and first_block <= @marks.size
  claim @is_counted()
  claim every cohort: Cohort {
    if cohort.explains_all(old @blocks) { cohort.explains_all(@blocks) }
  }

  var kept = first_block * runs_per_block
  for run in first_block * runs_per_block..@marks.size * runs_per_block {
    invariant @is_counted() and @marks.size == old @marks.size and kept <= run
    invariant every gap in kept..run { @run_mask(gap) == 0 }
    invariant every cohort: Cohort {
      if cohort.explains_all(old @blocks) { cohort.explains_all(@blocks) }
    }

    if run_bits(@marks[run / runs_per_block].live, run) == 0 { continue }
    if kept < run { @move_run(run, kept) }
    kept += 1
  }

  prove every at in kept.ceil_div(runs_per_block)..@marks.size { @marks[at].live == 0 } by {
    prove @run_mask(4 * at) | @run_mask(4 * at + 1) | @run_mask(4 * at + 2) | @run_mask(4 * at + 3)
      == 0
  }

  @run_count = kept
  drop_blocks(edit @blocks, kept.ceil_div(runs_per_block))
  @marks.truncate(@blocks.size)
}

// Keeps at most the first `count`. Their spare memory is freed each time that they come down to a
// power of two, so a few stragglers don't hold on to the room of a crowd.
pub fn drop_blocks(edit blocks: List<Block>, count: Size) {
  claim identical(blocks, (old blocks)[..min(count, old blocks.size)])

  is_halved = u64(max(count - 1, 0)).bit_width() < u64(max(blocks.size - 1, 0)).bit_width()
  blocks.truncate(count)
  if is_halved { blocks.shrink_to_fit() }
}

// Which of a run's lanes are live.
spec fn Page.run_mask(self, run: Size) -> u16 {
  run_bits(@marks.get(run / runs_per_block)?.live else 0, run)
}

inline fn Page.move_run(edit self, from: Size, to: Size) {
  proved require @is_counted() and from != to and @run_mask(to) == 0
  claim @is_counted() and @marks.size == old @marks.size and @run_mask(from) == 0
  claim every run: Size {
    run == from or run == to or @run_mask(run) == (old self).run_mask(run)
  }

  claim every cohort: Cohort {
    if cohort.explains_all(old @blocks) { cohort.explains_all(@blocks) }
  }

  (from_block, to_block) = (from / runs_per_block, to / runs_per_block)
  var run = Particles<run_size> {}
  copy_lanes(edit run, 0, @blocks[from_block], first_lane(from), run_size)
  copy_lanes(edit @blocks[to_block], first_lane(to), run, 0, run_size)

  Marks { live, fragile, insiders, .. } = @marks[from_block]
  @marks[from_block].live = with_run_bits(live, from, 0)
  edit marks = @marks[to_block]
  marks.live = with_run_bits(marks.live, to, run_bits(live, from))
  marks.fragile = with_run_bits(marks.fragile, to, run_bits(fragile, from))
  marks.insiders = with_run_bits(marks.insiders, to, run_bits(insiders, from))
}

// Runs are numbered through the whole page, and this says where one begins in its block.
inline fn first_lane(run: Size) -> Lane { run % runs_per_block * run_size }

inline fn run_bits(mask: u64, run: Size) -> u16 { u16.wrap(mask >> first_lane(run)) }

inline fn with_run_bits(mask: u64, run: Size, bits: u16) -> u64 {
  claim result.count_ones()
    == mask.count_ones() - run_bits(mask, run).count_ones() + bits.count_ones()
  claim every other: Size {
    run_bits(result, other)
      == if first_lane(other) == first_lane(run) { bits } else { run_bits(mask, other) }
  }

  mask ^ (u64(run_bits(mask, run) ^ bits) << first_lane(run))
}
