// Advances blocks of particles by one step. No lane's result depends on another lane.
import ./air { Air }
import ./bodies { Surface }
import ./chance { fraction_of, lane_stream_step, scrambled }
import ./collisions { Batch, Contact, Traveler, onto_surface, reach_share, rebounded }
import ./dynamics { Dynamics }
import ./geometry { Point, larger, up }
import ./lanes { Points, each_lane, has_lane, mask_where, prefetch }
import ./nearby { Groups, place_of }
import ./page { Block, Marks, Page, lane_count, live_lanes }
import ./rounding { grain_on_ledge }
import ./scenery { Insides, Ledges, Scenery }
import ./surfaces { batch_size }
import ./traits { has_only_moved, is_a_step_after }

pub simd fn fly(edit page: Page, dynamics: Dynamics, air: Air, scenery: Scenery) {
  proved require page.is_counted()
  claim page.is_counted() and page.live_count <= old page.live_count
  claim page.blocks.size == old page.blocks.size
  claim every at, block in page.blocks {
    is_a_step_after(block, (old page.blocks)[at], dynamics.flutters)
  }

  edit blocks = page.blocks[..]
  edit marks = page.marks[..]

  // There's a batch for each group of obstacles, so that most batches need to test only one. The
  // last is for insiders.
  for_insiders = scenery.groups.size
  var batches = List.filled_by(for_insiders + 1, nth => Batch(is_for_insiders: nth == for_insiders))
  var near = [Groups(0); lane_count], seconds = [F32(0.0); lane_count]
  for at in 0..blocks.size {
    invariant live_lanes(marks) <= old page.live_count
    invariant every done in 0..at {
      is_a_step_after(blocks[done], (old page.blocks)[done], dynamics.flutters)
    }

    invariant every later in at..blocks.size {
      has_only_moved(blocks[later], (old page.blocks)[later])
    }

    // The next block is fetched a little at a time, since a burst of requests would stall this one.
    next = min(at + 1, blocks.size - 1)
    if dynamics.flutters {
      flutter(edit blocks[at], dynamics)
      prefetch(blocks[next].stream)
    }

    blocks[next].gust.prefetch()
    for lane in 0..lane_count {
      seconds[lane] = blocks[at].next_move[lane] * dynamics.seconds
    }

    stopped = mask_where(lane => blocks[at].velocity.at(lane).taxicab_length() == 0.0)
    pushes = accelerate(edit blocks[at], seconds, dynamics, air)
    blocks[next].position.prefetch()
    prefetch(blocks[next].next_move)
    prefetch(blocks[next].drag)

    around = look_around(blocks[at], marks[at].fragile, seconds, scenery)
    blocks[next].velocity.prefetch()
    prefetch(blocks[next].airtime)
    prefetch(blocks[next].steps_left)

    near = around.groups
    marks[at].insiders = insiders_of(blocks[at], marks[at], near, scenery.insides)
    move_freely(edit blocks[at], around, pushes, seconds, dynamics, scenery.ledges)
    waiting = mask_where(lane => around.groups[lane] != 0) & marks[at].live
    marks[at].live &= grow_older(edit blocks[at])
    marks[at].burst = 0
    each_lane(waiting, lane => {
      is_insider = has_lane(marks[at].insiders, lane)
      edit batch = batches[if is_insider { for_insiders } else { near[lane].trailing_zeros() }]
      batch.add(Traveler {
        position: blocks[at].position.at(lane),
        velocity: blocks[at].velocity.at(lane),
        home: u32(at * lane_count + lane),
        seconds: seconds[lane],
        push: pushes.at(lane),
        is_fragile: has_lane(marks[at].fragile, lane),
        was_stopped: has_lane(stopped, lane),
        near: near[lane],
      })

      if batch.count == batch_size { batch.move(edit blocks, edit marks, dynamics, scenery) }
    })
  }

  for edit batch in batches {
    if batch.count > 0 { batch.move(edit blocks, edit marks, dynamics, scenery) }
  }

  page.take_stock()
}

inline fn flutter(edit block: Block, dynamics: Dynamics) {
  for lane in 0..lane_count {
    block.stream[lane] = block.stream[lane] +% lane_stream_step
    bits = scrambled(block.stream[lane])
    draw = Point(fraction_of(bits), fraction_of(bits <<% 16)) - 0.5
    block.gust.set(lane, block.gust.at(lane) * dynamics.gust_kept + draw * dynamics.gust_added)
  }
}

// Returns the velocity that gravity and the air would give each particle if it started at rest.
inline fn accelerate(
  edit block: Block,
  seconds: [F32; lane_count],
  dynamics: Dynamics,
  air: Air,
) -> Points<lane_count> {
  var wind = Points<lane_count> {}
  for lane in 0..lane_count { wind.set(lane, air.wind) }
  for vortex in air.vortices {
    for lane in 0..lane_count {
      wind.set(lane, wind.at(lane) + vortex.wind_at(block.position.at(lane)))
    }
  }

  // Drag is solved for the velocity at the end of the step, so no amount of it can overshoot.
  var blown = Points<lane_count> {}, kept = [F32(0.0); lane_count]
  for lane in 0..lane_count {
    pull = block.drag[lane] * air.drag * seconds[lane]
    blown.set(lane, wind.at(lane) * pull)
    kept[lane] = 1.0 / (1.0 + pull)
  }

  for lane in 0..lane_count {
    thrown = (dynamics.gravity + block.gust.at(lane)) * seconds[lane]
    block.velocity.set(lane, (block.velocity.at(lane) + thrown + blown.at(lane)) * kept[lane])
  }

  var pushes = Points<lane_count> {}
  for lane in 0..lane_count {
    pushes.set(lane, (dynamics.gravity * seconds[lane] + blown.at(lane)) * kept[lane])
  }

  pushes
}

// What each lane's particle might meet in this step. At most one of its two sets has anything in
// it.
data Surroundings {
  // The group of a ledge that it might land on, if that's all there is and it wouldn't burst there.
  ledge: [Groups; lane_count] = [0; lane_count],

  // Otherwise, the groups that a batch has to test it against.
  groups: [Groups; lane_count] = [0; lane_count],
}

inline fn look_around(
  block: Block,
  fragile: u64,
  seconds: [F32; lane_count],
  scenery: Scenery,
) -> Surroundings {
  var around = Surroundings {}
  if scenery.groups.is_empty() { return around }

  var reach = [F32(0.0); lane_count], found = [Groups(0); lane_count]
  for lane in 0..lane_count {
    path = block.velocity.at(lane) * seconds[lane]
    reach[lane] = path.taxicab_length() * reach_share + scenery.outreach
    found[lane] = scenery.nearby.groups_near(block.position.at(lane), reach[lane])
  }

  for lane in 0..lane_count {
    placement = scenery.nearby.placement(found[lane], block.position.at(lane), reach[lane])
    is_short = reach[lane] <= scenery.ledges.longest_path
    is_simple = placement.is_over & is_short & (not has_lane(fragile, lane))
    around.ledge[lane] = if is_simple { found[lane] & scenery.ledges.groups } else { 0 }
    around.groups[lane] = if placement.is_clear { 0 } else { found[lane] ^ around.ledge[lane] }
  }

  for (wall, group) in scenery.walls {
    for lane in 0..lane_count {
      is_near = wall.is_near(block.position.at(lane), reach[lane])
      around.groups[lane] |= if is_near { group | around.ledge[lane] } else { 0 }
      around.ledge[lane] = if is_near { 0 } else { around.ledge[lane] }
    }
  }

  around
}

// The lanes that are insiders for this step, given the groups that each is near.
inline fn insiders_of(
  block: Block,
  marks: Marks,
  near: [Groups; lane_count],
  insides: Insides,
) -> u64 {
  if insides.jointed == 0 { return 0 }
  at_joints = mask_where(lane => (near[lane] & insides.jointed) != 0) & marks.live
  if at_joints == 0 { return 0 }
  newborns = mask_where(lane => block.steps_left[lane] == block.life[lane])
  var insiders: u64 = 0
  each_lane(at_joints & (newborns | marks.insiders), lane => {
    is_insider = insides.has(near[lane], block.position.at(lane), has_lane(newborns, lane))
    insiders |= u64(is_insider) << lane
  })

  insiders
}

// Moves the particles that don't need a batch. One bounce is enough for a ledge, since they leave
// it heading up.
inline fn move_freely(
  edit block: Block,
  around: Surroundings,
  pushes: Points<lane_count>,
  seconds: [F32; lane_count],
  dynamics: Dynamics,
  ledges: Ledges,
) {
  if mask_where(lane => around.ledge[lane] != 0) == 0 {
    for lane in 0..lane_count {
      is_free = around.groups[lane] == 0
      end = block.position.at(lane) + block.velocity.at(lane) * seconds[lane]
      block.position.set_if(is_free, lane, end)
      block.airtime[lane] += if is_free { dynamics.seconds } else { 0.0 }
    }

    return
  }

  for lane in 0..lane_count {
    place = place_of(around.ledge[lane])
    surface = Surface { bounce: ledges.bounce[place], friction: ledges.friction[place] }
    (position, velocity) = (block.position.at(lane), block.velocity.at(lane))
    path = velocity * seconds[lane]
    height = larger(-position.y - ledges.level[place], 0.0)
    share = height / path.y
    contact = onto_surface(position + path * share, up, ledges.level[place])
    grain = grain_on_ledge(contact)
    touch = Contact { normal: up, surface, pressed: pushes.y[lane], grain, rounding: grain }
    away = rebounded(velocity, touch, dynamics)

    is_hit = (around.ledge[lane] != 0) & (path.y > height)
    is_free = (around.groups[lane] == 0) & (not is_hit)
    block.position.set_if(is_free, lane, position + path)
    block.position.set_if(is_hit, lane, contact + away * (seconds[lane] * (1.0 - share)))
    block.velocity.set_if(is_hit, lane, away)
    block.airtime[lane] += if is_free { dynamics.seconds } else { 0.0 }
  }
}

// Returns a mask of the lanes that have steps left. A vacant lane goes on counting below zero,
// since that's what `recall` works out for it.
inline fn grow_older(edit block: Block) -> u64 {
  for lane in 0..lane_count {
    block.next_move[lane] = 1.0
    block.steps_left[lane] -%= 1
  }

  mask_where(lane => block.steps_left[lane] > 0)
}
