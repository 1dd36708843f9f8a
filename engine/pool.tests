fn Pool.add(edit self, first_id: Size, count: Size) {
  @refill(count, nth => Newborn {
    id: u64(first_id + nth),
    position: Point {},
    velocity: Point {},
    drag: 0.0,
    stream: 0,
    life: 1,
    first_move: 1.0,
    is_fragile: false,
  })
}

fn Pool.ids(self) -> List<u64> {
  var ids = List<u64>()
  for block in @blocks { each_lane(block.live, lane => ids.push(block.id[lane])) }
  ids
}

test "vacant lanes are refilled before the pool grows" {
  var pool = Pool {}
  pool.add(0, 32)
  pool.blocks[0].live = 0xfffd
  pool.blocks[1].live = 0x7fff
  pool.add(100, 2)
  expect pool.blocks.size == 2 and pool.ids()[1] == 100 and pool.ids()[31] == 101

  pool.add(200, 1)
  expect pool.blocks.size == 3 and pool.live_count() == 33
}

test "an empty block is freed" {
  var pool = Pool {}
  pool.add(0, 17)
  pool.blocks[0].live = 0
  pool.add(0, 0)
  expect pool.blocks.size == 1 and pool.ids() == [16]
}

test "a refill loses nobody, and survivors keep their order" (rounds: List<(u16, u8)>) {
  var pool = Pool {}, next_id: Size = 0
  for (kept_lanes, births) in rounds {
    for edit block in pool.blocks { block.live &= kept_lanes }
    survivors = pool.ids()
    pool.add(next_id, births)
    expect pool.ids().filter(id => id < next_id) == survivors
    expect Set.of(pool.ids()).size == survivors.size + births
    next_id += births
  }
}

test "a small pool's size allows for the allocator's rounding" {
  var pool = Pool {}
  pool.add(0, 1)
  expect pool.bytes() >= 1280  // That's what one block was measured to take.
}
