fn Pool.add(edit self, first_id: Size, count: Size) {
  @refill(count, nth => Newborn {
    id: u64(first_id + nth),
    position: Point {},
    velocity: Point {},
    drag: 0.0,
    stream: 0,
    life: 1,
    first_move: 1.0,
    is_fragile: false,
  })
}

fn Pool.ids(self) -> List<u64> {
  var ids = List<u64>()
  for at, block in @blocks { each_lane(@marks[at].live, lane => ids.push(block.id[lane])) }
  ids
}

test "vacant lanes are refilled before the pool grows" {
  var pool = Pool {}
  pool.add(0, 128)
  pool.marks[0].live = ~2
  pool.marks[1].live >>= 1
  pool.add(200, 2)
  expect pool.blocks.size == 2 and pool.ids()[1] == 200 and pool.ids()[127] == 201

  pool.add(300, 1)
  expect pool.blocks.size == 3 and live_count(pool.marks) == 129
}

test "an empty block is freed" {
  var pool = Pool {}
  pool.add(0, 65)
  pool.marks[0].live = 0
  pool.add(0, 0)
  expect pool.blocks.size == 1 and pool.ids() == [64]
}

test "an empty run is freed, so a later birth is drawn after the runs that followed it" {
  var pool = Pool {}
  pool.add(0, 65)
  pool.marks[0] = Marks { live: 0x0000_0001_0000_ffff, fragile: 0x0000_0001_ffff_0000 }
  pool.add(0, 0)
  expect pool.marks == [Marks { live: 0x0000_0001_0001_ffff, fragile: 0x0000_0000_0001_0000 }]

  pool.add(100, 1)
  expect pool.ids()[15..] == [15, 32, 100, 64]
}

test "a refill loses nobody, and survivors keep their order" (rounds: List<(u64, u8)>) {
  var pool = Pool {}, next_id: Size = 0
  for (kept_lanes, births) in rounds {
    for edit marks in pool.marks { marks.live &= kept_lanes }
    survivors = pool.ids()
    pool.add(next_id, births)
    expect pool.ids().filter(id => id < next_id) == survivors
    expect Set.of(pool.ids()).size == survivors.size + births
    next_id += births
  }
}

test "a small pool's size allows for the allocator's rounding" {
  var pool = Pool {}
  pool.add(0, 1)
  expect pool.bytes() >= 5120  // That's what one block was measured to take.
}
