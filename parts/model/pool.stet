// Which numbers are in use, of those that are handed out from 1 up and reused last in, first out.
// Records, sets and forks all are.
import ./columns { Column }

pub spec data Pool {
  // The highest number that has ever been used.
  last: Int = 0,
  // Those that have been given back are a stack, from position 1 up.
  spare_count: Int = 0,
  spares: Column = Column {},
  positions: Column = Column {},
}

pub spec fn Pool.is_right(self) -> Bool {
  @last >= 0
    and @spare_count >= 0
    and @spares.at(0) == 0
    and (every i in 1..@spare_count + 1 {
      1 <= @spares.at(i) <= @last and @positions.at(@spares.at(i)) == i
    })
    and every number: u32 { number <= @last or @positions.at(number) == 0 }
}

pub spec fn Pool.is_used(self, number: Int) -> Bool {
  1 <= number <= @last and @positions.at(number) == 0
}

// The number that was given back last, or 0 if there's none.
pub spec fn Pool.top(self) -> Int { @spares.at(@spare_count) }

pub spec fn Pool.next(self) -> Int {
  if @spare_count > 0 { @top() } else { @last + 1 }
}

pub spec fn Pool.taken(self) -> Pool {
  Pool {
    last: if @spare_count > 0 { @last } else { @last + 1 },
    spare_count: max(@spare_count - 1, 0),
    spares: @spares,
    positions: @positions.put(@next(), 0),
  }
}

pub spec fn Pool.given_back(self, number: Int) -> Pool {
  Pool {
    last: @last,
    spare_count: @spare_count + 1,
    spares: @spares.put(@spare_count + 1, number),
    positions: @positions.put(number, @spare_count + 1),
  }
}

pub proof fn not_all_spare(pool: Pool, used: Int) {
  require pool.is_right(), pool.is_used(used)
  claim pool.spare_count < pool.last

  pigeonhole_in_range(
    range_list(0, pool.spare_count + 1),
    i => if i == 0 { used } else { pool.spares.at(i) },
    1,
    pool.last + 1,
  )
}
