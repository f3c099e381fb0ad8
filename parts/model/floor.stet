// What it means for the shelves and cells to be right, and why cutting and merging keep them so.
import ./columns { Blocks, Column }
import ./pool { Pool }

// The start of the list that runs down the atlas.
pub const top_edge = 1

// What proofs know about the records, besides their fields.
pub spec data Roles {
  // The first record of the list that each is in, or 0 if it's in none.
  list: Column = Column {}.put(top_edge, top_edge),
  // For a shelf's block, the start of its own list.
  edge: Column = Column {},
  pool: Pool = Pool { last: top_edge },
}

// The usable area, and all that's on it.
pub spec data Floor { width: Int, height: Int, record_count: Int, blocks: Blocks, roles: Roles }

pub spec fn Floor.list(self, r: Int) -> Int { @roles.list.at(r) }
pub spec fn Floor.start(self, r: Int) -> Int { @blocks.start.at(r) }
pub spec fn Floor.end(self, r: Int) -> Int { @blocks.end.at(r) }
pub spec fn Floor.top(self, r: Int) -> Int { @blocks.shelf_top.at(r) }
pub spec fn Floor.shelf_height(self, r: Int) -> Int { @blocks.shelf_height.at(r) }
pub spec fn Floor.previous(self, r: Int) -> Int { @blocks.previous.at(r) }
pub spec fn Floor.next(self, r: Int) -> Int { @blocks.next.at(r) }
pub spec fn Floor.gap(self, r: Int) -> Int { @blocks.gap(r) }

pub spec fn Floor.is_across(self, r: Int) -> Bool { @list(r) > top_edge }
pub spec fn Floor.is_block(self, r: Int) -> Bool { @list(r) != 0 and @list(r) != r }
pub spec fn Floor.is_cell(self, r: Int) -> Bool { @is_across(r) and @list(r) != r }
pub spec fn Floor.is_left_edge(self, r: Int) -> Bool { @is_across(r) and @list(r) == r }
pub spec fn Floor.is_shelf(self, r: Int) -> Bool { @list(r) == top_edge and r != top_edge }

// The length of a record's list in pixels, and the link that ends it.
pub spec fn Floor.length(self, r: Int) -> Int {
  if @list(r) == top_edge { @height } else { @width }
}

pub spec fn Floor.last_link(self, r: Int) -> Int {
  if @list(r) == top_edge { top_edge } else { 0 }
}

spec fn Floor.is_record(self, r: Int) -> Bool { 0 <= r <= @roles.pool.last }

pub spec fn Floor.is_framed(self) -> Bool {
  1 <= @width <= 65_535
    and 1 <= @height <= 65_535
    and 1 <= @roles.pool.last < @record_count < 1 << 32
    and @start(0) == @width
    and @start(top_edge) == @height
    and @shelf_height(top_edge) == 0
    and @list(0) == 0
    and @list(top_edge) == top_edge
}

pub spec fn Floor.is_placed(self, r: Int) -> Bool {
  first = @list(r)
  @is_record(r)
    and @is_record(first)
    and @list(first) == first
    and @top(r) == @top(first)
    and @shelf_height(r) == @shelf_height(first)
    and (first == top_edge or 1 <= @shelf_height(r) <= 65_535)
    and @end(r) <= @length(r)
    and if first == r { @end(r) == 0 } else { 0 <= @start(r) < @end(r) }
}

pub spec fn Floor.leads_on(self, r: Int) -> Bool {
  next = @next(r)
  @is_record(next)
    and @end(r) <= @start(next) <= @length(r)
    and (next == @last_link(r)
      or (@list(next) == @list(r) and @is_block(next) and @previous(next) == r))
}

pub spec fn Floor.leads_back(self, r: Int) -> Bool {
  @is_record(@previous(r)) and @list(@previous(r)) == @list(r) and @next(@previous(r)) == r
}

spec fn Floor.all_are_placed(self) -> Bool {
  opaque
  every r: u32 {
    if @list(r) != 0 { @is_placed(r) }
  }
}

spec fn Floor.all_lead_on(self) -> Bool {
  opaque
  every r: u32 {
    if @list(r) != 0 { @leads_on(r) }
  }
}

spec fn Floor.all_lead_back(self) -> Bool {
  opaque
  every r: u32 {
    if @is_block(r) { @leads_back(r) }
  }
}

// No block is in another's space, or in its gap.
spec fn Floor.all_are_apart(self) -> Bool {
  opaque
  every a: u32 {
    every b: u32 {
      if @list(a) != 0 and @list(a) == @list(b) and a != b and @end(a) <= @end(b) {
        @end(a) < @end(b) and @start(@next(a)) <= @start(b)
      }
    }
  }
}

spec fn Floor.lists_spares(self) -> Bool {
  opaque
  pool = @roles.pool
  pool.is_right()
    and (every r: u32 { pool.is_used(r) == (@list(r) != 0) })
    and every i in 1..pool.spare_count + 1 { @next(pool.spares.at(i)) == pool.spares.at(i - 1) }
}

pub spec fn Floor.has_lists(self) -> Bool {
  @is_framed()
    and @all_are_placed()
    and @all_lead_on()
    and @all_lead_back()
    and @all_are_apart()
    and @lists_spares()
}

pub proof fn at_block(floor: Floor, r: u32) {
  require floor.has_lists()
  claim if floor.list(r) != 0 { floor.is_placed(r) and floor.leads_on(r) }
  claim if floor.is_block(r) { floor.leads_back(r) }
}

pub proof fn in_order(floor: Floor, a: u32, b: u32) {
  require floor.has_lists()
  claim if floor.list(a) != 0 and floor.list(a) == floor.list(b) and a != b {
    (floor.is_block(b)
        and floor.end(a) <= floor.start(floor.next(a)) <= floor.start(b) < floor.end(b))
      or (floor.is_block(a)
        and floor.end(b) <= floor.start(floor.next(b)) <= floor.start(a) < floor.end(a))
  }
}

pub proof fn next_record(floor: Floor) {
  require floor.has_lists()

  pool = floor.roles.pool
  claim pool.next() > top_edge, floor.list(pool.next()) == 0, pool.next() <= pool.taken().last
  claim (pool.top() != 0) == (pool.spare_count > 0),
    pool.taken().top() == if pool.top() == 0 { 0 } else { floor.next(pool.top()) }
}

pub spec fn Floor.has_a_spare(self) -> Bool { @roles.pool.taken().last < @record_count }

// Puts a new block at the start of a host's gap.
pub spec fn Floor.split(self, host: Int, size: Int) -> Floor {
  block = @roles.pool.next()
  blocks = Blocks {
    start: @blocks.start.put(block, @end(host)),
    end: @blocks.end.put(block, @end(host) + size),
    shelf_top: @blocks.shelf_top.put(block, @top(host)),
    shelf_height: @blocks.shelf_height.put(block, @shelf_height(host)),
    previous: @blocks.previous.put(@next(host), block).put(block, host),
    next: @blocks.next.put(block, @next(host)).put(host, block),
  }

  Floor {
    ..self,
    blocks,
    roles: Roles { ..@roles, list: @roles.list.put(block, @list(host)), pool: @roles.pool.taken() },
  }
}

// Starts a shelf's own list.
pub spec fn Floor.opened(self, shelf: Int) -> Floor {
  edge = @roles.pool.next()
  blocks = Blocks {
    start: @blocks.start,
    end: @blocks.end.put(edge, 0),
    shelf_top: @blocks.shelf_top.put(edge, @start(shelf)),
    shelf_height: @blocks.shelf_height.put(edge, @end(shelf) - @start(shelf)),
    previous: @blocks.previous.put(edge, shelf),
    next: @blocks.next.put(edge, 0),
  }

  Floor {
    ..self,
    blocks,
    roles: Roles {
      list: @roles.list.put(edge, edge),
      edge: @roles.edge.put(shelf, edge),
      pool: @roles.pool.taken(),
    },
  }
}

pub spec fn Floor.given_back(self, r: Int) -> Floor {
  Floor {
    ..self,
    blocks: Blocks { ..@blocks, next: @blocks.next.put(r, @roles.pool.top()) },
    roles: Roles { ..@roles, list: @roles.list.put(r, 0), pool: @roles.pool.given_back(r) },
  }
}

pub spec fn Floor.unlinked(self, block: Int) -> Floor {
  (host, next) = (@previous(block), @next(block))
  blocks = Blocks {
    ..@blocks,
    next: @blocks.next.put(host, next),
    previous: @blocks.previous.put(next, host),
  }

  Floor { ..self, blocks }.given_back(block)
}

pub proof fn starting(now: Floor) {
  require now.is_framed(),
    now.roles == Roles {},
    now.end(top_edge) == 0,
    now.next(top_edge) == top_edge
  claim now.has_lists()
}

pub proof fn splitting(was: Floor, now: Floor, host: u32, size: u16) {
  require was.has_lists(),
    was.has_a_spare(),
    was.list(host) != 0,
    1 <= size <= was.gap(host),
    now == was.split(host, size)
  claim now.has_lists(), now.gap(host) == 0, now.gap(was.roles.pool.next()) == was.gap(host) - size
  claim keeps_gaps(now, was, host, host)

  next_record(was)
  at_block(was, host)
  prove every other: u32 {
    if was.list(other) == was.list(host) and other != host {
      was.start(was.next(host)) <= was.start(other) < was.end(other)
        or was.end(other) <= was.start(was.next(other)) < was.end(host)
    }
  } by {
    in_order(was, host, other)
  }

  prove now.all_are_placed()

  prove now.all_lead_on()

  prove now.all_lead_back()

  prove every r: u32 {
    r == host or was.list(r) == 0 or now.start(now.next(r)) == was.start(was.next(r))
  } by {
    at_block(was, r)
  }

  prove now.all_are_apart()

  prove now.lists_spares()
}

pub proof fn opening(was: Floor, now: Floor, shelf: u32) {
  require was.has_lists(), was.has_a_spare(), was.is_shelf(shelf), now == was.opened(shelf)
  claim now.has_lists(), now.gap(was.roles.pool.next()) == was.width, keeps_gaps(now, was, 0, 0)

  next_record(was)
  at_block(was, shelf)
  prove now.all_are_placed()

  prove now.all_lead_on()

  prove now.all_lead_back()

  prove every r: u32 {
    was.list(r) == 0 or now.start(now.next(r)) == was.start(was.next(r))
  }

  prove now.all_are_apart()

  prove now.lists_spares()
}

pub proof fn unlinking(was: Floor, now: Floor, host: u32, block: u32) {
  require was.has_lists(),
    was.is_block(block),
    host == was.previous(block),
    now == was.unlinked(block)
  claim now.has_lists(),
    now.gap(host) == was.start(was.next(block)) - was.end(host),
    keeps_gaps(now, was, host, block)

  at_block(was, block)
  at_block(was, host)

  prove now.all_are_placed()

  prove now.all_lead_on()

  prove now.all_lead_back()

  prove every r: u32 {
    r == host or r == block or was.list(r) == 0 or now.start(now.next(r)) == was.start(was.next(r))
  }

  prove now.all_are_apart()

  prove now.lists_spares()
}

pub proof fn closing(was: Floor, now: Floor, edge: u32) {
  require was.has_lists(), was.is_left_edge(edge), was.next(edge) == 0, now == was.given_back(edge)
  claim now.has_lists(), keeps_gaps(now, was, edge, edge)

  at_block(was, edge)
  prove every other: u32 { other == edge or was.list(other) != edge } by {
    in_order(was, other, edge)
    at_block(was, other)
  }

  prove now.all_are_placed() by {
    unfold was.all_are_placed()
    unfold now.all_are_placed()
  }

  prove now.all_lead_on() by {
    unfold was.all_lead_on()
    unfold now.all_lead_on()
  }

  prove now.all_lead_back() by {
    unfold was.all_lead_back()
    unfold now.all_lead_back()
  }

  prove every r: u32 {
    r == edge or was.list(r) == 0 or now.start(now.next(r)) == was.start(was.next(r))
  } by {
    at_block(was, r)
  }

  prove now.all_are_apart() by {
    unfold was.all_are_apart()
    unfold now.all_are_apart()
  }

  prove now.lists_spares() by {
    unfold was.lists_spares()
    unfold now.lists_spares()
  }
}

// The gaps of all but two records are as they were.
pub spec fn keeps_gaps(now: Floor, was: Floor, a: Int, b: Int) -> Bool {
  every r: u32 {
    r == a or r == b or was.list(r) == 0 or now.gap(r) == was.gap(r)
  }
}
