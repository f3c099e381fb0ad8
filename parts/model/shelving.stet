// How the lists fit together as shelves, how many of each there are, and what the index has of
// them.
import ./columns { Column }
import ./floor { Floor, Roles, at_block, closing, keeps_gaps, next_record, top_edge, unlinking }
import ./gaps { agree }

// Each shelf's block is paired with a left edge, and the two agree on its rows.
pub spec fn has_shelves(floor: Floor) -> Bool {
  opaque
  every r: u32 { has_partner(floor, r) }
}

spec fn has_partner(floor: Floor, r: Int) -> Bool {
  (not floor.is_left_edge(r) or is_paired(floor, floor.previous(r), r))
    and (not floor.is_shelf(r) or is_paired(floor, r, floor.roles.edge.at(r)))
}

proof fn pairing(floor: Floor, r: u32) {
  require has_shelves(floor)
  claim has_partner(floor, r)
}

pub spec fn is_paired(floor: Floor, shelf: Int, edge: Int) -> Bool {
  0 <= shelf < 1 << 32
    and edge < 1 << 32
    and floor.is_shelf(shelf)
    and floor.is_left_edge(edge)
    and floor.previous(edge) == shelf
    and floor.roles.edge.at(shelf) == edge
    and floor.top(edge) == floor.start(shelf)
    and floor.top(edge) + floor.shelf_height(edge) == floor.end(shelf)
}

// Every shelf has a cell, except for one that has just been cut.
pub spec fn are_occupied(floor: Floor, new_edge: Int) -> Bool {
  opaque
  every edge: u32 {
    if floor.is_left_edge(edge) and edge != new_edge { floor.next(edge) != 0 }
  }
}

pub const cells = -1

// What a record counts as: a shelf of some height, one of the `cells`, or 0 for neither.
spec fn kind_of(floor: Floor, r: Int) -> Int {
  if floor.is_left_edge(r) { floor.shelf_height(r) } else if floor.is_cell(r) { cells } else { 0 }
}

spec fn count_below(floor: Floor, kind: Int, end: Int) -> Int {
  opaque

  decreases end
  claim 0 <= result <= max(end, 0)

  if end <= 0 {
    0
  } else {
    count_below(floor, kind, end - 1) + Int(kind != 0 and kind_of(floor, end - 1) == kind)
  }
}

pub spec fn count_of(floor: Floor, kind: Int) -> Int {
  count_below(floor, kind, floor.record_count)
}

pub spec fn recounts(
  now: Floor,
  was: Floor,
  more_cells: Int,
  height: Int,
  more_shelves: Int,
) -> Bool {
  count_of(now, cells) == count_of(was, cells) + more_cells and every other: u16 {
    count_of(now, other) == count_of(was, other) + if other == height { more_shelves } else { 0 }
  }
}

proof fn counting(was: Floor, now: Floor, a: u32, b: u32, kind: Int, end: Int) {
  require end <= 1 << 32, every r: u32 { r == a or r == b or kind_of(now, r) == kind_of(was, r) }
  decreases end
  claim count_below(now, kind, end) - count_below(was, kind, end)
    == change_at(was, now, a, kind, end)
      + if a == b { 0 } else { change_at(was, now, b, kind, end) }

  if end > 0 { counting(was, now, a, b, kind, end - 1) }
}

proof fn recounting(was: Floor, now: Floor, a: u32, b: u32) {
  end = was.record_count

  require end <= 1 << 32,
    now.record_count == end,
    every r: u32 { r == a or r == b or kind_of(now, r) == kind_of(was, r) }

  claim every kind: Int {
    count_of(now, kind) - count_of(was, kind)
      == change_at(was, now, a, kind, end)
        + if a == b { 0 } else { change_at(was, now, b, kind, end) }
  } by {
    counting(was, now, a, b, kind, end)
  }
}

spec fn change_at(was: Floor, now: Floor, r: Int, kind: Int, end: Int) -> Int {
  if r >= end or kind == 0 {
    0
  } else {
    Int(kind_of(now, r) == kind) - Int(kind_of(was, r) == kind)
  }
}

pub proof fn is_counted(floor: Floor, r: u32) {
  require floor.has_lists()
  claim if floor.is_cell(r) { count_of(floor, cells) >= 1 }
  claim if floor.is_across(r) {
    1 <= floor.shelf_height(r) <= 65_535 and count_of(floor, floor.shelf_height(r)) >= 1
  }

  claim if floor.list(r) != 0 and not floor.is_across(r) {
    floor.shelf_height(r) == 0 and floor.list(r) == top_edge
  }

  at_block(floor, r)
}

// The records that `count_below` counts as cells.
spec fn cells_below(floor: Floor, end: Int) -> List<Int> {
  decreases end
  claim result.size == count_below(floor, cells, end)
  claim every r in 0..end {
    if floor.is_cell(r) { result.has(r) }
  }

  if end <= 0 { return [] }
  earlier = cells_below(floor, end - 1)
  if kind_of(floor, end - 1) == cells { earlier + [end - 1] } else { earlier }
}

// A list of different cells that's as long as their count has them all.
pub proof fn none_left_out(floor: Floor, listed: [Int], cell: Int) {
  require listed.all_distinct(r => r), listed.size == count_of(floor, cells)
  require every r in listed + [cell] { 0 <= r < floor.record_count and floor.is_cell(r) }
  claim listed.has(cell)

  pigeonhole(listed, r => r, cells_below(floor, floor.record_count))
}

// All cells but one are as they were.
pub spec fn keeps_cells(now: Floor, was: Floor, changed: Int) -> Bool {
  every r: u32 {
    if r != changed and (now.is_cell(r) or was.is_cell(r)) {
      now.is_cell(r)
        and was.is_cell(r)
        and now.start(r) == was.start(r)
        and now.end(r) == was.end(r)
        and now.top(r) == was.top(r)
        and now.shelf_height(r) == was.shelf_height(r)
    }
  }
}

pub proof fn starting(now: Floor) {
  require now.has_lists(), now.roles == Roles {}
  claim has_shelves(now),
    are_occupied(now, 0),
    count_of(now, cells) == 0,
    every height: u16 { count_of(now, height) == 0 }
}

pub proof fn adding_a_cell(was: Floor, now: Floor, host: u32, cell: u32, width: u16) {
  require was.has_lists(),
    has_shelves(was),
    are_occupied(was, host),
    was.has_a_spare(),
    was.is_across(host)
  require now == was.split(host, width), cell == was.roles.pool.next()
  claim has_shelves(now),
    are_occupied(now, 0),
    recounts(now, was, 1, 0, 0),
    keeps_cells(now, was, cell),
    now.is_cell(cell),
    not was.is_cell(cell)

  next_record(was)
  at_block(was, host)
  prove has_shelves(now) by {
    prove every r: u32 { has_partner(now, r) } by { pairing(was, r) }
  }

  prove are_occupied(now, 0)

  recounting(was, now, cell, cell)
}

pub proof fn adding_a_shelf(
  was: Floor,
  cut: Floor,
  now: Floor,
  host: u32,
  shelf: u32,
  edge: u32,
  height: u16,
) {
  require was.has_lists(),
    has_shelves(was),
    are_occupied(was, 0),
    cut.has_lists(),
    cut.has_a_spare(),
    was.list(host) == top_edge,
    height >= 1
  require cut == was.split(host, height),
    shelf == was.roles.pool.next(),
    now == cut.opened(shelf),
    edge == cut.roles.pool.next()
  claim has_shelves(now),
    are_occupied(now, edge),
    recounts(now, was, 0, height, 1),
    keeps_cells(now, was, 0)

  next_record(was)
  next_record(cut)
  splitting_moves_nothing(was, cut, host, height)
  opening_moves_nothing(cut, now, shelf)
  prove shelf != edge
    and was.list(edge) == 0
    and was.list(shelf) == 0
    and is_paired(now, shelf, edge)
    and now.shelf_height(edge) == height
  gaining_a_pair(was, now, shelf, edge)
}

pub proof fn removing_a_cell(was: Floor, now: Floor, host: u32, cell: u32) {
  require was.has_lists(),
    has_shelves(was),
    are_occupied(was, 0),
    was.is_cell(cell),
    host == was.previous(cell)
  require now == was.unlinked(cell), was.start(was.next(cell)) - was.end(host) != was.width
  claim has_shelves(now),
    are_occupied(now, 0),
    recounts(now, was, -1, 0, 0),
    keeps_cells(now, was, cell),
    not now.is_cell(cell)

  at_block(was, cell)
  at_block(was, host)
  prove has_shelves(now) by {
    prove every r: u32 { has_partner(now, r) } by { pairing(was, r) }
  }

  prove are_occupied(now, 0)

  recounting(was, now, cell, cell)
}

pub proof fn only_cell(was: Floor, edge: u32, cell: u32) {
  require was.has_lists(),
    has_shelves(was),
    was.is_cell(cell),
    edge == was.previous(cell),
    was.start(was.next(cell)) - was.end(edge) == was.width
  claim was.list(cell) == edge,
    was.next(cell) == 0,
    is_paired(was, was.previous(edge), edge),
    was.shelf_height(edge) == was.shelf_height(cell)
}

// A shelf has lost its last cell and its left edge, and only its block is left.
pub proof fn emptying_a_shelf(was: Floor, now: Floor, edge: u32, cell: u32) {
  require was.has_lists(),
    was.is_cell(cell),
    edge == was.previous(cell),
    was.list(cell) == edge,
    was.next(cell) == 0
  require now == was.unlinked(cell).given_back(edge)
  claim now.has_lists(),
    recounts(now, was, -1, was.shelf_height(cell), -1),
    keeps_gaps(now, was, edge, cell)

  at_block(was, cell)
  unlinking(was, was.unlinked(cell), edge, cell)
  closing(was.unlinked(cell), now, edge)
  prove every r: u32 { r == edge or r == cell or kind_of(now, r) == kind_of(was, r) }
  recounting(was, now, edge, cell)
}

pub proof fn removing_a_shelf(
  was: Floor,
  bare: Floor,
  now: Floor,
  shelf: u32,
  edge: u32,
  cell: u32,
) {
  require has_shelves(was),
    are_occupied(was, 0),
    is_paired(was, shelf, edge),
    was.is_cell(cell),
    edge == was.previous(cell),
    was.next(cell) == 0
  require bare == was.unlinked(cell).given_back(edge), bare.has_lists(), now == bare.unlinked(shelf)
  claim has_shelves(now),
    are_occupied(now, 0),
    recounts(now, bare, 0, 0, 0),
    keeps_cells(now, was, cell),
    not now.is_cell(cell)

  closing_moves_nothing(was, bare, edge, cell)
  unlinking_moves_nothing(bare, now, shelf)
  losing_a_pair(was, now, shelf, edge, cell)
  recounting(bare, now, shelf, shelf)
}

// The index has each record's gap, in the set for its shelf's height, and has nothing else.
pub spec fn is_indexed(floor: Floor, sizes: Column, sets: Column, set_numbers: Column) -> Bool {
  opaque
  every r: u32 { is_indexed_at(floor, sizes, sets, set_numbers, r) }
}

pub spec fn is_indexed_at(
  floor: Floor,
  sizes: Column,
  sets: Column,
  set_numbers: Column,
  r: Int,
) -> Bool {
  if floor.list(r) == 0 {
    sizes.at(r) <= 0
  } else {
    sizes.at(r) == floor.gap(r)
      and (sizes.at(r) == 0 or sets.at(r) == set_numbers.at(floor.shelf_height(r)))
  }
}

pub proof fn sizes_agree(floor: Floor, sizes: Column) {
  require floor.has_lists(),
    every r: u32 {
      if sizes.at(r) > 0 { floor.list(r) != 0 and sizes.at(r) == floor.gap(r) }
    }

  claim agree(sizes, floor.blocks, floor.record_count)
}

spec fn is_unmoved(now: Floor, was: Floor, r: Int) -> Bool {
  now.list(r) == was.list(r)
    and now.roles.edge.at(r) == was.roles.edge.at(r)
    and now.start(r) == was.start(r)
    and now.end(r) == was.end(r)
    and now.top(r) == was.top(r)
    and now.shelf_height(r) == was.shelf_height(r)
    and (not was.is_left_edge(r)
      or (now.previous(r) == was.previous(r) and now.next(r) == was.next(r)))
}

proof fn splitting_moves_nothing(was: Floor, now: Floor, host: u32, height: u16) {
  require was.has_lists(), was.list(host) == top_edge, now == was.split(host, height)
  claim every r: u32 { r == was.roles.pool.next() or is_unmoved(now, was, r) }

  at_block(was, host)
}

proof fn opening_moves_nothing(was: Floor, now: Floor, shelf: u32) {
  require now == was.opened(shelf)
  claim every r: u32 {
    r == was.roles.pool.next() or r == shelf or is_unmoved(now, was, r)
  }
}

proof fn closing_moves_nothing(was: Floor, now: Floor, edge: u32, cell: u32) {
  require now == was.unlinked(cell).given_back(edge),
    edge == was.previous(cell),
    was.next(cell) == 0
  claim every r: u32 { r == edge or r == cell or is_unmoved(now, was, r) }
  claim now.list(edge) == 0, now.list(cell) == 0
}

proof fn unlinking_moves_nothing(was: Floor, now: Floor, shelf: u32) {
  require was.has_lists(), was.is_shelf(shelf), now == was.unlinked(shelf)
  claim now.list(shelf) == 0, every r: u32 { r == shelf or is_unmoved(now, was, r) }
}

proof fn gaining_a_pair(was: Floor, now: Floor, shelf: u32, edge: u32) {
  require has_shelves(was),
    are_occupied(was, 0),
    was.list(shelf) == 0,
    was.list(edge) == 0,
    is_paired(now, shelf, edge)
  require now.record_count == was.record_count,
    edge < was.record_count < 1 << 32,
    now.shelf_height(edge) >= 1
  require every r: u32 { r == shelf or r == edge or is_unmoved(now, was, r) }
  claim has_shelves(now),
    are_occupied(now, edge),
    recounts(now, was, 0, now.shelf_height(edge), 1),
    keeps_cells(now, was, 0)

  recounting(was, now, edge, edge)
}

proof fn losing_a_pair(was: Floor, now: Floor, shelf: u32, edge: u32, cell: u32) {
  require has_shelves(was), are_occupied(was, 0), is_paired(was, shelf, edge), was.is_cell(cell)
  require now.list(shelf) == 0, now.list(edge) == 0, now.list(cell) == 0
  require every r: u32 {
    r == shelf or r == edge or r == cell or is_unmoved(now, was, r)
  }

  claim has_shelves(now), are_occupied(now, 0), keeps_cells(now, was, cell)
}
