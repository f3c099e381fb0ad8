// Cuts an area into shelves and shelves into cells, and merges them again. It knows nothing of
// pixels or borders, and is only ever given the reserved rows, as `memory`.
//
// Each list of records starts with a block of size 0, which holds the gap before the first real
// block. A shelf therefore has two records: its block in the list that runs down the atlas, and
// the start of its own list, whose `previous` is that block.
part shelves_proofs

import ./gap_index {
  Capacity, Gap, GapIndex, empty_shelves, has_one_fewer, heights_have_sets, shelves_of,
}
import ./layout { SetNumber, fewest_exact_sizes, most_exact_sizes }
import ./model/chains as chained { removed }
import ./model/columns { Column, Sets, Tables }
import ./model/floor as floors { Floor, Roles, at_block, next_record }
import ./model/gaps { agree, is_zeros }
import ./model/rules { Request, fits, has_tall_gap, is_best_place, is_shortest }
import ./model/shelving {
  are_occupied, cells, count_of, has_shelves, is_counted, is_indexed, is_indexed_at, keeps_cells,
}
import ./records { Record, Reserved, link, measure, no_record, set_link, set_measure }

// The start of the list that runs down the atlas. It's also that list's end, so its `start` is the
// bottom of the usable area.
const top_edge: Record = 1

// A record has no spare byte, so this bit of a cell's serial number says that it's a tile.
const tile_bit: u64 = 1 << 63

// A picture's rectangle together with its border.
pub data Cell { x: Int, y: Int, width: Int, height: Int }

// Names one placement. Records are reused, but serial numbers never are.
pub type Ticket { pub readonly record: Record, pub readonly serial: u64 }
  claim @serial >= 1

Ticket is Equal

pub fn Ticket.new(record: Record, serial: u64) -> Ticket {
  proved require serial >= 1

  Ticket { record, serial }
}

pub type Shelves {
  pub readonly width: u16,
  pub readonly height: u16,
  pub readonly max_waste_percent: u16?,
  index: GapIndex,
  // Records from this one on have never been used.
  first_fresh: Record,
  // The records that have been given back, linked by `next`.
  first_spare: Record = no_record,
  last_serial: u64 = 0,
  roles: ProofOnly<Roles> = proof_only(Roles {}),
}

// Counts the most shelves and gaps that `max_cells` cells can make.
pub fn capacity_for(width: u16, rows: u16, max_cells: u32, shortest_cell: Int) -> Capacity {
  require shortest_cell >= 1

  shelves = min(Int(max_cells), Int(rows) / shortest_cell)
  Capacity { width, rows, shelves: u16(shelves), gaps: 1 + Int(max_cells) + 2 * shelves }
}

// The bytes to reserve. Callers see this in the usable height, so it's fixed, and the layout adapts
// to it: whatever the records and the smallest index don't need goes on a faster index. That's why
// these numbers aren't worked out from layout.stet's.
pub fn allowance(capacity: Capacity) -> Size {
  // A record takes 32, and each may need a fork of 8.
  record_and_fork = 40

  // The smallest set takes 160, and its entries in the four tables of sets take 8. The rest pays
  // for rounding two of those tables up to whole steps, and then for more exact sizes.
  set_and_entries = 226

  // The first version had a bit for each height, in words of 64. Nothing is kept there now, but an
  // index with only one set needs 2 of these bytes for that rounding.
  rows = Int(capacity.rows)
  slack = 8 * (rows / 64 + 1)

  // Each height from 0 up has a u16.
  set_numbers = 2 * (rows + 1)

  record_and_fork * (capacity.gaps + 1) + set_and_entries * capacity.sets() + slack + set_numbers
}

// Lays out a record for each gap, and then the fastest index that fits in the allowance.
pub fn plan_memory(capacity: Capacity) -> GapIndex {
  claim result.is_new(),
    result.layout().tallest_shelf == capacity.rows,
    result.layout().record_count == capacity.gaps + 1
  claim result.layout().end <= allowance(capacity)

  for fewer in 0..most_exact_sizes - fewest_exact_sizes by 16 {
    index = GapIndex.new(capacity, most_exact_sizes - fewer)
    if index.layout().end <= allowance(capacity) { return index }
  }

  GapIndex.new(capacity, fewest_exact_sizes)
}

// Starts with one empty shelf.
pub fn Shelves.new(
  edit memory: [u8],
  index: GapIndex,
  width: u16,
  height: u16,
  max_waste_percent: u16?,
) -> Shelves {
  proved require index.is_new(),
    index.layout().end <= memory.size,
    every byte in memory { byte == 0 }
  proved require width >= 1,
    1 <= height <= index.layout().tallest_shelf,
    2 <= index.layout().record_count < 1 << 32
  claim result.is_right(memory), result.cell_count(memory) == 0
  claim result.width == width,
    result.height == height,
    result.max_waste_percent == max_waste_percent

  var shelves = Shelves { width, height, max_waste_percent, index, first_fresh: top_edge + 1 }
  proof starts_as_zeros(index, memory)
  set_measure(edit memory, no_record, :start, width)
  set_measure(edit memory, top_edge, :start, height)
  spec framed = index.tables(memory)
  prove framed == index.tables(old memory).put(:start, 0, width).put(:start, top_edge, height)
  join(edit memory, top_edge, top_edge)
  prove index.tables(memory)
    == framed.put(:next, top_edge, top_edge).put(:previous, top_edge, top_edge)

  spec area = shelves.floor(memory)
  proof {
    gap_index.starts_right(index, memory)
    floors.starting(area)
    shelving.starting(area)
    shelving.sizes_agree(area, index.model().chains.size)
  }

  shelves.index.insert(edit memory, empty_shelves, top_edge, height)
  proof all_listed(shelves.listing(memory), area)
  shelves
}

// Frees every cell at once. The serial numbers carry on, so that no old ticket names a later cell.
pub fn Shelves.clear(edit self, edit memory: [u8]) {
  proved require @is_right(memory)
  claim @is_right(memory), @cell_count(memory) == 0
  claim @width == old @width, @height == old @height, @max_waste_percent == old @max_waste_percent
  claim every ticket: Ticket { not @has(memory, ticket) }
  claim every ticket: Ticket {
    if (old self).has(old memory, ticket) or (old self).is_gone(old memory, ticket) {
      @is_gone(memory, ticket)
    }
  }

  memory.fill(0)
  empty = Shelves.new(edit memory, @index.emptied(), @width, @height, @max_waste_percent)
  self = Shelves { ..empty, last_serial: @last_serial }
  proof none_are_numbered(empty, memory, @last_serial)
}

// Returns the new cell and its ticket, or none if no shelf has room.
pub inline fn Shelves.place(
  edit self,
  edit memory: [u8],
  width: u16,
  height: u16,
) -> (Cell, Ticket)? {
  spec was = (old self).floor(old memory)
  proved require @is_right(memory), 1 <= width <= @width, 1 <= height <= @height
  claim @is_right(memory),
    @has_options_of(old self),
    (result is not none) == fits(was, width, height)
  claim if result is none { self == old self and memory == old memory }
  claim if result is some((cell, ticket)) {
    is_best_place(was, @request(width, height), cell.x, cell.y)
      and @holds(memory, ticket, cell.x, cell.y, width, height)
      and not @is_tile(memory, ticket)
      and not (old self).has(old memory, ticket)
      and not (old self).is_gone(old memory, ticket)
      and @keeps_others(memory, old self, old memory, ticket)
      and @cell_count(memory) == count_of(was, cells) + 1
  }

  set = try @choose_shelves(edit memory, width, height)
  record = @add_cell(edit memory, set, width, proof_only(height), proof_only(was))
  if @last_serial >= tile_bit - 1 { panic("the atlas has placed 2^63 pictures") }
  proof renumbering(
    was,
    @floor(memory),
    @tables(memory).serial,
    @last_serial,
    record,
    @last_serial + 1,
  )
  @last_serial += 1
  records.set_serial(edit memory, record, @last_serial)
  x = measure(memory, record, :start)
  y = measure(memory, record, :shelf_top)
  (Cell { x, y, width, height }, Ticket { record, serial: @last_serial })
}

// Returns the cell that a ticket names, with the full height of its shelf, or none if it's gone.
pub inline fn Shelves.find(self, memory: [u8], ticket: Ticket) -> Cell? {
  spec area = @floor(memory)
  spec r = ticket.record
  proved require @is_right(memory)
  claim (result is not none) == @has(memory, ticket)
  claim if result is some(cell) {
    cell.x == area.start(r)
      and cell.x + cell.width == area.end(r)
      and cell.y == area.top(r)
      and cell.height == area.shelf_height(r)
  }

  record = ticket.record
  if record >= @first_fresh or records.serial(memory, record) % tile_bit != ticket.serial {
    return none
  }

  x = Int(measure(memory, record, :start))
  Cell {
    x,
    y: measure(memory, record, :shelf_top),
    width: Int(measure(memory, record, :end)) - x,
    height: measure(memory, record, :shelf_height),
  }
}

// The bit stays set until the cell is freed. atlas/tiles.stet says what it's for.
pub inline fn Shelves.set_tile_bit(self, edit memory: [u8], ticket: Ticket) {
  spec area = @floor(old memory)
  proved require @is_right(memory), @has(memory, ticket)
  claim @is_right(memory), @floor(memory) == area
  claim @has(memory, ticket),
    @is_tile(memory, ticket),
    @keeps_others(memory, self, old memory, ticket)

  proof names_a_cell(self, memory, ticket)
  proof renumbering(
    area,
    area,
    @tables(memory).serial,
    @last_serial,
    ticket.record,
    ticket.serial + tile_bit,
  )
  records.set_serial(edit memory, ticket.record, ticket.serial + tile_bit)
}

pub inline fn Shelves.has_tile_bit(self, memory: [u8], ticket: Ticket) -> Bool {
  proved require @is_right(memory), @has(memory, ticket)
  claim result == @is_tile(memory, ticket)

  records.serial(memory, ticket.record) >= tile_bit
}

// Frees a cell, and its shelf too if that leaves it empty.
pub inline fn Shelves.free(edit self, edit memory: [u8], ticket: Ticket) {
  spec was = (old self).floor(old memory)
  proved require @is_right(memory), @has(memory, ticket)
  claim @is_right(memory), @has_options_of(old self), @is_gone(memory, ticket)
  claim @keeps_others(memory, old self, old memory, ticket),
    @cell_count(memory) == count_of(was, cells) - 1

  proof names_a_cell(self, memory, ticket)
  spec serials = @tables(memory).serial
  records.set_serial(edit memory, ticket.record, 0)
  @remove_cell(edit memory, ticket.record)
  proof renumbering(was, @floor(memory), serials, @last_serial, ticket.record, 0)
}

// Returns the set of gaps that a cell should go in, after cutting a shelf if it should have one.
inline fn Shelves.choose_shelves(
  edit self,
  edit memory: [u8],
  width: u16,
  height: u16,
) -> SetNumber? {
  spec was = (old self).floor(old memory)
  proved require @has_shelves(memory, 0), 1 <= width <= @width, 1 <= height <= @height
  claim @keeps_serials(memory, old self, old memory)
  claim if result is some(set) {
    @is_ready(memory, was, set, width, height)
  } else {
    not fits(was, width, height) and self == old self and memory == old memory
  }

  shortest = @shortest_with_room(memory, width, height)
  can_cut = @can_cut(memory, height)
  if shortest is some(shelf_height) and (not can_cut or @is_similar(shelf_height, height)) {
    return @share_shelves(memory, shelf_height, proof_only(@request(width, height)))
  }

  if can_cut {
    return @cut_for(edit memory, proof_only(width), height, proof_only(shortest else 0))
  }

  proof rules.refusing(was, width, height)
  none
}

inline fn Shelves.shortest_with_room(self, memory: [u8], width: u16, height: u16) -> u16? {
  spec area = @floor(memory)
  proved require @has_shelves(memory, 0), width >= 1, height >= 1
  claim is_shortest(area, width, height, result else 0)
  claim if result is some(shortest) {
    shortest >= height and any r: u32 {
      area.is_across(r) and area.gap(r) >= width and area.shelf_height(r) == shortest
    }
  }

  proof all_in_the_index(self, memory)
  @index.shortest_with_room(Reserved { memory }, width, height)
}

inline fn Shelves.can_cut(self, memory: [u8], height: u16) -> Bool {
  proved require @has_shelves(memory, 0), height >= 1
  claim result == has_tall_gap(@floor(memory), height)

  proof all_in_the_index(self, memory)
  height <= @index.widest_gap(memory, empty_shelves)
}

// Whether a cell would rather share a shelf of this height than have a new one cut.
inline fn Shelves.is_similar(self, shelf_height: u16, height: u16) -> Bool {
  claim result == @request(0, height).accepts(shelf_height)

  percent = @max_waste_percent else return true
  100 * Int(shelf_height) <= Int(height) * (100 + Int(percent))
}

inline fn Shelves.share_shelves(
  self,
  memory: [u8],
  shelf_height: u16,
  request: ProofOnly<Request>,
) -> SetNumber {
  spec area = @floor(memory)
  proved require @has_shelves(memory, 0),
    request.width >= 1,
    request.height >= 1,
    request.max_waste_percent == @max_waste_percent
  proved require is_shortest(area, request.width, request.height, shelf_height),
    request.accepts(shelf_height) or not has_tall_gap(area, request.height)
  proved require any r: u32 {
    area.is_across(r) and area.gap(r) >= request.width and area.shelf_height(r) == shelf_height
  }

  claim @is_ready(memory, area, result, request.width, request.height)

  prove every r: u32 {
    if area.is_across(r) { count_of(area, area.shelf_height(r)) >= 1 }
  } by {
    is_counted(area, r)
  }

  set = @index.set_for(memory, shelf_height)
  prove any r: u32 { @is_roomy(set, r, request.width) } by { all_in_the_index(self, memory) }
  prove every r: u32 {
    if @is_roomy(set, r, request.width) {
      is_good_host(area, area, request, r) and fits(area, request.width, request.height)
    }
  } by {
    rules.sharing(area, request, r)
    still_occupied(area, r)
  }

  set
}

// The new shelf's set has no other gap that fits, or that one would have been chosen.
inline fn Shelves.cut_for(
  edit self,
  edit memory: [u8],
  width: ProofOnly<u16>,
  height: u16,
  shortest: ProofOnly<u16>,
) -> SetNumber {
  spec was = (old self).floor(old memory)
  spec request = (old self).request(width, height)
  proved require @has_shelves(memory, 0),
    1 <= width <= @width,
    1 <= height <= @height,
    has_tall_gap(was, height)
  proved require is_shortest(was, width, height, shortest),
    shortest == 0 or not request.accepts(shortest)
  claim @keeps_serials(memory, old self, old memory), @is_ready(memory, was, result, width, height)

  (set, edge, above) = @cut_shelf(edit memory, height)
  proof rules.cutting(was, request, above, shortest)
  prove every r: u32 {
    if @is_roomy(set, r, width) { r == edge }
  } by {
    in_the_index(self, memory, r)
    in_the_index(self, memory, edge)
  }

  set
}

// Cuts a shelf from the top of the shortest empty one that's tall enough, and returns its set.
// Proofs also get its left edge, and the block above it.
fn Shelves.cut_shelf(
  edit self,
  edit memory: [u8],
  height: u16,
) -> (SetNumber, ProofOnly<Record>, ProofOnly<Record>) {
  spec was = (old self).floor(old memory)
  proved require @has_shelves(memory, 0), 1 <= height <= @height, has_tall_gap(was, height)
  claim @keeps_serials(memory, old self, old memory),
    @has_shelves(memory, result.1),
    result.0 < @index.layout().set_count,
    @is_roomy(result.0, result.1, @width)
  claim is_cut(@floor(memory), was, result.2, result.1, height)

  prove any r: u32 { @is_roomy(empty_shelves, r, height) } by { all_in_the_index(self, memory) }
  (shelf, above) = @split(edit memory, empty_shelves, height)

  spec cut = @floor(memory)
  proof after_cutting(was, cut, above, shelf, height)
  (set, left_edge) = @open_shelf(edit memory, shelf, height)
  proof after_opening(was, cut, @floor(memory), above, shelf, left_edge, height)
  (set, proof_only(left_edge), proof_only(above))
}

// Starts a new shelf's own list, and returns its set and its left edge.
inline fn Shelves.open_shelf(
  edit self,
  edit memory: [u8],
  shelf: Record,
  height: u16,
) -> (SetNumber, Record) {
  spec was = (old self).floor(old memory)
  spec sets = (old self).tables(old memory).sets
  proved require @has_lists(memory),
    was.is_shelf(shelf),
    height == was.end(shelf) - was.start(shelf)
  proved require every r: u32 {
    if was.is_across(r) { shelves_of(sets, was.shelf_height(r)) >= 1 }
  }

  claim @keeps_serials(memory, old self, old memory),
    @has_lists(memory),
    result.0 < @index.layout().set_count,
    @is_roomy(result.0, result.1, @width)
  claim was.has_a_spare(), @floor(memory) == was.opened(shelf), result.1 == was.roles.pool.next()
  claim every other: u16 {
    shelves_of(@tables(memory).sets, other) == shelves_of(sets, other) + Int(other == height)
  }

  spec listing = @listing(memory)
  proof at_block(was, shelf)
  set = @index.add_shelf(edit memory, height)
  spec numbers = @tables(memory).sets.set_number
  prove set < @index.layout().set_count by {
    heights_have_sets(@index, memory)
    prove set == numbers.at(height)
  }

  left_edge = @add_left_edge(edit memory, shelf, height)
  proof listing_an_edge(listing, numbers, was, @floor(memory), shelf, left_edge, height)
  @index.insert(edit memory, set, left_edge, @width)
  (set, left_edge)
}

inline fn Shelves.add_left_edge(
  edit self,
  edit memory: [u8],
  shelf: Record,
  height: u16,
) -> Record {
  spec was = (old self).floor(old memory)
  proved require @can_link(memory),
    was.has_lists(),
    shelf < was.record_count,
    height == was.end(shelf) - was.start(shelf)
  claim @is_relinked(memory, old self, old memory, was.opened(shelf)),
    was.has_a_spare(),
    result == was.roles.pool.next(),
    0 < result < was.record_count

  left_edge = @new_record(memory)
  set_measure(edit memory, left_edge, :end, 0)
  set_measure(edit memory, left_edge, :shelf_top, measure(memory, shelf, :start))
  set_measure(edit memory, left_edge, :shelf_height, height)
  set_link(edit memory, left_edge, :previous, shelf)
  set_link(edit memory, left_edge, :next, no_record)
  @roles = proof_only(was.opened(shelf).roles)
  left_edge
}

inline fn Shelves.add_cell(
  edit self,
  edit memory: [u8],
  set: SetNumber,
  width: u16,
  height: ProofOnly<u16>,
  first: ProofOnly<Floor>,
) -> Record {
  spec was = (old self).floor(old memory)
  proved require @is_ready(memory, first, set, width, height), width >= 1, not first.is_cell(0)
  claim @keeps_serials(memory, old self, old memory),
    @has_shelves(memory, 0),
    result < was.record_count
  claim is_added(@floor(memory), first, @request(width, height), result)

  (cell, host) = @split(edit memory, set, width)
  proof after_adding(first, was, @floor(memory), @request(width, height), host, cell)
  cell
}

inline fn Shelves.remove_cell(edit self, edit memory: [u8], cell: Record) {
  spec was = (old self).floor(old memory)
  proved require @has_shelves(memory, 0), was.is_cell(cell)
  claim @keeps_serials(memory, old self, old memory),
    @has_shelves(memory, 0),
    is_removed(@floor(memory), was, cell)

  prove cell < was.record_count
  proof is_counted(was, cell)
  height = measure(memory, cell, :shelf_height)
  set = @index.set_for(memory, height)
  (before, after, size) = @gaps_around(memory, cell)
  if size == @width {
    @free_shelf(edit memory, height, before, after)
  } else {
    @merge(edit memory, set, before, after, size)
    proof shelving.removing_a_cell(was, @floor(memory), before.record, cell)
  }
}

// Frees a shelf's only cell, which is between these gaps, and joins the shelf to the empty ones
// above and below it.
fn Shelves.free_shelf(edit self, edit memory: [u8], height: u16, left: Gap, right: Gap) {
  spec was = (old self).floor(old memory)
  proved require @has_shelves(memory, 0), is_only_cell(was, height, left, right)
  claim @keeps_serials(memory, old self, old memory),
    @has_shelves(memory, 0),
    is_removed(@floor(memory), was, right.record)

  shelf = @close_shelf(edit memory, height, left, right)
  spec bare = @floor(memory)
  prove @tables(memory).sets.set_number.at(bare.shelf_height(shelf)) == empty_shelves by {
    heights_have_sets(@index, memory)
  }

  (above, below, size) = @gaps_around(memory, shelf)
  @merge(edit memory, empty_shelves, above, below, size)
  proof shelving.only_cell(was, left.record, right.record)
  proof shelving.removing_a_shelf(was, bare, @floor(memory), shelf, left.record, right.record)
}

// Undoes `open_shelf` for a shelf with one cell, and returns its block.
inline fn Shelves.close_shelf(
  edit self,
  edit memory: [u8],
  height: u16,
  left: Gap,
  right: Gap,
) -> Record {
  spec was = (old self).floor(old memory)
  proved require @has_shelves(memory, 0), is_only_cell(was, height, left, right)
  claim @keeps_serials(memory, old self, old memory),
    @has_lists(memory),
    are_counted(@floor(memory), @tables(memory).sets),
    @cell_count(memory) == count_of(was, cells) - 1
  claim @floor(memory) == was.unlinked(right.record).given_back(left.record),
    result == was.previous(left.record),
    @floor(memory).is_shelf(result)

  spec listing = @listing(memory)
  spec sets = @tables(memory).sets
  proof {
    shelving.only_cell(was, left.record, right.record)
    is_counted(was, right.record)
    both_are_listed(self, memory, left, right, @width)
  }

  shelf = link(memory, left.record, :previous)
  @index.remove_shelf(edit memory, height, left, right)
  prove @tables(memory).sets.set_number.at(0) == sets.set_number.at(0)

  @unlink(edit memory, left.record, right.record)
  @give_back(edit memory, left.record)
  proof unlisting_a_shelf(
    listing,
    sets,
    @tables(memory).sets,
    was,
    @floor(memory),
    left.record,
    right.record,
  )
  shelf
}

// Puts a block at the start of the narrowest gap that fits it, and gives it the rest of the gap.
// Returns the block, and the one that had the gap.
inline fn Shelves.split(
  edit self,
  edit memory: [u8],
  set: SetNumber,
  size: u16,
) -> (Record, Record) {
  spec was = (old self).floor(old memory)
  proved require @has_lists(memory),
    set < @index.layout().set_count,
    size >= 1,
    any r: u32 { @is_roomy(set, r, size) }
  claim @keeps_serials(memory, old self, old memory),
    @has_lists(memory),
    @tables(memory).sets == (old self).tables(old memory).sets
  claim was.has_a_spare(), result.0 == was.roles.pool.next(), result.0 < was.record_count
  claim (old self).is_roomy(set, result.1, size), @floor(memory) == was.split(result.1, size)

  spec listing = @listing(memory)
  (host, room) = @index.take_best_fit(edit memory, set, size)
  proof listed(listing, was, host)
  block = @add_block(edit memory, host, size)
  proof listing_a_split(listing, was, @floor(memory), host, block, size)
  @index.insert(edit memory, set, block, room - size)
  (block, host)
}

inline fn Shelves.add_block(edit self, edit memory: [u8], host: Record, size: u16) -> Record {
  spec was = (old self).floor(old memory)
  proved require @can_link(memory), was.has_lists(), was.list(host) != 0, size <= was.gap(host)
  claim @is_relinked(memory, old self, old memory, was.split(host, size)),
    was.has_a_spare(),
    result == was.roles.pool.next(),
    0 < result < was.record_count

  proof at_block(was, host)
  start = measure(memory, host, :end)
  top = measure(memory, host, :shelf_top)
  height = measure(memory, host, :shelf_height)
  next = link(memory, host, :next)

  block = @new_record(memory)
  set_measure(edit memory, block, :start, start)
  set_measure(edit memory, block, :end, start + size)
  set_measure(edit memory, block, :shelf_top, top)
  set_measure(edit memory, block, :shelf_height, height)
  join(edit memory, block, next)
  join(edit memory, host, block)
  @roles = proof_only(was.split(host, size).roles)
  block
}

// Returns the gaps on both sides of a block, and the size of the one that they'd make without it.
inline fn Shelves.gaps_around(self, memory: [u8], block: Record) -> (Gap, Gap, u16) {
  proved require @has_lists(memory), @floor(memory).is_block(block)
  claim result.1.record == block, are_around(@floor(memory), result.0, result.1, result.2)

  host = link(memory, block, :previous)
  (from, to) = (measure(memory, host, :end), measure(memory, link(memory, block, :next), :start))
  before = Gap { record: host, size: measure(memory, block, :start) - from }
  after = Gap { record: block, size: to - measure(memory, block, :end) }
  (before, after, to - from)
}

// Makes one gap of a block and the gaps on both sides of it.
inline fn Shelves.merge(
  edit self,
  edit memory: [u8],
  set: SetNumber,
  before: Gap,
  after: Gap,
  size: u16,
) {
  spec was = (old self).floor(old memory)
  spec sets = (old self).tables(old memory).sets
  proved require @has_lists(memory),
    are_around(was, before, after, size),
    set == sets.set_number.at(was.shelf_height(after.record))
  claim @keeps_serials(memory, old self, old memory),
    @has_lists(memory),
    @tables(memory).sets == sets,
    @floor(memory) == was.unlinked(after.record)

  proof both_are_listed(self, memory, before, after, size)
  proof listing_a_merge(@listing(memory), was, before.record, after.record, size)
  @index.merge(edit memory, set, before, after, size)
  @unlink(edit memory, before.record, after.record)
}

// Takes a block out of its list, so that its space goes to the gap of `host`, the one before it.
inline fn Shelves.unlink(edit self, edit memory: [u8], host: Record, block: Record) {
  spec was = (old self).floor(old memory)
  proved require @can_link(memory),
    host == was.previous(block),
    max(host, block) < was.record_count,
    was.next(block) < was.record_count
  claim @is_relinked(memory, old self, old memory, was.unlinked(block))

  join(edit memory, host, link(memory, block, :next))
  @give_back(edit memory, block)
}

inline fn join(edit memory: [u8], first: Record, second: Record) {
  proved require records.has_record(memory, first), records.has_record(memory, second)
  claim every plan: layout.Layout {
    if max(first, second) < plan.record_count {
      plan.tables(memory)
        == plan.tables(old memory).put(:next, first, second).put(:previous, second, first)
    }
  }

  set_link(edit memory, first, :next, second)
  set_link(edit memory, second, :previous, first)
}

inline fn Shelves.new_record(edit self, memory: [u8]) -> Record {
  spec was = (old self).floor(memory)
  proved require @can_link(memory), was.has_lists()
  claim was.has_a_spare(), result == was.roles.pool.next(), 0 < result < was.record_count
  claim self == Shelves { ..old self, first_fresh: @first_fresh, first_spare: @first_spare }
  claim @first_fresh == was.roles.pool.taken().last + 1,
    @first_spare == was.roles.pool.taken().top()

  if @first_spare != no_record {
    return replace(edit @first_spare, link(memory, @first_spare, :next))
  }

  if @first_fresh >= @index.layout().record_count { panic("the table of records is full") }
  @first_fresh += 1
  @first_fresh - 1
}

inline fn Shelves.give_back(edit self, edit memory: [u8], record: Record) {
  spec was = (old self).floor(old memory)
  proved require @can_link(memory), record < was.record_count
  claim @is_relinked(memory, old self, old memory, was.given_back(record))

  set_link(edit memory, record, :next, @first_spare)
  @first_spare = record
  @roles = proof_only(was.given_back(record).roles)
}
