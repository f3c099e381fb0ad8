// Cuts an area into shelves and shelves into cells, and merges them again. It knows nothing of
// pixels or borders, and is only ever given the reserved rows, as `memory`.
//
// Each list of records starts with a block of size 0, which holds the gap before the first real
// block. A shelf therefore has two records: its block in the list that runs down the atlas, and
// the start of its own list, whose `previous` is that block.
import ./gap_index { Capacity, Gap, GapIndex, SetNumber, empty_shelves }
import ./gap_set { fewest_exact_sizes, most_exact_sizes }
import ./records {
  Record, Reserved, gap_size, link, measure, no_record, record_size, set_link, set_measure,
}

// The start of the list that runs down the atlas. It's also that list's end, so its `start` is the
// bottom of the usable area.
const top_edge: Record = 1

// A picture's rectangle together with its border.
pub data Cell { x: Int, y: Int, width: Int, height: Int }

// Names one placement. Records are reused, but serial numbers never are.
pub type Ticket { record: Record, serial: u64 }

Ticket is Equal

pub type Shelves {
  width: u16,
  max_waste_percent: u16?,
  index: GapIndex,
  // Records from this one on have never been used.
  first_fresh: Record,
  // The records that have been given back, linked by `next`.
  first_spare: Record = no_record,
  last_serial: u64 = 0,
}

// Counts the most shelves and gaps that `max_cells` cells can make.
pub fn capacity_for(width: u16, rows: u16, max_cells: u32, lowest_cell: Int) -> Capacity {
  require lowest_cell >= 1

  shelves = min(Int(max_cells), Int(rows) / lowest_cell)
  Capacity { width, rows, shelves, gaps: 1 + max_cells + 2 * shelves }
}

// The bytes to reserve. Callers see this in the usable height, so it's fixed, and the layout adapts
// to it: whatever the records and the smallest index don't need goes on a faster index.
pub fn allowance(capacity: Capacity) -> Size {
  rows = Int(capacity.rows)
  40 * (capacity.gaps + 1) + 226 * capacity.sets() + 8 * (rows / 64 + 1) + 2 * (rows + 1)
}

// Lays out a record for each gap, and then the fastest index that fits in the allowance.
pub fn plan_memory(capacity: Capacity) -> GapIndex {
  claim result.end <= allowance(capacity)

  start = (capacity.gaps + 1) * record_size
  for fewer in 0..most_exact_sizes - fewest_exact_sizes by 16 {
    index = GapIndex.new(start, capacity, most_exact_sizes - fewer)
    if index.end <= allowance(capacity) { return index }
  }

  GapIndex.new(start, capacity, fewest_exact_sizes)
}

// Starts with one empty shelf. `memory` has to be zeros, as far as the end of the index.
pub fn Shelves.new(
  edit memory: [u8],
  index: GapIndex,
  width: u16,
  height: u16,
  max_waste_percent: u16?,
) -> Shelves {
  var shelves = Shelves { width, max_waste_percent, index, first_fresh: top_edge + 1 }
  set_measure(edit memory, no_record, :start, width)
  set_measure(edit memory, top_edge, :start, height)
  join(edit memory, top_edge, top_edge)
  shelves.index.insert(edit memory, empty_shelves, top_edge, height)
  shelves
}

// Returns the new cell and its ticket, or none if no shelf has room.
pub inline fn Shelves.place(
  edit self,
  edit memory: [u8],
  width: u16,
  height: u16,
) -> (Cell, Ticket)? {
  require 1 <= width <= @width, height >= 1

  set = try @choose_shelves(edit memory, width, height)
  record = @split(edit memory, set, width)
  @last_serial += 1
  records.set_serial(edit memory, record, @last_serial)
  x = measure(memory, record, :start)
  y = measure(memory, record, :shelf_top)
  (Cell { x, y, width, height }, Ticket { record, serial: @last_serial })
}

// Returns the cell that a ticket names, with the full height of its shelf, or none if it's gone.
pub inline fn Shelves.find(self, memory: [u8], ticket: Ticket) -> Cell? {
  record = ticket.record
  if record >= @first_fresh or records.serial(memory, record) != ticket.serial { return none }

  x = Int(measure(memory, record, :start))
  Cell {
    x,
    y: measure(memory, record, :shelf_top),
    width: Int(measure(memory, record, :end)) - x,
    height: measure(memory, record, :shelf_height),
  }
}

// Frees a cell that `find` can find, and its shelf too if that leaves it empty.
pub inline fn Shelves.free(edit self, edit memory: [u8], ticket: Ticket) {
  records.set_serial(edit memory, ticket.record, 0)
  set = @index.set_for(memory, measure(memory, ticket.record, :shelf_height))
  (before, after, size) = gaps_around(memory, ticket.record)
  if size == @width {
    @free_shelf(edit memory, set, before, after)
  } else {
    @index.merge(edit memory, set, before, after, size)
    @unlink(edit memory, before.record, ticket.record)
  }
}

// Returns the set of gaps that a cell should go in, after cutting a shelf if it should have one.
inline fn Shelves.choose_shelves(
  edit self,
  edit memory: [u8],
  width: u16,
  height: u16,
) -> SetNumber? {
  lowest = @index.lowest_with_room(Reserved { memory }, width, height)
  can_cut = height <= @index.widest_gap(memory, empty_shelves)
  if lowest is some(shelf_height) and (not can_cut or @is_similar(shelf_height, height)) {
    return @index.set_for(memory, shelf_height)
  }

  if can_cut { @cut_shelf(edit memory, height) } else { none }
}

// Whether a cell would rather share a shelf of this height than have a new one cut.
inline fn Shelves.is_similar(self, shelf_height: u16, height: u16) -> Bool {
  percent = @max_waste_percent else return true
  100 * Int(shelf_height) <= Int(height) * (100 + Int(percent))
}

// Cuts a shelf from the top of the lowest empty one that's tall enough. Its set then has no other
// gap that fits, or that one would have been chosen.
fn Shelves.cut_shelf(edit self, edit memory: [u8], height: u16) -> SetNumber {
  shelf = @split(edit memory, empty_shelves, height)
  left_edge = @new_record(memory)
  set_measure(edit memory, left_edge, :end, 0)
  set_measure(edit memory, left_edge, :shelf_top, measure(memory, shelf, :start))
  set_measure(edit memory, left_edge, :shelf_height, height)
  set_link(edit memory, left_edge, :previous, shelf)
  set_link(edit memory, left_edge, :next, no_record)

  set = @index.add_shelf(edit memory, height)
  @index.insert(edit memory, set, left_edge, @width)
  set
}

// Frees a shelf's only cell, which is between these gaps, and joins the shelf to the empty ones
// above and below it.
fn Shelves.free_shelf(edit self, edit memory: [u8], set: SetNumber, left: Gap, right: Gap) {
  @index.remove_shelf(edit memory, set, left, right)
  @unlink(edit memory, left.record, right.record)
  shelf = link(memory, left.record, :previous)
  @give_back(edit memory, left.record)

  (above, below, size) = gaps_around(memory, shelf)
  @index.merge(edit memory, empty_shelves, above, below, size)
  @unlink(edit memory, above.record, shelf)
}

// Puts a block at the start of the narrowest gap that fits it, and gives it the rest of the gap.
inline fn Shelves.split(edit self, edit memory: [u8], set: SetNumber, size: u16) -> Record {
  (host, room) = @index.take_best_fit(edit memory, set, size)
  start = measure(memory, host, :end)
  top = measure(memory, host, :shelf_top)
  height = measure(memory, host, :shelf_height)
  next = link(memory, host, :next)

  block = @new_record(memory)
  set_measure(edit memory, block, :start, start)
  set_measure(edit memory, block, :end, start + size)
  set_measure(edit memory, block, :shelf_top, top)
  set_measure(edit memory, block, :shelf_height, height)
  join(edit memory, block, next)
  join(edit memory, host, block)
  @index.insert(edit memory, set, block, room - size)
  block
}

// Returns the gaps on both sides of a block, and the size of the one that they'd make without it.
inline fn gaps_around(memory: [u8], block: Record) -> (Gap, Gap, u16) {
  host = link(memory, block, :previous)
  (from, to) = (measure(memory, host, :end), measure(memory, link(memory, block, :next), :start))
  before = Gap { record: host, size: measure(memory, block, :start) - from }
  after = Gap { record: block, size: to - measure(memory, block, :end) }
  (before, after, to - from)
}

// Takes a block out of its list, so that its space goes to the gap of `host`, the one before it.
inline fn Shelves.unlink(edit self, edit memory: [u8], host: Record, block: Record) {
  join(edit memory, host, link(memory, block, :next))
  @give_back(edit memory, block)
}

inline fn join(edit memory: [u8], first: Record, second: Record) {
  set_link(edit memory, first, :next, second)
  set_link(edit memory, second, :previous, first)
}

inline fn Shelves.new_record(edit self, memory: [u8]) -> Record {
  if @first_spare != no_record {
    return replace(edit @first_spare, link(memory, @first_spare, :next))
  }

  if @first_fresh >= @index.record_count() { panic("the table of records is full") }
  @first_fresh += 1
  @first_fresh - 1
}

inline fn Shelves.give_back(edit self, edit memory: [u8], record: Record) {
  set_link(edit memory, record, :next, @first_spare)
  @first_spare = record
}
