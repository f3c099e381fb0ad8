// Cuts an area into shelves and shelves into cells, and merges them again. It knows nothing of
// pixels or borders, and is only ever given the reserved rows, as `memory`.
//
// Each list of records starts with a block of size 0, which holds the gap before the first real
// block. A shelf therefore has two records: its block in the list that runs down the atlas, and
// the start of its own list, whose `previous` is that block.
import ./gap_index { Capacity, GapIndex }
import ./gap_set { fewest_exact_sizes, most_exact_sizes }
import ./records {
  Record, Reserved, gap_size, link, measure, no_record, record_size, set_link, set_measure,
}

// The start of the list that runs down the atlas. It's also that list's end, so its `start` is the
// bottom of the usable area.
const top_edge: Record = 1

const any_height: u16 = 65_535

// A picture's rectangle together with its border.
pub data Cell { x: Int, y: Int, width: Int, height: Int }

// Names one placement. Records are reused, but serial numbers never are.
pub type Ticket { record: Record, serial: u64 }

Ticket is Equal

pub type Shelves {
  width: u16,
  max_waste_percent: u16?,
  index: GapIndex,
  // Records from this one on have never been used.
  first_fresh: Record,
  // The records that have been given back, linked by `next`.
  first_spare: Record = no_record,
  last_serial: u64 = 0,
}

// Counts the most shelves and gaps that `max_cells` cells can make.
pub fn capacity_for(width: u16, rows: u16, max_cells: u32, lowest_cell: Int) -> Capacity {
  require lowest_cell >= 1

  shelves = min(Int(max_cells), Int(rows) / lowest_cell)
  Capacity { width, rows, shelves, gaps: 1 + max_cells + 2 * shelves }
}

// The bytes to reserve. Callers see this in the usable height, so it's fixed, and the layout adapts
// to it: whatever the records and the smallest index don't need goes on a faster index.
pub fn allowance(capacity: Capacity) -> Size {
  rows = Int(capacity.rows)
  40 * (capacity.gaps + 1) + 226 * capacity.sets() + 8 * (rows / 64 + 1) + 2 * (rows + 1)
}

// Lays out a record for each gap, and then the fastest index that fits in the allowance.
pub fn plan_memory(capacity: Capacity) -> GapIndex {
  start = (capacity.gaps + 1) * record_size
  for fewer in 0..most_exact_sizes - fewest_exact_sizes by 16 {
    index = GapIndex.new(start, capacity, most_exact_sizes - fewer)
    if index.end <= allowance(capacity) { return index }
  }

  GapIndex.new(start, capacity, fewest_exact_sizes)
}

// Starts with one empty shelf. `memory` has to be zeros, as far as the end of the index.
pub fn Shelves.new(
  edit memory: [u8],
  index: GapIndex,
  width: u16,
  height: u16,
  max_waste_percent: u16?,
) -> Shelves {
  var shelves = Shelves { width, max_waste_percent, index, first_fresh: top_edge + 1 }
  set_measure(edit memory, no_record, :start, width)
  set_measure(edit memory, top_edge, :start, height)
  join(edit memory, top_edge, top_edge)
  shelves.index.insert(edit memory, top_edge)
  shelves
}

// Returns the new cell and its ticket, or none if no shelf has room.
pub fn Shelves.place(edit self, edit memory: [u8], width: u16, height: u16) -> (Cell, Ticket)? {
  require 1 <= width <= @width, height >= 1

  host = try @claim_gap(edit memory, width, height)
  x = measure(memory, host, :end)
  y = measure(memory, host, :shelf_top)
  record = @split(edit memory, host, width)
  @last_serial += 1
  records.set_serial(edit memory, record, @last_serial)
  (Cell { x, y, width, height }, Ticket { record, serial: @last_serial })
}

// Returns the cell that a ticket names, with the full height of its shelf, or none if it's gone.
pub inline fn Shelves.find(self, memory: [u8], ticket: Ticket) -> Cell? {
  record = ticket.record
  if record >= @first_fresh or records.serial(memory, record) != ticket.serial { return none }

  x = Int(measure(memory, record, :start))
  Cell {
    x,
    y: measure(memory, record, :shelf_top),
    width: Int(measure(memory, record, :end)) - x,
    height: measure(memory, record, :shelf_height),
  }
}

// Frees a cell that `find` can find, and its shelf too if that leaves it empty.
pub fn Shelves.free(edit self, edit memory: [u8], ticket: Ticket) {
  records.set_serial(edit memory, ticket.record, 0)
  var host = @merge(edit memory, ticket.record)

  if gap_size(memory, host) == @width {
    shelf = link(memory, host, :previous)
    @give_back(edit memory, host)
    host = @merge(edit memory, shelf)
  }

  @index.insert(edit memory, host)
}

// Chooses the gap for a cell, and returns its record, which is then not in the index.
inline fn Shelves.claim_gap(edit self, edit memory: [u8], width: u16, height: u16) -> Record? {
  similar = @tallest_similar(height)
  var host = @index.best_fit(Reserved { memory }, width, height, similar)
  if host == no_record {
    above = @index.best_empty_shelf(Reserved { memory }, height)
    if above != no_record { return @cut_shelf(edit memory, above, height) }

    if similar < any_height {
      host = @index.best_fit(Reserved { memory }, width, similar + 1, any_height)
    }

    if host == no_record { return none }
  }

  @index.remove(edit memory, host)
  host
}

// The tallest shelf that a cell would rather share than have a new one cut.
inline fn Shelves.tallest_similar(self, height: u16) -> u16 {
  percent = @max_waste_percent else return any_height
  u16(min(Int(height) * (100 + Int(percent)) / 100, any_height))
}

// Cuts a shelf from the top of the empty one that follows `above`, and returns the start of its
// list.
fn Shelves.cut_shelf(edit self, edit memory: [u8], above: Record, height: u16) -> Record {
  top = measure(memory, above, :end)
  @index.remove(edit memory, above)
  shelf = @split(edit memory, above, height)

  left_edge = @new_record(memory)
  set_measure(edit memory, left_edge, :end, 0)
  set_measure(edit memory, left_edge, :shelf_top, top)
  set_measure(edit memory, left_edge, :shelf_height, height)
  set_link(edit memory, left_edge, :previous, shelf)
  set_link(edit memory, left_edge, :next, no_record)
  left_edge
}

// Puts a block at the start of a gap that's not in the index, and gives it the rest of the gap.
inline fn Shelves.split(edit self, edit memory: [u8], host: Record, size: u16) -> Record {
  block = @new_record(memory)
  set_measure(edit memory, block, :start, measure(memory, host, :end))
  set_measure(edit memory, block, :end, measure(memory, host, :end) + size)
  set_measure(edit memory, block, :shelf_top, measure(memory, host, :shelf_top))
  set_measure(edit memory, block, :shelf_height, measure(memory, host, :shelf_height))

  join(edit memory, block, link(memory, host, :next))
  join(edit memory, host, block)
  @index.insert(edit memory, block)
  block
}

// Makes one gap of a block and the gaps on both sides of it, and returns the record of that gap,
// which is then not in the index.
inline fn Shelves.merge(edit self, edit memory: [u8], block: Record) -> Record {
  host = link(memory, block, :previous)
  @index.remove(edit memory, host)
  @index.remove(edit memory, block)
  join(edit memory, host, link(memory, block, :next))
  @give_back(edit memory, block)
  host
}

inline fn join(edit memory: [u8], first: Record, second: Record) {
  set_link(edit memory, first, :next, second)
  set_link(edit memory, second, :previous, first)
}

inline fn Shelves.new_record(edit self, memory: [u8]) -> Record {
  if @first_spare != no_record {
    return replace(edit @first_spare, link(memory, @first_spare, :next))
  }

  @first_fresh += 1
  @first_fresh - 1
}

inline fn Shelves.give_back(edit self, edit memory: [u8], record: Record) {
  set_link(edit memory, record, :next, @first_spare)
  @first_spare = record
}
