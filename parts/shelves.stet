// Cuts an area into shelves, and shelves into cells. It knows nothing of pixels or borders, and is
// only ever given the reserved rows, as `memory`.
//
// Each list of records starts with a block of size 0, which holds the gap before the first real
// block. A shelf therefore has two records: its block in the list that runs down the atlas, and
// the start of its own list, whose `previous` is that block.
import ./gap_index { GapIndex }
import ./records { Record, link, measure, no_record, record_size, set_link, set_measure }

// The start of the list that runs down the atlas.
const top_edge: Record = 1

// A picture's rectangle together with its border.
pub data Cell { x: Int, y: Int, width: Int, height: Int }

pub type Shelves {
  width: u16,
  max_waste_percent: u16?,
  index: GapIndex,
  // Records from this one on have never been used.
  first_fresh: Record,
}

// Sets aside room for the most records that `max_cells` cells can need, and for the index.
pub fn plan_memory(rows: u16, max_cells: u32, lowest_cell: Int) -> GapIndex {
  require lowest_cell >= 1

  max_shelves = min(Int(max_cells), Int(rows) / lowest_cell)
  record_count = Int(top_edge) + 1 + max_cells + 2 * max_shelves
  GapIndex.new(record_count * record_size, rows)
}

// Starts with one empty shelf. `memory` has to be zeros, as far as the end of the index.
pub fn Shelves.new(
  edit memory: [u8],
  index: GapIndex,
  width: u16,
  height: u16,
  max_waste_percent: u16?,
) -> Shelves {
  var shelves = Shelves { width, max_waste_percent, index, first_fresh: top_edge + 1 }
  set_measure(edit memory, top_edge, :gap_size, height)
  shelves.index.insert(edit memory, top_edge)
  shelves
}

// Returns the new cell and its record, or none if no shelf has room.
pub fn Shelves.place(edit self, edit memory: [u8], width: u16, height: u16) -> (Cell, Record)? {
  require 1 <= width <= @width, height >= 1

  host = @claim_gap(edit memory, width, height)
  if host == no_record { return none }

  x = measure(memory, host, :gap_start)
  y = measure(memory, host, :shelf_top)
  (Cell { x, y, width, height }, @split(edit memory, host, width))
}

// Chooses the gap for a cell, and returns its record, which is then not in the index.
inline fn Shelves.claim_gap(edit self, edit memory: [u8], width: u16, height: u16) -> Record {
  var host = @index.best_fit(memory, width, height, @tallest_similar(height))
  if host == no_record {
    above = @index.best_empty_shelf(memory, height)
    if above != no_record { return @cut_shelf(edit memory, above, height) }

    host = @index.best_fit(memory, width, height, u16.max_value())
    if host == no_record { return no_record }
  }

  @index.remove(edit memory, host)
  host
}

// The tallest shelf that a cell would rather share than have a new one cut.
inline fn Shelves.tallest_similar(self, height: u16) -> u16 {
  percent = @max_waste_percent else return u16.max_value()
  u16(min(Int(height) * (100 + Int(percent)) / 100, u16.max_value()))
}

// Cuts a shelf from the top of the empty one that follows `above`, and returns the start of its
// list.
fn Shelves.cut_shelf(edit self, edit memory: [u8], above: Record, height: u16) -> Record {
  top = measure(memory, above, :gap_start)
  @index.remove(edit memory, above)
  shelf = @split(edit memory, above, height)

  left_edge = @new_record()
  set_measure(edit memory, left_edge, :gap_start, 0)
  set_measure(edit memory, left_edge, :gap_size, @width)
  set_measure(edit memory, left_edge, :shelf_top, top)
  set_measure(edit memory, left_edge, :shelf_height, height)
  set_link(edit memory, left_edge, :previous, shelf)
  set_link(edit memory, left_edge, :next, no_record)
  left_edge
}

// Puts a block at the start of a gap that's not in the index, and gives it the rest of the gap.
inline fn Shelves.split(edit self, edit memory: [u8], host: Record, size: u16) -> Record {
  block = @new_record()
  set_measure(edit memory, block, :gap_start, measure(memory, host, :gap_start) + size)
  set_measure(edit memory, block, :gap_size, measure(memory, host, :gap_size) - size)
  set_measure(edit memory, block, :shelf_top, measure(memory, host, :shelf_top))
  set_measure(edit memory, block, :shelf_height, measure(memory, host, :shelf_height))
  set_measure(edit memory, host, :gap_size, 0)

  join(edit memory, block, link(memory, host, :next))
  join(edit memory, host, block)
  @index.insert(edit memory, block)
  block
}

inline fn join(edit memory: [u8], first: Record, second: Record) {
  set_link(edit memory, first, :next, second)
  set_link(edit memory, second, :previous, first)
}

inline fn Shelves.new_record(edit self) -> Record {
  @first_fresh += 1
  @first_fresh - 1
}
