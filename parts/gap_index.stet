// Finds the lowest shelf with a wide enough gap, by keeping a gap_set for each height of shelf.
// The empty shelves are kept as the gaps of height 0.
//
// Each set's height and its widest gap are in two short tables, so a search compares all of the
// sets at once with vector instructions, and then looks in just one.
import ./gap_set { ExactSizes, GapSets }
import ./gap_trie { fork_size }
import ./records { Address, Record, Reserved, record_size }

pub type SetNumber = u16

// The set for height 0, which is always open.
pub const empty_shelves: SetNumber = 0

// How many sets a search compares in one step.
const lanes = 16

// The addresses of the index's tables in `memory`, where they have to start as zeros. All but
// `sets` are tables of u16s.
pub type GapIndex {
  // By set number. These are 0 for a set that isn't open, and go on to a whole number of steps.
  heights: Address,
  widest: Address,
  shelf_counts: Address,
  // By height. It's 0 if no shelf has that height.
  set_numbers: Address,
  // The numbers of the sets that have been closed.
  spares: Address,
  spare_count: u16 = 0,
  sets: Address,
  set_size: u16,
  sets_started: u16 = 1,
  set_count: Size,
  tallest_shelf: u16,
  gaps: GapSets,
  pub readonly end: Size,
}

// The free space after a record's block. Its size may be 0.
pub data Gap { record: Record, size: u16 }

// The most that an index will be asked to hold.
pub data Capacity { width: u16, rows: u16, shelves: Size, gaps: Size }

// Shelves of k different heights take at least k * (k + 1) / 2 rows, so few heights are in use at
// once. The extra set is for the empty shelves.
pub fn Capacity.sets(self) -> Size { min((2 * Int(@rows)).isqrt(), @shelves) + 1 }

// The most gaps that can be this large, across the shelves and down the atlas.
fn Capacity.gaps_of_at_least(self, size: ExactSizes) -> Size {
  min(@gaps, @shelves * (@width / size) + @rows / size)
}

// Lays an index out from `start`.
pub fn GapIndex.new(start: Size, capacity: Capacity, exact_sizes: ExactSizes) -> GapIndex {
  set_count = capacity.sets()
  set_size = u16(gap_set.set_size(exact_sizes))
  widest = start + 2 * set_count.round_up(lanes)
  sets = widest + 2 * set_count.round_up(lanes)
  shelf_counts = sets + set_count * set_size
  spares = shelf_counts + 2 * set_count
  set_numbers = spares + 2 * set_count
  forks = set_numbers + 2 * (Int(capacity.rows) + 1)
  last_fork = capacity.gaps_of_at_least(exact_sizes)
  GapIndex {
    heights: start,
    widest,
    shelf_counts,
    set_numbers,
    spares,
    sets,
    set_size,
    set_count,
    tallest_shelf: capacity.rows,
    gaps: GapSets.new(exact_sizes, forks, last_fork),
    end: forks + (last_fork + 1) * fork_size,
  }
}

// The records take all of `memory` before the index.
pub inline fn GapIndex.record_count(self) -> Size { @heights / record_size }

// Counts a new shelf, and returns the set for its gaps.
pub fn GapIndex.add_shelf(edit self, edit memory: [u8], height: u16) -> SetNumber {
  require 1 <= height <= @tallest_shelf

  var set = @set_for(memory, height)
  if set == empty_shelves {
    set = @unused_set(memory)
    set_entry(edit memory, @set_numbers, height, set)
    set_entry(edit memory, @heights, set, height)
  }

  set_entry(edit memory, @shelf_counts, set, entry(memory, @shelf_counts, set) + 1)
  set
}

// Undoes `add_shelf`, and removes the gaps on both sides of the shelf's last block.
pub fn GapIndex.remove_shelf(
  edit self,
  edit memory: [u8],
  set: SetNumber,
  before: Gap,
  after: Gap,
) {
  @remove(edit memory, set, before)
  @remove(edit memory, set, after)
  shelves_left = entry(memory, @shelf_counts, set) - 1
  set_entry(edit memory, @shelf_counts, set, shelves_left)
  @remeasure(edit memory, set)
  if shelves_left == 0 {
    set_entry(edit memory, @set_numbers, entry(memory, @heights, set), empty_shelves)
    set_entry(edit memory, @heights, set, 0)
    set_entry(edit memory, @spares, @spare_count, set)
    @spare_count += 1
  }
}

pub inline fn GapIndex.set_for(self, memory: [u8], height: u16) -> SetNumber {
  entry(memory, @set_numbers, height)
}

pub inline fn GapIndex.widest_gap(self, memory: [u8], set: SetNumber) -> u16 {
  entry(memory, @widest, set)
}

// Adds a record's gap, which may have a size of 0.
pub inline fn GapIndex.insert(self, edit memory: [u8], set: SetNumber, record: Record, size: u16) {
  @gaps.insert(edit memory, @address_of(set), record, size)
  if size > @widest_gap(memory, set) { set_entry(edit memory, @widest, set, size) }
}

// Replaces the gaps on both sides of a block with one of this size, in the first one's record.
pub inline fn GapIndex.merge(
  self,
  edit memory: [u8],
  set: SetNumber,
  before: Gap,
  after: Gap,
  size: u16,
) {
  // The widest gap then can't shrink, so it needn't be measured again.
  require size >= before.size, size >= after.size

  @remove(edit memory, set, before)
  @remove(edit memory, set, after)
  @insert(edit memory, set, before.record, size)
}

// This is private because it leaves the set's widest gap stale.
inline fn GapIndex.remove(self, edit memory: [u8], set: SetNumber, gap: Gap) {
  @gaps.remove(edit memory, @address_of(set), gap.record, gap.size)
}

// Removes the narrowest gap that fits, and returns its record and its size. The record is left with
// a gap of size 0.
pub inline fn GapIndex.take_best_fit(
  self,
  edit memory: [u8],
  set: SetNumber,
  size: u16,
) -> (Record, u16) {
  require 1 <= size <= @widest_gap(memory, set)

  (record, room) = @gaps.take_best_fit(edit memory, @address_of(set), size)
  if room == @widest_gap(memory, set) { @remeasure(edit memory, set) }
  (record, room)
}

inline fn GapIndex.remeasure(self, edit memory: [u8], set: SetNumber) {
  set_entry(edit memory, @widest, set, @gaps.largest(Reserved { memory }, @address_of(set)))
}

// Returns the height of the lowest shelves that are this tall and have a gap this wide, or none.
pub inline fn GapIndex.lowest_with_room(self, rows: Reserved, width: u16, height: u16) -> u16? {
  require height >= 1

  // For a shelf that's too low, the waste wraps around to more than any shelf could waste.
  var least = [u16.max_value(); lanes], at: Size = 0
  loop {
    heights = step_of(rows.memory, @heights + at)
    widest = step_of(rows.memory, @widest + at)
    for lane in 0..lanes {
      has_room = widest.load_le16(2 * lane) >= width
      waste = heights.load_le16(2 * lane) -% height
      least[lane] = min(least[lane], if has_room { waste } else { u16.max_value() })
    }

    at += 2 * lanes
    if at >= 2 * Int(@sets_started) { break }
  }

  var least_waste = u16.max_value()
  for lane in 0..lanes { least_waste = min(least_waste, least[lane]) }
  height.checked_add(least_waste)
}

fn GapIndex.unused_set(edit self, memory: [u8]) -> SetNumber {
  if @spare_count > 0 {
    @spare_count -= 1
    return entry(memory, @spares, @spare_count)
  }

  if @sets_started >= @set_count { panic("the table of sets is full") }
  @sets_started += 1
  @sets_started - 1
}

inline fn GapIndex.address_of(self, set: SetNumber) -> Address { @sets + Int(set) * @set_size }

inline fn step_of(memory: [u8], start: Size) -> [u8] {
  require start <= memory.size - 2 * lanes
  claim result.size == 2 * lanes

  memory[start..start + 2 * lanes]
}

inline fn entry(memory: [u8], start: Address, at: u16) -> u16 {
  require start <= memory.size - 2 * Int(at) - 2

  memory.load_le16(start + 2 * Int(at))
}

inline fn set_entry(edit memory: [u8], start: Address, at: u16, value: u16) {
  require start <= memory.size - 2 * Int(at) - 2

  memory.store_le16(start + 2 * Int(at), value)
}
