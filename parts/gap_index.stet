// Finds the shortest shelf with a wide enough gap, by keeping a gap_set for each height of shelf.
// The empty shelves are kept as the gaps of height 0.
//
// Each set's height and its widest gap are in two short tables, so a search compares all of the
// sets at once with vector instructions, and then looks in just one.
part gap_index_proofs

import ./gap_set { GapSets }
import ./layout { ExactSizes, Layout, SetNumber, lanes }
import ./model/columns { Bins, Column, Sets, Tables }
import ./model/gaps { Gaps, is_zeros }
import ./model/chains { removed }
import ./model/pool { Pool }
import ./records { Record, Reserved }

// The set for height 0, which is always open.
pub const empty_shelves: SetNumber = 0

pub type GapIndex {
  gaps: GapSets,
  spare_count: u16 = 0,
  sets_started: u16 = 1,
  open_sets: ProofOnly<Pool> = proof_only(Pool {}),
}

// The free space after a record's block. Its size may be 0.
pub data Gap { record: Record, size: u16 }

type GapCount = Int where 0 <= it < 1 << 33

// The most that an index will be asked to hold.
pub data Capacity { width: u16, rows: u16, shelves: u16, gaps: GapCount }

// Shelves of k different heights take at least k * (k + 1) / 2 rows, so few heights are in use at
// once. The extra set is for the empty shelves.
pub fn Capacity.sets(self) -> Size { min((2 * Int(@rows)).isqrt(), Int(@shelves)) + 1 }

// The most gaps that can be this large, across the shelves and down the atlas.
fn Capacity.gaps_of_at_least(self, size: ExactSizes) -> u32 {
  (across, down) = (u16(@width / size), u16(@rows / size))
  u32(min(@gaps, Int(@shelves) * across + down))
}

// Lays out a record for each gap, and then an index, whose tables have to start as zeros.
pub fn GapIndex.new(capacity: Capacity, exact_sizes: ExactSizes) -> GapIndex {
  claim result.is_new(),
    result.layout().record_count == capacity.gaps + 1,
    result.layout().tallest_shelf == capacity.rows

  last_fork = capacity.gaps_of_at_least(exact_sizes)
  GapIndex {
    gaps: GapSets {
      layout: Layout(
        capacity.gaps + 1,
        u16(capacity.sets()),
        exact_sizes,
        capacity.rows,
        last_fork,
      ),
    },
  }
}

// An index with the same layout and no gaps, whose tables have to start as zeros.
pub fn GapIndex.emptied(self) -> GapIndex {
  proved require @layout().set_count >= 1
  claim result.is_new(), result.layout() == @layout()

  GapIndex { gaps: GapSets { layout: @layout() } }
}

pub inline fn GapIndex.layout(self) -> read Layout { @gaps.layout }

// Counts a new shelf, and returns the set for its gaps.
pub fn GapIndex.add_shelf(edit self, edit memory: [u8], height: u16) -> SetNumber {
  spec was = (old self).tables(old memory)
  proved require @is_right(memory), 1 <= height <= @layout().tallest_shelf
  claim @gaps == old @gaps,
    @is_right(memory),
    @tables(memory) == Tables { ..was, sets: @tables(memory).sets }
  claim result != empty_shelves,
    was.sets.set_number.at(height) == 0 or was.sets.set_number.at(height) == result
  claim every other: u16 {
    @tables(memory).sets.set_number.at(other)
      == if other == height { result } else { was.sets.set_number.at(other) }
  }

  claim every other: u16 {
    shelves_of(@tables(memory).sets, other) == shelves_of(was.sets, other) + Int(other == height)
  }

  var set = @set_for(memory, height)
  if set == empty_shelves {
    set = @unused_set(memory)
    @layout().set_entry(edit memory, :set_number, height, set)
    @layout().set_entry(edit memory, :height, set, height)
  }

  count = @layout().entry(memory, :shelf_count, set).checked_add(1)
    else panic("there are more shelves than rows")
  @layout().set_entry(edit memory, :shelf_count, set, count)
  proof unfold are_numbered(@tables(memory).sets, @open_sets, @layout().tallest_shelf)
  set
}

// Undoes `add_shelf`, and removes the gaps on both sides of the shelf's last block.
pub fn GapIndex.remove_shelf(edit self, edit memory: [u8], height: u16, before: Gap, after: Gap) {
  spec was = (old self).tables(old memory)
  spec its_set = was.sets.set_number.at(height)
  proved require @can_use(memory, its_set),
    shelves_of(was.sets, height) >= 1,
    @has_both(its_set, before, after)
  claim @layout() == (old self).layout(),
    @is_right(memory),
    @tables(memory).blocks == was.blocks,
    @tables(memory).serial == was.serial
  claim @model().chains.size
    == (old self).model().chains.size.put(before.record, removed).put(after.record, removed)
  claim @model().chains.set == (old self).model().chains.set
  claim has_one_fewer(@tables(memory).sets, was.sets, height)

  set = @set_for(memory, height)
  @gaps.remove(edit memory, set, before.record, before.size)
  @gaps.remove(edit memory, set, after.record, after.size)
  @remeasure(edit memory, set)
  proof widest_follows((old self).model(), @model(), was.widest, @tables(memory).widest, set)
  @uncount_shelf(edit memory, set, height)
}

inline fn GapIndex.uncount_shelf(edit self, edit memory: [u8], set: SetNumber, height: u16) {
  spec was = (old self).tables(old memory)
  proved require @layout().end <= memory.size,
    @has_sets(was.sets),
    shelves_of(was.sets, height) >= 1,
    set == was.sets.set_number.at(height)
  claim @gaps == old @gaps, @tables(memory) == Tables { ..was, sets: @tables(memory).sets }
  claim @has_sets(@tables(memory).sets), has_one_fewer(@tables(memory).sets, was.sets, height)

  proof unfold are_numbered(was.sets, @open_sets, @layout().tallest_shelf)
  shelves_left = @layout().entry(memory, :shelf_count, set) - 1
  @layout().set_entry(edit memory, :shelf_count, set, shelves_left)
  if shelves_left == 0 {
    proof pool.not_all_spare(@open_sets, set)
    @layout().set_entry(edit memory, :set_number, height, empty_shelves)
    @layout().set_entry(edit memory, :height, set, 0)
    @layout().set_entry(edit memory, :spare, @spare_count, set)
    @spare_count += 1
    @open_sets = proof_only(@open_sets.given_back(set))
  }

  proof unfold are_numbered(@tables(memory).sets, @open_sets, @layout().tallest_shelf)
}

pub inline fn GapIndex.set_for(self, memory: [u8], height: u16) -> SetNumber {
  proved require @is_right(memory),
    height <= @layout().tallest_shelf or shelves_of(@tables(memory).sets, height) >= 1
  claim result == @tables(memory).sets.set_number.at(height), result < @layout().set_count

  @layout().entry(memory, :set_number, height)
}

pub inline fn GapIndex.widest_gap(self, memory: [u8], set: SetNumber) -> u16 {
  proved require @is_right(memory), set < @layout().set_count
  claim is_widest(@model(), set, result)

  @layout().entry(memory, :widest, set)
}

// Adds a record's gap, which may have a size of 0.
pub inline fn GapIndex.insert(
  edit self,
  edit memory: [u8],
  set: SetNumber,
  record: Record,
  size: u16,
) {
  spec was = (old self).tables(old memory)
  proved require @can_use(memory, set),
    0 < record < @layout().record_count,
    @model().size(record) <= 0
  claim @changed_gaps(memory, old self, was), @model().adds((old self).model(), record, set, size)

  @gaps.insert(edit memory, set, record, size)
  @widen(edit memory, set, size)
  prove is_widest((old self).model(), set, was.widest.at(set)) by {
    unfold are_widest((old self).model(), was.widest)
  }

  prove @model().has_gap(set, record, size)
  proof widest_follows((old self).model(), @model(), was.widest, @tables(memory).widest, set)
}

// Replaces the gaps on both sides of a block with one of this size, in the first one's record.
pub inline fn GapIndex.merge(
  edit self,
  edit memory: [u8],
  set: SetNumber,
  before: Gap,
  after: Gap,
  size: u16,
) {
  spec was = (old self).tables(old memory)
  spec sizes = (old self).model().chains.size
  proved require @can_use(memory, set), @has_both(set, before, after)

  // The widest gap then can't shrink, so it needn't be measured again.
  proved require size >= before.size, size >= after.size
  claim @changed_gaps(memory, old self, was)
  claim @model().chains.size
    == sizes.put(before.record, removed).put(after.record, removed).put(before.record, size)
  claim @model().chains.set == (old self).model().chains.set.put(before.record, set)

  @gaps.remove(edit memory, set, before.record, before.size)
  @gaps.remove(edit memory, set, after.record, after.size)
  @gaps.insert(edit memory, set, before.record, size)
  @widen(edit memory, set, size)

  proof merging_widens((old self).model(), @model(), set, before, after, size, was.widest.at(set))
  prove @tables(memory).widest.at(set) == max(was.widest.at(set), size)
  proof widest_follows((old self).model(), @model(), was.widest, @tables(memory).widest, set)
}

// Removes the narrowest gap that fits, and returns its record and its size. The record is left with
// a gap of size 0.
pub inline fn GapIndex.take_best_fit(
  edit self,
  edit memory: [u8],
  set: SetNumber,
  size: u16,
) -> (Record, u16) {
  spec was = (old self).tables(old memory)
  spec model = (old self).model()
  proved require @can_use(memory, set),
    size >= 1,
    any r: u32 { model.is_in(set, r) and model.size(r) >= size }
  claim @changed_gaps(memory, old self, was), @model().resizes(model, result.0, 0)
  claim model.has_gap(set, result.0, result.1), result.1 >= size
  claim every r: u32 {
    if model.is_in(set, r) and model.size(r) >= size { result.1 <= model.size(r) }
  }

  proof sizes_have_records(model, was.bins, @layout(), set)
  (record, room) = @gaps.take_best_fit(edit memory, set, size)
  prove @gaps.agree_with(memory) by {
    unfold gaps.agree(@model().chains.size, was.blocks, @layout().record_count)
  }

  if room == @layout().entry(memory, :widest, set) { @remeasure(edit memory, set) }
  prove is_widest(model, set, was.widest.at(set))
  proof widest_follows(model, @model(), was.widest, @tables(memory).widest, set)
  (record, room)
}

inline fn GapIndex.widen(self, edit memory: [u8], set: SetNumber, size: u16) {
  spec was = @tables(old memory)
  proved require set < @layout().set_count, @layout().end <= memory.size
  claim @tables(memory) == if size > was.widest.at(set) { was.put(:widest, set, size) } else { was }

  if size > @layout().entry(memory, :widest, set) {
    @layout().set_entry(edit memory, :widest, set, size)
  }
}

inline fn GapIndex.remeasure(self, edit memory: [u8], set: SetNumber) {
  proved require @gaps.can_use(memory, set)
  claim @tables(memory) == @tables(old memory).put(:widest, set, @tables(memory).widest.at(set))
  claim is_widest(@model(), set, @tables(memory).widest.at(set))

  proof sizes_have_records(@model(), @tables(memory).bins, @layout(), set)
  @layout().set_entry(edit memory, :widest, set, @gaps.largest(Reserved { memory }, set))
}

// Returns the height of the shortest shelves that are this tall and have a gap this wide, or none.
pub inline fn GapIndex.shortest_with_room(self, rows: Reserved, width: u16, height: u16) -> u16? {
  spec tables = @tables(rows.memory)
  spec model = @model()
  proved require @is_right(rows.memory), width >= 1, height >= 1
  claim if result is some(shortest) {
    shortest >= height and any r: u32 {
      model.size(r) >= width and tables.sets.height.at(model.set(r)) == shortest
    }
  }

  claim every r: u32 {
    its_height = tables.sets.height.at(model.set(r))
    if model.size(r) >= width and its_height >= height {
      result is some(shortest) and shortest <= its_height
    }
  }

  least = @least_waste(rows, width, height)

  height.checked_add(least)
}

inline fn GapIndex.least_waste(self, rows: Reserved, width: u16, height: u16) -> u16 {
  spec tables = @tables(rows.memory)
  proved require 1 <= @sets_started <= @layout().set_count, @layout().end <= rows.memory.size
  claim is_a_waste(tables, width, height, result)
  claim every set in 0..Int(@sets_started) { result <= waste_in(tables, set, width, height) }

  var least = [u16.max_value(); lanes], first: Size = 0
  loop {
    invariant first % lanes == 0 and first < @sets_started
    invariant every lane in 0..lanes { is_a_waste(tables, width, height, least[lane]) }
    invariant every set in 0..first { least[set % lanes] <= waste_in(tables, set, width, height) }
    decreases @sets_started - first

    heights = @layout().step(rows.memory, :height, u16(first))
    widest = @layout().step(rows.memory, :widest, u16(first))
    for lane in 0..lanes {
      // Each lane has the least waste of the sets that have passed through it.
      invariant every set in 0..first + lane {
        least[set % lanes] <= waste_in(tables, set, width, height)
      }

      has_room = widest.load_le16(2 * lane) >= width
      excess = heights.load_le16(2 * lane) -% height
      waste = if has_room { excess } else { u16.max_value() }
      least[lane] = min(least[lane], waste)
    }

    first += lanes
    if first >= @sets_started { break }
  }

  var waste = u16.max_value()
  for lane in 0..lanes {
    invariant is_a_waste(tables, width, height, waste)
      and every other in 0..lane { waste <= least[other] }

    waste = min(waste, least[lane])
  }

  waste
}

fn GapIndex.unused_set(edit self, memory: [u8]) -> SetNumber {
  proved require @has_sets(@tables(memory).sets), @layout().end <= memory.size
  claim @gaps == old @gaps,
    result == (old @open_sets).next(),
    @open_sets == (old @open_sets).taken()
  claim @spare_count == @open_sets.spare_count,
    @sets_started == @open_sets.last + 1,
    @sets_started <= @layout().set_count

  @open_sets = proof_only(@open_sets.taken())
  if @spare_count > 0 {
    @spare_count -= 1
    return @layout().entry(memory, :spare, @spare_count)
  }

  if @sets_started >= @layout().set_count { panic("the table of sets is full") }
  @sets_started += 1
  @sets_started - 1
}
