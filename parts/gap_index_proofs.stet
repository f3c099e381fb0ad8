// What it means for the index to be right.
part of gap_index

pub spec fn GapIndex.tables(self, memory: [u8]) -> Tables { @gaps.layout.tables(memory) }

pub spec fn GapIndex.model(self) -> Gaps { @gaps.model }

pub spec fn GapIndex.is_new(self) -> Bool {
  self == GapIndex { gaps: GapSets { layout: @layout() } } and @layout().set_count >= 1
}

pub spec fn GapIndex.is_right(self, memory: [u8]) -> Bool {
  tables = @tables(memory)
  @layout().end <= memory.size
    and @gaps.are_right(tables.bins)
    and @has_sets(tables.sets)
    and are_widest(@model(), tables.widest)
}

pub spec fn GapIndex.can_use(self, memory: [u8], set: Int) -> Bool {
  @is_right(memory) and @gaps.agree_with(memory) and 0 <= set < @layout().set_count
}

pub spec fn GapIndex.changed_gaps(self, memory: [u8], before: GapIndex, was: Tables) -> Bool {
  @layout() == before.layout()
    and @is_right(memory)
    and @tables(memory).blocks == was.blocks
    and @tables(memory).serial == was.serial
    and @tables(memory).sets == was.sets
}

pub spec fn GapIndex.has_both(self, set: Int, a: Gap, b: Gap) -> Bool {
  a.record != b.record
    and max(a.record, b.record) < @layout().record_count
    and @model().has_gap(set, a.record, a.size)
    and @model().has_gap(set, b.record, b.size)
}

spec fn GapIndex.has_sets(self, sets: Sets) -> Bool {
  @spare_count == @open_sets.spare_count
    and @sets_started == @open_sets.last + 1
    and 1 <= @sets_started <= @layout().set_count
    and are_numbered(sets, @open_sets, @layout().tallest_shelf)
}

// Each open set has a height of its own, and the closed ones are listed as spare.
spec fn are_numbered(sets: Sets, open: Pool, tallest: Int) -> Bool {
  opaque
  open.is_right()
    and (every i in 0..open.spare_count { sets.spare.at(i) == open.spares.at(i + 1) })
    and (every set: u16 {
      height = sets.height.at(set)
      if open.is_used(set) {
        1 <= height <= tallest
          and sets.set_number.at(height) == set
          and sets.shelf_count.at(set) >= 1
      } else {
        height == 0 and sets.shelf_count.at(set) == 0
      }
    })
    and every height: u16 {
      set = sets.set_number.at(height)
      set == 0 or (open.is_used(set) and sets.height.at(set) == height)
    }
}

pub spec fn shelves_of(sets: Sets, height: Int) -> Int {
  sets.shelf_count.at(sets.set_number.at(height))
}

// A height keeps its set for as long as it has a shelf.
pub spec fn has_one_fewer(now: Sets, was: Sets, height: Int) -> Bool {
  every other: u16 {
    shelves_of(now, other) == shelves_of(was, other) - Int(other == height)
      and (shelves_of(now, other) == 0 or now.set_number.at(other) == was.set_number.at(other))
  }
}

pub spec fn is_widest(model: Gaps, set: Int, size: Int) -> Bool {
  (size == 0 or any r: u32 { model.is_in(set, r) and model.size(r) == size }) and every r: u32 {
    if model.is_in(set, r) { model.size(r) <= size }
  }
}

// No set's widest gap is stale.
spec fn are_widest(model: Gaps, widest: Column) -> Bool {
  opaque
  every set: u16 { is_widest(model, set, widest.at(set)) }
}

// For a shelf that's too short, the waste wraps around to more than any shelf could waste.
spec fn waste_in(tables: Tables, set: Int, width: Int, height: Int) -> Int {
  excess = tables.sets.height.at(set) - height
  if tables.widest.at(set) < width { 65_535 } else if excess < 0 { excess + 65_536 } else { excess }
}

spec fn is_a_waste(tables: Tables, width: Int, height: Int, waste: Int) -> Bool {
  waste == 65_535 or any set: u16 { waste == waste_in(tables, set, width, height) }
}

proof fn widest_follows(before: Gaps, after: Gaps, was: Column, now: Column, set: u16) {
  require are_widest(before, was), is_widest(after, set, now.at(set))
  require every other: u16 { other == set or now.at(other) == was.at(other) }
  require every r: u32 {
    (after.size(r) == before.size(r) and after.set(r) == before.set(r))
      or ((after.size(r) <= 0 or after.set(r) == set)
        and (before.size(r) <= 0 or before.set(r) == set))
  }

  claim are_widest(after, now)
}

proof fn sizes_have_records(model: Gaps, bins: Bins, plan: Layout, set: u16) {
  require model.are_right(bins, plan)
  claim every r: u32 {
    if model.is_in(set, r) {
      model.size(r) <= 65_535 and model.has_size(set, model.size(r))
    }
  }

  claim every size: u16 {
    head = model.chains.head(set, size)
    head == 0 or (0 < head < 1 << 32 and model.is_in(set, head) and model.size(head) == size)
  }
}

// A height that has a shelf has a set of its own.
pub proof fn heights_have_sets(index: GapIndex, memory: [u8]) {
  require index.is_right(memory)

  sets = index.tables(memory).sets
  claim sets.height.at(empty_shelves) == 0, sets.set_number.at(0) == empty_shelves
  claim every height: u16 {
    set = sets.set_number.at(height)
    0 <= set < index.layout().set_count
      and if set == 0 { shelves_of(sets, height) == 0 } else { sets.height.at(set) == height }
  }
}

pub proof fn starts_right(index: GapIndex, memory: [u8]) {
  tables = index.tables(memory)

  require index.is_new(), index.layout().end <= memory.size
  require is_zeros(tables.bins.word),
    is_zeros(tables.bins.root),
    is_zeros(tables.bins.child),
    is_zeros(tables.bins.previous_equal),
    is_zeros(tables.bins.next_equal)
  require is_zeros(tables.widest),
    is_zeros(tables.sets.height),
    is_zeros(tables.sets.shelf_count),
    is_zeros(tables.sets.set_number)

  claim index.is_right(memory), index.model() == Gaps {}

  gap_set.zeros_are_right(index.gaps, tables.bins)
}

proof fn merging_widens(was: Gaps, now: Gaps, set: u16, a: Gap, b: Gap, size: u16, widest: Int) {
  require is_widest(was, set, widest),
    was.has_gap(set, a.record, a.size),
    was.has_gap(set, b.record, b.size),
    size >= max(a.size, b.size)
  require now.chains.size
    == was.chains.size.put(a.record, removed).put(b.record, removed).put(a.record, size)
  require now.chains.set == was.chains.set.put(a.record, set)
  claim is_widest(now, set, max(widest, size))

  prove now.has_gap(set, a.record, size)
}
