// The terms that gap_set's claims use, and its lemmas about bins and bits.
part of gap_set

spec fn GapSets.bins(self, memory: [u8]) -> Bins { @layout.tables(memory).bins }

// The links and the marks are what the model says.
pub spec fn GapSets.are_right(self, bins: Bins) -> Bool {
  @model.are_right(bins, @layout) and are_marked(bins.word, bins.root, @layout.exact_sizes)
}

pub spec fn GapSets.agree_with(self, memory: [u8]) -> Bool {
  @layout.end <= memory.size
    and agree(@model.chains.size, @layout.tables(memory).blocks, @layout.record_count)
}

spec fn GapSets.can_search(self, memory: [u8]) -> Bool {
  @model.are_right(@bins(memory), @layout) and @agree_with(memory)
}

pub spec fn GapSets.can_use(self, memory: [u8], set: Int) -> Bool {
  @are_right(@bins(memory)) and @agree_with(memory) and set < @layout.set_count
}

// Only the bins have changed, and they're right again.
pub spec fn GapSets.changed_bins(self, memory: [u8], was: Tables) -> Bool {
  @are_right(@bins(memory)) and @layout.tables(memory) == Tables { ..was, bins: @bins(memory) }
}

spec fn GapSets.changed_links(self, memory: [u8], was: Tables) -> Bool {
  bins = @bins(memory)
  @model.are_right(bins, @layout)
    and @layout.tables(memory) == Tables { ..was, bins }
    and bins.word == was.bins.word
}

spec fn GapSets.changed_one_trie(self, memory: [u8], was: Tables, set: Int, size: u16) -> Bool {
  @changed_links(memory, was) and every i: u32 {
    i == bin_count * set + bin_of(@layout.exact_sizes, size)
      or @bins(memory).root.at(i) == was.bins.root.at(i)
  }
}

spec fn GapSets.leads_to(self, slot: Slot, spot: Spot) -> Bool {
  @layout.has_slot(slot)
    and @model.tries.has_link(spot)
    and slot.index == @model.tries.link(spot, @layout.exact_sizes)
    and slot.field == if spot.path == 1 { Field.root } else { Field.child }
}

spec fn GapSets.is_node(self, record: Int, spot: Spot) -> Bool {
  record != 0 and record == @model.tries.node(spot)
}

spec fn GapSets.is_below(self, record: Int, spot: Spot) -> Bool {
  @model.is_in(spot.set, record)
    and @layout.exact_sizes <= @model.size(record) <= 65_535
    and spot.suits(@model.size(record))
}

spec fn GapSets.is_as_tight(self, record: Int, size: Int) -> Bool {
  record != 0 and @model.size(record) <= size
}

// Whether a search that has kept these two records can forget a size.
spec fn GapSets.is_covered(self, best: Int, passed: Int, passed_spot: Spot, size: Int) -> Bool {
  @is_as_tight(best, size)
    or @is_as_tight(passed, size)
    or (passed != 0 and @model.tries.shape.holds(passed_spot, size))
}

spec fn top_of(set: Int, size: u16) -> Spot { Spot { set, level: low_bits(size), path: 1 } }

pub spec fn is_marked(word: Column, root: Int) -> Bool {
  opaque
  bits = word.at(root / 64)
  0 <= bits < 1 << 64 and has_bit(u64(bits), root % 64)
}

// Bin 0's mark means nothing.
spec fn are_marked(word: Column, root: Column, exact_sizes: Int) -> Bool {
  opaque
  every i: u32 {
    i % bin_count == 0
      or (is_marked(word, i) == (root.at(i) != 0)
        and (root.at(i) == 0 or i % bin_count < exact_sizes + trie_count))
  }
}

spec fn is_remarked(now: Column, was: Column, root: Int, mark: Bool) -> Bool {
  every i: u32 {
    is_marked(now, i) == if i == root { mark } else { is_marked(was, i) }
  }
}

pub proof fn zeros_are_right(sets: GapSets, bins: Bins) {
  require sets.model == Gaps {},
    is_zeros(bins.word),
    is_zeros(bins.root),
    is_zeros(bins.child),
    is_zeros(bins.previous_equal),
    is_zeros(bins.next_equal)
  claim sets.are_right(bins)

  gaps.zeros_are_right(bins, sets.layout)
}

proof fn one_mark_changes(word: Column, root: u32, was: u64, now: u64, mark: Bool) {
  require word.at(root / 64) == was
  require every bit in 0..64 {
    has_bit(now, bit) == if bit == root % 64 { mark } else { has_bit(was, bit) }
  }

  claim is_remarked(word.put(root / 64, now), word, root, mark)
}

// Once a bin's links have changed, setting its mark makes everything right again.
proof fn remarking(
  model: Gaps,
  plan: Layout,
  was: Bins,
  linked: Bins,
  now: Bins,
  set: u16,
  bin: Bin,
) {
  root = bin_count * set + bin

  require are_marked(was.word, was.root, plan.exact_sizes),
    model.are_right(linked, plan),
    now == Bins { ..linked, word: now.word }
  require every i: u32 {
    i == root
      or (is_marked(now.word, i) == is_marked(was.word, i)
        and (i == bin_count * set or now.root.at(i) == was.root.at(i)))
  }

  require bin < plan.exact_sizes + trie_count,
    bin == 0 or is_marked(now.word, root) == (now.root.at(root) != 0)

  claim model.are_right(now, plan), are_marked(now.word, now.root, plan.exact_sizes)
}

proof fn top_suits(set: Int, level: Int, size: u16) {
  require 0 <= level <= 15
  claim Spot { set, level, path: 1 }.suits(size) == (low_bits(size) == level)
}

// Two sizes that suit a spot differ in a lower bit, so a search can go on.
proof fn descend(spot: Spot, size: u16, other: u16) {
  require spot.suits(size), spot.suits(other), size != other, spot.level <= 15
  claim spot.level >= 1 and spot.child(Int(side_of(size, spot.level - 1))).suits(size)

  high_bits_are_a_shift(size, spot.level - 1)
}

proof fn no_higher_spot(size: u16, level: Int) {
  require level > low_bits(size), size >= 1
  decreases level
  claim high_bits(size, level) == 0

  if level - 1 > low_bits(size) { no_higher_spot(size, level - 1) }
}

proof fn in_its_trie(model: Gaps, bins: Bins, plan: Layout, set: u16, size: u16) {
  require model.are_right(bins, plan), size >= plan.exact_sizes
  claim model.has_size(set, size) == model.tries.shape.holds(top_of(set, size), size)

  parts_are_right(model, bins, plan)
  level = model.tries.shape.level(set, size)
  if level > low_bits(size) { no_higher_spot(size, level) }
}

proof fn nothing_below(model: Gaps, bins: Bins, plan: Layout, spot: Spot) {
  require model.are_right(bins, plan), spot.path >= 1
  claim every size: u16 {
    if model.tries.shape.holds(spot, size) { model.tries.node(spot) != 0 }
  }

  visit(model.tries.shape, spot)
}

spec fn is_sound_at(model: Gaps, plan: Layout, spot: Spot) -> Bool {
  (node, size) = (model.tries.node(spot), model.size(model.tries.node(spot)))
  if node == 0 {
    every other: u16 { not model.tries.shape.holds(spot, other) }
  } else {
    model.is_in(spot.set, node)
      and plan.exact_sizes <= size <= 65_535
      and spot.suits(size)
      and model.has_size(spot.set, size)
  }
}

// What a walk needs to know about a node and its children.
proof fn at_fork(model: Gaps, bins: Bins, plan: Layout, spot: Spot) {
  require model.are_right(bins, plan), model.tries.node(spot) != 0

  (shape, own, smaller, larger) =
    (model.tries.shape, model.size(model.tries.node(spot)), spot.child(0), spot.child(1))
  claim is_sound_at(model, plan, spot),
    is_sound_at(model, plan, smaller),
    is_sound_at(model, plan, larger),
    shape.level(spot.set, own) == spot.level
  claim every size: u16 {
    if shape.holds(spot, size) {
      size == own or shape.holds(smaller, size) or shape.holds(larger, size)
    }
  }

  claim every size: u16 {
    if smaller.suits(size) or larger.suits(size) { spot.suits(size) }
  }

  claim every a: u16 {
    every b: u16 {
      if smaller.suits(a) and larger.suits(b) { a < b }
    }
  }

  nothing_below(model, bins, plan, smaller)
  nothing_below(model, bins, plan, larger)
  visit(shape, spot)
}

proof fn at_bin(sets: GapSets, bins: Bins, set: u16, bin: Bin) {
  require sets.are_right(bins), bin >= 1

  (root, exact_sizes) = (bin_count * set + bin, sets.layout.exact_sizes)
  claim is_marked(bins.word, root) == (bins.root.at(root) != 0)
  claim if is_marked(bins.word, root) { bin < exact_sizes + trie_count }
}

spec fn GapSets.trie_in(self, set: Int, bin: Int) -> Spot {
  Spot { set, level: bin - @layout.exact_sizes + 4, path: 1 }
}

// Where a search will find a size that the set has.
proof fn at_size(sets: GapSets, bins: Bins, set: u16, size: u16) {
  require sets.are_right(bins), sets.model.has_size(set, size)

  bin = bin_of(sets.layout.exact_sizes, size)
  claim bin >= 1,
    is_marked(bins.word, bin_count * set + bin),
    bins.root.at(bin_count * set + bin) != 0
  claim if size < sets.layout.exact_sizes {
    bin == size
  } else {
    bin >= sets.layout.exact_sizes and sets.model.tries.shape.holds(sets.trie_in(set, bin), size)
  }

  if size >= sets.layout.exact_sizes {
    in_its_trie(sets.model, bins, sets.layout, set, size)
    nothing_below(sets.model, bins, sets.layout, top_of(set, size))
  }
}
