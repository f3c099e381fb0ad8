// Sets of records that find the one with the smallest gap of at least some size.
//
// Sizes are sorted into bins, and a bit for each bin says whether it has anything in it. A small
// size has a bin to itself, which is a plain chain of records. A bin of larger sizes is a gap_trie.
// In both, a new record goes second in the chain of its size, and a search finds the first.
//
// A set is empty if its bytes are all 0.
part gap_trie, gap_set_proofs

import ./layout {
  Bin, ExactSizes, Fork, Layout, SetNumber, Side, Slot, Word, bin_count, trie_count, word_count,
}
import ./model/chains { removed }
import ./model/columns { Bins, Column, Field, Tables }
import ./model/gaps { Gaps, agree, at_head, at_record, at_spot, is_zeros, parts_are_right }
import ./model/shape as shapes { Spot, high_bits, high_bits_are_a_shift, visit }
import ./model/tries { fork_given_back, fork_taken, spare_forks }
import ./records { Record, Reserved, link, measure, no_record, set_link }

// What all of the sets share.
pub data GapSets { layout: Layout, model: ProofOnly<Gaps> = proof_only(Gaps {}) }

inline fn bin_of(exact_sizes: ExactSizes, size: u16) -> Int {
  claim 0 <= result < exact_sizes + trie_count

  if size < exact_sizes { size } else { exact_sizes + low_bits(size) - 4 }
}

// No proof calls the next two lemmas. They stay because they say what any `bin_of` has to do, so a
// change that breaks it fails here, and not only deep in the proof of a search.
//
// A search can skip the earlier bins, and take anything in a later one.
pub proof fn bins_are_in_order(exact_sizes: ExactSizes, a: u16, b: u16) {
  claim if a <= b { bin_of(exact_sizes, a) <= bin_of(exact_sizes, b) }
}

// A path through a trie can tell any two of its sizes apart.
pub proof fn a_bin_fixes_the_high_bits(exact_sizes: ExactSizes, a: u16, b: u16) {
  claim if a >= 1 and bin_of(exact_sizes, a) == bin_of(exact_sizes, b) {
    low_bits(a) == low_bits(b) and a >> low_bits(a) == b >> low_bits(b)
  }
}

// Adds a record with a gap of this size, which mustn't change until it has been removed. Gaps of
// size 0 come too often to branch on, so each is put in a chain that's then forgotten.
pub inline fn GapSets.insert(
  edit self,
  edit memory: [u8],
  set: SetNumber,
  record: Record,
  size: u16,
) {
  spec was = (old @layout).tables(old memory)
  spec model = old @model
  proved require @can_use(memory, set), 0 < record < @layout.record_count, @model.size(record) <= 0
  claim @layout == old @layout, @changed_bins(memory, was), @model.adds(model, record, set, size)

  if size < @layout.exact_sizes {
    @insert_small(edit memory, set, record, size)
  } else {
    @insert_large(edit memory, set, record, size)
  }
}

// Removes a record that's in the set, and has a gap of this size.
pub inline fn GapSets.remove(
  edit self,
  edit memory: [u8],
  set: SetNumber,
  record: Record,
  size: u16,
) {
  spec was = (old @layout).tables(old memory)
  spec model = old @model
  proved require @can_use(memory, set),
    record < @layout.record_count,
    @model.has_gap(set, record, size)
  claim @layout == old @layout, @changed_bins(memory, was), @model.resizes(model, record, removed)
  claim @agree_with(memory)

  if size < @layout.exact_sizes {
    @remove_small(edit memory, set, record, size)
  } else {
    @remove_large(edit memory, set, record, size)
  }
}

// Removes the smallest gap that's at least `size`, and returns its record and its size. The record
// is left as if it had been inserted with a gap of size 0.
pub inline fn GapSets.take_best_fit(
  edit self,
  edit memory: [u8],
  set: SetNumber,
  size: u16,
) -> (Record, u16) {
  spec was = (old @layout).tables(old memory)
  spec model = old @model
  proved require @can_use(memory, set),
    size >= 1,
    any fit: u16 { fit >= size and @model.has_size(set, fit) }
  claim @layout == old @layout, @changed_bins(memory, was), @model.resizes(model, result.0, 0)
  claim model.has_gap(set, result.0, result.1), result.1 >= size
  claim every fit: u16 {
    if fit >= size and model.has_size(set, fit) { result.1 <= fit }
  }

  bin = if size < @layout.exact_sizes { @first_occupied(memory, set, size) } else { bin_count }
  prove every fit: u16 {
    if size <= fit < @layout.exact_sizes and model.has_size(set, fit) { bin <= fit }
  } by {
    at_size(self, was.bins, set, fit)
  }

  if bin >= @layout.exact_sizes { return @take_large(edit memory, set, size) }

  (@take_small(edit memory, set, u16(bin)), u16(bin))
}

// Returns the size of the largest gap, or 0 if there's none.
pub inline fn GapSets.largest(self, rows: Reserved, set: SetNumber) -> u16 {
  spec bins = @bins(rows.memory)
  proved require @can_use(rows.memory, set)
  claim result == 0 or @model.has_size(set, result)
  claim every size: u16 {
    if @model.has_size(set, size) { size <= result }
  }

  bin = @last_occupied(rows.memory, set)
  if bin < @layout.exact_sizes {
    prove every size: u16 {
      if @model.has_size(set, size) { size <= bin }
    } by {
      at_size(self, bins, set, size)
    }

    return u16(bin)
  }

  spot: ProofOnly<Spot> = proof_only(@trie_in(set, bin))
  top = @follow(rows.memory, @layout.root_slot(set, bin), spot)
  proof at_spot(@model, bins, @layout, spot)
  prove every size: u16 {
    if @model.has_size(set, size) {
      size <= @model.size(top) or @model.tries.shape.holds(spot, size)
    }
  } by {
    at_size(self, bins, set, size)
    top_suits(set, spot.level, u16(@model.size(top)))
  }

  @largest_below(rows, top, spot)
}

inline fn GapSets.insert_small(
  edit self,
  edit memory: [u8],
  set: SetNumber,
  record: Record,
  size: u16,
) {
  spec was = (old @layout).tables(old memory)
  spec model = old @model
  proved require @can_use(memory, set), 0 < record < @layout.record_count, @model.size(record) <= 0
  proved require size < @layout.exact_sizes
  claim @layout == old @layout, @changed_bins(memory, was), @model.adds(model, record, set, size)

  proof at_head(model, was.bins, @layout, set, size)
  first = @layout.load(memory, @layout.root_slot(set, size))
  proof at_record(model, was.bins, @layout, first)
  slot = @slot_after(set, size, first)
  after = @layout.load(memory, slot)
  @layout.store(edit memory, slot, record)
  set_link(edit memory, record, :previous_equal, first)
  set_link(edit memory, record, :next_equal, after)
  set_link(edit memory, after, :previous_equal, record)
  @layout.store(edit memory, @layout.root_slot(set, 0), no_record)

  spec linked = @bins(memory)
  prove size == 0 or linked.root.at(bin_count * set + size) != 0
  proof gaps.inserting_small(model, was.bins, linked, @layout, record, set, size)
  @model = proof_only(model.chained(record, set, size))
  @mark(edit memory, set, size)
  proof remarking(@model, @layout, was.bins, linked, @bins(memory), set, size)
}

inline fn GapSets.remove_small(
  edit self,
  edit memory: [u8],
  set: SetNumber,
  record: Record,
  size: u16,
) {
  spec was = (old @layout).tables(old memory)
  spec model = old @model
  proved require @can_use(memory, set),
    record < @layout.record_count,
    @model.has_gap(set, record, size)
  proved require size < @layout.exact_sizes
  claim @layout == old @layout, @changed_bins(memory, was), @model.resizes(model, record, removed)

  proof at_head(model, was.bins, @layout, set, size)
  proof at_record(model, was.bins, @layout, record)
  proof if size >= 1 { at_bin(self, was.bins, set, size) }
  before = link(memory, record, :previous_equal)
  after = link(memory, record, :next_equal)
  @layout.store(edit memory, @slot_after(set, size, before), after)
  set_link(edit memory, after, :previous_equal, before)

  spec linked = @bins(memory)
  proof gaps.removing_small(model, was.bins, linked, @layout, record, set, size)
  @model = proof_only(model.unchained(record, after, removed))
  prove ((before | after) == no_record) == (before == no_record and after == no_record) by bits
  @unmark_if(edit memory, set, size, (before | after) == no_record)
  proof remarking(@model, @layout, was.bins, linked, @bins(memory), set, size)
}

inline fn GapSets.take_small(edit self, edit memory: [u8], set: SetNumber, size: u16) -> Record {
  spec was = (old @layout).tables(old memory)
  spec model = old @model
  proved require @can_use(memory, set),
    1 <= size < @layout.exact_sizes,
    was.bins.root.at(bin_count * set + size) != 0
  claim @layout == old @layout,
    @changed_bins(memory, was),
    @model.resizes(model, result, 0),
    model.has_gap(set, result, size)

  proof at_head(model, was.bins, @layout, set, size)
  proof at_bin(self, was.bins, set, size)
  root = @layout.root_slot(set, size)
  record = @layout.load(memory, root)
  proof at_record(model, was.bins, @layout, record)
  after = link(memory, record, :next_equal)
  @layout.store(edit memory, root, after)
  set_link(edit memory, record, :next_equal, no_record)
  set_link(edit memory, after, :previous_equal, no_record)

  spec linked = @bins(memory)
  proof gaps.taking_small(model, was.bins, linked, @layout, record, set, size)
  @model = proof_only(model.unchained(record, after, 0))
  @unmark_if(edit memory, set, size, after == no_record)
  proof remarking(@model, @layout, was.bins, linked, @bins(memory), set, size)
  record
}

fn GapSets.insert_large(edit self, edit memory: [u8], set: SetNumber, record: Record, size: u16) {
  spec was = (old @layout).tables(old memory)
  spec model = old @model
  proved require @can_use(memory, set), 0 < record < @layout.record_count, @model.size(record) <= 0
  proved require size >= @layout.exact_sizes
  claim @layout == old @layout, @changed_bins(memory, was), @model.adds(model, record, set, size)

  bin = bin_of(@layout.exact_sizes, size)
  @insert_in_trie(edit memory, set, record, size)

  spec linked = @bins(memory)
  prove linked.root.at(bin_count * set + bin) != 0 by {
    prove 4 <= low_bits(size) <= 15
    in_its_trie(@model, linked, @layout, set, size)
    nothing_below(@model, linked, @layout, top_of(set, size))
    at_spot(@model, linked, @layout, top_of(set, size))
  }

  @mark(edit memory, set, bin)
  proof remarking(@model, @layout, was.bins, linked, @bins(memory), set, bin)
}

fn GapSets.remove_large(edit self, edit memory: [u8], set: SetNumber, record: Record, size: u16) {
  spec was = (old @layout).tables(old memory)
  spec model = old @model
  proved require @can_use(memory, set),
    record < @layout.record_count,
    @model.has_gap(set, record, size)
  proved require size >= @layout.exact_sizes
  claim @layout == old @layout, @changed_bins(memory, was), @model.resizes(model, record, removed)

  proof at_size(self, was.bins, set, size)
  bin = bin_of(@layout.exact_sizes, size)
  @remove_from_trie(edit memory, set, record, size)

  spec linked = @bins(memory)
  @unmark_if(edit memory, set, bin, @layout.load(memory, @layout.root_slot(set, bin)) == no_record)
  proof remarking(@model, @layout, was.bins, linked, @bins(memory), set, bin)
}

// `take_best_fit`, when no gap that has a bin to itself fits.
fn GapSets.take_large(edit self, edit memory: [u8], set: SetNumber, size: u16) -> (Record, u16) {
  spec was = (old @layout).tables(old memory)
  spec model = old @model
  proved require @can_use(memory, set), any fit: u16 { fit >= size and @model.has_size(set, fit) }
  proved require every fit: u16 {
    if size <= fit < @layout.exact_sizes { not @model.has_size(set, fit) }
  }

  claim @layout == old @layout, @changed_bins(memory, was), @model.resizes(model, result.0, 0)
  claim model.has_gap(set, result.0, result.1), result.1 >= size
  claim every fit: u16 {
    if fit >= size and model.has_size(set, fit) { result.1 <= fit }
  }

  record = @find_large(Reserved { memory }, set, size)
  room = @size_of(memory, record)
  @remove_large(edit memory, set, record, room)

  proof gaps.zeroing(@model, @bins(memory), @layout, record)
  proof columns.put_twice(model.chains.size, record, removed, 0)
  set_link(edit memory, record, :previous_equal, no_record)
  set_link(edit memory, record, :next_equal, no_record)
  @model = proof_only(@model.zeroed(record))
  (record, room)
}

inline fn GapSets.find_large(self, rows: Reserved, set: SetNumber, size: u16) -> Record {
  spec bins = @bins(rows.memory)
  proved require @can_use(rows.memory, set),
    any fit: u16 { fit >= size and @model.has_size(set, fit) }
  proved require every fit: u16 {
    if size <= fit < @layout.exact_sizes { not @model.has_size(set, fit) }
  }

  claim @model.is_in(set, result), @model.size(result) >= size
  claim every fit: u16 {
    if fit >= size and @model.has_size(set, fit) { @model.size(result) <= fit }
  }

  bin = bin_of(@layout.exact_sizes, size)
  if size >= @layout.exact_sizes {
    record = @best_fit(rows, set, size)
    if record != no_record {
      prove every fit: u16 {
        if fit >= size and @model.has_size(set, fit) { @model.size(record) <= fit }
      } by {
        top_suits(set, low_bits(size), u16(@model.size(record)))
      }

      return record
    }
  }

  prove every fit: u16 {
    if fit >= size and @model.has_size(set, fit) {
      its = bin_of(@layout.exact_sizes, fit)
      its > bin
        and its >= @layout.exact_sizes
        and is_marked(bins.word, bin_count * set + its)
        and @model.tries.shape.holds(@trie_in(set, its), fit)
    }
  } by {
    at_size(self, bins, set, fit)
  }

  later = @first_occupied(rows.memory, set, max(bin + 1, @layout.exact_sizes))
  spot: ProofOnly<Spot> = proof_only(@trie_in(set, later))
  record = @smallest(rows, @follow(rows.memory, @layout.root_slot(set, later), spot), spot)

  spec found = u16(@model.size(record))
  proof top_suits(set, spot.level, found)

  record
}

// Returns the first bin from this one on that has anything in it, or bin_count.
inline fn GapSets.first_occupied(self, memory: [u8], set: SetNumber, from: Bin) -> Int {
  spec words = @bins(memory).word
  spec first = bin_count * set
  proved require set < @layout.set_count, @layout.end <= memory.size
  claim from <= result <= bin_count
  claim result == bin_count or is_marked(words, first + result)
  claim every root in first + from..first + result { not is_marked(words, root) }

  marks = @marks(memory, set, from >> 6)
  near = marks >> (from & 63)

  if near != 0 { return from + near.trailing_zeros() }
  for word in (from >> 6) + 1..word_count {
    invariant every root in first + from..first + 64 * word { not is_marked(words, root) }

    bins = @marks(memory, set, word)

    if bins != 0 { return 64 * word + bins.trailing_zeros() }
  }

  bin_count
}

// Returns the last bin that has anything in it, or 0.
inline fn GapSets.last_occupied(self, memory: [u8], set: SetNumber) -> Bin {
  spec words = @bins(memory).word
  spec first = bin_count * set
  proved require set < @layout.set_count, @layout.end <= memory.size
  claim result == 0 or is_marked(words, first + result)
  claim every root in first + result + 1..first + bin_count { not is_marked(words, root) }

  for word in reverse 0..word_count {
    invariant every root in first + 64 * word..first + bin_count { not is_marked(words, root) }

    bins = @marks(memory, set, word)
    prove every bit in 0..64 {
      if has_bit(bins, bit) { bit < bins.bit_width() }
    }

    if bins != 0 { return 64 * word + bins.bit_width() - 1 }
  }

  0
}

// The link that follows a record in a chain, or the chain's root for no_record. Which it is can't
// be predicted, so both are worked out, and the choice needs no branch.
inline fn GapSets.slot_after(self, set: SetNumber, bin: Bin, record: Record) -> Slot {
  proved require set < @layout.set_count, bin < @layout.exact_sizes, record < @layout.record_count
  claim @layout.has_slot(result)
  claim if record == no_record {
    result.field == Field.root and result.index == bin_count * set + bin
  } else {
    result.field == Field.next_equal and result.index == record
  }

  (top, slot) = (@layout.root_slot(set, bin), @layout.next_equal_slot(record))
  if record == no_record { top } else { slot }
}

inline fn GapSets.marks(self, memory: [u8], set: SetNumber, word: Word) -> u64 {
  spec words = @bins(memory).word
  spec first = bin_count * set + 64 * word
  proved require set < @layout.set_count, @layout.end <= memory.size
  claim every root in first..first + 64 { is_marked(words, root) == has_bit(result, root - first) }

  @layout.word(memory, set, word)
}

inline fn GapSets.mark(self, edit memory: [u8], set: SetNumber, bin: Bin) {
  spec was = @layout.tables(old memory)
  spec root = bin_count * set + bin
  proved require set < @layout.set_count, @layout.end <= memory.size
  claim @layout.tables(memory)
    == Tables { ..was, bins: Bins { ..was.bins, word: @bins(memory).word } }
  claim is_remarked(@bins(memory).word, was.bins.word, root, true)

  before = @layout.word(memory, set, bin >> 6)
  after = before | (u64(1) <<% (bin & 63))
  @layout.set_word(edit memory, set, bin >> 6, after)

  proof one_mark_changes(was.bins.word, u32(root), before, after, true)
}

inline fn GapSets.unmark_if(self, edit memory: [u8], set: SetNumber, bin: Bin, is_emptied: Bool) {
  spec was = @layout.tables(old memory)
  spec root = bin_count * set + bin
  proved require set < @layout.set_count, @layout.end <= memory.size
  claim @layout.tables(memory)
    == Tables { ..was, bins: Bins { ..was.bins, word: @bins(memory).word } }
  claim is_remarked(
    @bins(memory).word,
    was.bins.word,
    root,
    is_marked(was.bins.word, root) and not is_emptied,
  )

  before = @layout.word(memory, set, bin >> 6)
  after = before & ~(u64(is_emptied) <<% (bin & 63))
  @layout.set_word(edit memory, set, bin >> 6, after)

  proof one_mark_changes(
    was.bins.word,
    u32(root),
    before,
    after,
    is_marked(was.bins.word, root) and not is_emptied,
  )
}
