// Sets of records that find the one with the smallest gap of at least some size.
//
// Sizes are sorted into bins, and a bit for each bin says whether it has anything in it. A small
// size has a bin to itself, which is a plain chain of records. A bin of larger sizes is a gap_trie.
// In both, a new record goes second in the chain of its size, and a search finds the first.
//
// A set is named by its address in `memory`, and is empty if its bytes are all 0.
import ./gap_trie { Tries, low_bits }
import ./records { Address, Record, Reserved, address_of, gap_size, link, no_record, set_link }

// Each power of two from 16 up has a trie.
const trie_count = 12
const word_count = 4
const bin_count = 64 * word_count

type Bin = Int where 0 <= it < bin_count

// The number of sizes, from 0 up, that have bins to themselves. More are faster, but take more
// room.
pub type ExactSizes = Int where fewest_exact_sizes <= it <= most_exact_sizes

pub const fewest_exact_sizes = 20
pub const most_exact_sizes = bin_count - trie_count

// The words of occupied bins, and then each bin's root.
pub fn set_size(exact_sizes: ExactSizes) -> Size { 8 * word_count + 4 * (exact_sizes + trie_count) }

// What all of the sets share.
pub type GapSets { exact_sizes: ExactSizes, tries: Tries }

// `forks` is the address of fork 0. Every gap that isn't below `exact_sizes` may need another.
pub fn GapSets.new(exact_sizes: ExactSizes, forks: Address, last_fork: Size) -> GapSets {
  GapSets { exact_sizes, tries: Tries { forks, last_fork } }
}

inline fn bin_of(exact_sizes: ExactSizes, size: u16) -> Int {
  claim 0 <= result < exact_sizes + trie_count

  if size < exact_sizes { size } else { exact_sizes + low_bits(size) - 4 }
}

// A search can skip the earlier bins, and take anything in a later one.
pub proof fn bins_are_in_order(exact_sizes: ExactSizes, a: u16, b: u16) {
  claim if a <= b { bin_of(exact_sizes, a) <= bin_of(exact_sizes, b) }
}

// A path through a trie can tell any two of its sizes apart.
pub proof fn a_bin_fixes_the_high_bits(exact_sizes: ExactSizes, a: u16, b: u16) {
  claim if a >= 1 and bin_of(exact_sizes, a) == bin_of(exact_sizes, b) {
    low_bits(a) == low_bits(b) and a >> low_bits(a) == b >> low_bits(b)
  }
}

// Adds a record with a gap of this size, which mustn't change until it has been removed. Gaps of
// size 0 come too often to branch on, so each is put in a chain that's then forgotten.
pub inline fn GapSets.insert(self, edit memory: [u8], set: Address, record: Record, size: u16) {
  if size < @exact_sizes {
    insert_small(edit memory, set, record, size)
  } else {
    @insert_large(edit memory, set, record, size)
  }
}

// Removes a record that's in the set, and has a gap of this size.
pub inline fn GapSets.remove(self, edit memory: [u8], set: Address, record: Record, size: u16) {
  if size < @exact_sizes {
    remove_small(edit memory, set, record, size)
  } else {
    @remove_large(edit memory, set, record, size)
  }
}

// Removes the smallest gap that's at least `size`, and returns its record and its size. It panics
// if there's none. The record is left as if it had been inserted with a gap of size 0.
pub inline fn GapSets.take_best_fit(
  self,
  edit memory: [u8],
  set: Address,
  size: u16,
) -> (Record, u16) {
  require size >= 1

  bin = if size < @exact_sizes { first_occupied(memory, set, size) } else { bin_count }
  if bin >= @exact_sizes { return @take_large(edit memory, set, size) }

  record = root(memory, set, bin)
  after = link(memory, record, :next_equal)
  set_root(edit memory, set, bin, after)
  set_link(edit memory, record, :next_equal, no_record)
  set_link(edit memory, after, :previous_equal, no_record)
  unmark_if(edit memory, set, bin, after == no_record)
  (record, u16(bin))
}

// Returns the size of the largest gap, or 0 if there's none.
pub inline fn GapSets.largest(self, rows: Reserved, set: Address) -> u16 {
  require has_bin(rows.memory, set, 0)

  for word in reverse 0..word_count {
    bins = rows.memory.load_le64(set + 8 * word)
    if bins != 0 {
      bin = 64 * word + bins.bit_width() - 1
      if bin < @exact_sizes { return u16(bin) }
      return @tries.largest(rows, rows.memory.load_le32(root_slot(set, bin)))
    }
  }

  0
}

inline fn insert_small(edit memory: [u8], set: Address, record: Record, bin: Bin) {
  require has_bin(memory, set, bin)

  first = root(memory, set, bin)
  slot = slot_after(memory, set, bin, first)
  after = memory.load_le32(slot)
  memory.store_le32(slot, record)
  set_link(edit memory, record, :previous_equal, first)
  set_link(edit memory, record, :next_equal, after)
  set_link(edit memory, after, :previous_equal, record)
  set_root(edit memory, set, 0, no_record)
  mark(edit memory, set, bin)
}

inline fn remove_small(edit memory: [u8], set: Address, record: Record, bin: Bin) {
  require has_bin(memory, set, bin)

  before = link(memory, record, :previous_equal)
  after = link(memory, record, :next_equal)
  memory.store_le32(slot_after(memory, set, bin, before), after)
  set_link(edit memory, after, :previous_equal, before)
  unmark_if(edit memory, set, bin, (before | after) == no_record)
}

fn GapSets.insert_large(self, edit memory: [u8], set: Address, record: Record, size: u16) {
  bin = bin_of(@exact_sizes, size)
  @tries.insert(edit memory, root_slot(set, bin), record, size)
  mark(edit memory, set, bin)
}

fn GapSets.remove_large(self, edit memory: [u8], set: Address, record: Record, size: u16) {
  bin = bin_of(@exact_sizes, size)
  @tries.remove(edit memory, root_slot(set, bin), record, size)
  unmark_if(edit memory, set, bin, root(memory, set, bin) == no_record)
}

// `take_best_fit`, when no gap that has a bin to itself fits.
fn GapSets.take_large(self, edit memory: [u8], set: Address, size: u16) -> (Record, u16) {
  bin = bin_of(@exact_sizes, size)
  var record = no_record
  if size >= @exact_sizes {
    record = @tries.best_fit(Reserved { memory }, root_slot(set, bin), size)
  }

  if record == no_record {
    later = Bin.of(first_occupied(memory, set, bin + 1)) else panic("no gap in the set fits")
    record = @tries.smallest(Reserved { memory }, root(memory, set, later))
  }

  room = gap_size(memory, record)
  @remove_large(edit memory, set, record, room)
  set_link(edit memory, record, :previous_equal, no_record)
  set_link(edit memory, record, :next_equal, no_record)
  (record, room)
}

// Returns the first bin from this one on that has anything in it, or bin_count.
inline fn first_occupied(memory: [u8], set: Address, from: Bin) -> Int {
  require has_bin(memory, set, 0)
  claim from <= result <= bin_count

  near = memory.load_le64(set + 8 * (from >> 6)) >> (from & 63)
  if near != 0 { return from + near.trailing_zeros() }
  for word in (from >> 6) + 1..word_count {
    bins = memory.load_le64(set + 8 * word)
    if bins != 0 { return 64 * word + bins.trailing_zeros() }
  }

  bin_count
}

// The address of the link that follows a record in a chain, or of the chain's root for no_record.
// Which it is can't be predicted, so both are worked out, and the choice needs no branch.
inline fn slot_after(memory: [u8], set: Address, bin: Bin, record: Record) -> Int {
  require has_bin(memory, set, bin), records.has_record(memory, record)
  claim 0 <= result <= memory.size - 4

  (top, slot) = (root_slot(set, bin), address_of(record, :next_equal))
  if record == no_record { top } else { slot }
}

inline fn mark(edit memory: [u8], set: Address, bin: Bin) {
  require has_bin(memory, set, bin)

  word = set + 8 * (bin >> 6)
  memory.store_le64(word, memory.load_le64(word) | (u64(1) << (bin & 63)))
}

inline fn unmark_if(edit memory: [u8], set: Address, bin: Bin, is_emptied: Bool) {
  require has_bin(memory, set, bin)

  word = set + 8 * (bin >> 6)
  memory.store_le64(word, memory.load_le64(word) & ~(u64(is_emptied) << (bin & 63)))
}

inline fn root(memory: [u8], set: Address, bin: Bin) -> Record {
  require has_bin(memory, set, bin)

  memory.load_le32(root_slot(set, bin))
}

inline fn set_root(edit memory: [u8], set: Address, bin: Bin, record: Record) {
  require has_bin(memory, set, bin)

  memory.store_le32(root_slot(set, bin), record)
}

// One check of bounds covers a bin's root, and all of the set before it.
inline fn has_bin(memory: [u8], set: Address, bin: Bin) -> Bool {
  root_slot(set, bin) + 4 <= memory.size
}

inline fn root_slot(set: Address, bin: Bin) -> Int { set + 8 * word_count + 4 * bin }
