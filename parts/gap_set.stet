// Sets of records that find the one with the smallest gap of at least some size.
//
// Sizes are sorted into bins, and a bit for each bin says whether it has anything in it. A small
// size has a bin to itself, which is a plain chain of records. A bin of larger sizes is a gap_trie.
// In both, a new record goes second in the chain of its size, and a search finds the first.
//
// A set is named by its address in `memory`, and is empty if its bytes are all 0.
import ./gap_trie { Tries, low_bits }
import ./records { Record, Reserved, address_of, link, no_record, set_link }

// Each power of two from 16 up has a trie.
const trie_count = 12
const word_count = 4

// The number of sizes, from 0 up, that have bins to themselves. More are faster, but take more
// room.
pub type ExactSizes = Int where fewest_exact_sizes <= it <= most_exact_sizes

pub const fewest_exact_sizes = 20
pub const most_exact_sizes = 64 * word_count - trie_count

// The words of occupied bins, and then each bin's root.
pub fn set_size(exact_sizes: ExactSizes) -> Size { 8 * word_count + 4 * (exact_sizes + trie_count) }

// What all of the sets share.
pub type GapSets { exact_sizes: ExactSizes, tries: Tries }

// `forks` is the address of enough forks for every gap that isn't below `exact_sizes`.
pub fn GapSets.new(exact_sizes: ExactSizes, forks: Size) -> GapSets {
  GapSets { exact_sizes, tries: Tries.new(forks) }
}

inline fn bin_of(exact_sizes: ExactSizes, size: u16) -> Int {
  claim 0 <= result < exact_sizes + trie_count

  if size < exact_sizes { size } else { exact_sizes + low_bits(size) - 4 }
}

// A search can skip the earlier bins, and take anything in a later one.
pub proof fn bins_are_in_order(exact_sizes: ExactSizes, a: u16, b: u16) {
  claim if a <= b { bin_of(exact_sizes, a) <= bin_of(exact_sizes, b) }
}

// A path through a trie can tell any two of its sizes apart.
pub proof fn a_bin_fixes_the_high_bits(exact_sizes: ExactSizes, a: u16, b: u16) {
  claim if a >= 1 and bin_of(exact_sizes, a) == bin_of(exact_sizes, b) {
    low_bits(a) == low_bits(b) and a >> low_bits(a) == b >> low_bits(b)
  }
}

// Adds a record with a gap of this size, which mustn't change until it has been removed. Gaps of
// size 0 come too often to branch on, so each is put in a chain that's then forgotten.
pub inline fn GapSets.insert(edit self, edit memory: [u8], set: Size, record: Record, size: u16) {
  if size >= @exact_sizes { return @insert_large(edit memory, set, record, size) }

  first = memory.load_le32(root_slot(set, size))
  slot = slot_after(first, root_slot(set, size))
  after = memory.load_le32(slot)
  memory.store_le32(slot, record)
  set_link(edit memory, record, :previous_equal, first)
  set_link(edit memory, record, :next_equal, after)
  set_link(edit memory, after, :previous_equal, record)
  memory.store_le32(root_slot(set, 0), no_record)
  mark(edit memory, set, size)
}

// Removes a record that's in the set, and has a gap of this size.
pub inline fn GapSets.remove(edit self, edit memory: [u8], set: Size, record: Record, size: u16) {
  if size >= @exact_sizes { return @remove_large(edit memory, set, record, size) }

  before = link(memory, record, :previous_equal)
  after = link(memory, record, :next_equal)
  memory.store_le32(slot_after(before, root_slot(set, size)), after)
  set_link(edit memory, after, :previous_equal, before)
  unmark_if(edit memory, set, size, (before | after) == no_record)
}

// Returns a record with the smallest gap that's at least `size`, or no_record.
pub inline fn GapSets.best_fit(self, rows: Reserved, set: Size, size: u16) -> Record {
  require size >= 1

  var bin = bin_of(@exact_sizes, size)
  if size >= @exact_sizes {
    found = @tries.best_fit(rows, root_slot(set, bin), size)
    if found != no_record { return found }
    bin += 1
  }

  occupied = first_occupied(rows.memory, set, bin) else return no_record
  top = rows.memory.load_le32(root_slot(set, occupied))
  if occupied < @exact_sizes { top } else { @tries.smallest(rows, top) }
}

// Returns the size of the largest gap, or 0 if there's none.
pub inline fn GapSets.largest(self, rows: Reserved, set: Size) -> u16 {
  for word in reverse 0..word_count {
    bins = rows.memory.load_le64(set + 8 * word)
    if bins != 0 {
      bin = 64 * word + bins.bit_width() - 1
      if bin < @exact_sizes { return u16(bin) }
      return @tries.largest(rows, rows.memory.load_le32(root_slot(set, bin)))
    }
  }

  0
}

fn GapSets.insert_large(edit self, edit memory: [u8], set: Size, record: Record, size: u16) {
  bin = bin_of(@exact_sizes, size)
  @tries.insert(edit memory, root_slot(set, bin), record, size)
  mark(edit memory, set, bin)
}

fn GapSets.remove_large(edit self, edit memory: [u8], set: Size, record: Record, size: u16) {
  bin = bin_of(@exact_sizes, size)
  @tries.remove(edit memory, root_slot(set, bin), record, size)
  unmark_if(edit memory, set, bin, memory.load_le32(root_slot(set, bin)) == no_record)
}

inline fn first_occupied(memory: [u8], set: Size, from: Int) -> Int? {
  var wanted = u64.max_value() <<% (from % 64)
  for word in from / 64..word_count {
    bins = memory.load_le64(set + 8 * word) & wanted
    if bins != 0 { return 64 * word + bins.trailing_zeros() }
    wanted = u64.max_value()
  }

  none
}

// The address of the link that follows a record in a chain, or of the chain's root for no_record.
// Which it is can't be predicted, so this doesn't branch.
inline fn slot_after(record: Record, root: Int) -> Int {
  slot = address_of(record, :next_equal)
  if record == no_record { root } else { slot }
}

inline fn mark(edit memory: [u8], set: Size, bin: Int) {
  word = set + 8 * (bin / 64)
  memory.store_le64(word, memory.load_le64(word) | (u64(1) << (bin % 64)))
}

inline fn unmark_if(edit memory: [u8], set: Size, bin: Int, is_emptied: Bool) {
  word = set + 8 * (bin / 64)
  memory.store_le64(word, memory.load_le64(word) & ~(u64(is_emptied) << (bin % 64)))
}

inline fn root_slot(set: Size, bin: Int) -> Int { set + 8 * word_count + 4 * bin }
