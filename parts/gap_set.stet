// A set of records that finds the one with the smallest gap of at least some size.
//
// Sizes are sorted into bins, and one word says which bins have anything in them. A small size has
// a bin to itself. A bin of larger sizes is a binary trie of their low bits, in which every node is
// a record, so it needs no balancing and is at most 15 deep. Records with equal gaps are chained
// behind the one that's in the trie.
//
// A set is named by its address in `memory`, and is empty if its bytes are all 0.
import ./records { Record, Reserved, address_of, gap_size, link, no_record, set_link }

const exact_sizes = 32
const bin_count = 54

// The word of occupied bins, and then each bin's root.
pub const set_size = 8 + 4 * bin_count

// Each power of two from `exact_sizes` up is split into two bins.
inline fn bin_of(size: u16) -> Int {
  claim 0 <= result < bin_count

  if size < exact_sizes { return size }
  bits = low_bits(size)
  2 * bits + Int(size >> bits) + 22
}

// How many of a size's bits are left open by its bin.
inline fn low_bits(size: u16) -> Int {
  if size < exact_sizes { 0 } else { size.bit_width() - 2 }
}

// A search can skip the earlier bins, and take anything in a later one.
pub proof fn bins_are_in_order(a: u16, b: u16) {
  claim if a <= b { bin_of(a) <= bin_of(b) }
}

// A path through a trie can tell any two of its sizes apart.
pub proof fn a_bin_fixes_the_high_bits(a: u16, b: u16) {
  claim if bin_of(a) == bin_of(b) {
    low_bits(a) == low_bits(b) and a >> low_bits(a) == b >> low_bits(b)
  }
}

pub inline fn is_empty(rows: Reserved, set: Int) -> Bool { rows.memory.load_le64(set) == 0 }

// Adds a record, whose gap mustn't change until it has been removed.
pub fn insert(edit memory: [u8], set: Int, record: Record) {
  size = gap_size(memory, record)
  bin = bin_of(size)
  memory.store_le64(set, memory.load_le64(set) | (u64(1) << bin))

  slot = find_slot(memory, set, size)
  equal = memory.load_le32(slot)
  set_link(edit memory, record, :previous_equal, equal)
  if equal == no_record {
    set_link(edit memory, record, :next_equal, no_record)
    set_link(edit memory, record, :smaller, no_record)
    set_link(edit memory, record, :larger, no_record)
    memory.store_le32(slot, record)
  } else {
    after = link(memory, equal, :next_equal)
    set_link(edit memory, record, :next_equal, after)
    set_link(edit memory, after, :previous_equal, record)
    set_link(edit memory, equal, :next_equal, record)
  }
}

// Removes a record that's in the set.
pub fn remove(edit memory: [u8], set: Int, record: Record) {
  before = link(memory, record, :previous_equal)
  after = link(memory, record, :next_equal)
  set_link(edit memory, after, :previous_equal, before)
  if before != no_record {
    set_link(edit memory, before, :next_equal, after)
    return
  }

  // The record is in the trie. Any record below it shares its path, and so can take its place.
  size = gap_size(memory, record)
  slot = find_slot(memory, set, size)
  heir = if after != no_record { after } else { detach_leaf(edit memory, record) }
  set_link(edit memory, heir, :smaller, link(memory, record, :smaller))
  set_link(edit memory, heir, :larger, link(memory, record, :larger))
  memory.store_le32(slot, heir)

  bin = bin_of(size)
  if root(memory, set, bin) == no_record {
    memory.store_le64(set, memory.load_le64(set) & ~(u64(1) << bin))
  }
}

// Returns a record with the smallest gap that's at least `size`, or no_record.
pub fn best_fit(rows: Reserved, set: Int, size: u16) -> Record {
  memory = rows.memory
  bin = bin_of(size)
  occupied = memory.load_le64(set) >> bin
  if (occupied & 1) != 0 {
    found = best_in_trie(memory, root(memory, set, bin), size)
    if found != no_record { return found }
  }

  later = occupied >> 1
  if later == 0 { return no_record }
  smallest(memory, root(memory, set, bin + 1 + later.trailing_zeros()))
}

// The best fit is either on the path that `size` spells, or is the smallest record in the last
// subtree that the path passed on its larger side.
inline fn best_in_trie(memory: [u8], top: Record, size: u16) -> Record {
  var best = no_record, passed = no_record, node = top, bit = low_bits(size)
  while node != no_record {
    found = gap_size(memory, node)
    if found == size { return node }
    if found > size { best = tighter(memory, best, node) }

    bit -= 1
    larger = link(memory, node, :larger)
    if has_bit(size, bit) {
      node = larger
    } else {
      if larger != no_record { passed = larger }
      node = link(memory, node, :smaller)
    }
  }

  if passed == no_record { best } else { tighter(memory, best, smallest(memory, passed)) }
}

// A node can have any size that fits its path, so each one on the way down is a candidate.
inline fn smallest(memory: [u8], top: Record) -> Record {
  var best = top, node = top
  loop {
    node = memory.load_le32(first_child_slot(memory, node))
    if node == no_record { return best }
    best = tighter(memory, best, node)
  }
}

// Unlinks and returns a leaf below a node, or returns no_record if the node is a leaf itself.
inline fn detach_leaf(edit memory: [u8], node: Record) -> Record {
  var slot = first_child_slot(memory, node)
  var leaf = memory.load_le32(slot)
  if leaf == no_record { return no_record }

  loop {
    below = first_child_slot(memory, leaf)
    child = memory.load_le32(below)
    if child == no_record { break }
    (slot, leaf) = (below, child)
  }

  memory.store_le32(slot, no_record)
  leaf
}

// Returns the address of the link to the trie's node of this size, or of the empty link where one
// would go.
inline fn find_slot(memory: [u8], set: Int, size: u16) -> Int {
  var slot = root_slot(set, bin_of(size))
  for bit in reverse 0..low_bits(size) {
    node = memory.load_le32(slot)
    if node == no_record or gap_size(memory, node) == size { break }
    slot = if has_bit(size, bit) { address_of(node, :larger) } else { address_of(node, :smaller) }
  }

  slot
}

inline fn first_child_slot(memory: [u8], node: Record) -> Int {
  has_smaller = link(memory, node, :smaller) != no_record
  if has_smaller { address_of(node, :smaller) } else { address_of(node, :larger) }
}

inline fn tighter(memory: [u8], best: Record, other: Record) -> Record {
  if best == no_record or gap_size(memory, other) < gap_size(memory, best) { other } else { best }
}

inline fn root(memory: [u8], set: Int, bin: Int) -> Record { memory.load_le32(root_slot(set, bin)) }

inline fn root_slot(set: Int, bin: Int) -> Int { set + 8 + 4 * bin }

inline fn has_bit(size: u16, bit: Int) -> Bool { ((size >> bit) & 1) != 0 }
