// Binary tries of gaps whose sizes have the same number of bits.
//
// Every node is a record, so a trie needs no balancing and is at most 16 deep. Records with equal
// gaps are chained behind the one that's in the trie. That one has no use for `previous_equal`, and
// keeps the number of its fork there. A fork is the links to two children, and forks are kept apart
// from the records because few gaps are wide enough to need one.
//
// A trie is named by its `root`, which is the address of the link to its top.
import ./records { Address, Record, Reserved, gap_size, link, no_record, set_link }

pub const fork_size = 8

// Fork 0 is never used. Its `smaller` starts the list of the forks that have been given back, and
// its `larger` counts those that have ever been used.
type Fork = u32

table Side | offset: Size {
  smaller  | 0
  larger   | 4
}

// The address of the forks, which have to start as zeros, and the last that there's room for.
pub data Tries { forks: Address, last_fork: Size }

// Adds a record, whose gap mustn't change until it has been removed.
pub fn Tries.insert(self, edit memory: [u8], root: Size, record: Record, size: u16) {
  slot = @find_slot(memory, root, size)
  equal = memory.load_le32(slot)
  if equal == no_record {
    fork = @new_fork(edit memory)
    set_link(edit memory, record, :previous_equal, fork)
    set_link(edit memory, record, :next_equal, no_record)
    memory.store_le32(slot, record)
  } else {
    after = link(memory, equal, :next_equal)
    set_link(edit memory, record, :previous_equal, equal)
    set_link(edit memory, record, :next_equal, after)
    set_link(edit memory, after, :previous_equal, record)
    set_link(edit memory, equal, :next_equal, record)
  }
}

// Removes a record that's in the trie.
pub fn Tries.remove(self, edit memory: [u8], root: Size, record: Record, size: u16) {
  slot = @find_slot(memory, root, size)
  var heir = link(memory, record, :next_equal)
  if memory.load_le32(slot) != record {
    before = link(memory, record, :previous_equal)
    set_link(edit memory, heir, :previous_equal, before)
    set_link(edit memory, before, :next_equal, heir)
    return
  }

  // Any record below this one shares its path, and so can take its place and its fork.
  if heir == no_record {
    heir = @detach_leaf(edit memory, record)
    @give_back(edit memory, fork_of(memory, if heir == no_record { record } else { heir }))
  }

  set_link(edit memory, heir, :previous_equal, fork_of(memory, record))
  memory.store_le32(slot, heir)
}

// Returns a record with the smallest gap that's at least `size`, or no_record. It's either on the
// path that `size` spells, or is the smallest in the last subtree that the path passed on its
// larger side.
pub fn Tries.best_fit(self, rows: Reserved, root: Size, size: u16) -> Record {
  memory = rows.memory
  var best = no_record, passed = no_record, node = memory.load_le32(root), bit = low_bits(size)
  while node != no_record {
    found = gap_size(memory, node)
    if found == size { return node }
    if found > size { best = tighter(memory, best, node) }

    bit -= 1
    larger = @child(memory, node, :larger)
    if has_bit(size, bit) {
      node = larger
    } else {
      if larger != no_record { passed = larger }
      node = @child(memory, node, :smaller)
    }
  }

  if passed == no_record { best } else { tighter(memory, best, @smallest(rows, passed)) }
}

// A node can have any size that fits its path, so each one on the way down is a candidate.
pub inline fn Tries.smallest(self, rows: Reserved, top: Record) -> Record {
  memory = rows.memory
  var best = top, node = top
  loop {
    node = memory.load_le32(@first_child_slot(memory, node))
    if node == no_record { return best }
    best = tighter(memory, best, node)
  }
}

// Returns the size of the largest gap at or below a node.
pub inline fn Tries.largest(self, rows: Reserved, top: Record) -> u16 {
  memory = rows.memory
  var size: u16 = 0, node = top
  while node != no_record {
    size = max(size, gap_size(memory, node))
    larger = @child(memory, node, :larger)
    node = if larger != no_record { larger } else { @child(memory, node, :smaller) }
  }

  size
}

// Unlinks and returns a leaf below a node, or returns no_record if the node is a leaf itself.
inline fn Tries.detach_leaf(self, edit memory: [u8], node: Record) -> Record {
  var slot = @first_child_slot(memory, node)
  var leaf = memory.load_le32(slot)
  if leaf == no_record { return no_record }

  loop {
    below = @first_child_slot(memory, leaf)
    child = memory.load_le32(below)
    if child == no_record { break }
    (slot, leaf) = (below, child)
  }

  memory.store_le32(slot, no_record)
  leaf
}

// Returns the address of the link to the trie's node of this size, or of the empty link where one
// would go.
inline fn Tries.find_slot(self, memory: [u8], root: Size, size: u16) -> Int {
  var slot: Int = root
  for bit in reverse 0..low_bits(size) {
    node = memory.load_le32(slot)
    if node == no_record or gap_size(memory, node) == size { break }
    slot = @child_slot(memory, node, if has_bit(size, bit) { :larger } else { :smaller })
  }

  slot
}

inline fn Tries.first_child_slot(self, memory: [u8], node: Record) -> Int {
  has_smaller = @child(memory, node, :smaller) != no_record
  @child_slot(memory, node, if has_smaller { :smaller } else { :larger })
}

inline fn Tries.child(self, memory: [u8], node: Record, side: Side) -> Record {
  memory.load_le32(@child_slot(memory, node, side))
}

inline fn Tries.child_slot(self, memory: [u8], node: Record, side: Side) -> Int {
  @address_of(fork_of(memory, node), side)
}

// Returns a fork with no children.
inline fn Tries.new_fork(self, edit memory: [u8]) -> Fork {
  spare = memory.load_le32(@address_of(0, :smaller))
  if spare == 0 {
    fresh = memory.load_le32(@address_of(0, :larger)) + 1
    if fresh > @last_fork { panic("the table of forks is full") }
    memory.store_le32(@address_of(0, :larger), fresh)
    return fresh
  }

  memory.store_le32(@address_of(0, :smaller), memory.load_le32(@address_of(spare, :smaller)))
  memory.store_le32(@address_of(spare, :smaller), no_record)
  spare
}

// Takes back a fork that has no children.
inline fn Tries.give_back(self, edit memory: [u8], fork: Fork) {
  memory.store_le32(@address_of(fork, :smaller), memory.load_le32(@address_of(0, :smaller)))
  memory.store_le32(@address_of(0, :smaller), fork)
}

inline fn Tries.address_of(self, fork: Fork, side: Side) -> Int {
  @forks + Int(fork) * fork_size + side.offset
}

inline fn fork_of(memory: [u8], node: Record) -> Fork { link(memory, node, :previous_equal) }

inline fn tighter(memory: [u8], best: Record, other: Record) -> Record {
  if best == no_record or gap_size(memory, other) < gap_size(memory, best) { other } else { best }
}

// How many of a size's bits come after its highest.
pub inline fn low_bits(size: u16) -> Int { size.bit_width() - 1 }

inline fn has_bit(size: u16, bit: Int) -> Bool { ((size >> bit) & 1) != 0 }
