// Binary tries of gaps whose sizes have the same number of bits.
//
// Every node is a record, so a trie needs no balancing and is at most 16 deep. Records with equal
// gaps are chained behind the one that's in the trie. That one has no use for `previous_equal`, and
// keeps the number of its fork there. A fork is the links to two children, and forks are kept apart
// from the records because few gaps are wide enough to need one.
//
// Fork 0 is never used. Its `smaller` starts the list of the forks that have been given back, and
// its `larger` counts those that have ever been used.
part of gap_set

// Adds a record, whose gap mustn't change until it has been removed.
fn GapSets.insert_in_trie(edit self, edit memory: [u8], set: SetNumber, record: Record, size: u16) {
  spec was = (old @layout).tables(old memory)
  spec model = old @model
  proved require @can_search(memory), set < @layout.set_count, size >= @layout.exact_sizes
  proved require 0 < record < @layout.record_count, @model.size(record) <= 0
  claim @layout == old @layout, @changed_one_trie(memory, was, set, size)
  claim @model.chains == model.chains.plus(record, set, size)

  (slot, spot) = @find_slot(memory, set, size)
  proof at_spot(model, was.bins, @layout, spot)
  equal = @layout.load(memory, slot)
  if equal == no_record {
    fork = @new_fork(edit memory)
    set_link(edit memory, record, :previous_equal, fork)
    set_link(edit memory, record, :next_equal, no_record)
    @layout.store(edit memory, slot, record)
    proof gaps.inserting_node(model, was.bins, @bins(memory), @layout, record, spot, size)
    @model = proof_only(model.planted(record, spot, size))
  } else {
    proof at_record(model, was.bins, @layout, equal)
    after = link(memory, equal, :next_equal)
    set_link(edit memory, record, :previous_equal, equal)
    set_link(edit memory, record, :next_equal, after)
    set_link(edit memory, after, :previous_equal, record)
    set_link(edit memory, equal, :next_equal, record)
    proof gaps.inserting_equal(model, was.bins, @bins(memory), @layout, record, set, size)
    @model = proof_only(model.chained(record, set, size))
  }
}

// Removes a record that's in a trie.
fn GapSets.remove_from_trie(
  edit self,
  edit memory: [u8],
  set: SetNumber,
  record: Record,
  size: u16,
) {
  spec was = (old @layout).tables(old memory)
  spec model = old @model
  proved require @can_search(memory), set < @layout.set_count, size >= @layout.exact_sizes
  proved require @model.is_in(set, record), @model.size(record) == size
  claim @layout == old @layout, @changed_one_trie(memory, was, set, size)
  claim @model.resizes(model, record, removed)

  (slot, spot) = @find_slot(memory, set, size)
  proof at_spot(model, was.bins, @layout, spot)
  proof at_record(model, was.bins, @layout, record)
  after = link(memory, record, :next_equal)
  if @layout.load(memory, slot) != record {
    before = link(memory, record, :previous_equal)
    set_link(edit memory, after, :previous_equal, before)
    set_link(edit memory, before, :next_equal, after)
    proof gaps.removing_equal(model, was.bins, @bins(memory), @layout, record)
    @model = proof_only(model.unchained(record, after, removed))
  } else if after != no_record {
    set_link(edit memory, after, :previous_equal, link(memory, record, :previous_equal))
    @layout.store(edit memory, slot, after)
    proof gaps.removing_head(model, was.bins, @bins(memory), @layout, record, spot)
    @model = proof_only(model.succeeded(spot, after))
  } else {
    @remove_node(edit memory, slot, spot, record)
  }
}

// Removes the only record of its size. Any record below it shares its path, and so a leaf can take
// its place and its fork.
inline fn GapSets.remove_node(
  edit self,
  edit memory: [u8],
  slot: Slot,
  spot: ProofOnly<Spot>,
  record: Record,
) {
  spec was = (old @layout).tables(old memory)
  spec model = old @model
  proved require @can_search(memory),
    @leads_to(slot, spot),
    @is_node(record, spot),
    was.bins.next_equal.at(record) == 0
  claim @layout == old @layout, @model.resizes(model, record, removed)
  claim @changed_links(memory, was)
  claim every i: u32 {
    (spot.path == 1 and i == slot.index) or @bins(memory).root.at(i) == was.bins.root.at(i)
  }

  (leaf_slot, leaf_spot, leaf) = @find_leaf(memory, slot, spot, record)
  proof at_spot(model, was.bins, @layout, spot)
  proof at_spot(model, was.bins, @layout, leaf_spot)
  (fork, leaf_fork) = (link(memory, record, :previous_equal), link(memory, leaf, :previous_equal))
  @layout.store(edit memory, leaf_slot, no_record)
  @give_back(edit memory, leaf_fork)
  prove @bins(memory) == model.detached(was.bins, @layout, leaf_spot)
  if leaf == record {
    proof gaps.removing_leaf(model, was.bins, @bins(memory), @layout, record, spot)
  } else {
    set_link(edit memory, leaf, :previous_equal, fork)
    @layout.store(edit memory, slot, leaf)
    proof gaps.removing_node(model, was.bins, @bins(memory), @layout, record, spot, leaf_spot)
  }

  @model = proof_only(model.pruned(spot, leaf_spot))
}

// Returns a record with the smallest gap that's at least `size` in its trie, or no_record. It's
// either on the path that `size` spells, or is the smallest in the last subtree that the path
// passed on its larger side.
fn GapSets.best_fit(self, rows: Reserved, set: SetNumber, size: u16) -> Record {
  spec top = top_of(set, size)
  spec shape = @model.tries.shape
  proved require @can_search(rows.memory), set < @layout.set_count, size >= @layout.exact_sizes
  claim result == no_record or (@is_below(result, top) and @model.size(result) >= size)
  claim every other: u16 {
    if shape.holds(top, other) and other >= size { @is_as_tight(result, other) }
  }

  memory = rows.memory
  var best = no_record, passed = no_record, bit = low_bits(size)
  var spot: ProofOnly<Spot> = proof_only(top), passed_spot: ProofOnly<Spot> = proof_only(top)
  var node = @follow(memory, @top_slot(set, size), spot)
  while node != no_record {
    invariant spot.set == set
      and spot.level == bit
      and spot.suits(size)
      and node == @model.tries.node(spot)
    invariant every other: u16 {
      if spot.suits(other) or passed_spot.suits(other) { top.suits(other) }
    }

    invariant passed == no_record
      or (@is_node(passed, passed_spot)
        and passed_spot.set == set
        and passed_spot.suits(@model.size(passed))
        and 0 < @model.size(passed) <= 65_535)
    invariant every a: u16 {
      every b: u16 {
        if passed != no_record and spot.suits(a) and passed_spot.suits(b) { a < b }
      }
    }

    invariant every other: u16 {
      if shape.holds(top, other) and other >= size {
        shape.holds(spot, other) or @is_covered(best, passed, passed_spot, other)
      }
    }

    decreases bit

    proof at_spot(@model, @bins(memory), @layout, spot)
    found = @size_of(memory, node)
    if found == size { return node }
    if found > size { best = @tighter(memory, best, node) }

    proof at_fork(@model, @bins(memory), @layout, spot)
    proof descend(spot, size, found)

    bit -= 1
    larger = @child(memory, node, spot, :larger)
    if side_of(size, bit) == :larger {
      node = larger
      spot = proof_only(spot.child(1))
    } else {
      if larger != no_record {
        passed = larger
        passed_spot = proof_only(spot.child(1))
      }

      node = @child(memory, node, spot, :smaller)
      spot = proof_only(spot.child(0))
    }
  }

  proof nothing_below(@model, @bins(memory), @layout, spot)
  if passed == no_record {
    best
  } else {
    @tighter(memory, best, @smallest(rows, passed, passed_spot))
  }
}

// A node can have any size that fits its path, so each one on the way down is a candidate.
inline fn GapSets.smallest(self, rows: Reserved, top: Record, top_spot: ProofOnly<Spot>) -> Record {
  spec shape = @model.tries.shape
  proved require @can_search(rows.memory), @is_node(top, top_spot)
  claim result != no_record, @is_below(result, top_spot), @model.size(result) <= @model.size(top)
  claim every size: u16 {
    if shape.holds(top_spot, size) { @model.size(result) <= size }
  }

  memory = rows.memory
  var best = top, node = top, spot = top_spot
  loop {
    invariant @is_node(node, spot) and spot.set == top_spot.set and spot.level >= 0
    invariant best != no_record
      and @is_below(best, top_spot)
      and @model.size(best) <= min(@model.size(node), @model.size(top))
    invariant every size: u16 {
      if spot.suits(size) { top_spot.suits(size) }
    }

    invariant every size: u16 {
      if shape.holds(top_spot, size) { shape.holds(spot, size) or @model.size(best) <= size }
    }

    spec level = spot.level

    decreases level

    proof at_fork(@model, @bins(memory), @layout, spot)
    side = @first_side(memory, node, spot)
    node = @child(memory, node, spot, side)
    spot = proof_only(spot.child(Int(side)))
    if node == no_record { return best }
    best = @tighter(memory, best, node)
  }
}

// Returns the size of the largest gap at or below a node.
inline fn GapSets.largest_below(
  self,
  rows: Reserved,
  top: Record,
  top_spot: ProofOnly<Spot>,
) -> u16 {
  spec shape = @model.tries.shape
  proved require @can_search(rows.memory), @is_node(top, top_spot)
  claim result >= @model.size(top), @model.has_size(top_spot.set, result)
  claim every other: u16 {
    if shape.holds(top_spot, other) { other <= result }
  }

  memory = rows.memory
  var size = @size_of(memory, top), node = top, spot = top_spot
  loop {
    invariant @is_node(node, spot) and spot.set == top_spot.set and spot.level >= 0
    invariant size >= max(@model.size(node), @model.size(top))
      and @model.has_size(top_spot.set, size)
    invariant every other: u16 {
      if shape.holds(top_spot, other) { shape.holds(spot, other) or other <= size }
    }

    spec level = spot.level

    decreases level

    proof at_fork(@model, @bins(memory), @layout, spot)
    larger = @child(memory, node, spot, :larger)
    node = if larger != no_record { larger } else { @child(memory, node, spot, :smaller) }
    spot = proof_only(if larger != no_record { spot.child(1) } else { spot.child(0) })
    if node == no_record { return size }
    size = max(size, @size_of(memory, node))
  }
}

// Returns a leaf at or below a node, with the link to it.
inline fn GapSets.find_leaf(
  self,
  memory: [u8],
  top_slot: Slot,
  top_spot: ProofOnly<Spot>,
  top: Record,
) -> (Slot, ProofOnly<Spot>, Record) {
  proved require @can_search(memory), @leads_to(top_slot, top_spot), @is_node(top, top_spot)
  claim @leads_to(result.0, result.1), @is_node(result.2, result.1), @model.is_leaf(result.1)
  claim result.1.set == top_spot.set, top_spot.suits(@model.size(result.2))
  claim if result.2 == top {
    result.1 == top_spot
  } else {
    result.1.level < top_spot.level and result.1.path > 1
  }

  var slot = top_slot, spot = top_spot, leaf = top
  loop {
    invariant spot == top_spot or (spot.level < top_spot.level and spot.path > 1)
    invariant every size: u16 {
      if spot.suits(size) { top_spot.suits(size) }
    }

    spec level = spot.level

    decreases level

    proof at_fork(@model, @bins(memory), @layout, spot)
    side = @first_side(memory, leaf, spot)
    child = @child(memory, leaf, spot, side)
    if child == no_record { return (slot, spot, leaf) }
    (slot, leaf) = (@child_slot(memory, leaf, spot, side), child)
    spot = proof_only(spot.child(Int(side)))
  }
}

// Returns the link to the node of this size, or the empty link where one would go.
inline fn GapSets.find_slot(
  self,
  memory: [u8],
  set: SetNumber,
  size: u16,
) -> (Slot, ProofOnly<Spot>) {
  spec shape = @model.tries.shape
  proved require @can_search(memory), set < @layout.set_count, size >= @layout.exact_sizes
  claim @leads_to(result.0, result.1), result.1.set == set, result.1.suits(size)
  claim @model.tries.node(result.1) == @model.chains.head(set, size)
  claim if result.1.path == 1 { result.1 == top_of(set, size) }

  var slot = @top_slot(set, size), spot: ProofOnly<Spot> = proof_only(top_of(set, size))
  proof in_its_trie(@model, @bins(memory), @layout, set, size)
  for bit in reverse 0..low_bits(size) {
    invariant @leads_to(slot, spot) and spot.set == set and spot.level == bit and spot.suits(size)
    invariant if @model.has_size(set, size) { shape.holds(spot, size) }

    proof at_spot(@model, @bins(memory), @layout, spot)
    node = @follow(memory, slot, spot)
    if node == no_record or @size_of(memory, node) == size { break }

    proof descend(spot, size, u16(@model.size(node)))
    side = side_of(size, bit)
    slot = @child_slot(memory, node, spot, side)
    spot = proof_only(spot.child(Int(side)))
  }

  proof {
    at_spot(@model, @bins(memory), @layout, spot)
    nothing_below(@model, @bins(memory), @layout, spot)
    if shape.size(spot) != 0 and shape.size(spot) != size {
      descend(spot, size, u16(shape.size(spot)))
    }
  }

  (slot, spot)
}

inline fn GapSets.top_slot(self, set: SetNumber, size: u16) -> Slot {
  proved require set < @layout.set_count, size >= @layout.exact_sizes
  claim @leads_to(result, top_of(set, size)), top_of(set, size).suits(size)

  @layout.root_slot(set, bin_of(@layout.exact_sizes, size))
}

inline fn GapSets.follow(self, memory: [u8], slot: Slot, spot: ProofOnly<Spot>) -> Record {
  proved require @can_search(memory), @leads_to(slot, spot)
  claim result == @model.tries.node(spot)

  @layout.load(memory, slot)
}

inline fn GapSets.first_side(self, memory: [u8], node: Record, spot: ProofOnly<Spot>) -> Side {
  proved require @can_search(memory), @is_node(node, spot)
  claim (result == :smaller) == (@model.tries.node(spot.child(0)) != 0)

  if @child(memory, node, spot, :smaller) != no_record { :smaller } else { :larger }
}

inline fn GapSets.child(
  self,
  memory: [u8],
  node: Record,
  spot: ProofOnly<Spot>,
  side: Side,
) -> Record {
  proved require @can_search(memory), @is_node(node, spot)
  claim result == @model.tries.node(spot.child(Int(side)))

  @follow(memory, @child_slot(memory, node, spot, side), proof_only(spot.child(Int(side))))
}

inline fn GapSets.child_slot(
  self,
  memory: [u8],
  node: Record,
  spot: ProofOnly<Spot>,
  side: Side,
) -> Slot {
  proved require @can_search(memory), @is_node(node, spot)
  claim @leads_to(result, spot.child(Int(side)))

  @layout.child_slot(link(memory, node, :previous_equal), side)
}

// Returns a fork with no children.
inline fn GapSets.new_fork(self, edit memory: [u8]) -> Fork {
  spec was = @layout.tables(old memory)
  proved require @can_search(memory)
  claim result == @model.tries.pool.next(), result <= @layout.last_fork
  claim @layout.tables(memory)
    == Tables { ..was, bins: Bins { ..was.bins, child: fork_taken(was.bins.child) } }

  proof spare_forks(@model.tries, was.bins, @layout.exact_sizes)
  (spares, count) = (@layout.child_slot(0, :smaller), @layout.child_slot(0, :larger))
  spare = @layout.load(memory, spares)
  if spare == 0 {
    last = @layout.load(memory, count)
    if last >= @layout.last_fork { panic("the table of forks is full") }
    @layout.store(edit memory, count, last + 1)
    return last + 1
  }

  next = @layout.child_slot(spare, :smaller)
  @layout.store(edit memory, spares, @layout.load(memory, next))
  @layout.store(edit memory, next, no_record)
  spare
}

// Takes back a fork that has no children.
inline fn GapSets.give_back(self, edit memory: [u8], fork: Fork) {
  spec was = @layout.tables(old memory)
  proved require fork <= @layout.last_fork, @layout.end <= memory.size
  claim @layout.tables(memory)
    == Tables { ..was, bins: Bins { ..was.bins, child: fork_given_back(was.bins.child, fork) } }

  spares = @layout.child_slot(0, :smaller)
  @layout.store(edit memory, @layout.child_slot(fork, :smaller), @layout.load(memory, spares))
  @layout.store(edit memory, spares, fork)
}

inline fn GapSets.size_of(self, memory: [u8], record: Record) -> u16 {
  proved require @can_search(memory), @model.size(record) > 0
  claim result == @model.size(record)

  measure(memory, link(memory, record, :next), :start) - measure(memory, record, :end)
}

inline fn GapSets.tighter(self, memory: [u8], best: Record, other: Record) -> Record {
  proved require @can_search(memory),
    best == no_record or @model.size(best) > 0,
    @model.size(other) > 0
  claim result
    == if best == no_record or @model.size(other) < @model.size(best) { other } else { best }

  if best == no_record or @size_of(memory, other) < @size_of(memory, best) { other } else { best }
}

// How many of a size's bits come after its highest.
inline fn low_bits(size: u16) -> Int { size.bit_width() - 1 }

inline fn side_of(size: u16, bit: Int) -> Side {
  if ((size >> bit) & 1) != 0 { :larger } else { :smaller }
}
