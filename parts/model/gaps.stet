// What it means for gap_set's links to be right: its chains and its tries together.
import ../layout { Layout, bin_count }
import ./chains { Chains, clearing, linking, removed, unlinking }
import ./columns { Bins, Blocks, Column }
import ./shape { Spot, putting }
import ./tries { Tries, fork_given_back, fork_taken, planting, pruning, replacing }

pub spec data Gaps { chains: Chains = Chains {}, tries: Tries = Tries {} }

pub spec fn Gaps.size(self, record: Int) -> Int { @chains.size.at(record) }

pub spec fn Gaps.set(self, record: Int) -> Int { @chains.set.at(record) }

pub spec fn Gaps.is_in(self, set: Int, record: Int) -> Bool {
  @size(record) > 0 and @set(record) == set
}

pub spec fn Gaps.has_size(self, set: Int, size: Int) -> Bool { @chains.head(set, size) != 0 }

pub spec fn Gaps.resizes(self, was: Gaps, record: Int, size: Int) -> Bool {
  @chains.size == was.chains.size.put(record, size) and @chains.set == was.chains.set
}

pub spec fn Gaps.adds(self, was: Gaps, record: Int, set: Int, size: Int) -> Bool {
  @chains.size == was.chains.size.put(record, size)
    and @chains.set == was.chains.set.put(record, set)
}

// Whether a record was inserted with this size. One of size 0 is in no particular set.
pub spec fn Gaps.has_gap(self, set: Int, record: Int, size: Int) -> Bool {
  record != 0 and @size(record) == size and (size == 0 or @set(record) == set)
}

// A trie reads its sizes from the blocks, so they have to be those that were inserted.
pub spec fn agree(sizes: Column, blocks: Blocks, count: Int) -> Bool {
  opaque
  every r: u32 {
    if sizes.at(r) > 0 { blocks.gap(r) == sizes.at(r) and blocks.next.at(r) < count }
  }
}

spec fn Gaps.nodes_are_heads(self, previous: Column, exact_sizes: Int) -> Bool {
  opaque
  (every spot: Spot {
    (node, size) = (@tries.node(spot), @tries.shape.size(spot))
    size == 0
      or (0 <= spot.set <= 65_535
        and exact_sizes <= size <= 65_535
        and node != 0
        and node == @chains.head(spot.set, size)
        and previous.at(node) == @tries.fork(spot))
  })
    and every set: u16 {
      every size: u16 {
        @tries.shape.has(set, size) == (size >= exact_sizes and @has_size(set, size))
      }
    }
}

spec fn Gaps.roots_are_heads(self, root: Column, previous: Column, exact_sizes: Int) -> Bool {
  opaque
  every set: u16 {
    every size in 0..exact_sizes {
      head = @chains.head(set, size)
      head == root.at(bin_count * set + size) and (head == 0 or previous.at(head) == 0)
    }
  }
}

pub spec fn Gaps.are_right(self, bins: Bins, plan: Layout) -> Bool {
  opaque
  @chains.are_right(bins, plan.record_count)
    and @tries.are_right(bins.root, bins.child, plan.exact_sizes)
    and @tries.pool.last <= plan.last_fork
    and @nodes_are_heads(bins.previous_equal, plan.exact_sizes)
    and @roots_are_heads(bins.root, bins.previous_equal, plan.exact_sizes)
}

pub spec fn is_zeros(column: Column) -> Bool {
  every i: Int { column.at(i) == 0 }
}

pub proof fn zeros_are_right(bins: Bins, plan: Layout) {
  require is_zeros(bins.root),
    is_zeros(bins.child),
    is_zeros(bins.previous_equal),
    is_zeros(bins.next_equal)
  claim Gaps {}.are_right(bins, plan)

  tries.zeros_are_right(bins.root, bins.child, plan.exact_sizes)
}

pub proof fn parts_are_right(gaps: Gaps, bins: Bins, plan: Layout) {
  require gaps.are_right(bins, plan)
  claim gaps.chains.are_right(bins, plan.record_count),
    gaps.tries.are_right(bins.root, bins.child, plan.exact_sizes)
  claim gaps.tries.pool.last <= plan.last_fork, gaps.tries.shape.is_right()
  claim every set: u16 {
    every size: u16 {
      gaps.tries.shape.has(set, size) == (size >= plan.exact_sizes and gaps.has_size(set, size))
    }
  }
}

pub proof fn at_record(gaps: Gaps, bins: Bins, plan: Layout, r: u32) {
  require gaps.are_right(bins, plan)

  (before, after, head) = (bins.previous_equal.at(r), bins.next_equal.at(r), gaps.chains.head_of(r))
  claim if r != 0 and gaps.size(r) == 0 { before == 0 and after == 0 }
  claim if gaps.size(r) > 0 {
    0 < r < plan.record_count
      and 0 <= after < min(plan.record_count, 1 << 32)
      and after != r
      and head != 0
  }

  claim if gaps.size(r) > 0 and after != 0 { gaps.chains.are_equal(r, after) and after != head }
  claim if gaps.size(r) > 0 and r != head { 0 < before < plan.record_count and before != r }
}

pub proof fn at_head(gaps: Gaps, bins: Bins, plan: Layout, set: u16, size: u16) {
  require gaps.are_right(bins, plan)

  head = gaps.chains.head(set, size)
  claim head == 0
    or (0 < head < min(plan.record_count, 1 << 32)
      and gaps.is_in(set, head)
      and gaps.size(head) == size)
  claim if size < plan.exact_sizes {
    head == bins.root.at(bin_count * set + size)
      and (head == 0 or bins.previous_equal.at(head) == 0)
  }
}

pub proof fn at_spot(gaps: Gaps, bins: Bins, plan: Layout, spot: Spot) {
  require gaps.are_right(bins, plan)

  (node, size) = (gaps.tries.node(spot), gaps.tries.shape.size(spot))
  links = if spot.path == 1 { bins.root } else { bins.child }
  claim gaps.tries.shape.is_right(), (node == 0) == (size == 0)
  claim if gaps.tries.has_link(spot) { links.at(gaps.tries.link(spot, plan.exact_sizes)) == node }
  claim if node != 0 {
    0 < node < min(plan.record_count, 1 << 32)
      and gaps.is_in(spot.set, node)
      and gaps.size(node) == size
      and node == gaps.chains.head(spot.set, size)
      and 0 <= spot.set <= 65_535
      and plan.exact_sizes <= size <= 65_535
      and spot.suits(size)
      and bins.previous_equal.at(node) == gaps.tries.fork(spot)
      and 1 <= gaps.tries.fork(spot) <= plan.last_fork
  }
}

// The changes that gap_set makes. Each has a lemma, which says that it keeps the tables right.

pub spec fn Gaps.chained(self, record: Int, set: Int, size: Int) -> Gaps {
  Gaps { chains: @chains.plus(record, set, size), tries: @tries }
}

pub proof fn inserting_small(
  gaps: Gaps,
  was: Bins,
  now: Bins,
  plan: Layout,
  record: u32,
  set: u16,
  size: u16,
) {
  head = gaps.chains.head(set, size)
  after = if head == 0 { 0 } else { was.next_equal.at(head) }
  root = if head == 0 { was.root.put(bin_count * set + size, record) } else { was.root }
  next = if head == 0 { was.next_equal } else { was.next_equal.put(head, record) }
  changed = gaps.chained(record, set, size)

  require gaps.are_right(was, plan),
    0 < record < plan.record_count,
    gaps.size(record) <= 0,
    size < plan.exact_sizes
  require now == Bins {
    ..was,
    root: root.put(bin_count * set, 0),
    next_equal: next.put(record, after),
    previous_equal: was.previous_equal.put(record, head).put(after, record),
  }

  claim changed.are_right(now, plan)

  at_head(gaps, was, plan, set, size)
  at_record(gaps, was, plan, u32(head))
  linking(gaps.chains, was, now, plan.record_count, record, set, size)
  tries.other_roots(gaps.tries, was, now, plan.exact_sizes, set)

  prove changed.roots_are_heads(now.root, now.previous_equal, plan.exact_sizes)
}

pub proof fn inserting_equal(
  gaps: Gaps,
  was: Bins,
  now: Bins,
  plan: Layout,
  record: u32,
  set: u16,
  size: u16,
) {
  head = gaps.chains.head(set, size)
  after = was.next_equal.at(head)
  changed = gaps.chained(record, set, size)

  require gaps.are_right(was, plan),
    0 < record < plan.record_count,
    gaps.size(record) <= 0,
    head != 0
  require now == Bins {
    ..was,
    next_equal: was.next_equal.put(record, after).put(head, record),
    previous_equal: was.previous_equal.put(record, head).put(after, record),
  }

  claim changed.are_right(now, plan)

  at_head(gaps, was, plan, set, size)
  at_record(gaps, was, plan, u32(head))
  linking(gaps.chains, was, now, plan.record_count, record, set, size)
  prove changed.nodes_are_heads(now.previous_equal, plan.exact_sizes)

  prove changed.roots_are_heads(now.root, now.previous_equal, plan.exact_sizes)
}

pub spec fn Gaps.planted(self, record: Int, spot: Spot, size: Int) -> Gaps {
  Gaps { chains: @chains.plus(record, spot.set, size), tries: @tries.planted(spot, record, size) }
}

pub proof fn inserting_node(
  gaps: Gaps,
  was: Bins,
  now: Bins,
  plan: Layout,
  record: u32,
  spot: Spot,
  size: u16,
) {
  fork = gaps.tries.pool.next()
  ready = Bins {
    ..was,
    child: fork_taken(was.child),
    next_equal: was.next_equal.put(record, 0),
    previous_equal: was.previous_equal.put(record, fork),
  }

  changed = gaps.planted(record, spot, size)

  require gaps.are_right(was, plan),
    0 < record < plan.record_count,
    gaps.size(record) <= 0,
    size >= plan.exact_sizes
  require gaps.tries.has_link(spot),
    gaps.tries.node(spot) == 0,
    spot.suits(size),
    not gaps.has_size(spot.set, size)
  require fork <= plan.last_fork,
    fork < 1 << 32,
    now == gaps.tries.linked(ready, plan.exact_sizes, spot, record)

  claim changed.are_right(now, plan)

  linking(gaps.chains, was, now, plan.record_count, record, u16(spot.set), size)
  planting(gaps.tries, was, plan.exact_sizes, spot, record, size)
  prove every set: u16 {
    every small in 0..plan.exact_sizes {
      now.root.at(bin_count * set + small) == was.root.at(bin_count * set + small)
    }
  }

  prove now.previous_equal == ready.previous_equal
  planted_heads(gaps, was.previous_equal, plan, record, spot, size)
  small_heads_stay(gaps, changed, was, now, plan, u32(record))
}

pub spec fn Gaps.unchained(self, record: Int, after: Int, size: Int) -> Gaps {
  Gaps { chains: @chains.minus(record, after, size), tries: @tries }
}

pub proof fn removing_small(
  gaps: Gaps,
  was: Bins,
  now: Bins,
  plan: Layout,
  record: u32,
  set: u16,
  size: u16,
) {
  (before, after) = (was.previous_equal.at(record), was.next_equal.at(record))
  root = if before == 0 { was.root.put(bin_count * set + size, after) } else { was.root }
  next_equal = if before == 0 { was.next_equal } else { was.next_equal.put(before, after) }
  changed = gaps.unchained(record, after, removed)

  require gaps.are_right(was, plan),
    record != 0,
    gaps.size(record) == size,
    size < plan.exact_sizes,
    size == 0 or gaps.set(record) == set
  require now
    == Bins { ..was, root, next_equal, previous_equal: was.previous_equal.put(after, before) }

  claim changed.are_right(now, plan)

  at_head(gaps, was, plan, set, size)
  at_record(gaps, was, plan, record)
  unfold gaps.are_right(was, plan)
  unlinking(gaps.chains, was, now, plan.record_count, record, removed)
  tries.other_roots(gaps.tries, was, now, plan.exact_sizes, set)
  prove changed.nodes_are_heads(now.previous_equal, plan.exact_sizes) by {
    unfold gaps.nodes_are_heads(was.previous_equal, plan.exact_sizes)
    unfold changed.nodes_are_heads(now.previous_equal, plan.exact_sizes)
  }

  prove changed.roots_are_heads(now.root, now.previous_equal, plan.exact_sizes) by {
    unfold gaps.roots_are_heads(was.root, was.previous_equal, plan.exact_sizes)
    unfold changed.roots_are_heads(now.root, now.previous_equal, plan.exact_sizes)
  }

  unfold changed.are_right(now, plan)
}

pub proof fn taking_small(
  gaps: Gaps,
  was: Bins,
  now: Bins,
  plan: Layout,
  record: u32,
  set: u16,
  size: u16,
) {
  after = was.next_equal.at(record)
  changed = gaps.unchained(record, after, 0)

  require gaps.are_right(was, plan),
    record != 0,
    record == gaps.chains.head(set, size),
    size < plan.exact_sizes
  require now == Bins {
    ..was,
    root: was.root.put(bin_count * set + size, after),
    next_equal: was.next_equal.put(record, 0),
    previous_equal: was.previous_equal.put(after, 0),
  }

  claim changed.are_right(now, plan)

  at_head(gaps, was, plan, set, size)
  at_record(gaps, was, plan, record)
  unfold gaps.are_right(was, plan)
  unlinking(gaps.chains, was, now, plan.record_count, record, 0)
  tries.other_roots(gaps.tries, was, now, plan.exact_sizes, set)
  prove changed.nodes_are_heads(now.previous_equal, plan.exact_sizes) by {
    unfold changed.nodes_are_heads(now.previous_equal, plan.exact_sizes)
  }

  prove changed.roots_are_heads(now.root, now.previous_equal, plan.exact_sizes)
}

pub proof fn removing_equal(gaps: Gaps, was: Bins, now: Bins, plan: Layout, record: u32) {
  (before, after) = (was.previous_equal.at(record), was.next_equal.at(record))
  changed = gaps.unchained(record, after, removed)

  require gaps.are_right(was, plan), gaps.size(record) > 0, record != gaps.chains.head_of(record)
  require now == Bins {
    ..was,
    next_equal: was.next_equal.put(before, after),
    previous_equal: was.previous_equal.put(after, before),
  }

  claim changed.are_right(now, plan)

  at_record(gaps, was, plan, record)
  unfold gaps.are_right(was, plan)
  unlinking(gaps.chains, was, now, plan.record_count, record, removed)
  prove changed.nodes_are_heads(now.previous_equal, plan.exact_sizes) by {
    unfold gaps.nodes_are_heads(was.previous_equal, plan.exact_sizes)
  }

  prove changed.roots_are_heads(now.root, now.previous_equal, plan.exact_sizes) by {
    unfold gaps.roots_are_heads(was.root, was.previous_equal, plan.exact_sizes)
  }

  unfold changed.are_right(now, plan)
}

// The next record of the same size takes a node's place.
pub spec fn Gaps.succeeded(self, spot: Spot, heir: Int) -> Gaps {
  Gaps {
    chains: @chains.minus(@tries.node(spot), heir, removed),
    tries: @tries.replaced(spot, heir, @tries.shape.size(spot)),
  }
}

pub proof fn removing_head(
  gaps: Gaps,
  was: Bins,
  now: Bins,
  plan: Layout,
  record: u32,
  spot: Spot,
) {
  heir = was.next_equal.at(record)
  ready = Bins {
    ..was,
    previous_equal: was.previous_equal.put(heir, was.previous_equal.at(record)),
  }

  changed = gaps.succeeded(spot, heir)

  require gaps.are_right(was, plan),
    gaps.tries.has_link(spot),
    record == gaps.tries.node(spot),
    record != 0,
    heir != 0
  require now == gaps.tries.linked(ready, plan.exact_sizes, spot, heir)

  claim changed.are_right(now, plan)

  at_spot(gaps, was, plan, spot)
  at_record(gaps, was, plan, record)
  unlinking(gaps.chains, was, now, plan.record_count, record, removed)
  replacing(gaps.tries, was, plan.exact_sizes, spot, heir, u16(gaps.size(record)))
  succeeded_heads(gaps, was.previous_equal, plan, spot, u32(heir))
  prove now.previous_equal == ready.previous_equal
  prove changed.roots_are_heads(now.root, now.previous_equal, plan.exact_sizes)
}

pub spec fn Gaps.is_leaf(self, spot: Spot) -> Bool {
  @tries.has_link(spot)
    and @tries.node(spot) != 0
    and @tries.node(spot.child(0)) == 0
    and @tries.node(spot.child(1)) == 0
}

pub spec fn Gaps.detached(self, bins: Bins, plan: Layout, leaf: Spot) -> Bins {
  cut = @tries.linked(bins, plan.exact_sizes, leaf, 0)
  Bins { ..cut, child: fork_given_back(cut.child, @tries.fork(leaf)) }
}

// A leaf takes the place of the last record of a size, unless it's that record.
pub spec fn Gaps.pruned(self, spot: Spot, leaf: Spot) -> Gaps {
  rest = @tries.pruned(leaf)
  Gaps {
    chains: @chains.minus(@tries.node(spot), 0, removed),
    tries: if leaf == spot {
      rest
    } else {
      rest.replaced(spot, @tries.node(leaf), @tries.shape.size(leaf))
    },
  }
}

pub proof fn removing_leaf(
  gaps: Gaps,
  was: Bins,
  now: Bins,
  plan: Layout,
  record: u32,
  spot: Spot,
) {
  changed = gaps.pruned(spot, spot)

  require gaps.are_right(was, plan),
    gaps.is_leaf(spot),
    record == gaps.tries.node(spot),
    was.next_equal.at(record) == 0
  require now == gaps.detached(was, plan, spot)

  claim changed.are_right(now, plan)

  at_spot(gaps, was, plan, spot)
  unlinking(gaps.chains, was, now, plan.record_count, record, removed)
  pruning(gaps.tries, was, plan.exact_sizes, spot)
  putting(gaps.tries.shape, spot, 0)
  shape.sizes_differ(gaps.tries.shape, spot)
  prove changed.nodes_are_heads(now.previous_equal, plan.exact_sizes)

  prove changed.roots_are_heads(now.root, now.previous_equal, plan.exact_sizes)
}

pub proof fn removing_node(
  gaps: Gaps,
  was: Bins,
  now: Bins,
  plan: Layout,
  record: u32,
  spot: Spot,
  leaf: Spot,
) {
  (heir, size) = (gaps.tries.node(leaf), gaps.tries.shape.size(leaf))
  (rest, cut) = (gaps.tries.pruned(leaf), gaps.detached(was, plan, leaf))
  ready = Bins {
    ..cut,
    previous_equal: was.previous_equal.put(heir, was.previous_equal.at(record)),
  }

  changed = Gaps {
    chains: gaps.chains.minus(record, 0, removed),
    tries: rest.replaced(spot, heir, size),
  }

  require gaps.are_right(was, plan),
    gaps.tries.has_link(spot),
    record == gaps.tries.node(spot),
    record != 0,
    was.next_equal.at(record) == 0
  require gaps.is_leaf(leaf), leaf.set == spot.set, leaf.level < spot.level, spot.suits(size)
  require now == gaps.tries.linked(ready, plan.exact_sizes, spot, heir)

  claim gaps.pruned(spot, leaf).are_right(now, plan)

  at_spot(gaps, was, plan, spot)
  at_spot(gaps, was, plan, leaf)
  unlinking(gaps.chains, was, now, plan.record_count, record, removed)
  pruning(gaps.tries, was, plan.exact_sizes, leaf)
  putting(gaps.tries.shape, leaf, 0)
  replacing(rest, cut, plan.exact_sizes, spot, heir, u16(size))
  prove every set: u16 {
    every small in 0..plan.exact_sizes {
      now.root.at(bin_count * set + small) == was.root.at(bin_count * set + small)
    }
  }

  prove now.previous_equal == ready.previous_equal
  moved_heads(gaps, was.previous_equal, plan, spot, leaf)
  small_heads_stay(gaps, changed, was, now, plan, u32(heir))
}

proof fn small_heads_stay(
  gaps: Gaps,
  changed: Gaps,
  was: Bins,
  now: Bins,
  plan: Layout,
  node: u32,
) {
  require gaps.roots_are_heads(was.root, was.previous_equal, plan.exact_sizes),
    gaps.chains.have_heads(plan.record_count)
  require not 0 < gaps.size(node) < plan.exact_sizes
  require every r: u32 {
    r == node or now.previous_equal.at(r) == was.previous_equal.at(r)
  }

  require every set: u16 {
    every small in 0..plan.exact_sizes {
      now.root.at(bin_count * set + small) == was.root.at(bin_count * set + small)
    }
  }

  require every set: u16 {
    every small in 0..plan.exact_sizes {
      changed.chains.head(set, small) == gaps.chains.head(set, small)
    }
  }

  claim changed.roots_are_heads(now.root, now.previous_equal, plan.exact_sizes)
}

proof fn planted_heads(
  gaps: Gaps,
  previous: Column,
  plan: Layout,
  record: u32,
  spot: Spot,
  size: u16,
) {
  (changed, now) = (gaps.planted(record, spot, size), previous.put(record, gaps.tries.pool.next()))

  require gaps.nodes_are_heads(previous, plan.exact_sizes),
    gaps.chains.have_heads(plan.record_count),
    gaps.tries.shape.is_right()
  require record != 0, gaps.size(record) <= 0, size >= plan.exact_sizes, gaps.tries.has_link(spot)
  require gaps.tries.shape.size(spot) == 0, spot.suits(size), not gaps.has_size(spot.set, size)

  claim changed.nodes_are_heads(now, plan.exact_sizes)

  unfold gaps.nodes_are_heads(previous, plan.exact_sizes)
  putting(gaps.tries.shape, spot, size)
  unfold changed.nodes_are_heads(now, plan.exact_sizes)
}

proof fn succeeded_heads(gaps: Gaps, previous: Column, plan: Layout, spot: Spot, heir: u32) {
  (was, size) = (gaps.tries.shape, gaps.tries.shape.size(spot))

  require gaps.nodes_are_heads(previous, plan.exact_sizes),
    gaps.chains.have_heads(plan.record_count),
    was.is_right()
  require was.is_reached(spot),
    0 < size <= 65_535,
    spot.suits(size),
    gaps.has_gap(spot.set, heir, size)

  claim gaps.succeeded(spot, heir)
    .nodes_are_heads(previous.put(heir, gaps.tries.fork(spot)), plan.exact_sizes)

  putting(was, spot, u16(size))
  shape.sizes_differ(was, spot)
}

proof fn moved_heads(gaps: Gaps, previous: Column, plan: Layout, spot: Spot, leaf: Spot) {
  (heir, size, was) = (gaps.tries.node(leaf), gaps.tries.shape.size(leaf), gaps.tries.shape)
  changed = Gaps {
    chains: gaps.chains.minus(gaps.tries.node(spot), 0, removed),
    tries: gaps.tries.pruned(leaf).replaced(spot, heir, size),
  }

  now = previous.put(heir, gaps.tries.fork(spot))

  require gaps.nodes_are_heads(previous, plan.exact_sizes),
    gaps.chains.have_heads(plan.record_count),
    was.is_right()
  require was.is_reached(spot), was.is_reached(leaf), was.size(spot) != 0, 0 < size <= 65_535
  require was.size(leaf.child(0)) == 0,
    was.size(leaf.child(1)) == 0,
    leaf.set == spot.set,
    leaf.level < spot.level,
    spot.suits(size)

  claim changed.nodes_are_heads(now, plan.exact_sizes)

  shape.sizes_differ(was, leaf)
  putting(was, leaf, 0)
  putting(was.put(leaf, 0), spot, u16(size))
}

pub spec fn Gaps.zeroed(self, record: Int) -> Gaps {
  Gaps { chains: Chains { ..@chains, size: @chains.size.put(record, 0) }, tries: @tries }
}

pub proof fn zeroing(gaps: Gaps, was: Bins, plan: Layout, record: u32) {
  now = Bins {
    ..was,
    previous_equal: was.previous_equal.put(record, 0),
    next_equal: was.next_equal.put(record, 0),
  }

  changed = gaps.zeroed(record)

  require gaps.are_right(was, plan), gaps.size(record) == removed

  claim changed.are_right(now, plan)

  clearing(gaps.chains, was, plan.record_count, record)
}
