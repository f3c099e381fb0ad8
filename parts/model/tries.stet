// What it means for the roots and forks to spell out the tries, and why each change keeps them so.
import ../layout { bin_count, most_exact_sizes }
import ./columns { Bins, Column }
import ./grid { Grid }
import ./pool { Pool }
import ./shape { Shape, Spot, putting }

// The record and the fork at each spot.
pub spec data Tries {
  shape: Shape = Shape {},
  nodes: Grid = Grid.new(),
  forks: Grid = Grid.new(),
  pool: Pool = Pool {},
}

pub spec fn Tries.node(self, spot: Spot) -> Int { @nodes.at(spot.set, spot.level, spot.path) }

pub spec fn Tries.fork(self, spot: Spot) -> Int { @forks.at(spot.set, spot.level, spot.path) }

spec fn Tries.have_roots(self, root: Column, exact_sizes: Int) -> Bool {
  every set: u16 {
    every level in 4..16 {
      @node(Spot { set, level, path: 1 }) == root.at(bin_count * set + exact_sizes + level - 4)
    }
  }
}

spec fn Tries.have_children(self, child: Column) -> Bool {
  every spot: Spot {
    fork = @fork(spot)
    (@node(spot) == 0) == (@shape.size(spot) == 0)
      and (@node(spot) == 0
        or (@pool.is_used(fork)
          and child.at(2 * fork) == @node(spot.child(0))
          and child.at(2 * fork + 1) == @node(spot.child(1))))
  }
}

spec fn Tries.share_no_fork(self) -> Bool {
  every a: Spot {
    every b: Spot {
      if @node(a) != 0 and @node(b) != 0 and @fork(a) == @fork(b) { a == b }
    }
  }
}

spec fn lists_spares(pool: Pool, child: Column) -> Bool {
  pool.is_right()
    and child.at(0) == pool.top()
    and child.at(1) == pool.last
    and (every i in 1..pool.spare_count + 1 {
      child.at(2 * pool.spares.at(i)) == pool.spares.at(i - 1)
        and child.at(2 * pool.spares.at(i) + 1) == 0
    })
    and every i: Int { i < 2 * pool.last + 2 or child.at(i) == 0 }
}

pub spec fn Tries.are_right(self, root: Column, child: Column, exact_sizes: Int) -> Bool {
  opaque
  @shape.is_right()
    and @have_roots(root, exact_sizes)
    and @have_children(child)
    and @share_no_fork()
    and lists_spares(@pool, child)
}

// Whether a link leads to this spot, from a set's root or from a fork.
pub spec fn Tries.has_link(self, spot: Spot) -> Bool {
  0 <= spot.set <= 65_535 and @shape.is_reached(spot) and (spot.path > 1 or 4 <= spot.level < 16)
}

// That link's index among the roots or the children.
pub spec fn Tries.link(self, spot: Spot, exact_sizes: Int) -> Int {
  if spot.path == 1 {
    bin_count * spot.set + exact_sizes + spot.level - 4
  } else {
    2 * @fork(spot.parent()) + spot.path % 2
  }
}

pub spec fn Tries.linked(self, bins: Bins, exact_sizes: Int, spot: Spot, node: Int) -> Bins {
  at = @link(spot, exact_sizes)
  if spot.path == 1 {
    Bins { ..bins, root: bins.root.put(at, node) }
  } else {
    Bins { ..bins, child: bins.child.put(at, node) }
  }
}

pub spec fn Tries.replaced(self, spot: Spot, node: Int, size: Int) -> Tries {
  Tries {
    ..self,
    shape: @shape.put(spot, size),
    nodes: @nodes.put(spot.set, spot.level, spot.path, node),
  }
}

pub spec fn Tries.planted(self, spot: Spot, node: Int, size: Int) -> Tries {
  Tries {
    ..@replaced(spot, node, size),
    forks: @forks.put(spot.set, spot.level, spot.path, @pool.next()),
    pool: @pool.taken(),
  }
}

pub spec fn Tries.pruned(self, spot: Spot) -> Tries {
  Tries { ..@replaced(spot, 0, 0), pool: @pool.given_back(@fork(spot)) }
}

pub spec fn fork_taken(child: Column) -> Column {
  spare = child.at(0)
  if spare == 0 {
    child.put(1, child.at(1) + 1)
  } else {
    child.put(0, child.at(2 * spare)).put(2 * spare, 0)
  }
}

pub spec fn fork_given_back(child: Column, fork: Int) -> Column {
  child.put(2 * fork, child.at(0)).put(0, fork)
}

pub proof fn zeros_are_right(root: Column, child: Column, exact_sizes: Size) {
  require every i: Int { root.at(i) == 0 }, every i: Int { child.at(i) == 0 }
  claim Tries {}.are_right(root, child, exact_sizes)
}

pub proof fn spare_forks(tries: Tries, bins: Bins, exact_sizes: Int) {
  require tries.are_right(bins.root, bins.child, exact_sizes)
  claim tries.shape.is_right()
  claim 0 <= bins.child.at(0) <= tries.pool.last,
    bins.child.at(0) == tries.pool.top(),
    bins.child.at(1) == tries.pool.last
  claim (bins.child.at(0) == 0) == (tries.pool.spare_count <= 0)
}

pub proof fn following(tries: Tries, bins: Bins, exact_sizes: Int, spot: Spot) {
  require tries.are_right(bins.root, bins.child, exact_sizes)

  links = if spot.path == 1 { bins.root } else { bins.child }
  claim tries.shape.is_right(), (tries.node(spot) == 0) == (tries.shape.size(spot) == 0)
  claim if tries.has_link(spot) { links.at(tries.link(spot, exact_sizes)) == tries.node(spot) }
  claim if tries.node(spot) != 0 { tries.pool.is_used(tries.fork(spot)) }
}

pub proof fn replacing(
  tries: Tries,
  bins: Bins,
  exact_sizes: Size,
  spot: Spot,
  node: Int,
  size: u16,
) {
  require tries.are_right(bins.root, bins.child, exact_sizes), tries.has_link(spot)
  require tries.node(spot) != 0, node != 0, size != 0, spot.suits(size)
  require size == tries.shape.size(spot) or not tries.shape.has(spot.set, size)

  (changed, now) = (tries.replaced(spot, node, size), tries.linked(bins, exact_sizes, spot, node))
  claim changed.are_right(now.root, now.child, exact_sizes)

  following(tries, bins, exact_sizes, spot)
  following(tries, bins, exact_sizes, spot.parent())
  prove changed.shape.is_right() by { putting(tries.shape, spot, size) }
  prove changed.have_roots(now.root, exact_sizes)
  prove changed.have_children(now.child)
  prove changed.share_no_fork()
  prove lists_spares(changed.pool, now.child)
}

pub proof fn planting(
  tries: Tries,
  bins: Bins,
  exact_sizes: Size,
  spot: Spot,
  node: Int,
  size: u16,
) {
  require tries.are_right(bins.root, bins.child, exact_sizes), tries.has_link(spot)
  require tries.node(spot) == 0, node != 0, size != 0, spot.suits(size)
  require not tries.shape.has(spot.set, size), tries.pool.next() < 1 << 32

  changed = tries.planted(spot, node, size)
  now = tries.linked(Bins { ..bins, child: fork_taken(bins.child) }, exact_sizes, spot, node)
  claim changed.are_right(now.root, now.child, exact_sizes)

  prove tries.node(spot.child(0)) == 0 and tries.node(spot.child(1)) == 0 by {
    following(tries, bins, exact_sizes, spot)
    following(tries, bins, exact_sizes, spot.child(0))
    following(tries, bins, exact_sizes, spot.child(1))
    unfold tries.shape.is_right()
  }

  spare_forks(tries, bins, exact_sizes)
  following(tries, bins, exact_sizes, spot)
  following(tries, bins, exact_sizes, spot.parent())
  prove changed.shape.is_right() by { putting(tries.shape, spot, size) }
  unfold tries.are_right(bins.root, bins.child, exact_sizes)
  prove changed.have_roots(now.root, exact_sizes)
  prove changed.have_children(now.child) by { cases spot.path == 1 }
  prove changed.share_no_fork()
  prove lists_spares(changed.pool, now.child)
  unfold changed.are_right(now.root, now.child, exact_sizes)
}

pub proof fn pruning(tries: Tries, bins: Bins, exact_sizes: Size, spot: Spot) {
  require tries.are_right(bins.root, bins.child, exact_sizes), tries.has_link(spot)
  require tries.node(spot) != 0, tries.node(spot.child(0)) == 0, tries.node(spot.child(1)) == 0

  (changed, cut) = (tries.pruned(spot), tries.linked(bins, exact_sizes, spot, 0))
  now = Bins { ..cut, child: fork_given_back(cut.child, tries.fork(spot)) }
  claim changed.are_right(now.root, now.child, exact_sizes)

  following(tries, bins, exact_sizes, spot.child(0))
  following(tries, bins, exact_sizes, spot.child(1))
  following(tries, bins, exact_sizes, spot)
  following(tries, bins, exact_sizes, spot.parent())
  prove changed.shape.is_right() by { putting(tries.shape, spot, 0) }
  unfold tries.are_right(bins.root, bins.child, exact_sizes)
  prove changed.have_roots(now.root, exact_sizes)
  prove changed.have_children(now.child) by { cases spot.path == 1 }
  prove changed.share_no_fork()
  prove lists_spares(changed.pool, now.child)
  unfold changed.are_right(now.root, now.child, exact_sizes)
}

// The roots of a set's small sizes aren't the tries' concern.
pub proof fn other_roots(tries: Tries, was: Bins, now: Bins, exact_sizes: Size, set: u16) {
  require tries.are_right(was.root, was.child, exact_sizes),
    now.child == was.child,
    exact_sizes <= most_exact_sizes
  require every i: u32 {
    0 <= i - bin_count * set < exact_sizes or now.root.at(i) == was.root.at(i)
  }

  claim tries.are_right(now.root, now.child, exact_sizes)
}
