// What it means for the chains of equal gaps to be right, and why each change keeps them so.
import ./columns { Bins, Column }
import ./grid { Grid }

// The size of a record that has been removed, whose links may be anything.
pub const removed = -1

pub spec data Chains {
  // The set that each record is in, and the size that it was inserted with.
  set: Column = Column {},
  size: Column = Column {},
  // Ranks fall along a chain, which shows that it reaches all of its records.
  rank: Column = Column {},
  heads: Grid = Grid.new(),
}

// The first record in the chain of a size, or 0 if the set has no such gap.
pub spec fn Chains.head(self, set: Int, size: Int) -> Int { @heads.at(set, size, 0) }

pub spec fn Chains.head_of(self, record: Int) -> Int { @head(@set.at(record), @size.at(record)) }

pub spec fn Chains.are_equal(self, a: Int, b: Int) -> Bool {
  @size.at(a) > 0 and @size.at(a) == @size.at(b) and @set.at(a) == @set.at(b)
}

// The records are among the first `count`, and each chain that has any has a head.
pub spec fn Chains.have_heads(self, count: Int) -> Bool {
  @size.at(0) == 0
    and (every r: u32 {
      if @size.at(r) > 0 {
        r < count and @size.at(r) <= 65_535 and 0 <= @set.at(r) <= 65_535 and @head_of(r) != 0
      }
    })
    and every set: u16 {
      every size: u16 {
        head = @head(set, size)
        head == 0
          or (0 < head < 1 << 32 and size > 0 and @set.at(head) == set and @size.at(head) == size)
      }
    }
}

spec fn Chains.link_forward(self, previous: Column, next: Column) -> Bool {
  every r: u32 {
    after = next.at(r)
    if @size.at(r) > 0 and after != 0 {
      0 < after < 1 << 32
        and @are_equal(r, after)
        and @rank.at(after) < @rank.at(r)
        and previous.at(after) == r
        and after != @head_of(r)
    }
  }
}

spec fn Chains.link_back(self, previous: Column, next: Column) -> Bool {
  every r: u32 {
    before = previous.at(r)
    if @size.at(r) > 0 and r != @head_of(r) {
      0 < before < 1 << 32
        and @are_equal(r, before)
        and next.at(before) == r
        and @rank.at(r) < @rank.at(@head_of(r))
    }
  }
}

spec fn Chains.skip_nothing(self, next: Column) -> Bool {
  every a: u32 {
    every b: u32 {
      if @are_equal(a, b) and a != b and @rank.at(b) <= @rank.at(a) {
        @rank.at(b) < @rank.at(a) and next.at(a) != 0 and @rank.at(b) <= @rank.at(next.at(a))
      }
    }
  }
}

// A gap of size 0 is in no chain, and has no links.
spec fn Chains.leave_out_zeros(self, previous: Column, next: Column) -> Bool {
  every r: u32 {
    if r != 0 and @size.at(r) == 0 { previous.at(r) == 0 and next.at(r) == 0 }
  }
}

// It says nothing of a head's `previous_equal`, where a trie keeps a fork.
pub spec fn Chains.are_linked(self, previous: Column, next: Column) -> Bool {
  opaque
  @link_forward(previous, next)
    and @link_back(previous, next)
    and @skip_nothing(next)
    and @leave_out_zeros(previous, next)
}

pub spec fn Chains.are_right(self, bins: Bins, count: Int) -> Bool {
  @have_heads(count) and @are_linked(bins.previous_equal, bins.next_equal)
}

// A new record goes second in its chain.
pub spec fn Chains.plus(self, record: Int, set: Int, size: Int) -> Chains {
  head = @head(set, size)
  Chains {
    set: @set.put(record, set),
    size: @size.put(record, size),
    rank: @rank.put(record, @rank.at(head)).put(head, @rank.at(head) + 1),
    heads: @heads.put(set, size, 0, if head == 0 and size > 0 { record } else { head }),
  }
}

// `after` is the next record in the chain, and `size` is 0 or `removed`.
pub spec fn Chains.minus(self, record: Int, after: Int, size: Int) -> Chains {
  head = @head_of(record)
  Chains {
    ..self,
    size: @size.put(record, size),
    heads: @heads.put(
      @set.at(record),
      @size.at(record),
      0,
      if head == record { after } else { head },
    ),
  }
}

pub proof fn neighbors(chains: Chains, bins: Bins, count: Int, r: u32) {
  require chains.are_right(bins, count)

  (before, after) = (bins.previous_equal.at(r), bins.next_equal.at(r))
  claim if r != 0 and chains.size.at(r) == 0 { before == 0 and after == 0 }
  claim if chains.size.at(r) > 0 and after != 0 {
    0 < after < min(count, 1 << 32)
      and chains.are_equal(r, after)
      and after != r
      and after != chains.head_of(r)
  }

  claim if chains.size.at(r) > 0 and r != chains.head_of(r) {
    0 < before < min(count, 1 << 32) and chains.are_equal(r, before) and before != r
  }
}

pub proof fn linking(
  chains: Chains,
  was: Bins,
  now: Bins,
  count: Int,
  record: u32,
  set: u16,
  size: u16,
) {
  head = chains.head(set, size)
  after = if head == 0 { 0 } else { was.next_equal.at(head) }

  require chains.are_right(was, count), 0 < record < count, chains.size.at(record) <= 0
  require every r: u32 {
    r == 0
      or now.next_equal.at(r)
        == if r == record { after } else if r == head { record } else { was.next_equal.at(r) }
  }

  require every r: u32 {
    r == 0
      or r == record
      or now.previous_equal.at(r) == if r == after { record } else { was.previous_equal.at(r) }
  }

  require if head != 0 or size == 0 { now.previous_equal.at(record) == head }

  claim chains.plus(record, set, size).are_right(now, count)

  longer = chains.plus(record, set, size)
  prove longer.have_heads(count)
  neighbors(chains, was, count, u32(head))
  unfold chains.are_linked(was.previous_equal, was.next_equal)
  prove longer.link_forward(now.previous_equal, now.next_equal)
  prove longer.link_back(now.previous_equal, now.next_equal)
  prove longer.skip_nothing(now.next_equal)
  unfold longer.are_linked(now.previous_equal, now.next_equal)
}

pub proof fn unlinking(chains: Chains, was: Bins, now: Bins, count: Int, record: u32, size: Int) {
  before = if record == chains.head_of(record) { 0 } else { was.previous_equal.at(record) }
  after = was.next_equal.at(record)
  shorter = chains.minus(record, after, size)

  require chains.are_right(was, count), record != 0, chains.size.at(record) >= 0
  require size == removed
    or (size == 0 and now.previous_equal.at(record) == 0 and now.next_equal.at(record) == 0)
  require every r: u32 {
    r == 0
      or r == record
      or now.next_equal.at(r) == if r == before { after } else { was.next_equal.at(r) }
  }

  require every r: u32 {
    r == 0
      or r == record
      or (chains.size.at(r) > 0 and r == shorter.head_of(r))
      or now.previous_equal.at(r) == if r == after { before } else { was.previous_equal.at(r) }
  }

  claim shorter.are_right(now, count)

  neighbors(chains, was, count, record)
  prove shorter.have_heads(count)
  prove shorter.link_forward(now.previous_equal, now.next_equal)
  prove shorter.link_back(now.previous_equal, now.next_equal)
  prove shorter.skip_nothing(now.next_equal)
}

// Clearing a removed record's links gives it a gap of size 0.
pub proof fn clearing(chains: Chains, was: Bins, count: Int, record: u32) {
  now = Bins {
    ..was,
    previous_equal: was.previous_equal.put(record, 0),
    next_equal: was.next_equal.put(record, 0),
  }

  cleared = Chains { ..chains, size: chains.size.put(record, 0) }

  require chains.are_right(was, count), chains.size.at(record) == removed

  claim cleared.are_right(now, count)
}
