// A table of numbers for proofs, with three indexes. It reads as 0 wherever nothing has been put.

spec data Item { a: Int, b: Int, c: Int, value: Int }

pub spec type Grid { items: List<Item> }

pub spec fn Grid.at(self, a: Int, b: Int, c: Int) -> Int {
  opaque

  decreases @items.size

  item = @items.last() else return 0
  if item.a == a and item.b == b and item.c == c { return item.value }
  Grid { items: @items[..@items.size - 1] }.at(a, b, c)
}

pub spec fn Grid.new() -> Grid {
  opaque
  Grid { items: [] }
}

pub spec fn Grid.put(self, a: Int, b: Int, c: Int, value: Int) -> Grid {
  opaque
  Grid { items: @items + [Item { a, b, c, value }] }
}

pub proof fn starts_as_zeros(a: Int, b: Int, c: Int) {
  about Grid.new().at(a, b, c)
  claim Grid.new().at(a, b, c) == 0
}

pub proof fn put_changes_one(
  grid: Grid,
  a: Int,
  b: Int,
  c: Int,
  value: Int,
  x: Int,
  y: Int,
  z: Int,
) {
  about grid.put(a, b, c, value).at(x, y, z)
  claim grid.put(a, b, c, value).at(x, y, z)
    == if x == a and y == b and z == c { value } else { grid.at(x, y, z) }
}
