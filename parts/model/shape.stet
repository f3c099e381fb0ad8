// Which size is where in the tries, and why a search that follows a size's bits misses none.
import ./grid { Grid }

// A place in a set's tries, for a size whose bits above its lowest `level` are `path`.
pub spec data Spot { set: Int, level: Int, path: Int }

pub spec fn Spot.child(self, side: Int) -> Spot {
  Spot { set: @set, level: @level - 1, path: 2 * @path + side }
}

pub spec fn Spot.parent(self) -> Spot { Spot { set: @set, level: @level + 1, path: @path / 2 } }

pub spec fn high_bits(size: Int, level: Int) -> Int {
  opaque

  decreases level

  if level <= 0 { size } else { high_bits(size, level - 1) / 2 }
}

pub spec fn Spot.suits(self, size: Int) -> Bool {
  @level >= 0 and @path >= 1 and high_bits(size, @level) == @path
}

pub spec data Shape { sizes: Grid = Grid.new(), levels: Grid = Grid.new() }

// It's 0 if the spot is empty.
pub spec fn Shape.size(self, spot: Spot) -> Int { @sizes.at(spot.set, spot.level, spot.path) }

pub spec fn Shape.level(self, set: Int, size: Int) -> Int { @levels.at(set, size, 0) }

spec fn Shape.spot_of(self, set: Int, size: Int) -> Spot {
  Spot { set, level: @level(set, size), path: high_bits(size, @level(set, size)) }
}

pub spec fn Shape.has(self, set: Int, size: Int) -> Bool {
  opaque
  size != 0 and @size(@spot_of(set, size)) == size
}

// Whether a size is at a spot or below it.
pub spec fn Shape.holds(self, spot: Spot, size: Int) -> Bool {
  @has(spot.set, size) and spot.suits(size) and @level(spot.set, size) <= spot.level
}

pub spec fn Shape.is_reached(self, spot: Spot) -> Bool {
  spot.path == 1 or (spot.path > 1 and @size(spot.parent()) != 0)
}

pub spec fn Shape.is_right(self) -> Bool {
  opaque
  every spot: Spot {
    size = @size(spot)
    size == 0
      or (0 < size <= 65_535
        and spot.suits(size)
        and @level(spot.set, size) == spot.level
        and @is_reached(spot))
  }
}

// A size of 0 empties the spot.
pub spec fn Shape.put(self, spot: Spot, size: Int) -> Shape {
  Shape {
    sizes: @sizes.put(spot.set, spot.level, spot.path, size),
    levels: @levels.put(spot.set, size, 0, spot.level),
  }
}

pub proof fn high_bits_are_a_shift(size: u16, level: Int) {
  require 0 <= level <= 15
  decreases level
  claim high_bits(size, level) == size >> level

  if level > 0 { high_bits_are_a_shift(size, level - 1) }
}

proof fn high_bits_keep_order(a: Int, b: Int, level: Int) {
  require 0 <= a <= b
  decreases level
  claim 0 <= high_bits(a, level) <= high_bits(b, level)

  if level > 0 { high_bits_keep_order(a, b, level - 1) }
}

proof fn path_is_filled(shape: Shape, spot: Spot, size: u16) {
  require shape.is_right(), shape.holds(spot, size)
  decreases spot.level
  claim shape.size(spot) != 0
  claim size == shape.size(spot)
    or shape.holds(spot.child(0), size)
    or shape.holds(spot.child(1), size)

  if shape.level(spot.set, size) < spot.level {
    below = Spot { set: spot.set, level: spot.level - 1, path: high_bits(size, spot.level - 1) }
    path_is_filled(shape, below, size)
  }
}

// All that a search needs to know about a spot.
pub proof fn visit(shape: Shape, spot: Spot) {
  require shape.is_right(), spot.path >= 1

  (smaller, larger) = (spot.child(0), spot.child(1))
  claim if shape.size(spot) != 0 {
    0 < shape.size(spot) <= 65_535
      and shape.holds(spot, shape.size(spot))
      and shape.level(spot.set, shape.size(spot)) == spot.level
  }

  claim every size: u16 {
    shape.holds(spot, size)
      == (shape.size(spot) != 0
        and (size == shape.size(spot) or shape.holds(smaller, size) or shape.holds(larger, size)))
  }

  claim every size: u16 {
    if smaller.suits(size) or larger.suits(size) { spot.suits(size) }
  }

  claim every a: u16 {
    every b: u16 {
      if smaller.suits(a) and larger.suits(b) { a < b }
    }
  }

  prove every size: u16 {
    if shape.holds(spot, size) {
      shape.size(spot) != 0
        and (size == shape.size(spot) or shape.holds(smaller, size) or shape.holds(larger, size))
    }
  } by {
    path_is_filled(shape, spot, size)
  }

  prove every a: u16 {
    every b: u16 {
      if smaller.suits(a) and larger.suits(b) { a < b }
    }
  } by {
    if b <= a { high_bits_keep_order(b, a, smaller.level) }
  }
}

// A new size can go in any spot that suits it, and a leaf can be emptied.
pub proof fn putting(shape: Shape, spot: Spot, size: u16) {
  require shape.is_right(), shape.is_reached(spot)
  require if size == 0 {
    shape.size(spot.child(0)) == 0 and shape.size(spot.child(1)) == 0
  } else {
    spot.suits(size) and (size == shape.size(spot) or not shape.has(spot.set, size))
  }

  changed = shape.put(spot, size)
  claim changed.is_right()
  claim every set: u16 {
    every other: u16 {
      changed.has(set, other)
        == if set == spot.set and (other == size or other == shape.size(spot)) {
          other == size and size != 0
        } else {
          shape.has(set, other)
        }
    }
  }
}

pub proof fn sizes_differ(shape: Shape, spot: Spot) {
  require shape.is_right(), shape.size(spot) != 0
  claim every other: Spot {
    if other.set == spot.set and shape.size(other) == shape.size(spot) { other == spot }
  }
}
