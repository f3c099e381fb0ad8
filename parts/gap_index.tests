import ./records { record_size, set_gap, set_measure }

// An index in which record i + 1 has the i'th (height, width).
fn index_of(rows: u16, gaps: [(Int, Int)]) -> (GapIndex, List<u8>) {
  capacity = Capacity { width: 65_535, rows, shelves: gaps.size, gaps: gaps.size }
  var index = GapIndex.new((gaps.size + 1) * record_size, capacity, 52)
  var memory = List.filled(index.end, u8(0))
  for i, (height, width) in gaps {
    set_measure(edit memory, u32(i + 1), :shelf_height, u16(height))
    set_gap(edit memory, u32(i + 1), u16(width))
    index.insert(edit memory, u32(i + 1))
  }

  (index, memory)
}

test "the lowest shelf with room wins, and then the narrowest gap" {
  (index, memory) = index_of(1000, [(10, 5), (63, 90), (63, 20), (64, 100), (700, 300)])
  expect index.best_fit(Reserved { memory }, 5, 1, 65_535) == 1
  expect index.best_fit(Reserved { memory }, 6, 1, 65_535) == 3
  expect index.best_fit(Reserved { memory }, 21, 63, 65_535) == 2
  expect index.best_fit(Reserved { memory }, 5, 64, 65_535) == 4
  expect index.best_fit(Reserved { memory }, 101, 11, 700) == 5
  expect index.best_fit(Reserved { memory }, 101, 11, 699) == no_record
  expect index.best_fit(Reserved { memory }, 301, 1, 65_535) == no_record
}

test "empty shelves are kept apart from gaps, and a gap of nothing isn't kept" {
  (index, memory) = index_of(100, [(0, 30), (0, 12), (8, 11), (5, 0)])
  expect index.best_empty_shelf(Reserved { memory }, 10) == 2
  expect index.best_empty_shelf(Reserved { memory }, 13) == 1
  expect index.best_empty_shelf(Reserved { memory }, 31) == no_record
  expect index.best_fit(Reserved { memory }, 12, 1, 100) == no_record
  expect index.sets_started == 2
}

test "there's a set for as many heights as can fit at once" {
  heights = each(1, 2, 3, 10, 361)
  gaps = List.filled_by(heights + 1, height => (height, 65_535 - height))
  (index, memory) = index_of(u16(heights * (heights + 1) / 2), gaps)
  expect index.sets + index.sets_started * index.set_size
    <= index.set_numbers - gaps.size * fork_size
  for height in 1..=heights {
    expect index.best_fit(Reserved { memory }, 1, u16(height), 65_535) == height + 1
  }
}

test "a height that has no gaps left gives its set to the next" {
  (first_index, first_memory) = index_of(200, [(1, 7)])
  var index = copy first_index, memory = copy first_memory
  for height in 2..=200 {
    index.remove(edit memory, 1)
    expect index.best_fit(Reserved { memory }, 1, 1, 200) == no_record
    set_measure(edit memory, 1, :shelf_height, u16(height))
    index.insert(edit memory, 1)
    expect index.best_fit(Reserved { memory }, 7, 1, 200) == 1
  }

  expect index.sets_started == 1
}
