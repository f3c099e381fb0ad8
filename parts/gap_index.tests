import ./records { no_record, panic_of, set_gap }

type Trial { index: GapIndex, memory: List<u8> }

// An index in which record i + 1 has the i'th (height, width), on a shelf of its own. One more
// record has no gap.
fn Trial.new(rows: u16, gaps: [(Int, Int)]) -> Trial {
  capacity = Capacity { width: 65_535, rows, shelves: u16(gaps.size), gaps: gaps.size + 1 }
  index = GapIndex.new(capacity, 52)
  var trial = Trial { index, memory: List.filled(index.layout().end, u8(0)) }
  for i, (height, width) in gaps { trial.add(u32(i + 1), u16(height), u16(width)) }
  trial
}

fn Trial.add(edit self, record: Record, height: u16, width: u16) {
  set = if height == 0 { empty_shelves } else { @index.add_shelf(edit @memory, height) }
  set_gap(edit @memory, record, width)
  @index.insert(edit @memory, set, record, width)
}

fn Trial.drop_shelf(edit self, record: Record, height: u16, width: u16) {
  nothing = Gap { record: u32(@index.layout().record_count - 1), size: 0 }
  @index.remove_shelf(edit @memory, height, Gap { record, size: width }, nothing)
}

fn Trial.find(self, width: u16, height: u16) -> Record {
  shortest =
    @index.shortest_with_room(Reserved { memory: @memory }, width, height) else return no_record
  @best_fit(@index.set_for(@memory, shortest), width)
}

fn Trial.find_empty_shelf(self, height: u16) -> Record {
  if height > @index.widest_gap(@memory, empty_shelves) { return no_record }
  @best_fit(empty_shelves, height)
}

fn Trial.best_fit(self, set: SetNumber, size: u16) -> Record {
  var scratch = copy @memory, index = copy @index
  index.take_best_fit(edit scratch, set, size).0
}

test "the shortest shelf with room wins, and then the narrowest gap" {
  trial = Trial(1000, [(10, 5), (63, 90), (63, 20), (64, 100), (700, 300)])
  expect trial.find(5, 1) == 1
  expect trial.find(6, 1) == 3
  expect trial.find(21, 63) == 2
  expect trial.find(5, 64) == 4
  expect trial.find(101, 11) == 5
  expect trial.find(101, 701) == no_record
  expect trial.find(301, 1) == no_record
}

test "heights are compared rightly at both ends of their range" {
  height = u16(each(1, 32_768, 65_535))
  trial = Trial(65_535, [(0, 9), (Int(height), 65_535)])
  expect trial.find(65_535, 1) == 2 and trial.find(1, height) == 2
  expect (trial.find(1, 65_535) == 2) == (height == 65_535)
}

test "empty shelves are kept apart from gaps, and a gap of nothing isn't found" {
  trial = Trial(100, [(0, 30), (0, 12), (8, 11), (5, 0)])
  expect trial.find_empty_shelf(10) == 2
  expect trial.find_empty_shelf(13) == 1
  expect trial.find_empty_shelf(31) == no_record
  expect trial.find(12, 1) == no_record
  expect trial.find(1, 1) == 3
}

test "there's a set for as many heights as can fit at once" {
  heights = each(1, 2, 3, 10, 15, 16, 361)
  gaps = List.filled_by(heights + 1, height => (height, 65_535 - height))
  rows = u16(heights * (heights + 1) / 2)
  trial = Trial(rows, gaps)
  expect trial.index.sets_started
    <= Capacity { width: 1, rows, shelves: u16(heights), gaps: 1 }.sets()
  for height in 1..=heights { expect trial.find(1, u16(height)) == height + 1 }
}

test "a shelf that goes takes its widest gap with it" {
  var trial = Trial(100, [(8, 70), (8, 65_535), (9, 80)])
  trial.drop_shelf(2, 8, 65_535)
  expect trial.find(70, 8) == 1 and trial.find(71, 8) == 3
}

test "a height that has no shelves left gives its set to the next" {
  var trial = Trial(200, [(1, 7)])
  for height in 2..=200 {
    trial.drop_shelf(1, u16(height - 1), 7)
    expect trial.find(1, 1) == no_record
    trial.add(1, u16(height), 7)
    expect trial.find(7, 1) == 1
  }

  expect trial.index.sets_started == 2
}

test "there are forks for as many wide gaps as the shelves can hold" {
  capacity = Capacity { width: 300, rows: 40, shelves: 40, gaps: 1000 }
  index = GapIndex.new(capacity, 52)
  var trial = Trial { index, memory: List.filled(index.layout().end, u8(0)) }

  // Five gaps of 52 fit across each shelf. Equal gaps would share a fork, so these all differ.
  for n in 0..200 { trial.add(u32(n + 1), u16(1 + n % 8), u16(52 + n / 8)) }
  expect trial.find(76, 8) == 200
}

test "a set too many panics before it can run into the next table" {
  message = panic_of(() => {
    var trial = Trial(100, [(1, 7), (2, 7)])
    _ = trial.index.add_shelf(edit trial.memory, 3)
  })

  expect message == "the table of sets is full"
}

test "so does a fork too many, even if the reserved rows go on" {
  message = panic_of(() => {
    index = GapIndex.new(Capacity { width: 60, rows: 1, shelves: 1, gaps: 2 }, 52)
    var trial = Trial { index, memory: List.filled(index.layout().end + 100, u8(0)) }
    trial.add(1, 1, 52)
    trial.add(2, 1, 53)
  })

  expect message == "the table of forks is full"
}

test "a merged gap is found in place of those that it replaces" {
  var trial = Trial(100, [(8, 10), (8, 70), (8, 60)])
  set = trial.index.set_for(trial.memory, 8)
  (before, after) = (Gap { record: 1, size: 10 }, Gap { record: 2, size: 70 })
  trial.index.merge(edit trial.memory, set, before, after, 85)
  set_gap(edit trial.memory, 1, 85)
  expect trial.find(1, 8) == 3 and trial.find(61, 8) == 1 and trial.find(86, 8) == no_record
}
