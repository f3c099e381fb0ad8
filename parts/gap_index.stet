// Finds the lowest shelf with a wide enough gap, by keeping a gap_set for each height of shelf.
// The empty shelves are kept as the gaps of height 0.
import ./gap_set { ExactSizes, GapSets }
import ./gap_trie { fork_size }
import ./records { Record, Reserved, gap_size, measure, no_record }

// The addresses of the index's tables in `memory`, where they have to start as zeros.
pub type GapIndex {
  // A bit for each height, which is set if there are gaps of that height.
  bits: Size,
  word_count: Size,
  // For each height whose bit is set, the u16 number of its gap_set.
  set_numbers: Size,
  // The u16 numbers of the sets that have been given back.
  spares: Size,
  spare_count: Size = 0,
  sets: Size,
  set_size: Size,
  sets_started: Size = 0,
  gaps: GapSets,
  pub readonly end: Size,
}

// The most that an index will be asked to hold.
pub data Capacity { width: u16, rows: u16, shelves: Size, gaps: Size }

// Shelves of k different heights take at least k * (k + 1) / 2 rows, so few heights are in use at
// once. The extra set is for the empty shelves.
pub fn Capacity.sets(self) -> Size { min((2 * Int(@rows)).isqrt(), @shelves) + 1 }

// The most gaps that can be this large, across the shelves and down the atlas.
fn Capacity.gaps_of_at_least(self, size: ExactSizes) -> Size {
  min(@gaps, @shelves * (@width / size) + @rows / size)
}

// Lays an index out from `start`.
pub fn GapIndex.new(start: Size, capacity: Capacity, exact_sizes: ExactSizes) -> GapIndex {
  word_count = Int(capacity.rows) / 64 + 1
  set_size = gap_set.set_size(exact_sizes)
  sets = start + 8 * word_count
  forks = sets + capacity.sets() * set_size
  set_numbers = forks + capacity.gaps_of_at_least(exact_sizes) * fork_size
  spares = set_numbers + 2 * (Int(capacity.rows) + 1)
  gaps = GapSets.new(exact_sizes, forks)
  GapIndex {
    bits: start,
    word_count,
    set_numbers,
    spares,
    sets,
    set_size,
    gaps,
    end: spares + 2 * capacity.sets(),
  }
}

// Adds a record's gap, unless its size is 0.
pub inline fn GapIndex.insert(edit self, edit memory: [u8], record: Record) {
  size = gap_size(memory, record)
  if size == 0 { return }
  height = measure(memory, record, :shelf_height)
  if not @has_gaps(memory, height) { @open_set(edit memory, height) }
  @gaps.insert(edit memory, @set_of(memory, height), record, size)
}

// Undoes `insert`.
pub inline fn GapIndex.remove(edit self, edit memory: [u8], record: Record) {
  size = gap_size(memory, record)
  if size == 0 { return }
  height = measure(memory, record, :shelf_height)
  set = @set_of(memory, height)
  @gaps.remove(edit memory, set, record, size)
  if gap_set.is_empty(Reserved { memory }, set) { @close_set(edit memory, height) }
}

// Returns the record with the narrowest gap that fits, on the lowest shelves that have one, or
// no_record. It only looks at shelves whose height is from `lowest` to `highest`.
pub fn GapIndex.best_fit(self, rows: Reserved, width: u16, lowest: u16, highest: u16) -> Record {
  var wanted = u64.max_value() <<% (lowest % 64)
  for word in Int(lowest) / 64..min(Int(highest) / 64 + 1, @word_count) {
    var heights = rows.memory.load_le64(@bits + 8 * word) & wanted
    while heights != 0 {
      height = 64 * word + heights.trailing_zeros()
      if height > highest { return no_record }
      found = @gaps.best_fit(rows, @set_of(rows.memory, height), width)
      if found != no_record { return found }
      heights &= heights - 1
    }

    wanted = u64.max_value()
  }

  no_record
}

// Returns the record that's followed by the lowest empty shelf of at least this height, or
// no_record.
pub fn GapIndex.best_empty_shelf(self, rows: Reserved, height: u16) -> Record {
  @best_fit(rows, height, 0, 0)
}

fn GapIndex.open_set(edit self, edit memory: [u8], height: Int) {
  number = if @spare_count > 0 {
    @spare_count -= 1
    memory.load_le16(@spares + 2 * @spare_count)
  } else {
    @sets_started += 1
    u16(@sets_started - 1)
  }

  memory.store_le16(@set_numbers + 2 * height, number)
  @flip_bit(edit memory, height)
}

fn GapIndex.close_set(edit self, edit memory: [u8], height: Int) {
  memory.store_le16(@spares + 2 * @spare_count, memory.load_le16(@set_numbers + 2 * height))
  @spare_count += 1
  @flip_bit(edit memory, height)
}

inline fn GapIndex.set_of(self, memory: [u8], height: Int) -> Int {
  @sets + Int(memory.load_le16(@set_numbers + 2 * height)) * @set_size
}

inline fn GapIndex.has_gaps(self, memory: [u8], height: Int) -> Bool {
  ((memory.load_le64(@word_of(height)) >> (height % 64)) & 1) != 0
}

inline fn GapIndex.flip_bit(self, edit memory: [u8], height: Int) {
  word = @word_of(height)
  memory.store_le64(word, memory.load_le64(word) ^ (u64(1) << (height % 64)))
}

inline fn GapIndex.word_of(self, height: Int) -> Int { @bits + 8 * (height / 64) }
