// Where each table lies in the reserved rows, and the calls that read and write the index's tables.
//
// The tables lie end to end, so a check of bounds wouldn't notice one running into the next. Each
// caller has to prove that it stays within its own.
import ./model/columns { Bins, Blocks, Column, Field, Sets, Tables }
import ./records { Address, record_size }

pub type SetNumber = u16

// Each power of two from 16 up has a trie.
pub const trie_count = 12
pub const word_count = 4
pub const bin_count = 64 * word_count

pub type Bin = Int where 0 <= it < bin_count
pub type Word = Int where 0 <= it < word_count

// The number of sizes, from 0 up, that have bins to themselves. More are faster, but take more
// room.
pub type ExactSizes = Int where fewest_exact_sizes <= it <= most_exact_sizes

pub const fewest_exact_sizes = 20
pub const most_exact_sizes = bin_count - trie_count

pub type RecordCount = Int where 0 <= it <= 1 << 33
pub type Fork = u32
pub type Side = smaller | larger

const fork_size = 8

// How many sets a search compares in one step.
pub const lanes = 16

pub type Layout {
  pub readonly record_count: Size,
  pub readonly set_count: u16,
  pub readonly exact_sizes: ExactSizes,
  pub readonly tallest_shelf: u16,
  pub readonly last_fork: Fork,
  set_size: u16,
  // The records come first, and then these. All but `sets` and `forks` are tables of u16s.
  heights: Address,
  widest: Address,
  sets: Address,
  shelf_counts: Address,
  spares: Address,
  set_numbers: Address,
  forks: Address,
  pub readonly end: Size,
}
  claim @set_size == 8 * word_count + 4 * (@exact_sizes + trie_count)
  claim @heights == @record_count * record_size
  claim @widest == @heights + 2 * in_whole_steps(@set_count)
  claim @sets == @widest + 2 * in_whole_steps(@set_count)
  claim @shelf_counts == @sets + times(@set_count, @set_size) and @shelf_counts >= @sets
  claim @spares == @shelf_counts + 2 * @set_count
  claim @set_numbers == @spares + 2 * @set_count
  claim @forks == @set_numbers + 2 * (@tallest_shelf + 1)
  claim @end == @forks + (@last_fork + 1) * fork_size

pub spec fn in_whole_steps(sets: Int) -> Int { (sets + lanes - 1) / lanes * lanes }

// Keeps a product out of the proofs that have no use for it.
spec fn times(a: Int, b: Int) -> Int {
  opaque
  a * b
}

pub fn Layout.new(
  record_count: RecordCount,
  set_count: u16,
  exact_sizes: ExactSizes,
  tallest_shelf: u16,
  last_fork: Fork,
) -> Layout {
  claim result.record_count == record_count,
    result.set_count == set_count,
    result.tallest_shelf == tallest_shelf

  // A set is the words of its occupied bins, and then each bin's root.
  set_size = u16(8 * word_count + 4 * (exact_sizes + trie_count))
  heights = record_count * record_size
  widest = heights + 2 * Int(set_count).round_up(lanes)
  sets = widest + 2 * Int(set_count).round_up(lanes)
  shelf_counts = sets + Int(set_count) * set_size
  spares = shelf_counts + 2 * Int(set_count)
  set_numbers = spares + 2 * Int(set_count)
  forks = set_numbers + 2 * (Int(tallest_shelf) + 1)
  end = forks + (Int(last_fork) + 1) * fork_size
  Layout {
    record_count,
    set_count,
    exact_sizes,
    tallest_shelf,
    last_fork,
    set_size,
    heights,
    widest,
    sets,
    shelf_counts,
    spares,
    set_numbers,
    forks,
    end,
  }
}

// The tables of u16s.
pub table Entry | field: Field {
  // By set number. The first two are 0 for a set that isn't open, and go on to a whole step.
  height        | :height
  widest        | :widest
  shelf_count   | :shelf_count
  // The numbers of the sets that have been closed.
  spare         | :spare
  // By height. It's 0 if no shelf has that height.
  set_number    | :set_number
}

pub inline fn Layout.entry(self, memory: [u8], entry: Entry, at: u16) -> u16 {
  proved require @has(entry.field, at), @end <= memory.size
  claim result == @tables(memory).column(entry.field).at(at)

  proof reads(self, memory, entry.field, at)
  memory.load_le16(@start_of(entry) + 2 * Int(at))
}

pub inline fn Layout.set_entry(self, edit memory: [u8], entry: Entry, at: u16, value: u16) {
  proved require @has(entry.field, at), @end <= memory.size
  claim @tables(memory) == @tables(old memory).put(entry.field, at, value)

  memory.store_le16(@start_of(entry) + 2 * Int(at), value)
  proof writes(self, old memory, memory, entry.field, at, value)
}

// The bytes of the entries that a search compares in one step.
pub inline fn Layout.step(self, memory: [u8], entry: Entry, first: u16) -> [u8] {
  proved require @has(entry.field, first + lanes - 1), @end <= memory.size
  claim result.size == 2 * lanes
  claim every lane in 0..lanes {
    result.load_le16(2 * lane) == @tables(memory).column(entry.field).at(first + lane)
  }

  start = @start_of(entry) + 2 * Int(first)
  bytes = memory[start..start + 2 * lanes]
  prove every lane in 0..lanes {
    bytes.load_le16(2 * lane) == @tables(memory).column(entry.field).at(first + lane)
  } by {
    reads(self, memory, entry.field, first + lane)
  }

  bytes
}

inline fn Layout.start_of(self, entry: Entry) -> Address {
  match entry {
    :height => @heights
    :widest => @widest
    :shelf_count => @shelf_counts
    :spare => @spares
    :set_number => @set_numbers
  }
}

// Has a bit for each of 64 bins.
pub inline fn Layout.word(self, memory: [u8], set: SetNumber, word: Word) -> u64 {
  proved require set < @set_count, @end <= memory.size
  claim result == @tables(memory).bins.word.at(word_count * set + word)

  proof reads(self, memory, :word, word_count * set + word)
  memory.load_le64(@start_of_set(set) + 8 * word)
}

pub inline fn Layout.set_word(self, edit memory: [u8], set: SetNumber, word: Word, bits: u64) {
  proved require set < @set_count, @end <= memory.size
  claim @tables(memory) == @tables(old memory).put(:word, word_count * set + word, bits)

  memory.store_le64(@start_of_set(set) + 8 * word, bits)
  proof writes(self, old memory, memory, :word, word_count * set + word, bits)
}

inline fn Layout.start_of_set(self, set: SetNumber) -> Int { @sets + Int(set) * @set_size }

// The address of a link, which may be in a set, a fork or a record.
pub type Slot {
  address: Size,
  pub readonly field: ProofOnly<Field>,
  pub readonly index: ProofOnly<Int>,
}

pub spec fn Layout.has_slot(self, slot: Slot) -> Bool {
  opaque
  field: Field = slot.field
  field.bytes == 4 and @has(field, slot.index) and slot.address == @address(field, slot.index)
}

pub inline fn Layout.root_slot(self, set: SetNumber, bin: Bin) -> Slot {
  proved require set < @set_count, bin < @exact_sizes + trie_count
  claim @has_slot(result), result.field == Field.root, result.index == bin_count * set + bin

  address = @start_of_set(set) + 8 * word_count + 4 * bin
  Slot { address, field: proof_only(:root), index: proof_only(bin_count * set + bin) }
}

pub inline fn Layout.child_slot(self, fork: Fork, side: Side) -> Slot {
  proved require fork <= @last_fork
  claim @has_slot(result), result.field == Field.child, result.index == 2 * fork + Int(side)

  address = @forks + Int(fork) * fork_size + 4 * Int(side)
  Slot { address, field: proof_only(:child), index: proof_only(2 * fork + Int(side)) }
}

pub inline fn Layout.next_equal_slot(self, record: records.Record) -> Slot {
  proved require record < @record_count
  claim @has_slot(result), result.field == Field.next_equal, result.index == record

  address = records.address_of(record, :next_equal)
  Slot { address, field: proof_only(:next_equal), index: proof_only(record) }
}

pub inline fn Layout.load(self, memory: [u8], slot: Slot) -> u32 {
  proved require @has_slot(slot), @end <= memory.size
  claim result == @tables(memory).column(slot.field).at(slot.index)

  proof reads(self, memory, slot.field, slot.index)
  memory.load_le32(slot.address)
}

pub inline fn Layout.store(self, edit memory: [u8], slot: Slot, value: u32) {
  proved require @has_slot(slot), @end <= memory.size
  claim @tables(memory) == @tables(old memory).put(slot.field, slot.index, value)

  memory.store_le32(slot.address, value)
  proof writes(self, old memory, memory, slot.field, slot.index, value)
}

// Whether a field's table has room for this index.
pub spec fn Layout.has(self, field: Field, index: Int) -> Bool {
  0 <= index < @count(field) and (field != :root or index % bin_count < @exact_sizes + trie_count)
}

spec fn Layout.count(self, field: Field) -> Int {
  match field {
    :word => word_count * @set_count
    :root => bin_count * @set_count
    :child => 2 * (@last_fork + 1)
    :height | :widest => in_whole_steps(@set_count)
    :shelf_count | :spare => @set_count
    :set_number => @tallest_shelf + 1
    else => @record_count
  }
}

pub spec fn Layout.address(self, field: Field, index: Int) -> Int {
  match field {
    :serial => record_size * index
    :start => record_size * index + 8
    :end => record_size * index + 10
    :shelf_top => record_size * index + 12
    :shelf_height => record_size * index + 14
    :previous => record_size * index + 16
    :next => record_size * index + 20
    :previous_equal => record_size * index + 24
    :next_equal => record_size * index + 28
    :word => @sets + times(index / word_count, @set_size) + 8 * (index % word_count)
    :root => @sets + times(index / bin_count, @set_size) + 8 * word_count + 4 * (index % bin_count)
    :child => @forks + 4 * index
    :height => @heights + 2 * index
    :widest => @widest + 2 * index
    :shelf_count => @shelf_counts + 2 * index
    :spare => @spares + 2 * index
    :set_number => @set_numbers + 2 * index
  }
}

pub spec fn number_at(memory: [u8], at: Int, bytes: Int) -> Int {
  if at < 0 or at + bytes > memory.size { return 0 }
  match bytes {
    2 => memory.load_le16(at)
    4 => memory.load_le32(at)
    8 => memory.load_le64(at)
    else => 0
  }
}

spec fn Layout.value(self, memory: [u8], field: Field, index: Int) -> Int {
  opaque
  if @has(field, index) { number_at(memory, @address(field, index), field.bytes) } else { 0 }
}

spec fn Layout.column(self, memory: [u8], field: Field) -> Column {
  opaque
  Column { items: range_list(0, @count(field)).map(index => @value(memory, field, index)) }
}

pub spec fn Layout.tables(self, memory: [u8]) -> Tables {
  opaque
  Tables {
    serial: @column(memory, :serial),
    blocks: Blocks {
      start: @column(memory, :start),
      end: @column(memory, :end),
      shelf_top: @column(memory, :shelf_top),
      shelf_height: @column(memory, :shelf_height),
      previous: @column(memory, :previous),
      next: @column(memory, :next),
    },
    bins: Bins {
      previous_equal: @column(memory, :previous_equal),
      next_equal: @column(memory, :next_equal),
      word: @column(memory, :word),
      root: @column(memory, :root),
      child: @column(memory, :child),
    },
    sets: Sets {
      height: @column(memory, :height),
      shelf_count: @column(memory, :shelf_count),
      spare: @column(memory, :spare),
      set_number: @column(memory, :set_number),
    },
    widest: @column(memory, :widest),
  }
}

// No two fields share a byte, and all of them are before the end.
pub proof fn fields_are_apart(layout: Layout, a: Field, i: Int, b: Field, j: Int) {
  require layout.has(a, i), layout.has(b, j), a != b or i != j
  claim layout.address(a, i) + a.bytes <= layout.address(b, j)
    or layout.address(b, j) + b.bytes <= layout.address(a, i)
  claim 0 <= layout.address(a, i) <= layout.end - a.bytes

  first = if a == :word { i / word_count } else { i / bin_count }
  second = if b == :word { j / word_count } else { j / bin_count }
  sets_are_apart(first, second, layout.set_size)
  sets_are_apart(second, first, layout.set_size)
  sets_are_apart(first, layout.set_count, layout.set_size)
  sets_are_apart(second, layout.set_count, layout.set_size)
}

proof fn sets_are_apart(a: Int, b: Int, size: u16) {
  claim if 0 <= a < b { 0 <= times(a, size) <= times(b, size) - size }
}

proof fn column_has_values(layout: Layout, memory: [u8], field: Field, index: Int) {
  claim layout.tables(memory).column(field) == layout.column(memory, field)
  claim layout.column(memory, field).at(index) == layout.value(memory, field, index)
}

pub proof fn reads(layout: Layout, memory: [u8], field: Field, index: Int) {
  claim layout.tables(memory).column(field).at(index)
    == if layout.has(field, index) {
      number_at(memory, layout.address(field, index), field.bytes)
    } else {
      0
    }

  column_has_values(layout, memory, field, index)
}

pub spec fn is_stored(before: [u8], after: [u8], at: Int, bytes: Int, value: Int) -> Bool {
  after.size == before.size
    and number_at(after, at, bytes) == value
    and every i in 0..after.size { at <= i < at + bytes or after[i] == before[i] }
}

proof fn writes_one_value(
  layout: Layout,
  before: [u8],
  after: [u8],
  field: Field,
  index: Int,
  value: Int,
  other: Field,
  at: Int,
) {
  require layout.has(field, index),
    is_stored(before, after, layout.address(field, index), field.bytes, value)
  claim layout.value(after, other, at)
    == if other == field and at == index { value } else { layout.value(before, other, at) }

  if layout.has(other, at) and (other != field or at != index) {
    fields_are_apart(layout, field, index, other, at)
  }
}

proof fn writes_one_column(
  layout: Layout,
  before: [u8],
  after: [u8],
  field: Field,
  index: Int,
  value: Int,
  other: Field,
) {
  require layout.has(field, index),
    is_stored(before, after, layout.address(field, index), field.bytes, value)

  was = layout.column(before, other)
  claim layout.column(after, other) == if other == field { was.put(index, value) } else { was }

  prove every at in 0..layout.count(other) {
    layout.value(after, other, at)
      == if other == field and at == index { value } else { layout.value(before, other, at) }
  } by {
    writes_one_value(layout, before, after, field, index, value, other, at)
  }
}

// A write within a table changes that one field, and nothing in any other table.
pub proof fn writes(
  layout: Layout,
  before: [u8],
  after: [u8],
  field: Field,
  index: Int,
  value: Int,
) {
  require layout.has(field, index),
    is_stored(before, after, layout.address(field, index), field.bytes, value)
  claim layout.tables(after) == layout.tables(before).put(field, index, value)

  prove every other: Field {
    was = layout.column(before, other)
    layout.column(after, other) == if other == field { was.put(index, value) } else { was }
  } by {
    writes_one_column(layout, before, after, field, index, value, other)
  }

  unfold layout.tables(after)
  unfold layout.tables(before)
}

pub proof fn zeros_read_as_zeros(layout: Layout, memory: [u8], field: Field) {
  require every byte in memory { byte == 0 }
  claim every index: Int { layout.tables(memory).column(field).at(index) == 0 } by {
    reads(layout, memory, field, index)
  }
}
