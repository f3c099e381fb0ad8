// How a record is laid out in the reserved rows, which every function here is given as `memory`.
//
// A record describes a block and the gap that follows it. Across a shelf, that's a picture and the
// free space to its right. Down the atlas, it's a shelf and the empty shelf below it. Free space
// has no records of its own, so two gaps can never be neighbors, and freeing never needs a record.
// A gap runs from the end of its block to the start of the next.

// The reserved rows, as a search reads them. These aren't arbitrary bytes: only this package writes
// them, so a search follows their links without validating them.
pub data Reserved { memory: [u8] }

// A byte of the reserved rows. The largest buffer has fewer than 2^36.
pub type Address = Int where 0 <= it < 1 << 40

// Records are numbered from the start of the reserved rows.
pub type Record = u32

// Record 0 is never used, so zeroed memory has no links. It does take up room, so that a list can
// write to its neighbor without first asking whether there is one. Its `start` is the right edge of
// the atlas, where the last gap of each shelf stops.
pub const no_record: Record = 0

pub const record_size = 32

// A record's numbers, in pixels. The last two are 0 in the records that run down the atlas.
pub table Measure | offset: Size {
  start           | 8
  end             | 10
  shelf_top       | 12
  shelf_height    | 14
}

// `previous` and `next` are the neighboring blocks, and the other links belong to gap_set.
pub table Link   | offset: Size {
  previous       | 16
  next           | 20
  previous_equal | 24
  next_equal     | 28
}

const serial_offset = 0

// Every access below requires this and no more, so a record's bounds are checked only once.
pub inline fn has_record(memory: [u8], record: Record) -> Bool { record < (memory.size >> 5) }

pub inline fn measure(memory: [u8], record: Record, field: Measure) -> u16 {
  require has_record(memory, record)

  memory.load_le16(start_of(record) + field.offset)
}

pub inline fn set_measure(edit memory: [u8], record: Record, field: Measure, pixels: u16) {
  require has_record(memory, record)

  memory.store_le16(start_of(record) + field.offset, pixels)
}

pub inline fn gap_size(memory: [u8], record: Record) -> u16 {
  measure(memory, link(memory, record, :next), :start) - measure(memory, record, :end)
}

pub inline fn link(memory: [u8], record: Record, field: Link) -> Record {
  require has_record(memory, record)

  memory.load_le32(address_of(record, field))
}

pub inline fn set_link(edit memory: [u8], record: Record, field: Link, to: Record) {
  require has_record(memory, record)

  memory.store_le32(address_of(record, field), to)
}

// Says which placement a picture's record belongs to. It's 0 in every other record.
pub inline fn serial(memory: [u8], record: Record) -> u64 {
  require has_record(memory, record)

  memory.load_le64(start_of(record) + serial_offset)
}

pub inline fn set_serial(edit memory: [u8], record: Record, number: u64) {
  require has_record(memory, record)

  memory.store_le64(start_of(record) + serial_offset, number)
}

pub inline fn address_of(record: Record, field: Link) -> Int { start_of(record) + field.offset }

inline fn start_of(record: Record) -> Int { Int(record) * record_size }
