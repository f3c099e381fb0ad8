// How a record is laid out in the reserved rows, which every function here is given as `memory`.
//
// A record describes a block and the gap that follows it. Across a shelf, that's a picture and the
// free space to its right. Down the atlas, it's a shelf and the empty shelf below it. Free space
// has no records of its own, so two gaps can never be neighbors, and freeing never needs a record.
// A gap runs from the end of its block to the start of the next.
import ./model/columns { Field }
import ./layout { Layout, is_stored, number_at, reads, writes }

// The reserved rows, as a search reads them. These aren't arbitrary bytes: only this package writes
// them, so a search follows their links without validating them.
pub data Reserved { memory: [u8] }

// A byte of the reserved rows. The largest buffer has fewer than 2^36.
pub type Address = Int where 0 <= it < 1 << 40

// Records are numbered from the start of the reserved rows.
pub type Record = u32

// Record 0 is never used, so zeroed memory has no links. It does take up room, so that a list can
// write to its neighbor without first asking whether there is one. Its `start` is the right edge of
// the atlas, where the last gap of each shelf stops.
pub const no_record: Record = 0

pub const record_size = 32

// A record's numbers, in pixels. The last two are 0 in the records that run down the atlas.
pub table Measure | offset: Size | column: Field {
  start           | 8            | :start
  end             | 10           | :end
  shelf_top       | 12           | :shelf_top
  shelf_height    | 14           | :shelf_height
}

// `previous` and `next` are the neighboring blocks, and the other links belong to gap_set.
pub table Link   | offset: Size | column: Field {
  previous       | 16           | :previous
  next           | 20           | :next
  previous_equal | 24           | :previous_equal
  next_equal     | 28           | :next_equal
}

const serial_offset = 0

// Every access below requires this and no more, so a record's bounds are checked only once.
pub inline fn has_record(memory: [u8], record: Record) -> Bool { record < (memory.size >> 5) }

pub inline fn measure(memory: [u8], record: Record, field: Measure) -> u16 {
  require has_record(memory, record)
  claim holds(memory, field.column, record, result) by {
    reads_record(memory, field.column, record, result)
  }

  memory.load_le16(start_of(record) + field.offset)
}

pub inline fn set_measure(edit memory: [u8], record: Record, field: Measure, pixels: u16) {
  require has_record(memory, record)
  claim is_set(old memory, memory, field.column, record, pixels) by {
    writes_record(old memory, memory, field.column, record, pixels)
  }

  memory.store_le16(start_of(record) + field.offset, pixels)
}

pub inline fn link(memory: [u8], record: Record, field: Link) -> Record {
  require has_record(memory, record)
  claim holds(memory, field.column, record, result) by {
    reads_record(memory, field.column, record, result)
  }

  memory.load_le32(address_of(record, field))
}

pub inline fn set_link(edit memory: [u8], record: Record, field: Link, to: Record) {
  require has_record(memory, record)
  claim is_set(old memory, memory, field.column, record, to) by {
    writes_record(old memory, memory, field.column, record, to)
  }

  memory.store_le32(address_of(record, field), to)
}

// Says which placement a picture's record belongs to. It's 0 in every other record. The top
// bit isn't part of the number, but is `tile_bit` in shelves.stet.
pub inline fn serial(memory: [u8], record: Record) -> u64 {
  require has_record(memory, record)
  claim holds(memory, :serial, record, result) by { reads_record(memory, :serial, record, result) }

  memory.load_le64(start_of(record) + serial_offset)
}

pub inline fn set_serial(edit memory: [u8], record: Record, number: u64) {
  require has_record(memory, record)
  claim is_set(old memory, memory, :serial, record, number) by {
    writes_record(old memory, memory, :serial, record, number)
  }

  memory.store_le64(start_of(record) + serial_offset, number)
}

pub inline fn address_of(record: Record, field: Link) -> Int { start_of(record) + field.offset }

inline fn start_of(record: Record) -> Int { Int(record) * record_size }

// The records come first in every layout, so the calls above don't need to be told which it is.
pub spec fn holds(memory: [u8], field: Field, record: Int, value: Int) -> Bool {
  every plan: Layout {
    if record < plan.record_count { plan.tables(memory).column(field).at(record) == value }
  }
}

pub spec fn is_set(before: [u8], after: [u8], field: Field, record: Int, value: Int) -> Bool {
  every plan: Layout {
    if record < plan.record_count {
      plan.tables(after) == plan.tables(before).put(field, record, value)
    }
  }
}

proof fn reads_record(memory: [u8], field: Field, record: Record, value: Int) {
  require every plan: Layout {
    if record < plan.record_count {
      plan.has(field, record)
        and number_at(memory, plan.address(field, record), field.bytes) == value
    }
  }

  claim holds(memory, field, record, value)

  prove every plan: Layout {
    if record < plan.record_count { plan.tables(memory).column(field).at(record) == value }
  } by {
    reads(plan, memory, field, record)
  }
}

proof fn writes_record(before: [u8], after: [u8], field: Field, record: Record, value: Int) {
  require every plan: Layout {
    if record < plan.record_count {
      plan.has(field, record)
        and is_stored(before, after, plan.address(field, record), field.bytes, value)
    }
  }

  claim is_set(before, after, field, record, value)

  prove every plan: Layout {
    if record < plan.record_count {
      plan.tables(after) == plan.tables(before).put(field, record, value)
    }
  } by {
    writes(plan, before, after, field, record, value)
  }
}
