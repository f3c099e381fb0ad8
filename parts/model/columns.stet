// The reserved rows as proofs see them: a column of numbers for each kind of field. layout.stet
// proves that a write changes one number of one column, so no other proof has to mention bytes.

pub table Field  | bytes: Size {
  serial         | 8
  start          | 2
  end            | 2
  shelf_top      | 2
  shelf_height   | 2
  previous       | 4
  next           | 4
  previous_equal | 4
  next_equal     | 4
  word           | 8
  root           | 4
  child          | 4
  height         | 2
  widest         | 2
  shelf_count    | 2
  spare          | 2
  set_number     | 2
}

// Numbers by index. It reads as 0 wherever nothing has been put.
pub spec data Column { items: List<Int> = [] }

pub spec fn Column.at(self, index: Int) -> Int {
  opaque
  if 0 <= index < @items.size { @items[index] } else { 0 }
}

pub spec fn Column.put(self, index: Int, value: Int) -> Column {
  opaque
  size = max(@items.size, index + 1)
  Column { items: range_list(0, size).map(i => if i == index { value } else { @at(i) }) }
}

pub proof fn put_changes_one(column: Column, index: Int, value: Int, other: Int) {
  about column.put(index, value).at(other)
  claim column.put(index, value).at(other)
    == if other == index and index >= 0 { value } else { column.at(other) }
}

// The columns that shelves.stet writes, by record.
pub spec data Blocks {
  start: Column,
  end: Column,
  shelf_top: Column,
  shelf_height: Column,
  previous: Column,
  next: Column,
}

pub spec fn Blocks.gap(self, record: Int) -> Int { @start.at(@next.at(record)) - @end.at(record) }

// Those that gap_set writes. A set has 4 words and 256 roots, and a fork has 2 children.
pub spec data Bins {
  previous_equal: Column,
  next_equal: Column,
  word: Column,
  root: Column,
  child: Column,
}

// Those in which gap_index gives each height a set.
pub spec data Sets { height: Column, shelf_count: Column, spare: Column, set_number: Column }

pub spec data Tables { serial: Column, blocks: Blocks, bins: Bins, sets: Sets, widest: Column }

pub spec fn Tables.column(self, field: Field) -> Column {
  match field {
    :serial => @serial
    :start => @blocks.start
    :end => @blocks.end
    :shelf_top => @blocks.shelf_top
    :shelf_height => @blocks.shelf_height
    :previous => @blocks.previous
    :next => @blocks.next
    :previous_equal => @bins.previous_equal
    :next_equal => @bins.next_equal
    :word => @bins.word
    :root => @bins.root
    :child => @bins.child
    :height => @sets.height
    :shelf_count => @sets.shelf_count
    :spare => @sets.spare
    :set_number => @sets.set_number
    :widest => @widest
  }
}

pub spec fn Tables.put(self, field: Field, index: Int, value: Int) -> Tables {
  var tables = self
  column = @column(field).put(index, value)
  match field {
    :serial => tables.serial = column
    :start => tables.blocks.start = column
    :end => tables.blocks.end = column
    :shelf_top => tables.blocks.shelf_top = column
    :shelf_height => tables.blocks.shelf_height = column
    :previous => tables.blocks.previous = column
    :next => tables.blocks.next = column
    :previous_equal => tables.bins.previous_equal = column
    :next_equal => tables.bins.next_equal = column
    :word => tables.bins.word = column
    :root => tables.bins.root = column
    :child => tables.bins.child = column
    :height => tables.sets.height = column
    :shelf_count => tables.sets.shelf_count = column
    :spare => tables.sets.spare = column
    :set_number => tables.sets.set_number = column
    :widest => tables.widest = column
  }

  tables
}

pub proof fn put_twice(column: Column, index: Int, first: Int, second: Int) {
  require index >= 0
  claim column.put(index, first).put(index, second) == column.put(index, second)
}
