import ./records { panic_of }

test "the records and the index fit in their allowance" (
  width: u16,
  rows: u16,
  max_cells: u32,
  padding: u16,
) {
  capacity = capacity_for(width, rows, max_cells, 1 + Int(padding))
  expect plan_memory(capacity).layout().end <= allowance(capacity)
}

test "they fit in the smallest allowances too" {
  for rows in 0..70 {
    for max_cells in 0..5 {
      capacity = capacity_for(65_535, u16(rows), u32(max_cells), 1)
      expect plan_memory(capacity).layout().end <= allowance(capacity)
    }
  }
}

test "a record too many panics before it can run into the index" {
  message = panic_of(() => {
    index = plan_memory(capacity_for(10, 10, 1, 1))
    var memory = List.filled(index.layout().end, u8(0))
    var shelves = Shelves.new(edit memory, index, 10, 10, none)
    for _ in 0..2 { _ = shelves.place(edit memory, 1, 1) }
  })

  expect message == "the table of records is full"
}

test "cleared shelves start again from the top, with tickets that are new" {
  index = plan_memory(capacity_for(10, 10, 2, 1))
  var memory = List.filled(index.layout().end, u8(0))
  var shelves = Shelves.new(edit memory, index, 10, 10, none)
  (first_cell, first) = shelves.place(edit memory, 10, 4) else panic("no room")
  (_, second) = shelves.place(edit memory, 10, 6) else panic("no room")

  shelves.clear(edit memory)
  (cell, ticket) = shelves.place(edit memory, 10, 4) else panic("no room")
  expect cell == first_cell and ticket.record == first.record
  expect shelves.find(memory, first) is none and shelves.find(memory, second) is none
  expect shelves.find(memory, ticket) == cell
}

test "the last serial number can be a tile's, and the next panics before it sets the tile bit" {
  message = panic_of(() => {
    index = plan_memory(capacity_for(10, 10, 2, 1))
    var memory = List.filled(index.layout().end, u8(0))
    var shelves = Shelves.new(edit memory, index, 10, 10, none)
    shelves.last_serial = tile_bit - 2
    (cell, ticket) = shelves.place(edit memory, 1, 1) else panic("no room")
    if shelves.has_tile_bit(memory, ticket) { panic("a new cell is a tile") }
    shelves.set_tile_bit(edit memory, ticket)
    if not shelves.has_tile_bit(memory, ticket) or shelves.find(memory, ticket) != cell {
      panic("the tile bit or the cell is lost")
    }

    _ = shelves.place(edit memory, 1, 1)
  })

  expect message == "the atlas has placed 2^63 pictures"
}
