test "the records and the index fit in their allowance" (
  width: u16,
  rows: u16,
  max_cells: u32,
  padding: u16,
) {
  capacity = capacity_for(width, rows, max_cells, 1 + Int(padding))
  expect plan_memory(capacity).end <= allowance(capacity)
}

test "they fit in the smallest allowances too" {
  for rows in 0..70 {
    for max_cells in 0..5 {
      capacity = capacity_for(65_535, u16(rows), u32(max_cells), 1)
      expect plan_memory(capacity).end <= allowance(capacity)
    }
  }
}
