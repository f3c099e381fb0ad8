// Writes a picture and its border into the buffer.
//
// Rows are short and far apart, so nearly all of the time goes in waiting for memory. Each row is
// therefore prefetched, and is then written with as few stores as possible.
part paint_tile

// A row has at most 65,535 pixels of 16 bytes.
pub type RowBytes = Int where 0 <= it <= 65_535 * 16
pub type RowCount = Int where 0 <= it <= 65_535

// The bytes of a picture and its border: `rows` runs of `size` bytes, which are `stride` apart. The
// first is `left` bytes into row `top` of the buffer.
pub data Frame { top: RowCount, left: RowBytes, stride: RowBytes, size: RowBytes, rows: RowCount }

inline fn Frame.row_start(self, y: Int) -> Int { (@top + y) * @stride + @left }

// Whether a byte of the buffer is in the frame, in a row above `end_row`.
pub spec fn Frame.contains(self, end_row: Int, byte: Int) -> Bool {
  any y in @top..@top + end_row { 0 <= byte - (y * @stride + @left) < @size }
}

// Where the picture is inside its frame: `lines` rows of `line_size` bytes, below `top` rows of
// border and after `margin` bytes of it.
pub data Inset { top: RowCount, lines: RowCount, margin: RowBytes, line_size: RowBytes }

// For pixels that fill the whole frame, its border included.
pub inline fn Frame.whole(self) -> Inset {
  Inset { top: 0, lines: @rows, margin: 0, line_size: @size }
}

// What byte `x` of the frame's row `y` should be: one of the picture's, or 0 in the border.
pub spec fn Inset.byte_at(self, pixels: [u8], y: Int, x: Int) -> u8 {
  (line, column) = (y - @top, x - @margin)
  if 0 <= line < @lines and 0 <= column < @line_size {
    pixels.get(line * @line_size + column) else 0
  } else {
    0
  }
}

pub spec fn Frame.byte_at(self, buffer: [u8], y: Int, x: Int) -> u8? {
  buffer.get((@top + y) * @stride + @left + x)
}

// Whether the frame's rows above `end` are as they should be.
pub spec fn Frame.is_painted(self, buffer: [u8], inset: Inset, pixels: [u8], end: Int) -> Bool {
  every y in 0..end {
    every x in 0..@size { @byte_at(buffer, y, x) == inset.byte_at(pixels, y, x) }
  }
}

// The rows don't overlap, and are as wide as a line and its margins.
pub spec fn Frame.suits(self, inset: Inset) -> Bool {
  @size <= @stride and @size == inset.line_size + 2 * inset.margin
}

pub spec fn Frame.is_within(self, size: Int) -> Bool {
  @left + @size <= @stride and (@top + @rows) * @stride <= size
}

const rows_ahead = 2
const cache_line = 64

// The most that copy_short_lines is used for.
const short_line = 128
const short_margin = 8

pub inline fn paint(edit buffer: [u8], frame: Frame, inset: Inset, pixels: [u8]) {
  require pixels.size == inset.lines * inset.line_size, inset.top + inset.lines <= frame.rows
  proved require frame.suits(inset), frame.is_within(buffer.size)
  claim frame.is_painted(buffer, inset, pixels, frame.rows)
  claim every at, byte in old buffer { buffer[at] == byte or frame.contains(frame.rows, at) }

  for y in 0..rows_ahead { prefetch_row(buffer, frame.row_start(y), frame.size) }

  clear_rows(edit buffer, frame, inset, pixels, 0, inset.top)

  size = inset.line_size
  if size < 4 or size > short_line or inset.margin > min(size / 2, short_margin) {
    copy_any_lines(edit buffer, frame, inset, pixels)
  } else if size > 96 {
    copy_short_lines<32, 4>(edit buffer, frame, inset, pixels)
  } else if size > 64 {
    copy_short_lines<32, 3>(edit buffer, frame, inset, pixels)
  } else if size > 32 {
    copy_short_lines<32, 2>(edit buffer, frame, inset, pixels)
  } else if size >= 16 {
    copy_short_lines<16, 2>(edit buffer, frame, inset, pixels)
  } else if size >= 8 {
    copy_short_lines<8, 2>(edit buffer, frame, inset, pixels)
  } else {
    copy_short_lines<4, 2>(edit buffer, frame, inset, pixels)
  }

  clear_rows(edit buffer, frame, inset, pixels, inset.top + inset.lines, frame.rows)
}

inline fn clear_rows(
  edit buffer: [u8],
  frame: Frame,
  inset: Inset,
  pixels: [u8],
  first: RowCount,
  end: RowCount,
) {
  proved require first <= end, end <= inset.top or first >= inset.top + inset.lines
  proved require frame.suits(inset), frame.is_painted(buffer, inset, pixels, first)
  proved require frame.is_within(buffer.size), end <= frame.rows
  claim frame.is_painted(buffer, inset, pixels, end)
  claim every at, byte in old buffer { buffer[at] == byte or frame.contains(end, at) }

  for y in first..end {
    invariant every at, byte in old buffer { buffer[at] == byte or frame.contains(y, at) }
    invariant frame.is_painted(buffer, inset, pixels, y)  // The rows above are finished.

    start = begin_row(buffer, frame, y)
    buffer[start..][..frame.size].fill(0)
  }
}

inline fn copy_any_lines(edit buffer: [u8], frame: Frame, inset: Inset, pixels: [u8]) {
  proved require frame.suits(inset), frame.is_painted(buffer, inset, pixels, inset.top)
  proved require frame.is_within(buffer.size), inset.top + inset.lines <= frame.rows
  claim frame.is_painted(buffer, inset, pixels, inset.top + inset.lines)
  claim every at, byte in old buffer {
    buffer[at] == byte or frame.contains(inset.top + inset.lines, at)
  }

  for y in inset.top..inset.top + inset.lines {
    invariant every at, byte in old buffer { buffer[at] == byte or frame.contains(y, at) }
    invariant frame.is_painted(buffer, inset, pixels, y)  // The rows above are finished.

    start = begin_row(buffer, frame, y)
    line = pixels[(y - inset.top) * inset.line_size..][..inset.line_size]
    copy_any_line(edit buffer[start..][..frame.size], line, inset.margin)
  }
}

inline fn copy_any_line(edit row: [u8], line: [u8], margin: RowBytes) {
  proved require row.size == line.size + 2 * margin
  claim every x in 0..row.size { row[x] == (line.get(x - margin) else 0) }

  clear_margins(edit row, margin, line.size)
  row[margin..margin + line.size].copy_from(line)
}

// Makes as few calls as it can. The usual margin is one pixel of four bytes, which needs none.
inline fn clear_margins(edit row: [u8], margin: RowBytes, line_size: RowBytes) {
  proved require row.size == line_size + 2 * margin
  claim every x in 0..row.size { margin <= x < margin + line_size or row[x] == 0 }

  if row.size == line_size { return }

  if margin == 4 {
    row.store_le32(0, 0)
    row.store_le32(margin + line_size, 0)
  } else if line_size <= short_line {
    row.fill(0)
  } else {
    row[..margin].fill(0)
    row[margin + line_size..].fill(0)
  }
}

inline fn copy_short_lines<step, count>(
  edit buffer: [u8],
  frame: Frame,
  inset: Inset,
  pixels: [u8],
) {
  require (count - 1) * step <= inset.line_size <= count * step
  require inset.margin <= min(step, short_margin), frame.size == inset.line_size + 2 * inset.margin
  require pixels.size == inset.lines * inset.line_size
  proved require frame.suits(inset), frame.is_painted(buffer, inset, pixels, inset.top)
  proved require frame.is_within(buffer.size), inset.top + inset.lines <= frame.rows
  claim frame.is_painted(buffer, inset, pixels, inset.top + inset.lines)
  claim every at, byte in old buffer {
    buffer[at] == byte or frame.contains(inset.top + inset.lines, at)
  }

  for y in inset.top..inset.top + inset.lines {
    invariant every at, byte in old buffer { buffer[at] == byte or frame.contains(y, at) }
    invariant frame.is_painted(buffer, inset, pixels, y)  // The rows above are finished.

    start = begin_row(buffer, frame, y)
    line = pixels[(y - inset.top) * inset.line_size..][..inset.line_size]
    copy_short_line<step, count>(edit buffer[start..][..frame.size], line, inset.margin)
  }
}

// Copies a line in `count` moves of `step` bytes, of which the last may overlap the one before.
// Each margin is cleared by one store, and the next move covers whatever that overshot.
inline fn copy_short_line<step, count>(edit row: [u8], line: [u8], margin: RowBytes) {
  proved require (count - 1) * step <= line.size <= count * step
  proved require margin <= min(step, short_margin), row.size == line.size + 2 * margin
  claim every x in 0..row.size { row[x] == (line.get(x - margin) else 0) }

  (size, store_size) = (line.size, min(step, short_margin))
  row[..store_size].fill(0)
  for k in 0..count - 1 {
    row[margin + k * step..][..step].copy_from(line[k * step..][..step])
  }

  row[row.size - store_size..].fill(0)
  row[margin + size - step..][..step].copy_from(line[size - step..])
}

// Returns where a row starts, and prefetches a later one.
inline fn begin_row(buffer: [u8], frame: Frame, y: RowCount) -> Int {
  proved require frame.is_within(buffer.size), y < frame.rows
  claim 0 <= result <= buffer.size - frame.size
  claim result == (frame.top + y) * frame.stride + frame.left

  prefetch_row(buffer, frame.row_start(min(y + rows_ahead, frame.rows - 1)), frame.size)
  frame.row_start(y)
}

inline fn prefetch_row(buffer: [u8], start: Int, size: RowBytes) {
  buffer.prefetch(start)
  if size > short_line + 2 * short_margin {
    for at in cache_line..size by cache_line { buffer.prefetch(start + at) }
  } else {
    buffer.prefetch(start + size / 2)
  }

  buffer.prefetch(start + size - 1)
}

// A frame that ends above a row has no byte at or after that row's start.
pub proof fn ends_above(frame: Frame, row: Int, start: Int) {
  require frame.left + frame.size <= frame.stride,
    frame.top + frame.rows <= row,
    start == row * frame.stride
  claim frame.is_within(start)
  claim every at: Int {
    if frame.contains(frame.rows, at) { at < start }
  }
}
