// Writes a picture and its border into the buffer.
//
// Rows are short and far apart, so nearly all of the time goes in waiting for memory. Each row is
// therefore prefetched, and is then written with as few stores as possible.

// A row has at most 65,535 pixels of 16 bytes.
pub type RowBytes = Int where 0 <= it <= 65_535 * 16
pub type RowCount = Int where 0 <= it <= 65_535

// The bytes of a picture and its border: `rows` runs of `size` bytes, which are `stride` apart. The
// first is `left` bytes into row `top` of the buffer.
pub data Frame { top: RowCount, left: RowBytes, stride: RowBytes, size: RowBytes, rows: RowCount }

inline fn Frame.row_start(self, y: Int) -> Int { (@top + y) * @stride + @left }

// Whether a byte of the buffer is in the frame, in a row above `end_row`.
pub spec fn Frame.covers(self, end_row: Int, byte: Int) -> Bool {
  any y in @top..@top + end_row { 0 <= byte - (y * @stride + @left) < @size }
}

// Where the picture is inside its frame: `lines` rows of `line_size` bytes, below `top` rows of
// border and after `margin` bytes of it.
pub data Inset { top: RowCount, lines: RowCount, margin: RowBytes, line_size: RowBytes }

const rows_ahead = 2
const cache_line = 64

// The most that copy_short_lines is used for.
const short_line = 128
const short_margin = 8

pub inline fn paint(edit buffer: [u8], frame: Frame, inset: Inset, pixels: [u8]) {
  require pixels.size == inset.lines * inset.line_size, inset.top + inset.lines <= frame.rows
  claim every at, byte in old buffer { buffer[at] == byte or frame.covers(frame.rows, at) }

  for y in 0..rows_ahead { prefetch_row(buffer, frame.row_start(y), frame.size) }

  each_row(edit buffer, frame, 0, inset.top, (edit row, _) => row.fill(0))

  size = inset.line_size
  if size < 4 or size > short_line or inset.margin > min(size / 2, short_margin) {
    copy_any_lines(edit buffer, frame, inset, pixels)
  } else if size > 96 {
    copy_short_lines<32, 4>(edit buffer, frame, inset, pixels)
  } else if size > 64 {
    copy_short_lines<32, 3>(edit buffer, frame, inset, pixels)
  } else if size > 32 {
    copy_short_lines<32, 2>(edit buffer, frame, inset, pixels)
  } else if size >= 16 {
    copy_short_lines<16, 2>(edit buffer, frame, inset, pixels)
  } else if size >= 8 {
    copy_short_lines<8, 2>(edit buffer, frame, inset, pixels)
  } else {
    copy_short_lines<4, 2>(edit buffer, frame, inset, pixels)
  }

  each_row(edit buffer, frame, inset.top + inset.lines, frame.rows, (edit row, _) => row.fill(0))
}

inline fn copy_any_lines(edit buffer: [u8], frame: Frame, inset: Inset, pixels: [u8]) {
  claim every at, byte in old buffer {
    buffer[at] == byte or frame.covers(inset.top + inset.lines, at)
  }

  (margin, size) = (inset.margin, inset.line_size)
  each_row(edit buffer, frame, inset.top, inset.top + inset.lines, (edit row, line) => {
    clear_margins(edit row, margin, size)
    row[margin..margin + size].copy_from(pixels[line * size..][..size])
  })
}

// Makes as few calls as it can. The usual margin is one pixel of four bytes, which needs none.
inline fn clear_margins(edit row: [u8], margin: RowBytes, line_size: RowBytes) {
  if row.size == line_size { return }

  if margin == 4 {
    row.store_le32(0, 0)
    row.store_le32(margin + line_size, 0)
  } else if line_size <= short_line {
    row.fill(0)
  } else {
    row[..margin].fill(0)
    row[margin + line_size..].fill(0)
  }
}

// Copies each line in `count` moves of `step` bytes, of which the last may overlap the one before.
// Each margin is cleared by one store, and the next move covers whatever that overshot.
inline fn copy_short_lines<step, count>(
  edit buffer: [u8],
  frame: Frame,
  inset: Inset,
  pixels: [u8],
) {
  require (count - 1) * step <= inset.line_size <= count * step
  require inset.margin <= min(step, short_margin), frame.size == inset.line_size + 2 * inset.margin
  require pixels.size == inset.lines * inset.line_size
  claim every at, byte in old buffer {
    buffer[at] == byte or frame.covers(inset.top + inset.lines, at)
  }

  (margin, size, rim) = (inset.margin, inset.line_size, min(step, short_margin))
  each_row(edit buffer, frame, inset.top, inset.top + inset.lines, (edit row, line) => {
    from = pixels[line * size..][..size]
    row[..rim].fill(0)
    for k in 0..count - 1 {
      row[margin + k * step..][..step].copy_from(from[k * step..][..step])
    }

    row[row.size - rim..].fill(0)
    row[margin + size - step..][..step].copy_from(from[size - step..])
  })
}

// Calls `write` with each row from `first` up to `end`, and with its number counted from `first`.
inline fn each_row(
  edit buffer: [u8],
  frame: Frame,
  first: RowCount,
  end: RowCount,
  write: fn(edit [u8], RowCount),
) {
  claim every at, byte in old buffer { buffer[at] == byte or frame.covers(end, at) }

  for y in first..end {
    invariant every at, byte in old buffer { buffer[at] == byte or frame.covers(y, at) }

    ahead = min(y + rows_ahead, frame.rows - 1)
    prefetch_row(buffer, frame.row_start(ahead), frame.size)
    write(edit buffer[frame.row_start(y)..][..frame.size], y - first)
  }
}

inline fn prefetch_row(buffer: [u8], start: Int, size: RowBytes) {
  buffer.prefetch(start)
  if size > short_line + 2 * short_margin {
    for at in cache_line..size by cache_line { buffer.prefetch(start + at) }
  } else {
    buffer.prefetch(start + size / 2)
  }

  buffer.prefetch(start + size - 1)
}
