// Writes a picture into the buffer, and repeats its edges into its border.
//
// The picture is painted as if it had no border. Each of its rows is then extended to both sides,
// and the first and last of those are copied up and down. Copying a pixel at a time would be many
// times slower than `paint`, so each side is filled by a vector shuffle and a store or two.
part of paint

// Each pixel is read as this many bytes, so the buffer needs that many to spare after a frame.
pub const largest_pixel = 16

pub type PixelBytes = Int where 1 <= it <= largest_pixel

type Vector = [u8; largest_pixel]

// For each size of pixel from 1 up, which of its bytes goes at each place in a run of them.
const channels = channel_table()

fn channel_table() -> [[u8; 2 * largest_pixel]; largest_pixel] {
  var rows = [[u8(0); 2 * largest_pixel]; largest_pixel]
  for size in 1..=largest_pixel {
    for at in 0..2 * largest_pixel { rows[size - 1][at] = u8(at % size) }
  }

  rows
}

// The picture has to have at least one pixel, and so does each margin.
pub inline fn paint_tile(
  edit buffer: [u8],
  frame: Frame,
  inset: Inset,
  pixel_size: PixelBytes,
  pixels: [u8],
) {
  inside = Frame {
    top: frame.top + inset.top,
    left: frame.left + inset.margin,
    stride: frame.stride,
    size: inset.line_size,
    rows: inset.lines,
  }

  paint(edit buffer, inside, Inset { ..inset, top: 0, margin: 0 }, pixels)

  margin = inset.margin
  if margin >= 16 {
    repeat_sides<16>(edit buffer, frame, inset, pixel_size)
  } else if margin >= 8 {
    repeat_sides<8>(edit buffer, frame, inset, pixel_size)
  } else if margin >= 4 {
    repeat_sides<4>(edit buffer, frame, inset, pixel_size)
  } else if margin >= 2 {
    repeat_sides<2>(edit buffer, frame, inset, pixel_size)
  } else {
    repeat_sides<1>(edit buffer, frame, inset, pixel_size)
  }

  bottom = inset.top + inset.lines
  repeat_row(edit buffer, frame, inset.top, 0, inset.top)
  repeat_row(edit buffer, frame, bottom - 1, bottom, frame.rows)
}

inline fn repeat_row(
  edit buffer: [u8],
  frame: Frame,
  source: RowCount,
  first: RowCount,
  end: RowCount,
) {
  for y in first..end {
    buffer.copy_items(frame.row_start(source), begin_row(buffer, frame, y), frame.size)
  }
}

inline fn repeat_sides<step>(
  edit buffer: [u8],
  frame: Frame,
  inset: Inset,
  pixel_size: PixelBytes,
) {
  margin = inset.margin
  pattern = Pattern<step>.new(pixel_size, margin)
  for y in inset.top..inset.top + inset.lines {
    left = frame.row_start(y)
    right = left + margin + inset.line_size
    first = vector_at(buffer, left + margin)
    last = vector_at(buffer, right - pixel_size)
    pattern.fill(edit buffer[left..][..margin], first)
    pattern.fill(edit buffer[right..][..margin], last)
  }
}

inline fn vector_at(bytes: [u8], start: Int) -> Vector {
  var vector = [u8(0); largest_pixel]
  vector.copy_from(bytes[start..][..largest_pixel])
  vector
}

// How to fill a margin with one pixel, in stores of `step` bytes that may overlap.
type Pattern<step> {
  // Which of the pixel's bytes go in a store that starts at a pixel, and in the margin's last.
  head: Vector,
  tail: Vector,
  // The bytes of the whole pixels in one store.
  advance: Int,
}

inline fn Pattern.new(pixel_size: PixelBytes, margin: RowBytes) -> Pattern<step> {
  Pattern {
    head: vector_at(channels[pixel_size - 1], 0),
    tail: vector_at(channels[pixel_size - 1], (margin - step) % pixel_size),
    advance: step - step % pixel_size,
  }
}

// Only the widest store is used for a run that two can't cover.
inline fn Pattern.fill(self, edit run: [u8], pixel: Vector) {
  store<step>(edit run[..step], pixel, @head)
  if run.size == step { return }

  if step == largest_pixel {
    for at in @advance..run.size - step by @advance {
      store<step>(edit run[at..][..step], pixel, @head)
    }
  }

  store<step>(edit run[run.size - step..], pixel, @tail)
}

// The mask changes no number in `order`, but lets the shuffle be one instruction. The second loop
// keeps its result in a register, where `copy_from` would go through the stack.
inline fn store<step>(edit to: [u8], pixel: Vector, order: Vector) {
  var bytes = [u8(0); largest_pixel]
  for k in 0..largest_pixel { bytes[k] = pixel[order[k] & 15] }
  for k in 0..step { to[k] = bytes[k] }
}
