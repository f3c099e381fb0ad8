// Writes a picture into the buffer, and repeats its edges into its border.
//
// The picture is painted as if it had no border. Each of its rows is then extended to both sides,
// and the first and last of those are copied up and down. Copying a pixel at a time would be many
// times slower than `paint`, so each side is filled by a vector shuffle and a store or two.
part of paint

// Each pixel is read as this many bytes, so the buffer needs that many to spare after a frame.
pub const largest_pixel = 16

pub type PixelBytes = Int where 1 <= it <= largest_pixel

type Vector = [u8; largest_pixel]

// For each size of pixel from 1 up, which of its bytes goes at each place in a run of them.
const channels = channel_table()

fn channel_table() -> [[u8; 2 * largest_pixel]; largest_pixel] {
  var rows = [[u8(0); 2 * largest_pixel]; largest_pixel]
  for size in 1..=largest_pixel {
    for at in 0..2 * largest_pixel { rows[size - 1][at] = u8(at % size) }
  }

  rows
}

// What byte `x` of a tile's row `y` should be. The border takes it from the nearest line, and a
// margin repeats that line's first or last pixel.
pub spec fn Inset.tile_byte_at(self, pixels: [u8], pixel_size: PixelBytes, y: Int, x: Int) -> u8 {
  line = max(0, min(y - @top, @lines - 1))
  column = if x < @margin {
    x % pixel_size
  } else if x < @margin + @line_size {
    x - @margin
  } else {
    @line_size - pixel_size + (x - @margin - @line_size) % pixel_size
  }

  pixels.get(line * @line_size + column) else 0
}

// Whether these rows of a tile are as they should be.
pub spec fn Frame.is_painted_as_tile(
  self,
  buffer: [u8],
  inset: Inset,
  pixel_size: PixelBytes,
  pixels: [u8],
  first: Int,
  end: Int,
) -> Bool {
  every y in first..end {
    every x in 0..@size {
      @byte_at(buffer, y, x) == inset.tile_byte_at(pixels, pixel_size, y, x)
    }
  }
}

// Whether the picture's own rectangle is as it should be, whatever is in its border.
spec fn Frame.is_painted_inside(self, buffer: [u8], inset: Inset, pixels: [u8]) -> Bool {
  every y in inset.top..inset.top + inset.lines {
    every x in inset.margin..inset.margin + inset.line_size {
      @byte_at(buffer, y, x) == inset.byte_at(pixels, y, x)
    }
  }
}

// The picture has at least one pixel, and has a border on every side.
pub spec fn Frame.suits_tile(self, inset: Inset, pixel_size: PixelBytes) -> Bool {
  @size == inset.line_size + 2 * inset.margin
    and @rows == inset.lines + 2 * inset.top
    and @top + @rows <= 65_535
    and inset.lines >= 1
    and min(inset.line_size, inset.margin) >= pixel_size
}

pub inline fn paint_tile(
  edit buffer: [u8],
  frame: Frame,
  inset: Inset,
  pixel_size: PixelBytes,
  pixels: [u8],
) {
  require pixels.size == inset.lines * inset.line_size
  proved require frame.suits_tile(inset, pixel_size), frame.is_within(buffer.size - largest_pixel)
  claim frame.is_painted_as_tile(buffer, inset, pixel_size, pixels, 0, frame.rows)
  claim every at, byte in old buffer { buffer[at] == byte or frame.contains(frame.rows, at) }

  paint_inside(edit buffer, frame, inset, pixels)

  margin = inset.margin
  if margin >= 16 {
    repeat_sides<16>(edit buffer, frame, inset, pixel_size, proof_only(pixels))
  } else if margin >= 8 {
    repeat_sides<8>(edit buffer, frame, inset, pixel_size, proof_only(pixels))
  } else if margin >= 4 {
    repeat_sides<4>(edit buffer, frame, inset, pixel_size, proof_only(pixels))
  } else if margin >= 2 {
    repeat_sides<2>(edit buffer, frame, inset, pixel_size, proof_only(pixels))
  } else {
    repeat_sides<1>(edit buffer, frame, inset, pixel_size, proof_only(pixels))
  }

  bottom = inset.top + inset.lines
  repeat_row(edit buffer, frame, inset.top, 0, inset.top)
  prove frame.is_painted_as_tile(buffer, inset, pixel_size, pixels, 0, bottom)
  repeat_row(edit buffer, frame, bottom - 1, bottom, frame.rows)
}

inline fn paint_inside(edit buffer: [u8], frame: Frame, inset: Inset, pixels: [u8]) {
  proved require pixels.size == inset.lines * inset.line_size
  proved require frame.suits_tile(inset, 1), frame.is_within(buffer.size)
  claim frame.is_painted_inside(buffer, inset, pixels)
  claim every at, byte in old buffer { buffer[at] == byte or frame.contains(frame.rows, at) }

  inside = Frame {
    top: frame.top + inset.top,
    left: frame.left + inset.margin,
    stride: frame.stride,
    size: inset.line_size,
    rows: inset.lines,
  }

  bare = Inset { ..inset, top: 0, margin: 0 }
  paint(edit buffer, inside, bare, pixels)
  prove every y in inset.top..inset.top + inset.lines {
    every x in inset.margin..inset.margin + inset.line_size {
      frame.byte_at(buffer, y, x) == inside.byte_at(buffer, y - inset.top, x - inset.margin)
        and inside.byte_at(buffer, y - inset.top, x - inset.margin)
          == bare.byte_at(pixels, y - inset.top, x - inset.margin)
    }
  }
}

// Copies row `source` to each of the rows from `first` up to `end`.
inline fn repeat_row(
  edit buffer: [u8],
  frame: Frame,
  source: RowCount,
  first: RowCount,
  end: RowCount,
) {
  proved require frame.is_within(buffer.size), first <= end <= frame.rows
  proved require source < frame.rows, not first <= source < end
  claim frame.has_copies(buffer, old buffer, source, first, end)
  claim every at, byte in old buffer { buffer[at] == byte or frame.contains(frame.rows, at) }

  from = begin_row(buffer, frame, source)
  for y in first..end {
    invariant frame.has_copies(buffer, old buffer, source, first, y)

    proof contains_row(frame, frame.top + y)
    buffer.copy_items(from, begin_row(buffer, frame, y), frame.size)
  }
}

// Whether these rows have what row `source` had, and the frame's others are as they were.
spec fn Frame.has_copies(self, buffer: [u8], was: [u8], source: Int, first: Int, end: Int) -> Bool {
  every y in 0..@rows {
    every x in 0..@size {
      @byte_at(buffer, y, x) == @byte_at(was, if first <= y < end { source } else { y }, x)
    }
  }
}

inline fn repeat_sides<step>(
  edit buffer: [u8],
  frame: Frame,
  inset: Inset,
  pixel_size: PixelBytes,
  pixels: ProofOnly<[u8]>,
) {
  proved require frame.suits_tile(inset, pixel_size), frame.is_within(buffer.size - largest_pixel)
  proved require frame.is_painted_inside(buffer, inset, pixels), can_fill(step, inset.margin)
  claim frame.is_painted_as_tile(
    buffer,
    inset,
    pixel_size,
    pixels,
    inset.top,
    inset.top + inset.lines,
  )
  claim every at, byte in old buffer { buffer[at] == byte or frame.contains(frame.rows, at) }

  margin = inset.margin
  pattern = Pattern<step>.new(pixel_size, margin)
  for y in inset.top..inset.top + inset.lines {
    invariant frame.is_painted_inside(buffer, inset, pixels)
    invariant frame.is_painted_as_tile(buffer, inset, pixel_size, pixels, inset.top, y)

    proof contains_row(frame, frame.top + y)
    left = frame.row_start(y)
    right = left + margin + inset.line_size
    first = vector_at(buffer, left + margin)
    last = vector_at(buffer, right - pixel_size)
    pattern.fill(edit buffer[left..][..margin], first)
    pattern.fill(edit buffer[right..][..margin], last)
  }
}

inline fn vector_at(bytes: [u8], start: Int) -> Vector {
  proved require 0 <= start <= bytes.size - largest_pixel
  claim every k in 0..largest_pixel { result[k] == bytes[start + k] }

  var vector = [u8(0); largest_pixel]
  vector.copy_from(bytes[start..][..largest_pixel])
  vector
}

// Only the widest store is used for a run that two can't cover.
spec fn can_fill(step: Int, size: Int) -> Bool {
  step <= size and (size <= 2 * step or step == largest_pixel)
}

// How to fill a margin with one pixel, in stores of `step` bytes that may overlap.
type Pattern<step> {
  // Which of the pixel's bytes go in a store that starts at a pixel, and in the margin's last.
  head: Vector,
  tail: Vector,
  // The bytes of the whole pixels in one store.
  advance: Int,
  pixel_size: PixelBytes,
}

spec fn Pattern.suits(self, size: Int) -> Bool {
  can_fill(step, size)
    and @advance == step - step % @pixel_size
    and is_order(@head, @pixel_size, 0)
    and is_order(@tail, @pixel_size, size - step)
}

// Whether these are the bytes of a pixel that go in a run of them, from its byte `start` on.
spec fn is_order(order: Vector, pixel_size: PixelBytes, start: Int) -> Bool {
  every k in 0..largest_pixel { order[k] == (start + k) % pixel_size }
}

inline fn Pattern.new(pixel_size: PixelBytes, margin: RowBytes) -> Pattern<step> {
  proved require can_fill(step, margin)
  claim result.suits(margin), result.pixel_size == pixel_size

  Pattern {
    head: order_from(0, pixel_size),
    tail: order_from(margin - step, pixel_size),
    advance: step - step % pixel_size,
    pixel_size,
  }
}

inline fn order_from(start: RowBytes, pixel_size: PixelBytes) -> Vector {
  claim is_order(result, pixel_size, start)

  vector_at(channels[pixel_size - 1], start % pixel_size)
}

inline fn Pattern.fill(self, edit run: [u8], pixel: Vector) {
  proved require @suits(run.size)
  claim every x in 0..run.size { run[x] == pixel[x % @pixel_size] }

  store<step>(edit run[..step], pixel, @head)
  if run.size == step { return }

  if step == largest_pixel {
    var at = @advance
    while at < run.size - step {
      invariant at % @pixel_size == 0 and @advance <= at <= run.size
      invariant every x in 0..at { run[x] == pixel[x % @pixel_size] }
      decreases run.size - at

      store<step>(edit run[at..][..step], pixel, @head)
      at += @advance
    }
  }

  store<step>(edit run[run.size - step..], pixel, @tail)
}

// The mask changes no number in `order`, but lets the shuffle be one instruction. The second loop
// keeps its result in a register, where `copy_from` would go through the stack.
inline fn store<step>(edit to: [u8], pixel: Vector, order: Vector) {
  proved require to.size == step, every byte in order { byte < largest_pixel }
  claim every k in 0..step { to[k] == pixel[order[k]] }

  var bytes = [u8(0); largest_pixel]
  for k in 0..largest_pixel { bytes[k] = pixel[order[k] & 15] }
  for k in 0..step { to[k] = bytes[k] }
}

proof fn contains_row(frame: Frame, row: Int) {
  require frame.top <= row < frame.top + frame.rows
  claim every at: Int {
    if 0 <= at - (row * frame.stride + frame.left) < frame.size { frame.contains(frame.rows, at) }
  }
}
