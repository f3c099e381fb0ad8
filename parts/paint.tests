import random

// The plain version, which clears each row and then copies its line.
fn plain_paint(edit buffer: [u8], frame: Frame, inset: Inset, pixels: [u8]) {
  for y in 0..frame.rows {
    edit row = buffer[(frame.top + y) * frame.stride + frame.left..][..frame.size]
    row.fill(0)

    line = y - inset.top
    if 0 <= line < inset.lines {
      from = pixels[line * inset.line_size..][..inset.line_size]
      row[inset.margin..][..inset.line_size].copy_from(from)
    }
  }
}

// The frame ends at the buffer's last byte, and has three bytes of a neighbor before each row.
fn compare(inset: Inset) {
  size = inset.line_size + 2 * inset.margin
  frame = Frame { top: 1, left: 3, stride: size + 3, size, rows: inset.lines + 2 * inset.top }

  var rng = random.new(size)
  pixels = rng.bytes(inset.lines * inset.line_size)
  var fast = List.filled((1 + frame.rows) * frame.stride, u8(0xee))
  var plain = copy fast

  paint(edit fast, frame, inset, pixels)
  plain_paint(edit plain, frame, inset, pixels)
  expect fast == plain
}

test "every size of line and margin is painted as the plain version does it" {
  for line_size in 0..=200 {
    for margin in 0..=10 {
      compare(Inset { top: min(margin, 1), lines: 2, margin, line_size })
    }
  }
}

test "so is any height of picture and border" {
  (top, lines, line_size) = (each(0, 1, 5), each(0, 1, 7), each(0, 3, 40, 1000))
  compare(Inset { top, lines, margin: 4 * top, line_size })
}

// The plain version of a tile, which looks up the nearest pixel for each one in the frame.
fn plain_paint_tile(edit buffer: [u8], frame: Frame, inset: Inset, pixel_size: Int, pixels: [u8]) {
  width = inset.line_size / pixel_size
  for y in 0..frame.rows {
    edit row = buffer[(frame.top + y) * frame.stride + frame.left..][..frame.size]
    for x in 0..width + 2 * inset.top {
      nearest =
        (y - inset.top).clamp(0, inset.lines - 1) * width + (x - inset.top).clamp(0, width - 1)
      row.chunk(x, pixel_size).copy_from(pixels.chunk(nearest, pixel_size))
    }
  }
}

// As in `compare`, but with the bytes to spare that a tile needs at the buffer's end.
fn compare_tile(pixel_size: PixelBytes, padding: Int, width: Int, height: Int) {
  inset = Inset {
    top: padding,
    lines: height,
    margin: padding * pixel_size,
    line_size: width * pixel_size,
  }

  size = inset.line_size + 2 * inset.margin
  frame = Frame { top: 1, left: 3, stride: size + 3, size, rows: height + 2 * padding }

  var rng = random.new(size)
  pixels = rng.bytes(height * inset.line_size)
  var fast = List.filled((1 + frame.rows) * frame.stride + largest_pixel, u8(0xee))
  var plain = copy fast

  paint_tile(edit fast, frame, inset, pixel_size, pixels)
  plain_paint_tile(edit plain, frame, inset, pixel_size, pixels)
  expect fast == plain
}

test "every size of pixel and border is repeated as the plain version does it" {
  (width, height) = each((1, 1), (2, 3), (11, 2))
  for pixel_size in 1..=16 {
    for padding in 1..=max(100 / pixel_size, 10) {
      compare_tile(pixel_size, padding, width, height)
    }
  }
}

test "so is every width of tile" {
  (pixel_size, padding) = each((1, 1), (3, 2), (4, 1))
  for width in 1..=140 { compare_tile(pixel_size, padding, width, 2) }
}
