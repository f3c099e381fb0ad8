import random

// The plain version, which clears each row and then copies its line.
fn plain_paint(edit buffer: [u8], frame: Frame, inset: Inset, pixels: [u8]) {
  for y in 0..frame.rows {
    edit row = buffer[(frame.top + y) * frame.stride + frame.left..][..frame.size]
    row.fill(0)

    line = y - inset.top
    if 0 <= line < inset.lines {
      from = pixels[line * inset.line_size..][..inset.line_size]
      row[inset.margin..][..inset.line_size].copy_from(from)
    }
  }
}

// The frame ends at the buffer's last byte, and has three bytes of a neighbor before each row.
fn compare(inset: Inset) {
  size = max(inset.line_size + 2 * inset.margin, 1)
  frame = Frame {
    top: 1,
    left: 3,
    stride: size + 3,
    size,
    rows: max(inset.lines + 2 * inset.top, 1),
  }

  var rng = random.new(size)
  pixels = rng.bytes(inset.lines * inset.line_size)
  var fast = List.filled((1 + frame.rows) * frame.stride, u8(0xee))
  var plain = copy fast

  paint(edit fast, frame, inset, pixels)
  plain_paint(edit plain, frame, inset, pixels)
  expect fast == plain
}

test "every size of line and margin is painted as the plain version does it" {
  for line_size in 0..=200 {
    for margin in 0..=10 {
      compare(Inset { top: min(margin, 1), lines: 2, margin, line_size })
    }
  }
}

test "so is any height of picture and border" {
  (top, lines, line_size) = (each(0, 1, 5), each(0, 1, 7), each(0, 3, 40, 1000))
  compare(Inset { top, lines, margin: 4 * top, line_size })
}
