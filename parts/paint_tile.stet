// Writes a picture into the buffer, and repeats its edges into its border.
part of paint

pub type PixelBytes = Int where 1 <= it <= 16

// The border is `inset.top` pixels wide on every side, and the picture has at least one pixel.
pub inline fn paint_tile(
  edit buffer: [u8],
  frame: Frame,
  inset: Inset,
  pixel_size: PixelBytes,
  pixels: [u8],
) {
  for y in 0..frame.rows {
    start = begin_row(buffer, frame, y)
    nearest = (y - inset.top).clamp(0, inset.lines - 1)
    line = pixels[nearest * inset.line_size..][..inset.line_size]
    extend_any_line(edit buffer[start..][..frame.size], line, inset.margin, pixel_size)
  }
}

inline fn extend_any_line(edit row: [u8], line: [u8], margin: RowBytes, pixel_size: PixelBytes) {
  repeat_pixel(edit row[..margin], line[..pixel_size])
  row[margin..margin + line.size].copy_from(line)
  repeat_pixel(edit row[margin + line.size..], line[line.size - pixel_size..])
}

inline fn repeat_pixel(edit run: [u8], pixel: [u8]) {
  for at in 0..run.size by pixel.size { run[at..][..pixel.size].copy_from(pixel) }
}
