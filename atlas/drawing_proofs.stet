// What it means for the buffer to show a picture, and why painting its frame makes it so.
part of atlas

// No byte of the usable area has changed outside this picture and its border.
pub spec fn Atlas.keeps_pixels_around(self, before: Atlas, picture: Picture) -> Bool {
  @buffer.size == before.buffer.size and every at in 0..before.reserved_start {
    @buffer[at] == before.buffer[at] or covers(@options, picture, at)
  }
}

// Whether a byte of the buffer is part of a picture or its border.
spec fn covers(options: Options, picture: Picture, byte: Int) -> Bool {
  row_size = options.width * options.bytes_per_pixel
  left = (picture.x - options.padding) * options.bytes_per_pixel
  size = (picture.width + 2 * options.padding) * options.bytes_per_pixel
  any y in picture.y - options.padding..picture.y + picture.height + options.padding {
    0 <= byte - (y * row_size + left) < size
  }
}

spec fn byte_count(options: Options, picture: Picture) -> Int {
  picture.height * (picture.width * options.bytes_per_pixel)
}

// Whether the buffer has these pixels in a picture's rectangle, and zeros in its border.
spec fn shows(options: Options, buffer: [u8], picture: Picture, pixels: [u8]) -> Bool {
  (padding, pixel_size) = (options.padding, options.bytes_per_pixel)
  (margin, line_size) = (padding * pixel_size, picture.width * pixel_size)
  every y in 0..picture.height + 2 * padding {
    every x in 0..line_size + 2 * margin {
      row_start = (picture.y - padding + y) * (options.width * pixel_size)
      (line, column) = (y - padding, x - margin)
      is_inside = 0 <= line < picture.height and 0 <= column < line_size
      wanted: u8 = if is_inside { pixels.get(line * line_size + column) else 0 } else { 0 }

      buffer.get(row_start + (picture.x - padding) * pixel_size + x) == wanted
    }
  }
}

// Whether each pixel of a picture and its border has the bytes of the nearest of `pixels`.
spec fn shows_tile(options: Options, buffer: [u8], picture: Picture, pixels: [u8]) -> Bool {
  every y in -options.padding..picture.height + options.padding {
    every x in -options.padding..picture.width + options.padding {
      every channel in 0..options.bytes_per_pixel {
        has_nearest(options, buffer, picture, pixels, y, x, channel)
      }
    }
  }
}

spec fn has_nearest(
  options: Options,
  buffer: [u8],
  picture: Picture,
  pixels: [u8],
  y: Int,
  x: Int,
  channel: Int,
) -> Bool {
  pixel_size = options.bytes_per_pixel
  nearest = max(0, min(y, picture.height - 1)) * picture.width + max(0, min(x, picture.width - 1))
  pixels.get(nearest * pixel_size + channel) is some(byte)
    and byte_of(options, buffer, picture, y, x * pixel_size + channel) == byte
}

// Byte `x` of a picture's line `y`. Its border is at the numbers just outside its rectangle.
spec fn byte_of(options: Options, buffer: [u8], picture: Picture, y: Int, x: Int) -> u8? {
  pixel_size = options.bytes_per_pixel
  buffer.get((picture.y + y) * (options.width * pixel_size) + picture.x * pixel_size + x)
}

// Byte `x` of row `y` is left alone if it's above, below or beside what's drawn.
proof fn drawing_spares_a_byte(atlas: Atlas, after: Atlas, drawn: Picture, y: Int, x: Int) {
  (padding, pixel_size) = (atlas.options.padding, atlas.options.bytes_per_pixel)
  (top, left) = (drawn.y - padding, (drawn.x - padding) * pixel_size)
  row_size = atlas.options.width * pixel_size

  require after.options == atlas.options,
    after.keeps_pixels_around(atlas, drawn),
    atlas.holds(drawn)
  require 0 <= y < atlas.usable_height, 0 <= x < row_size
  require not (0 <= y - top < atlas.bordered(drawn.height)
    and 0 <= x - left < atlas.bordered(drawn.width) * pixel_size)

  claim after.buffer.get(y * row_size + x) == atlas.buffer.get(y * row_size + x)

  pictures_stay_inside(atlas, drawn)
  prove 0 <= y * row_size + x < atlas.reserved_start
  prove every row: Int {
    row == y or not 0 <= y * row_size + x - row * row_size < row_size
  }
}

proof fn frame_shows_the_picture(
  options: Options,
  buffer: [u8],
  picture: Picture,
  pixels: [u8],
  frame: Frame,
  inset: Inset,
) {
  (padding, pixel_size) = (options.padding, options.bytes_per_pixel)

  require frame.is_painted(buffer, inset, pixels, frame.rows),
    frame.stride == options.width * pixel_size
  require frame.top == picture.y - padding, frame.left == (picture.x - padding) * pixel_size
  require frame.rows >= picture.height + 2 * padding,
    frame.size >= inset.line_size + 2 * inset.margin
  require inset.top == padding,
    inset.lines == picture.height,
    inset.margin == padding * pixel_size,
    inset.line_size == picture.width * pixel_size

  claim shows(options, buffer, picture, pixels)
}

// The frame is the picture and its border, and its rows are the first of `buffer`'s.
spec fn is_tile_frame(
  options: Options,
  buffer: [u8],
  picture: Picture,
  frame: Frame,
  inset: Inset,
) -> Bool {
  (padding, pixel_size) = (options.padding, options.bytes_per_pixel)
  frame.stride == options.width * pixel_size
    and frame.top == picture.y - padding
    and frame.left == (picture.x - padding) * pixel_size
    and inset.top == padding
    and inset.lines == picture.height
    and inset.margin == padding * pixel_size
    and inset.line_size == picture.width * pixel_size
    and frame.suits_tile(inset, pixel_size)
    and frame.is_within(buffer.size)
}

proof fn frame_shows_the_tile(
  options: Options,
  buffer: [u8],
  usable: [u8],
  picture: Picture,
  pixels: [u8],
  frame: Frame,
  inset: Inset,
) {
  require is_tile_frame(options, usable, picture, frame, inset),
    pixels.size == inset.lines * inset.line_size
  require usable.size <= buffer.size, usable == buffer[..usable.size]
  require frame.is_painted_as_tile(buffer, inset, options.bytes_per_pixel, pixels, 0, frame.rows)
  claim shows_tile(options, usable, picture, pixels)

  prove every y in -options.padding..picture.height + options.padding {
    every x in -options.padding..picture.width + options.padding {
      every channel in 0..options.bytes_per_pixel {
        has_nearest(options, usable, picture, pixels, y, x, channel)
      }
    }
  } by {
    frame_has_nearest(options, usable, picture, pixels, frame, inset, y, x, channel)
  }
}

proof fn frame_has_nearest(
  options: Options,
  buffer: [u8],
  picture: Picture,
  pixels: [u8],
  frame: Frame,
  inset: Inset,
  y: Int,
  x: Int,
  channel: Int,
) {
  (padding, pixel_size) = (options.padding, options.bytes_per_pixel)
  (row, at) = (y + padding, (x + padding) * pixel_size + channel)
  (line, column) = (max(0, min(y, picture.height - 1)), max(0, min(x, picture.width - 1)))

  require is_tile_frame(options, buffer, picture, frame, inset),
    pixels.size == inset.lines * inset.line_size
  require frame.is_painted_as_tile(buffer, inset, pixel_size, pixels, 0, frame.rows)
  require -padding <= y < picture.height + padding,
    -padding <= x < picture.width + padding,
    0 <= channel < pixel_size

  claim has_nearest(options, buffer, picture, pixels, y, x, channel)

  prove inset.tile_byte_at(pixels, pixel_size, row, at)
    == pixels[line * inset.line_size + column * pixel_size + channel]
}
