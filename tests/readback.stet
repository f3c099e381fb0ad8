// Reads a picture and its border back from an atlas. This isn't a .tests file, so that the programs
// in test/ and bench/ can import it too.
import atlas { Atlas, Options, Picture }

// The bytes of a picture and its border, row by row from the top.
pub fn looks(sheet: Atlas, picture: Picture) -> List<u8> {
  looks_in(sheet.pixels(), sheet.options, picture)
}

// The same, from any buffer that's laid out as these options say.
pub fn looks_in(buffer: [u8], options: Options, picture: Picture) -> List<u8> {
  (padding, pixel_size) = (options.padding, options.bytes_per_pixel)
  var bytes = List<u8>()
  for y in picture.y - padding..picture.y + picture.height + padding {
    start = (y * options.width + picture.x - padding) * pixel_size
    bytes.extend(buffer[start..][..(picture.width + 2 * padding) * pixel_size])
  }

  bytes
}

// Whether a picture's rectangle has these pixels, and its border has zeros.
pub fn shows_in_zeros(sheet: Atlas, picture: Picture, pixels: [u8]) -> Bool {
  (padding, pixel_size) = (sheet.options.padding, sheet.options.bytes_per_pixel)
  (margin, line_size) = (padding * pixel_size, picture.width * pixel_size)
  if pixels.size != picture.height * line_size { return false }

  row_size = line_size + 2 * margin
  var wanted = List.filled((picture.height + 2 * padding) * row_size, u8(0))
  for y in 0..picture.height {
    edit line = wanted[(padding + y) * row_size + margin..][..line_size]
    line.copy_from(pixels[y * line_size..][..line_size])
  }

  looks(sheet, picture) == wanted
}

// Whether a picture and its border have only this byte.
pub fn shows_only(sheet: Atlas, picture: Picture, byte: u8) -> Bool {
  looks(sheet, picture).all(found => found == byte)
}
