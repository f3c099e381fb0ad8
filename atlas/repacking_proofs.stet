// What it means for a repack to lose no picture, and to change how none looks.
part of atlas

// The atlas has just these pictures, and each is the size of the one that it replaces.
pub spec fn Atlas.has_replacements(self, replacements: [Picture], originals: [Picture]) -> Bool {
  replacements.size == originals.size
    and @picture_count == originals.size
    and are_distinct(replacements)
    and (every at, picture in replacements {
      @holds(picture)
        and picture.width == originals[at].width
        and picture.height == originals[at].height
    })
    and every other: Picture {
      if @holds(other) {
        any picture in replacements { picture.is_same_as(other) }
      }
    }
}

// All that `before` had, or had once had, is gone for good.
pub spec fn Atlas.has_dropped(self, before: Atlas) -> Bool {
  every other: Picture {
    if before.holds(other) or before.is_gone(other) { @is_gone(other) }
  }
}

// Whether a picture's rectangle and `rim` pixels around it have the bytes that the original's had,
// and the rest of its border has zeros.
spec fn looks_like(
  options: Options,
  buffer: [u8],
  picture: Picture,
  was: [u8],
  original: Picture,
  rim: Int,
) -> Bool {
  (padding, pixel_size) = (options.padding, options.bytes_per_pixel)
  (margin, line_size) = (padding * pixel_size, picture.width * pixel_size)
  every y in 0..picture.height + 2 * padding {
    every x in 0..line_size + 2 * margin {
      found = byte_of(options, buffer, picture, y - padding, x - margin)
      if -rim <= y - padding < picture.height + rim
          and -rim * pixel_size <= x - margin < line_size + rim * pixel_size {
        found is not none and found == byte_of(options, was, original, y - padding, x - margin)
      } else {
        found == 0
      }
    }
  }
}

spec fn is_copy(options: Options, buffer: [u8], picture: Picture, pixels: [u8], rim: Int) -> Bool {
  has_lines(options, buffer, picture, pixels, rim, picture.height + 2 * rim)
}

// Whether `pixels` starts with this many lines of a picture and its rim.
spec fn has_lines(
  options: Options,
  buffer: [u8],
  picture: Picture,
  pixels: [u8],
  rim: Int,
  lines: Int,
) -> Bool {
  line_size = (picture.width + 2 * rim) * options.bytes_per_pixel
  every y in 0..lines {
    every x in 0..line_size {
      pixels.get(y * line_size + x) is some(byte)
        and byte_of(options, buffer, picture, y - rim, x - rim * options.bytes_per_pixel) == byte
    }
  }
}

proof fn lists_every_picture(atlas: Atlas, pictures: [Picture], other: Picture) {
  require atlas.holds(other), every picture in pictures { atlas.holds(picture) }
  require are_distinct(pictures), pictures.size == atlas.picture_count
  claim any picture in pictures { picture.is_same_as(other) }

  tickets = pictures.map(picture => picture.ticket())
  shelves.has_every_ticket(atlas.shelves, atlas.reserved(), tickets, other.ticket())
}

proof fn showing_a_copy(
  options: Options,
  buffer: [u8],
  picture: Picture,
  was: [u8],
  original: Picture,
  pixels: [u8],
  rim: Padding,
) {
  require picture.width == original.width, picture.height == original.height
  require is_copy(options, was, original, pixels, rim), shows(options, buffer, picture, pixels, rim)
  claim looks_like(options, buffer, picture, was, original, rim)
}
