// What it means for a repack to lose no picture, and to change how none looks.
part of atlas

// The atlas has just these pictures, and each is the size of the one that it replaces.
pub spec fn Atlas.has_replacements(self, replacements: [Picture], originals: [Picture]) -> Bool {
  replacements.size == originals.size
    and @picture_count == originals.size
    and are_distinct(replacements)
    and (every at, picture in replacements {
      @holds(picture)
        and picture.width == originals[at].width
        and picture.height == originals[at].height
    })
    and every other: Picture {
      if @holds(other) {
        any picture in replacements { picture.is_same_as(other) }
      }
    }
}

// All that `before` had, or had once had, is gone for good.
pub spec fn Atlas.has_dropped(self, before: Atlas) -> Bool {
  every other: Picture {
    if before.holds(other) or before.is_gone(other) { @is_gone(other) }
  }
}

// Whether a picture's rectangle has the bytes that the original's had. So has a tile's border, and
// any other has zeros.
spec fn looks_like(
  options: Options,
  buffer: [u8],
  picture: Picture,
  was: [u8],
  original: Picture,
  is_tile: Bool,
) -> Bool {
  (padding, pixel_size) = (options.padding, options.bytes_per_pixel)
  (margin, line_size) = (padding * pixel_size, picture.width * pixel_size)
  every y in 0..picture.height + 2 * padding {
    every x in 0..line_size + 2 * margin {
      found = byte_of(options, buffer, picture, y - padding, x - margin)
      if is_tile or (0 <= y - padding < picture.height and 0 <= x - margin < line_size) {
        found is not none and found == byte_of(options, was, original, y - padding, x - margin)
      } else {
        found == 0
      }
    }
  }
}

// The picture and its border are in the usable area, whether or not the atlas still has it.
spec fn Atlas.is_inside(self, picture: Picture) -> Bool {
  @options.padding <= picture.x <= @options.width - picture.width - @options.padding
    and @options.padding <= picture.y <= @usable_height - picture.height - @options.padding
}

spec fn Cutout.border(self, options: Options) -> Int {
  if @is_tile { options.padding } else { 0 }
}

// It has as many bytes as this picture needs.
spec fn Cutout.suits(self, options: Options, picture: Picture) -> Bool {
  border = @border(options)
  @pixels.size
    == (picture.height + 2 * border) * ((picture.width + 2 * border) * options.bytes_per_pixel)
}

spec fn is_copy(options: Options, buffer: [u8], picture: Picture, cutout: Cutout) -> Bool {
  border = cutout.border(options)
  cutout.suits(options, picture)
    and has_lines(options, buffer, picture, cutout.pixels, border, picture.height + 2 * border)
}

// Whether `pixels` starts with this many lines of a picture and this much of its border.
spec fn has_lines(
  options: Options,
  buffer: [u8],
  picture: Picture,
  pixels: [u8],
  border: Int,
  lines: Int,
) -> Bool {
  line_size = (picture.width + 2 * border) * options.bytes_per_pixel
  every y in 0..lines {
    every x in 0..line_size {
      pixels.get(y * line_size + x) is some(byte)
        and byte_of(options, buffer, picture, y - border, x - border * options.bytes_per_pixel)
          == byte
    }
  }
}

// Whether a cutout has been drawn back, with zeros around it unless it's a tile's.
spec fn shows_cutout(options: Options, buffer: [u8], picture: Picture, cutout: Cutout) -> Bool {
  if cutout.is_tile {
    is_copy(options, buffer, picture, cutout)
  } else {
    shows(options, buffer, picture, cutout.pixels)
  }
}

proof fn lists_every_picture(atlas: Atlas, pictures: [Picture], other: Picture) {
  require atlas.holds(other), every picture in pictures { atlas.holds(picture) }
  require are_distinct(pictures), pictures.size == atlas.picture_count
  claim any picture in pictures { picture.is_same_as(other) }

  tickets = pictures.map(picture => picture.ticket())
  shelves.has_every_ticket(atlas.shelves, atlas.reserved(), tickets, other.ticket())
}

proof fn frame_shows_the_cutout(
  options: Options,
  buffer: [u8],
  picture: Picture,
  cutout: Cutout,
  frame: Frame,
  inset: Inset,
) {
  (padding, pixel_size) = (options.padding, options.bytes_per_pixel)

  require frame.is_painted(buffer, inset, cutout.pixels, frame.rows), cutout.suits(options, picture)
  require frame.stride == options.width * pixel_size,
    frame.top == picture.y - padding,
    frame.left == (picture.x - padding) * pixel_size
  require frame.rows == picture.height + 2 * padding,
    frame.size == (picture.width + 2 * padding) * pixel_size
  require if cutout.is_tile {
    inset == frame.whole()
  } else {
    inset.top == padding
      and inset.lines == picture.height
      and inset.margin == padding * pixel_size
      and inset.line_size == picture.width * pixel_size
  }

  claim shows_cutout(options, buffer, picture, cutout)

  if cutout.is_tile {
    prove every y in 0..frame.rows {
      every x in 0..frame.size {
        frame.byte_at(buffer, y, x) == inset.byte_at(cutout.pixels, y, x)
          and frame.byte_at(buffer, y, x)
            == byte_of(options, buffer, picture, y - padding, x - padding * pixel_size)
          and cutout.pixels.get(y * frame.size + x) == inset.byte_at(cutout.pixels, y, x)
      }
    }
  }
}

proof fn showing_a_copy(
  options: Options,
  buffer: [u8],
  picture: Picture,
  was: [u8],
  original: Picture,
  cutout: Cutout,
) {
  require picture.width == original.width, picture.height == original.height
  require is_copy(options, was, original, cutout), shows_cutout(options, buffer, picture, cutout)
  claim looks_like(options, buffer, picture, was, original, cutout.is_tile)
}

// Drawing one picture leaves another as it was.
proof fn drawing_spares_others(
  atlas: Atlas,
  after: Atlas,
  drawn: Picture,
  other: Picture,
  cutout: Cutout,
) {
  options = atlas.options

  require atlas.holds(drawn), atlas.holds(other), not drawn.is_same_as(other)
  require after.options == options, after.keeps_pixels_around(atlas, drawn)
  require shows_cutout(options, atlas.buffer, other, cutout)

  claim shows_cutout(options, after.buffer, other, cutout)

  pictures_stay_inside(atlas, other)
  pictures_never_overlap(atlas, drawn, other)
  prove every y in 0..other.height + 2 * options.padding {
    every x in 0..(other.width + 2 * options.padding) * options.bytes_per_pixel {
      at = (other.y - options.padding + y) * (options.width * options.bytes_per_pixel)
        + (other.x - options.padding) * options.bytes_per_pixel
        + x
      after.buffer.get(at) == atlas.buffer.get(at)
    }
  } by {
    drawing_spares_a_byte(
      atlas,
      after,
      drawn,
      other.y - options.padding + y,
      (other.x - options.padding) * options.bytes_per_pixel + x,
    )
  }
}
