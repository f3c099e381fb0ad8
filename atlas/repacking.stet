// The steps of a repack: place every picture again, copy their pixels out, and draw them back.
part of atlas

// What a repack carries from a picture to its replacement.
type Cutout {
  is_tile: Bool,
  // The bytes in its rectangle, row by row from the top. A tile's include its border.
  pixels: List<u8> = [],
}

// Among the pictures that an atlas has, each has a record of its own.
fn has_repeats(pictures: [Picture]) -> Bool {
  claim result == not pictures.all_distinct(picture => picture.record)

  var seen = Set<u32>()
  for at, picture in pictures {
    invariant every record: u32 {
      seen.has(record) == any k in 0..at { pictures[k].record == record }
    }

    if seen.has(picture.record) { return true }
    seen.add(picture.record)
  }

  false
}

// Frees everything and places a batch of these pictures' sizes, or else does neither.
fn Atlas.place_afresh(edit self, pictures: [Picture]) -> List<Picture> fails PlaceError {
  proved require pictures.size == @picture_count, every picture in pictures { @holds(picture) }
  claim terminates
  claim succeeds or (fails :no_room and not pictures.is_empty())
  claim if fails { identical(self, old self) }
  claim @has_same_pixels(old self)
  claim if succeeds {
    @has_replacements(result, pictures)
      and @has_dropped(old self)
      and every picture in result { not @is_tile(picture) }
  }

  prove every picture in pictures { not @is_too_large(picture.width, picture.height) } by {
    pictures_stay_inside(self, picture)
  }

  saved = @checkpoint()
  @shelves.clear(edit @buffer[@reserved_start..])
  @picture_count = 0

  sizes = pictures.map(picture => Dimensions { width: picture.width, height: picture.height })
  @place_in_turn(sizes) catch e {
    @restore(saved)
    fail e
  }
}

// Gives each cutout the pixels of the picture that's at its position in the other list.
fn Atlas.cut_out_all(self, pictures: [Picture], edit cutouts: [Cutout]) {
  proved require cutouts.size == pictures.size, every picture in pictures { @is_inside(picture) }
  claim every at, picture in pictures {
    cutouts[at].is_tile == (old cutouts)[at].is_tile
      and is_copy(@options, @usable_rows(), picture, cutouts[at])
  }

  for at, picture in pictures { @cut_out(picture, edit cutouts[at]) }
}

fn Atlas.cut_out(self, picture: Picture, edit cutout: Cutout) {
  proved require @is_inside(picture)
  claim cutout.is_tile == old cutout.is_tile, is_copy(@options, @usable_rows(), picture, cutout)

  (border, pixel_size) =
    (if cutout.is_tile { @options.padding } else { 0 }, @options.bytes_per_pixel)
  (top, left) = (picture.y - border, (picture.x - border) * pixel_size)
  (lines, line_size) = (picture.height + 2 * border, (picture.width + 2 * border) * pixel_size)
  var pixels = List<u8>()
  pixels.reserve(lines * line_size)
  for y in 0..lines {
    invariant pixels.size == y * line_size
    invariant has_lines(@options, @usable_rows(), picture, pixels, border, y)

    pixels.extend(@buffer[(top + y) * @row_size() + left..][..line_size])
  }

  cutout.pixels = pixels
}

// Draws each picture with the cutout that's at its position in the other list.
fn Atlas.redraw_all(edit self, pictures: [Picture], cutouts: [Cutout]) {
  proved require are_distinct(pictures), cutouts.size == pictures.size
  proved require every at, picture in pictures {
    @holds(picture) and not @is_tile(picture) and cutouts[at].suits(@options, picture)
  }

  claim terminates
  claim never panics
  claim @has_same_placements(old self)
  claim every at, picture in pictures { @is_tile(picture) == cutouts[at].is_tile }
  claim every at, picture in pictures { shows_cutout(@options, @buffer, picture, cutouts[at]) }

  for at, picture in pictures {
    invariant @has_same_placements(old self)
    invariant every k in 0..pictures.size {
      @is_tile(pictures[k]) == (k < at and cutouts[k].is_tile)
    }

    // Those that have been drawn stay as they are.
    invariant every k in 0..at { shows_cutout(@options, @buffer, pictures[k], cutouts[k]) }

    spec before = self
    @redraw(picture, cutouts[at])
    prove every k in 0..at { shows_cutout(@options, @buffer, pictures[k], cutouts[k]) } by {
      drawing_spares_others(before, self, picture, pictures[k], cutouts[k])
    }
  }
}

simd fn Atlas.redraw(edit self, picture: Picture, cutout: Cutout) {
  proved require @holds(picture), not @is_tile(picture), cutout.suits(@options, picture)
  claim terminates
  claim never panics
  claim shows_cutout(@options, @buffer, picture, cutout), @is_tile(picture) == cutout.is_tile
  claim @has_same_placements(old self), @changes_only(old self, picture)
  claim @keeps_pixels_around(old self, picture)

  if cutout.is_tile { @set_tile_bit(picture) }
  spec unpainted = self
  (frame, rectangle) = @frame_of(picture)
  inset = if cutout.is_tile { frame.whole() } else { rectangle }
  proof ends_above(frame, @usable_height, @reserved_start)
  paint(edit @buffer, frame, inset, cutout.pixels)
  prove @reserved() == unpainted.reserved()
  proof frame_shows_the_cutout(@options, @buffer, picture, cutout, frame, inset)
}
