// The steps of a repack: place every picture again, copy their pixels out, and draw them back.
part of atlas

// Among the pictures that an atlas has, each has a record of its own.
fn has_repeats(pictures: [Picture]) -> Bool {
  claim result == not pictures.all_distinct(picture => picture.record)

  var seen = Set<u32>()
  for at, picture in pictures {
    invariant every record: u32 {
      seen.has(record) == any k in 0..at { pictures[k].record == record }
    }

    if seen.has(picture.record) { return true }
    seen.add(picture.record)
  }

  false
}

// Frees everything and places a batch of these pictures' sizes, or else does neither.
fn Atlas.place_afresh(edit self, pictures: [Picture]) -> List<Picture> fails PlaceError {
  proved require pictures.size == @picture_count, every picture in pictures { @holds(picture) }
  claim terminates
  claim succeeds or (fails :no_room and not pictures.is_empty())
  claim if fails { identical(self, old self) }
  claim @has_canvas_of(old self)
  claim if succeeds {
    @has_replacements(result, pictures)
      and @has_dropped(old self)
      and every picture in result { @rim(picture) == 0 }
  }

  prove every picture in pictures { not @is_too_large(picture.width, picture.height) } by {
    pictures_stay_inside(self, picture)
  }

  saved = @checkpoint()
  @shelves.clear(edit @buffer[@reserved_start..])
  @picture_count = 0

  sizes = pictures.map(picture => Dimensions { width: picture.width, height: picture.height })
  @place_in_turn(sizes) catch e {
    @restore(saved)
    fail e
  }
}

// The bytes in a picture's rectangle and `rim` pixels around it, row by row from the top.
fn Atlas.pixels_of(self, picture: Picture, rim: Padding) -> List<u8> {
  proved require rim <= picture.x <= @options.width - picture.width - rim,
    rim <= picture.y <= @usable_height - picture.height - rim
  claim result.size == byte_count(@options, picture, rim)
  claim is_copy(@options, @usable_rows(), picture, result, rim)

  pixel_size = @options.bytes_per_pixel
  (top, left) = (picture.y - rim, (picture.x - rim) * pixel_size)
  (lines, line_size) = (picture.height + 2 * rim, (picture.width + 2 * rim) * pixel_size)
  var pixels = List<u8>()
  pixels.reserve(lines * line_size)
  for y in 0..lines {
    invariant pixels.size == y * line_size
    invariant has_lines(@options, @usable_rows(), picture, pixels, rim, y)

    pixels.extend(@buffer[(top + y) * @row_size() + left..][..line_size])
  }

  pixels
}

// Draws each picture with the pixels and the rim at its position in the other lists.
fn Atlas.draw_all(edit self, pictures: [Picture], contents: [List<u8>], rims: [Padding]) {
  proved require are_distinct(pictures), contents.size == pictures.size, rims.size == pictures.size
  proved require every at, picture in pictures {
    @holds(picture)
      and @rim(picture) == 0
      and (rims[at] == 0 or rims[at] == @options.padding)
      and contents[at].size == byte_count(@options, picture, rims[at])
  }

  claim terminates
  claim never panics
  claim @has_pictures_of(old self)
  claim every at, picture in pictures { @rim(picture) == rims[at] }
  claim every at, picture in pictures { shows(@options, @buffer, picture, contents[at], rims[at]) }

  for at, picture in pictures {
    invariant @has_pictures_of(old self)
    invariant every k in 0..pictures.size {
      @rim(pictures[k]) == if k < at { rims[k] } else { 0 }
    }

    // Those that have been drawn stay as they are.
    invariant every k in 0..at { shows(@options, @buffer, pictures[k], contents[k], rims[k]) }

    spec before = self
    @redraw(picture, contents[at], rims[at])
    prove every k in 0..at { shows(@options, @buffer, pictures[k], contents[k], rims[k]) } by {
      drawing_spares_others(before, self, picture, pictures[k], contents[k], rims[k])
    }
  }
}

// Puts back what `pixels_of` returned. A picture with a rim is marked for the next repack.
simd fn Atlas.redraw(edit self, picture: Picture, pixels: [u8], rim: Padding) {
  proved require @holds(picture), @rim(picture) == 0, rim == 0 or rim == @options.padding
  proved require pixels.size == byte_count(@options, picture, rim)
  claim terminates
  claim never panics
  claim shows(@options, @buffer, picture, pixels, rim), @rim(picture) == rim
  claim @has_pictures_of(old self), @keeps_other_rims(old self, picture)
  claim @keeps_pixels_around(old self, picture)

  if rim > 0 { @mark(picture) }
  spec marked = self
  (frame, inset) = @frame_of(picture, rim)
  proof ends_above(frame, @usable_height, @reserved_start)
  paint(edit @buffer, frame, inset, pixels)
  prove @reserved() == marked.reserved()
  proof frame_shows_the_picture(@options, @buffer, picture, pixels, rim, frame, inset)
}
