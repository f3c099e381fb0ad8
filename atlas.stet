// Carves rectangles for glyphs and sprites from one pixel buffer.
//
// Pictures are placed on shelves, which are horizontal strips that pictures of similar height
// share. The records of what's where are kept in the buffer's last rows.
//
// This file has the public types and calls, with their claims. Their helpers and the terms that the
// claims use are in atlas/, by subject, and the private modules that do the work are in parts/.

pub module

part atlas/cells, atlas/terms, atlas/tiles, atlas/batches
part atlas/drawing, atlas/drawing_proofs, atlas/repacking, atlas/repacking_proofs

must only panic explicitly

import ./parts/model/rules { Request, fits, is_best_place }
import ./parts/model/floor { Floor }
import ./parts/paint { Frame, Inset, ends_above, paint, paint_tile }
import ./parts/records { no_record }
import ./parts/shelves { Cell, Shelves, Ticket }

// The records hold positions in 16 bits.
pub type Side = Int where 1 <= it <= 65_535
pub type Padding = Int where 0 <= it <= 65_535

// From an 8-bit mask up to four 32-bit channels.
pub type PixelSize = Int where 1 <= it <= 16

pub type AtlasId = Int where 0 <= it <= 4_294_967_295

pub data Options {
  // The size of the whole buffer, including its reserved rows.
  width: Side,
  height: Side,
  // The most pictures that can be in the atlas at once. It decides how many rows are reserved.
  max_pictures: Size,
  bytes_per_pixel: PixelSize = 4,
  // The width of the border on each side of a picture. Borders aren't shared.
  padding: Padding = 1,
  // If the best shelf with room is taller than a picture and its border by more than this, a new
  // shelf is cut, provided that one can be. With none, a shelf in use is always preferred.
  max_waste_percent: u16? = 50,
  // Names the atlas. Atlases with the same id can't be trusted to tell their pictures apart.
  id: AtlasId = 0,
}

// The buffer can't hold the records for `max_pictures` as well as one pixel and its border.
pub data TooSmall {}

TooSmall is Shown {
  fn text(self) -> Text { "the atlas is too small for its max_pictures and padding" }
}

pub type PlaceError = too_large | too_many_pictures | no_room

PlaceError is Shown {
  fn text(self) -> Text {
    match self {
      :too_large => "the picture wouldn't fit even in an empty atlas"
      :too_many_pictures => "the atlas already has its max_pictures"
      :no_room => "no shelf has room for the picture"
    }
  }
}

// The picture has been freed, or replaced by a repack, or was placed in another atlas.
pub data UnknownPicture {}

UnknownPicture is Shown {
  fn text(self) -> Text { "the picture isn't in this atlas" }
}

// The list given to `repack` repeats one of the atlas's pictures, or leaves one out.
pub data NotEachPictureOnce {}

NotEachPictureOnce is Shown {
  fn text(self) -> Text {
    "the list repeats one of the atlas's pictures, or leaves one out"
  }
}

// The bytes given to `draw` or `draw_tile` aren't the size of the picture.
pub data WrongSize { expected: Int, given: Int }

WrongSize is Shown {
  fn text(self) -> Text {
    "the picture takes {@expected} bytes, but was given {@given}"
  }
}

// The size of a picture in a batch, without its border.
pub data Dimensions { width: Size, height: Size }

// Where a picture is, in pixels from the buffer's top left. The border lies around this rectangle.
pub type Picture {
  pub readonly x: Int,
  pub readonly y: Int,
  pub readonly width: Int,
  pub readonly height: Int,
  // The id of the atlas that placed it.
  pub readonly atlas_id: u32,
  // The parts of its Ticket. Kept loose, they let `record` share 8 bytes with `atlas_id`. A larger
  // Picture slows a game that keeps many of them.
  record: u32,
  serial: u64,
}
  claim 0 <= @x <= 65_535 and 0 <= @y <= 65_535 and 0 <= @width <= 65_535 and 0 <= @height <= 65_535
  claim @serial >= 1

Picture is Equal

pub type Atlas {
  pub readonly options: Options,
  // The rows above this one are for pictures, and the rest are reserved.
  pub readonly usable_height: Side,
  pub readonly picture_count: Size,
  buffer: List<u8>,
  reserved_start: Size,
  shelves: Shelves,
}
  claim @usable_height <= @options.height
  claim @reserved_start == @usable_height * (@options.width * @options.bytes_per_pixel)
  claim @buffer.size == @options.height * (@options.width * @options.bytes_per_pixel)
  claim @reserved_start <= @buffer.size and @shelves.is_right(@buffer[@reserved_start..])
  claim @picture_count == @shelves.cell_count(@buffer[@reserved_start..])
    and @picture_count <= @options.max_pictures
  claim @shelves.width == @options.width
    and @shelves.height == @usable_height
    and @shelves.max_waste_percent == @options.max_waste_percent
  // An atlas keeps the options that it was made with, and so its id.
  claim every pub method { @options == old @options }

// Makes an empty atlas.
pub fn Atlas.new(options: Options) -> Atlas fails TooSmall {
  claim if succeeds { result.options == options and result.picture_count == 0 }

  // More records than this wouldn't fit in the largest buffer.
  max_cells = u32.of(options.max_pictures) else fail TooSmall {}
  shortest_cell = cell_side(0, options.padding)
  capacity = shelves.capacity_for(u16(options.width), u16(options.height), max_cells, shortest_cell)

  row_size = options.width * options.bytes_per_pixel
  usable_height = options.height - shelves.allowance(capacity).ceil_div(row_size)
  if min(options.width, usable_height) < cell_side(1, options.padding) { fail TooSmall {} }

  var buffer = List.filled(options.height * row_size, u8(0))
  reserved_start = usable_height * row_size
  empty = Shelves.new(
    edit buffer[reserved_start..],
    shelves.plan_memory(capacity),
    u16(options.width),
    u16(usable_height),
    options.max_waste_percent,
  )
  Atlas { options, usable_height, picture_count: 0, buffer, reserved_start, shelves: empty }
}

// The size of the picture that, with its border, fills the whole usable area.
pub fn Atlas.max_picture_width(self) -> Int { @options.width - 2 * @options.padding }

pub fn Atlas.max_picture_height(self) -> Int { @usable_height - 2 * @options.padding }

// The whole buffer, row by row from the top, to upload as a texture. The reserved rows look like
// noise.
pub fn Atlas.pixels(self) -> [u8] { @buffer }

// The number of bytes in each row of the buffer.
pub fn Atlas.row_size(self) -> Int { @options.width * @options.bytes_per_pixel }

// Whether a picture has been placed here, and hasn't since been freed or replaced by a repack.
pub inline fn Atlas.has(self, picture: Picture) -> Bool {
  claim result == @holds(picture)
  claim if @is_gone(picture) { not result }
  claim if picture.atlas_id != @options.id { not result }

  found = @shelves.find(@buffer[@reserved_start..], picture.ticket()) else return false
  if picture.atlas_id != @options.id { return false }

  // A ticket from another atlas with the same id can have the right numbers by chance.
  cell = @cell_of(picture)
  cell.x == found.x
    and cell.y == found.y
    and cell.width == found.width
    and cell.height <= found.height
}

// Finds a place for a picture and its border. It doesn't touch the pixels there.
pub simd fn Atlas.place(edit self, width: Size, height: Size) -> Picture fails PlaceError {
  claim terminates
  claim never allocates
  claim if fails { identical(self, old self) }
  claim @usable_rows() == (old self).usable_rows()
  claim if succeeds { result.width == width and result.height == height }
  claim if succeeds { result.atlas_id == @options.id }

  // A picture is refused for these reasons and no others, and never for lack of room while some
  // shelf, in use or empty, has room for it.
  spec across = (old self).bordered(width)
  spec down = (old self).bordered(height)
  claim if across > @options.width or down > @usable_height {
    fails :too_large
  } else if old @picture_count == @options.max_pictures {
    fails :too_many_pictures
  } else if fits((old self).floor(), across, down) {
    succeeds
  } else {
    fails :no_room
  }

  // Once everything is freed, anything up to the whole usable area fits again.
  claim if old @picture_count == 0 and @options.max_pictures > 0 {
    succeeds == (across <= @options.width and down <= @usable_height)
  }

  // Among the shelves with room, the one that wastes the least height is chosen.
  claim if succeeds {
    request = Request { width: across, height: down, max_waste_percent: @options.max_waste_percent }
    is_best_place(
      (old self).floor(),
      request,
      result.x - @options.padding,
      result.y - @options.padding,
    )
  }

  // The picture is a new one, and the others are unaffected.
  claim if succeeds {
    @holds(result) and not @is_tile(result) and @adds_only(old self, [result])
  }

  claim @keeps_every_picture(old self)

  proof shelves.everything_fits(@shelves, @reserved(), across, down)
  if @is_too_large(width, height) { fail :too_large }
  if @picture_count == @options.max_pictures { fail :too_many_pictures }

  padding = @options.padding
  cell_width = u16(cell_side(width, padding))
  cell_height = u16(cell_side(height, padding))
  (cell, ticket) =
    @shelves.place(edit @buffer[@reserved_start..], cell_width, cell_height) else fail :no_room
  proof shelves.is_inside(
    @shelves,
    @buffer[@reserved_start..],
    ticket,
    cell.x,
    cell.y,
    across,
    down,
  )
  @picture_count += 1
  Picture {
    x: cell.x + padding,
    y: cell.y + padding,
    width,
    height,
    atlas_id: u32(@options.id),
    record: ticket.record,
    serial: ticket.serial,
  }
}

// Gives a picture's space back. Its pixels stay in the buffer until they're drawn over.
pub simd fn Atlas.free(edit self, picture: Picture) fails UnknownPicture {
  claim terminates
  claim never allocates
  claim fails == not (old self).holds(picture)
  claim if picture.atlas_id != @options.id { fails UnknownPicture }
  claim if fails { identical(self, old self) }
  claim @usable_rows() == (old self).usable_rows()

  // The picture is gone for good, and the others are unaffected.
  claim if succeeds {
    @is_gone(picture) and @picture_count == old @picture_count - 1
  }

  claim @changes_only(old self, picture)

  if not @has(picture) { fail UnknownPicture {} }
  @shelves.free(edit @buffer[@reserved_start..], picture.ticket())
  @picture_count -= 1
}

// Copies a picture's pixels in, row by row from the top, and sets its border to zeros so that
// nothing that was there before can bleed into it.
pub simd fn Atlas.draw(edit self, picture: Picture, pixels: [u8]) fails UnknownPicture | WrongSize {
  claim terminates
  claim never allocates
  claim if not (old self).holds(picture) {
    fails UnknownPicture
  } else if pixels.size != byte_count(@options, picture) {
    fails WrongSize
  } else {
    succeeds
  }

  claim if picture.atlas_id != @options.id { fails UnknownPicture }
  claim if fails { identical(self, old self) }
  claim @keeps_pixels_around(old self, picture)
  claim if succeeds { shows(@options, @buffer, picture, pixels) }

  // Drawing never touches the reserved rows, so it changes no picture's place.
  claim @reserved() == (old self).reserved() and identical(@shelves, old @shelves)

  @check_drawing(picture, pixels)
  (frame, inset) = @frame_of(picture)
  proof ends_above(frame, @usable_height, @reserved_start)
  paint(edit @buffer, frame, inset, pixels)
  proof frame_shows_the_picture(@options, @buffer, picture, pixels, frame, inset)
}

// Copies a picture's pixels in as `draw` does, but gives each pixel of its border the bytes of the
// picture's nearest pixel, so that tiles show no seams when they're scaled.
pub simd fn Atlas.draw_tile(edit self, picture: Picture, pixels: [u8])
    fails UnknownPicture | WrongSize {
  claim terminates
  claim never allocates
  claim if not (old self).holds(picture) {
    fails UnknownPicture
  } else if pixels.size != byte_count(@options, picture) {
    fails WrongSize
  } else {
    succeeds
  }

  claim if picture.atlas_id != @options.id { fails UnknownPicture }
  claim if fails { identical(self, old self) }

  // With no border, or no edge to repeat, the two ways are the same. Otherwise each pixel has the
  // bytes of the picture's nearest, and a repack will keep the border.
  claim if succeeds {
    if @options.padding == 0 or picture.width == 0 or picture.height == 0 {
      shows(@options, @buffer, picture, pixels)
    } else {
      shows_tile(@options, @usable_rows(), picture, pixels) and @is_tile(picture)
    }
  }

  // No other picture's pixels, place or border changes.
  claim @keeps_pixels_around(old self, picture)
  claim @has_same_placements(old self), @changes_only(old self, picture)

  if @options.padding == 0 or picture.width == 0 or picture.height == 0 {
    return @draw(picture, pixels)
  }

  @check_drawing(picture, pixels)
  (frame, inset) = @frame_of(picture)
  proof ends_above(frame, @usable_height, @reserved_start)

  // paint_tile reads a few bytes past the frame, which may be in the reserved rows.
  proof shelves.has_a_record(@shelves, @reserved())
  paint_tile(edit @buffer, frame, inset, @options.bytes_per_pixel, pixels)
  prove @reserved() == (old self).reserved()
  spec painted = @buffer
  @set_tile_bit(picture)
  proof frame_shows_the_tile(@options, painted, @usable_rows(), picture, pixels, frame, inset)
}

// Places all of these sizes or none, and returns their pictures in the same order. The tallest go
// first, which leaves far less unused than placing them as they come.
pub fn Atlas.place_batch(edit self, sizes: [Dimensions]) -> List<Picture> fails PlaceError {
  claim terminates
  claim if fails { identical(self, old self) }
  claim @usable_rows() == (old self).usable_rows()
  claim if any size in sizes {
    (old self).bordered(size.width) > @options.width
      or (old self).bordered(size.height) > @usable_height
  } {
    fails :too_large
  } else if old @picture_count + sizes.size > @options.max_pictures {
    fails :too_many_pictures
  } else if sizes.is_empty() {
    succeeds
  } else {
    succeeds or fails :no_room
  }

  // There's a new picture for each size, and the others are unaffected.
  claim if succeeds { @has_batch(result, sizes) and @adds_only(old self, result) }
  claim @keeps_every_picture(old self)

  if sizes.any(size => @is_too_large(size.width, size.height)) { fail :too_large }
  if sizes.size > @options.max_pictures - @picture_count { fail :too_many_pictures }

  saved = @checkpoint()
  @place_in_turn(sizes) catch e {
    @restore(saved)
    fail e
  }
}

// Lays all of the atlas's pictures out afresh, as one batch, and moves their pixels with them.
// Returns their replacements in the same order. The old pictures are gone, as if they'd been freed,
// and the texture has to be uploaded again. A tile keeps its border, and the others get zeros. The
// only PlaceError that it fails with is :no_room.
//
// The new layout can have less room than the old, so repack only once something has been refused.
pub fn Atlas.repack(edit self, pictures: [Picture]) -> List<Picture>
    fails UnknownPicture | NotEachPictureOnce | PlaceError {
  claim terminates
  claim if fails { identical(self, old self) }
  claim @usable_height == old @usable_height, @picture_count == old @picture_count
  claim if any picture in pictures { not (old self).holds(picture) } {
    fails UnknownPicture
  } else if pictures.size != old @picture_count or not are_distinct(pictures) {
    fails NotEachPictureOnce
  } else if pictures.is_empty() {
    succeeds
  } else {
    succeeds or fails :no_room
  }

  // The atlas has a replacement of the same size for each picture, and nothing else.
  claim if succeeds { @has_replacements(result, pictures) }

  // No picture is lost, since every one that the atlas had is in the list.
  claim every other: Picture {
    if succeeds and (old self).holds(other) {
      any picture in pictures { picture.is_same_as(other) }
    }
  } by {
    lists_every_picture(old self, pictures, other)
  }

  // Each looks as it did. Its border is zeros, unless it's a tile.
  claim if succeeds {
    every at, picture in result {
      is_tile = (old self).is_tile(pictures[at])
      looks_like(@options, @buffer, picture, (old self).usable_rows(), pictures[at], is_tile)
        and @is_tile(picture) == is_tile
    }
  }

  // No picture from before is ever taken for one from after.
  claim if succeeds { @has_dropped(old self) }

  if not pictures.all(picture => @has(picture)) { fail UnknownPicture {} }
  if pictures.size != @picture_count or has_repeats(pictures) { fail NotEachPictureOnce {} }

  prove every picture in pictures { @is_inside(picture) } by { pictures_stay_inside(self, picture) }

  // Placing clears the tile bits, so they're read first. The pixels can wait until it succeeds.
  var cutouts = pictures.map(picture => Cutout { is_tile: @has_tile_bit(picture) })
  replacements = @place_afresh(pictures)

  // A replacement may lie over any of the old pictures, so all are read before one is drawn.
  @cut_out_all(pictures, edit cutouts)
  prove every at, picture in pictures {
    is_copy(@options, (old self).usable_rows(), picture, cutouts[at])
  }

  @redraw_all(replacements, cutouts)
  prove every at, picture in replacements {
    looks_like(
      @options,
      @buffer,
      picture,
      (old self).usable_rows(),
      pictures[at],
      cutouts[at].is_tile,
    )
  } by {
    showing_a_copy(@options, @buffer, picture, (old self).usable_rows(), pictures[at], cutouts[at])
  }

  replacements
}

// A picture and its border never leave the atlas, or touch the reserved rows.
pub proof fn pictures_stay_inside(atlas: Atlas, picture: Picture) {
  padding = atlas.options.padding

  require atlas.holds(picture)

  claim picture.x >= padding and picture.x + picture.width + padding <= atlas.options.width
  claim picture.y >= padding and picture.y + picture.height + padding <= atlas.usable_height
  claim picture.x - padding < atlas.options.width and picture.y - padding < atlas.usable_height

  shelves.is_inside(
    atlas.shelves,
    atlas.reserved(),
    picture.ticket(),
    picture.x - padding,
    picture.y - padding,
    atlas.bordered(picture.width),
    atlas.bordered(picture.height),
  )
}

// Two pictures and their borders never overlap.
pub proof fn pictures_never_overlap(atlas: Atlas, a: Picture, b: Picture) {
  require atlas.holds(a), atlas.holds(b), not a.is_same_as(b)
  claim a.x + atlas.bordered(a.width) <= b.x
    or b.x + atlas.bordered(b.width) <= a.x
    or a.y + atlas.bordered(a.height) <= b.y
    or b.y + atlas.bordered(b.height) <= a.y

  shelves.never_overlap(atlas.shelves, atlas.reserved(), a.ticket(), b.ticket())
}

// Pictures from atlases with different ids are never equal.
pub proof fn ids_tell_pictures_apart(a: Picture, b: Picture) {
  require a.atlas_id != b.atlas_id
  claim a != b
}
