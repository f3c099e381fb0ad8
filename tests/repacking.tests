// Laying an atlas's pictures out afresh. tests/rules.tests compares that with the plain version.
import atlas { Atlas, Dimensions, NotEachPictureOnce, Picture, UnknownPicture }
import ./helpers { corner, place_each, small_atlas, solid }
import ./readback { shows_in_zeros }

fn counting(picture: Picture, modulus: Int) -> List<u8> {
  List.filled_by(4 * picture.width * picture.height, i => u8(i % modulus))
}

test "glyphs that outlive a level give its tall shelves back" {
  var sheet = small_atlas()
  sprites = [sheet.place(244, 119), sheet.place(244, 120)]
  glyphs = [sheet.place(8, 10), sheet.place(8, 12)]
  expect glyphs.map(corner) == [(247, 1), (247, 122)]
  for sprite in sprites { sheet.draw(sprite, solid(sprite, 255)) }
  sheet.draw(glyphs[0], solid(glyphs[0], 7))
  sheet.draw(glyphs[1], solid(glyphs[1], 9))
  for sprite in sprites { sheet.free(sprite) }
  expect sheet.place(200, 200) fails :no_room

  moved = sheet.repack(glyphs)
  expect moved.map(corner) == [(11, 1), (1, 1)]
  expect shows_in_zeros(sheet, moved[0], solid(glyphs[0], 7))
    and shows_in_zeros(sheet, moved[1], solid(glyphs[1], 9))
  expect not glyphs.any(glyph => sheet.has(glyph)) and not sprites.any(sprite => sheet.has(sprite))
  expect corner(sheet.place(200, 200)) == (1, 15)
}

test "pictures can change places, and are new even when they stay put" {
  var sheet = small_atlas(id: 6)
  originals = [sheet.place(254, 100), sheet.place(254, 140)]
  expect originals.map(corner) == [(1, 1), (1, 103)]
  bytes = [counting(originals[0], 251), counting(originals[1], 241)]
  for at, picture in originals { sheet.draw(picture, bytes[at]) }

  var latest: List<Picture> = copy originals, earlier = List<Picture>()
  for _ in 0..2 {
    earlier.extend(latest)
    latest = sheet.repack(latest)
    expect latest.map(corner) == [(1, 143), (1, 1)]
    for at, picture in latest {
      expect picture.atlas_id == 6 and shows_in_zeros(sheet, picture, bytes[at])
    }
  }

  for picture in earlier {
    expect sheet.free(picture) fails UnknownPicture {}
    expect sheet.draw(picture, solid(picture, 1)) fails UnknownPicture {}
  }

  expect sheet.picture_count == 2 and sheet.usable_height == 244
  expect sheet.options == small_atlas(id: 6).options
}

test "a repack follows the limit on waste" {
  (max_waste_percent, corners) = each(
    (some(u16(50)), [(0, 30), (10, 0), (0, 0)]),
    (some(u16(0)), [(0, 50), (0, 30), (0, 0)]),
    (none, [(20, 0), (10, 0), (0, 0)]),
  )
  var sheet = small_atlas(padding: 0, bytes_per_pixel: 1, max_waste_percent: max_waste_percent)
  pictures = place_each(edit sheet, [(10, 19), (10, 20), (10, 30)])
  expect sheet.repack(pictures).map(corner) == corners
}

test "the list has to have each picture once, and no other" {
  var sheet = small_atlas(), other = small_atlas(id: 1)
  (a, b, c) = (sheet.place(16, 16), sheet.place(16, 16), sheet.place(16, 16))
  sheet.free(c)
  _ = other.place(16, 16)
  foreign = other.place(16, 16)
  expect corner(foreign) == corner(b)
  before = copy sheet.pixels()

  incomplete: List<List<Picture>> = [[a], [a, a], [a, b, a], []]
  for list in incomplete {
    expect sheet.repack(list) fails NotEachPictureOnce {}
    expect sheet.pixels() == before and sheet.has(a) and sheet.has(b)
  }

  unknown: List<List<Picture>> = [[a, c], [a, b, c], [a, foreign], [a, a, c]]
  for list in unknown {
    expect sheet.repack(list) fails UnknownPicture {}
    expect sheet.pixels() == before and sheet.has(a) and sheet.has(b)
  }

  expect sheet.repack([b, a]).map(corner) == [(1, 1), (19, 1)]
}

test "a lookalike from an atlas with the same id doesn't hide a repeat" {
  var sheet = small_atlas(), other = small_atlas()
  first = sheet.place(16, 16)
  _ = sheet.place(16, 16)
  lookalike = other.place(16, 12)
  expect sheet.has(lookalike) and lookalike != first
  expect sheet.repack([first, lookalike]) fails NotEachPictureOnce {}
}

test "a repack that wouldn't fit changes nothing" {
  var sheet = small_atlas()
  sizes = [(100, 120), (152, 100), (100, 119), (152, 99)]
  pictures = place_each(edit sheet, sizes)
  expect pictures.map(corner) == [(1, 1), (103, 1), (1, 123), (103, 123)]
  for picture in pictures { sheet.draw(picture, counting(picture, 251)) }
  var unasked = copy sheet

  expect sheet.repack(pictures) fails :no_room
  expect sheet.pixels() == unasked.pixels() and pictures.all(picture => sheet.has(picture))
  sheet.free(pictures[1])
  unasked.free(pictures[1])
  expect sheet.place(50, 50) == unasked.place(50, 50)
}

test "a repack that succeeds can leave less room" {
  var sheet = small_atlas()
  sizes = [(100, 100), (152, 70), (100, 80), (152, 60)]
  pictures = place_each(edit sheet, sizes)
  var unpacked = copy sheet
  expect corner(unpacked.place(254, 48)) == (1, 185)

  expect sheet.repack(pictures).map(corner) == [(1, 1), (1, 103), (103, 1), (1, 175)]
  expect sheet.place(254, 48) fails :no_room
}

test "an empty atlas can be repacked, and what was freed stays gone" {
  var sheet = small_atlas()
  expect sheet.repack([]).is_empty()
  gone = sheet.place(16, 16)
  sheet.free(gone)
  expect sheet.repack([]).is_empty()
  expect corner(sheet.place(16, 16)) == corner(gone) and not sheet.has(gone)
}

test "a picture that was never drawn keeps the bytes that it had" {
  var sheet = small_atlas()
  sprite = sheet.place(100, 100)
  sheet.draw(sprite, solid(sprite, 3))
  sheet.free(sprite)
  first = sheet.place(10, 10)
  undrawn = sheet.place(10, 10)
  sheet.free(first)
  moved = sheet.repack([undrawn])
  expect shows_in_zeros(sheet, moved[0], solid(undrawn, 3))
}

// The example in README.md.
fn load_level(edit sheet: Atlas, edit kept: List<Picture>, sizes: [Dimensions]) -> List<Picture> {
  sheet.place_batch(sizes) catch :no_room {
    kept = sheet.repack(kept)  // The old pictures are gone, and these replace them.
    sheet.place_batch(sizes)
  }
}

test "a level is loaded after a repack, and the glyphs are kept whether or not it fits" {
  var sheet = small_atlas()
  sprites = [sheet.place(244, 119), sheet.place(244, 120)]
  var glyphs: List<Picture> = [sheet.place(8, 10), sheet.place(8, 12)]
  for sprite in sprites { sheet.free(sprite) }

  if each(true, false) {
    level = load_level(edit sheet, edit glyphs, [Dimensions { width: 200, height: 200 }])
    expect level.map(corner) == [(1, 15)]
  } else {
    expect load_level(edit sheet, edit glyphs, [
      Dimensions { width: 200, height: 240 },
    ]) fails :no_room
  }

  expect glyphs.map(corner) == [(11, 1), (1, 1)] and glyphs.all(glyph => sheet.has(glyph))
}
