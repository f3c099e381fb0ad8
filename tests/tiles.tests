// Drawing a picture with its edges repeated into its border. tests/rules.tests compares that with
// the plain version.
import atlas { Atlas, UnknownPicture, WrongSize }
import ./helpers { batch, corner, place_each, row, small_atlas, solid }
import ./readback { looks }

// The bytes of `count` pixels that have this in each channel.
fn run(count: Int, byte: u8) -> List<u8> { List.filled(4 * count, byte) }

// Whether the first rows begin with these bytes, and the rest of the usable area is zeros.
fn has_only(sheet: Atlas, rows: [List<u8>]) -> Bool {
  var wanted = List.filled(sheet.usable_height * sheet.row_size(), u8(0))
  for y, row in rows { wanted[y * sheet.row_size()..][..row.size].copy_from(row) }
  sheet.pixels().starts_with(wanted)
}

test "each side repeats the edge beside it, and each corner the picture's corner" {
  var sheet = small_atlas(bytes_per_pixel: 1)
  tile = sheet.place(3, 2)
  expect corner(tile) == (1, 1)
  sheet.draw_tile(tile, [1, 2, 3, 4, 5, 6])
  expect has_only(sheet, [[1, 1, 2, 3, 3], [1, 1, 2, 3, 3], [4, 4, 5, 6, 6], [4, 4, 5, 6, 6]])
}

test "whole pixels are repeated, for the border's full width" {
  var sheet = small_atlas(padding: 2, bytes_per_pixel: 3)
  tile = sheet.place(2, 1)
  expect corner(tile) == (2, 2)
  sheet.draw_tile(tile, [1, 2, 3, 4, 5, 6])
  row: List<u8> = [1, 2, 3, 1, 2, 3, 1, 2, 3, 4, 5, 6, 4, 5, 6, 4, 5, 6]
  expect has_only(sheet, List.filled(5, row))
}

// An 18 x 18 square of zeros with 7s inside, and then one with these bytes.
fn neighbors(inside: u8, border: u8) -> List<List<u8>> {
  List.filled_by(18, y => if y == 0 or y == 17 {
    run(18, 0) + run(18, border)
  } else {
    run(1, 0) + run(16, 7) + run(1, 0) + run(1, border) + run(16, inside) + run(1, border)
  })
}

test "the latest draw decides a border, and the neighbor never changes" {
  var sheet = small_atlas()
  (first, second) = (sheet.place(16, 16), sheet.place(16, 16))
  expect corner(first) == (1, 1) and corner(second) == (19, 1)
  sheet.draw(first, solid(first, 7))

  sheet.draw_tile(second, solid(second, 9))
  expect has_only(sheet, neighbors(9, 9))
  sheet.draw(second, solid(second, 9))
  expect has_only(sheet, neighbors(9, 0))
  sheet.draw_tile(second, solid(second, 4))
  expect has_only(sheet, neighbors(4, 4))
}

test "a tile can fill the usable area without harming the records" {
  var sheet = small_atlas()
  tile = sheet.place(254, 242)
  sheet.draw_tile(tile, solid(tile, 255))
  expect sheet.usable_height == 244 and has_only(sheet, List.filled(244, run(256, 255)))
  expect sheet.has(tile)
  sheet.free(tile)
  expect corner(sheet.place(254, 242)) == (1, 1) and not sheet.has(tile)
}

test "a blank tile has no edge to repeat, so its border gets zeros" {
  var sheet = small_atlas()
  before = sheet.place(16, 16)
  sheet.draw_tile(before, solid(before, 255))
  sheet.free(before)

  (width, height, rows) = each(
    (0, 16, List.filled(18, run(2, 0) + run(16, 255))),
    (16, 0, List.filled(2, run(18, 0)) + List.filled(16, run(18, 255))),
  )
  blank = sheet.place(width, height)
  expect corner(blank) == (1, 1)
  sheet.draw_tile(blank, [])
  expect has_only(sheet, rows)
}

test "with no padding, the two ways give the same pixels" {
  var sheet = small_atlas(padding: 0, bytes_per_pixel: 1)
  tile = sheet.place(2, 2)
  expect corner(tile) == (0, 0)
  var ordinary = copy sheet
  sheet.draw_tile(tile, [1, 2, 3, 4])
  ordinary.draw(tile, [1, 2, 3, 4])
  expect has_only(sheet, [[1, 2], [3, 4]]) and sheet.pixels() == ordinary.pixels()
}

test "a tile is refused as an ordinary drawing is, and that changes nothing" {
  padding = each(1, 0)
  var sheet = small_atlas(padding), other = small_atlas(padding, id: 1)
  (tile, foreign) = (sheet.place(16, 16), other.place(16, 16))
  placed = copy sheet.pixels()
  expect sheet.draw_tile(tile, [u8(9); 5]) fails WrongSize { expected: 1024, given: 5 }
  expect sheet.draw_tile(foreign, solid(foreign, 9)) fails UnknownPicture {}
  expect sheet.pixels() == placed

  sheet.free(tile)
  freed = copy sheet.pixels()
  expect sheet.draw_tile(tile, [u8(9); 5]) fails UnknownPicture {}
  expect sheet.draw_tile(foreign, solid(foreign, 9)) fails UnknownPicture {}
  expect sheet.pixels() == freed
}

test "the latest draw still decides each border after any number of repacks" {
  (padding, bytes_per_pixel) = each((1, 4), (3, 3))
  var sheet = small_atlas(padding, bytes_per_pixel)
  var pictures = List.filled_by(4, n => sheet.place(9, 5 + n))
  art = pictures.map(picture => {
    List.filled_by(9 * picture.height * bytes_per_pixel, at => u8(1 + at % 251))
  })

  for at in [0, 1] { sheet.draw(pictures[at], art[at]) }
  for at in [1, 2, 3] { sheet.draw_tile(pictures[at], art[at]) }
  sheet.draw(pictures[3], art[3])
  before = pictures.map(picture => looks(sheet, picture))
  expect before.map(bytes => bytes[0]) == [0, 1, 1, 0]

  for _ in 0..3 {
    pictures = sheet.repack(pictures)
    expect pictures.map(picture => looks(sheet, picture)) == before
  }
}

test "a picture that was never drawn isn't repacked as the tile that was in its place" {
  var sheet = small_atlas()
  tile = sheet.place(16, 16)
  sheet.draw_tile(tile, solid(tile, 7))
  sheet.free(tile)
  undrawn = sheet.place(16, 16)
  expect looks(sheet, undrawn) == run(18 * 18, 7)

  _ = sheet.repack([undrawn])
  expect has_only(sheet, neighbors(0, 0))
}

test "a tile is still one after a batch or a repack is refused" {
  var sheet = small_atlas()
  sizes = [(100, 120), (152, 100), (100, 119), (152, 99)]
  pictures = place_each(edit sheet, sizes)
  tile = pictures[3]
  sheet.draw_tile(tile, solid(tile, 5))
  expect sheet.repack(pictures) fails :no_room
  expect sheet.place_batch(batch([(50, 50)])) fails :no_room

  for picture in pictures[..3] { sheet.free(picture) }
  moved = sheet.repack([tile])
  expect corner(moved[0]) == (1, 1) and looks(sheet, moved[0]) == run(154 * 101, 5)
}

test "a draw that's refused doesn't change which border a repack gives" {
  var sheet = small_atlas(bytes_per_pixel: 1)
  (tile, sprite) = (sheet.place(2, 1), sheet.place(2, 3))
  expect corner(tile) == (1, 1) and corner(sprite) == (1, 4)
  sheet.draw_tile(tile, [1, 2])
  sheet.draw(sprite, [u8(9); 6])
  expect sheet.draw(tile, [7, 7, 7]) fails WrongSize { expected: 2, given: 3 }
  expect sheet.draw_tile(sprite, [7, 7, 7]) fails WrongSize { expected: 6, given: 3 }

  expect sheet.repack([tile, sprite]).map(corner) == [(1, 6), (1, 1)]
  for y in [0, 4] { expect row(sheet, y)[..4] == [0, 0, 0, 0] }
  for y in 1..=3 { expect row(sheet, y)[..4] == [0, 9, 9, 0] }
  for y in 5..=7 { expect row(sheet, y)[..4] == [1, 1, 2, 2] }
}

test "a tile is still one in a copy of its atlas, whose repack leaves the original alone" {
  var original = small_atlas(bytes_per_pixel: 1)
  (first, tile) = (original.place(4, 1), original.place(2, 1))
  expect corner(first) == (1, 1) and corner(tile) == (7, 1)
  original.draw_tile(tile, [1, 2])
  original.free(first)
  before = copy original.pixels()

  var twin = copy original
  expect twin.repack([tile]).map(corner) == [(1, 1)]
  for y in 0..=2 { expect row(twin, y)[..4] == [1, 1, 2, 2] }
  expect not twin.has(tile) and original.has(tile) and original.pixels() == before
}
