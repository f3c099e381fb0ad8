// Drawing a picture with a width or a height of 0, such as a font's space.
import atlas { Atlas, Padding, Picture, UnknownPicture, WrongSize }
import ./helpers { corner, row, small_atlas }

// An empty atlas in which a 4 x 4 tile of 255s has been left behind.
fn used_atlas(padding: Padding = 0) -> Atlas {
  var sheet = small_atlas(padding, bytes_per_pixel: 1)
  before = sheet.place(4, 4)
  sheet.draw_tile(before, [u8(255); 16])
  sheet.free(before)
  sheet
}

fn draw(edit sheet: Atlas, picture: Picture, pixels: [u8], as_tile: Bool) {
  if as_tile { sheet.draw_tile(picture, pixels) } else { sheet.draw(picture, pixels) }
}

fn usable(sheet: Atlas) -> List<u8> {
  copy sheet.pixels()[..sheet.usable_height * sheet.row_size()]
}

test "with no padding, drawing a blank picture changes no pixel" {
  (width, height) = each((0, 4), (4, 0), (0, 0))
  var sheet = used_atlas()
  before = usable(sheet)
  blank = sheet.place(width, height)
  expect corner(blank) == (0, 0)

  draw(edit sheet, blank, [], as_tile: each(false, true))
  for y in 0..4 { expect row(sheet, y)[..5] == [255, 255, 255, 255, 0] }
  expect usable(sheet) == before
}

test "a blank picture still takes its column, and its draws can be refused" {
  as_tile = each(false, true)
  var sheet = used_atlas()
  blank = sheet.place(0, 4)
  draw(edit sheet, blank, [], as_tile)
  expect corner(sheet.place(4, 4)) == (1, 0)

  expect draw(edit sheet, blank, [7], as_tile) fails WrongSize { expected: 0, given: 1 }
  sheet.free(blank)
  expect draw(edit sheet, blank, [], as_tile) fails UnknownPicture {}
}

test "with a padding, a blank picture has a border, which gets zeros" {
  var sheet = used_atlas(padding: 2)
  blank = sheet.place(4, 0)
  expect corner(blank) == (2, 2)

  draw(edit sheet, blank, [], as_tile: each(false, true))
  for y in 0..4 { expect row(sheet, y)[..8] == [u8(0); 8] }
  for y in 4..8 { expect row(sheet, y)[..8] == [u8(255); 8] }
}

test "a blank picture is repacked with the others, and drawing its replacement changes no pixel" {
  var sheet = small_atlas(padding: 0, bytes_per_pixel: 1)
  pictures = [sheet.place(0, 4), sheet.place(4, 4)]
  expect pictures.map(corner) == [(0, 0), (1, 0)]
  sheet.draw(pictures[1], List.filled_by(16, at => u8(1 + at)))

  moved = sheet.repack(pictures)
  expect moved.map(corner) == [(4, 0), (0, 0)]
  expect row(sheet, 0)[..4] == [1, 2, 3, 4] and row(sheet, 3)[..4] == [13, 14, 15, 16]

  before = usable(sheet)
  draw(edit sheet, moved[0], [], as_tile: each(false, true))
  expect usable(sheet) == before
}

test "a blank picture that was never drawn gets a border of zeros from a repack" {
  var sheet = used_atlas(padding: 1)
  blank = sheet.place(0, 4)
  expect corner(blank) == (1, 1)
  for y in 0..=5 { expect row(sheet, y)[..2] == [255, 255] }

  expect sheet.repack([blank]).map(corner) == [(1, 1)]
  for y in 0..=5 { expect row(sheet, y)[..2] == [0, 0] }
}
