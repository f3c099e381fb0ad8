// The basic calls, one at a time. Only this file can see the package's private names.
import ./tests/helpers { batch, corner, place_each, small_atlas }

// At 100 wide, it makes the sums across a shelf easy to follow.
fn narrow_atlas(padding: Padding = 0, max_waste_percent: u16? = 50) -> Atlas {
  Atlas(Options { width: 100, height: 120, max_pictures: 40, padding, max_waste_percent })
}

test "each picture has a border of its own" {
  var atlas = narrow_atlas(padding: 2)
  first = atlas.place(10, 8)
  expect corner(first) == (2, 2) and first.width == 10 and first.height == 8
  expect corner(atlas.place(5, 8)) == (16, 2)
  expect corner(atlas.place(80, 8)) == (2, 14)
  expect atlas.picture_count == 3
}

test "the shelf with room that wastes the least height is chosen" {
  var atlas = narrow_atlas(max_waste_percent: each(some(u16(50)), none))
  expect [atlas.place(90, 14).y, atlas.place(95, 10).y, atlas.place(80, 12).y] == [0, 14, 24]
  expect corner(atlas.place(5, 10)) == (95, 14)
  expect corner(atlas.place(15, 10)) == (80, 24)
  expect corner(atlas.place(6, 10)) == (90, 0)
  expect corner(atlas.place(5, 11)) == (95, 24)
}

test "a picture takes the narrowest gap that fits" {
  var atlas = small_atlas(padding: 0, bytes_per_pixel: 1)
  pictures = place_each(edit atlas, [(30, 10), (10, 10), (20, 10), (10, 10), (186, 10)])
  expect pictures.map(corner) == [(0, 0), (30, 0), (40, 0), (60, 0), (70, 0)]
  for at in [0, 2] { atlas.free(pictures[at]) }

  later = place_each(edit atlas, [(15, 10), (15, 10), (5, 10)])
  expect later.map(corner) == [(40, 0), (0, 0), (55, 0)]
}

test "a new shelf is cut from the shortest empty one that's tall enough" {
  var atlas = small_atlas(padding: 0, bytes_per_pixel: 1)
  pictures = place_each(edit atlas, [(256, 30), (256, 10), (256, 20), (256, 10)])
  expect pictures.map(corner) == [(0, 0), (0, 30), (0, 40), (0, 60)]
  for at in [0, 2] { atlas.free(pictures[at]) }

  later = place_each(edit atlas, [(256, 15), (256, 15), (256, 16)])
  expect later.map(corner) == [(0, 40), (0, 0), (0, 70)]
}

test "a much shorter picture gets a new shelf while one can be cut" {
  var atlas = narrow_atlas()
  _ = atlas.place(10, 30)
  expect corner(atlas.place(10, 20)) == (10, 0)
  expect corner(atlas.place(100, 19)) == (0, 30)
  expect corner(atlas.place(10, 19)) == (0, 49)
  _ = atlas.place(100, atlas.usable_height - 68)
  expect corner(atlas.place(10, 1)) == (10, 49)
}

test "with no limit on waste, a shelf is only cut when none has room" {
  var atlas = narrow_atlas(max_waste_percent: none)
  _ = atlas.place(10, 90)
  expect corner(atlas.place(90, 1)) == (10, 0)
  expect corner(atlas.place(1, 1)) == (0, 90)
}

test "a refusal says why" {
  var atlas = narrow_atlas(padding: 1)
  expect atlas.place(99, 1) fails :too_large
  expect atlas.place(1, atlas.usable_height - 1) fails :too_large
  expect atlas.place(1 << 56, 1 << 56) fails :too_large
  expect corner(atlas.place(98, atlas.usable_height - 2)) == (1, 1)
  expect atlas.place(0, 0) fails :no_room
}

test "each refusal has its text" {
  expect "{TooSmall {}}" == "the atlas is too small for its max_pictures and padding"
  expect "{PlaceError.too_large}" == "the picture wouldn't fit even in an empty atlas"
  expect "{PlaceError.too_many_pictures}" == "the atlas already has its max_pictures"
  expect "{PlaceError.no_room}" == "no shelf has room for the picture"
  expect "{UnknownPicture {}}" == "the picture isn't in this atlas"
  expect "{NotEachPictureOnce {}}"
    == "the list repeats one of the atlas's pictures, or leaves one out"

  var atlas = small_atlas(padding: 0, bytes_per_pixel: 1), text = ""
  atlas.draw(atlas.place(2, 1), [1, 2, 3]) catch WrongSize(wrong) { text = "{wrong}" }
  expect text == "the picture takes 2 bytes, but was given 3"
}

test "an atlas for no pictures takes only empty lists" {
  var atlas =
    Atlas(Options { width: 256, height: 256, max_pictures: 0, bytes_per_pixel: 1, padding: 0 })
  expect atlas.place(1, 1) fails :too_many_pictures
  expect atlas.place_batch(batch([(1, 1)])) fails :too_many_pictures
  expect atlas.place(257, 1) fails :too_large
  expect atlas.place_batch(batch([(257, 1)])) fails :too_large
  expect atlas.place_batch([]).is_empty() and atlas.repack([]).is_empty()
}

test "there are records for max_pictures, even if each has a shelf to itself" {
  var atlas = narrow_atlas()
  for row in 0..40 { expect corner(atlas.place(100, 1)) == (0, row) }
  expect atlas.place(1, 1) fails :too_many_pictures
}

test "a blank picture has a place too" {
  var atlas = narrow_atlas()
  expect corner(atlas.place(0, 0)) == (0, 0) and corner(atlas.place(0, 0)) == (1, 0)
}

test "a buffer that can't hold its records and a picture is refused" {
  expect Atlas(Options { width: 8, height: 8, max_pictures: 1 }) fails TooSmall {}
  tight = Options { width: 99, height: 99, max_pictures: 1, padding: 47 }
  expect Atlas(tight).usable_height == 96
  expect Atlas(Options { ..tight, padding: 48 }) fails TooSmall {}
  expect Atlas(Options {
    width: 2,
    height: 9999,
    max_pictures: 1,
    bytes_per_pixel: 16,
  }) fails TooSmall {}

  max_pictures = each(2_000_000_000, (1 << 32) - 1, 1 << 56)
  largest = Options { width: 65_535, height: 65_535, bytes_per_pixel: 16, max_pictures }
  expect Atlas(largest) fails TooSmall {}
}

test "the reserved rows depend only on the options" {
  (options, usable_height) = each(
    (Options { width: 1024, height: 1024, max_pictures: 2000 }, 991),
    (Options { width: 512, height: 4096, max_pictures: 0, bytes_per_pixel: 1 }, 4078),
    (Options { width: 1, height: 700, max_pictures: 1, bytes_per_pixel: 16, padding: 0 }, 566),
  )
  expect Atlas(options).usable_height == usable_height
}

test "freed neighbors merge, in any order" {
  var atlas = narrow_atlas()
  row = List.filled_by(5, _ => atlas.place(20, atlas.usable_height))
  for at in each([1, 2, 3], [3, 2, 1], [1, 3, 2], [2, 1, 3]) {
    expect atlas.place(60, 1) fails :no_room
    atlas.free(row[at])
  }

  expect atlas.place(61, 1) fails :no_room
  expect corner(atlas.place(60, 1)) == (20, 0)
}

test "empty shelves join, and are cut to new heights" {
  var atlas = narrow_atlas()
  column = List.filled_by(4, _ => atlas.place(100, 10))
  _ = atlas.place(100, atlas.usable_height - 40)
  for at in each([1, 2, 3], [3, 2, 1], [1, 3, 2], [2, 1, 3]) {
    expect atlas.place(1, 25) fails :no_room
    atlas.free(column[at])
  }

  expect corner(atlas.place(100, 25)) == (0, 10)
  expect corner(atlas.place(100, 5)) == (0, 35)
}

test "once everything is freed, the whole usable area fits again" {
  var atlas = narrow_atlas(padding: 1)
  pictures = List.filled_by(30, i => atlas.place(1 + i % 7, 1 + i % 11))
  for i in 0..30 { atlas.free(pictures[i * 7 % 30]) }
  expect atlas.picture_count == 0
  expect corner(atlas.place(98, atlas.usable_height - 2)) == (1, 1)
}

test "freeing twice doesn't free the picture that took the same place" {
  var atlas = narrow_atlas()
  first = atlas.place(10, 10)
  atlas.free(first)
  expect atlas.free(first) fails UnknownPicture {}

  second = atlas.place(10, 10)
  expect corner(second) == corner(first) and second != first
  expect atlas.free(first) fails UnknownPicture {}
  expect atlas.has(second) and not atlas.has(first)
}

test "a picture from another atlas with the same id isn't mistaken for a different one here" {
  var atlas = narrow_atlas(), other = narrow_atlas(), padded = narrow_atlas(padding: 1)
  _ = atlas.place(10, 10)
  (width, height) = each((9, 10), (11, 10), (10, 11))
  expect atlas.free(other.place(width, height)) fails UnknownPicture {}
  expect atlas.free(other.place(10, 10)) fails UnknownPicture {}
  expect atlas.free(padded.place(9, 9)) fails UnknownPicture {}
}

test "a picture from another atlas with the same id has to match on every side" {
  // The second pictures differ only in their top edge, or only in their left edge.
  (here, there) = each(
    ([(100, 10), (10, 10)], [(100, 11), (10, 10)]),
    ([(10, 10), (10, 10)], [(5, 10), (15, 10)]),
  )
  var atlas = narrow_atlas(), other = narrow_atlas()
  own = place_each(edit atlas, here)
  foreign = place_each(edit other, there)
  expect own[1].ticket() == foreign[1].ticket()
  expect atlas.has(own[1]) and not atlas.has(foreign[1])
}

test "a picture from a larger atlas doesn't lead outside the records" {
  var large = Atlas(Options { width: 256, height: 256, max_pictures: 1000 })
  pictures = List.filled_by(1000, _ => large.place(1, 1))
  atlas = narrow_atlas()
  expect not pictures.any(picture => atlas.has(picture))
}

test "a steady turnover never runs out of records" {
  var atlas = Atlas(Options { width: 100, height: 120, max_pictures: 1 })
  for n in 0..2000 { atlas.free(atlas.place(1 + n % 98, 1 + n % 97)) }
  expect corner(atlas.place(98, atlas.usable_height - 2)) == (1, 1)
}

test "drawing clears the border of what was there before, and nothing else" {
  var atlas = Atlas(Options { width: 6, height: 4000, max_pictures: 2, bytes_per_pixel: 1 })
  before = atlas.place(4, 4)
  atlas.draw(before, [u8(9); 16])
  atlas.free(before)
  atlas.draw(atlas.place(2, 2), [1, 2, 3, 4])

  rows = atlas.pixels()[..30].chunks(6).map(row => row.map(byte => "{byte}").join(""))
  expect rows == ["000000", "012090", "034090", "000090", "099990"]
}

test "a drawing that's refused changes nothing" {
  var atlas = narrow_atlas()
  gone = atlas.place(1, 2)
  atlas.free(gone)
  picture = atlas.place(1, 2)
  before = copy atlas.pixels()

  expect atlas.draw(gone, [u8(1); 8]) fails UnknownPicture {}
  expect atlas.draw(picture, [u8(1); 7]) fails WrongSize { expected: 8, given: 7 }
  expect atlas.draw(picture, [u8(1); 9]) fails WrongSize { expected: 8, given: 9 }
  expect atlas.pixels() == before
}

test "pixels is the whole buffer, reserved rows included" {
  bytes_per_pixel = each(1, 3, 4, 16)
  atlas = Atlas(Options { width: 100, height: 120, max_pictures: 40, bytes_per_pixel })
  expect atlas.row_size() == 100 * bytes_per_pixel
  expect atlas.pixels().size == 120 * 100 * bytes_per_pixel
}
