// Placing a list of sizes at once. tests/rules.tests compares batches with the plain version.
import ./helpers { batch, corner, small_atlas, solid }

test "a batch goes tallest first, then widest, then earliest, and comes back in my order" {
  var sheet = small_atlas()
  coin = sheet.place(16, 16)
  sizes = [(16, 16), (20, 64), (32, 64), (16, 16), (10, 50)]
  pictures = sheet.place_batch(batch(sizes))
  expect corner(coin) == (1, 1)
  expect pictures.map(corner) == [(19, 1), (35, 19), (1, 19), (37, 1), (57, 19)]
  expect pictures.map(picture => (picture.width, picture.height)) == sizes
  expect sheet.picture_count == 6

  for picture in pictures + [coin] {
    expect sheet.has(picture)
    sheet.draw(picture, solid(picture, 7))
    sheet.free(picture)
  }

  expect sheet.picture_count == 0
}

test "a batch fits where its pictures wouldn't one by one" {
  var single = small_atlas(), sheet = small_atlas()
  _ = single.place(60, 60)
  _ = single.place(60, 80)
  expect single.place(60, 100) fails :no_room
  expect single.place(60, 120) fails :no_room

  pictures = sheet.place_batch(batch([(60, 60), (60, 80), (60, 100), (60, 120)]))
  expect pictures.map(corner) == [(1, 123), (125, 1), (63, 1), (1, 1)]
}

test "a batch that's refused or empty changes nothing" {
  var sheet = small_atlas()
  _ = sheet.place(16, 16)
  var unasked = copy sheet
  specks = batch([(1, 1); 50])
  match each(0..4) {
    0 => expect sheet.place_batch(batch([(200, 100); 3])) fails :no_room
    1 => expect sheet.place_batch(specks) fails :too_many_pictures
    2 => expect sheet.place_batch(specks + batch([(255, 1)])) fails :too_large
    else => expect sheet.place_batch([]).is_empty()
  }

  expect sheet.pixels() == unasked.pixels() and sheet.picture_count == 1
  next = sheet.place(16, 16)
  expect corner(next) == (19, 1) and next == unasked.place(16, 16)
}

test "too large comes before too many, and that before no room" {
  var sheet = small_atlas()
  expect sheet.place_batch(batch([(200, 200), (200, 200), (255, 1)])) fails :too_large
  expect sheet.place_batch(batch([(1, 243)])) fails :too_large
  expect sheet.place_batch(batch([(1 << 56, 1 << 56)])) fails :too_large
  expect sheet.place_batch(batch([(200, 200); 51])) fails :too_many_pictures
  expect sheet.place_batch(batch([(200, 200); 50])) fails :no_room
}

test "an empty batch succeeds in a full atlas" {
  var sheet = small_atlas()
  _ = sheet.place_batch(each(batch([(1, 1); 50]), batch([(254, 242)])))
  expect sheet.place_batch([]).is_empty()
}

test "a batch is sorted by its sizes, and not by the space that they take" {
  var sheet = small_atlas(padding: 0)
  expect sheet.place_batch(batch([(5, 0), (0, 1), (1, 1)])).map(corner) == [(2, 0), (1, 0), (0, 0)]
}
