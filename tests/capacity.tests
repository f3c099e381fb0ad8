// The proofs don't show that there are always enough records, sets and forks. Running out would
// panic, so these tests use as many of each as they can.
import atlas { Atlas, Options, Picture }
import random

test "every picture can have a shelf of a different height, up to the tallest atlas" {
  (height, count) = each((30, 3), (100, 11), (1000, 42), (65_535, 349))
  var sheet =
    Atlas(Options { width: 16, height, max_pictures: count, padding: 0, bytes_per_pixel: 16 })
  for _ in 0..2 {
    pictures = List.filled_by(count, i => sheet.place(16, i + 1))
    expect pictures[count - 1].y == count * (count - 1) / 2
    for picture in pictures { sheet.free(picture) }
  }
}

test "every row can be a shelf while all the pictures are in use" {
  padding = each(0, 1)
  var sheet = Atlas(Options { width: 256, height: 200, max_pictures: 400, padding })
  for _ in 0..sheet.usable_height / (1 + padding) { _ = sheet.place(200, 0) }
  expect sheet.place(200, 0) fails :no_room
  while sheet.picture_count < 400 { _ = sheet.place(1, 0) }
}

test "every gap can be wide, and of a size of its own" {
  count = each(3, 8, 40)
  var sheet = Atlas(Options { width: 65_535, height: 3, max_pictures: count, padding: 0 })

  // Each wide picture leaves a gap that's too narrow for any later one, including the next divider.
  for n in 1..count {
    wide = sheet.place(300 + n, 1)
    expect sheet.place(400, 1).x == wide.x + wide.width
    sheet.free(wide)
  }

  expect sheet.place(302, 1).x == 701
}

test "every empty shelf can be tall, and of a height of its own" {
  // No gap across a shelf is wide enough for a fork, so the empty shelves have none to spare. How
  // tall one has to be to need a fork depends on the layout, so this tries each limit it can have.
  (max_pictures, shortest) = (each(200, 2000), 20 + 16 * each(0..15))
  var sheet =
    Atlas(Options { width: 16, height: 4000, max_pictures, padding: 0, bytes_per_pixel: 16 })

  // A divider below each tall picture keeps the empty shelves from joining.
  var tall = List<Picture>(), rows_left = sheet.usable_height
  while rows_left > shortest + tall.size {
    height = shortest + tall.size
    tall.push(sheet.place(16, height))
    _ = sheet.place(16, 1)
    rows_left -= height + 1
  }

  if rows_left > 0 { _ = sheet.place(16, rows_left) }
  for picture in tall { sheet.free(picture) }
  for picture in reverse tall { expect sheet.place(16, picture.height).y == picture.y }
}

type Length = Int where 1 <= it <= 1500
type Count = Int where 1 <= it <= 60
type SmallPadding = Int where 0 <= it <= 2

test "no shape of atlas runs out" (
  width: Length,
  height: Length,
  max_pictures: Count,
  padding: SmallPadding,
) {
  // The extra rows are enough for the records.
  options = Options { width: width + 20, height: height + 400, max_pictures, padding }
  var sheet = Atlas(options), rng = random.new(width), live = List<Picture>()
  (widest, tallest) = (sheet.max_picture_width(), sheet.max_picture_height())
  for _ in 0..300 {
    if live.is_empty() or rng.chance(0.65) {
      (across, down) = (rng.below(widest) >> rng.below(4), rng.below(tallest) >> rng.below(9))
      live.push(sheet.place(across, down) catch _ { continue })
    } else {
      sheet.free(live.swap_remove(rng.below(live.size)))
    }
  }

  for picture in live { sheet.free(picture) }
  expect sheet.place(widest, tallest).y == padding
}
