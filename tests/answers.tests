// The rules leave a choice among equal gaps, and so does the plain version. A game may still have
// saved or compared its positions, so these checksums pin the choices that the first version made.
import atlas { Atlas, Options, Picture }
import random

// Places and frees at random, and returns a checksum of the usable height and of every position.
fn checksum(options: Options, widths: (Int, Int), heights: (Int, Int)) -> u32 {
  var atlas = Atlas(options), rng = random.new(1), live = List<Picture>()
  var sum = u32(atlas.usable_height)
  for step in 0..6000 {
    if live.is_empty() or rng.chance(if step % 2000 < 1400 { 0.7 } else { 0.2 }) {
      (width, height) = (rng.between(widths.0, widths.1), rng.between(heights.0, heights.1))
      picture = atlas.place(width, height) catch _ { continue }
      sum = sum *% 31 +% u32(picture.y * 65_536 + picture.x)
      live.push(picture)
    } else {
      atlas.free(live.swap_remove(rng.below(live.size)))
    }
  }

  sum
}

test "small pictures go where they always did" {
  expect checksum(Options { width: 256, height: 256, max_pictures: 1000 }, (0, 12), (0, 9))
    == 1_395_054_251
}

test "pictures of many heights go where they always did" {
  options = Options { width: 200, height: 3000, max_pictures: 500, bytes_per_pixel: 1 }
  expect checksum(options, (10, 150), (1, 80)) == 132_071_165
}

test "equal wide gaps are chosen as they always were" {
  options = Options { width: 3000, height: 300, max_pictures: 400, bytes_per_pixel: 2 }
  expect checksum(options, (250, 262), (3, 4)) == 2_584_233_657
  expect checksum(Options { ..options, max_pictures: 9000 }, (250, 262), (3, 4)) == 3_748_393_534
}

test "equal empty shelves are chosen as they always were" {
  options = Options { width: 40, height: 20_000, max_pictures: 5000, max_waste_percent: none }
  expect checksum(options, (30, 38), (60, 63)) == 4_153_695_982
}
