// Places 45,000 tiles as one batch, frees every other one, and repacks the rest. Each has bytes of
// its own, which are read back afterward.
import atlas { Atlas, Dimensions, Options }
import ../tests/readback { shows_in_zeros }

const side = 16

data Failed { what: Text }

fn check(is_true: Bool, what: Str) {
  if not is_true { fail Failed { what } }
}

// No two pixels of any tiles are the same, and none is 0.
fn color(tile: Int, x: Int, y: Int) -> u32 { u32(1 + (tile * side + y) * side + x) }

fn art(tile: Int) -> List<u8> {
  var pixels = List<u8>()
  for y in 0..side {
    for x in 0..side { pixels.put_le32(color(tile, x, y)) }
  }

  pixels
}

fn main() {
  var sheet = Atlas(Options { width: 4096, height: 4096, max_pictures: 50_000 })

  batch_start = Clock.monotonic()
  tiles = sheet.place_batch(List.filled(45_000, Dimensions { width: side, height: side }))
  Console.print("placed {tiles.size} in {Clock.monotonic() - batch_start}")
  check((tiles[44_999].x, tiles[44_999].y) == (955, 3565), "the batch ends in the wrong place")

  for number, tile in tiles { sheet.draw(tile, art(number)) }
  for number in 0..tiles.size by 2 { sheet.free(tiles[number]) }
  kept = List.filled_by(22_500, at => tiles[2 * at + 1])

  repack_start = Clock.monotonic()
  moved = sheet.repack(kept)
  Console.print("repacked {moved.size} in {Clock.monotonic() - repack_start}")
  check((moved[22_499].x, moved[22_499].y) == (469, 1783), "the repack ends in the wrong place")
  check(not tiles.any(tile => sheet.has(tile)), "an old tile is still there")
  for at, picture in moved {
    number = 2 * at + 1
    check(shows_in_zeros(sheet, picture, art(number)), "tile {number} has the wrong bytes")
  }
}
