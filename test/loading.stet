// Places 45,000 tiles as one batch, frees every other one, and repacks the rest. Each has bytes of
// its own, which are read back afterward.
import atlas { Atlas, Dimensions, Options, Picture }

const side = 16

data Failed { what: Text }

fn check(is_true: Bool, what: Str) {
  if not is_true { fail Failed { what } }
}

// No two pixels of any tiles are the same, and none is 0.
fn color(tile: Int, x: Int, y: Int) -> u32 { u32(1 + (tile * side + y) * side + x) }

fn art(tile: Int) -> List<u8> {
  var pixels = List<u8>()
  for y in 0..side {
    for x in 0..side { pixels.put_le32(color(tile, x, y)) }
  }

  pixels
}

fn shows(sheet: Atlas, picture: Picture, tile: Int) -> Bool {
  for y in -1..=side {
    for x in -1..=side {
      found = sheet.pixels().load_le32((picture.y + y) * sheet.row_size() + 4 * (picture.x + x))
      wanted = if 0 <= x < side and 0 <= y < side { color(tile, x, y) } else { 0 }
      if found != wanted { return false }
    }
  }

  true
}

fn main() {
  var sheet = Atlas(Options { width: 4096, height: 4096, max_pictures: 50_000 })

  batch_start = Clock.monotonic()
  tiles = sheet.place_batch(List.filled(45_000, Dimensions { width: side, height: side }))
  Console.print("placed {tiles.size} in {Clock.monotonic() - batch_start}")
  check((tiles[44_999].x, tiles[44_999].y) == (955, 3565), "the batch ends in the wrong place")

  for number, tile in tiles { sheet.draw(tile, art(number)) }
  for number in 0..tiles.size by 2 { sheet.free(tiles[number]) }
  kept = List.filled_by(22_500, at => tiles[2 * at + 1])

  repack_start = Clock.monotonic()
  moved = sheet.repack(kept)
  Console.print("repacked {moved.size} in {Clock.monotonic() - repack_start}")
  check((moved[22_499].x, moved[22_499].y) == (469, 1783), "the repack ends in the wrong place")
  check(not tiles.any(tile => sheet.has(tile)), "an old tile is still there")
  for at, picture in moved {
    check(shows(sheet, picture, 2 * at + 1), "tile {2 * at + 1} has the wrong bytes")
  }
}
