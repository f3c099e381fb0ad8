// Draws 45,000 tiles, and checks that each square of picture and border has only its own byte. Then
// it frees the first, so that a repack moves all the others, and checks them again.
import atlas { Atlas, Options, Picture }
import ../tests/readback { shows_only }

const side = 16

data Failed { what: Text }

fn byte_of(number: Int) -> u8 { u8(1 + number % 255) }

fn check_square(sheet: Atlas, tile: Picture, number: Int) {
  if (tile.width, tile.height) != (side, side) or not shows_only(sheet, tile, byte_of(number)) {
    fail Failed { what: "tile {number} has the wrong bytes" }
  }
}

fn main() {
  var sheet = Atlas(Options { width: 4096, height: 4096, max_pictures: 50_000 })
  tiles = List.filled_by(45_000, _ => sheet.place(side, side))
  if (tiles[44_999].x, tiles[44_999].y) != (955, 3565) or byte_of(44_999) != 120 {
    fail Failed { what: "the last tile isn't the one expected" }
  }

  for number, tile in tiles { sheet.draw_tile(tile, [byte_of(number); 4 * side * side]) }
  for number, tile in tiles { check_square(sheet, tile, number) }

  sheet.free(tiles[0])
  moved = sheet.repack(tiles[1..])
  for at, tile in moved { check_square(sheet, tile, at + 1) }
  Console.print("{moved.size} tiles are intact")
}
