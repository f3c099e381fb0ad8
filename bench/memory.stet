// Fills a 4096 x 4096 atlas with tiles, repacks them, and says how far the peak of memory rose. It
// fails if that's above the bound in README.md, or if a tile has lost its bytes.
//
// Usage: memory COUNT WIDTH HEIGHT BYTES-PER-PIXEL PADDING. A peak never falls, so each run
// measures one repack.
import atlas { Atlas, Options }
import unix { Process }
import ../tests/readback { shows_only }

data Failed { what: Text }

Failed is Shown {
  fn text(self) -> Text { @what }
}

fn bound(atlas_bytes: Int, pictures: Int) -> Int {
  atlas_bytes * 16 / 10 + 150 * pictures + 4_000_000
}

fn peak() -> Int {
  :ok(_, _, bytes) = Process.resource_usage() else fail Failed { what: "the peak can't be read" }
  bytes
}

fn megabytes(bytes: Int) -> Text { "{(F64(bytes) / 1e6).to_fixed(0)} MB" }

fn byte_of(number: Int) -> u8 { u8(1 + number % 255) }

fn measure(count: Int, width: Int, height: Int, bytes_per_pixel: Int, padding: Int) {
  var sheet =
    Atlas(Options { width: 4096, height: 4096, max_pictures: count, bytes_per_pixel, padding })
  tiles = List.filled_by(count, _ => sheet.place(width, height))

  // This is kept to the end, so that the repack can't hide under an earlier peak.
  var art = List.filled(width * height * bytes_per_pixel, u8(0))
  for number, tile in tiles {
    art.fill(byte_of(number))
    sheet.draw_tile(tile, art)
  }

  before = peak()
  moved = sheet.repack(tiles)
  (rise, limit) = (peak() - before, bound(sheet.pixels().size, count))

  shape = "{count} of {width} x {height} x {bytes_per_pixel}, padding {padding}"
  Console.print("{shape}: the peak rose by {megabytes(rise)}, of {megabytes(limit)}")
  if rise > limit { fail Failed { what: "the repack borrowed too much" } }
  if rise < count * art.size / 2 { fail Failed { what: "the peak missed the repack" } }
  for number in 0..count {
    if not shows_only(sheet, moved[number], byte_of(number)) {
      fail Failed { what: "tile {number} has the wrong bytes" }
    }
  }
}

fn main() {
  usage = Failed { what: "usage: memory COUNT WIDTH HEIGHT BYTES-PER-PIXEL PADDING" }
  numbers = Env.args().map(arg => arg.to_int() else fail usage)
  [count, width, height, bytes_per_pixel, padding] = numbers else fail usage
  measure(count, width, height, bytes_per_pixel, padding)
}
