// Times the two ways to draw, for pictures of several shapes.
//
// Usage: tiles [ATLAS-SIDE BYTES-PER-PIXEL PADDING WIDTH HEIGHT COUNT]. Up to COUNT pictures are
// drawn in turn, so a small count keeps them in the processor's cache, and a large one doesn't.
import atlas { Atlas, Options, Picture }

// In an atlas whose side is a power of two, a picture's rows compete for the cache. That changes
// both times, so each such side is timed beside one that's near it.
const sides = [250, 256, 500, 512, 1000, 1024, 2000, 2048, 4000, 4096]

// The bytes a pixel, padding, width and height.
const shapes = [
  (4, 1, 16, 16),
  (4, 1, 16, 64),
  (4, 1, 64, 64),
  (4, 1, 8, 200),
  (1, 1, 16, 16),
  (3, 2, 16, 16),
  (4, 8, 32, 32),
]

const rounds = 7
const bytes_a_round = 20_000_000

data Usage {}

Usage is Shown {
  fn text(self) -> Text {
    "usage: tiles [ATLAS-SIDE BYTES-PER-PIXEL PADDING WIDTH HEIGHT COUNT]"
  }
}

// Returns the nanoseconds that one draw takes.
fn time(edit sheet: Atlas, pictures: [Picture], art: [u8], as_tile: Bool) -> F64 {
  padding = sheet.options.padding
  row_size = (pictures[0].width + 2 * padding) * sheet.options.bytes_per_pixel
  passes =
    bytes_a_round.ceil_div(pictures.size * (pictures[0].height + 2 * padding) * max(row_size, 64))

  start = Clock.monotonic()
  for _ in 0..passes {
    for picture in pictures {
      if as_tile { sheet.draw_tile(picture, art) } else { sheet.draw(picture, art) }
    }
  }

  (Clock.monotonic() - start).float_seconds() * 1e9 / F64(passes * pictures.size)
}

fn measure(side: Int, bytes_per_pixel: Int, padding: Int, width: Int, height: Int, count: Int) {
  options = Options { width: side, height: side, max_pictures: count, bytes_per_pixel, padding }
  var sheet = Atlas(options), pictures = List<Picture>()
  for _ in 0..count {
    pictures.push(sheet.place(width, height) catch :no_room { break })
  }

  art = List.filled_by(width * height * bytes_per_pixel, at => u8(at % 251))

  var ordinary = F64.infinity(), tile = F64.infinity()
  for _ in 0..rounds {
    ordinary = min(ordinary, time(edit sheet, pictures, art, false))
    tile = min(tile, time(edit sheet, pictures, art, true))
  }

  shape =
    "{side} x {side}, {pictures.size} of {width} x {height} x {bytes_per_pixel}, padding {padding}"
  Console.print(
    "{shape}: {ordinary.to_fixed(0)} ns, as a tile {tile.to_fixed(0)} ns, {(tile / ordinary).to_fixed(2)} times"
  )
}

fn main() {
  numbers = Env.args().map(arg => arg.to_int() else fail Usage {})
  match numbers {
    [] => {
      for (bytes_per_pixel, padding, width, height) in shapes {
        for side in sides {
          most = (side / (width + 2 * padding)) * (side / (height + 2 * padding))
          for count in [4, most] {
            measure(side, bytes_per_pixel, padding, width, height, count)
          }
        }
      }
    }
    [side, bytes_per_pixel, padding, width, height, count] =>
      measure(side, bytes_per_pixel, padding, width, height, count)
    else => fail Usage {}
  }
}
