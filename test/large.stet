// Fills a large atlas with as many pictures as will fit, replaces them at random, and frees them
// all. Each has a color of its own, so any overlap shows when they're read back.
//
// The side is 4096 unless it's given as an argument.
import atlas { Atlas, Options, Picture }
import random

data Failed { what: Text }

data Colored { picture: Picture, color: u32 }

type Run { sheet: Atlas, rng: random.Rng, live: List<Colored> = [], last_color: u32 = 0 }

// Adds pictures until one is refused.
fn Run.fill(edit self) {
  var pixels = List<u8>()
  loop {
    (width, height) = (@rng.between(1, 12), @rng.between(1, 12))
    picture = @sheet.place(width, height) catch :no_room { return }
    @last_color += 1
    pixels.clear()
    for _ in 0..width * height { pixels.put_le32(@last_color) }
    @sheet.draw(picture, pixels)
    @live.push(Colored { picture, color: @last_color })
  }
}

fn Run.free_some(edit self, count: Size) {
  for _ in 0..count {
    @sheet.free(@live.swap_remove(@rng.below(@live.size)).picture)
  }
}

fn Run.check_pixels(self) {
  pixels = @sheet.pixels()
  for entry in @live {
    picture = entry.picture
    for y in -1..=picture.height {
      for x in -1..=picture.width {
        is_inside = 0 <= x < picture.width and 0 <= y < picture.height
        found = pixels.load_le32((picture.y + y) * @sheet.row_size() + 4 * (picture.x + x))
        if found != if is_inside { entry.color } else { 0 } {
          fail Failed { what: "the picture at ({picture.x}, {picture.y}) was overwritten" }
        }
      }
    }
  }
}

fn main() {
  side = match Env.args() {
    [text] => text.to_int() else fail Failed { what: "the side isn't a number" }
    else => 4096
  }

  options = Options { width: side, height: side, max_pictures: side * side / 64 }
  var run = Run { sheet: Atlas(options), rng: random.new(1) }
  for _ in 0..3 {
    run.free_some(run.live.size / 2)
    run.fill()
    run.check_pixels()
    Console.print("{run.live.size} pictures are intact")
  }

  run.free_some(run.live.size)
  whole = run.sheet.place(side - 2, run.sheet.usable_height - 2)
  Console.print("{whole.width} x {whole.height} fits again")
}
