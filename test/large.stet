// Fills a large atlas with as many pictures as will fit, replaces them at random, and frees them
// all. Each has a color of its own, so any overlap shows when they're read back.
//
// The side is 4096 unless it's given as an argument.
import atlas { Atlas, Options, Picture }
import random
import ../tests/readback { shows_in_zeros }

data Failed { what: Text }

data Colored { picture: Picture, color: u32 }

type Run { sheet: Atlas, rng: random.Rng, live: List<Colored> = [], last_color: u32 = 0 }

fn Colored.pixels(self) -> List<u8> {
  var pixels = List<u8>()
  for _ in 0..@picture.width * @picture.height { pixels.put_le32(@color) }
  pixels
}

// Adds pictures until one is refused.
fn Run.fill(edit self) {
  loop {
    (width, height) = (@rng.between(1, 12), @rng.between(1, 12))
    picture = @sheet.place(width, height) catch :no_room { return }
    @last_color += 1
    entry = Colored { picture, color: @last_color }
    @sheet.draw(picture, entry.pixels())
    @live.push(entry)
  }
}

fn Run.free_some(edit self, count: Size) {
  for _ in 0..count {
    @sheet.free(@live.swap_remove(@rng.below(@live.size)).picture)
  }
}

fn Run.check_pixels(self) {
  for entry in @live {
    picture = entry.picture
    if not shows_in_zeros(@sheet, picture, entry.pixels()) {
      fail Failed { what: "the picture at ({picture.x}, {picture.y}) was overwritten" }
    }
  }
}

fn main() {
  side = match Env.args() {
    [text] => text.to_int() else fail Failed { what: "the side isn't a number" }
    else => 4096
  }

  options = Options { width: side, height: side, max_pictures: side * side / 64 }
  var run = Run { sheet: Atlas(options), rng: random.new(1) }
  for _ in 0..3 {
    run.free_some(run.live.size / 2)
    run.fill()
    run.check_pixels()
    Console.print("{run.live.size} pictures are intact")
  }

  run.free_some(run.live.size)
  whole = run.sheet.place(side - 2, run.sheet.usable_height - 2)
  Console.print("{whole.width} x {whole.height} fits again")
}
