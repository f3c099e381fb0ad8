// Plays a game's cache of glyphs and sprites in a 4096 x 4096 atlas, level after level.
//
// Usage: levels [place | draw] [LEVELS]. With no arguments it plays 100 levels each way. The
// checksum covers every answer, so two builds that print the same one behaved alike.
import atlas { Atlas, Options, Picture }
import random

const frames = 500
const questions_a_frame = 1000
const pictures_a_frame = 200
const largest_side = 256

type Mode = place | draw

data Usage {}

Usage is Shown {
  fn text(self) -> Text { "usage: levels [place | draw] [LEVELS]" }
}

type Game {
  mode: Mode,
  sheet: Atlas,
  rng: random.Rng,
  // Every picture is drawn from the start of these bytes.
  art: List<u8>,
  live: List<Picture> = [],
  // Every picture of this level, including those that have been freed.
  earlier: List<Picture> = [],
  checksum: u64 = 0,
}

fn Game.random_size(edit self) -> (Int, Int) {
  if @rng.below(50) == 0 {
    (@rng.between(16, largest_side), @rng.between(16, largest_side))
  } else {
    (@rng.between(4, 28), @rng.between(8, 32))
  }
}

fn Game.note(edit self, answer: Int) { @checksum = @checksum *% 31 +% u64.wrap(answer) }

// Returns whether the picture fitted.
fn Game.try_place(edit self, size: (Int, Int)) -> Bool {
  picture = @sheet.place(size.0, size.1) catch _ { return false }
  if @mode == :draw {
    @sheet.draw(picture, @art[..4 * picture.width * picture.height])
  }

  @live.push(picture)
  @earlier.push(picture)
  @note(picture.y * 4096 + picture.x)
  true
}

fn Game.play_frame(edit self) {
  var still_there = 0
  for _ in 0..questions_a_frame {
    still_there += Int(@sheet.has(@earlier[@rng.below(@earlier.size)]))
  }

  @note(still_there)
  for _ in 0..pictures_a_frame {
    size = @random_size()
    while not @try_place(size) { @sheet.free(@live.swap_remove(@rng.below(@live.size))) }
  }
}

fn Game.play_level(edit self) {
  while @try_place(@random_size()) {}
  for _ in 0..frames { @play_frame() }
  for picture in @live { @sheet.free(picture) }
  @live.clear()
  @earlier.clear()
}

fn play(mode: Mode, levels: Int) {
  start = Clock.monotonic()
  var rng = random.new(1)
  art = rng.bytes(4 * largest_side * largest_side)
  sheet = Atlas(Options { width: 4096, height: 4096, max_pictures: 50_000 })
  var game = Game { mode, sheet, rng, art }
  for _ in 0..levels { game.play_level() }
  Log.line("{mode.name}: {(Clock.monotonic() - start).ms()} ms")

  if mode == :draw {
    pixels = game.sheet.pixels()
    for at in 0..game.sheet.usable_height * game.sheet.row_size() by 4 {
      game.checksum = game.checksum *% 31 +% u64(pixels.load_le32(at))
    }
  }

  Console.print("{mode.name}: {levels} levels, checksum {game.checksum}")
}

fn main() {
  args = Env.args()
  levels = if args.get(1) is some(count) { count.to_int() else fail Usage {} } else { 100 }
  if args.first() is some(name) {
    play(Mode.from_name("{name}") else fail Usage {}, levels)
  } else {
    for mode in Mode.all { play(mode, levels) }
  }
}
