// Times atlases as a game would use them, and says how full they get. Whenever a picture is
// refused, pictures are freed at random until it fits.
import atlas { Atlas, Options, Picture }
import random

const placements = 2_000_000

type Kind = glyphs | sprites | mixed | specks

fn random_size(kind: Kind, edit rng: random.Rng) -> (Int, Int) {
  match kind {
    :mixed if rng.below(50) == 0 => (rng.between(16, 256), rng.between(16, 256))
    :glyphs | :mixed => (rng.between(4, 28), rng.between(8, 32))
    :sprites => (rng.between(16, 256), rng.between(16, 256))
    :specks => (rng.between(1, 8), rng.between(1, 8))
  }
}

type Game { sheet: Atlas, live: List<Picture> = [], rng: random.Rng, calls: Int = 0 }

// Returns whether the picture fitted.
fn Game.try_place(edit self, size: (Int, Int)) -> Bool {
  @calls += 1
  @live.push(@sheet.place(size.0, size.1) catch _ { return false })
  true
}

fn Game.make_room_for(edit self, size: (Int, Int)) {
  while not @try_place(size) {
    @calls += 1
    @sheet.free(@live.swap_remove(@rng.below(@live.size)))
  }
}

// The share of the usable area that pictures and their borders cover.
fn Game.percent_full(self) -> Int {
  border = 2 * @sheet.options.padding
  covered = @live.sum(picture => (picture.width + border) * (picture.height + border))
  100 * covered / (@sheet.options.width * @sheet.usable_height)
}

fn measure(kind: Kind, options: Options) {
  var rng = random.new(1)
  sizes = List.filled_by(placements, _ => random_size(kind, edit rng))
  var game = Game { sheet: Atlas(options), rng }

  fill_start = Clock.monotonic()
  _ = sizes.find_where(size => not game.try_place(size))
  fill_ns = (Clock.monotonic() - fill_start).micros() * 1000 / game.calls
  (first_count, first_full) = (game.live.size, game.percent_full())

  game.calls = 0
  start = Clock.monotonic()
  for size in sizes { game.make_room_for(size) }
  churn_ns = (Clock.monotonic() - start).micros() * 1000 / game.calls

  limit = if options.max_waste_percent is some(percent) { "{percent}%" } else { "any" }
  Console.print("{kind.name} in {options.width} x {options.height}, wasting {limit}:")
  Console.print("  filling   {fill_ns} ns a call, {first_count} pictures, {first_full}% full")
  Console.print(
    "  turnover  {churn_ns} ns a call, {game.live.size} pictures, {game.percent_full()}% full"
  )
}

// The longest search: as many heights of shelf as there can be, each with a gap that's just too
// narrow, and no empty shelf.
fn measure_refusal(side: Int) {
  var sheet =
    Atlas(Options { width: side, height: side, max_pictures: 1000, bytes_per_pixel: 1, padding: 0 })
  var rows_left = sheet.usable_height, heights = 0
  while rows_left > 0 {
    heights += 1
    height = if rows_left > 2 * heights { heights } else { rows_left }
    _ = sheet.place(side - 1000, height)
    rows_left -= height
  }

  var refused = 0
  start = Clock.monotonic()
  for _ in 0..100_000 {
    _ = sheet.place(1001, 1) catch :no_room {
      refused += 1
      continue
    }
  }

  ns = (Clock.monotonic() - start).micros() * 1000 / refused
  Console.print("refusing in {side} x {side}, with {heights} heights of shelf: {ns} ns a call")
}

fn main() {
  large = Options { width: 4096, height: 4096, max_pictures: 50_000 }
  measure(:glyphs, Options { width: 1024, height: 1024, max_pictures: 3000 })
  measure(:glyphs, large)
  measure(:sprites, large)
  measure(:mixed, large)
  measure(:mixed, Options { ..large, max_waste_percent: none })
  measure(:specks, Options { width: 8192, height: 8192, max_pictures: 1_500_000 })
  measure_refusal(4096)
  measure_refusal(16_384)
}
