// Times batches and repacking, in an atlas that's filled with equal squares.
//
// Usage: loading [ATLAS-SIDE MAX-PICTURES COUNT PICTURE-SIDE]
import atlas { Atlas, Dimensions, Options }

const small_batches = 20

data Usage {}

Usage is Shown {
  fn text(self) -> Text {
    "usage: loading [ATLAS-SIDE MAX-PICTURES COUNT PICTURE-SIDE]"
  }
}

fn measure(side: Int, max_pictures: Int, count: Int, picture_side: Int) {
  var sheet = Atlas(Options { width: side, height: side, max_pictures })

  batch_start = Clock.monotonic()
  pictures =
    sheet.place_batch(List.filled(count, Dimensions { width: picture_side, height: picture_side }))
  Console.print("a batch of {count}: {Clock.monotonic() - batch_start}")

  art = List.filled(4 * picture_side * picture_side, u8(7))
  for picture in pictures { sheet.draw(picture, art) }

  small_start = Clock.monotonic()
  for _ in 0..small_batches {
    for picture in sheet.place_batch([Dimensions { width: 1, height: 1 }; 4]) {
      sheet.free(picture)
    }
  }

  Console.print("a batch of 4 more: {(Clock.monotonic() - small_start) / small_batches}")

  repack_start = Clock.monotonic()
  _ = sheet.repack(pictures)
  Console.print("a repack of {count}: {Clock.monotonic() - repack_start}")
}

fn main() {
  numbers = Env.args().map(arg => arg.to_int() else fail Usage {})
  match numbers {
    [] => measure(4096, 50_000, 45_000, 16)
    [side, max_pictures, count, picture_side] => measure(side, max_pictures, count, picture_side)
    else => fail Usage {}
  }
}
