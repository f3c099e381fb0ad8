# atlas
This Stet package is for a game that keeps its glyphs and sprites in one large pixel buffer, called
an atlas. You give it a picture's width and height, and it finds a place for the picture, with a
border around it. When you free the picture, that space can be used again.

Pictures go on shelves, which are horizontal strips that pictures of similar height share. Freed
neighbors merge, and empty shelves join so that they can be cut to new heights. The records are kept
in the buffer's last rows, so you can place, draw or free a picture in the middle of a frame without
using the heap, except [in JavaScript](#in-javascript).

It's proved that pictures never overlap or leave the atlas, and that the space you free comes back.
[What's proved](#whats-proved) has the full list and its limits.

## Placing and drawing a picture
Add the package to your program with `stet add PATH-TO-THIS-FOLDER game/atlas`. This is then a whole
program:

```stet
import game/atlas { Atlas, Options }

fn main() {
  var sheet = Atlas(Options { width: 1024, height: 1024, max_pictures: 2000 })

  coin = sheet.place(16, 16) catch :no_room {
    Console.print("free something, or start a second atlas")
    return
  }

  sheet.draw(coin, List.filled(16 * 16 * 4, u8(255)))  // A pixel is four bytes by default.
  Console.print("the coin is at ({coin.x}, {coin.y})")

  texture = sheet.pixels()  // Upload this to the GPU.
  Console.print("{texture.size} bytes, of which {sheet.usable_height} rows are for pictures")
  sheet.free(coin)
}
```

It prints these lines. The coin isn't at (0, 0) because it has a border of one pixel.

```text
the coin is at (1, 1)
4194304 bytes, of which 991 rows are for pictures
```

Placing and freeing leave the old pixels where they are, so draw a picture before you show it.

To watch a tiny atlas as pictures come and go, run `stet run demo/main.stet` in this folder.

## Drawing tiles
There are two ways to draw, and you choose each time. When a picture is scaled, the graphics card
blends its edge pixels with the border beside them.
- Use `draw` for glyphs and sprites. It sets the border to zeros, so their edges fade to nothing.
- Use `draw_tile` for pictures that have to meet without a seam, such as floor tiles. It repeats the
  picture's edges into the border. **A tile needs a `padding` of at least 1,** which is the default.
  With 0 there's no border, and the two ways give the same pixels.

The latest draw decides a picture's border, and a repack keeps it. These lines go in the `main`
above, anywhere after `sheet` is made:

```stet
grass = sheet.place(16, 16)
sheet.draw_tile(grass, List.filled(16 * 16 * 4, u8(255)))  // Its border is 255s too.
```

## Loading a level
Place a level's sprites as one batch. They go tallest first, which packs them far better, and either
all are placed or none is. If there's no room, repack and try again. This function goes beside the
`main` above, and its import replaces the one there:

```stet
import game/atlas { Atlas, Dimensions, Options, Picture }

// `kept` is every picture that the atlas still has, such as the glyphs.
fn load_level(edit sheet: Atlas, edit kept: List<Picture>, sizes: [Dimensions]) -> List<Picture> {
  sheet.place_batch(sizes) catch :no_room {
    kept = sheet.repack(kept)  // The old pictures are gone, and these replace them.
    sheet.place_batch(sizes)
  }
}
```

Call it from `main` like this, once the coin is drawn and before it's freed:

```stet
var kept: List<Picture> = [coin]
sprites = load_level(edit sheet, edit kept, [Dimensions { width: 32, height: 64 }])
sheet.draw(sprites[0], List.filled(32 * 64 * 4, u8(255)))
```

From then on, use the pictures in `kept`, since a repack may have replaced them. They take their
pixels with them, and tiles their borders too.

**A repack is the only call that moves pictures, and you have to upload the texture again after
one.** That's so even if the second batch is refused too, since `kept` has moved by then. A repack
can itself fail with `:no_room`, because tallest first isn't always the tightest layout, and then
nothing has changed.

**A repack that succeeds can leave less room, so repack only once something has been refused.** For
example, in 256 x 256 for 50 pictures, place 100 x 100, 152 x 70, 100 x 80 and 152 x 60, one by one.
A 254 x 48 would now fit, but after a repack it finds no room.

## Using several atlases
Give each atlas an `id` of its own. A picture's `atlas_id` then tells you which texture to use, and
every other atlas refuses it. These lines go in a `main`, with the first example's import:

```stet
var items = Atlas(Options { width: 256, height: 256, max_pictures: 50, id: 1 })
var walls = Atlas(Options { width: 512, height: 512, max_pictures: 100, id: 2 })
key = items.place(16, 16)
door = walls.place(16, 32)
Console.print("{key.atlas_id} and {door.atlas_id}")  // 1 and 2
Console.print("{walls.has(key)}")  // false, and freeing or drawing would fail with UnknownPicture
```

Atlases with the same id can't be trusted to tell each other's pictures apart, so passing one to the
wrong atlas can free or draw over the picture that's in the same place there, or lose it in a
repack. That includes:
- Two atlases that were given no id, since both have 0.
- An atlas and the one that it replaces. When you remake an atlas, as for a new level, give it a new
  id too.
- A copy of an atlas and its original. The copy keeps the id, and has the pictures that the original
  had then. Going back to a saved copy is the same, for the pictures that were placed since.

## The calls and options
| Call | What it does |
|-|-|
| `Atlas(options)` | Makes an empty atlas, or fails with `TooSmall` if the records would leave no room. |
| `place(width, height)` | Returns a `Picture`, with `x`, `y`, `width`, `height` and `atlas_id`. It fails with `:too_large`, `:too_many_pictures` or `:no_room`. |
| `draw(picture, pixels)` | Copies the pixels in, and sets the border to zeros. It fails with `UnknownPicture`, or else with `WrongSize`. |
| `draw_tile(picture, pixels)` | Copies the pixels in, and gives each pixel of the border the bytes of the picture's nearest. With a width or a height of 0, the border gets zeros. It fails just as `draw` does. |
| `free(picture)` | Gives the space back, or fails with `UnknownPicture`. |
| `place_batch(sizes)` | Returns a `Picture` for each of a list of `Dimensions`, in the list's order. They're placed tallest first, then widest, then earliest. It fails with `:too_large` if any is, or else with `:too_many_pictures`, or else with `:no_room`. |
| `repack(pictures)` | Takes every picture that the atlas has, each once, and returns their replacements in the same order. They're laid out as one batch in an empty atlas, with their old bytes. A tile keeps its border, and the others get zeros. The other usable pixels may be anything. It fails with `UnknownPicture`, or else with `NotEachPictureOnce`, or else with `:no_room`. |
| `has(picture)` | Says whether this atlas placed the picture, and hasn't since freed it or replaced it in a repack. |
| `pixels()`, `row_size()` | Return the whole buffer, and the number of bytes in each row. |
| `usable_height`, `picture_count`, `options` | These are fields that you can read. |
| `max_picture_width()`, `max_picture_height()` | Return the size that, with its border, fills the usable area. |

| Option | Default | Meaning |
|-|-|-|
| `width`, `height` | | The whole buffer's size, up to 65,535 each. |
| `max_pictures` | | The most pictures that can be placed at once. |
| `bytes_per_pixel` | 4 | From 1 to 16. |
| `padding` | 1 | The border on each side of a picture. |
| `max_waste_percent` | 50 | If the best shelf with room is taller than the picture and its border by more than this, a new shelf is cut, provided that one can be. With `none`, a shelf in use is always preferred. |
| `id` | 0 | From 0 to 4,294,967,295. Each picture that this atlas places has it as `atlas_id`, a `u32`. It changes no position or pixel. |

The reserved rows take 40 bytes for each picture, 80 for each shelf that there could be, and more
that depends on the buffer's height: about 4 KB for 128 rows, 13 KB for 1,024 and 29 KB for 4,096.
In the first example that's 33 rows of the 1,024. With one byte a pixel it's four times as many, so
make such a buffer taller, especially a small one: 128 x 128 with room for 95 pictures has only 25
usable rows. Only the first `usable_height` rows need to be uploaded.

The sizes and options that you pass are checked against their ranges at run time, so a negative
width, for example, panics.

## What's proved
These hold for any options and any order of calls, with two limits:
- **They assume that you never give an atlas a picture from another with the same id,** which
  includes one that a copy of the atlas placed. The atlas can take it for the picture that's in the
  same place, and then free that one, draw over it, or lose it in a repack.
- **They don't rule out a panic from the package's own five checks.** Four are for running out of
  records or other entries in the reserved rows, and that there are enough is only tested. The fifth
  is for placing 2^63 pictures.

Placing and freeing:
- Pictures and their borders never overlap, leave the atlas or touch the reserved rows.
- Of the shelves in use that have room, `place` picks the one that wastes the least height. A shelf
  has room if it's tall enough, and has a free stretch wide enough, for the picture and its border.
- It cuts a new shelf instead exactly when one can be cut, and every shelf with room would waste
  more than `max_waste_percent`.
- `place` refuses a picture exactly when it's too large, the atlas has its `max_pictures`, or no
  shelf has room and none can be cut, and it says which.
- Once everything is freed, a picture that fills the usable area with its border fits, and so does
  any smaller one, unless `max_pictures` is 0.
- `has` is true of a picture from when it's placed until it's freed or repacked, and false ever
  after. `free` is refused exactly when `has` is false.
- `place` and `free` change no pixel of the usable area.

Drawing:
- `draw` puts the pixels in the picture's rectangle, and zeros in its border.
- `draw_tile` puts the pixels in the rectangle, and the nearest one's bytes in each pixel of the
  border. If the picture has no pixels, the border gets zeros.
- Neither changes any other pixel of the usable area, whatever the picture's size and padding. So
  with no padding, drawing a picture with a width or a height of 0 changes none.
- Both fail with `UnknownPicture` exactly when `has` is false, and otherwise with `WrongSize`
  exactly when the pixels are the wrong size.

Batches and repacking:
- A batch that succeeds adds one new picture for each size and no others, and returns them in the
  list's order. No batch moves a picture or changes a pixel of the usable area.
- A batch is refused as too large exactly when a size is, and otherwise as too many exactly when it
  would pass `max_pictures`.
- A repack that succeeds was given every picture that the atlas had, and leaves it with just their
  replacements. Each has its old picture's size, id and bytes. The options, `usable_height` and
  `picture_count` stay the same.
- A repack keeps the border that a picture's latest draw gave it. A picture that has never been
  drawn gets a border of zeros.
- A repack fails with `UnknownPicture` exactly when `has` is false of a picture in its list, and
  otherwise with `NotEachPictureOnce` exactly when the list repeats one or its length isn't
  `picture_count`.
- Any other refusal of a batch or a repack is `:no_room`, which an empty list never gets. That it
  comes only when the pictures don't fit, tallest first, is only tested.

For all of those calls:
- A refused call leaves the whole atlas as it was, its reserved rows included.
- A picture has the id of the atlas that placed it, and no call changes an atlas's id. In an atlas
  with another id, `has` is false of it. Pictures with different ids are never equal.
- `place`, `free`, `draw` and `draw_tile` never use the heap, except in JavaScript, where they do.
  The compiler checks that when it builds this package, but not again in your program.
- Every call ends, and no index, sum or conversion in it can fail. `stet add` still mentions 1 guard
  and 3 loops, which the claims rule out.

The claims are proved of the tuned code itself, down to the bytes of the reserved rows. Those for
batches and repacking assume that Stet's own library, such as its sort and its Set, does what it
says.

## What's only tested
- The tables in the reserved rows always have enough entries, which tests/capacity.tests tries. Each
  entry is checked as it's taken, so one too many would panic, and wouldn't run into the next table.
- A picture takes the narrowest gap among shelves of one height. A new shelf is exactly as tall as
  its first picture and border, and is cut from the shortest empty one that's tall enough.
  tests/rules.tests checks those and the rules above at each step of random runs, against a plain
  version, and tests/answers.tests pins the choice among equal gaps.
- A batch puts its pictures where placing them one by one, in its order, would put them, and finds
  no room only when that would. A repack does the same in an empty atlas. The order is proved, and
  so is each `place` that's made, but the result as a whole is only tested.
- `Atlas(options)` is refused only when it's too small, and reserves the rows described above.
- `pixels()` returns the buffer that was drawn in, and a `WrongSize` has the right two numbers.
- The id changes no position, pixel or `usable_height`, and a copy of an atlas keeps its id and its
  pictures.
- A JavaScript build gives the same answers, which test/javascript.sh checks.
- Speed and borrowed memory are only measured. test/memory.sh checks the bound on a repack's memory
  for six loads.

## Speed and memory
These times are for native code on one x86-64 machine, at four bytes a pixel and a padding of 1.
They come from main.stet, tiles.stet and loading.stet in bench/, which you can build with
`stet build` to time your own machine.

| Job | Atlas | Time |
|-|-|-:|
| Place or free one of 36,000 glyphs | 4096 x 4096 | 40 ns |
| Place or free one of 1,100,000 specks | 8192 x 8192 | 110 ns |
| Draw a 16 x 16, or draw it as a tile | 4000 x 4000 | 60 or 85 ns |
| Draw a 16 x 16, or draw it as a tile | 4096 x 4096 | 190 or 240 ns |
| Place 45,000 of 16 x 16 as one batch | 4096 x 4096 | 8 ms |
| Repack those | 4096 x 4096 | 45 ms |

The work of placing a picture is bounded by the atlas's size, however many pictures there are. When
pictures keep coming and going in a full 4096 x 4096 atlas, glyphs and their borders cover about 88%
of it, and sprites of up to 256 x 256 cover about 68%.

A tile usually takes up to about twice as long as the ordinary draw. In an atlas whose side is a
power of two, a picture's rows compete for the cache. Both ways to draw can then take 3 or 4 times
as long as in a slightly smaller atlas, or more, and **a tall, narrow tile can take about 3 times as
long as `draw`.**

A batch and a repack use the heap, and are meant for a loading screen. Each copies the reserved rows
so that it can undo itself, so even a small batch costs more with a larger `max_pictures`. A batch
of four takes 0.2 ms when that's 50,000.

### Memory for a repack
On top of the atlas's own buffer, and including the list that it returns, a repack borrows at most:

**1.6 times the atlas's bytes, plus 150 bytes for each picture, plus 4 MB.**

The atlas's bytes are `width * height * bytes_per_pixel`, and a MB here is a million. The factor is
above 1 because each picture is copied to a block of its own, which the heap rounds up, by over half
for some sizes. In a 4096 x 4096 atlas of 67 MB, 45,000 tiles of 16 x 16 borrow 74 MB, and 47,000 of
17 x 16 borrow 109 MB. The bound comes from measuring native builds on x86-64 Linux.

Budget for the whole buffer too, even if little of it is in use. The system may only count a page
once it's been written, and a repack can be the first to write the reserved rows, or a picture that
was never drawn.

### In JavaScript
**Built as a script for node, the package gives the same answers, but doesn't keep its promises
about frames.** Placing, freeing and drawing all use the heap there, so garbage is collected over
and over. The times and the bound above don't apply, and a tile can take far more than twice as long
as the ordinary draw. With a padding of 4, a 32 x 32 tile takes about 20 µs under node 22, against
3 µs for `draw`.

## Changing the package
atlas.stet has the public calls and their claims. The files in atlas/ are parts of that module, with
its helpers and the terms that its claims use, by subject. Start with atlas/terms.stet. The private
modules in parts/ keep the shelves, find the gaps and paint the pixels.

These are the layers of the shelves' proof, from the bottom up:

| In parts/ | What it shows |
|-|-|
| layout.stet, model/columns.stet | The tables fit in the reserved rows, and no write to one of them changes another. |
| model/chains, shape, tries and gaps, and gap_set_proofs.stet | A set finds its tightest fit and its largest gap. |
| gap_index_proofs.stet | Each height has one set, whose widest gap is never stale. |
| model/floor and shelving, and shelves_proofs.stet | Blocks don't overlap, and the index has exactly their gaps. |
| model/rules.stet | SPEC.md's rules follow from that. |

Each kind of test has its place:

| Place | What belongs there |
|-|-|
| atlas.tests | Tests of the basic calls, one at a time, and any that need a private name. |
| tests/ | A file for each larger subject, which uses only the public calls. They share helpers.tests, and readback.stet reads a picture and its border back. |
| parts/NAME.tests | Tests of that private module alone. |
| test/ | Programs and scripts for what only a built program shows, such as large loads and memory. `stet test --scripts` runs them. |

Before you commit a change, run `stet prove --thorough` and `stet test --thorough --scripts`.
