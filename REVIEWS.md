# Reviews
The owner has since decided all six questions below. Number 3 is fixed, and README.md and NOTES.md
now say what holds for the others.

## 2027-01-07, at ccce5b0
**No bug found.**

### What I tried
- 17,000 atlases with random options, from a few pixels wide to a few rows tall, with 1 to 16 bytes a
  pixel and paddings up to 19. Each had 400 random steps of placing, freeing, drawing both ways,
  batches and repacks (340,000 repacks in all), against a model of my own. Nothing overlapped or
  panicked, every picture and border read back, and each repack matched a batch in a new atlas.
- The limits: a tile in the last corner of 65,535 x 65,535 at two bytes a pixel, then repacked;
  `max_pictures` of 0, 2^32 and 2^56; a padding of 65,535; and sizes of 2^56.
- Batches of 3 million sizes that were equal, rising, falling and mixed. They took 0.4 to 1.4 s, and
  repacking them 1 to 8 s. Once they were freed, the whole area fitted again.
- The README's examples, in a program that used `stet add`. Placing, freeing and drawing used no heap
  there. Drawing straight from the atlas's own `pixels()` doesn't compile, and a copy works.
- The time of `draw_tile` against `draw`, for 360 shapes. With a padding of up to 4 it was at most
  1.8 times. The worst was 2.5 times, for 1 x 1,000 at 9 bytes a pixel with a padding of 64.

### For the owner to decide
The first three are in a 256 x 256 atlas for 50 pictures.
1. **A repack can lose a picture if two atlases have the same id, as they do by default.** Place a
   16 x 16 coin in one and a 16 x 32 door in another. `repack([coin])` on the door's atlas succeeds
   with a 16 x 16, and the door is gone. You accepted this gap for `free` and `draw` before there was
   a repack. Going back to a saved copy of an atlas has it too, and no id can help there: save, place a
   16 x 16, go back and place another, and the two pictures are equal.
2. **A repack that succeeds can leave less room.** Place 100 x 100, 152 x 70, 100 x 80 and 152 x 60.
   A 254 x 48 would fit, at (1, 185), but after a repack it finds no room. That's the layout that you
   asked for. The README only warns that a repack can be refused.
3. **With a padding of 0, drawing a blank picture writes outside its rectangle.** Draw a 4 x 4 with
   255s and free it, then place a 0 x 4 and draw it either way. Column 0 of rows 0 to 3 becomes
   zeros. That's the space that the blank picture takes, so no other picture is harmed, but rule 12
   in NOTES.md doesn't allow for it.
4. **A repack of tiny pictures borrows more than "about as much memory as the atlas takes".** In
   4096 x 4096 at one byte a pixel, which is 16 MB, the peak rose by 19 MB for 45,000 of 16 x 16, by
   23 MB for 155,000 of 5 x 7, by about 37 MB for 290,000 of 2 x 2, and by 50 MB for 400,000 of 1 x 1
   with no padding.

## 2027-01-07, at 2bb126e
**No bug found.** The code is as it was for the review above, and its four questions still stand.

### What I tried
- The choice of gap, which is only partly proved. In 1,400 random atlases, up to 65,535 wide or tall
  and with up to 162 heights of shelf at once, I checked 590,000 calls of `place`, and each batch and
  repack that succeeded, against a model of my own. Every picture took the lowest shelf and narrowest
  gap, and every refusal of `place`, drawn pixel and `WrongSize` was right.
- Other targets. I replayed 600 of those atlases in JavaScript and in Wasm. Every answer matched the
  native one, as did each checksum of the whole buffer, reserved rows included.
- Running out of entries in the reserved rows. I cut 7,170 atlases into as many wide gaps of
  different sizes as they would take, used up the rest of `max_pictures`, repacked and freed
  everything. None panicked, in an ordinary build or a development one.
- Changing only the height, from 1 to 1,199, for 24 sets of options. A taller atlas can have fewer
  usable rows, but never by more than 3. The README's figures of 33 reserved and 25 usable rows hold.
- Tiles in atlases whose side is a power of two, which bench/tiles.stet avoids, in over 1,000 cases.

### For the owner to decide
5. **In a JavaScript build, rules 7 and 12 in NOTES.md don't hold.** The spec doesn't ask for
   JavaScript, but the rules make no exception for it, and the README only says that the heap isn't
   checked there. If your game may run as JavaScript, treat these as bugs. They're from a release of
   an importing library under node 22, with 1024 x 1024 and four bytes a pixel.
   - A tile takes up to 6 times as long as `draw`. For 200 of 32 x 32 with a padding of 4, it's 18 µs
     against 2.9. For 50 of 64 x 64 with the default padding, it's 20 µs against 4.5. In Wasm, the
     worst of eight shapes was about twice.
   - All four calls use the heap. With 2,000 of 16 x 16, a free and a place leave 1 KB of garbage,
     `draw` leaves 8 KB, and `draw_tile` 28 KB. Collecting it mostly paused for 1 ms or less, but the
     longest pause in 500,000 tiles was 50 ms, on a noisy machine.
6. **A power of two can make a tile's cost worse, where bench/tiles.stet says that it would hide it.**
   Draw four 16 x 64 pictures in turn in 512 x 512, with the default options. In native code the
   best times were about 215 ns for `draw` and 520 to 560 for a tile, which is 2.4 to 2.6 times. In
   500 x 500 it's 1.4 to 1.5 times. The median in 512 x 512 went from 1.6 to 2.5 times between runs,
   so I count this as "about twice", though the README's worst is 2.3. Case 8's 45,000 tiles in
   4096 x 4096 took 1.2 times as long.
