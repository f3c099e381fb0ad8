# Notes

## Open questions
1. Is 3 times still "about twice" in rule 12? You accepted 2.5, but a tall, narrow tile can take 3
   times as long as `draw` in an atlas whose side is a power of two. For a 256 x 256 that's full of
   16 x 64 tiles, with the default options, it's 2.7 to 3.0. README.md says so, and drawing hasn't
   been tuned for it.

## Rules that must always hold
These assume that I never give an atlas a picture from another with the same id, which includes one
that a saved copy of the atlas placed. The atlas can take it for the picture that's in the same
place, and then free that one, draw over it, or lose it in a repack.

1. No picture or border overlaps another, leaves the atlas or touches the reserved rows.
2. My picture never goes on a shelf if another in use has room and would waste less height.
3. Space that I free comes back: freed neighbors merge, empty shelves join, and once everything is
   freed, a rectangle that fills the whole usable area, its border included, fits again.
4. A picture isn't refused for lack of room while some shelf, in use or empty, has room for it.
5. My pictures stay as I drew them. Placing, freeing or drawing another never moves or changes them,
   and nor does placing a batch. Only a repack moves pictures.
6. A call that's refused changes nothing, so freeing a picture twice can't free somebody else's.
   That includes a draw, whichever way I asked for.
7. Placing or freeing one picture never holds up a frame: it doesn't use the heap or search through
   the pictures, and its records are in the buffer's reserved rows. A batch or a repack may use the
   heap.
8. An atlas never takes a picture from an atlas with another id for one of its own, so no call with
   such a picture frees or draws over anything.
9. For a program with one atlas, every position, refusal and pixel stays as it is, whatever the id,
   and the calls stay as quick.
10. Repacking never loses a picture or changes how one looks, and no picture from before it is ever
    taken for one from after it.
11. A refused batch or repack changes nothing: the whole buffer and every later answer are as if I
    hadn't asked.
12. Drawing a picture, either way, changes no pixel of the usable area outside its own rectangle and
    border, whatever its size and padding. It doesn't use the heap, and a tile takes no more than
    about twice as long as the ordinary draw, and 2.5 times counts as that.
13. The latest draw of a picture decides its border, even after a repack. So a repack keeps a tile's
    border, and every other picture gets zeros.
14. A repack borrows no more memory than the bound in README.md, which includes the returned list.

Built as a script for node, the package gives the same answers, but what rules 7, 12 and 14 say of
time and memory doesn't hold. Placing, freeing and drawing use the heap there. In 1024 x 1024, with
a padding of 4 and 200 pictures of 32 x 32, a tile took 19 µs against 2.9 µs for the ordinary draw.

## Other rules
- Among shelves of the same height, the narrowest gap that fits is chosen, and the picture goes at
  its top left. Which of several equal gaps is chosen isn't promised, but the same calls always give
  the same positions.
- A new shelf is exactly as tall as its first picture and border. It's cut from the top of the
  shortest empty shelf that's tall enough, and keeps its height until it's empty again, so one
  glyph can hold a tall shelf until a repack.
- The usable area is all but the reserved rows. A later version may give more usable rows for the
  same options, but never fewer.
- Each picture has a border of its own, so neighbors are two paddings apart.
- A picture may have a width or a height of 0, as a font's space does. With no border it still takes
  one pixel in that direction, but those pixels aren't its own, so drawing it changes nothing.
- Placing and freeing leave old pixels where they are. Only drawing and a repack write a border.
- A batch is sorted by the sizes that I give, without their borders. So with no border, a height of
  1 goes before a height of 0, though both take one row.
- A repack carries over whatever is in a picture's rectangle, even if I never drew it. Such a
  picture gets a border of zeros, even if it lies where a tile was.
