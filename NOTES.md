# Notes

## Rules that must always hold
These assume that I never give an atlas a picture from another with the same id, which includes one
that a saved copy of the atlas placed.

1. No picture or border overlaps another, leaves the atlas or touches the reserved rows.
2. My picture never goes on a shelf if another in use has room and would waste less height.
3. Space that I free comes back: freed neighbors merge, empty shelves join, and once everything is
   freed, a rectangle that fills the whole usable area, its border included, fits again.
4. A picture isn't refused for lack of room while some shelf, in use or empty, has room for it.
5. My pictures stay as I drew them, and only a repack moves them. Placing, freeing and batches
   change no picture's pixels. Drawing one, either way, changes no pixel of the usable area outside
   its own rectangle and border, whatever its size and padding.
6. A call that's refused changes nothing: the whole buffer and every later answer are as if I hadn't
   asked. So freeing a picture twice can't free somebody else's.
7. Placing or freeing one picture never holds up a frame: it doesn't use the heap or search through
   the pictures, and its records are in the buffer's reserved rows. A batch or a repack may use the
   heap.
8. Drawing doesn't use the heap, and a tile takes no more than about twice as long as the ordinary
   draw. 2.5 times counts as that, and so does about 3 times for a tall, narrow tile in an atlas
   whose side is a power of two.
9. An atlas never takes a picture from an atlas with another id for one of its own, so no call with
   such a picture frees or draws over anything.
10. Repacking never loses a picture or changes how one looks. The latest draw still decides its
    border, so a tile keeps its own and every other picture gets zeros. No picture from before a
    repack is ever taken for one from after it.
11. A repack borrows no more memory than the bound in README.md, which includes the returned list.

Built as a script for node, the package gives the same answers, but what rules 7, 8 and 11 say of
time and memory doesn't hold.

## Other rules
- A picture goes at the top left of its gap. Which of several equal gaps is chosen isn't promised,
  but the same calls always give the same positions.
- A new shelf is cut from the top of an empty one. It keeps its height until it's empty again, so
  one glyph can hold a tall shelf until a repack.
- A later version may give more usable rows for the same options, but never fewer.
- Each picture has a border of its own, so neighbors are two paddings apart.
- A picture may have a width or a height of 0, as a font's space does. With no border it still takes
  one pixel in that direction, but those pixels aren't its own.
- A batch is sorted by the sizes that I give, without their borders. So with no border, a height of
  1 goes before a height of 0, though both take one row.
- A repack carries over whatever is in a picture's rectangle, even if I never drew it.
