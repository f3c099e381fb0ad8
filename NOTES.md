# Notes

## Open questions
None.

## Rules that must always hold
1. No picture or border overlaps another, leaves the atlas or touches the reserved rows.
2. My picture never goes on a shelf if another in use has room and would waste less height.
3. Space that I free comes back: freed neighbors merge, empty shelves join, and once everything is
   freed, a rectangle that fills the whole usable area, its border included, fits again.
4. A picture isn't refused for lack of room while some shelf, in use or empty, has room for it.
5. My pictures stay as I drew them. Placing, freeing or drawing another of the same atlas never moves
   or changes them.
6. A call that's refused changes nothing, so freeing a picture twice can't free somebody else's.
7. Placing and freeing never hold up a frame: they don't use the heap or search through the
   pictures, and their records are in the buffer's reserved rows.
8. An atlas never takes a picture from an atlas with another id for one of its own, so no call with
   such a picture frees or draws over anything.
9. For a program with one atlas, every position, refusal and pixel stays as it is, whatever the id,
   and the calls stay as quick.

## Other rules
- Among shelves of the same height, the narrowest gap that fits is chosen, and the picture goes at
  its top left. Which of several equal gaps is chosen isn't promised, but the same calls always give
  the same positions.
- A new shelf is exactly as tall as its first picture and border. It's cut from the top of the
  shortest empty shelf that's tall enough, and keeps its height until it's empty again, so one
  glyph can hold a tall shelf.
- The usable area is all but the reserved rows. A later version may give more usable rows for the
  same options, but never fewer.
- Each picture has a border of its own, so neighbors are two paddings apart.
- A picture may have a width or a height of 0, as a font's space does. With no border it still takes
  one pixel in that direction.
- Placing and freeing leave old pixels where they are. Only `draw` clears a border.
