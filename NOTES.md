# Notes

## Open questions
- **Should an atlas refuse every picture from another atlas?** SPEC.md speaks of only one. Here a
  picture from another can be taken for one that has its position, its width and its turn in the
  order of placing, even if their heights differ. `free` and `draw` then act on that one, with no
  error. In two atlases of equal tiles, that's so of every picture. Refusing them needs an id for
  each atlas, either from the caller or drawn at random, and would still not tell a copy of an atlas
  from its original.
- **When is a new shelf cut?** SPEC.md says that shelves are "shared by pictures of similar height",
  and that "among existing shelves with room, the one wasting the least height is chosen". They pull
  apart when the only shelf with room is far taller than the picture. Here the least wasteful shelf
  is always the candidate, but if it would waste more than half the picture's height again, and an
  empty shelf can be cut to fit, the picture gets the new shelf. `max_waste_percent: none` gives the
  other reading, in which a shelf is cut only when no shelf in use has room. That isn't the default
  because glyphs then fill the sprites' shelves: in the benchmark's mix, the atlas is full when 26%
  of it is covered, against 69%.
- **Should a shelf shrink when its tall pictures are freed?** SPEC.md only has empty shelves cut to
  new heights, so here it doesn't, and one glyph can hold a tall shelf. At worst, if an 8 x 8 glyph
  goes beside a picture of the full height that's then freed, a 1024 x 1024 atlas is full at 102 such
  glyphs, with 1% of it covered. Shrinking needs each picture's height in the records, and would
  change positions.
- **Does the rectangle that fills "the whole usable area" include its border?** Here it does, since a
  border may never leave the atlas. The usable area is all but the reserved rows.

## Rules that must always hold
1. No picture or border overlaps another, leaves the atlas or touches the reserved rows.
2. My picture never goes on a shelf if another in use has room and would waste less height.
3. Space that I free comes back: freed neighbors merge, empty shelves join, and once everything is
   freed, a rectangle that fills the whole usable area fits again.
4. A picture isn't refused for lack of room while some shelf, in use or empty, has room for it.
5. My pictures stay as I drew them. Placing, freeing or drawing another of the same atlas never moves
   or changes them.
6. A call that's refused changes nothing, so freeing a picture twice can't free somebody else's.
7. Placing and freeing never hold up a frame: they don't use the heap or search through the
   pictures, and their records are in the buffer's reserved rows.

## Other rules
- Among shelves of the same height, the narrowest gap that fits is chosen, and the picture goes at
  its top left. Which of several equal gaps is chosen isn't promised, but the same calls always give
  the same positions.
- A new shelf is exactly as tall as its first picture and border. It's cut from the top of the
  shortest empty shelf that's tall enough, and keeps its height until it's empty again.
- Each picture has a border of its own, so neighbors are two paddings apart.
- A picture may have a width or a height of 0, as a font's space does. With no border it still takes
  one pixel in that direction.
- Placing and freeing leave old pixels where they are. Only `draw` clears a border.
