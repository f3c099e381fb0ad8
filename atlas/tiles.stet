// Remembers which pictures are tiles.
//
// A repack copies a tile's border along with its rectangle, and gives any other picture a border of
// zeros. So `draw_tile` sets a bit in the picture's record, which stays until the picture is freed,
// and which a repack passes on to its replacement. `draw` needn't clear the bit, since the border
// that's copied is then the zeros that it wrote.
part of atlas

pub spec fn Atlas.is_tile(self, picture: Picture) -> Bool {
  @shelves.is_tile(@reserved(), picture.ticket())
}

inline fn Atlas.has_tile_bit(self, picture: Picture) -> Bool {
  proved require @holds(picture)
  claim result == @is_tile(picture)

  @shelves.has_tile_bit(@buffer[@reserved_start..], picture.ticket())
}

inline fn Atlas.set_tile_bit(edit self, picture: Picture) {
  proved require @holds(picture)
  claim @has_same_pixels(old self), @has_same_placements(old self)
  claim @is_tile(picture), @changes_only(old self, picture)

  @shelves.set_tile_bit(edit @buffer[@reserved_start..], picture.ticket())
}
