// Remembers which pictures have been drawn as tiles.
part of atlas

// Tells a repack to carry this picture's border along.
inline fn Atlas.mark(edit self, picture: Picture) {
  proved require @holds(picture)
  claim @has_canvas_of(old self), @has_pictures_of(old self)
  claim @rim(picture) == @options.padding, @keeps_other_rims(old self, picture)

  @shelves.mark(edit @buffer[@reserved_start..], picture.ticket())
}

// How many pixels of a picture's border a repack has to carry along. A picture is marked once it's
// been drawn as a tile. `draw` can leave the mark, since the border that's carried is then zeros.
fn Atlas.rim_of(self, picture: Picture) -> Padding {
  proved require @holds(picture)
  claim result == @rim(picture)

  if @shelves.is_marked(@buffer[@reserved_start..], picture.ticket()) {
    @options.padding
  } else {
    0
  }
}

// What `rim_of` returns.
pub spec fn Atlas.rim(self, picture: Picture) -> Int {
  if @shelves.has_mark(@reserved(), picture.ticket()) { @options.padding } else { 0 }
}
