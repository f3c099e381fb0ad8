// The terms in which claims say which pictures an atlas has, and what a call leaves alone.
part of atlas

// What `has` returns.
pub spec fn Atlas.holds(self, picture: Picture) -> Bool {
  (x, y) = (picture.x - @options.padding, picture.y - @options.padding)
  picture.atlas_id == @options.id
    and @shelves.holds(
      @reserved(),
      picture.ticket(),
      x,
      y,
      @bordered(picture.width),
      @bordered(picture.height),
    )
}

// The picture isn't here, and no later one will be taken for it.
pub spec fn Atlas.is_gone(self, picture: Picture) -> Bool {
  picture.atlas_id != @options.id or @shelves.is_gone(@reserved(), picture.ticket())
}

pub spec fn Picture.is_same_as(self, other: Picture) -> Bool {
  @atlas_id == other.atlas_id and @ticket() == other.ticket()
}

pub spec fn Atlas.bordered(self, side: Int) -> Int { max(side + 2 * @options.padding, 1) }

spec fn Atlas.usable_rows(self) -> [u8] {
  @buffer[..@usable_height * (@options.width * @options.bytes_per_pixel)]
}

spec fn Atlas.reserved(self) -> [u8] { @buffer[@reserved_start..] }

spec fn Atlas.floor(self) -> Floor { @shelves.floor(@reserved()) }

// If `before` had this picture, it's still in its place, and is a tile only if it was. If it was
// gone, it still is.
pub spec fn Atlas.keeps(self, before: Atlas, picture: Picture) -> Bool {
  (not before.holds(picture) or (@holds(picture) and @is_tile(picture) == before.is_tile(picture)))
    and (not before.is_gone(picture) or @is_gone(picture))
}

pub spec fn Atlas.keeps_every_picture(self, before: Atlas) -> Bool {
  every picture: Picture { @keeps(before, picture) }
}

// Every other picture is kept, and no other is new.
pub spec fn Atlas.changes_only(self, before: Atlas, changed: Picture) -> Bool {
  every other: Picture {
    other.is_same_as(changed) or (@keeps(before, other) and @holds(other) == before.holds(other))
  }
}

// These pictures are new since `before`, and no others are.
pub spec fn Atlas.adds_only(self, before: Atlas, added: [Picture]) -> Bool {
  @picture_count == before.picture_count + added.size
    and (every picture in added { before.has_nothing_like(picture) })
    and every other: Picture {
      if @holds(other) {
        before.holds(other) or any picture in added { picture.is_same_as(other) }
      }
    }
}

// No picture that the atlas has could be taken for this one.
pub spec fn Atlas.has_nothing_like(self, picture: Picture) -> Bool {
  every other: Picture {
    if @holds(other) { not other.is_same_as(picture) }
  }
}

// The two have the same pictures in the same places, whatever has been drawn in them.
pub spec fn Atlas.has_same_placements(self, other: Atlas) -> Bool {
  @options == other.options
    and @usable_height == other.usable_height
    and @picture_count == other.picture_count
    and identical(@shelves, other.shelves)
    and every picture: Picture {
      @holds(picture) == other.holds(picture) and @is_gone(picture) == other.is_gone(picture)
    }
}

// The two have the same options and usable pixels, whatever has been placed in them.
spec fn Atlas.has_same_pixels(self, other: Atlas) -> Bool {
  @options == other.options
    and @usable_height == other.usable_height
    and @usable_rows() == other.usable_rows()
}
