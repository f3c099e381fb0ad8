// The terms in which claims say which pictures an atlas has, and what a call leaves alone.
part of atlas

// What `has` returns.
pub spec fn Atlas.holds(self, picture: Picture) -> Bool {
  (x, y) = (picture.x - @options.padding, picture.y - @options.padding)
  picture.atlas_id == @options.id
    and @shelves.holds(
      @reserved(),
      picture.ticket(),
      x,
      y,
      @bordered(picture.width),
      @bordered(picture.height),
    )
}

// The picture isn't here, and no later one will be taken for it.
pub spec fn Atlas.is_gone(self, picture: Picture) -> Bool {
  picture.atlas_id != @options.id or @shelves.is_gone(@reserved(), picture.ticket())
}

pub spec fn Picture.is_same_as(self, other: Picture) -> Bool {
  @atlas_id == other.atlas_id and @ticket() == other.ticket()
}

pub spec fn Atlas.bordered(self, side: Int) -> Int { max(side + 2 * @options.padding, 1) }

spec fn Atlas.usable_rows(self) -> [u8] {
  @buffer[..@usable_height * (@options.width * @options.bytes_per_pixel)]
}

spec fn Atlas.reserved(self) -> [u8] { @buffer[@reserved_start..] }

spec fn Atlas.floor(self) -> Floor { @shelves.floor(@reserved()) }

// What `before` had is still in its place, a tile or not as it was, and what was gone is gone.
pub spec fn Atlas.keeps_pictures_of(self, before: Atlas) -> Bool {
  (every other: Picture {
    if before.holds(other) { @holds(other) and @is_tile(other) == before.is_tile(other) }
  })
    and every other: Picture {
      if before.is_gone(other) { @is_gone(other) }
    }
}

// Each picture that both have would be repacked in the same way.
pub spec fn Atlas.keeps_tiles_of(self, before: Atlas) -> Bool {
  every other: Picture {
    if before.holds(other) and @holds(other) { @is_tile(other) == before.is_tile(other) }
  }
}

pub spec fn Atlas.keeps_other_tiles(self, before: Atlas, changed: Picture) -> Bool {
  every other: Picture {
    if before.holds(other) and not other.is_same_as(changed) {
      @is_tile(other) == before.is_tile(other)
    }
  }
}

// These pictures are new since `before`, and no others are.
pub spec fn Atlas.adds_only(self, before: Atlas, added: [Picture]) -> Bool {
  @picture_count == before.picture_count + added.size
    and (every picture in added { not before.holds(picture) })
    and every other: Picture {
      if @holds(other) {
        before.holds(other) or any picture in added { picture.is_same_as(other) }
      }
    }
}

// The two have the same pictures in the same places, whatever has been drawn in them.
pub spec fn Atlas.has_pictures_of(self, other: Atlas) -> Bool {
  @options == other.options
    and @usable_height == other.usable_height
    and @picture_count == other.picture_count
    and identical(@shelves, other.shelves)
    and every picture: Picture {
      @holds(picture) == other.holds(picture) and @is_gone(picture) == other.is_gone(picture)
    }
}

// The two can differ only in what a Checkpoint saves.
spec fn Atlas.has_canvas_of(self, other: Atlas) -> Bool {
  @options == other.options
    and @usable_height == other.usable_height
    and @usable_rows() == other.usable_rows()
}
