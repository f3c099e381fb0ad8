// Places a batch's pictures in turn, and undoes that if one is refused. A repack uses both.
part of atlas

// If one is refused, those that went before it stay placed.
fn Atlas.place_in_turn(edit self, sizes: [Dimensions]) -> List<Picture> fails PlaceError {
  proved require every size in sizes { not @is_too_large(size.width, size.height) }
  proved require @picture_count + sizes.size <= @options.max_pictures
  claim terminates
  claim succeeds or (fails :no_room and not sizes.is_empty())
  claim @has_same_pixels(old self), @keeps_every_picture(old self)
  claim if succeeds { @has_batch(result, sizes) and @adds_only(old self, result) }

  // No atlas has this picture. It stands in for each one until its turn comes.
  unplaced = Picture { x: 0, y: 0, width: 0, height: 0, atlas_id: 0, record: no_record, serial: 1 }
  var pictures = List.filled(sizes.size, unplaced)
  order = placing_order(sizes)
  for turn, at in order {
    invariant @has_same_pixels(old self) and @keeps_every_picture(old self)
    invariant pictures.size == sizes.size and @picture_count == old @picture_count + turn
    invariant every k in 0..turn {
      picture = pictures[order[k]]
      @holds(picture)
        and not @is_tile(picture)
        and (old self).has_nothing_like(picture)
        and picture.width == sizes[order[k]].width
        and picture.height == sizes[order[k]].height
    }

    invariant every k in 0..turn {
      every j in 0..turn {
        j == k or not pictures[order[j]].is_same_as(pictures[order[k]])
      }
    }

    invariant every other: Picture {
      if @holds(other) {
        (old self).holds(other) or any k in 0..turn { pictures[order[k]].is_same_as(other) }
      }
    }

    pictures[at] = @place(sizes[at].width, sizes[at].height)
  }

  pictures
}

// Returns the positions in the list: the tallest first, then the widest, and then the earliest.
fn placing_order(sizes: [Dimensions]) -> List<Int> {
  claim result.size == sizes.size, every at in result { 0 <= at < sizes.size }
  claim every at in 0..sizes.size { result.has(at) }
  claim every k in 0..result.size {
    every j in 0..k {
      (first, second) = (sizes[result[j]], sizes[result[k]])
      if first.height != second.height {
        first.height > second.height
      } else if first.width != second.width {
        first.width > second.width
      } else {
        result[j] < result[k]
      }
    }
  }

  var order = List.filled_by(sizes.size, at => at)
  order.sort_by(at => (-sizes[at].height, -sizes[at].width, at))
  order
}

// All that placing can change. Freeing what was placed wouldn't undo it, since that leaves other
// bytes in the reserved rows, and can change which of two equal gaps is chosen next.
type Checkpoint {
  picture_count: Size,
  shelves: Shelves,
  reserved: List<u8>,
  original: ProofOnly<Atlas>,
}
  claim @picture_count == @original.picture_count
    and identical(@shelves, @original.shelves)
    and @reserved == @original.reserved()

fn Atlas.checkpoint(self) -> Checkpoint {
  claim identical<Atlas>(result.original, self)

  Checkpoint {
    picture_count: @picture_count,
    shelves: @shelves,
    reserved: copy @buffer[@reserved_start..],
    original: proof_only(self),
  }
}

fn Atlas.restore(edit self, saved: Checkpoint) {
  proved require @has_same_pixels(saved.original)
  claim identical<Atlas>(self, saved.original)

  @picture_count = saved.picture_count
  @shelves = saved.shelves
  @buffer[@reserved_start..].copy_from(saved.reserved)
}

// The atlas has each of these pictures, they have these sizes, none is a tile, and no two are the
// same.
pub spec fn Atlas.has_batch(self, pictures: [Picture], sizes: [Dimensions]) -> Bool {
  pictures.size == sizes.size and are_distinct(pictures) and every at, picture in pictures {
    @holds(picture)
      and not @is_tile(picture)
      and picture.width == sizes[at].width
      and picture.height == sizes[at].height
  }
}

pub spec fn are_distinct(pictures: [Picture]) -> Bool {
  every i in 0..pictures.size {
    every j in 0..pictures.size { i == j or not pictures[i].is_same_as(pictures[j]) }
  }
}
