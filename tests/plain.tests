// A slow and obvious account of where a picture may go, written from SPEC.md. It only remembers
// what's in use, and works the free space out each time, so it has nothing to split or merge.

// A picture together with its border.
pub data Area { x: Int, y: Int, width: Int, height: Int }

pub fn overlap(a: Area, b: Area) -> Bool {
  a.x < b.x + b.width and b.x < a.x + a.width and a.y < b.y + b.height and b.y < a.y + a.height
}

data Span { start: Int, size: Int }

pub data Plain {
  width: Int,
  height: Int,
  max_waste_percent: u16?,
  areas: List<Area> = [],
  // The height of each shelf in use, by its top row.
  shelves: Map<Int, Int> = Map(),
}

// Returns the corner of each of the equally good places for an area, and none if there's no room.
pub fn Plain.best_corners(self, width: Int, height: Int) -> List<(Int, Int)> {
  var gaps = List<Area>(), in_use = List<Span>()
  for top, shelf_height in @shelves {
    in_use.push(Span { start: top, size: shelf_height })
    taken =
      @areas.filter(area => area.y == top).map(area => Span { start: area.x, size: area.width })
    for gap in free_spans(taken, @width) {
      gaps.push(Area { x: gap.start, y: top, width: gap.size, height: shelf_height })
    }
  }

  shared = tightest(gaps, width, height)
  if shared.first() is some(best) and @is_similar(best.height, height) { return corners(shared) }

  empty = free_spans(in_use, @height)
    .map(span => Area { x: 0, y: span.start, width: @width, height: span.size })
  cut = tightest(empty, width, height)
  corners(if cut.is_empty() { shared } else { cut })
}

pub fn Plain.add(edit self, area: Area) {
  if not @shelves.has(area.y) { @shelves[area.y] = area.height }
  @areas.push(area)
}

pub fn Plain.remove(edit self, gone: Area) {
  @areas.retain(area => area != gone)
  if not @areas.any(area => area.y == gone.y) { _ = @shelves.swap_remove(gone.y) }
}

// The order in which a batch of widths and heights is placed, as positions in its list.
pub fn turns(sizes: [(Int, Int)]) -> List<Int> {
  var waiting = List.filled_by(sizes.size, at => at), order = List<Int>()
  while not waiting.is_empty() {
    var best = 0
    for k, at in waiting {
      ((width, height), (best_width, best_height)) = (sizes[at], sizes[waiting[best]])
      if height > best_height or (height == best_height and width > best_width) { best = k }
    }

    order.push(waiting.remove(best))
  }

  order
}

fn Plain.is_similar(self, shelf_height: Int, height: Int) -> Bool {
  percent = @max_waste_percent else return true
  100 * (shelf_height - height) <= height * percent
}

// Of the spaces that are large enough, those that waste the least height, and then the least width.
fn tightest(spaces: [Area], width: Int, height: Int) -> List<Area> {
  roomy = spaces.filter(space => space.width >= width and space.height >= height)
  best = roomy.min_by(space => (space.height, space.width)) else return []
  roomy.filter(space => space.height == best.height and space.width == best.width)
}

fn corners(spaces: [Area]) -> List<(Int, Int)> { spaces.map(space => (space.x, space.y)) }

fn free_spans(taken: [Span], length: Int) -> List<Span> {
  var free = List<Span>(), at = 0
  for span in taken.sorted_by(span => span.start) + [Span { start: length, size: 0 }] {
    if span.start > at { free.push(Span { start: at, size: span.start - at }) }
    at = span.start + span.size
  }

  free
}
