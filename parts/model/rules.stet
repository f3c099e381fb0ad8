// SPEC.md's rules for where a cell goes. They speak only of where the shelves and cells are, and
// not of the gaps, the links or the index.
import ./floor { Floor, in_order, top_edge }
import ./shelving { are_occupied, cells, count_of, has_shelves, is_counted, is_paired }

// Whether a stretch of a list is inside the atlas, and has no block in it.
pub spec fn is_free(floor: Floor, list: Int, from: Int, size: Int) -> Bool {
  opaque
  from + size <= floor.length(list) and every block: u32 {
    if floor.list(block) == list and block != list {
      floor.end(block) <= from or from + size <= floor.start(block)
    }
  }
}

// Whether a shelf in use, which is named by its left edge, has room for a cell.
pub spec fn has_room(floor: Floor, shelf: Int, width: Int, height: Int) -> Bool {
  floor.is_left_edge(shelf)
    and floor.shelf_height(shelf) >= height
    and any x: u16 { is_free(floor, shelf, x, width) }
}

pub spec fn can_cut(floor: Floor, height: Int) -> Bool {
  any y: u16 { is_free(floor, top_edge, y, height) }
}

pub spec fn fits(floor: Floor, width: Int, height: Int) -> Bool {
  opaque
  can_cut(floor, height) or any shelf: u32 { has_room(floor, shelf, width, height) }
}

pub spec data Request { width: Int, height: Int, max_waste_percent: u16? }

pub spec fn Request.accepts(self, shelf_height: Int) -> Bool {
  percent = @max_waste_percent else return true
  100 * (shelf_height - @height) <= @height * percent
}

// A cell goes on the least wasteful shelf with room. It gets a new shelf if there's none, or if
// that one would waste too much and a new one can be cut.
pub spec fn is_best_place(floor: Floor, request: Request, x: Int, y: Int) -> Bool {
  opaque
  is_new_shelf(floor, request, x, y) or any shelf: u32 {
    floor.top(shelf) == y and is_best_shelf(floor, request, shelf, x)
  }
}

spec fn is_best_shelf(floor: Floor, request: Request, shelf: Int, x: Int) -> Bool {
  height = floor.shelf_height(shelf)
  floor.is_left_edge(shelf)
    and height >= request.height
    and is_free(floor, shelf, x, request.width)
    and (every other: u32 {
      if has_room(floor, other, request.width, request.height) {
        height <= floor.shelf_height(other)
      }
    })
    and (request.accepts(height) or not can_cut(floor, request.height))
}

spec fn is_new_shelf(floor: Floor, request: Request, x: Int, y: Int) -> Bool {
  x == 0 and is_free(floor, top_edge, y, request.height) and every other: u32 {
    if has_room(floor, other, request.width, request.height) {
      not request.accepts(floor.shelf_height(other))
    }
  }
}

// What the index says: `shortest` is the height of the shortest shelves that have room, or 0.
pub spec fn is_shortest(floor: Floor, width: Int, height: Int, shortest: Int) -> Bool {
  (shortest == 0 or shortest >= height) and every r: u32 {
    if floor.is_across(r) and floor.gap(r) >= width and floor.shelf_height(r) >= height {
      1 <= shortest <= floor.shelf_height(r)
    }
  }
}

pub spec fn has_tall_gap(floor: Floor, height: Int) -> Bool {
  any r: u32 { floor.list(r) == top_edge and floor.gap(r) >= height }
}

proof fn gaps_are_free(floor: Floor, r: u32, size: Int) {
  require floor.has_lists(), floor.list(r) != 0, size <= floor.gap(r)
  claim 0 <= floor.end(r) <= 65_535, is_free(floor, floor.list(r), floor.end(r), size)
}

// Freed neighbors merge: any free stretch is within a single gap.
proof fn free_space_is_a_gap(floor: Floor, r: u32, from: u16, size: Int) {
  require floor.has_lists(),
    floor.list(r) != 0,
    size >= 1,
    floor.end(r) <= from,
    is_free(floor, floor.list(r), from, size)
  decreases from - floor.end(r)
  claim any host: u32 {
    floor.list(host) == floor.list(r) and floor.gap(host) >= size
  }

  if floor.gap(r) < size { free_space_is_a_gap(floor, u32(floor.next(r)), from, size) }
}

proof fn room_is_a_gap(floor: Floor, list: u32, size: Int) {
  require floor.has_lists(),
    list != 0,
    floor.list(list) == list,
    size >= 1,
    any from: u16 { is_free(floor, list, from, size) }
  claim any host: u32 {
    floor.list(host) == list
      and floor.gap(host) >= size
      and floor.shelf_height(host) == floor.shelf_height(list)
  }

  prove every from: u16 {
    if is_free(floor, list, from, size) {
      any host: u32 { floor.list(host) == list and floor.gap(host) >= size }
    }
  } by {
    free_space_is_a_gap(floor, list, from, size)
  }
}

proof fn gaps_show_all_room(floor: Floor, width: Int, height: Int, shortest: Int) {
  require floor.has_lists(), width >= 1, height >= 1, is_shortest(floor, width, height, shortest)
  claim every shelf: u32 {
    if has_room(floor, shelf, width, height) { 1 <= shortest <= floor.shelf_height(shelf) }
  } by {
    room_is_a_gap(floor, shelf, width)
  }

  claim if can_cut(floor, height) { has_tall_gap(floor, height) } by {
    room_is_a_gap(floor, top_edge, height)
  }
}

pub proof fn refusing(floor: Floor, width: Int, height: Int) {
  require floor.has_lists(),
    width >= 1,
    height >= 1,
    is_shortest(floor, width, height, 0),
    not has_tall_gap(floor, height)
  claim not fits(floor, width, height)

  gaps_show_all_room(floor, width, height, 0)
}

pub proof fn sharing(floor: Floor, request: Request, host: u32) {
  (width, height, shortest) = (request.width, request.height, floor.shelf_height(host))

  require floor.has_lists(), width >= 1, height >= 1, is_shortest(floor, width, height, shortest)
  require floor.is_across(host),
    floor.gap(host) >= width,
    request.accepts(shortest) or not has_tall_gap(floor, height)

  claim fits(floor, width, height), is_best_place(floor, request, floor.end(host), floor.top(host))

  gaps_are_free(floor, host, width)
  gaps_show_all_room(floor, width, height, shortest)
}

pub proof fn cutting(floor: Floor, request: Request, host: u32, shortest: Int) {
  (width, height) = (request.width, request.height)

  require floor.has_lists(), width >= 1, height >= 1, is_shortest(floor, width, height, shortest)
  require floor.list(host) == top_edge,
    floor.gap(host) >= height,
    shortest == 0 or not request.accepts(shortest)

  claim fits(floor, width, height), is_best_place(floor, request, 0, floor.end(host))

  gaps_are_free(floor, host, height)
  gaps_show_all_room(floor, width, height, shortest)
}

proof fn on_its_shelf(floor: Floor, cell: u32) {
  require floor.has_lists(), has_shelves(floor), floor.is_cell(cell)
  claim floor.is_placed(cell), is_paired(floor, floor.previous(floor.list(cell)), floor.list(cell))
}

pub proof fn cells_are_inside(floor: Floor, cell: u32) {
  require floor.has_lists(), has_shelves(floor), floor.is_cell(cell)
  claim 0 <= floor.start(cell) < floor.end(cell) <= floor.width,
    0 <= floor.top(cell) <= floor.height - floor.shelf_height(cell)
}

pub proof fn cells_are_apart(floor: Floor, a: u32, b: u32) {
  require floor.has_lists(), has_shelves(floor), floor.is_cell(a), floor.is_cell(b), a != b
  claim floor.end(a) <= floor.start(b)
    or floor.end(b) <= floor.start(a)
    or floor.top(a) + floor.shelf_height(a) <= floor.top(b)
    or floor.top(b) + floor.shelf_height(b) <= floor.top(a)

  on_its_shelf(floor, a)
  on_its_shelf(floor, b)

  // Either they're side by side on one shelf,
  in_order(floor, a, b)

  // or one's shelf is above the other's.
  in_order(floor, u32(floor.previous(floor.list(a))), u32(floor.previous(floor.list(b))))
}

pub proof fn all_space_comes_back(floor: Floor, width: Int, height: Int) {
  require floor.has_lists(),
    has_shelves(floor),
    are_occupied(floor, 0),
    count_of(floor, cells) == 0,
    height <= floor.height
  claim fits(floor, width, height)

  prove every edge: u32 { not floor.is_left_edge(edge) } by {
    is_counted(floor, u32(floor.next(edge)))
  }

  prove is_free(floor, top_edge, 0, height)
}
