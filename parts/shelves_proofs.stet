// What it means for the shelves and their index to be right, and why each step keeps them so.
part of shelves

pub spec fn Shelves.tables(self, memory: [u8]) -> Tables { @index.tables(memory) }

pub spec fn Shelves.floor(self, memory: [u8]) -> Floor {
  Floor {
    width: @width,
    height: @height,
    record_count: @index.layout().record_count,
    blocks: @tables(memory).blocks,
    roles: @roles,
  }
}

// The index's sizes, its sets, and the set of each height.
spec data Listing { sizes: Column, sets: Column, set_numbers: Column }

spec fn Shelves.listing(self, memory: [u8]) -> Listing {
  chains = @index.model().chains
  Listing { sizes: chains.size, sets: chains.set, set_numbers: @tables(memory).sets.set_number }
}

spec fn Listing.matches(self, area: Floor) -> Bool { is_indexed(area, @sizes, @sets, @set_numbers) }

spec fn Listing.matches_at(self, area: Floor, r: Int) -> Bool {
  is_indexed_at(area, @sizes, @sets, @set_numbers, r)
}

// This much holds between the steps of a call.
spec fn Shelves.has_lists(self, memory: [u8]) -> Bool {
  @index.is_right(memory)
    and @floor(memory).has_lists()
    and @listing(memory).matches(@floor(memory))
    and @has_pool()
    and @height <= @index.layout().tallest_shelf
}

spec fn Shelves.has_pool(self) -> Bool {
  @first_fresh == @roles.pool.last + 1
    and @first_spare == @roles.pool.top()
    and @roles.pool.spare_count >= 0
}

// `new_edge` starts a shelf that has no cell yet, or is 0.
spec fn Shelves.has_shelves(self, memory: [u8], new_edge: Int) -> Bool {
  area = @floor(memory)
  @has_lists(memory)
    and has_shelves(area)
    and are_occupied(area, new_edge)
    and are_counted(area, @tables(memory).sets)
}

spec fn are_counted(area: Floor, sets: Sets) -> Bool {
  every height: u16 { shelves_of(sets, height) == count_of(area, height) }
}

// Only cells have serial numbers, and none has one that's yet to be given out.
spec fn are_numbered(area: Floor, serials: Column, last: Int) -> Bool {
  opaque
  every r: u32 {
    (serials.at(r) % tile_bit != 0) == area.is_cell(r) and serials.at(r) % tile_bit <= last
  }
}

pub spec fn Shelves.is_right(self, memory: [u8]) -> Bool {
  @has_shelves(memory, 0) and are_numbered(@floor(memory), @tables(memory).serial, @last_serial)
}

pub spec fn Shelves.cell_count(self, memory: [u8]) -> Int { count_of(@floor(memory), cells) }

pub spec fn Shelves.has_options_of(self, other: Shelves) -> Bool {
  @width == other.width
    and @height == other.height
    and @max_waste_percent == other.max_waste_percent
    and @index.layout() == other.index.layout()
}

spec fn Shelves.keeps_serials(self, memory: [u8], before: Shelves, was: [u8]) -> Bool {
  @has_options_of(before)
    and @last_serial == before.last_serial
    and @tables(memory).serial == before.tables(was).serial
}

pub spec fn Shelves.has(self, memory: [u8], ticket: Ticket) -> Bool {
  @tables(memory).serial.at(ticket.record) % tile_bit == ticket.serial
}

pub spec fn Shelves.is_tile(self, memory: [u8], ticket: Ticket) -> Bool {
  @tables(memory).serial.at(ticket.record) >= tile_bit
}

// A ticket's number has been given out, but it names no cell now.
pub spec fn Shelves.is_gone(self, memory: [u8], ticket: Ticket) -> Bool {
  ticket.serial <= @last_serial and not @has(memory, ticket)
}

// Whether a ticket names this cell, which may be shorter than its shelf.
pub spec fn Shelves.holds(
  self,
  memory: [u8],
  ticket: Ticket,
  x: Int,
  y: Int,
  width: Int,
  height: Int,
) -> Bool {
  (area, r) = (@floor(memory), ticket.record)
  @has(memory, ticket)
    and x == area.start(r)
    and x + width == area.end(r)
    and y == area.top(r)
    and height <= area.shelf_height(r)
}

// Every ticket but one names what it did before, and is a tile if it was.
pub spec fn Shelves.keeps_others(
  self,
  memory: [u8],
  before: Shelves,
  was: [u8],
  changed: Ticket,
) -> Bool {
  (now, then) = (@floor(memory), before.floor(was))
  @last_serial >= before.last_serial and every other: Ticket {
    r = other.record
    other == changed
      or (@has(memory, other) == before.has(was, other)
        and (not @has(memory, other)
          or (now.start(r) == then.start(r)
            and now.end(r) == then.end(r)
            and now.top(r) == then.top(r)
            and now.shelf_height(r) == then.shelf_height(r)
            and @is_tile(memory, other) == before.is_tile(was, other))))
  }
}

pub spec fn Shelves.request(self, width: Int, height: Int) -> Request {
  Request { width, height, max_waste_percent: @max_waste_percent }
}

spec fn Shelves.is_roomy(self, set: Int, r: Int, size: Int) -> Bool {
  @index.model().set(r) == set and @index.model().size(r) >= size
}

// The set has a gap that's wide enough, and any such gap would be the right place for the cell.
spec fn Shelves.is_ready(
  self,
  memory: [u8],
  was: Floor,
  set: Int,
  width: Int,
  height: Int,
) -> Bool {
  area = @floor(memory)
  @has_lists(memory)
    and has_shelves(area)
    and are_counted(area, @tables(memory).sets)
    and set < @index.layout().set_count
    and keeps_cells(area, was, 0)
    and count_of(area, cells) == count_of(was, cells)
    and fits(was, width, height)
    and (any r: u32 { @is_roomy(set, r, width) })
    and every r: u32 {
      if @is_roomy(set, r, width) { is_good_host(area, was, @request(width, height), r) }
    }
}

spec fn is_good_host(area: Floor, was: Floor, request: Request, r: Int) -> Bool {
  area.is_across(r)
    and area.shelf_height(r) >= request.height
    and are_occupied(area, r)
    and is_best_place(was, request, area.end(r), area.top(r))
}

spec fn are_around(area: Floor, before: Gap, after: Gap, size: Int) -> Bool {
  area.is_block(after.record)
    and before.record == area.previous(after.record)
    and before.size == area.gap(before.record)
    and after.size == area.gap(after.record)
    and size == area.start(area.next(after.record)) - area.end(before.record)
}

spec fn Shelves.can_link(self, memory: [u8]) -> Bool {
  @has_pool() and @index.layout().end <= memory.size
}

// The blocks have become `area`, and the index hasn't been touched.
spec fn Shelves.is_relinked(self, memory: [u8], before: Shelves, was: [u8], area: Floor) -> Bool {
  @keeps_serials(memory, before, was)
    and @index == before.index
    and @has_pool()
    and @floor(memory) == area
    and @tables(memory) == Tables { ..before.tables(was), blocks: @tables(memory).blocks }
}

spec fn is_only_cell(area: Floor, height: Int, left: Gap, right: Gap) -> Bool {
  area.is_cell(right.record)
    and height == area.shelf_height(right.record)
    and are_around(area, left, right, area.width)
}

// There's a new shelf below `above`, and the other shelves' gaps and cells are as they were.
spec fn is_cut(now: Floor, was: Floor, above: Int, edge: Int, height: Int) -> Bool {
  keeps_cells(now, was, 0)
    and count_of(now, cells) == count_of(was, cells)
    and was.list(above) == top_edge
    and was.gap(above) >= height
    and now.is_across(edge)
    and now.end(edge) == 0
    and now.top(edge) == was.end(above)
    and now.shelf_height(edge) == height
    and every r: u32 {
      if now.is_across(r) and r != edge {
        was.is_across(r) and now.gap(r) == was.gap(r) and now.shelf_height(r) == was.shelf_height(r)
      }
    }
}

spec fn is_added(now: Floor, was: Floor, request: Request, cell: Int) -> Bool {
  now.is_cell(cell)
    and not was.is_cell(cell)
    and keeps_cells(now, was, cell)
    and count_of(now, cells) == count_of(was, cells) + 1
    and now.end(cell) == now.start(cell) + request.width
    and now.shelf_height(cell) >= request.height
    and is_best_place(was, request, now.start(cell), now.top(cell))
}

spec fn is_removed(now: Floor, was: Floor, cell: Int) -> Bool {
  not now.is_cell(cell)
    and keeps_cells(now, was, cell)
    and count_of(now, cells) == count_of(was, cells) - 1
}

proof fn starts_as_zeros(index: GapIndex, memory: [u8]) {
  require every byte in memory { byte == 0 }

  tables = index.tables(memory)
  claim is_zeros(tables.serial),
    is_zeros(tables.blocks.end),
    is_zeros(tables.blocks.shelf_height),
    is_zeros(tables.widest)
  claim is_zeros(tables.bins.word),
    is_zeros(tables.bins.root),
    is_zeros(tables.bins.child),
    is_zeros(tables.bins.previous_equal),
    is_zeros(tables.bins.next_equal)
  claim is_zeros(tables.sets.height),
    is_zeros(tables.sets.shelf_count),
    is_zeros(tables.sets.set_number),
    is_zeros(Column {})

  layout.zeros_read_as_zeros(index.layout(), memory, :serial)
  layout.zeros_read_as_zeros(index.layout(), memory, :end)
  layout.zeros_read_as_zeros(index.layout(), memory, :shelf_height)
  layout.zeros_read_as_zeros(index.layout(), memory, :widest)
  layout.zeros_read_as_zeros(index.layout(), memory, :word)
  layout.zeros_read_as_zeros(index.layout(), memory, :root)
  layout.zeros_read_as_zeros(index.layout(), memory, :child)
  layout.zeros_read_as_zeros(index.layout(), memory, :previous_equal)
  layout.zeros_read_as_zeros(index.layout(), memory, :next_equal)
  layout.zeros_read_as_zeros(index.layout(), memory, :height)
  layout.zeros_read_as_zeros(index.layout(), memory, :shelf_count)
  layout.zeros_read_as_zeros(index.layout(), memory, :set_number)
}

proof fn after_cutting(was: Floor, cut: Floor, above: u32, shelf: u32, height: u16) {
  require was.has_lists(),
    was.list(above) == top_edge,
    cut == was.split(above, height),
    shelf == was.roles.pool.next()
  claim cut.is_shelf(shelf), height == cut.end(shelf) - cut.start(shelf)
  claim every r: u32 {
    if cut.is_across(r) {
      1 <= cut.shelf_height(r) <= 65_535 and count_of(was, cut.shelf_height(r)) >= 1
    }
  } by {
    is_counted(was, r)
  }
}

proof fn after_opening(
  was: Floor,
  cut: Floor,
  now: Floor,
  above: u32,
  shelf: u32,
  edge: u32,
  height: u16,
) {
  require was.has_lists(),
    has_shelves(was),
    are_occupied(was, 0),
    was.has_a_spare(),
    cut.has_a_spare(),
    was.list(above) == top_edge,
    1 <= height <= was.gap(above)
  require cut == was.split(above, height),
    shelf == was.roles.pool.next(),
    now == cut.opened(shelf),
    edge == cut.roles.pool.next()
  claim has_shelves(now),
    are_occupied(now, edge),
    shelving.recounts(now, was, 0, height, 1),
    is_cut(now, was, above, edge, height)

  next_record(was)
  floors.splitting(was, cut, above, height)
  floors.opening(cut, now, shelf)
  shelving.adding_a_shelf(was, cut, now, above, shelf, edge, height)
}

proof fn after_adding(
  first: Floor,
  was: Floor,
  now: Floor,
  request: Request,
  host: u32,
  cell: u32,
) {
  require was.has_lists(),
    has_shelves(was),
    was.has_a_spare(),
    is_good_host(was, first, request, host),
    1 <= request.width <= 65_535
  require keeps_cells(was, first, 0),
    not first.is_cell(0),
    count_of(was, cells) == count_of(first, cells)
  require now == was.split(host, request.width), cell == was.roles.pool.next()
  claim has_shelves(now),
    are_occupied(now, 0),
    shelving.recounts(now, was, 1, 0, 0),
    is_added(now, first, request, cell)

  shelving.adding_a_cell(was, now, host, cell, u16(request.width))
}

proof fn listed(listing: Listing, area: Floor, r: u32) {
  require listing.matches(area)
  claim listing.matches_at(area, r)
}

proof fn all_listed(listing: Listing, area: Floor) {
  require every r: u32 { listing.matches_at(area, r) }
  claim listing.matches(area)
}

// A gap that the index has is a real one, in a shelf of its set's height.
spec fn Shelves.indexes(self, memory: [u8], r: Int) -> Bool {
  (area, model, sets) = (@floor(memory), @index.model(), @tables(memory).sets)
  @listing(memory).matches_at(area, r)
    and (model.size(r) <= 0
      or (sets.height.at(model.set(r)) == area.shelf_height(r)
        and (model.set(r) == empty_shelves) == (area.list(r) == top_edge)
        and area.list(r) >= top_edge
        and area.is_across(r) == (area.shelf_height(r) != 0)))
}

proof fn in_the_index(shelves: Shelves, memory: [u8], r: u32) {
  require shelves.has_lists(memory)
  require are_counted(shelves.floor(memory), shelves.tables(memory).sets)
  claim shelves.indexes(memory, r)

  is_counted(shelves.floor(memory), r)
}

proof fn all_in_the_index(shelves: Shelves, memory: [u8]) {
  require shelves.has_lists(memory)
  require are_counted(shelves.floor(memory), shelves.tables(memory).sets)
  claim every r: u32 { shelves.indexes(memory, r) } by { in_the_index(shelves, memory, r) }
}

proof fn listing_a_split(
  listing: Listing,
  was: Floor,
  now: Floor,
  host: u32,
  block: u32,
  size: u16,
) {
  taken = listing.sizes.put(host, 0)
  set = listing.set_numbers.at(was.shelf_height(host))
  changed = Listing {
    ..listing,
    sizes: taken.put(block, was.gap(host) - size),
    sets: listing.sets.put(block, set),
  }

  require listing.matches(was),
    was.has_lists(),
    was.has_a_spare(),
    was.list(host) != 0,
    1 <= size <= was.gap(host)
  require now == was.split(host, size), block == was.roles.pool.next()

  claim now.has_lists(),
    agree(taken, now.blocks, now.record_count),
    changed.matches(now),
    taken.at(block) <= 0

  floors.splitting(was, now, host, size)
  next_record(was)
  listed(listing, was, block)
  prove every r: u32 { changed.matches_at(now, r) } by { listed(listing, was, r) }
}

proof fn listing_an_edge(
  listing: Listing,
  numbers: Column,
  was: Floor,
  now: Floor,
  shelf: u32,
  edge: u32,
  height: u16,
) {
  changed = Listing {
    sizes: listing.sizes.put(edge, was.width),
    sets: listing.sets.put(edge, numbers.at(height)),
    set_numbers: numbers,
  }

  require listing.matches(was),
    was.has_lists(),
    was.has_a_spare(),
    was.is_shelf(shelf),
    height == was.end(shelf) - was.start(shelf)
  require now == was.opened(shelf), edge == was.roles.pool.next()
  require every r: u32 {
    if was.list(r) != 0 {
      numbers.at(was.shelf_height(r)) == listing.set_numbers.at(was.shelf_height(r))
    }
  }

  claim now.has_lists(),
    agree(listing.sizes, now.blocks, now.record_count),
    changed.matches(now),
    listing.sizes.at(edge) <= 0

  floors.opening(was, now, shelf)
  next_record(was)
  prove every r: u32 { changed.matches_at(now, r) } by { listed(listing, was, r) }
}

proof fn listing_a_merge(listing: Listing, was: Floor, host: u32, block: u32, size: u16) {
  now = was.unlinked(block)
  set = listing.set_numbers.at(was.shelf_height(host))
  changed = Listing {
    ..listing,
    sizes: listing.sizes.put(host, removed).put(block, removed).put(host, size),
    sets: listing.sets.put(host, set),
  }

  require listing.matches(was),
    was.has_lists(),
    was.is_block(block),
    host == was.previous(block),
    size == was.start(was.next(block)) - was.end(host)

  claim now.has_lists(), changed.matches(now)

  floors.unlinking(was, now, host, block)
  at_block(was, block)
  prove every r: u32 { changed.matches_at(now, r) } by { listed(listing, was, r) }
  all_listed(changed, now)
}

proof fn unlisting_a_shelf(
  listing: Listing,
  before: Sets,
  after: Sets,
  was: Floor,
  now: Floor,
  edge: u32,
  cell: u32,
) {
  changed = Listing {
    ..listing,
    sizes: listing.sizes.put(edge, removed).put(cell, removed),
    set_numbers: after.set_number,
  }

  require listing.matches(was),
    listing.set_numbers == before.set_number,
    before.set_number.at(0) == after.set_number.at(0)
  require are_counted(was, before), has_one_fewer(after, before, was.shelf_height(cell))
  require was.has_lists(),
    was.is_cell(cell),
    edge == was.previous(cell),
    was.list(cell) == edge,
    was.next(cell) == 0
  require now == was.unlinked(cell).given_back(edge)

  claim now.has_lists(),
    changed.matches(now),
    are_counted(now, after),
    count_of(now, cells) == count_of(was, cells) - 1

  shelving.emptying_a_shelf(was, now, edge, cell)
  prove are_counted(now, after)
  prove every r: u32 { changed.matches_at(now, r) } by {
    listed(listing, was, r)
    is_counted(now, r)
  }
}

proof fn both_are_listed(shelves: Shelves, memory: [u8], before: Gap, after: Gap, size: u16) {
  area = shelves.floor(memory)
  set = shelves.tables(memory).sets.set_number.at(area.shelf_height(after.record))

  require shelves.has_lists(memory), are_around(area, before, after, size)

  claim shelves.index.can_use(memory, set),
    shelves.index.has_both(set, before, after),
    size >= max(before.size, after.size)
  claim area.shelf_height(before.record) == area.shelf_height(after.record),
    area.next(after.record) < area.record_count

  at_block(area, before.record)
  at_block(area, after.record)
  listed(shelves.listing(memory), area, before.record)
}

proof fn still_occupied(area: Floor, edge: Int) {
  require are_occupied(area, 0)
  claim are_occupied(area, edge)
}

proof fn names_a_cell(shelves: Shelves, memory: [u8], ticket: Ticket) {
  require shelves.is_right(memory)
  claim if shelves.has(memory, ticket) {
    shelves.floor(memory).is_cell(ticket.record)
      and ticket.record < shelves.first_fresh
      and ticket.serial <= shelves.last_serial
  }
}

// A new cell gets the next number, a tile keeps its own, and a freed one gets 0.
proof fn renumbering(was: Floor, now: Floor, serials: Column, last: Int, cell: u32, number: Int) {
  require are_numbered(was, serials, last),
    keeps_cells(now, was, cell),
    now.is_cell(cell) == (number % tile_bit != 0)
  claim are_numbered(now, serials.put(cell, number), max(last, number % tile_bit))
  claim every r: u32 { (serials.at(r) % tile_bit != 0) == was.is_cell(r) }
}

// With no cells, the serial numbers can carry on from anywhere.
proof fn none_are_numbered(shelves: Shelves, memory: [u8], last: u64) {
  (area, serials) = (shelves.floor(memory), shelves.tables(memory).serial)

  require shelves.is_right(memory), shelves.cell_count(memory) == 0

  claim are_numbered(area, serials, last), every r: u32 { serials.at(r) % tile_bit == 0 }

  prove every r: u32 { not area.is_cell(r) }
}

// Tickets for different cells, as many as there are cells, include every cell's ticket.
pub proof fn has_every_ticket(shelves: Shelves, memory: [u8], tickets: [Ticket], other: Ticket) {
  require shelves.is_right(memory), tickets.size == shelves.cell_count(memory)
  require tickets.all_distinct(ticket => ticket.record)
  require shelves.has(memory, other), every ticket in tickets { shelves.has(memory, ticket) }
  claim tickets.has(other)

  shelving.none_left_out(
    shelves.floor(memory),
    tickets.map(ticket => Int(ticket.record)),
    other.record,
  )
}

pub proof fn is_inside(
  shelves: Shelves,
  memory: [u8],
  ticket: Ticket,
  x: Int,
  y: Int,
  width: Int,
  height: Int,
) {
  require shelves.is_right(memory), shelves.holds(memory, ticket, x, y, width, height)
  claim 0 <= x <= shelves.width - width, 0 <= y <= shelves.height - height

  rules.cells_are_inside(shelves.floor(memory), ticket.record)
}

pub spec fn Shelves.are_apart(self, memory: [u8], first: Ticket, second: Ticket) -> Bool {
  (area, a, b) = (@floor(memory), first.record, second.record)
  area.end(a) <= area.start(b)
    or area.end(b) <= area.start(a)
    or area.top(a) + area.shelf_height(a) <= area.top(b)
    or area.top(b) + area.shelf_height(b) <= area.top(a)
}

pub proof fn never_overlap(shelves: Shelves, memory: [u8], a: Ticket, b: Ticket) {
  require shelves.is_right(memory), shelves.has(memory, a), shelves.has(memory, b), a != b
  claim shelves.are_apart(memory, a, b)

  rules.cells_are_apart(shelves.floor(memory), a.record, b.record)
}

pub proof fn everything_fits(shelves: Shelves, memory: [u8], width: Int, height: Int) {
  require shelves.is_right(memory)
  claim if shelves.cell_count(memory) == 0 and height <= shelves.height {
    fits(shelves.floor(memory), width, height)
  }

  if shelves.cell_count(memory) == 0 and height <= shelves.height {
    rules.all_space_comes_back(shelves.floor(memory), width, height)
  }
}

// The reserved rows have at least the record that's never used.
pub proof fn has_a_record(shelves: Shelves, memory: [u8]) {
  require shelves.is_right(memory)
  claim memory.size >= records.record_size
}
