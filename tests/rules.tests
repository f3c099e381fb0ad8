// Runs an atlas beside the plain version, and checks the rules in NOTES.md at every step.
import atlas { Atlas, AtlasId, Dimensions, Options, Picture, UnknownPicture }
import random
import ./plain { Area, Plain, overlap, turns }
import ./readback { looks, looks_in }

type Trial {
  real: Atlas,
  plain: Plain,
  // What the usable rows should hold, if nothing but drawing ever changes them.
  canvas: List<u8>,
  live: List<Picture> = [],
  freed: List<Picture> = [],
}

fn Trial.new(options: Options) -> Trial {
  real = Atlas(options)
  plain = Plain {
    width: options.width,
    height: real.usable_height,
    max_waste_percent: options.max_waste_percent,
  }

  Trial {
    real,
    plain,
    canvas: List.filled(real.usable_height * options.width * options.bytes_per_pixel, u8(0)),
  }
}

fn Trial.bordered(self, side: Int) -> Int { max(1, side + 2 * @real.options.padding) }

fn Trial.area_of(self, picture: Picture) -> Area {
  padding = @real.options.padding
  Area {
    x: picture.x - padding,
    y: picture.y - padding,
    width: @bordered(picture.width),
    height: @bordered(picture.height),
  }
}

fn Trial.place(edit self, width: Size, height: Size, as_tile: Bool = false) {
  corners = @plain.best_corners(@bordered(width), @bordered(height))
  if @bordered(width) > @plain.width or @bordered(height) > @plain.height {
    expect @real.place(width, height) fails :too_large
  } else if @live.size == @real.options.max_pictures {
    expect @real.place(width, height) fails :too_many_pictures
  } else if corners.is_empty() {
    expect @real.place(width, height) fails :no_room
  } else {
    picture = @real.place(width, height)
    area = @area_of(picture)
    expect picture.width == width and picture.height == height
    expect picture.atlas_id == @real.options.id
    expect 0 <= area.x and area.x + area.width <= @real.options.width
    expect 0 <= area.y and area.y + area.height <= @real.usable_height
    expect not @plain.areas.any(other => overlap(area, other))
    expect corners.has((area.x, area.y))
    @plain.add(area)
    @live.push(picture)
    @draw(picture, as_tile)
  }

  expect @real.picture_count == @live.size
}

fn Trial.draw(edit self, picture: Picture, as_tile: Bool = false) {
  pixel_size = @real.options.bytes_per_pixel
  var rng = random.new(@live.size + @freed.size)
  pixels = rng.bytes(picture.width * picture.height * pixel_size)
  if as_tile { @real.draw_tile(picture, pixels) } else { @real.draw(picture, pixels) }

  padding = @real.options.padding
  for y in picture.y - padding..picture.y + picture.height + padding {
    for x in picture.x - padding..picture.x + picture.width + padding {
      is_inside = 0 <= x - picture.x < picture.width and 0 <= y - picture.y < picture.height
      edit pixel = @canvas[(y * @plain.width + x) * pixel_size..][..pixel_size]
      if is_inside or (as_tile and not pixels.is_empty()) {
        nearest_x = (x - picture.x).clamp(0, picture.width - 1)
        nearest_y = (y - picture.y).clamp(0, picture.height - 1)
        pixel.copy_from(pixels.chunk(nearest_y * picture.width + nearest_x, pixel_size))
      } else {
        pixel.fill(0)
      }
    }
  }

  expect @real.pixels().starts_with(@canvas)
}

fn Trial.draw_again(edit self, pick: Size, as_tile: Bool) {
  if not @live.is_empty() { @draw(@live[pick % @live.size], as_tile) }
}

fn Trial.free(edit self, pick: Size) {
  if @live.is_empty() { return }
  picture = @live.swap_remove(pick % @live.size)
  @real.free(picture)
  @plain.remove(@area_of(picture))
  @freed.push(picture)
}

fn Trial.free_again(edit self, pick: Size) {
  if @freed.is_empty() { return }
  expect @real.free(@freed[pick % @freed.size]) fails UnknownPicture {}
}

// Places the sizes one by one in a second trial, which a batch then has to match.
fn Trial.place_batch(edit self, sizes: [Dimensions]) {
  before = copy @real
  var single = copy self
  if sizes.any(
    size => @bordered(size.width) > @plain.width or @bordered(size.height) > @plain.height
  ) {
    expect @real.place_batch(sizes) fails :too_large
  } else if @live.size + sizes.size > @real.options.max_pictures {
    expect @real.place_batch(sizes) fails :too_many_pictures
  } else if single.place_one_by_one(sizes) is some(expected) {
    expect @real.place_batch(sizes) == expected and @real.pixels().starts_with(@canvas)
    (@plain, @live) = (single.plain, single.live)
    for picture in expected { @draw(picture) }
    return
  } else {
    expect @real.place_batch(sizes) fails :no_room
  }

  expect @real.pixels() == before.pixels() and @real.picture_count == before.picture_count
}

// Returns the pictures in the list's order, or none if one finds no room in its turn.
fn Trial.place_one_by_one(edit self, sizes: [Dimensions]) -> List<Picture>? {
  var placed = Map<Int, Picture>()
  for at in turns(sizes.map(size => (size.width, size.height))) {
    count = @live.size
    @place(sizes[at].width, sizes[at].height)
    placed[at] = try @live.get(count)
  }

  List.filled_by(sizes.size, at => placed[at])
}

// The layout has to match a new atlas's, and each picture has to take its bytes with it.
fn Trial.repack(edit self, seed: Int) {
  var rng = random.new(seed), fresh = Trial(@real.options)
  rng.shuffle(edit @live)
  before = copy @real
  sizes = @live.map(picture => Dimensions { width: picture.width, height: picture.height })
  expected = fresh.place_one_by_one(sizes) else {
    expect @real.repack(@live) fails :no_room
    expect @real.pixels() == before.pixels() and @live.all(picture => @real.has(picture))
    return
  }

  replacements = @real.repack(@live)
  expect replacements.map(picture => @area_of(picture))
    == expected.map(picture => @area_of(picture))
  expect replacements.map(picture => Dimensions { width: picture.width, height: picture.height })
    == sizes
  expect replacements.all(picture => picture.atlas_id == @real.options.id)
  for at, picture in replacements {
    // Every picture has been drawn, so its border has to come along too.
    expect looks(@real, picture) == looks_in(@canvas, @real.options, @live[at])
  }

  @freed.extend(@live)
  expect not @freed.any(picture => @real.has(picture))
  expect @real.picture_count == @live.size
  (@plain, @live) = (fresh.plain, replacements)
  @canvas = copy @real.pixels()[..@canvas.size]
}

// Frees everything, and then fills the usable area with one picture.
fn Trial.finish(edit self, seed: Int) {
  var rng = random.new(seed)
  while not @live.is_empty() { @free(rng.below(@live.size)) }

  padding = @real.options.padding
  @place(@real.options.width - 2 * padding, @real.usable_height - 2 * padding)
  expect @live.size == 1
}

type Length = Int where 0 <= it <= 50
type SmallPadding = Int where 0 <= it <= 3

type Step =
  | place(Length, Length)
  | draw_again(u8, Bool)
  | free(u8)
  | free_again(u8)
  | place_batch(List<(Length, Length)>)
  | repack(u8)

test "any steps keep the rules" (
  steps: List<Step>,
  padding: SmallPadding,
  max_waste_percent: u16?,
  id: AtlasId,
) {
  var trial =
    Trial(Options { width: 48, height: 80, max_pictures: 12, padding, max_waste_percent, id })
  for step in steps {
    match step {
      :place(width, height) => trial.place(width, height)
      :draw_again(pick, as_tile) => trial.draw_again(pick, as_tile)
      :free(pick) => trial.free(pick)
      :free_again(pick) => trial.free_again(pick)
      :repack(seed) => trial.repack(seed)
      :place_batch(sizes) =>
        trial.place_batch(sizes.map(((width, height)) => Dimensions { width, height }))
    }
  }

  trial.finish(steps.size)
}

test "a picture of any size changes only its own rectangle and border, over what was there" {
  (padding, bytes_per_pixel) = (each(0, 1, 2), each(1, 3, 4))
  var trial = Trial(Options { width: 64, height: 100, max_pictures: 1, padding, bytes_per_pixel })
  for width in 0..4 {
    for height in 0..4 {
      for as_tile in [false, true] {
        trial.place(10, 10)
        trial.draw_again(0, as_tile: true)
        trial.free(0)
        trial.place(width, height, as_tile)
        trial.free(0)
      }
    }
  }
}

// Fills the atlas and drains it by turns, so that shelves are cut, worn into gaps and joined.
fn churn(options: Options, widest: Int, tallest: Int, seed: Int) {
  var trial = Trial(options), rng = random.new(seed)
  for step in 0..1200 {
    if rng.chance(if step % 400 < 250 { 0.8 } else { 0.25 }) {
      trial.place(rng.between(0, widest), rng.between(0, tallest))
    } else {
      trial.free(rng.below(1000))
      trial.free_again(rng.below(1000))
    }
  }

  trial.finish(seed)
}

test "glyphs that come and go keep the rules" {
  max_waste_percent = each(some(u16(0)), some(u16(50)), none)
  padding = each(0, 1)
  churn(
    Options { width: 128, height: 160, max_pictures: 150, padding, max_waste_percent },
    24,
    20,
    padding,
  )
}

test "the rules hold when the records are all in use" {
  (widest, tallest) = each((3, 3), (64, 2), (10, 12))
  churn(Options { width: 64, height: 100, max_pictures: 20, padding: 0 }, widest, tallest, 2)
}

test "the rules hold at the widest and the tallest that an atlas can be" {
  widest = Options { width: 65_535, height: 12, max_pictures: 200, bytes_per_pixel: 1 }
  churn(widest, 3000, 2, 3)
  tallest = Options { width: 12, height: 65_535, max_pictures: 200, bytes_per_pixel: 1 }
  churn(tallest, 5, 2000, 4)
}

test "levels that are loaded in batches keep the rules" {
  (padding, max_waste_percent) = (each(0, 1), each(some(u16(50)), none))
  var trial =
    Trial(Options { width: 64, height: 100, max_pictures: 40, padding, max_waste_percent })
  var rng = random.new(padding)
  for _ in 0..60 {
    // There are few sizes, so that many tie.
    trial.place_batch(List.filled_by(rng.below(16), _ => Dimensions {
      width: 6 * rng.below(5),
      height: 5 * rng.below(5),
    }))

    for _ in 0..rng.below(10) { trial.free(rng.below(1000)) }
    trial.free_again(rng.below(1000))
  }

  trial.finish(1)
}

test "a ragged atlas that's repacked keeps the rules" {
  (padding, bytes_per_pixel) = each((0, 1), (1, 4), (2, 3))
  var trial =
    Trial(Options { width: 90, height: 130, max_pictures: 40, padding, bytes_per_pixel, id: 5 })
  var rng = random.new(padding)
  for round in 0..40 {
    for _ in 0..rng.below(10) { trial.free(rng.below(1000)) }
    for _ in 0..rng.below(25) { trial.place(rng.below(45), rng.below(20)) }
    for pick in 0..round % 12 { trial.draw_again(round * pick, as_tile: pick % 3 != 0) }
    trial.repack(round)
  }

  trial.finish(1)
}
