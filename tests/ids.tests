// Several atlases, and the ids that tell their pictures apart.
import atlas { Atlas, AtlasId, Options, UnknownPicture, WrongSize }
import ./helpers { corner, small_atlas }

fn large_atlas(id: AtlasId) -> Atlas {
  Atlas(Options { width: 512, height: 512, max_pictures: 100, id })
}

test "an id decides which atlas has a picture, and changes nothing else" {
  options = Options { width: 1024, height: 1024, max_pictures: 2000 }
  var unnamed = Atlas(options), named = Atlas(Options { ..options, id: 4_294_967_295 })
  expect unnamed.usable_height == 991 and named.usable_height == 991

  firsts = List.filled_by(2000, _ => unnamed.place(16, 16))
  seconds = List.filled_by(2000, _ => named.place(16, 16))
  expect firsts.map(corner) == seconds.map(corner) and corner(firsts[1999]) == (703, 631)
  expect firsts.all(picture => picture.atlas_id == 0)
  expect seconds.all(picture => picture.atlas_id == 4_294_967_295)
  expect not firsts.any(picture => seconds.has(picture))
  expect firsts.all(picture => unnamed.has(picture) and not named.has(picture))
  expect seconds.all(picture => named.has(picture) and not unnamed.has(picture))

  for picture in firsts { unnamed.draw(picture, [u8(7); 1024]) }
  for picture in seconds { named.draw(picture, [u8(7); 1024]) }
  expect unnamed.pixels() == named.pixels()
}

test "a copy of an atlas keeps its id and its pictures" {
  var original = small_atlas(id: 3)
  coin = original.place(16, 16)
  var twin = copy original
  expect twin.has(coin)
  twin.free(coin)
  expect original.has(coin) and not twin.has(coin)
  expect twin.place(16, 16).atlas_id == 3
}

test "an id is from 0 to 4,294,967,295" {
  expect AtlasId.of(0) == 0 and AtlasId.of(4_294_967_295) == 4_294_967_295
  expect AtlasId.of(each(-1, 4_294_967_296)) is none
}

test "another atlas's coin isn't taken for the door that's in its place" {
  var coins = small_atlas(id: 1), doors = large_atlas(2)
  (coin, door) = (coins.place(16, 16), doors.place(16, 32))
  expect corner(coin) == (1, 1) and corner(door) == (1, 1)
  expect coin.atlas_id == 1 and door.atlas_id == 2
  doors.draw(door, [u8(7); 2048])
  before = copy doors.pixels()

  expect not doors.has(coin)
  expect doors.draw(coin, [u8(9); 1024]) fails UnknownPicture {}
  expect doors.free(coin) fails UnknownPicture {}
  expect doors.pixels() == before and doors.has(door)
  expect coins.picture_count == 1 and doors.picture_count == 1
  coins.free(coin)
}

test "another atlas's picture is unknown, even with pixels of the wrong size" {
  var coins = small_atlas(id: 1), doors = large_atlas(2)
  coin = coins.place(16, 16)
  _ = doors.place(16, 32)
  expect doors.draw(coin, [u8(9); 5]) fails UnknownPicture {}
  expect coins.draw(coin, [u8(9); 5]) fails WrongSize { expected: 1024, given: 5 }
}

test "a remade atlas refuses a picture that's left over from the old one" {
  var atlas = small_atlas(id: 1)
  leftover = atlas.place(16, 16)
  atlas = small_atlas(id: 65_537)
  picture = atlas.place(16, 16)
  expect atlas.free(leftover) fails UnknownPicture {}
  expect atlas.has(picture)
}

test "a blank picture is only drawn in its own atlas" {
  var first = small_atlas(padding: 0, id: 1), second = small_atlas(padding: 0, id: 2)
  blank = first.place(0, 0)
  expect corner(blank) == (0, 0) and corner(second.place(0, 0)) == (0, 0)
  expect second.draw(blank, []) fails UnknownPicture {}
  first.draw(blank, [])
}
