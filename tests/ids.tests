// Several atlases, and the ids that tell their pictures apart.
import atlas { Atlas, AtlasId, Options, Picture }

fn small_atlas(id: AtlasId, padding: Int = 1) -> Atlas {
  Atlas(Options { width: 256, height: 256, max_pictures: 50, padding, id })
}

fn corner(picture: Picture) -> (Int, Int) { (picture.x, picture.y) }

test "an id marks an atlas's pictures, and changes nothing else" {
  options = Options { width: 1024, height: 1024, max_pictures: 2000 }
  var unnamed = Atlas(options), named = Atlas(Options { ..options, id: 4_294_967_295 })
  expect unnamed.usable_height == 991 and named.usable_height == 991

  firsts = List.filled_by(2000, _ => unnamed.place(16, 16))
  seconds = List.filled_by(2000, _ => named.place(16, 16))
  expect firsts.map(corner) == seconds.map(corner) and corner(firsts[1999]) == (703, 631)
  expect firsts.all(picture => picture.atlas_id == 0)
  expect seconds.all(picture => picture.atlas_id == 4_294_967_295)
  expect not firsts.any(picture => seconds.has(picture))

  for picture in firsts { unnamed.draw(picture, [u8(7); 1024]) }
  for picture in seconds { named.draw(picture, [u8(7); 1024]) }
  expect unnamed.pixels() == named.pixels()
}

test "a copy of an atlas keeps its id and its pictures" {
  var original = small_atlas(3)
  coin = original.place(16, 16)
  var twin = copy original
  expect twin.has(coin)
  twin.free(coin)
  expect original.has(coin) and not twin.has(coin)
  expect twin.place(16, 16).atlas_id == 3
}

test "an id is from 0 to 4,294,967,295" {
  expect AtlasId.of(0) == 0 and AtlasId.of(4_294_967_295) == 4_294_967_295
  expect AtlasId.of(each(-1, 4_294_967_296)) is none
}
