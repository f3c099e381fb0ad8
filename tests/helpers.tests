// What the files of tests share. README.md says which tests go where.
import atlas { Atlas, AtlasId, Dimensions, Options, Padding, Picture, PixelSize }

// It's 256 x 256, for 50 pictures. With the defaults, it has 244 usable rows.
pub fn small_atlas(
  padding: Padding = 1,
  bytes_per_pixel: PixelSize = 4,
  max_waste_percent: u16? = 50,
  id: AtlasId = 0,
) -> Atlas {
  Atlas(Options {
    width: 256,
    height: 256,
    max_pictures: 50,
    bytes_per_pixel,
    padding,
    max_waste_percent,
    id,
  })
}

pub fn corner(picture: Picture) -> (Int, Int) { (picture.x, picture.y) }

// Places these widths and heights one by one.
pub fn place_each(edit sheet: Atlas, sizes: [(Int, Int)]) -> List<Picture> {
  sizes.map(((width, height)) => sheet.place(width, height))
}

pub fn batch(sizes: [(Int, Int)]) -> List<Dimensions> {
  sizes.map(((width, height)) => Dimensions { width, height })
}

// A picture's pixels, at four bytes each, with this in every byte.
pub fn solid(picture: Picture, byte: u8) -> List<u8> {
  List.filled(4 * picture.width * picture.height, byte)
}

pub fn row(sheet: Atlas, y: Int) -> [u8] { sheet.pixels().chunk(y, sheet.row_size()) }
