// Fills a tiny atlas whose pixels are letters, and prints it as pictures come and go.
import atlas { Atlas, Options, Picture }

fn add(edit sheet: Atlas, letter: u8, width: Size, height: Size) -> Picture {
  picture = sheet.place(width, height)
  sheet.draw(picture, List.filled(width * height, letter))
  picture
}

// Freeing leaves the pixels as they are, so this blanks them first to show the hole.
fn remove(edit sheet: Atlas, picture: Picture) {
  sheet.draw(picture, List.filled(picture.width * picture.height, u8(0)))
  sheet.free(picture)
}

fn show(sheet: Atlas, caption: Str) {
  Console.print(caption)
  for row in sheet.pixels().chunks(sheet.row_size()).list().first_items(15) {
    Console.print(row.map(pixel => if pixel == 0 { '.' } else { pixel }).utf8_lossy())
  }

  Console.print("")
}

fn main() {
  var sheet = Atlas(Options { width: 48, height: 160, max_pictures: 16, bytes_per_pixel: 1 })
  a = add(edit sheet, 'a', 10, 2)
  b = add(edit sheet, 'B', 20, 5)
  c = add(edit sheet, 'c', 6, 2)
  d = add(edit sheet, 'd', 12, 1)
  e = add(edit sheet, 'E', 14, 4)
  f = add(edit sheet, 'f', 8, 2)
  g = add(edit sheet, 'g', 30, 2)
  show(sheet, "Pictures of similar height share a shelf:")

  for picture in [c, d] { remove(edit sheet, picture) }
  h = add(edit sheet, 'h', 20, 2)
  show(sheet, "c and d are freed, and h takes the gap that they merged into:")

  for picture in [a, h, f, b, e] { remove(edit sheet, picture) }
  i = add(edit sheet, 'I', 24, 9)
  show(sheet, "The first two shelves are emptied and join, which makes room for I:")

  for picture in [g, i] { remove(edit sheet, picture) }
  whole = sheet.place(sheet.max_picture_width(), sheet.max_picture_height())
  Console.print(
    "With everything freed, {whole.width} x {whole.height} fits at ({whole.x}, {whole.y})."
  )
}
