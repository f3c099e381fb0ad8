// What parts/shelves.stet sees of a picture: a ticket, and a cell that includes the border.
part of atlas

fn Picture.ticket(self) -> Ticket { Ticket(@record, @serial) }

inline fn Atlas.cell_of(self, picture: Picture) -> Cell {
  padding = @options.padding
  Cell {
    x: picture.x - padding,
    y: picture.y - padding,
    width: cell_side(picture.width, padding),
    height: cell_side(picture.height, padding),
  }
}

// A blank picture, such as a font's space, still takes up a pixel if it has no border.
fn cell_side(side: Int, padding: Padding) -> Int {
  proved require 0 <= side <= 65_535

  max(side + 2 * padding, 1)
}

inline fn Atlas.is_too_large(self, width: Size, height: Size) -> Bool {
  width > @max_picture_width() or height > @max_picture_height()
}
