// Checks a drawing, and works out where in the buffer parts/paint.stet should write it.
part of atlas

inline fn Atlas.check_drawing(self, picture: Picture, pixels: [u8])
    fails UnknownPicture | WrongSize {
  if not @has(picture) { fail UnknownPicture {} }
  expected = picture.height * (picture.width * @options.bytes_per_pixel)
  if pixels.size != expected { fail WrongSize { expected, given: pixels.size } }
}

// Where a picture's bytes go. A blank picture with no border has an empty frame, though its cell
// isn't empty.
inline fn Atlas.frame_of(self, picture: Picture) -> (Frame, Inset) {
  proved require @holds(picture)

  proof pictures_stay_inside(self, picture)
  (padding, pixel_size) = (@options.padding, @options.bytes_per_pixel)
  frame = Frame {
    top: picture.y - padding,
    left: (picture.x - padding) * pixel_size,
    stride: @row_size(),
    size: (picture.width + 2 * padding) * pixel_size,
    rows: picture.height + 2 * padding,
  }

  inset = Inset {
    top: padding,
    lines: picture.height,
    margin: padding * pixel_size,
    line_size: picture.width * pixel_size,
  }

  (frame, inset)
}
