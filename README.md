# atlas
A Stet package that carves rectangles for glyphs and sprites from one pixel buffer.
