// Carves rectangles for glyphs and sprites from one pixel buffer.

pub module
