// The rectangle of a grid that its fingerprint describes.

// The part of a grid that's compared. Along an axis where shifts are allowed, it just covers the
// filled cells, and is empty if there are none. Along any other axis, it covers the whole grid.
pub data Frame { x: Size, y: Size, width: Size, height: Size }

// Each comparison tests both ends, since a negative distance wraps to a huge one.
internal inline fn Frame.has(self, x: Size, y: Size) -> Bool {
  u64.wrap(x - @x) < u64(@width) and u64.wrap(y - @y) < u64(@height)
}

internal fn Frame.has_on_edge(self, x: Size, y: Size) -> Bool {
  x == @x or x == @x + @width - 1 or y == @y or y == @y + @height - 1
}

// Returns the smallest frame that holds this one and a cell.
internal inline fn Frame.covering(self, x: Size, y: Size) -> Frame {
  (left, right) = if @width == 0 { (x, x + 1) } else { (min(@x, x), max(@x + @width, x + 1)) }
  (top, bottom) = if @height == 0 { (y, y + 1) } else { (min(@y, y), max(@y + @height, y + 1)) }
  Frame { x: left, y: top, width: right - left, height: bottom - top }
}
