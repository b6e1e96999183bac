// The eight ways to rotate or reflect a grid. x counts to the right, and y counts down.

// A grid's width or height. At this limit, a square grid is as large as a list can be.
pub type Side = Int where 1 <= it <= 1 << 24

// A cell's position in a grid's list, which goes row by row.
pub type Cell = Int where 0 <= it < 1 << 48

// Each orientation reverses some of the axes, and then may swap the two. Rotations are clockwise.
pub table Orientation | reverses_x: Bool | reverses_y: Bool | swaps_axes: Bool {
  identity            | false            | false            | false
  rotate_90           | false            | true             | true
  rotate_180          | true             | true             | false
  rotate_270          | true             | false            | true
  flip_left_right     | true             | false            | false
  flip_up_down        | false            | true             | false
  transpose           | false            | false            | true
  anti_transpose      | true             | true             | true
}

// Returns where the cell (x, y) lands when a grid of this size is turned.
pub fn Orientation.position(self, x: Int, y: Int, width: Int, height: Int) -> (Int, Int) {
  across = if @reverses_x { width - 1 - x } else { x }
  down = if @reverses_y { height - 1 - y } else { y }
  if @swaps_axes { (down, across) } else { (across, down) }
}

// Returns what a step of this many cells to the right and down becomes when its grid is turned.
internal spec fn Orientation.step(self, right: Int, down: Int) -> (Int, Int) {
  (x, y) = (if @reverses_x { -right } else { right }, if @reverses_y { -down } else { down })
  if @swaps_axes { (y, x) } else { (x, y) }
}

// Returns a grid's width and height after it's turned.
pub fn Orientation.dimensions(self, width: Int, height: Int) -> (Int, Int) {
  if @swaps_axes { (height, width) } else { (width, height) }
}

// Returns the orientation that has the effect of this one followed by `next`.
pub fn Orientation.then(self, next: Orientation) -> Orientation {
  next_reverses_x = if @swaps_axes { next.reverses_y } else { next.reverses_x }
  next_reverses_y = if @swaps_axes { next.reverses_x } else { next.reverses_y }
  from_parts(
    @reverses_x != next_reverses_x,
    @reverses_y != next_reverses_y,
    @swaps_axes != next.swaps_axes,
  )
}

// Returns the orientation that undoes this one.
pub fn Orientation.inverse(self) -> Orientation {
  claim @then(result) == :identity and result.then(self) == :identity

  if @swaps_axes { from_parts(@reverses_y, @reverses_x, true) } else { self }
}

// Returns `self.then(other.inverse())`. It's looked up, since their branches are hard to predict.
internal inline fn Orientation.then_undo(self, other: Orientation) -> Orientation {
  differences[Int(self)][Int(other)]
}

const differences = all_differences()

fn all_differences() -> [[Orientation; 8]; 8] {
  var out = [[Orientation.identity; 8]; 8]
  for first in Orientation.all {
    for second in Orientation.all { out[Int(first)][Int(second)] = first.then(second.inverse()) }
  }

  out
}

table from_parts(reverses_x: Bool, reverses_y: Bool, swaps_axes: Bool) -> Orientation {
  false | false | false => :identity
  false | true  | true  => :rotate_90
  true  | true  | false => :rotate_180
  true  | false | true  => :rotate_270
  true  | false | false => :flip_left_right
  false | true  | false => :flip_up_down
  false | false | true  => :transpose
  true  | true  | true  => :anti_transpose
}

// Turning a grid twice puts each cell where the combined orientation does.
pub proof fn turns_combine(
  first: Orientation,
  second: Orientation,
  x: Int,
  y: Int,
  width: Side,
  height: Side,
) {
  require 0 <= x < width, 0 <= y < height

  spec cell = first.position(x, y, width, height)
  spec size = first.dimensions(width, height)

  claim 0 <= cell.0 < size.0 and 0 <= cell.1 < size.1
  claim second.position(cell.0, cell.1, size.0, size.1)
    == first.then(second).position(x, y, width, height)
}
