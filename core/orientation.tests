// Follows the second cell in the top row of a grid that's 5 wide and 3 high.
fn landing(orientation: Orientation) -> (Int, Int) { orientation.position(1, 0, 5, 3) }

test landing {
  :identity        => (1, 0)
  :rotate_90       => (2, 1)
  :rotate_180      => (3, 2)
  :rotate_270      => (0, 3)
  :flip_left_right => (3, 0)
  :flip_up_down    => (1, 2)
  :transpose       => (0, 1)
  :anti_transpose  => (2, 3)
}

expect Orientation.rotate_90.dimensions(5, 3) == (3, 5)
expect Orientation.rotate_90.inverse() == :rotate_270

test "the order of two turns matters" {
  expect Orientation.rotate_90.then(:flip_left_right) == :transpose
  expect Orientation.flip_left_right.then(:rotate_90) == :anti_transpose
}
