test "a wrong suggestion neither hides a match nor allows another turn" {
  var kinds = Kinds()
  (a, b) = (kinds.add(:plain), kinds.add(:plain))
  (cells, rotated_cells) = ([a, b, 0, 0, 0, 0], [0, a, 0, b, 0, 0])
  from = Pattern { cells, stride: 3, width: 3, height: 2 }
  to = Pattern { cells: rotated_cells, stride: 2, width: 2, height: 3 }
  likely = each(Orientation.all)
  expect find_turn(Rules(kinds, Orientation.all, :fixed), from, to, likely) == :rotate_90
  expect find_turn(Rules(kinds, [:transpose], :fixed), from, to, likely) is none
}
