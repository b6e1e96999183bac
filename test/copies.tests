// A search may branch by copying its grid, in place of undoing edits.

import tasks

import gridprint { Grid, Orientation }

import ./helpers/model { Choices, kind_of, rules_of }

// Makes copies of a grid and edits each once. It's stopped if they take over 20 KB apiece.
fn branch_within_limit(grid: Grid, count: Size) {
  tasks.isolated(limits: tasks.Limits { memory: count * 20_000 }, () => {
    var branches = List.filled(count, grid)
    for edit branch in branches { branch.set(0, 0, kind_of('#')) }
    expect branches.all(branch => branch.edit_count() == grid.edit_count() + 1)
  })
}

test "the copies of a grid that has been edited a lot stay small" {
  var grid = Grid(rules_of(Orientation.all, :both), 15, 15)
  for _ in 0..each(0, 3148, 3149, 3150) {
    grid.set(0, 0, kind_of('#'))
    grid.undo()
  }

  branch_within_limit(grid, 100)
}

type SmallSide = Int where 4 <= it <= 7

test "copies stay small after any number of edits" (
  choices: Choices,
  width: SmallSide,
  height: SmallSide,
) {
  var grid = Grid(choices.rules(), width, height)
  for number in 0..grid.cells.size * grid.rules.kinds.count() {
    branch_within_limit(grid, 4)
    grid.set(number % width, number / width % height, kind_of('>'))
    if number % 3 == 0 { grid.forget_history() } else { grid.undo() }
  }
}
