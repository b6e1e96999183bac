import gridprint { Grid, Kind, Orientation, blank }

import ./helpers/model { Choices, grid_of, kind_of, picture, rules_of, symbols }

type Step = set(u8, u8) | clear(u8) | undo | undo_several(u8) | forget
type SmallSide = Int where 1 <= it <= 4

test "any edits and undos give the same as starting fresh" (
  choices: Choices,
  width: SmallSide,
  height: SmallSide,
  steps: List<Step>,
) {
  rules = choices.rules()
  var grid = Grid(rules, width, height)

  // The model has a whole copy of the cells for each state that can be returned to.
  var states = List.filled(1, List.filled(width * height, blank))
  for step in steps {
    match step {
      :set(cell, pick) => set_both(edit grid, edit states, cell, symbols[Int(pick) % symbols.size])
      :clear(cell) => set_both(edit grid, edit states, cell, '.')
      :undo => {
        expect grid.undo() == (states.size > 1)
        if states.size > 1 { states.pop() }
      }
      :undo_several(pick) => {
        count = Int(pick) % states.size
        grid.undo_to(grid.edit_count() - count)
        states.truncate(states.size - count)
      }
      :forget => {
        grid.forget_history()
        states.remove_range(0, states.size - 1)
      }
    }

    cells = states[states.size - 1]
    fresh = Grid.of(rules, width, height, cells)
    expect grid.cells == cells
    expect grid.fingerprint() == fresh.fingerprint() and grid.frame() == fresh.frame()
  }
}

fn set_both(edit grid: Grid, edit states: List<List<Kind>>, cell: u8, symbol: u8) {
  var cells = copy states[states.size - 1]
  index = Int(cell) % cells.size
  cells[index] = kind_of(symbol)
  states.push(cells)
  grid.set(index % grid.width, index / grid.width, kind_of(symbol))
}

test "the starting cells and forgotten edits can't be undone" {
  var grid = grid_of(rules_of([], :both), picture("#. .."))
  expect not grid.undo()
  grid.set(1, 0, kind_of('>'))
  grid.forget_history()
  expect not grid.undo()
  expect grid.edit_count() == 1 and grid.at(1, 0) == kind_of('>') and grid.at(0, 1) == blank
}

test "a copy of a grid goes its own way" {
  var grid = Grid(rules_of(Orientation.all, :both), 3, 3)
  grid.set(0, 0, kind_of('a'))
  before = grid.fingerprint()
  var branch = copy grid
  expect branch.undo()
  expect grid.fingerprint() == before and branch.fingerprint() != before
}
