// Takes one grid through a series of pages, as a backtracking search would.
//
// A set only stays compact if a grid's recent edits tell it where the search started. So this
// guesses that start, and goes back to it before each page. The guess affects only time and space.

import ./differences { count_differences, next_difference }
import ./grid { Grid }
import ./page { Page }
import ./rules { Rules }
import ./template { max_changes }

// A cell becomes part of the start if it differed on three quarters of a round's pages.
const round_size = 128

pub type Replay {
  // Undoing all of its edits gives the start.
  pub readonly grid: Grid,
  pages_in_round: Size = 0,
  // For each cell, this counts the round's pages that differed from the start there.
  tallies: List<u8> = [0],
}

pub fn Replay.new(take rules: Rules) -> Replay {
  claim result.grid.rules == rules

  Replay { grid: Grid(rules, 1, 1) }
}

// Gives the grid this page's size and cells.
pub fn Replay.show(edit self, page: Page) {
  claim terminates
  claim @grid.rules == old @grid.rules, page.shows(@grid.layout)

  if page.width != @grid.width or page.height != @grid.height {
    self = Replay {
      grid: Grid.of(@grid.rules, page.width, page.height, page.cells),
      tallies: List.filled(page.cells.size, u8(0)),
    }

    return
  }

  @grid.undo_to(@grid.forgotten_edits)
  if @pages_in_round == round_size { @move_start(page) }
  @pages_in_round += 1

  is_new_start = count_differences(@grid.cells, page.cells) > max_changes
  var cell = next_difference(@grid.cells, page.cells, 0)
  while cell < page.cells.size {
    invariant every done in 0..cell { @grid.cells[done] == page.cells[done] }
    decreases page.cells.size - cell

    @grid.set(cell % page.width, cell / page.width, page.cells[cell])
    if is_new_start { @grid.forget_history() } else { @tallies[cell] += 1 }
    cell = next_difference(@grid.cells, page.cells, cell + 1)
  }
}

fn Replay.move_start(edit self, page: Page) {
  for cell, tally in @tallies {
    if tally > round_size * 3 / 4 {
      @grid.set(cell % page.width, cell / page.width, page.cells[cell])
    }
  }

  @grid.forget_history()
  @tallies.fill(0)
  @pages_in_round = 0
}
