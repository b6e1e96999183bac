// Takes grids through a series of pages, as backtracking searches would.
//
// A set only stays compact if a grid's recent edits tell it where the search started. So this
// guesses that start, and goes back to it before each page. The guess affects only time and space.
//
// Making a grid takes far longer than a few edits do, so a size of page that comes back keeps its
// grid. Tables would be most of those grids' memory, so they share them.

import ./differences { count_differences, next_difference }
import ./grid { Grid }
import ./orientation { Side }
import ./page { Page }
import ./rules { Rules }
import ./template { max_changes }
import ./zobrist { Tables }

// A cell becomes part of the start if it differed on three quarters of a round's pages.
const round_size = 128

pub type Replay {
  pub readonly rules: Rules,
  // The first is for the latest size that was new. Each of the others is for one that came back.
  searches: List<Search>,
  current: Size = 0,
  // Each size that has been shown, with the position of its search, which is 0 until it comes back.
  positions: Map<(Side, Side), Size> = Map(),
  shared_tables: List<Frozen<Tables>> = [],
}
  claim @current < @searches.size
  claim every search in @searches { search.grid.rules == @rules }
  claim every tables in @shared_tables { tables.rules == @rules }

pub fn Replay.new(take rules: Rules) -> Replay {
  claim result.rules == rules

  Replay { searches: [Search(Grid(rules, 1, 1))], rules }
}

// Returns the grid that has the latest page.
pub fn Replay.grid(self) -> read Grid { @searches[@current].grid }

// Makes that a grid with this page's size and cells.
pub fn Replay.show(edit self, page: Page) {
  claim terminates
  claim @grid().rules == @rules, page.shows(@grid().layout)

  if not @searches[@current].fits(page) { @current = @position_for(page) }
  @searches[@current].show(page)
}

// Returns the position of a search that has this page's size, which this may have just made.
fn Replay.position_for(edit self, page: Page) -> Size {
  size = (page.width, page.height)
  position = @positions.get(size) else {
    @searches[0] = Search(Grid.of(@rules, page.width, page.height, page.cells))
    @positions[size] = 0
    return 0
  }

  if position > 0 { return position }

  @positions[size] = @searches.size

  // allow(slow-guard): it runs once for each size, and making the grid reads every cell anyway.
  @add_search(page)
  @searches.size - 1
}

fn Replay.add_search(edit self, page: Page) {
  require page.cells.size == page.width * page.height,
    page.cells.all(kind => @rules.kinds.has(kind))

  tables = @tables_for(page.width, page.height)
  @searches.push(Search(Grid.with_tables(@rules, page.width, page.height, page.cells, tables)))
}

// New tables have sides that are powers of two, so that a few serve any number of sizes.
fn Replay.tables_for(edit self, width: Side, height: Side) -> Frozen<Tables> {
  claim result.rules == @rules, width <= result.width(), height <= result.height()

  if @shared_tables.first_where(t => width <= t.width() and height <= t.height()) is some(tables) {
    return tables
  }

  tables = Frozen.of(Tables(@rules, 1 << (width - 1).bit_width(), 1 << (height - 1).bit_width()))
  @shared_tables.push(tables)
  tables
}

type Search {
  // Undoing all of its edits gives the start.
  grid: Grid,
  pages_in_round: Size = 0,
  // For each cell, this counts the round's pages that differed from the start there.
  tallies: List<u8>,
}

fn Search.new(take grid: Grid) -> Search {
  Search { tallies: List.filled(grid.cells.size, u8(0)), grid }
}

fn Search.fits(self, page: Page) -> Bool {
  page.width == @grid.width and page.height == @grid.height
}

// Gives the grid this page's cells.
fn Search.show(edit self, page: Page) {
  require @fits(page)

  claim terminates
  claim @grid.rules == old @grid.rules, page.shows(@grid.layout)

  @grid.undo_to(@grid.forgotten_edits)
  if @pages_in_round == round_size { @move_start(page) }
  @pages_in_round += 1

  is_new_start = count_differences(@grid.cells, page.cells) > max_changes
  var cell = next_difference(@grid.cells, page.cells, 0)
  while cell < page.cells.size {
    invariant every done in 0..cell { @grid.cells[done] == page.cells[done] }
    decreases page.cells.size - cell

    @grid.set(cell % page.width, cell / page.width, page.cells[cell])
    if is_new_start { @grid.forget_history() } else { @tallies[cell] += 1 }
    cell = next_difference(@grid.cells, page.cells, cell + 1)
  }
}

fn Search.move_start(edit self, page: Page) {
  for cell, tally in @tallies {
    if tally > round_size * 3 / 4 {
      @grid.set(cell % page.width, cell / page.width, page.cells[cell])
    }
  }

  @grid.forget_history()
  @tallies.fill(0)
  @pages_in_round = 0
}
