// Takes grids through a series of pages, as backtracking searches would.
//
// A set only stays compact if a grid's recent edits tell it where the search started. So this
// guesses that start, and goes back to it before each page. The guess affects only time and space.
//
// Making a grid takes far longer than a few edits do, so a size of page that comes back keeps its
// grid. Tables would be most of those grids' memory, so they share them.

import ./differences { count_differences, next_difference }
import ./grid { Grid }
import ./model/layout { Layout }
import ./orientation { Side }
import ./page { Page }
import ./rules { Rules }
import ./template { max_changes }
import ./zobrist { Tables }

// A cell becomes part of the start if it differed on three quarters of a round's pages.
const round_size = 128

pub type Replay {
  pub readonly rules: Rules,
  current: Current = :nothing,
  sizes: Map<(Side, Side), Visits> = Map(),
  // There's one for each size that has come back.
  kept_searches: List<Search> = [],
  shared_tables: List<Frozen<Tables>> = [],
}
  claim if @current is :first_visit(search) { search.grid.rules == @rules }
  claim if @current is :kept(position) { position < @kept_searches.size }
  claim every _, visits in @sizes {
    if visits is :several(position) { position < @kept_searches.size }
  }
  claim every search in @kept_searches { search.grid.rules == @rules }
  claim every tables in @shared_tables { tables.rules == @rules }

// The search that has the latest page. One for a size's first visit is dropped when that ends.
type Current = nothing | first_visit(Search) | kept(Size)

// A visit is a run of pages of one size. After several, the size has a position in `kept_searches`.
type Visits = one | several(Size)

pub fn Replay.new(take rules: Rules) -> Replay {
  claim result.rules == rules

  Replay { rules }
}

pub spec fn Replay.latest_layout(self) -> Layout? {
  match @current {
    :nothing => none
    :first_visit(search) => search.grid.layout
    :kept(position) => @kept_searches[position].grid.layout
  }
}

// Returns the grid that has the latest page.
pub fn Replay.grid(self) -> read Grid {
  claim @latest_layout() == result.layout

  match @current {
    :nothing => panic("no page has been shown")
    :first_visit(search) => search.grid
    :kept(position) => @kept_searches[position].grid
  }
}

// Makes that a grid with this page's size and cells.
pub fn Replay.show(edit self, page: Page) {
  claim terminates
  claim @latest_layout() is some(layout) and layout.rules == @rules and page.shows(layout)

  if @current is :nothing or not has_size_of(@grid(), page) { @start_visit(page) }
  match edit @current {
    :nothing => panic("a visit has started")
    :first_visit(search) => search.show(page)
    :kept(position) => @kept_searches[position].show(page)
  }
}

fn has_size_of(grid: Grid, page: Page) -> Bool {
  page.width == grid.width and page.height == grid.height
}

// Moves to a search that has this page's size, after making one if none was kept.
fn Replay.start_visit(edit self, page: Page) {
  size = (page.width, page.height)

  // A Current has room for a whole grid, so assigning it in each arm saves a large copy.
  match @sizes.get(size) {
    none => {
      @sizes[size] = :one
      @current = :first_visit(Search(Grid.of(@rules, page.width, page.height, page.cells)))
    }
    some(:one) => {
      position = @kept_searches.size

      // allow(slow-guard): it runs once for each size, and making the grid reads every cell anyway.
      @keep_search(page)
      @sizes[size] = :several(position)
      @current = :kept(position)
    }
    some(:several(position)) => @current = :kept(position)
  }
}

fn Replay.keep_search(edit self, page: Page) {
  require page.cells.size == page.width * page.height,
    page.cells.all(kind => @rules.kinds.has(kind))

  tables = @tables_for(page.width, page.height)
  @kept_searches.push(Search(Grid.with_tables(@rules, page.width, page.height, page.cells, tables)))
}

// New tables have sides that are powers of two, so that a few serve any number of sizes.
fn Replay.tables_for(edit self, width: Side, height: Side) -> Frozen<Tables> {
  claim result.rules == @rules, width <= result.width(), height <= result.height()

  if @shared_tables.first_where(t => width <= t.width() and height <= t.height()) is some(tables) {
    return tables
  }

  tables = Frozen.of(Tables(@rules, 1 << (width - 1).bit_width(), 1 << (height - 1).bit_width()))
  @shared_tables.push(tables)
  tables
}

type Search {
  // Undoing all of its edits gives the start.
  grid: Grid,
  pages_in_round: Size = 0,
  // For each cell, this counts the round's pages that differed from the start there.
  tallies: List<u8>,
}

fn Search.new(take grid: Grid) -> Search {
  Search { tallies: List.filled(grid.cells.size, u8(0)), grid }
}

// Gives the grid this page's cells.
fn Search.show(edit self, page: Page) {
  require has_size_of(@grid, page)

  claim terminates
  claim @grid.rules == old @grid.rules, page.shows(@grid.layout)

  @grid.undo_to(@grid.forgotten_edits)
  if @pages_in_round == round_size { @move_start(page) }
  @pages_in_round += 1

  is_new_start = count_differences(@grid.cells, page.cells) > max_changes
  var cell = next_difference(@grid.cells, page.cells, 0)
  while cell < page.cells.size {
    invariant every done in 0..cell { @grid.cells[done] == page.cells[done] }
    decreases page.cells.size - cell

    @grid.set(cell % page.width, cell / page.width, page.cells[cell])
    if is_new_start { @grid.forget_history() } else { @tallies[cell] += 1 }
    cell = next_difference(@grid.cells, page.cells, cell + 1)
  }
}

fn Search.move_start(edit self, page: Page) {
  for cell, tally in @tallies {
    if tally > round_size * 3 / 4 {
      @grid.set(cell % page.width, cell / page.width, page.cells[cell])
    }
  }

  @grid.forget_history()
  @tallies.fill(0)
  @pages_in_round = 0
}
