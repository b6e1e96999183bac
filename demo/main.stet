// Searches for the ways to put a picture and two clues on a small crossword page, and skips those
// that are only an earlier layout flipped or moved.

import gridprint { Grid, Kind, Kinds, Match, Rules, Seen, blank }

const page_size = 5
const clue_count = 2
const shortest_answer = 3

// A clue square, and the direction that its answer runs in. Blank cells are for letters.
data Clue { kind: Kind, step_x: Int, step_y: Int }

type Search { picture: Kind, across: Clue, down: Clue, page: Grid, seen: Seen, duplicates: Int = 0 }

fn Search.new() -> Search {
  var kinds = Kinds()
  picture = kinds.add(:plain)
  arrow = kinds.add(:arrow)
  across = Clue { kind: arrow, step_x: 1, step_y: 0 }
  down = Clue { kind: kinds.turned(arrow, :transpose), step_x: 0, step_y: 1 }

  // Transposing is the one flip that leaves every answer reading across or down.
  rules = Rules(kinds, turns: [:transpose], shifts: :both)
  Search { picture, across, down, page: Grid(rules, page_size, page_size), seen: Seen(rules) }
}

fn Search.place_picture(edit self) {
  start = @page.edit_count()
  for top in 0..page_size - 1 {
    for left in 0..page_size - 1 {
      for (x, y) in [(0, 0), (1, 0), (0, 1), (1, 1)] { @page.set(left + x, top + y, @picture) }
      @place_clues(clue_count, 0)
      @page.undo_to(start)
    }
  }
}

fn Search.place_clues(edit self, remaining: Int, first_cell: Int) {
  if remaining == 0 {
    if @has_room_for(@across) and @has_room_for(@down) { @record_layout() }
    return
  }

  for cell in first_cell..page_size * page_size {
    (x, y) = (cell % page_size, cell / page_size)
    if @page.at(x, y) != blank { continue }
    for kind in [@across.kind, @down.kind] {
      @page.set(x, y, kind)

      // allow(may-not-terminate): each call has one clue fewer to place.
      @place_clues(remaining - 1, cell + 1)
      @page.undo()
    }
  }
}

// Whether every clue of this kind points at enough blank cells for an answer.
fn Search.has_room_for(self, clue: Clue) -> Bool {
  for cell, kind in @page.cells {
    if kind != clue.kind { continue }
    for letter in 1..=shortest_answer {
      (x, y) = (cell % page_size + letter * clue.step_x, cell / page_size + letter * clue.step_y)
      if not @page.has_cell(x, y) or @page.at(x, y) != blank { return false }
    }
  }

  true
}

fn Search.record_layout(edit self) {
  if @seen.add(@page) is :duplicate(found) {
    if @duplicates == 0 { @show_duplicate(found) }
    @duplicates += 1
  }
}

fn Search.show_duplicate(self, found: Match) {
  move = found.transform
  earlier = @drawing(@seen.get(found.id) else panic("a duplicate's id is in the set"))
  Console.print("The first duplicate, beside layout {found.id}:")
  for y, row in @drawing(@page) { Console.print("  {row}    {earlier[y]}") }
  Console.print("They match after {move.turn} and a shift by ({move.right}, {move.down}).")
}

fn Search.drawing(self, page: Grid) -> List<Text> {
  page.cells.chunks(page_size).map(row => row.map(kind => @symbol(kind)).join(" "))
}

fn Search.symbol(self, kind: Kind) -> Text {
  if kind == @picture { return "#" }
  if kind == @across.kind { return ">" }
  if kind == @down.kind { "v" } else { "." }
}

fn main() {
  var search = Search()
  search.place_picture()
  Console.print("Found {search.seen.count()} layouts, and skipped {search.duplicates} duplicates.")
}
