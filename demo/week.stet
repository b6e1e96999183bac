import io

import gridprint { Grid, Kinds, Rules, Seen }

const archive: Path = "layouts.gridprint"
const archive_lock: Path = "layouts.gridprint.lock"

// Only a missing file starts a new archive. Any other failure ends the job, and leaves the file be.
fn load_archive(rules: Rules) -> Seen {
  bytes = io.read(archive) catch io.Error { reason: :missing, .. } { return Seen(rules) }
  Seen.load(rules, bytes)
}

fn main() {
  // Runs take turns from loading to saving, or one would overwrite another's layouts. The lock ends
  // with the run, even if that's killed. It has its own file, since saving replaces the archive's.
  _lock = io.lock(archive_lock)

  var kinds = Kinds()
  picture = kinds.add(:plain)
  clue = kinds.add(:arrow)  // Add next year's kinds after these. The first 64 are compact.
  rules = Rules(kinds, turns: [:transpose], shifts: :both)
  var seen = load_archive(rules), grid = Grid(rules, 15, 15)

  // Find seven layouts that no earlier week had.
  wanted = seen.count() + 7
  grid.set(0, 0, picture)
  for cell in 1..15 * 15 {
    if seen.count() == wanted { break }
    (x, y) = (cell % 15, cell / 15)
    grid.set(x, y, clue)
    if seen.add(grid) is :new(id) { Console.print("layout {id} has its clue at ({x}, {y})") }
    grid.undo()
  }

  io.save(archive, seen.save())
}
