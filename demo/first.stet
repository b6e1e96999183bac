import gridprint { Grid, Kinds, Rules, Seen }

fn main() {
  var kinds = Kinds()
  picture = kinds.add(:plain)
  right = kinds.add(:arrow)
  down = kinds.turned(right, :rotate_90)

  rules = Rules(kinds, turns: [:rotate_90], shifts: :both)
  var grid = Grid(rules, 15, 15), seen = Seen(rules)
  grid.set(0, 0, picture)
  grid.set(1, 0, right)
  first = grid.fingerprint()
  seen.add(grid)

  // The same layout, rotated and moved.
  grid.undo_to(0)
  grid.set(7, 3, picture)
  grid.set(7, 4, down)
  Console.print("{grid.fingerprint().value == first.value}")  // true

  if seen.add(grid) is :duplicate(found) {
    Console.print("layout {found.id}, after {found.transform.turn}")  // layout 0, after rotate_270
  }
}
