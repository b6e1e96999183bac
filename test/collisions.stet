// Whoever knows the seed can give any number of layouts one fingerprint. If each were compared with
// all the earlier ones, a few megabytes of them would keep a load busy for minutes.

import tasks

import gridprint { Grid, Kind, Rules, Seen }

import ./helpers/kinds { magazine_rules }

// These have the same sum under seed 0, so each row of a page can be either.
const rows: [[Kind; 16]; 2] = [
  [0, 7, 9, 11, 2, 9, 13, 8, 7, 13, 11, 2, 5, 9, 2, 4],
  [10, 5, 7, 4, 10, 10, 3, 13, 6, 10, 0, 9, 8, 11, 11, 2],
]

const height = 16

fn colliding_grid(rules: Rules, number: Int) -> Grid {
  var cells = List<Kind>()
  for y in 0..height { cells.extend(rows[(number >> y) & 1]) }
  Grid.of(rules, rows[0].size, height, cells)
}

fn check_collisions() {
  rules = magazine_rules([], :fixed)
  shared_fingerprint = colliding_grid(rules, 0).fingerprint()
  var seen = Seen(rules)
  for number in 0..1 << height {
    grid = colliding_grid(rules, number)
    if grid.fingerprint() != shared_fingerprint { panic("the layouts don't collide") }
    if seen.add(grid) != :new(number) { panic("a collision was taken for a duplicate") }
  }

  var loaded = Seen.load(rules, seen.save())
  if loaded.count() != seen.count() { panic("loading lost a layout") }
  for id, answer in loaded.merge(seen) {
    if not (answer is :duplicate(found) and found.id == id) { panic("a layout wasn't recognized") }
  }
}

// This takes about two seconds.
fn main() {
  tasks.isolated(limits: tasks.Limits { cpu: :total(30s) }, () => check_collisions())
}
