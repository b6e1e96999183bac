// The sets that the tests of archives share.

import random

import gridprint { Grid, Kind, Match, Orientation, Rules, Seen, Shape, Shifts, Sighting, Transform }

import ./kinds { kinds_of }
import ./model { grid_of, picture }
import ./plain { Layout }
import ./searches { random_start, search_step }

// The model's alphabet starts with these, so its pictures suit them.
pub const sample_shapes = [Shape.plain, :arrow]

pub fn sample_rules(turns: [Orientation], shifts: Shifts, seed: u64 = 0) -> Rules {
  Rules(kinds_of(sample_shapes), turns, shifts, seed)
}

pub fn usual_rules(seed: u64 = 0) -> Rules { sample_rules([:rotate_90], :both, seed) }

// B is A turned or transposed, and then moved. M is A's mirror image, and G is E on another page.
// The rest are unrelated.
pub table Sample | rows: Str {
  a              | "#>... ..... ..... ..... ....."
  b              | "....... ...#... ...v... ......."
  c              | "....... ..#.... ....... ....v.."
  d              | "... ..."
  e              | "..... ..... ..#.. ..... ....."
  f              | "..... .##.. .v... ..... ....."
  g              | "....... ...#... ....... ......."
  m              | "...<# ..... ..... ..... ....."
}

pub fn Sample.grid(self, rules: Rules = usual_rules()) -> Grid { grid_of(rules, picture(@rows)) }

pub fn match_of(id: Size, turn: Orientation, right: Int = 0, down: Int = 0) -> Match {
  Match { id, transform: Transform { turn, right, down } }
}

pub fn b_repeats_a() -> Sighting { :duplicate(match_of(0, :rotate_270, -1, -3)) }

pub fn set_of(samples: [Sample], rules: Rules = usual_rules()) -> Seen {
  var seen = Seen(rules)
  for sample in samples { seen.add(sample.grid(rules)) }
  seen
}

// Returns what the set gives back under each id.
pub fn layouts_of(seen: Seen) -> List<Layout> {
  List.filled_by(seen.count(), id => Layout.of(seen.get(id) else panic("an id is missing")))
}

// These are on both sides of the limits on a template, and one has no blank cell.
pub fn grids_of_every_size() -> List<Grid> {
  rules = Rules(kinds_of(List.filled(255, Shape.plain)), [:rotate_90], :both)
  var long = Grid(rules, 300, 2)
  long.set(299, 1, 1)
  full = Grid.of(rules, 40, 33, List.filled_by(40 * 33, cell => Kind(1 + cell % 255)))
  [Grid.of(rules, 1, 1, [255]), full, long]
}

// Runs a few searches on pages of several sizes. Returns their set, and a copy of each new layout.
pub fn random_set(edit rng: random.Rng, rules: Rules) -> (Seen, List<Layout>) {
  var seen = Seen(rules), kept = List<Layout>()
  for _ in 0..rng.below(4) {
    var grid = random_start(edit rng, rules)
    for _ in 0..rng.below(80) {
      search_step(edit rng, edit grid)
      if seen.add(grid) is :new(_) { kept.push(Layout.of(grid)) }
    }
  }

  (seen, kept)
}
