// Times a magazine's backtracking layout search on three sizes of page.
//
// The optional argument says where duplicates come from. With "repeats", the default, each start
// is searched ten times in the same way. With "orders", it's searched twice among a few edits,
// which reach the same layouts in many orders. Either way, half the searches are turned or moved.

import random

import gridprint { Grid, Kind, Kinds, Orientation, Rules, Seen, Side, Transform }

import ../test/helpers/kinds { magazine_rules, picture_kind }

pub const grids_per_size = 280
const search_depth = 5
const branches = 11
const steps_per_offer = 5

const first_clue = 2

pub table Source | searches_per_start: Int | edit_count: Int {
  repeats        | 10                      | 4096
  orders         | 2                       | 17
}

data Edit { x: Int, y: Int, kind: Kind }

// The edits that set a page up, and those that its search chooses among.
data Plan { start: List<Edit>, choices: List<Edit>, seed: u64 }

pub type Search {
  pub readonly seen: Seen,
  rng: random.Rng = random.new(0),
  steps: Int = 0,
  unmoved: Int = 0,
  moved: Int = 0,
  // Every answer goes into this, so that two builds can be compared.
  checksum: u64 = 0,
}

// Returns a plan for the top left of a page, which leaves a margin for it to be moved into.
fn random_plan(
  edit rng: random.Rng,
  rules: Rules,
  width: Int,
  height: Int,
  source: Source,
) -> Plan {
  var start = List<Edit>()
  for _ in 0..rng.between(1, 3) {
    (across, down) = (rng.between(2, 6), rng.between(2, 6))
    (left, top) = (rng.between(0, width - across), rng.between(0, height - down))
    for y in top..top + down {
      for x in left..left + across { start.push(Edit { x, y, kind: picture_kind }) }
    }
  }

  kinds = rules.kinds.count()
  for _ in 0..rng.between(1, width * height / 6) {
    start.push(random_edit(edit rng, width, height, first_clue, kinds))
  }

  choices = List.filled_by(source.edit_count, _ => random_edit(edit rng, width, height, 0, kinds))
  Plan { start, choices, seed: rng.next() }
}

fn random_edit(edit rng: random.Rng, width: Int, height: Int, first_kind: Int, kinds: Int) -> Edit {
  Edit { x: rng.below(width), y: rng.below(height), kind: Kind(rng.between(first_kind, kinds - 1)) }
}

fn Edit.moved(self, move: Transform, kinds: Kinds, width: Int, height: Int) -> Edit {
  (x, y) = move.turn.position(@x, @y, width, height)
  Edit { x: x + move.right, y: y + move.down, kind: kinds.turned(@kind, move.turn) }
}

fn Search.explore(edit self, edit grid: Grid, choices: [Edit], depth: Int) {
  for _ in 0..branches {
    choice = choices[@rng.below(choices.size)]
    grid.set(choice.x, choice.y, choice.kind)
    fingerprint = grid.fingerprint()
    @record(fingerprint.value ^ u64(Int(fingerprint.orientation)))
    @steps += 1
    if @steps % steps_per_offer == 0 { @offer(grid) }

    // allow(may-not-terminate): each call is one edit nearer to the deepest.
    if depth < search_depth { @explore(edit grid, choices, depth + 1) }
    grid.undo()
  }
}

fn Search.offer(edit self, grid: Grid) {
  match @seen.add(grid) {
    :new(id) => @record(u64(id))
    :duplicate(found) => {
      Transform { turn, right, down } = found.transform
      move = Int(turn) + 8 * (right + 64 * down)
      @record(u64(found.id) ^ u64.wrap(move << 32))
      if move == 0 { @unmoved += 1 } else { @moved += 1 }
    }
  }
}

fn Search.record(edit self, answer: u64) { @checksum = @checksum.rotate_left(5) +% answer }

// A size of page, and the rules that the magazine has for it.
pub data Format { width: Side, height: Side, rules: Rules }

pub fn formats() -> List<Format> {
  [
    Format { width: 15, height: 15, rules: magazine_rules(Orientation.all, :both) },
    Format { width: 21, height: 21, rules: magazine_rules([:transpose], :both) },
    Format {
      width: 17,
      height: 25,
      rules: magazine_rules([:flip_left_right, :flip_up_down], :fixed),
    },
  ]
}

pub fn run_search(format: Format, source: Source, grids: Int = grids_per_size) -> Search {
  Format { width, height, rules } = format
  kinds = rules.kinds
  margin = if rules.shifts == :fixed { 0 } else { 2 }
  (used_width, used_height) = (width - margin, height - margin)
  var rng = random.new(width), search = Search { seen: Seen(rules) }
  starts = grids / source.searches_per_start
  plans = List.filled_by(starts, _ => random_plan(edit rng, rules, used_width, used_height, source))

  for round in 0..source.searches_per_start {
    for plan in plans {
      var move = Transform { turn: :identity, right: 0, down: 0 }
      while round % 2 == 1 and move == (Transform { turn: :identity, right: 0, down: 0 }) {
        turn = rules.turns[rng.below(rules.turns.size)]
        move = Transform { turn, right: rng.between(0, margin), down: rng.between(0, margin) }
      }

      var grid = Grid(rules, width, height)
      for placed in plan.start.map(e => e.moved(move, kinds, used_width, used_height)) {
        grid.set(placed.x, placed.y, placed.kind)
      }

      search.rng = random.stream(plan.seed, if source == :orders { round } else { 0 })
      search.explore(
        edit grid,
        plan.choices.map(e => e.moved(move, kinds, used_width, used_height)),
        1,
      )
    }
  }

  search
}

fn time_search(format: Format, source: Source) {
  began = Clock.monotonic()
  search = run_search(format, source)
  Console.print(
    "{format.width} by {format.height}: {search.steps} steps, {search.seen.count()} kept, {search.unmoved} as first seen, {search.moved} turned or moved, checksum {search.checksum.hex(16)}"
  )
  Log.line("{(Clock.monotonic() - began).ms()} ms")
}

fn main() -> u8 {
  source = Source.from_name(Env.args().first() else "repeats") else {
    Log.line("the argument can be repeats or orders")
    return 2
  }

  for format in formats() { time_search(format, source) }
  0
}
