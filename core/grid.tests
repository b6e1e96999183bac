import random

import ../test/helpers/model { Choices }
import ../test/helpers/searches { random_start, search_step }

type Spare = Int where 0 <= it <= 9

test "larger tables change no fingerprint or frame" (choices: Choices, right: Spare, below: Spare) {
  rules = choices.rules()
  var rng = random.new(choices.seed), grid = random_start(edit rng, rules)
  tables = Frozen.of(Tables(rules, grid.width + right, grid.height + below))
  var other = Grid.with_tables(rules, grid.width, grid.height, grid.cells, tables)
  var other_rng = copy rng
  for _ in 0..40 {
    expect other.fingerprint() == grid.fingerprint() and other.frame() == grid.frame()
    search_step(edit rng, edit grid)
    search_step(edit other_rng, edit other)
  }
}
