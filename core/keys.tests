import ./orientation { Orientation }
import ../tests/model { rules_of }

test "keys come when they're due, and change the sums as the tables do" {
  rules = rules_of(
    [each(Orientation.identity, :transpose, :rotate_90), each(Orientation.identity, :flip_up_down)],
    :both,
  )
  tables = Tables(rules, 3, 2)
  var keys = Keys(rules, tables)
  for _ in 0..3 * 2 * 28 / 2 {
    expect keys.find(0, blank, blank) is none
    keys.count_edit(tables)
  }

  lanes = rules.turns.size
  for cell in 0..6 {
    for (from, to) in [(blank, Kind(27)), (Kind(27), blank), (Kind(2), Kind(7))] {
      found = keys.find(cell, from, to) else panic("there are keys by now")
      expected = tables.updated(tables.size_terms, cell % 3, cell / 3, from, to)
      expect keys.updated(tables.size_terms, found)[..lanes] == expected[..lanes]
    }
  }
}

test "a large grid never waits for keys" {
  rules = rules_of(Orientation.all, :both)
  expect Keys(rules, Tables(rules, 17, 17)).edits_to_wait > 0
  expect Keys(rules, Tables(rules, 18, 17)).edits_to_wait == 0
}
