import ./grid { Grid }
import ./kinds { Kind }
import ./store { check_of }
import ./view { View }
import ../test/helpers/model { rules_of }

test "finding one layout brings in those around it, unless the search is jumping about" {
  rules = rules_of([], :fixed)
  var grid = Grid(rules, 5, 5), store = Store(rules), neighbors = Neighbors(256)
  for id in 0..320 {
    grid.set(id % 5, id / 5 % 5, Kind(1 + id / 25))
    store.add(View.of(grid))
    neighbors.note_added(id, check_of(grid.fingerprint()))
    grid.undo()
  }

  expect neighbors.guess(store.check(319), store) == 319
  expect neighbors.guess(store.check(127), store) is none

  neighbors.note_found(300, store)
  neighbors.note_found(1, store)
  expect neighbors.guess(store.check(127), store) is none

  neighbors.note_found(2, store)
  expect neighbors.guess(store.check(127), store) == 127
  expect neighbors.guess(store.check(128), store) is none
}
