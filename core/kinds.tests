// Each shape's figure, as the rows of a square of 4 by 4.
table drawing(shape: Shape) -> Str {
  :plain          => ".... .##. .##. ...."
  :bar            => ".... #### #### ...."
  :slash          => "...# ..#. .#.. #..."
  :swirl          => ".#.. .### ###. ..#."
  :arrow          => "..#. #### #### ..#."
  :diagonal_arrow => "#... .#.# ..## .###"
  :zigzag         => "#### ..#. .#.. ####"
  :bent_arrow     => "###. ..#. .### ..#."
}

fn ink_after(shape: Shape, turns: [Orientation]) -> Set<(Int, Int)> {
  var ink = Set<(Int, Int)>()
  for y, row in drawing(shape).words().list() {
    for x, mark in row.bytes {
      var at = (x, y)
      for turn in turns { at = turn.position(at.0, at.1, 4, 4) }
      if mark == '#' { ink.add(at) }
    }
  }

  ink
}

test "turns give the same kind exactly when they give the same picture" {
  var kinds = Kinds()
  for shape in Shape.all {
    kind = kinds.add(shape)
    for first in Orientation.all {
      for second in Orientation.all {
        twice = kinds.turned(kinds.turned(kind, first), second)
        for other in Orientation.all {
          looks_the_same = ink_after(shape, [first, second]) == ink_after(shape, [other])
          expect (twice == kinds.turned(kind, other)) == looks_the_same
        }
      }
    }

    expect kinds.turned(kind, :identity) == kind
  }

  expect kinds.count() == 1 + 1 + 2 + 2 + 2 + 4 + 4 + 4 + 8
}

test "a kind never turns into one that was added separately" {
  var kinds = Kinds()
  shape = each(Shape.all)
  first = kinds.add(shape)
  second = kinds.add(shape)
  for turn in Orientation.all {
    expect kinds.turned(blank, turn) == blank
    expect blank < kinds.turned(first, turn) < second <= kinds.turned(second, turn)
  }
}

test "there's room for exactly 256 kinds" {
  var kinds = Kinds()
  for _ in 0..251 { _ = kinds.add(:plain) }
  expect kinds.add(:bent_arrow) fails TooManyKinds {}
  arrow = kinds.add(:arrow)
  expect kinds.turned(arrow, :rotate_270) == 255
  expect kinds.add(:plain) fails TooManyKinds {}
}
