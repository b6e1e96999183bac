// Why being the same divides layouts into classes, so that a set only has to keep one from each.

import ../kinds { kinds_combine }
import ../model/hashing { corner_of }
import ../model/layout { Layout }
import ../model/moves { is_same_layout, landing, moves_onto }
import ../orientation { Orientation }
import ../rules { allowed_turns_combine }
import ../transform { Transform }
import ./matches { Framed, match_is_move, move_is_match }

pub proof fn sameness_is_an_equivalence(a: Framed, b: Framed, c: Framed) {
  claim is_same_layout(b.layout, b.layout)
  claim if is_same_layout(a.layout, b.layout) { is_same_layout(b.layout, a.layout) }
  claim if is_same_layout(a.layout, b.layout) and is_same_layout(b.layout, c.layout) {
    is_same_layout(a.layout, c.layout)
  }

  match_is_same(b, b, :identity)

  // Each of these goes from moves to matching frames, reverses or combines those, and goes back.
  prove every first: Transform {
    if moves_onto(first, a.layout, b.layout) { is_same_layout(b.layout, a.layout) }
  } by {
    move_is_match(a, b, first)
    allowed_turns_combine(a.layout.rules, first.turn, first.turn)
    match_reverses(a, b, first.turn)
    match_is_same(b, a, first.turn.inverse())  // The opposite turn goes back.
  }

  prove every first: Transform {
    every second: Transform {
      if moves_onto(first, a.layout, b.layout) and moves_onto(second, b.layout, c.layout) {
        is_same_layout(a.layout, c.layout)
      }
    }
  } by {
    // Each move is a match of frames, and two matches make one.
    move_is_match(a, b, first)
    move_is_match(b, c, second)
    allowed_turns_combine(a.layout.rules, first.turn, second.turn)
    matches_combine(a, b, c, first.turn, second.turn)
    match_is_same(a, c, first.turn.then(second.turn))
  }
}

proof fn match_is_same(from: Framed, to: Framed, turn: Orientation) {
  require from.layout.rules == to.layout.rules, from.layout.rules.turns.has(turn)
  require from.matches(to, turn)

  claim is_same_layout(from.layout, to.layout)

  unshifted = Transform { turn, right: 0, down: 0 }
  corner = landing(unshifted, from.layout, corner_of(from.frame, turn))
  shifted = Transform { turn, right: to.frame.x - corner.x, down: to.frame.y - corner.y }
  match_is_move(from, to, if from.is_empty() { unshifted } else { shifted })
}

proof fn match_reverses(from: Framed, to: Framed, turn: Orientation) {
  require from.layout.rules == to.layout.rules, from.matches(to, turn)

  claim to.matches(from, turn.inverse())

  prove every y in 0..to.frame.height {
    every x in 0..to.frame.width { to.matches_at(from, turn.inverse(), x, y) }
  } by {
    (from_x, from_y) = turn.inverse().position(x, y, to.frame.width, to.frame.height)
    prove from.matches_at(to, turn, from_x, from_y)
    kinds_combine(from.layout.rules.kinds, from.at(from_x, from_y), turn, turn.inverse())
  }
}

proof fn matches_combine(a: Framed, b: Framed, c: Framed, first: Orientation, second: Orientation) {
  require a.layout.rules == b.layout.rules, a.matches(b, first), b.matches(c, second)

  claim a.matches(c, first.then(second))

  prove every y in 0..a.frame.height {
    every x in 0..a.frame.width { a.matches_at(c, first.then(second), x, y) }
  } by {
    (next_x, next_y) = first.position(x, y, a.frame.width, a.frame.height)
    prove a.matches_at(b, first, x, y)
    prove b.matches_at(c, second, next_x, next_y)
    kinds_combine(a.layout.rules.kinds, a.at(x, y), first, second)
  }
}
