// What claims mean by a merge.

import ../seen { Sighting }
import ./layout { Layout }
import ./moves { moves_onto }

// Whether `merged` is our layouts and then, in order, those of theirs that were called new, and
// whether each of their others moves onto one that came before it.
pub spec fn is_merge(
  answers: [Sighting],
  ours: [Layout],
  theirs: [Layout],
  merged: [Layout],
) -> Bool {
  ours.is_prefix_of(merged)
    and merged.size == ours.size + count_new(answers, answers.size)
    and answers.size <= theirs.size
    and every id, answer in answers {
      is_answer(answer, theirs[id], merged, ours.size + count_new(answers, id))
    }
}

spec fn is_answer(answer: Sighting, layout: Layout, merged: [Layout], next_id: Int) -> Bool {
  match answer {
    :new(id) => id == next_id and merged.get(id) == layout
    :duplicate(found) => {
      found.id < next_id
        and merged.get(found.id) is some(kept)
        and moves_onto(found.transform, layout, kept)
    }
  }
}

spec fn count_new(answers: [Sighting], end: Int) -> Int {
  opaque

  require 0 <= end <= answers.size

  answers[..end].count(answer => answer is :new(_))
}

pub proof fn merge_goes_on(
  answers: [Sighting],
  answer: Sighting,
  ours: [Layout],
  theirs: [Layout],
  before: [Layout],
  after: [Layout],
) {
  require is_merge(answers, ours, theirs, before), answers.size < theirs.size
  require is_answer(answer, theirs[answers.size], after, before.size)
  require before.is_prefix_of(after), after.size == before.size + Int(answer is :new(_))

  claim is_merge(answers + [answer], ours, theirs, after)
}
