// What a packed entry stands for.

part of entries

// Whether the runs have an entry for each id, and each of those can be unpacked.
pub spec fn Entries.is_valid(self) -> Bool {
  opaque

  are_runs(@runs, @count) and every id in 0..@count { @unpacked(id) is not none }
}

spec fn are_runs(runs: [Run], count: Int) -> Bool {
  runs.size == count.ceil_div(run_size)
    and every number, run in runs { run.entries.size == min(run_size, count - number * run_size) }
}

pub spec fn Entries.unpacked(self, id: Int) -> Entry? {
  opaque

  run = try @runs.get(id / run_size)
  packed = try run.entries.get(id % run_size)
  packed.meaning(run.first_template, @spilled)
}

spec fn Packed.meaning(self, first_template: Size, spilled: [Group]) -> Entry? {
  opaque

  (count, position) = (Int(@count_and_orientation) / 8, position_in(@group[0]))
  orientation = Orientation.all[Int(@count_and_orientation) % 8]
  if count == whole_mark {
    return Entry { check: @check, orientation, kept: :whole(try Size.of(position)) }
  }

  end = position + groups_for(count)
  if count > group_size and end > spilled.size { return none }

  changed = Changed {
    template: first_template + @template,
    groups: if count <= group_size { @group[..] } else { spilled[position..end] },
    count,
    frame: Frame { x: @x, y: @y, width: @width, height: @height },
  }

  Entry { check: @check, orientation, kept: :changed(changed) }
}

spec fn position_in(group: Group) -> Int {
  Int(group[0]) + (Int(group[1]) << 16) + (Int(group[2]) << 32) + (Int(group[3]) << 48)
}
