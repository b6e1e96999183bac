// Packs what a store has for each id into 20 bytes, and unpacks it. No other module sees the bytes.

part proofs/entries

import ./frame { Frame }
import ./orientation { Orientation }
import ./template { Change, Count, Group, group_size, groups_for }

pub data Entry {
  // The fingerprint's last bits.
  check: u32,
  orientation: Orientation,
  kept: Kept,
}

// A whole layout has a position among the store's wholes.
pub type Kept = whole(Size) | changed(Changed)

// A layout that's the template at this position, but for `count` cells, which the groups have.
pub data Changed { template: Int, groups: [Group], count: Count, frame: Frame }

// Entries are kept in runs of this many, so that growing never copies them all or leaves much spare
// room. So few templates are made during a run that a byte can tell them apart.
const run_size = 4096

pub type Entries {
  runs: List<Run> = [],
  pub readonly count: Size = 0,
  // The changes of each layout that has more than one group of them.
  spilled: List<Group> = [],
}

type Run { entries: List<Packed> = [], first_template: Size }

type Packed {
  // This is a layout's only group of changes, or else holds a position. That's where its groups
  // start in `spilled`, or where it is among the wholes.
  group: [Group; 1],
  check: u32,
  // The number of changes, or `whole_mark`, above three bits for the orientation.
  count_and_orientation: u8,
  // This counts from the run's first template.
  template: u8 = 0,
  x: u8 = 0,
  y: u8 = 0,
  width: u8 = 0,
  height: u8 = 0,
}

// No layout is kept as this many changes.
const whole_mark = 31

pub fn Entries.new() -> Entries {
  claim result.is_valid(), result.count == 0

  Entries {}
}

// Gives an entry the next id. No entry from now on may use a template before `latest_template`.
internal inline fn Entries.push(edit self, entry: Entry, latest_template: Size) {
  proved require @is_valid()
  proved require if entry.kept is :changed(changed) {
    changed.groups.size == groups_for(changed.count)
  }

  claim @is_valid(), @count == old @count + 1, @unpacked(old @count) == entry
  claim every id in 0..old @count { @unpacked(id) == (old self).unpacked(id) }

  if @count % run_size == 0 {
    @runs.push(Run { first_template: latest_template })
    if @count > 0 { @runs[@count / run_size].entries.reserve_exact(run_size) }
  }

  edit run = @runs[@count / run_size]
  run.entries.push(pack(entry, run.first_template, edit @spilled))
  @count += 1
}

internal inline fn Entries.get(self, id: Size) -> Entry {
  proved require @is_valid()

  claim id < @count, @unpacked(id) == result

  run = @runs[id / run_size]
  run.entries[id % run_size].unpack(run.first_template, @spilled)
}

// Returns `get(id).check`, without unpacking the rest.
internal inline fn Entries.check(self, id: Size) -> u32 {
  claim if @is_valid() { id < @count and @unpacked(id)?.check == result }

  @runs[id / run_size].entries[id % run_size].check
}

inline fn pack(entry: Entry, first_template: Size, edit spilled: List<Group>) -> Packed {
  match entry.kept {
    :whole(position) => Packed(entry, holding(position), whole_mark)
    :changed(Changed { template, groups, count, frame }) => {
      var group = groups[0]
      if count > group_size {
        group = holding(spilled.size)
        spilled.extend(groups)
      }

      Packed {
        ..Packed(entry, group, count),
        template: u8(template - first_template),
        x: u8(frame.x),
        y: u8(frame.y),
        width: u8(frame.width),
        height: u8(frame.height),
      }
    }
  }
}

inline fn Packed.new(entry: Entry, group: Group, count: Size) -> Packed {
  count_and_orientation = u8(count * 8 + Int(entry.orientation))
  Packed { group: [group], check: entry.check, count_and_orientation }
}

inline fn Packed.unpack(self, first_template: Size, spilled: [Group]) -> Entry {
  count = Int(@count_and_orientation >> 3)
  kept: Kept = if count == whole_mark {
    :whole(@position())
  } else {
    :changed(Changed {
      template: first_template + @template,
      groups: if count <= group_size {
        @group[..]
      } else {
        spilled[@position()..][..groups_for(count)]
      },
      count,
      frame: Frame { x: @x, y: @y, width: @width, height: @height },
    })
  }

  Entry { check: @check, orientation: Orientation.all[@count_and_orientation & 7], kept }
}

// Returns a group whose bits are a position, and not changes.
fn holding(position: Size) -> Group {
  claim position_in(result) == position

  var group = [Change(0); group_size]
  for part in 0..4 { group[part] = Change(u16.wrap(position >> (16 * part))) }
  group
}

inline fn Packed.position(self) -> Size {
  claim result == position_in(@group[0])

  var position = 0
  for part in 0..4 { position += Int(@group[0][part]) << (16 * part) }
  position
}
