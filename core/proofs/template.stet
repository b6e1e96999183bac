// Why a template and some changes stand for a whole layout.

part of template

proof fn change_is_listed(
  groups: [Group],
  before: [Group],
  count: Int,
  page: [Kind],
  layout: Layout,
  end: Int,
  change: Change,
) {
  spec cell = change.cell(layout)

  require lists_changes(before, count, page, layout, end), groups.size == before.size
  require count < groups.size * group_size, numbered_change(groups, count) == change
  require every number in 0..count {
    numbered_change(groups, number) == numbered_change(before, number)
  }

  require every group in groups {
    every other in group { other.is_in(layout) }
  }

  require end <= cell, differ_at(page, layout.cells, cell)
  require every skipped in end..cell { not differ_at(page, layout.cells, skipped) }

  claim lists_changes(groups, count + 1, page, layout, cell + 1)
}
