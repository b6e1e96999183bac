// Decides when to make a template, and of which page. It aims at the start of the search that's
// offering layouts. What it decides affects only time and space.

import ./grid { Grid }
import ./kinds { Kind }
import ./rules { Rules }
import ./template { Changes, Template, changes_from, group_size, is_small_page }

// A template takes the space of up to eight pages, so at most one is made for this many layouts.
const layouts_per_template = 32

pub type TemplateMaker {
  // New layouts are only compared with the last of these.
  pub readonly templates: List<Template> = [],
  // The latest page that was too far from that template, while a new one was allowed.
  stray_page: List<Kind> = [],
  // No template is made for a layout before this id.
  next_id: Size,
}

pub fn TemplateMaker.new(first_id: Size = layouts_per_template) -> TemplateMaker {
  claim result.templates.is_empty()

  TemplateMaker { next_id: first_id }
}

pub spec fn TemplateMaker.has_rules(self, rules: Rules) -> Bool {
  every template in @templates { template.page.rules == rules }
}

// Returns the latest template's position, or the one that the first will have.
pub fn TemplateMaker.latest(self) -> Size { max(@templates.size - 1, 0) }

// Makes a new template if the layout that's getting this id calls for one. Returns how its grid
// differs from the latest template after that, or none if it can't be kept as changes.
internal inline fn TemplateMaker.adapt_to(edit self, grid: Grid, id: Size) -> Changes? {
  proved require @has_rules(grid.rules)

  claim @has_rules(grid.rules), (old @templates).is_prefix_of(@templates)
  claim if result is some(found) {
    @templates.last() is some(latest) and latest.describes(grid.layout, found.groups, found.count)
  }

  if not is_small_page(grid.width, grid.height) { return none }

  changes = @changes_from_latest(grid)
  is_compact = changes is some(few) and few.count <= group_size
  if is_compact or id < @next_id { return changes }

  was_made = if changes is none {
    @make_if_search_is_new(grid, id)
  } else {
    @make_if_search_went_back(grid, id)
  }

  if was_made { @changes_from_latest(grid) } else { changes }
}

inline fn TemplateMaker.changes_from_latest(self, grid: Grid) -> Changes? {
  latest = try @templates.last()
  if latest.fits(grid) { changes_from(latest.cells(), grid) } else { none }
}

// If two stray pages in a row are near each other, a new search has probably begun.
fn TemplateMaker.make_if_search_is_new(edit self, grid: Grid, id: Size) -> Bool {
  if @stray_page.size == grid.cells.size and changes_from(@stray_page, grid) is not none {
    @make(grid, grid.cells, id)
    return true
  }

  @stray_page.clear()
  @stray_page.extend(grid.cells)
  false
}

// The latest template may have been made deep in the search, which has since backtracked.
fn TemplateMaker.make_if_search_went_back(edit self, grid: Grid, id: Size) -> Bool {
  latest = @templates[@templates.size - 1].cells()
  start = earlier_start(grid, latest)
  if start != latest {
    @make(grid, start, id)
    return true
  }

  // Looking has cost a copy of the page, so it's rationed as making a template is.
  @next_id = id + layouts_per_template
  false
}

// Returns the page that a search has gone back to. That's the grid, but with the template's cells
// wherever the grid has a recent edit.
fn earlier_start(grid: Grid, template_cells: [Kind]) -> List<Kind> {
  var cells = copy grid.cells
  for cell in grid.recently_edited_cells() { cells[cell] = template_cells[cell] }
  cells
}

fn TemplateMaker.make(edit self, grid: Grid, cells: [Kind], id: Size) {
  @templates.push(Template(grid, cells))
  @next_id = id + layouts_per_template
}
