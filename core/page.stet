// A layout's cells, without the tables that a grid has.

import ./kinds { Kind, Kinds }
import ./model/layout { Layout }
import ./orientation { Side }

// The cells go row by row, from the top left.
pub data Page { width: Side, height: Side, cells: List<Kind> }

pub spec fn Page.shows(self, layout: Layout) -> Bool {
  @width == layout.width and @height == layout.height and @cells == layout.cells
}

// Whether a grid with these kinds could have this page.
pub spec fn Page.suits(self, kinds: Kinds) -> Bool {
  @cells.size == @width * @height and every kind in @cells { kinds.has(kind) }
}

pub spec fn page_of(layout: Layout) -> Page {
  Page { width: layout.width, height: layout.height, cells: layout.cells }
}
