// How one layout is moved onto another.

import ./orientation { Orientation }

// A way to move a layout: turn its whole grid, and then shift the cells. A shift can be negative.
pub data Transform { turn: Orientation, right: Int, down: Int }
