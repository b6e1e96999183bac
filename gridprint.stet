// Zobrist hashing for grids. It keeps a changing grid's fingerprint current under chosen rotations,
// reflections and shifts, so that a search can recognize layouts that it has already tried.

pub module

import ./core/orientation

// One of the eight ways to rotate or reflect a grid.
pub type Orientation = orientation.Orientation

// A grid's width or height.
pub type Side = orientation.Side
