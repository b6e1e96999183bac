// Zobrist hashing for grids. It keeps a changing grid's fingerprint current under chosen rotations,
// reflections and shifts, so that a search can recognize layouts that it has already tried.

pub module
