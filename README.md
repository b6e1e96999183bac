# gridprint
Zobrist hashing for grids. It keeps a changing grid's fingerprint current under the rotations, reflections and shifts that you choose, so that a search can recognize layouts that it has already tried.
