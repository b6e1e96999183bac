// Tells a search whether it has already tried a layout on a grid, even if that layout has since
// been rotated, flipped or moved. It does so by Zobrist hashing.

pub module

import ./core/frame
import ./core/grid
import ./core/kinds
import ./core/orientation
import ./core/rules
import ./core/seen
import ./core/transform
import ./core/zobrist

// One of the eight ways to rotate or reflect a grid.
pub type Orientation = orientation.Orientation

// A grid's width or height.
pub type Side = orientation.Side

// The kinds of cell that a grid can hold, and what each becomes when the grid is turned.
pub type Kinds = kinds.Kinds

// What one cell holds.
pub type Kind = kinds.Kind

// How a cell responds to being turned.
pub type Shape = kinds.Shape

pub type TooManyKinds = kinds.TooManyKinds

// An empty cell. A shift moves all the other cells over a background of these.
pub const blank: Kind = kinds.blank

// Which layouts count as the same.
pub type Rules = rules.Rules

// The directions in which a layout may slide.
pub type Shifts = rules.Shifts

// A grid of cells that keeps its own fingerprint current.
pub type Grid = grid.Grid

// A layout's hash, and the orientation that produced it.
pub type Fingerprint = zobrist.Fingerprint

// The part of a grid that its fingerprint describes.
pub type Frame = frame.Frame

// A turn and a shift that move one layout onto another.
pub type Transform = transform.Transform

// The layouts that a search has tried.
pub type Seen = seen.Seen

// Whether a layout was new or a duplicate.
pub type Sighting = seen.Sighting

// Which layout a grid repeats, and how it was moved.
pub type Match = seen.Match

// Why a set wasn't loaded or merged.
pub type Refusal = seen.Refusal
