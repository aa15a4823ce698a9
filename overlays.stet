// Plans where captions, logos and inset pictures sit throughout a timeline, so that they avoid
// what's important and seldom move.

pub module

import ./planner/geometry

pub type Tick = geometry.Tick
pub type Coordinate = geometry.Coordinate
pub type Extent = geometry.Extent
pub type Span = geometry.Span
pub type Rect = geometry.Rect
