// Points and shapes on a flat grid. Every length here is in whole millimeters.

// The grid reaches 100,000 km each way, which has room for any national survey grid.
pub type Coordinate = Int where -100_000_000_000 <= it <= 100_000_000_000
pub data Point { x: Coordinate, y: Coordinate }

// The corners of an area, in order. The last is joined to the first.
pub type Outline = List<Point> where it.size >= 3
