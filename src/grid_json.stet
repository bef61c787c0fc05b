// How the API writes places and lengths: in meters, with up to three decimal places.
import ./geometry { Point }
import ./shape { Shape }

pub type Meters = Decimal(3)
type GridMeters = Meters where -100_000_000 <= it <= 100_000_000

// [x, y]
pub type Position = (GridMeters, GridMeters)
pub type Corners = List<Position> where 3 <= it.size <= 5_000, "must have 3 to 5000 points"

fn to_point(position: Position) -> Point { Point { x: position.0.units, y: position.1.units } }

pub fn to_outline(corners: Corners) -> Shape { Shape.area(corners.map(to_point)) }
