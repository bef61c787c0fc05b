// How the API writes places and lengths: in meters, with up to three decimal places.
import json { Json }
import ./geometry { Point }
import ./outline
import ./requests { bad_field }
import ./shape { Shape }

pub type Meters = Decimal(3)
type GridMeters = Meters where -100_000_000 <= it <= 100_000_000

// [x, y]
pub type Position = (GridMeters, GridMeters)
pub type Corners = List<Position> where 3 <= it.size <= 5_000, "must have 3 to 5000 points"

fn to_point(position: Position) -> Point { Point { x: position.0.units, y: position.1.units } }

pub fn read_area(field: Str, corners: Corners) -> Shape {
  area = Shape.area(corners.map(to_point))
  match outline.flaw(area) {
    none => area
    some(:flat) => fail bad_field(field, "encloses no ground")
    some(:crosses_itself) => fail bad_field(field, "crosses itself")
  }
}

fn to_position(point: Point) -> Position { (Meters.units(point.x), Meters.units(point.y)) }

// Leaves off the last point, which repeats the first.
pub fn corners_of(area: Shape) -> List<Position> {
  area.line[..area.line.size - 1].map(to_position)
}

type Waypoints = List<Position> where 2 <= it.size <= 5_000, "must have 2 to 5000 points"

pub type Place = point(Position) | path(Waypoints) | area(Corners)
pub Place is Json

pub fn read_place(field: Str, place: Place) -> Shape {
  match place {
    :point(position) => Shape.point(to_point(position))
    :path(waypoints) => Shape.path(waypoints.map(to_point))
    :area(corners) => read_area("{field}.area", corners)
  }
}

pub fn place_of(shape: Shape) -> Place {
  match shape.kind {
    :point => :point(to_position(shape.line[0]))
    :path => :path(shape.line.map(to_position))
    :area => :area(corners_of(shape))
  }
}
