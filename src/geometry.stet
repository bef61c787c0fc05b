// Points and rectangles on a flat grid. Every length here is in whole millimeters.

// The grid reaches 100,000 km each way, which has room for any national survey grid.
pub type Coordinate = Int where -100_000_000_000 <= it <= 100_000_000_000
pub data Point { x: Coordinate, y: Coordinate }

pub data Bounds { left: Coordinate, right: Coordinate, bottom: Coordinate, top: Coordinate }

pub fn Bounds.has(self, point: Point) -> Bool {
  @left <= point.x <= @right and @bottom <= point.y <= @top
}

pub fn bounds_of(points: [Point]) -> Bounds {
  require not points.is_empty()
  claim every point in points { result.has(point) }

  first = points[0]
  var bounds = Bounds { left: first.x, right: first.x, bottom: first.y, top: first.y }
  for point in points {
    bounds = Bounds {
      left: min(bounds.left, point.x),
      right: max(bounds.right, point.x),
      bottom: min(bounds.bottom, point.y),
      top: max(bounds.top, point.y),
    }
  }

  bounds
}

pub fn Bounds.span(self) -> Int { max(@right - @left, @top - @bottom) }

// The squared distance between two rectangles.
pub fn Bounds.gap(self, other: Bounds) -> i128 {
  dx = max(max(@left - other.right, other.left - @right), 0)
  dy = max(max(@bottom - other.top, other.bottom - @top), 0)
  i128(dx) * dx + i128(dy) * dy
}
