fn points(pairs: [(Int, Int)]) -> List<Point> { pairs.map(((x, y)) => Point { x, y }) }
fn dot(x: Int, y: Int) -> Shape { Shape.point(Point { x, y }) }

fn square(low: Int, high: Int) -> Shape {
  Shape.area(points([(low, low), (high, low), (high, high), (low, high)]))
}

test "work at exactly the notice distance counts, and a hair further doesn't" {
  expect distance_within(dot(50, 150), square(0, 100), 50) == 50
  expect distance_within(dot(50, 151), square(0, 100), 50) is none
  expect distance_within(dot(130, 140), square(0, 100), 50) == 50
  expect distance_within(dot(101, 150), square(0, 100), 50) is none
  expect distance_within(dot(101, 150), square(0, 100), 51) == 51
}

test "the edge that closes an outline is measured" {
  expect distance_within(dot(-5, 50), square(0, 100), 5) == 5
}

test "work inside a parcel, across it or around it counts with no notice distance" {
  parcel = square(0, 100)
  expect distance_within(dot(50, 50), parcel, 0) == 0
  expect distance_within(dot(100, 50), parcel, 0) == 0
  expect distance_within(Shape.path(points([(-900, 50), (900, 60)])), parcel, 0) == 0
  expect distance_within(square(40, 60), parcel, 0) == 0
  expect distance_within(square(-900, 900), parcel, 0) == 0
}

test "a path that loops around a parcel doesn't cover it" {
  ring = Shape.path(points([(-9, -9), (109, -9), (109, 109), (-9, 109), (-9, -9)]))
  expect distance_within(ring, square(0, 100), 100) == 9
}

test "a notch in a parcel is outside it" {
  notched = points([(0, 0), (90, 0), (90, 90), (60, 90), (60, 30), (30, 30), (30, 90), (0, 90)])
  expect distance_within(dot(45, 70), Shape.area(notched), 99) == 15
  expect distance_within(dot(15, 30), Shape.area(notched), 0) == 0
}

test "a hole that's joined to the outline by a seam is outside it" {
  outer = points([(0, 0), (90, 0), (90, 90), (0, 90), (0, 0)])
  hole = points([(30, 30), (30, 60), (60, 60), (60, 30), (30, 30)])
  expect distance_within(dot(45, 45), Shape.area(outer + hole), 99) == 15
  expect distance_within(dot(75, 45), Shape.area(outer + hole), 0) == 0
}

type Cell = Int where 0 <= it <= 5

// An area made of columns that stand side by side, so what's inside it is plain without any
// winding.
test "an area surrounds just the places that it covers" (
  heights: [Cell; 5],
  is_clockwise: Bool,
  is_sideways: Bool,
) {
  var corners = points([(20, 0), (0, 0)])
  for column, height in heights {
    corners.extend(points([(column * 4, height * 4 + 4), (column * 4 + 4, height * 4 + 4)]))
  }

  if is_sideways {
    corners = corners.map(corner => Point { x: corner.y, y: corner.x })
  }

  if is_clockwise { corners.reverse() }
  area = Shape.area(corners)
  for x in -1..22 {
    for y in -1..26 {
      is_covered = any column in 0..5 {
        column * 4 <= x <= column * 4 + 4 and 0 <= y <= heights[column] * 4 + 4
      }

      work = if is_sideways { dot(y, x) } else { dot(x, y) }
      expect (distance_within(work, area, 0) is not none) == is_covered
    }
  }
}

type Near = Int where -12 <= it <= 12

test "a triangle covers the places that are a blend of its corners" (
  corners: [(Near, Near); 3],
  weights: [Cell; 3],
) {
  total = weights.sum()
  if total == 0 { return }
  triangle = Shape.area(points(corners.map(((x, y)) => (x * total, y * total))))
  var x = 0, y = 0
  for at, corner in corners {
    x += corner.0 * weights[at]
    y += corner.1 * weights[at]
  }

  expect distance_within(dot(x, y), triangle, 0) == 0
}

test "the search finds what measuring every pair of edges does" (
  first: [(Near, Near); 7],
  second: [(Near, Near); 6],
  shift: Near,
) {
  a = points(first.map(((x, y)) => (x + shift * 3, y)))
  b = points(second.map(((x, y)) => (x, y + shift)))
  var least = i128.max_value()
  for i in 1..a.size {
    for j in 1..b.size {
      least = min(least, edge_to_edge(a[i - 1], a[i], b[j - 1], b[j]))
    }
  }

  distance = distance_within(Shape.path(a), Shape.path(b), 100) else panic("they're that near")
  expect distance * distance >= least
  expect distance_within(Shape.path(b), Shape.path(a), distance) == distance
  if distance > 0 {
    expect (distance - 1) * (distance - 1) < least
    expect distance_within(Shape.path(a), Shape.path(b), distance - 1) is none
  }
}
