fn at(x: Int, y: Int) -> Point { Point { x, y } }

test "a point is measured to the nearest place on an edge, and not just to its ends" {
  expect point_to_edge(at(5, 3), at(0, 0), at(10, 0)) == 9
  expect point_to_edge(at(13, 4), at(0, 0), at(10, 0)) == 25
  expect point_to_edge(at(-3, 4), at(0, 0), at(10, 0)) == 25
  expect point_to_edge(at(3, 4), at(0, 0), at(0, 0)) == 25
}

test "a near miss isn't rounded down to a touch" {
  expect point_to_edge(at(1, 1), at(0, 0), at(1_000_000, 1_000_001)) == 1
}

test "edges that cross, touch or overlap are 0 apart" {
  expect edge_to_edge(at(0, 0), at(10, 10), at(0, 10), at(10, 0)) == 0
  expect edge_to_edge(at(0, 0), at(10, 0), at(5, 0), at(5, 9)) == 0
  expect edge_to_edge(at(0, 0), at(10, 0), at(5, 0), at(15, 0)) == 0
  expect edge_to_edge(at(0, 0), at(10, 0), at(12, 0), at(15, 0)) == 4
}

test "the far corners of the grid don't overflow" {
  far = 100_000_000_000
  expect point_to_edge(at(-far, far), at(-far, -far), at(far, far)) == i128(far) * far * 2
}

test "neither the order of two edges nor their direction matters" (
  a: Point,
  b: Point,
  c: Point,
  d: Point,
) {
  expect edge_to_edge(a, b, c, d) == edge_to_edge(c, d, a, b)
  expect edge_to_edge(a, b, c, d) == edge_to_edge(b, a, c, d)
}
