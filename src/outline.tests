fn area(corners: [(Int, Int)]) -> Shape { Shape.area(corners.map(((x, y)) => Point { x, y })) }

expect flaw(area([(0, 0), (9, 0), (9, 9), (0, 9)])) is none
expect flaw(area([(0, 0), (9, 0), (0, 9), (9, 9)])) == :crosses_itself
expect flaw(area([(0, 0), (3, 3), (9, 9)])) == :flat
expect flaw(area([(4, 4), (4, 4), (4, 4)])) == :flat

test "a hole on a seam isn't a flaw" {
  outer = [(0, 0), (9, 0), (9, 9), (0, 9), (0, 0)]
  hole = [(3, 3), (3, 6), (6, 6), (6, 3), (3, 3)]
  expect flaw(area(outer[..] + hole)) is none
}

type Near = Int where 0 <= it <= 9

test "the sweep finds what comparing every pair of edges does" (corners: [(Near, Near); 5]) {
  line = area(corners.map(((x, y)) => (Int(x), Int(y)))).line
  any_pair_crosses = any i in 1..line.size {
    any j in 1..i { cross(line[i - 1], line[i], line[j - 1], line[j]) }
  }

  expect crosses_itself(line) == any_pair_crosses
}

test "an outline that crosses itself at a corner is refused" {
  expect flaw(area([(0, 0), (8, 0), (8, 4), (4, 4), (4, 8), (0, 8)])) is none

  // The same L, with its corners out of order.
  expect flaw(area([(0, 0), (8, 0), (0, 8), (4, 8), (8, 4), (4, 4)])) == :crosses_itself
}
