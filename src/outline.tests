import ./shape { distance_within }

fn area(corners: [(Int, Int)]) -> Shape { Shape.area(corners.map(((x, y)) => Point { x, y })) }

expect flaw(area([(0, 0), (9, 0), (9, 9), (0, 9)])) is none
expect flaw(area([(0, 0), (9, 0), (0, 9), (9, 9)])) == :crosses_itself
expect flaw(area([(0, 0), (3, 3), (9, 9)])) == :flat
expect flaw(area([(4, 4), (4, 4), (4, 4)])) == :flat

test "a hole on a seam isn't a flaw" {
  outer = [(0, 0), (9, 0), (9, 9), (0, 9), (0, 0)]
  hole = [(3, 3), (3, 6), (6, 6), (6, 3), (3, 3)]
  expect flaw(area(outer[..] + hole)) is none
}

test "a second piece on a seam isn't a flaw, whichever way round it goes" {
  first = [(9, 0), (9, 9), (0, 9), (0, 0), (9, 0)]
  second = [(20, 0), (29, 0), (29, 9), (20, 9), (20, 0)]
  expect flaw(area(first[..] + second)) is none
  expect flaw(area(first[..] + second.reversed())) is none
}

type Near = Int where 0 <= it <= 9

test "the sweep finds what comparing every pair of edges does" (corners: [(Near, Near); 5]) {
  var line = copy area(corners.map(((x, y)) => (Int(x), Int(y)))).line
  line.dedup()
  any_pair_crosses = any i in 1..line.size {
    any j in 1..i { edges_cross(line, i - 1, j - 1) }
  }

  expect crosses_itself(line) == any_pair_crosses
}

test "an outline that crosses itself at a corner is refused" {
  expect flaw(area([(0, 0), (8, 0), (8, 4), (4, 4), (4, 8), (0, 8)])) is none

  // The same L, with its corners out of order.
  expect flaw(area([(0, 0), (8, 0), (0, 8), (4, 8), (8, 4), (4, 4)])) == :crosses_itself
}

// Every outline of four corners whose coordinates are 0, 6 or 12.
fn small_outlines() -> List<List<(Int, Int)>> {
  List.filled_by(9.pow(4), number => {
    [1, 9, 81, 729].map(digit => (number / digit % 3 * 6, number / digit / 3 % 3 * 6))
  })
}

// Whether an outline crosses itself depends on the line that it draws, and not on where that line
// has corners.
test "extra corners along the edges neither hide a crossing nor make one" {
  for corners in small_outlines() {
    for parts in [[2, 1, 1, 1], [3, 1, 6, 2]] {
      expect flaw(area(split_edges(corners, parts))) == flaw(area(corners))
    }
  }
}

fn split_edges(corners: [(Int, Int)], parts: [Int]) -> List<(Int, Int)> {
  var split = List<(Int, Int)>()
  for at, (x, y) in corners {
    (to_x, to_y) = corners[(at + 1) % corners.size]
    for step in 0..parts[at] {
      split.push((x + (to_x - x) * step / parts[at], y + (to_y - y) * step / parts[at]))
    }
  }

  split
}

test "two bends that meet are a flaw only if they pass through each other" {
  (corners, expected) = each(
    ([(0, 0), (1, 5), (5, 2), (0, 0), (6, -1), (-3, -4)], none),
    ([(0, 0), (1, 5), (5, 2), (0, 0), (-3, -4), (6, -1)], some(Flaw.crosses_itself)),
  )

  // From any corner, either way round, and with each corner given twice.
  first = each(0..6)
  turned = corners[first..] + corners[..first]
  expect flaw(area(turned)) == expected
  expect flaw(area(turned.reversed())) == expected
  expect flaw(area(List.filled_by(12, at => turned[at / 2]))) == expected
}

test "an outline that only goes out and back is refused" {
  // A square whose last corner has its x and y swapped.
  expect flaw(area([(0, 0), (9, 0), (9, 9), (9, 0)])) == :flat
}

fn covers(ground: Shape, place: Shape) -> Bool { distance_within(place, ground, 0) is not none }

test "an outline is flat just if no place is inside it" {
  places = List.filled_by(13 * 13, at => Shape.point(Point { x: at % 13, y: at / 13 }))
  for corners in small_outlines() {
    ground = area(split_edges(corners, [1, 2, 1, 1]))
    fence = Shape.path(ground.line)
    has_inside = places.any(place => covers(ground, place) and not covers(fence, place))
    expect (flaw(ground) == :flat) == not has_inside
  }
}
