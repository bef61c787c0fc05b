// Exact distances between points and straight edges.
//
// A distance is squared, and then rounded up to a whole number. That loses nothing in a comparison
// with a whole number of millimeters, so work that's exactly at the notice distance always counts.
import ./geometry { Point }

part proofs/edges, proofs/edge_pairs

// Positive if `point` is to the left of the line from `start` to `end`, and 0 if it's on that line.
pub fn side(start: Point, end: Point, point: Point) -> i128 {
  i128(end.x - start.x) * (point.y - start.y) - i128(end.y - start.y) * (point.x - start.x)
}

fn point_to_point(a: Point, b: Point) -> i128 {
  i128(b.x - a.x) * (b.x - a.x) + i128(b.y - a.y) * (b.y - a.y)
}

// The place that's `part / whole` of the way along an edge.
pub spec data Fraction { part: Int, whole: Int }

pub spec fn Fraction.is_on_edge(self) -> Bool { 0 <= @part <= @whole and @whole > 0 }

// Whether that place's squared distance from `point` is at most `limit`, by Pythagoras. Both sides
// are multiplied by `whole` squared, so nothing is rounded.
pub spec fn is_within(point: Point, start: Point, end: Point, along: Fraction, limit: Int) -> Bool {
  dx = (point.x - start.x) * along.whole - (end.x - start.x) * along.part
  dy = (point.y - start.y) * along.whole - (end.y - start.y) * along.part
  dx * dx + dy * dy <= limit * along.whole * along.whole
}

pub fn point_to_edge(point: Point, start: Point, end: Point) -> i128 {
  claim never panics

  // Some place on the edge is that near, and none is nearer.
  claim any along: Fraction {
    along.is_on_edge() and is_within(point, start, end, along, result)
  }

  claim every along: Fraction {
    if along.is_on_edge() { not is_within(point, start, end, along, result - 1) }
  }

  length = point_to_point(start, end)
  progress =
    i128(end.x - start.x) * (point.x - start.x) + i128(end.y - start.y) * (point.y - start.y)
  prove length == dot(between(start, end), between(start, end))
  prove progress == dot(between(start, end), between(start, point))
  nearest = if progress <= 0 {
    point_to_point(start, point)
  } else if progress >= length {
    point_to_point(end, point)
  } else {
    // Pythagoras, with the squared distance along the edge rounded down.
    covered = progress.mul_div(progress, length, :floor) else never
    point_to_point(start, point) - covered
  }

  proof nearest_place(point, start, end, nearest)
  nearest
}

// Whether each edge passes from one side of the other to its other side. Touching doesn't count.
pub fn cross(a: Point, b: Point, c: Point, d: Point) -> Bool {
  side(a, b, c).sign() * side(a, b, d).sign() < 0
    and side(c, d, a).sign() * side(c, d, b).sign() < 0
}

// A place that's `first / whole` of the way along one edge, and `second / whole` along another.
pub spec data Places { first: Int, second: Int, whole: Int }

pub spec fn Places.are_on_edges(self) -> Bool {
  0 <= @first <= @whole and 0 <= @second <= @whole and @whole > 0
}

// Whether the squared distance between those places, on a-b and on c-d, is at most `limit`.
pub spec fn are_within(a: Point, b: Point, c: Point, d: Point, places: Places, limit: Int) -> Bool {
  dx = (a.x - c.x) * places.whole + (b.x - a.x) * places.first - (d.x - c.x) * places.second
  dy = (a.y - c.y) * places.whole + (b.y - a.y) * places.first - (d.y - c.y) * places.second
  dx * dx + dy * dy <= limit * places.whole * places.whole
}

// From the edge a-b to the edge c-d.
pub fn edge_to_edge(a: Point, b: Point, c: Point, d: Point) -> i128 {
  claim never panics

  // Some two places on the edges are that near, and no two are nearer.
  claim any places: Places {
    places.are_on_edges() and are_within(a, b, c, d, places, result)
  }

  claim every places: Places {
    if places.are_on_edges() { not are_within(a, b, c, d, places, result - 1) }
  }

  if cross(a, b, c, d) {
    proof crossing_edges_meet(a, b, c, d)
    return 0
  }

  (from_a, from_b) = (point_to_edge(a, c, d), point_to_edge(b, c, d))
  (from_c, from_d) = (point_to_edge(c, a, b), point_to_edge(d, a, b))
  nearest = min(min(from_a, from_b), min(from_c, from_d))
  proof an_end_is_within(a, b, c, d, nearest)

  // No end is nearer than `nearest`, so no other place is either.
  proof beyond(a, c, d, from_a - 1, nearest - 1)
  proof beyond(b, c, d, from_b - 1, nearest - 1)  // Kept from pruning, to show all four ends.
  proof beyond(c, a, b, from_c - 1, nearest - 1)
  proof beyond(d, a, b, from_d - 1, nearest - 1)  // Kept from pruning, to show all four ends.
  proof ends_are_nearest(a, b, c, d, nearest - 1)
  nearest
}
