// Points, paths and areas, and the distance between any two of them.
import server/store
import ./edges { edge_to_edge }
import ./geometry { Bounds, Point, bounds_of }
import ./winding { goes_round, is_closed, is_on_line, never_meet, stays_on_one_side, winds_around }

part proofs/shape

pub type Kind = point | path | area

// Every shape is a line of edges. A point's is one edge of no length, and an area's ends where it
// began.
pub type Shape { pub readonly kind: Kind, pub readonly line: List<Point>, bounds: Bounds }
  claim @line.size >= 2
  claim every point in @line { @bounds.has(point) }
  claim @kind is not :area or @line.first() == @line.last()

pub Shape is store.Row
pub Shape is Equal

fn Shape.new(kind: Kind, take line: List<Point>) -> Shape {
  require line.size >= 2
  proved require kind is not :area or is_closed(line)

  Shape { kind, bounds: bounds_of(line), line }
}

pub fn Shape.point(point: Point) -> Shape {
  claim result.kind is :point and result.line == [point, point]

  Shape(:point, [point, point])
}

pub fn Shape.path(points: [Point]) -> Shape {
  require points.size >= 2
  claim result.kind is :path and result.line == points

  Shape(:path, points)
}

// The corners go either way round, and the first may be repeated at the end.
pub fn Shape.area(corners: [Point]) -> Shape {
  require corners.size >= 3
  claim result.kind is :area and (result.line == corners or result.line == corners + [corners[0]])

  var line = copy corners
  if line.last() != corners[0] { line.push(corners[0]) }
  Shape(:area, line)
}

pub spec fn Shape.has_inside(self, point: Point) -> Bool {
  @kind is :area and goes_round(@line, point)
}

// For a point that's on the outline, it may give either answer.
fn Shape.surrounds(self, point: Point) -> Bool {
  claim @kind is :area and is_on_line(point, @line) or result == @has_inside(point)

  @kind is :area and winds_around(@line, @bounds, point)
}

pub spec fn has_corner_inside(inner: Shape, outer: Shape) -> Bool {
  any corner in inner.line { outer.has_inside(corner) }
}

// Unless their edges meet, one shape is wholly inside the other or wholly outside it. So one point
// of each is enough.
fn is_one_inside(a: Shape, b: Shape) -> Bool {
  claim has_edge_within(a, b, 0) or result == (has_corner_inside(a, b) or has_corner_inside(b, a))

  proof one_corner_is_enough(a, b)
  a.surrounds(b.line[0]) or b.surrounds(a.line[0])
}

// Up to 100 km.
pub type Reach = Int where 0 <= it <= 100_000_000

// The squared distance from edge `i` of one line to edge `j` of another.
pub fn edge_gap(a: [Point], i: Size, b: [Point], j: Size) -> i128 {
  require i + 1 < a.size, j + 1 < b.size

  edge_to_edge(a[i], a[i + 1], b[j], b[j + 1])
}

pub spec fn has_edge_within(a: Shape, b: Shape, distance: Int) -> Bool {
  any i in 0..a.line.size - 1 {
    any j in 0..b.line.size - 1 { edge_gap(a.line, i, b.line, j) <= distance * distance }
  }
}

pub spec fn are_near(a: Shape, b: Shape, distance: Int) -> Bool {
  has_corner_inside(a, b) or has_corner_inside(b, a) or has_edge_within(a, b, distance)
}

// They're that near, and not a millimeter nearer.
pub spec fn are_apart_by(a: Shape, b: Shape, distance: Int) -> Bool {
  are_near(a, b, distance) and (distance == 0 or not are_near(a, b, distance - 1))
}

// Returns the distance between two shapes, rounded up, or none if that's more than `reach`.
pub fn distance_within(a: Shape, b: Shape, reach: Reach) -> Reach? {
  claim (result is not none) == are_near(a, b, reach)
  claim if result is some(distance) { distance <= reach and are_apart_by(a, b, distance) }

  // Work that's inside a parcel always counts, however short the notice distance is.
  claim if any corner in a.line { b.has_inside(corner) } { result == 0 }

  if is_one_inside(a, b) { return 0 }
  too_far = i128(reach) * reach + 1
  squared = nearest_edges(a.line, a.whole_run(), b.line, b.whole_run(), too_far)
  if squared >= too_far { return none }
  root = Int(squared).isqrt()
  distance = if root * root == squared { root } else { root + 1 }
  distance
}

// The edges of a line from its point `start` to its point `end`.
data Run { start: Size, end: Size, bounds: Bounds }

spec fn Run.is_part_of(self, line: [Point]) -> Bool {
  @start < @end < line.size and every at in @start..@end + 1 { @bounds.has(line[at]) }
}

fn Shape.whole_run(self) -> Run { Run { start: 0, end: @line.size - 1, bounds: @bounds } }

fn run_of(line: [Point], start: Size, end: Size) -> Run {
  require start < end < line.size
  claim result.start == start, result.end == end, result.is_part_of(line)

  Run { start, end, bounds: bounds_of(line[start..end + 1]) }
}

fn Run.is_one_edge(self) -> Bool { @end - @start == 1 }

// Returns the least squared distance between an edge of one run and an edge of the other, or `best`
// if that's less. It halves the larger run, and skips a half whose bounds are too far to beat
// `best`.
// allow(deep-input): each level halves a run, so the depth is logarithmic.
fn nearest_edges(a: [Point], a_run: Run, b: [Point], b_run: Run, best: i128) -> i128 {
  proved require a_run.is_part_of(a), b_run.is_part_of(b)
  claim terminates
  decreases a_run.end - a_run.start + b_run.end - b_run.start
  claim result <= best
  claim every i in a_run.start..a_run.end {
    every j in b_run.start..b_run.end { result <= edge_gap(a, i, b, j) }
  }

  claim result == best or any i in a_run.start..a_run.end {
    any j in b_run.start..b_run.end { result == edge_gap(a, i, b, j) }
  }

  proof runs_are_beyond_gap(a, a_run, b, b_run)
  if a_run.bounds.gap(b_run.bounds) >= best { return best }
  if a_run.is_one_edge() and b_run.is_one_edge() {
    return min(best, edge_gap(a, a_run.start, b, b_run.start))
  }

  if b_run.is_one_edge()
      or (not a_run.is_one_edge() and a_run.bounds.span() >= b_run.bounds.span()) {
    (near, far) = halves(a, a_run, b_run.bounds)
    nearest_edges(a, far, b, b_run, nearest_edges(a, near, b, b_run, best))
  } else {
    (near, far) = halves(b, b_run, a_run.bounds)
    nearest_edges(a, a_run, b, far, nearest_edges(a, a_run, b, near, best))
  }
}

// The half that's nearer to `target` comes first, since its result often rules out the other.
fn halves(line: [Point], run: Run, target: Bounds) -> (Run, Run) {
  middle = (run.start + run.end) / 2
  (first, second) = (run_of(line, run.start, middle), run_of(line, middle, run.end))
  if first.bounds.gap(target) <= second.bounds.gap(target) {
    (first, second)
  } else {
    (second, first)
  }
}
