// Finds the slips that would make an outline cover the wrong ground, such as corners out of order.
import ./edges { cross, side }
import ./geometry { Point, bounds_of }
import ./shape { Shape }

pub type Flaw = flat | crosses_itself

// An outline may touch itself, so that a hole or a second piece can be joined on by a seam.
pub fn flaw(area: Shape) -> Flaw? {
  var line = copy area.line
  line.dedup()  // so that every edge has a direction
  if is_flat(line) { return :flat }
  if crosses_itself(line) { :crosses_itself } else { none }
}

// An outline encloses nothing if it comes back over every stretch that it goes along. Then, on each
// straight line, as many edges end at a point as begin there.
fn is_flat(line: [Point]) -> Bool {
  var unmatched = Map<(Point, (Int, Int)), Int>()
  for at in 0..line.size - 1 {
    (start, end) = (line[at], line[at + 1])
    slope = max(direction(start, end), direction(end, start))
    unmatched.get_or_insert((start, slope), 0) += 1
    unmatched.get_or_insert((end, slope), 0) -= 1
  }

  unmatched.all((_, count) => count == 0)
}

// Goes from left to right, and compares an edge only with those that begin before it ends.
fn crosses_itself(line: [Point]) -> Bool {
  var by_left = List.filled_by(line.size - 1, at => (at, bounds_of(line[at..at + 2])))
  by_left.sort_by_int(((_, bounds)) => bounds.left)
  for done, (i, bounds) in by_left {
    for (j, other) in by_left[done + 1..] {
      if other.left > bounds.right { break }
      if other.bottom > bounds.top or other.top < bounds.bottom { continue }
      if edges_cross(line, i, j) { return true }
    }
  }

  false
}

fn edges_cross(line: [Point], i: Int, j: Int) -> Bool {
  cross(line[i], line[i + 1], line[j], line[j + 1])
    or crosses_at_corner(line, i, j)
    or crosses_at_corner(line, j, i)
}

// Whether the outline comes to this corner again by that edge, and goes from one side of itself to
// the other. A corner at the edge's end is left to the next edge.
fn crosses_at_corner(line: [Point], corner: Int, edge: Int) -> Bool {
  (point, start, end) = (line[corner], line[edge], line[edge + 1])
  if side(start, end, point) != 0 or point == end { return false }
  if not bounds_of([start, end]).has(point) { return false }
  came_from = if point == start { corner_before(line, edge) } else { start }
  side_at_corner(line, corner, came_from) * side_at_corner(line, corner, end) < 0
}

// The line's last point repeats its first.
fn corner_before(line: [Point], corner: Int) -> Point {
  if corner == 0 { line[line.size - 2] } else { line[corner - 1] }
}

// 1 if the way from this corner to `target` sets off on the outline's left, -1 if it does on its
// right, and 0 if it runs along the outline.
fn side_at_corner(line: [Point], corner: Int, target: Point) -> Int {
  (previous, point, next) = (corner_before(line, corner), line[corner], line[corner + 1])
  way = direction(point, target)
  if way == direction(point, previous) or way == direction(point, next) { return 0 }
  left_of_first = side(previous, point, target) > 0
  left_of_second = side(point, next, target) > 0
  is_left = if side(previous, point, next) >= 0 {
    left_of_first and left_of_second
  } else {
    left_of_first or left_of_second
  }

  if is_left { 1 } else { -1 }
}

// The shortest whole step from one point toward another.
fn direction(start: Point, end: Point) -> (Int, Int) {
  require start != end

  (dx, dy) = (end.x - start.x, end.y - start.y)
  steps = dx.gcd(dy)
  (dx / steps, dy / steps)
}
