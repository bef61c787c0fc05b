// Finds the slips that would make an outline cover the wrong ground, such as corners out of order.
import ./edges { cross, side }
import ./geometry { Point, bounds_of }
import ./shape { Shape }

pub type Flaw = flat | crosses_itself

// An outline may touch itself, so that a hole or a second piece can be joined on by a seam.
pub fn flaw(area: Shape) -> Flaw? {
  if is_flat(area.line) { return :flat }
  if crosses_itself(area.line) { :crosses_itself } else { none }
}

fn is_flat(line: [Point]) -> Bool {
  other = line.first_where(point => point != line[0]) else return true
  line.all(point => side(line[0], other, point) == 0)
}

// Goes from left to right, and compares an edge only with those that begin before it ends.
fn crosses_itself(line: [Point]) -> Bool {
  var by_left = List.filled_by(line.size - 1, at => (at, bounds_of(line[at..at + 2])))
  by_left.sort_by_int(((_, bounds)) => bounds.left)
  for done, (i, bounds) in by_left {
    for (j, other) in by_left[done + 1..] {
      if other.left > bounds.right { break }
      if other.bottom > bounds.top or other.top < bounds.bottom { continue }
      if cross(line[i], line[i + 1], line[j], line[j + 1]) { return true }
    }
  }

  false
}
