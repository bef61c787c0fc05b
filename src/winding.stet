// What it means for a point to be inside an outline, and how that's worked out.
//
// The meaning looks straight up from the point, and the code looks to its right. They share no
// arithmetic, so a slip in one isn't in the other.
import ./edges { cross, edge_to_edge, side }
import ./geometry { Bounds, Point }

part proofs/winding, proofs/moving

// The height of the edge from `left` to `right` over the point, times the edge's width.
spec fn clearance(left: Point, right: Point, point: Point) -> Int {
  (left.y - point.y) * (right.x - point.x) + (right.y - point.y) * (point.x - left.x)
}

// 1 if the edge passes over the point from right to left, and -1 if it does from left to right.
spec fn pass_over(start: Point, end: Point, point: Point) -> Int {
  if end.x <= point.x < start.x and clearance(end, start, point) > 0 { return 1 }
  if start.x <= point.x < end.x and clearance(start, end, point) > 0 { -1 } else { 0 }
}

spec fn passes_over(line: [Point], count: Int, point: Point) -> Int {
  if count <= 0 or count >= line.size { return 0 }
  passes_over(line, count - 1, point) + pass_over(line[count - 1], line[count], point)
}

// A closed line goes round a point if it passes over it more often one way than the other.
pub spec fn goes_round(line: [Point], point: Point) -> Bool {
  passes_over(line, line.size - 1, point) != 0
}

pub spec fn is_closed(line: [Point]) -> Bool { line.size >= 2 and line[0] == line[line.size - 1] }

pub spec fn is_on_edge(point: Point, start: Point, end: Point) -> Bool {
  clearance(start, end, point) == 0
    and min(start.x, end.x) <= point.x <= max(start.x, end.x)
    and min(start.y, end.y) <= point.y <= max(start.y, end.y)
}

pub spec fn is_on_line(point: Point, line: [Point]) -> Bool {
  any at in 0..line.size - 1 { is_on_edge(point, line[at], line[at + 1]) }
}

// Whether a closed line that's within `bounds` goes round the point. For a point that's on the
// line, it may give either answer.
pub fn winds_around(line: [Point], bounds: Bounds, point: Point) -> Bool {
  proved require is_closed(line), every corner in line { bounds.has(corner) }
  claim is_on_line(point, line) or result == goes_round(line, point)

  proof both_ways_agree(line, line.size - 1, point)
  if not bounds.has(point) {
    proof none_pass_outside(line, line.size - 1, bounds, point)
    return false
  }

  var turns = 0
  for at in 0..line.size - 1 {
    invariant turns == passes_right(line, at, point)

    (start, end) = (line[at], line[at + 1])
    if start.y <= point.y < end.y and side(start, end, point) > 0 { turns += 1 }
    if end.y <= point.y < start.y and side(start, end, point) < 0 { turns -= 1 }
  }

  turns != 0
}

pub spec fn never_meet(a: [Point], b: [Point]) -> Bool {
  every i in 0..a.size - 1 {
    every j in 0..b.size - 1 { edge_to_edge(a[i], a[i + 1], b[j], b[j + 1]) > 0 }
  }
}

// A line that never meets an outline is wholly inside it or wholly outside it.
pub proof fn stays_on_one_side(line: [Point], outline: [Point]) {
  require line.size >= 2, is_closed(outline), never_meet(line, outline)
  claim not is_on_line(line[0], outline)
  claim every corner in line { goes_round(outline, corner) == goes_round(outline, line[0]) }

  prove every j in 0..outline.size - 1 { not is_on_edge(line[0], outline[j], outline[j + 1]) } by {
    apart_edges_do_not_touch(line[0], line[1], outline[j], outline[j + 1])
  }

  prove every at in 0..line.size {
    goes_round(outline, line[at]) == goes_round(outline, line[0])
  } by {
    count_stays_along_line(line, at, outline)
  }
}
