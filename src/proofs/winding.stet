// Why it makes no difference whether we look up from a point, or to its right.
part of winding

// 1 if the edge passes upward on the right of the point, and -1 if it passes downward.
spec fn pass_right(start: Point, end: Point, point: Point) -> Int {
  if start.y <= point.y < end.y and clearance(start, end, point) < 0 { return 1 }
  if end.y <= point.y < start.y and clearance(start, end, point) > 0 { -1 } else { 0 }
}

spec fn passes_right(line: [Point], count: Int, point: Point) -> Int {
  if count <= 0 or count >= line.size { return 0 }
  passes_right(line, count - 1, point) + pass_right(line[count - 1], line[count], point)
}

// 1 if the corner is in the quarter of the plane that's above the point and to its right.
spec fn in_quarter(corner: Point, point: Point) -> Int {
  if corner.x > point.x and corner.y > point.y { 1 } else { 0 }
}

// An edge only enters or leaves that quarter by passing over the point or on its right.
proof fn edge_crosses_quarter(start: Point, end: Point, point: Point) {
  require not is_on_edge(point, start, end)
  claim pass_right(start, end, point) - pass_over(start, end, point)
    == in_quarter(end, point) - in_quarter(start, point)
}

// So a line that ends where it began does each as often.
proof fn both_ways_agree(line: [Point], count: Int, point: Point) {
  require 0 <= count < line.size
  claim is_on_line(point, line)
    or passes_right(line, count, point) - passes_over(line, count, point)
      == in_quarter(line[count], point) - in_quarter(line[0], point)

  if count > 0 and not is_on_line(point, line) {
    both_ways_agree(line, count - 1, point)

    // The prover finds this step by itself. It's kept from pruning, since it explains the claim.
    edge_crosses_quarter(line[count - 1], line[count], point)
  }
}

proof fn none_pass_outside(line: [Point], count: Int, bounds: Bounds, point: Point) {
  require 0 <= count < line.size, every corner in line { bounds.has(corner) }
  claim bounds.left <= point.x <= bounds.right or passes_over(line, count, point) == 0
  claim bounds.bottom <= point.y <= bounds.top or passes_right(line, count, point) == 0

  if count > 0 { none_pass_outside(line, count - 1, bounds, point) }
}
