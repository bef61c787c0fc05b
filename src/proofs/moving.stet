// Why a point can't get into an outline, or out of it, without meeting it.
//
// Move the point from p to q, and take the strip of the plane that's above that move. An edge that
// the move doesn't meet can only enter or leave the strip by passing over p or over q. A closed
// line enters as often as it leaves, so it has the same count at both.
part of winding

spec fn touch(p: Point, q: Point, a: Point, b: Point) -> Bool {
  cross(p, q, a, b)
    or is_on_edge(p, a, b)
    or is_on_edge(q, a, b)
    or is_on_edge(a, p, q)
    or is_on_edge(b, p, q)
}

proof fn on_edge_is_at_no_distance(point: Point, start: Point, end: Point) {
  require is_on_edge(point, start, end)
  claim edges.point_to_edge(point, start, end) <= 0

  along = if start.x != end.x {
    edges.Fraction { part: (point.x - start.x).abs(), whole: (end.x - start.x).abs() }
  } else {
    edges.Fraction { part: (point.y - start.y).abs(), whole: max((end.y - start.y).abs(), 1) }
  }

  prove (point.x - start.x) * along.whole == (end.x - start.x) * along.part
  prove (point.y - start.y) * along.whole == (end.y - start.y) * along.part
  prove along.is_on_edge()
  prove edges.is_within(point, start, end, along, 0)
  prove not edges.is_within(point, start, end, along, edges.point_to_edge(point, start, end) - 1)
}

proof fn apart_edges_do_not_touch(p: Point, q: Point, a: Point, b: Point) {
  require edge_to_edge(p, q, a, b) > 0
  claim not touch(p, q, a, b)

  if is_on_edge(p, a, b) { on_edge_is_at_no_distance(p, a, b) }
  if is_on_edge(q, a, b) { on_edge_is_at_no_distance(q, a, b) }
  if is_on_edge(a, p, q) { on_edge_is_at_no_distance(a, p, q) }
  if is_on_edge(b, p, q) { on_edge_is_at_no_distance(b, p, q) }
}

// 1 if the corner is above a move to the right, and -1 if it's above a move to the left.
spec fn in_strip(corner: Point, p: Point, q: Point) -> Int {
  if p.x < corner.x <= q.x and clearance(p, q, corner) < 0 { return 1 }
  if q.x < corner.x <= p.x and clearance(q, p, corner) < 0 { -1 } else { 0 }
}

proof fn no_clearance_is_on_edge(point: Point, start: Point, end: Point) {
  claim if clearance(start, end, point) == 0
      and start.x != end.x
      and min(start.x, end.x) <= point.x <= max(start.x, end.x) {
    is_on_edge(point, start, end)
  }
}

// The heart of it, for a move and an edge that both go to the right. `over_p` is the edge's
// clearance over p, `over_a` is the move's over a, and so on.
proof fn order_is_kept(
  p: Int,
  q: Int,
  a: Int,
  b: Int,
  over_p: Int,
  over_q: Int,
  over_a: Int,
  over_b: Int,
) {
  require p < q, a < b
  require over_p - over_q == over_b - over_a
  require over_q * p - over_p * q + over_b * a - over_a * b == 0
  require not (over_p.sign() * over_q.sign() < 0 and over_a.sign() * over_b.sign() < 0)
  require not (over_p == 0 and a <= p <= b), not (over_q == 0 and a <= q <= b)
  require not (over_a == 0 and p <= a <= q), not (over_b == 0 and p <= b <= q)
  claim if a <= p and q <= b { (over_p > 0) == (over_q > 0) }
  claim if p <= a and b <= q { (over_a < 0) == (over_b < 0) }
  claim if a <= p <= b <= q { (over_p > 0) == (over_b < 0) }
  claim if p <= a <= q <= b { (over_q > 0) == (over_a < 0) }
}

proof fn rightward_edge_crosses_strip(p: Point, q: Point, a: Point, b: Point) {
  require not touch(p, q, a, b), p.x <= q.x, a.x <= b.x
  claim pass_over(a, b, q) - pass_over(a, b, p) == in_strip(b, p, q) - in_strip(a, p, q)

  (over_p, over_q) = (clearance(a, b, p), clearance(a, b, q))
  (over_a, over_b) = (clearance(p, q, a), clearance(p, q, b))
  prove over_p == -side(a, b, p) and over_q == -side(a, b, q)
  prove over_a == -side(p, q, a) and over_b == -side(p, q, b)
  no_clearance_is_on_edge(p, a, b)
  no_clearance_is_on_edge(q, a, b)
  no_clearance_is_on_edge(a, p, q)
  no_clearance_is_on_edge(b, p, q)
  if p.x < q.x and a.x < b.x {
    order_is_kept(p.x, q.x, a.x, b.x, over_p, over_q, over_a, over_b)
  }
}

proof fn edge_crosses_strip(p: Point, q: Point, a: Point, b: Point) {
  require not touch(p, q, a, b)
  claim pass_over(a, b, q) - pass_over(a, b, p) == in_strip(b, p, q) - in_strip(a, p, q)

  (from, to) = if p.x <= q.x { (p, q) } else { (q, p) }
  (left, right) = if a.x <= b.x { (a, b) } else { (b, a) }
  rightward_edge_crosses_strip(from, to, left, right)
}

proof fn line_crosses_strip(p: Point, q: Point, outline: [Point], count: Int) {
  require 0 <= count < outline.size
  require every j in 0..outline.size - 1 { edge_to_edge(p, q, outline[j], outline[j + 1]) > 0 }
  claim passes_over(outline, count, q) - passes_over(outline, count, p)
    == in_strip(outline[count], p, q) - in_strip(outline[0], p, q)

  if count > 0 {
    line_crosses_strip(p, q, outline, count - 1)
    apart_edges_do_not_touch(p, q, outline[count - 1], outline[count])
    edge_crosses_strip(p, q, outline[count - 1], outline[count])
  }
}

proof fn count_stays_along_line(line: [Point], at: Int, outline: [Point]) {
  require 0 <= at < line.size, is_closed(outline), never_meet(line, outline)
  claim passes_over(outline, outline.size - 1, line[at])
    == passes_over(outline, outline.size - 1, line[0])

  if at > 0 {
    count_stays_along_line(line, at - 1, outline)
    line_crosses_strip(line[at - 1], line[at], outline, outline.size - 1)
  }
}
