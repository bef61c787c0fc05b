// Why the search may skip a run by its bounds: no two edges are nearer than their rectangles are.
// And why it tests just one corner of each shape for being inside the other.
part of shape

// A place on an edge is between the limits that the edge's ends are between.
proof fn stays_between(low: Int, high: Int, start: Int, end: Int, part: Int, whole: Int) {
  require low <= start <= high, low <= end <= high, 0 <= part <= whole
  claim low * whole <= start * whole + (end - start) * part <= high * whole
}

proof fn gap_on_one_axis(step: Int, below: Int, above: Int, whole: Int) {
  spec gap = max(max(below, above), 0)

  require whole > 0, step >= below * whole, -step >= above * whole

  claim gap * gap * (whole * whole) <= step * step
}

proof fn places_are_beyond_gap(
  a: Point,
  b: Point,
  p: Bounds,
  c: Point,
  d: Point,
  q: Bounds,
  places: edges.Places,
  limit: Int,
) {
  require p.has(a), p.has(b), q.has(c), q.has(d)
  require places.are_on_edges(), edges.are_within(a, b, c, d, places, limit)
  claim p.gap(q) <= limit

  edges.Places { first, second, whole } = places

  // Each place is inside its own rectangle, on both axes. The prover can do without some of these
  // steps. Their comments stop `stet prove --prune` from leaving gaps in the pattern.
  stays_between(p.left, p.right, a.x, b.x, first, whole)   // Kept from pruning.
  stays_between(p.bottom, p.top, a.y, b.y, first, whole)   // Kept from pruning.
  stays_between(q.left, q.right, c.x, d.x, second, whole)  // Kept from pruning.
  stays_between(q.bottom, q.top, c.y, d.y, second, whole)  // Kept from pruning.
  dx = (a.x - c.x) * whole + (b.x - a.x) * first - (d.x - c.x) * second
  dy = (a.y - c.y) * whole + (b.y - a.y) * first - (d.y - c.y) * second
  gap_on_one_axis(dx, p.left - q.right, q.left - p.right, whole)
  gap_on_one_axis(dy, p.bottom - q.top, q.bottom - p.top, whole)
}

proof fn edges_are_beyond_gap(a: Point, b: Point, p: Bounds, c: Point, d: Point, q: Bounds) {
  require p.has(a), p.has(b), q.has(c), q.has(d)
  claim p.gap(q) <= edge_to_edge(a, b, c, d)

  squared = edge_to_edge(a, b, c, d)
  prove every places: edges.Places {
    if places.are_on_edges() and edges.are_within(a, b, c, d, places, squared) {
      p.gap(q) <= squared
    }
  } by {
    places_are_beyond_gap(a, b, p, c, d, q, places, squared)
  }
}

proof fn runs_are_beyond_gap(a: [Point], a_run: Run, b: [Point], b_run: Run) {
  require a_run.is_part_of(a), b_run.is_part_of(b)
  claim every i in a_run.start..a_run.end {
    every j in b_run.start..b_run.end { a_run.bounds.gap(b_run.bounds) <= edge_gap(a, i, b, j) }
  }

  prove every i in a_run.start..a_run.end {
    every j in b_run.start..b_run.end { a_run.bounds.gap(b_run.bounds) <= edge_gap(a, i, b, j) }
  } by {
    edges_are_beyond_gap(a[i], a[i + 1], a_run.bounds, b[j], b[j + 1], b_run.bounds)
  }
}

proof fn edge_gap_is_mutual(a: [Point], i: Size, b: [Point], j: Size) {
  require i + 1 < a.size, j + 1 < b.size
  claim edge_to_edge(b[j], b[j + 1], a[i], a[i + 1]) == edge_gap(a, i, b, j)
}

spec fn first_corner_decides(inner: Shape, outer: Shape) -> Bool {
  outer.kind is not :area
    or not is_on_line(inner.line[0], outer.line)
      and has_corner_inside(inner, outer) == outer.has_inside(inner.line[0])
}

proof fn one_corner_is_enough(a: Shape, b: Shape) {
  claim has_edge_within(a, b, 0) or first_corner_decides(a, b) and first_corner_decides(b, a)

  if not has_edge_within(a, b, 0) {
    prove never_meet(a.line, b.line)
    prove every j in 0..b.line.size - 1 {
      every i in 0..a.line.size - 1 {
        edge_to_edge(b.line[j], b.line[j + 1], a.line[i], a.line[i + 1]) > 0
      }
    } by {
      edge_gap_is_mutual(a.line, i, b.line, j)
    }

    if b.kind is :area { stays_on_one_side(a.line, b.line) }
    if a.kind is :area { stays_on_one_side(b.line, a.line) }
  }
}
