// Why the distances in edges.stet are the true ones.
part of edges

spec data Vector { x: Int, y: Int }

spec fn between(from: Point, to: Point) -> Vector { Vector { x: to.x - from.x, y: to.y - from.y } }
spec fn dot(u: Vector, v: Vector) -> Int { u.x * v.x + u.y * v.y }
spec fn det(u: Vector, v: Vector) -> Int { u.x * v.y - u.y * v.x }

// The squared length of `v * m - u * n`.
spec fn miss(u: Vector, v: Vector, n: Int, m: Int) -> Int {
  (v.x * m - u.x * n) * (v.x * m - u.x * n) + (v.y * m - u.y * n) * (v.y * m - u.y * n)
}

proof fn square_is_positive(n: Int) { claim n * n >= 0, n == 0 or n * n > 0 }

proof fn behind_start(u: Vector, v: Vector, n: Int, m: Int) {
  require dot(u, v) <= 0, n >= 0, m > 0
  claim miss(u, v, n, m) > (dot(v, v) - 1) * m * m
}

proof fn beside_edge(u: Vector, v: Vector, n: Int, m: Int, limit: Int) {
  require dot(u, u) > 0, m > 0, limit * dot(u, u) < det(u, v) * det(u, v)
  claim miss(u, v, n, m) > limit * m * m

  slack = dot(u, v) * m - dot(u, u) * n
  prove miss(u, v, n, m) * dot(u, u) == det(u, v) * det(u, v) * (m * m) + slack * slack
  square_is_positive(slack)
  scaling_keeps_order(limit * dot(u, u), det(u, v) * det(u, v), m * m)
}

proof fn foot_is_within(u: Vector, v: Vector, limit: Int) {
  require dot(u, u) > 0, det(u, v) * det(u, v) <= limit * dot(u, u)
  claim miss(u, v, dot(u, v), dot(u, u)) <= limit * dot(u, u) * dot(u, u)

  prove miss(u, v, dot(u, v), dot(u, u)) == det(u, v) * det(u, v) * dot(u, u)
}

proof fn found_place(point: Point, start: Point, end: Point, along: Fraction, limit: Int) {
  require along.is_on_edge()
  require miss(between(start, end), between(start, point), along.part, along.whole)
    <= limit * along.whole * along.whole
  claim any place: Fraction {
    place.is_on_edge() and is_within(point, start, end, place, limit)
  }
}

// A squared distance of `nearest` is what `point_to_edge` works out in each of its three cases.
proof fn nearest_place(point: Point, start: Point, end: Point, nearest: Int) {
  spec u = between(start, end)
  spec v = between(start, point)
  spec w = between(end, point)

  require if dot(u, v) <= 0 {
    nearest == dot(v, v)
  } else if dot(u, v) >= dot(u, u) {
    nearest == dot(w, w)
  } else {
    (nearest - 1) * dot(u, u) < det(u, v) * det(u, v) <= nearest * dot(u, u)
  }

  claim any along: Fraction {
    along.is_on_edge() and is_within(point, start, end, along, nearest)
  }

  claim every along: Fraction {
    if along.is_on_edge() { not is_within(point, start, end, along, nearest - 1) }
  }

  if dot(u, v) <= 0 {
    found_place(point, start, end, Fraction { part: 0, whole: 1 }, nearest)
    prove every along: Fraction {
      if along.is_on_edge() { not is_within(point, start, end, along, nearest - 1) }
    } by {
      behind_start(u, v, along.part, along.whole)
    }
  } else if dot(u, v) >= dot(u, u) {
    found_place(point, start, end, Fraction { part: 1, whole: 1 }, nearest)
    prove every along: Fraction {
      if along.is_on_edge() { not is_within(point, start, end, along, nearest - 1) }
    } by {
      behind_start(between(end, start), w, along.whole - along.part, along.whole)
    }
  } else {
    foot_is_within(u, v, nearest)
    found_place(point, start, end, Fraction { part: dot(u, v), whole: dot(u, u) }, nearest)
    prove every along: Fraction {
      if along.is_on_edge() { not is_within(point, start, end, along, nearest - 1) }
    } by {
      beside_edge(u, v, along.part, along.whole, nearest - 1)
    }
  }
}

// An edge that's beyond one limit is beyond any smaller one.
proof fn beyond(point: Point, start: Point, end: Point, limit: Int, smaller: Int) {
  require smaller <= limit
  require every along: Fraction {
    if along.is_on_edge() { not is_within(point, start, end, along, limit) }
  }

  claim every along: Fraction {
    if along.is_on_edge() { not is_within(point, start, end, along, smaller) }
  }
}
