// Why two edges that don't cross are nearest at an end of one of them.
//
// Take a place on each edge, and slide both toward where the edges' lines meet, or along them if
// they're parallel. That takes the places no further apart, and in time one of them reaches an end.
part of edges

// One coordinate of the step between two places, times `whole`. `e` is the step between the edges'
// starts, and `u` and `v` are the edges.
spec fn step(e: Int, u: Int, v: Int, places: Places) -> Int {
  e * places.whole + u * places.first - v * places.second
}

spec fn apart(e: Vector, u: Vector, v: Vector, places: Places) -> Int {
  step(e.x, u.x, v.x, places) * step(e.x, u.x, v.x, places)
    + step(e.y, u.y, v.y, places) * step(e.y, u.y, v.y, places)
}

spec fn Places.are_inside(self) -> Bool { 0 < @first < @whole and 0 < @second < @whole }

// Where the two lines meet. If they're parallel, `whole` is 0, and it's a direction along them.
spec fn meeting(e: Vector, u: Vector, v: Vector) -> Places {
  claim step(e.x, u.x, v.x, result) == 0, step(e.y, u.y, v.y, result) == 0
  claim result.whole >= 0, result.whole != 0 or result.first != 0 or result.second != 0
  claim result.are_inside()
    == (0 < det(v, e) < det(u, v) and 0 < det(u, e) < det(u, v)
      or det(u, v) < det(v, e) < 0 and det(u, v) < det(u, e) < 0)

  if det(u, v) > 0 {
    return Places { first: det(v, e), second: det(u, e), whole: det(u, v) }
  }

  if det(u, v) < 0 {
    return Places { first: -det(v, e), second: -det(u, e), whole: -det(u, v) }
  }

  if u.x != 0 { return Places { first: v.x, second: u.x, whole: 0 } }
  if u.y != 0 { return Places { first: v.y, second: u.y, whole: 0 } }
  Places { first: 1, second: 0, whole: 0 }
}

proof fn cross_at_meeting(a: Point, b: Point, c: Point, d: Point) {
  claim cross(a, b, c, d) == meeting(between(c, a), between(a, b), between(c, d)).are_inside()

  (e, u, v) = (between(c, a), between(a, b), between(c, d))
  prove side(c, d, a) == det(v, e) and side(c, d, b) == det(v, e) - det(u, v)
}

proof fn same_measure(a: Point, b: Point, c: Point, d: Point, places: Places, limit: Int) {
  claim are_within(a, b, c, d, places, limit)
    == (apart(between(c, a), between(a, b), between(c, d), places)
      <= limit * places.whole * places.whole)
}

proof fn never_negative(a: Point, b: Point, c: Point, d: Point, places: Places, limit: Int) {
  require places.whole > 0, limit < 0
  claim not are_within(a, b, c, d, places, limit)

  same_measure(a, b, c, d, places, limit)
}

proof fn crossing_edges_meet(a: Point, b: Point, c: Point, d: Point) {
  require cross(a, b, c, d)
  claim any places: Places { places.are_on_edges() and are_within(a, b, c, d, places, 0) }
  claim every places: Places {
    if places.are_on_edges() { not are_within(a, b, c, d, places, -1) }
  }

  found = meeting(between(c, a), between(a, b), between(c, d))
  cross_at_meeting(a, b, c, d)
  same_measure(a, b, c, d, found, 0)
  prove every places: Places {
    if places.are_on_edges() { not are_within(a, b, c, d, places, -1) }
  } by {
    never_negative(a, b, c, d, places, -1)
  }
}

// A blend of the places that we start from, and those that we slide toward.
spec data Blend { from: Int, toward: Int }

spec fn Blend.of(self, from: Int, toward: Int) -> Int { @from * from + @toward * toward }

spec fn Blend.places(self, from: Places, toward: Places) -> Places {
  Places {
    first: @of(from.first, toward.first),
    second: @of(from.second, toward.second),
    whole: @of(from.whole, toward.whole),
  }
}

// Shortens a slide, if it would take the distance to one end below 0.
spec fn Blend.stopped(self, from: Int, toward: Int) -> Blend {
  if @of(from, toward) < 0 { Blend { from: -toward, toward: from } } else { self }
}

proof fn stopping(blend: Blend, from: Int, toward: Int) {
  require blend.from >= 0, blend.toward > 0, from > 0
  claim blend.stopped(from, toward).of(from, toward) >= 0
  claim blend.stopped(from, toward) == blend
    or toward < 0 and blend.stopped(from, toward).of(from, toward) == 0
}

// A shorter slide doesn't pass an end that the longer one didn't.
proof fn stopping_sooner(blend: Blend, from: Int, toward: Int, other_from: Int, other_toward: Int) {
  require blend.from >= 0, blend.toward > 0, from > 0, other_from > 0
  require blend.of(other_from, other_toward) >= 0
  claim blend.stopped(from, toward).of(other_from, other_toward) >= 0

  if blend.of(from, toward) < 0 { mul_nonnegative(blend.of(other_from, other_toward), from) }
}

// The longest slide that keeps both places on their edges.
spec fn slide(from: Places, toward: Places) -> Blend {
  Blend { from: 0, toward: 1 }
    .stopped(from.first, toward.first)
    .stopped(from.whole - from.first, toward.whole - toward.first)
    .stopped(from.second, toward.second)
    .stopped(from.whole - from.second, toward.whole - toward.second)
}

proof fn slide_reaches_an_end(from: Places, toward: Places) {
  require from.are_inside(), not toward.are_inside()
  require toward.whole >= 0, toward.whole != 0 or toward.first != 0 or toward.second != 0
  claim slide(from, toward).from >= 0, slide(from, toward).toward > 0
  claim slide(from, toward).places(from, toward).are_on_edges()
  claim not slide(from, toward).places(from, toward).are_inside()

  (f1, f2, f3, f4) = (from.first, from.whole - from.first, from.second, from.whole - from.second)
  (t1, t2, t3, t4) =
    (toward.first, toward.whole - toward.first, toward.second, toward.whole - toward.second)

  // Each of the four ends may stop the slide sooner, which keeps it within the earlier ones. The
  // prover can do without some of these steps. Their comments stop `stet prove --prune` from
  // leaving gaps in the pattern.
  b0 = Blend { from: 0, toward: 1 }
  stopping(b0, f1, t1)  // Kept from pruning.
  b1 = b0.stopped(f1, t1)
  stopping(b1, f2, t2)                 // Kept from pruning.
  stopping_sooner(b1, f2, t2, f1, t1)  // Kept from pruning.
  b2 = b1.stopped(f2, t2)
  stopping(b2, f3, t3)                 // Kept from pruning.
  stopping_sooner(b2, f3, t3, f1, t1)  // Kept from pruning.
  stopping_sooner(b2, f3, t3, f2, t2)  // Kept from pruning.
  b3 = b2.stopped(f3, t3)
  stopping(b3, f4, t4)                 // Kept from pruning.
  stopping_sooner(b3, f4, t4, f1, t1)  // Kept from pruning.
  stopping_sooner(b3, f4, t4, f2, t2)  // Kept from pruning.
  stopping_sooner(b3, f4, t4, f3, t3)  // Kept from pruning.
}

proof fn scaled_is_within(
  x: Int,
  y: Int,
  whole: Int,
  limit: Int,
  scale: Int,
  new_x: Int,
  new_y: Int,
  new_whole: Int,
) {
  require x * x + y * y <= limit * whole * whole, limit >= 0
  require new_x == x * scale, new_y == y * scale, 0 <= whole * scale <= new_whole
  claim new_x * new_x + new_y * new_y <= limit * new_whole * new_whole

  mul_monotonic(x * x + y * y, limit * whole * whole, scale * scale)
  product_grows(whole * scale, whole * scale, new_whole, new_whole)
}

proof fn sliding_stays_within(
  e: Vector,
  u: Vector,
  v: Vector,
  from: Places,
  blend: Blend,
  limit: Int,
) {
  spec slid = blend.places(from, meeting(e, u, v))

  require blend.from >= 0, blend.toward > 0, from.whole > 0, limit >= 0
  require apart(e, u, v, from) <= limit * from.whole * from.whole

  claim apart(e, u, v, slid) <= limit * slid.whole * slid.whole

  scaled_is_within(
    step(e.x, u.x, v.x, from),
    step(e.y, u.y, v.y, from),
    from.whole,
    limit,
    blend.from,
    step(e.x, u.x, v.x, slid),
    step(e.y, u.y, v.y, slid),
    slid.whole,
  )
}

// With one place at an end, two edges are measured as a point and an edge are.
proof fn at_the_ends(a: Point, b: Point, c: Point, d: Point, along: Fraction, limit: Int) {
  spec (part, whole) = (along.part, along.whole)
  claim is_within(a, c, d, along, limit)
    == are_within(a, b, c, d, Places { first: 0, second: part, whole }, limit)
  claim is_within(b, c, d, along, limit)
    == are_within(a, b, c, d, Places { first: whole, second: part, whole }, limit)
  claim is_within(c, a, b, along, limit)
    == are_within(a, b, c, d, Places { first: part, second: 0, whole }, limit)
  claim is_within(d, a, b, along, limit)
    == are_within(a, b, c, d, Places { first: part, second: whole, whole }, limit)
}

spec fn end_is_within(a: Point, b: Point, c: Point, d: Point, along: Fraction, limit: Int) -> Bool {
  along.is_on_edge()
    and (is_within(a, c, d, along, limit)
      or is_within(b, c, d, along, limit)
      or is_within(c, a, b, along, limit)
      or is_within(d, a, b, along, limit))
}

proof fn an_end_is_within(a: Point, b: Point, c: Point, d: Point, limit: Int) {
  require any along: Fraction { end_is_within(a, b, c, d, along, limit) }
  claim any places: Places {
    places.are_on_edges() and are_within(a, b, c, d, places, limit)
  }

  prove every along: Fraction {
    if end_is_within(a, b, c, d, along, limit) {
      any places: Places {
        places.are_on_edges() and are_within(a, b, c, d, places, limit)
      }
    }
  } by {
    at_the_ends(a, b, c, d, along, limit)
  }
}

proof fn not_within_at_an_end(a: Point, b: Point, c: Point, d: Point, places: Places, limit: Int) {
  require places.are_on_edges(), not places.are_inside()
  require every along: Fraction { not end_is_within(a, b, c, d, along, limit) }
  claim not are_within(a, b, c, d, places, limit)

  is_first_at_end = places.first == 0 or places.first == places.whole
  along = Fraction {
    part: if is_first_at_end { places.second } else { places.first },
    whole: places.whole,
  }

  at_the_ends(a, b, c, d, along, limit)
}

proof fn not_within_anywhere(a: Point, b: Point, c: Point, d: Point, places: Places, limit: Int) {
  require places.are_on_edges(), not cross(a, b, c, d)
  require every along: Fraction { not end_is_within(a, b, c, d, along, limit) }
  claim not are_within(a, b, c, d, places, limit)

  (e, u, v) = (between(c, a), between(a, b), between(c, d))
  if limit < 0 {
    never_negative(a, b, c, d, places, limit)
  } else if not places.are_inside() {
    not_within_at_an_end(a, b, c, d, places, limit)
  } else if are_within(a, b, c, d, places, limit) {
    toward = meeting(e, u, v)
    blend = slide(places, toward)

    // Kept from pruning, to show why the slide has to reach an end: the edges don't cross.
    cross_at_meeting(a, b, c, d)
    slide_reaches_an_end(places, toward)
    sliding_stays_within(e, u, v, places, blend, limit)
    same_measure(a, b, c, d, blend.places(places, toward), limit)
    not_within_at_an_end(a, b, c, d, blend.places(places, toward), limit)
  }
}

proof fn ends_are_nearest(a: Point, b: Point, c: Point, d: Point, limit: Int) {
  require not cross(a, b, c, d)
  require every along: Fraction { not end_is_within(a, b, c, d, along, limit) }
  claim every places: Places {
    if places.are_on_edges() { not are_within(a, b, c, d, places, limit) }
  }

  prove every places: Places {
    if places.are_on_edges() { not are_within(a, b, c, d, places, limit) }
  } by {
    not_within_anywhere(a, b, c, d, places, limit)
  }
}
