// How a notice follows one of its parcels to a new id.
part of notice

// Returns the notice to send in place of this one, or none if it doesn't list `from`. It's also
// none if it lists `to`, as only one that a wrong clock has left stale can (NOTES.md).
pub fn Notice.renamed(self, from: ParcelId, to: ParcelId, now: Moment) -> Notice? {
  if @warnings.has(to) { return none }
  var warnings = copy @warnings
  warnings[to] = try warnings.swap_remove(from)
  Notice {
    ..self,
    warnings,
    missed: Set.of(@missed.map(late => @renamed_late(late, from, to))),
    updated_at: now,
    earlier_sends: sends_of(self),
  }
}

// Only the warning that's listed takes the new id. An earlier one under the old id may be about a
// parcel that had that id before.
pub fn Notice.renamed_late(self, late: LateWarning, from: ParcelId, to: ParcelId) -> LateWarning {
  if late.parcel == to { return LateWarning { ..late, id_reuses: late.id_reuses + 1 } }
  is_listed =
    late.parcel == from and late.id_reuses == 0 and @warnings.get(from)?.warned_at == late.warned_at
  if is_listed { LateWarning { ..late, parcel: to } } else { late }
}

// What these late warnings are called in `next`, if that lists a new id in place of an old one.
pub fn Notice.late_as_in(self, next: Notice, late: Set<LateWarning>) -> Set<LateWarning>? {
  from = try @warnings.keys().first_where(id => not next.warnings.has(id))
  to = try next.warnings.keys().first_where(id => not @warnings.has(id))
  Set.of(late.map(it => @renamed_late(it, from, to)))
}
