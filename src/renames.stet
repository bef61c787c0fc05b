// How a notice follows one of its parcels to a new id.
part of notice

pub spec fn id_after(id: ParcelId, from: ParcelId, to: ParcelId) -> ParcelId {
  if id == from { to } else { id }
}

spec fn LateWarning.has_dates_of(self, other: LateWarning) -> Bool {
  @warning_days == other.warning_days
    and @warned_at == other.warned_at
    and @starts_at == other.starts_at
}

// A rename of `from` in this notice turns `was` into `late`.
spec fn Notice.turns_into(
  self,
  was: LateWarning,
  late: LateWarning,
  from: ParcelId,
  to: ParcelId,
) -> Bool {
  is_listed = was.id_reuses == 0 and @warnings.get(was.parcel)?.warned_at == was.warned_at
  late.has_dates_of(was)
    and late.parcel == (if is_listed { id_after(was.parcel, from, to) } else { was.parcel })
    and late.id_reuses == was.id_reuses + (if was.parcel == to { 1 } else { 0 })
}

// It's the next version, which isn't news, and says nothing new but that `from` is now `to`.
pub spec fn Notice.is_renamed_from(
  self,
  told: Notice,
  from: ParcelId,
  to: ParcelId,
  now: Moment,
) -> Bool {
  told.can_rename(from, to)
    and @warnings.get(to) == told.warnings.get(from)
    and not @warnings.has(from)
    and (every id: ParcelId {
      id == from or id == to or @warnings.get(id) == told.warnings.get(id)
    })
    and (every was in told.missed {
      any late in @missed { told.turns_into(was, late, from, to) }
    })
    and (every late in @missed {
      any was in told.missed { told.turns_into(was, late, from, to) }
    })
    and @work == told.work
    and @sent_at == told.sent_at
    and @updated_at == now
    and @is_version_after(told)
    and @news == told.news
    and @end_put_back == told.end_put_back
}

pub spec fn Notice.can_rename(self, from: ParcelId, to: ParcelId) -> Bool {
  @warnings.has(from) and not @warnings.has(to)
}

// Returns the notice to send in place of this one, or none if it doesn't list `from`. It's also
// none if it lists `to`, as only one that a wrong clock has left stale can (NOTES.md).
pub fn Notice.renamed(self, from: ParcelId, to: ParcelId, now: Moment) -> Notice? {
  claim (result is not none) == @can_rename(from, to)
  claim if result is some(sent) { sent.is_renamed_from(self, from, to, now) }

  if @warnings.has(to) { return none }
  var warnings = copy @warnings
  warnings[to] = try warnings.swap_remove(from)
  Notice {
    ..self,
    warnings,
    missed: @rename_all(@missed, from, to),
    updated_at: now,
    earlier_sends: sends_of(self),
  }
}

fn Notice.rename_all(
  self,
  all: Set<LateWarning>,
  from: ParcelId,
  to: ParcelId,
) -> Set<LateWarning> {
  claim every was in all {
    any late in result { @turns_into(was, late, from, to) }
  }

  claim every late in result {
    any was in all { @turns_into(was, late, from, to) }
  }

  var renamed = Set<LateWarning>()
  for late in all { renamed.add(@renamed_late(late, from, to)) }
  renamed
}

// Only the warning that's listed takes the new id. An earlier one under the old id may be about a
// parcel that had that id before.
fn Notice.renamed_late(self, late: LateWarning, from: ParcelId, to: ParcelId) -> LateWarning {
  claim @turns_into(late, result, from, to)

  if late.parcel == to { return LateWarning { ..late, id_reuses: late.id_reuses + 1 } }
  is_listed =
    late.parcel == from and late.id_reuses == 0 and @warnings.get(from)?.warned_at == late.warned_at
  if is_listed { LateWarning { ..late, parcel: to } } else { late }
}

// What these late warnings are called in `next`, if that lists a new id in place of an old one.
pub fn Notice.late_as_in(self, next: Notice, late: Set<LateWarning>) -> Set<LateWarning>? {
  claim every from: ParcelId, to: ParcelId {
    if next.is_renamed_from(self, from, to, next.updated_at)
        and every was in late { @has_late(was) } {
      result is some(renamed) and every it in renamed { next.has_late(it) }
    }
  }

  old_id = try @warnings.keys().first_where(id => not next.warnings.has(id))
  new_id = try next.warnings.keys().first_where(id => not @warnings.has(id))
  prove if next.is_renamed_from(self, old_id, new_id, next.updated_at) {
    every was: LateWarning, it: LateWarning {
      if @turns_into(was, it, old_id, new_id) { next.has_late(it) == @has_late(was) }
    }
  } by {
    rename_keeps_lateness(self, next, old_id, new_id, next.updated_at)
  }

  @rename_all(late, old_id, new_id)
}

// A rename never changes when I was warned, or whether I'm shown as having got the news.
pub proof fn rename_keeps_warnings_and_receipts(
  told: Notice,
  sent: Notice,
  from: ParcelId,
  to: ParcelId,
  now: Moment,
) {
  require sent.is_renamed_from(told, from, to, now)
  claim sent.is_received() == told.is_received() and sent.is_unreached() == told.is_unreached()
  claim every id, was in told.warnings {
    sent.warnings.get(id_after(id, from, to)) is some(warning)
      and warning.warned_at == was.warned_at
      and sent.received_since(warning.dated_by) == told.received_since(was.dated_by)
  }
}

// A rename never makes a warning late that was in time, and never wipes one that was late.
pub proof fn rename_keeps_lateness(
  told: Notice,
  sent: Notice,
  from: ParcelId,
  to: ParcelId,
  now: Moment,
) {
  require sent.is_renamed_from(told, from, to, now)
  claim every id, was in told.warnings {
    sent.warnings.get(id_after(id, from, to)) is some(warning)
      and is_late(warning, sent.work.starts_at) == is_late(was, told.work.starts_at)
  }

  claim every was: LateWarning, late: LateWarning {
    if told.turns_into(was, late, from, to) { sent.has_late(late) == told.has_late(was) }
  }
}

// So each late warning that's shown afterward is one that was shown before.
pub proof fn rename_adds_no_late_warning(
  told: Notice,
  sent: Notice,
  from: ParcelId,
  to: ParcelId,
  now: Moment,
  late: LateWarning,
) {
  require sent.is_renamed_from(told, from, to, now), sent.has_late(late)
  claim any was: LateWarning { told.has_late(was) and told.turns_into(was, late, from, to) }

  listed = LateWarning { ..late, parcel: id_after(late.parcel, to, from) }
  prove if sent.falls_short(late) {
    told.falls_short(listed) and told.turns_into(listed, late, from, to)
  }
}

// No late warning turns into two, and no two into one.
pub proof fn rename_keeps_late_warnings_apart(told: Notice, from: ParcelId, to: ParcelId) {
  claim every a: LateWarning, b: LateWarning, new_a: LateWarning, new_b: LateWarning {
    if told.turns_into(a, new_a, from, to) and told.turns_into(b, new_b, from, to) {
      new_a.has_dates_of(a)
        and (a == b) == (new_a == new_b)
        and a.is_same_warning(b) == new_a.is_same_warning(new_b)
    }
  }
}
