// How a notice follows one of its parcels to a new id.
part of notice

pub spec fn id_after(id: ParcelId, from: ParcelId, to: ParcelId) -> ParcelId {
  if id == from { to } else { id }
}

// It's the next version, which isn't news, and says nothing new but that `from` is now `to`.
pub spec fn Notice.is_renamed_from(
  self,
  told: Notice,
  from: ParcelId,
  to: ParcelId,
  now: Moment,
) -> Bool {
  told.can_rename(from, to)
    and @warnings.get(to) == told.warnings.get(from)
    and not @warnings.has(from)
    and (every id: ParcelId {
      id == from or id == to or @warnings.get(id) == told.warnings.get(id)
    })
    and (every was in told.kept_shortfalls {
      any short in @kept_shortfalls { told.turns_into(was, short, from, to) }
    })
    and (every short in @kept_shortfalls {
      any was in told.kept_shortfalls { told.turns_into(was, short, from, to) }
    })
    and @work == told.work
    and @sent_at == told.sent_at
    and @updated_at == now
    and @is_version_after(told)
    and @news == told.news
    and @end_put_back == told.end_put_back
}

pub spec fn Notice.can_rename(self, from: ParcelId, to: ParcelId) -> Bool {
  @warnings.has(from) and not @warnings.has(to)
}

// Returns the notice to send in place of this one, or none if it doesn't list `from`. It's also
// none if it lists `to`, as only one that a wrong clock has left stale can (NOTES.md).
pub fn Notice.renamed(self, from: ParcelId, to: ParcelId, now: Moment) -> Notice? {
  claim (result is not none) == @can_rename(from, to)
  claim if result is some(sent) { sent.is_renamed_from(self, from, to, now) }

  if @warnings.has(to) { return none }
  var warnings = copy @warnings
  warnings[to] = try warnings.swap_remove(from)
  Notice {
    ..self,
    warnings,
    kept_shortfalls: @rename_shortfalls(@kept_shortfalls, from, to),
    updated_at: now,
    earlier_sends: sends_of(self),
  }
}

// A rename never changes when I was warned, or whether I'm shown as having got the news.
pub proof fn rename_keeps_warnings_and_receipts(
  told: Notice,
  sent: Notice,
  from: ParcelId,
  to: ParcelId,
  now: Moment,
) {
  require sent.is_renamed_from(told, from, to, now)
  claim sent.is_received() == told.is_received() and sent.is_unreached() == told.is_unreached()
  claim every id, was in told.warnings {
    sent.warnings.get(id_after(id, from, to)) is some(warning)
      and warning.warned_at == was.warned_at
      and sent.received_since(warning.dated_by) == told.received_since(was.dated_by)
  }
}
