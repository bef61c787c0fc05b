// What any run of changes can do to one parcel's warning, in terms of the starts that were shown.
part of notice

// One parcel is `id` in `sent`, and was `was` in the version before.
spec fn is_next(sent: Notice, id: ParcelId, told: Notice, was: ParcelId) -> Bool {
  sent.is_sent_after(told, sent.updated_at) and id == was or any from: ParcelId, to: ParcelId {
    sent.is_renamed_from(told, from, to, sent.updated_at) and id == id_after(was, from, to)
  }
}

// These notices were sent one after another, and all list one parcel, by these ids. Its count
// begins with the first, as it does for a new warning, or one that was saved before there were
// counts.
spec fn is_run(run: [Notice], ids: [ParcelId]) -> Bool {
  ids.size == run.size
    and run.size > 0
    and run[0].warnings.get(ids[0])?.brought_forward == 0s
    and every i in 1..run.size {
      is_next(run[i], ids[i], run[i - 1], ids[i - 1]) and run[i].warnings.has(ids[i])
    }
}

spec fn keeps_first_date(run: [Notice], ids: [ParcelId]) -> Bool {
  ids.size == run.size
    and every i in 1..run.size { run[i].warnings.get(ids[i])?.warned_at != run[i].updated_at }
}

spec fn is_at_most_a_day_before(starts_at: Moment, shown: Notice) -> Bool {
  is_within_leeway(shown.work.starts_at.micros() - starts_at.micros())
}

// No run of small moves brings work forward by more than 24 hours on an old warning.
pub proof fn small_moves_add_up(run: [Notice], ids: [ParcelId]) {
  require is_run(run, ids), keeps_first_date(run, ids)
  claim every shown in run {
    is_at_most_a_day_before(run[run.size - 1].work.starts_at, shown)
  }

  no_start_is_forgotten(run, ids, run.size - 1)
}

proof fn no_start_is_forgotten(run: [Notice], ids: [ParcelId], last: Int) {
  require is_run(run, ids), keeps_first_date(run, ids), 0 <= last < run.size
  claim run[last].warnings.get(ids[last]) is some(warning) and every i in 0..=last {
    run[i].work.starts_at.micros() <= run[last].furthest_start(warning)
  }

  if last > 0 { no_start_is_forgotten(run, ids, last - 1) }
}

// A move doesn't make a warning late if the new start is a full lease period after it, and at most
// 24 hours before every start that's been shown since.
pub proof fn small_move_is_in_time(run: [Notice], ids: [ParcelId], sent: Notice, now: Moment) {
  require is_run(run, ids), sent.is_sent_after(run[run.size - 1], now)
  require every shown in run { is_at_most_a_day_before(sent.work.starts_at, shown) }
  require run[run.size - 1].warnings.get(ids[run.size - 1]) is some(earlier)
    and sent.warnings.get(ids[run.size - 1]) is some(warning)
    and sent.work.starts_at.micros() - earlier.warned_at.micros()
      >= period_in_micros(warning.impact.warning_days)

  claim every short: Shortfall {
    if short.parcel == ids[run.size - 1] and sent.has_shortfall(short) {
      not sent.falls_short(short) and run[run.size - 1].has_shortfall(short)
    }
  }

  furthest_start_was_shown(run, ids, run.size - 1)
}

proof fn furthest_start_was_shown(run: [Notice], ids: [ParcelId], last: Int) {
  require is_run(run, ids), 0 <= last < run.size
  claim run[last].warnings.get(ids[last]) is some(warning) and any i in 0..=last {
    run[i].work.starts_at.micros() == run[last].furthest_start(warning)
  }

  if last > 0 { furthest_start_was_shown(run, ids, last - 1) }
}
