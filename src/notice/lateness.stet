// Which warnings are late, what stays on record, and what the managers are shown of that.
part of notice

pub type Count = Int where it >= 0

pub data LateWarning {
  parcel: ParcelId,
  warning_days: WarningDays,
  warned_at: Moment,
  starts_at: Moment,
  // How many times a rename has since given this id to another parcel. It keeps the two apart, even
  // if they were warned together.
  id_reuses: Count = 0,
}

// The last moment at which a warning is in time.
pub fn deadline(starts_at: Moment, warning_days: WarningDays) -> Moment {
  // The routes refuse a start before 1970.
  claim if starts_at.micros() >= 0 {
    starts_at.micros() - result.micros() == warning_days * 86_400_000_000
  }

  starts_at - 24h * warning_days
}

fn is_late(warning: Warning, starts_at: Moment) -> Bool {
  starts_at - warning.warned_at < 24h * warning.impact.warning_days
}

pub spec fn Notice.falls_short(self, late: LateWarning) -> Bool {
  @warnings.get(late.parcel) is some(warning)
    and late.id_reuses == 0
    and late.warning_days == warning.impact.warning_days
    and late.warned_at == warning.warned_at
    and late.starts_at == @work.starts_at
    and late.starts_at.micros() - late.warned_at.micros() < late.warning_days * 86_400_000_000
}

pub spec fn Notice.has_late(self, late: LateWarning) -> Bool {
  @missed.has(late) or @falls_short(late)
}

pub fn Notice.late_warnings(self) -> Set<LateWarning> {
  claim every late: LateWarning { result.has(late) == @has_late(late) }

  var found = copy @missed
  starts_at = @work.starts_at
  for parcel, warning in @warnings {
    invariant every late: LateWarning {
      found.has(late) == (@missed.has(late) or @falls_short(late) and not _rest.has(late.parcel))
    }

    if not is_late(warning, starts_at) { continue }
    warning_days = warning.impact.warning_days
    found.add(LateWarning { parcel, warning_days, warned_at: warning.warned_at, starts_at })
  }

  found
}

pub fn Notice.has_any_late(self) -> Bool {
  claim result == any late: LateWarning { @has_late(late) }

  not @late_warnings().is_empty()
}

// No late warning is lost once the work has begun, and none is made up.
spec fn Notice.has_record_of(self, before: Notice?, now: Moment) -> Bool {
  every late: LateWarning {
    @missed.has(late)
      == (before is some(told)
        and (told.missed.has(late) or told.work.starts_at <= now and told.falls_short(late)))
  }
}

// Before the start, a late warning can still be put right, as by postponing the work.
fn missed_by(before: Notice?, now: Moment) -> Set<LateWarning> {
  told = before else return Set()
  if told.work.starts_at <= now { told.late_warnings() } else { told.missed }
}

// Rounded up, so that a late warning is never 0 seconds late.
pub fn LateWarning.seconds_late(self) -> Int {
  spec micros = @warned_at.micros() - @starts_at.micros() + @warning_days * 86_400_000_000

  // The routes refuse a start before 1970.
  claim if @starts_at.micros() >= 0 { (result - 1) * 1_000_000 < micros <= result * 1_000_000 }

  (@warned_at - deadline(@starts_at, @warning_days)).micros().ceil_div(1_000_000)
}

// Both are about the same parcel, and the same date of warning.
spec fn LateWarning.is_same_warning(self, other: LateWarning) -> Bool {
  @parcel == other.parcel and @id_reuses == other.id_reuses and @warned_at == other.warned_at
}

type WarningKey = (ParcelId, Count, Moment)

fn LateWarning.warning_key(self) -> WarningKey { (@parcel, @id_reuses, @warned_at) }

fn LateWarning.is_listed_over(self, other: LateWarning) -> Bool {
  (mine, theirs) = (@seconds_late(), other.seconds_late())
  mine > theirs or mine == theirs and @starts_at <= other.starts_at
}

pub fn Notice.late_entries(self) -> List<LateWarning> {
  // No entry is made up, and no warning is listed twice.
  claim every entry in result { @has_late(entry) }
  claim every i in 0..result.size, j in 0..i { not result[i].is_same_warning(result[j]) }

  // Each is listed with the most seconds late, and of equals, with the earliest start.
  claim every late: LateWarning {
    if @has_late(late) {
      any entry in result {
        entry.is_same_warning(late)
          and entry.seconds_late() >= late.seconds_late()
          and (entry.seconds_late() > late.seconds_late() or entry.starts_at <= late.starts_at)
      }
    }
  }

  record = @late_warnings()
  var worst = Map<WarningKey, LateWarning>()
  for late in record {
    invariant every key, kept in worst { key == kept.warning_key() and @has_late(kept) }
    invariant every done: LateWarning {
      if @has_late(done) and not _rest.has(done) {
        worst.get(done.warning_key()) is some(kept) and kept.is_listed_over(done)
      }
    }

    key = late.warning_key()
    if not (worst.get(key) is some(kept) and kept.is_listed_over(late)) { worst[key] = late }
  }

  worst.values()
}

spec fn LateWarning.has_dates_of(self, other: LateWarning) -> Bool {
  @warning_days == other.warning_days
    and @warned_at == other.warned_at
    and @starts_at == other.starts_at
}

// A rename of `from` in this notice turns `was` into `late`.
spec fn Notice.turns_into(
  self,
  was: LateWarning,
  late: LateWarning,
  from: ParcelId,
  to: ParcelId,
) -> Bool {
  is_listed = was.id_reuses == 0 and @warnings.get(was.parcel)?.warned_at == was.warned_at
  late.has_dates_of(was)
    and late.parcel == (if is_listed { id_after(was.parcel, from, to) } else { was.parcel })
    and late.id_reuses == was.id_reuses + (if was.parcel == to { 1 } else { 0 })
}

fn Notice.rename_all(
  self,
  all: Set<LateWarning>,
  from: ParcelId,
  to: ParcelId,
) -> Set<LateWarning> {
  claim every was in all {
    any late in result { @turns_into(was, late, from, to) }
  }

  claim every late in result {
    any was in all { @turns_into(was, late, from, to) }
  }

  var renamed = Set<LateWarning>()
  for late in all { renamed.add(@renamed_late(late, from, to)) }
  renamed
}

// Only the warning that's listed takes the new id. An earlier one under the old id may be about a
// parcel that had that id before.
fn Notice.renamed_late(self, late: LateWarning, from: ParcelId, to: ParcelId) -> LateWarning {
  claim @turns_into(late, result, from, to)

  if late.parcel == to { return LateWarning { ..late, id_reuses: late.id_reuses + 1 } }
  is_listed =
    late.parcel == from and late.id_reuses == 0 and @warnings.get(from)?.warned_at == late.warned_at
  if is_listed { LateWarning { ..late, parcel: to } } else { late }
}

// What these late warnings are called in `next`, if that lists a new id in place of an old one.
pub fn Notice.late_as_in(self, next: Notice, late: Set<LateWarning>) -> Set<LateWarning>? {
  claim every from: ParcelId, to: ParcelId {
    if next.is_renamed_from(self, from, to, next.updated_at)
        and every was in late { @has_late(was) } {
      result is some(renamed) and every it in renamed { next.has_late(it) }
    }
  }

  old_id = try @warnings.keys().first_where(id => not next.warnings.has(id))
  new_id = try next.warnings.keys().first_where(id => not @warnings.has(id))
  prove if next.is_renamed_from(self, old_id, new_id, next.updated_at) {
    every was: LateWarning, it: LateWarning {
      if @turns_into(was, it, old_id, new_id) { next.has_late(it) == @has_late(was) }
    }
  } by {
    rename_keeps_lateness(self, next, old_id, new_id, next.updated_at)
  }

  @rename_all(late, old_id, new_id)
}

// A warning that was in time is never shown as late, unless the start is brought forward or the
// lease asks for longer.
pub proof fn timely_warning_stays_timely(
  told: Notice,
  parcel: ParcelId,
  work: Summary,
  impacts: Impacts,
  now: Moment,
) {
  require every late: LateWarning {
    if told.has_late(late) { late.parcel != parcel }
  }

  require told.work.starts_at <= work.starts_at
  require told.warnings.get(parcel) is some(warning)
    and (impacts.get(parcel)?.warning_days else 0) <= warning.impact.warning_days

  claim if revise(told, work, impacts, now) is some(sent) {
    every late: LateWarning {
      if sent.has_late(late) { late.parcel != parcel }
    }
  }

  if told.warnings.get(parcel) is some(Warning { impact, warned_at, .. }) {
    (warning_days, starts_at) = (impact.warning_days, told.work.starts_at)
    prove not told.has_late(LateWarning { parcel, warning_days, warned_at, starts_at })
  }
}

// No edit makes a warning less late than it was for a start that had passed.
pub proof fn no_edit_makes_it_less_late(told: Notice, sent: Notice, now: Moment, was: LateWarning) {
  require sent.is_sent_after(told, now)
  require told.missed.has(was) or told.falls_short(was) and was.starts_at <= now
  claim sent.missed.has(was)
  claim any entry in sent.late_entries() {
    entry.is_same_warning(was) and entry.seconds_late() >= was.seconds_late()
  }
}

// A rename never makes a warning late that was in time, and never wipes one that was late.
pub proof fn rename_keeps_lateness(
  told: Notice,
  sent: Notice,
  from: ParcelId,
  to: ParcelId,
  now: Moment,
) {
  require sent.is_renamed_from(told, from, to, now)
  claim every id, was in told.warnings {
    sent.warnings.get(id_after(id, from, to)) is some(warning)
      and is_late(warning, sent.work.starts_at) == is_late(was, told.work.starts_at)
  }

  claim every was: LateWarning, late: LateWarning {
    if told.turns_into(was, late, from, to) { sent.has_late(late) == told.has_late(was) }
  }
}

// So each late warning that's shown afterward is one that was shown before.
pub proof fn rename_adds_no_late_warning(
  told: Notice,
  sent: Notice,
  from: ParcelId,
  to: ParcelId,
  now: Moment,
  late: LateWarning,
) {
  require sent.is_renamed_from(told, from, to, now), sent.has_late(late)
  claim any was: LateWarning { told.has_late(was) and told.turns_into(was, late, from, to) }

  listed = LateWarning { ..late, parcel: id_after(late.parcel, to, from) }
  prove if sent.falls_short(late) {
    told.falls_short(listed) and told.turns_into(listed, late, from, to)
  }
}

// No late warning turns into two, and no two into one.
pub proof fn rename_keeps_late_warnings_apart(told: Notice, from: ParcelId, to: ParcelId) {
  claim every a: LateWarning, b: LateWarning, new_a: LateWarning, new_b: LateWarning {
    if told.turns_into(a, new_a, from, to) and told.turns_into(b, new_b, from, to) {
      new_a.has_dates_of(a)
        and (a == b) == (new_a == new_b)
        and a.is_same_warning(b) == new_a.is_same_warning(new_b)
    }
  }
}
