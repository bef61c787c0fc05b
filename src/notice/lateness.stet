// Which warnings are late, what stays on record, and what the managers are shown of that.
//
// A shortfall is one warning's being late for one start and one lease. Those can change, so a
// warning may have many shortfalls, and it's late if it has any. There are three collections:
// - `kept_shortfalls` are stored. They're the ones that a later change can no longer put right.
// - `shortfalls()` adds those for the start and the leases that the notice shows now.
// - `late_entries()` is what the managers see. It has the worst shortfall of each late warning.
part of notice

pub type Count = Int where it >= 0

pub data Shortfall {
  parcel: ParcelId,
  warning_days: WarningDays,
  warned_at: Moment,
  starts_at: Moment,
  // How many times a rename has since given this id to another parcel. It keeps the two apart, even
  // if they were warned together.
  id_reuses: Count = 0,
}

// A lease's day is always 24 hours. The claims say so here, apart from the code that they check.
spec fn period_in_micros(warning_days: WarningDays) -> Int { warning_days * 86_400_000_000 }

// The last moment at which a warning is in time.
pub fn deadline(starts_at: Moment, warning_days: WarningDays) -> Moment {
  // The routes refuse a start before 1970.
  claim if starts_at.micros() >= 0 {
    starts_at.micros() - result.micros() == period_in_micros(warning_days)
  }

  starts_at - 24h * warning_days
}

fn is_late(warning: Warning, starts_at: Moment) -> Bool {
  starts_at - warning.warned_at < 24h * warning.impact.warning_days
}

// It's a shortfall for the start and the lease that the notice shows now.
pub spec fn Notice.falls_short(self, short: Shortfall) -> Bool {
  @warnings.get(short.parcel) is some(warning)
    and short.id_reuses == 0
    and short.warning_days == warning.impact.warning_days
    and short.warned_at == warning.warned_at
    and short.starts_at == @work.starts_at
    and short.starts_at.micros() - short.warned_at.micros() < period_in_micros(short.warning_days)
}

pub spec fn Notice.has_shortfall(self, short: Shortfall) -> Bool {
  @kept_shortfalls.has(short) or @falls_short(short)
}

pub fn Notice.shortfalls(self) -> Set<Shortfall> {
  claim every short: Shortfall { result.has(short) == @has_shortfall(short) }

  var found = copy @kept_shortfalls
  starts_at = @work.starts_at
  for parcel, warning in @warnings {
    invariant every short: Shortfall {
      found.has(short)
        == (@kept_shortfalls.has(short) or @falls_short(short) and not _rest.has(short.parcel))
    }

    if not is_late(warning, starts_at) { continue }
    warning_days = warning.impact.warning_days
    found.add(Shortfall { parcel, warning_days, warned_at: warning.warned_at, starts_at })
  }

  found
}

pub fn Notice.has_any_late(self) -> Bool {
  claim result == any short: Shortfall { @has_shortfall(short) }

  not @shortfalls().is_empty()
}

// No shortfall is lost once the work has begun, and none is made up.
spec fn Notice.keeps_shortfalls_of(self, before: Notice?, now: Moment) -> Bool {
  every short: Shortfall {
    @kept_shortfalls.has(short)
      == (before is some(told)
        and (told.kept_shortfalls.has(short)
          or told.work.starts_at <= now and told.falls_short(short)))
  }
}

// Before the start, a late warning can still be put right, as by postponing the work.
fn shortfalls_to_keep(before: Notice?, now: Moment) -> Set<Shortfall> {
  told = before else return Set()
  if told.work.starts_at <= now { told.shortfalls() } else { told.kept_shortfalls }
}

// Rounded up, so that a late warning is never 0 seconds late.
pub fn Shortfall.seconds_late(self) -> Int {
  spec micros = @warned_at.micros() - @starts_at.micros() + period_in_micros(@warning_days)

  // The routes refuse a start before 1970.
  claim if @starts_at.micros() >= 0 { (result - 1) * 1_000_000 < micros <= result * 1_000_000 }

  (@warned_at - deadline(@starts_at, @warning_days)).micros().ceil_div(1_000_000)
}

// Both are about the same parcel, and the same date of warning.
spec fn Shortfall.is_same_warning(self, other: Shortfall) -> Bool {
  @parcel == other.parcel and @id_reuses == other.id_reuses and @warned_at == other.warned_at
}

type WarningKey = (ParcelId, Count, Moment)

fn Shortfall.warning_key(self) -> WarningKey { (@parcel, @id_reuses, @warned_at) }

fn Shortfall.is_listed_over(self, other: Shortfall) -> Bool {
  (mine, theirs) = (@seconds_late(), other.seconds_late())
  mine > theirs or mine == theirs and @starts_at <= other.starts_at
}

pub fn Notice.late_entries(self) -> List<Shortfall> {
  // No entry is made up, and no warning is listed twice.
  claim every entry in result { @has_shortfall(entry) }
  claim every i in 0..result.size, j in 0..i { not result[i].is_same_warning(result[j]) }

  // Each is listed with the most seconds late, and of equals, with the earliest start.
  claim every short: Shortfall {
    if @has_shortfall(short) {
      any entry in result {
        entry.is_same_warning(short)
          and entry.seconds_late() >= short.seconds_late()
          and (entry.seconds_late() > short.seconds_late() or entry.starts_at <= short.starts_at)
      }
    }
  }

  all = @shortfalls()
  var worst = Map<WarningKey, Shortfall>()
  for short in all {
    invariant every key, kept in worst { key == kept.warning_key() and @has_shortfall(kept) }
    invariant every done: Shortfall {
      if @has_shortfall(done) and not _rest.has(done) {
        worst.get(done.warning_key()) is some(kept) and kept.is_listed_over(done)
      }
    }

    key = short.warning_key()
    if not (worst.get(key) is some(kept) and kept.is_listed_over(short)) { worst[key] = short }
  }

  worst.values()
}

spec fn Shortfall.has_dates_of(self, other: Shortfall) -> Bool {
  @warning_days == other.warning_days
    and @warned_at == other.warned_at
    and @starts_at == other.starts_at
}

// A rename of `from` in this notice turns `was` into `short`.
spec fn Notice.turns_into(
  self,
  was: Shortfall,
  short: Shortfall,
  from: ParcelId,
  to: ParcelId,
) -> Bool {
  is_listed = was.id_reuses == 0 and @warnings.get(was.parcel)?.warned_at == was.warned_at
  short.has_dates_of(was)
    and short.parcel == (if is_listed { id_after(was.parcel, from, to) } else { was.parcel })
    and short.id_reuses == was.id_reuses + (if was.parcel == to { 1 } else { 0 })
}

fn Notice.rename_shortfalls(
  self,
  all: Set<Shortfall>,
  from: ParcelId,
  to: ParcelId,
) -> Set<Shortfall> {
  claim every was in all {
    any short in result { @turns_into(was, short, from, to) }
  }

  claim every short in result {
    any was in all { @turns_into(was, short, from, to) }
  }

  var renamed = Set<Shortfall>()
  for short in all { renamed.add(@rename_shortfall(short, from, to)) }
  renamed
}

// Only the warning that's listed takes the new id. An earlier one under the old id may be about a
// parcel that had that id before.
fn Notice.rename_shortfall(self, short: Shortfall, from: ParcelId, to: ParcelId) -> Shortfall {
  claim @turns_into(short, result, from, to)

  if short.parcel == to { return Shortfall { ..short, id_reuses: short.id_reuses + 1 } }
  is_listed = short.parcel == from
    and short.id_reuses == 0
    and @warnings.get(from)?.warned_at == short.warned_at
  if is_listed { Shortfall { ..short, parcel: to } } else { short }
}

// This is only for the store's rule that late warnings stay on record (state/rules.stet). A rule
// sees a notice before and after a change, and isn't told what the change was. So this guesses a
// rename, from an id that `next` has dropped and one that it has gained, and returns what these
// shortfalls would then be called. It returns none if there's no such pair.
pub fn Notice.shortfalls_if_renamed(self, next: Notice, all: Set<Shortfall>) -> Set<Shortfall>? {
  claim every from: ParcelId, to: ParcelId {
    if next.is_renamed_from(self, from, to, next.updated_at)
        and every was in all { @has_shortfall(was) } {
      result is some(renamed) and every it in renamed { next.has_shortfall(it) }
    }
  }

  old_id = try @warnings.keys().first_where(id => not next.warnings.has(id))
  new_id = try next.warnings.keys().first_where(id => not @warnings.has(id))
  prove if next.is_renamed_from(self, old_id, new_id, next.updated_at) {
    every was: Shortfall, it: Shortfall {
      if @turns_into(was, it, old_id, new_id) { next.has_shortfall(it) == @has_shortfall(was) }
    }
  } by {
    rename_keeps_lateness(self, next, old_id, new_id, next.updated_at)
  }

  @rename_shortfalls(all, old_id, new_id)
}

// A warning that was in time is never shown as late, unless the start is brought forward or the
// lease asks for longer.
pub proof fn timely_warning_stays_timely(
  told: Notice,
  parcel: ParcelId,
  work: Summary,
  impacts: Impacts,
  now: Moment,
) {
  require every short: Shortfall {
    if told.has_shortfall(short) { short.parcel != parcel }
  }

  require told.work.starts_at <= work.starts_at
  require told.warnings.get(parcel) is some(warning)
    and (impacts.get(parcel)?.warning_days else 0) <= warning.impact.warning_days

  claim if revise(told, work, impacts, now) is some(sent) {
    every short: Shortfall {
      if sent.has_shortfall(short) { short.parcel != parcel }
    }
  }

  if told.warnings.get(parcel) is some(Warning { impact, warned_at, .. }) {
    (warning_days, starts_at) = (impact.warning_days, told.work.starts_at)
    prove not told.has_shortfall(Shortfall { parcel, warning_days, warned_at, starts_at })
  }
}

// No edit makes a warning less late than it was for a start that had passed.
pub proof fn no_edit_makes_it_less_late(told: Notice, sent: Notice, now: Moment, was: Shortfall) {
  require sent.is_sent_after(told, now)
  require told.kept_shortfalls.has(was) or told.falls_short(was) and was.starts_at <= now
  claim sent.kept_shortfalls.has(was)
  claim any entry in sent.late_entries() {
    entry.is_same_warning(was) and entry.seconds_late() >= was.seconds_late()
  }
}

// A rename never makes a warning late that was in time, and never wipes one that was late.
pub proof fn rename_keeps_lateness(
  told: Notice,
  sent: Notice,
  from: ParcelId,
  to: ParcelId,
  now: Moment,
) {
  require sent.is_renamed_from(told, from, to, now)
  claim every id, was in told.warnings {
    sent.warnings.get(id_after(id, from, to)) is some(warning)
      and is_late(warning, sent.work.starts_at) == is_late(was, told.work.starts_at)
  }

  claim every was: Shortfall, short: Shortfall {
    if told.turns_into(was, short, from, to) {
      sent.has_shortfall(short) == told.has_shortfall(was)
    }
  }
}

// Each shortfall after a rename is one that was there before.
pub proof fn rename_adds_no_shortfall(
  told: Notice,
  sent: Notice,
  from: ParcelId,
  to: ParcelId,
  now: Moment,
  short: Shortfall,
) {
  require sent.is_renamed_from(told, from, to, now), sent.has_shortfall(short)
  claim any was: Shortfall {
    told.has_shortfall(was) and told.turns_into(was, short, from, to)
  }

  listed = Shortfall { ..short, parcel: id_after(short.parcel, to, from) }
  prove if sent.falls_short(short) {
    told.falls_short(listed) and told.turns_into(listed, short, from, to)
  }
}

// A rename turns no shortfall or warning into two, and no two into one.
pub proof fn rename_keeps_shortfalls_apart(told: Notice, from: ParcelId, to: ParcelId) {
  claim every a: Shortfall, b: Shortfall, new_a: Shortfall, new_b: Shortfall {
    if told.turns_into(a, new_a, from, to) and told.turns_into(b, new_b, from, to) {
      new_a.has_dates_of(a)
        and (a == b) == (new_a == new_b)
        and a.is_same_warning(b) == new_a.is_same_warning(new_b)
    }
  }
}
