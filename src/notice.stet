// What one person has been told about one piece of work, and how that changes.
import ./impact { Impact, Impacts }
import ./parcel { ParcelId, WarningDays }

part late_entries, moves, received, renames

// The part of the work that's copied into each notice. `revision` goes up whenever the work
// changes, so a notice is sent again even if the change is to a part that isn't copied.
pub data Summary {
  revision: Int,
  title: Text,
  starts_at: Moment,
  ends_at: Moment,
  is_canceled: Bool,
}

// Counts the times that one person's notice has been sent.
pub type Version = Int where it >= 1

// How far a start may come forward, or an end go back, in all, without that being news.
pub type Leeway = Duration where 0s <= it <= 24h

pub data Warning {
  impact: Impact,
  // The time from which the lease's warning period is counted.
  warned_at: Moment,
  // How far the notice's start is before the furthest-off one that it has shown since then.
  brought_forward: Leeway = 0s,
  // The version of the notice that dated it.
  dated_by: Version = 1,
}

pub type Count = Int where it >= 0

pub data LateWarning {
  parcel: ParcelId,
  warning_days: WarningDays,
  warned_at: Moment,
  starts_at: Moment,
  // How many times a rename has since given this id to another parcel. It keeps the two apart, even
  // if they were warned together.
  id_reuses: Count = 0,
}

// `missed` keeps the warnings that were late for a start that had passed by the time of a change.
pub data Notice {
  work: Summary,
  warnings: Map<ParcelId, Warning>,
  missed: Set<LateWarning>,
  sent_at: Moment,
  updated_at: Moment,
  // When each version before this one was sent.
  earlier_sends: List<Moment> = [],
  // The latest version that was news.
  news: Version = 1,
  // How far its end is after the earliest one that it has shown since then.
  end_put_back: Leeway = 0s,
  // The earliest time among each version's receipts. It's all that changes between sends.
  received: Map<Version, Moment> = Map(),
}

pub fn Notice.version(self) -> Version { @earlier_sends.size + 1 }

// Returns none if that version hasn't been sent.
pub fn Notice.time_of(self, version: Int) -> Moment? {
  claim (result is not none) == (1 <= version <= @version())
  claim if version == @version() { result == @updated_at }
  claim if 1 <= version < @version() { result == @earlier_sends[version - 1] }

  if not (1 <= version <= @version()) { return none }
  @earlier_sends.get(version - 1) else @updated_at
}

pub type Status = affected | no_longer_affected | canceled

pub fn Notice.status(self) -> Status {
  claim (result is :affected) == (@warnings.size > 0)
  claim if result is not :affected { (result is :canceled) == @work.is_canceled }

  status_of(@work, @warnings.size)
}

fn status_of(work: Summary, parcel_count: Int) -> Status {
  if parcel_count > 0 { return :affected }
  if work.is_canceled { :canceled } else { :no_longer_affected }
}

// The last moment at which a warning is in time.
pub fn deadline(starts_at: Moment, warning_days: WarningDays) -> Moment {
  // The routes refuse a start before 1970.
  claim if starts_at.micros() >= 0 {
    starts_at.micros() - result.micros() == warning_days * 86_400_000_000
  }

  starts_at - 24h * warning_days
}

fn is_late(warning: Warning, starts_at: Moment) -> Bool {
  starts_at - warning.warned_at < 24h * warning.impact.warning_days
}

pub spec fn Notice.falls_short(self, late: LateWarning) -> Bool {
  @warnings.get(late.parcel) is some(warning)
    and late.id_reuses == 0
    and late.warning_days == warning.impact.warning_days
    and late.warned_at == warning.warned_at
    and late.starts_at == @work.starts_at
    and late.starts_at.micros() - late.warned_at.micros() < late.warning_days * 86_400_000_000
}

pub spec fn Notice.has_late(self, late: LateWarning) -> Bool {
  @missed.has(late) or @falls_short(late)
}

pub fn Notice.late_warnings(self) -> Set<LateWarning> {
  claim every late: LateWarning { result.has(late) == @has_late(late) }

  var found = copy @missed
  starts_at = @work.starts_at
  for parcel, warning in @warnings {
    invariant every late: LateWarning {
      found.has(late) == (@missed.has(late) or @falls_short(late) and not _rest.has(late.parcel))
    }

    if not is_late(warning, starts_at) { continue }
    warning_days = warning.impact.warning_days
    found.add(LateWarning { parcel, warning_days, warned_at: warning.warned_at, starts_at })
  }

  found
}

pub fn Notice.has_any_late(self) -> Bool {
  claim result == any late: LateWarning { @has_late(late) }

  not @late_warnings().is_empty()
}

pub spec fn impact_listed(notice: Notice?, parcel: ParcelId) -> Impact? {
  (try notice).warnings.get(parcel)?.impact
}

// The furthest-off start that this notice has shown since that warning was dated, in microseconds.
spec fn Notice.furthest_start(self, warning: Warning) -> Int {
  @work.starts_at.micros() + warning.brought_forward.micros()
}

// A warning keeps its date if they'd already been told about that parcel, and the start is at most
// 24 hours before the furthest-off one. Any other is dated now, and counts from this start.
spec fn Notice.is_dated_after(self, before: Notice?, now: Moment) -> Bool {
  every parcel, warning in @warnings {
    if before is some(told)
        and told.warnings.get(parcel) is some(earlier)
        and told.furthest_start(earlier) - @work.starts_at.micros() <= 86_400_000_000 {
      warning.warned_at == earlier.warned_at
        and warning.dated_by == earlier.dated_by
        and @furthest_start(warning) == max(told.furthest_start(earlier), @work.starts_at.micros())
    } else {
      warning.warned_at == now
        and warning.dated_by == @version()
        and @furthest_start(warning) == @work.starts_at.micros()
    }
  }
}

// No late warning is lost once the work has begun, and none is made up.
spec fn Notice.has_record_of(self, before: Notice?, now: Moment) -> Bool {
  every late: LateWarning {
    @missed.has(late)
      == (before is some(told)
        and (told.missed.has(late) or told.work.starts_at <= now and told.falls_short(late)))
  }
}

// The earliest end that this notice has shown since its last news, in microseconds.
spec fn Notice.earliest_end(self) -> Int { @work.ends_at.micros() - @end_put_back.micros() }

// They'd been told of this parcel, its warning keeps its date, and the work is no nearer to it.
spec fn Notice.covers(self, parcel: ParcelId, impact: Impact, starts_at: Moment) -> Bool {
  @warnings.get(parcel) is some(earlier)
    and @furthest_start(earlier) - starts_at.micros() <= 86_400_000_000
    and impact.distance >= earlier.impact.distance
}

pub spec fn Notice.is_news_after(self, told: Notice) -> Bool {
  @status() != told.status()
    or @work.ends_at.micros() - told.earliest_end() > 86_400_000_000
    or any parcel, warning in @warnings { not told.covers(parcel, warning.impact, @work.starts_at) }
}

spec fn Notice.marks_news_after(self, before: Notice?) -> Bool {
  if before is some(told) and not @is_news_after(told) {
    @news == told.news and @earliest_end() == min(told.earliest_end(), @work.ends_at.micros())
  } else {
    @news == @version() and @earliest_end() == @work.ends_at.micros()
  }
}

// It's the next version, and the earlier ones keep their times and their receipts.
spec fn Notice.is_version_after(self, before: Notice?) -> Bool {
  told = before else return @earlier_sends.is_empty() and @received.is_empty()
  @earlier_sends == told.earlier_sends + [told.updated_at] and identical(@received, told.received)
}

pub spec fn Notice.is_sent_after(self, before: Notice?, now: Moment) -> Bool {
  @updated_at == now
    and @sent_at == (before?.sent_at else now)
    and @is_dated_after(before, now)
    and @has_record_of(before, now)
    and @is_version_after(before)
    and @marks_news_after(before)
}

// Returns the notice to send in place of `before`, or none if this person has nothing new to hear.
pub fn revise(before: Notice?, work: Summary, impacts: Impacts, now: Moment) -> Notice? {
  // Whether or not it's sent again, their notice lists just the parcels that are affected now.
  claim every parcel: ParcelId {
    impact_listed(result else before, parcel) == impacts.get(parcel)
  }

  claim is_affected(result else before) == not impacts.is_empty()

  // Whoever is affected has the latest details, and so does whoever was until now.
  claim if not impacts.is_empty() or is_affected(before) { (result else before)?.work == work }
  claim if impacts.is_empty() and not is_affected(before) { result is none }
  claim if result is some(sent) { sent.is_sent_after(before, now) }

  if impacts.is_empty() and not is_affected(before) { return none }
  earlier_sends = sends_of(before)
  version = earlier_sends.size + 1
  warnings = date_warnings(before, work, impacts, version, now)
  if before is some(told) and told.work == work and told.warnings == warnings { return none }
  (news, end_put_back) = standing_news(before, work, impacts) else (version, 0s)
  Notice {
    work,
    warnings,
    missed: missed_by(before, now),
    sent_at: before?.sent_at else now,
    updated_at: now,
    earlier_sends,
    news,
    end_put_back,
    received: before?.received else Map(),
  }
}

fn date_warnings(
  before: Notice?,
  work: Summary,
  impacts: Impacts,
  version: Version,
  now: Moment,
) -> Map<ParcelId, Warning> {
  claim result.is_empty() == impacts.is_empty()
  claim every parcel: ParcelId {
    result.get(parcel) == impacts.get(parcel).map(impact => {
      standing_warning(before, parcel, work, impact)
        else Warning { impact, warned_at: now, brought_forward: 0s, dated_by: version }
    })
  }

  var warnings = Map<ParcelId, Warning>()
  for parcel, impact in impacts {
    warnings[parcel] = standing_warning(before, parcel, work, impact)
      else Warning { impact, warned_at: now, brought_forward: 0s, dated_by: version }
  }

  warnings
}

fn sends_of(notice: Notice?) -> List<Moment> {
  told = notice else return []
  told.earlier_sends + [told.updated_at]
}

// A warning that was in time is never shown as late, unless the start is brought forward or the
// lease asks for longer.
pub proof fn timely_warning_stays_timely(
  told: Notice,
  parcel: ParcelId,
  work: Summary,
  impacts: Impacts,
  now: Moment,
) {
  require every late: LateWarning {
    if told.has_late(late) { late.parcel != parcel }
  }

  require told.work.starts_at <= work.starts_at
  require told.warnings.get(parcel) is some(warning)
    and (impacts.get(parcel)?.warning_days else 0) <= warning.impact.warning_days

  claim if revise(told, work, impacts, now) is some(sent) {
    every late: LateWarning {
      if sent.has_late(late) { late.parcel != parcel }
    }
  }

  if told.warnings.get(parcel) is some(Warning { impact, warned_at, .. }) {
    (warning_days, starts_at) = (impact.warning_days, told.work.starts_at)
    prove not told.has_late(LateWarning { parcel, warning_days, warned_at, starts_at })
  }
}

pub fn is_affected(notice: Notice?) -> Bool {
  notice is some(told) and not told.warnings.is_empty()
}

// Their earlier warning about this parcel, brought up to date, if it still counts. Moves add up, or
// work could be announced for next year and then moved to tomorrow, a day at a time.
fn standing_warning(before: Notice?, parcel: ParcelId, work: Summary, impact: Impact) -> Warning? {
  told = try before
  earlier = try told.warnings.get(parcel)
  in_all = earlier.brought_forward + (told.work.starts_at - work.starts_at)

  // Below 0, this start is itself the furthest off.
  Warning { ..earlier, impact, brought_forward: try Leeway.of(max(in_all, 0s)) }
}

// Their latest news and how far the end has gone back since, unless this version is itself news.
fn standing_news(before: Notice?, work: Summary, impacts: Impacts) -> (Version, Leeway)? {
  claim (result is not none)
    == (before is some(told)
      and status_of(work, impacts.size) == told.status()
      and work.ends_at.micros() - told.earliest_end() <= 86_400_000_000
      and every parcel, impact in impacts { told.covers(parcel, impact, work.starts_at) })
  claim if before is some(told) and result is some((news, put_back)) {
    news == told.news and put_back.micros() == max(work.ends_at.micros() - told.earliest_end(), 0)
  }

  told = try before
  if status_of(work, impacts.size) != told.status() { return none }
  for parcel, impact in impacts {
    if standing_warning(before, parcel, work, impact) is none { return none }
    if impact.distance < told.warnings[parcel].impact.distance { return none }
  }

  // Below 0, this end is itself the earliest.
  in_all = told.end_put_back + (work.ends_at - told.work.ends_at)
  (told.news, try Leeway.of(max(in_all, 0s)))
}

// Before the start, a late warning can still be put right, as by postponing the work.
fn missed_by(before: Notice?, now: Moment) -> Set<LateWarning> {
  told = before else return Set()
  if told.work.starts_at <= now { told.late_warnings() } else { told.missed }
}
