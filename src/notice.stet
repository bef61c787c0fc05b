// What one person has been told about one piece of work, and how that changes. Its parts, in
// notice/, say when a warning is dated, when it's late, which versions are news, and so on.
import server/store
import ./impact { Impact, Impacts }
import ./parcel { ParcelId, WarningDays }

part notice/dating, notice/lateness, notice/moves, notice/news, notice/received, notice/renames

// The part of the work that's copied into each notice. `revision` goes up whenever the work
// changes, so a notice is sent again even if the change is to a part that isn't copied.
pub data Summary {
  revision: Int,
  title: Text,
  starts_at: Moment,
  ends_at: Moment,
  is_canceled: Bool,
}

// Counts the times that one person's notice has been sent.
pub type Version = Int where it >= 1

// How far a start may come forward, or an end go back, in all, without that being news.
pub type Leeway = Duration where 0s <= it <= 24h

// The same 24 hours, as the claims state them. It isn't taken from `Leeway`, which they check.
spec fn is_within_leeway(micros: Int) -> Bool { micros <= 86_400_000_000 }

pub data Warning {
  impact: Impact,
  // The time from which the lease's warning period is counted.
  warned_at: Moment,
  // How far the notice's start is before the furthest-off one that it has shown since then.
  brought_forward: Leeway = 0s,
  // The version of the notice that dated it.
  dated_by: Version = 1,
}

pub data Notice {
  work: Summary,
  warnings: Map<ParcelId, Warning>,
  // The shortfalls whose start had passed by the time of a change. They're on record for good.
  kept_shortfalls: Set<Shortfall>,
  sent_at: Moment,
  updated_at: Moment,
  // When each version before this one was sent.
  earlier_sends: List<Moment> = [],
  // The latest version that was news.
  news: Version = 1,
  // How far its end is after the earliest one that it has shown since then.
  end_put_back: Leeway = 0s,
  // The earliest time among each version's receipts. It's all that changes between sends.
  received: Map<Version, Moment> = Map(),
}

pub Notice is store.Row { kept_shortfalls as "missed" }

pub fn Notice.version(self) -> Version { @earlier_sends.size + 1 }

// Returns none if that version hasn't been sent.
pub fn Notice.time_of(self, version: Int) -> Moment? {
  claim (result is not none) == (1 <= version <= @version())
  claim if version == @version() { result == @updated_at }
  claim if 1 <= version < @version() { result == @earlier_sends[version - 1] }

  if not (1 <= version <= @version()) { return none }
  @earlier_sends.get(version - 1) else @updated_at
}

pub type Status = affected | no_longer_affected | canceled

pub fn Notice.status(self) -> Status {
  claim (result is :affected) == (@warnings.size > 0)
  claim if result is not :affected { (result is :canceled) == @work.is_canceled }

  status_of(@work, @warnings.size)
}

fn status_of(work: Summary, parcel_count: Int) -> Status {
  if parcel_count > 0 { return :affected }
  if work.is_canceled { :canceled } else { :no_longer_affected }
}

pub fn is_affected(notice: Notice?) -> Bool {
  notice is some(told) and not told.warnings.is_empty()
}

pub spec fn impact_listed(notice: Notice?, parcel: ParcelId) -> Impact? {
  (try notice).warnings.get(parcel)?.impact
}

// It's the next version, and the earlier ones keep their times and their receipts.
spec fn Notice.is_version_after(self, before: Notice?) -> Bool {
  told = before else return @earlier_sends.is_empty() and @received.is_empty()
  @earlier_sends == told.earlier_sends + [told.updated_at] and identical(@received, told.received)
}

pub spec fn Notice.is_sent_after(self, before: Notice?, now: Moment) -> Bool {
  @updated_at == now
    and @sent_at == (before?.sent_at else now)
    and @is_dated_after(before, now)
    and @keeps_shortfalls_of(before, now)
    and @is_version_after(before)
    and @marks_news_after(before)
}

// Returns the notice to send in place of `before`, or none if this person has nothing new to hear.
pub fn revise(before: Notice?, work: Summary, impacts: Impacts, now: Moment) -> Notice? {
  // Whether or not it's sent again, their notice lists just the parcels that are affected now.
  claim every parcel: ParcelId {
    impact_listed(result else before, parcel) == impacts.get(parcel)
  }

  claim is_affected(result else before) == not impacts.is_empty()

  // Whoever is affected has the latest details, and so does whoever was until now.
  claim if not impacts.is_empty() or is_affected(before) { (result else before)?.work == work }
  claim if impacts.is_empty() and not is_affected(before) { result is none }
  claim if result is some(sent) { sent.is_sent_after(before, now) }

  if impacts.is_empty() and not is_affected(before) { return none }
  earlier_sends = sends_of(before)
  version = earlier_sends.size + 1
  warnings = date_warnings(before, work, impacts, version, now)
  if before is some(told) and told.work == work and told.warnings == warnings { return none }
  (news, end_put_back) = standing_news(before, work, impacts) else (version, 0s)
  Notice {
    work,
    warnings,
    kept_shortfalls: shortfalls_to_keep(before, now),
    sent_at: before?.sent_at else now,
    updated_at: now,
    earlier_sends,
    news,
    end_put_back,
    received: before?.received else Map(),
  }
}

fn sends_of(notice: Notice?) -> List<Moment> {
  told = notice else return []
  told.earlier_sends + [told.updated_at]
}
