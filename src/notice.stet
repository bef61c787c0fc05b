// What one person has been told about one piece of work, and how that changes.
import ./impact { Impact, Impacts }
import ./parcel { ParcelId }

// The part of the work that's copied into each notice. `revision` goes up whenever the work
// changes, so a notice is sent again even if the change is to a part that isn't copied.
pub data Summary {
  revision: Int,
  title: Text,
  starts_at: Moment,
  ends_at: Moment,
  is_canceled: Bool,
}

// `warned_at` is the time from which the lease's warning period is counted.
pub data Warning { impact: Impact, warned_at: Moment }

pub data Notice {
  work: Summary,
  warnings: Map<ParcelId, Warning>,
  sent_at: Moment,
  updated_at: Moment,
}

pub type Status = affected | no_longer_affected | canceled

pub fn Notice.status(self) -> Status {
  if not @warnings.is_empty() { return :affected }
  if @work.is_canceled { :canceled } else { :no_longer_affected }
}

pub spec fn impact_listed(notice: Notice?, parcel: ParcelId) -> Impact? {
  (try notice).warnings.get(parcel)?.impact
}

// Returns the notice to send in place of `before`, or none if this person has nothing new to hear.
pub fn revise(before: Notice?, work: Summary, impacts: Impacts, now: Moment) -> Notice? {
  // Whether or not it's sent again, their notice lists just the parcels that are affected now.
  claim every parcel: ParcelId {
    impact_listed(result else before, parcel) == impacts.get(parcel)
  }

  // Whoever is affected has the latest details, and so does whoever was until now.
  claim if not impacts.is_empty() or is_affected(before) { (result else before)?.work == work }
  claim if impacts.is_empty() and not is_affected(before) { result is none }
  claim if result is some(sent) { sent.updated_at == now }

  // A warning is only dated earlier than now if they'd already been told about that parcel, and to
  // expect the work no later than this.
  claim if result is some(sent) {
    every parcel, warning in sent.warnings {
      warning.warned_at == now
        or before is some(told)
          and told.warnings.get(parcel)?.warned_at == warning.warned_at
          and told.work.starts_at <= work.starts_at
    }
  }

  if impacts.is_empty() and not is_affected(before) { return none }
  var warnings = Map<ParcelId, Warning>()
  for parcel, impact in impacts {
    warnings[parcel] = Warning {
      impact,
      warned_at: standing_warning(before, parcel, work) else now,
    }
  }

  if before is some(told) and told.work == work and told.warnings == warnings { return none }
  Notice { work, warnings, sent_at: before?.sent_at else now, updated_at: now }
}

pub fn is_affected(notice: Notice?) -> Bool {
  notice is some(told) and not told.warnings.is_empty()
}

// When they were warned about this parcel, if that warning still counts. It doesn't once the start
// is brought forward, or work could be announced for next year and then moved to tomorrow.
fn standing_warning(before: Notice?, parcel: ParcelId, work: Summary) -> Moment? {
  told = try before
  if work.starts_at < told.work.starts_at { return none }
  told.warnings.get(parcel)?.warned_at
}
