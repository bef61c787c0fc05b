// When a warning keeps its date, and when it's dated afresh.
part of notice

// The furthest-off start that this notice has shown since that warning was dated, in microseconds.
spec fn Notice.furthest_start(self, warning: Warning) -> Int {
  @work.starts_at.micros() + warning.brought_forward.micros()
}

// A warning keeps its date if they'd already been told about that parcel, and the start is at most
// 24 hours before the furthest-off one. Any other is dated now, and counts from this start.
spec fn Notice.is_dated_after(self, before: Notice?, now: Moment) -> Bool {
  every parcel, warning in @warnings {
    if before is some(told)
        and told.warnings.get(parcel) is some(earlier)
        and is_within_leeway(told.furthest_start(earlier) - @work.starts_at.micros()) {
      warning.warned_at == earlier.warned_at
        and warning.dated_by == earlier.dated_by
        and @furthest_start(warning) == max(told.furthest_start(earlier), @work.starts_at.micros())
    } else {
      warning.warned_at == now
        and warning.dated_by == @version()
        and @furthest_start(warning) == @work.starts_at.micros()
    }
  }
}

fn date_warnings(
  before: Notice?,
  work: Summary,
  impacts: Impacts,
  version: Version,
  now: Moment,
) -> Map<ParcelId, Warning> {
  claim result.is_empty() == impacts.is_empty()
  claim every parcel: ParcelId {
    result.get(parcel) == impacts.get(parcel).map(impact => {
      standing_warning(before, parcel, work, impact)
        else Warning { impact, warned_at: now, brought_forward: 0s, dated_by: version }
    })
  }

  var warnings = Map<ParcelId, Warning>()
  for parcel, impact in impacts {
    warnings[parcel] = standing_warning(before, parcel, work, impact)
      else Warning { impact, warned_at: now, brought_forward: 0s, dated_by: version }
  }

  warnings
}

// Their earlier warning about this parcel, brought up to date, if it still counts. Moves add up, or
// work could be announced for next year and then moved to tomorrow, a day at a time.
fn standing_warning(before: Notice?, parcel: ParcelId, work: Summary, impact: Impact) -> Warning? {
  told = try before
  earlier = try told.warnings.get(parcel)
  in_all = earlier.brought_forward + (told.work.starts_at - work.starts_at)

  // Below 0, this start is itself the furthest off.
  Warning { ..earlier, impact, brought_forward: try Leeway.of(max(in_all, 0s)) }
}
