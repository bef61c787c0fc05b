// Which versions of a notice are news. Those have to be received, even if an earlier one was.
part of notice

// The earliest end that this notice has shown since its last news, in microseconds.
spec fn Notice.earliest_end(self) -> Int { @work.ends_at.micros() - @end_put_back.micros() }

// They'd been told of this parcel, its warning keeps its date, and the work is no nearer to it.
spec fn Notice.covers(self, parcel: ParcelId, impact: Impact, starts_at: Moment) -> Bool {
  @warnings.get(parcel) is some(earlier)
    and is_within_leeway(@furthest_start(earlier) - starts_at.micros())
    and impact.distance >= earlier.impact.distance
}

pub spec fn Notice.is_news_after(self, told: Notice) -> Bool {
  @status() != told.status()
    or not is_within_leeway(@work.ends_at.micros() - told.earliest_end())
    or any parcel, warning in @warnings { not told.covers(parcel, warning.impact, @work.starts_at) }
}

spec fn Notice.marks_news_after(self, before: Notice?) -> Bool {
  if before is some(told) and not @is_news_after(told) {
    @news == told.news and @earliest_end() == min(told.earliest_end(), @work.ends_at.micros())
  } else {
    @news == @version() and @earliest_end() == @work.ends_at.micros()
  }
}

// Their latest news and how far the end has gone back since, unless this version is itself news.
fn standing_news(before: Notice?, work: Summary, impacts: Impacts) -> (Version, Leeway)? {
  claim (result is not none)
    == (before is some(told)
      and status_of(work, impacts.size) == told.status()
      and is_within_leeway(work.ends_at.micros() - told.earliest_end())
      and every parcel, impact in impacts { told.covers(parcel, impact, work.starts_at) })
  claim if before is some(told) and result is some((news, put_back)) {
    news == told.news and put_back.micros() == max(work.ends_at.micros() - told.earliest_end(), 0)
  }

  told = try before
  if status_of(work, impacts.size) != told.status() { return none }
  for parcel, impact in impacts {
    if standing_warning(before, parcel, work, impact) is none { return none }
    if impact.distance < told.warnings[parcel].impact.distance { return none }
  }

  // Below 0, this end is itself the earliest.
  in_all = told.end_put_back + (work.ends_at - told.work.ends_at)
  (told.news, try Leeway.of(max(in_all, 0s)))
}
