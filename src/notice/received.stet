// What a notice's receipts show that its reader has got.
part of notice

pub fn Notice.receive(edit self, version: Version, at: Moment) {
  @received[version] = min(@received.get(version) else at, at)
}

// The earliest time that they got this version or a later one.
pub fn Notice.received_since(self, first: Version) -> Moment? {
  claim every version, at in @received {
    if version >= first { result is some(earliest) and earliest <= at }
  }

  claim if result is some(earliest) {
    any version, at in @received { version >= first and at == earliest }
  }

  @received.filter_map((version, at) => if version >= first { some(at) } else { none }).min()
}

pub fn Notice.is_received(self) -> Bool {
  claim result == any version, _ in @received { version >= @news }

  @received.any((version, _) => version >= @news)
}

// If it lists no parcel, and they never got any version, there's nothing to take back.
pub fn Notice.is_unreached(self) -> Bool {
  not @is_received() and not (@warnings.is_empty() and @received.is_empty())
}

pub fn Notice.due_at(self) -> Moment {
  // The routes refuse a start before 1970.
  claim if @work.starts_at.micros() >= 0 {
    (every _, warning in @warnings {
      result <= deadline(@work.starts_at, warning.impact.warning_days)
    })
      and (result == @work.starts_at or any _, warning in @warnings {
        result == deadline(@work.starts_at, warning.impact.warning_days)
      })
  }

  var longest: WarningDays = 0
  for _, warning in @warnings { longest = max(longest, warning.impact.warning_days) }
  deadline(@work.starts_at, longest)
}

// The parcels whose warning arrived after its deadline, or is past it and hasn't arrived.
pub fn Notice.received_late(self, now: Moment) -> List<ParcelId> {
  var parcels = List<ParcelId>()
  for parcel, warning in @warnings {
    received_at = @received_since(warning.dated_by) else now
    if received_at > deadline(@work.starts_at, warning.impact.warning_days) { parcels.push(parcel) }
  }

  parcels
}

// True if the two differ in nothing but what's been received.
pub fn Notice.says_the_same_as(self, other: Notice) -> Bool {
  Notice { ..self, received: other.received } == other
}
