// What a notice's receipts show that its reader has got.
part of notice

pub fn Notice.receive(edit self, version: Version, at: Moment) {
  @received[version] = min(@received.get(version) else at, at)
}

// The earliest time that they got this version or a later one.
pub fn Notice.received_since(self, first: Version) -> Moment? {
  @received.filter_map((version, at) => if version >= first { some(at) } else { none }).min()
}

pub fn Notice.is_received(self) -> Bool { @received.any((version, _) => version >= @news) }

// Someone who's only left to hear that it's off needn't be chased, if they never heard that it was
// on.
pub fn Notice.is_unreached(self) -> Bool {
  not @is_received() and not (@warnings.is_empty() and @received.is_empty())
}

pub fn Notice.due_at(self) -> Moment {
  var longest: WarningDays = 0
  for _, warning in @warnings { longest = max(longest, warning.impact.warning_days) }
  deadline(@work.starts_at, longest)
}

// The parcels whose warning arrived after its deadline, or is past it and hasn't arrived.
pub fn Notice.received_late(self, now: Moment) -> List<ParcelId> {
  var parcels = List<ParcelId>()
  for parcel, warning in @warnings {
    received_at = @received_since(warning.dated_by) else now
    if received_at > deadline(@work.starts_at, warning.impact.warning_days) { parcels.push(parcel) }
  }

  parcels
}

// True if the two differ in nothing but what's been received.
pub fn Notice.says_the_same_as(self, other: Notice) -> Bool {
  Notice { ..self, received: other.received } == other
}
