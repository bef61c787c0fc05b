// What a notice's receipts show that its reader has got.
part of notice

pub fn Notice.receive(edit self, version: Version, at: Moment) {
  @received[version] = min(@received.get(version) else at, at)
}

// The earliest time that they got this version or a later one.
pub fn Notice.received_since(self, first: Version) -> Moment? {
  @received.filter_map((version, at) => if version >= first { some(at) } else { none }).min()
}

pub fn Notice.is_received(self) -> Bool { @received.any((version, _) => version >= @news) }

// True if the two differ in nothing but what's been received.
pub fn Notice.says_the_same_as(self, other: Notice) -> Bool {
  Notice { ..self, received: other.received } == other
}
