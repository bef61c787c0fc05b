// How receipts are saved. Each is a row of its own, so that a change to work doesn't write them
// again. A notice keeps just their earliest times, which is all that its reader is shown of them.
part of state

// The last part counts that notice's receipts, so they're in the order that they were recorded.
type ReceiptKey = (WorkId, PersonId, Int)

// What makes one receipt a repeat of another.
data ReceiptIndexes {
  acknowledged: store.Index<(WorkId, PersonId, Int)>,
  recorded: store.Index<(WorkId, PersonId, Int, Text, Moment)>,
}

ReceiptIndexes is store.Indexes<ReceiptKey, Receipt> {
  fn add_keys(edit self, key: ReceiptKey, receipt: Receipt) {
    if receipt.how is :inbox {
      @acknowledged.add_unique((key.0, key.1, receipt.version))
    } else {
      @recorded.add_unique((key.0, key.1, receipt.version, receipt.how.name, receipt.at))
    }
  }
}

pub fn State.acknowledge(edit self, id: WorkId, reader: PersonId, version: Int, now: Moment) {
  claim succeeds
    == ((old self).notice_to(reader, id) is some(notice) and 1 <= version <= notice.version())
  claim @only_adds_receipts(old self)
  claim if (old self).has_true_receipts() { @has_true_receipts() }

  // It changes nothing of anyone else's, or about other work.
  claim @notices.differs_only_at(old @notices, (id, reader))
  claim every key: ReceiptKey {
    if (old @receipts).row(key) is none and @receipts.row(key) is some(receipt) {
      key.0 == id
        and key.1 == reader
        and receipt.version == version
        and receipt.how is :inbox
        and receipt.at == now
        and receipt.recorded_by == reader
    }
  }

  latest = error.found(@notices.read((id, reader), notice => notice.version()))
  if not (1 <= version <= latest) { fail bad_field("version", "hasn't been sent") }
  receipt = Receipt {
    version,
    how: :inbox,
    at: now,
    note: none,
    recorded_by: reader,
    recorded_at: now,
  }

  _ = @add_receipt(id, reader, receipt)
}

// Each new receipt is this manager's, for this work, and is dated between its version and now.
spec fn State.has_only_recorded(
  self,
  before: State,
  id: WorkId,
  manager: PersonId,
  now: Moment,
) -> Bool {
  every key: ReceiptKey {
    if before.receipts.row(key) is none and @receipts.row(key) is some(receipt) {
      key.0 == id
        and receipt.how is not :inbox
        and receipt.recorded_by == manager
        and before.notice_to(key.1, id) is some(notice)
        and notice.time_of(receipt.version) is some(sent_at)
        and sent_at <= receipt.at
        and receipt.at.micros() < now.micros() + 1_000
    }
  }
}

// Returns how many weren't repeats. A failure discards the whole change, so it's all or none.
pub fn State.record_receipts(
  edit self,
  id: WorkId,
  reports: [Report],
  manager: PersonId,
  now: Moment,
) -> Int {
  claim @only_adds_receipts(old self)
  claim if (old self).has_true_receipts() { @has_true_receipts() }
  claim @has_only_recorded(old self, id, manager, now)

  if not @works.has(id) { fail error.not_found() }
  var saved = 0
  for index, report in reports {
    invariant @only_adds_receipts(old self)
    invariant @has_only_recorded(old self, id, manager, now)

    Report { person, version, how, at, note } = report
    field = "receipts[{index}]"
    sent = @notices.read((id, person), notice => notice.time_of(version))
      else fail bad_field("{field}.person", "has no notice of this work")
    sent_at = sent else fail bad_field("{field}.version", "hasn't been sent")
    if at < sent_at {
      fail bad_field("{field}.at", "is before that version was sent")
    }

    // A change's time is cut to whole milliseconds, so the present may be a little after it.
    if at - now >= 1ms { fail bad_field("{field}.at", "is in the future") }

    receipt = Receipt { version, how, at, note, recorded_by: manager, recorded_at: now }
    if @add_receipt(id, person, receipt) { saved += 1 }
  }

  saved
}

// Returns false, and does nothing, if it's a repeat.
fn State.add_receipt(edit self, id: WorkId, person: PersonId, receipt: Receipt) -> Bool {
  proved require @notice_to(person, id) is some(notice) and receipt.version <= notice.version()
  claim @only_adds_receipts(old self)
  claim if (old self).has_true_receipts() { @has_true_receipts() }
  claim @notices.differs_only_at(old @notices, (id, person))
  claim every key: ReceiptKey {
    if (old @receipts).row(key) is none and @receipts.row(key) is some(added) {
      key.0 == id and key.1 == person and identical(added, receipt)
    }
  }

  key: ReceiptKey = (id, person, @receipts.count_under((id, person)))
  if @receipts.has_conflict(key, receipt) { return false }
  @receipts.insert(key, receipt)
  _ = @notices.update((id, person), notice => notice.receive(receipt.version, receipt.at))
  true
}

// A notice is shown as received just if it has a receipt for its latest news or a later version.
pub proof fn is_received_by_a_receipt(state: State, id: WorkId, person: PersonId) {
  require state.has_true_receipts()
  claim if state.notice_to(person, id) is some(notice) {
    notice.is_received() == any number: Int {
      state.receipts.row((id, person, number)) is some(receipt) and receipt.version >= notice.news
    }
  }
}

// No receipt that's already there can stand for a version that's sent after it. So news begins
// unreceived, and so does a warning that's dated afresh.
pub proof fn old_receipts_cover_nothing_new(
  state: State,
  id: WorkId,
  person: PersonId,
  sent: Notice,
  now: Moment,
) {
  require state.has_true_receipts(), sent.is_sent_after(state.notice_to(person, id), now)
  claim sent.received_since(sent.version()) is none
  claim if sent.is_received() {
    state.notice_to(person, id) is some(told)
      and not sent.is_news_after(told)
      and told.is_received()
  }
}
