// How receipts are saved. Each is a row of its own, so that a change to work doesn't write them
// again. A notice keeps just their earliest times, which is all that its reader is shown of them.
part of state

// The last part counts that notice's receipts, so they're in the order that they were recorded.
type ReceiptKey = (WorkId, PersonId, Int)

// What makes one receipt a repeat of another.
data ReceiptIndexes {
  acknowledged: store.Index<(WorkId, PersonId, Int)>,
  recorded: store.Index<(WorkId, PersonId, Int, Text, Moment)>,
}

ReceiptIndexes is store.Indexes<ReceiptKey, Receipt> {
  fn add_keys(edit self, key: ReceiptKey, receipt: Receipt) {
    if receipt.how is :inbox {
      @acknowledged.add_unique((key.0, key.1, receipt.version))
    } else {
      @recorded.add_unique((key.0, key.1, receipt.version, receipt.how.name, receipt.at))
    }
  }
}

pub fn State.acknowledge(edit self, id: WorkId, reader: PersonId, version: Int, now: Moment) {
  latest = error.found(@notices.read((id, reader), notice => notice.version()))
  if not (1 <= version <= latest) { fail bad_field("version", "hasn't been sent") }
  receipt = Receipt {
    version,
    how: :inbox,
    at: now,
    note: none,
    recorded_by: reader,
    recorded_at: now,
  }

  _ = @add_receipt(id, reader, receipt)
}

// Returns how many weren't repeats. A failure discards the whole change, so it's all or none.
pub fn State.record_receipts(
  edit self,
  id: WorkId,
  reports: [Report],
  manager: PersonId,
  now: Moment,
) -> Int {
  if not @works.has(id) { fail error.not_found() }
  var saved = 0
  for index, report in reports {
    Report { person, version, how, at, note } = report
    field = "receipts[{index}]"
    sent = @notices.read((id, person), notice => notice.time_of(version))
      else fail bad_field("{field}.person", "has no notice of this work")
    sent_at = sent else fail bad_field("{field}.version", "hasn't been sent")
    if at < sent_at {
      fail bad_field("{field}.at", "is before that version was sent")
    }

    // A change's time is cut to whole milliseconds, so the present may be a little after it.
    if at - now >= 1ms { fail bad_field("{field}.at", "is in the future") }

    receipt = Receipt { version, how, at, note, recorded_by: manager, recorded_at: now }
    if @add_receipt(id, person, receipt) { saved += 1 }
  }

  saved
}

// Returns false, and does nothing, if it's a repeat.
fn State.add_receipt(edit self, id: WorkId, person: PersonId, receipt: Receipt) -> Bool {
  key: ReceiptKey = (id, person, @receipts.count_under((id, person)))
  if @receipts.has_conflict(key, receipt) { return false }
  @receipts.insert(key, receipt)
  _ = @notices.update((id, person), notice => notice.receive(receipt.version, receipt.at))
  true
}
