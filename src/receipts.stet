// How receipts are saved. Each is a row of its own, so that a change to work doesn't write them
// again. A notice keeps just their earliest times, which is all that its reader is shown of them.
part of state

// The last part counts that notice's receipts, so they're in the order that they were recorded.
type ReceiptKey = (WorkId, PersonId, Int)

// What makes one receipt a repeat of another.
data ReceiptIndexes {
  acknowledged: store.Index<(WorkId, PersonId, Int)>,
  recorded: store.Index<(WorkId, PersonId, Int, Text, Moment)>,
}

ReceiptIndexes is store.Indexes<ReceiptKey, Receipt> {
  fn add_keys(edit self, key: ReceiptKey, receipt: Receipt) {
    if receipt.how is :inbox {
      @acknowledged.add_unique((key.0, key.1, receipt.version))
    } else {
      @recorded.add_unique((key.0, key.1, receipt.version, receipt.how.name, receipt.at))
    }
  }
}

pub fn State.acknowledge(edit self, id: WorkId, reader: PersonId, version: Int, now: Moment) {
  latest = error.found(@notices.read((id, reader), notice => notice.version()))
  if not (1 <= version <= latest) { fail bad_field("version", "hasn't been sent") }
  receipt = Receipt {
    version,
    how: :inbox,
    at: now,
    note: none,
    recorded_by: reader,
    recorded_at: now,
  }

  _ = @add_receipt(id, reader, receipt)
}

// Returns false, and does nothing, if it's a repeat.
fn State.add_receipt(edit self, id: WorkId, person: PersonId, receipt: Receipt) -> Bool {
  key: ReceiptKey = (id, person, @receipts.count_under((id, person)))
  if @receipts.has_conflict(key, receipt) { return false }
  @receipts.insert(key, receipt)
  _ = @notices.update((id, person), notice => notice.receive(receipt.version, receipt.at))
  true
}
