// The lists of notices: each person's inbox, and those that the managers see.
part of state

type NoticesBy<Key: store.SavedKey> =
  store.Iter<NoticeKey, Notice, store.InMemory, store.ByIndex<Key>>

// The notice that was last sent comes first, whether or not that version was news.
pub fn State.inbox(
  self,
  caller: SignedIn<Text>,
  from: Str,
  limit: Int,
) -> store.Page<(WorkId, Notice)> {
  claim every (id, notice) in result.items { identical(@notice_to(caller.id, id), some(notice)) }

  // The walk has only the caller's rows, but the store's claims don't say that of its pages.
  @rows_for(caller.id).page(from, limit, ((id, person), notice) => {
    if person == caller.id { some((id, notice)) } else { none }
  })
}

fn State.rows_for(self, reader: PersonId) -> NoticesBy<(PersonId, Moment)> {
  // It has all of their notices, and nobody else's.
  claim every id: WorkId, person: PersonId {
    result.keys().has((id, person)) == (person == reader and @notice_to(person, id) is not none)
  }

  @notices.all_by(it => it.inbox).under(reader).reversed()
}

pub fn State.own_notice(self, caller: SignedIn<Text>, id: WorkId) -> Notice? {
  @notices.get((id, caller.id))
}

// What the managers may see of a notice.
pub data Delivery { key: NoticeKey, notice: Notice, receipts: List<Receipt> }

fn State.delivery(self, key: NoticeKey, notice: Notice) -> Delivery {
  Delivery { key, notice, receipts: @receipts.all().under(key).values() }
}

pub fn State.notices_of(
  self,
  _: Staff<Text>,
  id: WorkId,
  from: Str,
  limit: Int,
) -> store.Page<Delivery> {
  @notices.all().under(id).page(from, limit, (key, notice) => @delivery(key, notice))
}

// The notices that have a late warning, for one piece of work or for all, newest work first.
pub fn State.late_notices(
  self,
  _: Staff<Text>,
  id: WorkId?,
  from: Str,
  limit: Int,
) -> store.Page<Delivery> {
  @late_rows(id).page(from, limit, (key, notice) => @delivery(key, notice))
}

fn State.late_rows(self, only: WorkId?) -> NoticesBy<WorkId> {
  // It has every notice with a late warning, and no other.
  claim every id: WorkId, person: PersonId {
    result.keys().has((id, person))
      == (@notices.row((id, person)) is some(notice)
        and notice.has_any_late()
        and (only else id) == id)
  }

  var rows = @notices.all_by(it => it.late)
  if only is some(id) { rows = rows.from(id).through(id) }
  rows.reversed()
}

// The earliest due comes first. For all work, it leaves out the notices whose end has passed.
pub fn State.unreached_notices(
  self,
  _: Staff<Text>,
  only: WorkId?,
  now: Moment,
  from: Str,
  limit: Int,
) -> store.Page<Delivery> {
  if only is some(id) {
    return @unreached_rows_of(id).page(from, limit, (key, notice) => @delivery(key, notice))
  }

  @unreached_rows().page(from, limit, (key, notice) => {
    if now < notice.work.ends_at { some(@delivery(key, notice)) } else { none }
  })
}

fn State.unreached_rows(self) -> NoticesBy<Moment> {
  claim every id: WorkId, person: PersonId {
    result.keys().has((id, person)) == (@notice_to(person, id)?.is_unreached() == true)
  }

  @notices.all_by(it => it.unreached)
}

fn State.unreached_rows_of(self, only: WorkId) -> NoticesBy<(WorkId, Moment)> {
  claim every id: WorkId, person: PersonId {
    result.keys().has((id, person))
      == (id == only and @notice_to(person, id)?.is_unreached() == true)
  }

  @notices.all_by(it => it.unreached_by_work).under(only)
}

pub fn State.people_told(self, id: WorkId) -> Int { @notices.count_under(id) }
pub fn State.people_told_late(self, id: WorkId) -> Int { @notices.count_by(it => it.late, id) }
pub fn State.people_unreached(self, id: WorkId) -> Int { @unreached_rows_of(id).count() }
