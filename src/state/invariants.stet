// What's true of the stored data after every change. `State.rules` has it proved for every route.
part of state

pub spec fn State.notice_to(self, person: PersonId, id: WorkId) -> Notice? {
  @notices.row((id, person))
}

pub spec fn State.listed(self, id: WorkId, person: PersonId, parcel: ParcelId) -> Impact? {
  impact_listed(@notices.row((id, person)), parcel)
}

// Everyone's notice of this work lists just those of their parcels that are near enough to `place`.
pub spec fn State.has_told_all(self, id: WorkId, place: Shape) -> Bool {
  every person: PersonId, parcel: ParcelId {
    is_right(@listed(id, person, parcel), person, @parcels.row(parcel), place)
  }
}

// A notice that lists a parcel has the work's latest details, and canceled work affects nobody. One
// that lists none may be older, but doesn't call work canceled that isn't.
spec fn is_up_to_date(notice: Notice?, work: Work?) -> Bool {
  told = notice else return true
  latest = work else return false
  if told.warnings.is_empty() { return latest.is_canceled or not told.work.is_canceled }
  not latest.is_canceled and latest.is_summed_up_by(told.work)
}

// Every notice is up to date, and every piece of open work has just the right ones.
pub spec fn State.is_valid(self, now: Moment) -> Bool {
  (every id: WorkId, person: PersonId { is_up_to_date(@notices.row((id, person)), @works.row(id)) })
    and every id: WorkId {
      if @works.row(id) is some(work) and work.is_open(now) { @has_told_all(id, work.plan.place) }
    }
}

pub proof fn new_state_is_valid(now: Moment) { claim State {}.is_valid(now) }

// So it stays true between changes, unless the clock is set back to before some work's end.
pub proof fn waiting_keeps_it_valid(state: State, now: Moment, later: Moment) {
  require state.is_valid(now), now <= later
  claim state.is_valid(later)
}

// A notice is left alone, or else it's sent with the right dates, to someone whom the work affects
// or did until now.
spec fn follows(notice: Notice?, before: Notice?, now: Moment) -> Bool {
  identical(notice, before)
    or notice is some(sent)
      and sent.is_sent_after(before, now)
      and (sent.warnings.size > 0 or before is some(told) and told.warnings.size > 0)
}

pub spec fn State.notices_follow(self, before: State, now: Moment) -> Bool {
  every id: WorkId, person: PersonId {
    follows(@notices.row((id, person)), before.notices.row((id, person)), now)
  }
}

// If the person holds the parcel and the work is open, a notice that lists it gets the new id.
spec fn State.follows_rename(
  self,
  before: State,
  key: NoticeKey,
  from: ParcelId,
  to: ParcelId,
  now: Moment,
) -> Bool {
  if before.works.row(key.0) is some(work)
      and work.is_open(now)
      and before.parcels.row(from) is some(parcel)
      and parcel.is_held_by(key.1)
      and before.notices.row(key) is some(told)
      and told.can_rename(from, to) {
    @notices.row(key) is some(sent) and sent.is_renamed_from(told, from, to, now)
  } else {
    identical(@notices.row(key), before.notices.row(key))
  }
}

// Nothing has changed but that one parcel has a new id, which was free, and its notices follow it.
pub spec fn State.only_renames(
  self,
  before: State,
  from: ParcelId,
  to: ParcelId,
  now: Moment,
) -> Bool {
  before.parcels.row(from) is not none
    and before.parcels.row(to) is none
    and identical(@parcels.row(to), before.parcels.row(from))
    and @parcels.row(from) is none
    and (every id: ParcelId {
      id == from or id == to or identical(@parcels.row(id), before.parcels.row(id))
    })
    and identical(@works, before.works)
    and identical(@inviters, before.inviters)
    and identical(@receipts, before.receipts)
    and every id: WorkId, person: PersonId { @follows_rename(before, (id, person), from, to, now) }
}

// Nothing has changed but this work and its notices.
pub spec fn State.differs_only_in_work(self, before: State, id: WorkId) -> Bool {
  identical(@parcels, before.parcels)
    and identical(@inviters, before.inviters)
    and identical(@receipts, before.receipts)
    and (every other: WorkId {
      other == id or identical(@works.row(other), before.works.row(other))
    })
    and every other: WorkId, person: PersonId {
      other == id or identical(@notices.row((other, person)), before.notices.row((other, person)))
    }
}

// Each receipt is for a version that was sent, and a notice has the earliest time among each
// version's receipts, and no other.
pub spec fn State.has_true_receipts(self) -> Bool {
  (every id: WorkId, person: PersonId, number: Int {
    if @receipts.row((id, person, number)) is some(receipt) {
      @notices.row((id, person)) is some(notice)
        and receipt.version <= notice.version()
        and notice.received.get(receipt.version) is some(at)
        and at <= receipt.at
    }
  })
    and every id: WorkId, person: PersonId, version: Version {
      if @notices.row((id, person)) is some(notice) and notice.received.get(version) is some(at) {
        any number: Int {
          @receipts.row((id, person, number)) is some(receipt)
            and receipt.version == version
            and receipt.at == at
        }
      }
    }
}

pub proof fn new_state_has_true_receipts() { claim State {}.has_true_receipts() }

spec fn is_as_sent(notice: Notice?, before: Notice?) -> Bool {
  told = before else return notice is none
  notice is some(it) and identical(it, Notice { ..told, received: it.received })
}

// Nothing has changed but that there may be more receipts.
pub spec fn State.only_adds_receipts(self, before: State) -> Bool {
  identical(@parcels, before.parcels)
    and identical(@works, before.works)
    and identical(@inviters, before.inviters)
    and (every id: WorkId, person: PersonId {
      is_as_sent(@notices.row((id, person)), before.notices.row((id, person)))
    })
    and every id: WorkId, person: PersonId, number: Int {
      if before.receipts.row((id, person, number)) is some(receipt) {
        identical(@receipts.row((id, person, number)), some(receipt))
      }
    }
}

// Whoever open work affects is shown that it does, and whoever it has left is shown that too.
pub proof fn status_is_right(state: State, id: WorkId, person: PersonId, now: Moment) {
  require state.is_valid(now)
  claim if state.works.row(id) is some(work) and work.is_open(now) {
    if any parcel: ParcelId {
      state.parcels.row(parcel) is some(land) and must_be_told(person, land, work.plan.place)
    } {
      state.notices.row((id, person)) is some(notice) and notice.status() is :affected
    } else if state.notices.row((id, person)) is some(notice) {
      notice.status() is :no_longer_affected
    }
  }
}
