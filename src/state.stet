// The stored data. Its parts, in state/, change it, list it and hold its rules. Only this module
// edits the parcels and the work, so that the notices always follow them.
import error
import server/http { SignedIn, Staff }
import server/saved_state { Tx }
import server/store
import ./impact {
  Affected, Impact, Impacts, affected_by_changes, find_affected, impact_in, is_right, must_be_told,
}
import ./notice { Notice, Summary, Version, impact_listed, is_affected, revise }
import ./parcel { Listing, Listings, Parcel, ParcelChanges, ParcelId, PersonId }
import ./receipt { Receipt, Report }
import ./requests { bad_field }
import ./shape { Shape }
import ./work { Plan, Work, WorkId }

part state/invariants, state/lists, state/parcels, state/receipts, state/rules, state/works

pub const manager_role = 1

// Any role from this up is an admin's, and is also their rank. The library only lets someone set
// the role or password of a person whose role is lower.
pub const admin_role = 2

// With this key, nobody can have two notices for one piece of work.
pub type NoticeKey = (WorkId, PersonId)

data NoticeIndexes {
  inbox: store.Index<(PersonId, Moment)>,
  late: store.Index<WorkId>,
  unreached: store.Index<Moment>,
  unreached_by_work: store.Index<(WorkId, Moment)>,
}

NoticeIndexes is store.Indexes<NoticeKey, Notice> {
  fn add_keys(edit self, key: NoticeKey, notice: Notice) {
    @inbox.add((key.1, notice.updated_at))
    if notice.has_any_late() { @late.add(key.0) }
    if notice.is_unreached() {
      due_at = notice.due_at()
      @unreached.add(due_at)
      @unreached_by_work.add((key.0, due_at))
    }
  }
}

// `notices` and `receipts` are private, so that they're only read by methods that ask who the
// caller is.
pub type State {
  pub readonly parcels: store.Table<ParcelId, Parcel> = store.Table(),
  pub readonly works: store.Table<WorkId, Work> = store.Table(),
  // Who made each one's latest code. A code that has no row here has ended.
  pub inviters: store.Table<PersonId, PersonId> = store.Table(),
  notices: store.Table<NoticeKey, Notice, store.InMemory, NoticeIndexes> = store.Table(),
  receipts: store.Table<ReceiptKey, Receipt, store.InMemory, ReceiptIndexes> = store.Table(),
}

pub State is store.Tables

pub const database = saved_state.Database<State>.new()

// Whoever is or just was affected has these details, and anyone else's notice is left as it was.
spec fn has_heard(notice: Notice?, before: Notice?, work: Summary) -> Bool {
  if is_affected(notice) or is_affected(before) {
    notice?.work == work
  } else {
    identical(notice, before)
  }
}

// Brings one person's notice up to date, after a change to the work or to parcels.
fn State.tell(
  edit self,
  id: WorkId,
  person: PersonId,
  work: Summary,
  impacts: Impacts,
  now: Moment,
) {
  claim every parcel: ParcelId { @listed(id, person, parcel) == impacts.get(parcel) }
  claim is_affected(@notices.row((id, person))) == not impacts.is_empty()
  claim has_heard(@notices.row((id, person)), (old @notices).row((id, person)), work)
  claim follows(@notices.row((id, person)), (old @notices).row((id, person)), now)
  claim @notices.differs_only_at(old @notices, (id, person))
  claim identical(@parcels, old @parcels) and identical(@works, old @works)

  if revise(@notices.get((id, person)), work, impacts, now) is some(notice) {
    @notices.put((id, person), notice)
  }
}
