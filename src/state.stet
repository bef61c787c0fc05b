// The stored data, and the rules that every change to it follows. Only this module edits the
// parcels and the work, so that the notices always follow them.
import error
import server/http { SignedIn, Staff }
import server/saved_state { Tx }
import server/store
import ./impact { Affected, Impacts, add_parcel, find_affected }
import ./notice { Notice, revise }
import ./parcel { Parcel, ParcelId, PersonId }
import ./work { Plan, Work, WorkId }

pub const manager_role = 1
pub const admin_role = 2

// With this key, nobody can have two notices for one piece of work.
pub type NoticeKey = (WorkId, PersonId)
data NoticeIndexes { inbox: store.Index<(PersonId, Moment)>, late: store.Index<WorkId> }

NoticeIndexes is store.Indexes<NoticeKey, Notice> {
  fn add_keys(edit self, key: NoticeKey, notice: Notice) {
    @inbox.add((key.1, notice.updated_at))
    if not notice.late_warnings().is_empty() { @late.add(key.0) }
  }
}

// `notices` is private, so that it's only read by the methods below that ask who the caller is.
pub type State {
  pub readonly parcels: store.Table<ParcelId, Parcel> = store.Table(),
  pub readonly works: store.Table<WorkId, Work> = store.Table(),
  // Who made each one's latest code.
  pub inviters: store.Table<PersonId, PersonId> = store.Table(),
  notices: store.Table<NoticeKey, Notice, store.InMemory, NoticeIndexes> = store.Table(),
}

pub State is store.Tables

pub const database = saved_state.Database<State>.new()

// A parcel's new value, or none to remove it.
pub type ParcelChanges = Map<ParcelId, Parcel?>

// Saves the parcels, and corrects the notices of all open work. So a new tenant hears of work that
// was announced before they came, and a former one hears that it no longer affects them.
pub fn State.change_parcels(edit self, changes: ParcelChanges, now: Moment) {
  var former_holders = Set<PersonId>()
  for id, parcel in changes {
    if @parcels.get(id) is some(former) { former_holders.extend(former.holders()) }
    if parcel is some(new) { @parcels.put(id, new) } else { @parcels.remove(id) }
  }

  for id in @works.all().keys() {
    if @works.read(id, work => work.is_open(now)) == true {
      @remeasure(id, changes, former_holders, now)
    }
  }
}

// Measures only the parcels that changed. The rest of each notice is still right.
fn State.remeasure(
  edit self,
  id: WorkId,
  changes: ParcelChanges,
  former_holders: Set<PersonId>,
  now: Moment,
) {
  work = @works.get(id) else panic("the caller has just read it")
  var affected = Affected()
  for parcel_id, parcel in changes {
    if parcel is some(new) { add_parcel(edit affected, work.plan.place, parcel_id, new) }
  }

  for person in former_holders {
    if not affected.has(person) and @notices.has((id, person)) { affected[person] = Impacts() }
  }

  for person in affected.keys() {
    notice = @notices.get((id, person)) else continue
    for parcel_id, warning in notice.warnings {
      if not changes.has(parcel_id) { affected[person].put(parcel_id, warning.impact) }
    }
  }

  @deliver(id, work, affected, now)
}

pub fn State.announce(edit self, id: WorkId, plan: Plan, now: Moment) {
  @publish(id, Work { plan, revision: 1, is_canceled: false }, now)
}

pub fn State.change_plan(edit self, id: WorkId, plan: Plan, now: Moment) {
  work = @open_work(id, now)
  if plan != work.plan {
    @publish(id, Work { ..work, plan, revision: work.revision + 1 }, now)
  }
}

pub fn State.cancel(edit self, id: WorkId, now: Moment) {
  work = @open_work(id, now)
  @publish(id, Work { ..work, is_canceled: true, revision: work.revision + 1 }, now)
}

fn State.open_work(self, id: WorkId, now: Moment) -> Work {
  work = error.found(@works.get(id))
  if not work.is_open(now) {
    fail error.conflict("this work is finished or canceled", code: "closed")
  }

  work
}

// Saves the work, and tells both those whom it affects and those whom it did.
fn State.publish(edit self, id: WorkId, work: Work, now: Moment) {
  @works.put(id, work)
  var affected = if work.is_canceled {
    Affected()
  } else {
    find_affected(work.plan.place, @parcels)
  }

  for (_, person) in @notices.all().under(id).keys() {
    if not affected.has(person) { affected[person] = Impacts() }
  }

  @deliver(id, work, affected, now)
}

// Brings the notice of each person in `affected` up to date.
fn State.deliver(edit self, id: WorkId, work: Work, affected: Affected, now: Moment) {
  summary = work.summary()
  for person, impacts in affected {
    key = (id, person)
    if revise(@notices.get(key), summary, impacts, now) is some(notice) {
      @notices.put(key, notice)
    }
  }
}

// The latest news comes first.
pub fn State.inbox(
  self,
  caller: SignedIn<Text>,
  from: Str,
  limit: Int,
) -> store.Page<(WorkId, Notice)> {
  rows = @notices.all_by(it => it.inbox).under(caller.id).reversed()
  rows.page(from, limit, ((id, _), notice) => (id, notice))
}

pub fn State.own_notice(self, caller: SignedIn<Text>, id: WorkId) -> Notice? {
  @notices.get((id, caller.id))
}

pub fn State.notices_of(
  self,
  _: Staff<Text>,
  id: WorkId,
  from: Str,
  limit: Int,
) -> store.Page<(NoticeKey, Notice)> {
  @notices.all().under(id).page(from, limit, (key, notice) => (key, notice))
}

// The notices that have a late warning, for one piece of work or for all, newest work first.
pub fn State.late_notices(
  self,
  _: Staff<Text>,
  id: WorkId?,
  from: Str,
  limit: Int,
) -> store.Page<(NoticeKey, Notice)> {
  var rows = @notices.all_by(it => it.late)
  if id is some(only) { rows = rows.from(only).through(only) }
  rows.reversed().page(from, limit, (key, notice) => (key, notice))
}

pub fn State.people_told(self, id: WorkId) -> Int { @notices.count_under(id) }
pub fn State.people_told_late(self, id: WorkId) -> Int { @notices.count_by(it => it.late, id) }

pub State is saved_state.Stored {
  keeps_members = true

  fn rules(before: State, after: State, edit tx: Tx) {
    // A new table won't compile until it's listed here.
    State { parcels, works, inviters, notices } = after

    is_manager = tx.role >= manager_role
    only_managers = parcels.all_changes(before.parcels, (_, _, _) => is_manager)
      and works.all_changes(before.works, (_, _, _) => is_manager)
      and inviters.all_changes(before.inviters, (_, _, _) => is_manager)
      and notices.all_changes(before.notices, (_, _, _) => is_manager)
    tx.guard_rule("only managers change anything", only_managers)

    notices_stay = notices.all_changes(before.notices, (_, _, notice) => notice is not none)
    tx.guard_rule("a notice is never removed", notices_stay)

    late_stays = notices.all_changes(before.notices, (_, old_notice, new_notice) => {
      told = old_notice else return true
      kept = if told.work.starts_at <= tx.now { told.late_warnings() } else { told.missed }
      new_notice is some(notice) and notice.late_warnings().has_all(kept)
    })

    tx.guard_rule("a late warning stays on record once the work has begun", late_stays)

    closed_work_stays = works.all_changes(before.works, (_, old_work, new_work) => {
      new_work is not none and (old_work?.is_open(tx.now) else true)
    })

    tx.guard_rule("work is never removed, and only changes while it's open", closed_work_stays)
  }
}
