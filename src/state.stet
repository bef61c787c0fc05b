// The stored data, and the rules that every change to it follows. Only this module edits the
// parcels and the work, so that the notices always follow them.
import error
import server/http { SignedIn, Staff }
import server/saved_state { Tx }
import server/store
import ./impact {
  Affected, Impact, Impacts, affected_by_changes, find_affected, impact_in, is_right, must_be_told,
}
import ./notice { Notice, Summary, Version, impact_listed, is_affected, revise }
import ./parcel { Listing, Listings, Parcel, ParcelChanges, ParcelId, PersonId }
import ./receipt { Receipt, Report }
import ./requests { bad_field }
import ./shape { Shape }
import ./work { Plan, Work, WorkId }

part invariants, receipts

pub const manager_role = 1

// Any role from this up is an admin's, and is also their rank. The library only lets someone set
// the role or password of a person whose role is lower.
pub const admin_role = 2

// With this key, nobody can have two notices for one piece of work.
pub type NoticeKey = (WorkId, PersonId)

data NoticeIndexes {
  inbox: store.Index<(PersonId, Moment)>,
  late: store.Index<WorkId>,
  unreached: store.Index<Moment>,
  unreached_by_work: store.Index<(WorkId, Moment)>,
}

NoticeIndexes is store.Indexes<NoticeKey, Notice> {
  fn add_keys(edit self, key: NoticeKey, notice: Notice) {
    @inbox.add((key.1, notice.updated_at))
    if notice.has_any_late() { @late.add(key.0) }
    if notice.is_unreached() {
      due_at = notice.due_at()
      @unreached.add(due_at)
      @unreached_by_work.add((key.0, due_at))
    }
  }
}

// `notices` and `receipts` are private, so that they're only read by methods that ask who the
// caller is.
pub type State {
  pub readonly parcels: store.Table<ParcelId, Parcel> = store.Table(),
  pub readonly works: store.Table<WorkId, Work> = store.Table(),
  // Who made each one's latest code. A code that has no row here has ended.
  pub inviters: store.Table<PersonId, PersonId> = store.Table(),
  notices: store.Table<NoticeKey, Notice, store.InMemory, NoticeIndexes> = store.Table(),
  receipts: store.Table<ReceiptKey, Receipt, store.InMemory, ReceiptIndexes> = store.Table(),
}

pub State is store.Tables

pub const database = saved_state.Database<State>.new()

spec fn State.is_tenant(self, person: PersonId, id: ParcelId) -> Bool {
  @parcels.row(id) is some(parcel) and parcel.tenants.has(person)
}

spec fn State.lacks_tenants(self, id: ParcelId, listing: Listing) -> Bool {
  listing.tenants is none and @parcels.row(id) is some(parcel) and parcel.tenants.size > 0
}

// Adds each parcel, or replaces the one that has its id.
pub fn State.upload(edit self, listings: Listings, now: Moment) {
  // Nobody stops being a tenant unless the upload has a list of tenants that they aren't on.
  claim every id: ParcelId, person: PersonId {
    if (old self).is_tenant(person, id) and not @is_tenant(person, id) {
      listings.get(id) is some(listing) and listing.tenants is some(named) and not named.has(person)
    }
  }

  claim fails == any id, listing in listings { (old self).lacks_tenants(id, listing) }
  claim if fails { identical(self, old self) }
  claim every id: ParcelId {
    if succeeds {
      @parcels.row(id) == (listings.get(id)?.parcel() else (old @parcels).row(id))
    }
  }

  @change_parcels(@changes_for(listings), now)
}

fn State.changes_for(self, listings: Listings) -> ParcelChanges {
  var changes = ParcelChanges()
  for id, listing in listings {
    if listing.tenants is none and @parcels.read(id, parcel => parcel.tenants.size > 0) == true {
      at = changes.size  // Each listing before this one has made one change.
      fail bad_field("parcels[{at}].tenants", "is needed, since this parcel has tenants")
    }

    changes[id] = listing.parcel()
  }

  changes
}

// Saves the parcels, and corrects the notices of all open work. So a new tenant hears of work that
// was announced before they came, and a former one hears that it no longer affects them.
pub fn State.change_parcels(edit self, changes: ParcelChanges, now: Moment) {
  claim every id: ParcelId {
    @parcels.row(id) == (changes.get(id) else (old @parcels).row(id))
  }

  claim every id: WorkId {
    if @works.row(id) is some(work)
        and work.is_open(now)
        and (old self).has_told_all(id, work.plan.place) {
      @has_told_all(id, work.plan.place)
    }
  }

  claim every id: WorkId, person: PersonId {
    @works.row(id) is some(work) and work.is_open(now)
      or identical(@notices.row((id, person)), (old @notices).row((id, person)))
  }

  claim identical(@works, old @works)
  claim @notices_follow(old self, now)
  claim if (old self).is_valid(now) { @is_valid(now) }

  former_holders = holders_of(changes, @parcels)
  apply(changes, edit @parcels)
  spec saved = self
  works = copy @works
  for row in works.all() {
    invariant every id: WorkId, person: PersonId {
      if _rest.rows_left().has(id) or not (works.row(id) is some(work) and work.is_open(now)) {
        identical(@notices.row((id, person)), saved.notices.row((id, person)))
      }
    }

    invariant every id: WorkId {
      if works.row(id) is some(work)
          and work.is_open(now)
          and not _rest.rows_left().has(id)
          and (old self).has_told_all(id, work.plan.place) {
        @has_told_all(id, work.plan.place)
      }
    }

    invariant every id: WorkId, person: PersonId {
      if is_up_to_date(saved.notices.row((id, person)), works.row(id)) {
        is_up_to_date(@notices.row((id, person)), works.row(id))
      }
    }

    invariant @notices_follow(saved, now)

    if not row.value().is_open(now) { continue }
    @remeasure(row.key(), row.value(), changes, former_holders, now)
  }
}

fn holders_of(changes: ParcelChanges, parcels: store.Table<ParcelId, Parcel>) -> Set<PersonId> {
  claim every id: ParcelId, person: PersonId {
    if changes.has(id) and parcels.row(id) is some(parcel) and parcel.is_held_by(person) {
      result.has(person)
    }
  }

  var holders = Set<PersonId>()
  for id, _ in changes {
    if parcels.get(id) is some(parcel) { holders.extend(parcel.holders()) }
  }

  holders
}

fn apply(changes: ParcelChanges, edit parcels: store.Table<ParcelId, Parcel>) {
  claim every id: ParcelId {
    identical(parcels.row(id), changes.get(id) else (old parcels).row(id))
  }

  for id, parcel in changes {
    if parcel is some(new) { parcels.put(id, new) } else { parcels.remove(id) }
  }
}

// How one line of a person's notice follows a change to its parcel, or the lack of one.
spec fn is_remeasured(
  before: Impact?,
  after: Impact?,
  person: PersonId,
  change: Parcel??,
  former_holders: Set<PersonId>,
  place: Shape,
) -> Bool {
  new = change else return after == before
  is_right(after, person, new, place) or (before is not none and not former_holders.has(person))
}

// Measures only the parcels that changed. The rest of each notice is still right.
fn State.remeasure(
  edit self,
  id: WorkId,
  work: Work,
  changes: ParcelChanges,
  former_holders: Set<PersonId>,
  now: Moment,
) {
  claim identical(@parcels, old @parcels) and identical(@works, old @works)
  claim every other: WorkId, person: PersonId {
    other == id or identical(@notices.row((other, person)), (old @notices).row((other, person)))
  }

  claim every person: PersonId, parcel: ParcelId {
    is_remeasured(
      (old self).listed(id, person, parcel),
      @listed(id, person, parcel),
      person,
      changes.get(parcel),
      former_holders,
      work.plan.place,
    )
  }

  claim every person: PersonId {
    if not work.is_canceled and is_up_to_date((old @notices).row((id, person)), work) {
      is_up_to_date(@notices.row((id, person)), work)
    }
  }

  claim @notices_follow(old self, now)

  affected = affected_by_changes(work.plan.place, changes)
  summary = work.summary()
  people = former_holders.union(Set.of(affected.keys()))
  for person in people {
    invariant identical(@parcels, old @parcels) and identical(@works, old @works)
    invariant every other: WorkId, anyone: PersonId {
      other == id and people.has(anyone) and not _rest.has(anyone)
        or identical(@notices.row((other, anyone)), (old @notices).row((other, anyone)))
    }

    invariant every done: PersonId, parcel: ParcelId {
      if people.has(done) and not _rest.has(done) {
        @listed(id, done, parcel)
          == if changes.has(parcel) {
            impact_in(affected, done, parcel)
          } else {
            (old self).listed(id, done, parcel)
          }
      }
    }

    invariant every anyone: PersonId {
      if not work.is_canceled and is_up_to_date((old @notices).row((id, anyone)), work) {
        is_up_to_date(@notices.row((id, anyone)), work)
      }
    }

    invariant @notices_follow(old self, now)

    impacts =
      with_unchanged(affected.get(person) else Impacts(), @notices.get((id, person)), changes)
    @tell(id, person, summary, impacts, now)
  }
}

// Adds what a notice says about the parcels that didn't change.
fn with_unchanged(take impacts: Impacts, notice: Notice?, changes: ParcelChanges) -> Impacts {
  claim every parcel: ParcelId {
    result.get(parcel)
      == if changes.has(parcel) {
        (old impacts).get(parcel)
      } else {
        impact_listed(notice, parcel) else (old impacts).get(parcel)
      }
  }

  told = notice else return impacts
  for parcel, warning in told.warnings {
    if not changes.has(parcel) { impacts[parcel] = warning.impact }
  }

  impacts
}

// It's the same land, so nothing is measured again, and nobody is warned afresh.
pub fn State.rename_parcel(edit self, from: ParcelId, to: ParcelId, now: Moment) {
  claim succeeds
    == ((old @parcels).row(from) is not none and (to == from or (old @parcels).row(to) is none))
  claim if fails or to == from {
    identical(self, old self)
  } else {
    @only_renames(old self, from, to, now)
  }

  claim if (old self).is_valid(now) { @is_valid(now) }

  parcel = error.found(@parcels.get(from))
  if to == from { return }
  if @parcels.has(to) {
    fail error.conflict("another parcel has this id", code: "taken")
  }

  @parcels.remove(from)
  @parcels.put(to, parcel)

  holders = Set.of(parcel.holders())
  works = copy @works
  for row in works.all() {
    invariant every id: WorkId, person: PersonId {
      if _rest.rows_left().has(id) {
        identical(@notices.row((id, person)), (old @notices).row((id, person)))
      } else {
        @follows_rename(old self, (id, person), from, to, now)
      }
    }

    if not row.value().is_open(now) { continue }
    @tell_new_id(row.key(), holders, from, to, now)
  }
}

fn State.tell_new_id(
  edit self,
  id: WorkId,
  holders: Set<PersonId>,
  from: ParcelId,
  to: ParcelId,
  now: Moment,
) {
  claim identical(self, State { ..old self, notices: @notices })
  claim every work: WorkId, person: PersonId {
    if work == id
        and holders.has(person)
        and (old @notices).row((work, person)) is some(told)
        and told.can_rename(from, to) {
      @notices.row((work, person)) is some(sent) and sent.is_renamed_from(told, from, to, now)
    } else {
      identical(@notices.row((work, person)), (old @notices).row((work, person)))
    }
  }

  for person in holders {
    invariant every work: WorkId, anyone: PersonId {
      if work == id
          and holders.has(anyone)
          and not _rest.has(anyone)
          and (old @notices).row((work, anyone)) is some(told)
          and told.can_rename(from, to) {
        @notices.row((work, anyone)) is some(sent) and sent.is_renamed_from(told, from, to, now)
      } else {
        identical(@notices.row((work, anyone)), (old @notices).row((work, anyone)))
      }
    }

    if @notices.get((id, person))?.renamed(from, to, now) is some(notice) {
      @notices.put((id, person), notice)
    }
  }
}

pub fn State.announce(edit self, id: WorkId, plan: Plan, now: Moment) {
  require not @works.has(id)
  claim @works.row(id) == Work { plan, revision: 1, is_canceled: false }
  claim @has_told_all(id, plan.place)
  claim @differs_only_in_work(old self, id)
  claim @notices_follow(old self, now)
  claim if (old self).is_valid(now) { @is_valid(now) }

  @publish(id, Work { plan, revision: 1, is_canceled: false }, now)
}

// `seen` is the revision that was edited, if the sender named it.
pub fn State.change_plan(edit self, id: WorkId, plan: Plan, seen: Int?, now: Moment) {
  claim if succeeds and (old @works).row(id)?.plan != plan { @has_told_all(id, plan.place) }
  claim succeeds
    == ((old @works).row(id) is some(work)
      and work.is_open(now)
      and (seen is none or seen == work.revision)
      and (now < plan.ends_at or plan.starts_at == work.plan.starts_at))
  claim if succeeds and (old @works).row(id) is some(was) {
    @works.row(id) is some(saved)
      and saved.plan == plan
      and not saved.is_canceled
      and saved.revision == if plan == was.plan { was.revision } else { was.revision + 1 }
  }

  claim if fails or (old @works).row(id)?.plan == plan { identical(self, old self) }
  claim @differs_only_in_work(old self, id)
  claim @notices_follow(old self, now)
  claim if (old self).is_valid(now) { @is_valid(now) }

  work = @open_work(id, now)
  if seen is some(revision) and revision != work.revision {
    fail error.conflict("that isn't this work's present revision", code: "stale")
  }

  if plan.ends_at <= now and plan.starts_at != work.plan.starts_at {
    fail bad_field("ends_at", "has already passed, so starts_at has to stay as it is")
  }

  if plan != work.plan {
    @publish(id, Work { ..work, plan, revision: work.revision + 1 }, now)
  }
}

pub fn State.cancel(edit self, id: WorkId, now: Moment) {
  claim if succeeds {
    every person: PersonId, parcel: ParcelId { @listed(id, person, parcel) is none }
  }

  claim succeeds == ((old @works).row(id) is some(work) and work.is_open(now))
  claim if succeeds and (old @works).row(id) is some(was) {
    @works.row(id) is some(saved)
      and saved.plan == was.plan
      and saved.is_canceled
      and saved.revision == was.revision + 1
  }

  // Whoever was affected is shown that it's canceled.
  claim every person: PersonId {
    if succeeds and is_affected((old @notices).row((id, person))) {
      @notices.row((id, person)) is some(notice) and notice.status() is :canceled
    }
  }

  claim if fails { identical(self, old self) }
  claim @differs_only_in_work(old self, id)
  claim @notices_follow(old self, now)
  claim if (old self).is_valid(now) { @is_valid(now) }

  work = @open_work(id, now)
  @publish(id, Work { ..work, is_canceled: true, revision: work.revision + 1 }, now)
}

fn State.open_work(self, id: WorkId, now: Moment) -> Work {
  work = error.found(@works.get(id))
  if not work.is_open(now) {
    fail error.conflict("this work is finished or canceled", code: "closed")
  }

  work
}

// Saves the work, and tells both those whom it affects and those whom it did.
fn State.publish(edit self, id: WorkId, work: Work, now: Moment) {
  claim if work.is_canceled {
    every person: PersonId { not is_affected(@notices.row((id, person))) }
  } else {
    @has_told_all(id, work.plan.place)
  }

  claim identical(@works.row(id), some(work))
  claim @differs_only_in_work(old self, id)
  claim every person: PersonId {
    has_heard(@notices.row((id, person)), (old @notices).row((id, person)), work.summary())
  }

  claim @notices_follow(old self, now)

  @works.put(id, work)
  affected = if work.is_canceled { Affected() } else { find_affected(work.plan.place, @parcels) }
  summary = work.summary()
  people = @recipients(id).union(Set.of(affected.keys()))
  for person in people {
    invariant every other: WorkId, anyone: PersonId {
      other == id and people.has(anyone) and not _rest.has(anyone)
        or identical(@notices.row((other, anyone)), (old @notices).row((other, anyone)))
    }

    invariant every done: PersonId, parcel: ParcelId {
      if people.has(done) and not _rest.has(done) {
        @listed(id, done, parcel) == impact_in(affected, done, parcel)
      }
    }

    invariant every done: PersonId {
      if people.has(done) and not _rest.has(done) {
        has_heard(@notices.row((id, done)), (old @notices).row((id, done)), summary)
          and (affected.has(done) or not is_affected(@notices.row((id, done))))
      }
    }

    invariant @notices_follow(old self, now)

    @tell(id, person, summary, affected.get(person) else Impacts(), now)
  }
}

fn State.recipients(self, id: WorkId) -> Set<PersonId> {
  claim every person: PersonId {
    if @notices.row((id, person)) is not none { result.has(person) }
  }

  Set.of(@notices.all().under(id).keys().map(key => key.1))
}

// Whoever is or just was affected has these details, and anyone else's notice is left as it was.
spec fn has_heard(notice: Notice?, before: Notice?, work: Summary) -> Bool {
  if is_affected(notice) or is_affected(before) {
    notice?.work == work
  } else {
    identical(notice, before)
  }
}

fn State.tell(
  edit self,
  id: WorkId,
  person: PersonId,
  work: Summary,
  impacts: Impacts,
  now: Moment,
) {
  claim every parcel: ParcelId { @listed(id, person, parcel) == impacts.get(parcel) }
  claim is_affected(@notices.row((id, person))) == not impacts.is_empty()
  claim has_heard(@notices.row((id, person)), (old @notices).row((id, person)), work)
  claim follows(@notices.row((id, person)), (old @notices).row((id, person)), now)
  claim @notices.differs_only_at(old @notices, (id, person))
  claim identical(@parcels, old @parcels) and identical(@works, old @works)

  if revise(@notices.get((id, person)), work, impacts, now) is some(notice) {
    @notices.put((id, person), notice)
  }
}

type NoticesBy<Key: store.SavedKey> =
  store.Iter<NoticeKey, Notice, store.InMemory, store.ByIndex<Key>>

// The latest news comes first.
pub fn State.inbox(
  self,
  caller: SignedIn<Text>,
  from: Str,
  limit: Int,
) -> store.Page<(WorkId, Notice)> {
  claim every (id, notice) in result.items { identical(@notice_to(caller.id, id), some(notice)) }

  // The walk has only the caller's rows, but the store's claims don't say that of its pages.
  @rows_for(caller.id).page(from, limit, ((id, person), notice) => {
    if person == caller.id { some((id, notice)) } else { none }
  })
}

fn State.rows_for(self, reader: PersonId) -> NoticesBy<(PersonId, Moment)> {
  // It has all of their notices, and nobody else's.
  claim every id: WorkId, person: PersonId {
    result.keys().has((id, person)) == (person == reader and @notice_to(person, id) is not none)
  }

  @notices.all_by(it => it.inbox).under(reader).reversed()
}

pub fn State.own_notice(self, caller: SignedIn<Text>, id: WorkId) -> Notice? {
  @notices.get((id, caller.id))
}

// What the managers may see of a notice.
pub data Delivery { key: NoticeKey, notice: Notice, receipts: List<Receipt> }

fn State.delivery(self, key: NoticeKey, notice: Notice) -> Delivery {
  Delivery { key, notice, receipts: @receipts.all().under(key).values() }
}

pub fn State.notices_of(
  self,
  _: Staff<Text>,
  id: WorkId,
  from: Str,
  limit: Int,
) -> store.Page<Delivery> {
  @notices.all().under(id).page(from, limit, (key, notice) => @delivery(key, notice))
}

// The notices that have a late warning, for one piece of work or for all, newest work first.
pub fn State.late_notices(
  self,
  _: Staff<Text>,
  id: WorkId?,
  from: Str,
  limit: Int,
) -> store.Page<Delivery> {
  @late_rows(id).page(from, limit, (key, notice) => @delivery(key, notice))
}

fn State.late_rows(self, only: WorkId?) -> NoticesBy<WorkId> {
  // It has every notice with a late warning, and no other.
  claim every id: WorkId, person: PersonId {
    result.keys().has((id, person))
      == (@notices.row((id, person)) is some(notice)
        and notice.has_any_late()
        and (only else id) == id)
  }

  var rows = @notices.all_by(it => it.late)
  if only is some(id) { rows = rows.from(id).through(id) }
  rows.reversed()
}

// The earliest due comes first. For all work, it leaves out the notices whose end has passed.
pub fn State.unreached_notices(
  self,
  _: Staff<Text>,
  only: WorkId?,
  now: Moment,
  from: Str,
  limit: Int,
) -> store.Page<Delivery> {
  if only is some(id) {
    return @unreached_rows_of(id).page(from, limit, (key, notice) => @delivery(key, notice))
  }

  @unreached_rows().page(from, limit, (key, notice) => {
    if now < notice.work.ends_at { some(@delivery(key, notice)) } else { none }
  })
}

fn State.unreached_rows(self) -> NoticesBy<Moment> {
  claim every id: WorkId, person: PersonId {
    result.keys().has((id, person)) == (@notice_to(person, id)?.is_unreached() == true)
  }

  @notices.all_by(it => it.unreached)
}

fn State.unreached_rows_of(self, only: WorkId) -> NoticesBy<(WorkId, Moment)> {
  claim every id: WorkId, person: PersonId {
    result.keys().has((id, person))
      == (id == only and @notice_to(person, id)?.is_unreached() == true)
  }

  @notices.all_by(it => it.unreached_by_work).under(only)
}

pub fn State.people_told(self, id: WorkId) -> Int { @notices.count_under(id) }
pub fn State.people_told_late(self, id: WorkId) -> Int { @notices.count_by(it => it.late, id) }
pub fn State.people_unreached(self, id: WorkId) -> Int { @unreached_rows_of(id).count() }

fn says_the_same(before: Notice?, after: Notice?) -> Bool {
  before is some(told) and after is some(notice) and notice.says_the_same_as(told)
}

fn keeps_late_warnings(before: Notice?, after: Notice?, now: Moment) -> Bool {
  claim if follows(after, before, now) or is_as_sent(after, before) { result }
  claim every from: ParcelId, to: ParcelId {
    if before is some(told) and after is some(sent) and sent.is_renamed_from(told, from, to, now) {
      result
    }
  }

  told = before else return true
  kept = if told.work.starts_at <= now { told.late_warnings() } else { told.missed }
  notice = after else return false
  late = notice.late_warnings()
  late.has_all(kept) or told.late_as_in(notice, kept) is some(renamed) and late.has_all(renamed)
}

pub State is saved_state.Stored {
  keeps_members = true

  fn rules(before: State, after: State, edit tx: Tx) {
    // A new table won't compile until it's listed here.
    State { parcels, works, inviters, notices, receipts } = after

    is_manager = tx.role >= manager_role
    only_managers = parcels.all_changes(before.parcels, (_, _, _) => is_manager)
      and works.all_changes(before.works, (_, _, _) => is_manager)
      and inviters.all_changes(before.inviters, (_, _, _) => is_manager)
      and notices.all_changes(before.notices, ((_, person), old_notice, new_notice) => {
        is_manager or person == tx.user_id and says_the_same(old_notice, new_notice)
      })

    kept_roles =
      tx.keeps_rule("only managers change anything but their own receipts", only_managers)
    proved require kept_roles

    by_right_person = receipts.all_changes(before.receipts, ((_, person, _), _, new_receipt) => {
      receipt = new_receipt else return true
      receipt.recorded_by == tx.user_id
        and if receipt.how is :inbox { person == tx.user_id } else { is_manager }
    })

    kept_recorders = tx.keeps_rule(
      "only its reader acknowledges a notice, and managers record the rest",
      by_right_person,
    )
    proved require kept_recorders

    receipts_stay = receipts.all_old_rows(before.receipts, _ => false)
    kept_receipts = tx.keeps_rule("a receipt is never changed or removed", receipts_stay)
    proved require kept_receipts

    notices_stay = notices.all_changes(before.notices, (_, _, notice) => notice is not none)
    kept_notices = tx.keeps_rule("a notice is never removed", notices_stay)
    proved require kept_notices

    late_stays = notices.all_changes(before.notices, (_, old_notice, new_notice) => {
      keeps_late_warnings(old_notice, new_notice, tx.now)
    })

    kept_late = tx.keeps_rule("a late warning stays on record once the work has begun", late_stays)
    proved require kept_late

    closed_work_stays = works.all_changes(before.works, (_, old_work, new_work) => {
      new_work is not none and (old_work?.is_open(tx.now) else true)
    })

    kept_work =
      tx.keeps_rule("work is never removed, and only changes while it's open", closed_work_stays)
    proved require kept_work

    // So whoever has seen the present revision has seen the present plan.
    revision_rises = works.all_changes(before.works, (_, old_work, new_work) => {
      was = old_work else return true
      work = new_work else return true
      work.revision > was.revision
    })

    kept_revision = tx.keeps_rule("each change to work raises its revision", revision_rises)
    proved require kept_revision

    // Closed work can't be corrected, so a mistyped start would be there for good.
    start_stays = works.all_changes(before.works, (_, old_work, new_work) => {
      was = old_work else return true
      work = new_work else return true
      work.is_open(tx.now) or work.plan.starts_at == was.plan.starts_at
    })

    kept_start = tx.keeps_rule("a change that closes work leaves its start as it was", start_stays)
    proved require kept_start

    closed_notices_stay = notices.all_changes(before.notices, ((id, _), old_notice, new_notice) => {
      (before.works.read(id, work => work.is_open(tx.now)) else true)
        or says_the_same(old_notice, new_notice)
    })

    kept_closed_notices =
      tx.keeps_rule("what a notice says only changes while its work is open", closed_notices_stay)
    proved require kept_closed_notices

    // These would be too slow to check on each change.
    if not tx.skips_proof {
      proved require if before.is_valid(tx.now) { after.is_valid(tx.now) }
      proved require after.notices_follow(before, tx.now)
        or after.only_adds_receipts(before)
        or any from: ParcelId, to: ParcelId { after.only_renames(before, from, to, tx.now) }
      proved require if before.has_true_receipts() { after.has_true_receipts() }
    }
  }
}
