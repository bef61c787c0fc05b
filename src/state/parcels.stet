// Changes to parcels, and how the notices of open work follow them.
part of state

spec fn State.is_tenant(self, person: PersonId, id: ParcelId) -> Bool {
  @parcels.row(id) is some(parcel) and parcel.tenants.has(person)
}

spec fn State.lacks_tenants(self, id: ParcelId, listing: Listing) -> Bool {
  listing.tenants is none and @parcels.row(id) is some(parcel) and parcel.tenants.size > 0
}

// An upload has no list of tenants for these parcels, which have some.
pub data TenantsLeftOut { parcels: Set<ParcelId> }

// Adds each parcel, or replaces the one that has its id.
pub fn State.upload(edit self, listings: Listings, now: Moment) {
  // Nobody stops being a tenant unless the upload has a list of tenants that they aren't on.
  claim every id: ParcelId, person: PersonId {
    if (old self).is_tenant(person, id) and not @is_tenant(person, id) {
      listings.get(id) is some(listing) and listing.tenants is some(named) and not named.has(person)
    }
  }

  claim fails == any id, listing in listings { (old self).lacks_tenants(id, listing) }
  claim if fails { identical(self, old self) }
  claim every id: ParcelId {
    if succeeds {
      @parcels.row(id) == (listings.get(id)?.parcel() else (old @parcels).row(id))
    }
  }

  lacking = @left_without_tenants(listings)
  if not lacking.is_empty() { fail TenantsLeftOut { parcels: lacking } }
  @change_parcels(changes_for(listings), now)
}

fn State.left_without_tenants(self, listings: Listings) -> Set<ParcelId> {
  claim every id: ParcelId {
    result.has(id) == (listings.get(id) is some(listing) and @lacks_tenants(id, listing))
  }

  var found = Set<ParcelId>()
  for id, listing in listings {
    if listing.tenants is none and @parcels.read(id, parcel => parcel.tenants.size > 0) == true {
      found.add(id)
    }
  }

  found
}

fn changes_for(listings: Listings) -> ParcelChanges {
  claim every id: ParcelId {
    result.get(id) == listings.get(id).map(listing => some(listing.parcel()))
  }

  var changes = ParcelChanges()
  for id, listing in listings { changes[id] = listing.parcel() }
  changes
}

// Saves the parcels, and corrects the notices of all open work. So a new tenant hears of work that
// was announced before they came, and a former one hears that it no longer affects them.
pub fn State.change_parcels(edit self, changes: ParcelChanges, now: Moment) {
  claim every id: ParcelId {
    @parcels.row(id) == (changes.get(id) else (old @parcels).row(id))
  }

  claim every id: WorkId {
    if @works.row(id) is some(work)
        and work.is_open(now)
        and (old self).has_told_all(id, work.plan.place) {
      @has_told_all(id, work.plan.place)
    }
  }

  claim every id: WorkId, person: PersonId {
    @works.row(id) is some(work) and work.is_open(now)
      or identical(@notices.row((id, person)), (old @notices).row((id, person)))
  }

  claim identical(@works, old @works)
  claim @notices_follow(old self, now)
  claim if (old self).is_valid(now) { @is_valid(now) }

  former_holders = holders_of(changes, @parcels)
  apply(changes, edit @parcels)
  spec saved = self
  works = copy @works
  for row in works.all() {
    invariant every id: WorkId, person: PersonId {
      if _rest.rows_left().has(id) or not (works.row(id) is some(work) and work.is_open(now)) {
        identical(@notices.row((id, person)), saved.notices.row((id, person)))
      }
    }

    invariant every id: WorkId {
      if works.row(id) is some(work)
          and work.is_open(now)
          and not _rest.rows_left().has(id)
          and (old self).has_told_all(id, work.plan.place) {
        @has_told_all(id, work.plan.place)
      }
    }

    invariant every id: WorkId, person: PersonId {
      if is_up_to_date(saved.notices.row((id, person)), works.row(id)) {
        is_up_to_date(@notices.row((id, person)), works.row(id))
      }
    }

    invariant @notices_follow(saved, now)

    if not row.value().is_open(now) { continue }
    @remeasure(row.key(), row.value(), changes, former_holders, now)
  }
}

fn holders_of(changes: ParcelChanges, parcels: store.Table<ParcelId, Parcel>) -> Set<PersonId> {
  claim every id: ParcelId, person: PersonId {
    if changes.has(id) and parcels.row(id) is some(parcel) and parcel.is_held_by(person) {
      result.has(person)
    }
  }

  var holders = Set<PersonId>()
  for id, _ in changes {
    if parcels.get(id) is some(parcel) { holders.extend(parcel.holders()) }
  }

  holders
}

fn apply(changes: ParcelChanges, edit parcels: store.Table<ParcelId, Parcel>) {
  claim every id: ParcelId {
    identical(parcels.row(id), changes.get(id) else (old parcels).row(id))
  }

  for id, parcel in changes {
    if parcel is some(new) { parcels.put(id, new) } else { parcels.remove(id) }
  }
}

// How one line of a person's notice follows a change to its parcel, or the lack of one.
spec fn is_remeasured(
  before: Impact?,
  after: Impact?,
  person: PersonId,
  change: Parcel??,
  former_holders: Set<PersonId>,
  place: Shape,
) -> Bool {
  new = change else return after == before
  is_right(after, person, new, place) or (before is not none and not former_holders.has(person))
}

// Measures only the parcels that changed. The rest of each notice is still right.
fn State.remeasure(
  edit self,
  id: WorkId,
  work: Work,
  changes: ParcelChanges,
  former_holders: Set<PersonId>,
  now: Moment,
) {
  claim identical(@parcels, old @parcels) and identical(@works, old @works)
  claim every other: WorkId, person: PersonId {
    other == id or identical(@notices.row((other, person)), (old @notices).row((other, person)))
  }

  claim every person: PersonId, parcel: ParcelId {
    is_remeasured(
      (old self).listed(id, person, parcel),
      @listed(id, person, parcel),
      person,
      changes.get(parcel),
      former_holders,
      work.plan.place,
    )
  }

  claim every person: PersonId {
    if not work.is_canceled and is_up_to_date((old @notices).row((id, person)), work) {
      is_up_to_date(@notices.row((id, person)), work)
    }
  }

  claim @notices_follow(old self, now)

  affected = affected_by_changes(work.plan.place, changes)
  summary = work.summary()
  people = former_holders.union(Set.of(affected.keys()))
  for person in people {
    invariant identical(@parcels, old @parcels) and identical(@works, old @works)
    invariant every other: WorkId, anyone: PersonId {
      other == id and people.has(anyone) and not _rest.has(anyone)
        or identical(@notices.row((other, anyone)), (old @notices).row((other, anyone)))
    }

    invariant every done: PersonId, parcel: ParcelId {
      if people.has(done) and not _rest.has(done) {
        @listed(id, done, parcel)
          == if changes.has(parcel) {
            impact_in(affected, done, parcel)
          } else {
            (old self).listed(id, done, parcel)
          }
      }
    }

    invariant every anyone: PersonId {
      if not work.is_canceled and is_up_to_date((old @notices).row((id, anyone)), work) {
        is_up_to_date(@notices.row((id, anyone)), work)
      }
    }

    invariant @notices_follow(old self, now)

    impacts =
      with_unchanged(affected.get(person) else Impacts(), @notices.get((id, person)), changes)
    @tell(id, person, summary, impacts, now)
  }
}

// Adds what a notice says about the parcels that didn't change.
fn with_unchanged(take impacts: Impacts, notice: Notice?, changes: ParcelChanges) -> Impacts {
  claim every parcel: ParcelId {
    result.get(parcel)
      == if changes.has(parcel) {
        (old impacts).get(parcel)
      } else {
        impact_listed(notice, parcel) else (old impacts).get(parcel)
      }
  }

  told = notice else return impacts
  for parcel, warning in told.warnings {
    if not changes.has(parcel) { impacts[parcel] = warning.impact }
  }

  impacts
}

// It's the same land, so nothing is measured again, and nobody is warned afresh.
pub fn State.rename_parcel(edit self, from: ParcelId, to: ParcelId, now: Moment) {
  claim succeeds
    == ((old @parcels).row(from) is not none and (to == from or (old @parcels).row(to) is none))
  claim if fails or to == from {
    identical(self, old self)
  } else {
    @only_renames(old self, from, to, now)
  }

  claim if (old self).is_valid(now) { @is_valid(now) }

  parcel = error.found(@parcels.get(from))
  if to == from { return }
  if @parcels.has(to) {
    fail error.conflict("another parcel has this id", code: "taken")
  }

  @parcels.remove(from)
  @parcels.put(to, parcel)

  holders = Set.of(parcel.holders())
  works = copy @works
  for row in works.all() {
    invariant every id: WorkId, person: PersonId {
      if _rest.rows_left().has(id) {
        identical(@notices.row((id, person)), (old @notices).row((id, person)))
      } else {
        @follows_rename(old self, (id, person), from, to, now)
      }
    }

    if not row.value().is_open(now) { continue }
    @tell_new_id(row.key(), holders, from, to, now)
  }
}

fn State.tell_new_id(
  edit self,
  id: WorkId,
  holders: Set<PersonId>,
  from: ParcelId,
  to: ParcelId,
  now: Moment,
) {
  claim identical(self, State { ..old self, notices: @notices })
  claim every work: WorkId, person: PersonId {
    if work == id
        and holders.has(person)
        and (old @notices).row((work, person)) is some(told)
        and told.can_rename(from, to) {
      @notices.row((work, person)) is some(sent) and sent.is_renamed_from(told, from, to, now)
    } else {
      identical(@notices.row((work, person)), (old @notices).row((work, person)))
    }
  }

  for person in holders {
    invariant every work: WorkId, anyone: PersonId {
      if work == id
          and holders.has(anyone)
          and not _rest.has(anyone)
          and (old @notices).row((work, anyone)) is some(told)
          and told.can_rename(from, to) {
        @notices.row((work, anyone)) is some(sent) and sent.is_renamed_from(told, from, to, now)
      } else {
        identical(@notices.row((work, anyone)), (old @notices).row((work, anyone)))
      }
    }

    if @notices.get((id, person))?.renamed(from, to, now) is some(notice) {
      @notices.put((id, person), notice)
    }
  }
}
