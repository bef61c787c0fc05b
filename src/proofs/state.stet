// Why it's enough to measure only the parcels that changed.
part of state

// How one line of a person's notice follows a change to its parcel, or the lack of one.
spec fn is_remeasured(
  before: Impact?,
  after: Impact?,
  person: PersonId,
  change: Parcel??,
  former_holders: Set<PersonId>,
  place: Shape,
) -> Bool {
  new = change else return after == before
  is_right(after, person, new, place) or (before is not none and not former_holders.has(person))
}

proof fn stays_told(
  original: State,
  before: State,
  after: State,
  id: WorkId,
  place: Shape,
  changes: ParcelChanges,
  former_holders: Set<PersonId>,
) {
  require every parcel: ParcelId {
    identical(after.parcels.row(parcel), changes.get(parcel) else original.parcels.row(parcel))
  }

  require every parcel: ParcelId, person: PersonId {
    if changes.has(parcel)
        and original.parcels.row(parcel) is some(land)
        and land.is_held_by(person) {
      former_holders.has(person)
    }
  }

  require every person: PersonId {
    identical(before.notices.row((id, person)), original.notices.row((id, person)))
  }

  require every person: PersonId, parcel: ParcelId {
    is_remeasured(
      before.listed(id, person, parcel),
      after.listed(id, person, parcel),
      person,
      changes.get(parcel),
      former_holders,
      place,
    )
  }

  claim if original.has_told_all(id, place) { after.has_told_all(id, place) }

  if original.has_told_all(id, place) {
    prove every person: PersonId, parcel: ParcelId {
      is_right(after.listed(id, person, parcel), person, after.parcels.row(parcel), place)
    } by {
      was = before.listed(id, person, parcel)
      prove is_right(was, person, original.parcels.row(parcel), place)
      prove is_remeasured(
        was,
        after.listed(id, person, parcel),
        person,
        changes.get(parcel),
        former_holders,
        place,
      )
      prove if changes.has(parcel) and was is not none { former_holders.has(person) }
      prove identical(
        after.parcels.row(parcel),
        changes.get(parcel) else original.parcels.row(parcel),
      )
    }
  }
}

proof fn others_stay_told(before: State, after: State, changed: WorkId) {
  require identical(before.parcels, after.parcels)
  require every id: WorkId, person: PersonId {
    id == changed or identical(after.notices.row((id, person)), before.notices.row((id, person)))
  }

  claim every id: WorkId, place: Shape {
    if id != changed and before.has_told_all(id, place) { after.has_told_all(id, place) }
  }
}
