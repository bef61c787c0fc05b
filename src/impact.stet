// Who is affected by work at some place, and through which parcels.
import server/store
import ./parcel { Parcel, ParcelChanges, ParcelId, PersonId, WarningDays }
import ./shape { Reach, Shape, are_apart_by, are_near, distance_within }

// Someone who is listed as both counts as an owner.
pub type Holding = owner | tenant

// How work affects one parcel, for one of its holders.
pub data Impact { holding: Holding, distance: Reach, warning_days: WarningDays }

pub type Impacts = Map<ParcelId, Impact>
pub type Affected = Map<PersonId, Impacts>

pub spec fn must_be_told(person: PersonId, parcel: Parcel, place: Shape) -> Bool {
  parcel.is_held_by(person) and are_near(place, parcel.outline, parcel.lease.notice_distance)
}

pub spec fn impact_in(affected: Affected, person: PersonId, id: ParcelId) -> Impact? {
  (try affected.get(person)).get(id)
}

pub spec fn Impact.describes(self, person: PersonId, parcel: Parcel, place: Shape) -> Bool {
  (@holding is :owner) == parcel.owners.has(person)
    and are_apart_by(place, parcel.outline, @distance)
    and @warning_days == parcel.lease.warning_days
}

// There's an impact just if the person must be told, and all that it says is true.
pub spec fn is_right(impact: Impact?, person: PersonId, parcel: Parcel?, place: Shape) -> Bool {
  match (impact, parcel) {
    (some(found), some(land)) =>
      must_be_told(person, land, place) and found.describes(person, land, place)
    (none, some(land)) => not must_be_told(person, land, place)
    (_, none) => impact is none
  }
}

pub fn find_affected(place: Shape, parcels: store.Table<ParcelId, Parcel>) -> Affected {
  claim every person: PersonId, id: ParcelId {
    is_right(impact_in(result, person, id), person, parcels.row(id), place)
  }

  var affected = Affected()
  for row in parcels.all() {
    invariant every person: PersonId, id: ParcelId {
      if _rest.rows_left().has(id) {
        impact_in(affected, person, id) is none
      } else {
        is_right(impact_in(affected, person, id), person, parcels.row(id), place)
      }
    }

    add_parcel(edit affected, place, row.key(), row.value())
  }

  affected
}

pub fn affected_by_changes(place: Shape, changes: ParcelChanges) -> Affected {
  claim every person: PersonId, id: ParcelId {
    is_right(impact_in(result, person, id), person, changes.get(id) else none, place)
  }

  var affected = Affected()
  for changed, parcel in changes {
    invariant every person: PersonId, id: ParcelId {
      if _rest.has(id) {
        impact_in(affected, person, id) is none
      } else {
        is_right(impact_in(affected, person, id), person, changes.get(id) else none, place)
      }
    }

    if parcel is some(new) { add_parcel(edit affected, place, changed, new) }
  }

  affected
}

fn add_parcel(edit affected: Affected, place: Shape, id: ParcelId, parcel: Parcel) {
  proved require every person: PersonId { impact_in(affected, person, id) is none }
  claim every person: PersonId {
    is_right(impact_in(affected, person, id), person, parcel, place)
  }

  claim every person: PersonId, other: ParcelId {
    other == id or impact_in(affected, person, other) == impact_in(old affected, person, other)
  }

  distance = distance_within(place, parcel.outline, parcel.lease.notice_distance) else return
  holders = parcel.holders()
  for at, holder in holders {
    invariant every person: PersonId {
      match impact_in(affected, person, id) {
        some(impact) => holders[..at].has(person) and impact.describes(person, parcel, place)
        none => not holders[..at].has(person)
      }
    }

    invariant every person: PersonId, other: ParcelId {
      other == id or impact_in(affected, person, other) == impact_in(old affected, person, other)
    }

    holding: Holding = if parcel.owners.has(holder) { :owner } else { :tenant }
    impact = Impact { holding, distance, warning_days: parcel.lease.warning_days }
    affected.get_or_insert(holder, Impacts()).put(id, impact)
  }
}
