// A piece of land, who holds it, and what its lease agrees.
import ./shape { Reach, Shape }

// The managers' own reference for a parcel. It has to be usable in a URL's path.
pub type ParcelId = Text
  where is_parcel_id(it),
    "must be 1 to 64 letters, digits, dots, dashes or underscores, and start with a letter or digit"

fn is_parcel_id(text: Str) -> Bool {
  first = text.get(0) else return false
  text.size <= 64
    and (first.is_letter() or first.is_digit())
    and text.bytes.all(byte => byte.is_letter() or byte.is_digit() or byte is '.' | '-' | '_')
}

// A member's id, and not their name.
pub type PersonId = Text

pub type WarningDays = Int where 0 <= it <= 3_650
pub data Lease { notice_distance: Reach, warning_days: WarningDays }

pub data Parcel { outline: Shape, owners: List<PersonId>, tenants: List<PersonId>, lease: Lease }

pub spec fn Parcel.is_held_by(self, person: PersonId) -> Bool {
  @owners.has(person) or @tenants.has(person)
}

pub fn Parcel.holders(self) -> List<PersonId> { @owners + @tenants }

// Each parcel's new value, or none to remove it.
pub type ParcelChanges = Map<ParcelId, Parcel?>

// A parcel in an upload. `tenants` is none if the list was left out.
pub data Listing { outline: Shape, owners: List<PersonId>, tenants: List<PersonId>?, lease: Lease }

pub fn Listing.parcel(self) -> Parcel {
  Parcel { outline: @outline, owners: @owners, tenants: @tenants else [], lease: @lease }
}

pub type Listings = Map<ParcelId, Listing>
