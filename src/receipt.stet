// A record that one person got one version of their notice.
import ./notice { Version }
import ./parcel { PersonId }

// `inbox` means that they acknowledged it themselves. A manager records the others.
pub type How = inbox | letter | visit | phone

pub data Receipt {
  version: Version,
  how: How,
  at: Moment,
  note: Text?,
  recorded_by: PersonId,
  recorded_at: Moment,
}

pub type ByHand = How where it is not :inbox, "must be letter, visit or phone"

// A receipt as a manager gives it, before it's checked against that person's notice.
pub data Report { person: PersonId, version: Int, how: ByHand, at: Moment, note: Text? }
