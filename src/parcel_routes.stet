// The managers' routes for parcels.
import error
import json { Json }
import server/http { Request, Response, Staff }
import server/members { Members }
import server/verbs { Verbs }
import ./requests { Page, Paging, bad_field, known_person }
import ./grid_json { Corners, Meters, Position }
import ./parcel { Lease, Listing, Listings, Parcel, ParcelChanges, ParcelId, PersonId, WarningDays }
import ./state { TenantsLeftOut, database }

pub fn add_routes(edit router: http.Router<Text>) {
  router.read("GET /parcels", list)
  router.read("GET /parcels/:id", show)
  router.with(http.Options { max_body: 8 << 20, cpu: 5s }, group => {
    group.write("POST /parcels", upload)
    group.write("POST /parcels/:id/rename", rename)
    group.write("DELETE /parcels/:id", remove)
  })
}

type Names = List<Text> where it.size <= 100, "must have at most 100 names"
type NoticeMeters = Meters where 0 <= it <= 100_000

data SentParcel {
  id: ParcelId,
  outline: Corners,
  owners: Names,
  tenants: Names? = none,
  notice_distance: NoticeMeters,
  warning_days: WarningDays,
}

SentParcel is Json { null_is_none = false }

type Batch = List<SentParcel> where 1 <= it.size <= 1_000, "must have 1 to 1000 parcels"
data Upload is Json { parcels: Batch }
data Uploaded is Json { saved: Int }

// Adds each parcel, or replaces the one that has its id. If any is refused, none is saved.
fn upload(manager: Staff<Text>, request: Request, body: Upload) -> Response {
  people = database.members()
  parcels = request.compute(() => read_parcels(body.parcels, people))
  database.write(request, manager, (state, tx) => {
    state.upload(parcels, tx.now) catch left_out { fail missing_tenants(body.parcels, left_out) }
    http.json_of(200, Uploaded { saved: parcels.size })
  })
}

// Names the first of those parcels in the upload.
fn missing_tenants(batch: Batch, left_out: TenantsLeftOut) -> error.Error {
  at = batch.find_where(sent => left_out.parcels.has(sent.id)) else panic("they're all from it")
  bad_field("parcels[{at}].tenants", "is needed, since this parcel has tenants")
}

fn read_parcels(batch: Batch, people: Members) -> Listings {
  var parcels = Listings()
  for at, sent in batch {
    field = "parcels[{at}]"
    if parcels.has(sent.id) { fail bad_field("{field}.id", "is in this upload twice") }
    if sent.owners.is_empty() { fail bad_field("{field}.owners", "must name someone") }
    parcels[sent.id] = Listing {
      outline: grid_json.read_area("{field}.outline", sent.outline),
      owners: find_people("{field}.owners", sent.owners, people),
      tenants: sent.tenants.map(names => find_people("{field}.tenants", names, people)),
      lease: Lease { notice_distance: sent.notice_distance.units, warning_days: sent.warning_days },
    }
  }

  parcels
}

// A name that's misspelled is refused, since its notices would reach nobody.
fn find_people(field: Str, names: Names, people: Members) -> List<PersonId> {
  var ids = List<PersonId>()
  for at, name in names {
    person = error.check_field("{field}[{at}]", people.by_name(name), "isn't a known person")
    ids.push_unique(person.id)
  }

  ids
}

// It has the same fields as an upload, so that it can be edited and sent back.
data ParcelJson is Json {
  id: Text,
  outline: List<Position>,
  owners: List<Text>,
  tenants: List<Text>,
  notice_distance: Meters,
  warning_days: Int,
}

fn parcel_json(id: Str, parcel: Parcel, people: Members) -> ParcelJson {
  ParcelJson {
    id,
    outline: grid_json.corners_of(parcel.outline),
    owners: parcel.owners.map(person => known_person(person, people).name),
    tenants: parcel.tenants.map(person => known_person(person, people).name),
    notice_distance: Meters.units(parcel.lease.notice_distance),
    warning_days: parcel.lease.warning_days,
  }
}

fn list(_: Staff<Text>, request: Request, paging: Paging) -> Page<ParcelJson> {
  page = database.read(request, state => {
    state.parcels.all().page(paging.from, paging.limit, (id, parcel) => (id, parcel))
  })

  people = database.members()
  Page { items: page.items.map(((id, parcel)) => parcel_json(id, parcel, people)), next: page.next }
}

fn show(_: Staff<Text>, id: ParcelId) -> ParcelJson {
  parcel = error.found(database.state().parcels.get(id))
  parcel_json(id, parcel, database.members())
}

data NewId is Json { id: ParcelId }

fn rename(manager: Staff<Text>, request: Request, id: ParcelId, new: NewId) -> Response {
  database.write(request, manager, (state, tx) => {
    state.rename_parcel(id, new.id, tx.now)
    parcel = state.parcels.get(new.id) else panic("it has just been given that id")
    http.json_of(200, parcel_json(new.id, parcel, tx.members))
  })
}

fn remove(manager: Staff<Text>, request: Request, id: ParcelId) -> Response {
  database.write(request, manager, (state, tx) => {
    if not state.parcels.has(id) { fail error.not_found() }
    state.change_parcels(ParcelChanges.of_pairs([(id, none)]), tx.now)
    http.empty(204)
  })
}
