// The managers' routes for work.
import error
import format
import json { Json }
import server/http { Request, Response, Staff }
import server/verbs { Verbs }
import ./grid_json { Place }
import ./requests { Page, Paging, bad_field }
import ./state { State, database }
import ./work { Plan, Stage, Work, WorkId }

pub fn add_routes(edit router: http.Router<Text>) {
  router.read("GET /works", list)
  router.read("GET /works/:id", show)
  router.with(http.Options { max_body: 1 << 20, cpu: 5s }, group => {
    group.write("POST /works", announce)
    group.write("PUT /works/:id", change_plan)
    group.write("POST /works/:id/cancel", cancel)
  })
}

type Title = Text
  where not it.is_blank() and it.char_count() <= 200, "must have 1 to 200 characters"

type Description = Text where it.char_count() <= 10_000, "must have at most 10000 characters"

// So that every time that's worked out from it can be written with a four-digit year.
type Time = Moment where 0 <= it.seconds() < 253_402_300_800, "must be in the years 1970 to 9999"

data SentPlan is Json {
  title: Title,
  description: Description = "",
  place: Place,
  starts_at: Time,
  ends_at: Time,
}

fn read_plan(sent: SentPlan) -> Plan {
  SentPlan { title, description, place, starts_at, ends_at } = sent
  if ends_at < starts_at { fail bad_field("ends_at", "can't be before starts_at") }
  Plan { title, description, place: grid_json.read_place("place", place), starts_at, ends_at }
}

data SentEdit { revision: json.Number? = none, plan: format.Flat<SentPlan> }
SentEdit is Json { null_is_none = false }

// It takes the same forms as any other whole number, such as 2 and 2.0, but may be of any size.
// One that doesn't fit in an Int is read as 0, which no work has either.
fn read_revision(sent: json.Number) -> Int {
  (whole, fraction) = sent.source.cut('.')
  is_whole = whole.trim_prefix("-").bytes.all(byte => byte.is_digit())
    and (fraction else "").bytes.all(byte => byte == '0')
  if not is_whole { fail bad_field("revision", "must be a whole number") }
  whole.to_int() else 0
}

data WorkJson is Json {
  id: Text,
  revision: Int,
  status: Stage,
  title: Text,
  description: Text,
  place: Place,
  starts_at: Moment,
  ends_at: Moment,
  people_told: Int,
  people_told_late: Int,
  people_unreached: Int,
}

fn work_json(state: State, id: WorkId, work: Work, now: Moment) -> WorkJson {
  Plan { title, description, place, starts_at, ends_at } = work.plan
  WorkJson {
    id,
    revision: work.revision,
    status: work.stage(now),
    title,
    description,
    place: grid_json.place_of(place),
    starts_at,
    ends_at,
    people_told: state.people_told(id),
    people_told_late: state.people_told_late(id),
    people_unreached: state.people_unreached(id),
  }
}

fn find_work(state: State, id: WorkId, now: Moment) -> WorkJson {
  work_json(state, id, error.found(state.works.get(id)), now)
}

// The newest comes first.
fn list(_: Staff<Text>, request: Request, paging: Paging) -> Page<WorkJson> {
  now = Clock.now()
  database.read(request, state => {
    rows = state.works.all().reversed()
    page = rows.page(paging.from, paging.limit, (id, work) => work_json(state, id, work, now))
    Page { items: page.items, next: page.next }
  })
}

fn show(_: Staff<Text>, id: Str) -> WorkJson { find_work(database.state(), id, Clock.now()) }

// A start that has passed is accepted, since a late notice is better than none.
fn announce(manager: Staff<Text>, request: Request, body: SentPlan) -> Response {
  plan = request.compute(() => read_plan(body))
  database.write(request, manager, (state, tx) => {
    if plan.ends_at <= tx.now { fail bad_field("ends_at", "has already passed") }
    id = tx.new_id()

    // allow(slow-guard): the guard is one lookup by key, which makes sure that the id is new.
    state.announce(id, plan, tx.now)
    http.json_of(201, find_work(state, id, tx.now))
  })
}

// An end that has passed is accepted here if the start stays, to say that the work finished early.
fn change_plan(manager: Staff<Text>, request: Request, id: Str, body: SentEdit) -> Response {
  seen = body.revision.map(read_revision)
  plan = request.compute(() => read_plan(body.plan.value))
  database.write(request, manager, (state, tx) => {
    state.change_plan(id, plan, seen, tx.now)
    http.json_of(200, find_work(state, id, tx.now))
  })
}

fn cancel(manager: Staff<Text>, request: Request, id: Str) -> Response {
  database.write(request, manager, (state, tx) => {
    state.cancel(id, tx.now)
    http.json_of(200, find_work(state, id, tx.now))
  })
}
