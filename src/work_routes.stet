// The managers' routes for work.
import error
import json { Json }
import server/http { Request, Response, Staff }
import server/verbs { Verbs }
import ./grid_json { Place }
import ./requests { bad_field }
import ./state { State, database }
import ./work { Plan, WorkId }

pub fn add_routes(edit router: http.Router<Text>) {
  router.with(http.Options { max_body: 1 << 20, cpu: 5s }, group => {
    group.write("POST /works", announce)
  })
}

type Title = Text
  where not it.is_blank() and it.char_count() <= 200, "must have 1 to 200 characters"

type Description = Text where it.char_count() <= 10_000, "must have at most 10000 characters"

// So that every time that's worked out from it can be written with a four-digit year.
type Time = Moment where 0 <= it.seconds() < 253_402_300_800, "must be in the years 1970 to 9999"

data SentPlan is Json {
  title: Title,
  description: Description = "",
  place: Place,
  starts_at: Time,
  ends_at: Time,
}

fn read_plan(sent: SentPlan) -> Plan {
  SentPlan { title, description, place, starts_at, ends_at } = sent
  if ends_at < starts_at { fail bad_field("ends_at", "can't be before starts_at") }
  Plan { title, description, place: grid_json.read_place("place", place), starts_at, ends_at }
}

data WorkJson is Json {
  id: Text,
  revision: Int,
  title: Text,
  description: Text,
  place: Place,
  starts_at: Moment,
  ends_at: Moment,
}

fn work_json(state: State, id: WorkId) -> WorkJson {
  work = error.found(state.works.get(id))
  Plan { title, description, place, starts_at, ends_at } = work.plan
  WorkJson {
    id,
    revision: work.revision,
    title,
    description,
    place: grid_json.place_of(place),
    starts_at,
    ends_at,
  }
}

// A start that has passed is accepted, since a late notice is better than none.
fn announce(manager: Staff<Text>, request: Request, body: SentPlan) -> Response {
  plan = request.compute(() => read_plan(body))
  database.write(request, manager, (state, tx) => {
    if plan.ends_at <= tx.now { fail bad_field("ends_at", "has already passed") }
    id = tx.new_id()
    state.announce(id, plan, tx.now)
    http.json_of(201, work_json(state, id))
  })
}
