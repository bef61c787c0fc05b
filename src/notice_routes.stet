// The routes that show notices, and take their receipts.
import error
import json { Json }
import server/http { Request, Response, SignedIn, Staff }
import server/store
import server/verbs { Verbs }
import ./inbox { NoticeJson, notice_json }
import ./notice { LateWarning, Notice, deadline }
import ./requests { Page, PageSize, Paging, known_person }
import ./state { NoticeKey, database }

pub fn add_routes(edit router: http.Router<Text>) {
  router.read("GET /inbox", list_own)
  router.read("GET /inbox/:id", show_own)
  router.write("POST /inbox/:id/acknowledge", acknowledge)
  router.read("GET /works/:id/notices", list_for_work)
  router.read("GET /late-notices", list_late)
}

fn list_own(caller: SignedIn<Text>, request: Request, paging: Paging) -> Page<NoticeJson> {
  database.read(request, state => inbox.list(state, caller, paging))
}

fn show_own(caller: SignedIn<Text>, request: Request, id: Str) -> NoticeJson {
  database.read(request, state => inbox.show(state, caller, id))
}

data Acknowledgment is Json { version: Int }

fn acknowledge(
  caller: SignedIn<Text>,
  request: Request,
  id: Str,
  body: Acknowledgment,
) -> Response {
  database.write(request, caller, (state, tx) => {
    state.acknowledge(id, tx.user_id, body.version, tx.now)
    http.json_of(200, inbox.show(state, caller, id))
  })
}

data LateJson is Json {
  parcel: Text,
  warning_days: Int,
  starts_at: Moment,
  due_at: Moment,
  warned_at: Moment,
  seconds_late: Int,
}

// Rounded up, so that a late warning is never 0 seconds late.
fn late_json(late: LateWarning) -> LateJson {
  LateWarning { parcel, warning_days, warned_at, starts_at } = late
  due_at = deadline(starts_at, warning_days)
  seconds_late = (warned_at - due_at).micros().ceil_div(1_000_000)
  LateJson { parcel, warning_days, starts_at, due_at, warned_at, seconds_late }
}

// A notice as the managers see it.
data DeliveryJson is Json {
  person: Text,
  has_joined: Bool,
  notice: NoticeJson,
  late: List<LateJson>,
}

fn deliveries(page: store.Page<(NoticeKey, Notice)>) -> Page<DeliveryJson> {
  people = database.members()
  items = page.items.map((((work, id), notice)) => {
    person = known_person(id, people)
    DeliveryJson {
      person: person.name,
      has_joined: not person.invited,
      notice: notice_json(work, notice),
      late: notice.late_warnings().map(late_json).sorted_by(late => late.parcel[..]),
    }
  })

  Page { items, next: page.next }
}

fn list_for_work(
  manager: Staff<Text>,
  request: Request,
  id: Str,
  paging: Paging,
) -> Page<DeliveryJson> {
  deliveries(database.read(request, state => {
    if not state.works.has(id) { fail error.not_found() }
    state.notices_of(manager, id, paging.from, paging.limit)
  }))
}

data LateSearch is http.Query { work: Text? = none, from: Text = "", limit: PageSize = 50 }

fn list_late(manager: Staff<Text>, request: Request, search: LateSearch) -> Page<DeliveryJson> {
  deliveries(database.read(request, state => {
    // A misspelled id mustn't look like work that nobody heard of late.
    if search.work is some(id) and not state.works.has(id) { fail error.not_found() }
    state.late_notices(manager, search.work, search.from, search.limit)
  }))
}
