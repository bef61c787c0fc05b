// The routes that show notices.
import error
import json { Json }
import server/http { Request, SignedIn, Staff }
import server/store
import server/verbs { Verbs }
import ./grid_json { Meters, Place }
import ./impact { Holding }
import ./notice { LateWarning, Notice, Status, Warning, deadline }
import ./requests { Page, PageSize, Paging, known_person }
import ./state { NoticeKey, database }

pub fn add_routes(edit router: http.Router<Text>) {
  router.read("GET /inbox", inbox)
  router.read("GET /inbox/:id", show_own)
  router.read("GET /works/:id/notices", list_for_work)
  router.read("GET /late-notices", list_late)
}

data WarningJson is Json {
  id: Text,
  holding: Holding,
  distance: Meters,
  warning_days: Int,
  warned_at: Moment,
}

data NoticeJson is Json {
  work: Text,
  revision: Int,
  status: Status,
  title: Text,
  starts_at: Moment,
  ends_at: Moment,
  sent_at: Moment,
  updated_at: Moment,
  parcels: List<WarningJson>,
  description: Text? = none,
  place: Place? = none,
}

fn warning_json(id: Str, warning: Warning) -> WarningJson {
  WarningJson {
    id,
    holding: warning.impact.holding,
    distance: Meters.units(warning.impact.distance),
    warning_days: warning.impact.warning_days,
    warned_at: warning.warned_at,
  }
}

fn notice_json(id: Str, notice: Notice) -> NoticeJson {
  NoticeJson {
    work: id,
    revision: notice.work.revision,
    status: notice.status(),
    title: notice.work.title,
    starts_at: notice.work.starts_at,
    ends_at: notice.work.ends_at,
    sent_at: notice.sent_at,
    updated_at: notice.updated_at,
    parcels: notice.warnings.map(warning_json).sorted_by(parcel => parcel.id[..]),
  }
}

fn inbox(caller: SignedIn<Text>, request: Request, paging: Paging) -> Page<NoticeJson> {
  database.read(request, state => {
    page = state.inbox(caller, paging.from, paging.limit)
    Page { items: page.items.map(((id, notice)) => notice_json(id, notice)), next: page.next }
  })
}

// Adds the description and the place, unless the work has ceased to be this person's concern.
fn show_own(caller: SignedIn<Text>, request: Request, id: Str) -> NoticeJson {
  database.read(request, state => {
    notice = error.found(state.own_notice(caller, id))
    shown = notice_json(id, notice)
    if notice.status() is not :affected { return shown }
    plan = state.works.get(id)?.plan else panic("work is never removed")
    NoticeJson { ..shown, description: plan.description, place: grid_json.place_of(plan.place) }
  })
}

data LateJson is Json {
  parcel: Text,
  warning_days: Int,
  starts_at: Moment,
  due_at: Moment,
  warned_at: Moment,
  seconds_late: Int,
}

// Rounded up, so that a late warning is never 0 seconds late.
fn late_json(late: LateWarning) -> LateJson {
  LateWarning { parcel, warning_days, warned_at, starts_at } = late
  due_at = deadline(starts_at, warning_days)
  seconds_late = (warned_at - due_at).micros().ceil_div(1_000_000)
  LateJson { parcel, warning_days, starts_at, due_at, warned_at, seconds_late }
}

// A notice as the managers see it.
data DeliveryJson is Json {
  person: Text,
  has_joined: Bool,
  notice: NoticeJson,
  late: List<LateJson>,
}

fn deliveries(page: store.Page<(NoticeKey, Notice)>) -> Page<DeliveryJson> {
  people = database.members()
  items = page.items.map((((work, id), notice)) => {
    person = known_person(id, people)
    DeliveryJson {
      person: person.name,
      has_joined: not person.invited,
      notice: notice_json(work, notice),
      late: notice.late_warnings().map(late_json).sorted_by(late => late.parcel[..]),
    }
  })

  Page { items, next: page.next }
}

fn list_for_work(
  manager: Staff<Text>,
  request: Request,
  id: Str,
  paging: Paging,
) -> Page<DeliveryJson> {
  deliveries(database.read(request, state => {
    if not state.works.has(id) { fail error.not_found() }
    state.notices_of(manager, id, paging.from, paging.limit)
  }))
}

data LateSearch is http.Query { work: Text? = none, from: Text = "", limit: PageSize = 50 }

fn list_late(manager: Staff<Text>, request: Request, search: LateSearch) -> Page<DeliveryJson> {
  deliveries(database.read(request, state => {
    // A misspelled id mustn't look like work that nobody heard of late.
    if search.work is some(id) and not state.works.has(id) { fail error.not_found() }
    state.late_notices(manager, search.work, search.from, search.limit)
  }))
}
