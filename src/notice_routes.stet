// The routes that show notices.
import error
import json { Json }
import server/http { Request, SignedIn }
import server/verbs { Verbs }
import ./grid_json { Meters, Place }
import ./impact { Holding }
import ./notice { Notice, Status, Warning }
import ./requests { Page, Paging }
import ./state { database }

pub fn add_routes(edit router: http.Router<Text>) {
  router.read("GET /inbox", inbox)
  router.read("GET /inbox/:id", show_own)
}

data WarningJson is Json {
  id: Text,
  holding: Holding,
  distance: Meters,
  warning_days: Int,
  warned_at: Moment,
}

data NoticeJson is Json {
  work: Text,
  revision: Int,
  status: Status,
  title: Text,
  starts_at: Moment,
  ends_at: Moment,
  sent_at: Moment,
  updated_at: Moment,
  parcels: List<WarningJson>,
  description: Text? = none,
  place: Place? = none,
}

fn warning_json(id: Str, warning: Warning) -> WarningJson {
  WarningJson {
    id,
    holding: warning.impact.holding,
    distance: Meters.units(warning.impact.distance),
    warning_days: warning.impact.warning_days,
    warned_at: warning.warned_at,
  }
}

fn notice_json(id: Str, notice: Notice) -> NoticeJson {
  NoticeJson {
    work: id,
    revision: notice.work.revision,
    status: notice.status(),
    title: notice.work.title,
    starts_at: notice.work.starts_at,
    ends_at: notice.work.ends_at,
    sent_at: notice.sent_at,
    updated_at: notice.updated_at,
    parcels: notice.warnings.map(warning_json).sorted_by(parcel => parcel.id[..]),
  }
}

fn inbox(caller: SignedIn<Text>, request: Request, paging: Paging) -> Page<NoticeJson> {
  database.read(request, state => {
    page = state.inbox(caller, paging.from, paging.limit)
    Page { items: page.items.map(((id, notice)) => notice_json(id, notice)), next: page.next }
  })
}

// Adds the description and the place, unless the work has ceased to be this person's concern.
fn show_own(caller: SignedIn<Text>, request: Request, id: Str) -> NoticeJson {
  database.read(request, state => {
    notice = error.found(state.own_notice(caller, id))
    shown = notice_json(id, notice)
    if notice.status() is not :affected { return shown }
    plan = state.works.get(id)?.plan else panic("work is never removed")
    NoticeJson { ..shown, description: plan.description, place: grid_json.place_of(plan.place) }
  })
}
