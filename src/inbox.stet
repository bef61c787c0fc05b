// What a landholder is shown. The handlers only pass their inputs here, so that the claims below
// cover each whole reply.
import error
import json { Json }
import server/http { SignedIn }
import ./grid_json { Meters, Place }
import ./impact { Holding }
import ./notice { Notice, Status, Warning }
import ./requests { Page, Paging }
import ./state { State }
import ./work { WorkId }

pub data WarningJson {
  id: Text,
  holding: Holding,
  distance: Meters,
  warning_days: Int,
  warned_at: Moment,
  received_at: Moment?,
}

pub WarningJson is Json { writes_null = true }

pub data NoticeJson is Json {
  work: Text,
  revision: Int,
  version: Int,
  is_received: Bool,
  status: Status,
  title: Text,
  starts_at: Moment,
  ends_at: Moment,
  sent_at: Moment,
  updated_at: Moment,
  parcels: List<WarningJson>,
  description: Text? = none,
  place: Place? = none,
}

fn warning_json(notice: Notice, id: Str, warning: Warning) -> WarningJson {
  WarningJson {
    id,
    holding: warning.impact.holding,
    distance: Meters.units(warning.impact.distance),
    warning_days: warning.impact.warning_days,
    warned_at: warning.warned_at,
    received_at: notice.received_since(warning.dated_by),
  }
}

pub fn notice_json(id: Str, notice: Notice) -> NoticeJson {
  parcels = notice.warnings.map((parcel, warning) => warning_json(notice, parcel, warning))
  NoticeJson {
    work: id,
    revision: notice.work.revision,
    version: notice.version(),
    is_received: notice.is_received(),
    status: notice.status(),
    title: notice.work.title,
    starts_at: notice.work.starts_at,
    ends_at: notice.work.ends_at,
    sent_at: notice.sent_at,
    updated_at: notice.updated_at,
    parcels: parcels.sorted_by(parcel => parcel.id[..]),
  }
}

pub fn list(state: State, caller: SignedIn<Text>, paging: Paging) -> Page<NoticeJson> {
  // Each item is made from one of the caller's own notices, and from nothing else.
  claim never fails
  claim every item in result.items {
    state.notice_to(caller.id, item.work) is some(notice)
      and identical(item, notice_json(item.work, notice))
  }

  page = state.inbox(caller, paging.from, paging.limit)
  Page { items: page.items.map(((id, notice)) => notice_json(id, notice)), next: page.next }
}

// Adds the description and the place, unless the work has ceased to be this person's concern.
pub fn show(state: State, caller: SignedIn<Text>, id: Str) -> NoticeJson {
  claim succeeds == (state.notice_to(caller.id, id) is not none)

  notice = error.found(state.own_notice(caller, id))
  shown = notice_json(id, notice)
  if notice.status() is not :affected { return shown }
  plan = state.works.get(id)?.plan else panic("work is never removed")
  NoticeJson { ..shown, description: plan.description, place: grid_json.place_of(plan.place) }
}

type Outcome = replied(NoticeJson) | refused(error.Error)

fn outcome_of_show(state: State, caller: SignedIn<Text>, id: Str) -> Outcome {
  :replied(show(state, caller, id) catch refusal { return :refused(refusal) })
}

// The reply, or the refusal, depends on nothing but the caller's own notice, and on the work if
// that notice lists a parcel. So it doesn't even say whether other work exists.
pub proof fn show_keeps_secrets(a: State, b: State, caller: SignedIn<Text>, id: WorkId) {
  require identical(a.notice_to(caller.id, id), b.notice_to(caller.id, id))
  require if a.notice_to(caller.id, id) is some(notice) and not notice.warnings.is_empty() {
    identical(a.works.row(id), b.works.row(id))
  }

  claim if outcome_of_show(a, caller, id) returns first {
    if outcome_of_show(b, caller, id) returns second { identical(first, second) }
  }
}
