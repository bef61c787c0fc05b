// The routes that show notices, and take their receipts.
import error
import format
import json { Json }
import server/http { Request, Response, SignedIn, Staff }
import server/members { Members }
import server/store
import server/verbs { Verbs }
import ./inbox { NoticeJson, notice_json }
import ./notice { Shortfall, deadline }
import ./receipt { ByHand, How, Receipt, Report }
import ./requests { Page, Paging, known_person }
import ./state { Delivery, State, database }

pub fn add_routes(edit router: http.Router<Text>) {
  router.read("GET /inbox", list_own)
  router.read("GET /inbox/:id", show_own)
  router.write("POST /inbox/:id/acknowledge", acknowledge)
  router.read("GET /works/:id/notices", list_for_work)
  router.read("GET /late-notices", list_late)
  router.read("GET /unreached", list_unreached)
  router.with(http.Options { max_body: 8 << 20, cpu: 5s }, group => {
    group.write("POST /works/:id/receipts", record_receipts)
  })
}

fn list_own(caller: SignedIn<Text>, request: Request, paging: Paging) -> Page<NoticeJson> {
  database.read(request, state => inbox.list(state, caller, paging))
}

fn show_own(caller: SignedIn<Text>, request: Request, id: Str) -> NoticeJson {
  database.read(request, state => inbox.show(state, caller, id))
}

data Acknowledgment is Json { version: Int }

fn acknowledge(
  caller: SignedIn<Text>,
  request: Request,
  id: Str,
  body: Acknowledgment,
) -> Response {
  database.write(request, caller, (state, tx) => {
    state.acknowledge(id, tx.user_id, body.version, tx.now)
    http.json_of(200, inbox.show(state, caller, id))
  })
}

type Note = Text where it.char_count() <= 500, "must have at most 500 characters"

data SentReceipt is Json { person: Text, version: Int, how: ByHand, at: Moment, note: Note? = none }

type Batch = List<SentReceipt> where it.size <= 1_000, "must have at most 1000 receipts"
data SentReceipts is Json { receipts: Batch }
data Recorded is Json { saved: Int }

fn record_receipts(
  manager: Staff<Text>,
  request: Request,
  id: Str,
  body: SentReceipts,
) -> Response {
  reports = read_reports(body.receipts, database.members())
  database.write(request, manager, (state, tx) => {
    http.json_of(200, Recorded { saved: state.record_receipts(id, reports, tx.user_id, tx.now) })
  })
}

fn read_reports(batch: Batch, people: Members) -> List<Report> {
  var reports = List<Report>()
  for index, sent in batch {
    SentReceipt { person: name, version, how, at, note } = sent
    person =
      error.check_field("receipts[{index}].person", people.by_name(name), "isn't a known person")
    reports.push(Report { person: person.id, version, how, at, note })
  }

  reports
}

data ReceiptJson {
  person: Text,
  version: Int,
  how: How,
  at: Moment,
  note: Text?,
  recorded_by: Text,
  recorded_at: Moment,
}

ReceiptJson is Json { writes_null = true }

fn receipt_json(person: Str, receipt: Receipt, people: Members) -> ReceiptJson {
  Receipt { version, how, at, note, recorded_by, recorded_at } = receipt
  recorder = known_person(recorded_by, people)
  ReceiptJson { person, version, how, at, note, recorded_by: recorder.name, recorded_at }
}

data LateJson is Json {
  parcel: Text,
  warning_days: Int,
  starts_at: Moment,
  due_at: Moment,
  warned_at: Moment,
  seconds_late: Int,
}

fn late_json(late: Shortfall) -> LateJson {
  Shortfall { parcel, warning_days, warned_at, starts_at, .. } = late
  due_at = deadline(starts_at, warning_days)
  LateJson { parcel, warning_days, starts_at, due_at, warned_at, seconds_late: late.seconds_late() }
}

// A notice as the managers see it.
data DeliveryJson is Json {
  person: Text,
  has_joined: Bool,
  notice: NoticeJson,
  late: List<LateJson>,
  receipts: List<ReceiptJson>,
  received_late: List<Text>,
  due_at: Moment,
}

fn deliveries(page: store.Page<Delivery>) -> Page<DeliveryJson> {
  (people, now) = (database.members(), Clock.now())
  items = page.items.map(Delivery { key: (work, id), notice, receipts } => {
    person = known_person(id, people)
    DeliveryJson {
      person: person.name,
      has_joined: not person.invited,
      notice: notice_json(work, notice),
      late: notice.late_entries().map(late_json).sorted_by(late => late.parcel[..]),
      receipts: receipts.map(receipt => receipt_json(person.name, receipt, people)),
      received_late: notice.received_late(now).sorted(),
      due_at: notice.due_at(),
    }
  })

  Page { items, next: page.next }
}

// Reads one of the managers' lists, which is for that piece of work or for all.
fn read_list(
  request: Request,
  work: Text?,
  list: fn(State) -> store.Page<Delivery>,
) -> Page<DeliveryJson> {
  deliveries(database.read(request, state => {
    // A misspelled id mustn't look like work that has nobody on the list.
    if work is some(id) and not state.works.has(id) { fail error.not_found() }
    list(state)
  }))
}

fn list_for_work(
  manager: Staff<Text>,
  request: Request,
  id: Str,
  paging: Paging,
) -> Page<DeliveryJson> {
  read_list(request, id, state => state.notices_of(manager, id, paging.from, paging.limit))
}

data Search is http.Query { work: Text? = none, paging: format.Flat<Paging> }

fn list_late(manager: Staff<Text>, request: Request, search: Search) -> Page<DeliveryJson> {
  Paging { from, limit } = search.paging.value
  read_list(request, search.work, state => state.late_notices(manager, search.work, from, limit))
}

fn list_unreached(manager: Staff<Text>, request: Request, search: Search) -> Page<DeliveryJson> {
  Paging { from, limit } = search.paging.value
  now = Clock.now()
  read_list(request, search.work, state => {
    state.unreached_notices(manager, search.work, now, from, limit)
  })
}
