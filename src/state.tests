// Plays generated histories on the stored data, and compares the notices with a plain model's.
import ./geometry { Point }
import ./model {
  Age, Days, Errand, Job, LateEntry, Model, Person, Plot, PlotNumber, ReceiptStatus, Shift,
  ShownNotice, ShownParcel, ShownReceipt, Site, Step, among_corrections, among_receipts,
  among_renames, covering_site, edge_site, history,
}
import ./parcel { Lease }
import ./receipt { ByHand, How }
import ./shape { Shape }

fn hour(number: Int) -> Moment { Moment.epoch() + 1h * number }

fn hours(moment: Moment) -> Int {
  expect moment == hour(moment.seconds() / 3_600)
  moment.seconds() / 3_600
}

fn parcel_id(number: Int) -> ParcelId { "p{number}" }

fn on_grid(meters: [(Int, Int)]) -> List<Point> {
  meters.map(((x, y)) => Point { x: x * 1_000, y: y * 1_000 })
}

fn parcel_for(plot: Plot) -> Parcel {
  Parcel {
    outline: Shape.area(on_grid(plot.outline())),
    owners: ["{plot.owner}"],
    tenants: if plot.tenant is some(tenant) { ["{tenant}"] } else { [] },
    lease: Lease { notice_distance: plot.notice_distance() * 1_000, warning_days: plot.days },
  }
}

fn plan_for(job: Job) -> Plan {
  points = on_grid(job.site.points())
  place = match job.site.form {
    :point => Shape.point(points[0])
    :path => Shape.path(points)
    :area => Shape.area(points)
  }

  Plan {
    title: "Trench",
    description: "",
    place,
    starts_at: hour(job.starts),
    ends_at: hour(job.ends),
  }
}

// `model` has yet to take this step.
fn State.play(edit self, step: Step, model: Model) {
  now = hour(model.now)
  match step {
    :upload(id, plot, other_id, other) => {
      var changes = ParcelChanges.of_pairs([(parcel_id(id), parcel_for(plot))])
      if other is some(second) { changes[parcel_id(other_id)] = parcel_for(second) }
      @change_parcels(changes, now)
    }
    :remove(id) => @change_parcels(ParcelChanges.of_pairs([(parcel_id(id), none)]), now)
    :rename(from, to) => @rename_parcel(parcel_id(from), parcel_id(to), now)
    :announce(_, _) => @announce("{model.jobs.size}", plan_for(model.job_in(step)), now)
    :move(job, _, _) | :reschedule(job, _) | :shift(job, _) | :shorten(job, _) =>
      @change_plan("{job}", plan_for(model.job_in(step)), model.revision_in(step), now)
    :cancel(job) => @cancel("{job}", now)
    :acknowledge(_, _, _) | :record(_) => {
      ((job, person), ShownReceipt { version, how, at }) =
        model.receipt_in(step) else panic("it has one")
      if how == "inbox" { return @acknowledge("{job}", "{person}", version, now) }
      by_hand: ByHand = if how == "visit" { :visit } else { :letter }
      report = Report { person: "{person}", version, how: by_hand, at: hour(at), note: none }
      _ = @record_receipts("{job}", [report], "someone", now)
    }
    :wait(_) => {}
  }
}

fn shown_notice(notice: Notice) -> ShownNotice {
  parcels = notice.warnings.map((parcel, warning) => {
    Impact { holding, distance, warning_days } = warning.impact
    (
      Text(parcel),
      ShownParcel {
        holding: holding.name,
        millimeters: distance,
        days: warning_days,
        warned: hours(warning.warned_at),
      },
    )
  })

  late = notice.late_entries().map(it => LateEntry {
    parcel: it.parcel,
    days: it.warning_days,
    warned: hours(it.warned_at),
    starts: hours(it.starts_at),
  })

  ShownNotice {
    status: notice.status().name,
    revision: notice.work.revision,
    version: notice.version(),
    starts: hours(notice.work.starts_at),
    sent: hours(notice.sent_at),
    updated: hours(notice.updated_at),
    parcels: Map.of_pairs(parcels),
    late: late.sorted(),
  }
}

fn receipt_status(delivery: Delivery, now: Moment) -> ReceiptStatus {
  Delivery { notice, receipts, .. } = delivery
  received = notice.warnings.map((parcel, warning) => {
    (Text(parcel), notice.received_since(warning.dated_by).map(hours))
  })

  ReceiptStatus {
    receipts: receipts.map(it => ShownReceipt {
      version: it.version,
      how: it.how.name,
      at: hours(it.at),
    }),
    is_received: notice.is_received(),
    is_unreached: notice.is_unreached(),
    received: Map.of_pairs(received),
    late: notice.received_late(now).map(parcel => Text(parcel)).sorted(),
    due: hours(notice.due_at()),
  }
}

fn expect_same(state: State, model: Model) {
  expect state.notices.size() == model.notices.size
  for (job, person), told in model.notices {
    key: NoticeKey = ("{job}", "{person}")
    notice = state.notices.get(key) else panic("they have no notice")
    expect shown_notice(notice) == told and notice.news == model.news(job, person)
    expect receipt_status(state.delivery(key, notice), hour(model.now))
      == model.receipt_status(job, person)
  }
}

fn broken_rule(
  before: State,
  after: State,
  now: Int,
  role: Int = manager_role,
  user: Str = "someone",
) -> Text? {
  var tx = saved_state.fake_tx(user, hour(now), role)
  saved_state.run_rules(before, after, edit tx)
  tx.broken_rule.map(rule => copy Str(rule.text()))
}

type Offset = Int where -1 <= it <= 1

fn expect_same_throughout(offset: Offset, steps: [Step]) {
  var state = State {}, model = Model { offset }
  for step in steps {
    before = copy state
    var is_refused = false
    state.play(step, model) catch _ { is_refused = true }
    expect is_refused == model.refuses(step)
    model.apply(step)
    expect_same(state, model)
    broken = match step {
      :acknowledge(_, person, _) => broken_rule(before, state, model.now, 0, "{person}")
      else => broken_rule(before, state, model.now)
    }

    expect broken is none
  }
}

test "after any history, the notices are those that a plain model gives" (
  offset: Offset,
  plots: [Plot; 2],
  site: Site,
  steps: [Step; 32],
) {
  expect_same_throughout(offset, history(plots, site, steps))
}

// Random steps seldom move one start several times running.
test "the notices match the model after many small moves, while tenants come and go" (
  offset: Offset,
  rounds: [(Shift, PlotNumber, Person?, Bool); 8],
) {
  plot = Plot { slot: 0, owner: 0, tenant: none, reach: 0, days: 2 }
  var steps: List<Step> = [:reschedule(0, 4)]
  for (shift, parcel, tenant, waits) in rounds {
    if waits { steps.push(:wait(1)) }
    steps.push(:shift(0, shift))
    steps.push(:upload(parcel, Plot { ..plot, tenant }, parcel, none))
  }

  expect_same_throughout(offset, history([plot, plot], edge_site, steps))
}

type Nearness = Int where 0 <= it <= 2

test "the notices match the model after many small changes to the end, among other news" (
  offset: Offset,
  rounds: [(Shift, Shift, Nearness?); 8],
) {
  plot = Plot { slot: 0, owner: 0, tenant: 1, reach: 4, days: 2 }
  site = Site { form: :point, column: 3, row: 0, size: 0 }
  var steps = List<Step>()
  for (first, second, nearness) in rounds {
    steps.extend([:shorten(0, first), :shorten(0, second)])
    if nearness is some(it) { steps.push(:move(0, Site { ..site, column: 4 - it }, none)) }
  }

  expect_same_throughout(offset, history([plot, plot], site, steps))
}

test "the notices match the model when receipts come between the changes" (
  offset: Offset,
  plots: [Plot; 2],
  rounds: [(Step, Age?, Errand); 10],
) {
  expect_same_throughout(offset, history(plots, covering_site, among_receipts(rounds)))
}

test "the notices match the model when parcels take each other's ids, before or after the start" (
  offset: Offset,
  rounds: [(Step, PlotNumber?, PlotNumber, PlotNumber); 12],
) {
  expect_same_throughout(offset, among_renames(rounds))
}

test "the notices match the model when the start and the leases are corrected again and again" (
  offset: Offset,
  rounds: [(Shift, PlotNumber, Days, Person?, PlotNumber?); 8],
) {
  expect_same_throughout(offset, among_corrections(rounds))
}
