// Plays generated histories against a plain model, and breaks each stored rule on purpose.
import ./geometry { Point }
import ./model {
  Age, Errand, Got, Slip, among_corrections, among_receipts, among_renames, Few, Job, Late, Line,
  Model, One, Plot, Shift, Site, Step, Told, history,
}
import ./parcel { Lease }
import ./receipt { ByHand, How }
import ./shape { Shape }

fn hour(number: Int) -> Moment { Moment.epoch() + 1h * number }

fn hours(moment: Moment) -> Int {
  expect moment == hour(moment.seconds() / 3_600)
  moment.seconds() / 3_600
}

fn parcel_id(number: Int) -> ParcelId { "p{number}" }

fn on_grid(meters: [(Int, Int)]) -> List<Point> {
  meters.map(((x, y)) => Point { x: x * 1_000, y: y * 1_000 })
}

fn parcel_for(plot: Plot) -> Parcel {
  Parcel {
    outline: Shape.area(on_grid(plot.outline())),
    owners: ["{plot.owner}"],
    tenants: if plot.tenant is some(tenant) { ["{tenant}"] } else { [] },
    lease: Lease { notice_distance: plot.notice_distance() * 1_000, warning_days: plot.days },
  }
}

fn plan_for(job: Job) -> Plan {
  points = on_grid(job.site.points())
  place = match job.site.form {
    :point => Shape.point(points[0])
    :path => Shape.path(points)
    :area => Shape.area(points)
  }

  Plan {
    title: "Trench",
    description: "",
    place,
    starts_at: hour(job.starts),
    ends_at: hour(job.ends),
  }
}

// `model` has yet to take this step.
fn State.play(edit self, step: Step, model: Model) {
  now = hour(model.now)
  match step {
    :upload(id, plot, other_id, other) => {
      var changes = ParcelChanges.of_pairs([(parcel_id(id), parcel_for(plot))])
      if other is some(second) { changes[parcel_id(other_id)] = parcel_for(second) }
      @change_parcels(changes, now)
    }
    :remove(id) => @change_parcels(ParcelChanges.of_pairs([(parcel_id(id), none)]), now)
    :rename(from, to) => @rename_parcel(parcel_id(from), parcel_id(to), now)
    :announce(_, _) => @announce("{model.jobs.size}", plan_for(model.job_in(step)), now)
    :move(job, _, _) | :reschedule(job, _) | :shift(job, _) | :shorten(job, _) =>
      @change_plan("{job}", plan_for(model.job_in(step)), model.revision_in(step), now)
    :cancel(job) => @cancel("{job}", now)
    :acknowledge(_, _, _) | :record(_) => {
      ((job, person), Slip { version, how, at }) = model.slip_in(step) else panic("it has one")
      if how == "inbox" { return @acknowledge("{job}", "{person}", version, now) }
      by_hand: ByHand = if how == "visit" { :visit } else { :letter }
      report = Report { person: "{person}", version, how: by_hand, at: hour(at), note: none }
      _ = @record_receipts("{job}", [report], "someone", now)
    }
    :wait(_) => {}
  }
}

fn as_told(notice: Notice) -> Told {
  lines = notice.warnings.map((parcel, warning) => {
    Impact { holding, distance, warning_days } = warning.impact
    (
      Text(parcel),
      Line {
        holding: holding.name,
        millimeters: distance,
        days: warning_days,
        warned: hours(warning.warned_at),
      },
    )
  })

  late = notice.late_entries().map(it => Late {
    parcel: it.parcel,
    days: it.warning_days,
    warned: hours(it.warned_at),
    starts: hours(it.starts_at),
  })

  Told {
    status: notice.status().name,
    revision: notice.work.revision,
    version: notice.version(),
    starts: hours(notice.work.starts_at),
    sent: hours(notice.sent_at),
    updated: hours(notice.updated_at),
    lines: Map.of_pairs(lines),
    late: late.sorted(),
  }
}

fn as_got(delivery: Delivery, now: Moment) -> Got {
  Delivery { notice, receipts, .. } = delivery
  received = notice.warnings.map((parcel, warning) => {
    (Text(parcel), notice.received_since(warning.dated_by).map(hours))
  })

  Got {
    slips: receipts.map(it => Slip { version: it.version, how: it.how.name, at: hours(it.at) }),
    is_received: notice.is_received(),
    is_unreached: notice.is_unreached(),
    received: Map.of_pairs(received),
    late: notice.received_late(now).map(parcel => Text(parcel)).sorted(),
    due: hours(notice.due_at()),
  }
}

fn expect_same(state: State, model: Model) {
  expect state.notices.size() == model.told.size
  for (job, person), told in model.told {
    key: NoticeKey = ("{job}", "{person}")
    notice = state.notices.get(key) else panic("they have no notice")
    expect as_told(notice) == told and notice.news == model.news(job, person)
    expect as_got(state.delivery(key, notice), hour(model.now)) == model.got(job, person)
  }
}

fn broken_rule(
  before: State,
  after: State,
  now: Int,
  role: Int = manager_role,
  user: Str = "someone",
) -> Text? {
  var tx = saved_state.fake_tx(user, hour(now), role)
  saved_state.run_rules(before, after, edit tx)
  tx.broken_rule.map(rule => copy Str(rule.text()))
}

type Offset = Int where -1 <= it <= 1

fn expect_same_throughout(offset: Offset, steps: [Step]) {
  var state = State {}, model = Model { offset }
  for step in steps {
    before = copy state
    var is_refused = false
    state.play(step, model) catch _ { is_refused = true }
    expect is_refused == model.refuses(step)
    model.apply(step)
    expect_same(state, model)
    broken = match step {
      :acknowledge(_, person, _) => broken_rule(before, state, model.now, 0, "{person}")
      else => broken_rule(before, state, model.now)
    }

    expect broken is none
  }
}

test "after any history, the notices are those that a plain model gives" (
  offset: Offset,
  plots: [Plot; 2],
  site: Site,
  steps: [Step; 32],
) {
  expect_same_throughout(offset, history(plots, site, steps))
}

// Those histories seldom move one start several times running.
test "so they are after many small moves, while tenants come and go" (
  offset: Offset,
  rounds: [(Shift, One, One?, Bool); 8],
) {
  plot = Plot { slot: 0, owner: 0, tenant: none, reach: 0, days: 2 }
  var steps: List<Step> = [:reschedule(0, 4)]
  for (shift, parcel, tenant, waits) in rounds {
    if waits { steps.push(:wait(1)) }
    steps.push(:shift(0, shift))
    steps.push(:upload(parcel, Plot { ..plot, tenant }, parcel, none))
  }

  site = Site { form: :point, column: 0, row: 0, size: 0 }
  expect_same_throughout(offset, history([plot, plot], site, steps))
}

test "so they are after many small changes to the end, among other news" (
  offset: Offset,
  rounds: [(Shift, Shift, One?); 8],
) {
  plot = Plot { slot: 0, owner: 0, tenant: 1, reach: 4, days: 2 }
  site = Site { form: :point, column: 3, row: 0, size: 0 }
  var steps = List<Step>()
  for (first, second, nearness) in rounds {
    steps.extend([:shorten(0, first), :shorten(0, second)])
    if nearness is some(it) { steps.push(:move(0, Site { ..site, column: 4 - it }, none)) }
  }

  expect_same_throughout(offset, history([plot, plot], site, steps))
}

test "so they are when receipts come between the changes" (
  offset: Offset,
  plots: [Plot; 2],
  rounds: [(Step, Age?, Errand); 10],
) {
  site = Site { form: :area, column: 2, row: 1, size: 2 }
  expect_same_throughout(offset, history(plots, site, among_receipts(rounds)))
}

test "so they are when parcels take each other's ids, before the start and after it" (
  offset: Offset,
  rounds: [(Step, One?, One, One); 12],
) {
  expect_same_throughout(offset, among_renames(rounds))
}

test "so they are when the start and the leases are corrected again and again" (
  offset: Offset,
  rounds: [(Shift, One, Few, One?, One?); 8],
) {
  expect_same_throughout(offset, among_corrections(rounds))
}

// Work starts on day 1 and ends on day 5. Person 0 was warned on day 0, which was late, and
// acknowledged it.
fn rule_broken_by(
  today: Int,
  role: Int = manager_role,
  user: Str = "someone",
  change: fn(edit State) fails error.Error,
) -> Text? {
  var before = State {}
  before.parcels.put("p0", parcel_for(Plot { slot: 0, owner: 0, tenant: none, reach: 0, days: 4 }))
  site = Site { form: :point, column: 0, row: 0, size: 0 }
  before.announce("0", plan_for(Job { site, starts: 24, ends: 5 * 24 }), hour(0))
  before.acknowledge("0", "0", 1, hour(0))
  var after = copy before
  change(edit after)
  broken_rule(before, after, today * 24, role, user)
}

fn retitle(edit state: State) {
  _ = state.works.update("0", work => {
    work.plan.title = "Crane"
    work.revision += 1
  })
}

fn retitle_notice(edit state: State) {
  _ = state.notices.update(("0", "0"), notice => notice.work.title = "Crane")
}

fn clear_notice(edit state: State) {
  _ = state.notices.update(("0", "0"), it => it.warnings.clear())
}

fn receive_notice(edit state: State) {
  _ = state.notices.update(("0", "0"), it => it.receive(1, hour(-1)))
}

test "only managers change anything but their own receipts" {
  rule = "only managers change anything but their own receipts"
  expect rule_broken_by(0, 0, state => state.parcels.remove("p0")) == rule
  expect rule_broken_by(0, 0, state => state.inviters.put("0", "1")) == rule
  expect rule_broken_by(0, 0, retitle) == rule
  expect rule_broken_by(0, 0, clear_notice) == rule
  expect rule_broken_by(0, 0, "0", retitle_notice) == rule
  expect rule_broken_by(0, 0, "1", receive_notice) == rule
  expect rule_broken_by(0, 0, "0", receive_notice) is none
}

fn add_row(edit state: State, how: How, recorded_by: Str) {
  receipt = Receipt { version: 2, how, at: hour(0), note: none, recorded_by, recorded_at: hour(0) }
  state.receipts.insert(("0", "0", 1), receipt)
}

test "only its reader acknowledges a notice, and managers record the rest" {
  rule = "only its reader acknowledges a notice, and managers record the rest"
  expect rule_broken_by(0, 0, "0", state => add_row(edit state, :inbox, "0")) is none
  expect rule_broken_by(0, 1, "1", state => add_row(edit state, :letter, "1")) is none
  expect rule_broken_by(0, each(0, 1), "1", state => add_row(edit state, :inbox, "1")) == rule
  expect rule_broken_by(0, 0, "0", state => add_row(edit state, :letter, "0")) == rule
  expect rule_broken_by(0, 1, "1", state => add_row(edit state, :letter, "2")) == rule
}

test "a receipt is never changed or removed" {
  rule = "a receipt is never changed or removed"
  expect rule_broken_by(0, 1, "0", state => state.receipts.remove(("0", "0", 0))) == rule
  expect rule_broken_by(0, 1, "0", state => {
    _ = state.receipts.update(("0", "0", 0), receipt => receipt.note = "Ignore this")
  }) == rule
}

test "a notice is never removed" {
  expect rule_broken_by(0, state => state.notices.remove(("0", "0"))) == "a notice is never removed"
}

test "a late warning stays on record once the work has begun" {
  expect rule_broken_by(0, clear_notice) is none
  expect rule_broken_by(1, clear_notice) == "a late warning stays on record once the work has begun"
}

test "it may take a new id, but only with its dates" {
  rule = "a late warning stays on record once the work has begun"
  expect rule_broken_by(1, state => state.rename_parcel("p0", "p1", hour(24))) is none
  expect rule_broken_by(1, state => {
    state.rename_parcel("p0", "p1", hour(24))
    _ = state.notices.update(("0", "0"), it => it.warnings["p1"].warned_at -= 1h)
  }) == rule
}

test "work is never removed, and only changes while it's open" {
  rule = "work is never removed, and only changes while it's open"
  expect rule_broken_by(4, retitle) is none
  expect rule_broken_by(5, retitle) == rule
  expect rule_broken_by(0, state => state.works.remove("0")) == rule
}

test "each change to work raises its revision" {
  expect rule_broken_by(0, retitle) is none
  expect rule_broken_by(0, state => {
    retitle(edit state)
    _ = state.works.update("0", work => work.revision = each(0, 1))
  }) == "each change to work raises its revision"
}

fn set_days(edit state: State, starts: Int, ends: Int) {
  _ = state.works.update("0", work => {
    work.plan = Plan { ..work.plan, starts_at: hour(starts * 24), ends_at: hour(ends * 24) }
    work.revision += 1
  })
}

test "a change that closes work leaves its start as it was" {
  rule = "a change that closes work leaves its start as it was"
  expect rule_broken_by(3, state => set_days(edit state, 1, each(2, 3))) is none
  expect rule_broken_by(3, state => set_days(edit state, each(0, 2), 4)) is none
  expect rule_broken_by(3, state => set_days(edit state, each(0, 2), each(2, 3))) == rule
}

test "what a notice says only changes while its work is open" {
  expect rule_broken_by(4, retitle_notice) is none
  expect rule_broken_by(5, retitle_notice)
    == "what a notice says only changes while its work is open"
  expect rule_broken_by(5, receive_notice) is none
}
