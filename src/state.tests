// Plays generated histories against a plain model, and breaks each stored rule on purpose.
import ./geometry { Point }
import ./parcel { Lease }
import ./shape { Shape }

type One = Int where 0 <= it <= 2
type Few = Int where 0 <= it <= 4

// A world of one dimension, in which a parcel covers 10 to the right of `slot * 10`.
data Plot { slot: Few, owner: One, tenant: One?, reach: Few, days: Few }
data Job { x: Int, starts: Int, ends: Int, is_canceled: Bool = false }

type Step =
  | upload(One, Plot, One, Plot?)
  | remove(One)
  | announce(Few, Few)
  | move(One, Few)
  | reschedule(One, Few)
  | cancel(One)
  | wait(One)

// Works every notice out afresh after each step, from the words of NOTES.md. Its keys begin with
// the work and the person.
data Model {
  today: Int = 0,
  plots: Map<Int, Plot> = Map(),
  jobs: List<Job> = [],
  told: Set<(Int, Int)> = Set(),
  warned_on: Map<(Int, Int, Int), Int> = Map(),
  late: Set<(Int, Int, Int)> = Set(),
  late_for_good: Set<(Int, Int, Int)> = Set(),
}

fn Model.is_open(self, job: Int) -> Bool {
  @jobs.get(job) is some(it) and not it.is_canceled and @today < it.ends
}

fn Model.reconsider(edit self, job: Int) {
  Job { x, starts, is_canceled, .. } = copy @jobs[job]
  for person in 0..3 {
    for id in 0..3 {
      key = (job, person, id)
      _ = @late.swap_remove(key)
      if not is_canceled
          and @plots.get(id) is some(plot)
          and (plot.owner == person or plot.tenant == person)
          and plot.slot * 10 - plot.reach * 5 <= x <= plot.slot * 10 + 10 + plot.reach * 5 {
        @told.add((job, person))
        if starts - @warned_on.get_or_insert(key, @today) < plot.days { @late.add(key) }
      } else {
        _ = @warned_on.swap_remove(key)
      }
    }
  }
}

fn Model.apply(edit self, step: Step) {
  for key in @late.keys() {
    if @jobs[key.0].starts <= @today { @late_for_good.add(key) }
  }

  var open = List.filled_by(@jobs.size, job => job).filter(job => @is_open(job))
  match step {
    :upload(id, plot, other_id, other) => {
      @plots[id] = plot
      if other is some(second) { @plots[other_id] = second }
    }
    :remove(id) => _ = @plots.swap_remove(id)
    :announce(spot, days) => {
      open.push(@jobs.size)
      @jobs.push(Job { x: spot * 15, starts: @today + days, ends: @today + days + 3 })
    }
    :move(job, spot) => if open.has(job) { @jobs[job].x = spot * 15 }
    :reschedule(job, days) => if open.has(job) {
      starts = @today + days - 1
      if starts < @jobs[job].starts { @warned_on.retain((key, _) => key.0 != job) }
      @jobs[job].starts = starts
      @jobs[job].ends = starts + days
    }
    :cancel(job) => if open.has(job) { @jobs[job].is_canceled = true }
    :wait(days) => @today += days
  }

  for job in open { @reconsider(job) }
}

fn day(number: Int) -> Moment { Moment.epoch() + 24h * number }
fn parcel_id(number: Int) -> ParcelId { "p{number}" }

fn parcel_for(plot: Plot) -> Parcel {
  x = plot.slot * 10
  corners = [(x, -5), (x + 10, -5), (x + 10, 5), (x, 5)]
  Parcel {
    outline: Shape.area(corners.map(corner => Point { x: corner.0, y: corner.1 })),
    owners: ["{plot.owner}"],
    tenants: if plot.tenant is some(tenant) { ["{tenant}"] } else { [] },
    lease: Lease { notice_distance: plot.reach * 5, warning_days: plot.days },
  }
}

fn plan_for(job: Job) -> Plan {
  place = Shape.point(Point { x: job.x, y: 0 })
  Plan {
    title: "Trench",
    description: "",
    place,
    starts_at: day(job.starts),
    ends_at: day(job.ends),
  }
}

// `model` has already taken this step.
fn State.play(edit self, step: Step, model: Model) {
  now = day(model.today)
  match step {
    :upload(id, plot, other_id, other) => {
      var changes = ParcelChanges.of_pairs([(parcel_id(id), parcel_for(plot))])
      if other is some(second) { changes[parcel_id(other_id)] = parcel_for(second) }
      @change_parcels(changes, now)
    }
    :remove(id) => @change_parcels(ParcelChanges.of_pairs([(parcel_id(id), none)]), now)
    :announce(_, _) =>
      @announce("{model.jobs.size - 1}", plan_for(model.jobs[model.jobs.size - 1]), now)
    :move(job, _) | :reschedule(job, _) =>
      @change_plan("{job}", plan_for(model.jobs.get(job) else return), now)
    :cancel(job) => @cancel("{job}", now)
    :wait(_) => {}
  }
}

fn expect_same(state: State, model: Model) {
  expect state.notices.size() == model.told.size
  for (job, person) in model.told {
    notice = state.notices.get(("{job}", "{person}")) else panic("a notice is missing")
    for id in 0..3 {
      key = (job, person, id)
      expect notice.warnings.get(parcel_id(id))?.warned_at == model.warned_on.get(key).map(day)
      expect notice.late_warnings().any(late => late.parcel == parcel_id(id))
        == (model.late.has(key) or model.late_for_good.has(key))
    }
  }
}

fn broken_rule(before: State, after: State, today: Int, role: Int = manager_role) -> Text? {
  var tx = saved_state.fake_tx("someone", day(today), role)
  saved_state.run_rules(before, after, edit tx)
  tx.broken_rule.map(rule => copy Str(rule.text()))
}

test "after any history, the notices are those that a plain model gives" (
  plots: [Plot; 2],
  steps: [Step; 24],
) {
  var state = State {}, model = Model {}
  for step in [Step.upload(0, plots[0], 1, plots[1]), Step.announce(1, 2)][..] + steps {
    before = copy state
    must_be_refused =
      step is :move(job, _) | :reschedule(job, _) | :cancel(job) and not model.is_open(job)
    model.apply(step)
    state.play(step, model) catch _ { expect must_be_refused }
    expect_same(state, model)
    expect broken_rule(before, state, model.today) is none
  }
}

// Work starts on day 1 and ends on day 5. Person 0 was warned on day 0, which was late.
fn rule_broken_by(today: Int, role: Int = manager_role, change: fn(edit State)) -> Text? {
  var before = State {}
  before.parcels.put("p0", parcel_for(Plot { slot: 0, owner: 0, tenant: none, reach: 0, days: 4 }))
  before.announce("0", plan_for(Job { x: 0, starts: 1, ends: 5 }), day(0))
  var after = copy before
  change(edit after)
  broken_rule(before, after, today, role)
}

fn retitle(edit state: State) {
  _ = state.works.update("0", work => work.plan.title = "Crane")
}

fn retitle_notice(edit state: State) {
  _ = state.notices.update(("0", "0"), notice => notice.work.title = "Crane")
}

fn clear_notice(edit state: State) {
  _ = state.notices.update(("0", "0"), it => it.warnings.clear())
}

test "only managers change anything" {
  rule = "only managers change anything"
  expect rule_broken_by(0, 0, state => state.parcels.remove("p0")) == rule
  expect rule_broken_by(0, 0, state => state.inviters.put("0", "1")) == rule
  expect rule_broken_by(0, 0, retitle) == rule
  expect rule_broken_by(0, 0, clear_notice) == rule
}

test "a notice is never removed" {
  expect rule_broken_by(0, state => state.notices.remove(("0", "0"))) == "a notice is never removed"
}

test "a late warning stays on record once the work has begun" {
  expect rule_broken_by(0, clear_notice) is none
  expect rule_broken_by(1, clear_notice) == "a late warning stays on record once the work has begun"
}

test "work is never removed, and only changes while it's open" {
  rule = "work is never removed, and only changes while it's open"
  expect rule_broken_by(4, retitle) is none
  expect rule_broken_by(5, retitle) == rule
  expect rule_broken_by(0, state => state.works.remove("0")) == rule
}

test "a notice only changes while its work is open" {
  expect rule_broken_by(4, retitle_notice) is none
  expect rule_broken_by(5, retitle_notice) == "a notice only changes while its work is open"
}
