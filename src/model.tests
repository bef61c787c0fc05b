// A plain model of the notices, from the words of NOTES.md. It shares no code with the server, and
// works every notice out afresh after each step. Lengths are in meters unless they say otherwise,
// and times are hours since the history began.
//
// Its names differ from the server's, since tests use both. A `Plot` is a parcel, a `Job` is a
// piece of work, and a `Site` is a job's place.

// There are few people, parcels and jobs, so that random steps often name the same one.
pub type Person = Int where 0 <= it <= 2
pub type PlotNumber = Int where 0 <= it <= 2
pub type JobNumber = Int where 0 <= it <= 2

pub type Days = Int where 0 <= it <= 4
pub type FewDays = Int where 0 <= it <= 2

// Every shape is an upright rectangle, which may have no height or width.
data Rectangle { left: Int, bottom: Int, width: Int, height: Int }

fn Rectangle.corners(self) -> List<(Int, Int)> {
  (right, top) = (@left + @width, @bottom + @height)
  [(@left, @bottom), (right, @bottom), (right, top), (@left, top)]
}

fn Rectangle.millimeters_to(self, other: Rectangle) -> Int {
  dx = max(max(@left - other.left - other.width, other.left - @left - @width), 0)
  dy = max(max(@bottom - other.bottom - other.height, other.bottom - @bottom - @height), 0)
  squared = (dx * dx + dy * dy) * 1_000_000
  if squared == 0 { 0 } else { (squared - 1).isqrt() + 1 }
}

// Plots are 10 m squares in a row.
pub type Slot = Int where 0 <= it <= 4

// A notice distance, in steps of 5 m.
pub type ReachSteps = Int where 0 <= it <= 4

// `days` is its lease's warning period.
pub data Plot { slot: Slot, owner: Person, tenant: Person?, reach: ReachSteps, days: Days }

fn Plot.ground(self) -> Rectangle {
  Rectangle { left: @slot * 10, bottom: -5, width: 10, height: 10 }
}

pub fn Plot.outline(self) -> List<(Int, Int)> { @ground().corners() }
pub fn Plot.notice_distance(self) -> Int { @reach * 5 }

pub type Form = point | path | area
pub type Column = Int where 0 <= it <= 12
pub type Row = Int where 0 <= it <= 2
pub type SiteSize = Int where 0 <= it <= 2

// Work may be inside a parcel, across it, around it, beside it or off its corner.
pub data Site { form: Form, column: Column, row: Row, size: SiteSize }

fn Site.ground(self) -> Rectangle {
  length = [3, 14, 25][@size]
  Rectangle {
    left: @column * 5,
    bottom: [0, -8, 9][@row],
    width: if @form is :point { 0 } else { length },
    height: if @form is :area { length } else { 0 },
  }
}

pub fn Site.points(self) -> List<(Int, Int)> {
  corners = @ground().corners()
  corners[..[1, 2, 4][Int(@form)]]
}

pub data Job { site: Site, starts: Int, ends: Int, revision: Int = 1, is_canceled: Bool = false }

// In quarters of a day.
pub type Shift = Int where -5 <= it <= 2

// How many versions before the latest a receipt is for, or how many revisions an edit is behind.
pub type Age = Int where -1 <= it <= 3

// A letter or a visit. Its `day` is 0 for 12 hours from now, and 1 for 12 hours ago, and so on.
pub data Errand { job: JobNumber, person: Person, age: Age, day: FewDays, is_visit: Bool }

pub type Step =
  | upload(PlotNumber, Plot, PlotNumber, Plot?)
  | remove(PlotNumber)
  | rename(PlotNumber, PlotNumber)
  | announce(Site, Days)
  | move(JobNumber, Site, Age?)
  | reschedule(JobNumber, Days)
  | shift(JobNumber, Shift)
  | shorten(JobNumber, Shift)
  | cancel(JobNumber)
  | acknowledge(JobNumber, Person, Age)
  | record(Errand)
  | wait(FewDays)

// A parcel in a notice. `warned` is the date of its warning.
pub data ShownParcel { holding: Text, millimeters: Int, days: Int, warned: Int }

// A warning that was late for this start and this lease, as the managers are shown it.
pub data LateEntry { parcel: Text, days: Int, warned: Int, starts: Int }
pub LateEntry is Ordered

fn LateEntry.due(self) -> Int { @starts - @days * 24 }

// Its late entries are sorted.
pub data ShownNotice {
  status: Text,
  revision: Int,
  version: Int,
  starts: Int,
  sent: Int,
  updated: Int,
  parcels: Map<Text, ShownParcel>,
  late: List<LateEntry>,
}

// When a warning was dated, by which version, and every start that its notice has shown since.
pub data Dating { at: Int, tick: Int, version: Int, starts: List<Int> }

// A late entry that may be outdone by a worse one, and the tick at which its warning was dated.
pub data LateRecord { late: LateEntry, tick: Int }

// One entry for each warning: the one that's most late, and of equals, has the earliest start.
fn entries(records: [LateRecord]) -> List<LateEntry> {
  records.filter_map(LateRecord { late, tick } => {
    is_outdone = records.any(other => {
      (other.late.parcel, other.late.warned, other.tick) == (late.parcel, late.warned, tick)
        and (other.late.due(), other.late.starts) < (late.due(), late.starts)
    })

    if is_outdone { none } else { some(late) }
  })
}

pub data SentVersion { at: Int, ends: Int, is_news: Bool }

pub data ShownReceipt { version: Int, how: Text, at: Int }

// What a notice's receipts come to. `received` has when each parcel's warning arrived, and `late`
// has the parcels for which that's past the deadline.
pub data ReceiptStatus {
  receipts: List<ShownReceipt>,
  is_received: Bool,
  is_unreached: Bool,
  received: Map<Text, Int?>,
  late: List<Text>,
  due: Int,
}

// Time passes in whole days, and work starts and ends `offset` hours into a day, or a quarter of
// one. Each key is a job and a person, and in `datings` then a plot.
pub data Model {
  offset: Int,
  now: Int = 0,
  // It's raised when a little time passes, so that two warnings in one hour are told apart.
  tick: Int = 0,
  plots: Map<Int, Plot> = Map(),
  jobs: List<Job> = [],
  notices: Map<(Int, Int), ShownNotice> = Map(),
  datings: Map<(Int, Int, Int), Dating> = Map(),
  late_records: Map<(Int, Int), Set<LateRecord>> = Map(),
  // The records that no change can clear, since their start had passed.
  kept_records: Map<(Int, Int), Set<LateRecord>> = Map(),
  // Late warnings whose id has gone to another parcel. They're in neither of those.
  set_aside: Map<(Int, Int), List<LateEntry>> = Map(),
  versions: Map<(Int, Int), List<SentVersion>> = Map(),
  receipts: Map<(Int, Int), List<ShownReceipt>> = Map(),
}

pub fn Model.is_open(self, job: Int) -> Bool {
  @jobs.get(job) is some(it) and not it.is_canceled and @now < it.ends
}

// The work and person that this step brings a receipt for, and that receipt.
pub fn Model.receipt_in(self, step: Step) -> ((Int, Int), ShownReceipt)? {
  (key, age, how, at) = match step {
    :acknowledge(job, person, age) => ((Int(job), Int(person)), age, "inbox", @now)
    :record(Errand { job, person, age, day, is_visit }) => {
      (
        (Int(job), Int(person)),
        age,
        if is_visit { "visit" } else { "letter" },
        @now + 12 - day * 24,
      )
    }
    else => return none
  }

  (key, ShownReceipt { version: (@notices.get(key)?.version else 1) - age, how, at })
}

// The work as this step would have it. An edit of unknown work is made from the first.
pub fn Model.job_in(self, step: Step) -> Job {
  if step is :announce(site, days) {
    starts = @now + days * 24 + @offset
    return Job { site, starts, ends: starts + 72 }
  }

  var job = copy @jobs.get(job_edited_by(step) else panic("it has no plan")) else @jobs[0]
  match step {
    :move(_, site, _) => job.site = site
    :reschedule(_, days) => {
      job.starts = @now + (days - 1) * 24 + @offset
      job.ends = job.starts + days * 24
    }
    :shift(_, quarters) => {
      job.starts += quarters * 6
      job.ends += quarters * 6
    }
    :shorten(_, quarters) => job.ends = max(job.ends - quarters * 6, job.starts)
    else => panic("that's no edit")
  }

  job
}

// The revision that this step says that it edited, if it names one.
pub fn Model.revision_in(self, step: Step) -> Int? {
  :move(_, _, some(age)) = step else return none
  @job_in(step).revision - age
}

pub fn Model.is_stale(self, step: Step) -> Bool {
  @revision_in(step) is some(named) and named != @job_in(step).revision
}

fn job_edited_by(step: Step) -> Int? {
  match step {
    :move(job, _, _) | :reschedule(job, _) | :shift(job, _) | :shorten(job, _) => job
    else => none
  }
}

pub fn Model.receipt_status(self, job: Int, person: Int) -> ReceiptStatus {
  told = @notices[(job, person)]
  receipts = copy @receipts.get((job, person)) else []
  var received = Map<Text, Int?>(), late = List<Text>(), due = told.starts
  for id in 0..3 {
    line = told.parcels.get("p{id}") else continue
    dated_by = @datings[(job, person, id)].version
    first = receipts.filter(receipt => receipt.version >= dated_by).map(receipt => receipt.at).min()
    received["p{id}"] = first
    due = min(due, told.starts - line.days * 24)
    if (first else @now) > told.starts - line.days * 24 { late.push("p{id}") }
  }

  is_received = receipts.any(receipt => receipt.version >= @news(job, person))
  has_nothing_to_take_back = told.parcels.is_empty() and receipts.is_empty()
  is_unreached = not is_received and not has_nothing_to_take_back
  ReceiptStatus { receipts, is_received, is_unreached, received, late, due }
}

pub fn Model.refuses(self, step: Step) -> Bool {
  if @receipt_in(step) is some((key, receipt)) {
    versions = @versions.get(key) else return true
    return not (versions.get(receipt.version - 1) is some(sent) and sent.at <= receipt.at <= @now)
  }

  if step is :rename(from, to) { return not @plots.has(from) or to != from and @plots.has(to) }
  if step is :cancel(job) { return not @is_open(job) }
  job = job_edited_by(step) else return false
  sent = @job_in(step)
  not @is_open(job) or @is_stale(step) or sent.ends <= @now and sent.starts != @jobs[job].starts
}

// The latest version of that notice that was news.
pub fn Model.news(self, job: Int, person: Int) -> Int {
  1 + (@versions[(job, person)].find_last_where(sent => sent.is_news) else panic("the first is"))
}

pub fn Model.ends_shown(self, key: (Int, Int)) -> Int {
  @versions[key].last()?.ends else panic("it's been sent")
}

// Works out one person's notice afresh, and sends it if there's anything new in it.
fn Model.reconsider(edit self, job: Int, person: Int) {
  Job { starts, ends, revision, is_canceled, .. } = copy @jobs[job]
  before = copy @notices.get((job, person))
  version = (before?.version else 0) + 1
  distances = @measure(job, person)
  @date_warnings(job, person, distances.keys(), version)
  parcels = @shown_parcels(job, person, distances)

  if parcels.is_empty() and before?.status != "affected" { return }
  if before is some(told) and told.revision == revision and told.parcels == parcels { return }
  status = if is_canceled {
    "canceled"
  } else if parcels.is_empty() {
    "no_longer_affected"
  } else {
    "affected"
  }

  late = @record_lateness(job, person, distances.keys())
  sent = before?.sent else @now
  notice = ShownNotice { status, revision, version, starts, sent, updated: @now, parcels, late }
  is_news = @is_news(job, person, notice)
  @versions.get_or_insert((job, person), []).push(SentVersion { at: @now, ends, is_news })
  @notices[(job, person)] = notice
}

// The distance in millimeters to each plot of theirs that the job affects.
fn Model.measure(self, job: Int, person: Int) -> Map<Int, Int> {
  var distances = Map<Int, Int>()
  if @jobs[job].is_canceled { return distances }
  for id, plot in @plots {
    is_theirs = plot.owner == person or plot.tenant == person
    millimeters = @jobs[job].site.ground().millimeters_to(plot.ground())
    if is_theirs and millimeters <= plot.notice_distance() * 1_000 { distances[id] = millimeters }
  }

  distances
}

// Shows the job's start under each affected plot's warning, and forgets the other plots' warnings.
fn Model.date_warnings(edit self, job: Int, person: Int, affected: [Int], version: Int) {
  starts = @jobs[job].starts
  for id in 0..3 {
    key = (job, person, id)
    if not affected.has(id) {
      _ = @datings.swap_remove(key)
      continue
    }

    stands = @datings.get(key) is some(dating) and dating.starts.all(shown => starts >= shown - 24)
    if not stands {
      @datings[key] = Dating { at: @now, tick: @tick, version, starts: [] }
    }

    @datings[key].starts.push(starts)
  }
}

fn Model.shown_parcels(
  self,
  job: Int,
  person: Int,
  distances: Map<Int, Int>,
) -> Map<Text, ShownParcel> {
  var parcels = Map<Text, ShownParcel>()
  for id, millimeters in distances {
    holding = if @plots[id].owner == person { "owner" } else { "tenant" }
    warned = @datings[(job, person, id)].at
    parcels["p{id}"] = ShownParcel { holding, millimeters, days: @plots[id].days, warned }
  }

  parcels
}

// Adds the warnings that are late now to those that are kept, and returns the notice's entries.
fn Model.record_lateness(edit self, job: Int, person: Int, affected: [Int]) -> List<LateEntry> {
  starts = @jobs[job].starts
  var records = copy @kept_records.get((job, person)) else Set()
  for id in affected {
    Dating { at: warned, tick, .. } = @datings[(job, person, id)]
    days = @plots[id].days
    if starts - warned < days * 24 {
      records.add(LateRecord { late: LateEntry { parcel: "p{id}", days, warned, starts }, tick })
    }
  }

  @late_records[(job, person)] = records
  (entries(records.keys()) + (@set_aside.get((job, person)) else [])).sorted()
}

// `next` is about to take the place of their notice.
fn Model.is_news(self, job: Int, person: Int, next: ShownNotice) -> Bool {
  before = @notices.get((job, person)) else return true
  is_warned_afresh = @datings.any((key, dating) => {
    (key.0, key.1) == (job, person) and dating.version == next.version
  })

  is_nearer = next.parcels.any((id, parcel) => {
    before.parcels.get(id) is some(was) and parcel.millimeters < was.millimeters
  })

  since_last_news = @versions[(job, person)][@news(job, person) - 1..]
  is_put_back = since_last_news.any(shown => @jobs[job].ends > shown.ends + 24)
  before.status != next.status or is_warned_afresh or is_nearer or is_put_back
}

// The warning goes with its parcel, and so does any record of its being late.
fn Model.carry_warning(edit self, job: Int, person: Int, from: Int, to: Int) {
  warned = @datings.swap_remove((job, person, from)) else return
  @datings[(job, person, to)] = warned
  edit record = @kept_records.get((job, person)) else return
  for late in entries(record.keys()) {
    if late.parcel == "p{to}" { @set_aside.get_or_insert((job, person), []).push(late) }
  }

  record = Set.of(record.filter_map(LateRecord { late, tick } => {
    if late.parcel == "p{to}" { return none }
    is_carried = late.parcel == "p{from}" and (late.warned, tick) == (warned.at, warned.tick)
    some(LateRecord {
      late: if is_carried { LateEntry { ..late, parcel: "p{to}" } } else { late },
      tick,
    })
  }))
}

pub fn Model.apply(edit self, step: Step) {
  if @refuses(step) { return }
  if @receipt_in(step) is some((key, receipt)) {
    edit receipts = @receipts.get_or_insert(key, [])
    is_repeat = receipts.any(
      it => it == receipt
        or receipt.how == "inbox" and ShownReceipt { ..it, at: receipt.at } == receipt
    )
    if not is_repeat { receipts.push(receipt) }
    return
  }

  for key, told in @notices {
    if told.starts <= @now { @kept_records[key] = @late_records[key] }
  }

  was = copy @jobs
  var open = List.filled_by(@jobs.size, job => job).filter(job => @is_open(job))
  match step {
    :upload(id, plot, other_id, other) => {
      @plots[id] = plot
      if other is some(second) { @plots[other_id] = second }
    }
    :remove(id) => _ = @plots.swap_remove(id)
    :rename(from, to) => {
      if from == to { return }
      @plots[to] = @plots.swap_remove(from) else panic("it would have been refused")
      for job in open {
        for person in 0..3 { @carry_warning(job, person, from, to) }
      }
    }
    :announce(_, _) => {
      open.push(@jobs.size)
      @jobs.push(@job_in(step))
    }
    :move(job, _, _) | :reschedule(job, _) | :shift(job, _) | :shorten(job, _) =>
      @jobs[job] = @job_in(step)
    :cancel(job) => @jobs[job].is_canceled = true
    :acknowledge(_, _, _) | :record(_) => {}
    :wait(days) => @now += days * 24
  }

  for job in open {
    if was.get(job) is some(earlier) and not earlier.has_plan_of(@jobs[job]) {
      @jobs[job].revision += 1
    }

    for person in 0..3 { @reconsider(job, person) }
  }
}

fn Job.has_plan_of(self, other: Job) -> Bool {
  @site.points() == other.site.points() and Job { ..self, site: other.site } == other
}

// An area that covers the plots in slots 1 and 2, and is near the rest.
pub const covering_site = Site { form: :area, column: 2, row: 1, size: 2 }
const covered_plot = Plot { slot: 1, owner: 0, tenant: 1, reach: 4, days: 3 }

// A point on the edge of the plot in slot 0.
pub const edge_site = Site { form: :point, column: 0, row: 0, size: 0 }

// Begins with two parcels and some work, so that the steps have something to change.
pub fn history(plots: [Plot; 2], site: Site, steps: [Step]) -> List<Step> {
  [Step.upload(0, plots[0], 1, plots[1]), Step.announce(site, 2)][..] + steps
}

// Random steps seldom bring a good receipt, so here each is followed by some for the first work.
pub fn among_receipts(rounds: [(Step, Age?, Errand)]) -> List<Step> {
  var steps: List<Step> = [:reschedule(0, 4), :shorten(0, -5)]
  for (step, age, errand) in rounds {
    steps.push(step)
    if errand.is_visit { steps.push(:wait(1)) }
    if age is some(it) { steps.push(:acknowledge(0, errand.person, it)) }
    steps.push(:record(Errand { ..errand, job: 0 }))
  }

  steps
}

// Random steps seldom rename a parcel that's listed. Here three parcels are warned late for work
// that covers them, and one may be deleted, so that each step can be followed by renames.
pub fn among_renames(rounds: [(Step, PlotNumber?, PlotNumber, PlotNumber)]) -> List<Step> {
  var steps =
    history([covered_plot; 2], covering_site, [:upload(2, covered_plot, 2, none), :shorten(0, -5)])
  for at, (step, deleted, from, to) in rounds {
    steps.extend([step, :wait(if at < 3 { 1 } else { 0 })])
    if deleted is some(id) and id == to { steps.push(:remove(id)) }

    // Any person and age will do for the acknowledgment, so it uses these numbers again.
    steps.extend([:rename(from, to), :acknowledge(0, from, to)])
  }

  steps
}

// Random steps seldom change one late warning many times. Here, from when the work begins, each
// round shifts its start, gives a parcel a new lease or tenant, and may pass its id to another.
pub fn among_corrections(rounds: [(Shift, PlotNumber, Days, Person?, PlotNumber?)]) -> List<Step> {
  var steps = history([covered_plot; 2], covering_site, [:wait(2)])
  for (shift, id, days, tenant, taker) in rounds {
    steps.extend([
      :shift(0, shift),
      :shorten(0, shift),
      :upload(id, Plot { ..covered_plot, days, tenant }, id, none),
    ])
    if taker is some(other) and other != id { steps.extend([:remove(id), :rename(other, id)]) }
  }

  steps
}
