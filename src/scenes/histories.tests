// Plays the model's histories through the routes, and compares every list with the model.
import json
import server/scenarios { Reply, TestClient, day, wait }
import /src/main { with_server }
import /src/model {
  Age, Days, Errand, Job, LateEntry, Model, Person, Plot, PlotNumber, ReceiptStatus, Shift,
  ShownNotice, ShownParcel, ShownReceipt, Site, Step, among_corrections, among_receipts,
  among_renames, covering_site, edge_site, history,
}
import ./api {
  acknowledge, announce, cancel, crash_and_restart, edit_work, joined, log_in, receipt, record,
  rename, upload,
}
import ./bodies { Dig, Land, Spot, moment }

with scenarios

// The model's hour 0 is the one that a scene begins in.
fn hour(number: Int) -> Moment { moment("2027-03-01T09:00:00Z") + 1h * number }

fn hour_at(reply: Reply, field: Str) -> Int {
  (moment(reply.text_at(field)) - hour(0)).seconds().floor_div(3_600)
}

const landholders: List<Text> = ["ann", "bob", "cy"]

fn land_for(id: Int, plot: Plot) -> Land {
  tenants: List<Text> = if plot.tenant is some(tenant) { [landholders[tenant]] } else { [] }
  Land {
    id: "p{id}",
    outline: plot.outline(),
    owners: [landholders[plot.owner]],
    tenants,
    notice_distance: plot.notice_distance(),
    warning_days: plot.days,
  }
}

fn dig_for(job: Job, revision: Int? = none) -> Dig {
  points = job.site.points()
  place: Spot = match job.site.form {
    :point => :point(points[0])
    :path => :path(points)
    :area => :area(points)
  }

  Dig { place, starts: "{hour(job.starts)}", ends: "{hour(job.ends)}", revision }
}

// `model` has yet to take this step. `ids` has the id of each of its jobs.
fn play(
  admin: TestClient,
  clients: [TestClient],
  step: Step,
  model: Model,
  edit ids: List<Text>,
) -> Int {
  match step {
    :upload(id, plot, other_id, other) => {
      var plots = Map.of_pairs([(Int(id), plot)])
      if other is some(second) { plots[other_id] = second }
      upload(admin, plots.map(land_for)).status()
    }
    :remove(id) => admin.delete("/parcels/p{id}").status()
    :rename(from, to) => rename(admin, "p{from}", "p{to}").status()
    :announce(_, _) => {
      reply = announce(admin, dig_for(model.job_in(step)))
      ids.push(reply.text_at("id"))
      reply.status()
    }
    :move(job, _, _) | :reschedule(job, _) | :shift(job, _) | :shorten(job, _) => {
      dig = dig_for(model.job_in(step), model.revision_in(step))
      edit_work(admin, ids.get(job) else "unknown", dig).status()
    }
    :cancel(job) => cancel(admin, ids.get(job) else "unknown").status()
    :acknowledge(_, _, _) | :record(_) => {
      ((job, person), ShownReceipt { version, how, at: when }) =
        model.receipt_in(step) else panic("it has one")
      id = ids.get(job) else "unknown"
      if how == "inbox" { return acknowledge(clients[person], id, version).status() }
      record(admin, id, [receipt(landholders[person], version, how, hour(when))]).status()
    }
    :wait(days) => {
      wait(day * days)
      admin.get("/healthz").status()
    }
  }
}

fn status_for(step: Step, model: Model) -> Int {
  match step {
    :upload(_, _, _, _) | :wait(_) => 200
    :remove(id) => if model.plots.has(id) { 204 } else { 404 }
    :rename(from, _) if not model.plots.has(from) => 404
    :rename(_, _) => if model.refuses(step) { 409 } else { 200 }
    :announce(_, _) => 201
    :acknowledge(job, person, _) if not model.notices.has((job, person)) => 404
    :record(errand) if errand.job >= model.jobs.size => 404
    :acknowledge(_, _, _) | :record(_) => if model.refuses(step) { 400 } else { 200 }
    :move(job, _, _) | :reschedule(job, _) | :shift(job, _) | :shorten(job, _) | :cancel(job) => {
      if job >= model.jobs.size { return 404 }
      if not model.is_open(job) or model.is_stale(step) { return 409 }
      if model.refuses(step) { 400 } else { 200 }
    }
  }
}

// Reads the notice at this path in a reply, without its late warnings.
fn notice_at(reply: Reply, notice: Str) -> ShownNotice {
  var parcels = Map<Text, ShownParcel>()
  for i in 0..reply.int_at("{notice}.parcels.size") {
    line = "{notice}.parcels.{i}"
    parcels[reply.text_at("{line}.id")] = ShownParcel {
      holding: reply.text_at("{line}.holding"),
      millimeters: reply.json_at("{line}.distance").replace(".", "").to_int()
        else panic("that's a number"),
      days: reply.int_at("{line}.warning_days"),
      warned: hour_at(reply, "{line}.warned_at"),
    }
  }

  ShownNotice {
    status: reply.text_at("{notice}.status"),
    revision: reply.int_at("{notice}.revision"),
    version: reply.int_at("{notice}.version"),
    starts: hour_at(reply, "{notice}.starts_at"),
    sent: hour_at(reply, "{notice}.sent_at"),
    updated: hour_at(reply, "{notice}.updated_at"),
    parcels,
    late: [],
  }
}

fn number_in(names: [Text], name: Str) -> Int { names.find(name) else panic("that's one of them") }

// Reads one of the managers' lists of notices.
fn deliveries(reply: Reply, ids: [Text]) -> Map<(Int, Int), ShownNotice> {
  var found = Map<(Int, Int), ShownNotice>()
  for i in 0..reply.int_at("items.size") {
    var told = notice_at(reply, "items.{i}.notice")
    for j in 0..reply.int_at("items.{i}.late.size") {
      item = "items.{i}.late.{j}"
      (days, starts) = (reply.int_at("{item}.warning_days"), hour_at(reply, "{item}.starts_at"))
      expect hour_at(reply, "{item}.due_at") == starts - days * 24
      told.late.push(LateEntry {
        parcel: reply.text_at("{item}.parcel"),
        days,
        warned: hour_at(reply, "{item}.warned_at"),
        starts,
      })
    }

    told.late.sort()
    job = number_in(ids, reply.text_at("items.{i}.notice.work"))
    expect found.put((job, number_in(landholders, reply.text_at("items.{i}.person"))), told) is none
  }

  found
}

// Reads what the receipts come to, from an item in one of the managers' lists.
fn receipt_status_at(reply: Reply, item: Str, is_unreached: Bool) -> ReceiptStatus {
  receipts = List.filled_by(reply.int_at("{item}.receipts.size"), i => ShownReceipt {
    version: reply.int_at("{item}.receipts.{i}.version"),
    how: reply.text_at("{item}.receipts.{i}.how"),
    at: hour_at(reply, "{item}.receipts.{i}.at"),
  })

  var received = Map<Text, Int?>()
  for i in 0..reply.int_at("{item}.notice.parcels.size") {
    line = "{item}.notice.parcels.{i}"
    is_null = reply.json_at("{line}.received_at") == "null"
    received[reply.text_at("{line}.id")] = if is_null {
      none
    } else {
      some(hour_at(reply, "{line}.received_at"))
    }
  }

  ReceiptStatus {
    receipts,
    is_received: reply.json_at("{item}.notice.is_received") == "true",
    is_unreached,
    received,
    late: json.decode<List<Text>>(reply.json_at("{item}.received_late")),
    due: hour_at(reply, "{item}.due_at"),
  }
}

fn expect_receipts_shown(admin: TestClient, model: Model, ids: [Text]) {
  var to_chase = Set<(Int, Int)>()
  for job, id in ids {
    unreached = deliveries(admin.get("/unreached?work={id}"), ids).keys()
    expect unreached.map(key => model.receipt_status(key.0, key.1).due).is_sorted()
    expect admin.get("/works/{id}").int_at("people_unreached") == unreached.size
    to_chase.extend(unreached.filter(key => model.now < model.ends_shown(key)))

    all = admin.get("/works/{id}/notices")
    for i, key in deliveries(all, ids).keys() {
      expect receipt_status_at(all, "items.{i}", unreached.has(key))
        == model.receipt_status(job, key.1)
    }
  }

  listed = deliveries(admin.get("/unreached?limit=200"), ids).keys()
  expect Set.of(listed) == to_chase
    and listed.map(key => model.receipt_status(key.0, key.1).due).is_sorted()
}

fn expect_managers_see(admin: TestClient, model: Model, ids: [Text]) {
  late_ones = Map.of_pairs(model.notices.filter_map((key, told) => if told.late.is_empty() {
    none
  } else {
    some((key, told))
  }))

  expect deliveries(admin.get("/late-notices?limit=200"), ids) == late_ones
  for job, id in ids {
    var all = copy model.notices, overdue = copy late_ones
    all.retain((key, _) => key.0 == job)
    overdue.retain((key, _) => key.0 == job)
    expect deliveries(admin.get("/works/{id}/notices"), ids) == all
    expect deliveries(admin.get("/late-notices?work={id}"), ids) == overdue
    work = admin.get("/works/{id}")
    expect work.int_at("people_told") == all.size
      and work.int_at("people_told_late") == overdue.size
  }

  expect_receipts_shown(admin, model, ids)
}

fn expect_inbox(client: TestClient, person: Int, model: Model, ids: [Text]) {
  reply = client.get("/inbox")
  shown = List.filled_by(reply.int_at("items.size"), i => {
    (number_in(ids, reply.text_at("items.{i}.work")), notice_at(reply, "items.{i}"))
  })

  expect shown.map(((_, told)) => -told.updated).is_sorted()
  own = model.notices.filter_map(((job, reader), told) => if reader == person {
    some((job, ShownNotice { ..told, late: [] }))
  } else {
    none
  })

  expect shown.sorted_by(((job, _)) => job) == own.sorted_by(((job, _)) => job)
}

fn expect_same_through_routes(is_early: Bool, steps: [Step]) {
  with_server(() => {
    var admin = log_in("admin")
    var clients = landholders.map(name => joined(admin, name))

    // Requests take a little time, so a start can't be exactly on a deadline here.
    var model = Model { offset: if is_early { -1 } else { 1 } }, ids = List<Text>()
    for step in steps {
      wait(1ms)
      model.tick += 1
      expect play(admin, clients, step, model, edit ids) == status_for(step, model)
      model.apply(step)

      // A long history outlasts a session.
      if step is :wait(_) {
        admin = log_in("admin")
        clients = landholders.map(name => log_in(name))
      }

      expect_managers_see(admin, model, ids)
      for person, client in clients { expect_inbox(client, person, model, ids) }
    }

    crash_and_restart()
    expect_managers_see(admin, model, ids)
  })
}

test "after any history, the routes show what a plain model gives" (
  is_early: Bool,
  plots: [Plot; 2],
  site: Site,
  steps: [Step; 16],
) {
  set_time_limit(120s)
  expect_same_through_routes(is_early, history(plots, site, steps))
}

test "the routes match the model when a parcel is warned late twice in one hour, and then renamed" {
  plot = Plot { slot: 0, owner: 0, tenant: none, reach: 0, days: 0 }
  steps: List<Step> = [
    :reschedule(0, 1),
    :shift(0, -1),
    :remove(0),
    :upload(0, plot, 0, none),
    :rename(0, 2),
  ]
  expect_same_through_routes(false, history([plot, plot], edge_site, steps))
}

test "the routes match the model when receipts come between the changes" (
  is_early: Bool,
  plots: [Plot; 2],
  rounds: [(Step, Age?, Errand); 5],
) {
  set_time_limit(120s)
  expect_same_through_routes(is_early, history(plots, covering_site, among_receipts(rounds)))
}

test "the routes match the model when parcels take each other's ids" (
  is_early: Bool,
  rounds: [(Step, PlotNumber?, PlotNumber, PlotNumber); 5],
) {
  set_time_limit(120s)
  expect_same_through_routes(is_early, among_renames(rounds))
}

test "the routes match the model when the start and the leases are corrected again and again" (
  is_early: Bool,
  rounds: [(Shift, PlotNumber, Days, Person?, PlotNumber?); 4],
) {
  set_time_limit(120s)
  expect_same_through_routes(is_early, among_corrections(rounds))
}
