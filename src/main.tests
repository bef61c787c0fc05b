// These tests run the real server on a simulated network, disk and clock.
import json
import tasks
import server/scenarios { Reply, TestClient, day, start, wait }
import ./model {
  Age, Errand, Few, Got, Job, Late, Line, Model, One, Plot, Shift, Site, Slip, Step, Told,
  among_corrections, among_receipts, among_renames, history,
}
import ./scenes/api {
  acknowledge, announce, cancel, crash_and_restart, edit_work, inbox, is_bad_field, joined, late,
  log_in, one_by_one, receipt, record, rename, upload,
}
import ./scenes/bodies { Dig, Land, Spot, between, east, lift, moment, north, square_b, tomorrow }
import ./scenes/farm { Farm, Setting, neighbors, squares, time_at, with_farm }

with scenarios

// A scene begins on 1 March 2027, just after 09:00, with nobody but the admin.
pub fn with_server(scene: fn()) {
  scenarios.run(main, settings: ["ADMIN_NAME=admin", "ADMIN_PASSWORD=admin password"], scene)
}

fn Farm.rename(edit self, on: Str, from: Str, to: Str) {
  @wait_until(on)
  expect rename(@admin, from, to).status() == 200
}

test "a renamed parcel keeps its warning and its receipt, even over a restart" {
  with_farm(neighbors, farm => {
    farm.reach_ann()
    farm.wait_until("04-25T12:00:00")
    (parcel, bobs) = (farm.admin.get("/parcels/north").body, farm.shown("bob", "notice"))
    reply = rename(farm.admin, "north", "12-345")
    expect reply.status() == 200 and reply.body == parcel.replace("north", "12-345")
    for _ in 0..2 {
      expect farm.admin.get("/parcels/12-345").body == reply.body
      expect farm.admin.get("/parcels/north").status() == 404
      expect one_by_one(farm.admin, "/parcels?", "id") == ["12-345", "east"]

      notice = farm.ann.get("/inbox/{farm.work}")
      expect notice.int_at("version") == 2 and notice.int_at("revision") == 1
      expect time_at(notice, "updated_at") == "04-25T12:00:00"
      expect notice.json_at("is_received") == "true"
      expect notice.json_at("parcels.0.distance") == "30.000"
      expect farm.warnings("ann") == ["12-345 owner 04-01T09:00:00"]
      expect farm.received_at("ann") == ["04-02T10:00:00"]
      expect farm.shown("ann", "received_late") == "[]" and late(farm.admin) == []
      expect farm.shown("bob", "notice") == bobs and farm.shown("bob", "notice.version") == "1"
      crash_and_restart()
    }
  })
}

test "a rename leaves its holder unreached, and a receipt for the version before still counts" {
  with_farm(neighbors, farm => {
    farm.reach_ann()
    farm.rename(on: "05-10T09:00:00", "east", "e2")
    expect farm.shown("bob", "notice.version") == "2"
    expect farm.warnings("bob") == ["e2 owner 04-01T09:00:00"] and late(farm.admin) == []
    expect farm.unreached() == ["bob 04-24T07:00:00"]
    expect farm.shown("bob", "received_late") == `["e2"]`

    expect farm.tell_bob(1, "letter", "04-05T12:00:00").status() == 200
    expect farm.shown("bob", "notice.is_received") == "true"
    expect farm.received_at("bob") == ["04-05T12:00:00"]
    expect farm.shown("bob", "received_late") == "[]"
  })
}

test "each holder hears of a rename, and keeps their own warning" {
  with_farm(neighbors, farm => {
    farm.reach_ann()
    farm.upload(on: "04-03T09:00:00", Land { ..east, tenants: ["ann"] })
    farm.rename(on: "04-04T09:00:00", "east", "west")
    expect farm.shown("bob", "notice.version") == "2" and farm.shown("ann", "notice.version") == "3"
    expect farm.warnings("ann") == ["north owner 04-01T09:00:00", "west tenant 04-03T09:00:00"]
    expect farm.received_at("ann") == ["04-02T10:00:00", "null"]
    expect farm.unreached() == ["ann 04-17T07:00:00", "bob 04-24T07:00:00"]
    expect acknowledge(farm.ann, farm.work, 2).status() == 200
    expect farm.unreached() == ["bob 04-24T07:00:00"]
  })
}

test "small moves go on adding up across a rename" {
  with_farm(neighbors, farm => {
    farm.reach_ann()
    farm.change(on: "04-10T09:00:00", between.starting("04-30T11:00:00"))
    farm.rename(on: "04-11T09:00:00", "north", "n2")
    expect farm.unreached() == ["bob 04-23T11:00:00"]
    farm.change(on: "04-12T09:00:00", between.starting("04-30T06:00:00"))
    expect farm.shown("ann", "notice.version") == "4"
    expect farm.warnings("ann") == ["n2 owner 04-12T09:00:00"]
    expect farm.unreached() == ["ann 04-16T06:00:00", "bob 04-23T06:00:00"]
  })
}

test "a parcel that's uploaded under the old id is a different one" {
  with_farm(neighbors, farm => {
    farm.reach_ann()
    farm.rename(on: "04-03T09:00:00", "north", "n2")
    outline: List<(Int, Int)> = [(410, 200), (450, 200), (450, 300), (410, 300)]
    farm.upload(on: "04-20T09:00:00", Land { ..north, outline, tenants: none })
    expect farm.warnings("ann") == ["n2 owner 04-01T09:00:00", "north owner 04-20T09:00:00"]
    expect late(farm.admin) == ["ann north"]
      and farm.shown("ann", "late.0.seconds_late") == "266400"
    farm.rename(on: "04-21T09:00:00", "north", "n3")
    expect late(farm.admin) == ["ann n3"] and farm.shown("ann", "late.0.seconds_late") == "266400"
  })
}

test "a rename that's refused, or to the same id, changes nothing" {
  with_farm(neighbors, farm => {
    farm.reach_ann()
    paths: List<Text> = ["/parcels", "/works", "/works/{farm.work}/notices"]
    before = paths.map(path => farm.admin.get(path).body)
    expect rename(farm.admin, "north", "east").status() == 409
    for id in ["12/345", "", "..", "n".repeat(65)] {
      expect is_bad_field(rename(farm.admin, "north", id), "id")
    }

    same = rename(farm.admin, "north", "north")
    expect same.status() == 200 and same.body == farm.admin.get("/parcels/north").body
    for id in ["s2", "south", "east"] { expect rename(farm.admin, "south", id).status() == 404 }
    expect rename(farm.ann, "north", "n2").status() == 403
    expect paths.map(path => farm.admin.get(path).body) == before
  })
}

test "a rename sends each notice of open work once, and leaves closed work as it was" {
  with_farm(squares, Farm { admin, bob, .. } => {
    _ = upload(admin, [Land { ..square_b, owners: ["bob"] }])
    ids = ["03", "25", "25", "25"].map(last_day => {
      ends = "2027-03-{last_day}T17:00:00Z"
      announce(admin, lift.at(200, 50).starting(tomorrow).ending(ends)).text_at("id")
    })

    _ = cancel(admin, ids[1])
    wait(day * 3)
    closed = ids[..2].map(id => admin.get("/works/{id}/notices").body)
    expect rename(admin, "b", "d").status() == 200
    expect ids[..2].map(id => admin.get("/works/{id}/notices").body) == closed
    expect inbox(bob) == ["affected d", "affected d", "canceled", "affected b"]
    for id in ids[2..] { expect bob.get("/inbox/{id}").int_at("version") == 2 }
  })
}

test "once work has begun, a rename neither repeats a late warning nor wipes one" {
  with_farm(squares, Farm { admin, .. } => {
    id = announce(admin, lift.at(100, 50).starting(tomorrow)).text_at("id")
    wait(day * 2)
    expect admin.delete("/parcels/b").status() == 204
    expect rename(admin, "a", "b").status() == 200
    crash_and_restart()
    expect late(admin) == ["ann b", "ann b", "bob b"]

    expect edit_work(admin, id, lift.at(100, 50)).status() == 200
    expect rename(admin, "b", "d").status() == 200
    expect late(admin) == ["ann b", "ann d", "bob b"]
    expect cancel(admin, id).status() == 200
    expect late(admin) == ["ann b", "ann d", "bob b"]
  })
}

test "when renames race for an id, and with a move and a receipt, one wins and no warning is lost" {
  with_farm(Setting { ..squares, work: lift.at(100, 50) }, farm => {
    Farm { admin, ann, .. } = farm
    warned_at = farm.shown("ann", "notice.sent_at")
    wait(1ms)
    statuses = simulate(only: [], () => tasks.map_index(4, i => match i {
      0 => rename(admin, "a", "d").status()
      1 => rename(admin, "b", "d").status()
      2 => edit_work(admin, farm.work, lift.at(100, 50).starting("2027-03-21T08:00:00Z")).status()
      else => acknowledge(ann, farm.work, 1).status()
    }))

    expect statuses == [200, 409, 200, 200] or statuses == [409, 200, 200, 200]
    expect inbox(ann) == [if statuses[0] == 200 { "affected b d" } else { "affected a d" }]
    expect farm.shown("ann", "notice.version") == "3"
    expect farm.shown("ann", "notice.is_received") == "true"
    for i in 0..2 {
      expect farm.shown("ann", "notice.parcels.{i}.warned_at") == warned_at
    }
  })
}

test "whatever fails, a rename is saved with its notices, and a retry doesn't send them twice" {
  set_time_limit(120s)
  with_farm(squares, Farm { admin, ann, bob, .. } => {
    _ = announce(admin, lift.at(100, 50))
    retrying = admin.with_header("idempotency-key", "key")
    reply = simulate(() => rename(retrying, "b", "d"))
    id = if admin.get("/parcels/d").status() == 200 { "d" } else { "b" }
    if reply.end is :status(200) { expect id == "d" }
    expect one_by_one(admin, "/parcels?", "id").size == 3
    expect inbox(ann) == ["affected a {id}"] and inbox(bob) == ["affected {id}"]

    expect rename(retrying, "b", "d").status() == 200
    crash_and_restart()
    expect inbox(bob) == ["affected d"] and bob.get("/inbox").int_at("items.0.version") == 2
  })
}

pub fn restart_with_admin(name: Str) {
  start(["ADMIN_NAME={name}", "ADMIN_PASSWORD={name} password"])
}

// Starts the server with each of these names in turn.
pub fn with_admins(names: [Str], scene: fn()) {
  scenarios.run(main, autostart: false, () => {
    for name in names { restart_with_admin(name) }
    scene()
  })
}

// This is what the releases without ranks did.
fn add_unranked_admin() {
  with saved_state.Store = database.open() {
    members.add_admin_from_env("OLD_NAME", "OLD_PASSWORD", database, role: 2)
  }
}

fn main_after_old_release() -> u8 {
  add_unranked_admin() catch _ { return 1 }
  main()
}

// Adds these admins as a release without ranks would have.
pub fn with_old_release(names: [Str], scene: fn()) {
  scenarios.run(main_after_old_release, autostart: false, () => {
    for name in names { start(["OLD_NAME={name}", "OLD_PASSWORD={name} password"]) }
    scene()
  })
}

// The rest plays the model's histories through the routes. Its hour 0 is the one that a scene
// begins in.
fn hour(number: Int) -> Moment { moment("2027-03-01T09:00:00Z") + 1h * number }

fn hour_at(reply: Reply, field: Str) -> Int {
  (moment(reply.text_at(field)) - hour(0)).seconds().floor_div(3_600)
}

const landholders: List<Text> = ["ann", "bob", "cy"]

fn land_for(id: Int, plot: Plot) -> Land {
  tenants: List<Text> = if plot.tenant is some(tenant) { [landholders[tenant]] } else { [] }
  Land {
    id: "p{id}",
    outline: plot.outline(),
    owners: [landholders[plot.owner]],
    tenants,
    notice_distance: plot.notice_distance(),
    warning_days: plot.days,
  }
}

fn dig_for(job: Job, revision: Int? = none) -> Dig {
  points = job.site.points()
  place: Spot = match job.site.form {
    :point => :point(points[0])
    :path => :path(points)
    :area => :area(points)
  }

  Dig { place, starts: "{hour(job.starts)}", ends: "{hour(job.ends)}", revision }
}

// `model` has yet to take this step. `ids` has the id of each of its jobs.
fn play(
  admin: TestClient,
  clients: [TestClient],
  step: Step,
  model: Model,
  edit ids: List<Text>,
) -> Int {
  match step {
    :upload(id, plot, other_id, other) => {
      var plots = Map.of_pairs([(Int(id), plot)])
      if other is some(second) { plots[other_id] = second }
      upload(admin, plots.map(land_for)).status()
    }
    :remove(id) => admin.delete("/parcels/p{id}").status()
    :rename(from, to) => rename(admin, "p{from}", "p{to}").status()
    :announce(_, _) => {
      reply = announce(admin, dig_for(model.job_in(step)))
      ids.push(reply.text_at("id"))
      reply.status()
    }
    :move(job, _, _) | :reschedule(job, _) | :shift(job, _) | :shorten(job, _) => {
      dig = dig_for(model.job_in(step), model.revision_in(step))
      edit_work(admin, ids.get(job) else "unknown", dig).status()
    }
    :cancel(job) => cancel(admin, ids.get(job) else "unknown").status()
    :acknowledge(_, _, _) | :record(_) => {
      ((job, person), Slip { version, how, at: when }) =
        model.slip_in(step) else panic("it has one")
      id = ids.get(job) else "unknown"
      if how == "inbox" { return acknowledge(clients[person], id, version).status() }
      record(admin, id, [receipt(landholders[person], version, how, hour(when))]).status()
    }
    :wait(days) => {
      wait(day * days)
      admin.get("/healthz").status()
    }
  }
}

fn status_for(step: Step, model: Model) -> Int {
  match step {
    :upload(_, _, _, _) | :wait(_) => 200
    :remove(id) => if model.plots.has(id) { 204 } else { 404 }
    :rename(from, _) if not model.plots.has(from) => 404
    :rename(_, _) => if model.refuses(step) { 409 } else { 200 }
    :announce(_, _) => 201
    :acknowledge(job, person, _) if not model.told.has((job, person)) => 404
    :record(errand) if errand.job >= model.jobs.size => 404
    :acknowledge(_, _, _) | :record(_) => if model.refuses(step) { 400 } else { 200 }
    :move(job, _, _) | :reschedule(job, _) | :shift(job, _) | :shorten(job, _) | :cancel(job) => {
      if job >= model.jobs.size { return 404 }
      if not model.is_open(job) or model.is_stale(step) { return 409 }
      if model.refuses(step) { 400 } else { 200 }
    }
  }
}

// Reads the notice at this path in a reply, without its late warnings.
fn told_at(reply: Reply, notice: Str) -> Told {
  var lines = Map<Text, Line>()
  for i in 0..reply.int_at("{notice}.parcels.size") {
    line = "{notice}.parcels.{i}"
    lines[reply.text_at("{line}.id")] = Line {
      holding: reply.text_at("{line}.holding"),
      millimeters: reply.json_at("{line}.distance").replace(".", "").to_int()
        else panic("that's a number"),
      days: reply.int_at("{line}.warning_days"),
      warned: hour_at(reply, "{line}.warned_at"),
    }
  }

  Told {
    status: reply.text_at("{notice}.status"),
    revision: reply.int_at("{notice}.revision"),
    version: reply.int_at("{notice}.version"),
    starts: hour_at(reply, "{notice}.starts_at"),
    sent: hour_at(reply, "{notice}.sent_at"),
    updated: hour_at(reply, "{notice}.updated_at"),
    lines,
    late: [],
  }
}

fn number_in(names: [Text], name: Str) -> Int { names.find(name) else panic("that's one of them") }

// Reads one of the managers' lists of notices.
fn deliveries(reply: Reply, ids: [Text]) -> Map<(Int, Int), Told> {
  var found = Map<(Int, Int), Told>()
  for i in 0..reply.int_at("items.size") {
    var told = told_at(reply, "items.{i}.notice")
    for j in 0..reply.int_at("items.{i}.late.size") {
      item = "items.{i}.late.{j}"
      (days, starts) = (reply.int_at("{item}.warning_days"), hour_at(reply, "{item}.starts_at"))
      expect hour_at(reply, "{item}.due_at") == starts - days * 24
      told.late.push(Late {
        parcel: reply.text_at("{item}.parcel"),
        days,
        warned: hour_at(reply, "{item}.warned_at"),
        starts,
      })
    }

    told.late.sort()
    job = number_in(ids, reply.text_at("items.{i}.notice.work"))
    expect found.put((job, number_in(landholders, reply.text_at("items.{i}.person"))), told) is none
  }

  found
}

// Reads what the receipts come to, from an item in one of the managers' lists.
fn got_at(reply: Reply, item: Str, is_unreached: Bool) -> Got {
  slips = List.filled_by(reply.int_at("{item}.receipts.size"), i => Slip {
    version: reply.int_at("{item}.receipts.{i}.version"),
    how: reply.text_at("{item}.receipts.{i}.how"),
    at: hour_at(reply, "{item}.receipts.{i}.at"),
  })

  var received = Map<Text, Int?>()
  for i in 0..reply.int_at("{item}.notice.parcels.size") {
    line = "{item}.notice.parcels.{i}"
    is_null = reply.json_at("{line}.received_at") == "null"
    received[reply.text_at("{line}.id")] = if is_null {
      none
    } else {
      some(hour_at(reply, "{line}.received_at"))
    }
  }

  Got {
    slips,
    is_received: reply.json_at("{item}.notice.is_received") == "true",
    is_unreached,
    received,
    late: json.decode<List<Text>>(reply.json_at("{item}.received_late")),
    due: hour_at(reply, "{item}.due_at"),
  }
}

fn expect_receipts_shown(admin: TestClient, model: Model, ids: [Text]) {
  var to_chase = Set<(Int, Int)>()
  for job, id in ids {
    unreached = deliveries(admin.get("/unreached?work={id}"), ids).keys()
    expect unreached.map(key => model.got(key.0, key.1).due).is_sorted()
    expect admin.get("/works/{id}").int_at("people_unreached") == unreached.size
    to_chase.extend(unreached.filter(key => model.now < model.ends_shown(key)))

    all = admin.get("/works/{id}/notices")
    for i, key in deliveries(all, ids).keys() {
      expect got_at(all, "items.{i}", unreached.has(key)) == model.got(job, key.1)
    }
  }

  listed = deliveries(admin.get("/unreached?limit=200"), ids).keys()
  expect Set.of(listed) == to_chase and listed.map(key => model.got(key.0, key.1).due).is_sorted()
}

fn expect_managers_see(admin: TestClient, model: Model, ids: [Text]) {
  late_ones = Map.of_pairs(model.told.filter_map((key, told) => if told.late.is_empty() {
    none
  } else {
    some((key, told))
  }))

  expect deliveries(admin.get("/late-notices?limit=200"), ids) == late_ones
  for job, id in ids {
    var all = copy model.told, overdue = copy late_ones
    all.retain((key, _) => key.0 == job)
    overdue.retain((key, _) => key.0 == job)
    expect deliveries(admin.get("/works/{id}/notices"), ids) == all
    expect deliveries(admin.get("/late-notices?work={id}"), ids) == overdue
    work = admin.get("/works/{id}")
    expect work.int_at("people_told") == all.size
      and work.int_at("people_told_late") == overdue.size
  }

  expect_receipts_shown(admin, model, ids)
}

fn expect_inbox(client: TestClient, person: Int, model: Model, ids: [Text]) {
  reply = client.get("/inbox")
  shown = List.filled_by(reply.int_at("items.size"), i => {
    (number_in(ids, reply.text_at("items.{i}.work")), told_at(reply, "items.{i}"))
  })

  expect shown.map(((_, told)) => -told.updated).is_sorted()
  own = model.told.filter_map(((job, reader), told) => if reader == person {
    some((job, Told { ..told, late: [] }))
  } else {
    none
  })

  expect shown.sorted_by(((job, _)) => job) == own.sorted_by(((job, _)) => job)
}

fn expect_same_through_routes(is_early: Bool, steps: [Step]) {
  with_server(() => {
    var admin = log_in("admin")
    var clients = landholders.map(name => joined(admin, name))

    // Requests take a little time, so a start can't be exactly on a deadline here.
    var model = Model { offset: if is_early { -1 } else { 1 } }, ids = List<Text>()
    for step in steps {
      wait(1ms)
      model.tick += 1
      expect play(admin, clients, step, model, edit ids) == status_for(step, model)
      model.apply(step)

      // A long history outlasts a session.
      if step is :wait(_) {
        admin = log_in("admin")
        clients = landholders.map(name => log_in(name))
      }

      expect_managers_see(admin, model, ids)
      for person, client in clients { expect_inbox(client, person, model, ids) }
    }

    crash_and_restart()
    expect_managers_see(admin, model, ids)
  })
}

test "after any history, the routes show what a plain model gives" (
  is_early: Bool,
  plots: [Plot; 2],
  site: Site,
  steps: [Step; 16],
) {
  set_time_limit(120s)
  expect_same_through_routes(is_early, history(plots, site, steps))
}

test "so they do when a parcel is warned late twice in one hour, and then renamed" {
  plot = Plot { slot: 0, owner: 0, tenant: none, reach: 0, days: 0 }
  site = Site { form: :point, column: 0, row: 0, size: 0 }
  steps: List<Step> = [
    :reschedule(0, 1),
    :shift(0, -1),
    :remove(0),
    :upload(0, plot, 0, none),
    :rename(0, 2),
  ]
  expect_same_through_routes(false, history([plot, plot], site, steps))
}

test "so they do when receipts come between the changes" (
  is_early: Bool,
  plots: [Plot; 2],
  rounds: [(Step, Age?, Errand); 5],
) {
  set_time_limit(120s)
  site = Site { form: :area, column: 2, row: 1, size: 2 }
  expect_same_through_routes(is_early, history(plots, site, among_receipts(rounds)))
}

test "so they do when parcels take each other's ids" (
  is_early: Bool,
  rounds: [(Step, One?, One, One); 5],
) {
  set_time_limit(120s)
  expect_same_through_routes(is_early, among_renames(rounds))
}

test "so they do when the start and the leases are corrected again and again" (
  is_early: Bool,
  rounds: [(Shift, One, Few, One?, One?); 4],
) {
  set_time_limit(120s)
  expect_same_through_routes(is_early, among_corrections(rounds))
}
