// Giving a parcel a new id.
import tasks
import server/scenarios { day, wait }
import ./api {
  acknowledge, announce, cancel, crash_and_restart, edit_work, inbox, is_bad_field, is_conflict,
  late, one_by_one, rename, upload,
}
import ./bodies { Land, between, east, lift, north, square_b, tomorrow }
import ./farm { Farm, Setting, neighbors, squares, time_at, with_farm }

with scenarios

fn Farm.rename(edit self, on: Str, from: Str, to: Str) {
  @wait_until(on)
  expect rename(@admin, from, to).status() == 200
}

test "a renamed parcel keeps its warning and its receipt, even over a restart" {
  with_farm(neighbors, farm => {
    farm.reach_ann()
    farm.wait_until("04-25T12:00:00")
    (parcel, bobs) = (farm.admin.get("/parcels/north").body, farm.shown("bob", "notice"))
    reply = rename(farm.admin, "north", "12-345")
    expect reply.status() == 200 and reply.body == parcel.replace("north", "12-345")
    for _ in 0..2 {
      expect farm.admin.get("/parcels/12-345").body == reply.body
      expect farm.admin.get("/parcels/north").status() == 404
      expect one_by_one(farm.admin, "/parcels?", "id") == ["12-345", "east"]

      notice = farm.ann.get("/inbox/{farm.work}")
      expect notice.int_at("version") == 2 and notice.int_at("revision") == 1
      expect time_at(notice, "updated_at") == "04-25T12:00:00"
      expect notice.json_at("is_received") == "true"
      expect notice.json_at("parcels.0.distance") == "30.000"
      expect farm.warnings("ann") == ["12-345 owner 04-01T09:00:00"]
      expect farm.received_at("ann") == ["04-02T10:00:00"]
      expect farm.shown("ann", "received_late") == "[]" and late(farm.admin) == []
      expect farm.shown("bob", "notice") == bobs and farm.shown("bob", "notice.version") == "1"
      crash_and_restart()
    }
  })
}

test "a rename leaves its holder unreached, and a receipt for the version before still counts" {
  with_farm(neighbors, farm => {
    farm.reach_ann()
    farm.rename(on: "05-10T09:00:00", "east", "e2")
    expect farm.shown("bob", "notice.version") == "2"
    expect farm.warnings("bob") == ["e2 owner 04-01T09:00:00"] and late(farm.admin) == []
    expect farm.unreached() == ["bob 04-24T07:00:00"]
    expect farm.shown("bob", "received_late") == `["e2"]`

    expect farm.tell_bob(1, "letter", "04-05T12:00:00").status() == 200
    expect farm.shown("bob", "notice.is_received") == "true"
    expect farm.received_at("bob") == ["04-05T12:00:00"]
    expect farm.shown("bob", "received_late") == "[]"
  })
}

test "each holder hears of a rename, and keeps their own warning" {
  with_farm(neighbors, farm => {
    farm.reach_ann()
    farm.upload(on: "04-03T09:00:00", Land { ..east, tenants: ["ann"] })
    farm.rename(on: "04-04T09:00:00", "east", "west")
    expect farm.shown("bob", "notice.version") == "2" and farm.shown("ann", "notice.version") == "3"
    expect farm.warnings("ann") == ["north owner 04-01T09:00:00", "west tenant 04-03T09:00:00"]
    expect farm.received_at("ann") == ["04-02T10:00:00", "null"]
    expect farm.unreached() == ["ann 04-17T07:00:00", "bob 04-24T07:00:00"]
    expect acknowledge(farm.ann, farm.work, 2).status() == 200
    expect farm.unreached() == ["bob 04-24T07:00:00"]
  })
}

test "small moves go on adding up across a rename" {
  with_farm(neighbors, farm => {
    farm.reach_ann()
    farm.change(on: "04-10T09:00:00", between.starting("04-30T11:00:00"))
    farm.rename(on: "04-11T09:00:00", "north", "n2")
    expect farm.unreached() == ["bob 04-23T11:00:00"]
    farm.change(on: "04-12T09:00:00", between.starting("04-30T06:00:00"))
    expect farm.shown("ann", "notice.version") == "4"
    expect farm.warnings("ann") == ["n2 owner 04-12T09:00:00"]
    expect farm.unreached() == ["ann 04-16T06:00:00", "bob 04-23T06:00:00"]
  })
}

test "a parcel that's uploaded under the old id is a different one" {
  with_farm(neighbors, farm => {
    farm.reach_ann()
    farm.rename(on: "04-03T09:00:00", "north", "n2")
    outline: List<(Int, Int)> = [(410, 200), (450, 200), (450, 300), (410, 300)]
    farm.upload(on: "04-20T09:00:00", Land { ..north, outline, tenants: none })
    expect farm.warnings("ann") == ["n2 owner 04-01T09:00:00", "north owner 04-20T09:00:00"]
    expect late(farm.admin) == ["ann north"]
      and farm.shown("ann", "late.0.seconds_late") == "266400"
    farm.rename(on: "04-21T09:00:00", "north", "n3")
    expect late(farm.admin) == ["ann n3"] and farm.shown("ann", "late.0.seconds_late") == "266400"
  })
}

test "a rename that's refused, or to the same id, changes nothing" {
  with_farm(neighbors, farm => {
    farm.reach_ann()
    before = farm.everything()
    expect is_conflict(rename(farm.admin, "north", "east"), "taken")
    for id in ["12/345", "", "..", "n".repeat(65)] {
      expect is_bad_field(rename(farm.admin, "north", id), "id")
    }

    same = rename(farm.admin, "north", "north")
    expect same.status() == 200 and same.body == farm.admin.get("/parcels/north").body
    for id in ["s2", "south", "east"] { expect rename(farm.admin, "south", id).status() == 404 }
    expect rename(farm.ann, "north", "n2").status() == 403
    expect farm.everything() == before
  })
}

test "a rename sends each notice of open work once, and leaves closed work as it was" {
  with_farm(squares, Farm { admin, bob, .. } => {
    _ = upload(admin, [Land { ..square_b, owners: ["bob"] }])
    ids = ["03", "25", "25", "25"].map(last_day => {
      ends = "2027-03-{last_day}T17:00:00Z"
      announce(admin, lift.at(200, 50).starting(tomorrow).ending(ends)).text_at("id")
    })

    _ = cancel(admin, ids[1])
    wait(day * 3)
    closed = ids[..2].map(id => admin.get("/works/{id}/notices").body)
    expect rename(admin, "b", "d").status() == 200
    expect ids[..2].map(id => admin.get("/works/{id}/notices").body) == closed
    expect inbox(bob) == ["affected d", "affected d", "canceled", "affected b"]
    for id in ids[2..] { expect bob.get("/inbox/{id}").int_at("version") == 2 }
  })
}

test "once work has begun, a rename neither repeats a late warning nor wipes one" {
  with_farm(squares, Farm { admin, .. } => {
    id = announce(admin, lift.at(100, 50).starting(tomorrow)).text_at("id")
    wait(day * 2)
    expect admin.delete("/parcels/b").status() == 204
    expect rename(admin, "a", "b").status() == 200
    crash_and_restart()
    expect late(admin) == ["ann b", "ann b", "bob b"]

    expect edit_work(admin, id, lift.at(100, 50)).status() == 200
    expect rename(admin, "b", "d").status() == 200
    expect late(admin) == ["ann b", "ann d", "bob b"]
    expect cancel(admin, id).status() == 200
    expect late(admin) == ["ann b", "ann d", "bob b"]
  })
}

test "when renames race for an id, and with a move and a receipt, one wins and no warning is lost" {
  with_farm(Setting { ..squares, work: lift.at(100, 50) }, farm => {
    Farm { admin, ann, .. } = farm
    warned_at = farm.shown("ann", "notice.sent_at")
    wait(1ms)
    statuses = simulate(only: [], () => tasks.map_index(4, i => match i {
      0 => rename(admin, "a", "d").status()
      1 => rename(admin, "b", "d").status()
      2 => edit_work(admin, farm.work, lift.at(100, 50).starting("2027-03-21T08:00:00Z")).status()
      else => acknowledge(ann, farm.work, 1).status()
    }))

    expect statuses == [200, 409, 200, 200] or statuses == [409, 200, 200, 200]
    expect inbox(ann) == [if statuses[0] == 200 { "affected b d" } else { "affected a d" }]
    expect farm.shown("ann", "notice.version") == "3"
    expect farm.shown("ann", "notice.is_received") == "true"
    for i in 0..2 {
      expect farm.shown("ann", "notice.parcels.{i}.warned_at") == warned_at
    }
  })
}

test "whatever fails, a rename is saved with its notices, and a retry doesn't send them twice" {
  set_time_limit(120s)
  with_farm(squares, Farm { admin, ann, bob, .. } => {
    _ = announce(admin, lift.at(100, 50))
    retrying = admin.with_header("idempotency-key", "key")
    reply = simulate(() => rename(retrying, "b", "d"))
    id = if admin.get("/parcels/d").status() == 200 { "d" } else { "b" }
    if reply.end is :status(200) { expect id == "d" }
    expect one_by_one(admin, "/parcels?", "id").size == 3
    expect inbox(ann) == ["affected a {id}"] and inbox(bob) == ["affected {id}"]

    expect rename(retrying, "b", "d").status() == 200
    crash_and_restart()
    expect inbox(bob) == ["affected d"] and bob.get("/inbox").int_at("items.0.version") == 2
  })
}
