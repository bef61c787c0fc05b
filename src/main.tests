// These tests run the real server on a simulated network, disk and clock.
import json
import tasks
import server/scenarios { Reply, TestClient, day, move_clock, start, wait }
import ./model {
  Age, Errand, Few, Got, Job, Late, Line, Model, One, Plot, Shift, Site, Slip, Step, Told,
  among_corrections, among_receipts, among_renames, history,
}
import ./scenes/api {
  acknowledge, announce, cancel, crash_and_restart, edit_work, inbox, is_bad_field, joined, late,
  log_in, one_by_one, receipt, record, rename, upload,
}
import ./scenes/bodies {
  Dig, Land, Spot, between, east, lift, moment, north, on_north, square_b, tomorrow,
}
import ./scenes/farm { Farm, Setting, neighbors, squares, tenancy, time_at, with_farm }

with scenarios

// A scene begins on 1 March 2027, just after 09:00, with nobody but the admin.
pub fn with_server(scene: fn()) {
  scenarios.run(main, settings: ["ADMIN_NAME=admin", "ADMIN_PASSWORD=admin password"], scene)
}

test "managers see whose warning came too late, by each lease's own period" {
  with_farm(squares, Farm { admin, ann, .. } => {
    _ = upload(admin, [Land { ..square_b, warning_days: 21 }])
    in_time = announce(admin, lift.at(1000, 50)).text_at("id")
    work = announce(admin, lift.at(100, 50))
    id = work.text_at("id")
    expect work.int_at("people_told") == 2 and work.int_at("people_told_late") == 2
    expect late(admin) == ["ann b", "bob b"]
    expect late(admin, "?work={id}") == ["ann b", "bob b"] and late(admin, "?work={in_time}") == []
    expect admin.get("/late-notices?work=unknown").status() == 404

    told = admin.get("/works/{id}/notices")
    expect told.int_at("items.size") == 2
    expect told.text_at("items.0.late.0.due_at") == "2027-02-27T08:00:00.000Z"
    (warned_at, due_at) =
      (moment(told.text_at("items.0.late.0.warned_at")), moment("2027-02-27T08:00:00Z"))
    expect told.int_at("items.0.late.0.seconds_late") == (warned_at - due_at).ms().ceil_div(1000)
    expect ann.get("/late-notices").status() == 403
      and ann.get("/works/{id}/notices").status() == 403

    _ = edit_work(admin, id, lift.at(100, 50).starting("2027-03-23T08:00:00Z"))
    expect late(admin) == []
  })
}

// Work is inside Ann's field, and nobody else holds any land.
const no_neighbor = Setting {
  ..neighbors,
  parcels: [north],
  joined: ["ann", "bob"],
  work: on_north,
}

// When their own notice says that they were warned about its first parcel.
fn Farm.warned_at(self, reader: TestClient) -> Text {
  time_at(reader.get("/inbox/{@work}"), "parcels.0.warned_at")
}

test "a start that comes a minute early is news, but makes nobody's warning late" {
  with_farm(no_neighbor, farm => {
    farm.wait_until("04-02T09:00:00")
    expect announce(farm.admin, on_north.starting("06-01T07:00:00")).status() == 201
    farm.change(on: "04-30T09:00:00", on_north.starting("05-01T06:59:00"))
    notices = farm.ann.get("/inbox")
    expect notices.text_at("items.0.work") == farm.work
    expect notices.text_at("items.0.starts_at") == "2030-05-01T06:59:00.000Z"
    expect farm.warned_at(farm.ann) == "04-01T09:00:00" and farm.lateness() == []

    farm.change(on: "05-01T08:00:00", on_north.starting("05-01T06:30:00"))
    expect farm.warned_at(farm.ann) == "04-01T09:00:00" and farm.lateness() == []
  })
}

test "a start that comes exactly 24 hours early keeps the warning's date" {
  with_farm(no_neighbor, farm => {
    farm.change(on: "04-25T09:00:00", on_north.starting("04-30T07:00:00"))
    expect farm.warned_at(farm.ann) == "04-01T09:00:00" and farm.lateness() == []
  })
}

test "a start that comes a second earlier than that is a new warning" {
  with_farm(no_neighbor, farm => {
    farm.change(on: "04-25T09:00:00", on_north.starting("04-30T06:59:59"))
    expect farm.warned_at(farm.ann) == "04-25T09:00:00" and farm.lateness() == ["ann 784801"]
  })
}

test "small moves add up, even over a restart, and a new warning begins a new count" {
  with_farm(no_neighbor, farm => {
    farm.change(on: "04-25T09:00:00", on_north.starting("04-30T11:00:00"))
    expect farm.warned_at(farm.ann) == "04-01T09:00:00" and farm.lateness() == []
    crash_and_restart()
    farm.change(on: "04-26T09:00:00", on_north.starting("04-29T15:00:00"))
    expect farm.warned_at(farm.ann) == "04-26T09:00:00" and farm.lateness() == ["ann 928800"]
    farm.change(on: "04-27T09:00:00", on_north.starting("04-29T10:00:00"))
    expect farm.warned_at(farm.ann) == "04-26T09:00:00" and farm.lateness() == ["ann 946800"]
  })
}

test "taking back a postponement is a new warning" {
  with_farm(no_neighbor, farm => {
    farm.change(on: "04-02T09:00:00", on_north.starting("06-01T07:00:00"))
    farm.change(on: "04-28T09:00:00", on_north.starting("05-01T07:00:00"))
    expect farm.warned_at(farm.ann) == "04-28T09:00:00" and farm.lateness() == ["ann 957600"]
  })
}

test "a warning that keeps its date can fall short of the new start" {
  with_farm(Setting { ..no_neighbor, announced: "04-17T07:00:00" }, farm => {
    expect farm.lateness() == []
    farm.change(on: "04-20T09:00:00", on_north.starting("05-01T06:00:00"))
    expect farm.warned_at(farm.ann) == "04-17T07:00:00" and farm.lateness() == ["ann 3600"]
  })
}

test "a new tenant's count begins from the start that they were first shown" {
  with_farm(no_neighbor, farm => {
    farm.change(on: "04-02T09:00:00", on_north.starting("04-30T11:00:00"))
    farm.upload(on: "04-03T09:00:00", Land { ..north, tenants: ["bob"] })
    farm.change(on: "04-26T09:00:00", on_north.starting("04-29T15:00:00"))
    expect farm.warned_at(farm.ann) == "04-26T09:00:00"
      and farm.warned_at(farm.bob) == "04-03T09:00:00"
    expect farm.lateness() == ["ann 928800"]
  })
}

test "acknowledging marks a notice as received, and reading it doesn't" {
  with_farm(neighbors, farm => {
    farm.wait_until("04-02T10:00:00")
    _ = farm.ann.get("/inbox/{farm.work}")
    unread = farm.ann.get("/inbox/{farm.work}")
    expect unread.int_at("version") == 1 and unread.json_at("is_received") == "false"
    expect time_at(unread, "parcels.0.received_at") == "null"

    reply = acknowledge(farm.ann, farm.work, 1)
    expect reply.status() == 200 and reply.json_at("is_received") == "true"
    expect time_at(reply, "parcels.0.received_at") == "04-02T10:00:00"
    expect reply.text_at("updated_at") == unread.text_at("updated_at")
    expect reply.body == farm.ann.get("/inbox/{farm.work}").body

    farm.wait_until("04-03T10:00:00")
    expect acknowledge(farm.ann, farm.work, 1).body == reply.body
    expect farm.receipts("ann") == ["1 inbox 04-02T10:00:00 by ann"]
  })
}

test "only a version that was sent to the caller can be acknowledged" {
  with_farm(neighbors, farm => {
    cyd = joined(farm.admin, "cyd")
    for version in [0, 1] {
      refusal = acknowledge(cyd, farm.work, version)
      expect refusal.status() == 404 and refusal.body == acknowledge(cyd, "unknown", version).body
    }

    expect acknowledge(farm.admin, farm.work, 1).status() == 404
    for version in [Int.min_value(), 0, 2] {
      expect is_bad_field(acknowledge(farm.ann, farm.work, version), "version")
    }

    expect farm.ann.get("/inbox").json_at("items.0.is_received") == "false"
  })
}

test "acknowledging leaves the inbox's order and the late list alone, even for closed work" {
  with_farm(squares, Farm { admin, ann, bob, .. } => {
    ids = [0, 100, 200].map(x => announce(admin, lift.at(x, 50).starting(tomorrow)).text_at("id"))
    _ = cancel(admin, ids[2])
    wait(day * 25)
    (overdue, others) = (late(admin), bob.get("/inbox").body)
    for id in ids { expect acknowledge(ann, id, 1).status() == 200 }
    expect one_by_one(ann, "/inbox?", "work") == ids.reversed()
    expect late(admin) == overdue and bob.get("/inbox").body == others
  })
}

test "a manager records letters and visits, and the earliest one counts" {
  with_farm(neighbors, farm => {
    farm.change(on: "04-02T09:00:00", Dig { ..between, title: "Cable trench" })
    farm.wait_until("04-08T09:00:00")
    expect farm.tell_bob(1, "letter", "04-05T12:00:00").status() == 200
    expect farm.shown("bob", "notice.version") == "2"
    expect farm.shown("bob", "notice.is_received") == "true"
    expect farm.received_at("bob") == ["04-05T12:00:00"]

    expect farm.tell_bob(2, "visit", "04-04T15:00:00").int_at("saved") == 1
    expect farm.received_at("bob") == ["04-04T15:00:00"]
    expect farm.tell_bob(1, "letter", "04-05T12:00:00").int_at("saved") == 0
    expect farm.receipts("bob")
      == ["1 letter 04-05T12:00:00 by admin", "2 visit 04-04T15:00:00 by admin"]
    (reply, item) = farm.delivery("bob")
    expect time_at(reply, "{item}.receipts.0.recorded_at") == "04-08T09:00:00"

    expect is_bad_field(farm.tell_bob(2, "visit", "04-01T12:00:00"), "receipts[0].at")
  })
}

test "one bad receipt refuses them all, and the reply names its field" {
  with_farm(neighbors, farm => {
    _ = joined(farm.admin, "cyd")
    farm.wait_until("04-02T10:00:00")
    now = Clock.now()
    good = receipt("bob", 1, "letter", now)
    for (bad, name) in [
      (receipt("cyd", 1, "letter", now), "person"),
      (receipt("nobody", 1, "letter", now), "person"),
      (receipt("ann", 0, "letter", now), "version"),
      (receipt("ann", 2, "letter", now), "version"),
      (receipt("ann", 1, "inbox", now), "how"),
      (receipt("ann", 1, "pigeon", now), "how"),
      (receipt("ann", 1, "letter", now + 1s), "at"),
      (receipt("ann", 1, "letter", now, "é".repeat(501)), "note"),
    ] {
      expect is_bad_field(record(farm.admin, farm.work, [good, bad]), "receipts[1].{name}")
    }

    expect is_bad_field(record(farm.admin, farm.work, List.filled(1_001, good)), "receipts")
    expect record(farm.admin, "unknown", [good]).status() == 404
    expect record(farm.ann, farm.work, [good]).status() == 403
    expect record(farm.admin, farm.work, []).int_at("saved") == 0
    expect farm.receipts("bob") == [] and farm.received_at("bob") == ["null"]
  })
}

test "a receipt may be dated from the instant that its version was sent" {
  with_farm(neighbors, farm => {
    sent_at = json.decode<Moment>(farm.shown("bob", "notice.updated_at"))
    farm.change(on: "04-02T09:00:00", Dig { ..between, title: "Cable trench" })
    expect record(farm.admin, farm.work, [receipt("bob", 1, "phone", sent_at - 1us)]).status()
      == 400
    expect record(farm.admin, farm.work, [receipt("bob", 1, "phone", sent_at)]).status() == 200
  })
}

test "a receipt may be dated at the present, to the microsecond" {
  with_farm(neighbors, farm => {
    for _ in 0..10 {
      wait(100us)
      expect record(farm.admin, farm.work, [receipt("bob", 1, "phone", Clock.now())]).status()
        == 200
    }
  })
}

test "a repeat has the same person, version, how and time, and only managers see a note" {
  with_farm(neighbors, farm => {
    farm.change(on: "04-02T09:00:00", Dig { ..between, title: "Cable trench" })
    farm.wait_until("04-03T10:00:00")
    (when, note) = (moment("04-02T10:00:00"), "é".repeat(500))
    reply = record(farm.admin, farm.work, [
      receipt("ann", 1, "letter", when, note),
      receipt("ANN", 1, "letter", when, "A repeat"),
      receipt("bob", 1, "letter", when),
      receipt("ann", 2, "letter", when),
      receipt("ann", 1, "phone", when),
      receipt("ann", 1, "letter", when + 1s),
    ])

    expect reply.int_at("saved") == 5
    expect farm.shown("ann", "receipts.0.note") == json.quote(note)
    expect farm.shown("ann", "receipts.1.note") == "null"
    for own in [acknowledge(farm.ann, farm.work, 1), farm.ann.get("/inbox")] {
      expect not own.contains("é") and not own.contains("receipts")
    }

    expect farm.receipts("ann").size == 5 and farm.received_at("ann") == ["04-02T10:00:00"]
  })
}

fn Farm.reach_both(edit self) {
  @reach_ann()
  expect record(@admin, @work, [receipt("bob", 1, "visit", Clock.now())]).status() == 200
  expect @unreached() == []
}

test "managers see whom to chase first, until the news has been received" {
  with_farm(neighbors, farm => {
    expect farm.unreached() == ["ann 04-17T07:00:00", "bob 04-24T07:00:00"]
    expect farm.ann.get("/inbox/{farm.work}").status() == 200 and farm.unreached().size == 2
    expect acknowledge(farm.ann, farm.work, 1).status() == 200
    expect farm.unreached() == ["bob 04-24T07:00:00"]
    expect farm.ann.get("/unreached").status() == 403
    expect farm.admin.get("/unreached?work=unknown").status() == 404
  })
}

test "a nearer parcel or a new one is news, which a receipt for an older version doesn't cover" {
  with_farm(neighbors, farm => {
    farm.reach_both()
    farm.change(on: "04-03T09:00:00", between.at(420, 150))
    expect farm.unreached() == ["ann 04-17T07:00:00"]
    expect farm.received_at("ann") == ["04-02T10:00:00"]

    farm.upload(on: "04-04T09:00:00", Land { ..east, tenants: ["ann"] })
    expect farm.shown("ann", "notice.version") == "3"
      and farm.shown("ann", "notice.revision") == "2"
    expect farm.shown("bob", "notice.version") == "2"
    expect acknowledge(farm.ann, farm.work, 2).status() == 200
    expect farm.unreached() == ["ann 04-17T07:00:00"]
    expect farm.received_at("ann") == ["null", "04-02T10:00:00"]

    farm.wait_until("04-05T08:00:00")
    expect acknowledge(farm.ann, farm.work, 3).status() == 200
    expect farm.unreached() == []
    expect farm.received_at("ann") == ["04-05T08:00:00", "04-02T10:00:00"]
  })
}

test "a start that comes over 24 hours early has to be received again" {
  with_farm(neighbors, farm => {
    farm.reach_both()
    farm.change(on: "04-10T09:00:00", between.starting("04-30T07:00:00"))
    expect farm.unreached() == []
    farm.change(on: "04-11T09:00:00", between.starting("04-30T06:00:00"))
    expect farm.unreached() == ["ann 04-16T06:00:00", "bob 04-23T06:00:00"]
    for name in ["ann", "bob"] {
      expect farm.shown(name, "notice.version") == "3" and farm.received_at(name) == ["null"]
    }

    farm.wait_until("04-13T09:00:00")
    expect farm.tell_bob(2, "letter", "04-12T12:00:00").status() == 200
    expect farm.receipts("bob").last() == "2 letter 04-12T12:00:00 by admin"
    expect farm.unreached().size == 2 and farm.received_at("bob") == ["null"]
  })
}

test "so does an end that goes back over 24 hours in all, even over a restart" {
  with_farm(neighbors, farm => {
    farm.reach_both()
    farm.change(on: "04-03T09:00:00", between.ending("07-01T17:00:00"))
    expect farm.unreached() == []
    crash_and_restart()
    farm.change(on: "04-04T09:00:00", between.ending("07-01T17:00:01"))
    expect farm.unreached().size == 2
    for name in ["ann", "bob"] { expect farm.received_at(name) == ["04-02T10:00:00"] }
  })
}

test "a cancellation is only chased for those who heard of the work" {
  with_farm(neighbors, farm => {
    farm.reach_ann()
    farm.wait_until("04-05T09:00:00")
    expect cancel(farm.admin, farm.work).int_at("people_unreached") == 1
    expect farm.unreached() == ["ann 05-01T07:00:00"]

    farm.wait_until("04-06T09:00:00")
    expect farm.tell_bob(1, "letter", "04-04T12:00:00").status() == 200
    expect farm.unreached() == ["ann 05-01T07:00:00", "bob 05-01T07:00:00"]
    expect acknowledge(farm.ann, farm.work, 2).status() == 200
    expect farm.unreached() == ["bob 05-01T07:00:00"]
  })
}

test "news that arrives late is shown apart from late warnings, even once the work has ended" {
  with_farm(neighbors, farm => {
    farm.wait_until("04-20T09:00:00")
    expect farm.shown("ann", "received_late") == `["north"]`
    expect farm.shown("bob", "received_late") == "[]" and late(farm.admin) == []

    farm.wait_until("07-01T09:00:00")
    expect farm.admin.get("/unreached").int_at("items.size") == 0
    expect one_by_one(farm.admin, "/unreached?work={farm.work}&", "person") == ["ann", "bob"]
    expect farm.tell_bob(1, "letter", "04-24T07:00:01").status() == 200
    expect farm.admin.get("/works/{farm.work}").int_at("people_unreached") == 1
    expect farm.shown("bob", "received_late") == `["east"]` and late(farm.admin) == []
    expect farm.tell_bob(1, "phone", "04-24T07:00:00").status() == 200
    expect farm.shown("bob", "received_late") == "[]" and late(farm.admin) == []
  })
}

test "the pages of the unreached list have each notice once, earliest due first" {
  with_farm(squares, Farm { admin, .. } => {
    ids = [
      lift.at(100, 50),
      lift.at(100, 50).starting(tomorrow).ending("2027-03-02T17:00:00Z"),
      lift.at(0, 50).starting("2027-03-10T08:00:00Z"),
      lift.at(100, 50),
      lift.at(0, 50).starting("1970-01-01T08:00:00Z"),
    ].map(dig => announce(admin, dig).text_at("id"))

    wait(day * 2)
    expect one_by_one(admin, "/unreached?", "notice.work") == [4, 2, 0, 0, 3, 3].map(i => ids[i])
    expect one_by_one(admin, "/unreached?", "person") == ["ann", "ann", "ann", "bob", "ann", "bob"]
    expect admin.get("/unreached").text_at("items.0.due_at") == "1969-12-25T08:00:00.000Z"
  })
}

fn Farm.rename(edit self, on: Str, from: Str, to: Str) {
  @wait_until(on)
  expect rename(@admin, from, to).status() == 200
}

test "a renamed parcel keeps its warning and its receipt, even over a restart" {
  with_farm(neighbors, farm => {
    farm.reach_ann()
    farm.wait_until("04-25T12:00:00")
    (parcel, bobs) = (farm.admin.get("/parcels/north").body, farm.shown("bob", "notice"))
    reply = rename(farm.admin, "north", "12-345")
    expect reply.status() == 200 and reply.body == parcel.replace("north", "12-345")
    for _ in 0..2 {
      expect farm.admin.get("/parcels/12-345").body == reply.body
      expect farm.admin.get("/parcels/north").status() == 404
      expect one_by_one(farm.admin, "/parcels?", "id") == ["12-345", "east"]

      notice = farm.ann.get("/inbox/{farm.work}")
      expect notice.int_at("version") == 2 and notice.int_at("revision") == 1
      expect time_at(notice, "updated_at") == "04-25T12:00:00"
      expect notice.json_at("is_received") == "true"
      expect notice.json_at("parcels.0.distance") == "30.000"
      expect farm.warnings("ann") == ["12-345 owner 04-01T09:00:00"]
      expect farm.received_at("ann") == ["04-02T10:00:00"]
      expect farm.shown("ann", "received_late") == "[]" and late(farm.admin) == []
      expect farm.shown("bob", "notice") == bobs and farm.shown("bob", "notice.version") == "1"
      crash_and_restart()
    }
  })
}

test "a rename leaves its holder unreached, and a receipt for the version before still counts" {
  with_farm(neighbors, farm => {
    farm.reach_ann()
    farm.rename(on: "05-10T09:00:00", "east", "e2")
    expect farm.shown("bob", "notice.version") == "2"
    expect farm.warnings("bob") == ["e2 owner 04-01T09:00:00"] and late(farm.admin) == []
    expect farm.unreached() == ["bob 04-24T07:00:00"]
    expect farm.shown("bob", "received_late") == `["e2"]`

    expect farm.tell_bob(1, "letter", "04-05T12:00:00").status() == 200
    expect farm.shown("bob", "notice.is_received") == "true"
    expect farm.received_at("bob") == ["04-05T12:00:00"]
    expect farm.shown("bob", "received_late") == "[]"
  })
}

test "each holder hears of a rename, and keeps their own warning" {
  with_farm(neighbors, farm => {
    farm.reach_ann()
    farm.upload(on: "04-03T09:00:00", Land { ..east, tenants: ["ann"] })
    farm.rename(on: "04-04T09:00:00", "east", "west")
    expect farm.shown("bob", "notice.version") == "2" and farm.shown("ann", "notice.version") == "3"
    expect farm.warnings("ann") == ["north owner 04-01T09:00:00", "west tenant 04-03T09:00:00"]
    expect farm.received_at("ann") == ["04-02T10:00:00", "null"]
    expect farm.unreached() == ["ann 04-17T07:00:00", "bob 04-24T07:00:00"]
    expect acknowledge(farm.ann, farm.work, 2).status() == 200
    expect farm.unreached() == ["bob 04-24T07:00:00"]
  })
}

test "small moves go on adding up across a rename" {
  with_farm(neighbors, farm => {
    farm.reach_ann()
    farm.change(on: "04-10T09:00:00", between.starting("04-30T11:00:00"))
    farm.rename(on: "04-11T09:00:00", "north", "n2")
    expect farm.unreached() == ["bob 04-23T11:00:00"]
    farm.change(on: "04-12T09:00:00", between.starting("04-30T06:00:00"))
    expect farm.shown("ann", "notice.version") == "4"
    expect farm.warnings("ann") == ["n2 owner 04-12T09:00:00"]
    expect farm.unreached() == ["ann 04-16T06:00:00", "bob 04-23T06:00:00"]
  })
}

test "a parcel that's uploaded under the old id is a different one" {
  with_farm(neighbors, farm => {
    farm.reach_ann()
    farm.rename(on: "04-03T09:00:00", "north", "n2")
    outline: List<(Int, Int)> = [(410, 200), (450, 200), (450, 300), (410, 300)]
    farm.upload(on: "04-20T09:00:00", Land { ..north, outline, tenants: none })
    expect farm.warnings("ann") == ["n2 owner 04-01T09:00:00", "north owner 04-20T09:00:00"]
    expect late(farm.admin) == ["ann north"]
      and farm.shown("ann", "late.0.seconds_late") == "266400"
    farm.rename(on: "04-21T09:00:00", "north", "n3")
    expect late(farm.admin) == ["ann n3"] and farm.shown("ann", "late.0.seconds_late") == "266400"
  })
}

test "a rename that's refused, or to the same id, changes nothing" {
  with_farm(neighbors, farm => {
    farm.reach_ann()
    paths: List<Text> = ["/parcels", "/works", "/works/{farm.work}/notices"]
    before = paths.map(path => farm.admin.get(path).body)
    expect rename(farm.admin, "north", "east").status() == 409
    for id in ["12/345", "", "..", "n".repeat(65)] {
      expect is_bad_field(rename(farm.admin, "north", id), "id")
    }

    same = rename(farm.admin, "north", "north")
    expect same.status() == 200 and same.body == farm.admin.get("/parcels/north").body
    for id in ["s2", "south", "east"] { expect rename(farm.admin, "south", id).status() == 404 }
    expect rename(farm.ann, "north", "n2").status() == 403
    expect paths.map(path => farm.admin.get(path).body) == before
  })
}

test "a rename sends each notice of open work once, and leaves closed work as it was" {
  with_farm(squares, Farm { admin, bob, .. } => {
    _ = upload(admin, [Land { ..square_b, owners: ["bob"] }])
    ids = ["03", "25", "25", "25"].map(last_day => {
      ends = "2027-03-{last_day}T17:00:00Z"
      announce(admin, lift.at(200, 50).starting(tomorrow).ending(ends)).text_at("id")
    })

    _ = cancel(admin, ids[1])
    wait(day * 3)
    closed = ids[..2].map(id => admin.get("/works/{id}/notices").body)
    expect rename(admin, "b", "d").status() == 200
    expect ids[..2].map(id => admin.get("/works/{id}/notices").body) == closed
    expect inbox(bob) == ["affected d", "affected d", "canceled", "affected b"]
    for id in ids[2..] { expect bob.get("/inbox/{id}").int_at("version") == 2 }
  })
}

test "once work has begun, a rename neither repeats a late warning nor wipes one" {
  with_farm(squares, Farm { admin, .. } => {
    id = announce(admin, lift.at(100, 50).starting(tomorrow)).text_at("id")
    wait(day * 2)
    expect admin.delete("/parcels/b").status() == 204
    expect rename(admin, "a", "b").status() == 200
    crash_and_restart()
    expect late(admin) == ["ann b", "ann b", "bob b"]

    expect edit_work(admin, id, lift.at(100, 50)).status() == 200
    expect rename(admin, "b", "d").status() == 200
    expect late(admin) == ["ann b", "ann d", "bob b"]
    expect cancel(admin, id).status() == 200
    expect late(admin) == ["ann b", "ann d", "bob b"]
  })
}

// This comes of a limit that the owner has accepted (NOTES.md).
test "a rename leaves a notice alone if a wrong clock has left the new id in it" {
  with_farm(squares, Farm { admin, ann, .. } => {
    _ = announce(admin, lift.at(100, 50).starting(tomorrow).ending("2027-03-03T17:00:00Z"))

    move_clock(day * 5)
    expect admin.delete("/parcels/b").status() == 204
    move_clock(day * -5)
    expect rename(admin, "a", "b").status() == 200
    expect inbox(ann) == ["affected a b"]
  })
}

fn Farm.correct_start(self, to: Str) { expect @put(on_north.starting(to)).status() == 200 }

test "a late warning is listed once, at its worst, however the start and the lease change" {
  with_farm(tenancy, farm => {
    farm.upload(on: "05-02T09:00:00", Land { ..north, tenants: ["bob", "cy"] })
    for start_at in ["05-01T07:01:00", "05-01T07:02:00"] { farm.correct_start(start_at) }
    expect farm.lateness() == ["cy 1303200"]
    expect farm.shown("cy", "late.0.starts_at") == `"2030-05-01T07:00:00.000Z"`

    farm.correct_start("05-01T06:00:00")
    expect farm.lateness() == ["cy 1306800"]
    farm.upload(on: "05-02T10:00:00", Land { ..north, tenants: ["bob", "cy"], warning_days: 15 })
    expect farm.lateness() == ["cy 1393200"] and farm.shown("cy", "late.0.warning_days") == "15"

    entry = farm.shown("cy", "late")
    farm.upload(on: "05-02T11:00:00", Land { ..north, tenants: ["bob", "cy"] })
    expect farm.shown("cy", "late") == entry
    crash_and_restart()
    expect farm.shown("cy", "late") == entry and late(farm.admin) == ["cy north"]

    // So it is once the work has finished, and in every list.
    farm.wait_until("07-01T09:00:00")
    expect farm.shown("cy", "late") == entry
    expect farm.admin.get("/late-notices").json_at("items.0.late") == entry
    expect farm.admin.get("/unreached?work={farm.work}").json_at("items.2.late") == entry
  })
}

test "a warning that's dated afresh has a late entry of its own" {
  with_farm(tenancy, farm => {
    farm.upload(on: "05-02T09:00:00", Land { ..north, tenants: ["bob", "cy"] })
    farm.upload(on: "05-03T09:00:00", Land { ..north, tenants: ["bob"] })
    farm.upload(on: "05-04T09:00:00", Land { ..north, tenants: ["bob", "cy"] })
    farm.correct_start("05-01T07:01:00")
    expect farm.lateness() == ["cy 1303200", "cy 1476000"]
    expect late(farm.admin) == ["cy north", "cy north"]
  })
}

test "the pages of the late list have each late notice once, newest work first" {
  with_farm(squares, Farm { admin, .. } => {
    ids = ["02", "20", "03", "04"].map(first_day => {
      starts = "2027-03-{first_day}T08:00:00Z"
      announce(admin, lift.at(100, 50).starting(starts)).text_at("id")
    })

    expect one_by_one(admin, "/late-notices?", "notice.work") == [3, 3, 2, 2, 0, 0].map(i => ids[i])
    expect one_by_one(admin, "/late-notices?work={ids[2]}&", "person") == ["bob", "ann"]
  })
}

test "a move at the last minute is late only for those who are newly affected" {
  with_farm(squares, Farm { admin, .. } => {
    id = announce(admin, lift.at(0, 50)).text_at("id")
    wait(day * 17)
    _ = edit_work(admin, id, lift.at(100, 50))
    expect late(admin) == ["ann b", "bob b"]

    // Once it has begun, neither a shorter lease nor a cancellation hides that.
    wait(day * 3)
    _ = upload(admin, [Land { ..square_b, warning_days: 0 }])
    expect late(admin) == ["ann b", "bob b"]
    _ = cancel(admin, id)
    expect late(admin) == ["ann b", "bob b"]
  })
}

// This is a limit that the owner has accepted (NOTES.md).
test "work that a wrong clock had finished opens again, and its next change mends its notices" {
  with_farm(squares, Farm { admin, bob, cy, .. } => {
    id = announce(admin, lift.at(200, 50).starting(tomorrow).ending("2027-03-03T17:00:00Z"))
      .text_at("id")

    move_clock(day * 5)
    expect upload(admin, [Land { ..square_b, tenants: ["cy"] }]).status() == 200
    move_clock(day * -5)
    expect admin.get("/works/{id}").text_at("status") == "planned"
    expect inbox(bob) == ["affected b"] and inbox(cy) == []

    expect edit_work(admin, id, lift.at(200, 50).starting(tomorrow).ending("2027-03-04T17:00:00Z"))
        .status()
      == 200

    expect inbox(bob) == ["no_longer_affected"] and inbox(cy) == ["affected b"]
  })
}

// So is this.
test "a warning is dated by the machine's clock, even if that has been set back" {
  with_farm(squares, Farm { admin, ann, .. } => {
    move_clock(day * -10)
    expect announce(admin, lift.at(0, 50).starting(tomorrow)).status() == 201
    move_clock(day * 10)
    expect inbox(ann) == ["affected a"] and late(admin) == []
  })
}

test "receipts that race with news and with each other are saved once, and don't cover the news" {
  with_farm(Setting { ..squares, work: lift.at(100, 140) }, farm => {
    Farm { admin, ann, .. } = farm
    letter = receipt("ann", 1, "letter", Clock.now())
    statuses = simulate(only: [], () => tasks.map_index(5, i => match i {
      0 => edit_work(admin, farm.work, lift.at(100, 50)).status()
      1 | 2 => acknowledge(ann, farm.work, 1).status()
      else => record(admin, farm.work, [letter]).status()
    }))

    expect statuses == [200, 200, 200, 200, 200]
    expect farm.receipts("ann").size == 2
    expect farm.shown("ann", "notice.is_received") == "false"
  })
}

test "whatever fails, a batch of receipts is saved whole or not at all, and a retry is safe" {
  set_time_limit(120s)
  with_farm(Setting { ..squares, work: lift.at(100, 50) }, farm => {
    Farm { admin, ann, .. } = farm
    letters: List<Text> = ["ann", "bob"].map(name => receipt(name, 1, "letter", Clock.now()))

    // One fault sets the clock back, and a receipt that's then in the future is rightly refused.
    wait(day * 7)
    reply = simulate(() => record(admin, farm.work, letters))
    saved = farm.receipts("ann").size
    expect farm.receipts("bob").size == saved and farm.unreached().size == 2 - 2 * saved
    if reply.end is :status(200) { expect saved == 1 }

    expect record(admin, farm.work, letters).int_at("saved") == 2 - 2 * saved
    crash_and_restart()
    expect farm.receipts("ann").size == 1 and farm.unreached() == []
  })
}

test "when renames race for an id, and with a move and a receipt, one wins and no warning is lost" {
  with_farm(Setting { ..squares, work: lift.at(100, 50) }, farm => {
    Farm { admin, ann, .. } = farm
    warned_at = farm.shown("ann", "notice.sent_at")
    wait(1ms)
    statuses = simulate(only: [], () => tasks.map_index(4, i => match i {
      0 => rename(admin, "a", "d").status()
      1 => rename(admin, "b", "d").status()
      2 => edit_work(admin, farm.work, lift.at(100, 50).starting("2027-03-21T08:00:00Z")).status()
      else => acknowledge(ann, farm.work, 1).status()
    }))

    expect statuses == [200, 409, 200, 200] or statuses == [409, 200, 200, 200]
    expect inbox(ann) == [if statuses[0] == 200 { "affected b d" } else { "affected a d" }]
    expect farm.shown("ann", "notice.version") == "3"
    expect farm.shown("ann", "notice.is_received") == "true"
    for i in 0..2 {
      expect farm.shown("ann", "notice.parcels.{i}.warned_at") == warned_at
    }
  })
}

test "whatever fails, a rename is saved with its notices, and a retry doesn't send them twice" {
  set_time_limit(120s)
  with_farm(squares, Farm { admin, ann, bob, .. } => {
    _ = announce(admin, lift.at(100, 50))
    retrying = admin.with_header("idempotency-key", "key")
    reply = simulate(() => rename(retrying, "b", "d"))
    id = if admin.get("/parcels/d").status() == 200 { "d" } else { "b" }
    if reply.end is :status(200) { expect id == "d" }
    expect one_by_one(admin, "/parcels?", "id").size == 3
    expect inbox(ann) == ["affected a {id}"] and inbox(bob) == ["affected {id}"]

    expect rename(retrying, "b", "d").status() == 200
    crash_and_restart()
    expect inbox(bob) == ["affected d"] and bob.get("/inbox").int_at("items.0.version") == 2
  })
}

pub fn restart_with_admin(name: Str) {
  start(["ADMIN_NAME={name}", "ADMIN_PASSWORD={name} password"])
}

// Starts the server with each of these names in turn.
pub fn with_admins(names: [Str], scene: fn()) {
  scenarios.run(main, autostart: false, () => {
    for name in names { restart_with_admin(name) }
    scene()
  })
}

// This is what the releases without ranks did.
fn add_unranked_admin() {
  with saved_state.Store = database.open() {
    members.add_admin_from_env("OLD_NAME", "OLD_PASSWORD", database, role: 2)
  }
}

fn main_after_old_release() -> u8 {
  add_unranked_admin() catch _ { return 1 }
  main()
}

// Adds these admins as a release without ranks would have.
pub fn with_old_release(names: [Str], scene: fn()) {
  scenarios.run(main_after_old_release, autostart: false, () => {
    for name in names { start(["OLD_NAME={name}", "OLD_PASSWORD={name} password"]) }
    scene()
  })
}

// The rest plays the model's histories through the routes. Its hour 0 is the one that a scene
// begins in.
fn hour(number: Int) -> Moment { moment("2027-03-01T09:00:00Z") + 1h * number }

fn hour_at(reply: Reply, field: Str) -> Int {
  (moment(reply.text_at(field)) - hour(0)).seconds().floor_div(3_600)
}

const landholders: List<Text> = ["ann", "bob", "cy"]

fn land_for(id: Int, plot: Plot) -> Land {
  tenants: List<Text> = if plot.tenant is some(tenant) { [landholders[tenant]] } else { [] }
  Land {
    id: "p{id}",
    outline: plot.outline(),
    owners: [landholders[plot.owner]],
    tenants,
    notice_distance: plot.notice_distance(),
    warning_days: plot.days,
  }
}

fn dig_for(job: Job, revision: Int? = none) -> Dig {
  points = job.site.points()
  place: Spot = match job.site.form {
    :point => :point(points[0])
    :path => :path(points)
    :area => :area(points)
  }

  Dig { place, starts: "{hour(job.starts)}", ends: "{hour(job.ends)}", revision }
}

// `model` has yet to take this step. `ids` has the id of each of its jobs.
fn play(
  admin: TestClient,
  clients: [TestClient],
  step: Step,
  model: Model,
  edit ids: List<Text>,
) -> Int {
  match step {
    :upload(id, plot, other_id, other) => {
      var plots = Map.of_pairs([(Int(id), plot)])
      if other is some(second) { plots[other_id] = second }
      upload(admin, plots.map(land_for)).status()
    }
    :remove(id) => admin.delete("/parcels/p{id}").status()
    :rename(from, to) => rename(admin, "p{from}", "p{to}").status()
    :announce(_, _) => {
      reply = announce(admin, dig_for(model.job_in(step)))
      ids.push(reply.text_at("id"))
      reply.status()
    }
    :move(job, _, _) | :reschedule(job, _) | :shift(job, _) | :shorten(job, _) => {
      dig = dig_for(model.job_in(step), model.revision_in(step))
      edit_work(admin, ids.get(job) else "unknown", dig).status()
    }
    :cancel(job) => cancel(admin, ids.get(job) else "unknown").status()
    :acknowledge(_, _, _) | :record(_) => {
      ((job, person), Slip { version, how, at: when }) =
        model.slip_in(step) else panic("it has one")
      id = ids.get(job) else "unknown"
      if how == "inbox" { return acknowledge(clients[person], id, version).status() }
      record(admin, id, [receipt(landholders[person], version, how, hour(when))]).status()
    }
    :wait(days) => {
      wait(day * days)
      admin.get("/healthz").status()
    }
  }
}

fn status_for(step: Step, model: Model) -> Int {
  match step {
    :upload(_, _, _, _) | :wait(_) => 200
    :remove(id) => if model.plots.has(id) { 204 } else { 404 }
    :rename(from, _) if not model.plots.has(from) => 404
    :rename(_, _) => if model.refuses(step) { 409 } else { 200 }
    :announce(_, _) => 201
    :acknowledge(job, person, _) if not model.told.has((job, person)) => 404
    :record(errand) if errand.job >= model.jobs.size => 404
    :acknowledge(_, _, _) | :record(_) => if model.refuses(step) { 400 } else { 200 }
    :move(job, _, _) | :reschedule(job, _) | :shift(job, _) | :shorten(job, _) | :cancel(job) => {
      if job >= model.jobs.size { return 404 }
      if not model.is_open(job) or model.is_stale(step) { return 409 }
      if model.refuses(step) { 400 } else { 200 }
    }
  }
}

// Reads the notice at this path in a reply, without its late warnings.
fn told_at(reply: Reply, notice: Str) -> Told {
  var lines = Map<Text, Line>()
  for i in 0..reply.int_at("{notice}.parcels.size") {
    line = "{notice}.parcels.{i}"
    lines[reply.text_at("{line}.id")] = Line {
      holding: reply.text_at("{line}.holding"),
      millimeters: reply.json_at("{line}.distance").replace(".", "").to_int()
        else panic("that's a number"),
      days: reply.int_at("{line}.warning_days"),
      warned: hour_at(reply, "{line}.warned_at"),
    }
  }

  Told {
    status: reply.text_at("{notice}.status"),
    revision: reply.int_at("{notice}.revision"),
    version: reply.int_at("{notice}.version"),
    starts: hour_at(reply, "{notice}.starts_at"),
    sent: hour_at(reply, "{notice}.sent_at"),
    updated: hour_at(reply, "{notice}.updated_at"),
    lines,
    late: [],
  }
}

fn number_in(names: [Text], name: Str) -> Int { names.find(name) else panic("that's one of them") }

// Reads one of the managers' lists of notices.
fn deliveries(reply: Reply, ids: [Text]) -> Map<(Int, Int), Told> {
  var found = Map<(Int, Int), Told>()
  for i in 0..reply.int_at("items.size") {
    var told = told_at(reply, "items.{i}.notice")
    for j in 0..reply.int_at("items.{i}.late.size") {
      item = "items.{i}.late.{j}"
      (days, starts) = (reply.int_at("{item}.warning_days"), hour_at(reply, "{item}.starts_at"))
      expect hour_at(reply, "{item}.due_at") == starts - days * 24
      told.late.push(Late {
        parcel: reply.text_at("{item}.parcel"),
        days,
        warned: hour_at(reply, "{item}.warned_at"),
        starts,
      })
    }

    told.late.sort()
    job = number_in(ids, reply.text_at("items.{i}.notice.work"))
    expect found.put((job, number_in(landholders, reply.text_at("items.{i}.person"))), told) is none
  }

  found
}

// Reads what the receipts come to, from an item in one of the managers' lists.
fn got_at(reply: Reply, item: Str, is_unreached: Bool) -> Got {
  slips = List.filled_by(reply.int_at("{item}.receipts.size"), i => Slip {
    version: reply.int_at("{item}.receipts.{i}.version"),
    how: reply.text_at("{item}.receipts.{i}.how"),
    at: hour_at(reply, "{item}.receipts.{i}.at"),
  })

  var received = Map<Text, Int?>()
  for i in 0..reply.int_at("{item}.notice.parcels.size") {
    line = "{item}.notice.parcels.{i}"
    is_null = reply.json_at("{line}.received_at") == "null"
    received[reply.text_at("{line}.id")] = if is_null {
      none
    } else {
      some(hour_at(reply, "{line}.received_at"))
    }
  }

  Got {
    slips,
    is_received: reply.json_at("{item}.notice.is_received") == "true",
    is_unreached,
    received,
    late: json.decode<List<Text>>(reply.json_at("{item}.received_late")),
    due: hour_at(reply, "{item}.due_at"),
  }
}

fn expect_receipts_shown(admin: TestClient, model: Model, ids: [Text]) {
  var to_chase = Set<(Int, Int)>()
  for job, id in ids {
    unreached = deliveries(admin.get("/unreached?work={id}"), ids).keys()
    expect unreached.map(key => model.got(key.0, key.1).due).is_sorted()
    expect admin.get("/works/{id}").int_at("people_unreached") == unreached.size
    to_chase.extend(unreached.filter(key => model.now < model.ends_shown(key)))

    all = admin.get("/works/{id}/notices")
    for i, key in deliveries(all, ids).keys() {
      expect got_at(all, "items.{i}", unreached.has(key)) == model.got(job, key.1)
    }
  }

  listed = deliveries(admin.get("/unreached?limit=200"), ids).keys()
  expect Set.of(listed) == to_chase and listed.map(key => model.got(key.0, key.1).due).is_sorted()
}

fn expect_managers_see(admin: TestClient, model: Model, ids: [Text]) {
  late_ones = Map.of_pairs(model.told.filter_map((key, told) => if told.late.is_empty() {
    none
  } else {
    some((key, told))
  }))

  expect deliveries(admin.get("/late-notices?limit=200"), ids) == late_ones
  for job, id in ids {
    var all = copy model.told, overdue = copy late_ones
    all.retain((key, _) => key.0 == job)
    overdue.retain((key, _) => key.0 == job)
    expect deliveries(admin.get("/works/{id}/notices"), ids) == all
    expect deliveries(admin.get("/late-notices?work={id}"), ids) == overdue
    work = admin.get("/works/{id}")
    expect work.int_at("people_told") == all.size
      and work.int_at("people_told_late") == overdue.size
  }

  expect_receipts_shown(admin, model, ids)
}

fn expect_inbox(client: TestClient, person: Int, model: Model, ids: [Text]) {
  reply = client.get("/inbox")
  shown = List.filled_by(reply.int_at("items.size"), i => {
    (number_in(ids, reply.text_at("items.{i}.work")), told_at(reply, "items.{i}"))
  })

  expect shown.map(((_, told)) => -told.updated).is_sorted()
  own = model.told.filter_map(((job, reader), told) => if reader == person {
    some((job, Told { ..told, late: [] }))
  } else {
    none
  })

  expect shown.sorted_by(((job, _)) => job) == own.sorted_by(((job, _)) => job)
}

fn expect_same_through_routes(is_early: Bool, steps: [Step]) {
  with_server(() => {
    var admin = log_in("admin")
    var clients = landholders.map(name => joined(admin, name))

    // Requests take a little time, so a start can't be exactly on a deadline here.
    var model = Model { offset: if is_early { -1 } else { 1 } }, ids = List<Text>()
    for step in steps {
      wait(1ms)
      model.tick += 1
      expect play(admin, clients, step, model, edit ids) == status_for(step, model)
      model.apply(step)

      // A long history outlasts a session.
      if step is :wait(_) {
        admin = log_in("admin")
        clients = landholders.map(name => log_in(name))
      }

      expect_managers_see(admin, model, ids)
      for person, client in clients { expect_inbox(client, person, model, ids) }
    }

    crash_and_restart()
    expect_managers_see(admin, model, ids)
  })
}

test "after any history, the routes show what a plain model gives" (
  is_early: Bool,
  plots: [Plot; 2],
  site: Site,
  steps: [Step; 16],
) {
  set_time_limit(120s)
  expect_same_through_routes(is_early, history(plots, site, steps))
}

test "so they do when a parcel is warned late twice in one hour, and then renamed" {
  plot = Plot { slot: 0, owner: 0, tenant: none, reach: 0, days: 0 }
  site = Site { form: :point, column: 0, row: 0, size: 0 }
  steps: List<Step> = [
    :reschedule(0, 1),
    :shift(0, -1),
    :remove(0),
    :upload(0, plot, 0, none),
    :rename(0, 2),
  ]
  expect_same_through_routes(false, history([plot, plot], site, steps))
}

test "so they do when receipts come between the changes" (
  is_early: Bool,
  plots: [Plot; 2],
  rounds: [(Step, Age?, Errand); 5],
) {
  set_time_limit(120s)
  site = Site { form: :area, column: 2, row: 1, size: 2 }
  expect_same_through_routes(is_early, history(plots, site, among_receipts(rounds)))
}

test "so they do when parcels take each other's ids" (
  is_early: Bool,
  rounds: [(Step, One?, One, One); 5],
) {
  set_time_limit(120s)
  expect_same_through_routes(is_early, among_renames(rounds))
}

test "so they do when the start and the leases are corrected again and again" (
  is_early: Bool,
  rounds: [(Shift, One, Few, One?, One?); 4],
) {
  set_time_limit(120s)
  expect_same_through_routes(is_early, among_corrections(rounds))
}
