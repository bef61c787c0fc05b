// What counts as news, and whom the managers have to chase with it.
import server/scenarios { day, wait }
import ./api { acknowledge, announce, cancel, crash_and_restart, late, one_by_one, receipt, record }
import ./bodies { Land, between, east, lift, tomorrow }
import ./farm { Farm, neighbors, squares, with_farm }

with scenarios

test "managers see whom to chase first, until the news has been received" {
  with_farm(neighbors, farm => {
    expect farm.unreached() == ["ann 04-17T07:00:00", "bob 04-24T07:00:00"]
    expect farm.ann.get("/inbox/{farm.work}").status() == 200 and farm.unreached().size == 2
    expect acknowledge(farm.ann, farm.work, 1).status() == 200
    expect farm.unreached() == ["bob 04-24T07:00:00"]
    expect farm.ann.get("/unreached").status() == 403
    expect farm.admin.get("/unreached?work=unknown").status() == 404
  })
}

fn Farm.reach_both(edit self) {
  @reach_ann()
  expect record(@admin, @work, [receipt("bob", 1, "visit", Clock.now())]).status() == 200
  expect @unreached() == []
}

test "a nearer parcel or a new one is news, which a receipt for an older version doesn't cover" {
  with_farm(neighbors, farm => {
    farm.reach_both()
    farm.change(on: "04-03T09:00:00", between.at(420, 150))
    expect farm.unreached() == ["ann 04-17T07:00:00"]
    expect farm.received_at("ann") == ["04-02T10:00:00"]

    farm.upload(on: "04-04T09:00:00", Land { ..east, tenants: ["ann"] })
    expect farm.shown("ann", "notice.version") == "3"
      and farm.shown("ann", "notice.revision") == "2"
    expect farm.shown("bob", "notice.version") == "2"
    expect acknowledge(farm.ann, farm.work, 2).status() == 200
    expect farm.unreached() == ["ann 04-17T07:00:00"]
    expect farm.received_at("ann") == ["null", "04-02T10:00:00"]

    farm.wait_until("04-05T08:00:00")
    expect acknowledge(farm.ann, farm.work, 3).status() == 200
    expect farm.unreached() == []
    expect farm.received_at("ann") == ["04-05T08:00:00", "04-02T10:00:00"]
  })
}

test "a start that comes over 24 hours early has to be received again" {
  with_farm(neighbors, farm => {
    farm.reach_both()
    farm.change(on: "04-10T09:00:00", between.starting("04-30T07:00:00"))
    expect farm.unreached() == []
    farm.change(on: "04-11T09:00:00", between.starting("04-30T06:00:00"))
    expect farm.unreached() == ["ann 04-16T06:00:00", "bob 04-23T06:00:00"]
    for name in ["ann", "bob"] {
      expect farm.shown(name, "notice.version") == "3" and farm.received_at(name) == ["null"]
    }

    farm.wait_until("04-13T09:00:00")
    expect farm.tell_bob(2, "letter", "04-12T12:00:00").status() == 200
    expect farm.receipts("bob").last() == "2 letter 04-12T12:00:00 by admin"
    expect farm.unreached().size == 2 and farm.received_at("bob") == ["null"]
  })
}

test "an end that goes back over 24 hours in all has to be received again, even over a restart" {
  with_farm(neighbors, farm => {
    farm.reach_both()
    farm.change(on: "04-03T09:00:00", between.ending("07-01T17:00:00"))
    expect farm.unreached() == []
    crash_and_restart()
    farm.change(on: "04-04T09:00:00", between.ending("07-01T17:00:01"))
    expect farm.unreached().size == 2
    for name in ["ann", "bob"] { expect farm.received_at(name) == ["04-02T10:00:00"] }
  })
}

test "a cancellation is only chased for those who heard of the work" {
  with_farm(neighbors, farm => {
    farm.reach_ann()
    farm.wait_until("04-05T09:00:00")
    expect cancel(farm.admin, farm.work).int_at("people_unreached") == 1
    expect farm.unreached() == ["ann 05-01T07:00:00"]

    farm.wait_until("04-06T09:00:00")
    expect farm.tell_bob(1, "letter", "04-04T12:00:00").status() == 200
    expect farm.unreached() == ["ann 05-01T07:00:00", "bob 05-01T07:00:00"]
    expect acknowledge(farm.ann, farm.work, 2).status() == 200
    expect farm.unreached() == ["bob 05-01T07:00:00"]
  })
}

test "news that arrives late is shown apart from late warnings, even once the work has ended" {
  with_farm(neighbors, farm => {
    farm.wait_until("04-20T09:00:00")
    expect farm.shown("ann", "received_late") == `["north"]`
    expect farm.shown("bob", "received_late") == "[]" and late(farm.admin) == []

    farm.wait_until("07-01T09:00:00")
    expect farm.admin.get("/unreached").int_at("items.size") == 0
    expect one_by_one(farm.admin, "/unreached?work={farm.work}&", "person") == ["ann", "bob"]
    expect farm.tell_bob(1, "letter", "04-24T07:00:01").status() == 200
    expect farm.admin.get("/works/{farm.work}").int_at("people_unreached") == 1
    expect farm.shown("bob", "received_late") == `["east"]` and late(farm.admin) == []
    expect farm.tell_bob(1, "phone", "04-24T07:00:00").status() == 200
    expect farm.shown("bob", "received_late") == "[]" and late(farm.admin) == []
  })
}

test "the pages of the unreached list have each notice once, earliest due first" {
  with_farm(squares, Farm { admin, .. } => {
    ids = [
      lift.at(100, 50),
      lift.at(100, 50).starting(tomorrow).ending("2027-03-02T17:00:00Z"),
      lift.at(0, 50).starting("2027-03-10T08:00:00Z"),
      lift.at(100, 50),
      lift.at(0, 50).starting("1970-01-01T08:00:00Z"),
    ].map(dig => announce(admin, dig).text_at("id"))

    wait(day * 2)
    expect one_by_one(admin, "/unreached?", "notice.work") == [4, 2, 0, 0, 3, 3].map(i => ids[i])
    expect one_by_one(admin, "/unreached?", "person") == ["ann", "ann", "ann", "bob", "ann", "bob"]
    expect admin.get("/unreached").text_at("items.0.due_at") == "1969-12-25T08:00:00.000Z"
  })
}
