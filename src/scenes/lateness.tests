// When a warning is dated, and how the managers are shown one that was late.
import server/scenarios { TestClient, day, wait }
import ./api { announce, cancel, crash_and_restart, edit_work, late, one_by_one, upload }
import ./bodies { Land, lift, moment, north, on_north, square_b }
import ./farm { Farm, Setting, neighbors, squares, tenancy, time_at, with_farm }

with scenarios

test "managers see whose warning came too late, by each lease's own period" {
  with_farm(squares, Farm { admin, ann, .. } => {
    _ = upload(admin, [Land { ..square_b, warning_days: 21 }])
    in_time = announce(admin, lift.at(1000, 50)).text_at("id")
    work = announce(admin, lift.at(100, 50))
    id = work.text_at("id")
    expect work.int_at("people_told") == 2 and work.int_at("people_told_late") == 2
    expect late(admin) == ["ann b", "bob b"]
    expect late(admin, "?work={id}") == ["ann b", "bob b"] and late(admin, "?work={in_time}") == []
    expect admin.get("/late-notices?work=unknown").status() == 404

    told = admin.get("/works/{id}/notices")
    expect told.int_at("items.size") == 2
    expect told.text_at("items.0.late.0.due_at") == "2027-02-27T08:00:00.000Z"
    (warned_at, due_at) =
      (moment(told.text_at("items.0.late.0.warned_at")), moment("2027-02-27T08:00:00Z"))
    expect told.int_at("items.0.late.0.seconds_late") == (warned_at - due_at).ms().ceil_div(1000)
    expect ann.get("/late-notices").status() == 403
      and ann.get("/works/{id}/notices").status() == 403

    _ = edit_work(admin, id, lift.at(100, 50).starting("2027-03-23T08:00:00Z"))
    expect late(admin) == []
  })
}

test "a move at the last minute is late only for those who are newly affected" {
  with_farm(squares, Farm { admin, .. } => {
    id = announce(admin, lift.at(0, 50)).text_at("id")
    wait(day * 17)
    _ = edit_work(admin, id, lift.at(100, 50))
    expect late(admin) == ["ann b", "bob b"]

    // Once it has begun, neither a shorter lease nor a cancellation hides that.
    wait(day * 3)
    _ = upload(admin, [Land { ..square_b, warning_days: 0 }])
    expect late(admin) == ["ann b", "bob b"]
    _ = cancel(admin, id)
    expect late(admin) == ["ann b", "bob b"]
  })
}

test "the pages of the late list have each late notice once, newest work first" {
  with_farm(squares, Farm { admin, .. } => {
    ids = ["02", "20", "03", "04"].map(first_day => {
      starts = "2027-03-{first_day}T08:00:00Z"
      announce(admin, lift.at(100, 50).starting(starts)).text_at("id")
    })

    expect one_by_one(admin, "/late-notices?", "notice.work") == [3, 3, 2, 2, 0, 0].map(i => ids[i])
    expect one_by_one(admin, "/late-notices?work={ids[2]}&", "person") == ["bob", "ann"]
  })
}

// Work is inside Ann's field, and nobody else holds any land.
const no_neighbor = Setting {
  ..neighbors,
  parcels: [north],
  joined: ["ann", "bob"],
  work: on_north,
}

// When their own notice says that they were warned about its first parcel.
fn Farm.warned_at(self, reader: TestClient) -> Text {
  time_at(reader.get("/inbox/{@work}"), "parcels.0.warned_at")
}

test "a start that comes a minute early is sent to the inbox, but makes nobody's warning late" {
  with_farm(no_neighbor, farm => {
    farm.wait_until("04-02T09:00:00")
    expect announce(farm.admin, on_north.starting("06-01T07:00:00")).status() == 201
    farm.change(on: "04-30T09:00:00", on_north.starting("05-01T06:59:00"))
    notices = farm.ann.get("/inbox")
    expect notices.text_at("items.0.work") == farm.work
    expect notices.text_at("items.0.starts_at") == "2030-05-01T06:59:00.000Z"
    expect farm.warned_at(farm.ann) == "04-01T09:00:00" and farm.lateness() == []

    farm.change(on: "05-01T08:00:00", on_north.starting("05-01T06:30:00"))
    expect farm.warned_at(farm.ann) == "04-01T09:00:00" and farm.lateness() == []
  })
}

test "a start that comes exactly 24 hours early keeps the warning's date" {
  with_farm(no_neighbor, farm => {
    farm.change(on: "04-25T09:00:00", on_north.starting("04-30T07:00:00"))
    expect farm.warned_at(farm.ann) == "04-01T09:00:00" and farm.lateness() == []
  })
}

test "a start that comes 24 hours and a second early is a new warning" {
  with_farm(no_neighbor, farm => {
    farm.change(on: "04-25T09:00:00", on_north.starting("04-30T06:59:59"))
    expect farm.warned_at(farm.ann) == "04-25T09:00:00" and farm.lateness() == ["ann 784801"]
  })
}

test "small moves add up, even over a restart, and a new warning begins a new count" {
  with_farm(no_neighbor, farm => {
    farm.change(on: "04-25T09:00:00", on_north.starting("04-30T11:00:00"))
    expect farm.warned_at(farm.ann) == "04-01T09:00:00" and farm.lateness() == []
    crash_and_restart()
    farm.change(on: "04-26T09:00:00", on_north.starting("04-29T15:00:00"))
    expect farm.warned_at(farm.ann) == "04-26T09:00:00" and farm.lateness() == ["ann 928800"]
    farm.change(on: "04-27T09:00:00", on_north.starting("04-29T10:00:00"))
    expect farm.warned_at(farm.ann) == "04-26T09:00:00" and farm.lateness() == ["ann 946800"]
  })
}

test "taking back a postponement is a new warning" {
  with_farm(no_neighbor, farm => {
    farm.change(on: "04-02T09:00:00", on_north.starting("06-01T07:00:00"))
    farm.change(on: "04-28T09:00:00", on_north.starting("05-01T07:00:00"))
    expect farm.warned_at(farm.ann) == "04-28T09:00:00" and farm.lateness() == ["ann 957600"]
  })
}

test "a warning that keeps its date can fall short of the new start" {
  with_farm(Setting { ..no_neighbor, announced: "04-17T07:00:00" }, farm => {
    expect farm.lateness() == []
    farm.change(on: "04-20T09:00:00", on_north.starting("05-01T06:00:00"))
    expect farm.warned_at(farm.ann) == "04-17T07:00:00" and farm.lateness() == ["ann 3600"]
  })
}

test "a new tenant's count begins from the start that they were first shown" {
  with_farm(no_neighbor, farm => {
    farm.change(on: "04-02T09:00:00", on_north.starting("04-30T11:00:00"))
    farm.upload(on: "04-03T09:00:00", Land { ..north, tenants: ["bob"] })
    farm.change(on: "04-26T09:00:00", on_north.starting("04-29T15:00:00"))
    expect farm.warned_at(farm.ann) == "04-26T09:00:00"
      and farm.warned_at(farm.bob) == "04-03T09:00:00"
    expect farm.lateness() == ["ann 928800"]
  })
}

fn Farm.correct_start(self, to: Str) { expect @put(on_north.starting(to)).status() == 200 }

test "a late warning is listed once, at its worst, however the start and the lease change" {
  with_farm(tenancy, farm => {
    farm.upload(on: "05-02T09:00:00", Land { ..north, tenants: ["bob", "cy"] })
    for start_at in ["05-01T07:01:00", "05-01T07:02:00"] { farm.correct_start(start_at) }
    expect farm.lateness() == ["cy 1303200"]
    expect farm.shown("cy", "late.0.starts_at") == `"2030-05-01T07:00:00.000Z"`

    farm.correct_start("05-01T06:00:00")
    expect farm.lateness() == ["cy 1306800"]
    farm.upload(on: "05-02T10:00:00", Land { ..north, tenants: ["bob", "cy"], warning_days: 15 })
    expect farm.lateness() == ["cy 1393200"] and farm.shown("cy", "late.0.warning_days") == "15"

    entry = farm.shown("cy", "late")
    farm.upload(on: "05-02T11:00:00", Land { ..north, tenants: ["bob", "cy"] })
    expect farm.shown("cy", "late") == entry
    crash_and_restart()
    expect farm.shown("cy", "late") == entry and late(farm.admin) == ["cy north"]

    // So it is once the work has finished, and in every list.
    farm.wait_until("07-01T09:00:00")
    expect farm.shown("cy", "late") == entry
    expect farm.admin.get("/late-notices").json_at("items.0.late") == entry
    expect farm.admin.get("/unreached?work={farm.work}").json_at("items.2.late") == entry
  })
}

test "a warning that's dated afresh has a late entry of its own" {
  with_farm(tenancy, farm => {
    farm.upload(on: "05-02T09:00:00", Land { ..north, tenants: ["bob", "cy"] })
    farm.upload(on: "05-03T09:00:00", Land { ..north, tenants: ["bob"] })
    farm.upload(on: "05-04T09:00:00", Land { ..north, tenants: ["bob", "cy"] })
    farm.correct_start("05-01T07:01:00")
    expect farm.lateness() == ["cy 1303200", "cy 1476000"]
    expect late(farm.admin) == ["cy north", "cy north"]
  })
}
