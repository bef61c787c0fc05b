// Who is told of work, and how their notice follows the work and the parcels.
import tasks
import server/scenarios { day, wait }
import /src/main { with_server }
import ./api { announce, edit_work, inbox, invite, join, log_in, one_by_one, upload }
import ./bodies { Dig, Land, gate, let_north, lift, north, square_a, square_b, square_c }
import ./farm { Farm, one_field, squares, with_farm }

with scenarios

test "owners and tenants nearby each get one notice, which lists their own parcels" {
  with_farm(squares, Farm { admin, ann, bob, cy, .. } => {
    id = announce(admin, lift.at(70, 140)).text_at("id")
    expect inbox(ann) == ["affected a b"]
    expect inbox(bob) == ["affected b"]
    expect inbox(cy) == []

    notice = bob.get("/inbox/{id}")
    expect notice.json_at("parcels.0.distance") == "50.000"
    expect notice.text_at("parcels.0.holding") == "tenant"
    expect notice.text_at("description") == "Turbine 4"
    expect notice.json_at("place") == `{"point":[70.000,140.000]}`
    expect cy.get("/inbox/{id}").status() == 404
  })
}

test "a path and an area are measured too, and the latest notice comes first" {
  with_farm(squares, Farm { admin, ann, bob, cy, .. } => {
    _ = announce(admin, Dig {
      ..lift,
      raw: [("place", `{"path":[[-500,150.001],[500,150.001],[1500,50]]}`)],
    })

    expect inbox(ann) == [] and inbox(cy) == ["affected c"]
    wait(1m)
    _ = announce(admin, Dig {
      ..lift,
      place: :area([(-900, -900), (900, -900), (900, 900), (-900, 900)]),
    })

    wait(1m)
    _ = announce(admin, lift.at(10, 10))
    expect inbox(ann) == ["affected a", "affected a b"]
    expect inbox(bob) == ["affected b"]
  })
}

test "someone who joins later finds their notice waiting" {
  with_server(() => {
    admin = log_in("admin")
    invitation = invite(admin, "ann")
    _ = upload(admin, [square_a])
    _ = announce(admin, lift.at(0, 0))
    _ = join(invitation, "ann password")
    expect inbox(log_in("ann")) == ["affected a"]
  })
}

test "when work moves, those who are no longer affected are told so" {
  with_farm(squares, Farm { admin, ann, bob, cy, .. } => {
    id = announce(admin, lift.at(100, 50)).text_at("id")
    expect edit_work(admin, id, lift.at(0, 50)).int_at("revision") == 2
    expect inbox(ann) == ["affected a"] and inbox(bob) == ["no_longer_affected"]
    expect not bob.get("/inbox/{id}").contains("place")

    _ = edit_work(admin, id, lift.at(1000, 50))
    expect inbox(ann) == ["no_longer_affected"] and inbox(cy) == ["affected c"]
    expect bob.get("/inbox/{id}").int_at("revision") == 2

    _ = edit_work(admin, id, lift.at(200, 50))
    expect inbox(bob) == ["affected b"]
  })
}

test "a change brings its notice back to the top, and saving the same plan doesn't" {
  with_farm(squares, Farm { admin, ann, .. } => {
    id = announce(admin, lift.at(0, 50)).text_at("id")
    wait(1m)
    _ = announce(admin, lift.at(200, 50))
    wait(1m)
    expect edit_work(admin, id, lift.at(0, 50)).int_at("revision") == 1
    expect inbox(ann) == ["affected b", "affected a"]
    _ = edit_work(admin, id, Dig { ..lift.at(0, 50), description: "Turbine 5" })
    expect inbox(ann) == ["affected a", "affected b"]
    expect admin.get("/works").text_at("items.1.description") == "Turbine 5"
  })
}

test "the notices of open work follow changes to parcels" {
  with_farm(squares, Farm { admin, ann, bob, cy, .. } => {
    _ = announce(admin, lift.at(100, 50))
    told = ann.get("/inbox").body
    wait(day)
    _ = upload(admin, [Land { ..square_b, tenants: ["cy"] }])
    expect inbox(bob) == ["no_longer_affected"] and inbox(cy) == ["affected b"]
    expect ann.get("/inbox").body == told

    _ = upload(admin, [Land { ..square_c, notice_distance: 900 }])
    expect inbox(cy) == ["affected b c"]
    _ = admin.delete("/parcels/b")
    expect inbox(ann) == ["affected a"] and inbox(cy) == ["affected c"]
  })
}

test "the notices of finished work stay as they were" {
  with_farm(squares, Farm { admin, ann, bob, .. } => {
    _ = announce(admin, lift.at(0, 50))
    wait(day * 25)
    expect upload(admin, [Land { ..square_a, owners: ["bob"] }]).status() == 200
    expect inbox(ann) == ["affected a"] and inbox(bob) == []
  })
}

test "when a move and a change of tenant race, the notices agree with both" {
  with_farm(squares, Farm { admin, ann, bob, cy, .. } => {
    id = announce(admin, lift.at(0, 50)).text_at("id")
    statuses = simulate(only: [], () => tasks.map_index(3, i => match i {
      0 => upload(admin, [Land { ..square_b, tenants: ["cy"] }]).status()
      else => edit_work(admin, id, lift.at(200, 50)).status()
    }))

    expect statuses == [200, 200, 200]
    expect admin.get("/works/{id}").int_at("revision") == 2
    expect inbox(ann) == ["affected b"] and inbox(cy) == ["affected b"]

    // Bob was only told if the move came first.
    expect inbox(bob) == [] or inbox(bob) == ["no_longer_affected"]
  })
}

test "the pages of an inbox have each of its notices once, and nobody else's" {
  with_farm(squares, Farm { admin, ann, bob, .. } => {
    ids = [0, 200, 1000, 100].map(x => announce(admin, lift.at(x, 50)).text_at("id"))
    expect one_by_one(ann, "/inbox?", "work") == [ids[3], ids[1], ids[0]]
    expect one_by_one(bob, "/inbox?", "work") == [ids[3], ids[1]]

    // Someone else's cursor gets the caller's own first page.
    borrowed = bob.get("/inbox?from={ann.get("/inbox?limit=2").text_at("next")}")
    expect borrowed.body == bob.get("/inbox").body
  })
}

test "the same outline or start, written another way, sends nothing" {
  with_farm(one_field, farm => {
    closed = Land { ..let_north, outline: north.outline + [north.outline[0]] }
    expect upload(farm.admin, [closed]).status() == 200
    expect farm.admin.get("/parcels/north").int_at("outline.size") == 4

    reply = farm.put(Dig { ..gate, starts: "2030-05-01T09:00:00+02:00", revision: 1 })
    expect reply.status() == 200 and reply.int_at("revision") == 1
    expect farm.ann.get("/inbox/{farm.work}").int_at("version") == 1
  })
}
