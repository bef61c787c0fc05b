// Who may use each route, and what a landholder can learn of anyone else.
import server/access_test { Customer }
import server/request_search
import server/scenarios { anonymous }
import server/two_worlds
import /src/main { with_server }
import ./api {
  acknowledge, announce, edit_work, invite, joined, log_in, new_code, new_manager, receipt, record,
  reset, upload,
}
import ./bodies { Dig, Land, Spot, lift, rectangle, square_a, square_b, square_c, tomorrow }

with scenarios

// Each customer is a landholder who has a late notice, a long way from any other.
fn set_up_landholder(name: Str) -> Customer {
  admin = log_in("admin")
  (person, spare) = (joined(admin, name), log_in(name))
  (manager, manager_id) = new_manager(admin, "{name}-manager")

  // The access test copies these. Left to itself, it would reset its own people's passwords.
  partner = invite(admin, "{name}-partner").text_at("id")
  expect new_code(admin, partner).status() == 201 and reset(admin, partner).status() == 201

  owners: List<Text> = [name, "{name}-partner"]
  x = 10_000 * admin.get("/people").int_at("items.size")
  _ = upload(admin, [
    Land { ..square_a, id: "{name}-field", outline: rectangle(x, 100, 100), owners },
  ])
  for place in [Spot.path([(x, 0), (x, 9)]), Spot.area([(x, 0), (x, 9), (x + 9, 0)])] {
    other = announce(admin, Dig { ..lift, place }).text_at("id")
    _ = edit_work(admin, other, Dig { ..lift, place, starts: "2027-03-21T08:00:00Z" })
  }

  own = Dig { ..lift.at(x, 0), title: "{name} lift" }
  id = announce(admin, own).text_at("id")
  _ = edit_work(admin, id, own.at(x, 50).starting(tomorrow))
  expect acknowledge(person, id, 1).status() == 200
  letter = receipt(name, 2, "letter", Clock.now(), "Left at {name}'s gate")
  expect record(admin, id, [letter]).status() == 200
  Customer {
    people: [person],
    staff: [admin, manager],
    staff_only: ["/people/*", "/parcels/*", "/works/*", "/late-notices", "/unreached"],
    leavers: [
      (spare, spare.new_request("POST", "/logout", "")),
      (manager, admin.new_request("PUT", "/people/{manager_id}/role", `{"role":"landholder"}`)),
    ],
  }
}

test "each route keeps landholders apart, and the managers' routes from them" {
  set_time_limit(5m)

  access_test.run(with_server, set_up_landholder, [
    // A code works for whoever holds it, with no session.
    :shared_input("POST /join", "code"),
    :outlives_removal("POST /join"),
  ])
}

test "no sequence of requests breaks a rule" (seed: request_search.Seed) {
  set_time_limit(5m)
  request_search.run(with_server, seed, set_up_landholder)
}

test "a landholder can't tell that there's work near someone else" {
  two_worlds.run(with_server, worlds => {
    admin = log_in("admin")
    (ann, bob) = (joined(admin, "ann"), joined(admin, "bob"))
    _ = upload(admin, [square_a, Land { ..square_c, owners: ["bob"] }])
    _ = worlds.secretly(
      owner: ann,
      outsiders: [bob, anonymous()],
      () => announce(admin, lift.at(0, 0)),
    )
  })
}

test "a landholder can't tell who else is told of the same work" {
  two_worlds.run(with_server, worlds => {
    admin = log_in("admin")
    (ann, bob) = (joined(admin, "ann"), joined(admin, "bob"))
    _ = upload(admin, [Land { ..square_b, owners: ["bob"], tenants: [] }])
    for starts in [tomorrow, lift.starts] { _ = announce(admin, lift.at(100, 50).starting(starts)) }

    _ = worlds.secretly(owner: ann, outsiders: [bob, anonymous()], () => upload(admin, [
      square_a,
      Land { ..square_b, owners: ["bob"], tenants: ["ann"] },
    ]))
    worlds.also_get(["/inbox?limit=1", "/inbox?limit=2"])
  })
}

test "someone whom the work has left can't tell where it went" {
  two_worlds.run(with_server, worlds => {
    admin = log_in("admin")
    (ann, bob) = (joined(admin, "ann"), joined(admin, "bob"))
    _ = upload(admin, [square_a, Land { ..square_c, owners: ["bob"] }])
    id = announce(admin, lift.at(1000, 50)).text_at("id")
    _ = worlds.secretly_either(
      owner: ann,
      outsiders: [bob, anonymous()],
      () => edit_work(admin, id, lift.at(0, 50)),
      () => edit_work(admin, id, lift.at(5000, 50)),
    )
  })
}
