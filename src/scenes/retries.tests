// Requests that are repeated with an idempotency key.
import json
import tasks
import server/scenarios { Reply, TestClient, anonymous, day, wait }
import ./api { announce, crash_and_restart, edit_work, inbox, is_conflict, one_by_one, receipt }
import ./bodies { Dig, Land, batch, gate, lift, on_north, square_a }
import ./farm { Farm, Setting, one_field, squares, tenancy, with_farm }

with scenarios

fn announce_with_key(manager: TestClient, key: Str, dig: Dig) -> Reply {
  announce(manager.with_header("idempotency-key", key), dig)
}

test "an announcement that's repeated within a week, even after a restart, is only made once" {
  with_farm(Setting { ..tenancy, work: none }, farm => {
    farm.wait_until("04-01T09:00:00")
    id = announce_with_key(farm.admin, "k1", on_north).text_at("id")
    for today in ["04-02T10:00:00", "04-08T08:00:00"] {
      farm.wait_until(today)
      reply = announce_with_key(farm.admin, "k1", on_north)
      expect reply.status() == 201 and reply.text_at("id") == id
      crash_and_restart()
    }

    expect one_by_one(farm.admin, "/works?", "id") == [id]
    expect one_by_one(farm.admin, "/unreached?", "person") == ["ann", "bob"]
  })
}

test "whatever fails, work is saved with its notices, and a retry doesn't send them twice" {
  set_time_limit(120s)
  with_farm(squares, Farm { admin, ann, bob, .. } => {
    dig = lift.at(100, 50)
    replies = simulate(() => tasks.map_index(2, i => announce_with_key(admin, "key-{i}", dig)))
    expect inbox(ann).size == admin.get("/works").int_at("items.size")
    for reply in replies {
      if reply.end is :status(201) {
        expect ann.get("/inbox/{reply.text_at("id")}").status() == 200
      }
    }

    for i in 0..2 {
      expect announce_with_key(admin, "key-{i}", dig).status() == 201
    }

    crash_and_restart()
    expect inbox(ann) == ["affected a b", "affected a b"]
    expect inbox(bob) == ["affected b", "affected b"]
  })
}

data Write { by: TestClient, method: Text, path: Text, body: Text }

fn Write.send(self) -> Reply { @by.call(@method, @path, @body) }

// Makes a write under a key of its own, and adds it to `made`.
fn make(edit made: List<Write>, by: TestClient, method: Str, path: Str, body: Str = "") -> Reply {
  write = Write { by: by.with_header("idempotency-key", "key-{made.size}"), method, path, body }
  reply = write.send()
  expect reply.status() < 300
  made.push(write)
  reply
}

// All but logging in, which takes no notice of a key, and begins a new session each time.
fn make_every_write(farm: Farm) -> List<Write> {
  Farm { admin, ann, bob, cy, .. } = farm
  var made = List<Write>()
  person = "/people/{make(edit made, admin, "POST", "/people", `{"name":"max"}`).text_at("id")}"
  code = make(edit made, admin, "POST", "{person}/code", `{}`).text_at("code")
  joining = json.object().put("code", code).put("password", "max password").finish()
  _ = make(edit made, anonymous(), "POST", "/join", joining)
  _ = make(edit made, admin, "PUT", "{person}/role", `{"role":"manager"}`)
  _ = make(edit made, bob, "POST", "/logout")
  passwords = `{"old_password":"cy password","new_password":"a better password"}`
  _ = make(edit made, cy, "POST", "/password", passwords)

  parcel = Land { ..square_a, id: "d" }
  _ = make(edit made, admin, "POST", "/parcels", batch("parcels", [parcel.json()]))
  _ = make(edit made, admin, "POST", "/parcels/d/rename", `{"id":"e"}`)
  _ = make(edit made, admin, "DELETE", "/parcels/e")
  id = make(edit made, admin, "POST", "/works", lift.at(0, 50).json()).text_at("id")
  _ = make(edit made, admin, "PUT", "/works/{id}", lift.at(100, 50).json())
  _ = make(edit made, ann, "POST", "/inbox/{id}/acknowledge", `{"version":1}`)
  letter = receipt("ann", 1, "letter", Clock.now())
  _ = make(edit made, admin, "POST", "/works/{id}/receipts", batch("receipts", [letter]))
  _ = make(edit made, admin, "POST", "/works/{id}/cancel")
  made
}

// The status and the body of each one's repeat.
fn repeat_all(made: [Write]) -> List<Text> {
  made.map(write => {
    reply = write.send()
    "{write.method} {write.path} {reply.status()} {reply.body}"
  })
}

test "for 7 days, a repeat of any write is answered as it is at once, and changes nothing" {
  (age, restarts) = (each(23h, 25h, day * 4, day * 7 - 1m), each(false, true))
  with_farm(squares, farm => {
    made = make_every_write(farm)
    paths: List<Text> = ["/people", "/parcels", "/works", "/unreached"]
    before = paths.map(path => farm.admin.get(path).body)
    at_once = repeat_all(made)
    wait(age)
    if restarts { crash_and_restart() }

    for i, answer in repeat_all(made) { expect answer == at_once[i] }
    expect paths.map(path => farm.admin.get(path).body) == before
  })
}

test "an edit that's repeated with its key after a restart isn't stale, but without it is" {
  with_farm(one_field, farm => {
    retitled = Dig { ..gate, title: "Cable", revision: 1 }
    for _ in 0..2 {
      reply = edit_work(farm.admin.with_header("idempotency-key", "k"), farm.work, retitled)
      expect reply.status() == 200 and reply.int_at("revision") == 2
      crash_and_restart()
    }

    expect is_conflict(farm.put(retitled), "stale")
  })
}
