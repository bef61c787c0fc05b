// The requests that scenes make, and ways to read the replies. A test's people each have their name
// and then " password" as their password.
import json
import server/scenarios { Reply, TestClient, anonymous, as_user, kill, start }
import ./bodies { Dig, Land, batch }

with scenarios

pub fn crash_and_restart() {
  kill()
  start([])
}

pub fn try_login(name: Str) -> Reply {
  anonymous().post("/login", "name={name}&password={name}+password", :form)
}

pub fn log_in(name: Str) -> TestClient { as_user(name).with_login(try_login(name)) }

pub fn invite(manager: TestClient, name: Str) -> Reply {
  manager.post("/people", json.object().put("name", name).finish())
}

pub fn join(invitation: Reply, password: Str) -> Reply {
  body = json.object().put("code", invitation.text_at("code")).put("password", password)
  anonymous().post("/join", body.finish())
}

pub fn joined(manager: TestClient, name: Str) -> TestClient {
  expect join(invite(manager, name), "{name} password").status() == 200
  log_in(name)
}

pub fn ids_by_name(manager: TestClient) -> Map<Text, Text> {
  people = manager.get("/people")
  Map.of_pairs(List.filled_by(people.int_at("items.size"), i => {
    (people.text_at("items.{i}.name"), people.text_at("items.{i}.id"))
  }))
}

pub fn new_code(caller: TestClient, id: Str) -> Reply { caller.post("/people/{id}/code", `{}`) }

pub fn reset(caller: TestClient, id: Str) -> Reply {
  caller.post("/people/{id}/code", `{"resets_password":true}`)
}

pub fn give_role(caller: TestClient, id: Str, role: Str) -> Reply {
  caller.put("/people/{id}/role", json.object().put("role", role).finish())
}

// Also returns their id.
pub fn new_manager(admin: TestClient, name: Str) -> (TestClient, Text) {
  invitation = invite(admin, name)
  _ = join(invitation, "{name} password")
  id = invitation.text_at("id")
  expect give_role(admin, id, "manager").status() == 200
  (log_in(name), id)
}

pub fn upload(manager: TestClient, parcels: List<Land>) -> Reply {
  manager.post("/parcels", batch("parcels", parcels.map(land => land.json())))
}

pub fn rename(manager: TestClient, from: Str, to: Str) -> Reply {
  manager.post("/parcels/{from}/rename", json.object().put("id", to).finish())
}

pub fn announce(manager: TestClient, dig: Dig) -> Reply { manager.post("/works", dig.json()) }

pub fn edit_work(manager: TestClient, id: Str, dig: Dig) -> Reply {
  manager.put("/works/{id}", dig.json())
}

pub fn cancel(manager: TestClient, id: Str) -> Reply { manager.post("/works/{id}/cancel", "") }

pub fn acknowledge(reader: TestClient, id: Str, version: Int) -> Reply {
  reader.post("/inbox/{id}/acknowledge", json.object().put("version", version).finish())
}

pub fn receipt(person: Str, version: Int, how: Str, when: Moment, note: Str? = none) -> Text {
  sent = json.object().put("person", person).put("version", version).put("how", how).put("at", when)
  if note is some(text) { sent.put("note", text).finish() } else { sent.finish() }
}

pub fn record(manager: TestClient, id: Str, receipts: List<Text>) -> Reply {
  manager.post("/works/{id}/receipts", batch("receipts", receipts))
}

pub fn is_bad_field(reply: Reply, name: Str) -> Bool {
  reply.status() == 400 and reply.text_at("field") == name
}

pub fn is_conflict(reply: Reply, code: Str) -> Bool {
  reply.status() == 409 and reply.text_at("error") == code
}

// Follows `next` with one item on each page, and returns that field of each.
pub fn one_by_one(client: TestClient, path: Str, field: Str) -> List<Text> {
  var found = List<Text>(), from = ""
  loop {
    page = client.get("{path}limit=1&from={from}")
    expect page.int_at("items.size") == 1
    found.push(page.text_at("items.0.{field}"))
    if page.json_at("next") == "null" { return found }
    from = page.text_at("next")
  }
}

// Each notice as its status and its parcels, as in "affected a b".
pub fn inbox(person: TestClient) -> List<Text> {
  reply = person.get("/inbox")
  List.filled_by(reply.int_at("items.size"), i => {
    var line = reply.text_at("items.{i}.status")
    for j in 0..reply.int_at("items.{i}.parcels.size") {
      line.add(" {reply.text_at("items.{i}.parcels.{j}.id")}")
    }

    line
  })
}

// Each late warning as its person and its parcel.
pub fn late(manager: TestClient, query: Str = "") -> List<Text> {
  reply = manager.get("/late-notices{query}")
  var found = List<Text>()
  for i in 0..reply.int_at("items.size") {
    for j in 0..reply.int_at("items.{i}.late.size") {
      found.push("{reply.text_at("items.{i}.person")} {reply.text_at("items.{i}.late.{j}.parcel")}")
    }
  }

  found.sorted()
}
