// The scene that most tests begin from, and what the managers are shown of its work.
import server/scenarios { Reply, TestClient, as_user, wait }
import /src/main { with_server }
import ./api { acknowledge, announce, edit_work, invite, joined, log_in, receipt, record, upload }
import ./bodies {
  Dig, Land, between, east, far_east, gate, let_north, moment, north, on_north, square_a, square_b,
  square_c,
}

with scenarios

// Ann, Bob and Cy are always invited. If there's `work`, it's announced at once, unless `announced`
// gives a time to wait for.
pub data Setting {
  parcels: List<Land>,
  joined: List<Text> = ["ann"],
  work: Dig? = none,
  announced: Text? = none,
}

// Ann owns a and b, Bob rents b, and Cy owns c. It's still 1 March 2027, and there's no work.
pub const squares = Setting {
  parcels: [square_a, square_b, square_c],
  joined: ["ann", "bob", "cy"],
}

// Work is between Ann's field and Bob's.
pub const neighbors = Setting { parcels: [north, east], work: between, announced: "04-01T09:00:00" }

// Work is inside Ann's field, which Bob rents. Cy's is too far off to be affected.
pub const tenancy = Setting { ..neighbors, parcels: [let_north, far_east], work: on_north }

// The same work with a description, on a farm that has only that field.
pub const one_field = Setting { ..tenancy, parcels: [let_north], work: gate }

// Someone who hasn't joined isn't signed in. `work` is the id of the setting's work.
pub data Farm {
  admin: TestClient,
  ann: TestClient,
  bob: TestClient,
  cy: TestClient,
  joined: List<Text>,
  work: Text = "",
}

pub fn with_farm(setting: Setting, scene: fn(edit Farm)) {
  with_server(() => {
    admin = log_in("admin")
    [ann, bob, cy] = ["ann", "bob", "cy"].map(name => {
      if setting.joined.has(name) { return joined(admin, name) }
      _ = invite(admin, name)
      as_user(name)
    }) else panic("there are three")

    var farm = Farm { admin, ann, bob, cy, joined: setting.joined }
    expect upload(admin, setting.parcels).status() == 200
    if setting.announced is some(when) { farm.wait_until(when) }
    if setting.work is some(dig) { farm.work = announce(farm.admin, dig).text_at("id") }
    scene(edit farm)
  })
}

// Stops half a second short, since requests take a little time. So what's done next is done by
// `when`, and `time_at` shows it as then. Sessions don't last this long, so everyone logs in again.
pub fn Farm.wait_until(edit self, when: Str) {
  wait(moment(when) - 1m - Clock.now(), jumps: 1)
  @admin = log_in("admin")
  if @joined.has("ann") { @ann = log_in("ann") }
  if @joined.has("bob") { @bob = log_in("bob") }
  if @joined.has("cy") { @cy = log_in("cy") }
  wait(moment(when) - 500ms - Clock.now())
}

// Rounded up to the second, and in the form that `moment` takes. A null is "null".
pub fn time_at(reply: Reply, path: Str) -> Text {
  if reply.json_at(path) == "null" { return "null" }
  rounded = Moment.from_seconds(moment(reply.text_at(path)).micros().ceil_div(1_000_000))
  "{rounded}".trim_prefix("2030-").first_bytes(14)
}

pub fn Farm.put(self, dig: Dig) -> Reply { edit_work(@admin, @work, dig) }

pub fn Farm.change(edit self, on: Str, dig: Dig) {
  @wait_until(on)
  expect @put(dig).status() == 200
}

pub fn Farm.upload(edit self, on: Str, parcel: Land) {
  @wait_until(on)
  expect upload(@admin, [parcel]).status() == 200
}

// She acknowledges version 1.
pub fn Farm.reach_ann(edit self) {
  @wait_until("04-02T10:00:00")
  expect acknowledge(@ann, @work, 1).status() == 200
}

pub fn Farm.tell_bob(self, version: Int, how: Str, when: Str) -> Reply {
  record(@admin, @work, [receipt("bob", version, how, moment(when))])
}

// The managers' list of this work's notices, and the path in it of that person's.
pub fn Farm.delivery(self, name: Str) -> (Reply, Text) {
  reply = @admin.get("/works/{@work}/notices")
  for i in 0..reply.int_at("items.size") {
    if reply.text_at("items.{i}.person") == name { return (reply, "items.{i}") }
  }

  panic("they have no notice")
}

pub fn Farm.shown(self, name: Str, path: Str) -> Text {
  (reply, item) = @delivery(name)
  reply.json_at("{item}.{path}")
}

// Each listed parcel, its holding, and when it was warned.
pub fn Farm.warnings(self, name: Str) -> List<Text> {
  (reply, item) = @delivery(name)
  List.filled_by(reply.int_at("{item}.notice.parcels.size"), i => {
    path = "{item}.notice.parcels.{i}"
    (id, holding) = (reply.text_at("{path}.id"), reply.text_at("{path}.holding"))
    "{id} {holding} {time_at(reply, "{path}.warned_at")}"
  })
}

// One for each listed parcel.
pub fn Farm.received_at(self, name: Str) -> List<Text> {
  (reply, item) = @delivery(name)
  List.filled_by(reply.int_at("{item}.notice.parcels.size"), i => {
    time_at(reply, "{item}.notice.parcels.{i}.received_at")
  })
}

pub fn Farm.receipts(self, name: Str) -> List<Text> {
  (reply, item) = @delivery(name)
  List.filled_by(reply.int_at("{item}.receipts.size"), i => {
    path = "{item}.receipts.{i}"
    (version, how) = (reply.int_at("{path}.version"), reply.text_at("{path}.how"))
    "{version} {how} {time_at(reply, "{path}.at")} by {reply.text_at("{path}.recorded_by")}"
  })
}

// Each person and when they're due. It checks that the narrowed list and the count agree.
pub fn Farm.unreached(self) -> List<Text> {
  reply = @admin.get("/unreached")
  expect reply.json_at("items") == @admin.get("/unreached?work={@work}").json_at("items")
  expect reply.int_at("items.size") == @admin.get("/works/{@work}").int_at("people_unreached")
  List.filled_by(reply.int_at("items.size"), i => {
    "{reply.text_at("items.{i}.person")} {time_at(reply, "items.{i}.due_at")}"
  })
}

// All that a refused request has to leave as it was.
pub fn Farm.everything(self) -> List<Text> {
  paths: List<Text> = ["/parcels", "/works", "/works/{@work}/notices", "/late-notices"]
  paths.map(path => @admin.get(path).body)
}

// Each late entry as its person and its `seconds_late`. It checks that both lists have the same.
pub fn Farm.lateness(self) -> List<Text> {
  reply = @admin.get("/late-notices?work={@work}")
  var found = List<Text>()
  for i in 0..reply.int_at("items.size") {
    name = reply.text_at("items.{i}.person")
    expect reply.json_at("items.{i}.late") == @shown(name, "late")
    expect reply.int_at("items.{i}.late.size") > 0
    for j in 0..reply.int_at("items.{i}.late.size") {
      found.push("{name} {reply.int_at("items.{i}.late.{j}.seconds_late")}")
    }
  }

  found.sorted()
}
