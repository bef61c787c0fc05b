// These tests run the real server on a simulated network, disk and clock.
import json
import server/scenarios { Reply, TestClient, anonymous, as_user }

with scenarios

fn with_server(scene: fn()) {
  scenarios.run(main, settings: ["ADMIN_NAME=admin", "ADMIN_PASSWORD=admin password"], scene)
}

fn log_in(name: Str) -> TestClient {
  as_user(name)
    .with_login(anonymous().post("/login", "name={name}&password={name}+password", :form))
}

fn joined(name: Str) -> TestClient {
  as_user(name).with_login(anonymous().post("/join", "name={name}&password={name}+password", :form))
}

// A 100 m square whose lower left corner is at (x, 0). Its lease agrees 50 m and 7 days.
fn square(id: Str, x: Int, owner: Str, tenants: List<Text> = []) -> Text {
  outline = "[[{x},0],[{x + 100},0],[{x + 100},100],[{x},100]]"
  holders = "\"owners\":[\"{owner}\"],\"tenants\":{json.encode(tenants)}"
  "\{\"id\":\"{id}\",\"outline\":{outline},{holders},\"notice_distance\":50,\"warning_days\":7}"
}

fn upload(manager: TestClient, parcels: List<Text>) -> Reply {
  manager.post("/parcels", "\{\"parcels\":[{parcels.join(",")}]}")
}

test "only a manager can upload parcels" {
  with_server(() => {
    ann = joined("ann")
    parcels: List<Text> = [square("a", 0, "ann"), square("b", 100, "ann")]
    expect upload(anonymous(), parcels).status() == 401
    expect upload(ann, parcels).status() == 403
    expect upload(log_in("admin"), parcels).int_at("saved") == 2
  })
}

test "a bad parcel is refused, and the reply names its field" {
  with_server(() => {
    _ = joined("ann")
    admin = log_in("admin")
    for (good, bad, field) in [
      (`"b"`, `"a"`, "id"),
      (`"b"`, `".."`, "id"),
      (`["ann"]`, `["ann","nobody"]`, "owners[1]"),
      (`["ann"]`, "[]", "owners"),
      ("[]", `["nobody"]`, "tenants[0]"),
      ("[0,0],[100,0],", "", "outline"),
      ("[0,0]", "[0,0.0001]", "outline[0][1]"),
      ("[0,0]", "[100000000.001,0]", "outline[0][0]"),
      (":50", ":-1", "notice_distance"),
      (":7", ":1.5", "warning_days"),
    ] {
      reply = upload(admin, [square("a", 0, "ann"), square("b", 0, "ann").replace(good, bad)])
      expect reply.status() == 400
      expect reply.text_at("field") == "parcels[1].{field}"
    }
  })
}
