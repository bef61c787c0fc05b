// Uploading, listing and removing parcels.
import tasks
import server/scenarios { anonymous }
import /src/main { with_server }
import ./api { invite, is_bad_field, joined, log_in, one_by_one, upload }
import ./bodies { Land, batch, east, far_east, let_north, north, square_a, square_b }
import ./farm { Farm, one_field, squares, tenancy, with_farm }

with scenarios

test "only a manager can upload parcels" {
  with_server(() => {
    admin = log_in("admin")
    ann = joined(admin, "ann")
    parcels: List<Land> = [square_a, Land { ..square_b, tenants: [] }]
    expect upload(anonymous(), parcels).status() == 401
    expect upload(ann, parcels).status() == 403
    expect upload(admin, parcels).int_at("saved") == 2
  })
}

test "a bad parcel is refused, and the reply names its field" {
  with_server(() => {
    admin = log_in("admin")
    _ = invite(admin, "ann")
    for (name, bad, field) in [
      ("id", `"a"`, "id"),
      ("id", `".."`, "id"),
      ("owners", `["ann","nobody"]`, "owners[1]"),
      ("owners", "[]", "owners"),
      ("tenants", `["nobody"]`, "tenants[0]"),
      ("tenants", "null", "tenants"),
      ("outline", "[[100,100],[0,100]]", "outline"),
      ("outline", "[[100,0],[0,0],[100,100],[0,100]]", "outline"),
      ("outline", "[[50,100],[100,100],[0,100]]", "outline"),
      ("outline", "[[0,0],[100,0],[100,100],[100,0]]", "outline"),
      ("outline", "[[100,0],[0,0],[50,50],[100,100],[0,100]]", "outline"),
      ("outline", "[[0,0.0001],[100,0],[100,100],[0,100]]", "outline[0][1]"),
      ("outline", "[[100000000.001,0],[100,0],[100,100],[0,100]]", "outline[0][0]"),
      ("notice_distance", "-1", "notice_distance"),
      ("warning_days", "1.5", "warning_days"),
    ] {
      reply = upload(admin, [square_a, Land { ..square_a, id: "b", raw: [(name, bad)] }])
      expect is_bad_field(reply, "parcels[1].{field}")
    }

    expect admin.get("/parcels").int_at("items.size") == 0
  })
}

test "parcels can be listed, sent back edited, and removed" {
  with_server(() => {
    admin = log_in("admin")
    for name in ["ann", "bob"] { _ = invite(admin, name) }
    _ = upload(admin, [Land { ..square_b, owners: ["ANN"], tenants: ["bob", "bob"] }, square_a])
    first = admin.get("/parcels?limit=1")
    expect first.text_at("items.0.id") == "a"
    second = admin.get("/parcels?from={first.text_at("next")}")
    expect second.json_at("items.0.owners") == `["ann"]`
    expect second.json_at("items.0.tenants") == `["bob"]`

    edited = admin.get("/parcels/b").body.replace("200.000", "250.125")
    expect admin.post("/parcels", batch("parcels", [edited])).status() == 200
    expect admin.get("/parcels/b").body == edited

    expect admin.delete("/parcels/b").status() == 204
    expect admin.get("/parcels/b").status() == 404
    expect admin.delete("/parcels/b").status() == 404
  })
}

test "an upload that leaves out tenants is refused whole, and an empty list removes them" {
  with_farm(tenancy, farm => {
    wider = Land { ..far_east, tenants: none, notice_distance: 1000 }
    before = farm.everything()
    refusal = upload(farm.admin, [wider, Land { ..north, tenants: none }])
    expect is_bad_field(refusal, "parcels[1].tenants") and farm.everything() == before
    expect farm.shown("bob", "notice.version") == "1"
    expect farm.admin.get("/works/{farm.work}").int_at("people_told") == 2

    expect upload(farm.admin, [wider]).status() == 200
    expect farm.shown("cy", "notice.parcels.0.distance") == "900.000"
    expect upload(farm.admin, [Land { ..north, tenants: [] }]).status() == 200
    expect farm.shown("bob", "notice.status") == `"no_longer_affected"`
  })
}

type Tenancy = no_parcel | no_tenant | let_to_bob

test "any upload is refused at the first parcel that would lose tenants by leaving them out" (
  parcels: [(Tenancy, Bool?); 3],
) {
  with_server(() => {
    admin = log_in("admin")
    for name in ["ann", "bob", "cy"] { _ = invite(admin, name) }

    // Each is sent with Cy as its tenant, with an empty list or with none. Their ids go backward.
    var sent = List<Land>()
    for i, (was, names_cy) in parcels {
      id = "p{9 - i}"
      if was is not :no_parcel {
        tenants: List<Text> = if was is :let_to_bob { ["bob"] } else { [] }
        _ = upload(admin, [Land { ..north, id, tenants, warning_days: 7 }])
      }

      sent.push(match names_cy {
        none => Land { ..north, id, tenants: none }
        some(true) => Land { ..north, id, tenants: ["cy"] }
        some(false) => Land { ..north, id, tenants: [] }
      })
    }

    before = admin.get("/parcels").body
    reply = upload(admin, sent)
    if parcels.find_where(it => it is (:let_to_bob, none)) is some(first) {
      expect is_bad_field(reply, "parcels[{first}].tenants")
        and admin.get("/parcels").body == before
      return
    }

    expect reply.status() == 200
    for i, (_, names_cy) in parcels {
      tenants = admin.get("/parcels/p{9 - i}").json_at("tenants")
      expect tenants == if names_cy == true { `["cy"]` } else { "[]" }
    }
  })
}

test "when an upload with no list races with one that adds a tenant, the tenant stays" {
  with_farm(squares, Farm { admin, .. } => {
    statuses = simulate(only: [], () => tasks.map_index(2, i => match i {
      0 => upload(admin, [Land { ..north, id: "a", tenants: ["bob"] }]).status()
      else => upload(admin, [Land { ..north, id: "a", tenants: none }]).status()
    }))

    expect statuses == [200, 200] or statuses == [200, 400]
    expect admin.get("/parcels/a").json_at("tenants") == `["bob"]`
  })
}

test "an upload's other faults are refused before a missing list of tenants" {
  with_farm(one_field, Farm { admin, .. } => {
    unlisted = Land { ..north, tenants: none }
    nobodys = Land { ..east, owners: ["nobody"] }
    expect is_bad_field(upload(admin, [unlisted, nobodys]), "parcels[1].owners[0]")
    expect is_bad_field(upload(admin, [unlisted, let_north]), "parcels[1].id")

    sent: List<Land> = [
      Land { ..east, tenants: ["ann"] },
      Land { ..far_east, tenants: none },
      unlisted,
    ]
    expect is_bad_field(upload(admin, sent), "parcels[2].tenants")
    expect one_by_one(admin, "/parcels?", "id") == ["north"]
  })
}
