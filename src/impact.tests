import ./geometry { Point }
import ./parcel { Lease }

fn strip(x: Int, owner: Str, tenants: List<Text>, notice_distance: Reach) -> Parcel {
  corners = [Point { x, y: 0 }, Point { x: x + 10, y: 0 }, Point { x, y: 10 }]
  lease = Lease { notice_distance, warning_days: 7 }
  Parcel { outline: Shape.area(corners), owners: [owner], tenants, lease }
}

test "each parcel is judged by its own lease, for its owners and its tenants" {
  var parcels = store.Table<ParcelId, Parcel>()
  parcels.put("near", strip(10, "ann", ["bo", "ann"], 10))
  parcels.put("short-lease", strip(20, "cy", [], 19))
  parcels.put("long-lease", strip(900, "ann", [], 1_000))
  affected = find_affected(Shape.point(Point { x: 0, y: 0 }), parcels)

  expect affected.keys().sorted() == ["ann", "bo"]
  expect affected["ann"].size == 2
  expect affected["ann"]["near"] == Impact { holding: :owner, distance: 10, warning_days: 7 }
  expect affected["ann"]["long-lease"].distance == 900
  expect affected["bo"].keys() == ["near"]
  expect affected["bo"]["near"].holding is :tenant
}
