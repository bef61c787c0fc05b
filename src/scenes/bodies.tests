// The parcels that scenes send. To vary one, write `Land { ..north, warning_days: 7 }`.
import json

// Names and their JSON, for what a builder's fields can't hold. Each replaces the field of its
// name.
pub type RawFields = List<(Text, Text)>

// A writer keeps the first value that it's given for a name.
fn object_with(raw: RawFields) -> json.Writer {
  var object = json.object()
  for (name, value) in raw { object = object.raw(name, value) }
  object
}

// An upload, or a batch of receipts.
pub fn batch(name: Str, items: [Text]) -> Text { json.object().raw_list(name, items).finish() }

pub data Land {
  id: Text,
  outline: List<(Int, Int)>,
  owners: List<Text>,
  tenants: List<Text>? = some([]),  // With none, the list is left out.
  notice_distance: Int = 50,
  warning_days: Int,
  raw: RawFields = [],
}

pub fn Land.json(self) -> Text {
  sent = object_with(@raw)
    .put("id", @id)
    .put("outline", @outline)
    .put("owners", @owners)
    .put("notice_distance", @notice_distance)
    .put("warning_days", @warning_days)
  if @tenants is some(names) { sent.put("tenants", names).finish() } else { sent.finish() }
}

// Its lower left corner is at (left, 0).
pub fn rectangle(left: Int, width: Int, height: Int) -> List<(Int, Int)> {
  [(left, 0), (left + width, 0), (left + width, height), (left, height)]
}

// Three squares of 100 m. The first two are side by side, and the third is a long way off.
pub const square_a = Land {
  id: "a",
  outline: rectangle(0, 100, 100),
  owners: ["ann"],
  warning_days: 7,
}

pub const square_b = Land {
  ..square_a,
  id: "b",
  outline: rectangle(100, 100, 100),
  tenants: ["bo"],
}

pub const square_c = Land {
  ..square_a,
  id: "c",
  outline: rectangle(1000, 100, 100),
  owners: ["cy"],
}

// Three fields. There's 60 m between north and east, and 600 m between north and far east.
pub const north = Land {
  id: "north",
  outline: rectangle(0, 400, 300),
  owners: ["ann"],
  warning_days: 14,
}

pub const east = Land {
  id: "east",
  outline: rectangle(460, 400, 300),
  owners: ["bob"],
  warning_days: 7,
}

pub const far_east = Land {
  ..north,
  id: "far-east",
  outline: rectangle(1000, 400, 300),
  owners: ["cy"],
}
