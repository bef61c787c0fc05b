// The parcels and plans that scenes send. To vary one, write `Land { ..north, warning_days: 7 }`.
import json { Json }
import time

// Names and their JSON, for what a builder's fields can't hold. Each replaces the field of its
// name.
pub type RawFields = List<(Text, Text)>

// A writer keeps the first value that it's given for a name.
fn object_with(raw: RawFields) -> json.Writer {
  var object = json.object()
  for (name, value) in raw { object = object.raw(name, value) }
  object
}

// An upload, or a batch of receipts.
pub fn batch(name: Str, items: [Text]) -> Text { json.object().raw_list(name, items).finish() }

pub data Land {
  id: Text,
  outline: List<(Int, Int)>,
  owners: List<Text>,
  tenants: List<Text>? = some([]),  // With none, the list is left out.
  notice_distance: Int = 50,
  warning_days: Int,
  raw: RawFields = [],
}

pub fn Land.json(self) -> Text {
  sent = object_with(@raw)
    .put("id", @id)
    .put("outline", @outline)
    .put("owners", @owners)
    .put("notice_distance", @notice_distance)
    .put("warning_days", @warning_days)
  if @tenants is some(names) { sent.put("tenants", names).finish() } else { sent.finish() }
}

// Its lower left corner is at (left, 0).
pub fn rectangle(left: Int, width: Int, height: Int) -> List<(Int, Int)> {
  [(left, 0), (left + width, 0), (left + width, height), (left, height)]
}

// Three squares of 100 m. The first two are side by side, and the third is a long way off.
pub const square_a = Land {
  id: "a",
  outline: rectangle(0, 100, 100),
  owners: ["ann"],
  warning_days: 7,
}

pub const square_b = Land {
  ..square_a,
  id: "b",
  outline: rectangle(100, 100, 100),
  tenants: ["bob"],
}

pub const square_c = Land {
  ..square_a,
  id: "c",
  outline: rectangle(1000, 100, 100),
  owners: ["cy"],
}

// Three fields. There's 60 m between north and east, and 600 m between north and far east.
pub const north = Land {
  id: "north",
  outline: rectangle(0, 400, 300),
  owners: ["ann"],
  warning_days: 14,
}

pub const east = Land {
  id: "east",
  outline: rectangle(460, 400, 300),
  owners: ["bob"],
  warning_days: 7,
}

pub const far_east = Land {
  ..north,
  id: "far-east",
  outline: rectangle(1000, 400, 300),
  owners: ["cy"],
}

pub const let_north = Land { ..north, tenants: ["bob"] }

// A test writes a time as "05-01T07:00:00", which is in 2030 and in UTC, or else in full.
fn in_full(when: Str) -> Text {
  if when.size == 14 { "2030-{when}Z" } else { when }
}

pub fn moment(when: Str) -> Moment { time.parse(in_full(when)) else panic("that's a time") }

pub type Spot = point((Int, Int)) | path(List<(Int, Int)>) | area(List<(Int, Int)>)
pub Spot is Json

// A plan. A description or a revision that's none is left out.
pub data Dig {
  title: Text = "Trench",
  description: Text? = none,
  place: Spot,
  starts: Text = "05-01T07:00:00",
  ends: Text = "06-30T17:00:00",
  revision: Int? = none,
  raw: RawFields = [],
}

pub fn Dig.json(self) -> Text {
  var sent = object_with(@raw)
    .put("title", @title)
    .put("place", @place)
    .put("starts_at", in_full(@starts))
    .put("ends_at", in_full(@ends))
  if @description is some(text) { sent = sent.put("description", text) }
  if @revision is some(number) { sent = sent.put("revision", number) }
  sent.finish()
}

pub fn Dig.at(self, x: Int, y: Int) -> Dig { Dig { ..self, place: :point((x, y)) } }
pub fn Dig.starting(self, starts: Str) -> Dig { Dig { ..self, starts } }
pub fn Dig.ending(self, ends: Str) -> Dig { Dig { ..self, ends } }

// Work for the squares. It starts 19 days after a scene begins, and ends 5 days after that.
pub const lift = Dig {
  title: "Crane lift",
  description: "Turbine 4",
  place: :point((0, 0)),
  starts: "2027-03-20T08:00:00Z",
  ends: "2027-03-25T17:00:00Z",
}

// A start that's too soon for any of their leases.
pub const tomorrow: Text = "2027-03-02T08:00:00Z"

// Work for the fields, in 2030. The first two are inside north, and the last is 30 m from both
// north and east.
pub const on_north = Dig { place: :point((100, 50)) }
pub const gate = Dig { ..on_north, description: "Gate 3" }
pub const between = Dig { place: :point((430, 150)) }
