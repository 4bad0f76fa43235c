// Writes drawings for the tests, as JSON. It's done by hand, so that the reader is tested too.
import vectors { vec3 }
import ./drawing { Material }
import ./geometry { Vector }
import ./length { Millimeters }

pub fn drawing_with(features: [Text]) -> Text {
  object([member("part", quoted("Lid")), member("features", object(features))])
}

// Features

pub fn plane(name: Str, fields: [Text] = []) -> Text { feature(name, "plane", fields) }

pub fn cylinder(name: Str, fields: [Text] = []) -> Text { feature(name, "cylinder", fields) }

pub fn circle(name: Str, square_to: Str, fields: [Text] = []) -> Text {
  feature(name, "circle", [member("square_to", quoted(square_to))].list() + fields)
}

// Three datums that meet at the drawing's origin.
pub const corner: List<Text> = [
  plane("A", [datum("-z")]),
  plane("B", [datum("-y")]),
  plane("C", [datum("-x")]),
]

// Their fields

pub const boss: Text = member("side", quoted("boss"))

pub fn datum(facing: Str, at: Int? = none) -> Text {
  var fields: List<Text> = [member("facing", quoted(facing))]
  if at is some(place) { fields.push(member("at", "{place}")) }
  member("datum", object(fields))
}

pub fn flatness(tolerance: Millimeters) -> Text { member("flatness", figure(tolerance)) }

pub fn roundness(tolerance: Millimeters) -> Text { member("roundness", figure(tolerance)) }

pub fn cylindricity(tolerance: Millimeters) -> Text { member("cylindricity", figure(tolerance)) }

pub fn diameter(least: Millimeters, most: Millimeters) -> Text {
  member("diameter", object([member("min", figure(least)), member("max", figure(most))]))
}

pub fn position(
  ends: (Vector, Vector),
  tolerance: Millimeters = 0.05,
  material: Material? = none,
  datums: [Str] = ["A", "B", "C"],
) -> Text {
  var fields: List<Text> = [
    member("tolerance", figure(tolerance)),
    member("datums", "[{datums.map(quoted).join(", ")}]"),
    member("from", coordinates(ends.0)),
    member("to", coordinates(ends.1)),
  ]

  if material is some(given) { fields.push(member("material", quoted(given.name))) }
  member("position", object(fields))
}

// The ends of an axis that runs along z.
pub fn upright(x: Int, y: Int, from: F64 = 0.0, to: F64 = 30.0) -> (Vector, Vector) {
  (vec3(F64(x), F64(y), from), vec3(F64(x), F64(y), to))
}

// JSON

fn feature(name: Str, shape: Str, fields: [Text]) -> Text {
  member(name, object([member("shape", quoted(shape))].list() + fields))
}

fn object(members: [Text]) -> Text { "\{{members.join(", ")}}" }

fn member(name: Str, value: Str) -> Text { "{quoted(name)}: {value}" }

fn quoted(text: Str) -> Text { "\"{text}\"" }

fn figure(millimeters: Millimeters) -> Text { millimeters.text().without_trailing_zeros() }

fn coordinates(place: Vector) -> Text { "[{place.x}, {place.y}, {place.z}]" }
