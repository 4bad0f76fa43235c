fn refusal(features: Str) -> Text {
  _ = read(`{"part": "Lid", "features": {` + features + "}}") catch e { return e.message }
  "accepted"
}

test "a tolerance is never ignored" {
  expect refusal(`"A": {"shape": "plane", "flatness": 0.0001}`) == "accepted"
  for bad in ["0", "-1", "0.00001", "null", `"tight"`] {
    expect refusal(`"A": {"shape": "plane", "flatness": ` + bad + "}")
      .contains("features.A.flatness")
  }

  expect refusal(`"A": {"shape": "plane", "flatnes": 1}`).contains("flatnes")
  expect refusal(`"A": {"shape": "plane", "flatness": 1}, "A": {"shape": "plane"}`)
    .contains("twice")
}

test "each shape has its own form tolerance" {
  expect refusal(`"H": {"shape": "cylinder", "cylindricity": 1}`) == "accepted"
  expect refusal(`"H": {"shape": "cylinder", "roundness": 1}`).contains("roundness")
}

test "a circle is square to a plane or a cylinder" {
  circle = `"H": {"shape": "circle", "square_to": "A", "roundness": 1}`
  expect refusal(circle + `, "A": {"shape": "` + each("plane", "cylinder") + `"}`) == "accepted"
  expect refusal(circle + each("", `, "A": {"shape": "circle", "square_to": "H"}`))
    == "features.H.square_to: must name a plane or a cylinder"
}

// `before` is the hole's fields before its position, and `tolerance` may have more fields after it.
fn positioned(
  datums: Str = `["A", "B", "C"]`,
  to: Str = "[0, 0, 9]",
  tolerance: Str = "0.1",
  before: Str = "",
) -> Text {
  [
    `"A": {"shape": "plane", "datum": {"facing": "-z"}}`,
    `"B": {"shape": "plane", "datum": {"facing": "-y"}}`,
    `"C": {"shape": "plane", "datum": {"facing": "+x", "at": 80}}`,
    `"D": {"shape": "plane", "datum": {"facing": "+z", "at": 9}}`,
    `"E": {"shape": "plane"}`,
    `"H": {"shape": "cylinder", ` + before + `"position": {"tolerance": ` + tolerance,
    `"from": [0, 0, 0], "to": ` + to + `, "datums": ` + datums + "}}",
  ].join(",")
}

test "a position needs an axis, and three datums that fix every direction" {
  expect refusal(positioned(`["A", "B", "C"]`)) == "accepted"
  expect refusal(positioned(`["A", "B"]`)).starts_with("features.H.position.datums")
  expect refusal(positioned(each(`["A", "B", "D"]`, `["A", "B", "B"]`)))
    == "features.H.position.datums: must face along three different axes"
  for name in ["E", "H", "Z"] {
    expect refusal(positioned("[\"A\", \"B\", \"{name}\"]"))
      == "features.H.position.datums: {name} isn't a plane with a datum"
  }

  expect refusal(positioned(`["A", "B", "C"]`, to: "[0, 0, 0]"))
    == "features.H.position: from and to must differ"
}

test "a datum faces the way that the drawing says" {
  (facing, normal, origin) = each(
    ("+x", vec3(1.0, 0.0, 0.0), vec3(5.0, 0.0, 0.0)),
    ("-x", vec3(-1.0, 0.0, 0.0), vec3(5.0, 0.0, 0.0)),
    ("+y", vec3(0.0, 1.0, 0.0), vec3(0.0, 5.0, 0.0)),
    ("-y", vec3(0.0, -1.0, 0.0), vec3(0.0, 5.0, 0.0)),
    ("+z", vec3(0.0, 0.0, 1.0), vec3(0.0, 0.0, 5.0)),
    ("-z", vec3(0.0, 0.0, -1.0), vec3(0.0, 0.0, 5.0)),
  )

  face = `{"shape": "plane", "flatness": 1, "datum": {"at": 5, "facing": "` + facing + `"}}`
  datum = read(`{"part": "Lid", "features": {"A": ` + face + "}}").datum("A") else panic("no datum")
  expect datum.normal() == normal and datum.origin() == origin
}

fn sized(shape: Str, diameter: Str) -> Text {
  `"A": {"shape": "plane"}, "H": {"shape": ` + shape + `, "diameter": ` + diameter + "}"
}

test "a diameter is a tolerance, with two limits in order" {
  shape = each(`"cylinder"`, `"circle", "square_to": "A"`)
  expect refusal(sized(shape, `{"min": 0.0001, "max": 0.0002}`)) == "accepted"
  for bad in ["null", "20", "[20, 21]", "\{}", `{"min": 20}`, `{"max": 20}`] {
    expect refusal(sized(shape, bad)).starts_with("features.H.diameter")
  }

  for bad in ["0", "-1", "20.00001", "null", `"tight"`] {
    expect refusal(sized(shape, `{"max": 21, "min": ` + bad + "}"))
      .starts_with("features.H.diameter.min")
    expect refusal(sized(shape, `{"min": 19, "max": ` + bad + "}"))
      .starts_with("features.H.diameter.max")
  }

  for limits in [`{"min": 20, "max": 20}`, `{"min": 20.0001, "max": 20}`] {
    expect refusal(sized(shape, limits)) == "features.H.diameter: min must be below max"
  }
}

test "a plane has no diameter" {
  expect refusal(sized(`"plane", "flatness": 1`, each(`{"min": 20, "max": 21}`, "null")))
    .starts_with("features.H.diameter")
}

fn toleranced(fields: Str, diameter: Str = `"diameter": {"min": 8, "max": 8.1}, `) -> Text {
  positioned(tolerance: fields, before: diameter)
}

test "a position's tolerance may be 0 only with a material, and never negative" {
  material = `, "material": ` + each(`"maximum"`, `"least"`)
  expect refusal(toleranced("0" + material)) == "accepted"
  expect refusal(toleranced("-0.0001" + material))
    == "features.H.position.tolerance: can't be negative"
  expect refusal(toleranced("0.0001")) == "accepted"
  expect refusal(toleranced(each("0", "-0.0001")))
    == "features.H.position.tolerance: must be above 0"
}

test "a material is maximum or least, and needs a diameter" {
  for bad in ["null", `"Maximum"`, `"regardless"`, `""`, "0", `{"maximum": null}`, `["least"]`] {
    expect refusal(toleranced(`0.1, "material": ` + bad))
      .starts_with("features.H.position.material")
  }

  expect refusal(toleranced(`0.1, "material": "least"`, diameter: ""))
    == "features.H.position.material: needs a diameter on the feature"
}
