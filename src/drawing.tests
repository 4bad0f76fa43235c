fn refusal(features: Str) -> Text {
  _ = read(`{"part": "Lid", "features": {` + features + "}}") catch e { return e.message }
  "accepted"
}

test "a tolerance is never ignored" {
  expect refusal(`"A": {"shape": "plane", "flatness": 0.0001}`) == "accepted"
  for bad in ["0", "-1", "0.00001", "null", `"tight"`] {
    expect refusal(`"A": {"shape": "plane", "flatness": ` + bad + "}")
      .contains("features.A.flatness")
  }

  expect refusal(`"A": {"shape": "plane", "flatnes": 1}`).contains("flatnes")
  expect refusal(`"A": {"shape": "plane", "flatness": 1}, "A": {"shape": "plane"}`)
    .contains("twice")
}

test "each shape has its own form tolerance" {
  expect refusal(`"H": {"shape": "cylinder", "cylindricity": 1}`) == "accepted"
  expect refusal(`"H": {"shape": "cylinder", "roundness": 1}`).contains("roundness")
}

test "a circle is square to a plane or a cylinder" {
  circle = `"H": {"shape": "circle", "square_to": "A", "roundness": 1}`
  expect refusal(circle + `, "A": {"shape": "` + each("plane", "cylinder") + `"}`) == "accepted"
  expect refusal(circle + each("", `, "A": {"shape": "circle", "square_to": "H"}`))
    == "features.H.square_to: must name a plane or a cylinder"
}
