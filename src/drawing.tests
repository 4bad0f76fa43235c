fn refusal(features: Str) -> Text {
  _ = read(`{"part": "Lid", "features": {` + features + "}}") catch e { return e.message }
  "accepted"
}

test "a tolerance is never ignored" {
  expect refusal(`"A": {"shape": "plane", "flatness": 0.0001}`) == "accepted"
  for bad in ["0", "-1", "0.00001", "null", `"tight"`] {
    expect refusal(`"A": {"shape": "plane", "flatness": ` + bad + "}")
      .contains("features.A.flatness")
  }

  expect refusal(`"A": {"shape": "plane", "flatnes": 1}`).contains("flatnes")
  expect refusal(`"A": {"shape": "plane", "flatness": 1}, "A": {"shape": "plane"}`)
    .contains("twice")
}
