const header = "feature,x,y,z,i,j,k\n"

fn refusal(text: Str) -> Text {
  _ = read(text, Set.of(["A"])) catch e { return e.message }
  "accepted"
}

test "a feature's points keep their lines, wherever they are in the file" {
  text = "\u{feff}Feature, X, Y, Z, I, J, K,note\r\nA, 1, 2, 3, 0, 0, 2,\r\n\r\n"
    + "B,0,0,0,1,0,0,\r\nA,-4.5,5,6e1,0,-1,0,again\r\n"
  expect points_of("A", read(text, Set.of(["A", "B"]))) == [
    Point { line: 2, center: vec3(1.0, 2.0, 3.0), outward: vec3(0.0, 0.0, 1.0) },
    Point { line: 5, center: vec3(-4.5, 5.0, 60.0), outward: vec3(0.0, -1.0, 0.0) },
  ]
}

test "a row that can't be used is never skipped" {
  expect refusal(header + "a,1,2,3,0,0,1") == `line 2: the drawing has no feature "a"`
  expect refusal(header + "A,1,2,3,0,0,0") == "line 2: i, j and k give no direction"
  expect refusal(header + "A,1,2,{each("", "oops", "NaN", "inf", "1e6")},0,0,1").contains("line 2")
  expect refusal(header + "A,1,2,3").contains("line 2")
  expect refusal("feature,x,y,z\nA,1,2,3").contains("column")
}
