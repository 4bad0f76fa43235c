const header = "feature,x,y,z,i,j,k\n"

fn refusal(text: Str) -> Text {
  _ = read(text, Set.of(["A"])) catch e { return e.message }
  "accepted"
}

test "a feature's points keep their lines, wherever they are in the file" {
  text = "\u{feff}Feature, X, Y, Z, I, J, K,note\r\nA, 1, 2, 3, 0, 0, 2,\r\n\r\n"
    + "B,0,0,0,1,0,0,\r\nA,-4.5,5,6e1,0,-1,0,again\r\n"
  expect points_of("A", read(text, Set.of(["A", "B"]))) == [
    Point { line: 2, center: vec3(1.0, 2.0, 3.0), outward: vec3(0.0, 0.0, 1.0) },
    Point { line: 5, center: vec3(-4.5, 5.0, 60.0), outward: vec3(0.0, -1.0, 0.0) },
  ]
}

test "a row that can't be used is never skipped" {
  expect refusal(header + "a,1,2,3,0,0,1") == `line 2: the drawing has no feature "a"`
  expect refusal(header + "A,1,2,3,0,0,0") == "line 2: i, j and k give no direction"
  expect refusal(header + "A,1,2,{each("", "oops", "NaN", "inf", "1e6")},0,0,1").contains("line 2")
  expect refusal(header + "A,1,2,3").contains("line 2")
  expect refusal("feature,x,y,z\nA,1,2,3").contains("column")
}

type Name = a | b
type Gap = nothing | blank_line | two_line_note

data WrittenRow { name: Name, x: i16, y: i16, z: i16, gap: Gap, is_repeated: Bool }

test "every row becomes one reading, in order" (
  rows: List<WrittenRow>,
  is_crlf: Bool,
  is_ended: Bool,
) {
  var lines: List<Text> = ["feature,x,y,z,i,j,k,note"], expected = List<Reading>()
  for row in rows {
    center = vec3(F64(row.x), F64(row.y), F64(row.z)) / 4.0
    for _ in 0..if row.is_repeated { 2 } else { 1 } {
      point = Point { line: lines.size + 1, center, outward: vec3(0.0, -1.0, 0.0) }
      expected.push(Reading { feature: row.name.name, point })
      line = "{row.name.name},{center.x},{center.y},{center.z},0,-3,0,"
      lines.extend(match row.gap {
        :nothing => [line].list()
        :blank_line => [line, ""].list()
        :two_line_note => [line + `"burr,`, `removed"`].list()
      })
    }
  }

  ending = if is_crlf { "\r\n" } else { "\n" }
  text = lines.join(ending) + if is_ended { ending } else { "" }
  expect read(text, Set.of(["a", "b"])) == expected
}

test "a coordinate may be 100 m from 0, and no more" {
  sign = each("", "-")
  expect refusal(header + "A,{sign}100000,0,0,0,0,1") == "accepted"
  expect refusal(header + "A,{sign}100000.0001,0,0,0,0,1").contains("line 2")
}

// To CSV, two ditto marks are the quotes around one cell, which holds all that's between them.
test "ditto marks in a note don't hide a row" {
  (columns, first, second) = each(
    ("feature,x,y,z,i,j,k,note", `A,1,2,3,0,0,1,"`, `A,4,5,6,0,0,1,"`),
    ("note,feature,x,y,z,i,j,k", `",A,1,2,3,0,0,1`, `",A,4,5,6,0,0,1`),
    ("feature,note,x,y,z,i,j,k", `A,",1,2,3,0,0,1`, `A,",4,5,6,0,0,1`),
  )

  expect refusal("{columns}\n{first}\n{second}\n")
    == "line 2: a quote runs on to a later line, and may hide a row"
}

test "a quote in the header doesn't hide a row" {
  expect refusal(`feature,x,y,z,i,j,k,"note` + "\n" + `A,1,2,3,0,0,1,"`)
    == "line 1: a quote runs on to a later line, and may hide a row"
}

test "a note may have many commas, or several lines" {
  note = each("a,b,c,d,e,f,g,h,i", "a,b,c,d\ne,f,g")
  expect refusal("feature,x,y,z,i,j,k,note\nA,1,2,3,0,0,1,\"{note}\"") == "accepted"
}

test "a header needs every column, even if no row follows" {
  column = each("feature", "x", "y", "z", "i", "j", "k")
  expect refusal(header.replace(column, "other")) == "the header has no column \"{column}\""
  expect refusal("") == `the header has no column "feature"`
  expect refusal(header) == "accepted"
}
