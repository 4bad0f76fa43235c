// Flatness, roundness and cylindricity, and the report's layout.
import server/scenarios { CommandResult }
import ../sample_drawings {
  boss, circle, cylinder, cylindricity, diameter, flatness, plane, position, roundness, upright,
}
import ./rows { bumped, eight, housing, housing_with_bad_b, ring, stretched }
import ./tool { check, check_with_datums, with_tool }

with scenarios

test "the report gives each deviation, its verdict and the points responsible" {
  with_tool(() => {
    features = [
      plane("top", [flatness(0.05)]),
      plane("seat", [flatness(0.02)]),
      plane("rim", [flatness(0.1)]),
    ]

    expect check(features, bumped("top", 0.05) + bumped("seat", -0.03)) == CommandResult {
      exit_code: 1,
      stdout: """
        Part: Lid
        Probe radius: 1.5000
        Lengths are in mm. Lines are those of the points file.

        top: 9 points
          PASS        flatness 0.0500, tolerance 0.0500
                      highest: line 6
                      lowest: lines 2-5, 7-10

        seat: 9 points
          FAIL        flatness 0.0300, tolerance 0.0200
                      highest: lines 11-14, 16-19
                      lowest: line 15

        rim: 0 points
          NO VERDICT  flatness, tolerance 0.1000
                      it needs 6 separate points, and has 0

        Result: FAIL (1 passed, 1 failed, 1 without a verdict, 0 blocked)

        """,
    }
  })
}

test "circles and cylinders are corrected for the ball, and judged" {
  with_tool(() => {
    features = [
      circle("mouth", "top", [roundness(0.005)]),
      circle("waist", "bore", [roundness(0.01)]),
      cylinder("bore", [cylindricity(0.02)]),
      plane("top"),
    ]

    rows = ring("mouth", (0.0, 0.0), [-1.0], stretched)
      + ring("waist", (0.0, 0.0), [-5.0], stretched)
      + ring("bore", (0.0, 0.0), [-2.0, -9.0], stretched)
    expect check(features, rows + bumped("top")).stdout.contains("""
      mouth: 8 points, diameter 13.0050
        FAIL        roundness 0.0100, tolerance 0.0050
                    farthest from the axis: lines 2, 6
                    nearest to the axis: lines 3-5, 7-9

      waist: 8 points, diameter 13.0050
        PASS        roundness 0.0100, tolerance 0.0100
                    farthest from the axis: lines 10, 14
                    nearest to the axis: lines 11-13, 15-17

      bore: 16 points, diameter 13.0050
        PASS        cylindricity 0.0100, tolerance 0.0200
                    farthest from the axis: lines 18, 22, 26, 30
      """)

    without_top = check(features, rows)
    expect without_top.exit_code == 3
    expect without_top.stdout.contains("""
        BLOCKED     roundness, tolerance 0.0050
                    reference top is unusable: it needs 6 separate points, and has 0

      waist: 8 points, diameter 13.0050
      """)
    expect without_top.stdout.ends_with("""
      top: 0 points
        not fitted: it needs 6 separate points, and has 0

      Result: INCOMPLETE (2 passed, 0 failed, 0 without a verdict, 1 blocked)

      """)
  })
}

test "a boss on the drawing is corrected for the ball from outside" {
  with_tool(() => {
    features = [
      cylinder("pin", [boss, cylindricity(0.01)]),
      circle("tip", "pin", [boss, roundness(0.01)]),
    ]

    rows = ring("pin", (0.0, 0.0), [2.0, 9.0], eight(5.0), :boss)
      + ring("tip", (0.0, 0.0), [10.0], eight(5.0), :boss)
    outcome = check(features, rows)
    expect outcome.exit_code == 0
    expect outcome.stdout.contains("pin: 16 points, diameter 7.0000\n")
    expect outcome.stdout.contains("tip: 8 points, diameter 7.0000\n")
  })
}

data DrawnHole { has_diameter: Bool, has_roundness: Bool, has_position: Bool, is_probed: Bool }

// The holes are all alike, so many of their checks read the same.
test "each tolerance is printed once, under its own feature" (
  holes: List<DrawnHole>,
  has_datum: Bool,
) {
  with_tool(() => {
    var features: List<Text> = [plane("top", [flatness(0.02)])], rows = ""
    var expected: List<Text> = ["A", "B", "C", "top", "flatness"]
    for i, hole in holes {
      var fields = List<Text>()
      expected.push("H{i}")
      if hole.has_diameter {
        fields.push(diameter(8, 8.1))
        expected.push("diameter")
      }

      if hole.has_roundness {
        fields.push(roundness(0.01))
        expected.push("roundness")
      }

      if hole.has_position {
        fields.push(position(upright(15, 15)))
        expected.push("position")
      }

      features.push(circle("H{i}", "A", fields))
      if hole.is_probed { rows.add(ring("H{i}", (15.0, 15.0), [8.0], eight(2.5))) }
    }

    faces = if has_datum { housing } else { housing_with_bad_b }
    expect outline(check_with_datums(features, rows, faces).stdout) == expected
  })
}

// The names of a report's features and checks, in order.
fn outline(report: Str) -> List<Text> {
  var names = List<Text>()
  for line in report.lines()[3..] {
    if line.contains(", tolerance ") or line.contains(", limits ") {
      names.push(line[14..].cut(' ').0.trim_suffix(","))
    } else if line.contains(" points") and not line.starts_with(" ") {
      names.push(line.cut(':').0)
    }
  }

  names
}
