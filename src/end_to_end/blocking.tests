// A reference that can't be fitted, or is out of square, blocks the checks that depend on it.
// shallow_bores.tests has the cylinders that are fitted but give no direction.
import vectors { vec3 }
import server/scenarios
import ./positions { two_holes, two_holes_rows }
import ../sample_drawings {
  circle, cylinder, cylindricity, datum, diameter, plane, position, roundness, upright,
}
import ./rows {
  Corner, FaceSpot, block, bumped, eight, evenly, face, housing_with_bad_b, oval, ring, stretched,
}
import ./tool { check, check_with_datums, with_tool }

with scenarios

// In order: A's flatness, left's cylindricity and position, and right's roundness and position.
fn verdicts_without(name: Str) -> Text {
  var rows = two_holes_rows()
  rows[name] = ""
  report = check(two_holes, rows.values().join("")).stdout
  headings = report.lines().filter(line => line.contains(", tolerance "))
  headings.map(line => Text(line[..14].trim())).join(", ")
}

test "an unusable face blocks the checks that depend on it, and no others" {
  with_tool(() => {
    expect verdicts_without("A") == "NO VERDICT, PASS, BLOCKED, BLOCKED, BLOCKED"
    expect verdicts_without("B") == "PASS, PASS, BLOCKED, PASS, BLOCKED"
    expect verdicts_without("C") == "PASS, PASS, BLOCKED, PASS, FAIL"
    expect verdicts_without("D") == "PASS, PASS, PASS, PASS, BLOCKED"
    expect verdicts_without("left") == "PASS, NO VERDICT, NO VERDICT, PASS, FAIL"
  })
}

test "two holes that one datum blocks each keep their check" {
  with_tool(() => {
    features = [
      circle("left", "A", [position(upright(15, 15))]),
      circle("right", "A", [position(upright(105, 15))]),
    ]

    rows = ring("left", (15.0, 15.0), [8.0], eight(2.5))
      + ring("right", (105.0, 15.0), [8.0], eight(2.5))
    outcome = check_with_datums(features, rows, housing_with_bad_b)
    expect outcome.stdout.ends_with("""
      B: 5 points
        not fitted: it needs 6 separate points, and has 5

      C: 6 points

      left: 8 points, diameter 8.0000
        BLOCKED     position, tolerance 0.0500
                    reference B is unusable: it needs 6 separate points, and has 5

      right: 8 points, diameter 8.0000
        BLOCKED     position, tolerance 0.0500
                    reference B is unusable: it needs 6 separate points, and has 5

      Result: INCOMPLETE (0 passed, 0 failed, 0 without a verdict, 2 blocked)

      """)
    expect outcome.exit_code == 3
  })
}

test "a bore that can't be fitted blocks the circle that's square to it" {
  with_tool(() => {
    features = [
      circle("mouth", "top", [roundness(0.005)]),
      circle("waist", "bore", [roundness(0.01)]),
      cylinder("bore", [cylindricity(0.02)]),
      plane("top"),
    ]

    rows = ring("mouth", (0.0, 0.0), [-1.0], stretched)
      + ring("waist", (0.0, 0.0), [-5.0], stretched)
      + bumped("top")
    report = check(features, rows).stdout
    expect report.contains("""
      waist: 8 points
        BLOCKED     roundness, tolerance 0.0100
                    reference bore is unusable: it needs 10 separate points, and has 0
      """)
    expect report.ends_with("Result: FAIL (0 passed, 1 failed, 1 without a verdict, 1 blocked)\n")
  })
}

test "a face that's out of square blocks no check that doesn't depend on it" {
  with_tool(() => {
    report = check(two_holes, two_holes_rows(lean_d: -7.0).values().join("")).stdout
    expect report.contains("""
        BLOCKED     position, tolerance 0.0500
                    reference D is unusable: it's turned 7° from the drawing, given the datums before it

      Result: INCOMPLETE (4 passed, 0 failed, 0 without a verdict, 1 blocked)
      """)
  })
}

fn turned(name: Str, degrees: Int) -> Text {
  "reference {name} is unusable: it's turned {degrees}° from the drawing, given the datums before it"
}

const leaning_block = Corner { ..block, lean_b: 8.0 }

test "a face that's found out of square blocks every circle that's square to it" {
  with_tool(() => {
    along_y = (vec3(60.0, 0.0, 60.0), vec3(60.0, 30.0, 60.0))
    features = [
      circle("port", "B", [roundness(0.01)]),
      circle("hole", "B", [diameter(19.99, 20.01), roundness(0.01), position(along_y, 0.1)]),
      circle("dowel", "A", [roundness(0.01)]),
    ]

    // The first two are true 20 mm holes through face B.
    across = (vec3(1.0, 0.0, 0.0), vec3(0.0, 0.0, 1.0))
    rows = ring("port", (30.0, 15.0), [60.0], evenly(8, 8.5), across: across)
      + ring("hole", (60.0, 15.0), [60.0], evenly(8, 8.5), across: across)
      + ring("dowel", (60.0, 60.0), [5.0], evenly(8, 2.5, out_of_round: 0.004))
    outcome = check_with_datums(features, rows, leaning_block)
    expect outcome.stdout.ends_with("""
      B: 6 points

      C: 6 points

      port: 8 points
        BLOCKED     roundness, tolerance 0.0100
                    {turned("B", 8)}

      hole: 8 points
        BLOCKED     diameter, limits 19.9900 to 20.0100
                    {turned("B", 8)}
        BLOCKED     roundness, tolerance 0.0100
                    {turned("B", 8)}
        BLOCKED     position, tolerance 0.1000
                    {turned("B", 8)}

      dowel: 8 points, diameter 8.0000
        PASS        roundness 0.0040, tolerance 0.0100
                    farthest from the axis: lines 36, 40
                    nearest to the axis: lines 38, 42

      Result: INCOMPLETE (1 passed, 0 failed, 0 without a verdict, 4 blocked)

      """)
    expect outcome.exit_code == 3
  })
}

fn located(name: Str, square_to: Str, datums: [Str]) -> Text {
  circle(name, square_to, [position(upright(60, 60), datums: datums)])
}

fn reason_under(name: Str, report: Str) -> Text {
  (report.cut_text("\n{name}: ").1 else panic("it's on the drawing")).lines()[2].trim()
}

// B leans 8° from A, and is 9° off once E has swung the frame by 4°. But it's square to D and C.
test "a face that's found out of square blocks every position that lists it, for the first reason" {
  with_tool(() => {
    features = [
      plane("D", [datum("-z")]),
      plane("E", [datum("-x")]),
      plane("missing"),
      cylinder("oval"),
      located("early", "D", ["B", "D", "C"]),
      located("first", "A", ["A", "B", "C"]),
      located("second", "A", ["E", "A", "B"]),
      located("second_on_missing", "missing", ["E", "A", "B"]),
      located("late", "D", ["D", "B", "C"]),
      located("on_missing", "missing", ["D", "B", "C"]),
      located("on_oval", "oval", ["D", "B", "C"]),
    ]

    rows = face("D", :minus_z, block.b, lean: -8.0)
      + face("E", :minus_x, block.c.map(spot => FaceSpot { ..spot, rise: -0.07 * spot.u }))
      + ring("oval", (60.0, 60.0), [4.0, 6.0], oval(18.52, 18.48))
    report = check_with_datums(features, rows, leaning_block).stdout
    for name in ["early", "first", "late", "on_oval"] {
      expect reason_under(name, report) == turned("B", 8)
    }

    expect reason_under("second", report) == turned("B", 9)
    expect reason_under("second_on_missing", report) == turned("B", 9)
    expect reason_under("on_missing", report)
      == "reference missing is unusable: it needs 6 separate points, and has 0"
    expect report.contains("oval: 16 points, diameter 40.0000\n")
    expect report.ends_with("INCOMPLETE (0 passed, 0 failed, 0 without a verdict, 7 blocked)\n")
  })
}
