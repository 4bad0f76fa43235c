// A shallow, oval bore may fit two axes, or be too far out of round for its depth. Nothing is then
// measured from its axis.
import server/scenarios { CommandResult }
import ../sample_drawings { circle, cylinder, cylindricity, diameter, position, roundness, upright }
import ./rows { block, bore_with_two_axes, evenly, ring, stretched }
import ./tool { check, check_with_datums, with_tool }

with scenarios

test "a shallow, oval bore that fits two axes equally well gets no position" {
  with_tool(() => {
    rows = ring("bore", (100.0, 60.0), [0.0, 1.45, 2.9], evenly(8, 100.0, out_of_round: 0.06))
    outcome = check_with_datums([cylinder("bore", [position(upright(100, 60))])], rows)
    expect outcome.stdout.contains("its points fit two different axes equally well")
    expect outcome.exit_code == 3
  })
}

test "a bore whose two axes are only 0.006 mm apart gets no position" {
  with_tool(() => {
    bore = cylinder("bore", [position(upright(60, 40))])
    outcome = check_with_datums([bore], bore_with_two_axes("bore"))
    expect outcome.stdout.ends_with("""
      bore: 16 points, diameter 202.9993
        NO VERDICT  position, tolerance 0.0500
                    its points fit two different axes equally well

      Result: INCOMPLETE (0 passed, 0 failed, 1 without a verdict, 0 blocked)

      """)
    expect outcome.exit_code == 3
  })
}

// A 200 mm bore that's probed over 1.5 mm, and a 203 mm seal that's square to it.
pub fn check_seal(bore_tolerances: [Text], out_of_round: F64) -> CommandResult {
  features = [
    cylinder("bore", bore_tolerances),
    circle("seal", "bore", [diameter(203, 203.046), roundness(0.005), position(upright(60, 40))]),
  ]

  rows = ring("bore", (60.0, 40.0), [4.0, 5.5], evenly(8, 98.5, out_of_round))
    + ring("seal", (60.0, 40.0), [8.0], evenly(8, 100.005, out_of_round: 0.002))
  check_with_datums(features, rows)
}

pub const wide_limits: Text = diameter(199.9, 200.1)

test "a bore with two axes blocks a circle, whatever its own tolerances" {
  with_tool(() => {
    (tolerances, counts): (List<Text>, Str) = each(
      ([], "0 passed, 0 failed, 0"),
      ([wide_limits], "0 passed, 0 failed, 1"),
      ([cylindricity(0.05)], "1 passed, 0 failed, 0"),
    )

    outcome = check_seal(tolerances, out_of_round: 0.03)
    expect outcome.stdout.contains("bore: 16 points, diameter 199.9928\n")
    expect outcome.stdout.ends_with("""
      seal: 8 points
        BLOCKED     diameter, limits 203.0000 to 203.0460
                    reference bore is unusable: its points fit two different axes equally well
        BLOCKED     roundness, tolerance 0.0050
                    reference bore is unusable: its points fit two different axes equally well
        BLOCKED     position, tolerance 0.0500
                    reference bore is unusable: its points fit two different axes equally well

      Result: INCOMPLETE ({counts} without a verdict, 3 blocked)

      """)
    expect outcome.exit_code == 3
  })
}

test "a bore with two axes blocks each of its circles, and no other" {
  with_tool(() => {
    features = [
      circle("lip", "wide"),
      circle("waist", "bore", [roundness(0.01)]),
      cylinder("bore", [cylindricity(0.02)]),
      cylinder("wide"),
      circle("groove", "wide", [roundness(0.01)]),
    ]

    rows = bore_with_two_axes("wide")
      + ring("lip", (60.0, 40.0), [12.0], stretched)
      + ring("waist", (0.0, 0.0), [-5.0], stretched)
      + ring("bore", (0.0, 0.0), [-2.0, -9.0], stretched)
    report = check(features, rows).stdout
    reason = "reference wide is unusable: its points fit two different axes equally well"
    expect report.contains("lip: 8 points\n  not fitted: {reason}\n")
    expect report.contains("waist: 8 points, diameter 13.0050\n  PASS")
    expect report.contains("""
      groove: 0 points
        BLOCKED     roundness, tolerance 0.0100
                    {reason}
      """)
  })
}

test "a shallow, oval bore with one axis blocks a circle only if it's too oval" {
  with_tool(() => {
    too_oval = check_seal([wide_limits], out_of_round: 0.01)
    expect too_oval.stdout.contains("""
      bore: 16 points, diameter 200.0000
        NO VERDICT  diameter, limits 199.9000 to 200.1000
                    it's too far out of round for the depth that was probed

      seal: 8 points
        BLOCKED     diameter, limits 203.0000 to 203.0460
                    reference bore is unusable: it's too far out of round for the depth that was probed
      """)
    expect too_oval.stdout.ends_with("(0 passed, 0 failed, 1 without a verdict, 3 blocked)\n")
    expect too_oval.exit_code == 3

    outcome = check_seal([wide_limits], out_of_round: 0.002)
    expect outcome.stdout.contains("""
      seal: 8 points, diameter 203.0100
        PASS        diameter 203.0080 to 203.0120, limits 203.0000 to 203.0460
      """)
    expect outcome.exit_code == 0
  })
}

test "a good bore that's too oval for its depth gets no position, and blocks a circle" {
  with_tool(() => {
    features = [
      cylinder("bore", [position(upright(60, 60, to: 2.2))]),
      circle("seal", "bore", [roundness(0.005)]),
    ]

    wall = evenly(12, 18.5, out_of_round: 0.06)
    var dented = copy wall
    dented[0].0 += 0.01

    rows = ring("bore", (60.0, 60.0), [0.5], dented)
      + ring("bore", (60.0, 60.0), [1.1, 1.7], wall)
      + ring("seal", (60.0, 60.0), [3.7], evenly(12, 23.5))
    outcome = check_with_datums(features, rows, block)
    expect outcome.stdout.ends_with("""
      bore: 36 points, diameter 39.9891
        NO VERDICT  position, tolerance 0.0500
                    it's too far out of round for the depth that was probed

      seal: 12 points
        BLOCKED     roundness, tolerance 0.0050
                    reference bore is unusable: it's too far out of round for the depth that was probed

      Result: INCOMPLETE (0 passed, 0 failed, 1 without a verdict, 1 blocked)

      """)
    expect outcome.exit_code == 3
  })
}

test "a 40 mm bore that's 0.03 oval is judged over 2.2 mm, but not over 2.18" {
  with_tool(() => {
    var features = List<Text>(), rows = ""
    for (name, x, top) in [("shallow", 30, 3.18), ("deeper", 80, 3.2)] {
      fields = [diameter(39.96, 40.04), cylindricity(0.04), position(upright(x, 60, to: 5.0))]
      features.push(cylinder(name, fields))
      rows.add(
        ring(name, (F64(x) + 0.002, 60.001), [1.0, top], evenly(8, 18.5, out_of_round: 0.03))
      )
    }

    outcome = check_with_datums(features, rows, block)
    expect outcome.stdout.contains("""
      shallow: 16 points, diameter 40.0000
        NO VERDICT  diameter, limits 39.9600 to 40.0400
                    it's too far out of round for the depth that was probed
        PASS        cylindricity 0.0300, tolerance 0.0400
                    farthest from the axis: lines 20, 24, 28, 32
                    nearest to the axis: lines 22, 26, 30, 34
        NO VERDICT  position, tolerance 0.0500
                    it's too far out of round for the depth that was probed

      deeper: 16 points, diameter 40.0000
        PASS        diameter 39.9700 to 40.0300, limits 39.9600 to 40.0400
                    smallest: lines 38, 42, 46, 50
                    largest: lines 36, 40, 44, 48
        PASS        cylindricity 0.0300, tolerance 0.0400
                    farthest from the axis: lines 36, 40, 44, 48
                    nearest to the axis: lines 38, 42, 46, 50
        PASS        position 0.0045, tolerance 0.0500
                    the "from" end is off by x +0.0020, y +0.0010, z 0.0000
      """)
    expect outcome.exit_code == 3
  })
}
