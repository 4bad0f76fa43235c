// A hole's or a boss's diameter, at each of its points.
import server/scenarios
import ../sample_drawings {
  boss, circle, cylinder, cylindricity, diameter, plane, position, upright,
}
import ./rows {
  at_quarters, bore_with_two_axes, eight, face, housing, housing_with_bad_b, oval, ring,
}
import ./tool { check, check_with_datums, with_tool }

with scenarios

test "a diameter comes first, and passes within its limits or on them" {
  with_tool(() => {
    features = [
      cylinder("bore", [cylindricity(0.01), position(upright(60, 40)), diameter(20, 20.021)]),
      circle("seal", "bore", [diameter(24, 24.033)]),
    ]

    rows = ring("bore", (60.012, 40.016), [4.0, 26.0], oval(8.507, 8.503))
      + ring("seal", (60.0, 40.0), [29.0], oval(10.5165, 10.5))
    outcome = check_with_datums(features, rows)
    expect outcome.stdout.ends_with("""
      bore: 16 points, diameter 20.0100
        PASS        diameter 20.0060 to 20.0140, limits 20.0000 to 20.0210
                    smallest: lines 23, 25, 31, 33
                    largest: lines 22, 24, 30, 32
        PASS        cylindricity 0.0040, tolerance 0.0100
                    farthest from the axis: lines 22, 24, 30, 32
                    nearest to the axis: lines 23, 25, 31, 33
        PASS        position 0.0400, tolerance 0.0500
                    the "from" end is off by x +0.0120, y +0.0160, z 0.0000
                    fitted to: lines 22-37
                    datum A set by: lines 2-9
                    datum B set by: lines 10-15
                    datum C set by: lines 16-21

      seal: 8 points, diameter 24.0165
        PASS        diameter 24.0000 to 24.0330, limits 24.0000 to 24.0330
                    smallest: lines 39, 41
                    largest: lines 38, 40

      Result: PASS (4 passed, 0 failed, 0 without a verdict, 0 blocked)

      """)
    expect outcome.exit_code == 0
  })
}

test "a diameter fails if any point is outside its limits, however slightly" {
  with_tool(() => {
    features = [
      plane("A"),
      cylinder("over", [diameter(20, 20.021)]),
      circle("spigot", "A", [boss, diameter(11.982, 12)]),
      circle("drilled", "A", [diameter(8, 8.1)]),
    ]

    rows = face("A", :minus_z, housing.a)
      + ring("over", (60.0, 40.0), [4.0, 26.0], oval(8.51051, 8.50449))
      + ring("spigot", (20.0, 20.0), [35.0], oval(7.49501, 7.49099), :boss)
      + ring("drilled", (100.0, 20.0), [8.0], eight(3.0))
    outcome = check(features, rows)
    expect outcome.stdout.ends_with("""
      over: 16 points, diameter 20.0150
        FAIL        diameter 20.0089 to 20.0211, limits 20.0000 to 20.0210
                    smallest: lines 11, 13, 19, 21
                    largest: lines 10, 12, 18, 20

      spigot: 8 points, diameter 11.9860
        FAIL        diameter 11.9819 to 11.9901, limits 11.9820 to 12.0000
                    smallest: lines 27, 29
                    largest: lines 26, 28

      drilled: 8 points, diameter 9.0000
        FAIL        diameter 9.0000 to 9.0000, limits 8.0000 to 8.1000
                    smallest: lines 34-41
                    largest: lines 34-41

      Result: FAIL (0 passed, 3 failed, 0 without a verdict, 0 blocked)

      """)
    expect outcome.exit_code == 1
  })
}

test "a diameter goes unjudged with its form or for two axes, but never for a datum" {
  with_tool(() => {
    features = [
      cylinder("bore", [diameter(20, 20.021), position(upright(60, 40), 0.05, :maximum)]),
      cylinder("four", [diameter(12, 12.1), position(upright(20, 20), 0.05, :least)]),
      circle("seal", "four", [diameter(16, 16.1)]),
      cylinder("wide", [diameter(202.9, 203.1)]),
    ]

    rows = ring("bore", (60.0, 40.0), [4.0, 26.0], oval(8.507, 8.503))
      + ring("four", (20.0, 20.0), [4.0, 15.0, 26.0], at_quarters([(4.525, 0.0)]))
      + ring("seal", (20.0, 20.0), [29.0], eight(6.525))
      + bore_with_two_axes("wide")
    outcome = check_with_datums(features, rows, housing_with_bad_b)
    expect outcome.stdout.ends_with("""
      B: 5 points
        not fitted: it needs 6 separate points, and has 5

      C: 6 points

      bore: 16 points, diameter 20.0100
        PASS        diameter 20.0060 to 20.0140, limits 20.0000 to 20.0210
                    smallest: lines 22, 24, 30, 32
                    largest: lines 21, 23, 29, 31
        BLOCKED     position, tolerance 0.0500 at maximum material
                    reference B is unusable: it needs 6 separate points, and has 5

      four: 12 points
        NO VERDICT  diameter, limits 12.0000 to 12.1000
                    its points in one half of the depth are bunched at four places around it
        BLOCKED     position, tolerance 0.0500 at least material
                    reference B is unusable: it needs 6 separate points, and has 5

      seal: 8 points
        BLOCKED     diameter, limits 16.0000 to 16.1000
                    reference four is unusable: its points in one half of the depth are bunched at four places around it

      wide: 16 points, diameter 202.9993
        NO VERDICT  diameter, limits 202.9000 to 203.1000
                    its points fit two different axes equally well

      Result: INCOMPLETE (1 passed, 0 failed, 2 without a verdict, 3 blocked)

      """)
    expect outcome.exit_code == 3
  })
}
