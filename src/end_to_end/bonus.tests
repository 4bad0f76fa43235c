// The bonus that a position gets at maximum or least material.
import server/scenarios
import ../length { Millimeters }
import ../sample_drawings { boss, circle, cylinder, cylindricity, diameter, position, upright }
import ./rows { eight, oval, ring }
import ./tool { check_with_datums, error, with_decimals, with_tool }

with scenarios

const bolt_limits: Text = diameter(8, 8.1)

test "a position at maximum material gets a bonus, and no other tolerance does" {
  with_tool(() => {
    stud = [boss, diameter(11.9, 12), cylindricity(0.01), position(upright(60, 40), 0.05, :maximum)]
    features = [
      cylinder("h1", [bolt_limits, position(upright(15, 15), 0.05, :maximum)]),
      circle("h2", "A", [bolt_limits, position(upright(105, 15), 0.05, :maximum)]),
      circle("h3", "A", [bolt_limits, position(upright(105, 65), 0.05)]),
      cylinder("stud", stud),
    ]

    rows = ring("h1", (15.018, 15.024), [4.0, 26.0], oval(2.525, 2.505))
      + ring("h2", (105.018, 15.024), [8.0], oval(2.52502, 2.50498))
      + ring("h3", (105.018, 65.024), [8.0], eight(2.54))
      + ring("stud", (59.979, 40.028), [4.0, 26.0], oval(7.485, 7.47), :boss)
    outcome = check_with_datums(features, rows)
    expect outcome.stdout.ends_with("""
      h1: 16 points, diameter 8.0300
        PASS        diameter 8.0100 to 8.0500, limits 8.0000 to 8.1000
                    smallest: lines 23, 25, 31, 33
                    largest: lines 22, 24, 30, 32
        PASS        position 0.0600, tolerance 0.0500 at maximum material, 0.0600 with bonus
                    the "from" end is off by x +0.0180, y +0.0240, z 0.0000
                    fitted to: lines 22-37
                    datum A set by: lines 2-9
                    datum B set by: lines 10-15
                    datum C set by: lines 16-21

      h2: 8 points, diameter 8.0300
        PASS        diameter 8.0099 to 8.0501, limits 8.0000 to 8.1000
                    smallest: lines 39, 41
                    largest: lines 38, 40
        FAIL        position 0.0600, tolerance 0.0500 at maximum material, 0.0599 with bonus
                    the center is off by x +0.0180, y +0.0240, z 0.0000
                    fitted to: lines 38-45
                    datum A set by: lines 2-9
                    datum B set by: lines 10-15
                    datum C set by: lines 16-21

      h3: 8 points, diameter 8.0800
        PASS        diameter 8.0800 to 8.0800, limits 8.0000 to 8.1000
                    smallest: lines 46-53
                    largest: lines 46-53
        FAIL        position 0.0600, tolerance 0.0500
                    the center is off by x +0.0180, y +0.0240, z 0.0000
                    fitted to: lines 46-53
                    datum A set by: lines 2-9
                    datum B set by: lines 10-15
                    datum C set by: lines 16-21

      stud: 16 points, diameter 11.9550
        PASS        diameter 11.9400 to 11.9700, limits 11.9000 to 12.0000
                    smallest: lines 55, 57, 63, 65
                    largest: lines 54, 56, 62, 64
        FAIL        cylindricity 0.0150, tolerance 0.0100
                    farthest from the axis: lines 54, 56, 62, 64
                    nearest to the axis: lines 55, 57, 63, 65
        PASS        position 0.0700, tolerance 0.0500 at maximum material, 0.0800 with bonus
                    the "from" end is off by x -0.0210, y +0.0280, z 0.0000
                    fitted to: lines 54-69
                    datum A set by: lines 2-9
                    datum B set by: lines 10-15
                    datum C set by: lines 16-21

      Result: FAIL (6 passed, 3 failed, 0 without a verdict, 0 blocked)

      """)
    expect outcome.exit_code == 1
  })
}

test "a position may be at least material, or have nothing but its bonus" {
  with_tool(() => {
    features = [
      circle("port", "A", [diameter(10, 10.2), position(upright(20, 20), 0.1, :least)]),
      circle("lug", "A", [boss, diameter(15.8, 16), position(upright(100, 20), 0.1, :least)]),
      cylinder("dowel", [bolt_limits, position(upright(60, 40), 0, :maximum)]),
    ]

    rows = ring("port", (20.06, 20.08), [8.0], oval(3.54, 3.52))
      + ring("lug", (99.94, 19.92), [8.0], oval(9.475, 9.455), :boss)
      + ring("dowel", (60.015, 39.98), [4.0, 26.0], oval(2.535, 2.53))
    outcome = check_with_datums(features, rows)
    expect outcome.stdout.ends_with("""
      port: 8 points, diameter 10.0600
        PASS        diameter 10.0400 to 10.0800, limits 10.0000 to 10.2000
                    smallest: lines 23, 25
                    largest: lines 22, 24
        PASS        position 0.2000, tolerance 0.1000 at least material, 0.2200 with bonus
                    the center is off by x +0.0600, y +0.0800, z 0.0000
                    fitted to: lines 22-29
                    datum A set by: lines 2-9
                    datum B set by: lines 10-15
                    datum C set by: lines 16-21

      lug: 8 points, diameter 15.9300
        PASS        diameter 15.9100 to 15.9500, limits 15.8000 to 16.0000
                    smallest: lines 31, 33
                    largest: lines 30, 32
        PASS        position 0.2000, tolerance 0.1000 at least material, 0.2100 with bonus
                    the center is off by x -0.0600, y -0.0800, z 0.0000
                    fitted to: lines 30-37
                    datum A set by: lines 2-9
                    datum B set by: lines 10-15
                    datum C set by: lines 16-21

      dowel: 16 points, diameter 8.0650
        PASS        diameter 8.0600 to 8.0700, limits 8.0000 to 8.1000
                    smallest: lines 39, 41, 47, 49
                    largest: lines 38, 40, 46, 48
        PASS        position 0.0500, tolerance 0.0000 at maximum material, 0.0600 with bonus
                    the "from" end is off by x +0.0150, y -0.0200, z 0.0000
                    fitted to: lines 38-53
                    datum A set by: lines 2-9
                    datum B set by: lines 10-15
                    datum C set by: lines 16-21

      Result: PASS (6 passed, 0 failed, 0 without a verdict, 0 blocked)

      """)
    expect outcome.exit_code == 0
  })
}

test "a diameter that fails still gives a bonus, from 0 to the width of its limits" {
  with_tool(() => {
    features = [
      circle("big", "A", [bolt_limits, position(upright(15, 15), 0.05, :maximum)]),
      circle("small", "A", [bolt_limits, position(upright(105, 15), 0.05, :maximum)]),
      circle("loose", "A", [bolt_limits, position(upright(105, 65), 0.05, :maximum)]),
    ]

    rows = ring("big", (15.06, 15.08), [8.0], eight(3.0))
      + ring("small", (105.012, 15.016), [8.0], oval(2.495, 2.485))
      + ring("loose", (105.036, 65.048), [8.0], oval(2.565, 2.545))
    outcome = check_with_datums(features, rows)
    expect outcome.stdout.ends_with("""
      big: 8 points, diameter 9.0000
        FAIL        diameter 9.0000 to 9.0000, limits 8.0000 to 8.1000
                    smallest: lines 22-29
                    largest: lines 22-29
        FAIL        position 0.2000, tolerance 0.0500 at maximum material, 0.1500 with bonus
                    the center is off by x +0.0600, y +0.0800, z 0.0000
                    fitted to: lines 22-29
                    datum A set by: lines 2-9
                    datum B set by: lines 10-15
                    datum C set by: lines 16-21

      small: 8 points, diameter 7.9800
        FAIL        diameter 7.9700 to 7.9900, limits 8.0000 to 8.1000
                    smallest: lines 31, 33
                    largest: lines 30, 32
        PASS        position 0.0400, tolerance 0.0500 at maximum material, 0.0500 with bonus
                    the center is off by x +0.0120, y +0.0160, z 0.0000
                    fitted to: lines 30-37
                    datum A set by: lines 2-9
                    datum B set by: lines 10-15
                    datum C set by: lines 16-21

      loose: 8 points, diameter 8.1100
        FAIL        diameter 8.0900 to 8.1300, limits 8.0000 to 8.1000
                    smallest: lines 39, 41
                    largest: lines 38, 40
        PASS        position 0.1200, tolerance 0.0500 at maximum material, 0.1400 with bonus
                    the center is off by x +0.0360, y +0.0480, z 0.0000
                    fitted to: lines 38-45
                    datum A set by: lines 2-9
                    datum B set by: lines 10-15
                    datum C set by: lines 16-21

      Result: FAIL (2 passed, 4 failed, 0 without a verdict, 0 blocked)

      """)
    expect outcome.exit_code == 1
  })
}

test "a material without a diameter is an error, and so is 0 without a material" {
  with_tool(() => {
    rows = ring("dowel", (15.0, 15.0), [8.0], eight(2.505))
    without_diameter = circle("dowel", "A", [position(upright(15, 15), 0.05, :maximum)])
    expect check_with_datums([without_diameter], rows)
      == error("drawing: features.dowel.position.material: needs a diameter on the feature")

    without_material = circle("dowel", "A", [bolt_limits, position(upright(15, 15), 0)])
    expect check_with_datums([without_material], rows)
      == error("drawing: features.dowel.position.tolerance: must be above 0")
  })
}

test "the largest figures that a drawing can hold still add up" {
  with_tool(() => {
    huge: Millimeters = 922337203685477.5807
    port = circle("port", "A", [diameter(8, huge), position(upright(15, 15), huge, :least)])
    outcome = check_with_datums([port], ring("port", (15.0, 15.0), [8.0], eight(3.0)))
    expect outcome.stdout.contains(
      "922337203685477.5807 at least material, 1844674407370946.1614 with bonus\n"
    )
    expect with_decimals("3").stdout
      .contains("922337203685477.581 at least material, 1844674407370946.161 with bonus\n")
    expect outcome.exit_code == 0
  })
}
