// A repeated row is one touch, and close touches share a weight.
import server/scenarios
import ../sample_drawings { circle, diameter, flatness, plane, position, upright }
import ./rows { FaceSpot, block, evenly, face, grid, ring }
import ./tool { check, check_with_datums, with_tool }

with scenarios

// A 20.01 mm hole whose first spot is 0.009 deeper. That row is repeated this many times at the
// end.
fn dented_hole(repeats: Size) -> Text {
  var offsets = evenly(8, 8.505)
  offsets[0].0 += 0.009
  ring("hole", (60.0, 60.0), [5.0], offsets + List.filled(repeats, offsets[0]))
}

test "an oversize spot still fails when it's touched again" {
  with_tool(() => {
    hole = circle("hole", "A", [diameter(20, 20.021)])
    outcome = check_with_datums([hole], dented_hole(repeats: 2), block)
    expect outcome.stdout.ends_with("""
      hole: 10 points, diameter 20.0123
        FAIL        diameter 20.0068 to 20.0235, limits 20.0000 to 20.0210
                    smallest: lines 21, 27
                    largest: lines 20, 28, 29

      Result: FAIL (0 passed, 1 failed, 0 without a verdict, 0 blocked)

      """)
    expect outcome.exit_code == 1
  })
}

test "close touches share a weight, on datums too, and each still counts as a point" {
  with_tool(() => {
    var faces = block
    faces.a[0].rise = -0.008
    faces.b[4].rise = 0.012

    again = """
      hole,68.514248,60.02972,5.5,-0.999994,-0.003491,0
      hole,68.513637,60.066867,5,-0.999969,-0.007854,0
      A,10.03,0,-1.4917,0,0,-1
      A,10,0.04,-1.4921,0,0,-1
      B,90.02,-1.5124,0.03,0,-1,0

      """
    hole = circle("hole", "A", [diameter(20, 20.021), position(upright(60, 60))])
    outcome = check_with_datums([hole], dented_hole(repeats: 0) + again, faces)
    expect outcome.stdout.ends_with("""
      A: 8 points

      B: 7 points

      C: 6 points

      hole: 10 points, diameter 20.0123
        FAIL        diameter 20.0067 to 20.0241, limits 20.0000 to 20.0210
                    smallest: line 21
                    largest: line 28
        PASS        position 0.0231, tolerance 0.0500
                    the center is off by x +0.0058, y +0.0100, z 0.0000
                    fitted to: lines 20-29
                    datum A set by: line 4
                    datum B set by: line 32
                    datum C set by: line 19

      Result: FAIL (1 passed, 1 failed, 0 without a verdict, 0 blocked)

      """)
    expect outcome.exit_code == 1
  })
}

test "a scan that runs past its start reads as one turn does" {
  with_tool(() => {
    hole = circle("hole", "A", [diameter(39.968, 40.032), position(upright(60, 60), 0.02)])

    // It goes from -20° to 370°.
    turn = evenly(36, 18.5, out_of_round: 0.03)
    scan = ring("hole", (59.988, 60.0), [5.0], turn[34..] + turn + turn[..2])
    outcome = check_with_datums([hole], scan, block)
    expect outcome.stdout.contains("""
      hole: 40 points, diameter 40.0000
        PASS        diameter 39.9700 to 40.0300, limits 39.9680 to 40.0320
                    smallest: lines 31, 49
                    largest: lines 22, 40, 58
        FAIL        position 0.0240, tolerance 0.0200
                    the center is off by x -0.0120, y 0.0000, z 0.0000
                    fitted to: lines 20-59
      """)
    expect outcome.exit_code == 1
  })
}

test "four spots and a chain of three close touches are too few, in any order" {
  with_tool(() => {
    chain = each([20.0, 20.06, 20.12], [20.06, 20.0, 20.12], [20.12, 20.0, 20.06])
    spots = grid([0, 40], [0, 40]) + chain.map(u => FaceSpot { u, v: 20.0 })
    outcome = check([plane("top", [flatness(0.05)])], face("top", :plus_z, spots))
    expect outcome.stdout.contains("it needs 6 separate points, and has 5")
    expect outcome.exit_code == 3
  })
}
