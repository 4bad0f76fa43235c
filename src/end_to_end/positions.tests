// The frame that three datums make, and a hole's position in it.
import vectors { vec3 }
import server/scenarios
import ../sample_drawings {
  circle, corner, cylinder, cylindricity, datum, flatness, plane, position, roundness, upright,
}
import ./rows { Corner, block, eight, evenly, face, grid, housing, ring, stretched, usual_ball }
import ./tool { check, check_with_datums, with_tool }

with scenarios

// The hole is on the machine's z axis, 30.03 from face C and 39.96 from B, and 50 from D. `left` is
// located from C, and `right` from D.
pub const two_holes: List<Text> = [
  plane("A", [datum("-z"), flatness(0.01)]),
  plane("B", [datum("-y")]),
  plane("C", [datum("-x")]),
  plane("D", [datum("+x", at: 80)]),
  cylinder("left", [cylindricity(0.01), position(upright(30, 40, to: 10.0), 0.1)]),
  circle("right", "A", [
    roundness(0.01),
    position(upright(30, 40, to: 10.0), datums: ["A", "B", "D"]),
  ]),
]

// Each feature's rows.
pub fn two_holes_rows(lean_d: F64 = 0.0) -> Map<Text, Text> {
  spots = grid([-8, 0, 8], [-9, -1])
  var rows = Map<Text, Text>()
  rows["A"] = face("A", :minus_z, spots, at: -10.0)
  rows["B"] = face("B", :minus_y, spots, at: -39.96)
  rows["C"] = face("C", :minus_x, spots, at: -30.03)
  rows["D"] = face("D", :plus_x, spots, at: 50.0, lean: lean_d)
  rows["left"] = ring("left", (0.0, 0.0), [-2.0, -8.0], stretched)
  rows["right"] = ring("right", (0.0, 0.0), [-5.0], stretched)
  rows
}

test "a position is measured from its own datums" {
  with_tool(() => {
    report = check(two_holes, two_holes_rows().values().join("")).stdout
    expect report.contains("PASS        position 0.1000, tolerance 0.1000")
    expect report.contains("""
        FAIL        position 0.0800, tolerance 0.0500
                    the center is off by x 0.0000, y -0.0400, z 0.0000
                    fitted to: lines 42-49
                    datum A set by: lines 2-7
                    datum B set by: lines 8-13
                    datum D set by: lines 20-25

      Result: FAIL (4 passed, 1 failed, 0 without a verdict, 0 blocked)
      """)
  })
}

// Face B is low and high in its middle column, so its narrowest band can swing either way. The low
// spot is touched this far to one side.
fn twisted_housing(aside: F64 = 0.0) -> Text {
  var faces = housing
  faces.b[2].u += aside
  faces.b[2].rise = -0.01
  faces.b[3].rise = 0.01
  faces.rows() + ring("bore", (99.99, 60.01), [8.0], eight(10.0))
}

// The same points, turned 10° on the table and rounded to four decimals.
const turned_housing = """
  A,4.0558,5.7923,-1.5,0,0,-1
  A,-8.0996,74.7288,-1.5,0,0,-1
  A,38.5241,11.87,-1.5,0,0,-1
  A,26.3687,80.8065,-1.5,0,0,-1
  A,77.9164,18.8159,-1.5,0,0,-1
  A,65.761,87.7524,-1.5,0,0,-1
  A,112.3847,24.8936,-1.5,0,0,-1
  A,100.2293,93.8301,-1.5,0,0,-1
  B,10.1085,0.2593,5,0.174,-0.985,0
  B,10.1085,0.2593,25,0.174,-0.985,0
  B,59.3472,8.9515,5,0.174,-0.985,0
  B,59.3507,8.9318,25,0.174,-0.985,0
  B,108.5893,17.6241,5,0.174,-0.985,0
  B,108.5893,17.6241,25,0.174,-0.985,0
  C,-3.2137,9.5876,5,-0.985,-0.174,0
  C,-3.2137,9.5876,25,-0.985,-0.174,0
  C,-8.4231,39.1318,5,-0.985,-0.174,0
  C,-8.4231,39.1318,25,-0.985,-0.174,0
  C,-13.6326,68.6761,5,-0.985,-0.174,0
  C,-13.6326,68.6761,25,-0.985,-0.174,0
  bore,97.8984,78.1979,8,-0.985,-0.174,0
  bore,92.57,85.3817,8,-0.452,-0.892,0
  bore,86.3138,86.3095,8,0.174,-0.985,0
  bore,79.1299,80.9811,8,0.892,-0.452,0
  bore,78.2022,74.7249,8,0.985,0.174,0
  bore,83.5306,67.541,8,0.452,0.892,0
  bore,89.7868,66.6133,8,-0.174,0.985,0
  bore,96.9707,71.9417,8,-0.892,0.452,0

  """

test "a position doesn't jump if the part is turned, or a face is touched to one side" {
  with_tool(() => {
    (rows, diameter, left_lines): (Text, Str, Str) = each(
      (twisted_housing(), "23.0000", "16-21"),
      (turned_housing, "23.0001", "20, 21"),
      (twisted_housing(aside: -0.001), "23.0000", "16-21"),
      (twisted_housing(aside: 0.001), "23.0000", "16-21"),
    )

    outcome = check(corner + [circle("bore", "A", [position(upright(100, 60))])], rows)
    expect outcome.exit_code == 0
    expect outcome.stdout.contains("""
      bore: 8 points, diameter {diameter}
        PASS        position 0.0448, tolerance 0.0500
                    the center is off by x -0.0100, y +0.0200, z 0.0000
                    fitted to: lines 22-29
                    datum A set by: lines 2-9
                    datum B set by: line 13
                    datum C set by: lines {left_lines}

      """)
  })
}

test "a rough first datum rests on its highest point, and doesn't rock" {
  with_tool(() => {
    var faces = housing
    for i, rise in [0.0, 0.01, 0.02, 0.01, 0.0, 0.01, 0.0, 0.01] { faces.a[i].rise = rise }
    faces.a[2].v += 0.001

    bore = ring("bore", (100.01, 60.018), [4.0, 26.0], eight(10.0))
    outcome = check_with_datums([cylinder("bore", [position(upright(100, 60))])], bore, faces)
    expect outcome.exit_code == 0
    expect outcome.stdout.contains("""
      bore: 16 points, diameter 23.0000
        PASS        position 0.0443, tolerance 0.0500
                    the "from" end is off by x +0.0099, y +0.0198, z 0.0000
                    fitted to: lines 22-37
                    datum A set by: line 4
                    datum B set by: lines 11, 13, 15
                    datum C set by: lines 16, 18, 20

      """)
  })
}

// A true 20 mm hole that's just off (60, 60).
fn true_hole(ball: F64 = usual_ball) -> Text {
  ring("hole", (59.998, 59.999), [5.0], evenly(8, 10.0 - ball))
}

test "a second datum that leans doesn't move a hole when it's probed in an L" {
  with_tool(() => {
    in_l = grid([10, 50, 90], [0]) + grid([10], [15, 30]) + grid([30], [30])
    faces = Corner { ..block, b: in_l, lean_b: 1.0 }
    outcome =
      check_with_datums([circle("hole", "A", [position(upright(60, 60))])], true_hole(), faces)
    expect outcome.stdout.contains("""
      hole: 8 points, diameter 20.0000
        PASS        position 0.0045, tolerance 0.0500
                    the center is off by x -0.0020, y -0.0010, z 0.0000
                    fitted to: lines 20-27
                    datum A set by: lines 2-7
                    datum B set by: lines 8-10
                    datum C set by: lines 14-19
      """)
    expect outcome.exit_code == 0
  })
}

test "faces with 3° of draft give the same position with any ball" {
  with_tool(() => {
    ball = each(3.0, 1.5, 0.5, 0.0)
    features = corner + [circle("hole", "A", [position(upright(60, 60), 0.01)])]
    faces = Corner { ..block, lean_b: 3.0, lean_c: 3.0 }
    outcome = check(features, faces.rows(ball) + true_hole(ball), ball)
    expect outcome.stdout.contains("""
      hole: 8 points, diameter 20.0000
        PASS        position 0.0045, tolerance 0.0100
                    the center is off by x -0.0020, y -0.0010, z 0.0000
                    fitted to: lines 20-27
                    datum A set by: lines 2-7
                    datum B set by: lines 8, 10, 12
                    datum C set by: lines 14, 16, 18
      """)
    expect outcome.exit_code == 0
  })
}

test "a hole that was probed beyond its ends gets no verdict on its position" {
  with_tool(() => {
    bore = circle("bore", "A", [roundness(0.01), position(upright(100, 60))])
    outcome = check_with_datums([bore], ring("bore", (100.0, 60.0), [31.0], eight(10.0)))
    expect outcome.exit_code == 3
    expect outcome.stdout.ends_with("""
        NO VERDICT  position, tolerance 0.0500
                    it wasn't probed between the ends that the drawing gives

      Result: INCOMPLETE (1 passed, 0 failed, 1 without a verdict, 0 blocked)

      """)
  })
}

// A 10 mm hole that's drawn at a slant. Its position is right on its tolerance, so these keep more
// decimals than `ring` would.
const oilway = """
  oilway,238.8058986,-59.97,20.89120105,-0.8,0,0.6
  oilway,237.6867392,-57.17,21.73232063,-0.48,-0.8,0.36
  oilway,236.008,-56.47,22.994,0,-1,0
  oilway,233.7696811,-57.87,24.67623916,0.64,-0.6,-0.48
  oilway,233.2101014,-59.97,25.09679895,0.8,0,-0.6
  oilway,234.3292608,-62.77,24.25567937,0.48,0.8,-0.36
  oilway,236.008,-63.47,22.994,0,1,0
  oilway,238.2463189,-62.07,21.31176084,-0.64,0.6,0.48
  oilway,250.8218986,-59.97,36.87920105,-0.8,0,0.6
  oilway,249.7027392,-57.17,37.72032063,-0.48,-0.8,0.36
  oilway,248.024,-56.47,38.982,0,-1,0
  oilway,245.7856811,-57.87,40.66423916,0.64,-0.6,-0.48
  oilway,245.2261014,-59.97,41.08479895,0.8,0,-0.6
  oilway,246.3452608,-62.77,40.24367937,0.48,0.8,-0.36
  oilway,248.024,-63.47,38.982,0,1,0
  oilway,250.2623189,-62.07,37.29976084,-0.64,0.6,0.48

  """

test "a slanted hole is located from datums that face any way, and lie off the origin" {
  with_tool(() => {
    ends = (vec3(30.0, 40.0, 0.0), vec3(54.0, 40.0, 32.0))
    features = [
      plane("top", [datum("+z", at: 40)]),
      plane("back", [datum("+y", at: 90)]),
      plane("end", [datum("-x", at: -10)]),
      cylinder("oilway", [position(ends, 0.1, datums: ["back", "end", "top"])]),
    ]

    faces = face("top", :plus_z, grid([210, 250, 290], [-100, -10]), at: 55.0)
      + face("back", :plus_y, grid([210, 250, 290], [15, 45]), at: -10.0)
      + face("end", :minus_x, grid([-90, -50, -10], [15, 45]), at: 190.0)
    outcome = check(features, faces + oilway)
    expect outcome.stdout.ends_with("""
      top: 6 points

      back: 6 points

      end: 6 points

      oilway: 16 points, diameter 10.0000
        PASS        position 0.1000, tolerance 0.1000
                    the "to" end is off by x +0.0320, y +0.0300, z -0.0240
                    fitted to: lines 20-35
                    datum back set by: lines 8-13
                    datum end set by: lines 14-19
                    datum top set by: lines 2-7

      Result: PASS (1 passed, 0 failed, 0 without a verdict, 0 blocked)

      """)
    expect outcome.exit_code == 0
  })
}

test "a hole isn't located if it's too deep, runs across its axis, or is on a mirrored part" {
  with_tool(() => {
    drawn = upright(60, 60, to: 20.0)
    features = [
      plane("D", [datum("+x", at: 120)]),
      circle("deep", "A", [position(drawn)]),
      circle("across", "A", [position((vec3(20.0, 20.0, 5.0), vec3(50.0, 20.0, 5.0)))]),
      circle("mirrored", "A", [position(drawn, datums: ["A", "B", "D"])]),
    ]

    rows = face("D", :minus_x, block.c, at: 120.0)
      + ring("deep", (60.0, 60.0), [21.0], eight(5.0))
      + ring("across", (30.0, 20.0), [5.0], eight(5.0))
      + ring("mirrored", (60.0, 60.0), [5.0], eight(5.0))
    outcome = check_with_datums(features, rows, block)
    expect outcome.stdout.ends_with("""
      D: 6 points

      deep: 8 points, diameter 13.0000
        NO VERDICT  position, tolerance 0.0500
                    it wasn't probed between the ends that the drawing gives

      across: 8 points, diameter 13.0000
        NO VERDICT  position, tolerance 0.0500
                    its axis is 90° from the drawing's

      mirrored: 8 points, diameter 13.0000
        BLOCKED     position, tolerance 0.0500
                    reference D is unusable: it's turned 180° from the drawing, given the datums before it

      Result: INCOMPLETE (0 passed, 0 failed, 2 without a verdict, 1 blocked)

      """)
    expect outcome.exit_code == 3
  })
}
