// These tests run the real main on a simulated machine.
import vectors { vec3 }
import server/scenarios { CommandResult, run_command, write_file }
import ./geometry { Vector }

const header = "feature,x,y,z,i,j,k\n"

fn with_tool(scene: fn()) { scenarios.run(main, autostart: false, scene) }

fn check(features: Str, rows: Str, ball: F64 = 1.5) -> CommandResult {
  write_file("drawing", `{"part": "Lid", "features": {` + features + "}}")
  write_file("points", header + rows)
  run_command("drawing points --probe-radius {ball}")
}

fn face(name: Str, flatness: Str) -> Text {
  "\"{name}\": \{\"shape\": \"plane\", \"flatness\": {flatness}}"
}

// Three rows of three points, of which the middle one is raised.
fn bumped(name: Str, bump: Str) -> Text {
  List
    .filled_by(9, i => "{name},{i % 3 * 20},{i / 3 * 20},{if i == 4 { bump } else { "0" }},0,0,1\n")
    .join("")
}

fn error(message: Str) -> CommandResult {
  CommandResult { exit_code: 2, stderr: "formcheck: {message}\n" }
}

test "the exit code is 0 only if everything was judged and passed" with scenarios {
  with_tool(() => {
    expect check(face("A", "0.05"), bumped("A", "0.05")).exit_code == 0
    expect check(face("A", "0.05"), bumped("A", "0.050001")).exit_code == 1
    expect check(face("A", "0.05") + "," + face("B", "1"), bumped("A", "0")).exit_code == 3
  })
}

test "input that can't be used is an error, and gives no report" with scenarios {
  with_tool(() => {
    expect run_command("x y --probe-radius 1") == error("x: no such file or folder")
    expect check("", "") == error("drawing: no feature has a tolerance")
    expect check(face("A", "1"), bumped("B", "0"))
      == error(`points: line 2: the drawing has no feature "B"`)
  })
}

test "the probe's radius has to be given, and can't be negative" with scenarios {
  with_tool(() => {
    outcome = run_command("drawing points" + each("", " --probe-radius=-1", " --probe-radius NaN"))
    expect outcome.exit_code == 2 and outcome.stderr.contains("--probe-radius")
  })
}

// A housing whose faces are probed on a regular grid. These are the ball's heights under face A.
fn housing_bottom(heights: [F64; 8] = [-1.5; 8]) -> Text {
  xs = [5, 40, 80, 115]
  List.filled_by(8, i => "A,{xs[i / 2]},{5 + i % 2 * 70},{heights[i]},0,0,-1\n").join("")
}

fn housing_sides() -> Text {
  front = List.filled_by(6, i => "B,{10 + i / 2 * 50},-1.5,{5 + i % 2 * 20},0,-1,0\n")
  left = List.filled_by(6, i => "C,-1.5,{10 + i / 2 * 30},{5 + i % 2 * 20},-1,0,0\n")
  (front + left).join("")
}

const housing_faces: Text = [
  `"A": {"shape": "plane", "datum": {"facing": "-z"}}`,
  `"B": {"shape": "plane", "datum": {"facing": "-y"}}`,
  `"C": {"shape": "plane", "datum": {"facing": "-x"}}`,
].join(",")

fn position_at(x: Int, y: Int) -> Text {
  `"position": {"tolerance": 0.05, "datums": ["A", "B", "C"], `
    + "\"from\": [{x}, {y}, 0], \"to\": [{x}, {y}, 30]}"
}

test "the probe's radius may be from 0 to 100 m, with four decimals" with scenarios {
  with_tool(() => {
    _ = check(face("A", "1"), bumped("A", "0"))
    for radius in ["0", "0.0001", "100000"] {
      expect run_command("drawing points --probe-radius {radius}").exit_code == 0
    }

    for radius in ["0.00001", "100000.0001"] {
      expect run_command("drawing points --probe-radius {radius}").exit_code == 2
    }
  })
}

test "a file of one line that isn't a points file is an error" with scenarios {
  with_tool(() => {
    _ = check(face("A", "1"), "")
    write_file("points", "Export failed\n")
    expect run_command("drawing points --probe-radius 1")
      == error(`points: the header has no column "feature"`)
  })
}

// Each touch is followed by three more, a quarter turn apart.
fn at_quarters(offsets: [(F64, F64)]) -> List<(F64, F64)> {
  offsets.flat_map(((a, b)) => [(a, b), (-b, a), (-a, -b), (b, -a)].list())
}

// Eight touches. The ball is `along_x` from the center in the first and third, `along_y` in the
// second and fourth, and halfway between those in the rest.
fn oval_offsets(along_x: F64, along_y: F64) -> List<(F64, F64)> {
  mean = (along_x + along_y) / 2.0
  [(along_x, 0.0), (0.0, along_y), (-along_x, 0.0), (0.0, -along_y)].list()
    + at_quarters([(0.6 * mean, 0.8 * mean)])
}

// An oval ring around (x, y) at each height.
fn oval_rows(
  name: Str,
  center: (F64, F64),
  heights: [F64],
  radii: (F64, F64),
  outward: F64 = -1.0,
) -> Text {
  (x, y) = center
  heights
    .flat_map(z => oval_offsets(radii.0, radii.1)
      .map(((a, b)) => { "{name},{x + a},{y + b},{z},{a * outward},{b * outward},0\n" }))
    .join("")
}

const circle_on_a = `"shape": "circle", "square_to": "A"`
const bolt_limits = `"diameter": {"min": 8, "max": 8.1}`
const at_maximum = `0.05, "material": "maximum"`

// A feature at (x, y). `tolerance` is the position's, and any field after it.
fn drawn(name: Str, fields: [Str], x: Int, y: Int, tolerance: Str) -> Text {
  "\"{name}\": \{{fields.join(", ")}, {position_at(x, y).replace("0.05", tolerance)}}"
}

fn check_on_housing(features: [Text], rows: Str) -> CommandResult {
  check("{housing_faces}, {features.join(",")}", housing_bottom() + housing_sides() + rows)
}

test "a position at maximum material gets a bonus, and no other tolerance does" with scenarios {
  with_tool(() => {
    stud = `"shape": "cylinder", "side": "boss", "diameter": {"min": 11.9, "max": 12}`
    features = [
      drawn("h1", [`"shape": "cylinder"`, bolt_limits], 15, 15, at_maximum),
      drawn("h2", [circle_on_a, bolt_limits], 105, 15, at_maximum),
      drawn("h3", [circle_on_a, bolt_limits], 105, 65, "0.05"),
      drawn("stud", [stud, `"cylindricity": 0.01`], 60, 40, at_maximum),
    ]

    rows = oval_rows("h1", (15.018, 15.024), [4.0, 26.0], (2.525, 2.505))
      + oval_rows("h2", (105.018, 15.024), [8.0], (2.52502, 2.50498))
      + oval_rows("h3", (105.018, 65.024), [8.0], (2.54, 2.54))
      + oval_rows("stud", (59.979, 40.028), [4.0, 26.0], (7.485, 7.47), outward: 1.0)
    outcome = check_on_housing(features, rows)
    expect outcome.stdout.ends_with("""
      h1: 16 points, diameter 8.0300
        PASS        diameter 8.0100 to 8.0500, limits 8.0000 to 8.1000
                    smallest: lines 23, 25, 31, 33
                    largest: lines 22, 24, 30, 32
        PASS        position 0.0600, tolerance 0.0500 at maximum material, 0.0600 with bonus
                    the "from" end is off by x +0.0180, y +0.0240, z 0.0000
                    fitted to: lines 22-37
                    datum A set by: lines 2-9
                    datum B set by: lines 10-15
                    datum C set by: lines 16-21

      h2: 8 points, diameter 8.0300
        PASS        diameter 8.0099 to 8.0501, limits 8.0000 to 8.1000
                    smallest: lines 39, 41
                    largest: lines 38, 40
        FAIL        position 0.0600, tolerance 0.0500 at maximum material, 0.0599 with bonus
                    the center is off by x +0.0180, y +0.0240, z 0.0000
                    fitted to: lines 38-45
                    datum A set by: lines 2-9
                    datum B set by: lines 10-15
                    datum C set by: lines 16-21

      h3: 8 points, diameter 8.0800
        PASS        diameter 8.0800 to 8.0800, limits 8.0000 to 8.1000
                    smallest: lines 46-53
                    largest: lines 46-53
        FAIL        position 0.0600, tolerance 0.0500
                    the center is off by x +0.0180, y +0.0240, z 0.0000
                    fitted to: lines 46-53
                    datum A set by: lines 2-9
                    datum B set by: lines 10-15
                    datum C set by: lines 16-21

      stud: 16 points, diameter 11.9550
        PASS        diameter 11.9400 to 11.9700, limits 11.9000 to 12.0000
                    smallest: lines 55, 57, 63, 65
                    largest: lines 54, 56, 62, 64
        FAIL        cylindricity 0.0150, tolerance 0.0100
                    farthest from the axis: lines 54, 56, 62, 64
                    nearest to the axis: lines 55, 57, 63, 65
        PASS        position 0.0700, tolerance 0.0500 at maximum material, 0.0800 with bonus
                    the "from" end is off by x -0.0210, y +0.0280, z 0.0000
                    fitted to: lines 54-69
                    datum A set by: lines 2-9
                    datum B set by: lines 10-15
                    datum C set by: lines 16-21

      Result: FAIL (6 passed, 3 failed, 0 without a verdict, 0 blocked)

      """)
    expect outcome.exit_code == 1
  })
}

test "a material without a diameter is an error, and so is 0 without a material" with scenarios {
  with_tool(() => {
    rows = oval_rows("dowel", (15.0, 15.0), [8.0], (2.505, 2.505))
    expect check_on_housing([drawn("dowel", [circle_on_a], 15, 15, at_maximum)], rows)
      == error("drawing: features.dowel.position.material: needs a diameter on the feature")
    expect check_on_housing([drawn("dowel", [circle_on_a, bolt_limits], 15, 15, "0")], rows)
      == error("drawing: features.dowel.position.tolerance: must be above 0")
  })
}

test "the largest figures that a drawing can hold still add up" with scenarios {
  with_tool(() => {
    huge = "922337203685477.5807"
    limits = `"diameter": {"min": 8, "max": ` + huge + "}"
    feature = drawn("port", [circle_on_a, limits], 15, 15, huge + `, "material": "least"`)
    outcome = check_on_housing([feature], oval_rows("port", (15.0, 15.0), [8.0], (3.0, 3.0)))
    expect outcome.stdout.contains("{huge} at least material, 1844674407370946.1614 with bonus\n")
    expect with_decimals("3").stdout
      .contains("922337203685477.581 at least material, 1844674407370946.161 with bonus\n")
    expect outcome.exit_code == 0
  })
}

test "a position may be at least material, or have nothing but its bonus" with scenarios {
  with_tool(() => {
    at_least = `0.1, "material": "least"`
    lug = `"side": "boss", "diameter": {"min": 15.8, "max": 16}`
    features = [
      drawn("port", [circle_on_a, `"diameter": {"min": 10, "max": 10.2}`], 20, 20, at_least),
      drawn("lug", [circle_on_a, lug], 100, 20, at_least),
      drawn("dowel", [`"shape": "cylinder"`, bolt_limits], 60, 40, `0, "material": "maximum"`),
    ]

    rows = oval_rows("port", (20.06, 20.08), [8.0], (3.54, 3.52))
      + oval_rows("lug", (99.94, 19.92), [8.0], (9.475, 9.455), outward: 1.0)
      + oval_rows("dowel", (60.015, 39.98), [4.0, 26.0], (2.535, 2.53))
    outcome = check_on_housing(features, rows)
    expect outcome.stdout.ends_with("""
      port: 8 points, diameter 10.0600
        PASS        diameter 10.0400 to 10.0800, limits 10.0000 to 10.2000
                    smallest: lines 23, 25
                    largest: lines 22, 24
        PASS        position 0.2000, tolerance 0.1000 at least material, 0.2200 with bonus
                    the center is off by x +0.0600, y +0.0800, z 0.0000
                    fitted to: lines 22-29
                    datum A set by: lines 2-9
                    datum B set by: lines 10-15
                    datum C set by: lines 16-21

      lug: 8 points, diameter 15.9300
        PASS        diameter 15.9100 to 15.9500, limits 15.8000 to 16.0000
                    smallest: lines 31, 33
                    largest: lines 30, 32
        PASS        position 0.2000, tolerance 0.1000 at least material, 0.2100 with bonus
                    the center is off by x -0.0600, y -0.0800, z 0.0000
                    fitted to: lines 30-37
                    datum A set by: lines 2-9
                    datum B set by: lines 10-15
                    datum C set by: lines 16-21

      dowel: 16 points, diameter 8.0650
        PASS        diameter 8.0600 to 8.0700, limits 8.0000 to 8.1000
                    smallest: lines 39, 41, 47, 49
                    largest: lines 38, 40, 46, 48
        PASS        position 0.0500, tolerance 0.0000 at maximum material, 0.0600 with bonus
                    the "from" end is off by x +0.0150, y -0.0200, z 0.0000
                    fitted to: lines 38-53
                    datum A set by: lines 2-9
                    datum B set by: lines 10-15
                    datum C set by: lines 16-21

      Result: PASS (6 passed, 0 failed, 0 without a verdict, 0 blocked)

      """)
    expect outcome.exit_code == 0
  })
}

test "a diameter that fails still gives a bonus, from 0 to the width of its limits" with scenarios {
  with_tool(() => {
    features = [
      drawn("big", [circle_on_a, bolt_limits], 15, 15, at_maximum),
      drawn("small", [circle_on_a, bolt_limits], 105, 15, at_maximum),
      drawn("loose", [circle_on_a, bolt_limits], 105, 65, at_maximum),
    ]

    rows = oval_rows("big", (15.06, 15.08), [8.0], (3.0, 3.0))
      + oval_rows("small", (105.012, 15.016), [8.0], (2.495, 2.485))
      + oval_rows("loose", (105.036, 65.048), [8.0], (2.565, 2.545))
    outcome = check_on_housing(features, rows)
    expect outcome.stdout.ends_with("""
      big: 8 points, diameter 9.0000
        FAIL        diameter 9.0000 to 9.0000, limits 8.0000 to 8.1000
                    smallest: lines 22-29
                    largest: lines 22-29
        FAIL        position 0.2000, tolerance 0.0500 at maximum material, 0.1500 with bonus
                    the center is off by x +0.0600, y +0.0800, z 0.0000
                    fitted to: lines 22-29
                    datum A set by: lines 2-9
                    datum B set by: lines 10-15
                    datum C set by: lines 16-21

      small: 8 points, diameter 7.9800
        FAIL        diameter 7.9700 to 7.9900, limits 8.0000 to 8.1000
                    smallest: lines 31, 33
                    largest: lines 30, 32
        PASS        position 0.0400, tolerance 0.0500 at maximum material, 0.0500 with bonus
                    the center is off by x +0.0120, y +0.0160, z 0.0000
                    fitted to: lines 30-37
                    datum A set by: lines 2-9
                    datum B set by: lines 10-15
                    datum C set by: lines 16-21

      loose: 8 points, diameter 8.1100
        FAIL        diameter 8.0900 to 8.1300, limits 8.0000 to 8.1000
                    smallest: lines 39, 41
                    largest: lines 38, 40
        PASS        position 0.1200, tolerance 0.0500 at maximum material, 0.1400 with bonus
                    the center is off by x +0.0360, y +0.0480, z 0.0000
                    fitted to: lines 38-45
                    datum A set by: lines 2-9
                    datum B set by: lines 10-15
                    datum C set by: lines 16-21

      Result: FAIL (2 passed, 4 failed, 0 without a verdict, 0 blocked)

      """)
    expect outcome.exit_code == 1
  })
}

// Runs the tool again on the files of the last check.
fn with_decimals(decimals: Str) -> CommandResult {
  run_command("drawing points --probe-radius 1.5 --decimals {decimals}")
}

// A touch at a place on the surface, to the six decimals that a machine writes.
fn touch(name: Str, place: Vector, outward: Vector, ball: F64 = 1.5) -> Text {
  cells = [place + outward * ball, outward].flat_map(each => [each.x, each.y, each.z].list())
  "{name},{cells.map(cell => cell.to_fixed(6)).join(",")}\n"
}

// Six spots on a face, each as its distance along the face and its height.
const grid_spots: List<(F64, F64)> = List.filled_by(6, i => (F64(10 + i / 2 * 40), F64(i % 2 * 30)))

// Flat faces, which take lines 2-19. B and C lean into the part by these angles, in degrees.
fn flat_faces(
  lean_b: F64 = 0.0,
  lean_c: F64 = 0.0,
  on_b: [(F64, F64)] = grid_spots,
  ball: F64 = 1.5,
) -> Text {
  (b, c) = (lean_b.to_radians(), lean_c.to_radians())
  (to_a, to_b, to_c) =
    (vec3(0.0, 0.0, -1.0), vec3(0.0, -b.cos(), b.sin()), vec3(-c.cos(), 0.0, c.sin()))
  bottom = grid_spots.map(((u, v)) => touch("A", vec3(u, 3.0 * v, 0.0), to_a, ball))
  front = on_b.map(((u, v)) => touch("B", vec3(u, v * b.tan(), v), to_b, ball))
  left = grid_spots.map(((u, v)) => touch("C", vec3(v * c.tan(), u, v), to_c, ball))
  (bottom + front + left).join("")
}

// Touches at these angles in an upright hole. Its radius is given for each angle, in degrees.
fn wall(name: Str, center: Vector, angles: [Int], radius: fn(Int) -> F64, ball: F64 = 1.5) -> Text {
  angles
    .map(degrees => {
      away = vec3(F64(degrees).to_radians().cos(), F64(degrees).to_radians().sin(), 0.0)
      touch(name, center + away * radius(degrees), -away, ball)
    })
    .join("")
}

const eighths: List<Int> = [0, 45, 90, 135, 180, 225, 270, 315]
const hole_limits = `"diameter": {"min": 20, "max": 20.021}`

// A 20.01 mm hole whose first touch is 0.009 deeper.
fn dented_hole(angles: [Int]) -> Text {
  wall("hole", vec3(60.0, 60.0, 5.0), angles, degrees => if degrees == 0 { 10.014 } else { 10.005 })
}

test "an oversize spot still fails when it's touched again" with scenarios {
  with_tool(() => {
    features = "{housing_faces}, \"hole\": \{{circle_on_a}, {hole_limits}}"
    outcome = check(features, flat_faces() + dented_hole(eighths + [0, 0]))
    expect outcome.stdout.ends_with("""
      hole: 10 points, diameter 20.0123
        FAIL        diameter 20.0068 to 20.0235, limits 20.0000 to 20.0210
                    smallest: lines 21, 27
                    largest: lines 20, 28, 29

      Result: FAIL (0 passed, 1 failed, 0 without a verdict, 0 blocked)

      """)
    expect outcome.exit_code == 1
  })
}

test "close touches share a weight, on datums too, and each still counts as a point"
    with scenarios {
  with_tool(() => {
    faces = flat_faces()
      .replace("A,10.000000,0.000000,-1.500000", "A,10,0,-1.492")
      .replace("B,90.000000,-1.500000,0.000000", "B,90,-1.512,0")
    again = """
      hole,68.514248,60.02972,5.5,-0.999994,-0.003491,0
      hole,68.513637,60.066867,5,-0.999969,-0.007854,0
      A,10.03,0,-1.4917,0,0,-1
      A,10,0.04,-1.4921,0,0,-1
      B,90.02,-1.5124,0.03,0,-1,0

      """
    hole = drawn("hole", [circle_on_a, hole_limits], 60, 60, "0.05")
    outcome = check("{housing_faces}, {hole}", faces + dented_hole(eighths) + again)
    expect outcome.stdout.ends_with("""
      A: 8 points

      B: 7 points

      C: 6 points

      hole: 10 points, diameter 20.0123
        FAIL        diameter 20.0067 to 20.0241, limits 20.0000 to 20.0210
                    smallest: line 21
                    largest: line 28
        PASS        position 0.0231, tolerance 0.0500
                    the center is off by x +0.0058, y +0.0100, z 0.0000
                    fitted to: lines 20-29
                    datum A set by: line 4
                    datum B set by: line 32
                    datum C set by: line 19

      Result: FAIL (1 passed, 1 failed, 0 without a verdict, 0 blocked)

      """)
    expect outcome.exit_code == 1
  })
}

fn oval_radius(mean: F64, oval: F64, degrees: Int) -> F64 {
  mean + oval / 2.0 * F64(2 * degrees).to_radians().cos()
}

test "a scan that runs past its start reads as one turn does" with scenarios {
  with_tool(() => {
    limits = `"diameter": {"min": 39.968, "max": 40.032}`
    hole = drawn("hole", [circle_on_a, limits], 60, 60, "0.02")
    angles = List.filled_by(40, i => 10 * i - 20)
    scan =
      wall("hole", vec3(59.988, 60.0, 5.0), angles, degrees => oval_radius(20.0, 0.03, degrees))
    outcome = check("{housing_faces}, {hole}", flat_faces() + scan)
    expect outcome.stdout.contains("""
      hole: 40 points, diameter 40.0000
        PASS        diameter 39.9700 to 40.0300, limits 39.9680 to 40.0320
                    smallest: lines 31, 49
                    largest: lines 22, 40, 58
        FAIL        position 0.0240, tolerance 0.0200
                    the center is off by x -0.0120, y 0.0000, z 0.0000
                    fitted to: lines 20-59
      """)
    expect outcome.exit_code == 1
  })
}

test "four spots and a chain of three close touches are too few, in any order" with scenarios {
  with_tool(() => {
    chain = each(["20", "20.06", "20.12"], ["20.06", "20", "20.12"], ["20.12", "20", "20.06"])
    spots = ["0,0", "40,0", "0,40", "40,40"].map(spot => "top,{spot},0,0,0,1\n")
    rows = spots + chain.map(x => "top,{x},20,0,0,0,1\n")
    outcome = check(face("top", "0.05"), rows.join(""))
    expect outcome.stdout.contains("it needs 6 separate points, and has 5")
    expect outcome.exit_code == 3
  })
}
