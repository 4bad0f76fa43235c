// These tests run the real main on a simulated machine.
import vectors { vec3 }
import server/scenarios { CommandResult, run_command, write_file }
import ./geometry { Vector }

const header = "feature,x,y,z,i,j,k\n"

fn with_tool(scene: fn()) { scenarios.run(main, autostart: false, scene) }

fn check(features: Str, rows: Str, ball: F64 = 1.5) -> CommandResult {
  write_file("drawing", `{"part": "Lid", "features": {` + features + "}}")
  write_file("points", header + rows)
  run_command("drawing points --probe-radius {ball}")
}

fn face(name: Str, flatness: Str) -> Text {
  "\"{name}\": \{\"shape\": \"plane\", \"flatness\": {flatness}}"
}

// Three rows of three points, of which the middle one is raised.
fn bumped(name: Str, bump: Str) -> Text {
  List
    .filled_by(9, i => "{name},{i % 3 * 20},{i / 3 * 20},{if i == 4 { bump } else { "0" }},0,0,1\n")
    .join("")
}

fn error(message: Str) -> CommandResult {
  CommandResult { exit_code: 2, stderr: "formcheck: {message}\n" }
}

test "the exit code is 0 only if everything was judged and passed" with scenarios {
  with_tool(() => {
    expect check(face("A", "0.05"), bumped("A", "0.05")).exit_code == 0
    expect check(face("A", "0.05"), bumped("A", "0.050001")).exit_code == 1
    expect check(face("A", "0.05") + "," + face("B", "1"), bumped("A", "0")).exit_code == 3
  })
}

test "input that can't be used is an error, and gives no report" with scenarios {
  with_tool(() => {
    expect run_command("x y --probe-radius 1") == error("x: no such file or folder")
    expect check("", "") == error("drawing: no feature has a tolerance")
    expect check(face("A", "1"), bumped("B", "0"))
      == error(`points: line 2: the drawing has no feature "B"`)
  })
}

test "the probe's radius has to be given, and can't be negative" with scenarios {
  with_tool(() => {
    outcome = run_command("drawing points" + each("", " --probe-radius=-1", " --probe-radius NaN"))
    expect outcome.exit_code == 2 and outcome.stderr.contains("--probe-radius")
  })
}

const housing_faces: Text = [
  `"A": {"shape": "plane", "datum": {"facing": "-z"}}`,
  `"B": {"shape": "plane", "datum": {"facing": "-y"}}`,
  `"C": {"shape": "plane", "datum": {"facing": "-x"}}`,
].join(",")

fn position_at(x: Int, y: Int) -> Text {
  `"position": {"tolerance": 0.05, "datums": ["A", "B", "C"], `
    + "\"from\": [{x}, {y}, 0], \"to\": [{x}, {y}, 30]}"
}

test "the probe's radius may be from 0 to 100 m, with four decimals" with scenarios {
  with_tool(() => {
    _ = check(face("A", "1"), bumped("A", "0"))
    for radius in ["0", "0.0001", "100000"] {
      expect run_command("drawing points --probe-radius {radius}").exit_code == 0
    }

    for radius in ["0.00001", "100000.0001"] {
      expect run_command("drawing points --probe-radius {radius}").exit_code == 2
    }
  })
}

test "a file of one line that isn't a points file is an error" with scenarios {
  with_tool(() => {
    _ = check(face("A", "1"), "")
    write_file("points", "Export failed\n")
    expect run_command("drawing points --probe-radius 1")
      == error(`points: the header has no column "feature"`)
  })
}

const circle_on_a = `"shape": "circle", "square_to": "A"`

// A feature at (x, y). `tolerance` is the position's, and any field after it.
fn drawn(name: Str, fields: [Str], x: Int, y: Int, tolerance: Str) -> Text {
  "\"{name}\": \{{fields.join(", ")}, {position_at(x, y).replace("0.05", tolerance)}}"
}

// A touch at a place on the surface, to the six decimals that a machine writes.
fn touch(name: Str, place: Vector, outward: Vector, ball: F64 = 1.5) -> Text {
  cells = [place + outward * ball, outward].flat_map(each => [each.x, each.y, each.z].list())
  "{name},{cells.map(cell => cell.to_fixed(6)).join(",")}\n"
}

// Six spots on a face, each as its distance along the face and its height.
const grid_spots: List<(F64, F64)> = List.filled_by(6, i => (F64(10 + i / 2 * 40), F64(i % 2 * 30)))

// Flat faces, which take lines 2-19. B and C lean into the part by these angles, in degrees.
fn flat_faces(
  lean_b: F64 = 0.0,
  lean_c: F64 = 0.0,
  on_b: [(F64, F64)] = grid_spots,
  ball: F64 = 1.5,
) -> Text {
  (b, c) = (lean_b.to_radians(), lean_c.to_radians())
  (to_a, to_b, to_c) =
    (vec3(0.0, 0.0, -1.0), vec3(0.0, -b.cos(), b.sin()), vec3(-c.cos(), 0.0, c.sin()))
  bottom = grid_spots.map(((u, v)) => touch("A", vec3(u, 3.0 * v, 0.0), to_a, ball))
  front = on_b.map(((u, v)) => touch("B", vec3(u, v * b.tan(), v), to_b, ball))
  left = grid_spots.map(((u, v)) => touch("C", vec3(v * c.tan(), u, v), to_c, ball))
  (bottom + front + left).join("")
}

// Touches at these angles in an upright hole. Its radius is given for each angle, in degrees.
fn wall(name: Str, center: Vector, angles: [Int], radius: fn(Int) -> F64, ball: F64 = 1.5) -> Text {
  angles
    .map(degrees => {
      away = vec3(F64(degrees).to_radians().cos(), F64(degrees).to_radians().sin(), 0.0)
      touch(name, center + away * radius(degrees), -away, ball)
    })
    .join("")
}

const eighths: List<Int> = [0, 45, 90, 135, 180, 225, 270, 315]
const hole_limits = `"diameter": {"min": 20, "max": 20.021}`

// A 20.01 mm hole whose first touch is 0.009 deeper.
fn dented_hole(angles: [Int]) -> Text {
  wall("hole", vec3(60.0, 60.0, 5.0), angles, degrees => if degrees == 0 { 10.014 } else { 10.005 })
}

test "an oversize spot still fails when it's touched again" with scenarios {
  with_tool(() => {
    features = "{housing_faces}, \"hole\": \{{circle_on_a}, {hole_limits}}"
    outcome = check(features, flat_faces() + dented_hole(eighths + [0, 0]))
    expect outcome.stdout.ends_with("""
      hole: 10 points, diameter 20.0123
        FAIL        diameter 20.0068 to 20.0235, limits 20.0000 to 20.0210
                    smallest: lines 21, 27
                    largest: lines 20, 28, 29

      Result: FAIL (0 passed, 1 failed, 0 without a verdict, 0 blocked)

      """)
    expect outcome.exit_code == 1
  })
}

test "close touches share a weight, on datums too, and each still counts as a point"
    with scenarios {
  with_tool(() => {
    faces = flat_faces()
      .replace("A,10.000000,0.000000,-1.500000", "A,10,0,-1.492")
      .replace("B,90.000000,-1.500000,0.000000", "B,90,-1.512,0")
    again = """
      hole,68.514248,60.02972,5.5,-0.999994,-0.003491,0
      hole,68.513637,60.066867,5,-0.999969,-0.007854,0
      A,10.03,0,-1.4917,0,0,-1
      A,10,0.04,-1.4921,0,0,-1
      B,90.02,-1.5124,0.03,0,-1,0

      """
    hole = drawn("hole", [circle_on_a, hole_limits], 60, 60, "0.05")
    outcome = check("{housing_faces}, {hole}", faces + dented_hole(eighths) + again)
    expect outcome.stdout.ends_with("""
      A: 8 points

      B: 7 points

      C: 6 points

      hole: 10 points, diameter 20.0123
        FAIL        diameter 20.0067 to 20.0241, limits 20.0000 to 20.0210
                    smallest: line 21
                    largest: line 28
        PASS        position 0.0231, tolerance 0.0500
                    the center is off by x +0.0058, y +0.0100, z 0.0000
                    fitted to: lines 20-29
                    datum A set by: line 4
                    datum B set by: line 32
                    datum C set by: line 19

      Result: FAIL (1 passed, 1 failed, 0 without a verdict, 0 blocked)

      """)
    expect outcome.exit_code == 1
  })
}

fn oval_radius(mean: F64, oval: F64, degrees: Int) -> F64 {
  mean + oval / 2.0 * F64(2 * degrees).to_radians().cos()
}

test "a scan that runs past its start reads as one turn does" with scenarios {
  with_tool(() => {
    limits = `"diameter": {"min": 39.968, "max": 40.032}`
    hole = drawn("hole", [circle_on_a, limits], 60, 60, "0.02")
    angles = List.filled_by(40, i => 10 * i - 20)
    scan =
      wall("hole", vec3(59.988, 60.0, 5.0), angles, degrees => oval_radius(20.0, 0.03, degrees))
    outcome = check("{housing_faces}, {hole}", flat_faces() + scan)
    expect outcome.stdout.contains("""
      hole: 40 points, diameter 40.0000
        PASS        diameter 39.9700 to 40.0300, limits 39.9680 to 40.0320
                    smallest: lines 31, 49
                    largest: lines 22, 40, 58
        FAIL        position 0.0240, tolerance 0.0200
                    the center is off by x -0.0120, y 0.0000, z 0.0000
                    fitted to: lines 20-59
      """)
    expect outcome.exit_code == 1
  })
}

test "four spots and a chain of three close touches are too few, in any order" with scenarios {
  with_tool(() => {
    chain = each(["20", "20.06", "20.12"], ["20.06", "20", "20.12"], ["20.12", "20", "20.06"])
    spots = ["0,0", "40,0", "0,40", "40,40"].map(spot => "top,{spot},0,0,0,1\n")
    rows = spots + chain.map(x => "top,{x},20,0,0,0,1\n")
    outcome = check(face("top", "0.05"), rows.join(""))
    expect outcome.stdout.contains("it needs 6 separate points, and has 5")
    expect outcome.exit_code == 3
  })
}
