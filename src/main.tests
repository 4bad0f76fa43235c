// These tests run the real main on a simulated machine.
import server/scenarios { CommandResult, run_command, write_file }

const header = "feature,x,y,z,i,j,k\n"

fn with_tool(scene: fn()) { scenarios.run(main, autostart: false, scene) }

fn check(features: Str, rows: Str) -> CommandResult {
  write_file("drawing", `{"part": "Lid", "features": {` + features + "}}")
  write_file("points", header + rows)
  run_command("drawing points --probe-radius 1.5")
}

fn face(name: Str, flatness: Str) -> Text {
  "\"{name}\": \{\"shape\": \"plane\", \"flatness\": {flatness}}"
}

// Three rows of three points, of which the middle one is raised.
fn bumped(name: Str, bump: Str) -> Text {
  List
    .filled_by(9, i => "{name},{i % 3 * 20},{i / 3 * 20},{if i == 4 { bump } else { "0" }},0,0,1\n")
    .join("")
}

fn error(message: Str) -> CommandResult {
  CommandResult { exit_code: 2, stderr: "formcheck: {message}\n" }
}

test "the report gives each deviation, its verdict and the points responsible" with scenarios {
  with_tool(() => {
    features = [face("top", "0.05"), face("seat", "0.02"), face("rim", "0.1")].join(",")
    expect check(features, bumped("top", "0.05") + bumped("seat", "-0.03")) == CommandResult {
      exit_code: 1,
      stdout: """
        Part: Lid
        Probe radius: 1.5000
        Lengths are in mm. Lines are those of the points file.

        top: 9 points
          PASS        flatness 0.0500, tolerance 0.0500
                      highest: line 6
                      lowest: lines 2-5, 7-10

        seat: 9 points
          FAIL        flatness 0.0300, tolerance 0.0200
                      highest: lines 11-14, 16-19
                      lowest: line 15

        rim: 0 points
          NO VERDICT  flatness, tolerance 0.1000
                      it needs 6 separate points, and has 0

        Result: FAIL (1 passed, 1 failed, 1 without a verdict, 0 blocked)

        """,
    }
  })
}

test "the exit code is 0 only if everything was judged and passed" with scenarios {
  with_tool(() => {
    expect check(face("A", "0.05"), bumped("A", "0.05")).exit_code == 0
    expect check(face("A", "0.05"), bumped("A", "0.050001")).exit_code == 1
    expect check(face("A", "0.05") + "," + face("B", "1"), bumped("A", "0")).exit_code == 3
  })
}

test "input that can't be used is an error, and gives no report" with scenarios {
  with_tool(() => {
    expect run_command("x y --probe-radius 1") == error("x: no such file or folder")
    expect check("", "") == error("drawing: no feature has a tolerance")
    expect check(face("A", "1"), bumped("B", "0"))
      == error(`points: line 2: the drawing has no feature "B"`)
  })
}

test "the probe's radius has to be given, and can't be negative" with scenarios {
  with_tool(() => {
    outcome = run_command("drawing points" + each("", " --probe-radius=-1", " --probe-radius NaN"))
    expect outcome.exit_code == 2 and outcome.stderr.contains("--probe-radius")
  })
}

// Eight points around the z axis, with the ball's center 5 mm out, or 0.01 farther along x.
fn oval(name: Str, z: Int) -> Text {
  places = [(5.01, 0), (3.0, 4), (0.0, 5), (-3.0, 4), (-5.01, 0), (-3.0, -4), (0.0, -5), (3.0, -4)]
  places.map(((x, y)) => "{name},{x},{y},{z},{-x},{-y},0\n").join("")
}

const rounds: Text = [
  `"mouth": {"shape": "circle", "square_to": "top", "roundness": 0.005}`,
  `"waist": {"shape": "circle", "square_to": "bore", "roundness": 0.01}`,
  `"bore": {"shape": "cylinder", "cylindricity": 0.02}`,
  `"top": {"shape": "plane"}`,
].join(",")

test "circles and cylinders are corrected for the ball, and judged" with scenarios {
  with_tool(() => {
    rows = oval("mouth", -1) + oval("waist", -5) + oval("bore", -2) + oval("bore", -9)
    expect check(rounds, rows + bumped("top", "0")).stdout.contains("""
      mouth: 8 points, diameter 13.0050
        FAIL        roundness 0.0100, tolerance 0.0050
                    farthest from the axis: lines 2, 6
                    nearest to the axis: lines 3-5, 7-9

      waist: 8 points, diameter 13.0050
        PASS        roundness 0.0100, tolerance 0.0100
                    farthest from the axis: lines 10, 14
                    nearest to the axis: lines 11-13, 15-17

      bore: 16 points, diameter 13.0050
        PASS        cylindricity 0.0100, tolerance 0.0200
                    farthest from the axis: lines 18, 22, 26, 30
      """)

    without_top = check(rounds, rows)
    expect without_top.exit_code == 3
    expect without_top.stdout.contains("""
        BLOCKED     roundness, tolerance 0.0050
                    reference top is unusable: it needs 6 separate points, and has 0

      waist: 8 points, diameter 13.0050
      """)
    expect without_top.stdout.ends_with("""
      top: 0 points
        not fitted: it needs 6 separate points, and has 0

      Result: INCOMPLETE (2 passed, 0 failed, 0 without a verdict, 1 blocked)

      """)
  })
}

// Six points on a face. `row` is a row's cells, with a and b for the two coordinates that vary.
fn side(name: Str, row: Str) -> Text {
  List
    .filled_by(6, i => {
      "{name},{row.replace("a", "{i % 3 * 8 - 8}").replace("b", "{i / 3 * 8 - 9}")}\n"
    })
    .join("")
}

// The hole is on the machine's z axis, 30.03 from face C and 39.96 from B, and 50 from D.
const block: List<(Text, Text)> = [
  ("A", side("A", "a,b,-11.5,0,0,-1")),
  ("B", side("B", "a,-41.46,b,0,-1,0")),
  ("C", side("C", "-31.53,a,b,-1,0,0")),
  ("D", side("D", "51.5,a,b,1,0,0")),
  ("left", oval("left", -2) + oval("left", -8)),
  ("right", oval("right", -5)),
]

const block_drawing: Text = [
  `"A": {"shape": "plane", "datum": {"facing": "-z"}, "flatness": 0.01}`,
  `"B": {"shape": "plane", "datum": {"facing": "-y"}}`,
  `"C": {"shape": "plane", "datum": {"facing": "-x"}}`,
  `"D": {"shape": "plane", "datum": {"facing": "+x", "at": 80}}`,
  `"left": {"shape": "cylinder", "cylindricity": 0.01, "position": {"tolerance": 0.1`,
  `"datums": ["A", "B", "C"], "from": [30, 40, 0], "to": [30, 40, 10]}}`,
  `"right": {"shape": "circle", "square_to": "A", "roundness": 0.01, "position": {"tolerance": 0.05`,
  `"datums": ["A", "B", "D"], "from": [30, 40, 0], "to": [30, 40, 10]}}`,
].join(",")

fn check_block(without: Str) -> Text {
  check(block_drawing, block.filter(each => each.0 != without).map(each => each.1).join("")).stdout
}

test "a position is measured from its own datums" with scenarios {
  with_tool(() => {
    expect check_block(without: "").contains("PASS        position 0.1000, tolerance 0.1000")
    expect check_block(without: "").contains("""
        FAIL        position 0.0800, tolerance 0.0500
                    the center is off by x 0.0000, y -0.0400, z 0.0000
                    fitted to: lines 42-49
                    datum A set by: lines 2-7
                    datum B set by: lines 8-13
                    datum D set by: lines 20-25

      Result: FAIL (4 passed, 1 failed, 0 without a verdict, 0 blocked)
      """)
  })
}

// In order: A's flatness, left's cylindricity and position, and right's roundness and position.
fn verdicts_without(name: Str) -> Text {
  headings = check_block(name).lines().filter(line => line.contains(", tolerance "))
  headings.map(line => Text(line[..14].trim())).join(", ")
}

test "an unusable face blocks the checks that depend on it, and no others" with scenarios {
  with_tool(() => {
    expect verdicts_without("A") == "NO VERDICT, PASS, BLOCKED, BLOCKED, BLOCKED"
    expect verdicts_without("B") == "PASS, PASS, BLOCKED, PASS, BLOCKED"
    expect verdicts_without("C") == "PASS, PASS, BLOCKED, PASS, FAIL"
    expect verdicts_without("D") == "PASS, PASS, PASS, PASS, BLOCKED"
    expect verdicts_without("left") == "PASS, NO VERDICT, NO VERDICT, PASS, FAIL"
  })
}
