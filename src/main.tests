// These tests run the real main on a simulated machine.
import server/scenarios { CommandResult, run_command, write_file }

const header = "feature,x,y,z,i,j,k\n"

fn with_tool(scene: fn()) { scenarios.run(main, autostart: false, scene) }

fn check(features: Str, rows: Str, ball: F64 = 1.5) -> CommandResult {
  write_file("drawing", `{"part": "Lid", "features": {` + features + "}}")
  write_file("points", header + rows)
  run_command("drawing points --probe-radius {ball}")
}

fn face(name: Str, flatness: Str) -> Text {
  "\"{name}\": \{\"shape\": \"plane\", \"flatness\": {flatness}}"
}

// Three rows of three points, of which the middle one is raised.
fn bumped(name: Str, bump: Str) -> Text {
  List
    .filled_by(9, i => "{name},{i % 3 * 20},{i / 3 * 20},{if i == 4 { bump } else { "0" }},0,0,1\n")
    .join("")
}

fn error(message: Str) -> CommandResult {
  CommandResult { exit_code: 2, stderr: "formcheck: {message}\n" }
}

test "the exit code is 0 only if everything was judged and passed" with scenarios {
  with_tool(() => {
    expect check(face("A", "0.05"), bumped("A", "0.05")).exit_code == 0
    expect check(face("A", "0.05"), bumped("A", "0.050001")).exit_code == 1
    expect check(face("A", "0.05") + "," + face("B", "1"), bumped("A", "0")).exit_code == 3
  })
}

test "input that can't be used is an error, and gives no report" with scenarios {
  with_tool(() => {
    expect run_command("x y --probe-radius 1") == error("x: no such file or folder")
    expect check("", "") == error("drawing: no feature has a tolerance")
    expect check(face("A", "1"), bumped("B", "0"))
      == error(`points: line 2: the drawing has no feature "B"`)
  })
}

test "the probe's radius has to be given, and can't be negative" with scenarios {
  with_tool(() => {
    outcome = run_command("drawing points" + each("", " --probe-radius=-1", " --probe-radius NaN"))
    expect outcome.exit_code == 2 and outcome.stderr.contains("--probe-radius")
  })
}

test "the probe's radius may be from 0 to 100 m, with four decimals" with scenarios {
  with_tool(() => {
    _ = check(face("A", "1"), bumped("A", "0"))
    for radius in ["0", "0.0001", "100000"] {
      expect run_command("drawing points --probe-radius {radius}").exit_code == 0
    }

    for radius in ["0.00001", "100000.0001"] {
      expect run_command("drawing points --probe-radius {radius}").exit_code == 2
    }
  })
}

test "a file of one line that isn't a points file is an error" with scenarios {
  with_tool(() => {
    _ = check(face("A", "1"), "")
    write_file("points", "Export failed\n")
    expect run_command("drawing points --probe-radius 1")
      == error(`points: the header has no column "feature"`)
  })
}
