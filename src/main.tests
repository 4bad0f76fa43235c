// The command line, the two files and the exit code. end_to_end/ has the tests of what's reported.
import server/scenarios { run_command, write_file }
import ./end_to_end/rows { bumped }
import ./end_to_end/tool { check, error, with_tool }
import ./sample_drawings { flatness, plane }

with scenarios

test "the exit code is 0 only if everything was judged and passed" {
  with_tool(() => {
    face = plane("A", [flatness(0.05)])
    expect check([face], bumped("A", 0.05)).exit_code == 0
    expect check([face], bumped("A", 0.050001)).exit_code == 1
    expect check([face, plane("B", [flatness(1)])], bumped("A")).exit_code == 3
  })
}

const one_face: List<Text> = [plane("A", [flatness(1)])]

test "input that can't be used is an error, and gives no report" {
  with_tool(() => {
    expect run_command("x y --probe-radius 1") == error("x: no such file or folder")
    expect check([], "") == error("drawing: no feature has a tolerance")
    expect check(one_face, bumped("B")) == error(`points: line 2: the drawing has no feature "B"`)
  })
}

test "one row for a feature that isn't on the drawing stops the whole report" {
  with_tool(() => {
    expect check(one_face, bumped("A", -0.01) + "cover,10,10,0.5,0,0,1\n")
      == error(`points: line 11: the drawing has no feature "cover"`)
  })
}

test "a points file may have its columns in any order, notes, blank lines and CR LF" {
  with_tool(() => {
    points = """
      Z,Y,X,Feature,I,J,K,Note
      0,0,0,lid,0,0,1,
      0,0,20,lid,0,0,1,
      0,0,40,lid,0,0,1,

      0,20,0,lid,0,0,1,
      -0.01,20,20,lid,0,0,1,"dent, near the middle"
      0,20,40,lid,0,0,1,
      0,40,0,lid,0,0,1,
      0,40,20,lid,0,0,1,
      0,40,40,lid,0,0,1,

      """
    _ = check([plane("lid", [flatness(0.02)])], "")
    write_file("points", points.replace("\n", "\r\n"))
    outcome = run_command("drawing points --probe-radius 1.5")
    expect outcome.stdout.ends_with("""
      lid: 9 points
        PASS        flatness 0.0100, tolerance 0.0200
                    highest: lines 2-4, 6, 8-11
                    lowest: line 7

      Result: PASS (1 passed, 0 failed, 0 without a verdict, 0 blocked)

      """)
    expect outcome.exit_code == 0
  })
}

test "a file of one line that isn't a points file is an error" {
  with_tool(() => {
    _ = check(one_face, "")
    write_file("points", "Export failed\n")
    expect run_command("drawing points --probe-radius 1")
      == error(`points: the header has no column "feature"`)
  })
}

test "the probe's radius has to be given, and can't be negative" {
  with_tool(() => {
    outcome = run_command("drawing points" + each("", " --probe-radius=-1", " --probe-radius NaN"))
    expect outcome.exit_code == 2 and outcome.stderr.contains("--probe-radius")
  })
}

test "the probe's radius may be from 0 to 100 m, with four decimals" {
  with_tool(() => {
    _ = check(one_face, bumped("A"))
    for radius in ["0", "0.0001", "100000"] {
      expect run_command("drawing points --probe-radius {radius}").exit_code == 0
    }

    for radius in ["0.00001", "100000.0001"] {
      expect run_command("drawing points --probe-radius {radius}").exit_code == 2
    }
  })
}
