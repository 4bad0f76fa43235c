// Runs the real main on a simulated machine. This folder has a file of such tests for each subject.
import server/scenarios { CommandResult, run_command, write_file }
import ../main
import ../sample_drawings { corner, drawing_with }
import ./rows { Corner, housing, usual_ball }

pub fn with_tool(scene: fn()) { scenarios.run(main.main, autostart: false, scene) }

// Saves the files "drawing" and "points", and runs the tool on them.
pub fn check(features: [Text], rows: Str, ball: F64 = usual_ball) -> CommandResult {
  write_file("drawing", drawing_with(features))
  write_file("points", "feature,x,y,z,i,j,k\n" + rows)
  run_command("drawing points --probe-radius {ball}")
}

// Puts the datums A, B and C first in both files.
pub fn check_with_datums(features: [Text], rows: Str, faces: Corner = housing) -> CommandResult {
  check(corner + features, faces.rows() + rows)
}

// Runs the tool again on the files of the last check.
pub fn with_decimals(decimals: Str) -> CommandResult {
  run_command("drawing points --probe-radius {usual_ball} --decimals {decimals}")
}

pub fn error(message: Str) -> CommandResult {
  CommandResult { exit_code: 2, stderr: "formcheck: {message}\n" }
}
