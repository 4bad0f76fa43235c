import cli
import io
import system
import ./drawing { BadDrawing }
import ./figure { Decimals }
import ./inspection
import ./length { Millimeters }
import ./probe { BadPoints }
import ./report

type ProbeRadius = Millimeters where 0 <= it <= 100_000, "must be from 0 to 100000"

// Judges probed points against a drawing's tolerances. Exits with 0 if every check passes, 1 if any
// fails, 3 if none fails but some couldn't be judged, and 2 for an error.
data Options {
  drawing: cli.File,  // the features and their tolerances, as JSON
  points: cli.File,  // the ball's centers, as CSV with the columns feature,x,y,z,i,j,k
  probe_radius: ProbeRadius,  // the ball's radius in mm, or 0 for points that are already corrected
  decimals: Decimals = 4,  // 3 or 4 for each length, but a check keeps 4 if 3 would hide an excess
}

Options is cli.Cli {
  drawing as "DRAWING",
  points as "POINTS",
  probe_radius as "--probe-radius MM",
  decimals as "--decimals N"
}

fn run(options: Options) -> u8 {
  // The points that are read are the whole file's.
  claim probe.read.calls.size <= 1
  claim before probe.read(points, _) {
    any io.read_text(path, _) returned text { path == options.points.path() and text == points }
  }

  // What's printed, and the exit code, come from inspecting all of them against the drawing.
  claim if succeeds {
    any io.read(path, _) returned source {
      any probe.read returned readings {
        part = drawing.read(source)
        findings = inspection.inspect(part, readings, F64(options.probe_radius))
        path == options.drawing.path()
          and io.printed()
            == report.write(part.part, options.probe_radius, findings, options.decimals)
          and result == inspection.overall(findings).exit_code
      }
    }
  }

  part = drawing.read(io.read(options.drawing.path()))
  readings = probe.read(io.read_text(options.points.path()), Set.of(part.features.keys()))
  findings = inspection.inspect(part, readings, F64(options.probe_radius))
  io.write_stdout(report.write(part.part, options.probe_radius, findings, options.decimals))
  inspection.overall(findings).exit_code
}

fn main() -> u8 {
  claim after cli.read<Options> returned given { run(given) called }
  claim run.calls.size <= 1
  claim every run returned code { result == code }
  claim if run failed _ { result == 2 }

  options = cli.read<Options>("formcheck") catch e { return cli.report(e) }
  run(options) catch e {
    message = match e {
      BadDrawing(bad) => "{options.drawing.text()}: {bad.message}"
      BadPoints(bad) => "{options.points.text()}: {bad.message}"
      io.Error(error) => "{error.unquoted()}"
    }

    io.report(2, "formcheck: {system.unquoted_line(message)}")
  }
}
