// The option --decimals.
import random
import server/scenarios { CommandResult, run_command }
import ../length { Millimeters }
import ../samples
import ./shallow_bores { check_seal, wide_limits }
import ../sample_drawings {
  circle, cylinder, diameter, flatness, plane, position, roundness, upright,
}
import ./rows { Offset, at_quarters, block, bumped, eight, evenly, housing_with_bad_b, oval, ring }
import ./tool { check, check_with_datums, with_decimals, with_tool }

with scenarios

// An 8 mm hole that should be at (15, 15), and has these other fields.
fn check_bolt_hole(fields: [Text], center: (F64, F64), offsets: [Offset]) -> CommandResult {
  hole = circle("h1", "A", [diameter(8, 8.1)].list() + fields)
  check_with_datums([hole], ring("h1", center, [8.0], offsets))
}

fn at_maximum(tolerance: Millimeters) -> Text { position(upright(15, 15), tolerance, :maximum) }

test "the decimals may only be 3 or 4, and are in the help" {
  with_tool(() => {
    _ = check([plane("A", [flatness(1)])], bumped("A"))
    for decimals in ["2", "5", "0", "-3", "3.5", "three", ""] {
      outcome = with_decimals(decimals)
      expect outcome.exit_code == 2
        and outcome.stdout == ""
        and outcome.stderr.contains("--decimals")
    }

    expect run_command("--help").stdout.contains("--decimals N")
  })
}

test "three decimals round each length, but not a name or the probe's radius" {
  with_tool(() => {
    pin = cylinder("pin-0.7874", [diameter(19.9873, 20.0127), position(upright(60, 40), 0.0508)])
    rows = ring("pin-0.7874", (59.9875, 39.9996), [4.0, 26.0], evenly(8, 8.4998))
    plain = check_with_datums([pin], rows)
    expect plain.stdout.contains("diameter 19.9995 to 19.9996, limits 19.9873 to 20.0127\n")
    expect plain.stdout.contains("x -0.0125, y -0.0004, z 0.0000\n")
    expect with_decimals("4") == plain

    outcome = with_decimals("3")
    expect outcome.stdout.starts_with("Part: Lid\nProbe radius: 1.5000\n")
    expect outcome.stdout.contains("""
      pin-0.7874: 16 points, diameter 20.000
        PASS        diameter 20.000 to 20.000, limits 19.987 to 20.013
                    smallest: lines 22-37
                    largest: lines 22-37
        PASS        position 0.025, tolerance 0.051
                    the "from" end is off by x -0.013, y 0.000, z 0.000
                    fitted to: lines 22-37
      """)
    expect outcome.exit_code == 0
  })
}

test "checks that weren't judged have three decimals too" {
  with_tool(() => {
    features = [
      plane("top", [flatness(0.0254)]),
      cylinder("bore", [diameter(20, 20.021), position(upright(60, 40), 0, :maximum)]),
    ]

    rows = ring("bore", (60.0, 40.0), [4.0, 15.0, 26.0], at_quarters([(8.505, 0.0)]))
    _ = check_with_datums(features, rows, housing_with_bad_b)
    outcome = with_decimals("3")
    expect outcome.stdout.contains("""
        NO VERDICT  flatness, tolerance 0.025
                    it needs 6 separate points, and has 0

      bore: 12 points
        NO VERDICT  diameter, limits 20.000 to 20.021
                    its points in one half of the depth are bunched at four places around it
        BLOCKED     position, tolerance 0.000 at maximum material
                    reference B is unusable: it needs 6 separate points, and has 5
      """)
    expect outcome.exit_code == 3

    _ = check_seal([wide_limits], out_of_round: 0.03)
    expect with_decimals("3").stdout.contains("""
      bore: 16 points, diameter 199.993
        NO VERDICT  diameter, limits 199.900 to 200.100
                    its points fit two different axes equally well

      seal: 8 points
        BLOCKED     diameter, limits 203.000 to 203.046
                    reference bore is unusable: its points fit two different axes equally well
      """)
  })
}

test "three decimals are rounded from the figure that has four" {
  with_tool(() => {
    _ = check([plane("A", [flatness(0.05)])], bumped("A", 0.01641))
    expect with_decimals("3").stdout.contains("flatness 0.017, tolerance 0.050\n")

    // The bonus is 0.0104, and the sum 0.0358.
    _ = check_bolt_hole([at_maximum(0.0254)], (15.0, 15.0), eight(2.5052))
    expect with_decimals("3").stdout.contains("0.025 at maximum material, 0.036 with bonus\n")
  })
}

test "a deviation keeps four decimals only if three would hide its excess" {
  with_tool(() => {
    (bump, tolerance, line): (F64, Millimeters, Str) = each(
      (0.0496, 0.05, "PASS        flatness 0.050, tolerance 0.050"),
      (0.0504, 0.0504, "PASS        flatness 0.050, tolerance 0.050"),
      (0.050001, 0.05, "FAIL        flatness 0.0501, tolerance 0.0500"),
      (0.0504, 0.05, "FAIL        flatness 0.0504, tolerance 0.0500"),
      (0.0505, 0.05, "FAIL        flatness 0.051, tolerance 0.050"),
      (0.0509, 0.0508, "FAIL        flatness 0.0509, tolerance 0.0508"),
    )

    plain = check([plane("A", [flatness(tolerance)])], bumped("A", bump))
    outcome = with_decimals("3")
    expect outcome.stdout.contains("{line}\n") and outcome.exit_code == plain.exit_code
  })
}

test "a diameter keeps four decimals only if three would hide a point" {
  with_tool(() => {
    (along_x, along_y, line): (F64, F64, Str) = each(
      (2.5, 2.55, "PASS        diameter 8.000 to 8.100, limits 8.000 to 8.100"),
      (2.49975, 2.52, "FAIL        diameter 7.9995 to 8.0400, limits 8.0000 to 8.1000"),
      (2.4997, 2.52, "FAIL        diameter 7.999 to 8.040, limits 8.000 to 8.100"),
      (2.52, 2.5502, "FAIL        diameter 8.0400 to 8.1004, limits 8.0000 to 8.1000"),
      (2.52, 2.55025, "FAIL        diameter 8.040 to 8.101, limits 8.000 to 8.100"),
      (2.49, 2.5502, "FAIL        diameter 7.9800 to 8.1004, limits 8.0000 to 8.1000"),
    )

    _ = check_bolt_hole([position(upright(15, 15))], (15.0, 15.0), oval(along_x, along_y))
    expect with_decimals("3").stdout.contains("{line}\n")
  })
}

test "a bonus is never rounded up to cover a position that failed" {
  with_tool(() => {
    _ = check_bolt_hole([at_maximum(0.05)], (15.018, 15.024), oval(2.52502, 2.50498))
    expect with_decimals("3").stdout.contains("""
      h1: 8 points, diameter 8.030
        PASS        diameter 8.010 to 8.050, limits 8.000 to 8.100
                    smallest: lines 23, 25
                    largest: lines 22, 24
        FAIL        position 0.0600, tolerance 0.0500 at maximum material, 0.0599 with bonus
                    the center is off by x +0.018, y +0.024, z 0.000
      """)
  })
}

test "each check that needs four decimals keeps them, and its other lines have three" {
  with_tool(() => {
    features = [
      plane("lid", [flatness(0.05)]),
      circle("hole", "A", [diameter(12.9, 12.9996), position(upright(60, 60, to: 20.0), 0.0096)]),
    ]

    rows = bumped("lid", 0.0504) + ring("hole", (60.003, 59.996), [5.0], eight(5.0))
    _ = check_with_datums(features, rows, block)
    outcome = with_decimals("3")
    expect outcome.stdout.ends_with("""
      lid: 9 points
        FAIL        flatness 0.0504, tolerance 0.0500
                    highest: line 24
                    lowest: lines 20-23, 25-28

      hole: 8 points, diameter 13.000
        FAIL        diameter 13.0000 to 13.0000, limits 12.9000 to 12.9996
                    smallest: lines 29-36
                    largest: lines 29-36
        FAIL        position 0.0100, tolerance 0.0096
                    the center is off by x +0.003, y -0.004, z 0.000
                    fitted to: lines 29-36
                    datum A set by: lines 2-7
                    datum B set by: lines 8-13
                    datum C set by: lines 14-19

      Result: FAIL (0 passed, 3 failed, 0 without a verdict, 0 blocked)

      """)
    expect outcome.exit_code == 1
  })
}

// Whether a judged check's own figures say that it passes.
fn reads_as_pass(heading: Str) -> Bool {
  figures = heading.words().filter_map(word => Millimeters.read(word.trim_suffix(",")))
  match figures {
    [smallest, largest, least, most] => least <= smallest and largest <= most
    [deviation, allowed] | [deviation, _, allowed] => deviation <= allowed
    else => panic("a judged check has two to four figures")
  }
}

fn without_figures(report: Str) -> List<Text> {
  report.lines().map(line => line.split(' ').filter(word => not word.contains(".")).join(" "))
}

// Each of the hole's figures is within a few microns of its limit.
test "three decimals change only the figures, which still agree with each verdict" (seed: u32) {
  with_tool(() => {
    var rng = random.new(seed)
    [a, b, c] = List.filled_by(3, _ => samples.between(edit rng, -0.0005, 0.0005))
      else panic("there are three")
    tolerance = Millimeters.units(rng.between(495, 505))
    fields = [roundness(tolerance), at_maximum(tolerance)]
    plain = check_bolt_hole(fields, (15.025 + a, 15.0), oval(2.55 + b, 2.5 + c))
    outcome = with_decimals("3")
    expect outcome.exit_code == plain.exit_code
    expect without_figures(outcome.stdout) == without_figures(plain.stdout)

    headings = outcome.stdout.lines()
      .filter(line => line.starts_with("  PASS") or line.starts_with("  FAIL"))
    expect headings.size == 3
    for heading in headings {
      expect reads_as_pass(heading) == heading.starts_with("  PASS")
    }
  })
}
