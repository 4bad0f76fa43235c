// Writes the findings for an inspector to read.
import printf
import ./figure { Decimals }
import ./fitting { Refusal }
import ./inspection { Check, Deviation, DiameterCheck, Evidence, Findings, Placement, ZoneCheck }
import ./length { Millimeters }
import ./problem { Problem }
import ./thresholds

const verdict_column = 12

pub fn write(
  part: Str,
  probe_radius: Millimeters,
  findings: [Findings],
  decimals: Decimals,
) -> Text {
  // A name from the drawing mustn't be able to start a line of its own.
  lines_of(part, probe_radius, findings, decimals)
    .map(line => printf.replace_control_chars(line) + "\n")
    .join("")
}

// Each of a feature's checks comes once, right under its name, whatever other checks say.
spec fn section(feature: Findings, decimals: Decimals) -> [Text] {
  ["", describe_feature(feature, decimals)]
    + if feature.checks.is_empty() and feature.fit is :refused(refusal) {
      ["  not fitted: {describe_refusal(refusal)}"]
    } else {
      feature.checks.flat_map(check => describe_check(check, decimals))
    }
}

fn lines_of(
  part: Str,
  probe_radius: Millimeters,
  findings: [Findings],
  decimals: Decimals,
) -> List<Text> {
  // Between the top three lines and the last two, each feature has its own section, in order.
  claim result.size >= 5
    and result[3..result.size - 2] == findings.flat_map(feature => section(feature, decimals))

  var lines: List<Text> = [
    "Part: {part}",
    "Probe radius: {probe_radius}",
    "Lengths are in mm. Lines are those of the points file.",
  ]
  for at, feature in findings {
    invariant lines.size >= 3
      and lines[3..] == findings[..at].flat_map(each => section(each, decimals))

    lines.push("")
    lines.push(describe_feature(feature, decimals))
    for check in feature.checks { lines.append(describe_check(check, decimals)) }
    if feature.checks.is_empty() and feature.fit is :refused(refusal) {
      lines.push("  not fitted: {describe_refusal(refusal)}")
    }
  }

  lines.push("")
  lines.push(summary(findings))
  lines
}

fn summary(findings: [Findings]) -> Text {
  verdicts = inspection.verdicts(findings)
  counts = [
    "{verdicts.count(each => each == :passed)} passed",
    "{verdicts.count(each => each == :failed)} failed",
    "{verdicts.count(each => each == :no_verdict)} without a verdict",
    "{verdicts.count(each => each == :blocked)} blocked",
  ]

  "Result: {inspection.overall(findings).label} ({counts.join(", ")})"
}

fn describe_feature(feature: Findings, decimals: Decimals) -> Text {
  var text = "{feature.name}: {feature.point_count.with_noun("point", "points")}"
  if feature.fit is :done(:round(round)) {
    text.add(", diameter {figure.text(length.rounded(round.diameter).units, decimals)}")
  }

  text
}

fn describe_check(check: Check, decimals: Decimals) -> List<Text> {
  heading_decimals = decimals_for(check, decimals)
  (heading, details) = match check {
    :diameter(size) => describe_diameter(size, heading_decimals)
    :zone(zone) => describe_zone(zone, heading_decimals, offset_decimals: decimals)
  }

  label = check.verdict().label.pad_end(verdict_column)
  ["  {label}{heading}"] + details.map(detail => "  {" ".repeat(verdict_column)}{detail}")
}

spec fn reads_in_order(low: Millimeters, high: Millimeters, decimals: Decimals) -> Bool {
  figure.rounded(low.units, decimals) <= figure.rounded(high.units, decimals)
}

// Whether each of a check's figures, once rounded, is within its limit just when it really is.
spec fn reads_true(check: Check, decimals: Decimals) -> Bool {
  match check {
    :diameter(size) => if size.outcome is :done(found) {
      reads_in_order(size.limits.min, found.smallest, decimals)
          == (size.limits.min <= found.smallest)
        and reads_in_order(found.largest, size.limits.max, decimals)
          == (found.largest <= size.limits.max)
    }
    :zone(zone) => if zone.outcome is :done(found) {
      deviation = figure.rounded(length.rounded_up(found.nanometers).units, decimals)
      allowed = figure.rounded(allowed_units(zone, found), decimals)
      (deviation <= allowed) == (check.verdict() == :passed)
    }
  }
}

// Rounding must never hide an excess, so a heading keeps four decimals if it needs them to show
// one.
fn decimals_for(check: Check, wanted: Decimals) -> Decimals {
  claim reads_true(check, result)
  claim if reads_true(check, wanted) { result == wanted }

  is_hidden = match check {
    :diameter(size) => size.outcome is :done(found)
      and (figure.hides_excess(size.limits.min.units, found.smallest.units, wanted)
        or figure.hides_excess(found.largest.units, size.limits.max.units, wanted))
    :zone(zone) => zone.outcome is :done(found)
      and figure.hides_excess(
        length.rounded_up(found.nanometers).units,
        allowed_units(zone, found),
        wanted,
      )
  }

  if is_hidden { 4 } else { wanted }
}

fn describe_diameter(check: DiameterCheck, decimals: Decimals) -> (Text, List<Text>) {
  limits = "limits {describe_range(check.limits.min, check.limits.max, decimals)}"
  match check.outcome {
    :done(found) => (
      "diameter {describe_range(found.smallest, found.largest, decimals)}, {limits}",
      ["smallest: {list_lines(found.contacts.low)}", "largest: {list_lines(found.contacts.high)}"],
    )
    :refused(refusal) => ("diameter, {limits}", [describe_refusal(refusal)])
  }
}

fn describe_range(low: Millimeters, high: Millimeters, decimals: Decimals) -> Text {
  "{figure.text(low.units, decimals)} to {figure.text(high.units, decimals)}"
}

fn describe_zone(
  check: ZoneCheck,
  decimals: Decimals,
  offset_decimals: Decimals,
) -> (Text, List<Text>) {
  (amount, details): (Text, List<Text>) = match check.outcome {
    :done(deviation) => (
      " {figure.text(length.rounded_up(deviation.nanometers).units, decimals)}",
      describe_evidence(deviation.evidence, offset_decimals),
    )
    :refused(refusal) => ("", [describe_refusal(refusal)])
  }

  ("{check.characteristic.name}{amount}, tolerance {describe_tolerance(check, decimals)}", details)
}

fn describe_tolerance(check: ZoneCheck, decimals: Decimals) -> Text {
  tolerance = figure.text(check.tolerance.units, decimals)
  material = check.material else return tolerance
  stated = "{tolerance} at {material.name} material"
  :done(deviation) = check.outcome else return stated
  "{stated}, {figure.text(allowed_units(check, deviation), decimals)} with bonus"
}

fn allowed_units(check: ZoneCheck, deviation: Deviation) -> i128 {
  i128(check.tolerance.units) + deviation.bonus.units
}

fn describe_evidence(evidence: Evidence, decimals: Decimals) -> List<Text> {
  match evidence {
    :flat(contacts) => [
      "highest: {list_lines(contacts.high)}",
      "lowest: {list_lines(contacts.low)}",
    ]
    :round(contacts) => [
      "farthest from the axis: {list_lines(contacts.high)}",
      "nearest to the axis: {list_lines(contacts.low)}",
    ]
    :position(placement) => describe_placement(placement, decimals)
  }
}

fn describe_placement(placement: Placement, decimals: Decimals) -> List<Text> {
  place = match placement.displacement.place {
    :center => "the center"
    :from_end => "the \"from\" end"
    :to_end => "the \"to\" end"
  }

  offset = placement.displacement.offset
  (x, y, z) = (signed(offset.x, decimals), signed(offset.y, decimals), signed(offset.z, decimals))
  ["{place} is off by x {x}, y {y}, z {z}", "fitted to: {list_lines(placement.lines)}"]
    + placement.frame.stops.map(stop => "datum {stop.name} set by: {list_lines(stop.lines)}")
}

fn signed(millimeters: F64, decimals: Decimals) -> Text {
  figure.signed_text(length.rounded(millimeters).units, decimals)
}

fn describe_refusal(refusal: Refusal) -> Text {
  match refusal {
    :no_verdict(problem) => describe_problem(problem)
    :blocked(reference, problem) => "reference {reference} is unusable: {describe_problem(problem)}"
  }
}

fn describe_problem(problem: Problem) -> Text {
  match problem {
    :too_few_points(found, needed) => "it needs {needed} separate points, and has {found}"
    :along_a_line => "its points lie too close to one line"
    :gap(degrees) => "its points {describe_gap(degrees)}"
    :at_one_depth => "its points are all at one depth"
    :gap_in_one_half(degrees) => "its points in one half of the depth {describe_gap(degrees)}"
    :free_to_lean => "apart from one ring, its points lie too close to one plane through its axis"
    :bunched => "its points are bunched at four places around it"
    :bunched_in_one_half =>
      "its points in one half of the depth are bunched at four places around it"
    :two_axes => "its points fit two different axes equally well"
    :too_shallow => "it's too far out of round for the depth that was probed"
    :ball_too_large => "correcting for the ball leaves no material, so check the probe's radius"
    :out_of_square(degrees) => "it's turned {degrees}° from the drawing, given the datums before it"
    :leaning(degrees) => "its axis is {degrees}° from the drawing's"
    :beyond_ends => "it wasn't probed between the ends that the drawing gives"
    :wrong_direction(lines) => "i, j and k don't point away from its surface at {list_lines(lines)}"
  }
}

fn describe_gap(degrees: Int) -> Text {
  "leave a gap of {degrees}°, and {thresholds.max_gap_degrees}° is the most allowed"
}

// Writes three or more lines in a row as a range.
fn list_lines(lines: [Int]) -> Text {
  var parts = List<Text>(), first = 0
  while first < lines.size {
    var last = first
    while last + 1 < lines.size and lines[last + 1] == lines[last] + 1 { last += 1 }
    if last - first < 2 { last = first }
    parts.push(if last == first { "{lines[first]}" } else { "{lines[first]}-{lines[last]}" })
    first = last + 1
  }

  "{if lines.size == 1 { "line" } else { "lines" }} {parts.join(", ")}"
}

expect list_lines([7]) == "line 7"
expect list_lines([2, 3, 5, 6, 7, 9, 11, 12, 13, 14]) == "lines 2, 3, 5-7, 9, 11-14"
