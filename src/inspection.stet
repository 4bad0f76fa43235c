// Makes one check for each tolerance on a drawing.
import ./band { Contacts }
import ./bearings { has_no_gap_over }
import ./diameter { Diameters }
import ./drawing { Characteristic, Drawing, Feature, Limits, Material, Position }
import ./fitting { Attempt, Fit, Fits, Refusal, is_blocked }
import ./frame { Askew, Frame }
import ./length { Millimeters, Tolerance }
import ./position { Displacement }
import ./probe { Reading }
import ./round { Round }
import ./verdict { Overall, Verdict }

// The points that are responsible for a deviation.
pub type Evidence = flat(Contacts) | round(Contacts) | position(Placement)

// Every point has a say in where an axis is, so `lines` has all of the feature's.
pub data Placement { displacement: Displacement, lines: List<Int>, frame: Frame }

pub data Deviation { nanometers: Int, bonus: Millimeters = 0, evidence: Evidence }

pub type Check = diameter(DiameterCheck) | zone(ZoneCheck)

pub data DiameterCheck { limits: Limits, outcome: Attempt<Diameters> }

// A check of form or position, whose tolerance is the width of a zone.
pub data ZoneCheck {
  characteristic: Characteristic,
  tolerance: Millimeters,
  material: Material? = none,
  outcome: Attempt<Deviation>,
}

pub data Findings { name: Text, point_count: Int, fit: Attempt<Fit>, checks: List<Check> }

// Whether one of a position's own datums can't be fitted, or was found out of square.
spec fn has_bad_datum(wanted: Position, fits: Fits, askew: Askew) -> Bool {
  any name in wanted.datums { fitting.is_unusable(fits, name) or askew.has(name) }
}

spec fn lacks_frame(check: Check, feature: Feature, fits: Fits, askew: Askew) -> Bool {
  check is :zone(zone)
    and zone.characteristic == :position
    and feature.position() is some(wanted)
    and has_bad_datum(wanted, fits, askew)
}

// Whether the report calls this reference unusable, under this check.
spec fn Check.blames(self, name: Str) -> Bool {
  match self {
    :diameter(check) => fitting.blames(check.outcome, name)
    :zone(check) => fitting.blames(check.outcome, name)
  }
}

spec fn Check.depends_on(self, name: Str, feature: Feature) -> Bool {
  (feature is :circle(circle) and circle.square_to == name)
    or (self is :zone(zone)
      and zone.characteristic == :position
      and feature.position() is some(wanted)
      and any datum in wanted.datums { datum == name })
}

pub fn inspect(drawing: Drawing, readings: [Reading], probe_radius: F64) -> List<Findings> {
  spec fitted = fitting.fit_all(drawing, readings, probe_radius)
  spec found_askew = frame.find_askew(drawing, fitted)

  // Every feature is reported once, in the drawing's order, with its own fit and that fit's checks.
  claim result.map(each => each.name) == drawing.features.keys()
  claim every each in result {
    drawing.features.get(each.name) is some(feature)
      and fitted.get(each.name) is some(fit)
      and identical(each.fit, unless_askew(fit, feature, found_askew))
      and identical(
        each.checks,
        checks_of(feature, each.fit, drawing, fitted, found_askew, probe_radius),
      )
      and each.point_count == probe.points_of(each.name, readings).size
  }

  claim every each in result {
    fitting.has_all(each.fit, probe.points_of(each.name, readings))
  }

  // Nothing is passed or failed unless its feature was fitted from enough points.
  claim every each in result {
    drawing.features.get(each.name) is some(feature) and every check in each.checks {
      if check.verdict() is :passed | :failed {
        each.fit is :done(_)
          and fitting.has_enough(each.fit, feature, probe.points_of(each.name, readings))
      }
    }
  }

  // A circle or a cylinder is only fitted if its points surround the axis that's reported.
  claim every each in result {
    if each.fit is :done(:round(hole)) {
      has_no_gap_over(round.bearings_from(hole.axis, probe.points_of(each.name, readings)), 90)
    }
  }

  // Nor is a circle fitted to bunched points, or a cylinder with a bunched half.
  claim every each in result {
    drawing.features.get(each.name) is some(feature)
      and not fitting.rests_on_bunches(each.fit, feature, probe.points_of(each.name, readings))
  }

  // An unusable reference blocks every check that depends on it, and no other.
  claim every each in result {
    drawing.features.get(each.name) is some(feature) and every check in each.checks {
      (check.verdict() == :blocked)
        == (fitting.is_square_to_unusable(feature, fitted)
          or (feature is :circle(circle) and found_askew.has(circle.square_to))
          or lacks_frame(check, feature, fitted, found_askew))
    }
  }

  // No reference is blamed unless it's unusable, and an unusable one is never used.
  claim every each in result {
    every check in each.checks {
      every name: Text {
        if check.blames(name) {
          fitting.gives_no_direction(fitted, name) or found_askew.has(name)
        }
      }
    }
  }

  claim every each in result {
    drawing.features.get(each.name) is some(feature) and every check in each.checks {
      every name: Text {
        if check.depends_on(name, feature)
            and (fitting.gives_no_direction(fitted, name) or found_askew.has(name)) {
          check.verdict() == :blocked
        }
      }
    }
  }

  // So if any check calls a reference unusable, whatever depends on that reference is blocked.
  claim every name, _ in drawing.features {
    if any other in result {
      any check in other.checks { check.blames(name) }
    } {
      every each in result {
        drawing.features.get(each.name) is some(feature) and every check in each.checks {
          if check.depends_on(name, feature) { check.verdict() == :blocked }
        }
      }
    }
  }

  fits = fitting.fit_all(drawing, readings, probe_radius)
  askew = frame.find_askew(drawing, fits)
  var findings = List<Findings>()
  for name, feature in drawing.features {
    own = fits.get(name) else panic("every feature has been tried")
    fit = unless_askew(own, feature, askew)
    point_count = readings.count(reading => reading.feature == name)
    checks = checks_of(feature, fit, drawing, fits, askew, probe_radius)
    findings.push(Findings { name, point_count, fit, checks })
  }

  findings
}

// A circle that's square to a face that's out of square was seen along the wrong direction.
fn unless_askew(fit: Attempt<Fit>, feature: Feature, askew: Askew) -> Attempt<Fit> {
  if feature is :circle(circle) and askew.get(circle.square_to) is some(degrees) {
    return :refused(:blocked(circle.square_to, :out_of_square(degrees)))
  }

  fit
}

spec type Stated = diameter(Limits) | zone(Characteristic, Millimeters, Material?)

spec fn Check.stated(self) -> Stated {
  match self {
    :diameter(check) => :diameter(check.limits)
    :zone(check) => :zone(check.characteristic, check.tolerance, check.material)
  }
}

// What the drawing says, read without the helpers that the code uses.
spec fn tolerances_on(feature: Feature) -> [Stated] {
  match feature {
    :plane(face) => listed(:flatness, face.flatness)
    :circle(circle) => listed_limits(circle.diameter)
      + listed(:roundness, circle.roundness)
      + listed_position(circle.position)
    :cylinder(cylinder) => listed_limits(cylinder.diameter)
      + listed(:cylindricity, cylinder.cylindricity)
      + listed_position(cylinder.position)
  }
}

spec fn listed_limits(given: Limits?) -> [Stated] {
  if given is some(limits) { [Stated.diameter(limits)] } else { [] }
}

spec fn listed(characteristic: Characteristic, given: Tolerance?) -> [Stated] {
  if given is some(tolerance) { [Stated.zone(characteristic, tolerance, none)] } else { [] }
}

spec fn listed_position(given: Position?) -> [Stated] {
  if given is some(wanted) {
    [Stated.zone(:position, wanted.tolerance, wanted.material)]
  } else {
    []
  }
}

fn checks_of(
  feature: Feature,
  fit: Attempt<Fit>,
  part: Drawing,
  fits: Fits,
  askew: Askew,
  probe_radius: F64,
) -> List<Check> {
  proved require if feature.position() is some(wanted) {
    frame.is_explained(wanted.datums, part, fits, askew)
  }

  // Each tolerance gets one check, which holds the measurement that it limits.
  claim result.map(check => check.stated()) == tolerances_on(feature)
  claim every check in result {
    match check {
      :diameter(size) => identical(size.outcome, diameters_of(feature, fit, probe_radius))
      :zone(zone) => if zone.characteristic == :position {
        feature.position() is some(wanted)
          and identical(
            zone.outcome,
            position_deviation(wanted, feature, fit, part, fits, askew, probe_radius),
          )
      } else {
        identical(zone.outcome, form_deviation(fit))
      }
    }
  }

  // Nothing about a feature is judged unless it could be fitted.
  claim if fit is :refused(_) {
    every check in result { check.verdict() is :no_verdict | :blocked }
  }

  claim every check in result {
    (check.verdict() == :blocked) == (is_blocked(fit) or lacks_frame(check, feature, fits, askew))
  }

  // Only an unusable reference is blamed, and it blocks each position that lists it.
  claim every check in result {
    every name: Text {
      if check.blames(name) {
        fitting.blames(fit, name) or fitting.is_unusable(fits, name) or askew.has(name)
      }
    }
  }

  claim every check in result {
    if check is :zone(zone)
        and zone.characteristic == :position
        and feature.position() is some(wanted) {
      if any name in wanted.datums { fitting.gives_no_direction(fits, name) } {
        check.verdict() == :blocked
      }
    }
  }

  // A diameter passes exactly when every point's is within the limits.
  claim every check in result {
    if check is :diameter(size) and size.outcome is :done(_) {
      fit is :done(:round(hole))
        and (check.verdict() == :passed) == every point in hole.band.points {
          size.limits.min.units * 100
            <= diameter.at(point, hole.axis, feature.side(), probe_radius)
            <= size.limits.max.units * 100
        }
    }
  }

  // A hole that passes at maximum material has room for its gauge pin. Every point's diameter, less
  // the position's deviation, is at least `min` less the stated tolerance.
  claim every first in result {
    every second in result {
      if first is :diameter(size)
          and second is :zone(zone)
          and zone.material == :maximum
          and feature.side() == :hole
          and first.verdict() == :passed
          and second.verdict() == :passed {
        fit is :done(:round(hole))
          and zone.outcome is :done(found)
          and every point in hole.band.points {
            diameter.at(point, hole.axis, :hole, probe_radius) - found.nanometers
              >= (size.limits.min.units - zone.tolerance.units) * 100
          }
      }
    }
  }

  var checks = List<Check>()
  if feature.diameter() is some(limits) {
    outcome = diameters_of(feature, fit, probe_radius)
    checks.push(:diameter(DiameterCheck { limits, outcome }))
  }

  if feature.form_tolerance() is some(tolerance) {
    characteristic = drawing.form_of(feature)
    checks.push(:zone(ZoneCheck { characteristic, tolerance, outcome: form_deviation(fit) }))
  }

  if feature.position() is some(wanted) {
    outcome = position_deviation(wanted, feature, fit, part, fits, askew, probe_radius)
    checks.push(:zone(ZoneCheck {
      characteristic: :position,
      tolerance: wanted.tolerance,
      material: wanted.material,
      outcome,
    }))
  }

  checks
}

fn diameters_of(feature: Feature, fit: Attempt<Fit>, probe_radius: F64) -> Attempt<Diameters> {
  // It's refused for the same reason as the form, or else only for a second axis or too little
  // depth.
  claim match fit {
    :done(:round(hole)) => if hole.axis.has_rival(hole.touches) {
      result is :refused(:no_verdict(:two_axes))
    } else if hole.has_doubtful_axis() {
      result is :refused(:no_verdict(:too_shallow))
    } else {
      result is :done(found) and found == diameter.measure(hole, feature.side(), probe_radius)
    }
    :done(:flat(_)) => false
    :refused(refusal) => result is :refused(given) and given == refusal
  }

  hole = match fit {
    :done(:round(fitted)) => fitted
    :done(:flat(_)) => panic("a plane has no diameter")
    :refused(refusal) => return :refused(refusal)
  }

  if hole.axis_problem() is some(problem) { return :refused(:no_verdict(problem)) }

  :done(diameter.measure(hole, feature.side(), probe_radius))
}

fn form_deviation(fit: Attempt<Fit>) -> Attempt<Deviation> {
  claim match fit {
    :done(:flat(face)) => result is :done(found)
      and found.nanometers == length.nanometers(face.band.high - face.band.low)
      and found.evidence is :flat(contacts)
      and face.band.is_set_by(contacts)
    :done(:round(hole)) => result is :done(found)
      and found.nanometers == length.nanometers(hole.band.high - hole.band.low)
      and found.evidence is :round(contacts)
      and hole.band.is_set_by(contacts)
    :refused(refusal) => result is :refused(given) and given == refusal
  }

  claim if result is :done(found) { found.bonus == 0 }

  match fit {
    :done(:flat(face)) =>
      :done(Deviation { nanometers: face.band.nanometers(), evidence: :flat(face.band.contacts()) })
    :done(:round(hole)) => :done(Deviation {
      nanometers: hole.band.nanometers(),
      evidence: :round(hole.band.contacts()),
    })
    :refused(refusal) => :refused(refusal)
  }
}

// The datums come first, so an unusable one is named even if the hole can't be fitted either.
fn position_deviation(
  wanted: Position,
  feature: Feature,
  fit: Attempt<Fit>,
  part: Drawing,
  fits: Fits,
  askew: Askew,
  probe_radius: F64,
) -> Attempt<Deviation> {
  proved require frame.is_explained(wanted.datums, part, fits, askew)
  claim is_blocked(result) == (is_blocked(fit) or has_bad_datum(wanted, fits, askew))
  claim if result is :refused(:blocked(name, _)) {
    fitting.blames(fit, name) or fitting.is_unusable(fits, name) or askew.has(name)
  }

  claim if any name in wanted.datums { fitting.gives_no_direction(fits, name) } {
    is_blocked(result)
  }

  // No position is measured from an axis that's in doubt.
  claim if fit is :done(:round(fitted)) and fitted.has_doubtful_axis() { result is :refused(_) }

  // Every point is named as responsible, and the deviation is twice the offset that's reported.
  claim if result is :done(found) {
    fit is :done(:round(fitted))
      and found.evidence is :position(placement)
      and placement.lines == fitted.band.points.map(point => point.line)
      and found.nanometers == length.nanometers(2.0 * placement.displacement.offset.length())
  }

  // Only a position with a material gets a bonus, and that comes from the feature's own diameters.
  claim if result is :done(found) {
    if wanted.material is some(material) {
      feature.diameter() is some(limits)
        and diameters_of(feature, fit, probe_radius) is :done(sizes)
        and found.bonus == sizes.bonus(limits, material, feature.side())
    } else {
      found.bonus == 0
    }
  }

  datums = frame.of(wanted.datums, part, fits, probe_radius) catch refusal {
    return :refused(refusal)
  }

  // Another position may have found one of these datums out of square. That comes after a
  // `square_to` that's unusable, unless it's only too shallow, which is always the last reason.
  if not (fit is :refused(:blocked(_, problem)) and problem != :too_shallow) {
    for name in wanted.datums {
      if askew.get(name) is some(degrees) {
        return :refused(:blocked(name, :out_of_square(degrees)))
      }
    }
  }

  hole = match fit {
    :done(:round(fitted)) => fitted
    :done(:flat(_)) => panic("a plane has no position")
    :refused(refusal) => return :refused(refusal)
  }

  displacement = position.measure(hole.axis, wanted, datums) catch problem {
    return :refused(:no_verdict(problem))
  }

  if hole.axis_problem() is some(problem) { return :refused(:no_verdict(problem)) }

  lines = hole.band.points.map(point => point.line)
  :done(Deviation {
    nanometers: displacement.nanometers(),
    bonus: bonus_of(wanted, feature, hole, probe_radius),
    evidence: :position(Placement { displacement, lines, frame: datums }),
  })
}

fn bonus_of(wanted: Position, feature: Feature, hole: Round, probe_radius: F64) -> Millimeters {
  material = wanted.material else return 0
  limits = feature.diameter() else panic("the drawing's positions were checked")
  diameter.measure(hole, feature.side(), probe_radius).bonus(limits, material, feature.side())
}

pub fn Check.verdict(self) -> Verdict {
  claim match self {
    :diameter(check) => if check.outcome is :done(found) {
      is_within = check.limits.min <= found.smallest and found.largest <= check.limits.max
      result == if is_within { :passed } else { :failed }
    } else {
      result is :no_verdict | :blocked
    }
    :zone(check) => if check.outcome is :done(found) {
      is_within = found.nanometers <= (check.tolerance.units + found.bonus.units) * 100
      result == if is_within { :passed } else { :failed }
    } else {
      result is :no_verdict | :blocked
    }
  }

  match self {
    :diameter(check) => check.verdict()
    :zone(check) => check.verdict()
  }
}

fn DiameterCheck.verdict(self) -> Verdict {
  match @outcome {
    :done(found) => if found.are_within(@limits) { :passed } else { :failed }
    :refused(refusal) => unjudged(refusal)
  }
}

fn ZoneCheck.verdict(self) -> Verdict {
  match @outcome {
    :done(deviation) => verdict.judge(deviation.nanometers, @tolerance, deviation.bonus)
    :refused(refusal) => unjudged(refusal)
  }
}

table unjudged(refusal: Refusal) -> Verdict {
  :no_verdict(_) => :no_verdict
  :blocked(_, _) => :blocked
}

// The verdict on the whole part.
pub fn overall(findings: [Findings]) -> Overall {
  // It passes only if every check was judged and is within its tolerance.
  claim (result == :passed)
    == ((any feature in findings { feature.checks.size > 0 }) and every feature in findings {
      every check in feature.checks { check.verdict() == :passed }
    })

  claim (result == :failed) == any feature in findings {
    any check in feature.checks { check.verdict() == :failed }
  }

  verdict.overall(verdicts(findings))
}

pub fn verdicts(findings: [Findings]) -> List<Verdict> {
  claim every feature in findings {
    every check in feature.checks { result.has(check.verdict()) }
  }

  claim every each in result {
    any feature in findings {
      any check in feature.checks { check.verdict() == each }
    }
  }

  findings.flat_map(feature => feature.checks.map(check => check.verdict()))
}
