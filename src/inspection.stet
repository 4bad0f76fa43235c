// Makes one check for each tolerance on a drawing.
import ./band { Contacts }
import ./bearings { has_no_gap_over }
import ./diameter { Diameters }
import ./drawing { Characteristic, Drawing, Feature, Limits, Material, Position }
import ./fitting { Attempt, Fit, Refusal, is_blocked }
import ./frame { Frame }
import ./length { Millimeters, Tolerance }
import ./position { Displacement }
import ./probe { Reading }
import ./references { References, has_datum, is_square_to }
import ./round { Round }
import ./verdict { Overall, Verdict }

// The points that are responsible for a deviation.
pub type Evidence = flat(Contacts) | round(Contacts) | position(Placement)

// Every point has a say in where an axis is, so `lines` has all of the feature's.
pub data Placement { displacement: Displacement, lines: List<Int>, frame: Frame }

pub data Deviation { nanometers: Int, bonus: Millimeters = 0, evidence: Evidence }

pub type Check = diameter(DiameterCheck) | zone(ZoneCheck)

pub data DiameterCheck { limits: Limits, outcome: Attempt<Diameters> }

// A check of form or position, whose tolerance is the width of a zone.
pub data ZoneCheck {
  characteristic: Characteristic,
  tolerance: Millimeters,
  material: Material? = none,
  outcome: Attempt<Deviation>,
}

pub data Findings { name: Text, point_count: Int, fit: Attempt<Fit>, checks: List<Check> }

// Whether the report calls this reference unusable, under this check.
spec fn Check.blames(self, name: Str) -> Bool {
  match self {
    :diameter(check) => fitting.blames(check.outcome, name)
    :zone(check) => fitting.blames(check.outcome, name)
  }
}

spec fn Check.depends_on(self, name: Str, feature: Feature) -> Bool {
  is_square_to(feature, name)
    or (self is :zone(zone) and zone.characteristic == :position and has_datum(feature, name))
}

// A check is blocked exactly when it depends on an unusable reference, and then it names one of
// those. `references.survey` claims which references are unusable.
spec fn Check.follows_blocking_rule(self, feature: Feature, surveyed: References) -> Bool {
  if @verdict() == :blocked {
    any name, _ in surveyed.unusable { @depends_on(name, feature) and @blames(name) }
  } else {
    every name, _ in surveyed.unusable { not @depends_on(name, feature) }
  }
}

pub fn inspect(drawing: Drawing, readings: [Reading], probe_radius: F64) -> List<Findings> {
  spec known =
    references.survey(drawing, fitting.fit_planes_and_cylinders(drawing, readings, probe_radius))

  // Every feature is reported once, in the drawing's order, with its own fit and that fit's checks.
  // A fit depends on nothing but the feature's own points and its `square_to`.
  claim result.map(each => each.name) == drawing.features.keys()
  claim every each in result {
    points = probe.points_of(each.name, readings)
    drawing.features.get(each.name) is some(feature)
      and identical(
        each.fit,
        fitting.fit_feature(feature, points, known.axis_for(feature), probe_radius),
      )
      and identical(each.checks, checks_of(feature, each.fit, drawing, known, probe_radius))
      and each.point_count == points.size
  }

  // No point is dropped: a feature's band is made from all of its readings.
  claim every each in result {
    fitting.has_all(each.fit, probe.points_of(each.name, readings))
  }

  // Nothing is passed or failed unless its feature was fitted from enough points.
  claim every each in result {
    drawing.features.get(each.name) is some(feature) and every check in each.checks {
      if check.verdict() is :passed | :failed {
        each.fit is :done(_)
          and fitting.has_enough(each.fit, feature, probe.points_of(each.name, readings))
      }
    }
  }

  // A circle or a cylinder is only fitted if its points surround the axis that's reported.
  claim every each in result {
    if each.fit is :done(:round(hole)) {
      has_no_gap_over(round.bearings_from(hole.axis, probe.points_of(each.name, readings)), 90)
    }
  }

  // Nor is a circle fitted to bunched points, or a cylinder with a bunched half.
  claim every each in result {
    drawing.features.get(each.name) is some(feature)
      and not fitting.rests_on_bunches(each.fit, feature, probe.points_of(each.name, readings))
  }

  // The rule: an unusable reference blocks every check that depends on it, and no other.
  claim every each in result {
    drawing.features.get(each.name) is some(feature)
      and every check in each.checks { check.follows_blocking_rule(feature, known) }
  }

  // The harm, seen from the report alone: nothing is judged on a reference that any check blames.
  claim every name, _ in drawing.features {
    if any other in result {
      any check in other.checks { check.blames(name) }
    } {
      every each in result {
        drawing.features.get(each.name) is some(feature) and every check in each.checks {
          if check.depends_on(name, feature) { check.verdict() == :blocked }
        }
      }
    }
  }

  fits = fitting.fit_planes_and_cylinders(drawing, readings, probe_radius)
  surveyed = references.survey(drawing, fits)
  var findings = List<Findings>()
  for name, feature in drawing.features {
    invariant every each in findings {
      drawing.features.get(each.name) is some(drawn)
        and fitting.is_sound(each.fit, drawn, probe.points_of(each.name, readings))
    }

    invariant every each in findings {
      drawing.features.get(each.name) is some(drawn)
        and every check in each.checks { check.follows_blocking_rule(drawn, surveyed) }
    }

    (fit, point_count) = if feature is :circle(_) {
      points = probe.points_of(name, readings)
      (fitting.fit_feature(feature, points, surveyed.axis_for(feature), probe_radius), points.size)
    } else {
      earlier = surveyed.fits.get(name) else panic("every plane and cylinder has been tried")
      (earlier, readings.count(reading => reading.feature == name))
    }

    prove is_blocked_by_square_to(fit, feature, surveyed)
    checks = checks_of(feature, fit, drawing, surveyed, probe_radius)

    // This carries the blocking rule from `checks_of` to the second invariant.
    prove every check in checks { check.follows_blocking_rule(feature, surveyed) }
    findings.push(Findings { name, point_count, fit, checks })
  }

  findings
}

spec type Stated = diameter(Limits) | zone(Characteristic, Millimeters, Material?)

spec fn Check.stated(self) -> Stated {
  match self {
    :diameter(check) => :diameter(check.limits)
    :zone(check) => :zone(check.characteristic, check.tolerance, check.material)
  }
}

// What the drawing says, read without the helpers that the code uses.
spec fn tolerances_on(feature: Feature) -> [Stated] {
  match feature {
    :plane(face) => listed(:flatness, face.flatness)
    :circle(circle) => listed_limits(circle.diameter)
      + listed(:roundness, circle.roundness)
      + listed_position(circle.position)
    :cylinder(cylinder) => listed_limits(cylinder.diameter)
      + listed(:cylindricity, cylinder.cylindricity)
      + listed_position(cylinder.position)
  }
}

spec fn listed_limits(given: Limits?) -> [Stated] {
  if given is some(limits) { [Stated.diameter(limits)] } else { [] }
}

spec fn listed(characteristic: Characteristic, given: Tolerance?) -> [Stated] {
  if given is some(tolerance) { [Stated.zone(characteristic, tolerance, none)] } else { [] }
}

spec fn listed_position(given: Position?) -> [Stated] {
  if given is some(wanted) {
    [Stated.zone(:position, wanted.tolerance, wanted.material)]
  } else {
    []
  }
}

// Whether a fit is blocked just when the feature's `square_to` is unusable, and names that.
spec fn is_blocked_by_square_to(fit: Attempt<Fit>, feature: Feature, surveyed: References) -> Bool {
  if feature is :circle(circle) and surveyed.unusable.has(circle.square_to) {
    fitting.blames(fit, circle.square_to)
  } else {
    not is_blocked(fit)
  }
}

fn checks_of(
  feature: Feature,
  fit: Attempt<Fit>,
  part: Drawing,
  surveyed: References,
  probe_radius: F64,
) -> List<Check> {
  // Each tolerance gets one check, which holds the measurement that it limits.
  claim result.map(check => check.stated()) == tolerances_on(feature)
  claim every check in result {
    match check {
      :diameter(size) => identical(size.outcome, diameters_of(feature, fit, probe_radius))
      :zone(zone) => if zone.characteristic == :position {
        feature.position() is some(wanted)
          and identical(
            zone.outcome,
            position_deviation(wanted, feature, fit, part, surveyed, probe_radius),
          )
      } else {
        identical(zone.outcome, form_deviation(fit))
      }
    }
  }

  // Nothing about a feature is judged unless it could be fitted.
  claim if fit is :refused(_) {
    every check in result { check.verdict() is :no_verdict | :blocked }
  }

  claim if is_blocked_by_square_to(fit, feature, surveyed) {
    every check in result { check.follows_blocking_rule(feature, surveyed) }
  }

  // A diameter passes exactly when every point's is within the limits.
  claim every check in result {
    if check is :diameter(size) and size.outcome is :done(_) {
      fit is :done(:round(hole))
        and (check.verdict() == :passed) == every point in hole.band.points {
          size.limits.min.units * 100
            <= diameter.at(point, hole.axis, feature.side(), probe_radius)
            <= size.limits.max.units * 100
        }
    }
  }

  // A hole that passes at maximum material has room for its gauge pin. Every point's diameter, less
  // the position's deviation, is at least `min` less the stated tolerance.
  claim every first in result {
    every second in result {
      if first is :diameter(size)
          and second is :zone(zone)
          and zone.material == :maximum
          and feature.side() == :hole
          and first.verdict() == :passed
          and second.verdict() == :passed {
        fit is :done(:round(hole))
          and zone.outcome is :done(found)
          and every point in hole.band.points {
            diameter.at(point, hole.axis, :hole, probe_radius) - found.nanometers
              >= (size.limits.min.units - zone.tolerance.units) * 100
          }
      }
    }
  }

  var checks = List<Check>()
  if feature.diameter() is some(limits) {
    outcome = diameters_of(feature, fit, probe_radius)
    checks.push(:diameter(DiameterCheck { limits, outcome }))
  }

  if feature.form_tolerance() is some(tolerance) {
    characteristic = drawing.form_of(feature)
    checks.push(:zone(ZoneCheck { characteristic, tolerance, outcome: form_deviation(fit) }))
  }

  if feature.position() is some(wanted) {
    outcome = position_deviation(wanted, feature, fit, part, surveyed, probe_radius)
    checks.push(:zone(ZoneCheck {
      characteristic: :position,
      tolerance: wanted.tolerance,
      material: wanted.material,
      outcome,
    }))
  }

  checks
}

fn diameters_of(feature: Feature, fit: Attempt<Fit>, probe_radius: F64) -> Attempt<Diameters> {
  // It's refused for the same reason as the form, or else only for a second axis or too little
  // depth.
  claim match fit {
    :done(:round(hole)) => if hole.has_second_axis() {
      result is :refused(:no_verdict(:two_axes))
    } else if hole.has_doubtful_axis() {
      result is :refused(:no_verdict(:too_shallow))
    } else {
      result is :done(found) and found == diameter.measure(hole, feature.side(), probe_radius)
    }
    :done(:flat(_)) => false
    :refused(refusal) => result is :refused(given) and given == refusal
  }

  hole = match fit {
    :done(:round(fitted)) => fitted
    :done(:flat(_)) => panic("a plane has no diameter")
    :refused(refusal) => return :refused(refusal)
  }

  if hole.axis_problem() is some(problem) { return :refused(:no_verdict(problem)) }

  :done(diameter.measure(hole, feature.side(), probe_radius))
}

fn form_deviation(fit: Attempt<Fit>) -> Attempt<Deviation> {
  claim match fit {
    :done(:flat(face)) => result is :done(found)
      and found.nanometers == length.nanometers(face.band.high - face.band.low)
      and found.evidence is :flat(contacts)
      and face.band.is_set_by(contacts)
    :done(:round(hole)) => result is :done(found)
      and found.nanometers == length.nanometers(hole.band.high - hole.band.low)
      and found.evidence is :round(contacts)
      and hole.band.is_set_by(contacts)
    :refused(refusal) => result is :refused(given) and given == refusal
  }

  claim if result is :done(found) { found.bonus == 0 }

  match fit {
    :done(:flat(face)) =>
      :done(Deviation { nanometers: face.band.nanometers(), evidence: :flat(face.band.contacts()) })
    :done(:round(hole)) => :done(Deviation {
      nanometers: hole.band.nanometers(),
      evidence: :round(hole.band.contacts()),
    })
    :refused(refusal) => :refused(refusal)
  }
}

// The references come first, so an unusable one is named even if the hole can't be fitted either.
fn position_deviation(
  wanted: Position,
  feature: Feature,
  fit: Attempt<Fit>,
  part: Drawing,
  surveyed: References,
  probe_radius: F64,
) -> Attempt<Deviation> {
  // It's blocked for the same reason as its frame, or else as its fit.
  claim if surveyed.frame_for(wanted, feature, part, probe_radius) is :refused(refusal) {
    result is :refused(given) and given == refusal
  } else {
    is_blocked(result) == is_blocked(fit)
  }

  // No position is measured from an axis that's in doubt.
  claim if fit is :done(:round(fitted)) and fitted.has_doubtful_axis() { result is :refused(_) }

  // Every point is named as responsible, and the deviation is twice the offset that's reported.
  claim if result is :done(found) {
    fit is :done(:round(fitted))
      and found.evidence is :position(placement)
      and placement.lines == fitted.band.points.map(point => point.line)
      and found.nanometers == length.nanometers(2.0 * placement.displacement.offset.length())
  }

  // Only a position with a material gets a bonus, and that comes from the feature's own diameters.
  claim if result is :done(found) {
    if wanted.material is some(material) {
      feature.diameter() is some(limits)
        and diameters_of(feature, fit, probe_radius) is :done(sizes)
        and found.bonus == sizes.bonus(limits, material, feature.side())
    } else {
      found.bonus == 0
    }
  }

  datums = match surveyed.frame_for(wanted, feature, part, probe_radius) {
    :done(built) => built
    :refused(refusal) => return :refused(refusal)
  }

  hole = match fit {
    :done(:round(fitted)) => fitted
    :done(:flat(_)) => panic("a plane has no position")
    :refused(refusal) => return :refused(refusal)
  }

  displacement = position.measure(hole.axis, wanted, datums) catch problem {
    return :refused(:no_verdict(problem))
  }

  if hole.axis_problem() is some(problem) { return :refused(:no_verdict(problem)) }

  lines = hole.band.points.map(point => point.line)
  :done(Deviation {
    nanometers: displacement.nanometers(),
    bonus: bonus_of(wanted, feature, hole, probe_radius),
    evidence: :position(Placement { displacement, lines, frame: datums }),
  })
}

fn bonus_of(wanted: Position, feature: Feature, hole: Round, probe_radius: F64) -> Millimeters {
  material = wanted.material else return 0
  limits = feature.diameter() else panic("the drawing's positions were checked")
  diameter.measure(hole, feature.side(), probe_radius).bonus(limits, material, feature.side())
}

pub fn Check.verdict(self) -> Verdict {
  claim match self {
    :diameter(check) => if check.outcome is :done(found) {
      is_within = check.limits.min <= found.smallest and found.largest <= check.limits.max
      result == if is_within { :passed } else { :failed }
    } else {
      result is :no_verdict | :blocked
    }
    :zone(check) => if check.outcome is :done(found) {
      is_within = found.nanometers <= (check.tolerance.units + found.bonus.units) * 100
      result == if is_within { :passed } else { :failed }
    } else {
      result is :no_verdict | :blocked
    }
  }

  match self {
    :diameter(check) => check.verdict()
    :zone(check) => check.verdict()
  }
}

fn DiameterCheck.verdict(self) -> Verdict {
  match @outcome {
    :done(found) => if found.are_within(@limits) { :passed } else { :failed }
    :refused(refusal) => unjudged(refusal)
  }
}

fn ZoneCheck.verdict(self) -> Verdict {
  match @outcome {
    :done(deviation) => verdict.judge(deviation.nanometers, @tolerance, deviation.bonus)
    :refused(refusal) => unjudged(refusal)
  }
}

table unjudged(refusal: Refusal) -> Verdict {
  :no_verdict(_) => :no_verdict
  :blocked(_, _) => :blocked
}

// The verdict on the whole part.
pub fn overall(findings: [Findings]) -> Overall {
  // It passes only if every check was judged and is within its tolerance.
  claim (result == :passed)
    == ((any feature in findings { feature.checks.size > 0 }) and every feature in findings {
      every check in feature.checks { check.verdict() == :passed }
    })

  claim (result == :failed) == any feature in findings {
    any check in feature.checks { check.verdict() == :failed }
  }

  verdict.overall(verdicts(findings))
}

pub fn verdicts(findings: [Findings]) -> List<Verdict> {
  claim every feature in findings {
    every check in feature.checks { result.has(check.verdict()) }
  }

  claim every each in result {
    any feature in findings {
      any check in feature.checks { check.verdict() == each }
    }
  }

  findings.flat_map(feature => feature.checks.map(check => check.verdict()))
}
