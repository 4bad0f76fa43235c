// Fits each feature on a drawing, and makes one check for each tolerance.
import ./band { Band, Contacts }
import ./drawing { Drawing, Feature }
import ./length { Tolerance }
import ./plane { Plane }
import ./probe { Point, Reading }
import ./sampling { Problem }
import ./verdict { Verdict }

pub type Fit = flat(Band<Plane>)

// Why there's nothing to judge.
pub type Refusal = no_verdict(Problem)

pub type Attempt<T> = done(T) | refused(Refusal)

pub type Characteristic = flatness

pub type Evidence = form(Contacts)

pub data Deviation { nanometers: Int, evidence: Evidence }

pub data Check { characteristic: Characteristic, tolerance: Tolerance, outcome: Attempt<Deviation> }

pub data Findings { name: Text, point_count: Int, fit: Attempt<Fit>, checks: List<Check> }

pub fn inspect(drawing: Drawing, readings: [Reading]) -> List<Findings> {
  var findings = List<Findings>()
  for name, feature in drawing.features {
    points = probe.points_of(name, readings)
    fit = fit_feature(feature, points)
    findings.push(Findings { name, point_count: points.size, fit, checks: checks_of(feature, fit) })
  }

  findings
}

fn fit_feature(feature: Feature, points: [Point]) -> Attempt<Fit> {
  fit: Fit = match feature {
    :plane(_) => :flat(plane.fit(points))
  } catch problem {
    return :refused(:no_verdict(problem))
  }

  :done(fit)
}

fn checks_of(feature: Feature, fit: Attempt<Fit>) -> List<Check> {
  var checks = List<Check>()
  if feature.form_tolerance() is some(tolerance) {
    checks.push(Check { characteristic: :flatness, tolerance, outcome: form_deviation(fit) })
  }

  checks
}

fn form_deviation(fit: Attempt<Fit>) -> Attempt<Deviation> {
  match fit {
    :done(:flat(face)) =>
      :done(Deviation { nanometers: face.nanometers(), evidence: :form(face.contacts()) })
    :refused(refusal) => :refused(refusal)
  }
}

pub fn Check.verdict(self) -> Verdict {
  match @outcome {
    :done(deviation) => verdict.judge(deviation.nanometers, @tolerance)
    :refused(:no_verdict(_)) => :no_verdict
  }
}

pub fn verdicts(findings: [Findings]) -> List<Verdict> {
  findings.flat_map(feature => feature.checks.map(check => check.verdict()))
}
