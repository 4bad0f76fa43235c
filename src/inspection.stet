// Makes one check for each tolerance on a drawing.
import ./band { Contacts }
import ./drawing { Characteristic, Drawing, Feature }
import ./fitting { Attempt, Fit }
import ./length { Tolerance }
import ./probe { Reading }
import ./verdict { Verdict }

// The points that are responsible for a deviation.
pub type Evidence = flat(Contacts) | round(Contacts)

pub data Deviation { nanometers: Int, evidence: Evidence }

pub data Check { characteristic: Characteristic, tolerance: Tolerance, outcome: Attempt<Deviation> }

pub data Findings { name: Text, point_count: Int, fit: Attempt<Fit>, checks: List<Check> }

pub fn inspect(drawing: Drawing, readings: [Reading], probe_radius: F64) -> List<Findings> {
  fits = fitting.fit_all(drawing, readings, probe_radius)
  var findings = List<Findings>()
  for name, feature in drawing.features {
    fit = fits.get(name) else panic("every feature has been tried")
    point_count = readings.count(reading => reading.feature == name)
    findings.push(Findings { name, point_count, fit, checks: checks_of(feature, fit) })
  }

  findings
}

fn checks_of(feature: Feature, fit: Attempt<Fit>) -> List<Check> {
  var checks = List<Check>()
  if feature.form_tolerance() is some(tolerance) {
    characteristic = drawing.form_of(feature)
    checks.push(Check { characteristic, tolerance, outcome: form_deviation(fit) })
  }

  checks
}

fn form_deviation(fit: Attempt<Fit>) -> Attempt<Deviation> {
  match fit {
    :done(:flat(band)) =>
      :done(Deviation { nanometers: band.nanometers(), evidence: :flat(band.contacts()) })
    :done(:round(round)) => :done(Deviation {
      nanometers: round.band.nanometers(),
      evidence: :round(round.band.contacts()),
    })
    :refused(refusal) => :refused(refusal)
  }
}

pub fn Check.verdict(self) -> Verdict {
  match @outcome {
    :done(deviation) => verdict.judge(deviation.nanometers, @tolerance)
    :refused(:no_verdict(_)) => :no_verdict
    :refused(:blocked(_, _)) => :blocked
  }
}

pub fn verdicts(findings: [Findings]) -> List<Verdict> {
  findings.flat_map(feature => feature.checks.map(check => check.verdict()))
}
