// Fits a drawing's features, or says why they can't be judged.
import ./bearings { has_no_gap_over }
import ./drawing { Drawing, Feature }
import ./geometry { Vector }
import ./plane { Flat }
import ./probe { Point, Reading }
import ./problem { Problem }
import ./round { Round }

pub type Fit = flat(Flat) | round(Round)

// Why there's nothing to judge.
pub type Refusal = no_verdict(Problem) | blocked(reference: Text, Problem)

pub type Attempt<T> = done(T) | refused(Refusal)

// The fit of each plane and cylinder. Those are the shapes that can be references, and they depend
// on no other feature.
pub type Fits = Map<Text, Attempt<Fit>>

pub spec fn has_all(attempt: Attempt<Fit>, points: [Point]) -> Bool {
  match attempt {
    :done(:flat(face)) => identical(face.band.points, points)
    :done(:round(fitted)) => identical(fitted.band.points, points)
    :refused(_) => true
  }
}

pub spec fn is_blocked<T>(attempt: Attempt<T>) -> Bool { attempt is :refused(:blocked(_, _)) }

// Whether a feature was fitted as its own shape, and from enough points.
pub spec fn has_enough(attempt: Attempt<Fit>, feature: Feature, points: [Point]) -> Bool {
  match attempt {
    :done(:flat(_)) => feature is :plane(_) and points.size >= 6
    :done(:round(_)) => match feature {
      :plane(_) => false
      :circle(_) => points.size >= 6
      :cylinder(_) => points.size >= 10
    }
    :refused(_) => true
  }
}

pub spec fn rests_on_bunches(attempt: Attempt<Fit>, feature: Feature, points: [Point]) -> Bool {
  attempt is :done(:round(fitted)) and match feature {
    :cylinder(_) => round.has_bunched_half(fitted.axis, points)
    else => round.is_bunched(fitted.axis, points)
  }
}

spec fn has_wide_gap(attempt: Attempt<Fit>, points: [Point]) -> Bool {
  attempt is :done(:round(fitted))
    and not has_no_gap_over(round.bearings_from(fitted.axis, points), 90)
}

// Whether a fit keeps all of those rules on its points.
pub spec fn is_sound(attempt: Attempt<Fit>, feature: Feature, points: [Point]) -> Bool {
  has_all(attempt, points)
    and has_enough(attempt, feature, points)
    and not rests_on_bunches(attempt, feature, points)
    and not has_wide_gap(attempt, points)
}

pub spec fn blames<T>(attempt: Attempt<T>, name: Str) -> Bool {
  attempt is :refused(:blocked(culprit, _)) and culprit == name
}

pub fn fit_planes_and_cylinders(part: Drawing, readings: [Reading], probe_radius: F64) -> Fits {
  // Each is fitted to all of its own points, and to nothing else.
  claim every name, feature in part.features {
    if feature is not :circle(_) {
      points = probe.points_of(name, readings)
      result.get(name) is some(fit)
        and identical(fit, fit_feature(feature, points, none, probe_radius))
        and is_sound(fit, feature, points)
        and not is_blocked(fit)
    }
  }

  var fits = Map<Text, Attempt<Fit>>()
  for name, feature in part.features {
    if feature is :circle(_) { continue }
    fits[name] = fit_feature(feature, probe.points_of(name, readings), none, probe_radius)
  }

  fits
}

// Only a circle is given an `axis`.
pub fn fit_feature(
  feature: Feature,
  points: [Point],
  axis: Attempt<Vector>?,
  probe_radius: F64,
) -> Attempt<Fit> {
  claim is_sound(result, feature, points)

  // It's only blocked by the reference that gave no axis.
  claim is_blocked(result) == (feature is :circle(_) and axis is some(given) and is_blocked(given))
  claim if result is :refused(:blocked(name, _)) { axis is some(given) and blames(given, name) }

  :done(match feature {
    :plane(_) => :flat(plane.fit(points))
    :cylinder(cylinder) => :round(round.fit_cylinder(points, cylinder.side, probe_radius))
    :circle(circle) => match axis else panic("a circle is given its axis") {
      :done(direction) => :round(round.fit_circle(points, direction, circle.side, probe_radius))
      :refused(refusal) => return :refused(refusal)
    }
  }) catch problem {
    :refused(:no_verdict(problem))
  }
}

pub fn Fit.direction(self) -> Vector {
  match self {
    :flat(face) => face.normal()
    :round(fitted) => fitted.axis.basis.w
  }
}
