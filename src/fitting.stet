// Fits every feature on a drawing, or says why it can't be judged.
import ./bearings { has_no_gap_over }
import ./drawing { Drawing, Feature }
import ./geometry { Vector }
import ./plane { Flat }
import ./probe { Point, Reading }
import ./round { Round }
import ./sampling { Problem }

pub type Fit = flat(Flat) | round(Round)

// Why there's nothing to judge.
pub type Refusal = no_verdict(Problem) | blocked(reference: Text, Problem)

pub type Attempt<T> = done(T) | refused(Refusal)

pub type Fits = Map<Text, Attempt<Fit>>

pub spec fn is_unusable(fits: Fits, name: Str) -> Bool { fits.get(name) is some(:refused(_)) }

pub spec fn has_all(attempt: Attempt<Fit>, points: [Point]) -> Bool {
  match attempt {
    :done(:flat(face)) => identical(face.band.points, points)
    :done(:round(fitted)) => identical(fitted.band.points, points)
    :refused(_) => true
  }
}

pub spec fn is_blocked<T>(attempt: Attempt<T>) -> Bool { attempt is :refused(:blocked(_, _)) }

// Whether a feature was fitted as its own shape, and from enough points.
pub spec fn has_enough(attempt: Attempt<Fit>, feature: Feature, points: [Point]) -> Bool {
  match attempt {
    :done(:flat(_)) => feature is :plane(_) and points.size >= 6
    :done(:round(_)) => match feature {
      :plane(_) => false
      :circle(_) => points.size >= 6
      :cylinder(_) => points.size >= 10
    }
    :refused(_) => true
  }
}

pub spec fn rests_on_bunches(attempt: Attempt<Fit>, feature: Feature, points: [Point]) -> Bool {
  attempt is :done(:round(fitted)) and match feature {
    :cylinder(_) => round.has_bunched_half(fitted.axis, points)
    else => round.is_bunched(fitted.axis, points)
  }
}

spec fn has_doubtful_axis(attempt: Attempt<Fit>) -> Bool {
  attempt is :done(:round(bore)) and bore.has_doubtful_axis()
}

pub spec fn gives_no_direction(fits: Fits, name: Str) -> Bool {
  fits.get(name) is some(base) and (base is :refused(_) or has_doubtful_axis(base))
}

pub spec fn is_square_to_unusable(feature: Feature, fits: Fits) -> Bool {
  feature is :circle(circle) and gives_no_direction(fits, circle.square_to)
}

pub spec fn blames<T>(attempt: Attempt<T>, name: Str) -> Bool {
  attempt is :refused(:blocked(culprit, _)) and culprit == name
}

pub fn fit_all(drawing: Drawing, readings: [Reading], probe_radius: F64) -> Fits {
  // No point is dropped: a feature's band is made from all of its readings.
  claim every name, attempt in result { has_all(attempt, probe.points_of(name, readings)) }

  claim every _, attempt in result {
    if attempt is :done(:round(fitted)) {
      has_no_gap_over(round.bearings_from(fitted.axis, fitted.band.points), 90)
    }
  }

  claim every name, attempt in result {
    drawing.features.get(name) is some(feature)
      and not rests_on_bunches(attempt, feature, probe.points_of(name, readings))
  }

  claim every name, attempt in result {
    if attempt is :refused(:blocked(culprit, _)) {
      drawing.features.get(name) is some(:circle(circle)) and circle.square_to == culprit
    }
  }

  // Every feature has an entry. It depends on nothing but its own points and its `square_to`.
  claim every name, feature in drawing.features {
    points = probe.points_of(name, readings)
    result.get(name) is some(entry)
      and identical(entry, fit_feature(feature, points, given_axis(feature, result), probe_radius))
      and has_enough(entry, feature, points)
      and is_blocked(entry) == is_square_to_unusable(feature, result)
  }

  var fits = Map<Text, Attempt<Fit>>()
  for name, feature in drawing.features {
    invariant every other, entry in fits {
      drawing.features.get(other) is some(each)
        and each is not :circle(_)
        and has_enough(entry, each, probe.points_of(other, readings))
        and not is_blocked(entry)
    }

    invariant every other, each in drawing.features {
      if each is not :circle(_) and not _rest.has(other) {
        fits.get(other) is some(entry)
          and identical(
            entry,
            fit_feature(each, probe.points_of(other, readings), none, probe_radius),
          )
      }
    }

    if feature is :circle(_) { continue }
    fits[name] = fit_feature(feature, probe.points_of(name, readings), none, probe_radius)
  }

  // Circles go last, since each needs the feature that it's square to. Those on one cylinder share
  // its direction, since the search for a second axis is slow.
  var axes = Map<Text, Attempt<Vector>>()
  for name, feature in drawing.features {
    invariant every other, each in drawing.features {
      if each is :circle(circle) {
        if _rest.has(other) { not fits.has(other) } else { fits.has(circle.square_to) }
      }
    }

    invariant every other, each in drawing.features {
      points = probe.points_of(other, readings)
      if each is not :circle(_) or not _rest.has(other) {
        fits.get(other) is some(entry)
          and identical(entry, fit_feature(each, points, given_axis(each, fits), probe_radius))
          and has_enough(entry, each, points)
          and is_blocked(entry) == is_square_to_unusable(each, fits)
      }
    }

    invariant every other, axis in axes {
      fits.get(other) is some(entry)
        and direction_of(other, entry) returns _
        and identical(axis, direction_of(other, entry))
        and is_blocked(axis) == (entry is :refused(_) or has_doubtful_axis(entry))
    }

    :circle(circle) = feature else continue
    base = attempt_of(fits, circle.square_to)
    axis = axes.get_or_insert_by(circle.square_to, () => direction_of(circle.square_to, base))
    fits[name] = fit_feature(feature, probe.points_of(name, readings), axis, probe_radius)
  }

  fits
}

// The direction that a circle takes from its `square_to`. Other shapes find their own. This is
// what `fit_all` is proved to give it, worked out afresh for each circle.
fn given_axis(feature: Feature, fits: Fits) -> Attempt<Vector>? {
  claim (result is none) == (feature is not :circle(_))
  claim if result is some(:done(direction)) {
    feature is :circle(wanted) and match fits.get(wanted.square_to) {
      some(:done(:flat(face))) => identical(direction, face.plane.basis.w)
      some(:done(:round(bore))) => identical(direction, bore.axis.basis.w)
      else => false
    }
  }

  :circle(circle) = feature else return none
  direction_of(circle.square_to, attempt_of(fits, circle.square_to))
}

// Seen along an axis that leans the wrong way, a true circle could fail.
fn direction_of(name: Str, attempt: Attempt<Fit>) -> Attempt<Vector> {
  claim is_blocked(result) == (attempt is :refused(_) or has_doubtful_axis(attempt))

  fit = usable(name, attempt) catch refusal { return :refused(refusal) }
  if fit is :round(bore) and bore.axis_problem() is some(problem) {
    return :refused(:blocked(name, problem))
  }

  :done(fit.direction())
}

fn fit_feature(
  feature: Feature,
  points: [Point],
  axis: Attempt<Vector>?,
  probe_radius: F64,
) -> Attempt<Fit> {
  claim has_all(result, points)
  claim has_enough(result, feature, points)
  claim not rests_on_bunches(result, feature, points)
  claim if result is :done(:round(fitted)) {
    has_no_gap_over(round.bearings_from(fitted.axis, fitted.band.points), 90)
  }

  claim is_blocked(result) == (feature is :circle(_) and axis is some(given) and is_blocked(given))

  :done(match feature {
    :plane(_) => :flat(plane.fit(points))
    :cylinder(cylinder) => :round(round.fit_cylinder(points, cylinder.side, probe_radius))
    :circle(circle) => match axis else panic("a circle is given its axis") {
      :done(direction) => :round(round.fit_circle(points, direction, circle.side, probe_radius))
      :refused(refusal) => return :refused(refusal)
    }
  }) catch problem {
    :refused(:no_verdict(problem))
  }
}

// The fit of a feature that another depends on. Fails with `:blocked` if it's unusable.
pub fn reference(fits: Fits, name: Str) -> read Fit { usable(name, attempt_of(fits, name)) }

fn attempt_of(fits: Fits, name: Str) -> read Attempt<Fit> {
  fits.get(name) else panic("the drawing's references were checked")
}

fn usable(name: Str, attempt: Attempt<Fit>) -> read Fit {
  match attempt {
    :done(fit) => fit
    :refused(:no_verdict(problem) | :blocked(_, problem)) => fail Refusal.blocked(name, problem)
  }
}

fn Fit.direction(self) -> Vector {
  match self {
    :flat(face) => face.normal()
    :round(fitted) => fitted.axis.basis.w
  }
}
