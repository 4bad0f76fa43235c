// Fits every feature on a drawing, or says why it can't be judged.
import ./drawing { Drawing, Feature }
import ./geometry { Vector }
import ./plane { Flat }
import ./probe { Point, Reading }
import ./round { Round }
import ./sampling { Problem }

pub type Fit = flat(Flat) | round(Round)

// Why there's nothing to judge.
pub type Refusal = no_verdict(Problem) | blocked(reference: Text, Problem)

pub type Attempt<T> = done(T) | refused(Refusal)

pub type Fits = Map<Text, Attempt<Fit>>

pub spec fn is_unusable(fits: Fits, name: Str) -> Bool { fits.get(name) is some(:refused(_)) }

pub spec fn has_all(attempt: Attempt<Fit>, points: [Point]) -> Bool {
  match attempt {
    :done(:flat(face)) => identical(face.band.points, points)
    :done(:round(fitted)) => identical(fitted.band.points, points)
    :refused(_) => true
  }
}

pub fn fit_all(drawing: Drawing, readings: [Reading], probe_radius: F64) -> Fits {
  // No point is dropped: a feature's band is made from all of its readings.
  claim every name, attempt in result { has_all(attempt, probe.points_of(name, readings)) }

  var fits = Map<Text, Attempt<Fit>>()

  // Circles go last, since each needs the feature that it's square to.
  for is_circle in [false, true] {
    for name, feature in drawing.features {
      if (feature is :circle(_)) != is_circle { continue }
      fit = fit_feature(feature, probe.points_of(name, readings), fits, probe_radius)
      fits[name] = fit
    }
  }

  fits
}

fn fit_feature(feature: Feature, points: [Point], fits: Fits, probe_radius: F64) -> Attempt<Fit> {
  claim has_all(result, points)
  claim if points.size < 6 or (feature is :cylinder(_) and points.size < 10) {
    result is :refused(_)
  }

  claim if feature is :circle(circle) and is_unusable(fits, circle.square_to) {
    result is :refused(:blocked(_, _))
  }

  :done(match feature {
    :plane(_) => :flat(plane.fit(points))
    :cylinder(cylinder) => :round(round.fit_cylinder(points, cylinder.side, probe_radius))
    :circle(circle) => {
      direction = reference(fits, circle.square_to).direction()
      :round(round.fit_circle(points, direction, circle.side, probe_radius))
    }
  }) catch e {
    :refused(match e {
      Problem(problem) => :no_verdict(problem)
      Refusal(refusal) => refusal
    })
  }
}

// The fit of a feature that another depends on. Fails with `:blocked` if it's unusable.
pub fn reference(fits: Fits, name: Str) -> read Fit {
  match fits.get(name) else panic("the drawing's references were checked") {
    :done(fit) => fit
    :refused(:no_verdict(problem)) => fail Refusal.blocked(name, problem)
    :refused(:blocked(other, problem)) => fail Refusal.blocked(other, problem)
  }
}

fn Fit.direction(self) -> Vector {
  match self {
    :flat(face) => face.normal()
    :round(fitted) => fitted.axis.basis.w
  }
}
