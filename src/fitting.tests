import random
import vectors { vec3 }
import ./drawing { Circle, Cylinder, Face }
import ./samples { in_hole, ring }

const up = vec3(0.0, 0.0, 1.0)

fn fit_as(feature: Feature, points: [Point]) -> Attempt<Fit> {
  axis = if feature is :circle(_) { some(Attempt.done(up)) } else { none }
  fit_feature(feature, points, axis, 1.0)
}

const shapes: List<Feature> = [
  :plane(Face { flatness: none, datum: none }),
  :circle(Circle { square_to: "top", diameter: none, roundness: none, position: none }),
  :cylinder(Cylinder { diameter: none, cylindricity: none, position: none }),
]

fn width(attempt: Attempt<Fit>) -> F64? {
  match attempt {
    :done(:flat(face)) => face.band.width()
    :done(:round(fitted)) => fitted.band.width()
    :refused(_) => none
  }
}

test "one bad point among good ones is never fitted away" (seed: u32) {
  var rng = random.new(seed)
  size = (10.0).powi(rng.between(-2, 2))
  shape = rng.below(3)
  var points = copy [
    samples.grid([0.0; 9]),
    in_hole(ring(8, 10.0, 0.0)),
    in_hole(ring(8, 10.0, 0.0) + ring(8, 10.0, 15.0)),
  ][shape]

  edit bad = points[rng.below(points.size)]
  bad.center += bad.outward * if rng.chance(0.5) { size } else { -size }
  found = width(fit_as(shapes[shape], points))
  if size <= 1.0 { expect found is not none }
  if found is some(deviation) { expect deviation >= min(size, 10.0) / 2.0 }
}

// Clouds that are flat, thin, tiny or huge make every fit singular or nearly so.
fn cloud_widths(seed: u32) -> List<F64> {
  var rng = random.new(seed), balls = List<(Vector, Vector)>()
  scales = [0.0, 1e-300, 1e-160, 1e-30, 1e-9, 0.001, 1.0, 30.0, 10_000.0]
  size = vec3(scales[rng.below(9)], scales[rng.below(9)], scales[rng.between(6, 8)])
  is_gridded = rng.chance(0.5)
  for _ in 0..rng.between(6, 16) {
    place = samples.any_vector(edit rng)
    center = (if is_gridded { place.map(F64.round) } else { place }).times(size)
    balls.push((center, if rng.chance(0.5) { up } else { -place.normalize_or_zero() }))
  }

  shapes.filter_map(feature => width(fit_as(feature, samples.numbered(balls))))
}

test "a shapeless cloud is fitted or refused, and never stops the program" (seed: u32) {
  expect cloud_widths(seed).all(found => 0.0 <= found < 1e6)
}

test "a cloud that asks for a huge tilt is refused" { expect cloud_widths(7).is_empty() }
