import vectors { vec4 }
import ./band { Band, Shape }
import ./geometry { Basis, Vector }
import ./minimax { Step }
import ./probe { Point }
import ./sampling

pub data Plane {
  origin: Vector,
  basis: Basis,  // `w` is the normal, and points out of the material.
  reach: F64,    // A step lifts the plane by its own size at this distance from the origin.

  is_hinged: Bool = false,  // It can only turn about `v`.
}

pub Plane is Shape {
  fn distance(self, position: Vector) -> F64 { (position - @origin).dot(@basis.w) }

  fn slope(self, position: Vector) -> Step {
    lever = @basis.coordinates(position - @origin) / @reach
    vec4(lever.x, if @is_hinged { 0.0 } else { lever.y }, 0.0, 0.0)
  }

  fn moved(self, step: Step) -> Plane {
    toward_v = if @is_hinged { 0.0 } else { step.y / @reach }
    Plane { ..self, basis: @basis.tilted(step.x / @reach, toward_v) }
  }
}

// Finds the closest two parallel planes that hold the points. Fails with a `sampling.Problem`.
pub fn fit(points: [Point]) -> Band<Plane> {
  claim if succeeds { identical(result.points, points) and points.size >= 6 }

  sampling.check_count(points, sampling.points_for_plane)
  centers = probe.centers(points)
  axes = geometry.principal_axes(centers)
  sampling.check_breadth(geometry.span(centers, axes.u), geometry.span(centers, axes.v))

  is_outward = 2 * points.count(point => point.outward.dot(axes.w) > 0.0) >= points.size
  origin = geometry.centroid(centers)
  least_squares = Plane {
    origin,
    basis: Basis.of(axes.v, if is_outward { axes.w } else { -axes.w }),
    reach: geometry.reach(origin, centers),
  }

  flatness = band.narrowest(least_squares, points)
  sampling.check_directions(points, _ => flatness.shape.basis.w)
  flatness
}
