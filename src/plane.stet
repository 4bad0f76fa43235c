import vectors { vec4 }
import ./band { Band, Shape }
import ./geometry { Basis, Vector }
import ./minimax { Step }
import ./probe { Point }
import ./sampling
import ./thresholds
import ./weighing

pub data Plane {
  origin: Vector,
  basis: Basis,  // `w` is the normal, and points out of the material.
  reach: F64,    // A step lifts the plane by its own size at this distance from the origin.
}

pub Plane is Shape {
  fn distance(self, position: Vector) -> F64 { (position - @origin).dot(@basis.w) }

  fn slope(self, position: Vector) -> Step {
    lever = @basis.coordinates(position - @origin) / @reach
    vec4(lever.x, lever.y, 0.0, 0.0)
  }

  fn moved(self, step: Step) -> Plane {
    Plane { ..self, basis: @basis.tilted(step.x / @reach, step.y / @reach) }
  }
}

// The plane comes from least squares, and the band is the closest two parallel planes that hold the
// points.
pub data Flat { plane: Plane, band: Band<Plane> }

pub fn Flat.normal(self) -> Vector { @plane.basis.w }

// Fails with a `Problem`.
pub fn fit(points: [Point]) -> Flat {
  claim if succeeds { identical(result.band.points, points) and points.size >= 6 }

  touches = weighing.weigh(points)
  sampling.check_count(touches, thresholds.points_for_plane)
  centers = weighing.centers(touches)
  axes = weighing.principal_axes(touches)
  sampling.check_breadth(centers, axes)

  is_outward = 2 * touches.count(touch => touch.outward.dot(axes.w) > 0.0) >= touches.size
  origin = weighing.centroid(touches)
  least_squares = Plane {
    origin,
    basis: Basis.of(axes.v, if is_outward { axes.w } else { -axes.w }),
    reach: geometry.reach(origin, centers),
  }

  sampling.check_directions(points, _ => least_squares.basis.w)
  Flat { plane: least_squares, band: band.narrowest(least_squares, points) }
}
