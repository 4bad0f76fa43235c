// The axis of a circle or a cylinder, and its least-squares fit.
import vectors { vec4 }
import ./band { Shape }
import ./geometry { Basis, Vector }
import ./linear
import ./minimax { Step }
import ./probe { Point }

pub data Axis {
  origin: Vector,
  basis: Basis,  // The axis runs along `w`.
}

pub Axis is Shape {
  fn distance(self, position: Vector) -> F64 { @locate(position).xy().length() }

  fn slope(self, position: Vector) -> Step {
    inward = -@locate(position).xy().normalize_or_zero()
    vec4(inward.x, inward.y, 0.0, 0.0)
  }

  fn moved(self, step: Step) -> Axis {
    Axis { ..self, origin: @origin + @basis.u * step.x + @basis.v * step.y }
  }
}

// x and y are across the axis, and z is along it.
pub fn Axis.locate(self, position: Vector) -> Vector { @basis.coordinates(position - @origin) }

pub fn Axis.away_toward(self, position: Vector) -> Vector {
  across = @locate(position).xy().normalize_or_zero()
  @basis.u * across.x + @basis.v * across.y
}

pub fn Axis.mean_radius(self, points: [Point]) -> F64 {
  var total = 0.0
  for point in points { total += @distance(point.center) }
  total / F64(points.size)
}

// The sum of the squared differences from the mean radius.
fn Axis.misfit(self, points: [Point]) -> F64 {
  radius = @mean_radius(points)
  var total = 0.0
  for point in points { total += (@distance(point.center) - radius).powi(2) }
  total
}

// Points that make a line when they're seen along `direction` give none, or an axis that they don't
// surround.
pub fn fit_along(direction: Vector, points: [Point]) -> Axis? {
  settle(try first_guess(direction, points), points)
}

// Fits x² + y² = 2ax + 2by + c, which is linear in the center (a, b).
fn first_guess(direction: Vector, points: [Point]) -> Axis? {
  middle = Axis { origin: geometry.centroid(probe.centers(points)), basis: Basis.around(direction) }
  var equations = linear.LeastSquares<3> {}
  for point in points {
    across = middle.locate(point.center).xy()
    equations.add([2.0 * across.x, 2.0 * across.y, 1.0], across.length_squared())
  }

  center = try equations.solve()
  guess = middle.moved(vec4(center[0], center[1], 0.0, 0.0))
  if guess.misfit(points).is_finite() { guess } else { none }
}

const max_steps = 50
const negligible_step = 1e-10

// The Gauss-Newton method. A step that overshoots is halved until it helps.
fn settle(start: Axis, points: [Point]) -> Axis {
  var axis = start, misfit = start.misfit(points)
  for _ in 0..max_steps {
    var step = best_step(axis, points) else break
    while step.length() > negligible_step and not (axis.moved(step).misfit(points) < misfit) {
      step = step / 2.0
    }

    if step.length() <= negligible_step { break }
    axis = axis.moved(step)
    misfit = axis.misfit(points)
  }

  axis
}

// The fifth unknown is the radius.
fn best_step(axis: Axis, points: [Point]) -> Step? {
  radius = axis.mean_radius(points)
  var equations = linear.LeastSquares<5> {}
  for row in band.rows(axis, points) {
    equations.add([row.slope.x, row.slope.y, row.slope.z, row.slope.w, 1.0], radius - row.distance)
  }

  step = try equations.solve()
  vec4(step[0], step[1], step[2], step[3])
}
