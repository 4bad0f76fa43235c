// The axis of a circle or a cylinder, and its least-squares fit.
import math { tau }
import vectors { vec3, vec4 }
import ./band { Shape }
import ./geometry { Basis, Vector }
import ./linear
import ./minimax { Step }
import ./thresholds
import ./weighing { Touch }

pub data Axis {
  origin: Vector,
  basis: Basis,    // The axis runs along `w`.
  middle: Vector,  // The centroid of the points. The origin stays level with it.

  // A step tilts the axis by its own size at this distance from the origin. A circle's axis has
  // none, since its direction is given.
  reach: F64?,
}

pub Axis is Shape {
  fn distance(self, position: Vector) -> F64 { @locate(position).xy().length() }

  fn slope(self, position: Vector) -> Step {
    place = @locate(position)
    inward = -place.xy().normalize_or_zero()
    lever = @tilt(place.z)
    vec4(inward.x, inward.y, inward.x * lever, inward.y * lever)
  }

  fn moved(self, step: Step) -> Axis {
    shifted = @origin + @basis.u * step.x + @basis.v * step.y
    basis = @basis.tilted(@tilt(step.z), @tilt(step.w))

    // About a far origin, a tilt would act like a shift, and a search would stall between the two.
    Axis { ..self, origin: shifted + basis.w * (@middle - shifted).dot(basis.w), basis }
  }
}

pub fn Axis.is_circle(self) -> Bool { @reach is none }

fn Axis.tilt(self, amount: F64) -> F64 {
  if @reach is some(reach) { amount / reach } else { 0.0 }
}

// x and y are across the axis, and z is along it.
pub fn Axis.locate(self, position: Vector) -> Vector { @basis.coordinates(position - @origin) }

pub fn Axis.away_toward(self, position: Vector) -> Vector {
  across = @locate(position).xy().normalize_or_zero()
  @basis.u * across.x + @basis.v * across.y
}

pub fn Axis.mean_radius(self, touches: [Touch]) -> F64 {
  weighing.mean(touches, touch => @distance(touch.center))
}

// The mean of the squared differences from the mean radius.
fn Axis.misfit(self, touches: [Touch]) -> F64 {
  radius = @mean_radius(touches)
  weighing.mean(touches, touch => (@distance(touch.center) - radius).powi(2))
}

const leaning_count = 12

// A ring looks oval from a leaning axis. That grows with the square of the lean, so no slope shows
// it, and a search has to start from these axes too. They lean to every side, until a true ring
// would look as uneven as the points do, but stay well inside the bore. A circle's axis can't lean.
pub fn Axis.leanings(self, touches: [Touch]) -> List<Axis> {
  if @is_circle() { return [] }
  radius = @mean_radius(touches)
  distances = touches.map(touch => @distance(touch.center))
  (some(low), some(high)) = (distances.min(), distances.max()) else panic("there are touches")
  lean = min((2.0 * (high - low) * radius).sqrt(), radius / 4.0)
  List.filled_by(leaning_count, i => {
    angle = tau * F64(i) / F64(leaning_count)
    @moved(vec4(0.0, 0.0, angle.cos(), angle.sin()) * lean)
  })
}

// Points that make a line when they're seen along `direction` give none, or an axis that they don't
// surround.
pub fn fit_along(direction: Vector, touches: [Touch]) -> Axis? {
  settle(try first_guess(direction, touches), touches)
}

// Toward the faces, edges and corners of a cube. No direction is over 28° from one of these lines.
const spread_directions = [
  vec3(1.0, 0.0, 0.0),
  vec3(0.0, 1.0, 0.0),
  vec3(0.0, 0.0, 1.0),
  vec3(1.0, 1.0, 0.0),
  vec3(1.0, 0.0, 1.0),
  vec3(0.0, 1.0, 1.0),
  vec3(1.0, -1.0, 0.0),
  vec3(1.0, 0.0, -1.0),
  vec3(0.0, 1.0, -1.0),
  vec3(1.0, 1.0, 1.0),
  vec3(1.0, 1.0, -1.0),
  vec3(1.0, -1.0, 1.0),
  vec3(-1.0, 1.0, 1.0),
]

// A cylinder's fit can settle on a wrong axis, so this starts from several and keeps the best. One
// principal axis is close for a long or a short bore, but not for one that's about as deep as wide.
pub fn fit_freely(touches: [Touch]) -> Axis? {
  reach = geometry.reach(weighing.centroid(touches), weighing.centers(touches))
  principal = weighing.principal_axes(touches)
  directions = [principal.u, principal.v, principal.w].list() + spread_directions.list()
  fits = directions.filter_map(direction => {
    some(settle(Axis { ..try first_guess(direction, touches), reach }, touches))
  })

  // Two rings in a slim hole, or four lines down a shallow one, also lie on a cylinder that runs
  // across it, and may fit that one better. Only their directions tell the two apart.
  closest = try fits.min_by(fit => (fit.is_crosswise(touches), fit.misfit(touches)))
  needed = closest.agreement(touches) + thresholds.clear_lead
  likelier = fits.filter(fit => fit.is_plausible(touches) and fit.agreement(touches) > needed)
  likelier.min_by(fit => fit.misfit(touches)) else closest
}

// Whether another axis fits as well. Which of the two is found would depend on how the part sits.
pub fn Axis.has_rival(self, touches: [Touch]) -> Bool {
  @leanings(touches).map(start => settle(start, touches)).any(other => {
    other.scatter(touches) < @scatter(touches) + thresholds.rival_scatter and touches.any(touch => {
      other.distance(@origin + @basis.w * @locate(touch.center).z) >= thresholds.rival_distance
    })
  })
}

// The cosine between a touch's direction and the wall's, which is negative in a hole.
fn Axis.cosine(self, touch: Touch) -> F64 { touch.outward.dot(@away_toward(touch.center)) }

// Whether too few of the directions suit this axis, as a hole's or as a boss's.
fn Axis.is_crosswise(self, touches: [Touch]) -> Bool {
  outside = weighing.count(touches.filter(touch => @cosine(touch) >= thresholds.suiting_cosine))
  inside = weighing.count(touches.filter(touch => @cosine(touch) <= -thresholds.suiting_cosine))
  F64(max(outside, inside)) < thresholds.min_suiting_share * F64(weighing.count(touches))
}

// This outweighs any difference in the mean cosine.
const lead_for_aim = 1.0

// How well the directions suit this axis. It's their mean cosine with the wall's, and more if all
// of them pass through the axis, since chance doesn't do that however far they lean along it.
fn Axis.agreement(self, touches: [Touch]) -> F64 {
  is_aimed_at = touches.all(touch => {
    touch.outward.dot(@away_toward(touch.center).cross(@basis.w)).abs()
      < thresholds.max_sideways_part
  })

  weighing.mean(touches, touch => @cosine(touch)).abs()
    + if is_aimed_at { lead_for_aim } else { 0.0 }
}

// The root mean square of the points' distances from the wall.
fn Axis.scatter(self, touches: [Touch]) -> F64 { @misfit(touches).sqrt() }

// Whether the points could have been touched on a machined wall around this axis, even a poor one.
pub fn Axis.is_plausible(self, touches: [Touch]) -> Bool {
  for_radius = @mean_radius(touches) / thresholds.min_radius_per_scatter
  @scatter(touches) < min(thresholds.max_wall_scatter, for_radius) and not @is_crosswise(touches)
}

// Fits x² + y² = 2ax + 2by + c, which is linear in the center (a, b).
fn first_guess(direction: Vector, touches: [Touch]) -> Axis? {
  middle = weighing.centroid(touches)
  centered = Axis { origin: middle, basis: Basis.around(direction), middle, reach: none }
  var equations = linear.LeastSquares<3> {}
  for touch in touches {
    across = centered.locate(touch.center).xy()
    equations.add([2.0 * across.x, 2.0 * across.y, 1.0], across.length_squared(), touch.weight())
  }

  center = try equations.solve()
  guess = centered.moved(vec4(center[0], center[1], 0.0, 0.0))
  if guess.misfit(touches).is_finite() { guess } else { none }
}

const max_steps = 50
const negligible_step = 1e-10

// The Gauss-Newton method. A step that overshoots is halved until it helps.
fn settle(start: Axis, touches: [Touch]) -> Axis {
  longest = geometry.reach(start.middle, weighing.centers(touches))
  var axis = start, misfit = start.misfit(touches)
  for _ in 0..max_steps {
    var step = best_step(axis, touches) else break

    // Nearly singular equations can ask for a tilt so large that the basis would collapse.
    if step.max_abs_component() > longest { step = step * (longest / step.max_abs_component()) }
    while step.length() > negligible_step and not (axis.moved(step).misfit(touches) < misfit) {
      step = step / 2.0
    }

    if step.length() <= negligible_step { break }
    axis = axis.moved(step)
    misfit = axis.misfit(touches)
  }

  axis
}

// The fifth unknown is the radius.
fn best_step(axis: Axis, touches: [Touch]) -> Step? {
  radius = axis.mean_radius(touches)
  var equations = linear.LeastSquares<5> {}
  for touch in touches {
    slope = axis.slope(touch.center)
    shortfall = radius - axis.distance(touch.center)
    equations.add([slope.x, slope.y, slope.z, slope.w, 1.0], shortfall, touch.weight())
  }

  step = try equations.solve()
  vec4(step[0], step[1], step[2], step[3])
}
