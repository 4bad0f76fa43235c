// Fits holes and bosses.
import ./axis { Axis }
import ./band { Band }
import ./bearings { Bearing, fit_four_sectors, has_no_gap_over }
import ./drawing { Side }
import ./geometry { Vector }
import ./length
import ./probe { Point }
import ./sampling { Problem }
import ./weighing { Touch }

// The size and the place come from least squares, since one stray point moves those very little.
// The narrowest band has an axis of its own.
pub data Round { axis: Axis, diameter: F64, touches: List<Touch>, band: Band<Axis> }

pub spec fn is_bunched(around: Axis, points: [Point]) -> Bool {
  fit_four_sectors(bearings_from(around, points), 20)
}

pub spec fn has_bunched_half(around: Axis, points: [Point]) -> Bool {
  is_bunched(around, halves(around, points).0) or is_bunched(around, halves(around, points).1)
}

// Fits the points as they're seen along `direction`, whose length is 1. Fails with a `Problem`.
pub fn fit_circle(points: [Point], direction: Vector, side: Side, probe_radius: F64) -> Round {
  claim if succeeds { identical(result.band.points, points) and points.size >= 6 }
  claim if succeeds { has_no_gap_over(bearings_from(result.axis, points), 90) }
  claim if succeeds { not is_bunched(result.axis, points) }

  touches = weighing.weigh_along(direction, points)
  sampling.check_count(touches, sampling.points_for_circle)
  fitted = axis.fit_along(direction, touches) else fail Problem.along_a_line
  check_gap(fitted, points)
  circle = measure(fitted, points, touches, side, probe_radius)

  // This comes last, so that any other reason is given first.
  if are_bunched(fitted, points) { fail Problem.bunched }
  circle
}

// Fails with a `Problem`.
pub fn fit_cylinder(points: [Point], side: Side, probe_radius: F64) -> Round {
  claim if succeeds { identical(result.band.points, points) and points.size >= 10 }
  claim if succeeds { has_no_gap_over(bearings_from(result.axis, points), 90) }
  claim if succeeds { not has_bunched_half(result.axis, points) }

  touches = weighing.weigh(points)
  sampling.check_count(touches, sampling.points_for_cylinder)
  fitted = axis.fit_freely(touches) else fail Problem.along_a_line
  check_gap(fitted, points)
  check_halves(fitted, points, touches)
  cylinder = measure(fitted, points, touches, side, probe_radius)

  // This comes last too.
  (lower, upper) = halves(fitted, points)
  if are_bunched(fitted, lower) or are_bunched(fitted, upper) { fail Problem.bunched_in_one_half }
  cylinder
}

pub spec fn Round.has_doubtful_axis(self) -> Bool { @axis.has_rival(@touches) or @is_too_shallow() }

// Why nothing may be measured from a cylinder's least-squares axis. Its band has an axis of its
// own, and still stands. This is slow, so it's only asked where the axis is needed.
pub fn Round.axis_problem(self) -> Problem? {
  claim (result is not none) == @has_doubtful_axis()

  if @axis.has_rival(@touches) { return :two_axes }
  if @is_too_shallow() { :too_shallow } else { none }
}

// Leaning an axis hides an error of form, and only the spread of the depths resists that.
fn Round.is_too_shallow(self) -> Bool {
  if @axis.is_circle() { return false }

  // The axis's origin is at the mean depth.
  variance = weighing.mean(@touches, touch => @axis.locate(touch.center).z.powi(2))
  length.is_under(variance / @diameter, @band.width())
}

fn check_gap(around: Axis, points: [Point]) {
  claim succeeds == has_no_gap_over(bearings_from(around, points), 90)

  gap = widest_gap(around, points)
  if gap > sampling.max_gap_degrees { fail Problem.gap(gap) }
}

// How far a cylinder's points extend along its axis.
data Extent { low: F64, high: F64 }

fn extent_along(around: Axis, points: [Point]) -> Extent {
  depths = points.map(point => around.locate(point.center).z)
  (some(low), some(high)) = (depths.min(), depths.max()) else panic("there are points")
  Extent { low, high }
}

fn Extent.middle(self) -> F64 { (@low + @high) / 2.0 }

// Evenly spaced rings can lie right on the overlap's edges, and rounding mustn't shut them out.
fn Extent.overlap(self) -> F64 { (@high - @low) * sampling.shared_depth + length.nanometer }

// The points in each half of a cylinder's depth. Those near the middle are in both.
fn halves(around: Axis, points: [Point]) -> (List<Point>, List<Point>) {
  extent = extent_along(around, points)
  (middle, overlap) = (extent.middle(), extent.overlap())
  lower = points.filter(point => around.locate(point.center).z <= middle + overlap)
  upper = points.filter(point => around.locate(point.center).z >= middle - overlap)
  (lower, upper)
}

// It takes a ring toward each end to hold an axis. With less, it could lean to hide an error.
fn check_halves(around: Axis, points: [Point], touches: [Touch]) {
  extent = extent_along(around, points)
  if length.is_under(extent.high - extent.low, sampling.min_spread) { fail Problem.at_one_depth }

  (lower, upper) = halves(around, points)
  gap = max(widest_gap(around, lower), widest_gap(around, upper))
  if gap > sampling.max_gap_degrees { fail Problem.gap_in_one_half(gap) }

  overlap = extent.overlap()
  centered = Axis { ..around, origin: around.origin + around.basis.w * extent.middle() }
  shared = touches.filter(touch => centered.locate(touch.center).z.abs() <= overlap)
  if shared.is_empty() { return }
  check_lone_ring(centered, points, overlap)

  // The fit may have leaned already, to make an oval ring look round. So look along the
  // ring's own normal too.
  upright = Axis { ..centered, basis: weighing.principal_axes(shared) }
  if upright.is_plausible(touches) { check_lone_ring(upright, points, overlap) }
}

// One ring, level with the axis's origin, can fill both halves. But then it's up to the other
// points to keep the axis upright.
fn check_lone_ring(around: Axis, points: [Point], overlap: F64) {
  depths = points.map(point => around.locate(point.center).z)
  shared = depths.filter(depth => depth.abs() <= overlap)
  (some(bottom), some(top)) = (shared.min(), shared.max()) else return
  is_one_ring = length.is_under(top - bottom, max(sampling.min_spread, overlap))
  others = points.filter(point => around.locate(point.center).z.abs() > overlap)
  if is_one_ring and is_in_one_plane(around, others) { fail Problem.free_to_lean }
}

// Whether the points lie near one plane through the axis, on either side of the axis.
fn is_in_one_plane(around: Axis, points: [Point]) -> Bool {
  across = points.map(point => around.locate(point.center).xy())
  gap = bearings.widest_gap((across + across.map(each => -each)).map(bearings.of))
  gap >= 180 - 2 * sampling.one_plane_degrees
}

fn widest_gap(around: Axis, points: [Point]) -> Int {
  bearings.widest_gap(bearings_from(around, points))
}

fn are_bunched(around: Axis, points: [Point]) -> Bool {
  claim result == is_bunched(around, points)

  bearings.are_bunched(bearings_from(around, points), sampling.bunch_degrees)
}

pub fn bearings_from(around: Axis, points: [Point]) -> List<Bearing> {
  points.map(point => bearings.of(around.locate(point.center).xy()))
}

// The ball's center stays one radius off the surface: inside a hole, and outside a boss.
fn measure(
  fitted: Axis,
  points: [Point],
  touches: [Touch],
  side: Side,
  probe_radius: F64,
) -> Round {
  sampling.check_directions(points, center => fitted.away_toward(center) * side.outward)
  diameter = 2.0 * (fitted.mean_radius(touches) - probe_radius * side.outward)
  if diameter <= 0.0 { fail Problem.ball_too_large }
  Round {
    axis: fitted,
    diameter,
    touches: copy touches,
    band: narrowest_band(fitted, points, touches),
  }
}

fn narrowest_band(fitted: Axis, points: [Point], touches: [Touch]) -> Band<Axis> {
  claim identical(result.points, points)

  var best = band.narrowest(fitted, points)
  for start in fitted.leanings(touches) {
    tried = band.narrowest(start, points)
    if length.is_under(tried.width(), best.width()) { best = tried }
  }

  best
}
