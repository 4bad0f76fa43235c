// Fits holes and bosses.
//
// Points are a feature's rows, all of them. They show what was covered, make the band, and are
// named in the report. Touches are the same rows with weights, and serve only least squares: the
// axis, the diameter, and how firmly those are held.
import ./axis { Axis }
import ./band { Band }
import ./bearings { Bearing, fit_four_sectors, has_no_gap_over }
import ./drawing { Side }
import ./geometry { Vector }
import ./halves { Halves }
import ./length
import ./probe { Point }
import ./problem { Problem }
import ./sampling
import ./thresholds
import ./weighing { Touch }

// The size and the place come from least squares, since one stray point moves those very little.
// The narrowest band has an axis of its own.
pub type Round {
  pub readonly axis: Axis,
  pub readonly diameter: F64,
  pub readonly band: Band<Axis>,

  // What the axis was fitted to. They're only kept for `axis_problem`.
  touches: List<Touch>,
}

pub spec fn is_bunched(around: Axis, points: [Point]) -> Bool {
  fit_four_sectors(bearings_from(around, points), 20)
}

pub spec fn has_bunched_half(around: Axis, points: [Point]) -> Bool {
  is_bunched(around, halves.split(around, points).lower)
    or is_bunched(around, halves.split(around, points).upper)
}

// Fits the points as they're seen along `direction`, whose length is 1. Fails with a `Problem`.
pub fn fit_circle(points: [Point], direction: Vector, side: Side, probe_radius: F64) -> Round {
  claim if succeeds { identical(result.band.points, points) and points.size >= 6 }
  claim if succeeds { has_no_gap_over(bearings_from(result.axis, points), 90) }
  claim if succeeds { not is_bunched(result.axis, points) }

  touches = weighing.weigh_along(direction, points)
  sampling.check_count(touches, thresholds.points_for_circle)
  fitted = axis.fit_along(direction, touches) else fail Problem.along_a_line
  check_gap(fitted, points)
  check_directions(fitted, points, side)
  diameter = diameter_of(fitted, touches, side, probe_radius)

  // This comes last, so that any other reason is given first.
  if are_bunched(fitted, points) { fail Problem.bunched }
  Round { axis: fitted, diameter, band: band.narrowest(fitted, points), touches }
}

// Fails with a `Problem`.
pub fn fit_cylinder(points: [Point], side: Side, probe_radius: F64) -> Round {
  claim if succeeds { identical(result.band.points, points) and points.size >= 10 }
  claim if succeeds { has_no_gap_over(bearings_from(result.axis, points), 90) }
  claim if succeeds { not has_bunched_half(result.axis, points) }

  touches = weighing.weigh(points)
  sampling.check_count(touches, thresholds.points_for_cylinder)
  fitted = axis.fit_freely(touches) else fail Problem.along_a_line
  check_gap(fitted, points)
  split = halves.split(fitted, points)
  check_halves(fitted, split)
  if split.ring_places(touches).any(middle => middle.lets_axis_lean(points)) {
    fail Problem.free_to_lean
  }

  check_directions(fitted, points, side)
  diameter = diameter_of(fitted, touches, side, probe_radius)

  // This comes last too.
  if are_bunched(fitted, split.lower) or are_bunched(fitted, split.upper) {
    fail Problem.bunched_in_one_half
  }

  narrowest = narrowest_band(fitted, fitted.leanings(touches), points)
  Round { axis: fitted, diameter, band: narrowest, touches }
}

pub spec fn Round.has_second_axis(self) -> Bool { @axis.has_rival(@touches) }

pub spec fn Round.has_doubtful_axis(self) -> Bool { @axis.has_rival(@touches) or @is_too_shallow() }

// Why nothing may be measured from a cylinder's least-squares axis. Its band has an axis of its
// own, and still stands. This is slow, so it's only asked where the axis is needed.
pub fn Round.axis_problem(self) -> Problem? {
  claim (result is not none) == @has_doubtful_axis()

  if @axis.has_rival(@touches) { return :two_axes }
  if @is_too_shallow() { :too_shallow } else { none }
}

// Leaning an axis hides an error of form, and only the spread of the depths resists that.
fn Round.is_too_shallow(self) -> Bool {
  if @axis.is_circle() { return false }

  // The axis's origin is at the mean depth.
  variance = weighing.mean(@touches, touch => @axis.locate(touch.center).z.powi(2))
  length.is_under(variance / @diameter, @band.width())
}

fn check_gap(around: Axis, points: [Point]) {
  claim succeeds == has_no_gap_over(bearings_from(around, points), 90)

  gap = widest_gap(around, points)
  if gap > thresholds.max_gap_degrees { fail Problem.gap(gap) }
}

// It takes a ring toward each end to hold an axis. With less, it could lean to hide an error.
fn check_halves(around: Axis, split: Halves) {
  if length.is_under(split.depth, thresholds.min_spread) { fail Problem.at_one_depth }

  gap = max(widest_gap(around, split.lower), widest_gap(around, split.upper))
  if gap > thresholds.max_gap_degrees { fail Problem.gap_in_one_half(gap) }
}

fn widest_gap(around: Axis, points: [Point]) -> Int {
  bearings.widest_gap(bearings_from(around, points))
}

fn are_bunched(around: Axis, points: [Point]) -> Bool {
  claim result == is_bunched(around, points)

  bearings.are_bunched(bearings_from(around, points), thresholds.bunch_degrees)
}

pub fn bearings_from(around: Axis, points: [Point]) -> List<Bearing> {
  points.map(point => bearings.of(around.locate(point.center).xy()))
}

fn check_directions(around: Axis, points: [Point], side: Side) {
  sampling.check_directions(points, center => around.away_toward(center) * side.outward)
}

// The ball's center stays one radius off the surface: inside a hole, and outside a boss.
fn diameter_of(fitted: Axis, touches: [Touch], side: Side, probe_radius: F64) -> F64 {
  diameter = 2.0 * (fitted.mean_radius(touches) - probe_radius * side.outward)
  if diameter <= 0.0 { fail Problem.ball_too_large }
  diameter
}

// Searches from the fitted axis, and from each of the others.
fn narrowest_band(fitted: Axis, other_starts: [Axis], points: [Point]) -> Band<Axis> {
  claim identical(result.points, points)

  var best = band.narrowest(fitted, points)
  for start in other_starts {
    tried = band.narrowest(start, points)
    if length.is_under(tried.width(), best.width()) { best = tried }
  }

  best
}
