import random
import vectors { Vec2, vec2, vec3 }
import ./geometry
import ./samples { Spot, between, in_hole, lobed, on_wall, oval_rings, ring }
import ./weighing { weigh }

const up = vec3(0.0, 0.0, 1.0)

fn hole_at(degrees: [Int]) -> Round {
  fit_circle(in_hole(degrees.map(each => (F64(each), 10.0, 0.0))), up, :hole, 1.0)
}

// The center of the thinnest ring around a set of points is equally far from the two ends of one
// chord, and from the two ends of another.
fn thinnest_ring(positions: [Vec2<F64>]) -> F64 {
  var bisectors = List<(Vec2<F64>, F64)>(), thinnest = F64.infinity()
  for i, a in positions {
    for b in positions[..i] { bisectors.push((a - b, (a - b).dot(a + b) / 2.0)) }
  }

  for i, (m, p) in bisectors {
    for (n, q) in bisectors[..i] {
      if m.cross(n).abs() < 1e-9 { continue }
      center = vec2(p * n.y - q * m.y, q * m.x - p * n.x) / m.cross(n)
      var low = F64.infinity(), high = 0.0
      for position in positions {
        low = min(low, (position - center).length())
        high = max(high, (position - center).length())
      }

      thinnest = min(thinnest, high - low)
    }
  }

  thinnest
}

test "roundness is the thinnest ring, however the part sits" (seed: u32, is_regular: Bool) {
  var rng = random.new(seed), spots = List<Spot>()
  count = rng.between(6, 12)
  radius = between(edit rng, 2.0, 80.0)
  for i in 0..count {
    degrees = F64(i) * 360.0 / F64(count)
    spots.push(
      if is_regular {
        (degrees, radius + F64(rng.below(3)) * 0.01, 0.0)
      } else {
        (degrees + rng.float() * 20.0, radius + rng.float() * 0.1, rng.float())
      }
    )
  }

  points = in_hole(spots)
  pose = samples.any_pose(edit rng)
  circle = fit_circle(pose.place(points), pose.turn.coordinates(up), :hole, 1.0)
  expect circle.band.width().is_near(thinnest_ring(points.map(point => point.center.xy())), 1e-7)
}

test "an oval's roundness is the difference of its radii, and its ends are named" {
  circle = fit_circle(in_hole(oval_rings(10.01, 0.02, [0.0])), up, :hole, 0.0)
  expect circle.band.nanometers() == 20_000
  expect circle.band.contacts() == band.Contacts { low: [3, 7], high: [1, 5] }
}

test "the ball makes a hole look smaller, and a boss larger" {
  inside = in_hole(ring(8, 10.0, 0.0))
  outside = on_wall(:boss, ring(8, 10.0, 0.0))
  expect fit_circle(inside, up, :hole, 1.5).diameter.is_near(23.0, 1e-9)
  expect fit_circle(outside, up, :boss, 1.5).diameter.is_near(17.0, 1e-9)
  expect fit_circle(outside, up, :boss, 11.0) fails :ball_too_large
  expect fit_circle(outside, up, :hole, 1.5) fails :wrong_direction([1, 2, 3, 4, 5, 6, 7, 8])
}

test "points that cover too little of a circle aren't fitted" {
  expect hole_at([0, 72, 144, 216, 288]) fails :too_few_points(5, 6)
  expect hole_at([0, 54, 108, 162, 216, 270]) succeeds
  expect hole_at([0, 54, 108, 162, 216, 269]) fails :gap(91)
  expect hole_at([-135, -90, -45, 0, 45, 90, 134]) fails :gap(91)
  expect hole_at([0, 2, 4, 6, 8, 10]) fails :gap(350)
  expect hole_at([0, 5, 10, 180, 185, 190]) fails :gap(170)
  expect hole_at([0, 5, 120, 125, 240, 245]) fails :gap(115)
}

test "a small patch of a wall isn't taken for a small circle" {
  patch = in_hole(ring(8, 0.2, 0.0)).map(point => Point { ..point, outward: vec3(1.0, 0.0, 0.0) })
  expect fit_circle(patch, up, :hole, 1.0) fails :wrong_direction(_)
}

test "a circle that's seen edge on isn't fitted" {
  edge_on = vec3(1.0, 0.0, 0.0)
  expect fit_circle(in_hole(ring(8, 10.0, 0.0)), edge_on, :hole, 1.0) fails :too_few_points(5, 6)
  expect fit_circle(in_hole(ring(12, 10.0, 0.0)), edge_on, :hole, 1.0) fails :gap(180)
}

// Each of two rings has four low points and four high ones between them, so no other axis can give
// a narrower band. The other points lie inside that band, and pull least squares away from it.
fn check_known_band(seed: u32, is_squat: Bool) {
  var rng = random.new(seed), spots = List<Spot>()
  radius = between(edit rng, 0.5, 60.0)
  depth = if is_squat {
    2.0 + radius * between(edit rng, 1.3, 1.9)
  } else {
    between(edit rng, 2.0, 200.0)
  }

  width = between(edit rng, 0.0, 0.05)
  for height in [0.0, depth] {
    for i in 0..8 {
      spots.push((F64(i * 45), radius + F64(i % 2) * width, height))
    }
  }

  for _ in 0..rng.below(12) {
    spots.push((rng.float() * 120.0, radius + rng.float() * width, rng.float() * depth))
  }

  pose = samples.any_pose(edit rng)
  cylinder = fit_cylinder(pose.place(in_hole(spots)), :hole, 1.0)
  expect cylinder.band.width().is_near(width, 1e-7)
}

test "cylindricity finds a known band, however the part sits" (seed: u32, is_squat: Bool) {
  check_known_band(seed, is_squat)
}

test "narrowing doesn't stall in a long, slim hole" { check_known_band(1339731679, false) }

test "the fewest points find a true cylinder's axis and size" (seed: u32) {
  var rng = random.new(seed), spots = List<Spot>()
  radius = between(edit rng, 1.0, 50.0)
  depth = 2.0 + radius * between(edit rng, 0.0, 4.0)
  for i in 0..10 {
    spots.push((F64(i * 72) + rng.float() * 15.0, radius, (F64(i / 5) + rng.float() * 0.2) * depth))
  }

  pose = samples.any_pose(edit rng)
  cylinder = fit_cylinder(pose.place(in_hole(spots)), :hole, 1.0)
  expect cylinder.diameter.is_near(2.0 * radius + 2.0, 1e-7)
  expect cylinder.axis.distance(pose.shift) < 1e-7
  expect cylinder.band.nanometers() == 0
}

test "a taper counts against cylindricity" {
  cylinder = fit_cylinder(in_hole(ring(6, 10.0, 0.0) + ring(6, 10.03, 30.0)), :hole, 1.0)
  expect cylinder.band.nanometers() == 30_000
}

fn bore(spots: [Spot]) -> Round { fit_cylinder(in_hole(spots), :hole, 1.0) }

test "a cylinder needs points all around it, toward both ends" {
  expect bore(ring(5, 10.0, 0.0) + ring(4, 10.0, 9.0)) fails :too_few_points(9, 10)
  expect bore(ring(12, 10.0, 0.0)) fails :at_one_depth
  expect bore(ring(12, 10.0, 0.0) + ring(1, 10.0, 9.0)) fails :gap_in_one_half(360)
  expect bore(ring(12, 10.0, 0.0)[..7] + ring(12, 10.0, 9.0)[..7]) fails :gap(180)
  expect bore(ring(12, 10.0, 0.0)[..7] + ring(12, 10.0, 9.0)[5..]) fails :gap_in_one_half(180)
}

test "a ring counts in both halves up to a twentieth of the depth from the middle" {
  upward = each(1.0, -1.0)
  ends = ring(8, 10.0, 0.0) + ring(8, 10.0, 20.0 * upward)[..6]
  expect bore(ends + ring(8, 10.0, 9.0 * upward)) succeeds
  expect bore(ends + ring(8, 10.0, 8.9999 * upward)) fails :gap_in_one_half(135)
}

// With 21 rings, two of them are exactly a twentieth of the depth from the middle.
test "evenly spaced rings are judged just when each half has a full one, however they sit" (
  seed: u32,
) {
  var rng = random.new(seed), spots = List<Spot>()
  last = if rng.chance(0.5) { 20 } else { rng.between(1, 12) }
  spacing = between(edit rng, 1.5, 12.0)
  full = [last * rng.below(2), (last / 2 + rng.between(-2, 2)).clamp(0, last)]
  for i in 0..=last {
    spots.extend(ring(8, 10.0, F64(i) * spacing)[..if full.has(i) { 8 } else { 6 }])
  }

  points = samples.any_pose(edit rng).place(in_hole(spots))
  if full.any(i => 20 * i <= 11 * last) and full.any(i => 20 * i >= 9 * last) {
    expect fit_cylinder(points, :hole, 1.0).band.nanometers() == 0
  } else {
    expect fit_cylinder(points, :hole, 1.0) fails :gap_in_one_half(135)
  }
}

// Two lobed rings, 30 mm apart.
fn slim_hole() -> List<Point> {
  in_hole(List.filled_by(16, i => (F64(i * 45), 0.95 + F64(i % 2) * 0.04, F64(i / 8) * 30.0)))
}

test "a slim hole isn't taken for a fat one that runs across it" {
  expect fit_cylinder(slim_hole(), :hole, 1.0).band.nanometers() == 40_000
}

test "one ring and one line along the wall don't hold an axis" {
  line = [(0.0, 10.005, 0.0), (each(0.0, 180.0), 10.005, 40.0)].list()
  expect bore(ring(8, 10.0, 20.0) + line) fails :free_to_lean
}

test "a second line, or a second ring near the middle, holds it" {
  line = ring(1, 10.0, 0.0) + ring(1, 10.0, 40.0)
  expect bore(line + ring(8, 10.0, 20.0) + [(30.0, 10.0, 40.0)].list()) succeeds
  expect bore(line + ring(8, 10.0, 18.0) + ring(8, 10.0, 22.0)) succeeds
}

// `count` spots, spread evenly over the first `degrees` of a ring.
fn arc(count: Size, degrees: F64, height: F64) -> List<Spot> {
  List.filled_by(count, i => (F64(i) * degrees / F64(count - 1), 10.0, height))
}

test "a gap is taken to the nearest degree, and may be 90°" {
  expect fit_circle(in_hole(arc(6, 269.51, 0.0)), up, :hole, 1.0) succeeds
  expect fit_circle(in_hole(arc(6, 269.49, 0.0)), up, :hole, 1.0) fails :gap(91)
  expect bore(arc(6, 269.51, 0.0) + arc(6, 269.51, 9.0)) succeeds
  expect bore(arc(6, 269.49, 0.0) + arc(6, 269.49, 9.0)) fails :gap(91)
}

test "either half of a bore may have a gap of 90°, and no more" {
  (full, height) = (ring(8, 10.0, 0.0), each(20.0, -20.0))
  expect bore(full + arc(6, 269.51, height)) succeeds
  expect bore(full + arc(6, 269.49, height)) fails :gap_in_one_half(91)
}

test "a cylinder needs 1 mm of depth" {
  expect bore(ring(8, 10.0, 0.0) + ring(8, 10.0, 1.000001)) succeeds
  expect bore(ring(8, 10.0, 0.0) + ring(8, 10.0, 0.999999)) fails :at_one_depth
}

// One ring, and two spots at each end that are this far to either side of one plane.
fn ring_and_strip(degrees: F64, top_side: F64) -> List<Spot> {
  ring(8, 10.0, 20.0) + [-degrees, degrees].flat_map(aside => {
    [(aside, 10.0, 0.0), (top_side + aside, 10.0, 40.0)].list()
  })
}

test "beside one ring, points have to be over 10° from one plane through the axis" {
  top_side = each(0.0, 180.0)
  expect bore(ring_and_strip(10.2, top_side)) fails :free_to_lean
  expect bore(ring_and_strip(10.3, top_side)) succeeds
}

test "the shared points are one ring if they span under 1 mm, or a twentieth of the depth" {
  (depth, limit) = each((15.0, 1.0), (60.0, 3.0))
  one_ring = ring(1, 10.0, -depth / 2.0) + ring(1, 10.0, depth / 2.0) + ring(8, 10.0, -limit / 2.0)
  expect bore(one_ring + ring(8, 10.0, limit / 2.0 - 0.0001)) fails :free_to_lean
  expect bore(one_ring + ring(8, 10.0, limit / 2.0 + 0.0001)) succeeds
}

// Leans each direction along the axis: up for the points that `is_upward` picks, and down for the
// rest. A negative angle swaps the two.
fn slanted(points: [Point], degrees: F64, is_upward: fn(Point) -> Bool) -> List<Point> {
  points.map(point => {
    angle = degrees.to_radians() * if is_upward(point) { 1.0 } else { -1.0 }
    Point { ..point, outward: point.outward * angle.cos() + up * angle.sin() }
  })
}

fn every_other(point: Point) -> Bool { point.line % 2 == 0 }

test "a direction in a hole may be 60° off, and no more" {
  points = in_hole(ring(8, 10.0, 0.0) + ring(8, 10.0, 20.0))
  expect fit_circle(slanted(points, 59.99, every_other), up, :hole, 1.0) succeeds
  expect fit_cylinder(slanted(points, 59.99, every_other), :hole, 1.0).band.nanometers() == 0

  one_off = slanted(points[..1], 60.01, every_other) + points[1..]
  expect fit_circle(one_off, up, :hole, 1.0) fails :wrong_direction([1])
  expect fit_cylinder(one_off, :hole, 1.0) fails :wrong_direction([1])
}

test "a boss needs some diameter after the ball's correction" {
  outside = on_wall(:boss, ring(8, 10.0, 0.0))
  expect fit_circle(outside, up, :boss, 9.9999) succeeds
  expect fit_circle(outside, up, :boss, 10.0001) fails :ball_too_large
}

test "a repeated row doesn't count toward a circle's or a cylinder's points" {
  five = ring(5, 10.0, 0.0)
  expect fit_circle(in_hole(five + five), up, :hole, 1.0) fails :too_few_points(5, 6)
  expect bore(five + five + ring(4, 10.0, 9.0)) fails :too_few_points(9, 10)
}

test "rounding doesn't bring rings that are 1 mm apart under a limit" {
  apart = 1.0 - 1e-12
  expect bore(ring(8, 10.0, 0.0) + ring(8, 10.0, apart)) succeeds

  line = ring(1, 10.0, -7.0) + ring(1, 10.0, 8.0)
  expect bore(line + ring(8, 10.0, 0.0) + ring(8, 10.0, apart)) succeeds
}

test "rough directions still tell a slim hole from a fat one that runs across it" {
  points = slanted(slim_hole(), each(20.0, 30.0, 45.0, 59.0), every_other)
  expect fit_cylinder(points, :hole, 1.0).band.nanometers() == 40_000
}

// Gives each direction as the nearest of the machine's axes, which may be 55° off.
fn along_machine_axes(points: [Point]) -> List<Point> {
  points.map(point => {
    most = point.outward.max_abs_component()
    nearest = point.outward.map(part => if part.abs() == most { part.sign() } else { 0.0 })
    Point { ..point, outward: nearest.normalize_or_zero() }
  })
}

test "a slim hole is fitted when its directions are the machine's axes, however it sits" (
  seed: u32,
) {
  var rng = random.new(seed)
  points = along_machine_axes(samples.any_pose(edit rng).place(slim_hole()))
  expect fit_cylinder(points, :hole, 1.0).band.nanometers() == 40_000
}

test "a circle is judged on six places or more, whatever the depths of its points" (seed: u32) {
  var rng = random.new(seed), spots = List<Spot>()
  places = rng.between(1, 8)
  for (degrees, radius, _) in ring(places, 10.0, 0.0) {
    for _ in 0..rng.between(1, 4) { spots.push((degrees, radius, rng.float() * 5.0)) }
  }

  pose = samples.any_pose(edit rng)
  (points, direction) = (pose.place(in_hole(spots)), pose.turn.coordinates(up))
  if places >= 6 {
    expect fit_circle(points, direction, :hole, 1.0).band.nanometers() == 0
  } else {
    expect fit_circle(points, direction, :hole, 1.0) fails :too_few_points(_, 6)
  }
}

test "two narrow strips of a bore's wall aren't taken for a shallow bore that runs across it" {
  strips = [0.0, 180.0].flat_map(side => [0.0, 40.0].flat_map(height => {
    [(side - 2.0, 20.0, height), (side, 19.99, height), (side + 2.0, 20.0, height)].list()
  }))

  expect bore(strips) fails :gap(176)
}

fn axis_of(points: [Point]) -> Axis {
  axis.fit_freely(weigh(points)) else panic("they aren't in a line")
}

test "three rings of four points in a shallow, oval bore aren't taken for two strips" {
  spots = List.filled_by(12, i => (F64(i * 90), 50.0 + F64(i % 2) * 0.018, F64(i / 4)))
  expect bore(spots) fails :bunched_in_one_half
  expect axis_of(in_hole(spots)).mean_radius(weigh(in_hole(spots))).is_near(50.009, 5e-7)
}

test "a slim hole is fitted when its directions lean 40° toward its middle, or away from it" {
  points = slanted(slim_hole(), each(29.0, 40.0, -40.0), point => point.center.z < 15.0)
  expect fit_cylinder(points, :hole, 1.0).band.nanometers() == 40_000
}

// Two rings, or four lines down the wall, always lie near a second cylinder that runs across them.
test "a bore's axis runs along it, even if one across it fits better" (seed: u32, is_slim: Bool) {
  var rng = random.new(seed), spots = List<Spot>()
  (rings, count, radius, depth) = if is_slim {
    (2, 2 * rng.between(3, 6), between(edit rng, 0.5, 3.0), between(edit rng, 10.0, 100.0))
  } else {
    (rng.between(3, 5), 4, between(edit rng, 25.0, 100.0), between(edit rng, 2.0, 4.0))
  }

  // The second cylinder starts to fit better at about half of this error of form.
  most = if is_slim { radius * radius / depth } else { depth * depth / radius / 4.5 }
  width = min(rng.float() * most, radius / 20.0)
  for i in 0..rings * count {
    height = depth * F64(i / count) / F64(rings - 1)
    spots.push((F64(i) * 360.0 / F64(count), radius + F64(i % 2) * width, height))
  }

  degrees = between(edit rng, -40.0, 40.0)
  points = slanted(in_hole(spots), degrees, point => point.center.z < depth / 2.0)
  pose = samples.any_pose(edit rng)
  fitted = if is_slim {
    fit_cylinder(pose.place(points), :hole, 1.0).axis
  } else {
    expect fit_cylinder(pose.place(points), :hole, 1.0) fails :bunched_in_one_half
    axis_of(pose.place(points))
  }

  expect fitted.basis.w.cross(pose.turn.coordinates(up)).length() < 1e-6
}

// If the bore is as deep as it's wide, the strips' ends surround an axis that runs across it.
test "two strips of a bore's wall get no verdict, however they sit" (seed: u32, is_rough: Bool) {
  var rng = random.new(seed), spots = List<Spot>()
  (radius, spacing) = (between(edit rng, 10.0, 50.0), between(edit rng, 1.0, 4.0))
  for i in 0..12 {
    degrees = F64(i % 2 * 180) + F64(i / 4) * spacing
    spots.push((degrees, radius + rng.float() * 0.05, F64(i / 2 % 2) * 2.0 * radius))
  }

  exact = samples.any_pose(edit rng).place(in_hole(spots))
  points = if is_rough { along_machine_axes(exact) } else { exact }
  expect fit_cylinder(points, :hole, 1.0) fails :gap(_)
}

// The rings at the ends are true, and the one between them is oval, so a slight lean hides some of
// the oval before it shows at the ends.
test "a bore with an oval waist gets its narrowest band, however it sits" {
  waist = lobed(List.filled_by(4, i => (F64(45 + i * 90), 100.0, 5.0)), 2, 0.06, phase: -90.0)
  points = in_hole(ring(4, 100.0, 0.0) + waist + ring(4, 100.0, 10.0))
  var rng = random.new(each(0..8))
  fitted = fit_cylinder(samples.any_pose(edit rng).place(points), :hole, 1.0)
  expect length.rounded_up(fitted.band.nanometers()) == 0.0568
}

// Evenly spaced rings in a bore with two or three lobes. Such points make the most ties.
fn lobed_bore(edit rng: random.Rng, radius: F64, depth: F64, error: F64) -> List<Point> {
  (rings, count) = [(2, 6), (2, 8), (3, 4), (3, 6)][rng.below(4)]
  (lobes, phase) = (rng.between(2, 3), F64(rng.below(2)) * 90.0)
  stagger = F64(rng.below(2)) / 2.0
  spots = List.filled_by(rings * count, i => {
    degrees = (F64(i) + F64(i / count) * stagger) * 360.0 / F64(count)
    (degrees, radius, depth * F64(i / count) / F64(rings - 1))
  })

  in_hole(lobed(spots, lobes, error, phase))
}

// The thinnest ring around the points, seen in any direction, is a band around them too.
test "no lean gives a bore a narrower band than the one that's found" (seed: u32) {
  var rng = random.new(seed)
  (radius, depth) = (between(edit rng, 25.0, 100.0), between(edit rng, 1.5, 4.0))
  error = rng.float() * depth * depth / radius / 4.0
  points = lobed_bore(edit rng, radius, depth, error)
  placed = samples.any_pose(edit rng).place(points)
  is_four_lines = points[4].outward.dot(points[0].outward) > 0.999
  found = if is_four_lines {
    expect fit_cylinder(placed, :hole, 1.0) fails :bunched_in_one_half
    fitted = axis_of(placed)
    narrowest_band(fitted, fitted.leanings(weigh(placed)), placed).width()
  } else {
    fit_cylinder(placed, :hole, 1.0).band.width()
  }

  for _ in 0..40 {
    direction = geometry.unit(up + samples.any_vector(edit rng) * rng.float() * error / depth)
    circle = axis.fit_along(direction, weigh(points)) else panic("the points surround it")
    expect found < band.narrowest(circle, points).width() + length.nanometer
  }
}

test "one oval ring and one line along the wall don't hold an axis either" {
  line = [(270.0, 49.99, 0.0), (270.0, 49.99, 20.0)].list()
  expect bore(oval_rings(50.0, 0.02, [10.0]) + line) fails :free_to_lean
}

test "one ring and lines in one plane get no verdict, whatever the bore's form" (seed: u32) {
  var rng = random.new(seed)
  (radius, depth) = (between(edit rng, 3.0, 60.0), between(edit rng, 10.0, 60.0))
  (oval, phase) = (rng.float() * 0.05, F64(rng.below(4)) * 90.0)
  line = [(0.0, radius, 0.0), (F64(rng.below(2)) * 180.0, radius, depth)].list()
  spots = lobed(ring(rng.between(8, 16), radius, depth / 2.0) + line, 2, oval, phase)
  points = samples.any_pose(edit rng).place(in_hole(spots))
  expect fit_cylinder(points, :hole, 1.0) fails :free_to_lean | :gap_in_one_half(_)
}

// Spots in four sectors a quarter turn apart: on both edges of each, and a few in between.
fn in_sectors(edit rng: random.Rng, degrees: F64, radius: F64, height: F64) -> List<Spot> {
  var spots = List<Spot>(), start = rng.float() * 360.0
  for _ in 0..4 {
    spots.extend([(start, radius, height), (start + degrees, radius, height)])
    for _ in 0..rng.below(3) { spots.push((start + rng.float() * degrees, radius, height)) }

    start += 90.0
  }

  spots
}

// Half of these are right beside the limit, which is 20° to the nearest degree.
fn any_sector(edit rng: random.Rng) -> F64 {
  if rng.chance(0.5) { [20.49, 20.51][rng.below(2)] } else { between(edit rng, 2.0, 45.0) }
}

// The points of a hole or a boss, in any order.
fn shuffled(edit rng: random.Rng, take spots: List<Spot>, side: Side) -> List<Point> {
  rng.shuffle(edit spots)
  on_wall(side, spots)
}

test "a circle is judged just when it isn't bunched, in any setup and order" (
  seed: u32,
  side: Side,
) {
  var rng = random.new(seed)
  (degrees, radius) = (any_sector(edit rng), between(edit rng, 5.0, 100.0))
  spots = in_sectors(edit rng, degrees, radius, 0.0)
  pose = samples.any_pose(edit rng)
  (points, direction) = (pose.place(shuffled(edit rng, spots, side)), pose.turn.coordinates(up))
  if degrees < 20.5 {
    expect fit_circle(points, direction, side, 1.0) fails :bunched
  } else {
    expect fit_circle(points, direction, side, 1.0).band.nanometers() == 0
  }
}

// Each ring starts at an angle of its own, so the two together are seldom bunched.
test "a cylinder is judged just when neither half is bunched, in any setup and order" (
  seed: u32,
  side: Side,
) {
  var rng = random.new(seed)
  (lower, upper) = (any_sector(edit rng), any_sector(edit rng))
  (radius, depth) = (between(edit rng, 5.0, 100.0), between(edit rng, 2.0, 100.0))
  spots = in_sectors(edit rng, lower, radius, 0.0) + in_sectors(edit rng, upper, radius, depth)
  points = samples.any_pose(edit rng).place(shuffled(edit rng, spots, side))
  if min(lower, upper) < 20.5 {
    expect fit_cylinder(points, side, 1.0) fails :bunched_in_one_half
  } else {
    expect fit_cylinder(points, side, 1.0).band.nanometers() == 0
  }
}

// This is about the harm, and not the rule. The spots are near any four places, or spread evenly
// over seven or more, and the hole is 0.06 out of round.
test "three lobes are seen, or else the hole gets no verdict" (seed: u32, is_cylinder: Bool) {
  var rng = random.new(seed), spots = List<Spot>()
  places = if rng.chance(0.75) { 4 } else { rng.between(7, 13) }
  (radius, phase) = (between(edit rng, 10.0, 60.0), rng.float() * 360.0)
  (unevenness, scatter) = (rng.float() * 5.0, rng.float() * 15.0)
  for (even, _, _) in ring(places, radius, 0.0) {
    place = even + rng.float() * unevenness
    for i in 0..8 {
      spots.push((place + rng.float() * scatter, radius, F64(i % 2) * 20.0))
    }
  }

  pose = samples.any_pose(edit rng)
  points = pose.place(shuffled(edit rng, lobed(spots, 3, 0.06, phase), :hole))
  fitted = (if is_cylinder {
    fit_cylinder(points, :hole, 1.0)
  } else {
    fit_circle(points, pose.turn.coordinates(up), :hole, 1.0)
  }) catch _ {
    expect places == 4
    return
  }

  expect fitted.band.width() > 0.045
}

// Two spots near each of four places.
fn four_pairs(height: F64) -> List<Spot> {
  List.filled_by(8, i => (F64(i / 2 * 90 + i % 2 * 5), 10.0, height))
}

test "every other reason comes before a circle's being bunched" {
  pairs = in_hole(four_pairs(0.0))
  outside = on_wall(:boss, four_pairs(0.0))
  expect fit_circle(pairs, up, :hole, 1.0) fails :bunched
  expect hole_at([0, 5, 90, 180, 270]) fails :too_few_points(5, 6)
  expect fit_circle(pairs[..6], up, :hole, 1.0) fails :gap(175)
  expect fit_circle(outside, up, :hole, 1.0) fails :wrong_direction(_)
  expect fit_circle(outside, up, :boss, 11.0) fails :ball_too_large
}

test "every other reason comes before a cylinder's being bunched" {
  pairs = four_pairs(0.0) + four_pairs(9.0)
  outside = on_wall(:boss, pairs)
  expect bore(pairs) fails :bunched_in_one_half
  expect bore(four_pairs(0.0)[..6] + four_pairs(9.0)[..6]) fails :gap(175)
  expect bore(four_pairs(0.0) + four_pairs(0.5)) fails :at_one_depth
  expect bore(four_pairs(0.0) + four_pairs(each(9.0, -9.0))[..6]) fails :gap_in_one_half(175)
  expect bore(ring(1, 10.0, -20.0) + four_pairs(0.0) + ring(1, 10.0, 20.0)) fails :free_to_lean
  expect fit_cylinder(outside, :hole, 1.0) fails :wrong_direction(_)
  expect fit_cylinder(outside, :boss, 11.0) fails :ball_too_large
}

test "a ring up to a twentieth of the depth from the middle keeps both halves from being bunched" {
  upward = each(1.0, -1.0)
  ends = ring(4, 10.0, 0.0) + ring(4, 10.0, 20.0 * upward)
  expect bore(ends + ring(8, 10.0, 9.0 * upward)) succeeds
  expect bore(ends + ring(8, 10.0, 8.9999 * upward)) fails :bunched_in_one_half
}

test "the halves follow the least-squares axis, even where it leans in a shallow bore" {
  rings = ring(8, 56.0, 0.0) + ring(4, 56.0, 2.0)
  expect bore(rings) fails :bunched_in_one_half
  expect bore(lobed(rings, 3, 0.1)) succeeds
}

// With the ball, this bore and the next are 40 mm wide.
test "the depths' variance has to reach the diameter times the cylindricity" (seed: u32) {
  var rng = random.new(seed)
  pose = samples.any_pose(edit rng)
  (on_limit, over) = (oval_rings(19.0, 0.025, [0.0, 2.0]), oval_rings(19.0, 0.025001, [0.0, 2.0]))
  expect fit_cylinder(pose.place(in_hole(on_limit)), :hole, 1.0).axis_problem() is none
  expect fit_cylinder(pose.place(in_hole(over)), :hole, 1.0).axis_problem() == :too_shallow
}

// The three rings have a variance of 1.5. A fourth in the middle would bring it down to 1.125.
test "the depths' variance is weighted as the fit is" {
  expect bore(oval_rings(19.0, 0.03, [0.0, 1.5, 1.51, 3.0])).axis_problem() is none
  expect bore(oval_rings(19.0, 0.03, [0.0, 1.4, 1.6, 3.0])).axis_problem() == :too_shallow
}
