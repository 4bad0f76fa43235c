// Inspects the same part twice, and compares what an inspector would read.
import random
import vectors { vec3 }
import ./geometry { Vector }
import ./probe { Point }
import ./report
import ./sample_drawings {
  circle, cylinder, cylindricity, datum, drawing_with, flatness, plane, roundness, upright,
}
import ./samples { Pose, Spot, between, lobed, oval_rings, ring }

const ball = 1.5

// What a test may change on the housing's drawing. `ends` is for both holes, and `limits`,
// `tolerance` and `material` are the bore's.
data Drawn {
  seat_square_to: Text = "A",
  limits: Limits = Limits { min: 22.99, max: 23.01 },
  tolerance: Millimeters = 0.05,
  material: Material? = none,
  ends: (Vector, Vector) = upright(100, 60),
}

// The holes have their datums in different orders, so that each face takes more than one role.
fn Drawn.source(self) -> Text {
  drawing_with([
    plane("A", [flatness(0.01), datum("-z")]),
    plane("B", [flatness(0.01), datum("-y")]),
    plane("C", [flatness(0.01), datum("-x")]),
    cylinder("bore", [
      sample_drawings.diameter(@limits.min, @limits.max),
      cylindricity(0.01),
      sample_drawings.position(@ends, @tolerance, @material),
    ]),
    circle("seat", @seat_square_to, [
      sample_drawings.diameter(30.98, 31.01),
      roundness(0.01),
      sample_drawings.position(@ends, datums: ["C", "A", "B"]),
    ]),
  ])
}

type Part = Map<Text, List<Point>>

fn inspect_in(
  pose: Pose,
  part: Part,
  probe_radius: F64 = ball,
  drawn: Drawn = Drawn {},
) -> List<Findings> {
  var readings = List<Reading>()
  for feature, points in part {
    for point in pose.place(points) { readings.push(Reading { feature, point }) }
  }

  inspect(drawing.read(drawn.source()), readings, probe_radius)
}

fn Check.name(self) -> Text {
  match self {
    :diameter(_) => "diameter"
    :zone(zone) => zone.characteristic.name
  }
}

fn check_in(findings: [Findings], feature: Str, name: Str) -> Check {
  found = findings.first_where(each => each.name == feature) else panic("it's on the drawing")
  found.checks.first_where(check => check.name() == name) else panic("it has that tolerance")
}

// A regular grid on the face that has these two edges.
fn gridded_face(edit rng: random.Rng, along: Vector, across: Vector) -> List<Point> {
  (columns, rows) = (rng.between(3, 5), rng.between(2, 3))
  outward = along.cross(across).normalize_or_zero()
  samples.numbered(List.filled_by(columns * rows, i => {
    (a, b) = (F64(i % columns) / F64(columns - 1), F64(i / columns) / F64(rows - 1))
    (along * a + across * b + outward * ball, outward)
  }))
}

// Where the drawing has both holes.
const hole_center = vec3(100.0, 60.0, 0.0)

fn in_position(spots: [Spot]) -> List<Point> { samples.moved(samples.in_hole(spots), hole_center) }

// Evenly spaced rings of eight points.
fn ringed_hole(rings: Size, radius: F64) -> List<Point> {
  in_position(spread(rings, 4.0, 22.0).flat_map(height => ring(8, radius, height)))
}

// Evenly spaced heights, from `bottom` up through `depth`.
fn spread(count: Size, bottom: F64, depth: F64) -> List<F64> {
  List.filled_by(count, i => bottom + depth * F64(i) / F64(count - 1))
}

fn smooth_housing(edit rng: random.Rng, take bore: List<Point>) -> Part {
  (x, y, z) = (vec3(120.0, 0.0, 0.0), vec3(0.0, 80.0, 0.0), vec3(0.0, 0.0, 30.0))
  var part = Map<Text, List<Point>>()
  part["A"] = gridded_face(edit rng, y, x)
  part["B"] = gridded_face(edit rng, x, z)
  part["C"] = gridded_face(edit rng, z, y)
  part["bore"] = bore
  part["seat"] = ringed_hole(2, 14.0)
  part
}

// Every surface is rough by up to 0.005 mm. Heights that come in steps make the most ties.
fn rough_housing(edit rng: random.Rng, take bore: List<Point>) -> Part {
  var part = smooth_housing(edit rng, bore)
  is_stepped = rng.chance(0.5)
  for _, edit points in part {
    for edit point in points {
      height = if is_stepped { F64(rng.between(-1, 1)) } else { between(edit rng, -1.0, 1.0) }
      point.center += point.outward * height * 0.005
    }
  }

  part
}

fn Check.refusal(self) -> Refusal? {
  match self {
    :diameter(check) => if check.outcome is :refused(refusal) { refusal } else { none }
    :zone(check) => if check.outcome is :refused(refusal) { refusal } else { none }
  }
}

// Diameters are already rounded, so they can differ by a last place.
fn expect_alike(first: [Findings], second: [Findings], nanometers: Int) {
  others = second.flat_map(feature => feature.checks)
  for i, check in first.flat_map(feature => feature.checks) {
    expect others[i].refusal() == check.refusal()
    match check {
      :diameter(size) => if size.outcome is :done(found) {
        expect others[i] is :diameter(DiameterCheck { outcome: :done(other), .. })
          and (found.smallest - other.smallest).abs() <= 0.0001
          and (found.largest - other.largest).abs() <= 0.0001
      }
      :zone(zone) => if zone.outcome is :done(found) {
        expect others[i] is :zone(ZoneCheck { outcome: :done(other), .. })
          and (found.nanometers - other.nanometers).abs() <= nanometers
      }
    }
  }
}

// Returns the verdicts, which are the same in each setup.
fn inspect_in_five_setups(edit rng: random.Rng, part: Part) -> List<Verdict> {
  first = inspect_in(samples.any_pose(edit rng), part)
  for _ in 0..4 {
    expect_alike(first, inspect_in(samples.any_pose(edit rng), part), nanometers: 1)
  }

  verdicts(first)
}

test "a rough housing gets the same results, however it sits" (seed: u32) {
  var rng = random.new(seed)
  part = rough_housing(edit rng, ringed_hole(rng.between(2, 5), 10.0))
  expect inspect_in_five_setups(edit rng, part).all(each => each is :passed | :failed)
}

test "a bore with only its middle ring full gets the same results, however it sits" (seed: u32) {
  var rng = random.new(seed)
  rings = ringed_hole(3, 10.0)
  most = rng.between(1, 7)
  (bottom, top) = (rng.between(1, most), rng.between(1, most))
  part = rough_housing(edit rng, rings[..bottom] + rings[8..16 + top])
  _ = inspect_in_five_setups(edit rng, part)
}

test "a smooth housing gets the same report, word for word, however it sits" (seed: u32) {
  var rng = random.new(seed), bore = ringed_hole(rng.between(2, 5), 10.0)
  (shift, lean) = (F64(rng.between(-2, 2)) * 0.01, F64(rng.between(-1, 1)) * 0.0002)
  for edit point in bore {
    point.center += vec3(lean * (point.center.z - 15.0), shift, 0.0)
  }

  part = smooth_housing(edit rng, bore)
  first = report.write("", 1.5, inspect_in(samples.any_pose(edit rng), part), 4)
  expect report.write("", 1.5, inspect_in(samples.any_pose(edit rng), part), 4) == first
}

test "touching a face a few microns to one side doesn't make a result jump" (seed: u32) {
  var rng = random.new(seed), part = rough_housing(edit rng, ringed_hole(rng.between(2, 5), 10.0))
  pose = samples.any_pose(edit rng)
  first = inspect_in(pose, part)
  for name in ["A", "B", "C"] {
    edit points = part.get(name) else panic("the housing has three faces")
    for edit point in points {
      point.center += samples.any_vector(edit rng).cross(point.outward).normalize_or_zero() * 0.003
    }
  }

  // That's a fifth of the report's last place.
  expect_alike(first, inspect_in(pose, part), nanometers: 20)
}

fn diameters(findings: [Findings]) -> List<F64> {
  findings.filter_map(each => if each.fit is :done(:round(hole)) {
    some(hole.diameter)
  } else {
    none
  })
}

test "the ball's size changes no result" (seed: u32) {
  var rng = random.new(seed), part = rough_housing(edit rng, ringed_hole(rng.between(2, 5), 10.0))
  pose = samples.any_pose(edit rng)
  first = inspect_in(pose, part)
  other_ball = F64(rng.between(0, 8)) / 2.0
  for _, edit points in part {
    for edit point in points { point.center += point.outward * (other_ball - ball) }
  }

  second = inspect_in(pose, part, other_ball)
  expect_alike(first, second, nanometers: 20)
  expect diameters(second).size == 2
  for i, diameter in diameters(first) { expect diameter.is_near(diameters(second)[i], 0.00002) }
}

type Surface = a | b | c | bore | seat
type Damage = missing | too_few | inside_out

fn Surface.key(self) -> Text {
  if self is :bore | :seat { @name } else { @name.upper_ascii() }
}

// Each check on the housing's drawing, and its references.
const dependencies: List<(Surface, Text, List<Surface>)> = [
  (:a, "flatness", []),
  (:b, "flatness", []),
  (:c, "flatness", []),
  (:bore, "diameter", []),
  (:bore, "cylindricity", []),
  (:bore, "position", [:a, :b, :c]),
  (:seat, "diameter", [:a]),
  (:seat, "roundness", [:a]),
  (:seat, "position", [:a, :b, :c]),
]

test "damage to some features leaves the checks that don't depend on them as they were" (
  seed: u32,
  damages: List<(Surface, Damage)>,
) {
  var rng = random.new(seed), part = rough_housing(edit rng, ringed_hole(2, 10.0))
  pose = samples.any_pose(edit rng)
  before = inspect_in(pose, part)
  damaged = Map.of_pairs(damages.first_items(3))
  for surface, damage in damaged {
    edit points = part.get(surface.key()) else panic("the housing has it")
    match damage {
      :missing => points.clear()
      :too_few => points.truncate(5)
      :inside_out => points[0].outward = -points[0].outward
    }
  }

  after = inspect_in(pose, part)
  expect after.flat_map(each => each.checks.map(check => "{each.name} {check.name()}"))
    == dependencies.map(((own, name, _)) => "{own.key()} {name}")
  for (own, name, needed) in dependencies {
    check = check_in(after, own.key(), name)
    if needed.any(surface => damaged.has(surface)) {
      expect check.refusal() is some(:blocked(culprit, _))
        and needed.any(surface => damaged.has(surface) and surface.key() == culprit)
    } else if damaged.has(own) {
      expect check.verdict() == :no_verdict
    } else {
      expect check == check_in(before, own.key(), name) and check.refusal() is none
    }
  }
}

// An oval of about this size can be explained as well by leaning the axis, to either side.
test "a shallow, oval bore gets the same results, however it sits" (seed: u32) {
  var rng = random.new(seed)
  (radius, depth) = (between(edit rng, 20.0, 50.0), between(edit rng, 1.5, 3.0))
  (rings, oval) = (rng.between(2, 3), between(edit rng, 0.5, 1.2) * depth * depth / radius)
  bore = in_position(oval_rings(radius, oval, spread(rings, 4.0, depth)))
  part = smooth_housing(edit rng, samples.moved(bore, vec3(0.01, 0.01, 0.0)))
  first = inspect_in(samples.any_pose(edit rng), part)

  // So short an axis magnifies a float's error to a few nanometers at the drawing's ends.
  expect_alike(first, inspect_in(samples.any_pose(edit rng), part), nanometers: length.last_place)
}

fn size_and_position(findings: [Findings]) -> (Check, Check) {
  (check_in(findings, "bore", "diameter"), check_in(findings, "bore", "position"))
}

// Two rings fit an upright axis best until they're depth² / radius out of round. Past that, they
// fit two axes that lean to opposite sides, which part slowly at first.
test "a shallow, oval bore that's in position passes, unless it has two axes or is too shallow" (
  seed: u32,
  has_two: Bool,
) {
  var rng = random.new(seed)
  (radius, depth) = (between(edit rng, 50.0, 100.0), between(edit rng, 1.5, 2.0))
  lean = between(edit rng, 0.0011, 0.01) / depth
  oval = if has_two {
    depth * depth / radius + lean * lean * radius / 2.0
  } else {
    depth * depth / radius * rng.float() * 0.9
  }

  part = smooth_housing(edit rng, in_position(oval_rings(radius, oval, [10.0, 10.0 + depth])))
  (size, position) = size_and_position(inspect_in(samples.any_pose(edit rng), part))
  expect size.refusal() == position.refusal()
  if has_two {
    expect position.refusal() is some(:no_verdict(:two_axes))
  } else if length.is_under(depth * depth / 4.0 / (2.0 * (radius + ball)), oval) {
    expect position.refusal() is some(:no_verdict(:too_shallow))
  } else {
    expect position.verdict() == :passed
  }
}

// The bore's diameter and position, on a drawing that has these figures and maximum material.
fn gauge(pose: Pose, part: Part, limits: Limits, tolerance: Millimeters) -> (Check, Check) {
  size_and_position(inspect_in(pose, part, drawn: Drawn { limits, tolerance, material: :maximum }))
}

// The bore may be shifted, leaning, tapered, lobed and dented. Its narrowest side often faces the
// drawing's axis, and then it only just clears the pin.
fn misshapen_bore(edit rng: random.Rng) -> List<Point> {
  faults =
    List.filled_by(5, _ => if rng.chance(0.5) { 0.0 } else { between(edit rng, -0.04, 0.04) })
  [shift, lean, taper, form, dent] = faults else panic("there are five")
  (lobes, dented) = (rng.between(2, 4), rng.below(36))
  rings = [0.0, 0.5, 1.0].flat_map(along => ring(12, 10.0 + taper * along, 30.0 * along))
  var spots = lobed(rings, lobes, 2.0 * form)
  spots[dented].1 += dent
  in_position(spots).map(point => {
    Point { ..point, center: point.center + vec3(shift + lean * point.center.z / 30.0, 0.0, 0.0) }
  })
}

test "a hole that passes at maximum material takes its gauge pin" (seed: u32) {
  var rng = random.new(seed)
  bore = misshapen_bore(edit rng)
  (part, pose) = (smooth_housing(edit rng, bore), samples.any_pose(edit rng))
  wall = bore.map(point => (point.center - hole_center).xy().length() + ball)
  room = wall.min() else panic("there are points")

  // This pin is the smallest that's over a nanometer into the wall.
  pin = Millimeters.from_float(2.0 * (room + length.nanometer), :up) else panic("it's about 23")
  for tolerance in [0, Millimeters.units(rng.between(1, 1000))] {
    limits = Limits { min: pin + tolerance, max: 24 }
    (size, position) = gauge(pose, part, limits, tolerance)
    expect size.verdict() == :failed or position.verdict() == :failed
  }

  // With room to spare, the bonus is all that it needs.
  (size, position) = gauge(pose, part, Limits { min: 22.5, max: 24 }, 0)
  expect size.verdict() == :passed and position.verdict() == :passed
}

// Touches some spots of each feature again, each time up to `farthest` along the surface.
fn touched_again(edit rng: random.Rng, take part: Part, farthest: F64) -> Part {
  for _, edit points in part {
    for _ in 0..rng.below(4) {
      spot = points[rng.below(points.size)]
      for _ in 0..rng.between(1, 5) {
        aside = samples.any_vector(edit rng).cross(spot.outward).normalize_or_zero()
        points.push(Point { ..spot, center: spot.center + aside * farthest * rng.float() })
      }
    }
  }

  part
}

// A rough housing that already has groups and chains of close touches. Some faces have only five
// spots besides, so that the count decides their verdicts.
fn crowded_housing(edit rng: random.Rng) -> Part {
  var part = rough_housing(edit rng, ringed_hole(rng.between(2, 5), 10.0))
  if edit part.get(["A", "B", "C", "none"][rng.below(4)]) is some(points) {
    points.remove_range(2, points.size - 3)
  }

  touched_again(edit rng, part, farthest: 0.15)
}

test "repeating rows changes no length and no verdict" (seed: u32) {
  var rng = random.new(seed)
  (part, pose) = (crowded_housing(edit rng), samples.any_pose(edit rng))
  first = inspect_in(pose, part)
  second = inspect_in(pose, touched_again(edit rng, part, farthest: 0.0))
  expect_alike(first, second, nanometers: 0)
  expect diameters(first) == diameters(second)
}

test "the rows' order changes no result, however close the touches are" (seed: u32) {
  var rng = random.new(seed), part = crowded_housing(edit rng)
  pose = samples.any_pose(edit rng)
  first = inspect_in(pose, part)
  for _, edit points in part { rng.shuffle(edit points) }
  expect_alike(first, inspect_in(pose, part), nanometers: 1)
}

test "touching spots again, a few microns away, gives them no more say" (seed: u32) {
  var rng = random.new(seed), part = rough_housing(edit rng, ringed_hole(rng.between(2, 5), 10.0))

  // A circle's second ring would share each spot's weight, and rightly lose some to a new touch.
  if edit part.get("seat") is some(points) { points.truncate(8) }
  pose = samples.any_pose(edit rng)
  again = touched_again(edit rng, part, farthest: 0.003)
  expect_alike(inspect_in(pose, part), inspect_in(pose, again), nanometers: 20)
}

// This is about the harm, and not the rule. The bore is in position and has one dent. It may be
// shallow, or have most of its points in the middle ring.
test "a good oval bore isn't rejected, and nor is a true circle that's square to it" (seed: u32) {
  var rng = random.new(seed)
  (radius, oval) = (between(edit rng, 10.0, 50.0), between(edit rng, 0.04, 0.1))
  middle_count = if rng.chance(0.25) { 200 } else { 8 }

  // Below about 1, leaning the axis to hide the oval costs less than it gains.
  steadiness = (2.0).pow(between(edit rng, -2.0, 4.5))
  depth = (steadiness * oval * radius * F64(16 + middle_count) / 16.0).sqrt()
  other_ball = between(edit rng, 0.5, 3.0)
  to_ball = radius + ball - other_ball
  rings = ring(8, to_ball, 4.0)
    + ring(middle_count, to_ball, 4.0 + depth / 2.0)
    + ring(8, to_ball, 4.0 + depth)
  var spots = lobed(rings, 2, oval)
  spots[rng.below(8)].1 += between(edit rng, -0.01, 0.01)
  var part = smooth_housing(edit rng, in_position(spots))
  part["seat"] = ringed_hole(2, 14.0)[..8]
  for name, edit points in part {
    if name == "bore" { continue }
    for edit point in points { point.center += point.outward * (other_ball - ball) }
  }

  drawn = Drawn { seat_square_to: "bore", ends: upright(100, 60, from: 4.0, to: 4.0 + depth) }
  findings = inspect_in(samples.any_pose(edit rng), part, other_ball, drawn)
  located = check_in(findings, "bore", "position").verdict()
  seat = check_in(findings, "seat", "roundness").verdict()
  expect (located, seat) is (:passed, :passed) | (:no_verdict, :blocked)
  if steadiness > 12.0 { expect located == :passed }
}
