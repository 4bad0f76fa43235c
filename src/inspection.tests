// Inspects the same part twice, and compares what an inspector would read.
import random
import vectors { vec3 }
import ./geometry { Vector }
import ./probe { Point }
import ./report
import ./samples { Pose, between }

const ball = 1.5

// The holes have their datums in different orders, so that each face takes more than one role.
const housing_drawing: Text = [
  `{"part": "Housing"`,
  `"features": {"A": {"shape": "plane", "flatness": 0.01, "datum": {"facing": "-z"}}`,
  `"B": {"shape": "plane", "flatness": 0.01, "datum": {"facing": "-y"}}`,
  `"C": {"shape": "plane", "flatness": 0.01, "datum": {"facing": "-x"}}`,
  `"bore": {"shape": "cylinder", "diameter": {"min": 22.99, "max": 23.01}`,
  `"cylindricity": 0.01, "position": {"tolerance": 0.05`,
  `"datums": ["A", "B", "C"], "from": [100, 60, 0], "to": [100, 60, 30]}}`,
  `"seat": {"shape": "circle", "square_to": "A", "diameter": {"min": 30.98, "max": 31.01}`,
  `"roundness": 0.01, "position": {"tolerance": 0.05`,
  `"datums": ["C", "A", "B"], "from": [100, 60, 0], "to": [100, 60, 30]}}}}`,
].join(",")

type Part = Map<Text, List<Point>>

fn inspect_in(
  pose: Pose,
  part: Part,
  probe_radius: F64 = ball,
  source: Str = housing_drawing,
) -> List<Findings> {
  var readings = List<Reading>()
  for feature, points in part {
    for point in pose.place(points) { readings.push(Reading { feature, point }) }
  }

  inspect(drawing.read(source), readings, probe_radius)
}

// A regular grid on the face that has these two edges.
fn gridded_face(edit rng: random.Rng, along: Vector, across: Vector) -> List<Point> {
  (columns, rows) = (rng.between(3, 5), rng.between(2, 3))
  outward = along.cross(across).normalize_or_zero()
  samples.numbered(List.filled_by(columns * rows, i => {
    (a, b) = (F64(i % columns) / F64(columns - 1), F64(i / columns) / F64(rows - 1))
    (along * a + across * b + outward * ball, outward)
  }))
}

// Evenly spaced rings of eight touches.
fn ringed_hole(rings: Size, radius: F64) -> List<Point> {
  touches = List
    .filled_by(rings, i => 4.0 + 22.0 * F64(i) / F64(rings - 1))
    .flat_map(height => samples.ring(8, radius, height))
  samples.in_hole(touches)
    .map(point => Point { ..point, center: point.center + vec3(100.0, 60.0, 0.0) })
}

fn smooth_housing(edit rng: random.Rng, take bore: List<Point>) -> Part {
  (x, y, z) = (vec3(120.0, 0.0, 0.0), vec3(0.0, 80.0, 0.0), vec3(0.0, 0.0, 30.0))
  var part = Map<Text, List<Point>>()
  part["A"] = gridded_face(edit rng, y, x)
  part["B"] = gridded_face(edit rng, x, z)
  part["C"] = gridded_face(edit rng, z, y)
  part["bore"] = bore
  part["seat"] = ringed_hole(2, 14.0)
  part
}

// Every surface is rough by up to 0.005 mm. Heights that come in steps make the most ties.
fn rough_housing(edit rng: random.Rng, take bore: List<Point>) -> Part {
  var part = smooth_housing(edit rng, bore)
  is_stepped = rng.chance(0.5)
  for _, edit points in part {
    for edit point in points {
      height = if is_stepped { F64(rng.between(-1, 1)) } else { between(edit rng, -1.0, 1.0) }
      point.center += point.outward * height * 0.005
    }
  }

  part
}

fn Check.refusal(self) -> Refusal? {
  match self {
    :diameter(check) => if check.outcome is :refused(refusal) { refusal } else { none }
    :zone(check) => if check.outcome is :refused(refusal) { refusal } else { none }
  }
}

// Diameters are already rounded, so they can differ by a last place.
fn expect_alike(first: [Findings], second: [Findings], nanometers: Int) {
  others = second.flat_map(feature => feature.checks)
  for i, check in first.flat_map(feature => feature.checks) {
    expect others[i].refusal() == check.refusal()
    match check {
      :diameter(size) => if size.outcome is :done(found) {
        expect others[i] is :diameter(DiameterCheck { outcome: :done(other), .. })
          and (found.smallest - other.smallest).abs() <= 0.0001
          and (found.largest - other.largest).abs() <= 0.0001
      }
      :zone(zone) => if zone.outcome is :done(found) {
        expect others[i] is :zone(ZoneCheck { outcome: :done(other), .. })
          and (found.nanometers - other.nanometers).abs() <= nanometers
      }
    }
  }
}

// Returns the verdicts, which are the same in each setup.
fn inspect_in_five_setups(edit rng: random.Rng, part: Part) -> List<Verdict> {
  first = inspect_in(samples.any_pose(edit rng), part)
  for _ in 0..4 {
    expect_alike(first, inspect_in(samples.any_pose(edit rng), part), nanometers: 1)
  }

  verdicts(first)
}

test "a rough housing gets the same results, however it sits" (seed: u32) {
  var rng = random.new(seed)
  part = rough_housing(edit rng, ringed_hole(rng.between(2, 5), 10.0))
  expect inspect_in_five_setups(edit rng, part).all(each => each is :passed | :failed)
}

test "a bore with only its middle ring full gets the same results, however it sits" (seed: u32) {
  var rng = random.new(seed)
  rings = ringed_hole(3, 10.0)
  most = rng.between(1, 7)
  (bottom, top) = (rng.between(1, most), rng.between(1, most))
  part = rough_housing(edit rng, rings[..bottom] + rings[8..16 + top])
  _ = inspect_in_five_setups(edit rng, part)
}

test "a smooth housing gets the same report, word for word, however it sits" (seed: u32) {
  var rng = random.new(seed), bore = ringed_hole(rng.between(2, 5), 10.0)
  (shift, lean) = (F64(rng.between(-2, 2)) * 0.01, F64(rng.between(-1, 1)) * 0.0002)
  for edit point in bore {
    point.center += vec3(lean * (point.center.z - 15.0), shift, 0.0)
  }

  part = smooth_housing(edit rng, bore)
  first = report.write("", 1.5, inspect_in(samples.any_pose(edit rng), part), 4)
  expect report.write("", 1.5, inspect_in(samples.any_pose(edit rng), part), 4) == first
}

test "touching a face a few microns to one side doesn't make a result jump" (seed: u32) {
  var rng = random.new(seed), part = rough_housing(edit rng, ringed_hole(rng.between(2, 5), 10.0))
  pose = samples.any_pose(edit rng)
  first = inspect_in(pose, part)
  for name in ["A", "B", "C"] {
    edit points = part.get(name) else panic("the housing has three faces")
    for edit point in points {
      point.center += samples.any_vector(edit rng).cross(point.outward).normalize_or_zero() * 0.003
    }
  }

  // That's a fifth of the report's last place.
  expect_alike(first, inspect_in(pose, part), nanometers: 20)
}

fn diameters(findings: [Findings]) -> List<F64> {
  findings.filter_map(each => if each.fit is :done(:round(hole)) {
    some(hole.diameter)
  } else {
    none
  })
}

test "the ball's size changes no result" (seed: u32) {
  var rng = random.new(seed), part = rough_housing(edit rng, ringed_hole(rng.between(2, 5), 10.0))
  pose = samples.any_pose(edit rng)
  first = inspect_in(pose, part)
  other_ball = F64(rng.between(0, 8)) / 2.0
  for _, edit points in part {
    for edit point in points { point.center += point.outward * (other_ball - ball) }
  }

  second = inspect_in(pose, part, other_ball)
  expect_alike(first, second, nanometers: 20)
  expect diameters(second).size == 2
  for i, diameter in diameters(first) { expect diameter.is_near(diameters(second)[i], 0.00002) }
}

type Surface = a | b | c | bore | seat
type Damage = missing | too_few | inside_out

fn Surface.key(self) -> Text {
  if self is :bore | :seat { @name } else { @name.upper_ascii() }
}

// The references of each check on the housing's drawing, in the report's order.
const dependencies: List<(Surface, List<Surface>)> = [
  (:a, []),
  (:b, []),
  (:c, []),
  (:bore, []),
  (:bore, []),
  (:bore, [:a, :b, :c]),
  (:seat, [:a]),
  (:seat, [:a]),
  (:seat, [:a, :b, :c]),
]

test "damage to some features leaves the checks that don't depend on them as they were" (
  seed: u32,
  damages: List<(Surface, Damage)>,
) {
  var rng = random.new(seed), part = rough_housing(edit rng, ringed_hole(2, 10.0))
  pose = samples.any_pose(edit rng)
  before = inspect_in(pose, part).flat_map(feature => feature.checks)
  damaged = Map.of_pairs(damages.first_items(3))
  for surface, damage in damaged {
    edit points = part.get(surface.key()) else panic("the housing has it")
    match damage {
      :missing => points.clear()
      :too_few => points.truncate(5)
      :inside_out => points[0].outward = -points[0].outward
    }
  }

  after = inspect_in(pose, part).flat_map(feature => feature.checks)
  expect after.size == dependencies.size
  for i, (own, references) in dependencies {
    if references.any(surface => damaged.has(surface)) {
      expect after[i].refusal() is some(:blocked(culprit, _))
        and references.any(surface => damaged.has(surface) and surface.key() == culprit)
    } else if damaged.has(own) {
      expect after[i].verdict() == :no_verdict
    } else {
      expect after[i] == before[i] and after[i].refusal() is none
    }
  }
}

// An oval of about this size can be explained as well by leaning the axis, to either side.
test "a shallow, oval bore gets the same results, however it sits" (seed: u32) {
  var rng = random.new(seed)
  (radius, depth) = (between(edit rng, 20.0, 50.0), between(edit rng, 1.5, 3.0))
  (rings, oval) = (rng.between(2, 3), between(edit rng, 0.5, 1.2) * depth * depth / radius)
  touches = List.filled_by(rings * 8, i => {
    height = 4.0 + depth * F64(i / 8) / F64(rings - 1)
    (F64(i * 45), radius + oval * [0.5, 0.0, -0.5, 0.0][i % 4], height)
  })

  bore = samples.in_hole(touches)
    .map(point => Point { ..point, center: point.center + vec3(100.01, 60.01, 0.0) })
  part = smooth_housing(edit rng, bore)
  first = inspect_in(samples.any_pose(edit rng), part)

  // So short an axis magnifies a float's error to a few nanometers at the drawing's ends.
  expect_alike(first, inspect_in(samples.any_pose(edit rng), part), nanometers: length.last_place)
}

// Two rings fit an upright axis best until they're depth² / radius out of round. Past that, they
// fit two axes that lean to opposite sides, which part slowly at first.
test "a shallow, oval bore that's in position passes, unless it has two axes or is too shallow" (
  seed: u32,
  has_two: Bool,
) {
  var rng = random.new(seed)
  (radius, depth) = (between(edit rng, 50.0, 100.0), between(edit rng, 1.5, 2.0))
  lean = between(edit rng, 0.0011, 0.01) / depth
  oval = if has_two {
    depth * depth / radius + lean * lean * radius / 2.0
  } else {
    depth * depth / radius * rng.float() * 0.9
  }

  touches = List.filled_by(16, i => {
    (F64(i * 45), radius + oval * [0.5, 0.0, -0.5, 0.0][i % 4], 10.0 + depth * F64(i / 8))
  })

  bore = samples.in_hole(touches)
    .map(point => Point { ..point, center: point.center + vec3(100.0, 60.0, 0.0) })
  part = smooth_housing(edit rng, bore)
  checks = inspect_in(samples.any_pose(edit rng), part)[3].checks
  (size, position) = (checks[0], checks[2])
  expect size.refusal() == position.refusal()
  if has_two {
    expect position.refusal() is some(:no_verdict(:two_axes))
  } else if length.is_under(depth * depth / 4.0 / (2.0 * (radius + ball)), oval) {
    expect position.refusal() is some(:no_verdict(:too_shallow))
  } else {
    expect position.verdict() == :passed
  }
}

// The bore's diameter and position, on a drawing that has these figures and maximum material.
fn gauge(pose: Pose, part: Part, limits: Limits, tolerance: Millimeters) -> (Check, Check) {
  source = housing_drawing
    .replace(`"min": 22.99, "max": 23.01`, "\"min\": {limits.min}, \"max\": {limits.max}")
    .replace(`"tolerance": 0.05`, "\"tolerance\": {tolerance}, \"material\": \"maximum\"")
  checks = inspect_in(pose, part, source: source)[3].checks
  (checks[0], checks[2])
}

// The bore may be shifted, leaning, tapered, lobed and dented. Its narrowest side often faces the
// drawing's axis, and then it only just clears the pin.
fn misshapen_bore(edit rng: random.Rng) -> List<Point> {
  faults =
    List.filled_by(5, _ => if rng.chance(0.5) { 0.0 } else { between(edit rng, -0.04, 0.04) })
  [shift, lean, taper, form, dent] = faults else panic("there are five")
  (lobes, dented) = (F64(rng.between(2, 4)), rng.below(36))
  samples.in_hole(List.filled_by(36, i => {
    (degrees, along) = (F64(i * 30), F64(i / 12) / 2.0)
    wall = form * (lobes * degrees).to_radians().cos() + if i == dented { dent } else { 0.0 }
    (degrees, 10.0 + taper * along + wall, 30.0 * along)
  }))
    .map(point => {
      off = shift + lean * point.center.z / 30.0
      Point { ..point, center: point.center + vec3(100.0 + off, 60.0, 0.0) }
    })
}

test "a hole that passes at maximum material takes its gauge pin" (seed: u32) {
  var rng = random.new(seed)
  bore = misshapen_bore(edit rng)
  (part, pose) = (smooth_housing(edit rng, bore), samples.any_pose(edit rng))
  wall = bore.map(point => (point.center - vec3(100.0, 60.0, 0.0)).xy().length() + ball)
  room = wall.min() else panic("there are points")

  // This pin is the smallest that's over a nanometer into the wall.
  pin = Millimeters.from_float(2.0 * (room + length.nanometer), :up) else panic("it's about 23")
  for tolerance in [0, Millimeters.units(rng.between(1, 1000))] {
    limits = Limits { min: pin + tolerance, max: 24 }
    (size, position) = gauge(pose, part, limits, tolerance)
    expect size.verdict() == :failed or position.verdict() == :failed
  }

  // With room to spare, the bonus is all that it needs.
  (size, position) = gauge(pose, part, Limits { min: 22.5, max: 24 }, 0)
  expect size.verdict() == :passed and position.verdict() == :passed
}

// Touches some spots of each feature again, each time up to `farthest` along the surface.
fn touched_again(edit rng: random.Rng, take part: Part, farthest: F64) -> Part {
  for _, edit points in part {
    for _ in 0..rng.below(4) {
      spot = points[rng.below(points.size)]
      for _ in 0..rng.between(1, 5) {
        aside = samples.any_vector(edit rng).cross(spot.outward).normalize_or_zero()
        points.push(Point { ..spot, center: spot.center + aside * farthest * rng.float() })
      }
    }
  }

  part
}

// A rough housing that already has groups and chains of close touches. Some faces have only five
// spots besides, so that the count decides their verdicts.
fn crowded_housing(edit rng: random.Rng) -> Part {
  var part = rough_housing(edit rng, ringed_hole(rng.between(2, 5), 10.0))
  if edit part.get(["A", "B", "C", "none"][rng.below(4)]) is some(points) {
    points.remove_range(2, points.size - 3)
  }

  touched_again(edit rng, part, farthest: 0.15)
}

test "repeating rows changes no length and no verdict" (seed: u32) {
  var rng = random.new(seed)
  (part, pose) = (crowded_housing(edit rng), samples.any_pose(edit rng))
  first = inspect_in(pose, part)
  second = inspect_in(pose, touched_again(edit rng, part, farthest: 0.0))
  expect_alike(first, second, nanometers: 0)
  expect diameters(first) == diameters(second)
}

test "the rows' order changes no result, however close the touches are" (seed: u32) {
  var rng = random.new(seed), part = crowded_housing(edit rng)
  pose = samples.any_pose(edit rng)
  first = inspect_in(pose, part)
  for _, edit points in part { rng.shuffle(edit points) }
  expect_alike(first, inspect_in(pose, part), nanometers: 1)
}

test "touching spots again, a few microns away, gives them no more say" (seed: u32) {
  var rng = random.new(seed), part = rough_housing(edit rng, ringed_hole(rng.between(2, 5), 10.0))

  // A circle's second ring would share each spot's weight, and rightly lose some to a new touch.
  if edit part.get("seat") is some(points) { points.truncate(8) }
  pose = samples.any_pose(edit rng)
  again = touched_again(edit rng, part, farthest: 0.003)
  expect_alike(inspect_in(pose, part), inspect_in(pose, again), nanometers: 20)
}

// The housing, with a bore whose position is drawn over this depth, and a seat that's square to it.
fn seat_on_bore(depth: F64) -> Text {
  housing_drawing
    .replace(`"square_to": "A"`, `"square_to": "bore"`)
    .replace("[100, 60, 0]", "[100, 60, 4]")
    .replace("[100, 60, 30]", "[100, 60, {4.0 + depth}]")
}

// This is about the harm, and not the rule. The bore is in position and has one dent. It may be
// shallow, or have most of its points in the middle ring.
test "a good oval bore isn't rejected, and nor is a true circle that's square to it" (seed: u32) {
  var rng = random.new(seed), touches = List<(F64, F64, F64)>()
  (radius, oval) = (between(edit rng, 10.0, 50.0), between(edit rng, 0.04, 0.1))
  middle_count = if rng.chance(0.25) { 200 } else { 8 }

  // Below about 1, leaning the axis to hide the oval costs less than it gains.
  steadiness = (2.0).pow(between(edit rng, -2.0, 4.5))
  depth = (steadiness * oval * radius * F64(16 + middle_count) / 16.0).sqrt()
  other_ball = between(edit rng, 0.5, 3.0)
  for i, count in [8, middle_count, 8] {
    for (degrees, _, height) in samples.ring(count, radius, 4.0 + depth * F64(i) / 2.0) {
      wall = radius + oval / 2.0 * (2.0 * degrees).to_radians().cos()
      touches.push((degrees, wall + ball - other_ball, height))
    }
  }

  touches[rng.below(8)].1 += between(edit rng, -0.01, 0.01)
  bore = samples.in_hole(touches)
    .map(point => Point { ..point, center: point.center + vec3(100.0, 60.0, 0.0) })
  var part = smooth_housing(edit rng, bore)
  part["seat"] = ringed_hole(2, 14.0)[..8]
  for name, edit points in part {
    if name == "bore" { continue }
    for edit point in points { point.center += point.outward * (other_ball - ball) }
  }

  findings = inspect_in(samples.any_pose(edit rng), part, other_ball, seat_on_bore(depth))
  (position, roundness) = (findings[3].checks[2].verdict(), findings[4].checks[1].verdict())
  expect (position, roundness) is (:passed, :passed) | (:no_verdict, :blocked)
  if steadiness > 12.0 { expect position == :passed }
}
