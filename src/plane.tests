import random
import vectors { vec3 }
import ./samples { between, from_above, grid }

// The thinnest slab around a set of points is parallel to two of the lines that join them.
fn thinnest_slab(centers: [Vector]) -> F64 {
  var lines = List<Vector>(), thinnest = F64.infinity()
  for i, a in centers {
    for b in centers[..i] { lines.push(a - b) }
  }

  for i, a in lines {
    for b in lines[..i] {
      normal = a.cross(b).normalize() else continue
      var low = F64.infinity(), high = -F64.infinity()
      for center in centers {
        low = min(low, center.dot(normal))
        high = max(high, center.dot(normal))
      }

      thinnest = min(thinnest, high - low)
    }
  }

  thinnest
}

test "flatness is the thinnest slab, however the part sits" (seed: u32, is_gridded: Bool) {
  var rng = random.new(seed), centers = List<Vector>()
  for i in 0..rng.between(6, 12) {
    on_grid = vec3(F64(i % 3) * 30.0, F64(i / 3) * 20.0, F64(rng.below(3)) * 0.01)
    scatter = vec3(rng.float() * 20.0, rng.float() * 15.0, between(edit rng, -0.05, 0.05))
    centers.push(if is_gridded { on_grid } else { on_grid + scatter })
  }

  points = samples.any_pose(edit rng).place(from_above(centers))
  expect fit(points).band.width().is_near(thinnest_slab(centers), 1e-7)
}

test "one bump is the whole deviation, and is named" {
  flatness = fit(grid([0.0, 0.0, 0.0, 0.0, 0.03, 0.0, 0.0, 0.0, 0.0])).band
  expect flatness.nanometers() == 30_000
  expect flatness.contacts() == band.Contacts { low: [1, 2, 3, 4, 6, 7, 8, 9], high: [5] }
}

test "a raised corner takes less than least squares would say" {
  // Least squares leaves 0.04 * 5 / 6.
  expect fit(grid([0.04, 0.0, 0.0, 0.0, 0.0, 0.0, 0.0, 0.0, 0.0])).band.nanometers() == 30_000
}

test "too few points aren't fitted, however often they're repeated" {
  points = grid([0.0; 9])
  count = each(0..6)
  expect fit(points[..count]) fails :too_few_points(_, 6)
  expect fit(
    points[..count].map(point => [point, point, point].list()).flat_map(xs => xs)
  ) fails :too_few_points(_, 6)
  expect fit(points[..6]) succeeds
}

test "points near one line aren't fitted" {
  (spacing, breadth) = each((5.0, 0.0), (5.0, 0.9), (100.0, 5.0))
  centers = List.filled_by(9, i => vec3(F64(i) * spacing, F64(i % 2) * breadth, 0.0))
  expect fit(from_above(centers)) fails :along_a_line
}

fn square_pad(side: F64) -> List<Point> {
  from_above(samples.centers(grid([0.0; 9])).map(center => center * side / 40.0))
}

test "a pad that's under 1 mm broad isn't fitted, even when it's turned" {
  turn = Basis.of(vec3(each(0.0, 0.5, 1.0), 1.0, 0.0), vec3(0.0, 0.0, 1.0))
  pose = samples.Pose { turn, shift: Vector.zero() }
  expect fit(pose.place(square_pad(0.8))) fails :along_a_line
}

test "a face is fitted just when it's 1 mm broad at its narrowest, however it sits" (seed: u32) {
  var rng = random.new(seed)
  breadth = 1.0 + between(edit rng, 0.001, 0.2) * if rng.chance(0.5) { 1.0 } else { -1.0 }
  hexagon = samples.in_hole(samples.ring(6, breadth / (3.0).sqrt(), 0.0))
  for face in [
    square_pad(breadth),
    from_above(samples.centers(hexagon)),
    strip(50.0 * breadth, breadth),
  ] {
    points = samples.any_pose(edit rng).place(face)
    if breadth > 1.0 { expect fit(points) succeeds } else { expect fit(points) fails :along_a_line }
  }
}

test "a point from another side is named and not dropped" {
  var points = grid([0.0; 9])
  points[3].outward = each(vec3(0.0, 0.0, -1.0), vec3(1.0, 0.0, 0.0))
  expect fit(points) fails :wrong_direction([4])
}

test "a touch that's under 0.1 mm from any other isn't a separate point" {
  five = samples.centers(grid([0.0; 9])[..5])
  (other, aside) = (five[each(0..5)], vec3(0.6, 0.8, 0.0))
  expect fit(from_above(five + [other + aside * 0.100001])) succeeds
  expect fit(from_above(five + [other + aside * 0.099999])) fails :too_few_points(5, 6)
}

test "a close touch's point stays in the band" {
  points = from_above(samples.centers(grid([0.0; 9])) + [vec3(20.0, 20.0, 0.03)])
  expect fit(points).band.nanometers() == 30_000
  expect fit(points).band.contacts().high == [10]
}

fn strip(length: F64, breadth: F64) -> List<Point> {
  from_above(
    samples.centers(square_pad(1.0)).map(center => center.times(vec3(length, breadth, 1.0)))
  )
}

test "a face has to be 1 mm broad, and a hundredth of its length" {
  (long, least) = each((50.0, 1.0), (100.0, 1.0), (500.0, 5.0))
  expect fit(strip(long, least + 0.000001)) succeeds
  expect fit(strip(long, least - 0.000001)) fails :along_a_line
}

fn touched_from(degrees: F64) -> List<Point> {
  var points = grid([0.0; 9])
  points[3].outward = vec3(degrees.to_radians().sin(), 0.0, degrees.to_radians().cos())
  points
}

test "a direction on a face may be 60° off, and no more" {
  expect fit(touched_from(59.99)) succeeds
  expect fit(touched_from(60.01)) fails :wrong_direction([4])
}

test "touches that are exactly 0.1 mm apart are separate, however they sit" (seed: u32) {
  var rng = random.new(seed)
  points = from_above(samples.centers(grid([0.0; 9])[..5]) + [vec3(0.1, 0.0, 0.0)])
  expect fit(samples.any_pose(edit rng).place(points)) succeeds
}

test "a face that's exactly broad enough is fitted, however it sits" (seed: u32) {
  var rng = random.new(seed)
  for face in [strip(50.0, 1.0), strip(500.0, 5.0)] {
    expect fit(samples.any_pose(edit rng).place(face)) succeeds
  }
}

test "a point is responsible if it's within a nanometer of a limit" {
  (near, far) = (0.0000009, 0.0000011)
  heights = [0.0, near, 0.0, 0.03 - near, 0.03, 0.03 - far, 0.0, far, 0.0]
  expect fit(grid(heights)).band.contacts() == band.Contacts { low: [1, 2, 3, 7, 9], high: [4, 5] }
}
