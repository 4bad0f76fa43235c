import random
import vectors { vec3 }
import ./drawing { Facing }
import ./probe { Point }
import ./samples
import ./weighing

const ball = 1.5

// Nine points on a face that's where its datum says, apart from these heights.
fn face_at(datum: Datum, heights: [F64; 9] = [0.0; 9]) -> List<Point> {
  axes = Basis.around(datum.normal())
  samples.grid(heights).map(point => Point {
    line: point.line,
    center: datum.origin()
      + axes.u * point.center.x
      + axes.v * point.center.y
      + axes.w * (point.center.z + ball),
    outward: axes.w,
  })
}

// The faces are named A, B and C. Fails with a `Skew` if one is out of square.
fn frame_on(datums: [Datum], points: [List<Point>], radius: F64 = ball) -> Frame {
  fits = points.map(plane.fit)
  faces = [
    DatumFace { name: "A", datum: datums[0], face: fits[0] },
    DatumFace { name: "B", datum: datums[1], face: fits[1] },
    DatumFace { name: "C", datum: datums[2], face: fits[2] },
  ]

  if find_skew(faces) is some(skew) { fail skew }
  build(faces, radius)
}

test "a true part gives back the drawing's coordinates, however it sits" (seed: u32) {
  var rng = random.new(seed), axes = [0, 1, 2]
  rng.shuffle(edit axes)
  datums =
    axes.map(axis => Datum { facing: Facing.all[2 * axis + rng.below(2)], at: rng.normal() * 50.0 })
  pose = samples.any_pose(edit rng)
  frame = frame_on(datums, datums.map(datum => pose.place(face_at(datum))))
  position = samples.any_vector(edit rng) * 100.0
  located = frame.locate(pose.turn.coordinates(position) + pose.shift)
  expect (located - position).length() < 1e-8
}

const bottom = Datum { facing: :minus_z }
const front = Datum { facing: :minus_y }
const left = Datum { facing: :minus_x }

fn corner(a: [Point], b: [Point], c: [Point]) -> Frame {
  frame_on([bottom, front, left], [a, b, c])
}

test "the part rests on its high points" {
  bump = [0.0, 0.0, 0.0, 0.0, 0.02, 0.0, 0.0, 0.0, 0.0]
  dent = [0.0, 0.0, 0.0, 0.0, -0.03, 0.0, 0.0, 0.0, 0.0]
  frame = corner(face_at(bottom, bump), face_at(front, dent), face_at(left, bump))
  expect (frame.locate(vec3(5.0, 6.0, 7.0)) - vec3(5.02, 6.0, 7.02)).length() < 1e-8
  expect frame.stops[0].lines == [5]
  expect frame.stops[1].lines == [1, 2, 3, 4, 6, 7, 8, 9]
  expect frame.stops[2].lines == [5]
}

// The sum of the squared distances from the best plane that has this normal.
fn squares(points: [Point], normal: Vector) -> F64 {
  middle = weighing.centroid(weighing.weigh(points))
  var total = 0.0
  for point in points {
    total += (point.center - middle).dot(geometry.unit(normal)).powi(2)
  }

  total
}

// Points off the grid, on a rough face that leans by up to about 1°.
fn rough_face(edit rng: random.Rng, datum: Datum) -> List<Point> {
  lean = samples.any_vector(edit rng).normalize_or_zero() * 0.02
  var points = face_at(datum)
  for edit point in points {
    point.center += samples.any_vector(edit rng).cross(point.outward) * 3.0
    point.center += point.outward * (point.center.dot(lean) + rng.float() * 0.1)
  }

  points
}

test "each datum's plane has its least-squares direction, and touches its highest point" (
  seed: u32,
) {
  var rng = random.new(seed)
  pose = samples.any_pose(edit rng)
  faces = [bottom, front, left].map(datum => pose.place(rough_face(edit rng, datum)))
  frame = corner(faces[0], faces[1], faces[2])
  [first, second, third] = frame.stops.map(stop => stop.normal) else panic("three")
  expect vec3(first.dot(second), first.dot(third), second.dot(third)).length() < 1e-12
  for turn in [-1e-7, 1e-7] {
    expect squares(faces[0], first) < squares(faces[0], first + second * turn)
    expect squares(faces[0], first) < squares(faces[0], first + third * turn)
  }

  // The third normal runs along the second plane, so it has to run along that face's own plane too.
  expect third.dot(plane.fit(faces[1]).normal()).abs() < 1e-12

  for i, stop in frame.stops {
    expect not stop.lines.is_empty()
    to_ball = plane.fit(faces[i]).normal() * ball
    for point in faces[i] {
      clearance = stop.height - (point.center - to_ball).dot(stop.normal)
      expect point.outward.dot(stop.normal) > 0.99 and clearance > -1e-9
      expect stop.lines.has(point.line) == (clearance <= 1e-6)
    }
  }
}

// Two rows of points on the front, at z = 0 and z = 10.
fn leaning_front(y_per_x: F64, y_per_z: F64) -> List<Point> {
  outward = geometry.unit(vec3(y_per_x, -1.0, y_per_z))
  samples.numbered(List.filled_by(6, i => {
    (x, z) = (F64(i % 3) * 20.0, F64(i / 3) * 10.0)
    (vec3(x, x * y_per_x + z * y_per_z, z) + outward * ball, outward)
  }))
}

test "the second face can swing the frame, but can't tip it" {
  tipped = corner(face_at(bottom), leaning_front(0.0, -0.01), face_at(left))
  expect (tipped.locate(vec3(5.0, 6.0, 7.0)) - vec3(5.0, 6.1, 7.0)).length() < 1e-8
  swung = corner(face_at(bottom), leaning_front(0.01, 0.0), face_at(left))
  expect swung.turn(vec3(1.0, 0.01, 0.0)).cross(vec3(1.0, 0.0, 0.0)).length() < 1e-8
}

test "faces that aren't square, or that mirror the drawing, give no frame" {
  right = Datum { facing: :plus_x }
  expect corner(face_at(bottom), leaning_front(0.0, 0.087), face_at(left)) succeeds
  expect corner(face_at(bottom), leaning_front(0.0, 0.1), face_at(left)) fails Skew {
    name: "B",
    degrees: 6,
  }

  expect corner(face_at(bottom), face_at(bottom), face_at(left)) fails Skew {
    name: "B",
    degrees: 90,
  }

  expect corner(face_at(bottom), face_at(front), face_at(right)) fails Skew {
    name: "C",
    degrees: 180,
  }
}

// Turns a face about `hinge`.
fn turned(datum: Datum, hinge: Vector, degrees: F64) -> List<Point> {
  angle = degrees.to_radians()
  normal = datum.normal() * angle.cos() + hinge.cross(datum.normal()) * angle.sin()
  axes = Basis.of(hinge, normal)
  samples.numbered(samples.grid([0.0; 9])
    .map(point => { (axes.u * point.center.x + axes.v * point.center.y, normal) }))
}

test "the second and third faces may be 5° out of square, to the nearest degree" {
  (a, b, c) = (face_at(bottom), face_at(front), face_at(left))
  (sign, x) = (each(1.0, -1.0), left.normal())
  expect corner(a, turned(front, x, 5.49 * sign), c) succeeds
  expect corner(a, turned(front, x, 5.51 * sign), c) fails Skew { name: "B", degrees: 6 }

  hinge = each(bottom, front).normal()
  expect corner(a, b, turned(left, hinge, 5.49 * sign)) succeeds
  expect corner(a, b, turned(left, hinge, 5.51 * sign)) fails Skew { name: "C", degrees: 6 }
}

// The front is probed in a strip that's 100 mm tall, and leans by this angle.
fn front_strip(breadth: F64, degrees: F64) -> List<Point> {
  samples.numbered(List.filled_by(6, i => {
    (x, z) = (F64(i % 2) * breadth, F64(i / 2) * 50.0)
    (vec3(x, z * degrees.to_radians().tan() - ball, z), front.normal())
  }))
}

test "a narrow second face that leans still gives a frame" {
  frame = corner(face_at(bottom), front_strip(2.0, 1.5), face_at(left))
  expect (frame.turn(vec3(5.0, 6.0, 7.0)) - vec3(5.0, 6.0, 7.0)).length() < 1e-8
}

test "a true third face is never blamed for a second one that leans" (seed: u32) {
  var rng = random.new(seed)
  var strip =
    front_strip(samples.between(edit rng, 2.0, 10.0), samples.between(edit rng, -5.0, 5.0))
  slant = rng.float() * 0.5
  for edit point in strip { point.center.x += point.center.z * slant }
  pose = samples.any_pose(edit rng)
  expect corner(pose.place(face_at(bottom)), pose.place(strip), pose.place(face_at(left))) succeeds
}

// Corrected points on a flat face that falls away from the drawing's origin by these slopes. One
// is at the origin, and the rest are scattered over a patch that may be narrow and slanted.
fn flat_face(
  edit rng: random.Rng,
  datum: Datum,
  along: (Vector, F64),
  across: (Vector, F64),
) -> List<Point> {
  [u, v] = [along, across].map(((way, slope)) => {
    (if slope < 0.0 { -way } else { way }) - datum.normal() * slope.abs()
  }) else panic("two")

  outward = geometry.unit(u.cross(v) * u.cross(v).dot(datum.normal()))
  (breadth, height) =
    (samples.between(edit rng, 3.0, 100.0), samples.between(edit rng, 10.0, 100.0))
  slant = rng.float() * 0.5
  spots = [(0.0, 0.0), (1.0, 0.0), (0.0, 1.0)].list()
    + List.filled_by(rng.between(4, 9), _ => (rng.float(), rng.float()))
  samples.numbered(spots.map(((a, b)) => {
    (u * (a * breadth + b * height * slant) + v * b * height, outward)
  }))
}

test "flat faces that lean give the drawing's frame, with any pattern and any ball" (seed: u32) {
  var rng = random.new(seed)
  (x, y, z) = (vec3(1.0, 0.0, 0.0), vec3(0.0, 1.0, 0.0), vec3(0.0, 0.0, 1.0))
  leans = List.filled_by(3, _ => samples.between(edit rng, -0.065, 0.065))
  faces = [
    flat_face(edit rng, bottom, (x, 0.0), (y, 0.0)),
    flat_face(edit rng, front, (x, 0.0), (z, leans[0])),
    flat_face(edit rng, left, (y, leans[1]), (z, leans[2])),
  ]

  (pose, position) = (samples.any_pose(edit rng), samples.any_vector(edit rng) * 100.0)
  for radius in [0.0, rng.float() * 10.0] {
    balls = faces.map(points => {
      points.map(point => Point { ..point, center: point.center + point.outward * radius })
    })

    frame = frame_on([bottom, front, left], balls.map(points => pose.place(points)), radius)
    located = frame.locate(pose.turn.coordinates(position) + pose.shift)
    expect (located - position).length() < 1e-8
  }
}
