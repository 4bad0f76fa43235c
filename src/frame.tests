import random
import vectors { vec3 }
import ./drawing { Facing }
import ./probe { Point }
import ./samples

const ball = 1.5

// Nine touches on a face that's where its datum says, apart from these heights.
fn touches(datum: Datum, heights: [F64; 9] = [0.0; 9]) -> List<Point> {
  axes = Basis.around(datum.normal())
  samples.grid(heights).map(point => Point {
    line: point.line,
    center: datum.origin()
      + axes.u * point.center.x
      + axes.v * point.center.y
      + axes.w * (point.center.z + ball),
    outward: axes.w,
  })
}

fn reference(name: Str, datum: Datum, points: [Point]) -> Reference {
  Reference { name, datum, face: plane.fit(points) }
}

test "a true part gives back the drawing's coordinates, however it sits" (seed: u32) {
  var rng = random.new(seed), axes = [0, 1, 2]
  rng.shuffle(edit axes)
  datums =
    axes.map(axis => Datum { facing: Facing.all[2 * axis + rng.below(2)], at: rng.normal() * 50.0 })
  pose = samples.any_pose(edit rng)
  [a, b, c] =
    datums.map(datum => reference("", datum, pose.place(touches(datum)))) else panic("three")
  position = samples.any_vector(edit rng) * 100.0
  located = build([a, b, c], ball).locate(pose.turn.coordinates(position) + pose.shift)
  expect (located - position).length() < 1e-8
}

const bottom = Datum { facing: :minus_z }
const front = Datum { facing: :minus_y }
const left = Datum { facing: :minus_x }

fn corner(a: [Point], b: [Point], c: [Point]) -> Frame {
  build([reference("A", bottom, a), reference("B", front, b), reference("C", left, c)], ball)
}

test "the part rests on its high points" {
  bump = [0.0, 0.0, 0.0, 0.0, 0.02, 0.0, 0.0, 0.0, 0.0]
  dent = [0.0, 0.0, 0.0, 0.0, -0.03, 0.0, 0.0, 0.0, 0.0]
  frame = corner(touches(bottom, bump), touches(front, dent), touches(left, bump))
  expect (frame.locate(vec3(5.0, 6.0, 7.0)) - vec3(5.02, 6.0, 7.02)).length() < 1e-8
  expect frame.stops[2].lines == [5]
}

// Two rows of touches on the front, at z = 0 and z = 10.
fn leaning_front(y_per_x: F64, y_per_z: F64) -> List<Point> {
  samples.numbered(List.filled_by(6, i => {
    (x, z) = (F64(i % 3) * 20.0, F64(i / 3) * 10.0)
    (vec3(x, x * y_per_x + z * y_per_z - ball, z), vec3(0.0, -1.0, 0.0))
  }))
}

test "the second face can swing the frame, but can't tip it" {
  tipped = corner(touches(bottom), leaning_front(0.0, -0.01), touches(left))
  expect (tipped.locate(vec3(5.0, 6.0, 7.0)) - vec3(5.0, 6.1, 7.0)).length() < 1e-8
  swung = corner(touches(bottom), leaning_front(0.01, 0.0), touches(left))
  expect swung.turn(vec3(1.0, 0.01, 0.0)).cross(vec3(1.0, 0.0, 0.0)).length() < 1e-8
}

test "faces that aren't square, or that mirror the drawing, give no frame" {
  right = Datum { facing: :plus_x }
  expect corner(touches(bottom), leaning_front(0.0, 0.087), touches(left)) succeeds
  expect corner(touches(bottom), leaning_front(0.0, 0.1), touches(left)) fails :blocked(
    "B",
    :out_of_square(6),
  )
  expect corner(touches(bottom), touches(bottom), touches(left)) fails :blocked(
    "B",
    :out_of_square(90),
  )
  expect corner(touches(bottom), touches(front), touches(right)) fails :blocked(
    "C",
    :out_of_square(180),
  )
}
