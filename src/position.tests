import vectors { vec3 }
import ./drawing { Datum, Facing }
import ./frame { Stop }
import ./geometry { Basis }

const up = vec3(0.0, 0.0, 1.0)

fn stop(facing: Facing) -> Stop {
  datum = Datum { facing }
  Stop { name: "", datum, normal: datum.normal(), height: 0.0, lines: [] }
}

// The machine's coordinates are the drawing's, and the hole should run up from (30, 40, 0).
fn displacement(
  origin: Vector,
  direction: Vector,
  reach: F64?,
  to: [F64; 3] = [30.0, 40.0, 20.0],
) -> Displacement {
  measure(
    Axis { origin, basis: Basis.around(direction), middle: origin, reach },
    Position {
      tolerance: 0.1,
      material: none,
      datums: ["A", "B", "C"],
      from: [30.0, 40.0, 0.0],
      to: [to[0], to[1], to[2]],
    },
    Frame { stops: [stop(:minus_z), stop(:minus_y), stop(:minus_x)] },
  )
}

test "the deviation is twice the distance from the drawing's axis" {
  found = displacement(vec3(30.03, 39.96, 7.0), up * each(1.0, -1.0), each(none, some(5.0)))
  expect found.nanometers() == 100_000
  expect (found.offset - vec3(0.03, -0.04, 0.0)).length() < 1e-9
}

test "a tilted cylinder is judged at its worse end, and a circle at its center" {
  tilted = vec3(0.01, 0.0, 1.0) * each(1.0, -1.0)
  near_from = displacement(vec3(30.0, 40.0, 5.0), tilted, 5.0)
  expect near_from.place == :to_end and near_from.nanometers() == 300_000
  near_to = displacement(vec3(30.0, 40.0, 18.0), tilted, 5.0)
  expect near_to.place == :from_end and near_to.nanometers() == 360_000
  expect displacement(vec3(30.0, 40.0, 5.0), tilted, none).nanometers() == 0
}

test "of two ends that are equally far off, the first is named" {
  noise = each(-1e-12, 0.0, 1e-12)
  found = displacement(vec3(30.0 + noise, 40.0, 10.0), vec3(0.001, 0.0, 1.0), 5.0)
  expect found.place == :from_end
  expect found.offset.x.is_near(-0.01, 1e-9)
}

test "a hole may be drawn at a slant" {
  found = displacement(vec3(33.08, 40.0, 3.94), vec3(3.0, 0.0, 4.0), 5.0, to: [42.0, 40.0, 16.0])
  expect found.nanometers() == 200_000
}

test "an axis that runs another way, or was probed elsewhere, isn't judged" {
  expect displacement(vec3(30.0, 40.0, 5.0), vec3(1.0, 0.0, 0.0), 5.0) fails :leaning(90)
  expect displacement(vec3(30.0, 40.0, each(-1.0, 21.0)), up, 5.0) fails :beyond_ends
}

fn leaning(degrees: F64) -> Vector {
  vec3(degrees.to_radians().sin(), 0.0, degrees.to_radians().cos())
}

test "an axis may lean by 45°, to the nearest degree, whichever way it points" {
  (sign, reach) = (each(1.0, -1.0), each(none, some(5.0)))
  expect displacement(vec3(30.0, 40.0, 5.0), leaning(45.49) * sign, reach) succeeds
  expect displacement(vec3(30.0, 40.0, 5.0), leaning(45.51) * sign, reach) fails :leaning(46)
}

test "the middle of the points may be at either end, and no farther" {
  expect displacement(vec3(30.0, 40.0, each(0.0, 20.0)), up, 5.0) succeeds
  expect displacement(vec3(30.0, 40.0, each(-0.000001, 20.000001)), up, 5.0) fails :beyond_ends
}

test "rounding doesn't put a circle that was probed at an end beyond it" {
  expect displacement(vec3(30.0, 40.0, each(-1e-12, 20.0 + 1e-12)), up, none) succeeds
}
