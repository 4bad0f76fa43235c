// Makes points for the tests.
import random
import vectors { vec3 }
import ./geometry { Basis, Vector }
import ./probe { Point }

// Where a part sits on the machine.
pub data Pose { turn: Basis, shift: Vector }

pub fn between(edit rng: random.Rng, low: F64, high: F64) -> F64 {
  low + rng.float() * (high - low)
}

pub fn any_vector(edit rng: random.Rng) -> Vector { vec3(rng.normal(), rng.normal(), rng.normal()) }

pub fn any_pose(edit rng: random.Rng) -> Pose {
  turn = Basis.of(any_vector(edit rng), any_vector(edit rng))
  Pose { turn, shift: any_vector(edit rng) * 500.0 }
}

pub fn Pose.place(self, points: [Point]) -> List<Point> {
  points.map(point => Point {
    line: point.line,
    center: @turn.coordinates(point.center) + @shift,
    outward: @turn.coordinates(point.outward),
  })
}

// Numbers the touches from line 1. Each is a ball's center and its direction from the surface.
pub fn numbered(touches: [(Vector, Vector)]) -> List<Point> {
  List.filled_by(touches.size, i => Point {
    line: i + 1,
    center: touches[i].0,
    outward: touches[i].1,
  })
}

pub fn from_above(centers: [Vector]) -> List<Point> {
  numbered(centers.map(center => (center, vec3(0.0, 0.0, 1.0))))
}

// Three rows of three points, 20 mm apart, at these heights.
pub fn grid(heights: [F64; 9]) -> List<Point> {
  from_above(List.filled_by(9, i => vec3(F64(i % 3) * 20.0, F64(i / 3) * 20.0, heights[i])))
}

// Each touch is an angle in degrees, a radius and a height, in a hole around the z axis.
pub fn in_hole(touches: [(F64, F64, F64)]) -> List<Point> {
  numbered(touches.map(((degrees, radius, height)) => {
    away = vec3(degrees.to_radians().cos(), degrees.to_radians().sin(), 0.0)
    (away * radius + vec3(0.0, 0.0, height), -away)
  }))
}

pub fn ring(count: Size, radius: F64, height: F64) -> List<(F64, F64, F64)> {
  List.filled_by(count, i => (F64(i) * 360.0 / F64(count), radius, height))
}

pub fn centers(points: [Point]) -> List<Vector> { points.map(point => point.center) }
