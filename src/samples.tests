// Makes points for the tests.
import random
import vectors { vec3 }
import ./drawing { Side }
import ./geometry { Basis, Vector }
import ./probe { Point }

// Where a part sits on the machine.
pub data Pose { turn: Basis, shift: Vector }

pub fn between(edit rng: random.Rng, low: F64, high: F64) -> F64 {
  low + rng.float() * (high - low)
}

pub fn any_vector(edit rng: random.Rng) -> Vector { vec3(rng.normal(), rng.normal(), rng.normal()) }

pub fn any_pose(edit rng: random.Rng) -> Pose {
  turn = Basis.of(any_vector(edit rng), any_vector(edit rng))
  Pose { turn, shift: any_vector(edit rng) * 500.0 }
}

pub fn Pose.place(self, points: [Point]) -> List<Point> {
  points.map(point => Point {
    line: point.line,
    center: @turn.coordinates(point.center) + @shift,
    outward: @turn.coordinates(point.outward),
  })
}

pub fn moved(points: [Point], shift: Vector) -> List<Point> {
  points.map(point => Point { ..point, center: point.center + shift })
}

// Numbers the points from line 1. Each is a ball's center and its direction from the surface.
pub fn numbered(balls: [(Vector, Vector)]) -> List<Point> {
  List.filled_by(balls.size, i => Point { line: i + 1, center: balls[i].0, outward: balls[i].1 })
}

pub fn from_above(centers: [Vector]) -> List<Point> {
  numbered(centers.map(center => (center, vec3(0.0, 0.0, 1.0))))
}

// Three rows of three points, 20 mm apart, at these heights.
pub fn grid(heights: [F64; 9]) -> List<Point> {
  from_above(List.filled_by(9, i => vec3(F64(i % 3) * 20.0, F64(i / 3) * 20.0, heights[i])))
}

// Where a ball's center is around the z axis: an angle in degrees, a radius and a height.
pub type Spot = (F64, F64, F64)

pub fn on_wall(side: Side, spots: [Spot]) -> List<Point> {
  numbered(spots.map(((degrees, radius, height)) => {
    away = vec3(degrees.to_radians().cos(), degrees.to_radians().sin(), 0.0)
    (away * radius + vec3(0.0, 0.0, height), if side == :hole { -away } else { away })
  }))
}

pub fn in_hole(spots: [Spot]) -> List<Point> { on_wall(:hole, spots) }

pub fn ring(count: Size, radius: F64, height: F64) -> List<Spot> {
  List.filled_by(count, i => (F64(i) * 360.0 / F64(count), radius, height))
}

// Adds lobes to the wall, which make it this far out of round. With no phase, one peaks at 0°.
pub fn lobed(spots: [Spot], lobes: Int, out_of_round: F64, phase: F64 = 0.0) -> List<Spot> {
  spots.map(((degrees, radius, height)) => {
    wave = (F64(lobes) * degrees + phase).to_radians().cos()
    (degrees, radius + out_of_round / 2.0 * wave, height)
  })
}

// A ring of eight at each height. Its first and fifth spots are farthest out, and its third and
// seventh nearest.
pub fn oval_rings(radius: F64, out_of_round: F64, heights: [F64]) -> List<Spot> {
  lobed(heights.flat_map(height => ring(8, radius, height)), 2, out_of_round)
}

pub fn centers(points: [Point]) -> List<Vector> { points.map(point => point.center) }
