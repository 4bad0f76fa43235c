import vectors { Vec3, vec3 }

pub type Vector = Vec3<F64>

pub fn unit(vector: Vector) -> Vector { vector.normalize() else panic("a direction has a length") }

pub fn degrees_between(a: Vector, b: Vector) -> F64 {
  a.cross(b).length().atan2(a.dot(b)).to_degrees()
}

pub fn whole_degrees(degrees: F64) -> Int {
  degrees.round().to_int() else panic("an angle is finite")
}

// The distance from `origin` to the farthest position.
pub fn reach(origin: Vector, positions: [Vector]) -> F64 {
  positions.map(position => (position - origin).length()).max() else panic("there are positions")
}

// How far the positions extend in a direction of length 1.
pub fn span(positions: [Vector], direction: Vector) -> F64 {
  heights = positions.map(position => position.dot(direction))
  (some(low), some(high)) = (heights.min(), heights.max()) else panic("there are positions")
  high - low
}

// Three directions of length 1 that are square to each other and right-handed.
pub data Basis { u: Vector, v: Vector, w: Vector }

pub fn Basis.around(w: Vector) -> Basis {
  Basis.of(w.unit_perpendicular() else panic("a direction has a length"), w)
}

// Keeps the direction of `v`, and turns `w` just enough to be square to it.
pub fn Basis.of(v: Vector, w: Vector) -> Basis {
  u = unit(v.cross(w))
  Basis { u, v: unit(v), w: u.cross(unit(v)) }
}

pub fn Basis.coordinates(self, vector: Vector) -> Vector {
  vec3(vector.dot(@u), vector.dot(@v), vector.dot(@w))
}

// Leans `w` toward `u` and `v` by these slopes.
pub fn Basis.tilted(self, toward_u: F64, toward_v: F64) -> Basis {
  w = unit(@w + @u * toward_u + @v * toward_v)
  Basis.of(@v - w * @v.dot(w), w)
}

// The sum of the offsets' squares is greatest along `u` and least along `w`.
pub fn principal_axes(offsets: [Vector]) -> Basis {
  var axes = [vec3(1.0, 0.0, 0.0), vec3(0.0, 1.0, 0.0), vec3(0.0, 0.0, 1.0)]

  // Jacobi's method turns each pair of axes until the offsets along them are uncorrelated. It
  // doubles its correct digits in each sweep.
  for _ in 0..8 {
    for (i, j) in [(0, 1), (0, 2), (1, 2)] {
      (wide, narrow) = uncorrelate(offsets, axes[i], axes[j])
      axes[i] = wide
      axes[j] = narrow
    }
  }

  axes.sort_by(axis => moment(offsets, axis, axis))
  Basis.of(axes[1], axes[0])
}

// Turns two square directions in their own plane, by at most 90°, until the offsets spread most
// along the first and least along the second.
fn uncorrelate(offsets: [Vector], a: Vector, b: Vector) -> (Vector, Vector) {
  difference = moment(offsets, a, a) - moment(offsets, b, b)
  angle = ((2.0 * moment(offsets, a, b)).atan2(difference)) / 2.0
  (a * angle.cos() + b * angle.sin(), b * angle.cos() - a * angle.sin())
}

fn moment(offsets: [Vector], a: Vector, b: Vector) -> F64 {
  var total = 0.0
  for offset in offsets { total += offset.dot(a) * offset.dot(b) }
  total
}

test "the principal axes of a slanted strip" {
  strip = Basis.around(vec3(1.0, 2.0, 3.0))
  corners = [(9.0, 2.0), (-9.0, 2.0), (9.0, -2.0), (-9.0, -2.0)]
  axes = principal_axes(corners.map(((a, b)) => strip.u * a + strip.v * b))
  expect axes.u.cross(strip.u).length() < 1e-12
  expect axes.w.cross(strip.w).length() < 1e-12
  expect (axes.u.cross(axes.v) - axes.w).length() < 1e-12
}
