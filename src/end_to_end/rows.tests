// Writes the rows of a points file. `face` writes every flat face, and `ring` every hole and boss.
import vectors { vec3 }
import ../drawing { Facing, Side }
import ../geometry { Vector }

// The probe's radius, unless a test gives another.
pub const usual_ball = 1.5

// It has the six decimals that a machine writes.
pub fn row(name: Str, center: Vector, outward: Vector) -> Text {
  cells = [center, outward].flat_map(each => [each.x, each.y, each.z].list())
  "{name},{cells.map(cell => cell.to_fixed(6)).join(",")}\n"
}

// Faces

// `u` and `v` are the two coordinates that run along the face, in the order x, y, z. `rise` is how
// far the surface stands out there.
pub data FaceSpot { u: F64, v: F64, rise: F64 = 0.0 }

pub fn grid(us: [Int], vs: [Int]) -> List<FaceSpot> {
  us.flat_map(u => vs.map(v => FaceSpot { u: F64(u), v: F64(v) }))
}

// A face whose third coordinate is `at`. As `v` grows, it leans into the part by `lean` degrees.
pub fn face(
  name: Str,
  facing: Facing,
  spots: [FaceSpot],
  at: F64 = 0.0,
  lean: F64 = 0.0,
  ball: F64 = usual_ball,
) -> Text {
  (x, y, z) = (vec3(1.0, 0.0, 0.0), vec3(0.0, 1.0, 0.0), vec3(0.0, 0.0, 1.0))
  (along_u, along_v, across) = [(y, z, x), (x, z, y), (x, y, z)][facing.axis]
  (square, angle) = (across * facing.sign, lean.to_radians())
  outward = square * angle.cos() + along_v * angle.sin()
  spots
    .map(spot => {
      on_plane = across * at + along_u * spot.u + along_v * spot.v
      surface = on_plane + square * (spot.rise - spot.v * angle.tan())
      row(name, surface + outward * ball, outward)
    })
    .join("")
}

// Three rows of three points, of which the middle one is raised.
pub fn bumped(name: Str, bump: F64 = 0.0) -> Text {
  var spots = grid([0, 20, 40], [0, 20, 40])
  spots[4].rise = bump
  face(name, :plus_z, spots)
}

// Where faces A, B and C of `sample_drawings.corner` are probed, and how far B and C lean.
pub data Corner {
  a: List<FaceSpot>,
  b: List<FaceSpot>,
  c: List<FaceSpot>,
  lean_b: F64 = 0.0,
  lean_c: F64 = 0.0,
}

pub fn Corner.rows(self, ball: F64 = usual_ball) -> Text {
  face("A", :minus_z, @a, ball: ball)
    + face("B", :minus_y, @b, lean: @lean_b, ball: ball)
    + face("C", :minus_x, @c, lean: @lean_c, ball: ball)
}

// These take lines 2-9, 10-15 and 16-21.
pub const housing = Corner {
  a: grid([5, 40, 80, 115], [5, 75]),
  b: grid([10, 60, 110], [5, 25]),
  c: grid([10, 40, 70], [5, 25]),
}

// B is one point short.
pub const housing_with_bad_b = Corner { ..housing, b: copy housing.b[..5] }

// These take lines 2-7, 8-13 and 14-19. B and C are probed down to A, so they can lean without
// moving the frame.
pub const block = Corner {
  a: grid([10, 50, 90], [0, 90]),
  b: grid([10, 50, 90], [0, 30]),
  c: grid([10, 50, 90], [0, 30]),
}

// Holes and bosses

// From a ring's center to the ball's.
pub type Offset = (F64, F64)

// A ring around (x, y) at each height. Its offsets run along the two directions in `across`.
pub fn ring(
  name: Str,
  center: (F64, F64),
  heights: [F64],
  offsets: [Offset],
  side: Side = :hole,
  across: (Vector, Vector) = (vec3(1.0, 0.0, 0.0), vec3(0.0, 1.0, 0.0)),
) -> Text {
  aways = offsets.map(((a, b)) => across.0 * a + across.1 * b)
  sign = if side == :hole { -1.0 } else { 1.0 }
  heights
    .flat_map(z => aways.map(away => row(name, vec3(center.0, center.1, z) + away, away * sign)))
    .join("")
}

// Evenly spaced from the x axis, around a ring that's `out_of_round` farther along x than along y.
pub fn evenly(count: Size, radius: F64, out_of_round: F64 = 0.0) -> List<Offset> {
  List.filled_by(count, i => {
    angle = (F64(i) * 360.0 / F64(count)).to_radians()
    distance = radius + out_of_round / 2.0 * (2.0 * angle).cos()
    (distance * angle.cos(), distance * angle.sin())
  })
}

// Eight in order around a true ring. Unlike `evenly`'s, these lose nothing to a row's six decimals.
pub fn eight(radius: F64) -> List<Offset> {
  [(10, 0), (6, 8), (0, 10), (-8, 6), (-10, 0), (-6, -8), (0, -10), (8, -6)].map(
    ((a, b)) => (radius * F64(a) / 10.0, radius * F64(b) / 10.0)
  )
}

// Eight that lose nothing either. The first and third are `along_x` from the center, the second and
// fourth `along_y`, and the rest halfway between those.
pub fn oval(along_x: F64, along_y: F64) -> List<Offset> {
  mean = (along_x + along_y) / 2.0
  [(along_x, 0.0), (0.0, along_y), (-along_x, 0.0), (0.0, -along_y)].list()
    + at_quarters([(0.6 * mean, 0.8 * mean)])
}

// Each offset is followed by three more, a quarter turn apart.
pub fn at_quarters(offsets: [Offset]) -> List<Offset> {
  offsets.flat_map(((a, b)) => [(a, b), (-b, a), (-a, -b), (b, -a)].list())
}

// In order around a 5 mm ring, but the first and fifth are 0.01 farther out.
pub const stretched: List<Offset> = [
  (5.01, 0.0),
  (3.0, 4.0),
  (0.0, 5.0),
  (-3.0, 4.0),
  (-5.01, 0.0),
  (-3.0, -4.0),
  (0.0, -5.0),
  (3.0, -4.0),
]

// A 203 mm bore at (60, 40) that's 0.0232 oval, and is probed over 1.5 mm. It's only just oval
// enough to fit two axes, which are 0.006 mm apart.
pub fn bore_with_two_axes(name: Str) -> Text {
  offsets = oval(100.0116, 99.9884)[..4] + at_quarters([(70.7107, 70.7107)])
  ring(name, (60.0, 40.0), [10.0, 11.5], offsets)
}
