// Builds the drawing's coordinates from three reference faces. Least squares gives each datum's
// plane its direction, and the face's highest point gives its place.
import ./band
import ./drawing { Datum }
import ./geometry { Basis, Vector }
import ./plane { Flat, Plane }
import ./thresholds

pub data DatumFace { name: Text, datum: Datum, face: read Flat }

// A plane that touches a reference face from outside.
pub data Stop {
  name: Text,
  datum: Datum,
  normal: Vector,
  height: F64,       // along the normal, from the machine's origin
  lines: List<Int>,  // the points that it touches
}

pub data Frame { stops: [Stop; 3] }

// A face that's out of square, and how far it is from where the datums before it put it.
pub data Skew { name: Text, degrees: Int }

// The first face that's out of square. This doesn't go through their points, as `build` does.
pub fn find_skew(faces: [DatumFace; 3]) -> Skew? {
  claim if result is some(skew) {
    skew.degrees > 5 and (skew.name == faces[1].name or skew.name == faces[2].name)
  }

  [primary, secondary, tertiary] = faces
  angle = geometry.degrees_between(primary.face.normal(), secondary.face.normal())
  if secondary.skew((angle - 90.0).abs()) is some(skew) { return skew }

  // If the third face points the other way, the part mirrors the drawing.
  tertiary.skew(geometry.degrees_between(normals(faces)[2], tertiary.face.normal()))
}

fn DatumFace.skew(self, degrees_off: F64) -> Skew? {
  degrees = geometry.whole_degrees(degrees_off)
  if degrees > thresholds.max_out_of_square_degrees { Skew { name: @name, degrees } } else { none }
}

// None of the faces may be out of square.
pub fn build(faces: [DatumFace; 3], probe_radius: F64) -> Frame {
  [primary, secondary, tertiary] = faces
  [first, second, third] = normals(faces)
  Frame {
    stops: [
      primary.stop(first, probe_radius),
      secondary.stop(second, probe_radius),
      tertiary.stop(third, probe_radius),
    ],
  }
}

// The three datums have to face along different axes, and the second has to be near square.
fn normals(faces: [DatumFace; 3]) -> [Vector; 3] {
  [primary, secondary, tertiary] = faces
  first = primary.face.normal()

  // The second plane is square to the first, along the line where its face's own plane meets that.
  second = Basis.of(first, secondary.face.normal()).w

  // The third is square to both, and faces the way that the drawing says.
  handedness = primary.datum.normal().cross(secondary.datum.normal()).dot(tertiary.datum.normal())
  [first, second, first.cross(second) * handedness]
}

// The band's outer limit runs through the ball's center. The surface is one radius from there along
// the face's own normal, which isn't the stop's if the face leans.
fn DatumFace.stop(self, normal: Vector, probe_radius: F64) -> Stop {
  touched = band.around(Plane { ..@face.plane, basis: Basis.around(normal) }, @face.band.points)
  height = (@face.plane.origin - @face.normal() * probe_radius).dot(normal) + touched.high
  Stop { name: @name, datum: @datum, normal, height, lines: touched.contacts().high }
}

// Converts a position from the machine's coordinates to the drawing's.
pub fn Frame.locate(self, position: Vector) -> Vector {
  var located = @turn(position)
  for stop in @stops {
    located += stop.datum.origin() - stop.datum.normal() * stop.height
  }

  located
}

// Converts a direction in the same way.
pub fn Frame.turn(self, direction: Vector) -> Vector {
  var turned = Vector.zero()
  for stop in @stops { turned += stop.datum.normal() * direction.dot(stop.normal) }
  turned
}
