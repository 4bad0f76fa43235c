// Builds the drawing's coordinates from three reference faces. Least squares gives each datum's
// plane its direction, and the face's highest point gives its place.
import ./band
import ./drawing { Datum }
import ./fitting { Refusal }
import ./geometry { Basis, Vector }
import ./plane { Flat, Plane }
import ./sampling

pub data Reference { name: Text, datum: Datum, face: Flat }

// A plane that touches a reference face from outside.
pub data Stop {
  name: Text,
  datum: Datum,
  normal: Vector,
  height: F64,       // along the normal, from the machine's origin
  lines: List<Int>,  // the points that it touches
}

pub data Frame { stops: [Stop; 3] }

// The three datums have to face along different axes. Fails with a `Refusal`.
pub fn build(references: [Reference; 3], probe_radius: F64) -> Frame {
  [primary, secondary, tertiary] = references
  first = primary.face.normal()

  // The second plane is square to the first, along the line where its face's own plane meets that.
  measured = secondary.face.normal()
  check_square(secondary, (geometry.degrees_between(first, measured) - 90.0).abs())
  second = Basis.of(first, measured).w

  // The third is square to both. If its face points the other way, the part mirrors the drawing.
  handedness = primary.datum.normal().cross(secondary.datum.normal()).dot(tertiary.datum.normal())
  third = first.cross(second) * handedness
  check_square(tertiary, geometry.degrees_between(third, tertiary.face.normal()))

  Frame {
    stops: [
      primary.stop(first, probe_radius),
      secondary.stop(second, probe_radius),
      tertiary.stop(third, probe_radius),
    ],
  }
}

fn check_square(reference: Reference, degrees_off: F64) {
  degrees = geometry.whole_degrees(degrees_off)
  if degrees > sampling.max_out_of_square_degrees {
    fail Refusal.blocked(reference.name, :out_of_square(degrees))
  }
}

// The band's outer limit runs through the ball's center. The surface is one radius from there along
// the face's own normal, which isn't the stop's if the face leans.
fn Reference.stop(self, normal: Vector, probe_radius: F64) -> Stop {
  touched = band.around(Plane { ..@face.plane, basis: Basis.around(normal) }, @face.band.points)
  height = (@face.plane.origin - @face.normal() * probe_radius).dot(normal) + touched.high
  Stop { name: @name, datum: @datum, normal, height, lines: touched.contacts().high }
}

// Converts a position from the machine's coordinates to the drawing's.
pub fn Frame.locate(self, position: Vector) -> Vector {
  var located = @turn(position)
  for stop in @stops {
    located += stop.datum.origin() - stop.datum.normal() * stop.height
  }

  located
}

// Converts a direction in the same way.
pub fn Frame.turn(self, direction: Vector) -> Vector {
  var turned = Vector.zero()
  for stop in @stops { turned += stop.datum.normal() * direction.dot(stop.normal) }
  turned
}
