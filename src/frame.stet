// Builds the drawing's coordinates from three reference faces, as if the part were laid on a
// surface plate, pushed against a rail, and slid up to a stop.
import ./band { Band }
import ./drawing { Datum }
import ./fitting { Refusal }
import ./geometry { Basis, Vector }
import ./plane { Plane }
import ./sampling

pub data Reference { name: Text, datum: Datum, face: Band<Plane> }

// A plane that touches a reference face from outside.
pub data Stop {
  name: Text,
  datum: Datum,
  normal: Vector,
  height: F64,       // along the normal, from the machine's origin
  lines: List<Int>,  // the points that set it
}

pub data Frame { stops: [Stop; 3] }

// The three datums have to face along different axes. Fails with a `Refusal`.
pub fn build(references: [Reference; 3], probe_radius: F64) -> Frame {
  [primary, secondary, tertiary] = references
  first = primary.face.shape.basis.w

  // The second plane is square to the first, and can only swing about the first's normal.
  measured = secondary.face.shape
  check_square(secondary, (geometry.degrees_between(first, measured.basis.w) - 90.0).abs())
  hinged = Plane { ..measured, basis: Basis.of(first, measured.basis.w), is_hinged: true }
  rail = band.narrowest(hinged, secondary.face.points)

  // The third is square to both. If its face points the other way, the part mirrors the drawing.
  handedness = primary.datum.normal().cross(secondary.datum.normal()).dot(tertiary.datum.normal())
  third = first.cross(rail.shape.basis.w) * handedness
  check_square(tertiary, geometry.degrees_between(third, tertiary.face.shape.basis.w))
  end = band.around(
    Plane { ..tertiary.face.shape, basis: Basis.around(third) },
    tertiary.face.points,
  )

  Frame {
    stops: [
      primary.stop(primary.face, primary.face.contacts().both(), probe_radius),
      secondary.stop(rail, rail.contacts().both(), probe_radius),
      tertiary.stop(end, end.contacts().high, probe_radius),
    ],
  }
}

fn check_square(reference: Reference, degrees_off: F64) {
  degrees = geometry.whole_degrees(degrees_off)
  if degrees > sampling.max_out_of_square_degrees {
    fail Refusal.blocked(reference.name, :out_of_square(degrees))
  }
}

// The band's outer limit runs through the ball's center, so the surface is one radius below it.
fn Reference.stop(self, touched: Band<Plane>, take lines: List<Int>, probe_radius: F64) -> Stop {
  normal = touched.shape.basis.w
  height = touched.shape.origin.dot(normal) + touched.high - probe_radius
  Stop { name: @name, datum: @datum, normal, height, lines }
}

// Converts a position from the machine's coordinates to the drawing's.
pub fn Frame.locate(self, position: Vector) -> Vector {
  var located = @turn(position)
  for stop in @stops {
    located += stop.datum.origin() - stop.datum.normal() * stop.height
  }

  located
}

// Converts a direction in the same way.
pub fn Frame.turn(self, direction: Vector) -> Vector {
  var turned = Vector.zero()
  for stop in @stops { turned += stop.datum.normal() * direction.dot(stop.normal) }
  turned
}
